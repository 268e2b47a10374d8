// These tests run the real server beside an empty database, on a simulated network and clock.
import json
import keys { FakeKeys }
import tasks
import server/db { Schema }
import server/scenarios { Reply, TestClient, anonymous, as_user }
import server/test_db
import ./design { Pack }
import ./options { Change }
import ./plan { Plan }
import ./samples { cottage, cottage_design, move, remove, spot }

with scenarios

const admin_token: Str = "the admin's token for tests"

// The test database accepts any client, so its password is empty.
with Keys, KeyChecks =
  FakeKeys.with_keys([("DATABASE_URL", "".bytes), ("ADMIN_TOKEN", admin_token.bytes)])

fn with_server(scene: fn()) { test_db.run(main, database.Migrations.steps, scene) }

fn with_token(name: Str, token: Str) -> TestClient {
  as_user(name).with_header("authorization", "Bearer {token}")
}

fn admin() -> TestClient { with_token("admin", admin_token) }

fn hire(name: Str, role: Role) -> TestClient {
  body = json.object().text("name", name).text("role", role.name).finish()
  id = admin().post("/accounts", body).int_at("id")
  with_token(name, admin().post("/accounts/{id}/token", "").text_at("token"))
}

// ## Accounts

test "only an admin hands out tokens, and a replaced or revoked one stops working" {
  with_server(() => {
    ann = hire("ann", :estimator)
    expect anonymous().post("/accounts/2/token", "").status() == 401
    expect ann.post("/accounts/2/token", "").status() == 403

    renewed = with_token("ann", admin().post("/accounts/2/token", "").text_at("token"))
    expect ann.delete("/accounts/2/token").status() == 401
    expect renewed.delete("/accounts/2/token").status() == 403
    expect admin().delete("/accounts/2/token").status() == 204
    expect renewed.delete("/accounts/2/token").status() == 401
  })
}

// ## House types

fn put_plan(by: TestClient, standard: Plan) -> Reply {
  by.put(
    "/house-types/cottage",
    json.object().put("name", "Cottage").put("standard", standard).finish(),
  )
}

fn put_option(by: TestClient, code: Str, take changes: List<Change>) -> Reply {
  by.put("/house-types/cottage/options/{code}", json.encode(Pack { name: "An option", changes }))
}

test "each edit of a house type is a new revision, and the old ones can still be read" {
  with_server(() => {
    ann = hire("ann", :estimator)
    expect put_option(ann, "no-up", [remove("up")]).status() == 404
    expect put_plan(ann, cottage()).int_at("revision") == 1
    expect put_option(ann, "no-up", [remove("up")]).int_at("revision") == 2
    expect put_plan(ann, cottage()).int_at("revision") == 2  // Nothing has changed.
    expect ann.delete("/house-types/cottage/options/no-up").int_at("revision") == 3
    expect ann.delete("/house-types/cottage/options/no-up").status() == 404

    latest = ann.get("/house-types/cottage")
    expect json.decode<Plan>(latest.json_at("standard")) == cottage()
    expect latest.json_at("options") == `{}`
    expect ann.get("/house-types/cottage?revision=2").text_at("options.no-up.changes.0.code")
      == "up"
    expect ann.get("/house-types/cottage?revision=4").status() == 404
    expect ann.get("/house-types").json_at("items")
      == `[{"code":"cottage","name":"Cottage","revision":3}]`
  })
}

test "a plan or an option that can't be built is refused, with the reason" {
  with_server(() => {
    dark = put_plan(admin(), Plan { ..cottage(), links: Set() })
    expect dark.status() == 422 and dark.text_at("code") == "bad_plan"
    expect dark.text_at("clashes.0.message") == "Light pendant would have no switch."

    _ = put_plan(admin(), cottage())
    typo = put_option(admin(), "typo", [remove("kettel")])
    expect typo.status() == 422
      and typo.text_at("clashes.0.message")
        == "The standard plan doesn't have point kettel: option typo removes point kettel."
    expect put_option(admin(), "dark", [remove("up"), remove("down")]).text_at("clashes.0.kind")
      == "no_switch"
    expect put_option(admin(), "twice", [remove("up"), remove("up")]).text_at("clashes.0.kind")
      == "same_thing"
    expect admin().get("/house-types/cottage").int_at("revision") == 1
  })
}

test "a standard plan can't be changed from under an option" {
  with_server(() => {
    _ = put_plan(admin(), cottage())
    _ = put_option(admin(), "island", [move("kettle", spot("kitchen", 2_000))])

    var plan = cottage()
    plan.points.swap_remove("kettle")
    refused = put_plan(admin(), plan)
    expect refused.status() == 422 and refused.text_at("about") == "island"
  })
}

test "a plan can't give one code to two points, or have a malformed one" {
  with_server(() => {
    body = json.object().put("name", "Cottage").put("standard", cottage()).finish()
    for code in ["kettle", "Big Fridge"] {
      expect admin().put("/house-types/cottage", body.replace("fridge", code)).status() == 400
    }
  })
}

test "options that are added at the same time are all kept" {
  with_server(() => {
    _ = put_plan(admin(), cottage())
    revisions =
      tasks.map_index(3, i => put_option(admin(), "o{i}", [remove("up")]).int_at("revision"))
    expect revisions.sorted() == [2, 3, 4]
    expect json.decode<Map<Text, Pack>>(admin().get("/house-types/cottage").json_at("options")).size
      == 3
  })
}
