// The requests that scenes send. Unless a scene says otherwise, the admin sends each one, and the
// house type's code is `cottage`, whichever sample's plan it has.
import json
import server/scenarios { Reply, TestClient, as_user }
import /src/access { Role }
import /src/design { Pack }
import /src/main { admin_token }
import /src/options { Change }
import /src/plan { Plan }

// ## Callers

pub fn with_token(name: Str, token: Str) -> TestClient {
  as_user(name).with_header("authorization", "Bearer {token}")
}

pub fn admin() -> TestClient { with_token("admin", admin_token) }

pub fn hire(name: Str, role: Role) -> TestClient {
  body = json.object().text("name", name).text("role", role.name).finish()
  id = admin().post("/accounts", body).int_at("id")
  with_token(name, admin().post("/accounts/{id}/token", "").text_at("token"))
}

// ## House types

pub fn put_house_type(body: Str, code: Str = "cottage") -> Reply {
  admin().put("/house-types/{code}", body)
}

pub fn put_plan(by: TestClient, standard: Plan, query: Str = "") -> Reply {
  by.put(
    "/house-types/cottage{query}",
    json.object().put("name", "Cottage").put("standard", standard).finish(),
  )
}

pub fn put_option(by: TestClient, code: Str, take changes: List<Change>, query: Str = "") -> Reply {
  body = json.encode(Pack { name: "An option", changes })
  by.put("/house-types/cottage/options/{code}{query}", body)
}

pub fn delete_option(code: Str) -> Reply { admin().delete("/house-types/cottage/options/{code}") }

pub fn latest_revision() -> Int { admin().get("/house-types/cottage").int_at("revision") }

// ## Edits that have to succeed

pub fn offer(code: Str, take changes: List<Change>) {
  expect put_option(admin(), code, changes).status() == 200
}

pub fn withdraw(option: Str) { expect delete_option(option).status() == 200 }

pub fn redraw(change: fn(edit Plan)) {
  var plan = json.decode<Plan>(admin().get("/house-types/cottage").json_at("standard"))
  change(edit plan)
  expect put_plan(admin(), plan).status() == 200
}

// ## Lots

pub fn add_lot(
  lot: Str,
  is_mirrored: Bool = false,
  house_type: Str = "cottage",
  by: TestClient = admin(),
) -> Reply {
  body = json.object().put("lot", lot).put("house_type", house_type).put("is_mirrored", is_mirrored)
  by.post("/lots", body.finish())
}

pub fn choose(lot: Str, version: Int, chosen: [Text], by: TestClient = admin()) -> Reply {
  by.put(
    "/lots/{lot}/options",
    json.object().put("version", version).put("options", chosen).finish(),
  )
}

pub fn change_design(
  lot: Str,
  version: Int,
  revision: Int,
  is_mirrored: Bool = false,
  house_type: Str = "cottage",
  by: TestClient = admin(),
) -> Reply {
  body =
    json.object().put("version", version).put("house_type", house_type).put("revision", revision)
  by.put("/lots/{lot}/design", body.put("is_mirrored", is_mirrored).finish())
}

pub fn schedule(lot: Str) -> Reply { admin().get("/lots/{lot}/schedule") }

pub fn preview(lot: Str, chosen: [Text]) -> Reply {
  admin().get("/lots/{lot}/preview?{chosen.map(option => "option={option}").join("&")}")
}

// ## Work

pub fn wire(lot: Str, version: Int, rooms: [Text], by: TestClient = admin()) -> Reply {
  by.post("/lots/{lot}/cables", json.object().put("version", version).put("rooms", rooms).finish())
}

// `was` is that member's JSON.
pub fn sign_off(
  lot: Str,
  version: Int,
  points: [Text],
  was: Str? = none,
  by: TestClient = admin(),
) -> Reply {
  var body = json.object().put("version", version).put("points", points)
  if was is some(entries) { body = body.raw("was", entries) }
  by.post("/lots/{lot}/finished-rework", body.finish())
}

pub fn was_entry(point: Str, line_json: Str) -> Text {
  json.object().raw(point, line_json).finish()
}
