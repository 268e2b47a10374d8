// Estimators set plans and options, and each edit makes a revision.
import json
import tasks
import server/scenarios { Reply }
import server/test_db
import /src/design { Pack }
import /src/main { with_server }
import /src/options { Change }
import /src/plan { Code, Plan }
import /src/samples { move, remove, spot, two_story_plan }
import ./helpers/draws { ExtraOutlet, Lag }
import ./helpers/outcomes { expect_refused, expect_unknown_parameter, outcome }
import ./helpers/requests { admin, hire, latest_revision, put_house_type, put_option, put_plan }
import ./helpers/setups { readme_cottage, with_cottage_lot }

with main

test "each edit of a house type is a new revision, and the old ones can still be read" {
  with_server(() => {
    ann = hire("ann", :estimator)
    expect put_option(ann, "no-up", [remove("up")]).status() == 404
    expect put_plan(ann, two_story_plan()).int_at("revision") == 1
    expect put_option(ann, "no-up", [remove("up")]).int_at("revision") == 2
    expect put_plan(ann, two_story_plan()).int_at("revision") == 2  // Nothing has changed.
    expect ann.delete("/house-types/cottage/options/no-up").int_at("revision") == 3
    expect ann.delete("/house-types/cottage/options/no-up").status() == 404

    latest = ann.get("/house-types/cottage")
    expect json.decode<Plan>(latest.json_at("standard")) == two_story_plan()
    expect latest.json_at("options") == `{}`
    expect ann.get("/house-types/cottage?revision=2").text_at("options.no-up.changes.0.code")
      == "up"
    expect ann.get("/house-types/cottage?revision=4").status() == 404
    expect ann.get("/house-types").json_at("items")
      == `[{"code":"cottage","name":"Cottage","revision":3}]`
  })
}

test "a new name is a revision too, and leaves lots where they were" {
  with_cottage_lot([], () => {
    expect put_house_type(readme_cottage.replace("Cottage", "Lodge")).int_at("revision") == 2
    expect admin().get("/house-types").text_at("items.0.name") == "Lodge"
    expect admin().get("/house-types/cottage?revision=1").text_at("name") == "Cottage"
    lot = admin().get("/lots/a")
    expect lot.int_at("version") == 1 and lot.int_at("revision") == 1
  })
}

test "a plan or an option that can't be built is refused, with the reason" {
  with_server(() => {
    dark = put_plan(admin(), Plan { ..two_story_plan(), links: Set() })
    expect_refused(dark, :bad_plan)
    expect dark.text_at("clashes.0.message") == "Light pendant would have no switch."

    _ = put_plan(admin(), two_story_plan())
    typo = put_option(admin(), "typo", [remove("kettel")])
    expect typo.status() == 422
      and typo.text_at("clashes.0.message")
        == "The standard plan doesn't have point kettel: option typo removes point kettel."
    expect put_option(admin(), "dark", [remove("up"), remove("down")]).text_at("clashes.0.kind")
      == "no_switch"
    expect put_option(admin(), "twice", [remove("up"), remove("up")]).text_at("clashes.0.kind")
      == "same_thing"
    expect admin().get("/house-types/cottage").int_at("revision") == 1
  })
}

test "an option that repeats one mistake in all of its changes is still explained" {
  with_server(() => {
    _ = put_plan(admin(), two_story_plan())
    refused = put_option(admin(), "typo", List.filled(5_000, remove("kettel")))
    expect refused.status() == 422 and refused.int_at("clashes.size") == 2
  })
}

test "a standard plan can't be changed from under an option" {
  with_server(() => {
    _ = put_plan(admin(), two_story_plan())
    _ = put_option(admin(), "island", [move("kettle", spot("kitchen", 2_000))])

    var plan = two_story_plan()
    plan.points.swap_remove("kettle")
    refused = put_plan(admin(), plan)
    expect refused.status() == 422 and refused.text_at("about") == "island"
  })
}

test "a plan can't give one code to two points, or have a malformed one" {
  with_server(() => {
    body = json.object().put("name", "Cottage").put("standard", two_story_plan()).finish()
    for code in ["kettle", "Big Fridge"] {
      expect put_house_type(body.replace("fridge", code)).status() == 400
    }
  })
}

// ## Rival edits

fn two_story_plan_with(outlet: Code) -> Plan {
  var plan = two_story_plan()
  plan.points[outlet] = samples.point(:outlet, "hall", "power")
  plan
}

test "an edit that names the revision it read doesn't undo a later one" {
  with_server(() => {
    _ = put_plan(admin(), two_story_plan())
    expect put_plan(admin(), two_story_plan_with("a"), "?revision=1").int_at("revision") == 2

    before = test_db.read_rows()
    expect_refused(put_plan(admin(), two_story_plan_with("b"), "?revision=1"), :stale_revision)
    expect put_plan(admin(), two_story_plan_with("a"), "?revision=1").int_at("revision") == 2
    expect_refused(
      put_option(admin(), "no-kettle", [remove("kettle")], "?revision=1"),
      :stale_revision,
    )
    expect test_db.read_rows() == before

    for _ in 0..2 {
      expect put_option(admin(), "no-kettle", [remove("kettle")], "?revision=2").int_at("revision")
        == 3
    }

    expect put_plan(admin(), two_story_plan_with("b"), each("", "?revision=")).int_at("revision")
      == 4
  })
}

test "a revision that isn't the latest is refused before the edit is judged, even if there's none" {
  with_server(() => {
    expect_refused(
      put_plan(admin(), two_story_plan(), each("?revision=0", "?revision=1")),
      :stale_revision,
    )
    expect put_option(admin(), "no-up", [remove("up")], "?revision=1").status() == 404
    _ = put_plan(admin(), two_story_plan())
    _ = put_plan(admin(), two_story_plan_with("a"))
    _ = put_option(admin(), "no-a", [remove("a")])

    before = test_db.read_rows()
    for query in ["?revision=1", "?revision=4"] {
      expect_refused(put_plan(admin(), two_story_plan_with("b"), query), :stale_revision)
      expect_refused(put_option(admin(), "typo", [remove("kettel")], query), :stale_revision)
    }

    expect put_plan(admin(), two_story_plan_with("b"), "?revision=3").text_at("code")
      == "bad_option"
    expect put_option(admin(), "no-a", [], "?revision=1&revision=3").status() == 400
    expect_unknown_parameter(
      "revision",
      admin().delete("/house-types/cottage/options/no-a?revision=1"),
    )
    expect test_db.read_rows() == before
  })
}

// An estimator reads a revision that's `lag` old, and adds an outlet to its plan or to its option.
data Edit { lag: Lag, outlet: ExtraOutlet, is_optional: Bool }

type Edits = List<Edit> where it.size <= 12

data Drawn is json.Json { standard: Plan, options: Map<Text, Pack> }

fn drawn_in(revision: Int) -> Drawn {
  json.decode<Drawn>(admin().get("/house-types/cottage?revision={revision}").body)
}

fn Edit.code(self) -> Code { "{@outlet}-{@is_optional}" }

fn Edit.change(self) -> Change { samples.add(@code(), :outlet, "hall", "power") }

fn Edit.send(self, revision: Int) -> Reply {
  var seen = drawn_in(revision)
  if @is_optional {
    var changes = seen.options["extras"].changes
    changes.push_unique(@change())
    return put_option(admin(), "extras", changes, "?revision={revision}")
  }

  seen.standard.points[@code()] = samples.point(:outlet, "hall", "power")
  put_plan(admin(), seen.standard, "?revision={revision}")
}

fn Edit.is_in(self, drawn: Drawn) -> Bool {
  drawn.standard.points.has(@code()) or drawn.options["extras"].changes.has(@change())
}

fn with_editors(scene: fn()) {
  with_server(() => {
    _ = put_plan(admin(), two_story_plan())
    expect put_option(admin(), "extras", []).int_at("revision") == 2
    scene()
  })
}

test "no outlet that an estimator was told is saved is lost to another's edit" (edits: Edits) {
  set_time_limit(5m)
  with_editors(() => {
    var saved = List<Edit>()
    for next in edits {
      latest = latest_revision()
      seen = max(latest - next.lag, 2)
      reply = next.send(seen)
      if seen == latest { expect reply.status() == 200 } else { expect latest_revision() == latest }
      if reply.status() == 200 { saved.push(next) } else { expect_refused(reply, :stale_revision) }

      now = drawn_in(latest_revision())
      expect saved.all(earlier => earlier.is_in(now))
    }
  })
}

test "of two estimators who edit one revision at once, one is told to look again" {
  with_editors(() => {
    is_optional = each(false, true)
    edits = [ExtraOutlet.oven, :tv].map(outlet => Edit { lag: 0, outlet, is_optional })
    outcomes = simulate(only: [], () => tasks.map_index(2, i => outcome(edits[i].send(2))))
    expect outcomes.sorted() == ["done", "stale_revision"] and latest_revision() == 3
    for i, sent in edits { expect sent.is_in(drawn_in(3)) == (outcomes[i] == "done") }
  })
}

test "options that are added at the same time are all kept" {
  with_server(() => {
    _ = put_plan(admin(), two_story_plan())
    revisions =
      tasks.map_index(3, i => put_option(admin(), "o{i}", [remove("up")]).int_at("revision"))
    expect revisions.sorted() == [2, 3, 4]
    expect json.decode<Map<Text, Pack>>(admin().get("/house-types/cottage").json_at("options")).size
      == 3
  })
}
