// The database's own rules. No route should be able to break these, so the tests send plain SQL.
import error
import sql
import /src/main { with_server }
import /src/plan { Kind }
import /src/samples { remove }
import ./helpers/plain_sql { commit, expect_breaks, expect_commit_breaks }
import ./helpers/requests {
  admin, change_design, choose, latest_revision, put_option, schedule, sign_off, wire,
}
import ./helpers/setups { waver_over_kettle, with_two_story_lots, with_wired_kitchen }

with main

// Gives lot 2 a second version, with nothing in it.
fn empty_version() -> List<sql.Statement> {
  [
    "update lot set version = 2 where code = '2'",
    "insert into lot_version values ('2', 2, 'cottage', 1, false, array[]::text[], 1)",
  ]
}

// Gives that version a hall, a circuit and one point. Other copies have more rooms and circuits.
fn hall_with(kind: Kind, room: Str = "hall", circuit: Str = "lights") -> List<sql.Statement> {
  var statements = empty_version()
  statements.push("insert into lot_room values ('2', 2, 'hall', 'Hall', 0)")
  statements.push("insert into lot_circuit values ('2', 2, 'lights', 'Lights', 6)")
  statements.push("""
    insert into lot_point
    values ('2', 2, 'only', {kind}, 'white', {circuit}, {room}, 'left', 0, 0, 0)
    """)

  statements
}

test "the database won't store a token for the first admin" {
  with_server(() => {
    expect commit(["update account set token_hash = 'x' where id = 1"]) fails error.Error {
      cause: :constraint("first_admin_has_no_stored_token"),
      ..,
    }
  })
}

test "the database refuses a light with no switch, and a point that's partly in another house" {
  with_two_story_lots(() => {
    expect_commit_breaks("light_has_a_switch", hall_with(:light))
    expect commit(hall_with(:outlet, circuit: "power")) fails error.Error {
      cause: :foreign_key(_),
      ..,
    }

    expect commit(hall_with(:outlet, room: "kitchen")) fails error.Error {
      cause: :foreign_key(_),
      ..,
    }

    expect commit(hall_with(:outlet)) succeeds
  })
}

test "the database refuses a link that doesn't join a switch to a light" {
  with_two_story_lots(() => {
    for kind in [Kind.light, :switch] {
      var statements = hall_with(kind)
      statements.push("insert into lot_link values ('2', 2, 'only', 'only')")
      expect_commit_breaks("link_joins_a_switch_to_a_light", statements)
    }
  })
}

test "the database won't edit, cut or add to a lot's saved copy" {
  with_two_story_lots(() => {
    // Nothing refers to the rows that are deleted here, so no other rule keeps them.
    _ = put_option(admin(), "bare", [remove("kettle"), remove("fridge")])
    _ = change_design("1", 1, latest_revision())
    expect choose("1", 2, ["bare"]).int_at("version") == 3
    expect_breaks("lot_room_is_kept", "delete from lot_room where version = 3 and code = 'kitchen'")
    expect_breaks(
      "lot_circuit_is_kept",
      "delete from lot_circuit where version = 3 and code = 'power'",
    )
    expect_breaks("lot_point_is_kept", "delete from lot_point where code = 'kettle'")
    expect_breaks("lot_link_is_kept", "delete from lot_link where switch = 'up'")

    expect_breaks("lot_room_is_not_edited", "update lot_room set floor = 2")
    expect_breaks("lot_circuit_is_not_edited", "update lot_circuit set amps = 1")
    expect_breaks("lot_point_is_not_edited", "update lot_point set side_mm = 1")
    expect_breaks("lot_link_is_not_edited", "update lot_link set switch = switch")

    expect_breaks(
      "lot_room_comes_with_its_version",
      "insert into lot_room values ('2', 1, 'attic', 'Attic', 2)",
    )
    expect_breaks(
      "lot_circuit_comes_with_its_version",
      "insert into lot_circuit values ('2', 1, 'car', 'Car', 32)",
    )
    expect_breaks(
      "lot_point_comes_with_its_version",
      """
        insert into lot_point values ('2', 1, 'tv', 'outlet', 'white', 'power', 'hall', 'left', 0, 0, 0)
        """,
    )

    _ = choose("2", 1, ["lamp"])
    expect_breaks(
      "lot_link_comes_with_its_version",
      "insert into lot_link values ('2', 2, 'lamp', 'down')",
    )
  })
}

test "the database won't rewrite a revision or a version, or take a lot back to an old one" {
  with_two_story_lots(() => {
    _ = choose("1", 1, ["lamp"])
    expect_breaks("revision_is_not_edited", "update revision set design = 'null'")
    expect_breaks("revision_is_kept", "delete from revision where number = 1")
    expect_breaks("lot_version_is_not_edited", "update lot_version set revision = 1")
    expect_breaks("lot_is_at_its_latest_version", "update lot set version = 1")

    // A plan may be empty, and then no room or circuit keeps its version.
    commit(empty_version())
    expect_commit_breaks("lot_version_is_kept", [
      "update lot set version = 1 where code = '2'",
      "delete from lot_version where lot = '2' and version = 2",
    ])
  })
}

test "the database won't drop or edit an installed point without rework" {
  with_two_story_lots(() => {
    _ = wire("1", 1, ["kitchen"])
    expect_breaks("installed_point_goes_with_its_rework", "delete from installed_point")
    expect_breaks("installed_point_is_not_edited", "update installed_point set amps = 1")
    expect schedule("1").text_at("rooms.1.points.0.status") == "installed"
  })
}

test "the database won't take an earlier removal as the rework for a point that's been put back" {
  with_two_story_lots(() => {
    _ = wire("1", 1, ["landing"])
    _ = choose("1", 1, ["bungalow"])
    _ = sign_off("1", 2, ["up"])
    _ = choose("1", 2, ["no-up"])
    _ = sign_off("1", 3, ["up"])
    expect wire("1", 2, ["kitchen"]).int_at("installed") == 3
    expect_breaks(
      "installed_point_goes_with_its_rework",
      "delete from installed_point where code = 'up'",
    )
  })
}

test "the database won't forget that cables found a point on record" {
  with_wired_kitchen(() => {
    waver_over_kettle()
    _ = wire("a", 4, ["hall"])
    expect_breaks("confirmed_point_is_kept", "delete from confirmed_point")
    expect_breaks("confirmed_point_never_goes_back", "update confirmed_point set version = 2")
    expect_breaks("confirmed_point_never_goes_back", "update confirmed_point set point = 'pendant'")
  })
}

test "the database won't rewrite finished rework, or have a wired room await cables again" {
  with_two_story_lots(() => {
    _ = wire("1", 1, ["kitchen"])
    _ = choose("1", 1, ["island"])
    expect sign_off("1", 2, ["kettle"]).status() == 200
    expect_breaks("finished_rework_is_not_edited", "update finished_rework set was = null")
    expect_breaks("finished_rework_is_kept", "delete from finished_rework")
    expect commit(["truncate finished_rework"]) fails error.Error { code: "55000", .. }

    expect_breaks("wired_room_stays_wired", "update site set awaited_rooms = array['kitchen']")

    // This kitchen has no points, so nothing refers to the lot's site.
    _ = choose("2", 1, ["no-power"])
    expect wire("2", 2, ["kitchen"]).int_at("installed") == 0
    expect_breaks("site_is_kept", "delete from site where lot = '2'")
  })
}
