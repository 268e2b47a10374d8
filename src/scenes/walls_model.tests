// Histories of two lots, run against a model of their walls. The model only knows what an
// electrician does: it reads printed schedules, and keeps a list of what it has put in the walls.
import json
import server/scenarios { Reply }
import /src/main
import /src/samples { two_story_plan, two_story_with_finishes }
import ./helpers/draws { Lag }
import ./helpers/outcomes { outcome }
import ./helpers/plain_sql { expect_breaks }
import ./helpers/printouts { Printout, Wiring, printout, rework }
import ./helpers/requests {
  admin, change_design, choose, latest_revision, preview, put_plan, schedule, sign_off, was_entry,
  wire,
}
import ./helpers/setups { with_two_story_lots }

with main

// ## Histories

type Option =
  | island
  | no_kettle
  | no_up
  | no_down
  | door
  | lamp
  | brass
  | heavy
  | garage
  | no_power
  | bungalow
  | chrome
  | chrome_landing
  | brass_stairs
  | gold

fn Option.code(self) -> Text { @name.replace("_", "-") }

test "a history can name each of the sample's options" {
  expect Option.all.map(option => option.code()).sorted()
    == two_story_with_finishes().packs.keys().sorted()
}

type Room = kitchen | landing | hall | garage

// An edit of the house type gives the standard fridge this fitting, and may put it in the hall.
data Fridge { model: u8, is_in_hall: Bool }

// Whether a sign-off has no `was`, the one that its sheet was printed with, or the one listed now.
type Quoted = nothing | as_printed | as_listed

// A written history's `Which` is a point's label, and a drawn one's is a `Pick`.
type Step<Which> =
  | toggle(Option)
  | turn_over  // Mirrors the lot, and moves it to the latest revision.
  | wire(Room, Lag)
  | fix(Which, Lag, Quoted)  // Signs off one of the points that have rework now.
  | repeat(Which)            // Sends one of the earlier sign-offs again.
  | redraw(Fridge)
  | next_door  // Goes over to the other lot.

// A drawn history can't know which points there will be, so it counts round those that there are.
type Pick = u8

type Written = List<Step<Text>>
type Drawn = List<Step<Pick>> where it.size <= 30

// ## The model

fn Printout.wirings(self) -> Map<Text, Wiring> {
  Map.of_pairs(@points.map((code, entry) => (code, entry.wiring)))
}

data SignOff is json.Json { point: Text, version: Int, was: Wiring?, now: Wiring? }

data ModelLot {
  code: Text,
  sheets: List<Printout>,  // Each version's schedule, as it was first printed.
  chosen: Set<Text> = Set(),
  is_mirrored: Bool = false,
  walls: Map<Text, Wiring> = Map(),
  wired_by: Map<Text, Int> = Map(),  // The version that each room was wired by.
  jobs: List<(Text, Int)> = [],      // Each point that was worked on, and by which version.
  sign_offs: List<SignOff> = [],
  reported: List<(Text, Int)> = [],  // Each point that was put in, and how many sheets there were.
}

fn ModelLot.version_behind(self, lag: Lag) -> Int { max(@sheets.size - lag, 1) }

fn ModelLot.awaits(self, room: Str) -> Bool {
  not @wired_by.has(room) and @wired_by.all((_, version) => @sheets[version - 1].rooms.has(room))
}

fn ModelLot.needs_rework(self, code: Str, version: Int) -> Bool {
  wanted = @sheets[version - 1].points.get(code)?.wiring
  if @walls.has(code) { return @walls.get(code) != wanted }
  wanted is some(point) and not @awaits(point.at.room)
}

fn ModelLot.has_later_job(self, point: Str, version: Int) -> Bool {
  @jobs.any(((code, sheet)) => code == point and sheet > version)
}

fn ModelLot.toggle(edit self, option: Str) {
  var wanted = copy @chosen
  if not wanted.add(option) { wanted.swap_remove(option) }
  reply = choose(@code, @sheets.size, wanted.keys())
  if reply.status() == 200 {
    @chosen = wanted
    @sheets.push(printout(schedule(@code)))
  } else {
    expect reply.text_at("code") == "clash"
  }
}

fn ModelLot.turn_over(edit self) {
  @is_mirrored = not @is_mirrored
  expect change_design(@code, @sheets.size, latest_revision(), @is_mirrored).status() == 200
  @sheets.push(printout(schedule(@code)))
}

fn ModelLot.wire(edit self, room: Str, version: Int) {
  sheet = @sheets[version - 1]
  points = sheet.wirings().filter((_, point) => point.at.room == room)
  expected = if not sheet.rooms.has(room) {
    "no_such_room"
  } else if not @awaits(room) {
    "not_awaited"
  } else if points.any((code, point) => {
    @walls.has(code) and @walls[code] != point and not @has_later_job(code, version)
  }) {
    "rework_first"
  } else {
    "done"
  }

  expect outcome(wire(@code, version, [room])) == expected
  if expected != "done" { return }
  @wired_by[room] = version
  for code, point in points {
    @jobs.push((code, version))
    if @walls.get(code)?.at == point.at { continue }
    label = if @walls.has(code) { "{code}@{room}" } else { code }
    @jobs.push((label, version))
    @walls[label] = point
    @reported.push((label, @sheets.size))
  }
}

fn ModelLot.sign_off(edit self, point: Str, version: Int, quoted: Quoted = :nothing) {
  job = if quoted == :as_listed { printout(schedule(@code)) } else { @sheets[version - 1] }
  was: Wiring? = copy job.to_undo.get(point)
  has_changed = if quoted == :nothing {
    not point.has('@')
      and @walls.has(point)
      and @reported.any(((code, sheets)) => code == point and sheets >= version)
  } else {
    was != @walls.get(point)
  }

  expected = if @has_later_job(point, version) {
    "old_sheet"
  } else if not @needs_rework(point, version) {
    "no_rework"
  } else if has_changed {
    "job_changed"
  } else {
    "done"
  }

  reply = if quoted == :nothing {
    sign_off(@code, version, [point])
  } else {
    sign_off(@code, version, [point], was: was_entry(point, json.encode(was)))
  }

  expect outcome(reply) == expected
  if expected != "done" { return }

  // An electrician only takes out what their job listed. A spare's label says where it is.
  if @walls.has(point) and not point.has('@') { expect was == @walls.get(point) }

  now: Wiring? = copy @sheets[version - 1].points.get(point)?.wiring
  @jobs.push((point, version))
  @reported.push((point, @sheets.size))
  @sign_offs.push(SignOff { point, version, was: @walls.get(point), now })
  if now is some(fitted) { @walls[point] = fitted } else { @walls.swap_remove(point) }
}

fn ModelLot.open_rework(self) -> List<Text> {
  codes = Set.of(@walls.keys() + @sheets[@sheets.size - 1].points.keys())
  codes.keys().filter(code => @needs_rework(code, @sheets.size)).sorted()
}

fn ModelLot.expect_rules_hold(self, sheet: Reply) {
  wanted = @sheets[@sheets.size - 1].wirings()
  expect printout(sheet).wirings() == wanted
  circuits = List.filled_by(sheet.int_at("circuits.size"), i => sheet.text_at("circuits.{i}.code"))
  for _, point in wanted {
    expect circuits.has(point.circuit)
    expect point.kind != "light" or point.linked.any(code => wanted.get(code)?.kind == "switch")
  }

  listed = List.filled_by(sheet.int_at("rework.size"), i => sheet.text_at("rework.{i}.point"))
  expect listed.sorted() == @open_rework()
  for code, fitted in @walls {
    if listed.find(code) is some(i) {
      expect json.decode<Wiring>(sheet.json_at("rework.{i}.was")) == fitted
    }
  }

  finished = admin().get("/lots/{@code}/finished-rework")
  expect json.decode<List<SignOff>>(finished.json_at("items")) == @sign_offs

  // A preview is built afresh, so it shows anything that saving or loading the copy has changed.
  fresh = preview(@code, @chosen.keys())
  for part in ["circuits", "rooms", "rework"] { expect fresh.json_at(part) == sheet.json_at(part) }
}

fn ModelLot.expect_database_keeps_walls(self) {
  for code, _ in @walls {
    expect_breaks(
      "installed_point_goes_with_its_rework",
      "delete from installed_point where lot = {@code} and code = {code}",
    )
  }
}

// `locate` finds a step's point among those that it could mean. If there's none, it's skipped.
fn follow<Which>(steps: [Step<Which>], locate: fn(Which, [Text]) -> Int?) {
  var lot = ModelLot { code: "1", sheets: [printout(schedule("1"))] }
  var neighbor = ModelLot { code: "2", sheets: [printout(schedule("2"))] }
  var neighbors_schedule = schedule("2").body
  for step in steps {
    match step {
      :toggle(option) => lot.toggle(option.code())
      :turn_over => lot.turn_over()
      :wire(room, lag) => lot.wire(room.name, lot.version_behind(lag))
      :fix(which, lag, quoted) => {
        open = lot.open_rework()
        if locate(which, open) is some(at) {
          lot.sign_off(open[at], lot.version_behind(lag), quoted)
        }
      }
      :repeat(which) => {
        at = locate(which, lot.sign_offs.map(earlier => earlier.point)) else continue
        earlier = lot.sign_offs[at]
        lot.sign_off(earlier.point, earlier.version)
      }
      :redraw(fridge) => {
        var plan = two_story_plan()
        plan.points["fridge"].fitting = "model {fridge.model}"
        if fridge.is_in_hall { plan.points["fridge"].at.room = "hall" }
        expect put_plan(admin(), plan).status() == 200
      }
      :next_door => {
        neighbors_schedule = schedule(lot.code).body
        swap(edit lot, edit neighbor)
      }
    }

    lot.expect_rules_hold(schedule(lot.code))
    expect schedule(neighbor.code).body == neighbors_schedule
  }

  lot.expect_database_keeps_walls()
  neighbor.expect_database_keeps_walls()
}

// ## Drawn histories

fn follow_drawn(steps: [Step<Pick>]) {
  follow(steps, (pick, points) => if points.is_empty() { none } else { Int(pick) % points.size })
}

// Only one step in seven is a `fix`, so each history ends with a few, once rework has built up.
test "whatever is in the walls is on the schedule, or listed as rework" (
  first_room: Room,
  steps: Drawn,
  last_jobs: [(Pick, Lag, Quoted); 3],
) {
  set_time_limit(5m)
  fixes = last_jobs.map(((point, lag, quoted)) => Step<Pick>.fix(point, lag, quoted))
  with_two_story_lots(() => follow_drawn([Step<Pick>.wire(first_room, 0)] + steps + fixes))
}

data Round { room: Room, cables_lag: Lag, point: Pick, sign_off_lag: Lag, quoted: Quoted }
type Rounds = List<Round> where it.size <= 8

// Turning a house over changes every point's job, so old sheets and new ones often meet.
test "a sign-off only takes out what its job listed, however sheets overlap" (
  first: Round,
  rest: Rounds,
) {
  set_time_limit(5m)
  with_two_story_lots(() => follow_drawn(([first] + rest).flat_map(round => [
    Step<Pick>.turn_over,
    :wire(round.room, round.cables_lag),
    :fix(round.point, round.sign_off_lag, round.quoted),
  ])))
}

// ## Written histories

fn follow_written(steps: Written) {
  follow(steps, (point, points) => {
    expect points.has(point)
    points.find(point)
  })
}

test "a point that's cabled after a sheet was printed is only signed off with its job as it now is" {
  quoted = each(Quoted.all)
  with_two_story_lots(() => {
    follow_written([:turn_over, :wire(:landing, 1), :fix("up", 0, quoted)])
    expect rework(schedule("1")).is_empty() == (quoted == :as_listed)
  })
}

test "a spare is listed and signed off like any other point that isn't wanted" {
  moved: Written = [:redraw(Fridge { model: 1, is_in_hall: true }), :turn_over]
  cabled_twice: Written = [:wire(:hall, 0), :wire(:kitchen, 1)]
  removed: Written = [:fix("fridge@kitchen", 0, :nothing), :repeat("fridge@kitchen")]
  with_two_story_lots(() => {
    follow_written(moved + cabled_twice + removed)
    expect admin().get("/lots/1/finished-rework").text_at("items.0.point") == "fridge@kitchen"
  })
}

test "a point that's put back by the version that it was taken out from is kept like any other" {
  moved: Written = [:wire(:landing, 0), :toggle(:bungalow), :fix("up", 0, :nothing)]
  removed: Written = [:toggle(:bungalow), :toggle(:no_up), :fix("up", 0, :nothing)]
  put_back: Written = [:wire(:kitchen, 2)]
  with_two_story_lots(() => follow_written(moved + removed + put_back))
}

// The kitchen is wired by version 4 on one lot and by 2 next door, and `up` signed off by 3, 4
// or 5.
test "a point that's on record when its room is wired is only signed off by a sheet that's as new" {
  moved: Written = [:wire(:landing, 0), :toggle(:bungalow), :fix("up", 0, :nothing)]
  wired_by_4: Written = [:turn_over, :turn_over, :wire(:kitchen, 0)]
  wired_by_2: Written = [:turn_over, :turn_over, :wire(:kitchen, 2)]
  fixed: Written = [:turn_over, :fix("up", each(0, 1, 2), :nothing), :next_door]
  with_two_story_lots(() => follow_written(moved + wired_by_4 + fixed + moved + wired_by_2 + fixed))
}

test "each fitting that changes in the walls is rework, as finishes come and go" {
  wired: Written = [
    :toggle(:chrome),
    :wire(:landing, 0),
    :wire(:hall, 1),
    :fix("down", 0, :nothing),
  ]
  upstairs: Written = [:toggle(:chrome_landing), :toggle(:chrome), :toggle(:chrome_landing)]
  gilded: Written = [
    :toggle(:brass_stairs),
    :toggle(:brass),
    :toggle(:gold),
    :fix("pendant", 1, :nothing),
  ]
  with_two_story_lots(() => {
    follow_written(wired + upstairs + gilded)
    expect rework(schedule("1")) == ["alter down", "alter pendant", "alter up"]
  })
}

// Their codes and version numbers match, so a statement that forgot its lot would reach both.
test "two lots with the same history stay apart" {
  history: Written = [
    :wire(:kitchen, 0),
    :toggle(:island),
    :fix("kettle", 0, :nothing),
    :toggle(:garage),
    :fix("charger", 0, :nothing),
    :toggle(:garage),
    :fix("charger", 0, :nothing),
    :repeat("charger"),  // This is its first sign-off, which added it.
    :wire(:landing, 1),
    :redraw(Fridge { model: 0, is_in_hall: false }),
    :turn_over,
    :next_door,
  ]

  with_two_story_lots(() => follow_written(history + history))
}

// Here a copy that was loaded with the other lot's rows, or from the wrong version, would differ.
test "two lots with different histories stay apart" {
  first: Written = [
    :toggle(:heavy),
    :toggle(:lamp),
    :toggle(:garage),
    :wire(:landing, 2),
    :next_door,
  ]
  second: Written = [
    :toggle(:island),
    :toggle(:no_down),
    :toggle(:brass),
    :wire(:hall, 2),
    :next_door,
  ]
  with_two_story_lots(() => follow_written(first + second))
}
