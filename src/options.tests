import ./samples { add, link, move, remove, spot, two_story_plan }

fn problems(changes: [Change]) -> List<Problem> {
  _ = combine(two_story_plan(), changes) catch e { return e.problems }
  []
}

test "changes to different things are all made" {
  built = combine(two_story_plan(), [
    :connect(link("down", "lamp")),
    add("lamp", :light, "hall", "lights"),
    move("kettle", spot("hall")),
    remove("up"),
  ]).plan

  expect built.points.keys().sorted() == ["down", "fridge", "kettle", "lamp", "pendant"]
  expect built.points["kettle"].at == spot("hall")
  expect built.links == Set.of([link("down", "pendant"), link("down", "lamp")])
}

test "two changes to one thing clash, even if they're the same" {
  second = each(remove("kettle"), move("kettle", spot("hall")))
  expect problems([remove("kettle"), second]) == [:overlap(:point("kettle"))]
}

test "a change has to fit the standard plan" {
  change = each(
    remove("missing"),
    move("missing", spot("hall")),
    add("kettle", :outlet, "hall", "power"),
    Change.connect(link("up", "pendant")),
    Change.disconnect(link("up", "kettle")),
  )

  expect problems([change]) == [:misfit(change)]
}

test "either switch may go, but not both, unless a third is added" {
  expect problems([remove(each("up", "down"))]) == []
  expect problems([remove("up"), :disconnect(link("down", "pendant"))])
    == [:fault(:no_switch("pendant"))]
  expect problems([
    remove("up"),
    remove("down"),
    add("door", :switch, "hall", "lights"),
    :connect(link("door", "pendant")),
  ]) == []
}

test "a new link to a removed point is reported, whichever comes first" {
  var changes = [
    remove("pendant"),
    add("door", :switch, "hall", "lights"),
    :connect(link("door", "pendant")),
  ]
  if each(true, false) { changes.reverse() }
  expect problems(changes) == [:fault(:broken_link(link("door", "pendant")))]
}

test "a room or a circuit can't be removed from under a point" {
  expect problems([:remove_room(Named { code: "landing" })]) == [:fault(:no_room("up", "landing"))]
  expect problems([:remove_circuit(Named { code: "power" }), remove("fridge")])
    == [:fault(:no_circuit("kettle", "power"))]
}
