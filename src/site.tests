import ./plan { Millimeters, Name }
import ./samples { link, spot, two_story_design, two_story_plan }

fn sheet(version: Int, chosen: [Code]) -> Sheet {
  Sheet.of(version, version, two_story_design().draw(chosen, false))
}

// The standard house, with cables in these rooms.
fn wired(rooms: [Code] = ["hall", "kitchen", "landing"]) -> Site {
  var site = Site {}
  _ = site.wire(sheet(1, []), Set.of(rooms))
  site
}

fn Site.sign_off_one(edit self, from: Sheet, point: Label) -> Item {
  @sign_off(from, Set.of([point]), Map())[0].item
}

fn jobs(site: Site, chosen: [Code]) -> Text {
  site.rework(sheet(9, chosen).lines).map(item => "{item.action} {item.point}").join(", ")
}

test "each kind of change is rework once the cables are in, and none is before" {
  expect jobs(wired(), []) == ""
  expect jobs(wired(), ["no-kettle"]) == "remove kettle"
  expect jobs(wired(), ["island"]) == "move kettle"
  expect jobs(wired(), ["brass"]) == "alter pendant"
  expect jobs(wired(), ["heavy"]) == "alter fridge, alter kettle"
  expect jobs(wired(), ["lamp", "garage"]) == "add charger, add lamp, alter up"
  expect jobs(wired(), ["no-up"]) == "alter pendant, remove up"
  expect jobs(Site {}, ["island", "brass", "heavy", "lamp", "garage"]) == ""
}

test "a new floor is a move, new switching alters both ends, and a new name isn't rework" {
  var drawn = two_story_plan()
  drawn.rooms["kitchen"].floor = -1
  drawn.links.swap_remove(link("up", "pendant"))
  drawn.rooms["hall"].name = "Lobby"
  drawn.circuits["lights"].name = "Lighting"
  expect wired().rework(lines.of(House.of(drawn))).map(item => "{item.action} {item.point}")
    == ["alter pendant", "move fridge", "move kettle", "alter up"]
}

test "a room that's still to be wired changes freely, but a new room is rework" {
  expect jobs(wired(["kitchen"]), ["lamp", "brass", "garage"]) == "add charger"
  expect jobs(wired(["kitchen"]), ["bungalow"]) == "add up"
}

test "a point that's been taken out is rework again if it comes back" {
  var site = wired()
  expect site.sign_off_one(sheet(2, ["no-kettle"]), "kettle").action == :remove
  expect jobs(site, ["no-kettle"]) == "" and jobs(site, []) == "add kettle"
  expect site.sign_off_one(sheet(1, []), "kettle") fails Refused {
    why: :old_sheet,
    about: "kettle",
  }

  expect site.sign_off_one(sheet(3, []), "kettle").action == :add
}

test "a room that was left out while the cables went in is rework if it comes back" {
  var site = Site {}
  _ = site.wire(sheet(1, ["garage"]), Set.of(["hall"]))
  _ = site.wire(sheet(2, []), Set.of(["kitchen", "landing"]))
  expect jobs(site, ["garage"]) == "add charger"
}

test "wiring a room doesn't lose a point that's moved there from another" {
  var site = wired(["landing"])
  moved = sheet(2, ["bungalow"])
  expect site.wire(moved, Set.of(["kitchen"])) fails Refused { why: :rework_first, about: "up" }
  expect site.sign_off_one(moved, "up").action == :move
  expect site.wire(moved, Set.of(["kitchen"])).keys().sorted() == ["fridge", "kettle"]
}

test "cables by an old sheet put back a point that was taken out, and it's rework again" {
  var site = wired(["landing"])
  _ = site.sign_off_one(sheet(3, ["no-up"]), "up")
  expect site.wire(sheet(2, ["bungalow"]), Set.of(["kitchen"])).has("up")
  expect jobs(site, ["no-up"]) == "remove up"
}

fn kettle_in_hall(version: Int, side_mm: Millimeters = 600, fitting: Name = "white") -> Sheet {
  var drawn = two_story_plan()
  drawn.points["kettle"].at = spot("hall", side_mm)
  drawn.points["kettle"].fitting = fitting
  Sheet.of(version, version, House.of(drawn))
}

test "a point that an old sheet has in a second room is a spare, until that's taken out" {
  var site = Site {}
  moved = kettle_in_hall(2)
  _ = site.wire(moved, Set.of(["hall"]))
  expect site.wire(sheet(1, []), Set.of(["kitchen"])).keys() == ["kettle@kitchen", "fridge"]
  expect jobs(site, ["no-kettle"]) == "remove kettle, remove kettle@kitchen"
  expect jobs(site, []) == "move kettle, remove kettle@kitchen"
  expect site.sign_off_one(moved, "kettle@kitchen").action == :remove
  expect site.rework(moved.lines) == []
}

test "in the room that a point has since moved to, an old sheet leaves a spare only in another place" {
  var site = wired(["kitchen"])
  latest = kettle_in_hall(3, side_mm: 600, fitting: "brass")
  _ = site.sign_off_one(latest, "kettle")

  side_mm = each(600, 900)
  _ = site.wire(kettle_in_hall(2, side_mm), Set.of(["hall"]))
  expect site.rework(latest.lines).map(item => "{item.action} {item.point}").join(", ")
    == if side_mm == 600 { "" } else { "remove kettle@hall" }
}

test "the longest codes make a spare's label, and nothing else is one" {
  longest = "x".repeat(40)
  expect spare_label(longest, longest).size == 81
  expect Label.of(each("", "@", "a@", "@b", "a@b@c", "A@b")) is none
}

test "a room that was chosen before any cables were reported is rework after an older sheet's are" {
  var site = Site {}
  _ = site.wire(sheet(2, ["garage"]), Set.of(["hall"]))
  expect jobs(site, ["garage"]) == ""
  _ = site.wire(sheet(1, []), Set.of(["kitchen"]))
  expect jobs(site, ["garage"]) == "add charger"
}

test "late cables in a room that's since been dropped go on record by a sign-off" {
  var site = Site {}
  early = sheet(1, ["lamp"])
  _ = site.wire(sheet(2, ["bungalow"]), Set.of(["kitchen"]))
  expect site.wire(early, Set.of(["landing"])) fails Refused { why: :not_awaited, .. }
  expect site.sign_off_one(early, "lamp").action == :add
  expect site.sign_off_one(early, "up") fails Refused { why: :old_sheet, .. }
  expect jobs(site, ["bungalow"]) == "remove lamp"
}

test "cables that find a point on record stop an older sheet from taking it out" {
  var site = wired(["landing"])
  _ = site.sign_off_one(sheet(2, ["bungalow"]), "up")
  _ = site.wire(sheet(4, ["bungalow"]), Set.of(["kitchen"]))
  expect site.sign_off_one(sheet(3, ["no-up"]), "up") fails Refused { why: :old_sheet, about: "up" }
  expect jobs(site, ["bungalow"]) == ""
}

test "an older sheet's cables leave a spare of a point that newer cables found on record" {
  var site = wired(["landing"])
  _ = site.sign_off_one(sheet(2, ["bungalow"]), "up")
  _ = site.wire(sheet(4, ["bungalow"]), Set.of(["kitchen"]))

  var drawn = two_story_plan()
  drawn.points["up"].at = spot("hall")
  expect site.wire(Sheet.of(3, 4, House.of(drawn)), Set.of(["hall"])).has("up@hall")
  expect jobs(site, ["bungalow"]) == "remove up@hall"
}

test "work that can't have been done is refused" {
  var site = wired(["kitchen"])
  expect site.wire(sheet(1, []), Set.of(["attic"])) fails Refused { why: :no_such_room, .. }
  expect site.wire(sheet(1, []), Set.of(["kitchen"])) fails Refused { why: :not_awaited, .. }
  expect site.sign_off_one(sheet(1, []), each("kettle", "up", "missing")) fails Refused {
    why: :no_rework,
    ..,
  }

  _ = site.sign_off_one(sheet(3, ["island"]), "kettle")
  expect site.sign_off_one(sheet(2, ["no-kettle"]), "kettle") fails Refused { why: :old_sheet, .. }
}
