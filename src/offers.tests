import ./options { Change, NamedCircuit, NamedRoom }
import ./plan { Circuit, Room }
import ./samples { add, move, point, remove, spot, swap_fitting, two_story_design }

fn packs(code: Code, change: Change) -> Packs {
  Map.of_pairs([(code, Pack { name: "An option", changes: [change] })])
}

fn toaster_in(room: Code) -> Packs { packs("toaster", add("toaster", :outlet, room, "power")) }

fn selling(take packs: Packs) -> Design { Design { ..two_story_design(), packs } }

test "a newer option is built along with the lot's own, and only if it's chosen" {
  own = two_story_design()
  offer = Offer { latest: selling(toaster_in("kitchen")) }
  expect offer.pick(own, ["island", "sauna"]).is_empty()

  chosen: List<Code> = ["island", "toaster"]
  points = extend(own, offer.pick(own, chosen)).build(chosen, false).house.plan.points
  expect points.has("toaster") and points["kettle"].at.side_mm == 2_000
}

test "a newer option stays as it was sold, though it's since been edited or withdrawn" {
  offer = Offer { held: toaster_in("kitchen"), latest: selling(each(toaster_in("hall"), Map())) }
  expect offer.pick(two_story_design(), ["toaster"]) == toaster_in("kitchen")
}

test "an option of the lot's own revision is never replaced" {
  edited = packs("island", remove("fridge"))
  expect Offer { held: edited, latest: selling(edited) }.pick(two_story_design(), ["island"])
    .is_empty()
}

test "a newer option has to fit the lot's own plan, without another option's help" {
  offer =
    each(Offer { held: toaster_in("garage") }, Offer { latest: selling(toaster_in("garage")) })
  expect offer.pick(two_story_design(), ["garage", "toaster"]).is_empty()
}

// Says whether the sample is sold an option with these changes, once its plan has been edited.
fn sells(take changes: List<Change>, redraw: fn(edit Plan)) -> Bool {
  var latest = selling(Map.of_pairs([("new", Pack { name: "An option", changes })]))
  redraw(edit latest.standard)
  Offer { latest }.pick(two_story_design(), ["new"]).has("new")
}

fn alter(code: Code, room: Code, circuit: Code) -> Change {
  :alter_point(NamedPoint { code, point: point(:outlet, room, circuit) })
}

test "a point is only added or altered on a circuit whose amps haven't changed, either way" {
  change = each(add("tv", :outlet, "hall", "lights"), alter("kettle", "kitchen", "lights"))
  expect not sells([change], plan => plan.circuits["lights"].amps = each(5, 10))
  expect sells([change], plan => plan.circuits["lights"].name = "Lamps")
  expect sells([change], plan => plan.circuits["power"].amps = 40)
}

test "new amps don't stop a move, a removal, or a point on the option's own circuit" {
  car = NamedCircuit { code: "car", circuit: Circuit { name: "Car", amps: 32 } }
  changes: List<Change> = [
    move("kettle", spot("hall")),
    remove("fridge"),
    :add_circuit(car),
    add("charger", :outlet, "hall", "car"),
  ]

  expect sells(changes, plan => plan.circuits["power"].amps = 40)
}

test "a swap that matches in the latest plan needs one point with both its fitting and its room" {
  in_hall = swap_fitting("white", "chrome", "hall")
  expect sells([in_hall], plan => plan.points["kettle"].at.room = "hall")
  expect not sells([swap_fitting("tin", "chrome")], plan => plan.points["kettle"].fitting = "tin")

  // The lot's hall has points, and it has white ones elsewhere.
  var own = two_story_design()
  for code in ["pendant", "down"] { own.standard.points[code].fitting = "brass" }
  expect Offer { latest: selling(packs("new", in_hall)) }.pick(own, ["new"]).is_empty()
}

test "a swap that's only for other options' points doesn't stop a sale" {
  expect sells([swap_fitting("brass", "gold"), swap_fitting("white", "tin", "garage")], _ => {})
}

test "a room, a circuit or a point is only altered if the plan still has it just as the lot does" {
  changes: List<Change> = [
    :alter_room(NamedRoom { code: "hall", room: Room { name: "Lobby", floor: 0 } }),
    :alter_circuit(NamedCircuit { code: "lights", circuit: Circuit { name: "Lights", amps: 10 } }),
    alter("kettle", "kitchen", "power"),
  ]

  expect not sells(changes, plan => plan.rooms["hall"].floor = 1)
  expect not sells(changes, plan => plan.circuits["lights"].name = "Lamps")
  expect not sells(changes, plan => plan.points["kettle"].at.height_mm = 451)
  expect sells(changes, plan => {
    plan.rooms["landing"].floor = 2
    plan.circuits["power"].name = "Sockets"
    plan.points["fridge"].fitting = "steel"
  })
}

test "an option that's been sold is kept, though it would fail every check now" {
  changes: List<Change> = [alter("kettle", "kitchen", "power"), swap_fitting("tin", "chrome")]
  held: Packs = Map.of_pairs([("sold", Pack { name: "An option", changes })])
  var latest = selling(held)
  latest.standard.circuits["power"].amps = 40
  latest.standard.points["kettle"].fitting = "tin"
  expect Offer { held, latest }.pick(two_story_design(), ["sold"]) == held
}
