import ./options { Change }
import ./samples { add, cottage_design, remove }

fn packs(code: Code, change: Change) -> Packs {
  Map.of_pairs([(code, Pack { name: "An option", changes: [change] })])
}

fn toaster_in(room: Code) -> Packs { packs("toaster", add("toaster", :outlet, room, "power")) }

fn selling(take packs: Packs) -> Design { Design { ..cottage_design(), packs } }

test "a newer option is built along with the lot's own, and only if it's chosen" {
  own = cottage_design()
  offer = Offer { latest: selling(toaster_in("kitchen")) }
  expect offer.pick(own, ["island", "sauna"]).is_empty()

  chosen: List<Code> = ["island", "toaster"]
  points = extend(own, offer.pick(own, chosen)).build(chosen, false).house.plan.points
  expect points.has("toaster") and points["kettle"].at.side_mm == 2_000
}

test "a newer option stays as it was sold, though it's since been edited or withdrawn" {
  offer = Offer { held: toaster_in("kitchen"), latest: selling(each(toaster_in("hall"), Map())) }
  expect offer.pick(cottage_design(), ["toaster"]) == toaster_in("kitchen")
}

test "an option of the lot's own revision is never replaced" {
  edited = packs("island", remove("fridge"))
  expect Offer { held: edited, latest: selling(edited) }.pick(cottage_design(), ["island"])
    .is_empty()
}

test "a newer option has to fit the lot's own plan, without another option's help" {
  offer =
    each(Offer { held: toaster_in("garage") }, Offer { latest: selling(toaster_in("garage")) })
  expect offer.pick(cottage_design(), ["garage", "toaster"]).is_empty()
}
