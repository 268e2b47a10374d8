import ./samples { cottage, link, point }

expect House.of(cottage()) succeeds

test "a light needs one switch, and no more" {
  var plan = cottage()
  plan.links.swap_remove(link("up", "pendant"))
  expect plan.faults() == []
  plan.links.clear()
  expect House.of(plan) fails Unsound { faults: [:no_switch("pendant")] }
}

test "a point needs its room and its circuit" {
  var plan = cottage()
  plan.points["charger"] = point(:outlet, "garage", "car")
  expect plan.faults() == [:no_room("charger", "garage"), :no_circuit("charger", "car")]
}

test "a link from anything but a switch doesn't count as one" {
  var plan = cottage()
  wrong = link(each("kettle", "pendant", "missing"), "pendant")
  plan.links = Set.of([wrong])
  expect plan.faults() == [:broken_link(wrong), :no_switch("pendant")]
}

test "a mirror image swaps left and right, and twice is the original" {
  image = House.of(cottage()).mirrored()
  expect image.plan.points["kettle"].at.side == :right
  expect image.mirrored().plan == cottage()
}

test is_code {
  "lot-12a" => true
  ""        => false
  "Hall"    => false
  "a b"     => false
}
