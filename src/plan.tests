import ./samples { link, point, two_story_plan }

expect House.of(two_story_plan()) succeeds

test "a light needs one switch, and no more" {
  var plan = two_story_plan()
  plan.links.swap_remove(link("up", "pendant"))
  expect plan.faults() == []
  plan.links.clear()
  expect House.of(plan) fails Unsound { faults: [:no_switch("pendant")] }
}

test "a point needs its room and its circuit" {
  var plan = two_story_plan()
  plan.points["charger"] = point(:outlet, "garage", "car")
  expect plan.faults() == [:no_room("charger", "garage"), :no_circuit("charger", "car")]
}

test "a link from anything but a switch doesn't count as one" {
  var plan = two_story_plan()
  wrong = link(each("kettle", "pendant", "missing"), "pendant")
  plan.links = Set.of([wrong])
  expect plan.faults() == [:broken_link(wrong), :no_switch("pendant")]
}

test "a mirror image swaps left and right, and twice is the original" {
  image = House.of(two_story_plan()).mirrored()
  expect image.plan.points["kettle"].at.side == :right
  expect image.mirrored().plan == two_story_plan()
}

test is_code {
  "lot-12a" => true
  ""        => false
  "Hall"    => false
  "a b"     => false
}
