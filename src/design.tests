import ./samples { two_story_design, two_story_plan }

expect two_story_design().draw([], false).plan == two_story_plan()
expect two_story_design().draw(["island", "sauna"], false) fails NotOffered { option: "sauna" }

test "each option fits alone" {
  design = two_story_design()
  for code, _ in design.packs { expect design.draw([code], false) succeeds }
}

test "a mirror image has its options mirrored too" {
  points = two_story_design().draw(["island", "garage"], true).plan.points
  expect points["kettle"].at.side_mm == 2_000 and points.has("charger")
  expect points.all((_, point) => point.at.side == :right)
}
