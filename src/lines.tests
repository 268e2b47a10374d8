import ./samples { link, two_story_plan }

test "a light lists its switches in order, whatever order the links are in" {
  var drawn = two_story_plan()
  if each(true, false) { drawn.links = Set.of(drawn.links.keys().reversed()) }
  printed = of(House.of(drawn))
  expect printed["pendant"].linked == ["down", "up"]
  expect printed["up"].linked == ["pendant"] and printed["kettle"].linked == []
}

test "a link that's taken away goes from both of its ends" {
  var drawn = two_story_plan()
  drawn.links.swap_remove(link("up", "pendant"))
  printed = of(House.of(drawn))
  expect printed["pendant"].linked == ["down"] and printed["up"].linked == []
}
