fn after(take trail: List<PlaceId>, from: PlaceId, button: Button, to: PlaceId) -> List<PlaceId> {
  advance(edit trail, from, button, :place(to))
  trail
}

test "only a select that leads on adds to the trail" {
  expect after([0], 1, :select, 2) == [0, 1]
  expect after([0], 1, :select, 0) == [0, 1]
  expect after([0], 1, :select, 1) == [0]
  expect after([0], 1, :left, each(0, 2)) == [0]
}

test "a return removes its place's latest entry and all after it" {
  expect after([0, 1, 0, 2], 3, :back, 0) == [0, 1]
  expect after([0, 1], 1, :back, each(1, 2)) == [0, 1]
}

type Stop = Int where 0 <= it < 3

test "trails have the same number just if they're equal, and read back" (seen: List<List<Stop>>) {
  lists: List<List<PlaceId>> = seen.map(trail => trail.map(stop => PlaceId(stop)))
  var known = Trails.new()
  ids = lists.map(trail => known.identify(trail))
  for i, trail in lists {
    expect known.places(ids[i]) == trail
    for j in 0..i { expect (ids[i] == ids[j]) == (trail == lists[j]) }
  }
}
