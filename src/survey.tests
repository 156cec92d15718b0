import ./fake_menu { FakeMenu, State, Wire, distances, grid, state, step, wired }
import ./findings { ButtonAt }
import ./remote { Button, Prototype }
import ./sketch { room_view }
import ./surveying { buttons_to, is_in_trap, surveyed }

with Prototype = FakeMenu {}

test "a consistent menu gets its true traps and its shortest routes" (wires: List<Wire>) {
  states = wired(wires, index => index)
  survey = surveyed(states)
  expect survey.findings.is_complete() and survey.findings.unreliable.is_empty()
  expect survey.findings.titles.size == distances(states, 0).size
  for room, distance in distances(states, 0) {
    expect is_in_trap(survey, room) == not distances(states, room).has(0)
    expect buttons_to(survey, room)?.size == distance
  }
}

test "a small budget never makes a trap, or passes for a full survey" (
  wires: List<Wire>,
  budget: u8,
) {
  states = wired(wires, index => index)
  survey = surveyed(states, Plan { budget: budget / 4 })
  for room in 0..states.size {
    expect not (is_in_trap(survey, room) and distances(states, room).has(0))
  }

  expect survey.exploring_presses <= budget / 4
  expect not survey.findings.is_complete() or survey.map.places.size == distances(states, 0).size
}

test "where states look alike, each route was still replayed, and leads where it says" (
  wires: List<Wire>,
) {
  states = wired(wires, index => index % 3)
  Prototype.states = states
  survey = run(Plan {})
  for goal in survey.findings.goals() {
    route = survey.route_to(goal) else continue
    expect Prototype.runs[2..].any(run => run.first_items(route.size()) == route.buttons())

    var at = 0
    for button in route.buttons() { at = step(states, at, button) else panic("it crashed") }
    expect goal.any(id => survey.map.places[id].view == room_view(states[at].room))
  }
}

test "a shortcut that depends on where the viewer has been isn't published" {
  // Room 0 remembers which of rooms 1, 2 and 3 it was entered from, and down goes back there.
  survey = surveyed([
    state(0, [(:down, 1)]),
    state(1, [(:up, 0), (:right, 2)]),
    state(2, [(:up, 4), (:left, 1), (:right, 3)]),
    state(3, [(:up, 5), (:left, 2)]),
    state(0, [(:down, 2)]),
    state(0, [(:down, 3)]),
  ])

  expect buttons_to(survey, 3) == [:down, :right, :right]
  expect survey.findings.unreliable == [ButtonAt { place: atlas.start, button: :down }]
  expect survey.findings.is_complete() and survey.findings.traps.is_empty()
}

test "one lost press, whenever it comes, loses no title and makes no trap" {
  Prototype.lost_presses.add(each(0..60))
  Prototype.states = grid(2, 2)
  survey = run(Plan {})
  expect survey.findings.traps.is_empty() and survey.findings.unreliable.size <= 1
  for room in 0..4 { expect buttons_to(survey, room) is not none }
}

test "a place that can't be replayed gets no route" {
  // Room 1 is only shown at the second press of up.
  survey = surveyed([state(0, [(:up, 1)]), state(0, [(:up, 2)]), state(1, [(:up, none)])])
  expect buttons_to(survey, 1) is none and not survey.findings.is_complete()
}

test "one replay confirms all the titles along a list" {
  expect surveyed(grid(30, 1)).replaying_presses == 29
}

test "a round that follows a surprising replay gets no new budget" {
  // The menu changes just as the replays begin, and shows a room that exploring never saw.
  states = [state(0, [(:down, 1)]), state(1, [(:up, 0)]), state(2, [])]
  budget = surveyed(states).exploring_presses
  Prototype.states = states
  Prototype.rewiring = (budget, [state(0, [(:down, 2)]), states[1], states[2]])

  survey = run(Plan { budget: budget + 3 })
  expect survey.map.places.size == 3 and not survey.findings.is_complete()
  expect survey.exploring_presses == budget + 3
  expect Prototype.press_count == budget + 3 + survey.replaying_presses
}

// Returns the fewest of the map's presses that lead from the start to each place.
fn seen_distances(map: Atlas) -> Map<Int, Int> {
  seen = List.filled_by(map.places.size, id => {
    var next = Map<Button, Int?>()
    for button in Button.all {
      if map.places[id].move(button).outcomes is [:place(to)] { next[button] = to }
    }

    State { room: id, next }
  })

  distances(seen, atlas.start)
}

type SmallId = Int where 0 <= it < 5

test "whatever the budget, no shorter route to any of several places was seen" (
  wires: List<Wire>,
  budget: u8,
  ids: List<SmallId>,
) {
  survey = surveyed(wired(wires, index => index), Plan { budget: budget / 4 })
  goal: List<PlaceId> = ids.filter(id => id < survey.map.places.size).map(id => PlaceId(id))
  fewest = seen_distances(survey.map)
  expect survey.route_to(goal)?.size() == goal.map(id => fewest[id]).min().map(size => Size(size))
}
