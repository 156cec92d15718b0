import ./fake_menu { FakeMenu, State, Wire, distances, grid, state, step, wired }
import ./sketch { room_view }

with Prototype = FakeMenu {}

fn explored(states: [State], budget: Size = 100_000) -> Session {
  Prototype.states = states
  var session = Session.begin(), explorer = Explorer.new(budget, 2, none)
  explorer.explore(edit session)
  session
}

fn is_mapped(session: Session, room: Int) -> Bool {
  session.map.places.any(place => place.view == room_view(room))
}

test "the map of a consistent menu is the menu" (wires: List<Wire>) {
  states = wired(wires, index => index)
  places = explored(states).map.places
  reachable = distances(states, 0).keys()
  expect places.size == reachable.size
  for room in reachable {
    place = places.first_where(found => found.view == room_view(room)) else panic("not found")
    for button in Button.all {
      move = place.move(button)
      expect move.tries >= 2 and move.outcomes.size == 1
      if step(states, room, button) is some(to) {
        expect move.outcomes[0] is :place(id) and places[id].view == room_view(to)
      } else {
        expect move.outcomes[0] == :ended(:killed(11))
      }
    }
  }
}

test "exploring stops at the budget, even if states look alike and presses are lost" (
  wires: List<Wire>,
  budget: u8,
  lost: List<u8>,
) {
  Prototype.lost_presses = Set.of(lost.map(press => Int(press)))
  session = explored(wired(wires, index => index % 3), budget)
  expect Prototype.press_count <= budget and session.presses == Prototype.press_count
}

test "a grid takes few more presses than its tries, and few restarts" {
  session = explored(grid(6, 10))
  expect session.map.places.size == 60
  expect session.presses < 60 * 6 * 2 * 3 / 2 and session.starts <= 3
}

test "a long list isn't retraced for each item" {
  session = explored(grid(100, 1))
  expect session.map.places.size == 100
  expect session.presses < 100 * 6 * 2 * 3 / 2
}

test "an endless list doesn't take the budget from the rest of the menu" {
  var states = grid(500, 1)
  states[0].next[:back] = 500
  states.extend([state(500, [(:select, 501)]), state(501, [])])
  expect is_mapped(explored(states, budget: 100), 501)
}

test "a place that can't be found again is given up" {
  // Room 1 is only shown after three presses of up, of which the first two show nothing.
  states = [
    state(0, [(:up, 1)]),
    state(0, [(:up, 2)]),
    state(0, [(:up, 3)]),
    state(1, [(:up, none)]),
  ]
  Prototype.states = states
  var session = Session.begin(), explorer = Explorer.new(100_000, 2, none)
  for _ in 0..4 { _ = session.press(:up) }
  explorer.explore(edit session)
  expect session.map.places[1].move(:down).tries == 0 and session.presses < 50
}

test "two lost presses don't make a trap" {
  states = [state(0, [(:select, 1)]), state(1, [(:back, 0)])]
  Prototype.states = states
  var session = Session.begin(), explorer = Explorer.new(1000, 2, none)
  Prototype.lost_presses = Set.of([1, 2])
  for button in [Button.select, :back, :back] { _ = session.press(button) }
  explorer.explore(edit session)
  expect session.map.places[1].move(:back).outcomes == [:place(1), :place(0)]
}

test "a skipped select isn't pressed to undo a back" {
  // Back leads to room 8, where select is the first guess at the way back to the list.
  var states = grid(8, 1)
  states[1].next[:back] = 8
  states.push(state(8, [(:select, 1)]))
  Prototype.states = states
  var session = Session.begin(["Room 8"]), explorer = Explorer.new(1000, 2, none)
  explorer.explore(edit session)
  expect is_mapped(session, 8) and not Prototype.selected_rooms.has(8)
}

test "the other buttons keep their order where select is skipped" {
  Prototype.states = grid(1, 1)
  var session = Session.begin(["Room"]), explorer = Explorer.new(1000, 2, none)
  explorer.explore(edit session)
  round: List<Button> = [:up, :down, :left, :right, :back]
  expect Prototype.runs == [round + round]
}
