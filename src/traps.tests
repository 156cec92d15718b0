import ./sketch { BackPress, Press, Room, room_view, sketch }

// Presses that try every button in these rooms, apart from `right` where it leads on to `last`.
fn dead_buttons(rooms: [Room], last: Room) -> List<Press> {
  var presses = List<Press>()
  for room in rooms {
    for button in Button.all {
      if button is :right and room < last { continue }
      presses.push(Press { from: room, button, to: :room(room) })
    }
  }

  presses
}

fn traps_among_three(presses: [Press]) -> List<Bool> {
  find(sketch(2, presses), [true, false, false]).are(:trap)
}

test "a dead end is a trap, and so is a place that only leads to it" {
  expect traps_among_three(dead_buttons([1, 2], 2)) == [false, true, true]
}

test "one untried button, even in a later place, is enough to withhold the name" {
  var presses = dead_buttons([1, 2], 2)
  presses.remove(each(0..11))
  expect not traps_among_three(presses)[1]
}

test "a way home that worked only once is a way home" {
  escape = Press { from: 2, button: :back, to: :room(0) }
  expect traps_among_three(dead_buttons([1, 2], 2) + [escape]) == [false, false, false]
}

test "quitting is no way home, but a restless screen may be" {
  quit = Press { from: 2, button: :back, to: :quits }
  expect traps_among_three(dead_buttons([1, 2], 2) + [quit]) == [false, true, true]
  expect traps_among_three(dead_buttons([1, 2], 2) + [Press { ..quit, to: :restless }])
    == [false, false, false]
}

test "only the start and the screens that show the text are home" {
  places = sketch(2, []).places
  expect homes(places, none) == [true, false, false]
  expect homes(places, "Room 2") == [true, false, true]
  expect homes(places, "room 2") == [true, false, false]
}

// Home is room 0. Its select opens Help, and its right leads to PIN, whose select opens Help too.
// Down in Help leads to More, and up leads back.
const home = 0
const pin = 1
const help = 2
const more = 3

fn shared_help(backs: [BackPress]) -> Atlas {
  var map = Atlas.new(room_view(home))
  wires = Map.of_pairs([
    ((home, Button.right), pin),
    ((home, Button.select), help),
    ((pin, Button.select), help),
    ((help, Button.down), more),
    ((more, Button.up), help),
  ])

  for room in home..=more {
    for button in Button.all {
      if button is :back and room >= help { continue }
      _ = map.record(room, button, :shows(room_view(wires.get((room, button)) else room)))
    }
  }

  for back in backs { back.record(edit map, room_view(back.to)) }
  map
}

// Returns the traps, and the select and the back of each probe that's missing.
fn judged(backs: [BackPress]) -> (List<Int>, List<(Int, Int)>) {
  map = shared_help(backs)
  found = find(map, homes(map.places, none))
  is_trap = found.are(:trap)
  (
    List.filled_by(is_trap.size, id => id).filter(id => is_trap[id]),
    found.unsettled.map(probe => (Int(probe.opener), Int(probe.place))),
  )
}

fn returns_to(opener: Room) -> List<BackPress> {
  [help, more].map(from => BackPress { trail: [opener], from, to: opener })
}

test "a place whose only exit returns to it is a trap, but the page that it opens isn't" {
  expect judged(returns_to(home) + returns_to(pin)) == ([pin], [])
}

test "it's no trap until each of those backs has been pressed after its select" {
  expect judged(returns_to(home)) == ([], [(pin, help), (pin, more)])
  expect judged(returns_to(home) + returns_to(pin)[..1]) == ([], [(pin, more)])
}

test "one back that leads home after the select settles it" {
  escape = BackPress { trail: each([home, pin], [pin]), from: more, to: home }
  expect judged(returns_to(home) + [escape]) == ([], [])
}

test "a return to a later select doesn't show where back leads from a page that's opened directly" {
  later = BackPress { trail: [pin, more], from: help, to: more }
  expect judged(returns_to(home) + returns_to(pin)[1..] + [later]) == ([], [(pin, help)])
}

test "a page isn't trapped just because back was only pressed after a trap opened it" {
  expect judged(returns_to(pin)) == ([], [(home, help), (home, more)])
}
