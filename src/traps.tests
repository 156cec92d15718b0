import ./sketch { Press, Room, sketch }

// Presses that try every button in these rooms, apart from `right` where it leads on to `last`.
fn stuck(rooms: [Room], last: Room) -> List<Press> {
  var presses = List<Press>()
  for room in rooms {
    for button in Button.all {
      if button is :right and room < last { continue }
      presses.push(Press { from: room, button, to: :room(room) })
    }
  }

  presses
}

fn traps_among_three(presses: [Press]) -> List<Bool> {
  find(sketch(2, presses).places, [true, false, false])
}

test "a dead end is a trap, and so is a place that only leads to it" {
  expect traps_among_three(stuck([1, 2], 2)) == [false, true, true]
}

test "one untried button, even in a later place, is enough to withhold the name" {
  var presses = stuck([1, 2], 2)
  presses.remove(each(0..11))
  expect not traps_among_three(presses)[1]
}

test "a way home that worked only once is a way home" {
  escape = Press { from: 2, button: :back, to: :room(0) }
  expect traps_among_three(stuck([1, 2], 2) + [escape]) == [false, false, false]
}

test "quitting is no way home, but a restless screen may be" {
  quit = Press { from: 2, button: :back, to: :quits }
  expect traps_among_three(stuck([1, 2], 2) + [quit]) == [false, true, true]
  expect traps_among_three(stuck([1, 2], 2) + [Press { ..quit, to: :restless }])
    == [false, false, false]
}

test "only the start and the screens that show the text are home" {
  places = sketch(2, []).places
  expect homes(places, none) == [true, false, false]
  expect homes(places, "Room 2") == [true, false, true]
  expect homes(places, "room 2") == [true, false, false]
}
