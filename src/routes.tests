import ./sketch { Press, Room, sketch }

fn buttons(route: List<Leg>?) -> List<Button>? { (try route).map(leg => leg.button) }

const shortcut = Press { from: 0, button: :select, to: :room(3) }

test "a route is the shortest to the nearest goal" {
  map = sketch(4, [shortcut])
  expect buttons(from_start(map, Doubts.new(), id => id == 4)) == [:select, :right]
  expect buttons(from_start(map, Doubts.new(), id => id >= 2)) == [:select]
  expect buttons(walk(map, 2, id => id >= 2)) == []
  expect walk(map, 2, id => id == 0) is none
}

test "a walk goes around an unreliable button" {
  map = sketch(4, [shortcut, Press { ..shortcut, to: :quits }])
  expect buttons(walk(map, 0, id => id == 3)) == [:right, :right, :right]
}

test "a route avoids a leg that has just failed, until that leg works again" {
  map = sketch(4, [shortcut, Press { ..shortcut, to: :quits }])
  var doubts = Doubts.new()
  doubts.learn(map, 0, :select, :ended(:exited(0)))
  expect buttons(from_start(map, doubts, id => id == 3)) == [:right, :right, :right]
  doubts.learn(map, 0, :select, :place(3))
  expect buttons(from_start(map, doubts, id => id == 3)) == [:select]
}

test "no series of presses is shorter than the route" (presses: List<Press>, goal: Room) {
  // This is the rooms that `fewest` presses can reach.
  var reached = Set.of([0]), fewest = 0
  while not reached.has(goal) {
    before = copy reached
    for room in before { reached.add(room + 1) }
    for press in presses {
      if before.has(press.from) and press.to is :room(to) { reached.add(to) }
    }

    fewest += 1
  }

  route = from_start(sketch(4, presses), Doubts.new(), id => id == goal) else panic("no route")
  expect route.size == fewest and end_of(route, 0) == goal
  expect route.size == 0 or route[0].from == 0
  for i in 1..route.size { expect route[i].from == route[i - 1].to }
}
