import ./fake_menu { FakeMenu, grid, state }
import ./sketch { room_view }

with Prototype = FakeMenu { states: grid(1, 3) }

// Returns a session that has pressed right twice.
fn at_far_end() -> Session {
  var session = Session.begin()
  for _ in 0..2 { _ = session.press(:right) }
  session
}

test "a replay begins with a fresh start" {
  var session = at_far_end()
  replayed = session.replay(session.plan(id => id == 2)) else panic("it wasn't replayed")
  expect replayed.buttons() == [:right, :right] and replayed.destination() == 2
  expect Prototype.runs == [[:right, :right], [:right, :right]]
  expect replayed.is_reliable(session.map)
}

test "a replay that goes astray gives no route, and marks the button" {
  var session = at_far_end()
  Prototype.lost_presses.add(3)
  expect session.replay(session.plan(id => id == 2)) is none
  expect session.map.places[1].move(:right).is_unreliable()

  replayed = session.replay(session.plan(id => id == 2)) else panic("it wasn't replayed")
  expect not replayed.is_reliable(session.map)
}

test "a restart has to show the first screen again" {
  var session = at_far_end()
  Prototype.states[0].room = 9
  expect session.restart() fails Failure.start_changed(room_view(0), room_view(9))
}

test "there's no session without a first screen" {
  Prototype.restart.answer_next(:saw(:ended(:exited(3))))
  expect Session.begin() fails Failure.ended_at_start(:exited(3))
  Prototype.restart.answer_next(:saw(:restless))
  expect Session.begin() fails Failure.restless_at_start
  Prototype.restart.answer_next(:saw(:shows(View { ..room_view(0), lines: [] })))
  expect Session.begin() fails Failure.blank_at_start
}

test "a press that gets no answer is a failure, and isn't put on the map" {
  var session = Session.begin()
  Prototype.press.answer_next(:broken("gone"))
  expect session.press(:right) fails Failure.broken("gone")
  Prototype.press.answer_next(each(:timed_out, :canceled, :malformed))
  expect session.press(:right) fails Failure.interrupted
  expect session.map.places[0].move(:right).tries == 0
}

test "a replay is made with a trail of its own" {
  Prototype.states = [state(0, [(:select, 1)]), state(1, [(:select, 2)]), state(2, [])]
  var session = Session.begin()
  for _ in 0..3 { _ = session.press(:select) }
  expect session.trail == [0, 1]
  expect session.replay(session.plan(id => id == 1)) is not none and session.trail == [0]
}
