import ./sketch { Press, room_view, sketch }

test "a screen that was seen before is the same place" {
  var map = Atlas.new(room_view(0))
  expect map.record(start, :right, :shows(room_view(7))) == :place(1)
  expect map.record(1, :left, :shows(room_view(0))) == :place(start)
  expect map.record(start, :down, :shows(room_view(7))) == :place(1)
  expect map.places.map(place => place.view) == [room_view(0), room_view(7)]
}

test "a button is unreliable once it has given two results, whatever it does later" {
  good = Press { from: 0, button: :up, to: :room(1) }
  odd = Press { ..good, to: each(:room(0), :quits, :restless) }
  expect not sketch(1, [good, good]).places[0].move(:up).is_unreliable()

  map = sketch(1, [good, odd, good, good])
  expect map.places[0].move(:up).is_unreliable() and map.places[0].move(:up).tries == 4
  expect not map.places[0].move(:right).is_unreliable()
}

// Returns a back in room 3 that was pressed with each of these trails, and led to each of these
// rooms.
fn back_after(presses: [(List<PlaceId>, Int)]) -> Move {
  var map = sketch(3, [])
  for (trail, to) in presses { _ = map.record(3, :back, :shows(room_view(to)), trail) }
  map.places[3].move(:back)
}

test "returns with different trails may differ" {
  expect not back_after([([0], 0), ([1], 1), ([0, 2], 2), ([0], 0)]).is_unreliable()
  expect not back_after([([0, 1], 0), ([1, 0], 1)]).is_unreliable()
}

test "any other two results of back make it unreliable" {
  expect back_after([([0, 1], 1), ([2], 2), ([0, 1], 0)]).is_unreliable()  // It skips a page.
  expect back_after([([0], 0), ([1], 2)]).is_unreliable()  // Room 2 isn't on the trail.
  expect back_after([([0], 0), ([1, 3], 3)]).is_unreliable()  // To stay put is no return.
}
