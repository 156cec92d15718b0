import ./sketch { Press, room_view, sketch }

test "a screen that was seen before is the same place" {
  var map = Atlas.new(room_view(0))
  expect map.record(start, :right, :shows(room_view(7))) == :place(1)
  expect map.record(1, :left, :shows(room_view(0))) == :place(start)
  expect map.record(start, :down, :shows(room_view(7))) == :place(1)
  expect map.places.map(place => place.view) == [room_view(0), room_view(7)]
}

test "a button is unreliable once it has given two results, whatever it does later" {
  good = Press { from: 0, button: :up, to: :room(1) }
  odd = Press { ..good, to: each(:room(0), :quits, :restless) }
  expect not sketch(1, [good, good]).places[0].move(:up).is_unreliable()

  map = sketch(1, [good, odd, good, good])
  expect map.places[0].move(:up).is_unreliable() and map.places[0].move(:up).tries == 4
  expect not map.places[0].move(:right).is_unreliable()
}
