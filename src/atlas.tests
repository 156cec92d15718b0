import ./fake_pages { Page }
import ./sketch { Press, drawn, room_view, sketch }
import ./surveying { surveyed_pages }

test "a screen that was seen before is the same place" {
  var map = Atlas.new(room_view(0))
  expect map.record(start, :right, :shows(room_view(7))) == :place(1)
  expect map.record(1, :left, :shows(room_view(0))) == :place(start)
  expect map.record(start, :down, :shows(room_view(7))) == :place(1)
  expect map.places.map(place => place.view) == [room_view(0), room_view(7)]
}

test "a button is unreliable once it has given two results, whatever it does later" {
  good = Press { from: 0, button: :up, to: :room(1) }
  odd = Press { ..good, to: each(:room(0), :quits, :restless) }
  expect not sketch(1, [good, good]).places[0].move(:up).is_unreliable()

  map = sketch(1, [good, odd, good, good])
  expect map.places[0].move(:up).is_unreliable() and map.places[0].move(:up).tries == 4
  expect not map.places[0].move(:right).is_unreliable()
}

// Returns a back in room 3 that was pressed with each of these trails, and led to each of these
// rooms.
fn back_after(presses: [(List<PlaceId>, Int)]) -> Move {
  var map = sketch(3, [])
  for (trail, to) in presses { _ = map.record(3, :back, :shows(room_view(to)), trail) }
  map.places[3].move(:back)
}

test "returns with different trails may differ" {
  expect not back_after([([0], 0), ([1], 1), ([0, 2], 2), ([0], 0)]).is_unreliable()
  expect not back_after([([0, 1], 0), ([1, 0], 1)]).is_unreliable()
}

test "any other two results of back make it unreliable" {
  expect back_after([([0, 1], 1), ([2], 2), ([0, 1], 0)]).is_unreliable()  // It skips a page.
  expect back_after([([0], 0), ([1], 2)]).is_unreliable()  // Room 2 isn't on the trail.
  expect back_after([([0], 0), ([1, 3], 3)]).is_unreliable()  // To stay put is no return.
}

test "a back that returns from a copy of a page, and also stays put there, is unreliable" {
  opens_home = [Page { tiles: [none, none, 1] }, Page { tiles: [2] }, Page { tiles: [0] }]
  expect surveyed_pages(opens_home).findings.unreliable.map(at => at.button) == [:back]

  opens_itself = [
    Page { tiles: [1] },
    Page { tiles: [2, none, 2] },
    Page { tiles: [none, none, 2] },
  ]
  expect surveyed_pages(opens_itself).findings.unreliable.map(at => at.button) == [:back]
}

// Returns the buttons that are skipped on a screen, whether it's the first or a later one.
fn skipped_on(drawing: Str, never_select: [Text]) -> List<Button> {
  var map = Atlas.new(each(drawn(drawing), room_view(0)), never_select)
  :place(id) = map.record(start, :up, :shows(drawn(drawing))) else panic("it showed a screen")
  Button.all.filter(button => map.places[id].move(button).is_skipped)
}

test "select is skipped if any highlighted title contains any of the texts" {
  drawing = each(">[Buy]", ">[Rent or Buy HD]", ">[Films] >[Buy]", ">Buy now", ">[Reset]")
  expect skipped_on(drawing, ["Reset", "Buy"]) == [:select]
}

test "case matters for a skip, and other text on the screen doesn't count" {
  drawing = each(">[buy]", ">[Bu]", ">[Play] [Buy]", "Buy or watch\n>[Play]", "[Buy]")
  expect skipped_on(drawing, ["Reset", "Buy"]).is_empty()
}

test "select is skipped on highlighted text that's no title, and several spaces count as one" {
  expect skipped_on(each(">[Shop]\n\n>Buy", ">Buy [HD]"), ["Buy"]) == [:select]
  expect skipped_on(each(">[Buy HD]", ">[Buy   HD]"), ["Buy  HD"]) == [:select]
}
