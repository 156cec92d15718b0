// Small maps and views for tests, with no prototype behind them.
import extra/tui
import ./atlas { Atlas, PlaceId }
import ./remote { Button, Sight }
import ./screen { Look }
import ./view { Area, LitText, Tile, View }

pub type Room = Int where 0 <= it < 5
pub type Target = room(Room) | quits | restless
pub data Press { from: Room, button: Button, to: Target }

// A press of back, and the trail that it was made with.
pub data BackPress { trail: List<Room>, from: Room, to: Room }

pub fn BackPress.record(self, edit map: Atlas, view: View) {
  _ = map.record(@from, :back, :shows(view), @trail.map(room => PlaceId(room)))
}

// Returns a view whose only tile is highlighted, brackets and all.
pub fn one_tile_view(lines: [Text], tile: Tile) -> View {
  run = LitText { text: "[ {tile.title} ]", area: tile.area }
  View { lines, highlights: [run], tiles: [tile], focus: [tile] }
}

pub fn room_view(room: Int) -> View {
  tile = Tile { title: "Room {room}", area: Area { top: 0, left: 0, bottom: 1, right: 10 } }
  one_tile_view(["[ {tile.title} ]"], tile)
}

pub fn titles_of(rooms: [Room]) -> List<Text> { rooms.map(room => "Room {room}") }

// Returns the first room that a line names.
pub fn room_in(line: Str) -> Int {
  line.cut_text("Room ").1?.first_bytes(1).to_int() else panic("{line} names no room")
}

fn Target.sight(self) -> Sight {
  match self {
    :room(room) => :shows(room_view(room))
    :quits => :ended(:exited(0))
    :restless => :restless
  }
}

// Returns the map of these presses. It begins with a press of `right` from each room to the next,
// up to `last`, so that a room's number is its id. A press that names a later room is left out.
pub fn sketch(last: Room, presses: [Press]) -> Atlas {
  var map = Atlas.new(room_view(0))
  for room in 0..last { _ = map.record(room, :right, :shows(room_view(room + 1))) }
  for press in presses {
    if press.from > last or (press.to is :room(room) and room > last) { continue }
    _ = map.record(press.from, press.button, press.to.sight())
  }

  map
}

// Reads what a terminal shows after this output. Braces stand for reverse video on and off.
pub fn shown(output: Str, look: Look = Look {}) -> View {
  var pane = tui.Pane.new(60, 10, 0)
  _ = pane.push(output.replace("\n", "\r\n").replace(`{`, "\u{1b}[7m").replace(`}`, "\u{1b}[m"))
  screen.read(pane.frame(0), look)
}

// The same, where a > points at the highlighted tile.
pub fn drawn(drawing: Str) -> View { shown(drawing, Look { highlight: :marker(">") }) }

// Returns text as `shown` takes it.
pub fn lit_if(is_lit: Bool, text: Str) -> Text {
  if is_lit { "\{{text}}" } else { text }
}
