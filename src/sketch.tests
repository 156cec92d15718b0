// Small maps for tests, with no prototype behind them.
import extra/tui
import ./atlas { Atlas }
import ./remote { Button, Sight }
import ./screen
import ./view { Area, LitText, Tile, View }

pub type Room = Int where 0 <= it < 5
pub type Target = room(Room) | quits | restless
pub data Press { from: Room, button: Button, to: Target }

// Returns a view whose only tile is highlighted, brackets and all.
pub fn one_tile_view(lines: [Text], tile: Tile) -> View {
  run = LitText { text: "[ {tile.title} ]", area: tile.area }
  View { lines, highlights: [run], tiles: [tile], focus: [tile] }
}

pub fn room_view(room: Int) -> View {
  tile = Tile { title: "Room {room}", area: Area { top: 0, left: 0, bottom: 1, right: 10 } }
  one_tile_view(["[ {tile.title} ]"], tile)
}

fn Target.sight(self) -> Sight {
  match self {
    :room(room) => :shows(room_view(room))
    :quits => :ended(:exited(0))
    :restless => :restless
  }
}

// Returns the map of these presses. It begins with a press of `right` from each room to the next,
// up to `last`, so that a room's number is its id. A press that names a later room is left out.
pub fn sketch(last: Room, presses: [Press]) -> Atlas {
  var map = Atlas.new(room_view(0))
  for room in 0..last { _ = map.record(room, :right, :shows(room_view(room + 1))) }
  for press in presses {
    if press.from > last or (press.to is :room(room) and room > last) { continue }
    _ = map.record(press.from, press.button, press.to.sight())
  }

  map
}

// Returns the view of a drawing, in which a > points at the highlighted tile.
pub fn drawn(drawing: Str) -> View {
  var pane = tui.Pane.new(60, 10, 0)
  _ = pane.push(drawing.replace("\n", "\r\n"))
  screen.read(pane.frame(0), screen.Look { highlight: :marker(">") })
}
