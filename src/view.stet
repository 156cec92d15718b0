// What a screen shows, in the terms that the explorer tells places apart by.

// A rectangle of cells, counted from 0. `bottom` and `right` are just outside it.
pub data Area { top: Int, left: Int, bottom: Int, right: Int }

pub fn Area.has_row(self, row: Int) -> Bool { @top <= row < @bottom }

pub fn Area.has_column(self, column: Int) -> Bool { @left <= column < @right }

pub fn Area.shares_rows(self, other: Area) -> Bool { @top < other.bottom and other.top < @bottom }

pub fn Area.shares_columns(self, other: Area) -> Bool {
  @left < other.right and other.left < @right
}

pub fn Area.overlaps(self, other: Area) -> Bool { @shares_rows(other) and @shares_columns(other) }

pub fn Area.contains(self, other: Area) -> Bool {
  @top <= other.top and other.bottom <= @bottom and @left <= other.left and other.right <= @right
}

pub fn Area.cells(self) -> List<Area> {
  var cells = List<Area>()
  for top in @top..@bottom {
    for left in @left..@right {
      cells.push(Area { top, left, bottom: top + 1, right: left + 1 })
    }
  }

  cells
}

pub data Tile { title: Text, area: Area }

// Highlighted cells that are next to each other in one row, and their text with single spaces.
pub data LitText { text: Text, area: Area }

// Two screens are the same place if their views are equal. Colors and the cursor are left out.
pub data View {
  lines: List<Text>,
  highlights: List<LitText>,  // Each is a whole run of highlighted cells.
  tiles: List<Tile>,
  focus: List<Tile>,           // The tiles that are highlighted. It's usually just one.
  badge: Tile? = none,         // The first tile that may only be part of a title, as in Heat [HD].
  strays: List<LitText> = [],  // The highlighted words that are in no tile.
}

pub fn View.is_blank(self) -> Bool { @lines.is_empty() }

pub fn View.shows(self, text: Str) -> Bool { @lines.any(line => line.contains(text)) }

// Whether a highlighted title has this text, or a run of highlighted cells that may be no title.
pub fn View.has_lit(self, text: Str) -> Bool {
  claim result
    == ((any tile in @focus { tile.title.contains(single_spaced(text)) })
      or any run in @highlights { run.text.contains(single_spaced(text)) })

  wanted = single_spaced(text)
  @focus.any(tile => tile.title.contains(wanted))
    or @highlights.any(run => run.text.contains(wanted))
}

// Makes one space of several. It keeps one at either end, which tells "Buy " from "Buyer".
pub fn single_spaced(text: Str) -> Text {
  var spaced = ""
  for c in text.chars {
    if c != ' ' or not spaced.ends_with(" ") { spaced.push_char(c) }
  }

  spaced
}
