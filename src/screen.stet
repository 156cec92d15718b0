// Reads a terminal's cells as a View.
import unicode
import extra/tui
import ./highlight { Highlight }
import ./view { Area, Tile, View }

// How the prototype draws its menu. Rows are counted from 1, as the user counts them.
pub data Look { highlight: Highlight = :reverse, ignored_rows: List<Int> = [] }

// The second column of a wide character is a cell with no text.
data Cell { text: Text, is_lit: Bool }

type Row = List<Cell>

pub fn read(frame: tui.Frame, look: Look) -> View {
  var rows = List<Row>()
  for index, runs in frame.runs() {
    rows.push(if look.ignored_rows.has(index + 1) { [] } else { cells_of(runs, look.highlight) })
  }

  var lines: List<Text> = rows.map(row => copy text_of(row).trim_end())
  while lines.last() is some("") { _ = lines.pop() }

  highlights = lit_areas(rows)
  var tiles = titled(rows, bracketed_areas(rows))
  var focus = tiles.filter(tile => highlights.any(area => area.overlaps(tile.area)))

  // In a plain list, nothing but the highlight shows where a tile is.
  if focus.is_empty() {
    focus = highlights.filter_map(area => tile_at(rows, area, area))
    tiles.extend(focus)
  }

  View { lines, highlights, tiles, focus }
}

fn cells_of(runs: [tui.Run], highlight: Highlight) -> Row {
  var row = Row()
  for run in runs {
    is_lit = highlight.matches(run.style)
    for text in unicode.graphemes(run.text) {
      row.push(Cell { text, is_lit })
      for _ in 1..tui.display_width(text) { row.push(Cell { text: "", is_lit }) }
    }
  }

  row
}

fn text_of(cells: [Cell]) -> Text { cells.map(cell => cell.text).join("") }

// Returns the highlighted blocks. Spans that touch from one row to the next are one block.
fn lit_areas(rows: [Row]) -> List<Area> {
  var areas = List<Area>()
  for top, row in rows {
    var left = 0
    for span in row.chunks_by(cell => cell.is_lit) {
      right = left + span.size
      if span[0].is_lit {
        add_span(edit areas, Area { top, left, bottom: top + 1, right })
      }

      left = right
    }
  }

  areas
}

fn add_span(edit areas: List<Area>, span: Area) {
  edit block = areas.first_where(
    area => area.bottom >= span.top and area.top < span.top and area.shares_columns(span)
  ) else return areas.push(span)
  block.bottom = span.bottom
  block.left = min(block.left, span.left)
  block.right = max(block.right, span.right)
}

// Returns each outermost pair of brackets, and the area between the two.
fn bracketed_areas(rows: [Row]) -> List<(Area, Area)> {
  var found = List<(Area, Area)>()
  for top, row in rows {
    var opened = List<Int>()
    for column, cell in row {
      if cell.text == "[" { opened.push(column) }
      if cell.text == "]" and opened.pop() is some(left) {
        area = Area { top, left, bottom: top + 1, right: column + 1 }
        found.retain(((earlier, _)) => not area.contains(earlier))
        found.push((area, Area { ..area, left: left + 1, right: column }))
      }
    }
  }

  found
}

fn titled(rows: [Row], outlines: [(Area, Area)]) -> List<Tile> {
  outlines.filter_map(((area, inside)) => tile_at(rows, area, inside))
}

// Returns the tile whose title is the words `inside` it, or none if there aren't any.
fn tile_at(rows: [Row], area: Area, inside: Area) -> Tile? {
  var words = List<Text>()
  for row in rows[inside.top..inside.bottom] {
    // A row stops at its last visible cell.
    text = text_of(row[min(inside.left, row.size)..min(inside.right, row.size)])
    for word in text.words() { words.push(word) }
  }

  if words.is_empty() { none } else { Tile { title: words.join(" "), area } }
}
