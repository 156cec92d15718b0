// Reads a terminal's cells as a View.
import unicode
import extra/tui
import ./cells { Cell, Row, TileShape }
import ./highlight { Highlight }
import ./view { Area, Tile, View }

// How the prototype draws its menu. Rows are counted from 1, as the user counts them.
pub data Look {
  highlight: Highlight = :reverse,
  tiles: TileShape = :brackets,
  ignored_rows: List<Int> = [],
}

pub fn read(frame: tui.Frame, look: Look) -> View {
  var rows = List<Row>()
  for index, runs in frame.runs() {
    rows.push(if look.ignored_rows.has(index + 1) { [] } else { cells_of(runs, look.highlight) })
  }

  var lines: List<Text> = rows.map(row => copy text_of(row).trim_end())
  while lines.last() is some("") { _ = lines.pop() }

  highlights = lit_areas(rows)
  var tiles =
    cells.outlines(rows, look.tiles).filter_map(drawn => tile_at(rows, drawn.area, drawn.inside))
  var focus = tiles.filter(tile => highlights.any(area => area.overlaps(tile.area)))

  // In a plain list, nothing but the highlight shows where a tile is.
  if focus.is_empty() {
    focus = highlights.filter_map(area => tile_at(rows, area, area))
    tiles.extend(focus)
  }

  View { lines, highlights, tiles, focus }
}

fn cells_of(runs: [tui.Run], highlight: Highlight) -> Row {
  var row = Row()
  for run in runs {
    is_lit = highlight.matches(run.style)
    for text in unicode.graphemes(run.text) {
      row.push(Cell { text, is_lit })
      for _ in 1..tui.display_width(text) { row.push(Cell { text: "", is_lit }) }
    }
  }

  if highlight is :marker(marker) { light_after_marker(edit row, marker) }
  row
}

// Lights what a marker points at, up to a closing bracket or a gap of two spaces. The marker is
// erased, so that it's no part of a title.
fn light_after_marker(edit row: Row, marker: Str) {
  at = row.find_where(cell => cell.text == marker) else return
  row[at].text = " ".repeat(tui.display_width(marker))

  var has_begun = false
  for column in at + 1..row.size {
    is_space = row[column].text == " "
    if has_begun and is_space and row.get(column + 1)?.text == " " { return }
    has_begun = has_begun or not row[column].text.is_blank()
    row[column].is_lit = has_begun
    if row[column].text == "]" { return }
  }
}

fn text_of(span: [Cell]) -> Text { span.map(cell => cell.text).join("") }

// Returns the highlighted blocks. Spans that touch from one row to the next are one block.
fn lit_areas(rows: [Row]) -> List<Area> {
  var areas = List<Area>()
  for top, row in rows {
    var left = 0
    for span in row.chunks_by(cell => cell.is_lit) {
      right = left + span.size
      if span[0].is_lit {
        add_span(edit areas, Area { top, left, bottom: top + 1, right })
      }

      left = right
    }
  }

  areas
}

fn add_span(edit areas: List<Area>, span: Area) {
  edit block = areas.first_where(
    area => area.bottom >= span.top and area.top < span.top and area.shares_columns(span)
  ) else return areas.push(span)
  block.bottom = span.bottom
  block.left = min(block.left, span.left)
  block.right = max(block.right, span.right)
}

// Returns the tile whose title is the words `inside` it, or none if there aren't any.
fn tile_at(rows: [Row], area: Area, inside: Area) -> Tile? {
  var words = List<Text>()
  for row in rows[inside.top..inside.bottom] {
    text = text_of(row[min(inside.left, row.size)..min(inside.right, row.size)])
    for word in text.words() { words.push(word) }
  }

  if words.is_empty() { none } else { Tile { title: words.join(" "), area } }
}
