// Reads a terminal's cells as a View.
import graph
import unicode
import extra/tui
import ./cells { Cell, Outline, Row, TileShape }
import ./highlight { Highlight }
import ./marker
import ./view { Area, LitText, Tile, View, single_spaced }

// How the prototype draws its menu. Rows are counted from 1, as the user counts them.
pub data Look {
  highlight: Highlight = :reverse,
  tiles: TileShape = :brackets,
  ignored_rows: List<Int> = [],
}

pub fn read(frame: tui.Frame, look: Look) -> View {
  var rows = rows_of(frame, look)
  outlines = cells.outlines(rows, look.tiles)
  if look.highlight is :marker(character) {
    light_markers(edit rows, character, look.tiles, outlines)
  }

  lines = lines_of(rows)
  spans = lit_spans(rows)
  highlights = spans.map(span => lit_text_at(rows, span))
  (tiles, focus) = drawn_tiles(rows, outlines, spans)

  // In a plain list, nothing but the highlight shows where a tile is.
  if focus.is_empty() {
    entries = blocks(spans).filter_map(block => tile_at(rows, bounds(block), block))
    return View { lines, highlights, tiles: tiles + entries, focus: entries }
  }

  badge = if look.tiles is :brackets { first_badge(rows, focus, spans) } else { none }
  strays = spans.flat_map(span => stray_words(rows, focus, span))
  View { lines, highlights, tiles, focus, badge, strays }
}

fn rows_of(frame: tui.Frame, look: Look) -> List<Row> {
  var rows = List<Row>()
  for index, runs in frame.runs() {
    rows.push(if look.ignored_rows.has(index + 1) { [] } else { cells_of(runs, look.highlight) })
  }

  rows
}

fn cells_of(runs: [tui.Run], highlight: Highlight) -> Row {
  var row = Row()
  for run in runs {
    is_lit = highlight.matches(run.style)
    for text in unicode.graphemes(run.text) {
      row.push(Cell { text, is_lit })
      for _ in 1..tui.display_width(text) { row.push(Cell { text: "", is_lit }) }
    }
  }

  row
}

fn light_markers(edit rows: [Row], character: Str, shape: TileShape, outlines: [Outline]) {
  for top in 0..rows.size {
    in_row = outlines.filter(drawn => drawn.inside.has_row(top))
    marker.light(edit rows[top], character, shape, in_row)
  }
}

// Leaves out the spaces that end a line, and the blank lines that end the screen.
fn lines_of(rows: [Row]) -> List<Text> {
  var lines: List<Text> = rows.map(row => copy text_of(row).trim_end())
  while lines.last() is some("") { _ = lines.pop() }
  lines
}

fn text_of(span: [Cell]) -> Text { span.map(cell => cell.text).join("") }

// Returns each row's runs of highlighted cells, from the top.
fn lit_spans(rows: [Row]) -> List<Area> {
  var spans = List<Area>()
  for top, row in rows {
    var left = 0
    for span in row.chunks_by(cell => cell.is_lit) {
      right = left + span.size
      if span[0].is_lit { spans.push(Area { top, left, bottom: top + 1, right }) }
      left = right
    }
  }

  spans
}

fn lit_text_at(rows: [Row], span: Area) -> LitText {
  LitText { text: single_spaced(text_of(rows[span.top][span.left..span.right])), area: span }
}

// Returns the outlines that have a title, as tiles, and those of them that are highlighted.
fn drawn_tiles(rows: [Row], outlines: [Outline], spans: [Area]) -> (List<Tile>, List<Tile>) {
  var tiles = List<Tile>(), focus = List<Tile>()
  for outline in outlines {
    tile = tile_at(rows, outline.area, [outline.inside]) else continue
    if is_highlighted(outline, outlines, spans) { focus.push(tile) }
    tiles.push(tile)
  }

  (tiles, focus)
}

// A side that two boxes share may be lit for either. So a tile needs a lit cell of its own, or a
// frame that's lit all the way round.
fn is_highlighted(outline: Outline, outlines: [Outline], spans: [Area]) -> Bool {
  near = spans.filter(span => span.overlaps(outline.area))
  if near.is_empty() { return false }

  var is_framed = true
  for cell in outline.area.cells() {
    if near.any(span => span.contains(cell)) {
      if outlines.count(other => other.area.contains(cell)) == 1 { return true }
    } else if not outline.inside.contains(cell) {
      is_framed = false
    }
  }

  is_framed
}

// Returns the first tile whose highlight runs on to a letter or a digit that's in no tile. A tile
// in brackets has the focus if any of its cells is lit, so the others can't matter.
fn first_badge(rows: [Row], focus: [Tile], spans: [Area]) -> Tile? {
  straying = spans.filter(span => span.cells().any(cell => {
    rows[cell.top][cell.left].text.chars.any(c => unicode.is_letter(c) or unicode.is_digit(c))
      and not focus.any(tile => tile.area.contains(cell))
  }))

  copy focus.first_where(tile => straying.any(span => span.overlaps(tile.area)))
}

// Returns the words of a highlighted run that are outside the tiles, each with its own area.
fn stray_words(rows: [Row], focus: [Tile], span: Area) -> List<LitText> {
  near = focus.filter(tile => tile.area.overlaps(span))
  words = span.cells().split_where(cell => {
    rows[cell.top][cell.left].text == " " or near.any(tile => tile.area.contains(cell))
  })

  words
    .filter(word => not word.is_empty())
    .map(word => bounds(word))
    .filter_map(area => LitText { text: try words_in(rows, [area]), area })
}

// Groups the spans that touch from one row to the next.
fn blocks(spans: [Area]) -> List<List<Area>> {
  var touching = graph.UnionFind.new()
  for index, span in spans {
    for earlier, above in reverse spans[..index] {
      if above.bottom < span.top { break }
      if above.shares_columns(span) { _ = touching.union(earlier, index) }
    }
  }

  var found = Map<Size, List<Area>>()
  for index, span in spans { found.get_or_insert(touching.find(index), []).push(span) }
  found.values()
}

fn bounds(block: [Area]) -> Area {
  var area = block[0]
  for span in block {
    area.left = min(area.left, span.left)
    area.bottom = span.bottom
    area.right = max(area.right, span.right)
  }

  area
}

// Returns the tile whose title is the words in these parts of it, or none if there aren't any.
fn tile_at(rows: [Row], area: Area, parts: [Area]) -> Tile? {
  Tile { title: try words_in(rows, parts), area }
}

fn words_in(rows: [Row], parts: [Area]) -> Text? {
  var words = List<Text>()
  for part in parts {
    for row in rows[part.top..part.bottom] {
      text = text_of(row[min(part.left, row.size)..min(part.right, row.size)])
      for word in text.words() { words.push(word) }
    }
  }

  if words.is_empty() { none } else { words.join(" ") }
}
