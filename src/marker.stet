// Turns a character that's drawn in front of a title into a highlight.
import extra/tui
import ./cells { Outline, Row, TileShape }

// Lights what a row's markers point at, and erases them, so that they're no part of a title.
// `outlines` are those that have this row inside them.
pub fn light(edit row: Row, marker: Str, shape: TileShape, outlines: [Outline]) {
  for at in 0..row.size {
    if row[at].text != marker or is_in_title(row, at, outlines) { continue }
    row[at].text = " ".repeat(tui.display_width(marker))
    if outlines.any(outline => outline.inside.has_column(at)) {
      row[at].is_lit = true
    } else {
      next_tile_end = outlines.map(outline => outline.area.right).filter(right => right > at).min()
      light_words(edit row, at + 1, next_tile_end else row.size, shape)
    }
  }
}

// Whether a cell is in text that an earlier marker points at, or follows other text in its tile, as
// in [ More > ].
fn is_in_title(row: Row, at: Int, outlines: [Outline]) -> Bool {
  row[at].is_lit or outlines.any(outline => {
    outline.inside.has_column(at)
      and row[outline.inside.left..at].any(cell => not cell.text.is_blank())
  })
}

// Lights the first text in these columns, up to a gap of two spaces. Where tiles are in brackets, a
// closing one ends it too.
fn light_words(edit row: Row, from: Int, end: Int, shape: TileShape) {
  var has_begun = false
  for column in from..end {
    is_space = row[column].text == " "
    if has_begun and is_space and row.get(column + 1)?.text == " " { return }
    has_begun = has_begun or not row[column].text.is_blank()
    row[column].is_lit = has_begun
    if shape is :brackets and row[column].text == "]" { return }
  }
}
