// A screen as rows of cells, and the outlines of the tiles that are drawn on it.
import ./view { Area }

// The second column of a wide character is a cell with no text.
pub data Cell { text: Text, is_lit: Bool }

// A row stops at its last visible cell.
pub type Row = List<Cell>

pub data Outline { area: Area, inside: Area }

pub type TileShape = brackets | boxes

pub fn outlines(rows: [Row], shape: TileShape) -> List<Outline> {
  match shape {
    :brackets => bracket_pairs(rows)
    :boxes => innermost_boxes(rows)
  }
}

// Returns the outermost pairs, since a pair inside another is a badge, as in [ Up [HD] ].
fn bracket_pairs(rows: [Row]) -> List<Outline> {
  var found = List<Outline>()
  for top, row in rows {
    var opened = List<Int>()
    for column, cell in row {
      if cell.text == "[" { opened.push(column) }
      if cell.text == "]" and opened.pop() is some(left) {
        area = Area { top, left, bottom: top + 1, right: column + 1 }
        found.retain(earlier => not area.contains(earlier.area))
        found.push(Outline { area, inside: Area { ..area, left: left + 1, right: column } })
      }
    }
  }

  found
}

// The corners include junctions, because the boxes of a grid may share their sides.
table BoxPart  | characters: Str {
  top_left     | "+┌╭┏╔┬├┼┳┣╋╦╠╬"
  top_right    | "+┐╮┓╗┬┤┼┳┫╋╦╣╬"
  bottom_left  | "+└╰┗╚┴├┼┻┣╋╩╠╬"
  bottom_right | "+┘╯┛╝┴┤┼┻┫╋╩╣╬"
  horizontal   | "-=─━═"
  vertical     | "|│┃║"
}

fn is_part(rows: [Row], row: Int, column: Int, part: BoxPart) -> Bool {
  cells = rows.get(row) else return false
  cell = cells.get(column) else return false
  not cell.text.is_empty() and part.characters.contains(cell.text)
}

// A box around other boxes is a panel, and not a tile.
fn innermost_boxes(rows: [Row]) -> List<Outline> {
  var boxes = List<Outline>()
  for top, row in rows {
    for left in 0..row.size {
      if box_at(rows, top, left) is some(box) { boxes.push(box) }
    }
  }

  boxes.filter(box => not boxes.any(other => box.inside.contains(other.area)))
}

// Returns the box whose top left corner is this cell.
fn box_at(rows: [Row], top: Int, left: Int) -> Outline? {
  if not is_part(rows, top, left, :top_left) { return none }

  var right = left + 1, bottom = top + 1
  while is_part(rows, top, right, :horizontal) { right += 1 }
  while is_part(rows, bottom, left, :vertical) and is_part(rows, bottom, right, :vertical) {
    bottom += 1
  }

  is_closed = is_part(rows, top, right, :top_right)
    and is_part(rows, bottom, left, :bottom_left)
    and is_part(rows, bottom, right, :bottom_right)
  if not is_closed { return none }

  Outline {
    area: Area { top, left, bottom: bottom + 1, right: right + 1 },
    inside: Area { top: top + 1, left: left + 1, bottom, right },
  }
}
