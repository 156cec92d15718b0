import ./sketch { shown }

fn titles(tiles: [Tile]) -> List<Text> { tiles.map(tile => tile.title) }

test "tiles are titles in brackets, and the highlighted one has the focus" {
  view = shown(`Films` + "\n" + `[ Up ] {[ The   Fall ]} [ ]`)
  expect view.lines == ["Films", "[ Up ] [ The   Fall ] [ ]"]
  expect titles(view.tiles) == ["Up", "The Fall"]
  expect view.focus
    == [Tile { title: "The Fall", area: Area { top: 1, left: 7, bottom: 2, right: 21 } }]
}

test "the highlight tells places apart, and other styles don't" {
  expect shown(`{[a]} [a]`) != shown(`[a] {[a]}`)
  expect shown(`{[a]} [b]`) == shown(`{[a]} ` + "\u{1b}[1;31m[b]   ")
}

test "a badge belongs to its tile, and a stray bracket hides nothing" {
  expect titles(shown(`] [ cut [ Up [HD] ] [ Fall`).tiles) == ["Up [HD]"]
}

test "a tile may be a badge if its highlight runs on into other words, whatever draws that" {
  expect shown(`{Heat [HD]}`).badge?.title == "HD"
  expect shown(`> Heat [HD]`, Look { highlight: :marker(">") }).badge?.title == "HD"
  expect shown(each(`{Films} {[ Up ]}`, `{» [ Up [HD] ] [ Heat ]}`, `{[ ] Subtitles}`)).badge
    is none
  expect shown("+-+\n\{|a| 1h57}\n+-+", Look { tiles: :boxes }).badge is none
}

test "a wide character takes two columns" {
  expect shown(`[七人の侍] [ Amélie ]`).tiles.map(tile => (tile.title, tile.area.left))
    == [("七人の侍", 0), ("Amélie", 11)]
}

test "highlighted text is a tile only if no drawn tile is highlighted" {
  expect titles(shown("One\n\{ Two  }\n\{ lines}\nThree").focus) == ["Two lines"]
  expect titles(shown("\{Status}\n\n\{[ Play ]}").focus) == ["Play"]
  expect shown("Loading").focus.is_empty()
}

test "a title bar that touches the highlight doesn't spread it along the row" {
  first = shown("\{ My TV     }\n\{[a]} [b] [c]")
  expect titles(first.focus) == ["a"]
  expect first != shown("\{ My TV     }\n[a] [b] \{[c]}")
}

test "a box's highlighted side doesn't highlight the box that shares it" {
  view = shown("\{+-+}-+\n\{|a|}b|\n\{+-+}-+", Look { tiles: :boxes })
  expect titles(view.focus) == ["a"]
}

test "an ignored row is no part of a place" {
  look = Look { ignored_rows: [1] }
  expect shown("12:00 [x]\n\{[a]}", look) == shown("\{12:01}\n\{[a]}", look)
}

test "the highlight may be a color" {
  look = Look { highlight: :background(:blue) }
  expect titles(shown("\{[a]} \u{1b}[48;5;4m[b]\u{1b}[41m[c]", look).focus) == ["b"]
}

test "the highlight may be a marker" {
  look = Look { highlight: :marker(">") }
  expect titles(shown("  Up\n> The Fall   1h57\n  Heat", look).focus) == ["The Fall"]
  expect titles(shown("[ Up ] >[ Fall ] [ Heat ]", look).focus) == ["Fall"]
}

test "where tiles are boxes, a marked title goes on past a bracket, up to a gap" {
  look = Look { highlight: :marker(">"), tiles: :boxes }
  expect titles(shown("  [HD] Play\n> [HD] Buy", look).focus) == ["[HD] Buy"]
  expect titles(shown("> [x] Subtitles  On", look).focus) == ["[x] Subtitles"]
}

test "a marker in a box doesn't highlight the next box" {
  look = Look { highlight: :marker(">"), tiles: :boxes }
  view = shown("+------+ +------+\n|>Heat | | Lost |\n+------+ +------+", look)
  expect titles(view.focus) == ["Heat"]
}

test "the marker's character at the end of a title is just text" {
  view = shown("[ More > ] >[ Heat ]", Look { highlight: :marker(">") })
  expect titles(view.focus) == ["Heat"] and titles(view.tiles) == ["More >", "Heat"]
}

test "the marker's character in the middle of a title is just text" {
  view = shown("[ Sound > Bass ] >[ Heat ]", Look { highlight: :marker(">") })
  expect titles(view.focus) == ["Heat"] and titles(view.tiles) == ["Sound > Bass", "Heat"]
}

test "a sidebar's marker doesn't hide the one beside it" {
  view = shown("> Films   [ Up ] >[ Heat ]", Look { highlight: :marker(">") })
  expect titles(view.focus) == ["Heat"]
}

test "a box is a tile, unless it has other boxes in it" {
  output = """
    ┌────────────────┐
    │╭────╮ +------+ │
    ││ Up │ | \{The}  | │
    ││    │ | Fall | │
    │╰────╯ +------+ │
    └────────────────┘
    """
  view = shown(output, Look { tiles: :boxes })
  expect titles(view.tiles) == ["Up", "The Fall"]
  expect view.focus.map(tile => tile.area) == [Area { top: 1, left: 8, bottom: 5, right: 16 }]
}

test "boxes may share their sides, and one that's cut off is no tile" {
  output = """
    ┌─┬─┬──
    │a│b│e
    ├─┼─┼──
    │c│d│f
    └─┴─┴──
    """
  expect titles(shown(output, Look { tiles: :boxes }).tiles) == ["a", "b", "c", "d"]
}

test "no output breaks the reader, or leaves a control character in a view" (output: List<u8>) {
  var pane = tui.Pane.new(12, 4, 0)
  _ = pane.push(output)
  view = read(pane.frame(0), Look { tiles: each(TileShape.all) })
  expect view.lines.all(line => line.bytes.all(byte => byte >= ' ' and byte != 0x7f))
}

// Nine tiles, numbered row by row. Each is three columns wide.
type Slot = Int where 0 <= it < 9

table Layout   | shape: TileShape | drawing: Str    | row_step: Int | column_step: Int {
  brackets     | :brackets        | "[#]"           | 1             | 3
  boxes        | :boxes           | "+-+\n|#|\n+-+" | 3             | 3
  shared_sides | :boxes           | "+-+\n|#|\n+-+" | 2             | 2
}

type LitPart = title | frame | whole

// A bar is drawn in the highlight's style, right beside the tiles.
type Bar = top | bottom | left | right
data Grid { layout: Layout, lit_part: LitPart, bars: List<Bar> }

fn Grid.view(self, highlighted: Slot) -> View {
  var frame = tui.Frame.new((12, 12))
  lines = @layout.drawing.lines()
  (bottom, right) = (1 + 2 * @layout.row_step + lines.size, 4 + 2 * @layout.column_step)
  for bar in @bars { draw_bar(edit frame, bar, bottom, right) }
  for slot in 0..9 { @draw_tile(edit frame, slot, is_lit: false) }
  @draw_tile(edit frame, highlighted, is_lit: true)
  read(frame, Look { tiles: @layout.shape })
}

fn Grid.draw_tile(self, edit frame: tui.Frame, slot: Int, is_lit: Bool) {
  (top, left) = (1 + slot / 3 * @layout.row_step, 1 + slot % 3 * @layout.column_step)
  lines = @layout.drawing.lines()
  for row, line in lines {
    frame.put(left, top + row, line, tui.Style { reverse: is_lit and @lit_part is not :title })
  }

  style = tui.Style { reverse: is_lit and @lit_part is not :frame }
  frame.put(left + 1, top + lines.size / 2, "{slot}", style)
}

fn draw_bar(edit frame: tui.Frame, bar: Bar, bottom: Int, right: Int) {
  lit = tui.Style { reverse: true }
  match bar {
    :top => for column in 0..=right { frame.put(column, 0, " ", lit) }
    :bottom => for column in 0..=right { frame.put(column, bottom, " ", lit) }
    :left => for row in 0..=bottom { frame.put(0, row, " ", lit) }
    :right => for row in 0..=bottom { frame.put(right, row, " ", lit) }
  }
}

test "whatever it touches, just the highlighted tile has the focus, and each is its own place" (
  grid: Grid,
  slot: Slot,
  other: Slot,
) {
  expect titles(grid.view(slot).focus) == ["{slot}"]
  expect (grid.view(slot) == grid.view(other)) == (slot == other)
}

test "whatever it touches, a plain list's title is just its highlighted text" (
  bars: List<Bar>,
  highlighted: Slot,
) {
  var frame = tui.Frame.new((12, 12))
  for bar in bars { draw_bar(edit frame, bar, 4, 10) }
  for slot in 0..9 {
    frame.put(1 + slot % 3 * 3, 1 + slot / 3, " {slot} ", tui.Style {
      reverse: slot == highlighted,
    })
  }

  expect titles(read(frame, Look {}).focus) == ["{highlighted}"]
}

// A row of three tiles. The marker is in one of them, or just before it.
type Spaces = Int where 0 <= it <= 2
type Position = Int where 0 <= it < 3

// What follows a tile's number in its title.
table Suffix | text: Str {
  nothing    | ""
  chevron    | " >"
  chevrons   | ">>"
  path       | ">x"
}

data MarkedRow {
  shape: TileShape,
  is_inside: Bool,
  padding: Spaces,
  suffixes: [Suffix; 3],
  has_sidebar: Bool,  // Its current entry has a marker too.
}

fn MarkedRow.title(self, at: Int) -> Text { "{at}{@suffixes[at].text}" }

fn MarkedRow.view(self, marked: Position) -> View {
  (open, close) = if @shape is :boxes { ("|", "|") } else { ("[", "]") }
  padding = " ".repeat(@padding)
  sidebar = if @has_sidebar { "> TV  " } else { "" }
  var middle = "{sidebar}", edge = " ".repeat(sidebar.size)
  for at in 0..3 {
    marker = if at == marked { ">" } else { " " }
    (outer, inner) = if @is_inside { ("", marker) } else { (marker, "") }
    inside = "{inner}{padding}{@title(at)}{padding}"
    middle.add("{outer}{open}{inside}{close}")
    edge.add("{" ".repeat(outer.size)}+{"-".repeat(inside.size)}+")
  }

  shown("{edge}\n{middle}\n{edge}", Look { highlight: :marker(">"), tiles: @shape })
}

test "a marker highlights just its own tile, and changes no title" (
  row: MarkedRow,
  marked: Position,
) {
  view = row.view(marked)
  expect titles(view.focus) == [row.title(marked)]
  expect titles(view.tiles) == List.filled_by(3, at => row.title(at))
}

// Any text that a plain list may show, apart from braces, which `shown` takes for a highlight.
type Glyph = Int where '!' <= it <= 'z'
type Word = List<Glyph> where 1 <= it.size <= 4
type Words = List<Word> where 1 <= it.size <= 5

test "where tiles are boxes, a marker gives a plain list the title that reverse video does" (
  words: Words,
  badge_at: Position,
) {
  var parts: List<Text> = words.map(word => word.map(glyph => "{Char(u8(glyph))}").join(""))
  parts.insert(min(badge_at, parts.size), each("[HD]", "]", "[ ]", "(4K)", "侍"))
  title = parts.join(" ")

  look = Look { tiles: :boxes }
  expect titles(shown("  Up\n  \{{title}}  1h57", look).focus) == [title]
  expect titles(shown("  Up\n▶ {title}  1h57", Look { ..look, highlight: :marker("▶") }).focus)
    == [title]
}
