import ./sketch { drawn }
import ./view { Area }

// Returns the titles of the tiles that are matched across a press, in their order before it.
fn followed(first: Str, button: Button, second: Str) -> List<(Text, Text)> {
  (before, after) = (drawn(first), drawn(second))
  before.tiles.filter_map(tile => (tile.title, (try afterward(tile, before, button, after)).title))
}

test is_part_of {
  "Heat", "> Heat"                     => true
  "The Lord…", "The Lord of the Rings" => true
  "Alien ...", "Aliens"                => true
  "heat", "> Heat"                     => false
  "…", "Heat…"                         => false
  "...", "Heat..."                     => false
  "The…Rings", "The Lord of the Rings" => false
  "Heat...…", "Heat"                   => false
}

test "a title may grow as an arrow brings the highlight, and shrink as it takes it" {
  expect followed(
    ">[Casablanca] [Vert…]",
    each(Button.up, :down, :left, :right),
    " [Casa…]>[Vertigo]",
  ) == [("Casablanca", "Casa…"), ("Vert…", "Vertigo")]
}

test "select and back match only equal titles" {
  expect followed(
    ">[Casablanca] [Vert…] [Up]",
    each(Button.select, :back),
    " [Casa…]>[Vertigo] [Up]",
  ) == [("Up", "Up")]
}

test "a title may not shrink under the highlight, or grow without it" {
  expect followed(">[Casa…] [Vertigo] [Al]", :right, " [Casablanca]>[Vert…] [Alien]") == []
}

test "equal titles are matched first" {
  expect followed(" [Alien] [Ali…]", :right, ">[Aliens] [Alien]")
    == [("Alien", "Alien"), ("Ali…", "Aliens")]
  expect followed(" [Ali…] [Alien]", :right, ">[Alien]") == [("Alien", "Alien")]
}

test "of several that fit, the nearest is taken" {
  expect followed(" [The…] [Fall]", :right, "       >[The Fall]") == [("Fall", "The Fall")]
  expect followed("       >[The Fall]", :right, " [The…] [Fall]") == [("The Fall", "Fall")]
}

test "a sequel that scrolls under the highlight isn't the tile that had it" {
  expect followed(">[* Rocky] [Rocky II]", :right, ">[* Rocky II]") == [("Rocky II", "* Rocky II")]
  expect followed(">[* Rocky II]", :left, ">[* Rocky] [Rocky II]") == [("* Rocky II", "Rocky II")]
}

type Title = Int where 0 <= it < 5
type Row = List<(Title, Bool)> where it.size <= 6

// Any of the tiles may be highlighted, and their titles are equal or parts of each other.
fn row_view(row: Row) -> View {
  titles: List<Text> = ["a", "a…", "ab", "b", "…"]
  var tiles = List<Tile>(), focus = List<Tile>()
  for left, (title, is_lit) in row {
    tile = Tile { title: titles[title], area: Area { top: 0, left, bottom: 1, right: left + 1 } }
    if is_lit { focus.push(tile) }
    tiles.push(tile)
  }

  View { lines: [], highlights: [], tiles, focus }
}

test "two tiles never become one, and a title only changes along with the highlight" (
  first: Row,
  button: Button,
  second: Row,
) {
  found = matches(row_view(first), button, row_view(second))
  expect Set.of(found.values()).size == found.size
  for index, other in found {
    if first[index].0 == second[other].0 { continue }
    expect button.is_arrow() and first[index].1 != second[other].1
  }
}
