import ./sketch { drawn }

// Returns each unreached tile's title and places, after presses that show these screens in turn.
fn after_tour(screens: [Text]) -> List<(Text, List<PlaceId>)> {
  var map = Atlas.new(drawn(screens[0])), here = atlas.start
  for drawing in screens[1..] {
    :place(next) = map.record(here, :right, :shows(drawn(drawing))) else panic("it's a place")
    here = next
  }

  find(map).map(found => (found.tile.title, found.places))
}

test "a tile that the highlight skips is listed once" {
  expect after_tour([">[a] [b] [c]", " [a] [b]>[c]"]) == [("b", [0, 1])]
}

test "a tile that scrolls under the highlight was reached" {
  expect after_tour([">[a] [b] [c]", ">[b] [c] [d]", ">[c] [d]"]) == [("d", [1, 2])]
}

test "a tile whose text grows under the highlight was reached" {
  screens: List<Text> = [
    ">[Heat] [The Lord…] [Up]",
    " [Heat]>[The Lord of the Rings] [Up]",
    " [Heat] [The Lord…]>[Up]",
  ]
  expect after_tour(screens) == []
}

test "the tiles behind a dialog aren't held against it" {
  expect after_tour([">[a] [b]", " [a]>[b]", " [a] [b]\n>[ok]"]) == []
}

test "reaching a tile on one page doesn't excuse its namesake on another" {
  screens: List<Text> = [
    "Up\n>[play] [more]",
    "Up\n [play]>[more]",
    "Home\n>[Heat]",
    "Heat\n>[play] [more]",
  ]
  expect after_tour(screens) == [("more", [3])]
}

test "two tiles with one title are told apart" {
  expect after_tour([">[a] [all]\n [b] [all]", " [a]>[all]\n [b] [all]", " [a] [all]\n>[b] [all]"])
    == [("all", [0, 1, 2])]
}

test "a tile counts as reached however many presses later the highlight comes to it" {
  screens: List<Text> = [
    ">[a] [b] [c] [The…] [skipped]",
    " [a]>[b] [c] [The…] [skipped]",
    " [b]>[c] [The…] [skipped]",
    " [c]>[The End] [skipped]",
  ]
  expect after_tour(screens) == [("skipped", [0, 1, 2, 3])]
}
