// Follows tiles from one press to the next.
//
// Neither a title nor a position identifies a tile: each film's page has its own "Play", and rows
// scroll. So a tile is followed as a viewer would follow it. It's the same tile for as long as its
// title stays on the screen, or grows and shrinks as an arrow brings and takes the highlight.
import ./remote { Button }
import ./view { Tile, View }

// Maps the index of a tile before a press to its index afterward, if it's still there.
pub fn matches(before: View, button: Button, after: View) -> Map<Int, Int> {
  var found = Map<Int, Int>()
  for index, tile in before.tiles {
    other = namesake(after, tile) else continue
    if namesake(before, after.tiles[other]) == index { found[index] = other }
  }

  // Select and back usually open another page, where a like title is another tile's.
  if not button.is_arrow() { return found }

  for index, tile in after.tiles {
    if not after.focus.has(tile) or found.values().has(index) { continue }
    if short_form(before, tile, found.keys()) is some(other) { found[other] = index }
  }

  for index, tile in before.tiles {
    if not before.focus.has(tile) or found.has(index) { continue }
    if short_form(after, tile, found.values()) is some(other) { found[index] = other }
  }

  found
}

// Returns what a tile has become after a press, or none if it's gone.
pub fn afterward(tile: Tile, before: View, button: Button, after: View) -> Tile? {
  index = try before.tiles.find(tile)
  after.tiles[try matches(before, button, after).get(index)]
}

fn namesake(view: View, tile: Tile) -> Int? {
  nearest(view, tile, index => view.tiles[index].title == tile.title)
}

// Finds a highlighted tile in a view where it isn't highlighted, among those that aren't `matched`.
fn short_form(view: View, tile: Tile, matched: [Int]) -> Int? {
  nearest(view, tile, index => {
    other = view.tiles[index]
    not matched.has(index) and not view.focus.has(other) and is_part_of(other.title, tile.title)
  })
}

fn is_part_of(short: Str, title: Str) -> Bool {
  stem = (short.strip_suffix("…") else short.strip_suffix("...") else short).trim_end()
  not stem.is_empty() and title.contains(stem)
}

// Of the view's tiles that fit, returns the index of the nearest to where this one was.
fn nearest(view: View, tile: Tile, fits: fn(Int) -> Bool) -> Int? {
  candidates = List.filled_by(view.tiles.size, index => index).filter(fits)
  candidates.min_by(index => {
    area = view.tiles[index].area
    (area.top - tile.area.top).abs() + (area.left - tile.area.left).abs()
  })
}
