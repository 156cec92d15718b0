// Follows tiles from one press to the next.
//
// Neither a title nor a position identifies a tile: each film's page has its own "Play", and rows
// scroll. So a tile is followed as a viewer would follow it. It's the same tile for as long as its
// title stays on the screen from one press to the next.
import ./view { Tile, View }

// Maps the index of a tile before a press to its index afterward, if it's still there.
pub fn matches(before: View, after: View) -> Map<Int, Int> {
  var found = Map<Int, Int>()
  for index, tile in before.tiles {
    other = namesake(after, tile) else continue
    if namesake(before, after.tiles[other]) == index { found[index] = other }
  }

  found
}

// Returns what a tile has become after a press, or none if it's gone.
pub fn afterward(tile: Tile, before: View, after: View) -> Tile? {
  index = try before.tiles.find(tile)
  after.tiles[try matches(before, after).get(index)]
}

// Returns the index of the tile that has this one's title and is nearest to where it was.
fn namesake(view: View, tile: Tile) -> Int? {
  namesakes = List
    .filled_by(view.tiles.size, index => index)
    .filter(index => view.tiles[index].title == tile.title)
  namesakes.min_by(index => {
    area = view.tiles[index].area
    (area.top - tile.area.top).abs() + (area.left - tile.area.left).abs()
  })
}
