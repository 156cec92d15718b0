// Finds the tiles that were shown but never highlighted.
import graph
import ./atlas { Atlas, PlaceId }
import ./follow
import ./routes
import ./view { Tile }

// A tile as it's shown in the first of these places.
pub data Unreached { tile: Tile, places: List<PlaceId> }

pub fn find(map: Atlas) -> List<Unreached> {
  // Each tile of each place is a sighting, and a place's sightings are numbered from its offset.
  var offsets = List<Int>(), count = 0
  for place in map.places {
    offsets.push(count)
    count += place.view.tiles.size
  }

  var same_tile = graph.UnionFind.new()
  for leg in routes.all_legs(map) {
    before = map.places[leg.from].view
    after = map.places[leg.to].view
    for index, other in follow.matches(before, leg.button, after) {
      _ = same_tile.union(offsets[leg.from] + index, offsets[leg.to] + other)
    }
  }

  var shown = Map<Size, Unreached>(), reached = Set<Size>()
  for id, place in map.places {
    for index, tile in place.view.tiles {
      identity = same_tile.find(offsets[id] + index)
      shown.get_or_insert(identity, Unreached { tile, places: [] }).places.push(id)
      if place.view.focus.has(tile) { reached.add(identity) }
    }
  }

  shown.retain((identity, _) => not reached.has(identity))
  shown.values()
}
