// Finds the tiles that were shown but never highlighted.
import graph
import ./atlas { Atlas, Place, PlaceId }
import ./follow
import ./routes { Leg }
import ./view { Tile, View }

// A tile as it's shown in the first of these places, and its index there.
pub data Unreached { tile: Tile, index: Int, places: List<PlaceId> }

// One tile of one place.
data Sighting { place: PlaceId, index: Int }

// Two sightings of one tile, before and after a press.
data Link { before: Sighting, after: Sighting }

// A number for each tile of each place. Sightings of the same tile have the same number.
type Identities = List<List<Size>>

pub fn find(map: Atlas) -> List<Unreached> {
  claim lists_unreached(result, map.places, identify(map.places, links(map)))

  never_highlighted(map.places, identify(map.places, links(map)))
}

fn links(map: Atlas) -> List<Link> {
  claim every link in result {
    is_on(map.places, link.before) and is_on(map.places, link.after)
  }

  // There's a link for each tile that was followed across a press, and no other.
  claim every leg in routes.all_legs(map) {
    every index, other in followed(map, leg) {
      any link in result { joins(link, leg, index, other) }
    }
  }

  claim every link in result {
    any leg in routes.all_legs(map) {
      any index, other in followed(map, leg) { joins(link, leg, index, other) }
    }
  }

  routes.all_legs(map).flat_map(leg => followed(map, leg).map((index, other) => Link {
    before: Sighting { place: leg.from, index },
    after: Sighting { place: leg.to, index: other },
  }))
}

spec fn joins(link: Link, leg: Leg, index: Int, other: Int) -> Bool {
  link.before.place == leg.from
    and link.before.index == index
    and link.after.place == leg.to
    and link.after.index == other
}

fn followed(map: Atlas, leg: Leg) -> Map<Int, Int> {
  claim identical(
    result,
    follow.matches(map.places[leg.from].view, leg.button, map.places[leg.to].view),
  )

  follow.matches(map.places[leg.from].view, leg.button, map.places[leg.to].view)
}

fn identify(places: [Place], links: [Link]) -> Identities {
  proved require every link in links { is_on(places, link.before) and is_on(places, link.after) }

  claim covers(result, places)
  claim every link in links {
    identity(result, link.before) == identity(result, link.after)
  }

  // Only links make two sightings one tile. So a group that no link leaves shares no number with
  // the rest, and a skipped tile can't pass for one that was reached.
  claim every group: List<Sighting> {
    if is_closed(group, links) {
      every a in group {
        every b: Sighting {
          if is_on(places, a) and is_on(places, b) and identity(result, a) == identity(result, b) {
            group.has(b)
          }
        }
      }
    }
  }

  // A place's sightings are numbered from its offset.
  offsets = offsets_of(places)
  var same_tile = graph.UnionFind.new()
  for done, link in links {
    invariant every earlier in links[..done] {
      root(same_tile, offsets, earlier.before) == root(same_tile, offsets, earlier.after)
    }

    invariant every group: List<Sighting> {
      if is_closed(group, links) {
        every a in group {
          every b: Sighting {
            if is_on(places, a)
                and is_on(places, b)
                and root(same_tile, offsets, a) == root(same_tile, offsets, b) {
              group.has(b)
            }
          }
        }
      }
    }

    _ = same_tile.union(
      offsets[link.before.place] + link.before.index,
      offsets[link.after.place] + link.after.index,
    )
  }

  labels = same_tile.labels(offsets[places.size])
  List.filled_by(places.size, id => copy labels[offsets[id]..offsets[id + 1]])
}

spec fn root(same_tile: graph.UnionFind, offsets: [Int], at: Sighting) -> Int {
  same_tile.smallest_in_set((offsets.get(at.place) else 0) + at.index)
}

// Returns how many tiles come before each place's, and then the total.
fn offsets_of(places: [Place]) -> List<Int> {
  claim result.size == places.size + 1 and result[0] == 0
  claim every id, place in places { result[id + 1] == result[id] + place.view.tiles.size }
  claim every later in 0..result.size {
    every earlier in 0..=later { result[earlier] <= result[later] }
  }

  var offsets: List<Int> = [0]
  for id, place in places { offsets.push(offsets[id] + place.view.tiles.size) }
  offsets
}

fn never_highlighted(places: [Place], identities: Identities) -> List<Unreached> {
  proved require covers(identities, places)

  claim lists_unreached(result, places, identities)

  reached = highlighted(places, identities)
  var shown = Map<Size, Unreached>()
  for id, place in places {
    invariant has_only_unreached(shown, reached, places, identities)
    invariant every done in 0..id { accounts_for(shown, reached, done, identities[done]) }

    for index, tile in place.view.tiles {
      invariant has_only_unreached(shown, reached, places, identities)
      invariant every done in 0..id { accounts_for(shown, reached, done, identities[done]) }
      invariant accounts_for(shown, reached, id, identities[id][..index])

      number = identities[id][index]
      if reached.has(number) { continue }
      shown.get_or_insert(number, Unreached { tile, index, places: [] }).places.push(id)
    }
  }

  shown.values()
}

spec fn has_only_unreached(
  shown: Map<Size, Unreached>,
  reached: Set<Size>,
  places: [Place],
  identities: Identities,
) -> Bool {
  every number, found in shown {
    names(found, places, identities, number) and not reached.has(number)
  }
}

// Whether each of these tiles was reached, or has an entry with this place in it.
spec fn accounts_for(
  shown: Map<Size, Unreached>,
  reached: Set<Size>,
  id: Int,
  numbers: [Size],
) -> Bool {
  every number in numbers {
    reached.has(number)
      or (shown.get(number) is some(found) and any place in found.places { place == id })
  }
}

// Returns the numbers of the tiles that were highlighted in some place.
fn highlighted(places: [Place], identities: Identities) -> Set<Size> {
  proved require covers(identities, places)

  claim every number: Size { result.has(number) == is_reached(places, identities, number) }

  var reached = Set<Size>()
  for id, place in places {
    for index, tile in place.view.tiles {
      invariant every number in reached { is_reached(places, identities, number) }
      invariant every done in 0..id {
        has_highlighted(reached, places[done].view, identities[done])
      }

      invariant has_highlighted(reached, place.view, identities[id][..index])

      if place.view.focus.has(tile) { reached.add(identities[id][index]) }
    }
  }

  reached
}

spec fn has_highlighted(reached: Set<Size>, view: View, numbers: [Size]) -> Bool {
  numbers.size <= view.tiles.size and every index, number in numbers {
    if view.focus.has(view.tiles[index]) { reached.has(number) }
  }
}

spec fn is_on(places: [Place], at: Sighting) -> Bool {
  at.place < places.size and 0 <= at.index < places[at.place].view.tiles.size
}

spec fn is_closed(group: [Sighting], links: [Link]) -> Bool {
  every link in links { group.has(link.before) == group.has(link.after) }
}

spec fn covers(identities: Identities, places: [Place]) -> Bool {
  identities.size == places.size
    and every id, place in places { identities[id].size == place.view.tiles.size }
}

spec fn identity(identities: Identities, at: Sighting) -> Size? {
  (try identities.get(at.place)).get(at.index)
}

// Whether the tile that has this number was highlighted in any place.
spec fn is_reached(places: [Place], identities: Identities, number: Size) -> Bool {
  covers(identities, places) and any id, place in places {
    any index, tile in place.view.tiles {
      identities[id][index] == number and place.view.focus.has(tile)
    }
  }
}

// Whether this entry is for the tile that has this number, and has only places that show it.
spec fn names(found: Unreached, places: [Place], identities: Identities, number: Size) -> Bool {
  covers(identities, places)
    and found.places.first() is some(id)
    and id < places.size
    and 0 <= found.index < places[id].view.tiles.size
    and places[id].view.tiles[found.index] == found.tile
    and identities[id][found.index] == number
    and every place in found.places { place < places.size and identities[place].has(number) }
}

// Whether a tile is listed exactly when none of its sightings was highlighted.
spec fn lists_unreached(listed: [Unreached], places: [Place], identities: Identities) -> Bool {
  (every found in listed {
    any number: Size {
      names(found, places, identities, number) and not is_reached(places, identities, number)
    }
  })
    and every id, numbers in identities {
      every number in numbers {
        is_reached(places, identities, number) or any found in listed {
          names(found, places, identities, number) and found.places.has(id)
        }
      }
    }
}
