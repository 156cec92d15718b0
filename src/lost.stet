// Finds the places that back should have gone to, but missed for another tile of the same page.
import graph
import ./atlas { Atlas, PlaceId }
import ./routes { Leg }
import ./view { View }

// A place where select was pressed, and the back that lost it.
pub data Lost { place: PlaceId, back: Leg }

// Each place is listed once, in order, with the first place where back lost it and the first
// result.
pub fn find(map: Atlas) -> List<Lost> {
  // A back that always returns loses nothing, and only a place where the viewer came from is lost.
  claim every lost in result { missed(map, lost.back, lost.place) }

  legs = routes.all_legs(map)
  arrows = routes.graph_of(map, legs.filter(leg => leg.button.is_arrow()))
  var backs = legs.filter(leg => leg.button is :back)
  backs.sort_by(leg => (leg.from, leg.to))

  var found = List<Lost>()
  for back in backs {
    for place in lost_by(map, arrows, back) {
      if not found.any(known => known.place == place) { found.push(Lost { place, back }) }
    }
  }

  found.sorted_by(lost => lost.place)
}

// Whether a press of this back was no return, had this place on its trail, and led to another
// highlight.
spec fn missed(map: Atlas, back: Leg, place: PlaceId) -> Bool {
  back.from < map.places.size
    and back.to < map.places.size
    and place < map.places.size
    and map.places[place].view.focus != map.places[back.to].view.focus
    and any press in map.places[back.from].move(:back).history {
      press.outcome == :place(back.to)
        and not press.is_return()
        and map.trails.has(press.trail, place)
    }
}

// Returns the place that each press of this back lost, if it lost one.
fn lost_by(map: Atlas, arrows: graph.Graph, back: Leg) -> List<PlaceId> {
  claim every place in result { missed(map, back, place) }

  presses = map.places[back.from].move(:back).history
    .filter(press => press.outcome == :place(back.to) and not press.is_return())

  if presses.is_empty() { return [] }
  is_on_new_page = reached_from(arrows, back.to)
  is_on_old_page = reached_from(arrows, back.from)

  var lost = List<PlaceId>()
  for press in presses {
    trail = map.trails.places(press.trail)
    place = trail.last_where(id => is_on_new_page[id] and not is_on_old_page[id]) else continue
    if lit_titles(map.places[place].view) != lit_titles(map.places[back.to].view) {
      lost.push(place)
    }
  }

  lost
}

fn reached_from(arrows: graph.Graph, place: PlaceId) -> List<Bool> {
  // allow(slow-guard): there's only one start to check.
  arrows.reached([place])
}

fn lit_titles(view: View) -> Set<Text> { Set.of(view.focus.map(tile => tile.title)) }
