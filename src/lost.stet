// Finds the places that back should have gone to, but missed for another tile of the same page.
import graph
import ./atlas { Atlas, PlaceId, Try }
import ./pages { PageId, Pages }
import ./routes { Leg }
import ./view { View }

// A place where select was pressed, and the back that lost it.
pub data Lost { place: PlaceId, back: Leg }

// Each place is listed once, in order, with the first place where back lost it and the first
// result.
pub fn find(map: Atlas) -> List<Lost> {
  // Only a place where the viewer came from is lost, and never by a return that undoes its select.
  claim every lost in result { missed(map, true, lost.back, lost.place) }

  find_with(map, doubt_about(map))
}

fn find_with(map: Atlas, doubt: Doubt?) -> List<Lost> {
  claim every lost in result { missed(map, doubt is not none, lost.back, lost.place) }

  legs = routes.all_legs(map)
  arrows = routes.graph_of(map, legs.filter(leg => leg.button.is_arrow()))
  var backs = legs.filter(leg => leg.button is :back)
  backs.sort_by(leg => (leg.from, leg.to))

  var found = List<Lost>()
  for back in backs {
    for place in lost_by(map, arrows, doubt, back) {
      if not found.any(known => known.place == place) { found.push(Lost { place, back }) }
    }
  }

  found.sorted_by(lost => lost.place)
}

// Whether a press of this back had this place on its trail, and led to another highlight. It was
// no return, unless the trail is in doubt and select there never led to where it was pressed.
spec fn missed(map: Atlas, in_doubt: Bool, back: Leg, place: PlaceId) -> Bool {
  back.from < map.places.size
    and back.to < map.places.size
    and place < map.places.size
    and map.places[place].view.focus != map.places[back.to].view.focus
    and any press in map.places[back.from].move(:back).history {
      press.outcome == :place(back.to)
        and (not press.is_return()
          or (in_doubt and not map.places[back.to].move(:select).outcomes.has(:place(back.from))))
        and map.trails.has(press.trail, place)
    }
}

// Returns the place that each press of this back lost, if it lost one.
fn lost_by(map: Atlas, arrows: graph.Graph, doubt: Doubt?, back: Leg) -> List<PlaceId> {
  require back.from != back.to

  claim every place in result { missed(map, doubt is not none, back, place) }

  stakes = map.places[back.from].move(:back).history
    .filter(press => press.outcome == :place(back.to))
    .map(press => at_stake(map, doubt, back, press))

  if stakes.all(selects => selects.is_empty()) { return [] }
  is_on_new_page = reached_from(arrows, back.to)
  is_on_old_page = reached_from(arrows, back.from)

  var lost = List<PlaceId>()
  for selects in stakes {
    place = selects.last_where(id => is_on_new_page[id] and not is_on_old_page[id]) else continue
    if lit_titles(map.places[place].view) != lit_titles(map.places[back.to].view) {
      lost.push(place)
    }
  }

  lost
}

// A select that leads to an earlier page may have closed some pages, or opened a copy. Once one
// has, the trail no longer says what's open, and a return doesn't show that back is sound.
type Doubt {
  pages: Pages,
  questions: Set<PageId>,  // Back has led to these when they weren't open.
  dropped: Set<PlaceId>,   // These may still be open, although a back has taken them off a trail.
}

fn doubt_about(map: Atlas) -> Doubt? {
  pages = Pages.new(map)
  var has_closer = false, questions = Set<PageId>()
  for id, place in map.places {
    for press in place.move(:back).history {
      stack = pages.stack(map, map.trails.places(press.trail), id)
      has_closer = has_closer or stack.has_closer
      if press.outcome is :place(to) and not stack.has(pages.of(to)) { questions.add(pages.of(to)) }
    }
  }

  if not has_closer { return none }

  // To open a question or put it away can look like a return.
  var dropped = Set<PlaceId>()
  for id, place in map.places {
    for press in place.move(:back).history {
      to = press.closed.first() else continue
      if questions.has(pages.of(id)) or questions.has(pages.of(to)) { dropped.extend(press.closed) }
    }
  }

  Doubt { pages, questions, dropped }
}

// Returns the selects on its trail that a press of back may have lost.
fn at_stake(map: Atlas, doubt: Doubt?, back: Leg, press: Try) -> List<PlaceId> {
  claim every place in result { map.trails.has(press.trail, place) }
  claim if press.is_return() and not result.is_empty() {
    doubt is not none
      and (back.from == back.to
        or not map.places[back.to].move(:select).outcomes.has(:place(back.from)))
  }

  some(Doubt { pages, questions, dropped }) = doubt else {
    return if press.is_return() { [] } else { map.trails.places(press.trail) }
  }

  // Back is sound if it opens a question, or goes to a place that opened its page.
  if questions.has(pages.of(back.to)) { return [] }
  if pages.leads_to(map, back.to, :back, back.from) { return [] }
  may_be_open = press.is_return() or dropped.has(back.to)
  if may_be_open and pages.leads_to(map, back.to, :select, back.from) { return [] }

  open = pages.stack(map, map.trails.places(press.trail), back.from).selects()
  if open.has(back.to) { [] } else { open }
}

fn reached_from(arrows: graph.Graph, place: PlaceId) -> List<Bool> {
  // allow(slow-guard): there's only one start to check.
  arrows.reached([place])
}

fn lit_titles(view: View) -> Set<Text> { Set.of(view.focus.map(tile => tile.title)) }
