// Finds the places that back should have gone to, but missed for another tile nearby.
//
// For each press of back, a rule says which selects on its trail are *at stake*. The latest of them
// that arrows reach from where back went, but not from where it was pressed, is lost if it
// highlights another title. A menu is judged by one of two rules:
//
//   Rule           | It's for menus where   | At stake are         | Nothing is at stake if back
//   by_trail       | no select has led to   | all the selects on   | is a return
//                  | a page that was open   | the trail            |
//   by_open_pages  | one has, as a Close or | those whose page is  | opens a question, or goes to
//                  | Home tile does         | still open           | where its page was opened
//
// Such a select may have closed some pages, or opened a copy. So the trail no longer says what's
// open, and a return doesn't show that back is sound.
import graph
import ./atlas { Atlas, PlaceId, Try }
import ./pages { PageId, Pages }
import ./routes { Leg }
import ./view { View }

// A place where select was pressed, and the back that lost it.
pub data Lost { place: PlaceId, back: Leg }

type Rule = by_trail | by_open_pages(PageModel)

// What the map suggests about how the menu's pages open and close.
type PageModel {
  pages: Pages,
  questions: Set<PageId>,  // Back has led to these when they weren't open.
  dropped: Set<PlaceId>,   // These may still be open, although a back has taken them off a trail.
}

// Each place is listed once, in order, with the first place where back lost it and the first
// result.
pub fn find(map: Atlas) -> List<Lost> {
  // Only a place where the viewer came from is lost, and never by a return that undoes its select.
  claim every lost in result { is_missed(map, lost) }

  // Where no select leads to an earlier page, no return at all loses a place. The first test also
  // covers a select that leads to a page which was shown earlier, but has been closed since.
  claim if rule_for(map) is :by_trail or not has_select_to_earlier_page(map, Pages.new(map)) {
    every lost in result { is_missed_without_return(map, lost) }
  }

  find_by(map, rule_for(map))
}

fn find_by(map: Atlas, rule: Rule) -> List<Lost> {
  claim every lost in result { is_missed(map, lost) }
  claim if rule is :by_trail {
    every lost in result { is_missed_without_return(map, lost) }
  }

  legs = routes.all_legs(map)
  arrows = routes.arrow_graph(map, legs)
  var backs = legs.filter(leg => leg.button is :back)
  backs.sort_by(leg => (leg.from, leg.to))

  var found = List<Lost>()
  for back in backs {
    for lost in lost_by(map, arrows, rule, back) {
      if not found.any(known => known.place == lost.place) { found.push(lost) }
    }
  }

  found.sorted_by(lost => lost.place)
}

// Returns the place that each press of this back lost, if it lost one.
fn lost_by(map: Atlas, arrows: graph.Graph, rule: Rule, back: Leg) -> List<Lost> {
  require back.from != back.to

  claim every lost in result { is_missed(map, lost) }
  claim if rule is :by_trail {
    every lost in result { is_missed_without_return(map, lost) }
  }

  stakes = map.places[back.from].move(:back).history
    .filter(press => press.outcome == :place(back.to))
    .map(press => match rule {
      :by_trail => at_stake_by_trail(map, press)
      :by_open_pages(model) => at_stake_by_open_pages(map, model, back, press)
    })

  if stakes.all(selects => selects.is_empty()) { return [] }

  // Both rules go by the arrows' reach here, and not by `Pages`. What matters is whether the viewer
  // could get to the place after this back, and couldn't before it.
  is_in_reach = reached_from(arrows, back.to)
  was_in_reach = reached_from(arrows, back.from)

  var found = List<Lost>()
  for selects in stakes {
    place = selects.last_where(id => is_in_reach[id] and not was_in_reach[id]) else continue
    if lit_titles(map.places[place].view) != lit_titles(map.places[back.to].view) {
      found.push(Lost { place, back })
    }
  }

  found
}

fn at_stake_by_trail(map: Atlas, press: Try) -> List<PlaceId> {
  claim every place in result { map.trails.has(press.trail, place) and not press.is_return() }

  if press.is_return() { [] } else { map.trails.places(press.trail) }
}

fn at_stake_by_open_pages(map: Atlas, model: PageModel, back: Leg, press: Try) -> List<PlaceId> {
  claim every place in result { map.trails.has(press.trail, place) }
  claim if press.is_return() and not result.is_empty() {
    back.from == back.to or not map.places[back.to].move(:select).outcomes.has(:place(back.from))
  }

  PageModel { pages, questions, dropped } = model

  // Back is sound if it opens a question, or goes to a place that opened its page.
  if questions.has(pages.of(back.to)) { return [] }
  if pages.leads_to(map, back.to, :back, back.from) { return [] }
  may_be_open = press.is_return() or dropped.has(back.to)
  if may_be_open and pages.leads_to(map, back.to, :select, back.from) { return [] }

  open = pages.stack(map, map.trails.places(press.trail), back.from).selects()
  if open.has(back.to) { [] } else { open }
}

fn rule_for(map: Atlas) -> Rule {
  claim result is :by_trail or has_select_to_earlier_page(map, Pages.new(map))

  pages = Pages.new(map)
  var has_closer = false, questions = Set<PageId>()
  for id, place in map.places {
    for press in place.move(:back).history {
      stack = pages.stack(map, map.trails.places(press.trail), id)
      has_closer = has_closer or stack.has_closer
      if press.outcome is :place(to) and not stack.has(pages.of(to)) { questions.add(pages.of(to)) }
    }
  }

  if not has_closer { return :by_trail }
  dropped = dropped_by_questions(map, pages, questions)
  :by_open_pages(PageModel { pages, questions, dropped })
}

// To open a question or put it away can look like a return. These are the entries that it removed.
fn dropped_by_questions(map: Atlas, pages: Pages, questions: Set<PageId>) -> Set<PlaceId> {
  var dropped = Set<PlaceId>()
  for id, place in map.places {
    for press in place.move(:back).history {
      to = press.closed.first() else continue
      if questions.has(pages.of(id)) or questions.has(pages.of(to)) { dropped.extend(press.closed) }
    }
  }

  dropped
}

fn reached_from(arrows: graph.Graph, place: PlaceId) -> List<Bool> {
  // allow(slow-guard): there's only one start to check.
  arrows.reached([place])
}

fn lit_titles(view: View) -> Set<Text> { Set.of(view.focus.map(tile => tile.title)) }

// Whether back was ever pressed after a select that has led to its own page or an earlier one.
spec fn has_select_to_earlier_page(map: Atlas, pages: Pages) -> Bool {
  any place in map.places {
    any press in place.move(:back).history {
      any trail: List<PlaceId> {
        map.trails.is_number_of(press.trail, trail) and pages.comes_back(map, trail)
      }
    }
  }
}

// Whether a press of the back had the place on its trail, and led to another highlight.
spec fn misses(map: Atlas, lost: Lost, press: Try) -> Bool {
  lost.back.to < map.places.size
    and lost.place < map.places.size
    and map.places[lost.place].view.focus != map.places[lost.back.to].view.focus
    and press.outcome == :place(lost.back.to)
    and map.trails.has(press.trail, lost.place)
}

// Whether there was such a press, and it was no return.
spec fn is_missed_without_return(map: Atlas, lost: Lost) -> Bool {
  lost.back.from < map.places.size and any press in map.places[lost.back.from].move(:back).history {
    misses(map, lost, press) and not press.is_return()
  }
}

// The same, but it may have been a return to a place whose select never led to where it was
// pressed.
spec fn is_missed(map: Atlas, lost: Lost) -> Bool {
  lost.back.from < map.places.size and any press in map.places[lost.back.from].move(:back).history {
    misses(map, lost, press)
      and not (press.is_return()
        and map.places[lost.back.to].move(:select).outcomes.has(:place(lost.back.from)))
  }
}
