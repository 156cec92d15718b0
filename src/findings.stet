// What the map says about the menu. Nothing here has a route yet.
import graph
import ./atlas { Atlas, Move, Outcome, PlaceId }
import ./cautions { Caution }
import ./jumps { Jump }
import ./lost { Lost }
import ./remote { Button, Ending }
import ./routes { Leg }
import ./traps
import ./unreached { Unreached }
import ./view { Tile }

// A title, and the places where it's highlighted.
pub data Title { text: Text, places: List<PlaceId> }

// Places with no way home that are joined to each other, and the presses that lead into them.
pub data Trap { places: List<PlaceId>, entrances: List<Leg> }

pub data ButtonAt { place: PlaceId, button: Button }

pub data Crash { at: ButtonAt, ending: Ending }

// A text that's never to be selected, and in how many places it's highlighted.
pub data Skip { text: Text, place_count: Size }

pub data Findings {
  place_count: Size,
  titles: List<Title>,
  unreached: List<Unreached>,
  traps: List<Trap>,
  skip_traps: List<Trap>,  // These aren't traps, but would be if skipped selects did nothing.
  jumps: List<Jump>,
  lost: List<Lost>,
  unreliable: List<ButtonAt>,
  crashes: List<Crash>,
  restless: List<ButtonAt>,
  skips: List<Skip>,
  cautions: List<Caution>,
  untried: Size,  // How many allowed buttons were never tried, or not after a select that matters.
  unrepeated: Size,  // How many were tried, but less often than the user asked.
}

pub fn of(map: Atlas, home_text: Str?, tries: Int) -> Findings {
  claim result.place_count == map.places.size
  claim lists_unreliable(result.unreliable, map)
  claim lists_crashes(result.crashes, map)
  claim lists_titles(result.titles, map)
  claim lists_skips(result.skips, map)
  claim result.has_skipped() == any place in map.places { place.move(:select).is_skipped }
  claim identical(result.jumps, jumps.find(map))
    and identical(result.lost, lost.find(map))
    and identical(result.unreached, unreached.find(map))
  claim result.saw_highlight() == any place in map.places { not place.view.focus.is_empty() }
  claim result.is_complete()
    == (is_explored(map, tries)
      and traps.find(map, traps.homes(map.places, home_text)).unsettled.is_empty())
  claim lists_traps(result.traps, traps.find(map, traps.homes(map.places, home_text)).are(:trap))
  claim lists_traps(
    result.skip_traps,
    traps.find(map, traps.homes(map.places, home_text)).are(:skip_trap),
  )

  dead_ends = traps.find(map, traps.homes(map.places, home_text))
  unsettled_backs = Set.of(dead_ends.unsettled.map(probe => probe.place))
  Findings {
    place_count: map.places.size,
    titles: titles(map),
    unreached: unreached.find(map),
    traps: grouped_traps(map, dead_ends.are(:trap)),
    skip_traps: grouped_traps(map, dead_ends.are(:skip_trap)),
    jumps: jumps.find(map),
    lost: lost.find(map),
    unreliable: unreliable(map),
    crashes: crashes(map),
    restless: restless(map),
    skips: skips(map),
    cautions: cautions.find(map, home_text),
    untried: count_tried(map, 0, 1) + unsettled_backs.size,
    unrepeated: count_tried(map, 1, tries),
  }
}

fn unreliable(map: Atlas) -> List<ButtonAt> {
  claim lists_unreliable(result, map)

  buttons_where(map, move => move.is_unreliable())
}

fn restless(map: Atlas) -> List<ButtonAt> {
  claim result.is_empty() == every place in map.places {
    every button: Button { not place.move(button).outcomes.has(:restless) }
  }

  buttons_where(map, move => move.outcomes.has(:restless))
}

fn skips(map: Atlas) -> List<Skip> {
  claim lists_skips(result, map)
  claim (any skip in result { skip.place_count > 0 })
    == any place in map.places { place.move(:select).is_skipped }

  Set.of(map.never_select)
    .map(text => Skip { text, place_count: map.places.count(place => place.view.has_lit(text)) })
}

// Whether each of the texts is listed, and no other, with the number of places that it matches.
spec fn lists_skips(listed: [Skip], map: Atlas) -> Bool {
  (every text in map.never_select {
    any skip in listed { skip.text == text }
  })
    and every skip in listed {
      map.never_select.has(skip.text)
        and skip.place_count == map.places.count(place => place.view.has_lit(skip.text))
    }
}

// Counts the allowed buttons that were tried at least `least` times, and fewer than `limit`.
fn count_tried(map: Atlas, least: Int, limit: Int) -> Size {
  claim (result == 0) == every place in map.places {
    every button: Button {
      place.move(button).is_skipped or not (least <= place.move(button).tries < limit)
    }
  }

  buttons_where(map, move => not move.is_skipped and least <= move.tries < limit).size
}

fn crashes(map: Atlas) -> List<Crash> {
  claim lists_crashes(result, map)

  buttons_where(map, _ => true).filter_map(at => {
    outcomes = map.places[at.place].move(at.button).outcomes
    Crash { at, ending: try outcomes.filter_map(crash_in).first() }
  })
}

fn buttons_where(map: Atlas, fits: fn(Move) -> Bool) -> List<ButtonAt> {
  claim every at in result {
    at.place < map.places.size and fits(map.places[at.place].move(at.button))
  }

  claim every id, place in map.places {
    every button: Button {
      if fits(place.move(button)) { has_button(result, id, button) }
    }
  }

  var found = List<ButtonAt>()
  for id, place in map.places {
    for button in Button.all {
      if fits(place.move(button)) { found.push(ButtonAt { place: id, button }) }
    }
  }

  found
}

spec fn has_button(buttons: [ButtonAt], place: Int, button: Button) -> Bool {
  any at in buttons { at.place == place and at.button == button }
}

// Whether a button is listed exactly when two of its presses in one place gave different results,
// unless both were returns with different trails.
spec fn lists_unreliable(listed: [ButtonAt], map: Atlas) -> Bool {
  (every at in listed {
    at.place < map.places.size and is_inconsistent(map.places[at.place].move(at.button))
  })
    and every id, place in map.places {
      every button: Button {
        if is_inconsistent(place.move(button)) { has_button(listed, id, button) }
      }
    }
}

spec fn is_inconsistent(move: Move) -> Bool {
  any first in move.history {
    any second in move.history {
      first.outcome != second.outcome
        and (not first.is_return() or not second.is_return() or first.trail == second.trail)
    }
  }
}

// Whether a button is listed exactly when it has ended the prototype, other than by exiting with 0.
spec fn lists_crashes(listed: [Crash], map: Atlas) -> Bool {
  (every crash in listed {
    crash.at.place < map.places.size
      and crash.ending is not :exited(0)
      and map.places[crash.at.place].move(crash.at.button).outcomes.has(:ended(crash.ending))
  })
    and every id, place in map.places {
      every button: Button {
        if any outcome in place.move(button).outcomes {
          outcome is :ended(ending) and ending is not :exited(0)
        } {
          any crash in listed { crash.at.place == id and crash.at.button == button }
        }
      }
    }
}

// Whether every allowed button was tried often enough in every place, and it's known where each try
// led.
pub spec fn is_explored(map: Atlas, tries: Int) -> Bool {
  every place in map.places {
    every button: Button {
      (place.move(button).is_skipped or place.move(button).tries >= max(tries, 1))
        and not place.move(button).outcomes.has(:restless)
    }
  }
}

// Whether these groups have all the places that are marked in `is_trap`, and no others.
spec fn lists_traps(groups: [Trap], is_trap: [Bool]) -> Bool {
  (every group in groups {
    not group.places.is_empty() and every id in group.places { id < is_trap.size and is_trap[id] }
  })
    and every id in 0..is_trap.size {
      if is_trap[id] {
        any group in groups { group.places.has(id) }
      }
    }
}

fn crash_in(outcome: Outcome) -> Ending? {
  if outcome is :ended(ending) and ending.is_crash() { ending } else { none }
}

fn titles(map: Atlas) -> List<Title> {
  claim lists_titles(result, map)
  claim result.is_empty() == every place in map.places { place.view.focus.is_empty() }

  var places = Map<Text, List<PlaceId>>()
  for id, place in map.places {
    invariant every text, ids in places { highlights_in_all(map, ids, text) }
    invariant every done in 0..id { has_titles(places, done, map.places[done].view.focus) }
    invariant places.is_empty() == every done in 0..id { map.places[done].view.focus.is_empty() }

    for index, tile in place.view.focus {
      invariant every text, ids in places { highlights_in_all(map, ids, text) }
      invariant every done in 0..id { has_titles(places, done, map.places[done].view.focus) }
      invariant has_titles(places, id, place.view.focus[..index])
      invariant places.is_empty()
        == (index == 0 and every done in 0..id { map.places[done].view.focus.is_empty() })

      places.get_or_insert(tile.title, []).push(id)
    }
  }

  places.map((text, ids) => Title { text, places: ids })
}

// Whether each title has all the places where it's highlighted, and no others.
spec fn lists_titles(listed: [Title], map: Atlas) -> Bool {
  (every title in listed { highlights_in_all(map, title.places, title.text) })
    and every id, place in map.places {
      every tile in place.view.focus {
        any title in listed { title.text == tile.title and title.places.has(id) }
      }
    }
}

spec fn highlights_in_all(map: Atlas, ids: [PlaceId], text: Text) -> Bool {
  every id in ids {
    id < map.places.size and any tile in map.places[id].view.focus { tile.title == text }
  }
}

spec fn has_titles(places: Map<Text, List<PlaceId>>, id: PlaceId, focus: [Tile]) -> Bool {
  every tile in focus { places.get(tile.title) is some(ids) and ids.has(id) }
}

fn grouped_traps(map: Atlas, is_trap: [Bool]) -> List<Trap> {
  require is_trap.size == map.places.size

  claim lists_traps(result, is_trap)

  legs = routes.all_legs(map)
  var groups = graph.UnionFind.new()
  for leg in legs {
    if is_trap[leg.from] and is_trap[leg.to] { _ = groups.union(leg.from, leg.to) }
  }

  var found = Map<Size, Trap>()
  for id in 0..map.places.size {
    invariant lists_traps(found.values(), is_trap[..id])

    if not is_trap[id] { continue }
    found.get_or_insert(groups.find(id), Trap { places: [], entrances: [] }).places.push(id)
  }

  for leg in legs {
    invariant lists_traps(found.values(), is_trap)

    if is_trap[leg.from] or routes.is_return(map, leg) { continue }
    if edit found.get(groups.find(leg.to)) is some(trap) { trap.entrances.push(leg) }
  }

  found.values()
}

pub fn Findings.saw_highlight(self) -> Bool { not @titles.is_empty() }

pub fn Findings.has_skipped(self) -> Bool { @skips.any(skip => skip.place_count > 0) }

pub fn Findings.is_complete(self) -> Bool {
  @untried == 0 and @unrepeated == 0 and @restless.is_empty()
}

// Whether all went well, but in just one place. Its highlight may be a title bar that's always lit.
pub fn Findings.is_one_place(self) -> Bool {
  @place_count <= 1 and @saw_highlight() and @is_complete() and not @has_problems()
}

pub fn Findings.has_problems(self) -> Bool {
  // Until the map is complete, a tile that wasn't reached may just be beyond the budget.
  if @is_complete() and not @unreached.is_empty() { return true }
  not (@traps.is_empty()
    and @skip_traps.is_empty()
    and @jumps.is_empty()
    and @lost.is_empty()
    and @unreliable.is_empty()
    and @crashes.is_empty())
}

// Returns what the report needs routes to. A route to any one place of a goal will do.
pub fn Findings.goals(self) -> List<List<PlaceId>> {
  claim every title in @titles { result.has(title.places) }
  claim every trap in @traps + @skip_traps { result.has(trap.places) }
  claim every found in @unreached { result.has(found.places) }
  claim every jump in @jumps { result.has([jump.leg.from]) }
  claim every found in @lost { result.has([found.place]) }
  claim every at in @unreliable + @restless { result.has([at.place]) }
  claim every crash in @crashes { result.has([crash.at.place]) }

  var goals = @titles.map(title => title.places) + (@traps + @skip_traps).map(trap => trap.places)
  goals.extend(@unreached.map(found => found.places))
  for jump in @jumps { goals.push([jump.leg.from]) }
  for found in @lost { goals.push([found.place]) }
  for at in @unreliable + @restless + @crashes.map(crash => crash.at) { goals.push([at.place]) }
  goals
}
