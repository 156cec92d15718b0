// What the map says about the menu. Nothing here has a route yet.
import graph
import ./atlas { Atlas, Outcome, PlaceId }
import ./jumps { Jump }
import ./remote { Button, Ending }
import ./routes { Leg }
import ./traps
import ./unreached { Unreached }

// A title, and the places where it's highlighted.
pub data Title { text: Text, places: List<PlaceId> }

// Places with no way home that are joined to each other, and the presses that lead into them.
pub data Trap { places: List<PlaceId>, entrances: List<Leg> }

pub data ButtonAt { place: PlaceId, button: Button }

pub data Crash { at: ButtonAt, ending: Ending }

pub data Findings {
  titles: List<Title>,
  unreached: List<Unreached>,
  traps: List<Trap>,
  jumps: List<Jump>,
  unreliable: List<ButtonAt>,
  crashes: List<Crash>,
  restless: List<ButtonAt>,
  untried: Size,     // How many buttons were never tried.
  unrepeated: Size,  // How many were tried, but less often than the user asked.
}

pub fn of(map: Atlas, home_text: Str?, tries: Int) -> Findings {
  var unreliable = List<ButtonAt>(), crashes = List<Crash>(), restless = List<ButtonAt>()
  var untried = 0, unrepeated = 0
  for id, place in map.places {
    for button in Button.all {
      move = place.move(button)
      at = ButtonAt { place: id, button }
      if move.tries == 0 { untried += 1 } else if move.tries < tries { unrepeated += 1 }
      if move.is_unreliable() { unreliable.push(at) }
      if move.outcomes.has(:restless) { restless.push(at) }
      if move.outcomes.filter_map(crash_in).first() is some(ending) {
        crashes.push(Crash { at, ending })
      }
    }
  }

  Findings {
    titles: titles(map),
    unreached: unreached.find(map),
    traps: grouped_traps(map, home_text),
    jumps: jumps.find(map),
    unreliable,
    crashes,
    restless,
    untried,
    unrepeated,
  }
}

fn crash_in(outcome: Outcome) -> Ending? {
  if outcome is :ended(ending) and ending.is_crash() { ending } else { none }
}

fn titles(map: Atlas) -> List<Title> {
  var places = Map<Text, List<PlaceId>>()
  for id, place in map.places {
    for tile in place.view.focus { places.get_or_insert(tile.title, []).push(id) }
  }

  places.map((text, ids) => Title { text, places: ids })
}

fn grouped_traps(map: Atlas, home_text: Str?) -> List<Trap> {
  is_trap = traps.find(map.places, traps.homes(map.places, home_text))
  legs = routes.all_legs(map)
  var groups = graph.UnionFind.new()
  for leg in legs {
    if is_trap[leg.from] { _ = groups.union(leg.from, leg.to) }
  }

  var found = Map<Size, Trap>()
  for id in 0..map.places.size {
    if not is_trap[id] { continue }
    found.get_or_insert(groups.find(id), Trap { places: [], entrances: [] }).places.push(id)
  }

  for leg in legs {
    if is_trap[leg.from] { continue }
    if edit found.get(groups.find(leg.to)) is some(trap) { trap.entrances.push(leg) }
  }

  found.values()
}

pub fn Findings.is_complete(self) -> Bool {
  @untried == 0 and @unrepeated == 0 and @restless.is_empty()
}

pub fn Findings.has_problems(self) -> Bool {
  // Until the map is complete, a tile that wasn't reached may just be beyond the budget.
  if @is_complete() and not @unreached.is_empty() { return true }
  not (@traps.is_empty() and @jumps.is_empty() and @unreliable.is_empty() and @crashes.is_empty())
}

// Returns what the report needs routes to. A route to any one place of a goal will do.
pub fn Findings.goals(self) -> List<List<PlaceId>> {
  var goals = @titles.map(title => title.places) + @traps.map(trap => trap.places)
  goals.extend(@unreached.map(found => found.places))
  for jump in @jumps { goals.push([jump.leg.from]) }
  for at in @unreliable + @restless + @crashes.map(crash => crash.at) { goals.push([at.place]) }
  goals
}
