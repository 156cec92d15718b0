// Plans routes over the presses that the map has seen.
import graph
import ./atlas { Atlas, Outcome, PlaceId }
import ./remote { Button }

// One press, and where it's expected to lead.
pub data Leg { from: PlaceId, button: Button, to: PlaceId }

// How many times in a row a leg has led elsewhere on the way from a fresh start. Above this many,
// all legs are as bad as each other.
const max_doubt = 8

// A button may lead somewhere only by luck, or only after presses that left no trace on the screen.
// So a route from the start avoids the legs that have lately failed on such routes.
pub type Doubts { by_leg: Map<Leg, Int> }

pub fn Doubts.new() -> Doubts { Doubts { by_leg: Map() } }

// Notes what a press gave, on the way from a fresh start.
pub fn Doubts.learn(edit self, map: Atlas, from: PlaceId, button: Button, seen: Outcome) {
  for outcome in map.places[from].move(button).outcomes {
    :place(to) = outcome else continue
    leg = Leg { from, button, to }
    @by_leg[leg] = if outcome == seen { 0 } else { min(@of(leg) + 1, max_doubt) }
  }
}

fn Doubts.of(self, leg: Leg) -> Int { @by_leg.get(leg) else 0 }

// Returns the least doubtful route from the start to a goal, and of those the shortest.
pub fn from_start(map: Atlas, doubts: Doubts, is_goal: fn(PlaceId) -> Bool) -> List<Leg>? {
  // No route needs as many presses as there are places, so any detour is cheaper than a doubt.
  cheapest(map, atlas.start, is_goal, leg => u32(1 + doubts.of(leg) * map.places.size))
}

// Returns the shortest route from `here` to a goal whose presses have always given one result.
pub fn walk(map: Atlas, here: PlaceId, is_goal: fn(PlaceId) -> Bool) -> List<Leg>? {
  if is_goal(here) { return [] }
  cheapest(map, here, is_goal, leg => {
    if map.places[leg.from].move(leg.button).has_several_results() { none } else { 1 }
  })
}

// Returns a route that begins with select at `opener`, and takes no return. It keeps to the arrows
// after that if it can, since another select would change where back leads.
pub fn opening(map: Atlas, opener: PlaceId, goal: PlaceId) -> List<Leg>? {
  found: List<List<Leg>> = map.places[opener].move(:select).outcomes.filter_map(outcome => {
    :place(to) = outcome else return none
    if to == opener { return none }
    rest = try cheapest(
      map,
      to,
      id => id == goal,
      leg => {
        if leg.button.is_arrow() { return 1 }
        if is_return(map, leg) { none } else { u32(map.places.size) }
      },
    )

    [Leg { from: opener, button: :select, to }] + rest
  })

  copy found.min_by(route => route.count(leg => not leg.button.is_arrow()))
}

pub fn is_unreliable(map: Atlas, leg: Leg) -> Bool {
  map.places[leg.from].move(leg.button).is_unreliable()
}

// Whether each press that made this leg was a return, so that it only leads there for a viewer who
// came from there.
pub fn is_return(map: Atlas, leg: Leg) -> Bool {
  map.places[leg.from].move(leg.button).history
    .all(press => { press.outcome != :place(leg.to) or press.is_return() })
}

// Returns the legs that don't depend on where the viewer came from.
pub fn onward_legs(map: Atlas) -> List<Leg> {
  claim every leg: Leg {
    result.has(leg)
      == (leg.from < map.places.size
        and leg.to != leg.from
        and any press in map.places[leg.from].move(leg.button).history {
          press.outcome == :place(leg.to) and not press.is_return()
        })
  }

  all_legs(map).filter(leg => not is_return(map, leg))
}

pub fn graph_of(map: Atlas, legs: [Leg]) -> graph.Graph {
  graph.Graph.from_edges(map.places.size, legs.map(leg => (Int(leg.from), Int(leg.to))))
    else panic("every leg joins two places on the map")
}

// Returns the graph of the legs that are arrows. What it leads to from a place is within the
// *arrows' reach* of that place. pages.stet says how that differs from a page.
pub fn arrow_graph(map: Atlas, legs: [Leg]) -> graph.Graph {
  graph_of(map, legs.filter(leg => leg.button.is_arrow()))
}

// Returns where a route that begins at `origin` ends.
pub fn end_of(route: [Leg], origin: PlaceId) -> PlaceId { route.last()?.to else origin }

// A leg whose cost is none isn't used.
fn cheapest(
  map: Atlas,
  origin: PlaceId,
  is_goal: fn(PlaceId) -> Bool,
  cost_of: fn(Leg) -> u32?,
) -> List<Leg>? {
  var legs = List<Leg>(), costs = List<u32>()
  for leg in all_legs(map) {
    costs.push(cost_of(leg) else continue)
    legs.push(leg)
  }

  network = graph.Network.from_edges(map.places.size, legs.map(leg => (Int(leg.from), Int(leg.to))))
    else panic("every leg joins two places on the map")

  // allow(slow-guard): there's only one start to check.
  paths = network.shortest_paths([origin], costs)

  var best: (Int, PlaceId)? = none
  for id in 0..map.places.size {
    cost = paths.cost(id) else continue
    if is_goal(id) and not (best is some((least, _)) and least <= cost) { best = (cost, id) }
  }

  (_, goal) = try best
  path = paths.path(goal) else panic("a place that has a cost has a path")
  path.edges.map(edge => legs[edge])
}

// Returns every press that was seen to lead from one place to another.
pub fn all_legs(map: Atlas) -> List<Leg> {
  claim every leg: Leg { result.has(leg) == was_seen(map, leg) }

  var legs = List<Leg>()
  for from, place in map.places {
    for button in Button.all {
      add_legs(edit legs, from, button, place.move(button).outcomes)
    }
  }

  legs
}

fn add_legs(edit legs: List<Leg>, from: PlaceId, button: Button, outcomes: [Outcome]) {
  claim every leg: Leg {
    legs.has(leg)
      == ((old legs).has(leg)
        or (leg.from == from
          and leg.button == button
          and leg.to != from
          and outcomes.has(:place(leg.to))))
  }

  for outcome in outcomes {
    if outcome is :place(to) and to != from { legs.push(Leg { from, button, to }) }
  }
}

spec fn was_seen(map: Atlas, leg: Leg) -> Bool {
  leg.from < map.places.size
    and leg.to != leg.from
    and map.places[leg.from].move(leg.button).outcomes.has(:place(leg.to))
}
