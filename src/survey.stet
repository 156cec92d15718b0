// A whole run: explore the menu, see what's wrong with it, and replay the routes that show it.
import ./atlas { Atlas, PlaceId }
import ./explorer { Explorer, Tries }
import ./findings { Findings }
import ./remote { Prototype }
import ./session { Replayed, Session }

pub const default_budget = 5000
pub const default_tries = 2

pub data Plan {
  budget: Size = default_budget,
  tries: Tries = default_tries,
  home_text: Text? = none,
  never_select: List<Text> = [],
}

// A replay can turn up something new, which is explored in another round. A menu that's random may
// do that forever.
const max_rounds = 4

// A goal is left with no route after this many replays have gone astray in one round.
const max_replays = 8

pub type Survey {
  pub readonly plan: Plan,
  pub readonly map: Atlas,
  pub readonly findings: Findings,
  pub readonly exploring_presses: Int,
  pub readonly replaying_presses: Int,
  replays: Replays,
}

pub fn run(plan: Plan) -> Survey {
  // Nothing presses or restarts behind the session's back, which would put the map out of step.
  claim never uses Prototype except [Session.begin, Session.restart, Session.press]

  // Every press is made by a session that knows which tiles must never be selected.
  claim before Session.press(session, _) { session.map.never_select == plan.never_select }
  claim if succeeds { result.map.never_select == plan.never_select }

  // All the rounds share one budget, and only replays come on top of it.
  claim if succeeds {
    Prototype.press.calls.size == result.exploring_presses + result.replaying_presses
      and 0 <= result.exploring_presses <= plan.budget
  }

  // Every route that's kept is the beginning of one that this run replayed.
  claim if succeeds {
    every _, route in result.replays.shortest { was_replayed(route) }
  }

  // The findings are those of the map as it was after the last replay.
  claim if succeeds {
    identical(result.findings, findings.of(result.map, plan.home_text, plan.tries))
  }

  var session = Session.begin(plan.never_select), replays = Replays { shortest: Map() }
  var searcher = Explorer.new(plan.budget, plan.tries, plan.home_text)

  // If the first screen varies, it's better to find that out before a long exploration.
  session.restart()

  var found = findings.of(session.map, plan.home_text, plan.tries)
  for _ in 0..max_rounds {
    invariant session.presses == Prototype.press.calls.size
    invariant session.presses - session.replaying_presses == plan.budget - searcher.budget_left
    invariant searcher.budget_left <= plan.budget

    searcher.explore(edit session)
    known = outcome_count(session.map)

    // The farthest go first, since the way to them often passes the others.
    explored = findings.of(session.map, plan.home_text, plan.tries)
    var goals = explored.goals()
    goals.sort_by(goal => -session.map.places[goal[0]].depth)
    for goal in goals {
      invariant every _, route in replays.shortest { was_replayed(route) }

      replays.confirm(edit session, goal)
    }

    // Even a known result can be a new finding, if back gave it with another trail.
    found = findings.of(session.map, plan.home_text, plan.tries)
    if outcome_count(session.map) == known and found.goals() == explored.goals() { break }
  }

  Survey {
    plan,
    map: session.map,
    findings: found,
    exploring_presses: session.presses - session.replaying_presses,
    replaying_presses: session.replaying_presses,
    replays,
  }
}

spec fn was_replayed(route: Replayed) -> Bool {
  any Session.replay returned outcome {
    outcome is some(whole) and route.legs.is_prefix_of(whole.legs)
  }
}

fn outcome_count(map: Atlas) -> Int {
  map.places.sum(place => place.moves.sum(move => move.outcomes.size))
}

// Returns the shortest route to any of these places that a replay has confirmed.
pub fn Survey.route_to(self, goal: [PlaceId]) -> Replayed? {
  claim if result is some(route) {
    goal.has(route.destination()) and @replays.shortest.get(route.destination()) == route
  }

  claim every id in goal {
    if @replays.shortest.get(id) is some(other) {
      result is some(route) and route.legs.size <= other.legs.size
    }
  }

  @replays.best(goal)
}

type Replays { shortest: Map<PlaceId, Replayed> }
  claim every id, route in @shortest { route.place_after(route.legs.size) == id }

spec fn Replays.reaches(self, id: PlaceId, presses: Int) -> Bool {
  @shortest.get(id) is some(route) and route.legs.size <= presses
}

fn Replays.best(self, goal: [PlaceId]) -> Replayed? {
  found: List<Replayed> = goal.filter_map(id => copy @shortest.get(id))
  copy found.min_by(route => route.size())
}

// Replays the best route to a goal, unless one that's as short has been replayed already.
fn Replays.confirm(edit self, edit session: Session, goal: [PlaceId]) {
  claim if succeeds {
    session.presses == old session.presses + Prototype.press.calls.size
      and session.replaying_presses == old session.replaying_presses + Prototype.press.calls.size
  }

  claim every id, route in @shortest { (old @shortest).get(id) == route or was_replayed(route) }

  places = Set.of(goal)
  for _ in 0..max_replays {
    route = session.plan(id => places.has(id))
    if @best(goal) is some(known) and known.size() <= route.size { return }
    if session.replay(route) is some(replayed) { return @keep(replayed) }
  }
}

fn Replays.keep(edit self, replayed: Replayed) {
  claim every id, route in @shortest {
    (old @shortest).get(id) == route or route.legs.is_prefix_of(replayed.legs)
  }

  // Each place that the replay passed has a route that's at least as short, and no route gets
  // longer.
  claim every size in 0..=replayed.legs.size { @reaches(replayed.place_after(size), size) }
  claim every id, route in old @shortest { @reaches(id, route.legs.size) }

  for size in 0..=replayed.size() {
    route = replayed.beginning(size)
    if @shortest.get(route.destination()) is some(known) and known.size() <= size { continue }
    @shortest[route.destination()] = route
  }
}
