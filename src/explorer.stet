// Decides which button to try next, and goes to where it can be tried.
import ./atlas { Place, PlaceId }
import ./probes { Probe }
import ./remote { Button, Prototype }
import ./routes { Leg }
import ./session { Session }
import ./traps

// How often each button is tried in each place. One try couldn't show that it's unreliable.
pub type Tries = Int where 2 <= it <= 1000

// A lost press can make a way out look shut, so a trap's buttons get this many times the tries.
const trap_scrutiny = 3

// Shallow places come first, so that an endless list or a keyboard can't take the whole budget. But
// going this much deeper saves a lot of walking back and forth.
const depth_slack = 3

// A restart takes about as long as this many presses.
const restart_cost = 5

// A place is given up after this many routes to it in a row have gone astray, and a probe
// after this many tries that settled nothing.
const max_attempts = 8

pub type Explorer {
  pub readonly budget_left: Size,
  tries: Tries,
  home_text: Text?,
  failed_attempts: Map<PlaceId, Int> = Map(),
  probe_attempts: Map<Probe, Int> = Map(),
  last_probe: Probe? = none,
  undo: Button? = none,  // The button that may undo the last try.
}

pub fn Explorer.new(budget: Size, tries: Tries, home_text: Str?) -> Explorer {
  Explorer { budget_left: budget, tries, home_text }
}

// A try, and the way to it.
data Errand {
  needs_restart: Bool = false,
  route: List<Leg> = [],
  button: Button,
  is_undo: Bool = false,
}

// Tries buttons until there's nothing left to try, or no budget left.
pub fn Explorer.explore(edit self, edit session: Session) {
  // Every press is paid for from the budget, which can't go below 0.
  claim if succeeds {
    Prototype.press.calls.size == old @budget_left - @budget_left
  }

  claim if succeeds {
    session.presses == old session.presses + Prototype.press.calls.size
  }

  claim session.replaying_presses == old session.replaying_presses

  // It stays within the budget even if the prototype breaks down partway.
  claim Prototype.press.calls.size <= old @budget_left

  while @budget_left > 0 {
    errand = @next_errand(session) else return
    @undo = none
    if @travel(edit session, errand) and @budget_left > 0 {
      @budget_left -= 1
      _ = session.press(errand.button)
      if not errand.is_undo { @undo = remote.opposite(errand.button) }
    }
  }
}

// Goes as far along an errand's route as the budget allows, and returns false if it went astray.
fn Explorer.travel(edit self, edit session: Session, errand: Errand) -> Bool {
  route = errand.route.first_items(@budget_left)
  presses_before = session.presses
  is_on_track = if errand.needs_restart { session.retrace(route) } else { session.walk(route) }
  @budget_left -= session.presses - presses_before

  // A walk that goes astray isn't counted, since it shows up a button that later walks avoid.
  if errand.needs_restart {
    goal = routes.end_of(errand.route, atlas.start)
    if is_on_track { @failed_attempts[goal] = 0 } else { @failed_attempts.increment(goal) }
  }

  is_on_track
}

// First every button is tried once, and then again. Next the probes settle which places have no
// way home, and then those get a closer look.
fn Explorer.next_errand(edit self, session: Session) -> Errand? {
  claim @budget_left == old @budget_left

  places = session.map.places
  untried = @lacking(places, 1)
  if untried.map(id => places[id].depth).min() is some(shallowest) {
    return @choose(session, untried.filter(id => places[id].depth <= shallowest + depth_slack))
  }

  unrepeated = @lacking(places, @tries)
  if not unrepeated.is_empty() { return @choose(session, unrepeated) }

  is_home = traps.homes(places, @home_text)
  waiting = traps.next_probes(session.map, is_home, probe => {
    (@probe_attempts.get(probe) else 0) < max_attempts
  })

  if not waiting.is_empty() { return @choose_probe(session, waiting) }

  kinds = traps.find(session.map, is_home).kinds
  doubted = @lacking(places, @tries * trap_scrutiny).filter(id => kinds[id] is not none)
  if doubted.is_empty() { none } else { @choose(session, doubted) }
}

// Returns the way to the nearest select that has a probe, and on through it to the back.
fn Explorer.choose_probe(edit self, session: Session, waiting: [Probe]) -> Errand {
  claim @budget_left == old @budget_left

  // If back has just done nothing, it's pressed again on the spot, since it may take two presses.
  if @last_probe is some(probe) and waiting.has(probe) {
    if session.here == probe.place and session.trail.has(probe.opener) {
      @probe_attempts.increment(probe)
      return Errand { button: :back }
    }
  }

  @undo = none
  approach = @choose(session, waiting.map(probe => probe.opener))
  origin = if approach.needs_restart { atlas.start } else { session.here else panic("it walks") }
  opener = routes.end_of(approach.route, origin)
  probe = waiting.first_where(other => other.opener == opener) else panic("it was a goal")
  opening = routes.opening(session.map, opener, probe.place) else panic("the select led there")

  @probe_attempts.increment(probe)
  @last_probe = probe
  Errand { ..approach, route: approach.route + opening, button: :back }
}

// Returns the places that have an allowed button with fewer tries than this, and haven't been given
// up.
fn Explorer.lacking(self, places: [Place], tries: Int) -> List<PlaceId> {
  var ids = List<PlaceId>()
  for id, place in places {
    if place.moves.all(move => move.tries >= tries or move.is_skipped) { continue }
    if (@failed_attempts.get(id) else 0) < max_attempts { ids.push(id) }
  }

  ids
}

fn Explorer.choose(self, session: Session, ids: [PlaceId]) -> Errand {
  goals = Set.of(ids)
  places = session.map.places
  if session.here is some(here) {
    if routes.walk(session.map, here, id => goals.has(id)) is some(route) {
      goal = places[routes.end_of(route, here)]
      if route.size <= goal.depth + restart_cost {
        return Errand { route, button: least_tried(goal) }
      }
    }

    // The way back is often one press, which has to be tried at some point anyway.
    if @undo is some(button) {
      move = places[here].move(button)
      if move.tries == 0 and not move.is_skipped { return Errand { button, is_undo: true } }
    }
  }

  route = session.plan(id => goals.has(id))
  button = least_tried(places[routes.end_of(route, atlas.start)])
  Errand { needs_restart: true, route, button }
}

fn least_tried(place: Place) -> Button {
  allowed = Button.all.filter(button => not place.move(button).is_skipped)
  allowed.min_by(button => place.move(button).tries) else panic("only select is ever skipped")
}
