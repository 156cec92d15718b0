// Decides which button to try next, and goes to where it can be tried.
import ./atlas { Atlas, Place, PlaceId }
import ./probes { Probe }
import ./remote { Button, Prototype }
import ./routes { Leg }
import ./session { Session }
import ./traps

// How often each button is tried in each place. One try couldn't show that it's unreliable.
pub type Tries = Int where 2 <= it <= 1000

// A lost press can make a way out look shut, so a trap's buttons get this many times the tries.
const trap_scrutiny = 3

// Shallow places come first, so that an endless list or a keyboard can't take the whole budget. But
// going this much deeper saves a lot of walking back and forth.
const depth_slack = 3

// A restart takes about as long as this many presses.
const restart_cost = 5

// A place is given up after this many routes to it in a row have gone astray, and a probe
// after this many tries that settled nothing.
pub const max_attempts = 8

pub type Explorer {
  pub readonly budget_left: Size,
  tries: Tries,
  home_text: Text?,
  failed_attempts: Map<PlaceId, Int> = Map(),
  probe_attempts: Map<Probe, Int> = Map(),
  undo: Button? = none,  // The button that may undo the last try.
}

pub fn Explorer.new(budget: Size, tries: Tries, home_text: Str?) -> Explorer {
  Explorer { budget_left: budget, tries, home_text }
}

type Job = try_in(List<PlaceId>) | probe(List<Probe>)

// A try, and the way to it.
data Errand {
  needs_restart: Bool = false,
  route: List<Leg> = [],
  button: Button,
  is_undo: Bool = false,
}

// Tries buttons until there's nothing left to try, or no budget left.
pub fn Explorer.explore(edit self, edit session: Session) {
  // Every press is paid for from the budget, which can't go below 0.
  claim if succeeds {
    Prototype.press.calls.size == old @budget_left - @budget_left
  }

  claim if succeeds {
    session.presses == old session.presses + Prototype.press.calls.size
  }

  claim session.replaying_presses == old session.replaying_presses

  // It stays within the budget even if the prototype breaks down partway.
  claim Prototype.press.calls.size <= old @budget_left

  while @budget_left > 0 {
    goals = match @next_job(session.map) {
      :try_in(places) => Set.of(places)
      :probe(waiting) => {
        @probe(edit session, waiting)
        continue
      }
    }

    if goals.is_empty() { return }
    errand = @choose(session, goals)
    @undo = none
    if @run(edit session, errand) and not errand.is_undo { @undo = remote.opposite(errand.button) }
  }
}

// Goes to a select that has a probe, opens its page and presses back.
fn Explorer.probe(edit self, edit session: Session, waiting: [Probe]) {
  @undo = none
  errand = @choose(session, Set.of(waiting.map(probe => probe.opener)))
  if not @travel(edit session, errand) or @budget_left == 0 { return }

  probe = waiting.first_where(probe => session.here == probe.opener) else panic("it went to one")
  var route =
    routes.opening(session.map, probe.opener, probe.place) else panic("its select led there")

  // If back does nothing, it's pressed again on the spot, since it may take two presses.
  for _ in (@probe_attempts.get(probe) else 0)..max_attempts {
    @probe_attempts.increment(probe)
    is_pressed = @run(edit session, Errand { route, button: :back })
    if not is_pressed or session.here != probe.place { return }
    route = []
  }
}

// Returns whether it got as far as the try.
fn Explorer.run(edit self, edit session: Session, errand: Errand) -> Bool {
  if not @travel(edit session, errand) or @budget_left == 0 { return false }
  @budget_left -= 1
  _ = session.press(errand.button)
  true
}

// Goes as far along an errand's route as the budget allows, and returns false if it went astray.
fn Explorer.travel(edit self, edit session: Session, errand: Errand) -> Bool {
  route = errand.route.first_items(@budget_left)
  presses_before = session.presses
  is_on_track = if errand.needs_restart { session.retrace(route) } else { session.walk(route) }
  @budget_left -= session.presses - presses_before

  // A walk that goes astray isn't counted, since it shows up a button that later walks avoid.
  if errand.needs_restart {
    goal = routes.end_of(errand.route, atlas.start)
    if is_on_track { @failed_attempts[goal] = 0 } else { @failed_attempts.increment(goal) }
  }

  is_on_track
}

// Returns what's most needed. First every button is tried once, then again, then the probes settle
// which places are traps, and then those get a closer look.
fn Explorer.next_job(self, map: Atlas) -> Job {
  places = map.places
  untried = @lacking(places, 1)
  if untried.map(id => places[id].depth).min() is some(shallowest) {
    return :try_in(untried.filter(id => places[id].depth <= shallowest + depth_slack))
  }

  unrepeated = @lacking(places, @tries)
  if not unrepeated.is_empty() { return :try_in(unrepeated) }

  is_home = traps.homes(places, @home_text)
  waiting = traps.unsettled(map, is_home, counts_idle: false).filter(probe => {
    (@probe_attempts.get(probe) else 0) < max_attempts and not @has_given_up(probe.opener)
  })

  if not waiting.is_empty() { return :probe(waiting) }

  is_trap = traps.find(map, is_home)
  :try_in(@lacking(places, @tries * trap_scrutiny).filter(id => is_trap[id]))
}

fn Explorer.has_given_up(self, id: PlaceId) -> Bool {
  (@failed_attempts.get(id) else 0) >= max_attempts
}

// Returns the places that have a button with fewer tries than this, and haven't been given up.
fn Explorer.lacking(self, places: [Place], tries: Int) -> List<PlaceId> {
  var ids = List<PlaceId>()
  for id, place in places {
    if place.moves.all(move => move.tries >= tries) { continue }
    if not @has_given_up(id) { ids.push(id) }
  }

  ids
}

fn Explorer.choose(self, session: Session, goals: Set<PlaceId>) -> Errand {
  places = session.map.places
  if session.here is some(here) {
    if routes.walk(session.map, here, id => goals.has(id)) is some(route) {
      goal = places[routes.end_of(route, here)]
      if route.size <= goal.depth + restart_cost {
        return Errand { route, button: least_tried(goal) }
      }
    }

    // The way back is often one press, which has to be tried at some point anyway.
    if @undo is some(button) and places[here].move(button).tries == 0 {
      return Errand { button, is_undo: true }
    }
  }

  route = session.plan(id => goals.has(id))
  button = least_tried(places[routes.end_of(route, atlas.start)])
  Errand { needs_restart: true, route, button }
}

fn least_tried(place: Place) -> Button {
  Button.all.min_by(button => place.move(button).tries) else panic("a remote has buttons")
}
