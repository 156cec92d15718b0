// Finds the places that have no way home.
part trap_walks

import ./atlas { Atlas, Move, Outcome, Place, PlaceId, Try }
import ./probes { Probe }
import ./remote { Button }
import ./routes { Leg }
import ./trails

// Returns whether each place is home: the start, and any screen that shows `home_text`.
pub fn homes(places: [Place], home_text: Str?) -> List<Bool> {
  claim result.size == places.size
  claim places.is_empty() or result[atlas.start]

  // Any other place has to show the text, since a false home would hide the traps that lead to it.
  claim every id in 1..places.size {
    result[id]
      == (home_text is some(text) and any line in places[id].view.lines { line.contains(text) })
  }

  List.filled_by(places.size, id => {
    id == atlas.start or (home_text is some(text) and places[id].view.shows(text))
  })
}

// What skipped selects are taken to do. Nobody knows, so for a real trap they may lead home.
pub type Skips = may_lead_home | do_nothing

// Returns whether each place is a trap, if skipped selects do that.
pub fn find(map: Atlas, is_home: [Bool], skips: Skips) -> List<Bool> {
  require is_home.size == map.places.size

  claim holds_returns(map, result) and is_within(result, needs_return(map, is_home, skips))

  // No place is a trap while a back that could free it is still to be pressed.
  claim every probe in unsettled(map, is_home, skips) {
    result.get(probe.opener) != true and result.get(probe.place) != true
  }

  // Once they've all been pressed, no trap is missed.
  claim every other: List<Bool> {
    if unsettled(map, is_home, skips).is_empty()
        and holds_returns(map, other)
        and is_within(other, needs_return(map, is_home, skips)) {
      is_within(other, result)
    }
  }

  is_suspect = suspects(map, needs_return(map, is_home, skips))
  waiting = unsettled(map, is_home, skips)
  involved = Set.of(waiting.map(probe => probe.opener) + waiting.map(probe => probe.place))
  is_spared =
    List.filled_by(is_home.size, id => { is_home[id] or (is_suspect[id] and involved.has(id)) })

  is_stuck = needs_return(map, is_spared, skips)
  is_trap = suspects(map, is_stuck)
  prove is_blind_alley(map, is_home, skips, is_stuck)
  prove is_within(is_trap, is_suspect)
  is_trap
}

// Returns whether each place isn't a trap, but would be if skipped selects did nothing.
pub fn behind_skips(map: Atlas, is_home: [Bool]) -> List<Bool> {
  require is_home.size == map.places.size

  claim result.size == is_home.size and every id in 0..result.size {
    result[id]
      == (find(map, is_home, :do_nothing)[id] and not find(map, is_home, :may_lead_home)[id])
  }

  // A skip hides no dead end that was fully explored.
  claim every inside: List<Bool> {
    if is_blind_alley(map, is_home, :do_nothing, inside)
        and holds_returns(map, inside)
        and unsettled(map, is_home, :do_nothing).is_empty() {
      every id in 0..inside.size {
        if inside[id] { result[id] or find(map, is_home, :may_lead_home)[id] }
      }
    }
  }

  is_trap = find(map, is_home, :may_lead_home)
  would_be = find(map, is_home, :do_nothing)
  List.filled_by(is_home.size, id => { would_be[id] and not is_trap[id] })
}

// Returns the backs that still have to be pressed to tell which places are traps. A press that did
// nothing may have been lost, so it can be left out of the count.
pub fn unsettled(
  map: Atlas,
  is_home: [Bool],
  skips: Skips,
  counts_idle: Bool = true,
) -> List<Probe> {
  require is_home.size == map.places.size

  is_dead_end = enclosed(routes.all_legs(map), may_lead_home(map, is_home, skips))
  probes.missing(map, suspects(map, needs_return(map, is_home, skips)), is_dead_end, counts_idle)
}

// Returns whether each place would be a trap, if no back that's yet to be pressed led it home.
// A place is stuck if it needs a return to get home.
fn suspects(map: Atlas, is_stuck: [Bool]) -> List<Bool> {
  require is_stuck.size == map.places.size

  claim holds_returns(map, result) and is_within(result, is_stuck)
  claim every other: List<Bool> {
    if holds_returns(map, other) and is_within(other, is_stuck) { is_within(other, result) }
  }

  enclosed(ways_on(map), is_stuck.map(stuck => not stuck))
}

// Returns the presses that aren't selects, and the selects together with the returns that undid
// them.
fn ways_on(map: Atlas) -> List<Leg> {
  claim every inside: List<Bool> {
    if inside.size == map.places.size { holds_returns(map, inside) == holds_legs(result, inside) }
  }

  presses = routes.all_legs(map).filter(leg => leg.button is not :select)
  prove every id, place in map.places {
    every button: Button {
      every outcome in place.move(button).outcomes {
        if button is not :select and outcome is :place(to) and to != id {
          presses.has(Leg { from: id, button, to })
        }
      }
    }
  }

  presses + round_trips(map)
}

// A return leads on from where it was pressed, since the viewer may have come that way. But after a
// select, it only leads where it was seen to when it undid that select.
spec fn holds_returns(map: Atlas, inside: [Bool]) -> Bool {
  inside.size == map.places.size and every id, place in map.places {
    (every button: Button {
      every outcome in place.move(button).outcomes {
        if inside[id] and button is not :select { stays(outcome, inside) }
      }
    })
      and every press in place.move(:back).history {
        every opener in press.closed {
          if opener < inside.size and inside[opener] { stays(press.outcome, inside) }
        }
      }
  }
}

// Whether the places that are `inside` have no home among them, every button was tried in them or
// is taken to do nothing, and only returns led out. Nobody knows where a press that left the screen
// restless leads.
spec fn is_blind_alley(map: Atlas, is_home: [Bool], skips: Skips, inside: [Bool]) -> Bool {
  inside.size == map.places.size and is_home.size == inside.size and every id, place in map.places {
    if inside[id] {
      not is_home[id] and every button: Button {
        (place.move(button).tries > 0 or (skips is :do_nothing and place.move(button).is_skipped))
          and every press in place.move(button).history {
            press.outcome is not :restless and (press.is_return() or stays(press.outcome, inside))
          }
      }
    }
  }
}

spec fn stays(outcome: Outcome, inside: [Bool]) -> Bool {
  if outcome is :place(next) { next < inside.size and inside[next] }
}

// Returns whether each place has no way home, unless by a return.
fn needs_return(map: Atlas, is_home: [Bool], skips: Skips) -> List<Bool> {
  require is_home.size == map.places.size

  claim is_blind_alley(map, is_home, skips, result)
  claim every other: List<Bool> {
    if is_blind_alley(map, is_home, skips, other) { is_within(other, result) }
  }

  legs = routes.onward_legs(map)
  prove every id, place in map.places {
    every button: Button {
      every press in place.move(button).history {
        if not press.is_return() and press.outcome is :place(to) and to != id {
          legs.has(Leg { from: id, button, to })
        }
      }
    }
  }

  enclosed(legs, may_lead_home(map, is_home, skips))
}

// Returns a leg from each select that a return has undone, to where that return led.
fn round_trips(map: Atlas) -> List<Leg> {
  claim every place in map.places {
    every press in place.move(:back).history {
      every from in press.closed {
        if press.outcome is :place(to) { result.has(Leg { from, button: :select, to }) }
      }
    }
  }

  claim every leg in result {
    any place in map.places {
      any press in place.move(:back).history {
        press.closed.has(leg.from) and press.outcome == :place(leg.to)
      }
    }
  }

  var legs = List<Leg>()
  for place in map.places {
    for press in place.move(:back).history {
      :place(to) = press.outcome else continue
      for from in press.closed { legs.push(Leg { from, button: :select, to }) }
    }
  }

  legs
}

// Whether a button was tried, or is taken to do nothing. Any other may be a way home.
fn is_known(move: Move, skips: Skips) -> Bool {
  move.tries > 0 or (move.is_skipped and skips is :do_nothing)
}

fn may_lead_home(map: Atlas, is_home: [Bool], skips: Skips) -> List<Bool> {
  require is_home.size == map.places.size

  claim result.size == map.places.size and every id, place in map.places {
    result[id]
      == (is_home[id] or any button: Button {
        not is_known(place.move(button), skips) or place.move(button).outcomes.has(:restless)
      })
  }

  List.filled_by(map.places.size, id => {
    is_home[id] or Button.all.any(button => {
      move = map.places[id].move(button)
      not is_known(move, skips) or move.outcomes.has(:restless)
    })
  })
}

// Returns whether each place has no way to one that's open, along these legs.
fn enclosed(legs: [Leg], is_open: [Bool]) -> List<Bool> {
  claim is_sealed(legs, is_open, result)

  // No such place is missed.
  claim every other: List<Bool> {
    if is_sealed(legs, is_open, other) { is_within(other, result) }
  }

  var inside = is_open.map(open => not open)
  loop {
    // The way home usually leads to earlier places, and the way to an untried button to later ones.
    // So sweeping in both directions takes only a few rounds.
    var has_changed = false
    for leg in legs {
      if inside[leg.from] and not inside[leg.to] {
        inside[leg.from] = false
        has_changed = true
      }
    }

    if not has_changed { return inside }

    for leg in reverse legs {
      if not inside[leg.to] { inside[leg.from] = false }
    }
  }
}

// Whether none of the places that are `inside` is open, and no leg leads out of them.
spec fn is_sealed(legs: [Leg], is_open: [Bool], inside: [Bool]) -> Bool {
  inside.size == is_open.size
    and (every id in 0..inside.size {
      if inside[id] { not is_open[id] }
    })
    and holds_legs(legs, inside)
}

spec fn holds_legs(legs: [Leg], inside: [Bool]) -> Bool {
  every leg in legs {
    if leg.from < inside.size and inside[leg.from] { leg.to < inside.size and inside[leg.to] }
  }
}

spec fn is_within(part: [Bool], whole: [Bool]) -> Bool {
  part.size == whole.size and every id in 0..part.size {
    if part[id] { whole[id] }
  }
}
