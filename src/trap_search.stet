// Given the places that are a way out, finds those that have no way to one. A return only takes
// viewers to where they came from, so the search narrows the places down in three steps:
// 1. A place is *stuck* if no way out can be reached from it without a return.
// 2. A stuck place is a *suspect* if no return that was seen gets its viewer out. After a select,
//    only the returns that undid that select count.
// 3. A suspect is *trapped* if no back that's still to be pressed could free it. Such a back is a
//    probe, and probes.stet says which are needed.
//
// A place is *cut off* if no press at all leads on to a way out, return or not. It's a suspect that
// no return could free, so its selects need no probes.
part of traps

data Search { is_trapped: List<Bool>, unsettled: List<Probe> }

fn search(map: Atlas, is_way_out: [Bool]) -> Search {
  require is_way_out.size == map.places.size

  claim holds_returns(map, result.is_trapped)
    and is_within(result.is_trapped, stuck(map, is_way_out))
  claim result.unsettled == unsettled(map, is_way_out)

  // No place is trapped while a back that could free it is still to be pressed.
  claim every probe in result.unsettled {
    result.is_trapped.get(probe.opener) != true and result.is_trapped.get(probe.place) != true
  }

  // Once they've all been pressed, no place is missed.
  claim every other: List<Bool> {
    if result.unsettled.is_empty()
        and holds_returns(map, other)
        and is_within(other, stuck(map, is_way_out)) {
      is_within(other, result.is_trapped)
    }
  }

  is_suspect = suspects(map, stuck(map, is_way_out))
  waiting = unsettled(map, is_way_out)

  // Until its probe is made, a suspect counts as a way out.
  involved = Set.of(waiting.map(probe => probe.opener) + waiting.map(probe => probe.place))
  is_spared = List.filled_by(is_way_out.size, id => {
    is_way_out[id] or (is_suspect[id] and involved.has(id))
  })

  is_stuck = stuck(map, is_spared)
  is_trapped = suspects(map, is_stuck)
  prove are_stuck(map, is_way_out, is_stuck)
  prove is_within(is_trapped, is_suspect)
  Search { is_trapped, unsettled: waiting }
}

// Returns the backs that still have to be pressed to tell which suspects are trapped. A press that
// did nothing may have been lost, so it can be left out of the count.
fn unsettled(map: Atlas, is_way_out: [Bool], counts_idle: Bool = true) -> List<Probe> {
  require is_way_out.size == map.places.size

  is_cut_off = enclosed(routes.all_legs(map), is_way_out)
  probes.missing(map, suspects(map, stuck(map, is_way_out)), is_cut_off, counts_idle)
}

// Returns whether each place is stuck.
fn stuck(map: Atlas, is_way_out: [Bool]) -> List<Bool> {
  require is_way_out.size == map.places.size

  claim are_stuck(map, is_way_out, result)
  claim every other: List<Bool> {
    if are_stuck(map, is_way_out, other) { is_within(other, result) }
  }

  legs = routes.onward_legs(map)
  prove every id, place in map.places {
    every button: Button {
      every press in place.move(button).history {
        if not press.is_return() and press.outcome is :place(to) and to != id {
          legs.has(Leg { from: id, button, to })
        }
      }
    }
  }

  enclosed(legs, is_way_out)
}

// Whether none of the places that are `inside` is a way out, and only returns led out of them.
spec fn are_stuck(map: Atlas, is_way_out: [Bool], inside: [Bool]) -> Bool {
  inside.size == map.places.size
    and is_way_out.size == inside.size
    and every id, place in map.places {
      if inside[id] {
        not is_way_out[id] and every button: Button {
          every press in place.move(button).history {
            press.is_return() or stays(press.outcome, inside)
          }
        }
      }
    }
}

spec fn stays(outcome: Outcome, inside: [Bool]) -> Bool {
  if outcome is :place(next) { next < inside.size and inside[next] }
}

// Returns whether each place is a suspect.
fn suspects(map: Atlas, is_stuck: [Bool]) -> List<Bool> {
  require is_stuck.size == map.places.size

  claim holds_returns(map, result) and is_within(result, is_stuck)
  claim every other: List<Bool> {
    if holds_returns(map, other) and is_within(other, is_stuck) { is_within(other, result) }
  }

  enclosed(legs_with_returns(map), is_stuck.map(is_so => not is_so))
}

// Returns the presses that aren't selects, and the selects together with the returns that undid
// them.
fn legs_with_returns(map: Atlas) -> List<Leg> {
  claim every inside: List<Bool> {
    if inside.size == map.places.size { holds_returns(map, inside) == holds_legs(result, inside) }
  }

  presses = routes.all_legs(map).filter(leg => leg.button is not :select)
  prove every id, place in map.places {
    every button: Button {
      every outcome in place.move(button).outcomes {
        if button is not :select and outcome is :place(to) and to != id {
          presses.has(Leg { from: id, button, to })
        }
      }
    }
  }

  presses + round_trips(map)
}

// A return leads on from where it was pressed, since the viewer may have come that way. But after a
// select, it only leads where it was seen to when it undid that select.
spec fn holds_returns(map: Atlas, inside: [Bool]) -> Bool {
  inside.size == map.places.size and every id, place in map.places {
    (every button: Button {
      every outcome in place.move(button).outcomes {
        if inside[id] and button is not :select { stays(outcome, inside) }
      }
    })
      and every press in place.move(:back).history {
        every opener in press.closed {
          if opener < inside.size and inside[opener] { stays(press.outcome, inside) }
        }
      }
  }
}

// Returns a leg from each select that a return has undone, to where that return led.
fn round_trips(map: Atlas) -> List<Leg> {
  claim every place in map.places {
    every press in place.move(:back).history {
      every from in press.closed {
        if press.outcome is :place(to) { result.has(Leg { from, button: :select, to }) }
      }
    }
  }

  claim every leg in result {
    any place in map.places {
      any press in place.move(:back).history {
        press.closed.has(leg.from) and press.outcome == :place(leg.to)
      }
    }
  }

  var legs = List<Leg>()
  for place in map.places {
    for press in place.move(:back).history {
      :place(to) = press.outcome else continue
      for from in press.closed { legs.push(Leg { from, button: :select, to }) }
    }
  }

  legs
}

// Returns whether each place has no route to a way out, along these legs.
fn enclosed(legs: [Leg], is_way_out: [Bool]) -> List<Bool> {
  claim is_sealed(legs, is_way_out, result)

  // No such place is missed.
  claim every other: List<Bool> {
    if is_sealed(legs, is_way_out, other) { is_within(other, result) }
  }

  var inside = is_way_out.map(is_so => not is_so)
  loop {
    // The way home usually leads to earlier places, and the way to an untried button to later ones.
    // So sweeping in both directions takes only a few rounds.
    var has_changed = false
    for leg in legs {
      if inside[leg.from] and not inside[leg.to] {
        inside[leg.from] = false
        has_changed = true
      }
    }

    if not has_changed { return inside }

    for leg in reverse legs {
      if not inside[leg.to] { inside[leg.from] = false }
    }
  }
}

// Whether none of the places that are `inside` is a way out, and no leg leads out of them.
spec fn is_sealed(legs: [Leg], is_way_out: [Bool], inside: [Bool]) -> Bool {
  inside.size == is_way_out.size
    and (every id in 0..inside.size {
      if inside[id] { not is_way_out[id] }
    })
    and holds_legs(legs, inside)
}

spec fn holds_legs(legs: [Leg], inside: [Bool]) -> Bool {
  every leg in legs {
    if leg.from < inside.size and inside[leg.from] { leg.to < inside.size and inside[leg.to] }
  }
}

spec fn is_within(part: [Bool], whole: [Bool]) -> Bool {
  part.size == whole.size and every id in 0..part.size {
    if part[id] { whole[id] }
  }
}
