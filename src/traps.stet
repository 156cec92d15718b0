// Finds the places that have no way home.
import ./atlas { Atlas, Place, PlaceId }
import ./probes { Probe }
import ./remote { Button }
import ./routes { Leg }

// Returns whether each place is home: the start, and any screen that shows `home_text`.
pub fn homes(places: [Place], home_text: Str?) -> List<Bool> {
  claim result.size == places.size
  claim places.is_empty() or result[atlas.start]

  // Any other place has to show the text, since a false home would hide the traps that lead to it.
  claim every id in 1..places.size {
    result[id]
      == (home_text is some(text) and any line in places[id].view.lines { line.contains(text) })
  }

  List.filled_by(places.size, id => {
    id == atlas.start or (home_text is some(text) and places[id].view.shows(text))
  })
}

// Returns whether each place is a trap.
pub fn find(map: Atlas, is_home: [Bool]) -> List<Bool> {
  require is_home.size == map.places.size

  is_suspect = suspects(map, is_home)
  var is_cleared = copy is_home
  for probe in unsettled(map, is_home) {
    if is_suspect[probe.opener] { is_cleared[probe.opener] = true }
    if is_suspect[probe.place] { is_cleared[probe.place] = true }
  }

  suspects(map, is_cleared)
}

// Returns the backs that still have to be pressed to tell which places are traps. A press that did
// nothing may have been lost, so it can be left out of the count.
pub fn unsettled(map: Atlas, is_home: [Bool], counts_idle: Bool = true) -> List<Probe> {
  require is_home.size == map.places.size

  is_dead_end = enclosed(routes.all_legs(map), may_lead_home(map, is_home))
  probes.missing(map, suspects(map, is_home), is_dead_end, counts_idle)
}

// Returns whether each place would be a trap, if no back that's yet to be pressed led it home.
fn suspects(map: Atlas, is_home: [Bool]) -> List<Bool> {
  require is_home.size == map.places.size

  legs = routes.all_legs(map)
  needs_return =
    enclosed(legs.filter(leg => not routes.is_return(map, leg)), may_lead_home(map, is_home))

  // A return leads on from where it was pressed, since the viewer may have come that way. But after
  // a select, it only leads where it was seen to with that select on the trail.
  enclosed(
    legs.filter(leg => leg.button is not :select) + round_trips(map),
    needs_return.map(is_needed => not is_needed),
  )
}

// Returns a leg from each select that a return has undone, to where that return led.
fn round_trips(map: Atlas) -> List<Leg> {
  var legs = List<Leg>()
  for place in map.places {
    for press in place.move(:back).history {
      :place(to) = press.outcome else continue
      for from in press.closed { legs.push(Leg { from, button: :select, to }) }
    }
  }

  legs
}

// Nobody knows where a button leads if it wasn't tried, or left the screen restless.
fn may_lead_home(map: Atlas, is_home: [Bool]) -> List<Bool> {
  List.filled_by(map.places.size, id => {
    is_home[id] or map.places[id].moves.any(move => move.tries == 0 or move.outcomes.has(:restless))
  })
}

// Returns whether each place has no way to one that's open, along these legs.
fn enclosed(legs: [Leg], is_open: [Bool]) -> List<Bool> {
  claim is_sealed(legs, is_open, result)

  // No such place is missed.
  claim every other: List<Bool> {
    if is_sealed(legs, is_open, other) { is_within(other, result) }
  }

  var inside = is_open.map(open => not open)
  loop {
    // The way home usually leads to earlier places, and the way to an untried button to later ones.
    // So sweeping in both directions takes only a few rounds.
    var has_changed = false
    for leg in legs {
      if inside[leg.from] and not inside[leg.to] {
        inside[leg.from] = false
        has_changed = true
      }
    }

    if not has_changed { return inside }

    for leg in reverse legs {
      if not inside[leg.to] { inside[leg.from] = false }
    }
  }
}

// Whether none of the places that are `inside` is open, and no leg leads out of them.
spec fn is_sealed(legs: [Leg], is_open: [Bool], inside: [Bool]) -> Bool {
  inside.size == is_open.size
    and (every id in 0..inside.size {
      if inside[id] { not is_open[id] }
    })
    and every leg in legs {
      if leg.from < inside.size and inside[leg.from] { leg.to < inside.size and inside[leg.to] }
    }
}

spec fn is_within(part: [Bool], whole: [Bool]) -> Bool {
  part.size == whole.size and every id in 0..part.size {
    if part[id] { whole[id] }
  }
}
