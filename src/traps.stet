// Finds the places that have no way home.
import ./atlas { Outcome, Place, PlaceId }
import ./remote { Button }

// Returns whether each place is home: the start, and any screen that shows `home_text`.
pub fn homes(places: [Place], home_text: Str?) -> List<Bool> {
  claim result.size == places.size
  claim places.is_empty() or result[atlas.start]

  // Any other place has to show the text, since a false home would hide the traps that lead to it.
  claim every id in 1..places.size {
    result[id]
      == (home_text is some(text) and any line in places[id].view.lines { line.contains(text) })
  }

  List.filled_by(places.size, id => {
    id == atlas.start or (home_text is some(text) and places[id].view.shows(text))
  })
}

// Whether every button was tried here, and each press ended the prototype or led to a place that's
// `inside`. Nobody knows where a press that left the screen restless leads.
spec fn is_enclosed(place: Place, inside: [Bool]) -> Bool {
  every move in place.moves {
    move.tries > 0 and not move.outcomes.has(:restless) and every outcome in move.outcomes {
      if outcome is :place(next) { next < inside.size and inside[next] }
    }
  }
}

// Whether the places that are `inside` have no home among them, and no way out.
spec fn is_sealed(places: [Place], is_home: [Bool], inside: [Bool]) -> Bool {
  inside.size == places.size and is_home.size == places.size and every id in 0..places.size {
    if inside[id] { not is_home[id] and is_enclosed(places[id], inside) }
  }
}

fn may_lead_out(place: Place, inside: [Bool]) -> Bool {
  claim result == not is_enclosed(place, inside)

  place.moves.any(
    move => move.tries == 0 or move.outcomes.any(outcome => match outcome {
      :place(next) => not inside[next]
      :ended(_) => false
      :restless => true
    })
  )
}

// Returns whether each place is a trap.
pub fn find(places: [Place], is_home: [Bool]) -> List<Bool> {
  require is_home.size == places.size

  claim is_sealed(places, is_home, result)

  // No trap is missed.
  claim every other: List<Bool> {
    if is_sealed(places, is_home, other) { is_within(other, result) }
  }

  var inside = is_home.map(home => not home)
  loop {
    // The way home usually leads to earlier places, and the way to an untried button to later ones.
    // So sweeping in both directions takes only a few rounds.
    var has_changed = false
    for id in 0..places.size {
      invariant is_candidate(places, is_home, inside)
      invariant has_changed or every done in 0..id {
        if inside[done] { is_enclosed(places[done], inside) }
      }

      if inside[id] and may_lead_out(places[id], inside) {
        inside[id] = false
        has_changed = true
      }
    }

    if not has_changed { return inside }

    for id in reverse 0..places.size {
      if inside[id] and may_lead_out(places[id], inside) { inside[id] = false }
    }
  }
}

spec fn is_within(part: [Bool], whole: [Bool]) -> Bool {
  part.size == whole.size and every id in 0..part.size {
    if part[id] { whole[id] }
  }
}

// Whether `inside` has no home in it, and still has every trap.
spec fn is_candidate(places: [Place], is_home: [Bool], inside: [Bool]) -> Bool {
  inside.size == places.size
    and is_home.size == places.size
    and (every id in 0..places.size {
      if inside[id] { not is_home[id] }
    })
    and every other: List<Bool> {
      if is_sealed(places, is_home, other) { is_within(other, inside) }
    }
}

// Whether some press was seen to lead from each of these places to the next.
spec fn is_walk(places: [Place], walk: [PlaceId]) -> Bool {
  (every id in walk { id < places.size }) and every step in 1..walk.size {
    any move in places[walk[step - 1]].moves { move.outcomes.has(:place(walk[step])) }
  }
}

// However a viewer wanders from a trap, they never come home, or to a button that wasn't tried.
pub proof fn no_way_out(places: [Place], is_home: [Bool], walk: [PlaceId], step: Size) {
  require is_home.size == places.size, is_walk(places, walk), step < walk.size
  require find(places, is_home)[walk[0]]

  claim not is_home[walk[step]]
  claim every button: Button { places[walk[step]].move(button).tries > 0 }

  stays_inside(places, is_home, find(places, is_home), walk, step)
}

proof fn stays_inside(
  places: [Place],
  is_home: [Bool],
  inside: [Bool],
  walk: [PlaceId],
  step: Size,
) {
  require is_sealed(places, is_home, inside), is_walk(places, walk), step < walk.size
  require inside[walk[0]]

  claim inside[walk[step]]

  if step > 0 { stays_inside(places, is_home, inside, walk, step - 1) }
}
