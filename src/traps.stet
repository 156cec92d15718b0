// Finds the places that have no way home, which README.md calls dead ends. There are two kinds, and
// they differ only in whether a skipped select counts as a way out. So one search finds both. It's
// in trap_search.stet, and trap_walks.stet proves that no viewer gets out of what it finds.
part trap_search, trap_walks

import ./atlas { Atlas, Move, Outcome, Place, PlaceId, Try }
import ./probes { Probe }
import ./remote { Button }
import ./routes { Leg }
import ./trails

pub type Kind =
  | trap       // It has no way home, wherever skipped selects may lead.
  | skip_trap  // It's no trap, but would be if skipped selects did nothing.

pub data DeadEnds {
  kinds: List<Kind?>,      // Each place's kind, if it's a dead end.
  unsettled: List<Probe>,  // These backs still have to be pressed to tell whether there are more.
}

// Returns whether each place is of this kind.
pub fn DeadEnds.are(self, kind: Kind) -> List<Bool> {
  claim result.size == @kinds.size and every id, other in @kinds { result[id] == (other == kind) }

  @kinds.map(other => other == kind)
}

// Returns whether each place is home: the start, and any screen that shows `home_text`.
pub fn homes(places: [Place], home_text: Str?) -> List<Bool> {
  claim result.size == places.size
  claim places.is_empty() or result[atlas.start]

  // Any other place has to show the text, since a false home would hide the traps that lead to it.
  claim every id in 1..places.size {
    result[id]
      == (home_text is some(text) and any line in places[id].view.lines { line.contains(text) })
  }

  List.filled_by(places.size, id => {
    id == atlas.start or (home_text is some(text) and places[id].view.shows(text))
  })
}

pub fn find(map: Atlas, is_home: [Bool]) -> DeadEnds {
  require is_home.size == map.places.size

  claim result.kinds.size == is_home.size and every id, kind in result.kinds {
    (kind == :trap) == search(map, ways_out(map, is_home, :trap)).is_trapped[id]
      and (kind == :skip_trap)
        == (search(map, ways_out(map, is_home, :skip_trap)).is_trapped[id]
          and not search(map, ways_out(map, is_home, :trap)).is_trapped[id])
  }

  claim result.unsettled.is_empty()
    == (unsettled(map, ways_out(map, is_home, :trap)).is_empty()
      and unsettled(map, ways_out(map, is_home, :skip_trap)).is_empty())

  // A skip hides no dead end that was fully explored.
  claim every inside: List<Bool> {
    if are_stuck(map, ways_out(map, is_home, :skip_trap), inside)
        and holds_returns(map, inside)
        and unsettled(map, ways_out(map, is_home, :skip_trap)).is_empty() {
      every id in 0..inside.size {
        if inside[id] { result.kinds[id] is not none }
      }
    }
  }

  kinds = possible_kinds(map)
  searches = kinds.map(kind => search(map, ways_out(map, is_home, kind)))
  DeadEnds {
    kinds: List.filled_by(is_home.size, id => {
      searches.find_where(found => found.is_trapped[id]).map(first => kinds[first])
    }),
    unsettled: searches.flat_map(found => found.unsettled),
  }
}

// Returns the backs to press next, which are all for one kind. A back that did nothing may have
// been lost, so it's returned for as long as it's worth trying.
pub fn next_probes(map: Atlas, is_home: [Bool], is_worth_trying: fn(Probe) -> Bool) -> List<Probe> {
  require is_home.size == map.places.size

  for kind in possible_kinds(map) {
    waiting = unsettled(map, ways_out(map, is_home, kind), counts_idle: false)
      .filter(probe => is_worth_trying(probe))
    if not waiting.is_empty() { return waiting }
  }

  []
}

// Traps come first, so a place that both searches find is a trap. If nothing is skipped, the second
// search would only repeat the first.
fn possible_kinds(map: Atlas) -> List<Kind> {
  has_skipped = map.places.any(place => place.moves.any(move => move.is_skipped))
  if has_skipped { [:trap, :skip_trap] } else { [:trap] }
}

// Returns whether each place is a way out: it's home, or it has a button that may lead there for
// all that anyone knows.
fn ways_out(map: Atlas, is_home: [Bool], kind: Kind) -> List<Bool> {
  require is_home.size == map.places.size

  claim result.size == map.places.size and every id, place in map.places {
    result[id]
      == (is_home[id] or any button: Button {
        (place.move(button).tries == 0 and (kind is :trap or not place.move(button).is_skipped))
          or any press in place.move(button).history { press.outcome is :restless }
      })
  }

  List.filled_by(map.places.size, id => {
    is_home[id] or Button.all.any(button => may_lead_home(map.places[id].move(button), kind))
  })
}

fn may_lead_home(move: Move, kind: Kind) -> Bool {
  if move.is_skipped { return kind is :trap }
  move.tries == 0 or move.outcomes.has(:restless)
}
