// The map of a menu: the places that were seen, and what each button did in each of them.
import ./remote { Button, Ending, Sight }
import ./view { View }

// A place's position in `Atlas.places`.
pub type PlaceId = Size

// The place that a fresh start shows.
pub const start: PlaceId = 0

pub type Outcome = place(PlaceId) | ended(Ending) | restless

// All that's known about one button in one place.
pub type Move {
  pub readonly tries: Size = 0,
  pub readonly outcomes: List<Outcome> = [],
  pub readonly history: ProofOnly<List<Outcome>> = proof_only([]),
}
  // `outcomes` has what the presses in `history` gave, each once.
  claim @tries == @history.size
  claim every outcome: Outcome { @outcomes.has(outcome) == @history.has(outcome) }
  claim every i in 0..@outcomes.size {
    every j in 0..i { @outcomes[i] != @outcomes[j] }
  }

fn Move.record(edit self, outcome: Outcome) {
  claim @history == old @history + [outcome]

  @tries += 1
  if not @outcomes.has(outcome) { @outcomes.push(outcome) }
  @history = proof_only(@history + [outcome])
}

pub fn Move.is_unreliable(self) -> Bool {
  claim result == any first in @history {
    any second in @history { first != second }
  }

  @outcomes.size > 1
}

pub type Place {
  pub readonly view: View,
  pub readonly depth: Size,  // How far from the start it was when it was found.
  pub readonly moves: List<Move>,
} where moves.size == Button.all.size

fn Place.new(view: View, depth: Size) -> Place {
  Place { view, depth, moves: List.filled(Button.all.size, Move {}) }
}

pub fn Place.move(self, button: Button) -> read Move { @moves[Int(button)] }

pub type Atlas { pub readonly places: List<Place>, ids: Map<View, PlaceId> } where places.size > 0
  claim every view, id in @ids { id < @places.size and @places[id].view == view }

  // No screen is two places.
  claim every id, place in @places { @ids.get(place.view) == id }

pub fn Atlas.new(first: View) -> Atlas {
  claim result.places.size == 1 and result.places[start].view == first
  claim every button: Button { result.places[start].move(button).tries == 0 }

  Atlas { places: [Place.new(first, 0)], ids: Map.of_pairs([(first, start)]) }
}

pub spec fn Atlas.is_view_of(self, id: PlaceId, view: View) -> Bool {
  id < @places.size and @places[id].view == view
}

// Whether this is how the map writes down a sight. A screen is always the place that has its view.
pub spec fn Atlas.is_outcome_of(self, sight: Sight, outcome: Outcome) -> Bool {
  match sight {
    :shows(view) => outcome is :place(id) and @is_view_of(id, view)
    :ended(ending) => outcome == :ended(ending)
    :restless => outcome is :restless
  }
}

// Whether each place of an earlier map still has its number.
pub spec fn Atlas.keeps_places(self, earlier: Atlas) -> Bool {
  @places.size >= earlier.places.size
    and every id, place in earlier.places { @places[id].view == place.view }
}

// Whether this is an earlier map with one more press, in its own move's history and in no other.
pub spec fn Atlas.adds_press(
  self,
  earlier: Atlas,
  from: PlaceId,
  button: Button,
  outcome: Outcome,
) -> Bool {
  @keeps_places(earlier)
    and (every id, place in earlier.places {
      every other: Button {
        @places[id].move(other).history
          == place.move(other).history + if id == from and other == button { [outcome] } else { [] }
      }
    })
    // The only place that can be new is the one that the press led to, and nothing is tried there.
    and every id in earlier.places.size..@places.size {
      outcome == :place(id) and every other: Button { @places[id].move(other).tries == 0 }
    }
}

// Notes what was seen after a press, and adds the place if it's new.
pub fn Atlas.record(edit self, from: PlaceId, button: Button, sight: Sight) -> Outcome {
  require from < @places.size

  claim @is_outcome_of(sight, result)
  claim @adds_press(old self, from, button, result)

  outcome: Outcome = match sight {
    :shows(view) => :place(@identify(view, @places[from].depth + 1))
    :ended(ending) => :ended(ending)
    :restless => :restless
  }

  @places[from].moves[Int(button)].record(outcome)
  outcome
}

fn Atlas.identify(edit self, view: View, depth: Size) -> PlaceId {
  if @ids.get(view) is some(known) { return known }
  id = @places.size
  @places.push(Place.new(view, depth))
  @ids[view] = id
  id
}
