// The map of a menu: the places that were seen, and what each button did in each of them.
import ./remote { Button, Ending, Sight }
import ./view { View }

// A place's position in `Atlas.places`.
pub type PlaceId = Size

// The place that a fresh start shows.
pub const start: PlaceId = 0

pub type Outcome = place(PlaceId) | ended(Ending) | restless

// All that's known about one button in one place.
pub type Move {
  pub readonly tries: Size = 0,
  pub readonly outcomes: List<Outcome> = [],
  history: ProofOnly<List<Outcome>> = proof_only([]),
}
  // `outcomes` has what the presses in `history` gave, each once.
  claim @tries == @history.size
  claim every outcome: Outcome { @outcomes.has(outcome) == @history.has(outcome) }
  claim every i in 0..@outcomes.size {
    every j in 0..i { @outcomes[i] != @outcomes[j] }
  }

fn Move.record(edit self, outcome: Outcome) {
  claim @history == old @history + [outcome]

  @tries += 1
  if not @outcomes.has(outcome) { @outcomes.push(outcome) }
  @history = proof_only(@history + [outcome])
}

pub fn Move.is_unreliable(self) -> Bool {
  claim result == any first in @history {
    any second in @history { first != second }
  }

  @outcomes.size > 1
}

pub type Place {
  pub readonly view: View,
  pub readonly depth: Size,  // How far from the start it was when it was found.
  pub readonly moves: List<Move>,
} where moves.size == Button.all.size

fn Place.new(view: View, depth: Size) -> Place {
  Place { view, depth, moves: List.filled(Button.all.size, Move {}) }
}

pub fn Place.move(self, button: Button) -> read Move { @moves[Int(button)] }

pub type Atlas { pub readonly places: List<Place>, ids: Map<View, PlaceId> } where places.size > 0
  claim every view, id in @ids { id < @places.size and @places[id].view == view }

pub fn Atlas.new(first: View) -> Atlas {
  Atlas { places: [Place.new(first, 0)], ids: Map.of_pairs([(first, start)]) }
}

// Notes what was seen after a press, and adds the place if it's new.
pub fn Atlas.record(edit self, from: PlaceId, button: Button, sight: Sight) -> Outcome {
  require from < @places.size

  claim @places.size >= old @places.size
  claim every id in 0..old @places.size { @places[id].view == (old @places)[id].view }
  claim if result is :place(id) { id < @places.size and sight == :shows(@places[id].view) }

  // The press is added to its own move's history, and to no other.
  claim every id in 0..old @places.size {
    every other: Button {
      @places[id].move(other).history
        == (old @places)[id].move(other).history
          + if id == from and other == button { [result] } else { [] }
    }
  }

  outcome: Outcome = match sight {
    :shows(view) => :place(@identify(view, @places[from].depth + 1))
    :ended(ending) => :ended(ending)
    :restless => :restless
  }

  @places[from].moves[Int(button)].record(outcome)
  outcome
}

fn Atlas.identify(edit self, view: View, depth: Size) -> PlaceId {
  if @ids.get(view) is some(known) { return known }
  id = @places.size
  @places.push(Place.new(view, depth))
  @ids[view] = id
  id
}
