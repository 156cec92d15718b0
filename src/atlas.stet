// The map of a menu: the places that were seen, and what each button did in each of them.
import ./remote { Button, Ending, Sight }
import ./trails { TrailId, Trails }
import ./view { View }

// A place's position in `Atlas.places`.
pub type PlaceId = Size

// The place that a fresh start shows.
pub const start: PlaceId = 0

pub type Outcome = place(PlaceId) | ended(Ending) | restless

// What one press gave, the trail that it was made with, and the entries that it removed from that.
pub data Try { outcome: Outcome, trail: TrailId, closed: List<PlaceId> }

pub fn Try.is_return(self) -> Bool { not @closed.is_empty() }

// All that's known about one button in one place.
pub type Move {
  pub readonly is_skipped: Bool = false,  // The user has said never to press it.
  pub readonly tries: Size = 0,
  pub readonly outcomes: List<Outcome> = [],
  pub readonly history: List<Try> = [],
}
  // `outcomes` has what the presses in `history` gave, each once.
  claim @tries == @history.size
  claim every press in @history { @outcomes.has(press.outcome) }
  claim every outcome in @outcomes {
    any press in @history { press.outcome == outcome }
  }

  claim every i in 0..@outcomes.size {
    every j in 0..i { @outcomes[i] != @outcomes[j] }
  }

  claim if @is_skipped { @tries == 0 }

fn Move.record(edit self, press: Try) {
  proved require not @is_skipped

  claim @history == old @history + [press]

  @tries += 1
  if not @outcomes.has(press.outcome) { @outcomes.push(press.outcome) }
  @history.push(press)
}

pub fn Move.has_several_results(self) -> Bool { @outcomes.size > 1 }

pub fn Move.is_unreliable(self) -> Bool {
  claim result == any first in @history {
    any second in @history {
      first.outcome != second.outcome
        and not (first.is_return() and second.is_return() and first.trail != second.trail)
    }
  }

  if not @has_several_results() { return false }
  var by_trail = Map<TrailId, Outcome>()
  for done, press in @history {
    invariant every earlier in @history[..done] {
      earlier.is_return() and by_trail.get(earlier.trail) == earlier.outcome
    }

    invariant every trail, outcome in by_trail {
      any earlier in @history { earlier.trail == trail and earlier.outcome == outcome }
    }

    if not press.is_return() { return true }
    if by_trail.get_or_insert(press.trail, press.outcome) != press.outcome { return true }
  }

  false
}

pub type Place {
  pub readonly view: View,
  pub readonly depth: Size,  // How far from the start it was when it was found.
  pub readonly moves: List<Move>,
} where moves.size == Button.all.size

fn Place.new(view: View, depth: Size, never_select: [Text]) -> Place {
  skips_select = never_select.any(text => view.has_lit(text))
  moves = Button.all.map(button => Move { is_skipped: button is :select and skips_select })
  Place { view, depth, moves }
}

pub fn Place.move(self, button: Button) -> read Move { @moves[Int(button)] }

pub type Atlas {
  pub readonly places: List<Place>,
  // Select is skipped where highlighted text contains one of these.
  pub readonly never_select: List<Text>,
  pub readonly trails: Trails = Trails.new(),
  ids: Map<View, PlaceId>,
} where places.size > 0
  claim every view, id in @ids { id < @places.size and @places[id].view == view }

  // No screen is two places.
  claim every id, place in @places { @ids.get(place.view) == id }

  // Just select is skipped, and just where highlighted text contains one of the texts.
  claim every place in @places {
    every button: Button {
      place.move(button).is_skipped == (button is :select and is_named(place.view, @never_select))
    }
  }

  claim every method { @never_select == old @never_select }

spec fn is_named(view: View, texts: [Text]) -> Bool {
  any text in texts { view.has_lit(text) }
}

pub fn Atlas.new(first: View, never_select: [Text] = []) -> Atlas {
  claim result.never_select == never_select
  claim result.places.size == 1 and result.places[start].view == first
  claim every button: Button { result.places[start].move(button).tries == 0 }

  Atlas {
    places: [Place.new(first, 0, never_select)],
    never_select,
    ids: Map.of_pairs([(first, start)]),
  }
}

pub spec fn Atlas.is_view_of(self, id: PlaceId, view: View) -> Bool {
  id < @places.size and @places[id].view == view
}

// Whether this is how the map writes down a sight. A screen is always the place that has its view.
pub spec fn Atlas.is_outcome_of(self, sight: Sight, outcome: Outcome) -> Bool {
  match sight {
    :shows(view) => outcome is :place(id) and @is_view_of(id, view)
    :ended(ending) => outcome == :ended(ending)
    :restless => outcome is :restless
  }
}

// Whether each place of an earlier map still has its number.
pub spec fn Atlas.keeps_places(self, earlier: Atlas) -> Bool {
  @places.size >= earlier.places.size
    and every id, place in earlier.places { @places[id].view == place.view }
}

// Whether this is an earlier map with one more press, in its own move's history and in no other.
pub spec fn Atlas.adds_press(
  self,
  earlier: Atlas,
  from: PlaceId,
  button: Button,
  press: Try,
) -> Bool {
  @keeps_places(earlier)
    and (every id, place in earlier.places {
      every other: Button {
        @places[id].move(other).history
          == place.move(other).history + if id == from and other == button { [press] } else { [] }
      }
    })
    // The only place that can be new is the one that the press led to, and nothing is tried there.
    and every id in earlier.places.size..@places.size {
      press.outcome == :place(id) and every other: Button { @places[id].move(other).tries == 0 }
    }
}

// Whether this is an earlier map with just this press added, as it was made.
pub spec fn Atlas.records(
  self,
  earlier: Atlas,
  from: PlaceId,
  button: Button,
  trail: [PlaceId],
  outcome: Outcome,
) -> Bool {
  from < @places.size
    and @places[from].move(button).history.last() is some(press)
    and @adds_press(earlier, from, button, press)
    and press.outcome == outcome
    and @trails.is_number_of(press.trail, trail)
    and @trails.keeps(earlier.trails)
    and trails.closes(press.closed, trail, from, button, outcome)
}

// Notes what was seen after a press, and adds the place if it's new.
pub fn Atlas.record(
  edit self,
  from: PlaceId,
  button: Button,
  sight: Sight,
  trail: [PlaceId] = [],
) -> Outcome {
  require from < @places.size
  proved require not @places[from].move(button).is_skipped

  claim @is_outcome_of(sight, result)
  claim @records(old self, from, button, trail, result)

  outcome: Outcome = match sight {
    :shows(view) => :place(@identify(view, @places[from].depth + 1))
    :ended(ending) => :ended(ending)
    :restless => :restless
  }

  closed = trails.closed_by(trail, from, button, outcome)
  press = Try { outcome, trail: @trails.identify(trail), closed }
  @places[from].moves[Int(button)].record(press)
  outcome
}

fn Atlas.identify(edit self, view: View, depth: Size) -> PlaceId {
  if @ids.get(view) is some(known) { return known }
  id = @places.size
  @places.push(Place.new(view, depth, @never_select))
  @ids[view] = id
  id
}
