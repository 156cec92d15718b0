// Drives the prototype. Every press goes through here, so every press is on the map.
import ./atlas { Atlas, Outcome, PlaceId }
import ./remote { Button, Ending, Prototype, Sight }
import ./routes { Doubts, Leg }
import ./trails
import ./view { View }

// The reasons that there can be no report.
pub type Failure =
  | broken(Text)
  | interrupted
  | ended_at_start(Ending)
  | restless_at_start
  | blank_at_start
  | start_changed(first: View, later: View)

pub type Session {
  pub readonly map: Atlas,
  pub readonly here: PlaceId? = atlas.start,  // This is none if only a restart can go on.
  pub readonly trail: List<PlaceId> = [],
  pub readonly presses: Size = 0,
  pub readonly replaying_presses: Size = 0,  // How many of those `replay` made.
  pub readonly starts: Size = 1,
  doubts: Doubts = Doubts.new(),
}
  // A place keeps its number, so a route that was replayed goes on naming the screens that it
  // showed.
  claim every method { @map.keeps_places(old @map) }
  claim every method { @map.never_select == old @map.never_select }

pub fn Session.begin(never_select: [Text] = []) -> Session {
  claim if succeeds {
    last Prototype.restart returned :saw(:shows(view)) and result.map.is_view_of(atlas.start, view)
  }

  claim if succeeds { result.here == atlas.start and result.map.places.size == 1 }
  claim if succeeds {
    result.trail.is_empty() and result.map.never_select == never_select
  }

  Session { map: Atlas.new(first_view(), never_select) }
}

fn first_view() -> View {
  sight = match Prototype.restart() {
    :saw(sight) => sight
    :broken(why) => fail Failure.broken(why)
    :timed_out | :canceled | :malformed => fail Failure.interrupted
  }

  match sight {
    :shows(view) => if view.is_blank() { fail Failure.blank_at_start } else { view }
    :ended(ending) => fail Failure.ended_at_start(ending)
    :restless => fail Failure.restless_at_start
  }
}

// If a fresh start doesn't always show the same place, no route means anything.
pub fn Session.restart(edit self) {
  claim if succeeds {
    last Prototype.restart returned :saw(:shows(view)) and @map.is_view_of(atlas.start, view)
  }

  claim @here == if succeeds { atlas.start } else { none }
  claim identical(@map, old @map) and @trail.is_empty()

  @here = none
  @trail.clear()
  @starts += 1
  later = first_view()
  first = @map.places[atlas.start].view
  if later != first { fail Failure.start_changed(first, later) }
  @here = atlas.start
}

pub fn Session.press(edit self, button: Button) -> Outcome {
  // Just this button is sent, and what follows is recorded for it in the place where it was
  // pressed.
  claim before Prototype.press(sent) { sent == button }
  claim Prototype.press.calls.size == 1 and Prototype.restart never called
  claim if succeeds {
    last Prototype.press returned :saw(sight) and @map.is_outcome_of(sight, result)
  }

  claim if succeeds {
    old @here is some(from)
      and @map.records(old @map, from, button, old @trail, result)
      and trails.follows(@trail, old @trail, from, button, result)
  }

  // Select is never sent while highlighted text contains a text that the user named.
  claim before Prototype.press(sent) {
    old @here is some(from)
      and from < old @map.places.size
      and every text in old @map.never_select {
        not (sent is :select and (old @map).places[from].view.has_lit(text))
      }
  }

  // The next press is recorded in the place that this one showed.
  claim if succeeds {
    @here == if result is :place(id) { id } else { none }
  }

  from = @here else panic("a press follows a start, or a press that led to a place")

  // Routes only have presses that were made before, and stop as soon as they go astray.
  if @map.places[from].move(button).is_skipped { panic("no route or try has a skipped select") }
  @presses += 1
  sight = match Prototype.press(button) {
    :saw(sight) => sight
    :broken(why) => fail Failure.broken(why)
    :timed_out | :canceled | :malformed => fail Failure.interrupted
  }

  outcome = @map.record(from, button, sight, @trail)
  trails.advance(edit @trail, from, button, outcome)
  @here = if outcome is :place(id) { id } else { none }
  outcome
}

pub fn Session.plan(self, is_goal: fn(PlaceId) -> Bool) -> List<Leg> {
  routes.from_start(@map, @doubts, is_goal) else panic("every place was reached from the start")
}

// Presses a route's buttons from here. Returns false as soon as one goes astray.
pub fn Session.walk(edit self, route: [Leg]) -> Bool {
  claim if succeeds { Prototype.press.calls.size == @presses - old @presses }

  for leg in route {
    if @press(leg.button) != :place(leg.to) { return false }
  }

  true
}

// The same, from a fresh start.
pub fn Session.retrace(edit self, route: [Leg]) -> Bool {
  claim if succeeds { Prototype.press.calls.size == @presses - old @presses }
  claim if succeeds and result {
    Prototype.press.calls.size == route.size and every step in 0..route.size {
      Prototype.press.calls[step].args.button == route[step].button
        and Prototype.press.calls[step].result is :saw(:shows(view))
        and @map.is_view_of(route[step].to, view)
    }
  }

  @restart()
  for done, leg in route {
    invariant Prototype.press.calls.size == done
    invariant every step in 0..done {
      Prototype.press.calls[step].args.button == route[step].button
        and Prototype.press.calls[step].result is :saw(:shows(view))
        and @map.is_view_of(route[step].to, view)
    }

    outcome = @press(leg.button)
    @doubts.learn(@map, leg.from, leg.button, outcome)
    if outcome != :place(leg.to) { return false }
  }

  true
}

// A route that has been pressed from a fresh start. Each one is a result of `replay`, or the
// beginning of one.
pub type Replayed { pub readonly legs: List<Leg> }

pub fn Replayed.buttons(self) -> List<Button> { @legs.map(leg => leg.button) }

pub fn Replayed.size(self) -> Size { @legs.size }

pub fn Replayed.beginning(self, size: Size) -> Replayed {
  claim result.legs.size == size and result.legs.is_prefix_of(@legs)

  Replayed { legs: @legs[..size] }
}

pub fn Replayed.destination(self) -> PlaceId {
  claim result == @place_after(@legs.size)

  routes.end_of(@legs, atlas.start)
}

// The place that the prototype showed after this many presses.
pub spec fn Replayed.place_after(self, presses: Int) -> PlaceId {
  if 0 < presses <= @legs.size { @legs[presses - 1].to } else { atlas.start }
}

pub fn Replayed.is_reliable(self, map: Atlas) -> Bool {
  not @legs.any(leg => routes.is_unreliable(map, leg))
}

pub fn Session.replay(edit self, route: [Leg]) -> Replayed? {
  // There's one fresh start, and then the route's buttons and no others.
  claim before Prototype.press(_) { Prototype.restart.calls.size == 1 }
  claim if succeeds and result is some(replayed) {
    Prototype.restart.calls.size == 1
      and Prototype.press.calls.map(call => call.args.button) == replayed.buttons()
  }

  claim if succeeds and result is some(replayed) { replayed.legs == route }

  // The start showed the first screen.
  claim if succeeds {
    last Prototype.restart returned :saw(:shows(view)) and @map.is_view_of(atlas.start, view)
  }

  // After each press, the prototype showed the place that the route says it does.
  claim if succeeds and result is some(replayed) {
    every step in 0..replayed.legs.size {
      Prototype.press.calls[step].result is :saw(:shows(view))
        and @map.is_view_of(replayed.legs[step].to, view)
    }
  }

  claim if succeeds {
    @replaying_presses == old @replaying_presses + Prototype.press.calls.size
  }

  claim if succeeds { @presses == old @presses + Prototype.press.calls.size }

  presses_before = @presses
  is_on_track = @retrace(route)
  @replaying_presses += @presses - presses_before
  if is_on_track { Replayed { legs: route } } else { none }
}
