// Proves that no walk over the map leads out of a dead end.
part of traps

// Where a viewer is, how they came there, and what they press next.
pub data Step { place: PlaceId, trail: List<PlaceId>, button: Button, press: Try }

// Whether a press on the map leads from one step to the next, and removes the same entries from
// this viewer's trail as it did when it was made.
spec fn leads_to(map: Atlas, step: Step, next: Step) -> Bool {
  step.place < map.places.size
    and map.places[step.place].move(step.button).history.has(step.press)
    and step.press.outcome == :place(next.place)
    and trails.closes(step.press.closed, step.trail, step.place, step.button, step.press.outcome)
    and trails.follows(next.trail, step.trail, step.place, step.button, step.press.outcome)
}

spec fn is_walk(map: Atlas, walk: [Step]) -> Bool {
  every at in 1..walk.size { leads_to(map, walk[at - 1], walk[at]) }
}

// However a viewer wanders from a dead end, they never come home, or to a button that wasn't tried
// but allowed. From a trap, they don't come to a skipped one either.
pub proof fn no_way_out(map: Atlas, is_home: [Bool], kind: Kind, walk: [Step], at: Size) {
  require is_home.size == map.places.size, is_walk(map, walk), at < walk.size
  require walk[0].place < is_home.size, find(map, is_home).kinds[walk[0].place] == kind

  claim is_home.get(walk[at].place) == false
  claim every button: Button {
    map.places[walk[at].place].move(button).tries > 0
      or map.places[walk[at].place].move(button).is_skipped
  }

  claim if kind is :trap { not map.places[walk[at].place].move(:select).is_skipped }

  is_way_out = ways_out(map, is_home, kind)
  stays_held(map, is_way_out, search(map, is_way_out).is_trapped, stuck(map, is_way_out), walk, at)
}

// Whether a viewer is in a trapped place, or has been stuck ever since a select in one that's on
// the trail.
spec fn is_held(step: Step, is_trapped: [Bool], is_stuck: [Bool]) -> Bool {
  is_trapped.get(step.place) == true
    or any entry in 0..step.trail.size { is_held_by(step, entry, is_trapped, is_stuck) }
}

spec fn is_held_by(step: Step, entry: Int, is_trapped: [Bool], is_stuck: [Bool]) -> Bool {
  0 <= entry < step.trail.size
    and is_trapped.get(step.trail[entry]) == true
    and is_stuck.get(step.place) == true
    and every later in entry..step.trail.size { is_stuck.get(step.trail[later]) == true }
}

proof fn stays_held(
  map: Atlas,
  is_way_out: [Bool],
  is_trapped: [Bool],
  is_stuck: [Bool],
  walk: [Step],
  at: Size,
) {
  require are_stuck(map, is_way_out, is_stuck), holds_returns(map, is_trapped)
  require is_within(is_trapped, is_stuck), is_walk(map, walk), at < walk.size
  require is_trapped.get(walk[0].place) == true

  claim is_held(walk[at], is_trapped, is_stuck)

  if at > 0 {
    stays_held(map, is_way_out, is_trapped, is_stuck, walk, at - 1)
    holds_next(map, is_way_out, is_trapped, is_stuck, walk[at - 1], walk[at])
  }
}

proof fn holds_next(
  map: Atlas,
  is_way_out: [Bool],
  is_trapped: [Bool],
  is_stuck: [Bool],
  step: Step,
  next: Step,
) {
  require are_stuck(map, is_way_out, is_stuck), holds_returns(map, is_trapped)
  require is_within(is_trapped, is_stuck),
    leads_to(map, step, next),
    is_held(step, is_trapped, is_stuck)

  claim is_held(next, is_trapped, is_stuck)
}
