// Where the viewer came from. A trail has the places where select led on, the earliest first.
import ./atlas { Outcome, PlaceId }
import ./remote { Button }

// Returns the entries that a press removes from the trail. There are some just if it's a return,
// which is a back that leads to another place that's on the trail.
pub fn closed_by(trail: [PlaceId], from: PlaceId, button: Button, outcome: Outcome) -> [PlaceId] {
  claim closes(result, trail, from, button, outcome)

  if button is :back and outcome is :place(to) and to != from and trail.find_last(to) is some(at) {
    return trail[at..]
  }

  []
}

// A return removes its place's latest entry and all after it. No other press removes any.
pub spec fn closes(
  closed: [PlaceId],
  trail: [PlaceId],
  from: PlaceId,
  button: Button,
  outcome: Outcome,
) -> Bool {
  :place(to) = outcome else return closed.is_empty()
  if button is not :back or to == from or not trail.has(to) { return closed.is_empty() }
  0 < closed.size <= trail.size
    and closed == trail[trail.size - closed.size..]
    and closed[0] == to
    and every later in 1..closed.size { closed[later] != to }
}

// Brings a trail up to date with a press.
pub fn advance(edit trail: List<PlaceId>, from: PlaceId, button: Button, outcome: Outcome) {
  claim follows(trail, old trail, from, button, outcome)

  trail.truncate(trail.size - closed_by(trail, from, button, outcome).size)
  if button is :select and outcome is :place(to) and to != from { trail.push(from) }
}

// A select that leads to another place adds the one where it was pressed. Only that and a return
// change the trail.
pub spec fn follows(
  trail: [PlaceId],
  earlier: [PlaceId],
  from: PlaceId,
  button: Button,
  outcome: Outcome,
) -> Bool {
  if button is :select and outcome is :place(to) and to != from { return trail == earlier + [from] }
  trail.is_prefix_of(earlier) and closes(earlier[trail.size..], earlier, from, button, outcome)
}

// A trail's number in `Trails`. Equal trails have the same one.
pub type TrailId = Size

const empty: TrailId = 0

// A trail is an earlier one and one more place.
data Link { earlier: TrailId, place: PlaceId }

// Every trail that was seen. Select on a switch adds to a trail for as long as the prototype runs,
// so they share their beginnings.
pub type Trails {
  links: List<Link> = [],
  ids: Map<Link, TrailId> = Map(),
  lists: ProofOnly<List<List<PlaceId>>> = proof_only([[]]),
}
  claim @lists.size == @links.size + 1 and @lists[empty].is_empty()
  claim every link, id in @ids { 0 < id <= @links.size and @links[id - 1] == link }
  claim every at, link in @links {
    link.earlier <= at
      and @lists[at + 1] == @lists[link.earlier] + [link.place]
      and @ids.get(link) == at + 1
  }

  // No trail has two numbers.
  claim every a in 0..@lists.size {
    every b in 0..a { @lists[a] != @lists[b] }
  }

pub fn Trails.new() -> Trails { Trails {} }

pub spec fn Trails.is_number_of(self, id: TrailId, trail: [PlaceId]) -> Bool {
  id < @lists.size and @lists[id] == trail
}

pub spec fn Trails.has(self, id: TrailId, place: PlaceId) -> Bool {
  id < @lists.size and @lists[id].has(place)
}

// Whether each of some earlier trails still has its number.
pub spec fn Trails.keeps(self, earlier: Trails) -> Bool { earlier.lists.is_prefix_of(@lists) }

pub fn Trails.identify(edit self, trail: [PlaceId]) -> TrailId {
  claim @is_number_of(result, trail) and @keeps(old self)

  var id = empty
  for place in trail { id = @extended(Link { earlier: id, place }) }

  id
}

fn Trails.extended(edit self, link: Link) -> TrailId {
  proved require link.earlier <= @links.size

  claim @is_number_of(result, (old @lists)[link.earlier] + [link.place]) and @keeps(old self)

  if @ids.get(link) is some(known) { return known }
  @links.push(link)
  @ids[link] = @links.size
  @lists = proof_only(@lists + [@lists[link.earlier] + [link.place]])
  @links.size
}

pub fn Trails.places(self, trail: TrailId) -> List<PlaceId> {
  claim @is_number_of(trail, result)

  var places = List<PlaceId>(), id = trail
  while id != empty {
    invariant if id < @lists.size { @lists[id] + places.reversed() == @lists[trail] }

    link = @links[id - 1]
    places.push(link.place)
    id = link.earlier
  }

  places.reversed()
}
