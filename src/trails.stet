// Where the viewer came from. A trail has the places where select led on, the earliest first.
import ./atlas { Outcome, PlaceId }
import ./remote { Button }

// Returns the entries that a press removes from the trail. There are some just if it's a return,
// which is a back that leads to another place that's on the trail.
pub fn closed_by(trail: [PlaceId], from: PlaceId, button: Button, outcome: Outcome) -> [PlaceId] {
  claim closes(result, trail, from, button, outcome)

  if button is :back and outcome is :place(to) and to != from and trail.find_last(to) is some(at) {
    return trail[at..]
  }

  []
}

// A return removes its place's latest entry and all after it. No other press removes any.
pub spec fn closes(
  closed: [PlaceId],
  trail: [PlaceId],
  from: PlaceId,
  button: Button,
  outcome: Outcome,
) -> Bool {
  :place(to) = outcome else return closed.is_empty()
  if button is not :back or to == from or not trail.has(to) { return closed.is_empty() }
  0 < closed.size <= trail.size
    and closed == trail[trail.size - closed.size..]
    and closed[0] == to
    and every later in 1..closed.size { closed[later] != to }
}

// Brings a trail up to date with a press.
pub fn advance(edit trail: List<PlaceId>, from: PlaceId, button: Button, outcome: Outcome) {
  claim follows(trail, old trail, from, button, outcome)

  trail.truncate(trail.size - closed_by(trail, from, button, outcome).size)
  if button is :select and outcome is :place(to) and to != from { trail.push(from) }
}

// A select that leads to another place adds the one where it was pressed. Only that and a return
// change the trail.
pub spec fn follows(
  trail: [PlaceId],
  earlier: [PlaceId],
  from: PlaceId,
  button: Button,
  outcome: Outcome,
) -> Bool {
  if button is :select and outcome is :place(to) and to != from { return trail == earlier + [from] }
  trail.is_prefix_of(earlier) and closes(earlier[trail.size..], earlier, from, button, outcome)
}

// A trail's number in `Trails`. Equal trails have the same one.
pub type TrailId = Size

const empty: TrailId = 0

// A trail is an earlier one and one more place.
data Link { earlier: TrailId, place: PlaceId }

// Every trail that was seen. Select on a switch adds to a trail for as long as the prototype runs,
// so they share their beginnings.
pub type Trails { links: List<Link> = [], ids: Map<Link, TrailId> = Map() }

pub fn Trails.new() -> Trails { Trails {} }

pub fn Trails.identify(edit self, trail: [PlaceId]) -> TrailId {
  var id = empty
  for place in trail { id = @extended(Link { earlier: id, place }) }
  id
}

fn Trails.extended(edit self, link: Link) -> TrailId {
  if @ids.get(link) is some(known) { return known }
  @links.push(link)
  @ids[link] = @links.size
  @links.size
}

pub fn Trails.places(self, trail: TrailId) -> List<PlaceId> {
  var places = List<PlaceId>(), id = trail
  while id != empty {
    link = @links[id - 1]
    places.push(link.place)
    id = link.earlier
  }

  places.reversed()
}
