// Where the viewer came from. A trail has the places where select led on, the earliest first.
import ./atlas { Outcome, PlaceId }
import ./remote { Button }

// Whether a press was a back that led to another place that's on the trail.
pub fn is_return(trail: [PlaceId], from: PlaceId, button: Button, outcome: Outcome) -> Bool {
  button is :back and outcome is :place(to) and to != from and trail.has(to)
}

// Brings a trail up to date with a press.
pub fn advance(edit trail: List<PlaceId>, from: PlaceId, button: Button, outcome: Outcome) {
  claim follows(trail, old trail, from, button, outcome)

  :place(to) = outcome else return
  if to == from { return }
  if button is :select { trail.push(from) }
  if button is :back and trail.find_last(to) is some(latest) { trail.truncate(latest) }
}

// A select that leads to another place adds the one where it was pressed. A return removes its
// place's latest entry and all after it. No other press changes the trail.
pub spec fn follows(
  trail: [PlaceId],
  earlier: [PlaceId],
  from: PlaceId,
  button: Button,
  outcome: Outcome,
) -> Bool {
  :place(to) = outcome else return trail == earlier
  if button is :select and to != from { return trail == earlier + [from] }
  if button is not :back or to == from or not earlier.has(to) { return trail == earlier }
  trail.size < earlier.size
    and trail == earlier[..trail.size]
    and earlier[trail.size] == to
    and every later in trail.size + 1..earlier.size { earlier[later] != to }
}

// A trail's number in `Trails`. Equal trails have the same one.
pub type TrailId = Size

const empty: TrailId = 0

// A trail is an earlier one and one more place.
data Link { earlier: TrailId, place: PlaceId }

// Every trail that was seen. Select on a switch adds to a trail for as long as the prototype runs,
// so they share their beginnings.
pub type Trails { links: List<Link> = [], ids: Map<Link, TrailId> = Map() }

pub fn Trails.new() -> Trails { Trails {} }

pub fn Trails.identify(edit self, trail: [PlaceId]) -> TrailId {
  var id = empty
  for place in trail { id = @extended(Link { earlier: id, place }) }
  id
}

fn Trails.extended(edit self, link: Link) -> TrailId {
  if @ids.get(link) is some(known) { return known }
  @links.push(link)
  @ids[link] = @links.size
  @links.size
}

pub fn Trails.places(self, trail: TrailId) -> List<PlaceId> {
  var places = List<PlaceId>(), id = trail
  while id != empty {
    link = @links[id - 1]
    places.push(link.place)
    id = link.earlier
  }

  places.reversed()
}
