// Says which backs have to be pressed after which selects, before a place can be called a trap.
import ./atlas { Atlas, PlaceId }
import ./routes

// A press of back in `place`, while the select at `opener` is on the trail.
pub data Probe { opener: PlaceId, place: PlaceId }

// `is_direct` says that just arrows lead to the back from the select.
data Need { probe: Probe, is_direct: Bool }

// The selects that were on the trail when one back was pressed. A return to a later select says
// nothing about a back that just arrows lead to, so it doesn't count for `direct`.
data Openers { all: Set<PlaceId>, direct: Set<PlaceId> }

// Returns the probes that haven't been made. trap_search.stet says what suspects and cut off
// places are.
pub fn missing(
  map: Atlas,
  is_suspect: [Bool],
  is_cut_off: [Bool],
  counts_idle: Bool,
) -> List<Probe> {
  // A probe is only left out if that back was really pressed with that select on the trail.
  claim every need in needs(map, is_suspect, is_cut_off) {
    result.has(need.probe) or was_pressed(map, need.probe.place, need.probe.opener)
  }

  needed = needs(map, is_suspect, is_cut_off)
  var made = Map<PlaceId, Openers>(), probes = List<Probe>()
  for done, need in needed {
    invariant every id, openers in made { were_pressed(map, id, openers) }
    invariant every earlier in needed[..done] {
      probes.has(earlier.probe) or was_pressed(map, earlier.probe.place, earlier.probe.opener)
    }

    place = need.probe.place
    if not made.has(place) { made[place] = openers_at(map, place, counts_idle) }
    if not made[place].meets(need) { probes.push(need.probe) }
  }

  probes
}

spec fn were_pressed(map: Atlas, id: PlaceId, openers: Openers) -> Bool {
  (every opener in openers.all { was_pressed(map, id, opener) })
    and every opener in openers.direct { was_pressed(map, id, opener) }
}

spec fn was_pressed(map: Atlas, id: PlaceId, opener: PlaceId) -> Bool {
  id < map.places.size and any press in map.places[id].move(:back).history {
    map.trails.has(press.trail, opener) or press.closed.has(opener)
  }
}

fn Openers.meets(self, need: Need) -> Bool {
  if need.is_direct { @direct.has(need.probe.opener) } else { @all.has(need.probe.opener) }
}

fn openers_at(map: Atlas, id: PlaceId, counts_idle: Bool) -> Openers {
  claim were_pressed(map, id, result)

  var openers = Openers { all: Set(), direct: Set() }
  for press in map.places[id].move(:back).history {
    if press.outcome == :place(id) and not counts_idle { continue }
    trail = map.trails.places(press.trail)
    openers.all.extend(trail)
    openers.direct.extend(if press.is_return() { press.closed } else { trail })
  }

  openers
}

fn needs(map: Atlas, is_suspect: [Bool], is_cut_off: [Bool]) -> List<Need> {
  if not is_suspect.has(true) { return [] }
  legs = routes.all_legs(map)
  arrows = routes.arrow_graph(map, legs)
  onward = routes.graph_of(map, routes.onward_legs(map))
  returns = map.places.map(place => place.move(:back).history.any(press => press.is_return()))

  var needed = List<Need>()
  for select in legs {
    if select.button is not :select or is_cut_off[select.from] { continue }

    // This isn't the select's page in `Pages`, since a probe has to get there by arrows that work.
    // allow(slow-guard): there's only one start to check.
    in_reach = Set.of(arrows.reachable([select.to]))

    // allow(slow-guard): the same goes here.
    opened = if is_suspect[select.from] { onward.reachable([select.to]) } else { in_reach.keys() }
    for place in opened {
      // A back may lead the select's place home. And in the arrows' reach after the select, it may
      // return there, although it has only been seen to return to traps.
      is_direct = in_reach.has(place)
      may_free_opener = is_suspect[select.from] and not is_cut_off[place]
      if returns[place] and (may_free_opener or (is_direct and is_suspect[place])) {
        needed.push(Need { probe: Probe { opener: select.from, place }, is_direct })
      }
    }
  }

  needed
}
