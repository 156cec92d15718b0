import graph
import ./fake_menu { FakeMenu, State, Wire, distances, grid, state, step, wired, without_selects }
import ./fake_pages {
  BackEffect, Drafts, Exit, FakePages, Page, PageNumber, Question, Spot, TileNumber, drafted,
  only_onward, pressed, spot_in,
}
import ./findings { ButtonAt, Crash }
import ./remote { Button, Prototype }
import ./sketch { Room, room_view, titles_of }
import ./surveying { buttons_to, id_of, is_in_trap, surveyed, surveyed_pages }
import ./traps { Kind }

with Prototype = FakeMenu {}

test "a consistent menu gets its true traps and its shortest routes" (wires: List<Wire>) {
  states = wired(wires, index => index)
  survey = surveyed(states)
  expect survey.findings.is_complete() and survey.findings.unreliable.is_empty()
  expect survey.findings.titles.size == distances(states, 0).size
  for room, distance in distances(states, 0) {
    expect is_in_trap(survey, room) == not distances(states, room).has(0)
    expect buttons_to(survey, room)?.size == distance
  }
}

test "a small budget never makes a trap, or passes for a full survey" (
  wires: List<Wire>,
  budget: u8,
) {
  states = wired(wires, index => index)
  survey = surveyed(states, Plan { budget: budget / 4 })
  for room in 0..states.size {
    expect not (is_in_trap(survey, room) and distances(states, room).has(0))
  }

  expect survey.exploring_presses <= budget / 4
  expect not survey.findings.is_complete() or survey.map.places.size == distances(states, 0).size
}

test "where states look alike, each route was still replayed, and leads where it says" (
  wires: List<Wire>,
) {
  states = wired(wires, index => index % 3)
  Prototype.states = states
  survey = run(Plan {})
  for goal in survey.findings.goals() {
    route = survey.route_to(goal) else continue
    expect Prototype.runs[2..].any(run => run.first_items(route.size()) == route.buttons())

    var at = 0
    for button in route.buttons() { at = step(states, at, button) else panic("it crashed") }
    expect goal.any(id => survey.map.places[id].view == room_view(states[at].room))
  }
}

test "a shortcut that depends on where the viewer has been isn't published" {
  // Room 0 remembers which of rooms 1, 2 and 3 it was entered from, and down goes back there.
  survey = surveyed([
    state(0, [(:down, 1)]),
    state(1, [(:up, 0), (:right, 2)]),
    state(2, [(:up, 4), (:left, 1), (:right, 3)]),
    state(3, [(:up, 5), (:left, 2)]),
    state(0, [(:down, 2)]),
    state(0, [(:down, 3)]),
  ])

  expect buttons_to(survey, 3) == [:down, :right, :right]
  expect survey.findings.unreliable == [ButtonAt { place: atlas.start, button: :down }]
  expect survey.findings.is_complete() and survey.findings.traps.is_empty()
}

test "one lost press, whenever it comes, loses no title and makes no trap" {
  Prototype.lost_presses.add(each(0..60))
  Prototype.states = grid(2, 2)
  survey = run(Plan {})
  expect survey.findings.traps.is_empty() and survey.findings.unreliable.size <= 1
  for room in 0..4 { expect buttons_to(survey, room) is not none }
}

test "a place that can't be replayed gets no route" {
  // Room 1 is only shown at the second press of up.
  survey = surveyed([state(0, [(:up, 1)]), state(0, [(:up, 2)]), state(1, [(:up, none)])])
  expect buttons_to(survey, 1) is none and not survey.findings.is_complete()
}

test "places that lead to each other are one trap, and a crash is found" {
  survey = surveyed([
    state(0, [(:select, 1), (:down, 3)]),
    state(1, [(:right, 2)]),
    state(2, [(:left, 1)]),
    state(3, [(:select, none)]),
  ])

  expect survey.findings.traps.map(
    trap => (trap.places.size, trap.entrances.map(leg => leg.button))
  ) == [(1, [:down]), (2, [:select])]
  expect survey.findings.crashes
    == [Crash { at: ButtonAt { place: id_of(survey, 3), button: :select }, ending: :killed(11) }]
}

test "a splash screen makes the whole menu a trap, unless the user says what home is" {
  states = [state(0, [(:select, 1)]), state(1, [(:down, 2)]), state(2, [(:up, 1)])]
  expect is_in_trap(surveyed(states), 2)
  expect surveyed(states, Plan { home_text: "Room 1" }).findings.traps.is_empty()
}

test "one replay confirms all the titles along a list" {
  expect surveyed(grid(30, 1)).replaying_presses == 29
}

test "a round that follows a surprising replay gets no new budget" {
  // The menu changes just as the replays begin, and shows a room that exploring never saw.
  states = [state(0, [(:down, 1)]), state(1, [(:up, 0)]), state(2, [])]
  budget = surveyed(states).exploring_presses
  Prototype.states = states
  Prototype.rewiring = (budget, [state(0, [(:down, 2)]), states[1], states[2]])

  survey = run(Plan { budget: budget + 3 })
  expect survey.map.places.size == 3 and not survey.findings.is_complete()
  expect survey.exploring_presses == budget + 3
  expect Prototype.press_count == budget + 3 + survey.replaying_presses
}

// Returns the fewest of the map's presses that lead from the start to each place.
fn seen_distances(map: Atlas) -> Map<Int, Int> {
  seen = List.filled_by(map.places.size, id => {
    var next = Map<Button, Int?>()
    for button in Button.all {
      if map.places[id].move(button).outcomes is [:place(to)] { next[button] = to }
    }

    State { room: id, next }
  })

  distances(seen, atlas.start)
}

type SmallId = Int where 0 <= it < 5

test "whatever the budget, no shorter route to any of several places was seen" (
  wires: List<Wire>,
  budget: u8,
  ids: List<SmallId>,
) {
  survey = surveyed(wired(wires, index => index), Plan { budget: budget / 4 })
  goal: List<PlaceId> = ids.filter(id => id < survey.map.places.size).map(id => PlaceId(id))
  fewest = seen_distances(survey.map)
  expect survey.route_to(goal)?.size() == goal.map(id => fewest[id]).min().map(size => Size(size))
}

// Returns the pages of each listed group's places.
fn pages_listed(survey: Survey, kind: Kind) -> List<List<Int>> {
  groups = match kind {
    :trap => survey.findings.traps
    :skip_trap => survey.findings.skip_traps
  }

  groups.map(group => group.places.map(id => spot_in(survey.map.places[id].view).page))
}

// Home opens two PINs and a Help of four tiles, and each PIN opens Help too.
fn two_pins(back_in_help: BackEffect) -> List<Page> {
  pin = Page { tiles: [3], back: :is_dead }
  [
    Page { tiles: [3, 1, 2] },
    pin,
    pin,
    Page { tiles: [none, none, none, none], back: back_in_help },
  ]
}

test "traps that share a page are listed apart, each with just its own entrance" {
  survey = surveyed_pages(two_pins(:closes))
  expect survey.findings.is_complete() and pages_listed(survey, :trap) == [[1], [2]]
  for trap in survey.findings.traps {
    expect trap.entrances.map(leg => leg.button) == [:select]
    expect survey.map.places[trap.places[0]].moves.all(move => move.tries >= 6)
  }
}

test "whatever the budget, a report is only complete once the traps are settled" {
  budget = each(0..220)
  survey = surveyed_pages(two_pins(:closes), Plan { budget })
  expect survey.exploring_presses <= budget
  expect not survey.findings.is_complete() or pages_listed(survey, :trap) == [[1], [2]]
  expect surveyed_pages(two_pins(:skips_traps), Plan { budget }).findings.traps.is_empty()
}

test "one lost press, whenever it comes, makes no trap of a page whose way home is a return" {
  pages = [
    Page { tiles: [2, 1] },
    Page { tiles: [2], back: :is_dead },
    Page { tiles: [none], back: :skips_traps },
  ]
  expect surveyed_pages(pages, lost_press: each(0..80)).findings.traps.is_empty()
}

test "a back that seems to do nothing after a select is pressed again before that makes a trap" {
  // Back from the second copy of page 1 shows the first, from which it leads home.
  pages = [
    Page { tiles: [1] },
    Page { tiles: [2], back: :skips_traps },
    Page { tiles: [none, 1], back: :is_dead },
  ]
  expect surveyed_pages(pages).findings.traps.is_empty()
}

test "a back that can't be reached after its select is given up, and its place is no trap" {
  // Back in page 4 only leads to the start of page 3 if that opened it, and never after page 2.
  survey = surveyed_pages([
    Page { tiles: [none, none, 1] },
    Page { tiles: [2, 3], back: :is_dead },
    Page { tiles: [4], back: :is_dead },
    Page { tiles: [none, 4], back: :goes_home },
    Page { tiles: [none], back: :forgets },
  ])

  expect survey.findings.traps.is_empty() and survey.findings.untried > 0
  expect survey.findings.unreliable.size == 1 and survey.exploring_presses < 1000
}

// Returns every stack of up to six pages that some presses lead to.
fn stacks_after(pages: [Page], open: List<Spot>) -> Set<List<Spot>> {
  graph.reachable([open], before => {
    Button.all.map(button => pressed(pages, before, button)).filter(after => after.size <= 6)
  })
}

// Returns the spots where a viewer may have a way home, and those where one may have none. A spot
// is in both if it depends on how the viewer came there.
fn free_and_stranded(pages: [Page]) -> (Set<Spot>, Set<Spot>) {
  first = Spot { page: 0, tile: 0 }
  var free = Set<Spot>(), stranded = Set<Spot>()
  for open in stacks_after(pages, [first]) {
    spot = open[open.size - 1]
    if stacks_after(pages, open).has([first]) { free.add(spot) } else { stranded.add(spot) }
  }

  (free, stranded)
}

test "a trap is a place that has no way home, however the viewer came there" (
  drafts: Drafts,
  budget: u8,
) {
  pages = only_onward(drafted(drafts))
  survey = surveyed_pages(pages, Plan { budget: each(Size(budget), 5000) })
  (free, stranded) = free_and_stranded(pages)

  // A back that forgets is no return, so like any other button, it's taken to do the same for all.
  has_only_returns = pages.all(page => page.back is not :forgets)
  is_complete = survey.findings.is_complete()
  expect is_complete or survey.plan.budget < 5000 or not has_only_returns
  for id, place in survey.map.places {
    spot = spot_in(place.view)
    is_listed = survey.findings.traps.any(trap => trap.places.has(id))
    expect stranded.has(spot) or not is_listed

    // Until the report is complete, there may be a better way in that exploring hasn't taken.
    if is_complete and has_only_returns { expect is_listed == not free.has(spot) }
  }
}

test "with selects skipped, all that's allowed is explored, and no trap leads to a skip" (
  wires: List<Wire>,
  named: List<Room>,
) {
  Prototype.states = wired(wires, index => index)
  survey = run(Plan { never_select: titles_of(named) })
  expect survey.findings.is_complete()

  allowed = without_selects(wires, named)
  expect survey.findings.titles.size == distances(allowed, 0).size
  for room, distance in distances(allowed, 0) {
    expect Prototype.selected_rooms.has(room) == not named.has(room)
    expect buttons_to(survey, room)?.size == distance

    onward = distances(allowed, room)
    expect is_in_trap(survey, room) == not (onward.has(0) or named.any(skip => onward.has(skip)))
  }
}

test "a named tile is never selected, even if routes go astray or the menu changes" (
  wires: List<Wire>,
  later_wires: List<Wire>,
  changes_at: u8,
  lost: List<u8>,
  named: Room,
) {
  rooms = each(3, 5)
  Prototype.lost_presses = Set.of(lost.map(press => Int(press)))
  Prototype.rewiring = (changes_at, wired(later_wires, index => index % rooms))
  Prototype.states = wired(wires, index => index % rooms)
  _ = run(Plan { never_select: titles_of([named]) })
  expect not Prototype.selected_rooms.has(named)
}

test "a lost press, whenever it comes, doesn't bring a route's select onto a named tile" {
  Prototype.lost_presses.add(each(0..70))
  Prototype.states = [
    state(0, [(:right, 1)]),
    state(1, [(:left, 0), (:select, 2)]),
    state(2, [(:back, 1)]),
  ]

  survey = run(Plan { never_select: ["Room 0"] })
  expect buttons_to(survey, 2) == [:right, :select] and not Prototype.selected_rooms.has(0)
}

test "a named tile is never selected on the way to a back that settles a trap" (
  drafts: Drafts,
  page: PageNumber,
  tile: TileNumber,
  lost_press: u8,
) {
  named = Spot { page, tile }
  with Prototype = FakePages.new(drafted(drafts), lost_press) {
    _ = run(Plan { never_select: ["Tile {named.page}.{named.tile}"] })
    expect not Prototype.selected.has(named)
  }
}

test "a trap stays one beside a skip, and is listed apart if a page that it opens has one" {
  beside = surveyed_pages(two_pins(:closes), Plan { never_select: ["Tile 0.2"] })
  expect beside.findings.is_complete() and pages_listed(beside, :trap) == [[1]]

  behind = surveyed_pages(two_pins(:closes), Plan { never_select: ["Tile 3.2"] })
  expect behind.findings.is_complete() and pages_listed(behind, :trap).is_empty()
  expect pages_listed(behind, :skip_trap) == [[1], [2]]
    and pages_listed(beside, :skip_trap).is_empty()
}

test "whatever the budget, a report is only complete once the places behind a skip are settled" {
  plan = Plan { budget: each(0..220), never_select: ["Tile 3.2"] }
  survey = surveyed_pages(two_pins(:closes), plan)
  expect not survey.findings.is_complete() or pages_listed(survey, :skip_trap) == [[1], [2]]
  expect surveyed_pages(two_pins(:skips_traps), plan).findings.skip_traps.is_empty()
}

test "the places listed for a skip or as traps are the traps of a menu where that tile is dead" (
  drafts: Drafts,
  page: PageNumber,
  tile: TileNumber,
) {
  // A back that forgets can leave a trap unsettled.
  var pages = only_onward(drafted(drafts)).map(drawn => Page {
    ..drawn,
    back: if drawn.back is :forgets { :is_dead } else { drawn.back },
  })

  named = Spot { page, tile: tile % pages[page].tiles.size }
  survey = surveyed_pages(pages, Plan { never_select: ["Tile {named.page}.{named.tile}"] })
  expect survey.findings.is_complete()

  pages[page].tiles[named.tile] = none
  (free, _) = free_and_stranded(pages)

  listed = survey.findings.traps + survey.findings.skip_traps
  for id, place in survey.map.places {
    is_free = free.has(spot_in(place.view))
    expect listed.count(trap => trap.places.has(id)) == if is_free { 0 } else { 1 }
    expect is_free or place.moves.all(move => move.tries >= 6 or move.is_skipped)
  }
}
