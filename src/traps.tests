import graph
import ./fake_menu { Wire, distances, state, wired, without_selects }
import ./fake_pages {
  BackEffect, Drafts, Page, PageNumber, Spot, TileNumber, drafted, only_onward, pressed, spot_in,
}
import ./findings { ButtonAt, Crash }
import ./report
import ./sketch { BackPress, Press, Room, room_in, room_view, sketch, titles_of }
import ./survey { Plan, Survey }
import ./surveying { id_of, is_in_trap, surveyed, surveyed_pages }

// Presses that try every button in these rooms, apart from `right` where it leads on to `last`.
fn dead_buttons(rooms: [Room], last: Room) -> List<Press> {
  var presses = List<Press>()
  for room in rooms {
    for button in Button.all {
      if button is :right and room < last { continue }
      presses.push(Press { from: room, button, to: :room(room) })
    }
  }

  presses
}

fn traps_among_three(presses: [Press]) -> List<Bool> {
  find(sketch(2, presses), [true, false, false]).are(:trap)
}

test "a dead end is a trap, and so is a place that only leads to it" {
  expect traps_among_three(dead_buttons([1, 2], 2)) == [false, true, true]
}

test "one untried button, even in a later place, is enough to withhold the name" {
  var presses = dead_buttons([1, 2], 2)
  presses.remove(each(0..11))
  expect not traps_among_three(presses)[1]
}

test "a way home that worked only once is a way home" {
  escape = Press { from: 2, button: :back, to: :room(0) }
  expect traps_among_three(dead_buttons([1, 2], 2) + [escape]) == [false, false, false]
}

test "quitting is no way home, but a restless screen may be" {
  quit = Press { from: 2, button: :back, to: :quits }
  expect traps_among_three(dead_buttons([1, 2], 2) + [quit]) == [false, true, true]
  expect traps_among_three(dead_buttons([1, 2], 2) + [Press { ..quit, to: :restless }])
    == [false, false, false]
}

test "only the start and the screens that show the text are home" {
  places = sketch(2, []).places
  expect homes(places, none) == [true, false, false]
  expect homes(places, "Room 2") == [true, false, true]
  expect homes(places, "room 2") == [true, false, false]
}

// Home is room 0. Its select opens Help, and its right leads to PIN, whose select opens Help too.
// Down in Help leads to More, and up leads back.
const home = 0
const pin = 1
const help = 2
const more = 3

fn shared_help(backs: [BackPress]) -> Atlas {
  var map = Atlas.new(room_view(home))
  wires = Map.of_pairs([
    ((home, Button.right), pin),
    ((home, Button.select), help),
    ((pin, Button.select), help),
    ((help, Button.down), more),
    ((more, Button.up), help),
  ])

  for room in home..=more {
    for button in Button.all {
      if button is :back and room >= help { continue }
      _ = map.record(room, button, :shows(room_view(wires.get((room, button)) else room)))
    }
  }

  for back in backs { back.record(edit map, room_view(back.to)) }
  map
}

// Returns the traps, and the select and the back of each probe that's missing.
fn judged(backs: [BackPress]) -> (List<Int>, List<(Int, Int)>) {
  map = shared_help(backs)
  found = find(map, homes(map.places, none))
  is_trap = found.are(:trap)
  (
    List.filled_by(is_trap.size, id => id).filter(id => is_trap[id]),
    found.unsettled.map(probe => (Int(probe.opener), Int(probe.place))),
  )
}

fn returns_to(opener: Room) -> List<BackPress> {
  [help, more].map(from => BackPress { trail: [opener], from, to: opener })
}

test "a place whose only exit returns to it is a trap, but the page that it opens isn't" {
  expect judged(returns_to(home) + returns_to(pin)) == ([pin], [])
}

test "it's no trap until each of those backs has been pressed after its select" {
  expect judged(returns_to(home)) == ([], [(pin, help), (pin, more)])
  expect judged(returns_to(home) + returns_to(pin)[..1]) == ([], [(pin, more)])
}

test "one back that leads home after the select settles it" {
  escape = BackPress { trail: each([home, pin], [pin]), from: more, to: home }
  expect judged(returns_to(home) + [escape]) == ([], [])
}

test "a return to a later select doesn't show where back leads from a page that's opened directly" {
  later = BackPress { trail: [pin, more], from: help, to: more }
  expect judged(returns_to(home) + returns_to(pin)[1..] + [later]) == ([], [(pin, help)])
}

test "a page isn't trapped just because back was only pressed after a trap opened it" {
  expect judged(returns_to(pin)) == ([], [(home, help), (home, more)])
}

test "places that lead to each other are one trap, and a crash is found" {
  survey = surveyed([
    state(0, [(:select, 1), (:down, 3)]),
    state(1, [(:right, 2)]),
    state(2, [(:left, 1)]),
    state(3, [(:select, none)]),
  ])

  expect survey.findings.traps.map(
    trap => (trap.places.size, trap.entrances.map(leg => leg.button))
  ) == [(1, [:down]), (2, [:select])]
  expect survey.findings.crashes
    == [Crash { at: ButtonAt { place: id_of(survey, 3), button: :select }, ending: :killed(11) }]
}

test "a splash screen makes the whole menu a trap, unless the user says what home is" {
  states = [state(0, [(:select, 1)]), state(1, [(:down, 2)]), state(2, [(:up, 1)])]
  expect is_in_trap(surveyed(states), 2)
  expect surveyed(states, Plan { home_text: "Room 1" }).findings.traps.is_empty()
}

// Returns the pages of each listed group's places.
fn pages_listed(survey: Survey, kind: Kind) -> List<List<Int>> {
  groups = match kind {
    :trap => survey.findings.traps
    :skip_trap => survey.findings.skip_traps
  }

  groups.map(group => group.places.map(id => spot_in(survey.map.places[id].view).page))
}

// Home opens two PINs and a Help of four tiles, and each PIN opens Help too.
fn two_pins(back_in_help: BackEffect) -> List<Page> {
  locked = Page { tiles: [3], back: :is_dead }
  [
    Page { tiles: [3, 1, 2] },
    locked,
    locked,
    Page { tiles: [none, none, none, none], back: back_in_help },
  ]
}

test "traps that share a page are listed apart, each with just its own entrance" {
  survey = surveyed_pages(two_pins(:closes))
  expect survey.findings.is_complete() and pages_listed(survey, :trap) == [[1], [2]]
  for trap in survey.findings.traps {
    expect trap.entrances.map(leg => leg.button) == [:select]
    expect survey.map.places[trap.places[0]].moves.all(move => move.tries >= 6)
  }
}

test "whatever the budget, a report is only complete once the traps are settled" {
  budget = each(0..220)
  survey = surveyed_pages(two_pins(:closes), Plan { budget })
  expect survey.exploring_presses <= budget
  expect not survey.findings.is_complete() or pages_listed(survey, :trap) == [[1], [2]]
  expect surveyed_pages(two_pins(:skips_traps), Plan { budget }).findings.traps.is_empty()
}

test "one lost press, whenever it comes, makes no trap of a page whose way home is a return" {
  pages = [
    Page { tiles: [2, 1] },
    Page { tiles: [2], back: :is_dead },
    Page { tiles: [none], back: :skips_traps },
  ]
  expect surveyed_pages(pages, lost_press: each(0..80)).findings.traps.is_empty()
}

test "a back that seems to do nothing after a select is pressed again before that makes a trap" {
  // Back from the second copy of page 1 shows the first, from which it leads home.
  pages = [
    Page { tiles: [1] },
    Page { tiles: [2], back: :skips_traps },
    Page { tiles: [none, 1], back: :is_dead },
  ]
  expect surveyed_pages(pages).findings.traps.is_empty()
}

test "a back that can't be reached after its select is given up, and its place is no trap" {
  // Back in page 4 only leads to the start of page 3 if that opened it, and never after page 2.
  survey = surveyed_pages([
    Page { tiles: [none, none, 1] },
    Page { tiles: [2, 3], back: :is_dead },
    Page { tiles: [4], back: :is_dead },
    Page { tiles: [none, 4], back: :goes_home },
    Page { tiles: [none], back: :forgets },
  ])

  expect survey.findings.traps.is_empty() and survey.findings.untried > 0
  expect survey.findings.unreliable.size == 1 and survey.exploring_presses < 1000
}

// Returns every stack of up to six pages that some presses lead to.
fn stacks_after(pages: [Page], open: List<Spot>) -> Set<List<Spot>> {
  graph.reachable([open], before => {
    Button.all.map(button => pressed(pages, before, button)).filter(after => after.size <= 6)
  })
}

// Returns the spots where a viewer may have a way home, and those where one may have none. A spot
// is in both if it depends on how the viewer came there.
fn free_and_stranded(pages: [Page]) -> (Set<Spot>, Set<Spot>) {
  first = Spot { page: 0, tile: 0 }
  var free = Set<Spot>(), stranded = Set<Spot>()
  for open in stacks_after(pages, [first]) {
    spot = open[open.size - 1]
    if stacks_after(pages, open).has([first]) { free.add(spot) } else { stranded.add(spot) }
  }

  (free, stranded)
}

test "a trap is a place that has no way home, however the viewer came there" (
  drafts: Drafts,
  budget: u8,
) {
  pages = only_onward(drafted(drafts))
  survey = surveyed_pages(pages, Plan { budget: each(Size(budget), 5000) })
  (free, stranded) = free_and_stranded(pages)

  // A back that forgets is no return, so like any other button, it's taken to do the same for all.
  has_only_returns = pages.all(page => page.back is not :forgets)
  is_complete = survey.findings.is_complete()
  expect is_complete or survey.plan.budget < 5000 or not has_only_returns
  for id, place in survey.map.places {
    spot = spot_in(place.view)
    is_listed = survey.findings.traps.any(trap => trap.places.has(id))
    expect stranded.has(spot) or not is_listed

    // Until the report is complete, there may be a better way in that exploring hasn't taken.
    if is_complete and has_only_returns { expect is_listed == not free.has(spot) }
  }
}

test "a trap stays one beside a skip, and is listed apart if a page that it opens has one" {
  beside = surveyed_pages(two_pins(:closes), Plan { never_select: ["Tile 0.2"] })
  expect beside.findings.is_complete() and pages_listed(beside, :trap) == [[1]]

  behind = surveyed_pages(two_pins(:closes), Plan { never_select: ["Tile 3.2"] })
  expect behind.findings.is_complete() and pages_listed(behind, :trap).is_empty()
  expect pages_listed(behind, :skip_trap) == [[1], [2]]
    and pages_listed(beside, :skip_trap).is_empty()
}

test "whatever the budget, a report is only complete once the places behind a skip are settled" {
  plan = Plan { budget: each(0..220), never_select: ["Tile 3.2"] }
  survey = surveyed_pages(two_pins(:closes), plan)
  expect not survey.findings.is_complete() or pages_listed(survey, :skip_trap) == [[1], [2]]
  expect surveyed_pages(two_pins(:skips_traps), plan).findings.skip_traps.is_empty()
}

test "the places listed for a skip or as traps are the traps of a menu where that tile is dead" (
  drafts: Drafts,
  page: PageNumber,
  tile: TileNumber,
) {
  // A back that forgets can leave a trap unsettled.
  var pages = only_onward(drafted(drafts)).map(drawn => Page {
    ..drawn,
    back: if drawn.back is :forgets { :is_dead } else { drawn.back },
  })

  named = Spot { page, tile: tile % pages[page].tiles.size }
  survey = surveyed_pages(pages, Plan { never_select: ["Tile {named.page}.{named.tile}"] })
  expect survey.findings.is_complete()

  pages[page].tiles[named.tile] = none
  (free, _) = free_and_stranded(pages)

  listed = survey.findings.traps + survey.findings.skip_traps
  for id, place in survey.map.places {
    is_free = free.has(spot_in(place.view))
    expect listed.count(trap => trap.places.has(id)) == if is_free { 0 } else { 1 }
    expect is_free or place.moves.all(move => move.tries >= 6 or move.is_skipped)
  }
}

// Returns the rooms that a section lists as having no way home, in order.
fn rooms_under(report: Str, heading: Str) -> List<Int> {
  section = report.cut_text("\n{heading} (").1 else return []
  section.cut_text("\n\n").0
    .lines()
    .filter(line => line.starts_with("  #") or line.starts_with("    also trapped"))
    .map(line => room_in(line))
    .sorted()
}

test "whatever is skipped, each room that allowed buttons can't lead home is listed once" (
  wires: List<Wire>,
  named: List<Room>,
) {
  printed =
    report.text(surveyed(wired(wires, index => index), Plan { never_select: titles_of(named) }))

  allowed = without_selects(wires, named)
  stuck = distances(allowed, 0).keys().filter(room => not distances(allowed, room).has(0)).sorted()
  could_pay = stuck.filter(room => named.any(skip => distances(allowed, room).has(skip)))
  expect rooms_under(printed, "No way home without a skipped select") == could_pay
  expect rooms_under(printed, "No way home") == stuck.filter(room => not could_pay.has(room))
  expect stuck.is_empty() or not printed.contains("No problems were found.")
}
