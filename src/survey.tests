import graph
import ./fake_menu { FakeMenu, State, Wire, distances, grid, state, step, wired, without_selects }
import ./fake_pages {
  BackEffect, Drafts, Exit, FakePages, Page, PageNumber, Question, Spot, TileNumber, drafted,
  only_onward, pressed, spot_in,
}
import ./findings { ButtonAt, Crash }
import ./remote { Button, Prototype }
import ./sketch { Room, room_view, titles_of }
import ./traps { Kind }

with Prototype = FakeMenu {}

fn surveyed(states: [State], plan: Plan = Plan {}) -> Survey {
  Prototype.states = states
  run(plan)
}

fn Survey.id_of(self, room: Int) -> PlaceId {
  @map.places.find_where(place => place.view == room_view(room)) else panic("no room {room}")
}

fn Survey.buttons_to(self, room: Int) -> List<Button>? { @route_to([@id_of(room)])?.buttons() }

fn Survey.is_trap(self, room: Int) -> Bool {
  @findings.traps.any(trap => trap.places.any(id => @map.places[id].view == room_view(room)))
}

test "a consistent menu gets its true traps and its shortest routes" (wires: List<Wire>) {
  states = wired(wires, index => index)
  survey = surveyed(states)
  expect survey.findings.is_complete() and survey.findings.unreliable.is_empty()
  expect survey.findings.titles.size == distances(states, 0).size
  for room, distance in distances(states, 0) {
    expect survey.is_trap(room) == not distances(states, room).has(0)
    expect survey.buttons_to(room)?.size == distance
  }
}

test "a small budget never makes a trap, or passes for a full survey" (
  wires: List<Wire>,
  budget: u8,
) {
  states = wired(wires, index => index)
  survey = surveyed(states, Plan { budget: budget / 4 })
  for room in 0..states.size {
    expect not (survey.is_trap(room) and distances(states, room).has(0))
  }

  expect survey.exploring_presses <= budget / 4
  expect not survey.findings.is_complete() or survey.map.places.size == distances(states, 0).size
}

test "where states look alike, each route was still replayed, and leads where it says" (
  wires: List<Wire>,
) {
  states = wired(wires, index => index % 3)
  survey = surveyed(states)
  for goal in survey.findings.goals() {
    route = survey.route_to(goal) else continue
    expect Prototype.runs[2..].any(run => run.first_items(route.size()) == route.buttons())

    var at = 0
    for button in route.buttons() { at = step(states, at, button) else panic("it crashed") }
    expect goal.any(id => survey.map.places[id].view == room_view(states[at].room))
  }
}

test "a shortcut that depends on where the viewer has been isn't published" {
  // Room 0 remembers which of rooms 1, 2 and 3 it was entered from, and down goes back there.
  survey = surveyed([
    state(0, [(:down, 1)]),
    state(1, [(:up, 0), (:right, 2)]),
    state(2, [(:up, 4), (:left, 1), (:right, 3)]),
    state(3, [(:up, 5), (:left, 2)]),
    state(0, [(:down, 2)]),
    state(0, [(:down, 3)]),
  ])

  expect survey.buttons_to(3) == [:down, :right, :right]
  expect survey.findings.unreliable == [ButtonAt { place: atlas.start, button: :down }]
  expect survey.findings.is_complete() and survey.findings.traps.is_empty()
}

test "one lost press, whenever it comes, loses no title and makes no trap" {
  Prototype.lost_presses.add(each(0..60))
  survey = surveyed(grid(2, 2))
  expect survey.findings.traps.is_empty() and survey.findings.unreliable.size <= 1
  for room in 0..4 { expect survey.buttons_to(room) is not none }
}

test "a place that can't be replayed gets no route" {
  // Room 1 is only shown at the second press of up.
  survey = surveyed([state(0, [(:up, 1)]), state(0, [(:up, 2)]), state(1, [(:up, none)])])
  expect survey.buttons_to(1) is none and not survey.findings.is_complete()
}

test "places that lead to each other are one trap, and a crash is found" {
  survey = surveyed([
    state(0, [(:select, 1), (:down, 3)]),
    state(1, [(:right, 2)]),
    state(2, [(:left, 1)]),
    state(3, [(:select, none)]),
  ])

  expect survey.findings.traps.map(
    trap => (trap.places.size, trap.entrances.map(leg => leg.button))
  ) == [(1, [:down]), (2, [:select])]
  expect survey.findings.crashes
    == [Crash { at: ButtonAt { place: survey.id_of(3), button: :select }, ending: :killed(11) }]
}

test "a splash screen makes the whole menu a trap, unless the user says what home is" {
  states = [state(0, [(:select, 1)]), state(1, [(:down, 2)]), state(2, [(:up, 1)])]
  expect surveyed(states).is_trap(2)
  expect surveyed(states, Plan { home_text: "Room 1" }).findings.traps.is_empty()
}

test "one replay confirms all the titles along a list" {
  expect surveyed(grid(30, 1)).replaying_presses == 29
}

test "a round that follows a surprising replay gets no new budget" {
  // The menu changes just as the replays begin, and shows a room that exploring never saw.
  states = [state(0, [(:down, 1)]), state(1, [(:up, 0)]), state(2, [])]
  budget = surveyed(states).exploring_presses
  Prototype.press_count = 0
  Prototype.rewiring = (budget, [state(0, [(:down, 2)]), states[1], states[2]])

  survey = surveyed(states, Plan { budget: budget + 3 })
  expect survey.map.places.size == 3 and not survey.findings.is_complete()
  expect survey.exploring_presses == budget + 3
  expect Prototype.press_count == budget + 3 + survey.replaying_presses
}

// Returns the fewest of the map's presses that lead from the start to each place.
fn seen_distances(map: Atlas) -> Map<Int, Int> {
  seen = List.filled_by(map.places.size, id => {
    var next = Map<Button, Int?>()
    for button in Button.all {
      if map.places[id].move(button).outcomes is [:place(to)] { next[button] = to }
    }

    State { room: id, next }
  })

  distances(seen, atlas.start)
}

type SmallId = Int where 0 <= it < 5

test "whatever the budget, no shorter route to any of several places was seen" (
  wires: List<Wire>,
  budget: u8,
  ids: List<SmallId>,
) {
  survey = surveyed(wired(wires, index => index), Plan { budget: budget / 4 })
  goal: List<PlaceId> = ids.filter(id => id < survey.map.places.size).map(id => PlaceId(id))
  fewest = seen_distances(survey.map)
  expect survey.route_to(goal)?.size() == goal.map(id => fewest[id]).min().map(size => Size(size))
}

fn surveyed_pages(pages: [Page], plan: Plan = Plan {}, lost_press: Int? = none) -> Survey {
  with Prototype = FakePages.new(pages, lost_press) { run(plan) }
}

test "a back that always shows the screen from before is never at fault" (
  drafts: Drafts,
  budget: u8,
) {
  pages = drafted(drafts).map(page => Page { ..page, back: :closes })
  survey = surveyed_pages(pages, Plan { budget: each(Size(budget), 5000) })

  expect survey.findings.lost.is_empty()

  // The exceptions are those of rule 11 in NOTES.md, where a sound back may stay put.
  for at in survey.findings.unreliable {
    number = spot_in(survey.map.places[at.place].view).page
    opens_itself = pages[number].tiles.has(number)
    expect opens_itself or (number == 0 and pages.any(page => page.tiles.has(0)))
    expect at.button is :back
  }
}

test "a back that returns from a copy of a page, and also stays put there, is unreliable" {
  opens_home = [Page { tiles: [none, none, 1] }, Page { tiles: [2] }, Page { tiles: [0] }]
  expect surveyed_pages(opens_home).findings.unreliable.map(at => at.button) == [:back]

  opens_itself = [
    Page { tiles: [1] },
    Page { tiles: [2, none, 2] },
    Page { tiles: [none, none, 2] },
  ]
  expect surveyed_pages(opens_itself).findings.unreliable.map(at => at.button) == [:back]
}

// Returns the pages of each listed group's places.
fn pages_listed(survey: Survey, kind: Kind) -> List<List<Int>> {
  groups = match kind {
    :trap => survey.findings.traps
    :skip_trap => survey.findings.skip_traps
  }

  groups.map(group => group.places.map(id => spot_in(survey.map.places[id].view).page))
}

// Home opens two PINs and a Help of four tiles, and each PIN opens Help too.
fn two_pins(back_in_help: BackEffect) -> List<Page> {
  pin = Page { tiles: [3], back: :is_dead }
  [
    Page { tiles: [3, 1, 2] },
    pin,
    pin,
    Page { tiles: [none, none, none, none], back: back_in_help },
  ]
}

test "traps that share a page are listed apart, each with just its own entrance" {
  survey = surveyed_pages(two_pins(:closes))
  expect survey.findings.is_complete() and pages_listed(survey, :trap) == [[1], [2]]
  for trap in survey.findings.traps {
    expect trap.entrances.map(leg => leg.button) == [:select]
    expect survey.map.places[trap.places[0]].moves.all(move => move.tries >= 6)
  }
}

test "whatever the budget, a report is only complete once the traps are settled" {
  budget = each(0..220)
  survey = surveyed_pages(two_pins(:closes), Plan { budget })
  expect survey.exploring_presses <= budget
  expect not survey.findings.is_complete() or pages_listed(survey, :trap) == [[1], [2]]
  expect surveyed_pages(two_pins(:skips_traps), Plan { budget }).findings.traps.is_empty()
}

test "one lost press, whenever it comes, makes no trap of a page whose way home is a return" {
  pages = [
    Page { tiles: [2, 1] },
    Page { tiles: [2], back: :is_dead },
    Page { tiles: [none], back: :skips_traps },
  ]
  expect surveyed_pages(pages, lost_press: each(0..80)).findings.traps.is_empty()
}

test "a back that seems to do nothing after a select is pressed again before that makes a trap" {
  // Back from the second copy of page 1 shows the first, from which it leads home.
  pages = [
    Page { tiles: [1] },
    Page { tiles: [2], back: :skips_traps },
    Page { tiles: [none, 1], back: :is_dead },
  ]
  expect surveyed_pages(pages).findings.traps.is_empty()
}

test "a back that can't be reached after its select is given up, and its place is no trap" {
  // Back in page 4 only leads to the start of page 3 if that opened it, and never after page 2.
  survey = surveyed_pages([
    Page { tiles: [none, none, 1] },
    Page { tiles: [2, 3], back: :is_dead },
    Page { tiles: [4], back: :is_dead },
    Page { tiles: [none, 4], back: :goes_home },
    Page { tiles: [none], back: :forgets },
  ])

  expect survey.findings.traps.is_empty() and survey.findings.untried > 0
  expect survey.findings.unreliable.size == 1 and survey.exploring_presses < 1000
}

// Returns every stack of up to six pages that some presses lead to.
fn stacks_after(pages: [Page], open: List<Spot>) -> Set<List<Spot>> {
  graph.reachable([open], before => {
    Button.all.map(button => pressed(pages, before, button)).filter(after => after.size <= 6)
  })
}

// Returns the spots where a viewer may have a way home, and those where one may have none. A spot
// is in both if it depends on how the viewer came there.
fn free_and_stranded(pages: [Page]) -> (Set<Spot>, Set<Spot>) {
  first = Spot { page: 0, tile: 0 }
  var free = Set<Spot>(), stranded = Set<Spot>()
  for open in stacks_after(pages, [first]) {
    spot = open[open.size - 1]
    if stacks_after(pages, open).has([first]) { free.add(spot) } else { stranded.add(spot) }
  }

  (free, stranded)
}

test "a trap is a place that has no way home, however the viewer came there" (
  drafts: Drafts,
  budget: u8,
) {
  pages = only_onward(drafted(drafts))
  survey = surveyed_pages(pages, Plan { budget: each(Size(budget), 5000) })
  (free, stranded) = free_and_stranded(pages)

  // A back that forgets is no return, so like any other button, it's taken to do the same for all.
  has_only_returns = pages.all(page => page.back is not :forgets)
  is_complete = survey.findings.is_complete()
  expect is_complete or survey.plan.budget < 5000 or not has_only_returns
  for id, place in survey.map.places {
    spot = spot_in(place.view)
    is_listed = survey.findings.traps.any(trap => trap.places.has(id))
    expect stranded.has(spot) or not is_listed

    // Until the report is complete, there may be a better way in that exploring hasn't taken.
    if is_complete and has_only_returns { expect is_listed == not free.has(spot) }
  }
}

test "with selects skipped, all that's allowed is explored, and no trap leads to a skip" (
  wires: List<Wire>,
  named: List<Room>,
) {
  survey = surveyed(wired(wires, index => index), Plan { never_select: titles_of(named) })
  expect survey.findings.is_complete()

  allowed = without_selects(wires, named)
  expect survey.findings.titles.size == distances(allowed, 0).size
  for room, distance in distances(allowed, 0) {
    expect Prototype.selected_rooms.has(room) == not named.has(room)
    expect survey.buttons_to(room)?.size == distance

    onward = distances(allowed, room)
    expect survey.is_trap(room) == not (onward.has(0) or named.any(skip => onward.has(skip)))
  }
}

test "a named tile is never selected, even if routes go astray or the menu changes" (
  wires: List<Wire>,
  later_wires: List<Wire>,
  changes_at: u8,
  lost: List<u8>,
  named: Room,
) {
  rooms = each(3, 5)
  Prototype.lost_presses = Set.of(lost.map(press => Int(press)))
  Prototype.rewiring = (changes_at, wired(later_wires, index => index % rooms))
  _ = surveyed(wired(wires, index => index % rooms), Plan { never_select: titles_of([named]) })
  expect not Prototype.selected_rooms.has(named)
}

test "a lost press, whenever it comes, doesn't bring a route's select onto a named tile" {
  Prototype.lost_presses.add(each(0..70))
  survey = surveyed(
    [state(0, [(:right, 1)]), state(1, [(:left, 0), (:select, 2)]), state(2, [(:back, 1)])],
    Plan { never_select: ["Room 0"] },
  )

  expect survey.buttons_to(2) == [:right, :select] and not Prototype.selected_rooms.has(0)
}

test "a named tile is never selected on the way to a back that settles a trap" (
  drafts: Drafts,
  page: PageNumber,
  tile: TileNumber,
  lost_press: u8,
) {
  named = Spot { page, tile }
  with Prototype = FakePages.new(drafted(drafts), lost_press) {
    _ = run(Plan { never_select: ["Tile {named.page}.{named.tile}"] })
    expect not Prototype.selected.has(named)
  }
}

test "a trap stays one beside a skip, and is listed apart if a page that it opens has one" {
  beside = surveyed_pages(two_pins(:closes), Plan { never_select: ["Tile 0.2"] })
  expect beside.findings.is_complete() and pages_listed(beside, :trap) == [[1]]

  behind = surveyed_pages(two_pins(:closes), Plan { never_select: ["Tile 3.2"] })
  expect behind.findings.is_complete() and pages_listed(behind, :trap).is_empty()
  expect pages_listed(behind, :skip_trap) == [[1], [2]]
    and pages_listed(beside, :skip_trap).is_empty()
}

test "whatever the budget, a report is only complete once the places behind a skip are settled" {
  plan = Plan { budget: each(0..220), never_select: ["Tile 3.2"] }
  survey = surveyed_pages(two_pins(:closes), plan)
  expect not survey.findings.is_complete() or pages_listed(survey, :skip_trap) == [[1], [2]]
  expect surveyed_pages(two_pins(:skips_traps), plan).findings.skip_traps.is_empty()
}

test "the places listed for a skip or as traps are the traps of a menu where that tile is dead" (
  drafts: Drafts,
  page: PageNumber,
  tile: TileNumber,
) {
  // A back that forgets can leave a trap unsettled.
  var pages = only_onward(drafted(drafts)).map(drawn => Page {
    ..drawn,
    back: if drawn.back is :forgets { :is_dead } else { drawn.back },
  })

  named = Spot { page, tile: tile % pages[page].tiles.size }
  survey = surveyed_pages(pages, Plan { never_select: ["Tile {named.page}.{named.tile}"] })
  expect survey.findings.is_complete()

  pages[page].tiles[named.tile] = none
  (free, _) = free_and_stranded(pages)

  listed = survey.findings.traps + survey.findings.skip_traps
  for id, place in survey.map.places {
    is_free = free.has(spot_in(place.view))
    expect listed.count(trap => trap.places.has(id)) == if is_free { 0 } else { 1 }
    expect is_free or place.moves.all(move => move.tries >= 6 or move.is_skipped)
  }
}

// Returns each lost place, and where back went.
fn Survey.lost_spots(self) -> List<(Spot, Spot)> {
  @findings.lost.map(lost => {
    (spot_in(@map.places[lost.place].view), spot_in(@map.places[lost.back.to].view))
  })
}

// Home has Live and Films, Films has Close, New and Heat, and Heat has Home.
fn films() -> List<Page> {
  [
    Page { tiles: [none, 1] },
    Page { tiles: [none, none, 2], exits: Map.of_pairs([(0, Exit.close)]) },
    Page { tiles: [none], exits: Map.of_pairs([(0, Exit.restart)]) },
  ]
}

test "a back that always goes to a Close tile loses the viewer's place" {
  var pages = films()
  pages[2].back = :forgets
  expect surveyed_pages(pages).lost_spots()
    == [(Spot { page: 1, tile: 2 }, Spot { page: 1, tile: 0 })]
}

test "a back that puts a question away doesn't lose a page that a tile has closed" {
  var pages = films()
  pages[0].question = :notice
  expect not surveyed_pages(pages).findings.has_problems()
}

test "a shared page's back that forgets is listed, although the page has a Close tile" {
  player = Page { tiles: [none, none], back: :forgets, exits: Map.of_pairs([(1, Exit.close)]) }
  lost = surveyed_pages([Page { tiles: [1, 1, 1] }, player]).lost_spots()

  // Exploring happens never to press back after the middle tile.
  expect lost.map(((spot, _)) => spot.tile) == [2]
}

test "a home page that has changed with use is no question, so a place on it can be lost" {
  // Rooms 3 and 4 are what rooms 0 and 1 become.
  survey = surveyed([
    state(0, [(:right, 1)]),
    state(1, [(:left, 0), (:select, 2)]),
    state(2, [(:back, 3)]),
    state(3, [(:right, 4)]),
    state(4, [(:left, 3), (:select, 2)]),
  ])

  expect survey.findings.lost.map(lost => lost.place) == [survey.id_of(4)]
}

// A page whose back opens the last of three as a question.
fn asking(tiles: [Int?], exits: [(Int, Exit)] = []) -> Page {
  Page { tiles, exits: Map.of_pairs(copy exits), question: :page(2) }
}

fn answers(exits: [Exit?]) -> Page {
  var page = Page { tiles: exits.map(_ => none) }
  for tile, exit in exits { page.exits[tile] = exit else continue }
  page
}

test "a question with tiles loses no place, even if it's shared or a page is open twice" {
  closable_home = asking([none, 1, none], [(2, :close)])
  menus: List<List<Page>> = [
    [asking([none, none, 1]), asking([none, none]), answers([:close_two, :close_two])],
    [asking([1, none]), asking([none], [(0, :restart)]), answers([none, :close, :close])],
    [asking([1, 1]), asking([none, 0, 0]), answers([:restart, :close_two, none])],
    [asking([1]), asking([1]), Page { ..answers([:close, :close_two]), question: :notice }],
    [closable_home, Page { tiles: [0] }, answers([none])],
    [closable_home, Page { tiles: [0] }, answers([:close])],
  ]

  expect surveyed_pages(menus[each(0..6)], Plan { budget: 1000 }).findings.lost.is_empty()
}

test "a sound back loses no place in a half-explored menu whose pages are hard to tell apart" {
  home = Page { tiles: [3, none, 1], exits: Map.of_pairs([(1, Exit.close)]), question: :notice }
  opens_itself = Page { tiles: [none, 1, 0], exits: Map.of_pairs([(0, Exit.close)]) }
  arrows_do_the_same = [home, opens_itself, answers([:home, none]), Page { tiles: [2] }]

  tile_opens_question = [
    Page { tiles: [2, 3, none], exits: Map.of_pairs([(2, Exit.restart)]) },
    asking([none], [(0, :close)]),
    answers([:home, none, :close_two]),
    Page { tiles: [none, 1], exits: Map.of_pairs([(0, Exit.close)]) },
  ]

  plan = Plan { budget: each(60..150) }
  expect surveyed_pages(arrows_do_the_same, plan).findings.lost.is_empty()
  expect surveyed_pages(tile_opens_question, plan).findings.lost.is_empty()
}

// A page's tiles that close something, and what its back opens.
data Extras { exits: [Exit?; 3], question: Asking }
type Asking = nothing | notice | last_page

test "a back that shows the screen from before loses no place, whatever else closes pages" (
  drafts: Drafts,
  extras: [Extras; 5],
  budget: u8,
) {
  var pages = drafted(drafts)
  for number in 0..pages.size {
    edit page = pages[number]
    page.back = :closes
    page.question = match extras[number].question {
      :notice => Question.notice
      :last_page if number < 4 => Question.page(4)
      else => none
    }

    for tile in 0..page.tiles.size {
      page.exits[tile] = extras[number].exits[tile] else continue
      page.tiles[tile] = none
    }
  }

  // These are README.md's limits. A viewer would leave the question by one tile, and back would
  // show it with the highlight on another, which no explorer could tell from a lost place.
  if pages[1..].any(page => page.question is some(:page(_))) {
    pages[4].tiles.fill(none)
    if pages.any(page => page.tiles.has(4)) { pages[4].question = none }
  }

  expect surveyed_pages(pages, Plan { budget: each(Size(budget), 1000) }).findings.lost.is_empty()
}

// A page that one tile opens. It begins with a tile for each of its exits, or with a dead one.
data Branch { parent: PageNumber, exits: [Exit?; 2], forgets: Bool }

test "just the tiles whose page forgets them are lost, whatever else closes pages" (
  branches: [Branch; 4],
  asks: Bool,
) {
  var pages: List<Page> = [Page { tiles: [], question: if asks { :notice } else { none } }]
  var forgotten = Set<Spot>()
  for branch in branches {
    opener = Spot {
      page: branch.parent % pages.size,
      tile: pages[branch.parent % pages.size].tiles.size,
    }

    pages[opener.page].tiles.push(pages.size)
    if branch.forgets and opener.tile > 0 { forgotten.add(opener) }

    var page = Page { tiles: [], back: if branch.forgets { :forgets } else { :closes } }
    for exit in branch.exits.filter_map(exit => exit) {
      page.exits[page.tiles.size] = exit
      page.tiles.push(none)
    }

    if page.tiles.is_empty() { page.tiles.push(none) }
    pages.push(page)
  }

  expect Set.of(surveyed_pages(pages).lost_spots().map(((lost, _)) => lost)) == forgotten
}
