import ./fake_menu { state }
import ./fake_pages {
  Drafts, Exit, Page, PageNumber, Question, Spot, drafted, only_onward, spot_in,
}
import ./remote { Button }
import ./sketch { BackPress, Room, room_view }
import ./survey { Plan, Survey }
import ./surveying { id_of, surveyed, surveyed_pages }

data Arrow { from: Room, to: Room }

// Five rooms, whose numbers are their ids. Room 4 may highlight the same title as room 0.
fn map_of(arrows: [Arrow], backs: [BackPress], has_namesake: Bool = false) -> Atlas {
  var views = List.filled_by(5, room => room_view(room))
  if has_namesake { views[4].focus[0].title = "Room 0" }

  var map = Atlas.new(views[0])
  for room in 0..4 { _ = map.record(room, :select, :shows(views[room + 1])) }
  for arrow in arrows {
    _ = map.record(arrow.from, Button.down, :shows(views[arrow.to]))
  }

  for back in backs { back.record(edit map, views[back.to]) }
  map
}

// Returns what's listed where no select leads to an earlier page.
fn listed(map: Atlas) -> List<(Int, Int, Int)> {
  find_by(map, :by_trail).map(lost => (Int(lost.place), Int(lost.back.from), Int(lost.back.to)))
}

const row = [Arrow { from: 0, to: 1 }, Arrow { from: 1, to: 4 }]

test "the latest place on the page that back went to is lost" {
  expect listed(map_of(row, [BackPress { trail: [4, 1, 2], from: 3, to: 0 }])) == [(1, 3, 0)]
}

test "nothing is lost by a return, within a page, or for a tile with the same title" {
  expect listed(map_of(row, [BackPress { trail: [0, 1], from: 3, to: 0 }])) == []
  expect listed(map_of(row, [BackPress { trail: [4], from: 1, to: 0 }])) == []
  expect listed(map_of(row, [BackPress { trail: [1, 4], from: 3, to: 0 }], has_namesake: true))
    == []
}

fn by_arrows(arrows: [Arrow], from: Int) -> Set<Int> {
  var reached = Set.of([from])
  for _ in 0..5 {
    for arrow in arrows {
      if reached.has(arrow.from) { reached.add(arrow.to) }
    }
  }

  reached
}

test "the list is what the rule says of each back" (
  arrows: [Arrow; 4],
  backs: List<BackPress>,
  has_namesake: Bool,
) {
  var losses = List<(Int, Int, Int)>()
  for back in backs {
    if back.to != back.from and back.trail.has(back.to) { continue }
    near = by_arrows(arrows, back.to).difference(by_arrows(arrows, back.from))
    place = back.trail.reversed().first_where(id => near.has(id)) else continue
    is_namesake = has_namesake and min(place, back.to) == 0 and max(place, back.to) == 4
    if not is_namesake { losses.push((place, back.from, back.to)) }
  }

  losses.sort()
  losses.dedup_by(loss => loss.0)
  expect listed(map_of(arrows, backs, has_namesake)) == losses
}

test "that rule is the whole of it where no select leads to an earlier page" (
  drafts: Drafts,
  asks: [Bool; 5],
  budget: u8,
) {
  var pages = only_onward(drafted(drafts))
  for number in 0..pages.size {
    if asks[number] { pages[number].question = :notice }
  }

  plan = Plan { budget: each(Size(budget), 1000) }
  result = surveyed_pages(pages, plan)
  expect result.findings.lost == find_by(result.map, :by_trail)
}

test "a back that always shows the screen from before is never at fault" (
  drafts: Drafts,
  budget: u8,
) {
  pages = drafted(drafts).map(page => Page { ..page, back: :closes })
  survey = surveyed_pages(pages, Plan { budget: each(Size(budget), 5000) })

  expect survey.findings.lost.is_empty()

  // The exceptions are those of rule 11 in NOTES.md, where a sound back may stay put.
  for at in survey.findings.unreliable {
    number = spot_in(survey.map.places[at.place].view).page
    opens_itself = pages[number].tiles.has(number)
    expect opens_itself or (number == 0 and pages.any(page => page.tiles.has(0)))
    expect at.button is :back
  }
}

// Returns each lost place, and where back went.
fn lost_spots(survey: Survey) -> List<(Spot, Spot)> {
  survey.findings.lost.map(lost => {
    (spot_in(survey.map.places[lost.place].view), spot_in(survey.map.places[lost.back.to].view))
  })
}

// Home has Live and Films, Films has Close, New and Heat, and Heat has Home.
fn films() -> List<Page> {
  [
    Page { tiles: [none, 1] },
    Page { tiles: [none, none, 2], exits: Map.of_pairs([(0, Exit.close)]) },
    Page { tiles: [none], exits: Map.of_pairs([(0, Exit.restart)]) },
  ]
}

test "a back that always goes to a Close tile loses the viewer's place" {
  var pages = films()
  pages[2].back = :forgets
  expect lost_spots(surveyed_pages(pages))
    == [(Spot { page: 1, tile: 2 }, Spot { page: 1, tile: 0 })]
}

test "a back that puts a question away doesn't lose a page that a tile has closed" {
  var pages = films()
  pages[0].question = :notice
  expect not surveyed_pages(pages).findings.has_problems()
}

test "a shared page's back that forgets is listed, although the page has a Close tile" {
  player = Page { tiles: [none, none], back: :forgets, exits: Map.of_pairs([(1, Exit.close)]) }
  lost = lost_spots(surveyed_pages([Page { tiles: [1, 1, 1] }, player]))

  // Exploring happens never to press back after the middle tile.
  expect lost.map(((spot, _)) => spot.tile) == [2]
}

test "a home page that has changed with use is no question, so a place on it can be lost" {
  // Rooms 3 and 4 are what rooms 0 and 1 become.
  survey = surveyed([
    state(0, [(:right, 1)]),
    state(1, [(:left, 0), (:select, 2)]),
    state(2, [(:back, 3)]),
    state(3, [(:right, 4)]),
    state(4, [(:left, 3), (:select, 2)]),
  ])

  expect survey.findings.lost.map(lost => lost.place) == [id_of(survey, 4)]
}

// A page whose back opens the last of three as a question.
fn asking(tiles: [Int?], exits: [(Int, Exit)] = []) -> Page {
  Page { tiles, exits: Map.of_pairs(copy exits), question: :page(2) }
}

fn answers(exits: [Exit?]) -> Page {
  var page = Page { tiles: exits.map(_ => none) }
  for tile, exit in exits { page.exits[tile] = exit else continue }
  page
}

test "a question with tiles loses no place, even if it's shared or a page is open twice" {
  closable_home = asking([none, 1, none], [(2, :close)])
  menus: List<List<Page>> = [
    [asking([none, none, 1]), asking([none, none]), answers([:close_two, :close_two])],
    [asking([1, none]), asking([none], [(0, :restart)]), answers([none, :close, :close])],
    [asking([1, 1]), asking([none, 0, 0]), answers([:restart, :close_two, none])],
    [asking([1]), asking([1]), Page { ..answers([:close, :close_two]), question: :notice }],
    [closable_home, Page { tiles: [0] }, answers([none])],
    [closable_home, Page { tiles: [0] }, answers([:close])],
  ]

  expect surveyed_pages(menus[each(0..6)], Plan { budget: 1000 }).findings.lost.is_empty()
}

test "a sound back loses no place in a half-explored menu whose pages are hard to tell apart" {
  home = Page { tiles: [3, none, 1], exits: Map.of_pairs([(1, Exit.close)]), question: :notice }
  opens_itself = Page { tiles: [none, 1, 0], exits: Map.of_pairs([(0, Exit.close)]) }
  arrows_do_the_same = [home, opens_itself, answers([:home, none]), Page { tiles: [2] }]

  tile_opens_question = [
    Page { tiles: [2, 3, none], exits: Map.of_pairs([(2, Exit.restart)]) },
    asking([none], [(0, :close)]),
    answers([:home, none, :close_two]),
    Page { tiles: [none, 1], exits: Map.of_pairs([(0, Exit.close)]) },
  ]

  plan = Plan { budget: each(60..150) }
  expect surveyed_pages(arrows_do_the_same, plan).findings.lost.is_empty()
  expect surveyed_pages(tile_opens_question, plan).findings.lost.is_empty()
}

// A page's tiles that close something, and what its back opens.
data Extras { exits: [Exit?; 3], question: Asking }
type Asking = nothing | notice | last_page

test "a back that shows the screen from before loses no place, whatever else closes pages" (
  drafts: Drafts,
  extras: [Extras; 5],
  budget: u8,
) {
  var pages = drafted(drafts)
  for number in 0..pages.size {
    edit page = pages[number]
    page.back = :closes
    page.question = match extras[number].question {
      :notice => Question.notice
      :last_page if number < 4 => Question.page(4)
      else => none
    }

    for tile in 0..page.tiles.size {
      page.exits[tile] = extras[number].exits[tile] else continue
      page.tiles[tile] = none
    }
  }

  // These are README.md's limits. A viewer would leave the question by one tile, and back would
  // show it with the highlight on another, which no explorer could tell from a lost place.
  if pages[1..].any(page => page.question is some(:page(_))) {
    pages[4].tiles.fill(none)
    if pages.any(page => page.tiles.has(4)) { pages[4].question = none }
  }

  expect surveyed_pages(pages, Plan { budget: each(Size(budget), 1000) }).findings.lost.is_empty()
}

// A page that one tile opens. It begins with a tile for each of its exits, or with a dead one.
data Branch { parent: PageNumber, exits: [Exit?; 2], forgets: Bool }

test "just the tiles whose page forgets them are lost, whatever else closes pages" (
  branches: [Branch; 4],
  asks: Bool,
) {
  var pages: List<Page> = [Page { tiles: [], question: if asks { :notice } else { none } }]
  var forgotten = Set<Spot>()
  for branch in branches {
    opener = Spot {
      page: branch.parent % pages.size,
      tile: pages[branch.parent % pages.size].tiles.size,
    }

    pages[opener.page].tiles.push(pages.size)
    if branch.forgets and opener.tile > 0 { forgotten.add(opener) }

    var page = Page { tiles: [], back: if branch.forgets { :forgets } else { :closes } }
    for exit in branch.exits.filter_map(exit => exit) {
      page.exits[page.tiles.size] = exit
      page.tiles.push(none)
    }

    if page.tiles.is_empty() { page.tiles.push(none) }
    pages.push(page)
  }

  expect Set.of(lost_spots(surveyed_pages(pages)).map(((lost, _)) => lost)) == forgotten
}
