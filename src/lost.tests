import ./fake_pages { Drafts, FakePages, drafted, only_onward }
import ./remote { Button, Prototype }
import ./sketch { BackPress, Room, room_view }
import ./survey { Plan }

data Arrow { from: Room, to: Room }

// Five rooms, whose numbers are their ids. Room 4 may highlight the same title as room 0.
fn map_of(arrows: [Arrow], backs: [BackPress], has_namesake: Bool = false) -> Atlas {
  var views = List.filled_by(5, room => room_view(room))
  if has_namesake { views[4].focus[0].title = "Room 0" }

  var map = Atlas.new(views[0])
  for room in 0..4 { _ = map.record(room, :select, :shows(views[room + 1])) }
  for arrow in arrows {
    _ = map.record(arrow.from, Button.down, :shows(views[arrow.to]))
  }

  for back in backs { back.record(edit map, views[back.to]) }
  map
}

// Returns what's listed where no select leads to an earlier page.
fn listed(map: Atlas) -> List<(Int, Int, Int)> {
  find_by(map, :by_trail).map(lost => (Int(lost.place), Int(lost.back.from), Int(lost.back.to)))
}

const row = [Arrow { from: 0, to: 1 }, Arrow { from: 1, to: 4 }]

test "the latest place on the page that back went to is lost" {
  expect listed(map_of(row, [BackPress { trail: [4, 1, 2], from: 3, to: 0 }])) == [(1, 3, 0)]
}

test "nothing is lost by a return, within a page, or for a tile with the same title" {
  expect listed(map_of(row, [BackPress { trail: [0, 1], from: 3, to: 0 }])) == []
  expect listed(map_of(row, [BackPress { trail: [4], from: 1, to: 0 }])) == []
  expect listed(map_of(row, [BackPress { trail: [1, 4], from: 3, to: 0 }], has_namesake: true))
    == []
}

fn by_arrows(arrows: [Arrow], from: Int) -> Set<Int> {
  var reached = Set.of([from])
  for _ in 0..5 {
    for arrow in arrows {
      if reached.has(arrow.from) { reached.add(arrow.to) }
    }
  }

  reached
}

test "the list is what the rule says of each back" (
  arrows: [Arrow; 4],
  backs: List<BackPress>,
  has_namesake: Bool,
) {
  var losses = List<(Int, Int, Int)>()
  for back in backs {
    if back.to != back.from and back.trail.has(back.to) { continue }
    near = by_arrows(arrows, back.to).difference(by_arrows(arrows, back.from))
    place = back.trail.reversed().first_where(id => near.has(id)) else continue
    is_namesake = has_namesake and min(place, back.to) == 0 and max(place, back.to) == 4
    if not is_namesake { losses.push((place, back.from, back.to)) }
  }

  losses.sort()
  losses.dedup_by(loss => loss.0)
  expect listed(map_of(arrows, backs, has_namesake)) == losses
}

test "that rule is the whole of it where no select leads to an earlier page" (
  drafts: Drafts,
  asks: [Bool; 5],
  budget: u8,
) {
  var pages = only_onward(drafted(drafts))
  for number in 0..pages.size {
    if asks[number] { pages[number].question = :notice }
  }

  plan = Plan { budget: each(Size(budget), 1000) }
  result = with Prototype = FakePages.new(pages) { survey.run(plan) }
  expect result.findings.lost == find_by(result.map, :by_trail)
}
