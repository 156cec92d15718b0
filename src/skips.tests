// Tests --never-select through whole surveys, since no one module holds it. atlas.tests has which
// screens match a text, and traps.tests has the dead ends that only a skipped select may leave.
import ./cells { TileShape }
import ./fake_menu { FakeMenu, Wire, distances, state, wired, without_selects }
import ./fake_pages { Drafts, FakePages, PageNumber, Spot, TileNumber, drafted }
import ./fake_slides { Slides }
import ./remote { Prototype }
import ./report
import ./screen { Look }
import ./sketch { Room, lit_if, shown, titles_of }
import ./survey { Plan }
import ./surveying { buttons_to, is_in_trap }

with Prototype = FakeMenu {}

test "with selects skipped, all that's allowed is explored, and no trap leads to a skip" (
  wires: List<Wire>,
  named: List<Room>,
) {
  Prototype.states = wired(wires, index => index)
  result = survey.run(Plan { never_select: titles_of(named) })
  expect result.findings.is_complete()

  allowed = without_selects(wires, named)
  expect result.findings.titles.size == distances(allowed, 0).size
  for room, distance in distances(allowed, 0) {
    expect Prototype.selected_rooms.has(room) == not named.has(room)
    expect buttons_to(result, room)?.size == distance

    onward = distances(allowed, room)
    expect is_in_trap(result, room) == not (onward.has(0) or named.any(skip => onward.has(skip)))
  }
}

test "a named tile is never selected, even if routes go astray or the menu changes" (
  wires: List<Wire>,
  later_wires: List<Wire>,
  changes_at: u8,
  lost: List<u8>,
  named: Room,
) {
  rooms = each(3, 5)
  Prototype.lost_presses = Set.of(lost.map(press => Int(press)))
  Prototype.rewiring = (changes_at, wired(later_wires, index => index % rooms))
  Prototype.states = wired(wires, index => index % rooms)
  _ = survey.run(Plan { never_select: titles_of([named]) })
  expect not Prototype.selected_rooms.has(named)
}

test "a lost press, whenever it comes, doesn't bring a route's select onto a named tile" {
  Prototype.lost_presses.add(each(0..70))
  Prototype.states = [
    state(0, [(:right, 1)]),
    state(1, [(:left, 0), (:select, 2)]),
    state(2, [(:back, 1)]),
  ]

  result = survey.run(Plan { never_select: ["Room 0"] })
  expect buttons_to(result, 2) == [:right, :select] and not Prototype.selected_rooms.has(0)
}

test "a named tile is never selected on the way to a back that settles a trap" (
  drafts: Drafts,
  page: PageNumber,
  tile: TileNumber,
  lost_press: u8,
) {
  named = Spot { page, tile }
  with Prototype = FakePages.new(drafted(drafts), lost_press) {
    _ = survey.run(Plan { never_select: ["Tile {named.page}.{named.tile}"] })
    expect not Prototype.selected.has(named)
  }
}

test "whatever the budget, a report says in how many places select was skipped" (
  wires: List<Wire>,
  budget: u8,
  named: Room,
) {
  Prototype.states = wired(wires, index => index)
  result = survey.run(Plan { budget, never_select: ["Room {named}"] })
  lines = report.text(result).lines()
  was_found = lines.any(line => line.contains("  Room {named}  "))
  count = if was_found { "1 place" } else { "0 places" }
  expect lines[2] == "Select was skipped for \"Room {named}\" in {count}."
  expect lines[1].starts_with("INCOMPLETE") or lines[1].starts_with("Every allowed") == was_found
  expect report.map_table(result).contains(", - was skipped)") == was_found
  expect report.map_table(result).count("  -  ") == if was_found { 1 } else { 0 }
}

// Screens and the user's texts are spelled with these.
table Sign | text: Str {
  letter   | "a"
  wide     | "侍"
  space    | " "
  gap      | "  "
  open     | "["
  close    | "]"
}

type Stroke = Int where 0 <= it < 8

fn without_gaps(spelling: Str) -> Text {
  if spelling.contains("  ") { without_gaps(spelling.replace("  ", " ")) } else { spelling }
}

test "select is skipped and counted just where highlighted text or its title has the user's text" (
  rows: [[(Sign, Bool); 8]; 2],
  from: Stroke,
  size: Stroke,
  widens_gaps: Bool,
) {
  var drawing = "", lit = ""
  for row in rows {
    for (sign, is_lit) in row {
      drawing.add(lit_if(is_lit, sign.text))
      lit.add(if is_lit { sign.text } else { "\n" })
    }

    drawing.add(".\n")
    lit.add("\n")
  }

  // The user copies a part of the screen, which may or may not be highlighted.
  copied = rows[0][from..].first_items(1 + size / 2).map(((sign, _)) => sign.text).join("")
  named = copied.replace(" ", if widens_gaps { "   " } else { " " })
  if named.is_blank() { return }

  view = shown(drawing, Look { tiles: each(TileShape.all) })
  for tile in view.focus { lit.add("{tile.title}\n") }
  is_named = without_gaps(lit).contains(without_gaps(named))
  with Prototype = Slides { views: [view] } {
    printed = report.text(survey.run(Plan { never_select: [named] }))
    expect Prototype.press.calls.any(call => call.args.button is :select) == not is_named
    count = if is_named { "1 place" } else { "0 places" }
    expect printed.lines()[2] == "Select was skipped for \"{named}\" in {count}."
  }
}
