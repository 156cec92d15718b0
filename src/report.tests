import ./cells { TileShape }
import ./fake_menu { FakeMenu, State, Wire, grid, state, step, wired }
import ./remote { Prototype }
import ./screen { Look }
import ./sketch { Room, drawn, lit_if, room_in, shown }
import ./survey { Plan }

with Prototype = FakeMenu {}

fn report_on(states: [State], plan: Plan = Plan {}) -> Text {
  Prototype.states = states
  text(survey.run(plan))
}

test "a sound menu gets its titles, nearest first" {
  expect report_on(grid(1, 3)).lines()[1..] == [
    "Every button was tried at least 2 times in every place.",
    "Only highlighted tiles were seen, so unreached ones can't be listed. See --tiles.",
    "No problems were found.",
    "",
    "Fewest presses found for each title (3)",
    "  0  Room 0  (the start)",
    "  1  Room 1  right",
    "  2  Room 2  right x2",
  ]
}

test "a trap is shown with its way in, and a crash with its signal" {
  report = report_on([state(0, [(:select, 1), (:back, none)]), state(1, [(:up, 2)]), state(2, [])])
  expect report.contains("""
    No way home (1)
      #1 [Room 1] on "[ Room 1 ]"
        route: select
        entered by select at #0 [Room 0] on "[ Room 0 ]"
        also trapped: #2 [Room 2] on "[ Room 2 ]"
        | [ Room 1 ]

    Crashes (1)
      back at #0 [Room 0] on "[ Room 0 ]": the prototype was killed by signal 11
        route: (the start)
    """)
}

test "a dead end with a skipped select is listed after the traps, in the same form" {
  states = [
    state(0, [(:down, 1), (:select, 2), (:back, none)]),
    state(1, []),
    state(2, [(:up, 3)]),
    state(3, []),
  ]

  expect report_on(states, Plan { never_select: ["Room 3"] }).contains("""
    No way home (1)
      #1 [Room 1] on "[ Room 1 ]"
        route: down
        entered by down at #0 [Room 0] on "[ Room 0 ]"
        | [ Room 1 ]

    No way home without a skipped select (1)
      #2 [Room 2] on "[ Room 2 ]"
        route: select
        entered by select at #0 [Room 0] on "[ Room 0 ]"
        also trapped: #3 [Room 3] on "[ Room 3 ]"
        | [ Room 2 ]

    Crashes (1)
    """)
}

test "an unreliable button is listed with its results, and marks the routes that use it" {
  Prototype.lost_presses.add(3)
  report = report_on(grid(1, 2))
  expect report.contains("""
    Unreliable buttons (1)
      right at #0 [Room 0] on "[ Room 0 ]"
        route: (the start)
        sometimes does nothing
        sometimes leads to #1 [Room 1] on "[ Room 1 ]"
    """)
  expect report.contains("1  Room 1  right (uses an unreliable button)")
}

test "a title whose route can't be replayed is listed without one" {
  report = report_on([state(0, [(:up, 1)]), state(0, [(:up, 2)]), state(1, [(:up, none)])])
  expect report.ends_with("  ?  Room 1  (none could be replayed)\n")
}

test "a spent budget, and a home that was never seen, are pointed out" {
  report = report_on(grid(1, 1), Plan { budget: 4, home_text: "Lobby" })
  expect report.contains("INCOMPLETE")
    and report.contains("never tried: 2. Tried too few times: 4.")
  expect report.contains("No screen showed the text of --home")
}

test "the map shows moves, dead buttons, crashes and what wasn't tried" {
  Prototype.states = [state(0, [(:down, 1), (:up, none)]), state(1, [])]
  expect map_table(survey.run(Plan { budget: 3 })).lines()[1..] == [
    `  up     down  left  right  select  back  from`,
    `  crash  #1    ?     ?      ?       ?     #0 [Room 0] on "[ Room 0 ]"`,
    `  .      ?     ?     ?      ?       ?     #1 [Room 1] on "[ Room 1 ]"`,
  ]
}

test "each different text gets a line before the other notes, and a place counts for all it matches" {
  report = report_on(grid(1, 3), Plan { never_select: ["m 2", "Buy", "Room", "m 2"] })
  expect report.lines()[1..7] == [
    "Every allowed button was tried at least 2 times in every place.",
    `Select was skipped for "m 2" in 1 place.`,
    `Select was skipped for "Buy" in 0 places.`,
    `Select was skipped for "Room" in 3 places.`,
    "Only highlighted tiles were seen, so unreached ones can't be listed. See --tiles.",
    "No problems were found.",
  ]
}

test "a skipped select isn't counted or shown as never tried, even with no budget" {
  Prototype.states = grid(1, 2)
  result = survey.run(Plan { budget: 0, never_select: ["Room"] })
  expect text(result).contains("never tried: 5. Tried too few times: 0.")
  expect map_table(result).lines() == [
    "Where each button leads (. stays put, ? was never tried, - was skipped)",
    `  up  down  left  right  select  back  from`,
    `  ?   ?     ?     ?      -       ?     #0 [Room 0] on "[ Room 0 ]"`,
  ]
}

test "whatever the budget, a report says in how many places select was skipped" (
  wires: List<Wire>,
  budget: u8,
  named: Room,
) {
  Prototype.states = wired(wires, index => index)
  result = survey.run(Plan { budget, never_select: ["Room {named}"] })
  lines = text(result).lines()
  was_found = lines.any(line => line.contains("  Room {named}  "))
  count = if was_found { "1 place" } else { "0 places" }
  expect lines[2] == "Select was skipped for \"Room {named}\" in {count}."
  expect lines[1].starts_with("INCOMPLETE") or lines[1].starts_with("Every allowed") == was_found
  expect map_table(result).contains(", - was skipped)") == was_found
  expect map_table(result).count("  -  ") == if was_found { 1 } else { 0 }
}

// Reads a route as it's printed.
fn buttons_in(route: Str) -> List<Button> {
  var buttons = List<Button>()
  for word in route.trim_suffix(" (uses an unreliable button)").split_text(", ") {
    if word == "(the start)" { continue }
    (name, count) = word.cut_text(" x")
    button = Button.from_name(name) else panic("{name} isn't a button")
    buttons.grow_by(count?.to_int() else 1, button)
  }

  buttons
}

fn room_after(states: [State], route: Str) -> Int {
  var at = 0
  for button in buttons_in(route) { at = step(states, at, button) else panic("{route} crashes") }
  states[at].room
}

test "each printed route leads to the room that's printed with it" (
  wires: List<Wire>,
  has_lookalikes: Bool,
  budget: u8,
) {
  states = wired(wires, index => if has_lookalikes { index % 3 } else { index })
  report = report_on(states, Plan { budget })
  lines = report.lines()
  titles_at = lines.find_where(line => line.starts_with("Fewest")) else panic("no titles")
  expect has_lookalikes or not report.contains("(none could be replayed)")

  for at, line in lines {
    if line.ends_with("(none could be replayed)") { continue }
    if line.strip_prefix("    route: ") is some(route) {
      expect room_after(states, route) == room_in(lines[at - 1])
    } else if at > titles_at {
      [count, _, route] = line.trim().split_text("  ").list() else panic("{line} isn't a row")
      expect room_after(states, route) == room_in(line)
      expect count == "{buttons_in(route).size}"
    }
  }
}

// A row is drawn from these. A tile has three parts, which may each be lit or not.
table Filler     | text: Str | is_word: Bool {
  letter         | "a"       | true
  accented       | "é"       | true
  wide           | "侍"      | true
  digit          | "7"       | true
  space          | " "       | false
  symbol         | "★"       | false
  empty_brackets | "[ ]"     | false
}

type Piece = filler(Filler, is_lit: Bool) | tile(title: u8, lit_parts: [Bool; 3])
type Slide = [[Piece; 5]; 2]
type Column = Int where 0 <= it < 5

data Part { text: Text, is_lit: Bool, is_word: Bool = false, title: Text? = none }

fn parts_of(row: [Piece]) -> List<Part> {
  row.flat_map(piece => match piece {
    :filler(filler, is_lit) => [Part { text: filler.text, is_lit, is_word: filler.is_word }]
    :tile(number, lit_parts) => List.filled_by(3, at => {
      title = "T{number}"
      Part { text: ["[", title[..], "]"][at], is_lit: lit_parts[at], title }
    })
  })
}

// A gap after each piece keeps its highlight from running on into the next, as a badge's does.
fn drawing_of(slide: Slide, gap: Str = "") -> Text {
  var drawing = ""
  for row in slide {
    for piece in row {
      for part in parts_of([piece]) { drawing.add(lit_if(part.is_lit, part.text)) }
      drawing.add(gap)
    }

    drawing.add("\n")
  }

  drawing
}

// Returns the titles of the tiles that have a part in the same lit run as a word.
fn doubtful_titles(row: [Piece]) -> List<Text> {
  parts = parts_of(row)
  var titles = List<Text>()
  for at, part in parts {
    title = part.title else continue
    for other_at, other in parts {
      between = parts[min(at, other_at)..=max(at, other_at)]
      if other.is_word and between.all(each_part => each_part.is_lit) { titles.push(title) }
    }
  }

  titles
}

// One button goes on to the next slide, so a slide's number is its place's.
type Slides { views: List<View>, next: Button = :select, at: Int = 0 }

Slides is Prototype {
  fn restart(edit self) -> Prototype.restart {
    @at = 0
    :saw(:shows(@views[@at]))
  }

  fn press(edit self, button: Button) -> Prototype.press {
    if button == @next and @at + 1 < @views.size { @at += 1 }
    :saw(:shows(@views[@at]))
  }
}

test "the warning about a badge comes after the other notes" {
  views = [drawn(">Heat [HD]")]
  report = with Prototype = Slides { views } { text(survey.run(Plan { home_text: "Lobby" })) }
  expect report.lines()[2..6] == [
    "Only highlighted tiles were seen, so unreached ones can't be listed. See --tiles.",
    "No screen showed the text of --home, so only the start is home.",
    "Highlighted text goes on outside [HD], so titles may be wrong. See --tiles.",
    "Only one place was found. See --highlight.",
  ]
}

test "the summary names the first tile whose highlight runs on into other words, and no other" (
  slides: [Slide; 3],
) {
  tiles = each(TileShape.all)
  views = List.filled_by(slides.size, number => {
    shown("Page {number}\n{drawing_of(slides[number])}", Look { tiles })
  })

  report = with Prototype = Slides { views } { text(survey.run(Plan { home_text: "Page" })) }

  var expected = ""
  doubtful = slides.flat_map(slide => slide.flat_map(row => doubtful_titles(row)))
  if tiles is :brackets and doubtful.first() is some(title) {
    expected = "Highlighted text goes on outside [{title}], so titles may be wrong. See --tiles."
  }

  expect report.lines().filter(line => line.starts_with("Highlighted")).join("\n") == expected
}

// Screens and the user's texts are spelled with these.
table Sign | text: Str {
  letter   | "a"
  wide     | "侍"
  space    | " "
  gap      | "  "
  open     | "["
  close    | "]"
}

type Stroke = Int where 0 <= it < 8

fn without_gaps(spelling: Str) -> Text {
  if spelling.contains("  ") { without_gaps(spelling.replace("  ", " ")) } else { spelling }
}

test "select is skipped and counted just where highlighted text or its title has the user's text" (
  rows: [[(Sign, Bool); 8]; 2],
  from: Stroke,
  size: Stroke,
  widens_gaps: Bool,
) {
  var drawing = "", lit = ""
  for row in rows {
    for (sign, is_lit) in row {
      drawing.add(lit_if(is_lit, sign.text))
      lit.add(if is_lit { sign.text } else { "\n" })
    }

    drawing.add(".\n")
    lit.add("\n")
  }

  // The user copies a part of the screen, which may or may not be highlighted.
  copied = rows[0][from..].first_items(1 + size / 2).map(((sign, _)) => sign.text).join("")
  named = copied.replace(" ", if widens_gaps { "   " } else { " " })
  if named.is_blank() { return }

  view = shown(drawing, Look { tiles: each(TileShape.all) })
  for tile in view.focus { lit.add("{tile.title}\n") }
  is_named = without_gaps(lit).contains(without_gaps(named))
  with Prototype = Slides { views: [view] } {
    report = text(survey.run(Plan { never_select: [named] }))
    expect Prototype.press.calls.any(call => call.args.button is :select) == not is_named
    count = if is_named { "1 place" } else { "0 places" }
    expect report.lines()[2] == "Select was skipped for \"{named}\" in {count}."
  }
}

const stray_warning =
  "An arrow moved a highlight that's in no tile, so titles may be wrong. See --tiles."

test "the warning about a highlight in no tile comes after the other notes" {
  views = [drawn(">[Shop]\n\n>Play\n Buy"), drawn(">[Shop]\n\n Play\n>Buy")]
  report = with Prototype = Slides { views, next: :down } {
    text(survey.run(Plan { home_text: "Shop" }))
  }

  expect report.lines()[2..5] == [
    "Only highlighted tiles were seen, so unreached ones can't be listed. See --tiles.",
    stray_warning,
    "No problems were found.",
  ]
}

// Returns which of a slide's pieces are lit tiles, and which are lit text outside them.
fn lit_pieces(slide: Slide) -> (List<Bool>, List<Bool>) {
  pieces = slide.flat_map(row => row.list())
  (
    pieces.map(piece => piece is :tile(_, lit_parts) and lit_parts.has(true)),
    pieces.map(piece => piece is :filler(filler, true) and filler is not :space),
  )
}

test "the summary warns just if an arrow changes the lit text beside the same lit tiles" (
  slide: Slide,
  row: Bool,
  column: Column,
  lit_parts: [Bool; 3],
) {
  var later = slide
  edit changed = later[if row { 1 } else { 0 }][column]
  changed = match changed {
    :filler(filler, _) => :filler(filler, lit_parts[0])
    :tile(title, _) => :tile(title, lit_parts)
  }

  (gap, next) = (each(" ", ""), each(Button.down, :select))
  views =
    [slide, later].map(each_one => shown("{drawing_of(each_one, gap)}A screen can't be blank."))
  report = with Prototype = Slides { views, next } { text(survey.run(Plan {})) }

  (tiles, stray) = lit_pieces(slide)
  (later_tiles, later_stray) = lit_pieces(later)
  has_moved = next is :down and tiles.has(true) and tiles == later_tiles and stray != later_stray
  has_badge = report.contains("Highlighted text goes on outside")
  expect report.contains(stray_warning) == (has_moved and not has_badge)
}
