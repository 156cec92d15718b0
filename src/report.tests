import ./fake_menu { FakeMenu, State, Wire, grid, state, step, wired }
import ./fake_slides { Slides }
import ./remote { Prototype }
import ./sketch { drawn, room_in }
import ./survey { Plan }

with Prototype = FakeMenu {}

fn report_on(states: [State], plan: Plan = Plan {}) -> Text {
  Prototype.states = states
  text(survey.run(plan))
}

test "a sound menu gets its titles, nearest first" {
  expect report_on(grid(1, 3)).lines()[1..] == [
    "Every button was tried at least 2 times in every place.",
    "Only highlighted tiles were seen, so unreached ones can't be listed. See --tiles.",
    "No problems were found.",
    "",
    "Fewest presses found for each title (3)",
    "  0  Room 0  (the start)",
    "  1  Room 1  right",
    "  2  Room 2  right x2",
  ]
}

test "a trap is shown with its way in, and a crash with its signal" {
  report = report_on([state(0, [(:select, 1), (:back, none)]), state(1, [(:up, 2)]), state(2, [])])
  expect report.contains("""
    No way home (1)
      #1 [Room 1] on "[ Room 1 ]"
        route: select
        entered by select at #0 [Room 0] on "[ Room 0 ]"
        also trapped: #2 [Room 2] on "[ Room 2 ]"
        | [ Room 1 ]

    Crashes (1)
      back at #0 [Room 0] on "[ Room 0 ]": the prototype was killed by signal 11
        route: (the start)
    """)
}

test "a dead end with a skipped select is listed after the traps, in the same form" {
  states = [
    state(0, [(:down, 1), (:select, 2), (:back, none)]),
    state(1, []),
    state(2, [(:up, 3)]),
    state(3, []),
  ]

  expect report_on(states, Plan { never_select: ["Room 3"] }).contains("""
    No way home (1)
      #1 [Room 1] on "[ Room 1 ]"
        route: down
        entered by down at #0 [Room 0] on "[ Room 0 ]"
        | [ Room 1 ]

    No way home without a skipped select (1)
      #2 [Room 2] on "[ Room 2 ]"
        route: select
        entered by select at #0 [Room 0] on "[ Room 0 ]"
        also trapped: #3 [Room 3] on "[ Room 3 ]"
        | [ Room 2 ]

    Crashes (1)
    """)
}

test "an unreliable button is listed with its results, and marks the routes that use it" {
  Prototype.lost_presses.add(3)
  report = report_on(grid(1, 2))
  expect report.contains("""
    Unreliable buttons (1)
      right at #0 [Room 0] on "[ Room 0 ]"
        route: (the start)
        sometimes does nothing
        sometimes leads to #1 [Room 1] on "[ Room 1 ]"
    """)
  expect report.contains("1  Room 1  right (uses an unreliable button)")
}

test "a title whose route can't be replayed is listed without one" {
  report = report_on([state(0, [(:up, 1)]), state(0, [(:up, 2)]), state(1, [(:up, none)])])
  expect report.ends_with("  ?  Room 1  (none could be replayed)\n")
}

test "a spent budget, and a home that was never seen, are pointed out" {
  report = report_on(grid(1, 1), Plan { budget: 4, home_text: "Lobby" })
  expect report.contains("INCOMPLETE")
    and report.contains("never tried: 2. Tried too few times: 4.")
  expect report.contains("No screen showed the text of --home")
}

test "the map shows moves, dead buttons, crashes and what wasn't tried" {
  Prototype.states = [state(0, [(:down, 1), (:up, none)]), state(1, [])]
  expect map_table(survey.run(Plan { budget: 3 })).lines()[1..] == [
    `  up     down  left  right  select  back  from`,
    `  crash  #1    ?     ?      ?       ?     #0 [Room 0] on "[ Room 0 ]"`,
    `  .      ?     ?     ?      ?       ?     #1 [Room 1] on "[ Room 1 ]"`,
  ]
}

test "each different text gets a line before the other notes, and a place counts for all it matches" {
  report = report_on(grid(1, 3), Plan { never_select: ["m 2", "Buy", "Room", "m 2"] })
  expect report.lines()[1..7] == [
    "Every allowed button was tried at least 2 times in every place.",
    `Select was skipped for "m 2" in 1 place.`,
    `Select was skipped for "Buy" in 0 places.`,
    `Select was skipped for "Room" in 3 places.`,
    "Only highlighted tiles were seen, so unreached ones can't be listed. See --tiles.",
    "No problems were found.",
  ]
}

test "a skipped select isn't counted or shown as never tried, even with no budget" {
  Prototype.states = grid(1, 2)
  result = survey.run(Plan { budget: 0, never_select: ["Room"] })
  expect text(result).contains("never tried: 5. Tried too few times: 0.")
  expect map_table(result).lines() == [
    "Where each button leads (. stays put, ? was never tried, - was skipped)",
    `  up  down  left  right  select  back  from`,
    `  ?   ?     ?     ?      -       ?     #0 [Room 0] on "[ Room 0 ]"`,
  ]
}

// Reads a route as it's printed.
fn buttons_in(route: Str) -> List<Button> {
  var buttons = List<Button>()
  for word in route.trim_suffix(" (uses an unreliable button)").split_text(", ") {
    if word == "(the start)" { continue }
    (name, count) = word.cut_text(" x")
    button = Button.from_name(name) else panic("{name} isn't a button")
    buttons.grow_by(count?.to_int() else 1, button)
  }

  buttons
}

fn room_after(states: [State], route: Str) -> Int {
  var at = 0
  for button in buttons_in(route) { at = step(states, at, button) else panic("{route} crashes") }
  states[at].room
}

test "each printed route leads to the room that's printed with it" (
  wires: List<Wire>,
  has_lookalikes: Bool,
  budget: u8,
) {
  states = wired(wires, index => if has_lookalikes { index % 3 } else { index })
  report = report_on(states, Plan { budget })
  lines = report.lines()
  titles_at = lines.find_where(line => line.starts_with("Fewest")) else panic("no titles")
  expect has_lookalikes or not report.contains("(none could be replayed)")

  for at, line in lines {
    if line.ends_with("(none could be replayed)") { continue }
    if line.strip_prefix("    route: ") is some(route) {
      expect room_after(states, route) == room_in(lines[at - 1])
    } else if at > titles_at {
      [count, _, route] = line.trim().split_text("  ").list() else panic("{line} isn't a row")
      expect room_after(states, route) == room_in(line)
      expect count == "{buttons_in(route).size}"
    }
  }
}

test "the warning about a badge comes after the other notes" {
  views = [drawn(">Heat [HD]")]
  report = with Prototype = Slides { views } { text(survey.run(Plan { home_text: "Lobby" })) }
  expect report.lines()[2..6] == [
    "Only highlighted tiles were seen, so unreached ones can't be listed. See --tiles.",
    "No screen showed the text of --home, so only the start is home.",
    "Highlighted text goes on outside [HD], so titles may be wrong. See --tiles.",
    "Only one place was found. See --highlight.",
  ]
}

test "the warning about a highlight in no tile comes after the other notes" {
  views = [drawn(">[Shop]\n\n>Play\n Buy"), drawn(">[Shop]\n\n Play\n>Buy")]
  report = with Prototype = Slides { views, next: :down } {
    text(survey.run(Plan { home_text: "Shop" }))
  }

  expect report.lines()[2..5] == [
    "Only highlighted tiles were seen, so unreached ones can't be listed. See --tiles.",
    "An arrow moved a highlight that's in no tile, so titles may be wrong. See --tiles.",
    "No problems were found.",
  ]
}
