import ./fake_menu { FakeMenu, State, Wire, grid, state, step, wired }
import ./remote { Prototype }
import ./survey { Plan }

with Prototype = FakeMenu {}

fn report_on(states: [State], plan: Plan = Plan {}) -> Text {
  Prototype.states = states
  text(survey.run(plan))
}

test "a sound menu gets its titles, nearest first" {
  expect report_on(grid(1, 3)).lines()[1..] == [
    "Every button was tried at least 2 times in every place.",
    "Only highlighted tiles were seen, so unreached ones can't be listed. See --tiles.",
    "No problems were found.",
    "",
    "Fewest presses found for each title (3)",
    "  0  Room 0  (the start)",
    "  1  Room 1  right",
    "  2  Room 2  right x2",
  ]
}

test "a trap is shown with its way in, and a crash with its signal" {
  report = report_on([state(0, [(:select, 1), (:back, none)]), state(1, [(:up, 2)]), state(2, [])])
  expect report.contains("""
    No way home (1)
      #1 [Room 1] on "[ Room 1 ]"
        route: select
        entered by select at #0 [Room 0] on "[ Room 0 ]"
        also trapped: #2 [Room 2] on "[ Room 2 ]"
        | [ Room 1 ]

    Crashes (1)
      back at #0 [Room 0] on "[ Room 0 ]": the prototype was killed by signal 11
        route: (the start)
    """)
}

test "an unreliable button is listed with its results, and marks the routes that use it" {
  Prototype.lost_presses.add(3)
  report = report_on(grid(1, 2))
  expect report.contains("""
    Unreliable buttons (1)
      right at #0 [Room 0] on "[ Room 0 ]"
        route: (the start)
        sometimes does nothing
        sometimes leads to #1 [Room 1] on "[ Room 1 ]"
    """)
  expect report.contains("1  Room 1  right (uses an unreliable button)")
}

test "a title whose route can't be replayed is listed without one" {
  report = report_on([state(0, [(:up, 1)]), state(0, [(:up, 2)]), state(1, [(:up, none)])])
  expect report.ends_with("  ?  Room 1  (none could be replayed)\n")
}

test "a spent budget, and a home that was never seen, are pointed out" {
  report = report_on(grid(1, 1), Plan { budget: 4, home_text: "Lobby" })
  expect report.contains("INCOMPLETE")
    and report.contains("never tried: 2. Tried too few times: 4.")
  expect report.contains("No screen showed the text of --home")
}

test "the map shows moves, dead buttons, crashes and what wasn't tried" {
  Prototype.states = [state(0, [(:down, 1), (:up, none)]), state(1, [])]
  expect map_table(survey.run(Plan { budget: 3 })).lines()[1..] == [
    `  up     down  left  right  select  back  from`,
    `  crash  #1    ?     ?      ?       ?     #0 [Room 0] on "[ Room 0 ]"`,
    `  .      ?     ?     ?      ?       ?     #1 [Room 1] on "[ Room 1 ]"`,
  ]
}

// Reads a route as it's printed.
fn buttons_in(route: Str) -> List<Button> {
  var buttons = List<Button>()
  for word in route.trim_suffix(" (uses an unreliable button)").split_text(", ") {
    if word == "(the start)" { continue }
    (name, count) = word.cut_text(" x")
    button = Button.from_name(name) else panic("{name} isn't a button")
    buttons.grow_by(count?.to_int() else 1, button)
  }

  buttons
}

fn room_after(states: [State], route: Str) -> Int {
  var at = 0
  for button in buttons_in(route) { at = step(states, at, button) else panic("{route} crashes") }
  states[at].room
}

// Returns the first room that a line names.
fn room_in(line: Str) -> Int {
  line.cut_text("Room ").1?.first_bytes(1).to_int() else panic("{line} names no room")
}

test "each printed route leads to the room that's printed with it" (
  wires: List<Wire>,
  has_lookalikes: Bool,
  budget: u8,
) {
  states = wired(wires, index => if has_lookalikes { index % 3 } else { index })
  report = report_on(states, Plan { budget })
  lines = report.lines()
  titles_at = lines.find_where(line => line.starts_with("Fewest")) else panic("no titles")
  expect has_lookalikes or not report.contains("(none could be replayed)")

  for at, line in lines {
    if line.ends_with("(none could be replayed)") { continue }
    if line.strip_prefix("    route: ") is some(route) {
      expect room_after(states, route) == room_in(lines[at - 1])
    } else if at > titles_at {
      [count, _, route] = line.trim().split_text("  ").list() else panic("{line} isn't a row")
      expect room_after(states, route) == room_in(line)
      expect count == "{buttons_in(route).size}"
    }
  }
}
