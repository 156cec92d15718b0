import ./fake_menu { FakeMenu, State, grid, state }
import ./remote { Prototype }
import ./survey { Plan }

with Prototype = FakeMenu {}

fn report_on(states: [State], plan: Plan = Plan {}) -> Text {
  Prototype.states = states
  text(survey.run(plan))
}

test "a sound menu gets its titles, nearest first" {
  expect report_on(grid(1, 3)).lines()[1..] == [
    "Every button was tried at least 2 times in every place.",
    "Only highlighted tiles were seen, so unreached ones can't be listed. See --tiles.",
    "No problems were found.",
    "",
    "Fewest presses found for each title (3)",
    "  0  Room 0  (the start)",
    "  1  Room 1  right",
    "  2  Room 2  right x2",
  ]
}

test "a trap is shown with its way in, and a crash with its signal" {
  report = report_on([state(0, [(:select, 1), (:back, none)]), state(1, [(:up, 2)]), state(2, [])])
  expect report.contains("""
    No way home (1)
      #1 [Room 1] on "[ Room 1 ]"
        route: select
        entered by select at #0 [Room 0] on "[ Room 0 ]"
        also trapped: #2 [Room 2] on "[ Room 2 ]"
        | [ Room 1 ]

    Crashes (1)
      back at #0 [Room 0] on "[ Room 0 ]": the prototype was killed by signal 11
        route: (the start)
    """)
}

test "an unreliable button is listed with its results, and marks the routes that use it" {
  Prototype.lost_presses.add(3)
  report = report_on(grid(1, 2))
  expect report.contains("""
    Unreliable buttons (1)
      right at #0 [Room 0] on "[ Room 0 ]"
        route: (the start)
        sometimes does nothing
        sometimes leads to #1 [Room 1] on "[ Room 1 ]"
    """)
  expect report.contains("1  Room 1  right (uses an unreliable button)")
}

test "a title whose route can't be replayed is listed without one" {
  report = report_on([state(0, [(:up, 1)]), state(0, [(:up, 2)]), state(1, [(:up, none)])])
  expect report.ends_with("  ?  Room 1  (none could be replayed)\n")
}

test "a spent budget, and a home that was never seen, are pointed out" {
  report = report_on(grid(1, 1), Plan { budget: 4, home_text: "Lobby" })
  expect report.contains("INCOMPLETE")
    and report.contains("never tried: 2. Tried too few times: 4.")
  expect report.contains("No screen showed the text of --home")
}

test "the map shows moves, dead buttons, crashes and what wasn't tried" {
  Prototype.states = [state(0, [(:down, 1), (:up, none)]), state(1, [])]
  expect map_table(survey.run(Plan { budget: 3 })).lines()[1..] == [
    `  up     down  left  right  select  back  from`,
    `  crash  #1    ?     ?      ?       ?     #0 [Room 0] on "[ Room 0 ]"`,
    `  .      ?     ?     ?      ?       ?     #1 [Room 1] on "[ Room 1 ]"`,
  ]
}
