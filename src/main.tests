// These tests run the real main on a simulated machine. The scripts in test/ use real prototypes.
import exec { Script, ScriptStep }
import server/scenarios { CommandResult, run_command }

const one_tile = Script { steps: [:stdout("TV\r\n\u{1b}[7m[ Up ]"), :read_to_end] }

fn with_tool(scene: fn()) { scenarios.run(main, autostart: false, scene) }

fn refusal(message: Str) -> CommandResult {
  CommandResult { exit_code: 2, stderr: "get-there: {message}\n" }
}

test "a menu of one place exits with 3, and options after the program are its own" with scenarios {
  with_tool(() => {
    Exec.register("menu", one_tile)
    result = run_command("--tries 3 menu --budget 1")
    expect result.exit_code == 3 and result.stdout.contains("with 18 presses")
    expect result.stdout.contains("Only one place was found. See --highlight.")
    expect result.stdout.ends_with("  0  Up  (the start)\n")
    expect Exec.calls[0] == ["menu", "--budget", "1"]
  })
}

test "a spent budget exits with 3" with scenarios {
  with_tool(() => {
    Exec.register("menu", one_tile)
    expect run_command("--budget 11 menu").exit_code == 3
  })
}

test "an unreached tile is only a problem once every button has been tried" with scenarios {
  with_tool(() => {
    Exec.register("menu", Script { steps: [:stdout("[ Heat ] \u{1b}[7m[ Up ]"), :read_to_end] })
    early = run_command("--budget 3 menu")
    expect early.exit_code == 3 and early.stdout.contains("Tiles not reached so far (1)\n  [Heat]")
    full = run_command("menu")
    expect full.exit_code == 1 and full.stdout.contains("Tiles never reached (1)\n  [Heat]")
  })
}

test "a prototype that can't be explored exits with 2" with scenarios {
  with_tool(() => {
    Exec.only_scripts = true
    Exec.register("menu", Script {})
    expect run_command("menu") == refusal("the prototype exited with code 0 before any press")
    expect run_command("nothing") == refusal("can't start nothing: no such file or folder")
  })
}

test "a first screen that changes is pointed out" with scenarios {
  with_tool(() => {
    Exec.register("menu", one_tile)
    Exec.register_once("menu", Script { steps: [:stdout("12:00"), :read_to_end] })
    result = run_command("menu")
    expect result.exit_code == 2 and result.stderr.contains(`row 1 was "12:00" and is "TV"`)
  })
}

test "a bad option is refused before anything starts" with scenarios {
  option = each(
    "--tries 1",
    "--home=",
    "--busy=",
    "--busy Loading --busy ' '",
    "--never-select=",
    "--never-select Buy --never-select ' '",
    "--budget=-1",
    "--highlight red",
    "--settle 0s",
    "--settle 5s",
    "--back x+y",
    "--columns 1001",
    "--rows 1001",
  )
  with_tool(() => {
    Exec.register("menu", one_tile)
    expect run_command("{option} menu").exit_code == 2 and Exec.calls.is_empty()
  })
}

test "a trap exits with 1, unless --home names its screen" with scenarios {
  with_tool(() => {
    Exec.register("menu", Script {
      steps: [:stdout("\u{1b}[7mSplash"), :read_until("\r"), :stdout("\rLobby "), :read_to_end],
    })

    trapped = run_command("menu")
    expect trapped.exit_code == 1 and trapped.stdout.contains("No way home (1)")
    expect run_command("--home Splash menu").exit_code == 1
    expect run_command("--home Lobby menu").exit_code == 0
  })
}

test "the texts of --never-select keep the select key from the prototype" with scenarios {
  with_tool(() => {
    Exec.register("menu", Script {
      steps: [:stdout("\u{1b}[7m[ Buy ]"), :read_until("\r")],
      code: 9,
    })

    expect run_command("menu").stdout.contains("Crashes (1)")

    // It's still a menu of one place.
    result = run_command("--never-select Rent --never-select Buy menu")
    expect result.exit_code == 3 and result.stdout.contains("with 10 presses")
    expect result.stdout.contains(`Select was skipped for "Buy" in 1 place.`)
    expect run_command("--help").stdout.contains("--never-select TEXT")
  })
}

// What a page shows, in a menu where select goes on to the next, and nothing leads back.
table Drawing | output: Str     | is_lit: Bool {
  plain       | "Heat"          | false
  bold        | "\u{1b}[1mHeat" | false
  empty_bar   | "\u{1b}[7m    " | false
  highlighted | "\u{1b}[7mHeat" | true
}

type Drawings = List<Drawing> where 1 <= it.size <= 3

test "a menu is only called sound if it has several pages, and one had a highlight" (
  pages: Drawings,
  is_cut_short: Bool,
  has_traps: Bool,
) with scenarios {
  var steps = List<ScriptStep>()
  for number, page in pages {
    steps.extend([
      :stdout("\u{1b}[m\u{1b}[H\u{1b}[2JPage{number}\r\n{page.output}"),
      :read_until("\r"),
    ])
  }

  // Select does nothing on the last page, and a budget of 0 shows only the first.
  steps[steps.size - 1] = :read_to_end
  seen = if is_cut_short { pages[..1] } else { pages[..] }
  is_clear = not (has_traps and seen.size > 1)
  is_lit = seen.any(page => page.is_lit)
  is_lone = is_lit and pages.size == 1 and not is_cut_short
  with_tool(() => {
    Exec.register("menu", Script { steps })
    budget = if is_cut_short { 0 } else { 5000 }
    result = run_command("--budget {budget} --home {if has_traps { "Page0" } else { "Page" }} menu")
    expect result.stdout.contains("No problems were found.")
      == (is_lit and is_clear and not is_lone)
    expect result.stdout.contains("Only one place was found.") == is_lone
    expect result.stdout.contains("Nothing was ever highlighted.") == not is_lit
    expect result.exit_code
      == if not is_clear { 1 } else if is_lit and seen.size > 1 { 0 } else { 3 }
  })
}
