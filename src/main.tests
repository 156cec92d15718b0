// These tests run the real main on a simulated machine. The scripts in test/ use real prototypes.
import exec { Script }
import server/scenarios { CommandResult, run_command }

const one_tile = Script { steps: [:stdout("TV\r\n\u{1b}[7m[ Up ]"), :read_to_end] }

fn with_tool(scene: fn()) { scenarios.run(main, autostart: false, scene) }

fn refusal(message: Str) -> CommandResult {
  CommandResult { exit_code: 2, stderr: "get-there: {message}\n" }
}

test "a sound menu exits with 0, and options after the program are its own" with scenarios {
  with_tool(() => {
    Exec.register("menu", one_tile)
    result = run_command("--tries 3 menu --budget 1")
    expect result.exit_code == 0 and result.stdout.contains("with 18 presses")
    expect result.stdout.ends_with("  0  Up  (the start)\n")
    expect Exec.calls[0] == ["menu", "--budget", "1"]
  })
}

test "a spent budget exits with 3" with scenarios {
  with_tool(() => {
    Exec.register("menu", one_tile)
    expect run_command("--budget 11 menu").exit_code == 3
  })
}

test "an unreached tile is only a problem once every button has been tried" with scenarios {
  with_tool(() => {
    Exec.register("menu", Script { steps: [:stdout("[ Heat ] \u{1b}[7m[ Up ]"), :read_to_end] })
    early = run_command("--budget 3 menu")
    expect early.exit_code == 3 and early.stdout.contains("Tiles not reached so far (1)\n  [Heat]")
    full = run_command("menu")
    expect full.exit_code == 1 and full.stdout.contains("Tiles never reached (1)\n  [Heat]")
  })
}

test "a prototype that can't be explored exits with 2" with scenarios {
  with_tool(() => {
    Exec.only_scripts = true
    Exec.register("menu", Script {})
    expect run_command("menu") == refusal("the prototype exited with code 0 before any press")
    expect run_command("nothing") == refusal("can't start nothing: no such file or folder")
  })
}

test "a first screen that changes is pointed out" with scenarios {
  with_tool(() => {
    Exec.register("menu", one_tile)
    Exec.register_once("menu", Script { steps: [:stdout("12:00"), :read_to_end] })
    result = run_command("menu")
    expect result.exit_code == 2 and result.stderr.contains(`row 1 was "12:00" and is "TV"`)
  })
}

test "a bad option is refused before anything starts" with scenarios {
  option = each(
    "--tries 1",
    "--home=",
    "--busy=",
    "--busy Loading --busy ' '",
    "--budget=-1",
    "--highlight red",
    "--settle 0s",
    "--settle 5s",
    "--back x+y",
  )
  with_tool(() => {
    Exec.register("menu", one_tile)
    expect run_command("{option} menu").exit_code == 2 and Exec.calls.is_empty()
  })
}

test "a trap exits with 1, unless --home names its screen" with scenarios {
  with_tool(() => {
    Exec.register("menu", Script {
      steps: [:stdout("Splash"), :read_until("\r"), :stdout("\rLobby "), :read_to_end],
    })

    trapped = run_command("menu")
    expect trapped.exit_code == 1 and trapped.stdout.contains("No way home (1)")
    expect run_command("--home Splash menu").exit_code == 1
    expect run_command("--home Lobby menu").exit_code == 0
  })
}
