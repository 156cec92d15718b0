import exec { FakeExec, FakeStreams, Script, ScriptStep, Scripts }
import system { FakeDisk }

with Exec, Scripts = FakeExec.new(), Net = FakeStreams.new()
with Fs, Disk, FileInfo, FileControl = FakeDisk.new()

const usual = Setup {
  program: "menu",
  arguments: [],
  columns: 20,
  rows: 4,
  select: tui.Keystroke { key: :enter },
  back: tui.Keystroke { key: :escape },
  look: Look { ignored_rows: [4] },
  busy_texts: ["Loading", "Please wait"],
  settle: 50ms,
  escape_wait: 150ms,
  patience: 2s,
}

// Returns what's seen at the start and after each press, of a prototype that takes these steps.
fn sights(steps: [ScriptStep], buttons: [Button], code: Int = 0) -> List<Text> {
  Exec.register("menu", Script { steps, code })
  var seen = List<Text>()
  with Prototype = Terminal.new(usual) {
    :saw(first) = Prototype.restart() else panic("it didn't start")
    seen.push(summary(first))
    for button in buttons {
      :saw(sight) = Prototype.press(button) else panic("it broke")
      seen.push(summary(sight))
    }
  }

  seen
}

fn summary(sight: Sight) -> Text {
  if sight is :shows(view) { view.lines.join("/") } else { "{sight}" }
}

const idle = ScriptStep.sleep(1h)

test "a slow start is waited for, and so is the rest of a drawing" {
  expect sights([:sleep(1s), :stdout("a"), :sleep(40ms), :stdout("b"), idle], []) == ["ab"]
  expect sights([:stdout("\u{1b}[?2026ha"), :sleep(1s), :stdout("b\u{1b}[?2026l"), idle], [])
    == ["ab"]
}

test "buttons are sent as the keys that the prototype's modes ask for" {
  _ = sights(
    [:stdout("a"), :read_until("\r"), :stdout("\u{1b}[?1h"), :read_to_end],
    [:up, :select, :left, :back],
  )
  expect Exec.stdin_of(0) == "\u{1b}[A\r\u{1b}OD\u{1b}"
}

test "the answer to Esc may take longer" {
  expect sights([:stdout("a"), :read_until("\u{1b}"), :sleep(120ms), :stdout("b"), idle], [:back])
    == ["a", "ab"]
}

test "a question about the cursor is answered" {
  expect sights([:stdout("\u{1b}[6n"), :read_until("R"), :stdout("a"), idle], []) == ["a"]
}

// Returns steps that draw these frames in turn, for longer than anyone waits.
fn animation(frames: [Text]) -> List<ScriptStep> {
  var steps = List<ScriptStep>()
  for tick in 0..150 {
    steps.extend([:stdout("\r{frames[tick % frames.size]}"), :sleep(20ms)])
  }

  steps
}

test "a screen that's redrawn the same has settled, and one that keeps changing is restless" {
  began = Clock.monotonic()
  expect sights(animation(["a"]), []) == ["a"] and Clock.monotonic() - began < 100ms
  expect sights(animation(["a", "b"]), []) == ["restless"]
}

test "an exit is seen, with its code" {
  expect sights([:stdout("a"), :read_until("\r")], [:select], code: 3) == ["a", "ended(exited(3))"]
}

// What a prototype may show for a while, and whether `usual` takes it to be busy.
table Notice  | drawing: Str            | lines: Str           | is_busy: Bool {
  first_text  | "Loading..."            | "Loading..."         | true
  second_text | "TV\r\n- Please wait -" | "TV/- Please wait -" | true
  highlighted | "\u{1b}[7m[ Loading ]"  | "[ Loading ]"        | true
  two_styles  | "Load\u{1b}[1ming"      | "Loading"            | true
  lower_case  | "loading"               | "loading"            | false
  two_rows    | "Please\r\nwait"        | "Please/wait"        | false
  ignored_row | "TV\u{1b}[4HLoading"    | "TV"                 | false
}

// Each lasts longer than a screen takes to settle, and no sum of them is close to the patience.
type Beats = Int where 1 <= it <= 8
const beat = 300ms

data Phase { notice: Notice, beats: Beats }

fn drawing_step(drawing: Str) -> ScriptStep { :stdout("\u{1b}[m\u{1b}[H\u{1b}[2J{drawing}") }

test "the answer is the first screen that isn't busy, and it comes as soon as that settles" (
  phases: List<Phase>,
  button: Button?,
  crashes: Bool,
) {
  var steps: List<ScriptStep> = [], expected: Text? = none, busy_for = 0s
  if button is some(pressed) {
    steps.extend([:stdout("Home"), :read_until(if pressed is :select { "\r" } else { "\u{1b}" })])
  }

  for phase in phases {
    steps.extend([drawing_step(phase.notice.drawing), :sleep(beat * phase.beats)])
    if expected is not none { continue }
    if phase.notice.is_busy {
      busy_for += beat * phase.beats
    } else {
      expected = phase.notice.lines
    }
  }

  if not crashes { steps.extend([drawing_step("Page"), idle]) }
  last: Text = if crashes { "ended(exited(3))" } else { "Page" }

  began = Clock.monotonic()
  seen = sights(steps, if button is some(pressed) { [pressed] } else { [] }, code: 3)
  expect seen.last() == if busy_for > usual.patience { "restless" } else { expected else last }
  expect Clock.monotonic() - began < min(busy_for, usual.patience) + 250ms
}
