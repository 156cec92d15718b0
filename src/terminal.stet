// Runs the real prototype on a pseudo-terminal, and watches its screen until it settles.
import exec
import net
import tasks
import extra/tui
import ./activity { Vigil }
import ./remote { Button, Ending, Prototype, Sight }
import ./screen { Look }
import ./view { View }

// A terminal's width or height. Each of its cells takes memory.
pub type Side = Int where 1 <= it <= 1000

pub data Setup {
  program: Text,
  arguments: List<Text>,
  columns: Side,
  rows: Side,
  select: tui.Keystroke,
  back: tui.Keystroke,
  look: Look,
  busy_texts: List<Text>,  // A screen that shows any of these isn't an answer yet.
  settle: Duration,        // A screen has settled once it's unchanged for this long.
  escape_wait: Duration,   // The same, after Esc, which a program can't tell from an arrow at once.
  patience: Duration,      // The longest wait for one screen.
}

// A Linux terminal holds no more than this many unread bytes.
const terminal_capacity = 68 << 10

const poll_interval = 5ms

pub type Terminal { setup: Setup, running: Running? = none }

// Dropping this kills the prototype and all that it started.
type Running { child: exec.Child, master: net.ConnId, pane: tui.Pane, vigil: Vigil = Vigil.new() }

pub fn Terminal.new(take setup: Setup) -> Terminal { Terminal { setup } }

pub Terminal is Prototype {
  fn restart(edit self) -> Prototype.restart {
    claim if result is :saw(:shows(view)) { shows_none_of(view, old @setup.busy_texts) }

    @stop()
    @running = launch(@setup) catch CantStart(e) { return :broken(e.why) }
    edit running = @running else panic("it was just started")
    :saw(running.settle(@setup, @setup.settle, is_starting: true) else return :canceled)
  }

  fn press(edit self, button: Button) -> Prototype.press {
    claim if result is :saw(:shows(view)) { shows_none_of(view, old @setup.busy_texts) }

    edit running = @running else panic("a press follows a start")
    stroke = @setup.keystroke(button)
    running.vigil.note_press()
    running.send(running.pane.encode_event(:key(stroke.key, stroke.mods), 0, 0))
    quiet = if stroke.key is :escape {
      max(@setup.settle, @setup.escape_wait)
    } else {
      @setup.settle
    }

    :saw(running.settle(@setup, quiet, is_starting: false) else return :canceled)
  }
}

// Only a screen that a start or a press returns can become a place, so a busy one never does.
spec fn shows_none_of(view: View, texts: [Text]) -> Bool {
  every text in texts {
    every line in view.lines { not line.contains(text) }
  }
}

// The prototype gets no chance to save anything that would change its next start.
pub fn Terminal.stop(edit self) {
  if @running.take() is some(running) { _ = exec.stop(running.child, :kill, 0s) }
}

fn Setup.keystroke(self, button: Button) -> tui.Keystroke {
  match button {
    :up => tui.Keystroke { key: :up }
    :down => tui.Keystroke { key: :down }
    :left => tui.Keystroke { key: :left }
    :right => tui.Keystroke { key: :right }
    :select => @select
    :back => @back
  }
}

data CantStart { why: Text }

fn launch(setup: Setup) -> Running {
  // It gets a terminal of its own, and all that it starts is killed along with it.
  claim before exec.start(_, start) {
    start.input is :terminal
      and start.output is :terminal
      and start.error is :terminal
      and start.group is :tree(_)
  }

  options = exec.Start {
    input: :terminal,
    output: :terminal,
    error: :terminal,
    rows: setup.rows,
    columns: setup.columns,
    group: :tree(0s),
    input_permit: exec.any_input(),
    settings: [
      exec.EnvVar { name: "TERM", value: "xterm-256color" },
      exec.EnvVar { name: "ESCDELAY", value: "10" },  // Otherwise curses holds Esc for a second.
      exec.unset("LINES"),
      exec.unset("COLUMNS"),
    ],
  }

  child = match exec.start(exec.any_program(setup.program, setup.arguments), options) {
    :started(started) => started
    :not_runnable => fail CantStart { why: "can't start {setup.program}: it isn't a program" }
    :failed(cause) => fail CantStart { why: "can't start {setup.program}: {cause}" }
  }

  master = Exec.stream(child, :input) else panic("the input is a terminal")
  Running { child, master, pane: tui.Pane.new(setup.columns, setup.rows, 0) }
}

// This never waits. If the terminal is full, the prototype has stopped reading, and if it's closed,
// the next read says so. Either way the bytes would have had no effect.
fn Running.send(self, bytes: [u8]) {
  if not bytes.is_empty() { _ = Net.write_some(@master, bytes) }
}

fn Running.view(self, look: Look) -> View { screen.read(@pane.frame(0), look) }

// Waits until a view that isn't busy has been unchanged for `quiet`, and the prototype is at rest.
// It goes by the view and not by the output, because many programs redraw all the time. Returns
// none if this task is canceled.
fn Running.settle(edit self, setup: Setup, quiet: Duration, is_starting: Bool) -> Sight? {
  claim if result is some(:shows(view)) { shows_none_of(view, setup.busy_texts) }

  began = Clock.monotonic()
  var latest = @view(setup.look), changed_at = began
  loop {
    // These come before the read, so that nothing that was written by then is missed.
    now = Clock.monotonic()
    is_at_rest = now - changed_at >= quiet and @vigil.observe(activity.of(Exec.pid(@child)))

    match @take_output() {
      :some_output => {
        seen = @view(setup.look)
        if seen != latest {
          latest = seen
          changed_at = Clock.monotonic()
          @vigil.note_drawing()
        }
      }
      :no_output => {}
      :closed => return :ended(@ending(setup.patience))
      :canceled => return none
    }

    is_quiet = now - changed_at >= quiet
    is_busy = setup.busy_texts.any(text => latest.shows(text))
    if now - began >= setup.patience {
      has_settled = is_quiet and not is_busy and not @vigil.is_in_one_nap()
      return if has_settled { :shows(latest) } else { :restless }
    }

    is_unfinished = is_busy or @pane.is_updating() or (is_starting and latest.is_blank())
    if is_quiet and is_at_rest and not is_unfinished { return :shows(latest) }
  }
}

type ReadResult = some_output | no_output | closed | canceled

// Waits briefly for output, draws what the terminal holds, and answers any queries in it.
fn Running.take_output(edit self) -> ReadResult {
  var output = List<u8>()
  match tasks.limit_waits(poll_interval, () => Net.read(@master, edit output, terminal_capacity)) {
    :ok(_) => {}
    :timed_out => return :no_output
    :closed | :malformed => return :closed
    :canceled => return :canceled
  }

  // One read gives only a few KB. If the terminal has closed, the next call finds that out.
  while output.size < terminal_capacity {
    :ok(count) = Net.read_some(@master, edit output, terminal_capacity) else break
    if count == 0 { break }
  }

  @send(@pane.push(output).bytes)
  :some_output
}

fn Running.ending(self, patience: Duration) -> Ending {
  match tasks.limit_waits(patience, () => exec.wait_for_end(@child)) {
    :exited(code) => :exited(code)
    :killed(signal) => :killed(signal)
    :timed_out => :hung_up
    :gone => panic("a prototype is only waited for once")
  }
}
