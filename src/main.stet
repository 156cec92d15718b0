// get-there [OPTIONS] PROGRAM [ARGUMENT...]
import cli
import io
import system
import extra/tui
import ./cells { TileShape }
import ./explorer { Tries }
import ./findings { Findings }
import ./highlight
import ./remote { Prototype }
import ./report
import ./screen { Look }
import ./session { Failure }
import ./survey { Plan, Survey }
import ./terminal { Setup, Side, Terminal }
import ./view { View }

// Every screen and title has the empty text, so all would be home, or busy, or skipped.
type ScreenText = Text where not it.is_blank(), "can't be blank"

type HighlightName = Text
  where highlight.parse(it) is not none,
    "has to be reverse, bold, underline, color:COLOR, background:COLOR or marker:CHARACTER"

// Explores a terminal prototype of a television menu with a remote's six buttons.
data Options {
  budget: Size = survey.default_budget,  // the most presses to spend on exploring
  tries: Tries = survey.default_tries,   // how often to try each button in each place
  map: Bool,                             // also print where each button leads from each place
  home: ScreenText?,                     // count any screen that shows this text as home
  // wait while a screen shows this text. A delay with no text of its own needs --settle
  busy: List<ScreenText>,
  never_select: List<ScreenText>,  // skip select where this text is highlighted
  // reverse, bold, underline, color:C, background:C or marker:M
  highlight: HighlightName = "reverse",
  tiles: TileShape = :brackets,  // how tiles are drawn
  ignore_row: List<tui.Dimension>,  // ignore this row, such as a clock's. The top one is 1
  select: tui.Keystroke = tui.Keystroke { key: :enter },  // the key for select
  back: tui.Keystroke = tui.Keystroke { key: :escape },  // the key for back
  columns: Side = 80,  // the terminal's width
  rows: Side = 24,  // the terminal's height
  settle: Duration = 50ms,  // how long a screen has to stay the same
  escape_wait: Duration = 150ms,  // the same, after the escape key
  patience: Duration = 5s,  // the longest wait for one screen
  program: cli.Setting,
  arguments: cli.Rest,
}
  where 0s < settle < patience, "--settle has to be above 0 and below --patience",
    escape_wait < patience, "--escape-wait has to be below --patience"

Options is cli.Cli {
  home as "--home TEXT"
  busy as "--busy TEXT"
  never_select as "--never-select TEXT"
  highlight as "--highlight STYLE"
  tiles as "--tiles"
  select as "--select KEY"
  back as "--back KEY"
  program as "PROGRAM"
  arguments as "ARGUMENT"
}

table Verdict  | exit_code: u8 {
  sound        | 0
  has_problems | 1
  no_report    | 2
  incomplete   | 3
}

fn verdict_on(found: Findings) -> Verdict {
  // A menu passes exactly when a highlight and a second place were seen, everything was tried and
  // no problem is listed.
  claim (result.exit_code == 0)
    == (found.saw_highlight()
      and found.place_count > 1
      and found.is_complete()
      and found.unreached.is_empty()
      and fault_count(found) == 0)
  claim (result.exit_code == 1)
    == (fault_count(found) > 0 or (found.is_complete() and not found.unreached.is_empty()))
  claim result.exit_code != 2

  if found.has_problems() { return :has_problems }
  if found.is_one_place() { return :incomplete }
  if found.is_complete() and found.saw_highlight() { :sound } else { :incomplete }
}

// These are problems even if the exploration is incomplete.
spec fn fault_count(found: Findings) -> Int {
  found.traps.size
    + found.skip_traps.size
    + found.jumps.size
    + found.lost.size
    + found.unreliable.size
    + found.crashes.size
}

fn Options.setup(self) -> Setup {
  Setup {
    program: @program.text(),
    arguments: @arguments.texts(),
    columns: @columns,
    rows: @rows,
    select: @select,
    back: @back,
    look: Look {
      highlight: highlight.parse(@highlight) else panic("its type checks it"),
      tiles: @tiles,
      ignored_rows: @ignore_row.map(row => Int(row)),
    },
    busy_texts: @busy.map(text => Text(text)),
    settle: @settle,
    escape_wait: @escape_wait,
    patience: @patience,
  }
}

fn run_survey(options: Options) -> Survey {
  var prototype = Terminal.new(options.setup())
  plan = Plan {
    budget: options.budget,
    tries: options.tries,
    home_text: options.home,
    never_select: options.never_select.map(text => Text(text)),
  }

  result = with Prototype = edit prototype { survey.run(plan) }
  prototype.stop()
  result
}

fn explain(failure: Failure) -> Text {
  match failure {
    :broken(why) => why
    :interrupted => "interrupted"
    :ended_at_start(ending) => "the prototype {report.ending_text(ending)} before any press"
    :restless_at_start =>
      "the first screen never settled. See --ignore-row and --patience, and also --busy"
    :blank_at_start => "the prototype showed nothing. See --patience"
    :start_changed(first, later) =>
      "a restart showed another first screen: {difference(first, later)}. "
        + "Use --ignore-row for a clock, and reset anything that the prototype saves"
  }
}

fn difference(first: View, later: View) -> Text {
  for row in 0..max(first.lines.size, later.lines.size) {
    before = first.lines.get(row) else ""
    after = later.lines.get(row) else ""
    if before != after {
      return "row {row + 1} was \"{before.trim()}\" and is \"{after.trim()}\""
    }
  }

  "the highlight is somewhere else"
}

fn give_up(message: Str) -> u8 {
  io.report(Verdict.no_report.exit_code, "get-there: {system.unquoted_line(message)}")
}

fn main() -> u8 {
  options = cli.read<Options>("get-there") catch e { return cli.report(e) }
  result = run_survey(options) catch failure { return give_up(explain(failure)) }
  var output = report.text(result)
  if options.map { output.add("\n{report.map_table(result)}") }
  io.write_stdout(output) catch e { return give_up("the report was cut short: {e}") }
  verdict_on(result.findings).exit_code
}
