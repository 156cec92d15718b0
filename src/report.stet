// Writes a survey as text for people.
import unicode
import ./atlas { Move, Outcome, PlaceId }
import ./cautions { Caution }
import ./findings { ButtonAt, Trap }
import ./remote { Button, Ending }
import ./survey { Survey }
import ./view { Tile, View }

pub fn text(survey: Survey) -> Text {
  unreached_heading = if survey.findings.is_complete() {
    "Tiles never reached"
  } else {
    "Tiles not reached so far"
  }

  sections = [
    summary(survey),
    section(unreached_heading, unreached_entries(survey)),
    section("No way home", trap_entries(survey, survey.findings.traps)),
    section(
      "No way home without a skipped select",
      trap_entries(survey, survey.findings.skip_traps),
    ),
    section("Surprising jumps", jump_entries(survey)),
    section("Back loses the viewer's place", lost_entries(survey)),
    section("Unreliable buttons", unreliable_entries(survey)),
    section("Crashes", crash_entries(survey)),
    section("Screens that never settled", restless_entries(survey)),
    title_table(survey),
  ]

  sections.filter(part => not part.is_empty()).join("\n")
}

fn summary(survey: Survey) -> Text {
  var lines = "Found {places(survey.map.places.size)} with "
    + "{presses(survey.exploring_presses)} of a budget of {survey.plan.budget.with_commas()}. "
    + "Replaying the routes took {presses(survey.replaying_presses)}.\n"

  found = survey.findings
  if found.is_complete() {
    button = if found.has_skipped() { "allowed button" } else { "button" }
    lines.add("Every {button} was tried at least {survey.plan.tries} times in every place.\n")
  } else {
    lines.add("INCOMPLETE: there may be more places, more problems and shorter routes. Buttons ")
    lines.add("never tried: {found.untried}. Tried too few times: {found.unrepeated}. ")
    lines.add("Never settled: {found.restless.size}.\n")
  }

  for skip in found.skips {
    lines.add("Select was skipped for \"{skip.text}\" in {places(skip.place_count)}.\n")
  }

  if not found.saw_highlight() {
    lines.add("Nothing was ever highlighted. See --highlight.\n")
  }

  for caution in found.cautions { lines.add("{caution_text(caution)}\n") }

  if found.is_one_place() {
    lines.add("Only one place was found. See --highlight.\n")
  } else if found.saw_highlight() and not found.has_problems() {
    lines.add("No problems were found.\n")
  }

  lines
}

fn caution_text(caution: Caution) -> Text {
  match caution {
    :only_lit_tiles =>
      "Only highlighted tiles were seen, so unreached ones can't be listed. See --tiles."
    :home_not_seen => "No screen showed the text of --home, so only the start is home."
    :badge(title) =>
      "Highlighted text goes on outside [{title}], so titles may be wrong. See --tiles."
    :stray_highlight_moved =>
      "An arrow moved a highlight that's in no tile, so titles may be wrong. See --tiles."
  }
}

// An entry is a headline and its details, one to a line.
type Entry = List<Text>

fn section(heading: Str, entries: [Entry]) -> Text {
  if entries.is_empty() { return "" }
  var lines = "{heading} ({entries.size})\n"
  for entry in entries { lines.add("  {entry.join("\n    ")}\n") }
  lines
}

fn unreached_entries(survey: Survey) -> List<Entry> {
  survey.findings.unreached.map(found => {
    name = tile_name(survey.map.places[found.places[0]].view, found.tile)
    shown_at = place_name(survey, nearest(survey, found.places))
    var entry: Entry = ["{name}, shown at {shown_at}", route_line(survey, found.places)]
    if survey.findings.titles.any(title => title.text == found.tile.title) {
      entry.push("Another tile with this title was reached.")
    }

    entry
  })
}

// Returns the place that a goal's route leads to, or its first if it has no route.
fn nearest(survey: Survey, goal: [PlaceId]) -> PlaceId {
  survey.route_to(goal)?.destination() else goal[0]
}

fn trap_entries(survey: Survey, traps: [Trap]) -> List<Entry> {
  traps.map(trap => {
    first = nearest(survey, trap.places)
    var entry: Entry = [place_name(survey, first), route_line(survey, trap.places)]
    for leg in trap.entrances {
      entry.push("entered by {leg.button} at {place_name(survey, leg.from)}")
    }

    for id in trap.places {
      if id != first { entry.push("also trapped: {place_name(survey, id)}") }
    }

    if survey.findings.unreliable.any(at => trap.places.has(at.place)) {
      entry.push("It has an unreliable button, which might lead out some other time.")
    }

    for line in survey.map.places[first].view.lines { entry.push(copy "| {line}".trim_end()) }
    entry
  })
}

fn jump_entries(survey: Survey) -> List<Entry> {
  survey.findings.jumps.map(jump => {
    before = survey.map.places[jump.leg.from].view
    after = survey.map.places[jump.leg.to].view
    target = after.focus.map(tile => tile_name(after, tile)).join(" ")
    what_happens = match jump.surprise {
      :vanishes => "the highlight disappears"
      :wrong_way => "goes to {target}, which isn't that way"
      :passes_over(tile) => "goes to {target}, and not to {tile_name(before, tile)}"
      :passes_newcomer(tile) => "goes to {target}, and not to {tile_name(after, tile)}"
    }

    button_entry(
      survey,
      ButtonAt { place: jump.leg.from, button: jump.leg.button },
      ": {what_happens}",
    )
  })
}

fn lost_entries(survey: Survey) -> List<Entry> {
  survey.findings.lost.map(lost => {
    what_happens = ": back at {place_name(survey, lost.back.from)} "
      + "goes to {place_name(survey, lost.back.to)}"
    button_entry(survey, ButtonAt { place: lost.place, button: :select }, what_happens)
  })
}

fn unreliable_entries(survey: Survey) -> List<Entry> {
  survey.findings.unreliable.map(at => {
    var entry = button_entry(survey, at, "")
    for outcome in survey.map.places[at.place].move(at.button).outcomes {
      entry.push("sometimes {outcome_text(survey, at.place, outcome)}")
    }

    entry
  })
}

fn crash_entries(survey: Survey) -> List<Entry> {
  survey.findings.crashes.map(crash => {
    button_entry(survey, crash.at, ": the prototype {ending_text(crash.ending)}")
  })
}

fn restless_entries(survey: Survey) -> List<Entry> {
  survey.findings.restless.map(at => button_entry(survey, at, ""))
}

fn button_entry(survey: Survey, at: ButtonAt, what_happens: Str) -> Entry {
  ["{at.button} at {place_name(survey, at.place)}{what_happens}", route_line(survey, [at.place])]
}

// The nearest titles come first, and those with no route last.
fn title_table(survey: Survey) -> Text {
  if survey.findings.titles.is_empty() { return "" }
  var rows = survey.findings.titles.map(title => (survey.route_to(title.places)?.size(), title))
  rows.sort_by(((size, title)) => (size is none, size else 0, title.text[..]))

  cells: List<List<Text>> = rows.map(((size, title)) => {
    [if size is some(n) { "{n}" } else { "?" }, title.text, route_text(survey, title.places)]
  })

  titled_table("Fewest presses found for each title ({rows.size})", cells, [:right])
}

// Returns a table of where each button leads from each place.
pub fn map_table(survey: Survey) -> Text {
  var heading: List<Text> = Button.all.map(button => "{button}")
  heading.push("from")

  var rows: List<List<Text>> = [heading]
  for id, place in survey.map.places {
    var row = Button.all.map(button => move_cell(id, place.move(button)))
    row.push(place_name(survey, id))
    rows.push(row)
  }

  skipped = if survey.findings.has_skipped() { ", - was skipped" } else { "" }
  titled_table("Where each button leads (. stays put, ? was never tried{skipped})", rows, [])
}

fn move_cell(from: PlaceId, move: Move) -> Text {
  if move.is_skipped { return "-" }
  if move.tries == 0 { return "?" }
  if move.has_several_results() and not move.is_unreliable() { return "return" }
  names: List<Text> = move.outcomes.map(outcome => match outcome {
    :place(id) => if id == from { "." } else { "#{id}" }
    :ended(ending) => if ending.is_crash() { "crash" } else { "quit" }
    :restless => "restless"
  })

  names.join("/")
}

fn titled_table(heading: Str, rows: [List<Text>], alignments: [unicode.Align]) -> Text {
  var lines = "{heading}\n"
  for line in unicode.format_table(rows, alignments).lines() { lines.add("  {line}\n") }
  lines
}

// Names a place by its number, its highlight and the first line that has words.
fn place_name(survey: Survey, id: PlaceId) -> Text {
  view = survey.map.places[id].view
  var name = "#{id}"
  for tile in view.focus { name.add(" {tile_name(view, tile)}") }
  if view.lines.first_where(line => line.chars.any(unicode.is_letter)) is some(heading) {
    name.add(" on \"{heading.words().list().join(" ")}\"")
  }

  name
}

// Says where a tile is if its title isn't enough.
fn tile_name(view: View, tile: Tile) -> Text {
  if view.tiles.count(other => other.title == tile.title) == 1 { return "[{tile.title}]" }
  "[{tile.title}] (row {tile.area.top + 1}, column {tile.area.left + 1})"
}

fn outcome_text(survey: Survey, from: PlaceId, outcome: Outcome) -> Text {
  match outcome {
    :place(id) => if id == from { "does nothing" } else { "leads to {place_name(survey, id)}" }
    :ended(ending) => "the prototype {ending_text(ending)}"
    :restless => "the screen never settles"
  }
}

pub fn ending_text(ending: Ending) -> Text {
  match ending {
    :exited(code) => "exited with code {code}"
    :killed(signal) => "was killed by signal {signal}"
    :hung_up => "closed its terminal"
  }
}

fn route_line(survey: Survey, goal: [PlaceId]) -> Text { "route: {route_text(survey, goal)}" }

fn route_text(survey: Survey, goal: [PlaceId]) -> Text {
  route = survey.route_to(goal) else return "(none could be replayed)"
  if route.size() == 0 { return "(the start)" }
  warning = if route.is_reliable(survey.map) { "" } else { " (uses an unreliable button)" }
  "{buttons_text(route.buttons())}{warning}"
}

fn buttons_text(buttons: [Button]) -> Text {
  var words = List<Text>()
  for run in buttons.chunks_by(button => button) {
    words.push(if run.size == 1 { "{run[0]}" } else { "{run[0]} x{run.size}" })
  }

  words.join(", ")
}

fn places(count: Int) -> Text { count.with_noun("place", "places") }

fn presses(count: Int) -> Text { count.with_noun("press", "presses") }
