import ./sketch { Press, drawn, sketch }
import ./view { View }

// How a menu shows a title with and without the highlight.
type Style = plain | marked | wrapped | cut | cut_with_dots | cut_and_marked

fn Style.shown(self, title: Str, is_lit: Bool) -> Text {
  if is_lit {
    return match self {
      :marked | :cut_and_marked => "* {title}"
      :wrapped => "« {title} » 1h57"
      else => title
    }
  }

  match self {
    :cut | :cut_and_marked if title.size > 5 => "{title.first_bytes(4)}…"
    :cut_with_dots if title.size > 5 => "{title.first_bytes(4).trim_end()} ..."
    else => title
  }
}

// A row of films. The arrows skip those that aren't `stops`, and it starts on the first that is.
const films: List<Text> = ["Heat", "The Fall", "Up", "Casablanca", "Vertigo"]
type Film = Int where 0 <= it < 5
type Stops = List<Film> where not it.is_empty()
data Strip { style: Style, scrolls: Bool, stops: Stops }

// If the row scrolls, just one film shows to the left of the highlight.
fn Strip.first_shown(self, at: Int) -> Int {
  if @scrolls { max(at - 1, 0) } else { 0 }
}

fn Strip.sight(self, at: Int) -> View {
  var drawing = ""
  for film in @first_shown(at)..films.size {
    drawing.add("{if film == at { ">" } else { " " }}[{@style.shown(films[film], film == at)}]")
  }

  drawn(drawing)
}

test "however the highlight changes a title, just the skipped tiles and skips are listed" (
  strip: Strip,
) {
  stops = Set.of(strip.stops).keys().sorted()
  var map = Atlas.new(strip.sight(stops[0])), skips = List<(Int, Button, Text)>()
  for id in 0..stops.size - 1 {
    (here, next) = (stops[id], stops[id + 1])
    _ = map.record(id, :right, :shows(strip.sight(next)))
    _ = map.record(id + 1, :left, :shows(strip.sight(here)))
    if next == here + 1 { continue }

    // A move that scrolls its first tile off the screen isn't judged.
    if not strip.scrolls {
      skips.push((id, :right, strip.style.shown(films[here + 1], false)))
    }

    skips.push((id + 1, :left, strip.style.shown(films[next - 1], false)))
  }

  var skipped = List<Text>()
  for film in strip.first_shown(stops[0])..films.size {
    if not stops.has(film) { skipped.push(strip.style.shown(films[film], false)) }
  }

  found = of(map, none, 2)
  expect found.unreached.map(missed => missed.tile.title) == skipped
  expect found.jumps.map(jump => {
    :passes_over(tile) = jump.surprise else panic("a skip isn't {jump.surprise}")
    (Int(jump.leg.from), jump.leg.button, tile.title)
  }) == skips
}

test "each button is listed and counted for its own place" {
  up = Press { from: 1, button: :up, to: :room(0) }
  back = Press { from: 2, button: :back, to: :restless }
  found = of(sketch(2, [up, Press { ..up, to: :quits }, back, back]), none, 2)
  expect found.unreliable == [ButtonAt { place: 1, button: :up }]
  expect found.restless == [ButtonAt { place: 2, button: :back }]
  expect found.crashes.is_empty() and found.untried == 14 and found.unrepeated == 2
}
