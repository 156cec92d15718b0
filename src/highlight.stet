// The ways that a prototype may show which tile has the focus.
import codec
import extra/tui

pub type Highlight =
  | reverse
  | bold
  | underline
  | color(tui.Color)
  | background(tui.Color)
  | marker(Text)  // A character that's drawn in front of the title.

// The eight basic colors, which a program may also ask for by these numbers.
const basic_colors: List<(Text, tui.Color)> = [
  ("black", :black),
  ("red", :red),
  ("green", :green),
  ("yellow", :yellow),
  ("blue", :blue),
  ("magenta", :magenta),
  ("cyan", :cyan),
  ("white", :white),
]

pub fn Highlight.matches(self, style: tui.Style) -> Bool {
  match self {
    :reverse => style.reverse
    :bold => style.bold
    :underline => style.underline
    :color(color) => canonical(style.color) == color
    :background(color) => canonical(style.background) == color
    :marker(_) => false
  }
}

fn canonical(color: tui.Color) -> tui.Color {
  if color is :numbered(n) and n < basic_colors.size { basic_colors[n].1 } else { color }
}

// Reads a style as it's written on the command line, such as "bold" or "background:blue".
pub fn parse(text: Str) -> Highlight? {
  match text.cut(':') {
    ("reverse", none) => :reverse
    ("bold", none) => :bold
    ("underline", none) => :underline
    ("color", some(color)) => :color(try parse_color(color))
    ("background", some(color)) => :background(try parse_color(color))
    ("marker", some(marker)) if marker.char_count() == 1 and marker != " " => :marker(marker)
    else => none
  }
}

fn parse_color(text: Str) -> tui.Color? {
  if basic_colors.first_where(((name, _)) => name == text) is some((_, color)) { return color }
  if text.strip_prefix("#") is some(digits) {
    some([red, green, blue]) = codec.from_hex(digits) else return none
    return :rgb(red, green, blue)
  }

  canonical(:numbered(try u8.of(try text.parse_digits(10))))
}

test parse {
  "bold"               => :bold
  "color:red"          => :color(:red)
  "color:1"            => :color(:red)
  "background:208"     => :background(:numbered(208))
  "background:#ff8000" => :background(:rgb(255, 128, 0))
  "marker:▶"           => :marker("▶")
  "marker:"            => none
  "color:256"          => none
  "color:#fff"         => none
  "color"              => none
  "bold:red"           => none
}
