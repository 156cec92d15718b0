// These draw real screens, and read the cautions back from the report.
import ./cells { TileShape }
import ./fake_slides { Slides }
import ./remote { Button, Prototype }
import ./report
import ./screen { Look }
import ./sketch { lit_if, shown }
import ./survey { Plan }

// A row is drawn from these. A tile has three parts, which may each be lit or not.
table Filler     | text: Str | is_word: Bool {
  letter         | "a"       | true
  accented       | "é"       | true
  wide           | "侍"      | true
  digit          | "7"       | true
  space          | " "       | false
  symbol         | "★"       | false
  empty_brackets | "[ ]"     | false
}

type Piece = filler(Filler, is_lit: Bool) | tile(title: u8, lit_parts: [Bool; 3])
type Slide = [[Piece; 5]; 2]
type Column = Int where 0 <= it < 5

data Part { text: Text, is_lit: Bool, is_word: Bool = false, title: Text? = none }

fn parts_of(row: [Piece]) -> List<Part> {
  row.flat_map(piece => match piece {
    :filler(filler, is_lit) => [Part { text: filler.text, is_lit, is_word: filler.is_word }]
    :tile(number, lit_parts) => List.filled_by(3, at => {
      title = "T{number}"
      Part { text: ["[", title[..], "]"][at], is_lit: lit_parts[at], title }
    })
  })
}

// A gap after each piece keeps its highlight from running on into the next, as a badge's does.
fn drawing_of(slide: Slide, gap: Str = "") -> Text {
  var drawing = ""
  for row in slide {
    for piece in row {
      for part in parts_of([piece]) { drawing.add(lit_if(part.is_lit, part.text)) }
      drawing.add(gap)
    }

    drawing.add("\n")
  }

  drawing
}

// Returns the titles of the tiles that have a part in the same lit run as a word.
fn doubtful_titles(row: [Piece]) -> List<Text> {
  parts = parts_of(row)
  var titles = List<Text>()
  for at, part in parts {
    title = part.title else continue
    for other_at, other in parts {
      between = parts[min(at, other_at)..=max(at, other_at)]
      if other.is_word and between.all(each_part => each_part.is_lit) { titles.push(title) }
    }
  }

  titles
}

test "the summary names the first tile whose highlight runs on into other words, and no other" (
  slides: [Slide; 3],
) {
  tiles = each(TileShape.all)
  views = List.filled_by(slides.size, number => {
    shown("Page {number}\n{drawing_of(slides[number])}", Look { tiles })
  })

  printed = with Prototype = Slides { views } {
    report.text(survey.run(Plan { home_text: "Page" }))
  }

  var expected = ""
  doubtful = slides.flat_map(slide => slide.flat_map(row => doubtful_titles(row)))
  if tiles is :brackets and doubtful.first() is some(title) {
    expected = "Highlighted text goes on outside [{title}], so titles may be wrong. See --tiles."
  }

  expect printed.lines().filter(line => line.starts_with("Highlighted")).join("\n") == expected
}

const stray_warning =
  "An arrow moved a highlight that's in no tile, so titles may be wrong. See --tiles."

// Returns which of a slide's pieces are lit tiles, and which are lit text outside them.
fn lit_pieces(slide: Slide) -> (List<Bool>, List<Bool>) {
  pieces = slide.flat_map(row => row.list())
  (
    pieces.map(piece => piece is :tile(_, lit_parts) and lit_parts.has(true)),
    pieces.map(piece => piece is :filler(filler, true) and filler is not :space),
  )
}

test "the summary warns just if an arrow changes the lit text beside the same lit tiles" (
  slide: Slide,
  row: Bool,
  column: Column,
  lit_parts: [Bool; 3],
) {
  var later = slide
  edit changed = later[if row { 1 } else { 0 }][column]
  changed = match changed {
    :filler(filler, _) => :filler(filler, lit_parts[0])
    :tile(title, _) => :tile(title, lit_parts)
  }

  (gap, next) = (each(" ", ""), each(Button.down, :select))
  views = [slide, later].map(version => shown("{drawing_of(version, gap)}A screen can't be blank."))
  printed = with Prototype = Slides { views, next } { report.text(survey.run(Plan {})) }

  (tiles, stray) = lit_pieces(slide)
  (later_tiles, later_stray) = lit_pieces(later)
  has_moved = next is :down and tiles.has(true) and tiles == later_tiles and stray != later_stray
  has_badge = printed.contains("Highlighted text goes on outside")
  expect printed.contains(stray_warning) == (has_moved and not has_badge)
}
