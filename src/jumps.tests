import ./sketch { drawn }

fn verdict(before: Str, button: Button, after: Str) -> Text {
  match judge(drawn(before), button, drawn(after)) {
    none => "fine"
    some(:passes_over(tile)) => "passes {tile.title}"
    some(:passes_newcomer(tile)) => "passes newcomer {tile.title}"
    some(surprise) => "{surprise}"
  }
}

// Returns this grid with one tile highlighted.
fn at(title: Str) -> Text {
  " [a] [b] [c]\n [d] [e] [f]\n [g] [h]".replace(" [{title}", ">[{title}")
}

test "a step to a neighbor is fine, and so is wrapping around" {
  (from, button, to) = each(
    ("e", Button.up, "b"),
    ("e", Button.down, "h"),
    ("e", Button.left, "d"),
    ("e", Button.right, "f"),
    ("f", Button.down, "h"),
    ("c", Button.right, "a"),
    ("a", Button.up, "g"),
  )
  expect verdict(at(from), button, at(to)) == "fine"
}

test "a move against or across the arrow goes the wrong way" {
  expect verdict(at("e"), :right, at(each("d", "b", "h"))) == "wrong_way"
  expect verdict(at("c"), :right, at(each("b", "d"))) == "wrong_way"
}

test "a move may pass over the obvious tile, or veer off beside it" {
  expect verdict(at("a"), :right, at("c")) == "passes b"
  expect verdict(at("g"), :up, at("a")) == "passes d"
  expect verdict(at("c"), :down, at("d")) == "passes f"
}

test "any tile under a wide one is fine" {
  expect verdict(">[ the big one ]\n [a] [b] [c]", :down, " [ the big one ]\n [a] [b]>[c]")
    == "fine"
}

test "any tile that was under a wide one is fine, wherever it ends up" {
  before = ">[ the big one ]\n [a] [b] [c] [d] [e] [f]"
  expect verdict(before, :down, " [x] [y] [z] [ the big one ]\n [a] [b]>[c] [d] [e] [f]") == "fine"
}

test "the tile that was passed over may have scrolled away, or only just appeared" {
  expect verdict(">[a]\n [b] [c] [d]", :down, " [a]\n [c]>[d]") == "passes b"
  expect verdict(" [a]>[b]", :right, " [b] [c]>[d]") == "passes newcomer c"
}

test "a namesake of the next tile isn't that tile" {
  expect verdict(">[a] [all] [b] [all]", :right, " [a] [all] [b]>[all]") == "passes all"
}

test "a scrolling row is judged as it ends up" {
  expect verdict(" [a]>[b] [c]", :right, " [b]>[c] [d]") == "fine"
  expect verdict(" [a] [b]>[c]", :right, ">[x] [y] [z]") == "fine"
  expect verdict(" [a]>[b] [c]", :right, " [b] [c]>[d]") == "passes c"
}

test "a move straight down is fine, though the row that it leaves scrolls back" {
  before = " [B]>[C] [D]\n [E] [F] [G]"
  expect verdict(before, :down, " [A] [B] [C]\n [E]>[F] [G]") == "fine"
  expect verdict(before, :down, " [A] [B] [C]\n>[E] [F] [G]") == "passes F"
}

test "a skip is seen though the highlight adds to a tile's text" {
  expect verdict(">[* a] [b] [c]", :right, " [a] [b]>[* c]") == "passes b"
}

test "a move straight down is fine, though the tiles change their widths" {
  before = " [a]>[The Fall of Rome] [b]\n [c] [d] [Ver…] [e]"
  expect verdict(before, :down, " [a] [The…] [b]\n [c] [d]    >[Vertigo] [e]") == "fine"
}

test "a move isn't judged if its first tile has moved and has a namesake" {
  expect verdict(" [x]>[a] [b] [c]\n [a]", :right, " [a] [b]>[c]\n\n\n\n\n\n [a]") == "fine"
}

test "a plain list has directions too" {
  expect verdict("> One\n  Two", :down, "  One\n> Two") == "fine"
  expect verdict("> One\n  Two", :right, "  One\n> Two") == "wrong_way"
}

test "an arrow shouldn't lose the highlight, but select may" {
  expect verdict(at("a"), :left, at("none")) == "vanishes"
  expect verdict(at("a"), :select, at("none")) == "fine"
}

test "a tab that stays highlighted doesn't hide a lost highlight" {
  expect verdict(">[Films]\n [a]>[b]", :right, ">[Films]\n [a] [b]") == "vanishes"
}

test "a title bar doesn't hide a lost highlight" {
  expect verdict(">My TV\n\n>[a] [b]", :up, ">My TV\n\n [a] [b]") == "vanishes"
  expect verdict(">12:00\n\n>[a] [b]", :up, ">12:01\n\n [a] [b]") == "vanishes"
}

// Nine tiles, numbered row by row. Wherever the rows are, each tile has the same number.
type Shift = Int where 0 <= it <= 2
data Layout { top: Shift, shifts: [Shift; 3] }

fn Layout.cell_of(self, tile: Int) -> (Int, Int) { (tile / 3, tile % 3 + @shifts[tile / 3]) }

fn Layout.view(self, highlighted: Int) -> View {
  var drawing = "\n".repeat(@top)
  for tile in 0..9 {
    if tile % 3 == 0 { drawing.add("\n" + "    ".repeat(@shifts[tile / 3])) }
    drawing.add(if tile == highlighted { ">[{tile}]" } else { " [{tile}]" })
  }

  drawn(drawing)
}

// Returns the tiles that a viewer sees in a straight line from this one, nearest first.
fn Layout.seen_from(self, tile: Int, down: Int, right: Int) -> List<Int> {
  (row, column) = @cell_of(tile)
  [1, 2].filter_map(steps => {
    List
      .filled_by(9, other => other)
      .find_where(other => @cell_of(other) == (row + steps * down, column + steps * right))
  })
}

test "however the rows move, the expected tile is the one that was next before the press" (
  before: Layout,
  after: Layout,
) {
  arrows = [(Button.up, -1, 0), (Button.down, 1, 0), (Button.left, 0, -1), (Button.right, 0, 1)]
  landings = List.filled_by(9, target => after.view(target))
  for source in 0..9 {
    start = before.view(source)
    for (arrow, down, right) in arrows {
      next = before.seen_from(source, down, right).first() else continue
      for target, landing in landings {
        surprise = judge(start, arrow, landing)
        if target == next {
          expect surprise is none
        } else if after.seen_from(source, down, right).get(1) == target {
          expect surprise is some(:passes_over(_))
        }

        if surprise is some(:passes_over(tile)) { expect tile.title == "{next}" }
      }
    }
  }
}

test "a jump that two screens share is listed once, and a step beside it isn't" {
  var map = Atlas.new(drawn("One\n>[a] [b] [c]"))
  for (from, button, drawing) in [
    (0, Button.right, "One\n [a] [b]>[c]"),
    (0, Button.select, "Two\n>[a] [b] [c]"),
    (2, Button.right, "Two\n [a] [b]>[c]"),
    (3, Button.left, "Two\n [a]>[b] [c]"),
  ] {
    _ = map.record(from, button, :shows(drawn(drawing)))
  }

  expect find(map).map(jump => jump.leg) == [Leg { from: 0, button: :right, to: 1 }]
}

// What's drawn in the highlight's style above the tiles, whichever of them has the highlight.
table Heading | drawing: Str {
  nothing     | ""
  title_bar   | ">My television"
  tab         | ">[All the films]"
}

type Position = Int where 0 <= it < 9

test "whatever else stays lit, losing the highlight is listed, unless it may have gone to a tab" (
  heading: Heading,
  source: Position,
) {
  unlit = "{heading.drawing}\n\n [0] [1] [2]\n [3] [4] [5]\n [6] [7] [8]"
  lit = unlit.replace(" [{source}", ">[{source}")
  for arrow in [Button.up, :down, :left, :right] {
    is_toward_tab = arrow is :up or (arrow is :down and source >= 6)
    expected = if heading is :tab and is_toward_tab { "fine" } else { "vanishes" }
    expect verdict(lit, arrow, unlit) == expected
    expect verdict(lit, arrow, "{lit}\nNo more that way") == "fine"
  }
}

test "the highlight may go back to a sidebar's entry that stayed lit" {
  expect verdict(">[Films] [a]\n [Shows]>[b]", :left, ">[Films] [a]\n [Shows] [b]") == "fine"
}
