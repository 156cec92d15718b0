import ./sketch { drawn }

fn verdict(before: Str, button: Button, after: Str) -> Text {
  match judge(drawn(before), button, drawn(after)) {
    none => "fine"
    some(:passes_over(tile)) => "passes {tile.title}"
    some(surprise) => "{surprise}"
  }
}

// Returns this grid with one tile highlighted.
fn at(title: Str) -> Text {
  " [a] [b] [c]\n [d] [e] [f]\n [g] [h]".replace(" [{title}", ">[{title}")
}

test "a step to a neighbor is fine, and so is wrapping around" {
  (from, button, to) = each(
    ("e", Button.up, "b"),
    ("e", Button.down, "h"),
    ("e", Button.left, "d"),
    ("e", Button.right, "f"),
    ("f", Button.down, "h"),
    ("c", Button.right, "a"),
    ("a", Button.up, "g"),
  )
  expect verdict(at(from), button, at(to)) == "fine"
}

test "a move against or across the arrow goes the wrong way" {
  expect verdict(at("e"), :right, at(each("d", "b", "h"))) == "wrong_way"
  expect verdict(at("c"), :right, at(each("b", "d"))) == "wrong_way"
}

test "a move may pass over the obvious tile, or veer off beside it" {
  expect verdict(at("a"), :right, at("c")) == "passes b"
  expect verdict(at("g"), :up, at("a")) == "passes d"
  expect verdict(at("c"), :down, at("d")) == "passes f"
}

test "any tile under a wide one is fine" {
  expect verdict(">[ the big one ]\n [a] [b] [c]", :down, " [ the big one ]\n [a] [b]>[c]")
    == "fine"
}

test "a scrolling row is judged as it ends up" {
  expect verdict(" [a]>[b] [c]", :right, " [b]>[c] [d]") == "fine"
  expect verdict(" [a] [b]>[c]", :right, ">[x] [y] [z]") == "fine"
  expect verdict(" [a]>[b] [c]", :right, " [b] [c]>[d]") == "passes c"
}

test "a move straight down is fine, though the row that it leaves scrolls back" {
  before = " [B]>[C] [D]\n [E] [F] [G]"
  expect verdict(before, :down, " [A] [B] [C]\n [E]>[F] [G]") == "fine"
  expect verdict(before, :down, " [A] [B] [C]\n>[E] [F] [G]") == "passes F"
}

test "a plain list has directions too" {
  expect verdict("> One\n  Two", :down, "  One\n> Two") == "fine"
  expect verdict("> One\n  Two", :right, "  One\n> Two") == "wrong_way"
}

test "an arrow shouldn't lose the highlight, but select may" {
  expect verdict(at("a"), :left, at("none")) == "vanishes"
  expect verdict(at("a"), :select, at("none")) == "fine"
}
