// Follows tiles from one press to the next.
//
// Neither a title nor a position identifies a tile: each film's page has its own "Play", and rows
// scroll. So a tile is followed as a viewer would follow it. It's the same tile for as long as its
// title stays on the screen, or grows and shrinks as an arrow brings and takes the highlight.
import ./remote { Button }
import ./view { Tile, View }

// Maps the index of a tile before a press to its index afterward, if it's still there.
pub fn matches(before: View, button: Button, after: View) -> Map<Int, Int> {
  claim are_pairs(before, button, after, result)

  // A title that's on each screen just once is always followed.
  claim every index, tile in before.tiles {
    every other, later in after.tiles {
      if tile.title == later.title and is_only(before, index) and is_only(after, other) {
        result.get(index) == other
      }
    }
  }

  // A tile that grew or shrank is never left over along with what it could have been.
  claim if button.is_arrow() {
    follows_growth(before, after, result, after.tiles.size)
      and follows_shrinking(before, after, result, before.tiles.size)
  }

  var found = Map<Int, Int>()
  for index, tile in before.tiles {
    invariant are_pairs(before, button, after, found)
    invariant every done, other in found {
      done < index and namesake(before, after.tiles[other]) == done
    }

    other = namesake(after, tile) else continue
    if namesake(before, after.tiles[other]) == index { found[index] = other }
  }

  // Select and back usually open another page, where a like title is another tile's.
  if not button.is_arrow() { return found }

  for index, tile in after.tiles {
    invariant are_pairs(before, button, after, found)
    invariant follows_growth(before, after, found, index)

    if not after.focus.has(tile) or found.values().has(index) { continue }
    if short_form(before, tile, found.keys()) is some(other) { found[other] = index }
  }

  for index, tile in before.tiles {
    invariant are_pairs(before, button, after, found)
    invariant follows_growth(before, after, found, after.tiles.size)
    invariant follows_shrinking(before, after, found, index)

    if not before.focus.has(tile) or found.has(index) { continue }
    if short_form(after, tile, found.values()) is some(other) { found[index] = other }
  }

  found
}

// Whether each tile is paired with one other at most, and only with one that the rule allows.
pub spec fn are_pairs(before: View, button: Button, after: View, pairs: Map<Int, Int>) -> Bool {
  (every index, other in pairs {
    0 <= index < before.tiles.size
      and 0 <= other < after.tiles.size
      and may_become(before, before.tiles[index], button, after, after.tiles[other])
  })
    and every first, other in pairs {
      every second, same in pairs { first == second or other != same }
    }
}

spec fn may_become(before: View, tile: Tile, button: Button, after: View, later: Tile) -> Bool {
  tile.title == later.title
    or (button.is_arrow()
      and (grows(before, tile, after, later) or grows(after, later, before, tile)))
}

// Whether `long` may be how `short` is shown under the highlight.
spec fn grows(unlit: View, short: Tile, lit: View, long: Tile) -> Bool {
  not unlit.focus.has(short) and lit.focus.has(long) and is_part_of(short.title, long.title)
}

// These two are about the first `count` tiles of the screen that has the longer title.
spec fn follows_growth(before: View, after: View, pairs: Map<Int, Int>, count: Int) -> Bool {
  every other, later in after.tiles {
    every index, tile in before.tiles {
      if other < count and grows(before, tile, after, later) {
        is_either_paired(pairs, index, other)
      }
    }
  }
}

spec fn follows_shrinking(before: View, after: View, pairs: Map<Int, Int>, count: Int) -> Bool {
  every index, tile in before.tiles {
    every other, later in after.tiles {
      if index < count and grows(after, later, before, tile) {
        is_either_paired(pairs, index, other)
      }
    }
  }
}

spec fn is_either_paired(pairs: Map<Int, Int>, index: Int, other: Int) -> Bool {
  pairs.has(index) or any _, paired in pairs { paired == other }
}

// Whether no other tile on the screen has this one's title.
spec fn is_only(view: View, index: Int) -> Bool {
  0 <= index < view.tiles.size
    and every other, tile in view.tiles { other == index or tile.title != view.tiles[index].title }
}

// Returns what a tile has become after a press, or none if it's gone.
pub fn afterward(tile: Tile, before: View, button: Button, after: View) -> Tile? {
  claim if before.tiles.find(tile) is some(index)
      and matches(before, button, after).get(index) is some(other) {
    result == after.tiles[other]
  } else {
    result is none
  }

  index = try before.tiles.find(tile)
  after.tiles[try matches(before, button, after).get(index)]
}

fn namesake(view: View, tile: Tile) -> Int? {
  claim if result is some(index) {
    0 <= index < view.tiles.size and view.tiles[index].title == tile.title
  } else {
    every other in view.tiles { other.title != tile.title }
  }

  nearest(view, tile, index => view.tiles[index].title == tile.title)
}

// Finds a highlighted tile in a view where it isn't highlighted, among those that aren't `matched`.
fn short_form(view: View, tile: Tile, matched: [Int]) -> Int? {
  claim if result is some(index) {
    0 <= index < view.tiles.size
      and not matched.has(index)
      and not view.focus.has(view.tiles[index])
      and is_part_of(view.tiles[index].title, tile.title)
  } else {
    every index, other in view.tiles {
      matched.has(index) or view.focus.has(other) or not is_part_of(other.title, tile.title)
    }
  }

  nearest(view, tile, index => {
    other = view.tiles[index]
    not matched.has(index) and not view.focus.has(other) and is_part_of(other.title, tile.title)
  })
}

fn is_part_of(short: Str, title: Str) -> Bool {
  stem = (short.strip_suffix("…") else short.strip_suffix("...") else short).trim_end()
  not stem.is_empty() and title.contains(stem)
}

// Of the view's tiles that fit, returns the index of the nearest to where this one was.
fn nearest(view: View, tile: Tile, fits: fn(Int) -> Bool) -> Int? {
  candidates = List.filled_by(view.tiles.size, index => index).filter(fits)
  candidates.min_by(index => {
    area = view.tiles[index].area
    (area.top - tile.area.top).abs() + (area.left - tile.area.left).abs()
  })
}
