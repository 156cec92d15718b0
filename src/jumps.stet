// Finds the arrows that send the highlight somewhere that a viewer wouldn't expect.
import ./atlas { Atlas }
import ./follow
import ./remote { Button }
import ./routes { Leg }
import ./view { Area, Tile, View }

pub type Surprise =
  | vanishes
  | wrong_way
  | passes_over(Tile)      // This tile was next straight ahead before the press.
  | passes_newcomer(Tile)  // No tile was ahead before the press, but this one is next afterward.

pub data Jump { leg: Leg, surprise: Surprise }

// The same two tiles may be on many screens, and their jump is listed for the first.
pub fn find(map: Atlas) -> List<Jump> {
  claim every jump in result {
    jump.leg.button.is_arrow()
      and not goes_to_next(
        map.places[jump.leg.from].view,
        jump.leg.button,
        map.places[jump.leg.to].view,
      )
  }

  // No surprise is dropped, unless the same two tiles' jump is listed.
  claim every leg in routes.all_legs(map) {
    if judge(map.places[leg.from].view, leg.button, map.places[leg.to].view) returns some(_) {
      any jump in result { is_same_move(map, jump.leg, leg) }
    }
  }

  var jumps = List<Jump>(), listed = Set<(List<Tile>, Button, List<Tile>)>()
  for leg in routes.all_legs(map) {
    invariant every key in listed {
      any jump in jumps {
        jump.leg.from < map.places.size
          and jump.leg.to < map.places.size
          and key.0 == map.places[jump.leg.from].view.focus
          and key.1 == jump.leg.button
          and key.2 == map.places[jump.leg.to].view.focus
      }
    }

    before = map.places[leg.from].view
    after = map.places[leg.to].view
    surprise = judge(before, leg.button, after) else continue
    if listed.add((before.focus, leg.button, after.focus)) { jumps.push(Jump { leg, surprise }) }
  }

  jumps
}

spec fn is_same_move(map: Atlas, a: Leg, b: Leg) -> Bool {
  a.button == b.button and has_same_focus(map, a.from, b.from) and has_same_focus(map, a.to, b.to)
}

spec fn has_same_focus(map: Atlas, a: Size, b: Size) -> Bool {
  a < map.places.size
    and b < map.places.size
    and map.places[a].view.focus == map.places[b].view.focus
}

fn judge(before: View, button: Button, after: View) -> Surprise? {
  claim if not button.is_arrow() or goes_to_next(before, button, after) { result is none }

  if not button.is_arrow() or before.focus.is_empty() { return none }
  if after.focus.is_empty() { return :vanishes }

  // A tab that stays highlighted throughout has no part in the move.
  [source] = before.focus.filter(tile => not after.focus.has(tile)) else return none
  gained = after.focus.filter(tile => not before.focus.has(tile))
  for tile in next_ahead(before, button, source.area) {
    if follow.afterward(tile, before, button, after) is some(next) and gained.has(next) {
      return none
    }
  }

  if is_highlight_lost(before, button, after, source) { return :vanishes }
  [target] = gained else return none
  judge_move(before, button, after, source, target)
}

// Whether all that's still lit was lit before, and can't be where the highlight went.
fn is_highlight_lost(before: View, button: Button, after: View, source: Tile) -> Bool {
  // A bar's text may change with the press, so this goes by where the highlights are.
  was_lit = after.highlights.all(run => before.highlights.any(earlier => earlier.area == run.area))
  if not was_lit { return false }
  after.focus.all(tile => if before.focus.has(tile) {
    area_afterward(source, before, button, after) is some(origin)
      and not may_lead_to(after, button, origin, tile)
  } else {
    // A title bar passes for a tile once no real one is highlighted.
    not before.focus.any(earlier => earlier.area.overlaps(tile.area))
  })
}

// Judges a move on the screen as it ends up.
fn judge_move(before: View, button: Button, after: View, source: Tile, target: Tile) -> Surprise? {
  origin = try area_afterward(source, before, button, after)
  if origin == target.area { return none }

  from = facing(button, origin)
  to = facing(button, target.area)
  next = copy next_ahead(after, button, origin).first()

  if not is_ahead(to, from) {
    return if wraps_around(after, button, origin, target) { none } else { :wrong_way }
  }

  expected = try next
  obvious = facing(button, expected.area)
  is_passed = is_ahead(to, obvious) or (not is_in_line(from, to) and obvious.left <= to.left)
  if not is_passed { return none }
  seen_next = next_ahead(before, button, source.area)
  if seen_next.first() is some(seen) { :passes_over(seen) } else { :passes_newcomer(expected) }
}

fn may_lead_to(view: View, arrow: Button, origin: Area, tab: Tile) -> Bool {
  from = facing(arrow, origin)
  from.left + from.right < 2 * facing(arrow, tab.area).left
    or wraps_around(view, arrow, origin, tab)
}

// Whether nothing is straight ahead, and the target is at the far end of the same row or column.
fn wraps_around(view: View, arrow: Button, origin: Area, target: Tile) -> Bool {
  from = facing(arrow, origin)
  to = facing(arrow, target.area)
  in_line = view.tiles.map(tile => facing(arrow, tile.area)).filter(area => is_in_line(from, area))
  in_line.has(to) and not in_line.any(area => is_ahead(area, from) or is_ahead(to, area))
}

// Whether the highlight went from a tile to one that a viewer saw next to it in that direction.
spec fn goes_to_next(before: View, arrow: Button, after: View) -> Bool {
  any source in before.focus {
    any tile in before.tiles {
      not after.focus.has(source)
        and is_next(before, arrow, source.area, tile.area)
        and follow.afterward(tile, before, arrow, after) is some(target)
        and after.focus.has(target)
        and not before.focus.has(target)
    }
  }
}

// Whether an area is straight ahead, with no tile in between. These go by the screen as it's shown,
// so that they don't share a mistake in `facing`.
spec fn is_next(view: View, arrow: Button, origin: Area, area: Area) -> Bool {
  is_straight_ahead(arrow, area, origin) and every other in view.tiles {
    not (is_straight_ahead(arrow, other.area, origin) and is_beyond(arrow, area, other.area))
  }
}

spec fn is_straight_ahead(arrow: Button, area: Area, origin: Area) -> Bool {
  is_beyond(arrow, area, origin)
    and if arrow is :left | :right {
      spans_line_up(area.top, area.bottom, origin.top, origin.bottom)
    } else {
      spans_line_up(area.left, area.right, origin.left, origin.right)
    }
}

// Whether the middle of an area is past that side of another.
spec fn is_beyond(arrow: Button, area: Area, other: Area) -> Bool {
  match arrow {
    :up => area.top + area.bottom < 2 * other.top
    :down => area.top + area.bottom > 2 * other.bottom
    :left => area.left + area.right < 2 * other.left
    :right => area.left + area.right > 2 * other.right
    :select | :back => false
  }
}

// Whether the middle of either span is inside the other.
spec fn spans_line_up(start: Int, end: Int, other_start: Int, other_end: Int) -> Bool {
  2 * start < other_start + other_end < 2 * end or 2 * other_start < start + end < 2 * other_end
}

// Returns the tiles that are next straight ahead, nearest first. Under a wide tile there are
// several.
fn next_ahead(view: View, arrow: Button, origin: Area) -> List<Tile> {
  claim every tile in view.tiles {
    if is_next(view, arrow, origin, tile.area) { result.has(tile) }
  }

  from = facing(arrow, origin)
  ahead = view.tiles
    .filter(tile => {
      area = facing(arrow, tile.area)
      is_in_line(from, area) and is_ahead(area, from)
    })
    .sorted_by(tile => facing(arrow, tile.area).left)

  nearest = ahead.first() else return []
  ahead.filter(tile => not is_ahead(facing(arrow, tile.area), facing(arrow, nearest.area)))
}

// Returns where a tile is once the screen has scrolled, or none if there's no telling.
fn area_afterward(tile: Tile, before: View, button: Button, after: View) -> Area? {
  if before.lines == after.lines or after.tiles.has(tile) { return tile.area }
  moved = try follow.afterward(tile, before, button, after)
  has_namesake = before.tiles.count(other => other.title == tile.title) > 1
    or after.tiles.count(other => other.title == tile.title) > 1
  if moved.title == tile.title and has_namesake { none } else { moved.area }
}

// Turns the screen so that the arrow points to the right.
fn facing(arrow: Button, area: Area) -> Area {
  match arrow {
    :right => area
    :left => Area { ..area, left: -area.right, right: -area.left }
    :down => Area { top: area.left, bottom: area.right, left: area.top, right: area.bottom }
    :up => Area { top: area.left, bottom: area.right, left: -area.bottom, right: -area.top }
    :select | :back => panic("only an arrow has a direction")
  }
}

// These two go by the middle of a tile, since boxes that share a side overlap a little.
fn is_ahead(area: Area, from: Area) -> Bool { area.left + area.right > 2 * from.right }

fn is_in_line(a: Area, b: Area) -> Bool {
  2 * a.top < b.top + b.bottom < 2 * a.bottom or 2 * b.top < a.top + a.bottom < 2 * b.bottom
}
