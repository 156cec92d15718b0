// Finds the arrows that send the highlight somewhere that a viewer wouldn't expect.
import ./atlas { Atlas }
import ./follow
import ./remote { Button }
import ./routes { Leg }
import ./view { Area, Tile, View }

pub type Surprise =
  | vanishes
  | wrong_way
  | passes_over(Tile)      // This tile was next straight ahead before the press.
  | passes_newcomer(Tile)  // No tile was ahead before the press, but this one is next afterward.

pub data Jump { leg: Leg, surprise: Surprise }

// The same two tiles may be on many screens, and their jump is listed for the first.
pub fn find(map: Atlas) -> List<Jump> {
  var jumps = List<Jump>(), listed = Set<(List<Tile>, Button, List<Tile>)>()
  for leg in routes.all_legs(map) {
    before = map.places[leg.from].view
    after = map.places[leg.to].view
    surprise = judge(before, leg.button, after) else continue
    if listed.add((before.focus, leg.button, after.focus)) { jumps.push(Jump { leg, surprise }) }
  }

  jumps
}

fn judge(before: View, button: Button, after: View) -> Surprise? {
  if not button.is_arrow() or before.focus.is_empty() { return none }
  if after.focus.is_empty() { return :vanishes }

  // A tab that stays highlighted throughout has no part in the move.
  [source] = before.focus.filter(tile => not after.focus.has(tile)) else return none
  [target] = after.focus.filter(tile => not before.focus.has(tile)) else return none
  seen_next = next_ahead(before, button, source.area)
  if seen_next.any(tile => follow.afterward(tile, before, button, after) == target) { return none }

  // Any other move is judged on the screen as it ends up.
  origin = try area_afterward(source, before, button, after)
  if origin == target.area { return none }

  from = facing(button, origin)
  to = facing(button, target.area)
  in_line = after.tiles.filter(tile => is_in_line(from, facing(button, tile.area)))
  next = copy next_ahead(after, button, origin).first()

  if not is_ahead(to, from) {
    wraps_around = next is none
      and in_line.has(target)
      and not in_line.any(tile => is_ahead(to, facing(button, tile.area)))
    return if wraps_around { none } else { :wrong_way }
  }

  expected = try next
  obvious = facing(button, expected.area)
  is_passed = is_ahead(to, obvious) or (not in_line.has(target) and obvious.left <= to.left)
  if not is_passed { return none }
  if seen_next.first() is some(seen) { :passes_over(seen) } else { :passes_newcomer(expected) }
}

// Returns the tiles that are next straight ahead, nearest first. Under a wide tile there are
// several.
fn next_ahead(view: View, arrow: Button, origin: Area) -> List<Tile> {
  from = facing(arrow, origin)
  ahead = view.tiles
    .filter(tile => {
      area = facing(arrow, tile.area)
      is_in_line(from, area) and is_ahead(area, from)
    })
    .sorted_by(tile => facing(arrow, tile.area).left)

  nearest = ahead.first() else return []
  ahead.filter(tile => not is_ahead(facing(arrow, tile.area), facing(arrow, nearest.area)))
}

// Returns where a tile is once the screen has scrolled, or none if there's no telling.
fn area_afterward(tile: Tile, before: View, button: Button, after: View) -> Area? {
  if before.lines == after.lines or after.tiles.has(tile) { return tile.area }
  moved = try follow.afterward(tile, before, button, after)
  has_namesake = before.tiles.count(other => other.title == tile.title) > 1
    or after.tiles.count(other => other.title == tile.title) > 1
  if moved.title == tile.title and has_namesake { none } else { moved.area }
}

// Turns the screen so that the arrow points to the right.
fn facing(arrow: Button, area: Area) -> Area {
  match arrow {
    :right => area
    :left => Area { ..area, left: -area.right, right: -area.left }
    :down => Area { top: area.left, bottom: area.right, left: area.top, right: area.bottom }
    :up => Area { top: area.left, bottom: area.right, left: -area.bottom, right: -area.top }
    :select | :back => panic("only an arrow has a direction")
  }
}

// These two go by the middle of a tile, since boxes that share a side overlap a little.
fn is_ahead(area: Area, from: Area) -> Bool { area.left + area.right > 2 * from.right }

fn is_in_line(a: Area, b: Area) -> Bool {
  2 * a.top < b.top + b.bottom < 2 * a.bottom or 2 * b.top < a.top + a.bottom < 2 * b.bottom
}
