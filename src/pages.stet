// Groups places into pages, and works out which of a trail's selects still have theirs open.
//
// To be stacked, each place has to be on just one page. So an arrow joins its two places both ways,
// unless it seems to open or close a page. To ask where a viewer can get to from one place, use the
// arrows' reach (`routes.arrow_graph`), which follows every arrow, and only the way that it led.
import graph
import ./atlas { Atlas, PlaceId }
import ./remote { Button }
import ./routes

pub type PageId = Size

// Each place's page.
pub type Pages { ids: List<PageId> }

// An arrow keeps to its page unless it changes the text, and does what select or back does there.
pub fn Pages.new(map: Atlas) -> Pages {
  var joined = graph.UnionFind.new()
  for leg in routes.all_legs(map).filter(leg => leg.button.is_arrow()) {
    from = map.places[leg.from]
    leaves_page = from.view.lines != map.places[leg.to].view.lines
      and [Button.select, :back].any(button => from.move(button).outcomes.has(:place(leg.to)))

    if not leaves_page { _ = joined.union(leg.from, leg.to) }
  }

  Pages { ids: joined.labels(map.places.size) }
}

pub fn Pages.of(self, place: PlaceId) -> PageId { @ids[place] }

// Returns the pages of the other places that a button has led to.
fn Pages.after(self, map: Atlas, from: PlaceId, button: Button) -> List<PageId> {
  map.places[from].move(button).outcomes.filter_map(outcome => {
    if outcome is :place(to) and to != from { @of(to) } else { none }
  })
}

// Whether a button has led from one place to another's page.
pub fn Pages.leads_to(self, map: Atlas, from: PlaceId, button: Button, other: PlaceId) -> Bool {
  claim if other != from and map.places[from].move(button).outcomes.has(:place(other)) { result }

  @after(map, from, button).has(@of(other))
}

// What a viewer has open, if no page is ever open twice.
pub type Stack {
  openers: List<PlaceId?> = [],  // The select that opened each page after the first, if one did.
  depths: Map<PageId, Size>,  // How many pages are under each open one.
  pub readonly has_closer: Bool = false,  // Whether a select led to a page that was open.
}

pub fn Stack.has(self, page: PageId) -> Bool { @depths.has(page) }

pub fn Stack.selects(self) -> List<PlaceId> { @openers.filter_map(opener => opener) }

// Returns what's open for a viewer who has come here with this trail.
pub fn Pages.stack(self, map: Atlas, trail: [PlaceId], here: PlaceId) -> Stack {
  claim every opener in result.openers {
    if opener is some(place) { trail.has(place) }
  }

  claim if result.has_closer { @comes_back(map, trail) }

  var stack = Stack { depths: Map.of_pairs([(@of(atlas.start), Size(0))]) }
  for done, place in trail {
    invariant every page, _ in stack.depths { @was_shown(map, trail[..done], page) }
    invariant every opener in stack.openers {
      if opener is some(other) { trail.has(other) }
    }

    @visit(map, edit stack, place)

    // The trail doesn't say which of its results the select had.
    results = @after(map, place, :select)
    prove every page in results { @select_shows(map, place, page) }
    if stack.go_back_to(results) { stack.has_closer = true } else { stack.open(results, place) }
  }

  @visit(map, edit stack, here)
  stack
}

// Whether one of a trail's selects has led to its own page, or to one that was shown before it.
pub spec fn Pages.comes_back(self, map: Atlas, trail: [PlaceId]) -> Bool {
  any at in 0..trail.size {
    any page: PageId {
      @select_shows(map, trail[at], page)
        and (@ids.get(trail[at]) == page or @was_shown(map, trail[..at], page))
    }
  }
}

// Whether a page is the start's, or one that a select of the trail is on or has led to.
spec fn Pages.was_shown(self, map: Atlas, trail: [PlaceId], page: PageId) -> Bool {
  @ids.get(atlas.start) == page
    or any place in trail { @ids.get(place) == page or @select_shows(map, place, page) }
}

spec fn Pages.select_shows(self, map: Atlas, from: PlaceId, page: PageId) -> Bool {
  from < map.places.size and any outcome in map.places[from].move(:select).outcomes {
    outcome is :place(to) and to != from and @ids.get(to) == page
  }
}

fn Pages.visit(self, map: Atlas, edit stack: Stack, place: PlaceId) {
  claim every page, _ in stack.depths { (old stack).has(page) or @ids.get(place) == page }
  claim every opener in stack.openers { (old stack).openers.has(opener) or opener is none }

  if stack.go_back_to([@of(place)]) { return }

  // If back can't put it away, it's over no other page. Home may have changed with use.
  is_stuck = map.places[place].move(:back).tries > 0 and @after(map, place, :back).is_empty()
  if is_stuck { _ = stack.go_back_to([@of(atlas.start)]) }
  stack.open([@of(place)], none)
}

fn Stack.open(edit self, pages: [PageId], opener: PlaceId?) {
  claim every page, _ in @depths { (old @depths).has(page) or pages.has(page) }
  claim @openers == old @openers + [opener]

  @openers.push(opener)
  for page in pages { @depths[page] = @openers.size }
}

// Closes all that's over the latest of these pages, and returns false if none of them is open.
fn Stack.go_back_to(edit self, pages: [PageId]) -> Bool {
  claim if result {
    any page in pages { (old @depths).has(page) }
  }

  claim every page, _ in @depths { (old @depths).has(page) }
  claim every opener in @openers { (old @openers).has(opener) }

  depth = pages.filter_map(page => copy @depths.get(page)).max() else return false
  if depth < @openers.size {
    @openers.truncate(depth)
    @depths.retain((_, other) => other <= depth)
  }

  true
}
