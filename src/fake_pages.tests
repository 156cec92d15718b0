// A prototype for tests, in which select opens pages and back closes them.
import ./remote { Button, Prototype }
import ./sketch { one_tile_view }
import ./view { Area, Tile, View }

// What back does on a page.
pub type BackEffect =
  | closes
  | is_dead
  | forgets      // It closes the page, and puts the highlight on the first tile of the one before.
  | goes_home    // It closes every page.
  | skips_traps  // It closes the page, and then those where back is dead.

// What select closes, before it opens the tile's page if there is one.
pub type Exit =
  | close
  | close_two  // This is a question's Yes.
  | home
  | restart  // It goes home, and puts the highlight on the first tile.

// A page where back opens something. A notice keeps the page's highlight, and only back works in
// it.
pub type Question = notice | page(Int)

// A page is a row of tiles, which may each open a page.
pub data Page {
  tiles: List<Int?>,
  back: BackEffect = :closes,
  exits: Map<Int, Exit> = Map(),
  question: Question? = none,
}

pub data Spot { page: Int, tile: Int, has_notice: Bool = false }

pub shared type FakePages {
  pages: List<Page>,
  lost_press: Int?,  // This press does nothing. They're counted from 0.
  press_count: Int = 0,
  open: List<Spot> = [],
  pub selected: Set<Spot> = Set(),  // Where select was pressed.
}

pub fn FakePages.new(pages: [Page], lost_press: Int? = none) -> FakePages {
  FakePages { pages, lost_press }
}

pub FakePages is Prototype {
  fn restart(edit self) -> Prototype.restart {
    @open = [Spot { page: 0, tile: 0 }]
    :saw(:shows(spot_view(@open[0])))
  }

  fn press(edit self, button: Button) -> Prototype.press {
    if button is :select { @selected.add(@open[@open.size - 1]) }
    if @lost_press != @press_count { @open = pressed(@pages, @open, button) }
    @press_count += 1
    :saw(:shows(spot_view(@open[@open.size - 1])))
  }
}

// Returns the pages that are open after a press. Back never closes the first.
pub fn pressed(pages: [Page], take open: List<Spot>, button: Button) -> List<Spot> {
  top = open.size - 1
  spot = open[top]
  page = pages[spot.page]
  if spot.has_notice {
    return if button is :back { open[..top] } else { open }
  }

  if button is :back and page.question is some(question) {
    return open + [
      match question {
        :notice => Spot { ..spot, has_notice: true }
        :page(number) => Spot { page: number, tile: 0 }
      },
    ]
  }

  if button is :select and page.exits.get(spot.tile) is some(exit) {
    open.truncate(match exit {
      :close => max(top, 1)
      :close_two => max(top - 1, 1)
      :home | :restart => 1
    })

    if exit is :restart { open[0].tile = 0 }
  }

  match button {
    :up | :down => {}
    :left => open[top].tile = max(spot.tile - 1, 0)
    :right => open[top].tile = min(spot.tile + 1, page.tiles.size - 1)
    :select => if page.tiles[spot.tile] is some(next) { open.push(Spot { page: next, tile: 0 }) }
    :back => if top > 0 and page.back is not :is_dead {
      open.truncate(if page.back is :goes_home { 1 } else { top })
      if page.back is :forgets { open[top - 1].tile = 0 }
      while page.back is :skips_traps
          and open.size > 1
          and pages[open[open.size - 1].page].back is :is_dead {
        _ = open.pop()
      }
    }
  }

  open
}

pub fn spot_view(spot: Spot) -> View {
  area = Area { top: 1, left: 10 * spot.tile, bottom: 2, right: 10 * spot.tile + 9 }
  tile = Tile { title: "Tile {spot.page}.{spot.tile}", area }
  lines: List<Text> = ["Page {spot.page}", if spot.has_notice { "Leave?" } else { "" }]
  one_tile_view(lines, tile)
}

// A generated menu is five pages of up to three tiles.
pub type PageNumber = Int where 0 <= it < 5
pub type TileNumber = Int where 0 <= it < 3
type Width = Int where 1 <= it <= 3
pub data Draft { opens: [PageNumber?; 3], width: Width, back: BackEffect }
pub type Drafts = [Draft; 5]

pub fn drafted(drafts: Drafts) -> List<Page> {
  drafts.map(draft => {
    tiles: List<Int?> = draft.opens[..draft.width].map(next => next.map(page => Int(page)))
    Page { tiles, back: draft.back }
  })
}

// These pages only open later ones, so there are few stacks.
pub fn only_onward(take pages: List<Page>) -> List<Page> {
  for number in 0..pages.size {
    for edit next in pages[number].tiles {
      if next is some(page) and page <= number { next = none }
    }
  }

  pages
}

pub fn spot_in(view: View) -> Spot {
  page = view.lines[0].trim_prefix("Page ").to_int() else panic("{view.lines[0]} isn't a page")
  Spot { page, tile: view.focus[0].area.left / 10 }
}
