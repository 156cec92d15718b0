// Finds the signs that the menu was misread, or that an option missed. None is a problem in itself.
import ./atlas { Atlas }
import ./routes

pub type Caution =
  | only_lit_tiles      // No tile was seen without the highlight, as in a plain list.
  | home_not_seen       // No screen showed the text that marks home.
  | badge(title: Text)  // This tile may only be part of a title.
  | stray_highlight_moved

// They're in the order that the report gives them.
pub fn find(map: Atlas, home_text: Str?) -> List<Caution> {
  var found = List<Caution>()
  if map.places.all(place => place.view.tiles == place.view.focus) { found.push(:only_lit_tiles) }
  if home_text is some(text) and not map.places.any(place => place.view.shows(text)) {
    found.push(:home_not_seen)
  }

  // Both say that titles may be wrong, so one is enough.
  if map.places.filter_map(place => copy place.view.badge).first() is some(badge) {
    found.push(:badge(badge.title))
  } else if moves_stray_highlight(map) {
    found.push(:stray_highlight_moved)
  }

  found
}

// Whether an arrow left the same tiles highlighted, and changed which other words are.
fn moves_stray_highlight(map: Atlas) -> Bool {
  routes.all_legs(map).any(leg => {
    before = map.places[leg.from].view
    after = map.places[leg.to].view
    leg.button.is_arrow() and before.focus == after.focus and before.strays != after.strays
  })
}
