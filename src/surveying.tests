// Runs whole surveys of the fake prototypes, and reads their results by room.
import ./atlas { PlaceId }
import ./fake_menu { FakeMenu, State }
import ./fake_pages { FakePages, Page }
import ./remote { Button, Prototype }
import ./sketch { room_view }
import ./survey { Plan, Survey }

pub fn surveyed(states: [State], plan: Plan = Plan {}) -> Survey {
  with Prototype = FakeMenu { states } { survey.run(plan) }
}

pub fn surveyed_pages(pages: [Page], plan: Plan = Plan {}, lost_press: Int? = none) -> Survey {
  with Prototype = FakePages.new(pages, lost_press) { survey.run(plan) }
}

pub fn id_of(survey: Survey, room: Int) -> PlaceId {
  survey.map.places.find_where(place => place.view == room_view(room)) else panic("no room {room}")
}

pub fn buttons_to(survey: Survey, room: Int) -> List<Button>? {
  survey.route_to([id_of(survey, room)])?.buttons()
}

pub fn is_in_trap(survey: Survey, room: Int) -> Bool {
  trapped = survey.findings.traps.flat_map(trap => trap.places)
  trapped.any(id => survey.map.places[id].view == room_view(room))
}
