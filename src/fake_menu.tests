// A prototype for tests, which is a table of states.
import ./remote { Button, Prototype, Sight }
import ./sketch { Room, room_view }

// A state shows a room, and two that show the same one can't be told apart. A button does nothing
// unless it's in `next`, where none means that it crashes the prototype.
pub data State { room: Int, next: Map<Button, Int?> = Map() }

pub shared type FakeMenu {
  pub states: List<State> = [],
  pub lost_presses: Set<Int> = Set(),        // These presses do nothing. They're counted from 0.
  pub rewiring: (Int, List<State>)? = none,  // After this many presses, these are the states.
  pub press_count: Int = 0,
  pub runs: List<List<Button>> = [],     // What was pressed after each start.
  pub selected_rooms: Set<Int> = Set(),  // The rooms that showed when select was pressed.
  pub current: Int? = none,
}

pub FakeMenu is Prototype {
  fn restart(edit self) -> Prototype.restart {
    @current = 0
    @runs.push([])
    :saw(@sight())
  }

  fn press(edit self, button: Button) -> Prototype.press {
    from = @current else panic("a button was pressed while the prototype wasn't running")
    @runs[@runs.size - 1].push(button)
    if button is :select { @selected_rooms.add(@states[from].room) }
    if @rewiring is some((at, states)) and at == @press_count { @states = states }
    if not @lost_presses.has(@press_count) { @current = step(@states, from, button) }
    @press_count += 1
    :saw(@sight())
  }
}

fn FakeMenu.sight(self) -> Sight {
  if @current is some(state) { :shows(room_view(@states[state].room)) } else { :ended(:killed(11)) }
}

pub fn step(states: [State], from: Int, button: Button) -> Int? {
  if states[from].next.get(button) is some(to) { to } else { from }
}

pub fn state(room: Int, next: [(Button, Int?)]) -> State {
  State { room, next: Map.of_pairs(copy next) }
}

// Returns rooms in rows and columns, with arrows that move between them.
pub fn grid(rows: Int, columns: Int) -> List<State> {
  List.filled_by(rows * columns, room => {
    var next = Map<Button, Int?>()
    if room >= columns { next[:up] = room - columns }
    if room < (rows - 1) * columns { next[:down] = room + columns }
    if room % columns > 0 { next[:left] = room - 1 }
    if room % columns < columns - 1 { next[:right] = room + 1 }
    State { room, next }
  })
}

// A generated menu is five states, and these are the buttons that do something in them.
pub data Wire { from: Room, button: Button, to: Room? }

// Each state shows the room that `room_of` gives.
pub fn wired(wires: [Wire], room_of: fn(Int) -> Int) -> List<State> {
  var states = List.filled_by(5, index => State { room: room_of(index) })
  for wire in wires {
    states[wire.from].next[wire.button] = wire.to.map(to => Int(to))
  }

  states
}

// Returns the menu as it would be if select did nothing in these rooms.
pub fn without_selects(wires: [Wire], rooms: [Room]) -> List<State> {
  wired(wires.filter(wire => not (wire.button is :select and rooms.has(wire.from))), index => index)
}

// Returns the fewest presses that lead from one state to each of those that it can reach.
pub fn distances(states: [State], from: Int) -> Map<Int, Int> {
  var found = Map.of_pairs([(from, 0)])
  for distance in 0..states.size {
    for known in found.keys().filter(known => found.get(known) == distance) {
      for button in Button.all {
        if step(states, known, button) is some(to) and not found.has(to) {
          found[to] = distance + 1
        }
      }
    }
  }

  found
}
