// The remote control, and what a person who holds it can see.
import ./view { View }

pub type Button = up | down | left | right | select | back

pub fn Button.is_arrow(self) -> Bool { self is not :select | :back }

// Returns the button that usually undoes this one.
pub table opposite(button: Button) -> Button {
  :up     => :down
  :down   => :up
  :left   => :right
  :right  => :left
  :select => :back
  :back   => :select
}

// How the prototype ended: with an exit code or by a signal, or it just closed its terminal.
pub type Ending = exited(Int) | killed(Int) | hung_up

// To exit with 0 is to quit, as many menus do when back is pressed at home.
pub fn Ending.is_crash(self) -> Bool { self != :exited(0) }

// What follows a start or a press. A screen is restless if it never stops changing, or if it
// stays busy or the prototype sleeps for longer than anyone waits.
pub type Sight = shows(View) | ended(Ending) | restless

// The program that's being explored. Each call returns once its screen has settled, or says why
// the prototype can't be driven at all.
pub port Prototype {
  restart() within forever -> saw(Sight) | broken(Text)
  press(button: Button) within forever -> saw(Sight) | broken(Text)
}
