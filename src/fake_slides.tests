// A prototype for tests, which shows views that a test has drawn.
import ./remote { Button, Prototype }
import ./view { View }

// One button goes on to the next slide, so a slide's number is its place's.
pub data Slides { views: List<View>, next: Button = :select, at: Int = 0 }

pub Slides is Prototype {
  fn restart(edit self) -> Prototype.restart {
    @at = 0
    :saw(:shows(@views[@at]))
  }

  fn press(edit self, button: Button) -> Prototype.press {
    if button == @next and @at + 1 < @views.size { @at += 1 }
    :saw(:shows(@views[@at]))
  }
}
