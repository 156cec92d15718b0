#!/usr/bin/env python3
"""Back from a shared page may go to whichever page opened it, but not skip one."""
from harness import check_reports, menu

SHARED_PLAYER = {"Home": ["Heat", "Up"], "Heat": ["Play"], "Up": ["Play"], "Play": ["Pause"]}

CASES = [
    (["--map"], menu(SHARED_PLAYER), 0, """\
Found 5 places with 65 presses of a budget of 5,000. Replaying the routes took 3 presses.
Every button was tried at least 2 times in every place.
No problems were found.

Fewest presses found for each title (4)
  0  Heat   (the start)
  1  Play   select
  1  Up     right
  2  Pause  select x2

Where each button leads (. stays put, ? was never tried)
  up  down  left  right  select  back    from
  .   .     .     #1     #2      .       #0 [Heat] on "Home"
  .   .     #0    .      #4      .       #1 [Up] on "Home"
  .   .     .     .      #3      #0      #2 [Play] on "Heat"
  .   .     .     .      .       return  #3 [Pause] on "Play"
  .   .     .     .      #3      #1      #4 [Play] on "Up"
"""),
    (["--map"], menu({**SHARED_PLAYER, "Home": ["Heat"]}, backs={"Play": "overshoots"}), 1, """\
Found 3 places with 37 presses of a budget of 5,000. Replaying the routes took 2 presses.
Every button was tried at least 2 times in every place.
Only highlighted tiles were seen, so unreached ones can't be listed. See --tiles.

Unreliable buttons (1)
  back at #2 [Pause] on "Play"
    route: select x2
    sometimes leads to #1 [Play] on "Heat"
    sometimes leads to #0 [Heat] on "Home"

Fewest presses found for each title (3)
  0  Heat   (the start)
  1  Play   select
  2  Pause  select x2

Where each button leads (. stays put, ? was never tried)
  up  down  left  right  select  back   from
  .   .     .     .      #1      .      #0 [Heat] on "Home"
  .   .     .     .      #2      #0     #1 [Play] on "Heat"
  .   .     .     .      .       #1/#0  #2 [Pause] on "Play"
"""),
]

check_reports(CASES)
