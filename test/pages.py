#!/usr/bin/env python3
"""Explores real menus whose pages are opened from several places, and compares the whole report."""
from harness import check_reports, menu

SHARED_PLAYER = {"Home": ["Heat", "Up"], "Heat": ["Play"], "Up": ["Play"], "Play": ["Pause"]}
SHARED_HELP = {"Home": ["PIN", "Up", "Help"], "PIN": ["Help"], "Help": ["OK"]}
FORGETFUL = menu(SHARED_PLAYER, backs={"Heat": "forgets", "Up": "forgets", "Play": "forgets"})

CASES = [
    (["--map"], menu(SHARED_PLAYER), 0, """\
Found 5 places with 65 presses of a budget of 5,000. Replaying the routes took 3 presses.
Every button was tried at least 2 times in every place.
No problems were found.

Fewest presses found for each title (4)
  0  Heat   (the start)
  1  Play   select
  1  Up     right
  2  Pause  select x2

Where each button leads (. stays put, ? was never tried)
  up  down  left  right  select  back    from
  .   .     .     #1     #2      .       #0 [Heat] on "Home"
  .   .     #0    .      #4      .       #1 [Up] on "Home"
  .   .     .     .      #3      #0      #2 [Play] on "Heat"
  .   .     .     .      .       return  #3 [Pause] on "Play"
  .   .     .     .      #3      #1      #4 [Play] on "Up"
"""),
    (["--map"], menu({**SHARED_PLAYER, "Home": ["Heat"]}, backs={"Play": "overshoots"}), 1, """\
Found 3 places with 37 presses of a budget of 5,000. Replaying the routes took 2 presses.
Every button was tried at least 2 times in every place.
Only highlighted tiles were seen, so unreached ones can't be listed. See --tiles.

Unreliable buttons (1)
  back at #2 [Pause] on "Play"
    route: select x2
    sometimes leads to #1 [Play] on "Heat"
    sometimes leads to #0 [Heat] on "Home"

Fewest presses found for each title (3)
  0  Heat   (the start)
  1  Play   select
  2  Pause  select x2

Where each button leads (. stays put, ? was never tried)
  up  down  left  right  select  back   from
  .   .     .     .      #1      .      #0 [Heat] on "Home"
  .   .     .     .      #2      #0     #1 [Play] on "Heat"
  .   .     .     .      .       #1/#0  #2 [Pause] on "Play"
"""),
    ([], FORGETFUL, 1, """\
Found 5 places with 65 presses of a budget of 5,000. Replaying the routes took 3 presses.
Every button was tried at least 2 times in every place.

Back loses the viewer's place (1)
  select at #1 [Up] on "Home": back at #4 [Play] on "Up" goes to #0 [Heat] on "Home"
    route: right

Fewest presses found for each title (4)
  0  Heat   (the start)
  1  Play   select
  1  Up     right
  2  Pause  select x2
"""),
    (["--budget", "40"], FORGETFUL, 1, """\
Found 5 places with 40 presses of a budget of 40. Replaying the routes took 3 presses.
INCOMPLETE: there may be more places, more problems and shorter routes. Buttons never tried: 0. Tried too few times: 20. Never settled: 0.

Back loses the viewer's place (1)
  select at #1 [Up] on "Home": back at #4 [Play] on "Up" goes to #0 [Heat] on "Home"
    route: right

Fewest presses found for each title (4)
  0  Heat   (the start)
  1  Play   select
  1  Up     right
  2  Pause  select x2
"""),
    (["--budget", "85"], menu(SHARED_HELP, backs={"PIN": "is dead"}), 1, """\
Found 5 places with 85 presses of a budget of 85. Replaying the routes took 3 presses.
Every button was tried at least 2 times in every place.

No way home (1)
  #2 [Help] on "PIN"
    route: select
    entered by select at #0 [PIN] on "Home"
    | PIN
    | [ Help ]

Fewest presses found for each title (4)
  0  PIN   (the start)
  1  Help  select
  1  Up    right
  2  OK    select x2
"""),
    (["--budget", "100"], menu({**SHARED_HELP, "Help": ["OK", "More"]}, backs={"PIN": "is dead"}), 1, """\
Found 6 places with 100 presses of a budget of 100. Replaying the routes took 4 presses.
Every button was tried at least 2 times in every place.

No way home (1)
  #2 [Help] on "PIN"
    route: select
    entered by select at #0 [PIN] on "Home"
    | PIN
    | [ Help ]

Fewest presses found for each title (5)
  0  PIN   (the start)
  1  Help  select
  1  Up    right
  2  OK    select x2
  3  More  select x2, right
"""),
    (["--map"], menu(SHARED_HELP, backs={"PIN": "is dead", "Help": "goes home"}), 0, """\
Found 5 places with 65 presses of a budget of 5,000. Replaying the routes took 3 presses.
Every button was tried at least 2 times in every place.
No problems were found.

Fewest presses found for each title (4)
  0  PIN   (the start)
  1  Help  select
  1  Up    right
  2  OK    select x2

Where each button leads (. stays put, ? was never tried)
  up  down  left  right  select  back    from
  .   .     .     #1     #2      .       #0 [PIN] on "Home"
  .   .     #0    #4     .       .       #1 [Up] on "Home"
  .   .     .     .      #3      .       #2 [Help] on "PIN"
  .   .     .     .      .       return  #3 [OK] on "Help"
  .   .     #1    .      #3      .       #4 [Help] on "Home"
"""),
]

check_reports(CASES)
