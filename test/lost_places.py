#!/usr/bin/env python3
"""A back that forgets the viewer's tile is listed, with or without Close and Home tiles."""
from harness import check_reports, menu

SHARED_PLAYER = {"Home": ["Heat", "Up"], "Heat": ["Play"], "Up": ["Play"], "Play": ["Pause"]}
FORGETFUL = menu(SHARED_PLAYER, backs={"Heat": "forgets", "Up": "forgets", "Play": "forgets"})
WITH_CLOSE = {"Home": ["Live", "Films"], "Films": ["Close", "New", "Heat"], "Heat": ["Home"]}

CASES = [
    ([], FORGETFUL, 1, """\
Found 5 places with 65 presses of a budget of 5,000. Replaying the routes took 3 presses.
Every button was tried at least 2 times in every place.

Back loses the viewer's place (1)
  select at #1 [Up] on "Home": back at #4 [Play] on "Up" goes to #0 [Heat] on "Home"
    route: right

Fewest presses found for each title (4)
  0  Heat   (the start)
  1  Play   select
  1  Up     right
  2  Pause  select x2
"""),
    (["--budget", "40"], FORGETFUL, 1, """\
Found 5 places with 40 presses of a budget of 40. Replaying the routes took 3 presses.
INCOMPLETE: there may be more places, more problems and shorter routes. Buttons never tried: 0. Tried too few times: 20. Never settled: 0.

Back loses the viewer's place (1)
  select at #1 [Up] on "Home": back at #4 [Play] on "Up" goes to #0 [Heat] on "Home"
    route: right

Fewest presses found for each title (4)
  0  Heat   (the start)
  1  Play   select
  1  Up     right
  2  Pause  select x2
"""),
    ([], menu(WITH_CLOSE, backs={"Heat": "forgets"}), 1, """\
Found 6 places with 100 presses of a budget of 5,000. Replaying the routes took 5 presses.
Every button was tried at least 2 times in every place.

Back loses the viewer's place (1)
  select at #4 [Heat] on "Films": back at #5 [Home] on "Heat" goes to #2 [Close] on "Films"
    route: right, select, right x2

Fewest presses found for each title (6)
  0  Live   (the start)
  1  Films  right
  2  Close  right, select
  3  New    right, select, right
  4  Heat   right, select, right x2
  5  Home   right, select, right x2, select
"""),
    ([], menu(WITH_CLOSE, backs={"Home": "asks"}), 0, """\
Found 8 places with 122 presses of a budget of 5,000. Replaying the routes took 5 presses.
Every button was tried at least 2 times in every place.
No problems were found.

Fewest presses found for each title (6)
  0  Live   (the start)
  1  Films  right
  2  Close  right, select
  3  New    right, select, right
  4  Heat   right, select, right x2
  5  Home   right, select, right x2, select
"""),
]

check_reports(CASES)
