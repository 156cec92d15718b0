#!/usr/bin/env python3
"""Explores real menus with dead ends or Close and Home tiles, and compares the whole report."""
from harness import check_reports, menu

WITH_CLOSE = {"Home": ["Live", "Films"], "Films": ["Close", "New", "Heat"], "Heat": ["Home"]}
PAY_OR_STAY = menu({"Home": ["Heat"], "Heat": ["Buy", "Cancel"]}, backs={"Heat": "is dead"})

CASES = [
    (["--never-select", "Buy", "--map"], PAY_OR_STAY, 1, """\
Found 3 places with 82 presses of a budget of 5,000. Replaying the routes took 2 presses.
Every allowed button was tried at least 2 times in every place.
Select was skipped for "Buy" in 1 place.

No way home without a skipped select (1)
  #1 [Buy] on "Heat"
    route: select
    entered by select at #0 [Heat] on "Home"
    also trapped: #2 [Cancel] on "Heat"
    | Heat
    | [ Buy ] [ Cancel ]

Fewest presses found for each title (3)
  0  Heat    (the start)
  1  Buy     select
  2  Cancel  select, right

Where each button leads (. stays put, ? was never tried, - was skipped)
  up  down  left  right  select  back  from
  .   .     .     .      #1      .     #0 [Heat] on "Home"
  .   .     .     #2     -       .     #1 [Buy] on "Heat"
  .   .     #1    .      .       .     #2 [Cancel] on "Heat"
"""),
    ([], menu(WITH_CLOSE, backs={"Heat": "forgets"}), 1, """\
Found 6 places with 100 presses of a budget of 5,000. Replaying the routes took 5 presses.
Every button was tried at least 2 times in every place.

Back loses the viewer's place (1)
  select at #4 [Heat] on "Films": back at #5 [Home] on "Heat" goes to #2 [Close] on "Films"
    route: right, select, right x2

Fewest presses found for each title (6)
  0  Live   (the start)
  1  Films  right
  2  Close  right, select
  3  New    right, select, right
  4  Heat   right, select, right x2
  5  Home   right, select, right x2, select
"""),
    ([], menu(WITH_CLOSE, backs={"Home": "asks"}), 0, """\
Found 8 places with 122 presses of a budget of 5,000. Replaying the routes took 5 presses.
Every button was tried at least 2 times in every place.
No problems were found.

Fewest presses found for each title (6)
  0  Live   (the start)
  1  Films  right
  2  Close  right, select
  3  New    right, select, right
  4  Heat   right, select, right x2
  5  Home   right, select, right x2, select
"""),
]

check_reports(CASES)
