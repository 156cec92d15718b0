#!/usr/bin/env python3
"""Traps are listed, and so are the places whose only way home may be a skipped select."""
from harness import check_reports, menu

SHARED_HELP = {"Home": ["PIN", "Up", "Help"], "PIN": ["Help"], "Help": ["OK"]}
PAY_OR_STAY = menu({"Home": ["Heat"], "Heat": ["Buy", "Cancel"]}, backs={"Heat": "is dead"})
BOTH_KINDS = menu({"Home": ["Offer"], "Offer": ["Buy", "Terms"], "Terms": ["OK"]},
                  backs={"Offer": "is dead", "Terms": "is dead"})

CASES = [
    (["--budget", "85"], menu(SHARED_HELP, backs={"PIN": "is dead"}), 1, """\
Found 5 places with 85 presses of a budget of 85. Replaying the routes took 3 presses.
Every button was tried at least 2 times in every place.

No way home (1)
  #2 [Help] on "PIN"
    route: select
    entered by select at #0 [PIN] on "Home"
    | PIN
    | [ Help ]

Fewest presses found for each title (4)
  0  PIN   (the start)
  1  Help  select
  1  Up    right
  2  OK    select x2
"""),
    (["--budget", "100"], menu({**SHARED_HELP, "Help": ["OK", "More"]}, backs={"PIN": "is dead"}), 1, """\
Found 6 places with 100 presses of a budget of 100. Replaying the routes took 4 presses.
Every button was tried at least 2 times in every place.

No way home (1)
  #2 [Help] on "PIN"
    route: select
    entered by select at #0 [PIN] on "Home"
    | PIN
    | [ Help ]

Fewest presses found for each title (5)
  0  PIN   (the start)
  1  Help  select
  1  Up    right
  2  OK    select x2
  3  More  select x2, right
"""),
    (["--map"], menu(SHARED_HELP, backs={"PIN": "is dead", "Help": "goes home"}), 0, """\
Found 5 places with 65 presses of a budget of 5,000. Replaying the routes took 3 presses.
Every button was tried at least 2 times in every place.
No problems were found.

Fewest presses found for each title (4)
  0  PIN   (the start)
  1  Help  select
  1  Up    right
  2  OK    select x2

Where each button leads (. stays put, ? was never tried)
  up  down  left  right  select  back    from
  .   .     .     #1     #2      .       #0 [PIN] on "Home"
  .   .     #0    #4     .       .       #1 [Up] on "Home"
  .   .     .     .      #3      .       #2 [Help] on "PIN"
  .   .     .     .      .       return  #3 [OK] on "Help"
  .   .     #1    .      #3      .       #4 [Help] on "Home"
"""),
    (["--never-select", "Buy", "--map"], PAY_OR_STAY, 1, """\
Found 3 places with 82 presses of a budget of 5,000. Replaying the routes took 2 presses.
Every allowed button was tried at least 2 times in every place.
Select was skipped for "Buy" in 1 place.

No way home without a skipped select (1)
  #1 [Buy] on "Heat"
    route: select
    entered by select at #0 [Heat] on "Home"
    also trapped: #2 [Cancel] on "Heat"
    | Heat
    | [ Buy ] [ Cancel ]

Fewest presses found for each title (3)
  0  Heat    (the start)
  1  Buy     select
  2  Cancel  select, right

Where each button leads (. stays put, ? was never tried, - was skipped)
  up  down  left  right  select  back  from
  .   .     .     .      #1      .     #0 [Heat] on "Home"
  .   .     .     #2     -       .     #1 [Buy] on "Heat"
  .   .     #1    .      .       .     #2 [Cancel] on "Heat"
"""),
    (["--never-select", "Buy"], BOTH_KINDS, 1, """\
Found 4 places with 126 presses of a budget of 5,000. Replaying the routes took 3 presses.
Every allowed button was tried at least 2 times in every place.
Select was skipped for "Buy" in 1 place.

No way home (1)
  #3 [OK] on "Terms"
    route: select, right, select
    entered by select at #2 [Terms] on "Offer"
    | Terms
    | [ OK ]

No way home without a skipped select (1)
  #1 [Buy] on "Offer"
    route: select
    entered by select at #0 [Offer] on "Home"
    also trapped: #2 [Terms] on "Offer"
    | Offer
    | [ Buy ] [ Terms ]

Fewest presses found for each title (4)
  0  Offer  (the start)
  1  Buy    select
  2  Terms  select, right
  3  OK     select, right, select
"""),
]

check_reports(CASES)
