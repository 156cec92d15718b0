#!/usr/bin/env python3
"""--never-select keeps select from a Buy that would crash the prototype."""
from harness import check_no_report, check_reports, from_file, menu

FILMS = {"Heat": ["Play", "Buy HD"], "Up": ["Play", "Buy"], "Search": ["A", "B"]}
NOTES = dict.fromkeys(["Home", *FILMS], "Buy or watch")
SHOP = menu({"Home": ["Heat", "Up"], **FILMS}, notes=NOTES)
WITH_SEARCH = menu({"Home": ["Search", "Heat"], **FILMS}, notes=NOTES)
WITH_TAB = menu({"Home": ["Heat"], **FILMS}, notes={**NOTES, "Heat": "\033[7m[ Buy films ]\033[m"})

CASES = [
    (["--never-select", "Buy", "--map"], SHOP, 0, """\
Found 6 places with 79 presses of a budget of 5,000. Replaying the routes took 5 presses.
Every allowed button was tried at least 2 times in every place.
Select was skipped for "Buy" in 2 places.
No problems were found.

Fewest presses found for each title (5)
  0  Heat    (the start)
  1  Play    select
  1  Up      right
  2  Buy HD  select, right
  3  Buy     right, select, right

Where each button leads (. stays put, ? was never tried, - was skipped)
  up  down  left  right  select  back  from
  .   .     .     #1     #2      .     #0 [Heat] on "Home"
  .   .     #0    .      #4      .     #1 [Up] on "Home"
  .   .     .     #3     .       #0    #2 [Play] on "Heat"
  .   .     #2    .      -       #0    #3 [Buy HD] on "Heat"
  .   .     .     #5     .       #1    #4 [Play] on "Up"
  .   .     #4    .      -       #1    #5 [Buy] on "Up"
"""),
    (["--never-select", "Search", "--never-select", "Rent", "--never-select", "Buy",
      "--never-select", "Search", "--map"], WITH_SEARCH, 0, """\
Found 4 places with 49 presses of a budget of 5,000. Replaying the routes took 3 presses.
Every allowed button was tried at least 2 times in every place.
Select was skipped for "Search" in 1 place.
Select was skipped for "Rent" in 0 places.
Select was skipped for "Buy" in 1 place.
No problems were found.

Fewest presses found for each title (4)
  0  Search  (the start)
  1  Heat    right
  2  Play    right, select
  3  Buy HD  right, select, right

Where each button leads (. stays put, ? was never tried, - was skipped)
  up  down  left  right  select  back  from
  .   .     .     #1     -       .     #0 [Search] on "Home"
  .   .     #0    .      #2      .     #1 [Heat] on "Home"
  .   .     .     #3     .       #1    #2 [Play] on "Heat"
  .   .     #2    .      -       #1    #3 [Buy HD] on "Heat"
"""),
    (["--never-select", "HD", "--never-select", "Buy"], SHOP, 0, """\
Found 6 places with 79 presses of a budget of 5,000. Replaying the routes took 5 presses.
Every allowed button was tried at least 2 times in every place.
Select was skipped for "HD" in 1 place.
Select was skipped for "Buy" in 2 places.
No problems were found.

Fewest presses found for each title (5)
  0  Heat    (the start)
  1  Play    select
  1  Up      right
  2  Buy HD  select, right
  3  Buy     right, select, right
"""),
    (["--never-select", "Buy films", "--map"], WITH_TAB, 0, """\
Found 3 places with 36 presses of a budget of 5,000. Replaying the routes took 2 presses.
Every allowed button was tried at least 2 times in every place.
Select was skipped for "Buy films" in 2 places.
No problems were found.

Fewest presses found for each title (4)
  0  Heat       (the start)
  1  Buy films  select
  1  Play       select
  2  Buy HD     select, right

Where each button leads (. stays put, ? was never tried, - was skipped)
  up  down  left  right  select  back  from
  .   .     .     .      #1      .     #0 [Heat] on "Home"
  .   .     .     #2     -       #0    #1 [Buy films] [Play] on "Heat"
  .   .     #1    .      -       #0    #2 [Buy films] [Buy HD] on "Heat"
"""),
    (["--never-select", "buy", "--map"], SHOP, 1, """\
Found 6 places with 93 presses of a budget of 5,000. Replaying the routes took 5 presses.
Every button was tried at least 2 times in every place.
Select was skipped for "buy" in 0 places.

Crashes (2)
  select at #3 [Buy HD] on "Heat": the prototype exited with code 9
    route: select, right
  select at #5 [Buy] on "Up": the prototype exited with code 9
    route: right, select, right

Fewest presses found for each title (5)
  0  Heat    (the start)
  1  Play    select
  1  Up      right
  2  Buy HD  select, right
  3  Buy     right, select, right

Where each button leads (. stays put, ? was never tried)
  up  down  left  right  select  back  from
  .   .     .     #1     #2      .     #0 [Heat] on "Home"
  .   .     #0    .      #4      .     #1 [Up] on "Home"
  .   .     .     #3     .       #0    #2 [Play] on "Heat"
  .   .     #2    .      crash   #0    #3 [Buy HD] on "Heat"
  .   .     .     #5     .       #1    #4 [Play] on "Up"
  .   .     #4    .      crash   #1    #5 [Buy] on "Up"
"""),
    (["--never-select", "Buy", "--budget", "30"], SHOP, 3, """\
Found 6 places with 30 presses of a budget of 30. Replaying the routes took 5 presses.
INCOMPLETE: there may be more places, more problems and shorter routes. Buttons never tried: 5. Tried too few times: 24. Never settled: 0.
Select was skipped for "Buy" in 2 places.
No problems were found.

Fewest presses found for each title (5)
  0  Heat    (the start)
  1  Play    select
  1  Up      right
  2  Buy HD  select, right
  3  Buy     right, select, right
"""),
    (["--never-select", "Buy"], from_file("buy_list.py", "tab"), 0, """\
Found 2 places with 23 presses of a budget of 5,000. Replaying the routes took 0 presses.
Every allowed button was tried at least 2 times in every place.
Select was skipped for "Buy" in 1 place.
Only highlighted tiles were seen, so unreached ones can't be listed. See --tiles.
An arrow moved a highlight that's in no tile, so titles may be wrong. See --tiles.
No problems were found.

Fewest presses found for each title (1)
  0  Shop  (the start)
"""),
    (["--never-select", "Buy  HD"], from_file("buy_list.py", "bar"), 0, """\
Found 2 places with 23 presses of a budget of 5,000. Replaying the routes took 1 press.
Every allowed button was tried at least 2 times in every place.
Select was skipped for "Buy  HD" in 1 place.
No problems were found.

Fewest presses found for each title (2)
  0  Play    (the start)
  1  Buy HD  down
"""),
    (["--never-select", "Buy"], from_file("buy_list.py", "badge"), 0, """\
Found 2 places with 23 presses of a budget of 5,000. Replaying the routes took 1 press.
Every allowed button was tried at least 2 times in every place.
Select was skipped for "Buy" in 1 place.
Highlighted text goes on outside [HD], so titles may be wrong. See --tiles.
No problems were found.

Fewest presses found for each title (2)
  0  Play  (the start)
  1  HD    down
"""),
    (["--highlight", "marker:>", "--tiles", "boxes", "--never-select", "Buy"],
     from_file("buy_list.py", "marker"), 0, """\
Found 2 places with 23 presses of a budget of 5,000. Replaying the routes took 1 press.
Every allowed button was tried at least 2 times in every place.
Select was skipped for "Buy" in 1 place.
Only highlighted tiles were seen, so unreached ones can't be listed. See --tiles.
No problems were found.

Fewest presses found for each title (2)
  0  [HD] Play  (the start)
  1  [HD] Buy   down
"""),
]

check_reports(CASES)
check_no_report(["--never-select", " "], SHOP, "blank")
