#!/usr/bin/env python3
"""Explores a real shop that crashes if Buy is selected, and compares the whole report."""
from harness import check_no_report, check_reports, python

SHOP = r"""
import os, sys, tty
on = sys.argv[1:]
PAGES = {"Home": ["Heat", "Up"], "Heat": ["Play", "Buy HD"], "Up": ["Play", "Buy"], "Search": ["A", "B"]}
if "search" in on: PAGES["Home"] = ["Search", "Heat"]
if "tab" in on: PAGES["Home"] = ["Heat"]
stack = [["Home", 0]]
tty.setraw(0)
while True:
    page, at = top = stack[-1]
    titles = PAGES[page]
    tiles = [f"\033[{7 * (i == at)}m[ {t} ]\033[m" for i, t in enumerate(titles)]
    note = "\033[7m[ Buy films ]\033[m" if "tab" in on and page != "Home" else "Buy or watch"
    os.write(1, f"\033[H\033[2J{page}\r\n{note}\r\n\r\n{' '.join(tiles)}".encode())
    key = os.read(0, 16)
    top[1] = max(0, min(len(titles) - 1, at + (key == b"\033[C") - (key == b"\033[D")))
    if key == b"\r" and titles[at].startswith("Buy"): os._exit(9)
    if key == b"\r" and titles[at] in PAGES: stack.append([titles[at], 0])
    if key == b"\033" and page != "Home": stack.pop()
"""

CASES = [
    (["--never-select", "Buy", "--map"], python(SHOP), 0, """\
Found 6 places with 79 presses of a budget of 5,000. Replaying the routes took 5 presses.
Every allowed button was tried at least 2 times in every place.
Select was skipped for "Buy" in 2 places.
No problems were found.

Fewest presses found for each title (5)
  0  Heat    (the start)
  1  Play    select
  1  Up      right
  2  Buy HD  select, right
  3  Buy     right, select, right

Where each button leads (. stays put, ? was never tried, - was skipped)
  up  down  left  right  select  back  from
  .   .     .     #1     #2      .     #0 [Heat] on "Home"
  .   .     #0    .      #4      .     #1 [Up] on "Home"
  .   .     .     #3     .       #0    #2 [Play] on "Heat"
  .   .     #2    .      -       #0    #3 [Buy HD] on "Heat"
  .   .     .     #5     .       #1    #4 [Play] on "Up"
  .   .     #4    .      -       #1    #5 [Buy] on "Up"
"""),
    (["--never-select", "Search", "--never-select", "Rent", "--never-select", "Buy",
      "--never-select", "Search", "--map"], python(SHOP, "search"), 0, """\
Found 4 places with 49 presses of a budget of 5,000. Replaying the routes took 3 presses.
Every allowed button was tried at least 2 times in every place.
Select was skipped for "Search" in 1 place.
Select was skipped for "Rent" in 0 places.
Select was skipped for "Buy" in 1 place.
No problems were found.

Fewest presses found for each title (4)
  0  Search  (the start)
  1  Heat    right
  2  Play    right, select
  3  Buy HD  right, select, right

Where each button leads (. stays put, ? was never tried, - was skipped)
  up  down  left  right  select  back  from
  .   .     .     #1     -       .     #0 [Search] on "Home"
  .   .     #0    .      #2      .     #1 [Heat] on "Home"
  .   .     .     #3     .       #1    #2 [Play] on "Heat"
  .   .     #2    .      -       #1    #3 [Buy HD] on "Heat"
"""),
    (["--never-select", "HD", "--never-select", "Buy"], python(SHOP), 0, """\
Found 6 places with 79 presses of a budget of 5,000. Replaying the routes took 5 presses.
Every allowed button was tried at least 2 times in every place.
Select was skipped for "HD" in 1 place.
Select was skipped for "Buy" in 2 places.
No problems were found.

Fewest presses found for each title (5)
  0  Heat    (the start)
  1  Play    select
  1  Up      right
  2  Buy HD  select, right
  3  Buy     right, select, right
"""),
    (["--never-select", "Buy films", "--map"], python(SHOP, "tab"), 0, """\
Found 3 places with 36 presses of a budget of 5,000. Replaying the routes took 2 presses.
Every allowed button was tried at least 2 times in every place.
Select was skipped for "Buy films" in 2 places.
No problems were found.

Fewest presses found for each title (4)
  0  Heat       (the start)
  1  Buy films  select
  1  Play       select
  2  Buy HD     select, right

Where each button leads (. stays put, ? was never tried, - was skipped)
  up  down  left  right  select  back  from
  .   .     .     .      #1      .     #0 [Heat] on "Home"
  .   .     .     #2     -       #0    #1 [Buy films] [Play] on "Heat"
  .   .     #1    .      -       #0    #2 [Buy films] [Buy HD] on "Heat"
"""),
    (["--never-select", "buy", "--map"], python(SHOP), 1, """\
Found 6 places with 93 presses of a budget of 5,000. Replaying the routes took 5 presses.
Every button was tried at least 2 times in every place.
Select was skipped for "buy" in 0 places.

Crashes (2)
  select at #3 [Buy HD] on "Heat": the prototype exited with code 9
    route: select, right
  select at #5 [Buy] on "Up": the prototype exited with code 9
    route: right, select, right

Fewest presses found for each title (5)
  0  Heat    (the start)
  1  Play    select
  1  Up      right
  2  Buy HD  select, right
  3  Buy     right, select, right

Where each button leads (. stays put, ? was never tried)
  up  down  left  right  select  back  from
  .   .     .     #1     #2      .     #0 [Heat] on "Home"
  .   .     #0    .      #4      .     #1 [Up] on "Home"
  .   .     .     #3     .       #0    #2 [Play] on "Heat"
  .   .     #2    .      crash   #0    #3 [Buy HD] on "Heat"
  .   .     .     #5     .       #1    #4 [Play] on "Up"
  .   .     #4    .      crash   #1    #5 [Buy] on "Up"
"""),
    (["--never-select", "Buy", "--budget", "30"], python(SHOP), 3, """\
Found 6 places with 30 presses of a budget of 30. Replaying the routes took 5 presses.
INCOMPLETE: there may be more places, more problems and shorter routes. Buttons never tried: 5. Tried too few times: 24. Never settled: 0.
Select was skipped for "Buy" in 2 places.
No problems were found.

Fewest presses found for each title (5)
  0  Heat    (the start)
  1  Play    select
  1  Up      right
  2  Buy HD  select, right
  3  Buy     right, select, right
"""),
]

check_reports(CASES)
check_no_report(["--never-select", " "], python(SHOP), "blank")
