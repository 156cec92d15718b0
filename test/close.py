#!/usr/bin/env python3
"""Explores real menus with dead ends or Close and Home tiles, and compares the whole report."""
from harness import check_reports, python

MENU = r"""
import os, sys, tty
mode = sys.argv[1]
pages = {"Home": ["Live", "Films"], "Films": ["Close", "New", "Heat"], "Heat": ["Home"]}
if mode == "dead": pages = {"Home": ["Heat"], "Heat": ["Buy", "Cancel"]}
stack, asks = [["Home", 0]], False
tty.setraw(0)
while True:
    name, at = top = stack[-1]
    tiles = pages[name]
    row = " ".join(f"\033[{7 * (i == at)}m[ {t} ]\033[m" for i, t in enumerate(tiles))
    os.write(1, f"\033[H\033[2J{name}\r\n{row}\r\n{'Leave the app?' * asks}".encode())
    key = os.read(0, 16)
    if asks:
        asks = key != b"\033"
        continue
    top[1] = max(0, min(len(tiles) - 1, at + (key == b"\033[C") - (key == b"\033[D")))
    if key == b"\r":
        if tiles[at] == "Buy": os._exit(9)
        if tiles[at] == "Home": stack = [["Home", 0]]
        elif tiles[at] == "Close": stack.pop()
        elif tiles[at] in pages: stack.append([tiles[at], 0])
    if key == b"\033" and mode != "dead":
        if name == "Home": asks = mode == "ask"
        else: stack.pop()
        if name == "Heat" and mode == "reset": stack[-1][1] = 0
"""

CASES = [
    (["--never-select", "Buy", "--map"], python(MENU, "dead"), 1, """\
Found 3 places with 82 presses of a budget of 5,000. Replaying the routes took 2 presses.
Every allowed button was tried at least 2 times in every place.
Select was skipped for "Buy" in 1 place.

No way home without a skipped select (1)
  #1 [Buy] on "Heat"
    route: select
    entered by select at #0 [Heat] on "Home"
    also trapped: #2 [Cancel] on "Heat"
    | Heat
    | [ Buy ] [ Cancel ]

Fewest presses found for each title (3)
  0  Heat    (the start)
  1  Buy     select
  2  Cancel  select, right

Where each button leads (. stays put, ? was never tried, - was skipped)
  up  down  left  right  select  back  from
  .   .     .     .      #1      .     #0 [Heat] on "Home"
  .   .     .     #2     -       .     #1 [Buy] on "Heat"
  .   .     #1    .      .       .     #2 [Cancel] on "Heat"
"""),
    ([], python(MENU, "reset"), 1, """\
Found 6 places with 100 presses of a budget of 5,000. Replaying the routes took 5 presses.
Every button was tried at least 2 times in every place.

Back loses the viewer's place (1)
  select at #4 [Heat] on "Films": back at #5 [Home] on "Heat" goes to #2 [Close] on "Films"
    route: right, select, right x2

Fewest presses found for each title (6)
  0  Live   (the start)
  1  Films  right
  2  Close  right, select
  3  New    right, select, right
  4  Heat   right, select, right x2
  5  Home   right, select, right x2, select
"""),
    ([], python(MENU, "ask"), 0, """\
Found 8 places with 122 presses of a budget of 5,000. Replaying the routes took 5 presses.
Every button was tried at least 2 times in every place.
No problems were found.

Fewest presses found for each title (6)
  0  Live   (the start)
  1  Films  right
  2  Close  right, select
  3  New    right, select, right
  4  Heat   right, select, right x2
  5  Home   right, select, right x2, select
"""),
]

check_reports(CASES)
