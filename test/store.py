#!/usr/bin/env python3
"""Explores real lists whose titles hide a Buy that crashes them, and compares the whole report."""
from harness import check_no_report, check_reports, describe, explore, python

STORE = r"""
import os, sys, tty
mode = sys.argv[1]
titles = {"tab": ["Play", "Buy"], "bar": ["[ Play ]", "[ Buy  HD ]"], "badge": ["Play", "Buy [HD]"], "marker": ["[HD] Play", "[HD] Buy"]}[mode]
head = {"tab": "\033[7m[ Shop ]\033[m", "bar": "\033[7m My shop \033[m"}.get(mode, "Shop")
at = 0
tty.setraw(0)
while True:
    rows = [("> " if i == at else "  ") + t if mode == "marker" else f"\033[{7 * (i == at)}m{t}\033[m" for i, t in enumerate(titles)]
    os.write(1, ("\033[H\033[2J" + "\r\n".join([head, ""] + rows)).encode())
    key = os.read(0, 16)
    if key == b"\r" and "Buy" in titles[at]: os._exit(9)
    at = max(0, min(1, at + (key == b"\033[B") - (key == b"\033[A")))
"""

CASES = [
    (["--never-select", "Buy"], python(STORE, "tab"), 0, """\
Found 2 places with 23 presses of a budget of 5,000. Replaying the routes took 0 presses.
Every allowed button was tried at least 2 times in every place.
Select was skipped for "Buy" in 1 place.
Only highlighted tiles were seen, so unreached ones can't be listed. See --tiles.
An arrow moved a highlight that's in no tile, so titles may be wrong. See --tiles.
No problems were found.

Fewest presses found for each title (1)
  0  Shop  (the start)
"""),
    (["--never-select", "Buy  HD"], python(STORE, "bar"), 0, """\
Found 2 places with 23 presses of a budget of 5,000. Replaying the routes took 1 press.
Every allowed button was tried at least 2 times in every place.
Select was skipped for "Buy  HD" in 1 place.
No problems were found.

Fewest presses found for each title (2)
  0  Play    (the start)
  1  Buy HD  down
"""),
    (["--never-select", "Buy"], python(STORE, "badge"), 0, """\
Found 2 places with 23 presses of a budget of 5,000. Replaying the routes took 1 press.
Every allowed button was tried at least 2 times in every place.
Select was skipped for "Buy" in 1 place.
Highlighted text goes on outside [HD], so titles may be wrong. See --tiles.
No problems were found.

Fewest presses found for each title (2)
  0  Play  (the start)
  1  HD    down
"""),
    (["--highlight", "marker:>", "--tiles", "boxes", "--never-select", "Buy"], python(STORE, "marker"), 0, """\
Found 2 places with 23 presses of a budget of 5,000. Replaying the routes took 1 press.
Every allowed button was tried at least 2 times in every place.
Select was skipped for "Buy" in 1 place.
Only highlighted tiles were seen, so unreached ones can't be listed. See --tiles.
No problems were found.

Fewest presses found for each title (2)
  0  [HD] Play  (the start)
  1  [HD] Buy   down
"""),
]

check_reports(CASES)

for option in "--columns", "--rows":
    check_no_report([option, "1001"], python(STORE, "bar"), option)

largest = explore(["--columns", "1000", "--rows", "1000", "--never-select", "Buy"], python(STORE, "bar"))
assert largest.returncode == 0 and "  1  Buy HD  down\n" in largest.stdout, describe(largest)
