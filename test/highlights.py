#!/usr/bin/env python3
"""The highlight and its title are read right, or the summary says that they may not be."""
from harness import check_reports, python

LIST = r"""
import os, sys, tty
NAMES = ["Heat", "Up", "Fargo"]
if "badges" in sys.argv: NAMES = ["Heat [HD]", "Up [4K]", "Fargo [HD]"]
if "tiles" in sys.argv: NAMES = ["[ Heat ]", "[ Up ]", "[ Fargo ]"]
side = "\033[7mFilms\033[m  " if "sidebar" in sys.argv else "       "
heading = "\033[7m My TV \033[m\r\n" if "bar" in sys.argv else "Home"
at, style = 0, 1 if "bold" in sys.argv else 7
tty.setraw(0)
while True:
    out = "\033[H\033[2J" + heading
    for i, name in enumerate(NAMES):
        out += f"\r\n{side if i == 0 else ' ' * 7}\033[{style * (i == at)}m{name}\033[m"
    os.write(1, out.encode())
    key = os.read(0, 16)
    at = max(0, min(2, at + (key == b"\033[B") - (key == b"\033[A")))
"""

# The highlight is an orange background, and never gets to the third box.
BOXES = r"""
import os, tty
tty.setraw(0); at = 0
NAMES = [("Heat", "1995"), ("Up", "2009"), ("Fargo", "1996")]
while True:
    rows = ["Films", "+-------+-------+-------+"]
    for line in 0, 1:
        rows.append("|" + "|".join(f"\033[{'48;5;208' if i == at else 0}m {n[line]:5} \033[m" for i, n in enumerate(NAMES)) + "|")
    os.write(1, ("\033[H\033[2J" + "\r\n".join(rows + rows[1:2])).encode())
    key = os.read(0, 16)
    at = max(0, min(1, at + (key == b"\033[C") - (key == b"\033[D")))
"""

CASES = [
    ([], python(LIST, "bold"), 3, """\
Found 1 place with 12 presses of a budget of 5,000. Replaying the routes took 0 presses.
Every button was tried at least 2 times in every place.
Nothing was ever highlighted. See --highlight.
Only highlighted tiles were seen, so unreached ones can't be listed. See --tiles.
"""),
    ([], python(LIST, "bold", "tiles"), 1, """\
Found 1 place with 12 presses of a budget of 5,000. Replaying the routes took 0 presses.
Every button was tried at least 2 times in every place.
Nothing was ever highlighted. See --highlight.

Tiles never reached (3)
  [Heat], shown at #0 on "Home"
    route: (the start)
  [Up], shown at #0 on "Home"
    route: (the start)
  [Fargo], shown at #0 on "Home"
    route: (the start)
"""),
    ([], python(LIST, "bold", "bar"), 3, """\
Found 1 place with 12 presses of a budget of 5,000. Replaying the routes took 0 presses.
Every button was tried at least 2 times in every place.
Only highlighted tiles were seen, so unreached ones can't be listed. See --tiles.
Only one place was found. See --highlight.

Fewest presses found for each title (1)
  0  My TV  (the start)
"""),
    ([], python(LIST, "badges"), 0, """\
Found 3 places with 38 presses of a budget of 5,000. Replaying the routes took 1 press.
Every button was tried at least 2 times in every place.
Highlighted text goes on outside [HD], so titles may be wrong. See --tiles.
No problems were found.

Fewest presses found for each title (2)
  0  HD  (the start)
  1  4K  down
"""),
    (["--tiles", "boxes"], python(LIST, "badges"), 0, """\
Found 3 places with 38 presses of a budget of 5,000. Replaying the routes took 2 presses.
Every button was tried at least 2 times in every place.
Only highlighted tiles were seen, so unreached ones can't be listed. See --tiles.
No problems were found.

Fewest presses found for each title (3)
  0  Heat [HD]   (the start)
  1  Up [4K]     down
  2  Fargo [HD]  down x2
"""),
    ([], python(LIST, "tiles", "sidebar"), 0, """\
Found 3 places with 38 presses of a budget of 5,000. Replaying the routes took 2 presses.
Every button was tried at least 2 times in every place.
No problems were found.

Fewest presses found for each title (3)
  0  Heat   (the start)
  1  Up     down
  2  Fargo  down x2
"""),
    (["--tiles", "boxes", "--highlight", "background:208"], python(BOXES), 1, """\
Found 2 places with 25 presses of a budget of 5,000. Replaying the routes took 1 press.
Every button was tried at least 2 times in every place.

Tiles never reached (1)
  [Fargo 1996], shown at #0 [Heat 1995] on "Films"
    route: (the start)

Fewest presses found for each title (2)
  0  Heat 1995  (the start)
  1  Up 2009    right
"""),
]

check_reports(CASES)
