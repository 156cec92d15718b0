#!/usr/bin/env python3
"""Unreached tiles and jumps are right where tiles move or change their titles."""
from harness import check_reports, python

# A row scrolls while it has the highlight, and goes back to its beginning when that leaves.
ROWS = r"""
import os, sys, tty
ROWS = ["ABCD", "EFGH"]
row = slot = scroll = 0
tty.setraw(0)
while True:
    out = "\033[H\033[2JHome"
    for r, names in enumerate(ROWS):
        out += "\r\n"
        for s, name in enumerate(names[scroll if r == row else 0:][:3]):
            out += f"\033[{7 * ((r, s) == (row, slot))}m[ {name} ]\033[m "
    os.write(1, out.encode())
    key = os.read(0, 16)
    if key == b"\033[C":
        if slot < 2: slot += 1
        else: scroll = 1
    elif key == b"\033[D":
        if slot > 0: slot -= 1
        else: scroll = 0
    elif key == b"\033[B" and row == 0:
        row, scroll = 1, 0
        if "jump" in sys.argv and slot == 1: slot = 0
    elif key == b"\033[A" and row == 1:
        row, scroll = 0, 0
"""

# The highlighted tile shows its whole title, or with "mark", a > before it.
STRIP = r"""
import os, sys, tty
NAMES = ["Heat", "The Lord of the Rings", "Up"]
at, step = 0, 2 if "skip" in sys.argv else 1
tty.setraw(0)
while True:
    out = "\033[H\033[2JHome\r\n"
    for i, name in enumerate(NAMES):
        if "scroll" in sys.argv and i < at: continue
        if "mark" in sys.argv: name = ("> " if i == at else "  ") + name
        elif i != at and len(name) > 8: name = name[:8] + "\u2026"
        out += f"\033[{7 * (i == at)}m[ {name} ]\033[m "
    os.write(1, out.encode())
    key = os.read(0, 16)
    at = max(0, min(2, at + step * ((key == b"\033[C") - (key == b"\033[D"))))
"""

# Select opens a page whose tile has the title of one at home in its own.
PAGE = r"""
import os, tty
screen = HOME = b"Home\r\n\033[7m[ Featured ]\033[m [ Alien ]"
tty.setraw(0)
while True:
    os.write(1, b"\033[H\033[2J" + screen)
    key = os.read(0, 16)
    if key == b"\r": screen = b"Featured film\r\n\033[7m[ Play Alien ]\033[m"
    if key == b"\033": screen = HOME
"""

# Down passes over B, which scrolls away. Right passes over E, which only then appears.
DETOURS = r"""
import os, tty
SCREENS = ["<[ A ]>\r\n[ B ] [ C ] [ D ]", "[ A ]\r\n[ C ] <[ D ]>", "[ A ]\r\n[ D ] [ E ] <[ F ]>"]
MOVES = {(0, b"\033[B"): 1, (1, b"\033[C"): 2, (2, b"\033[A"): 0}
at = 0
tty.setraw(0)
while True:
    screen = SCREENS[at].replace("<", "\033[7m").replace(">", "\033[m")
    os.write(1, ("\033[H\033[2JHome\r\n" + screen).encode())
    at = MOVES.get((at, os.read(0, 16)), at)
"""

# The row wraps around, which is no jump. But up goes sideways, and down loses the highlight.
WRAP = r"""
import os, tty
tty.setraw(0); at = 0
while True:
    row = " ".join(f"\033[{7 * (i == at)}m[ {t} ]\033[m" for i, t in enumerate(["More", "Up", "More"]))
    os.write(1, f"\033[H\033[2JHome\r\n{row}".encode())
    key = os.read(0, 16)
    if at is None: at = 1 if key == b"\033[A" else None
    elif key == b"\033[B" and at == 1: at = None
    elif key == b"\033[A" and at == 2: at = 1
    else: at = (at + (key == b"\033[C") - (key == b"\033[D")) % 3
"""

SOUND_STRIP = """\
Found 3 places with 38 presses of a budget of 5,000. Replaying the routes took 2 presses.
Every button was tried at least 2 times in every place.
No problems were found.

Fewest presses found for each title (3)
  0  Heat                   (the start)
  1  The Lord of the Rings  right
  2  Up                     right x2
"""

CASES = [
    ([], python(ROWS), 0, """\
Found 12 places with 213 presses of a budget of 5,000. Replaying the routes took 7 presses.
Every button was tried at least 2 times in every place.
No problems were found.

Fewest presses found for each title (8)
  0  A  (the start)
  1  B  right
  1  E  down
  2  C  right x2
  2  F  down, right
  3  D  right x3
  3  G  down, right x2
  4  H  down, right x3
"""),
    ([], python(ROWS, "jump"), 1, """\
Found 12 places with 217 presses of a budget of 5,000. Replaying the routes took 8 presses.
Every button was tried at least 2 times in every place.

Surprising jumps (2)
  down at #2 [B] on "Home": goes to [E], and not to [F]
    route: right
  down at #9 [C] on "Home": goes to [E], and not to [F]
    route: right x3, left

Fewest presses found for each title (8)
  0  A  (the start)
  1  B  right
  1  E  down
  2  C  right x2
  2  F  down, right
  3  D  right x3
  3  G  down, right x2
  4  H  down, right x3
"""),
    ([], python(STRIP), 0, SOUND_STRIP),
    ([], python(STRIP, "scroll"), 0, SOUND_STRIP),
    ([], python(STRIP, "mark"), 0, """\
Found 3 places with 38 presses of a budget of 5,000. Replaying the routes took 2 presses.
Every button was tried at least 2 times in every place.
No problems were found.

Fewest presses found for each title (3)
  0  > Heat                   (the start)
  1  > The Lord of the Rings  right
  2  > Up                     right x2
"""),
    ([], python(STRIP, "mark", "skip"), 1, """\
Found 2 places with 25 presses of a budget of 5,000. Replaying the routes took 1 press.
Every button was tried at least 2 times in every place.

Tiles never reached (1)
  [The Lord of the Rings], shown at #0 [> Heat] on "Home"
    route: (the start)

Surprising jumps (2)
  right at #0 [> Heat] on "Home": goes to [> Up], and not to [The Lord of the Rings]
    route: (the start)
  left at #1 [> Up] on "Home": goes to [> Heat], and not to [The Lord of the Rings]
    route: right

Fewest presses found for each title (2)
  0  > Heat  (the start)
  1  > Up    right
"""),
    ([], python(PAGE), 1, """\
Found 2 places with 24 presses of a budget of 5,000. Replaying the routes took 1 press.
Every button was tried at least 2 times in every place.

Tiles never reached (1)
  [Alien], shown at #0 [Featured] on "Home"
    route: (the start)

Fewest presses found for each title (2)
  0  Featured    (the start)
  1  Play Alien  select
"""),
    ([], python(DETOURS), 1, """\
Found 3 places with 38 presses of a budget of 5,000. Replaying the routes took 2 presses.
Every button was tried at least 2 times in every place.

Tiles never reached (3)
  [B], shown at #0 [A] on "Home"
    route: (the start)
  [C], shown at #0 [A] on "Home"
    route: (the start)
  [E], shown at #2 [F] on "Home"
    route: down, right

Surprising jumps (2)
  down at #0 [A] on "Home": goes to [D], and not to [B]
    route: (the start)
  right at #1 [D] on "Home": goes to [F], and not to [E]
    route: down

Fewest presses found for each title (3)
  0  A  (the start)
  1  D  down
  2  F  down, right
"""),
    (["--map"], python(WRAP), 1, """\
Found 4 places with 55 presses of a budget of 5,000. Replaying the routes took 2 presses.
Every button was tried at least 2 times in every place.

Surprising jumps (2)
  up at #1 [More] (row 2, column 17) on "Home": goes to [Up], which isn't that way
    route: left
  down at #2 [Up] on "Home": the highlight disappears
    route: right

Fewest presses found for each title (2)
  0  More  (the start)
  1  Up    right

Where each button leads (. stays put, ? was never tried)
  up  down  left  right  select  back  from
  .   .     #1    #2     .       .     #0 [More] (row 2, column 1) on "Home"
  #2  .     #2    #0     .       .     #1 [More] (row 2, column 17) on "Home"
  .   #3    #0    #1     .       .     #2 [Up] on "Home"
  #2  .     .     .      .       .     #3 on "Home"
"""),
]

check_reports(CASES)
