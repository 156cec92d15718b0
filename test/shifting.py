#!/usr/bin/env python3
"""Explores real prototypes whose tiles move or change, and compares the whole report."""
import os
import subprocess
import sys
from concurrent.futures import ThreadPoolExecutor

# A row scrolls while it has the highlight, and goes back to its beginning when that leaves.
ROWS = r"""
import os, sys, tty
ROWS = ["ABCD", "EFGH"]
row = slot = scroll = 0
tty.setraw(0)
while True:
    out = "\033[H\033[2JHome"
    for r, names in enumerate(ROWS):
        out += "\r\n"
        for s, name in enumerate(names[scroll if r == row else 0:][:3]):
            out += f"\033[{7 * ((r, s) == (row, slot))}m[ {name} ]\033[m "
    os.write(1, out.encode())
    key = os.read(0, 16)
    if key == b"\033[C":
        if slot < 2: slot += 1
        else: scroll = 1
    elif key == b"\033[D":
        if slot > 0: slot -= 1
        else: scroll = 0
    elif key == b"\033[B" and row == 0:
        row, scroll = 1, 0
        if "jump" in sys.argv and slot == 1: slot = 0
    elif key == b"\033[A" and row == 1:
        row, scroll = 0, 0
"""

# Each case is a prototype, its arguments, the exit code and the report.
CASES = [
    (ROWS, [], 0, """\
Found 12 places with 213 presses of a budget of 5,000. Replaying the routes took 7 presses.
Every button was tried at least 2 times in every place.
No problems were found.

Fewest presses found for each title (8)
  0  A  (the start)
  1  B  right
  1  E  down
  2  C  right x2
  2  F  down, right
  3  D  right x3
  3  G  down, right x2
  4  H  down, right x3
"""),
    (ROWS, ["jump"], 1, """\
Found 12 places with 217 presses of a budget of 5,000. Replaying the routes took 8 presses.
Every button was tried at least 2 times in every place.

Surprising jumps (2)
  down at #2 [B] on "Home": goes to [E], and not to [F]
    route: right
  down at #9 [C] on "Home": goes to [E], and not to [F]
    route: right x3, left

Fewest presses found for each title (8)
  0  A  (the start)
  1  B  right
  1  E  down
  2  C  right x2
  2  F  down, right
  3  D  right x3
  3  G  down, right x2
  4  H  down, right x3
"""),
]


def check(source, arguments, code, report):
    command = [os.environ["PROGRAM"], sys.executable, "-c", source, *arguments]
    run = subprocess.run(command, capture_output=True, text=True, timeout=100)
    assert (run.returncode, run.stdout) == (code, report), f"{arguments}\n{run.stdout}{run.stderr}"


with ThreadPoolExecutor(3) as pool:
    list(pool.map(lambda case: check(*case), CASES))
