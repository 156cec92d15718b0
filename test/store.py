#!/usr/bin/env python3
"""Explores real lists whose titles hide a Buy that crashes them, and compares the whole report."""
import os
import subprocess
import sys
from concurrent.futures import ThreadPoolExecutor

STORE = r"""
import os, sys, tty
mode = sys.argv[1]
titles = {"tab": ["Play", "Buy"], "bar": ["[ Play ]", "[ Buy  HD ]"], "badge": ["Play", "Buy [HD]"], "marker": ["[HD] Play", "[HD] Buy"]}[mode]
head = {"tab": "\033[7m[ Shop ]\033[m", "bar": "\033[7m My shop \033[m"}.get(mode, "Shop")
at = 0
tty.setraw(0)
while True:
    rows = [("> " if i == at else "  ") + t if mode == "marker" else f"\033[{7 * (i == at)}m{t}\033[m" for i, t in enumerate(titles)]
    os.write(1, ("\033[H\033[2J" + "\r\n".join([head, ""] + rows)).encode())
    key = os.read(0, 16)
    if key == b"\r" and "Buy" in titles[at]: os._exit(9)
    at = max(0, min(1, at + (key == b"\033[B") - (key == b"\033[A")))
"""

# Each case is the options, the prototype's arguments, the exit code and the report.
CASES = [
    (["--never-select", "Buy"], ["tab"], 0, """\
Found 2 places with 23 presses of a budget of 5,000. Replaying the routes took 0 presses.
Every allowed button was tried at least 2 times in every place.
Select was skipped for "Buy" in 1 place.
Only highlighted tiles were seen, so unreached ones can't be listed. See --tiles.
An arrow moved a highlight that's in no tile, so titles may be wrong. See --tiles.
No problems were found.

Fewest presses found for each title (1)
  0  Shop  (the start)
"""),
    (["--never-select", "Buy  HD"], ["bar"], 0, """\
Found 2 places with 23 presses of a budget of 5,000. Replaying the routes took 1 press.
Every allowed button was tried at least 2 times in every place.
Select was skipped for "Buy  HD" in 1 place.
No problems were found.

Fewest presses found for each title (2)
  0  Play    (the start)
  1  Buy HD  down
"""),
    (["--never-select", "Buy"], ["badge"], 0, """\
Found 2 places with 23 presses of a budget of 5,000. Replaying the routes took 1 press.
Every allowed button was tried at least 2 times in every place.
Select was skipped for "Buy" in 1 place.
Highlighted text goes on outside [HD], so titles may be wrong. See --tiles.
No problems were found.

Fewest presses found for each title (2)
  0  Play  (the start)
  1  HD    down
"""),
    (["--highlight", "marker:>", "--tiles", "boxes", "--never-select", "Buy"], ["marker"], 0, """\
Found 2 places with 23 presses of a budget of 5,000. Replaying the routes took 1 press.
Every allowed button was tried at least 2 times in every place.
Select was skipped for "Buy" in 1 place.
Only highlighted tiles were seen, so unreached ones can't be listed. See --tiles.
No problems were found.

Fewest presses found for each title (2)
  0  [HD] Play  (the start)
  1  [HD] Buy   down
"""),
]


def explore(options, arguments):
    command = [os.environ["PROGRAM"], *options, sys.executable, "-c", STORE, *arguments]
    return subprocess.run(command, capture_output=True, text=True, timeout=100)


def check(options, arguments, code, report):
    run = explore(options, arguments)
    assert (run.returncode, run.stdout) == (code, report), (
        f"{options} {arguments} exited with {run.returncode}\n{run.stdout}{run.stderr}")


with ThreadPoolExecutor(3) as pool:
    list(pool.map(lambda case: check(*case), CASES))

for option in "--columns", "--rows":
    large = explore([option, "1001"], ["bar"])
    assert (large.returncode, large.stdout) == (2, "") and option in large.stderr, large

largest = explore(["--columns", "1000", "--rows", "1000", "--never-select", "Buy"], ["bar"])
assert largest.returncode == 0 and "  1  Buy HD  down\n" in largest.stdout, largest
