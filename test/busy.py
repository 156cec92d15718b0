#!/usr/bin/env python3
"""--busy waits out a loading screen that's shown on a timer."""
from harness import check_reports, python

# While it's loading it takes keys and drops them, so it looks just as it does when it has answered.
TIMER = r"""
import os, select, sys, time, tty
def show(text): os.write(1, ("\033[H\033[2J" + text).encode())
def wait(text, seconds):
    show(text)
    end = time.time() + seconds
    while select.select([0], [], [], max(0, end - time.time()))[0]: os.read(0, 16)
tty.setraw(0)
if "splash" in sys.argv: wait("Starting up", .2)
page = False
while True:
    show("Heat\r\n\033[7m[ Play ]\033[m" if page else "Home\r\n\033[7m[ Heat ]\033[m")
    key = os.read(0, 16)
    if key == b"\r" and not page:
        wait("Loading...", 60 if "stuck" in sys.argv else .3)
        page = True
    elif key == b"\033": page = False
"""

# The same menu with any kind of timer. It crashes if a key comes while it's loading.
STRICT = r"""
import asyncio, os, select, sys, time, tty
def show(text): os.write(1, ("\033[H\033[2J" + text).encode())
def has_key(seconds): return select.select([0], [], [], seconds)[0]
def load():
    show("Loading...")
    %s
    if has_key(0): sys.exit(9)
tty.setraw(0)
load()
page = False
while True:
    show("Heat\r\n\033[7m[ Play ]\033[m" if page else "Home\r\n\033[7m[ Heat ]\033[m")
    key = os.read(0, 16)
    if key == b"\r" and not page:
        load()
        page = True
    elif key == b"\033": page = False
"""

DELAYS = [
    "has_key(0.3)",
    "asyncio.run(asyncio.sleep(0.3))",
    "for _ in range(10): time.sleep(0.03)",
    "for dots in range(4): show('Loading' + '.' * dots); has_key(0.1)",
]

SOUND = """\
Found 2 places with 24 presses of a budget of 5,000. Replaying the routes took 1 press.
Every button was tried at least 2 times in every place.
Only highlighted tiles were seen, so unreached ones can't be listed. See --tiles.
No problems were found.

Fewest presses found for each title (2)
  0  Heat  (the start)
  1  Play  select
"""

STUCK = """\
Found 1 place with 12 presses of a budget of 5,000. Replaying the routes took 0 presses.
INCOMPLETE: there may be more places, more problems and shorter routes. \
Buttons never tried: 0. Tried too few times: 0. Never settled: 1.
Only highlighted tiles were seen, so unreached ones can't be listed. See --tiles.
No problems were found.

Screens that never settled (1)
  select at #0 [Heat] on "Home"
    route: (the start)

Fewest presses found for each title (1)
  0  Heat  (the start)
"""

NO_START = "get-there: the first screen never settled. See --ignore-row and --patience, and also --busy\n"

CASES = [
    (["--busy", "Loading"], python(TIMER), 0, SOUND),
    (["--busy", "Starting up", "--busy", "Loading"], python(TIMER, "splash"), 0, SOUND),
    (["--busy", "Loading", "--patience", "2s"], python(TIMER, "stuck"), 3, STUCK),
    (["--busy", "Home", "--patience", "2s"], python(TIMER), 2, "", NO_START),
]
CASES += [(["--busy", "Loading"], python(STRICT % delay), 0, SOUND) for delay in DELAYS]

check_reports(CASES)
