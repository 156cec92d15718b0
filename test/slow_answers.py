#!/usr/bin/env python3
"""However a prototype takes its time over a key, and whatever else it runs, the report is the same."""
import itertools

from harness import check_reports, python

PROTOTYPE = r"""
import os, select, subprocess, threading, time, tty
def in_thread(work):
    thread = threading.Thread(target=work, daemon=True)
    thread.start()
    return thread
def tick():
    while True: time.sleep(0.02)
%(background)s
tty.setraw(0)
at = 0
while True:
    tiles = (f"\033[{7 * (i == at)}m[ {name} ]\033[m" for i, name in enumerate("AB"))
    os.write(1, ("\033[H" + " ".join(tiles) + "\033[J").encode())
    key = %(read)s
    if key == b"\033[C" and at == 0:
        at = 1
        %(delay)s
    if key == b"\033[D": at = 0
    %(frame)s
"""

BACKGROUNDS = [
    "pass",
    "finished_child = subprocess.Popen(['true'])",
    "sleeping_child = subprocess.Popen(['sleep', '200'])",
    "in_thread(tick)",
    "in_thread(lambda: select.select([os.pipe()[0]], [], []))",
]

DELAYS = [
    "time.sleep(0.3)",
    "for _ in range(10): time.sleep(0.03)",
    "subprocess.run(['sleep', '0.3'])",
    "threading.Event().wait(0.3)",
    "for _ in range(200): in_thread(lambda: time.sleep(0.001)).join()",
]

CASES = [dict(background=background, delay=delay, read="os.read(0, 16)", frame="pass")
         for background, delay in itertools.product(BACKGROUNDS, DELAYS)]

# A game loop reads a key after one nap, and draws what it did after the next.
CASES += [dict(background="pass", delay="pass", frame=f"time.sleep({seconds})",
               read="select.select([0], [], [], 0)[0] and os.read(0, 16)")
          for seconds in (0.016, 0.1)]

REPORT = """\
Found 2 places with 25 presses of a budget of 60. Replaying the routes took 1 press.
Every button was tried at least 2 times in every place.
No problems were found.

Fewest presses found for each title (2)
  0  A  (the start)
  1  B  right
"""

check_reports([(["--budget", "60"], python(PROTOTYPE % case), 0, REPORT) for case in CASES], at_once=4)
