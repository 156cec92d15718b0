#!/usr/bin/env python3
"""Select and back can be other keys, and a prototype that quits hasn't crashed."""
from harness import check_reports, python

# Space opens a page, and crashes it there. Backspace closes the page, and quits at home.
KEYS = r"""
import os, tty
tty.setraw(0); page = 0
while True:
    os.write(1, b"\033[H\033[2J" + [b"Home\r\n\033[1m[ Heat ]\033[m", b"Heat\r\n\033[1m[ Play ]\033[m"][page])
    key = os.read(0, 16)
    if key == b" " and page: os.kill(os.getpid(), 9)
    if key == b" ": page = 1
    if key == b"\x7f" and not page: os._exit(0)
    if key == b"\x7f": page = 0
"""

CASES = [
    (["--highlight", "bold", "--select", "space", "--back", "backspace", "--tries", "3", "--map"],
     python(KEYS), 1, """\
Found 2 places with 39 presses of a budget of 5,000. Replaying the routes took 1 press.
Every button was tried at least 3 times in every place.
Only highlighted tiles were seen, so unreached ones can't be listed. See --tiles.

Crashes (1)
  select at #1 [Play] on "Heat": the prototype was killed by signal 9
    route: select

Fewest presses found for each title (2)
  0  Heat  (the start)
  1  Play  select

Where each button leads (. stays put, ? was never tried)
  up  down  left  right  select  back  from
  .   .     .     .      #1      quit  #0 [Heat] on "Home"
  .   .     .     .      crash   #0    #1 [Play] on "Heat"
"""),
]

check_reports(CASES)
