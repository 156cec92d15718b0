#!/usr/bin/env python3
"""--home gets past a splash screen, and --ignore-row past a row that differs at each start."""
from harness import check_no_report, check_reports, python

# Nothing leads back from the lobby to the welcome. With "clock", the top row is new at each start.
LOBBY = r"""
import os, sys, tty
tty.setraw(0); at = None
while True:
    clock = f"Session {os.getpid()}" if "clock" in sys.argv else "TV"
    row = " ".join(f"\033[{7 * (i == at)}m[ {t} ]\033[m" for i, t in enumerate(["Heat", "Up"]))
    page = "Welcome\r\n\033[7m[ Start ]\033[m" if at is None else "Lobby\r\n" + row
    os.write(1, f"\033[H\033[2J{clock}\r\n{page}".encode())
    key = os.read(0, 16)
    if at is None: at = 0 if key == b"\r" else None
    else: at = max(0, min(1, at + (key == b"\033[C") - (key == b"\033[D")))
"""

CASES = [
    (["--home", "Lobby", "--ignore-row", "1"], python(LOBBY, "clock"), 0, """\
Found 3 places with 38 presses of a budget of 5,000. Replaying the routes took 2 presses.
Every button was tried at least 2 times in every place.
No problems were found.

Fewest presses found for each title (3)
  0  Start  (the start)
  1  Heat   select
  2  Up     select, right
"""),
    (["--home", "lobby"], python(LOBBY), 1, """\
Found 3 places with 88 presses of a budget of 5,000. Replaying the routes took 2 presses.
Every button was tried at least 2 times in every place.
No screen showed the text of --home, so only the start is home.

No way home (1)
  #1 [Heat] on "TV"
    route: select
    entered by select at #0 [Start] on "TV"
    also trapped: #2 [Up] on "TV"
    | TV
    | Lobby
    | [ Heat ] [ Up ]

Fewest presses found for each title (3)
  0  Start  (the start)
  1  Heat   select
  2  Up     select, right
"""),
]

check_reports(CASES)
check_no_report([], python(LOBBY, "clock"), "another first screen")
