#!/usr/bin/env python3
"""Explores a catalog of 1,000 titles in scrolling boxes, and checks every title's press count.

It takes a few minutes. Run it as: PROGRAM=path/to/get-there slow/large.py
"""
import os
import re
import subprocess
import sys

PROTOTYPE = r"""
import curses
ROWS, COLUMNS = 25, 40
def main(screen):
    row = column = 0
    while True:
        screen.erase()
        top, left = row // 3 * 3, max(0, column - 3)
        for r in range(top, min(top + 3, ROWS)):
            for c in range(left, min(left + 5, COLUMNS)):
                box = screen.derwin(4, 15, (r - top) * 4, (c - left) * 15)
                box.box()
                box.addstr(1, 1, f"Film {r}-{c}", curses.A_REVERSE * ((r, c) == (row, column)))
        key = screen.getch()
        row = min(max(row + (key == curses.KEY_DOWN) - (key == curses.KEY_UP), 0), ROWS - 1)
        column = min(max(column + (key == curses.KEY_RIGHT) - (key == curses.KEY_LEFT), 0), COLUMNS - 1)
curses.wrapper(main)
"""

options = "--tiles boxes --budget 40000 --settle 5ms --back backspace".split()
run = subprocess.run([os.environ["PROGRAM"], *options, sys.executable, "-c", PROTOTYPE],
                     capture_output=True, text=True)
print(run.stdout[:600], run.stderr)
titles = re.findall(r"^ +(\d+)  Film (\d+)-(\d+)", run.stdout, re.M)
assert run.returncode == 0 and len(titles) == 1000
assert all(int(presses) == int(row) + int(column) for presses, row, column in titles)
