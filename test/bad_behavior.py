#!/usr/bin/env python3
"""Explores real prototypes that are slow or badly behaved. Each has two tiles, side by side."""
import os
import pty
import signal
import subprocess
import termios
import time

from harness import TIME_LIMIT, check_each, command, describe, explore, python

PROTOTYPE = r"""
import os, select, signal, subprocess, sys, time, tty
at = 0
def draw():
    tiles = (f"\033[{7 if i == at else 0}m[ {name} ]\033[m" for i, name in enumerate("AB"))
    os.write(1, ("\033[H" + " ".join(tiles) + "\033[J").encode())
def spin(seconds):
    end = time.monotonic() + seconds
    while time.monotonic() < end: pass
def forever(data):
    while True: os.write(1, data())
tty.setraw(0)
%(setup)s
while True:
    draw()
    %(wait)s
    key = os.read(0, 16)
    if key == b"\033[C":
        %(right)s
        at = 1
    elif key == b"\033[D":
        at = 0
    elif key == b"\r" and at == 1:
        %(select)s
"""


def two_tiles(**parts):
    return python(PROTOTYPE % {"setup": "", "wait": "pass", "right": "pass", "select": "pass", **parts})


def check(code, texts, options=(), **parts):
    run = explore(options, two_tiles(**parts))
    output = run.stdout + run.stderr
    assert run.returncode == code and all(text in output for text in texts), describe(run)
    assert "\033" not in output and "\a" not in output, (parts, output)


def check_sound(options=(), **parts):
    check(0, ["Found 2 places", "  1  B  right\n"], options, **parts)


def is_running(name):
    for pid in filter(str.isdigit, os.listdir("/proc")):
        try:
            with open(f"/proc/{pid}/cmdline") as file:
                if file.read().startswith(name + "\0"):
                    return True
        except OSError:
            pass
    return False


def becomes_true(test):
    deadline = time.monotonic() + 20
    while not test():
        if time.monotonic() >= deadline:
            return False
        time.sleep(0.05)
    return True


def daemon(name):
    return ("signal.signal(signal.SIGHUP, signal.SIG_IGN); signal.signal(signal.SIGTERM, signal.SIG_IGN); "
            f"subprocess.Popen(['{name}', '200'], executable='sleep', start_new_session=True)")


def a_slow_answer_is_waited_for():
    check_sound(right="spin(0.3)")
    check_sound(right="subprocess.run(['sleep', '0.3'])")


def a_loading_screen_is_not_a_place():
    check_sound(right="os.write(1, b' Loading'); time.sleep(0.2); time.sleep(0.2)")


def a_sleep_that_outlasts_the_patience_is_not_an_answer():
    check(3, ["Screens that never settled (1)\n  select at #1 [B]"],
          ["--patience", "3s"], select="time.sleep(200)")


def a_program_that_polls_and_redraws_settles():
    check_sound(wait="while not select.select([0], [], [], 0.016)[0]: draw()")


def a_clock_can_be_ignored():
    clock = r"while not select.select([0], [], [], 0.005)[0]: os.write(1, b'\033[3H%f' % time.time())"
    check_sound(["--ignore-row", "3"], wait=clock)


def escapes_stay_off_the_real_terminal():
    check_sound(setup=r"os.write(1, b'\033]0;title\a\033]52;c;eA==\a\xff\x9b')")


def a_flood_is_not_waited_for_forever():
    check(3, ["Screens that never settled (1)\n  select at #1 [B]"],
          ["--settle", "400ms", "--patience", "3s"], select="forever(lambda: os.urandom(1 << 16))")


def a_frozen_or_demanding_prototype_does_not_hang_the_explorer():
    check_sound(select=r"os.write(1, b'\033[2000000000@\033[2000000000L\033[2000000000S' * 200)")
    deaf = ["Unreliable buttons", "left at #1 [B]"]
    check(1, deaf, select="os.kill(os.getpid(), signal.SIGSTOP)")
    check(1, deaf, ["--budget", "40", "--patience", "2s"], select=r"forever(lambda: b'\033[6n' * 10000)")


def the_real_terminal_is_out_of_reach():
    # The explorer runs on a terminal here, as it does for a person, and the prototype asks for /dev/tty.
    ours, theirs = pty.openpty()
    modes = termios.tcgetattr(theirs)
    grab = "mine = os.open('/dev/tty', os.O_RDWR); tty.setraw(mine); os.write(mine, b'\\a')"
    run = subprocess.run(["setsid", "--ctty", "--wait", *command([], two_tiles(setup=grab))],
                         stdin=theirs, stdout=theirs, stderr=theirs, timeout=TIME_LIMIT)
    shown = os.read(ours, 4096)
    assert run.returncode == 0 and shown.startswith(b"Found 2 places"), (run.returncode, shown)
    assert termios.tcgetattr(theirs) == modes


def endings_are_told_apart():
    check(1, ["select at #1 [B]", "was killed by signal 9"], select="os.kill(os.getpid(), 9)")
    check(1, ["closed its terminal"], ["--patience", "3s"], select="os.closerange(0, 3); time.sleep(200)")
    check_sound(select="sys.exit(0)")


def nothing_is_left_running():
    name = f"leftover-{os.getpid()}"
    check_sound(setup=daemon(name), select="sys.exit(0)")
    assert not is_running(name)

    for number in signal.SIGTERM, signal.SIGKILL:
        explorer = subprocess.Popen(command(["--tries", "1000"], two_tiles(setup=daemon(name))))
        has_started = becomes_true(lambda: is_running(name))
        explorer.send_signal(number)
        explorer.wait()
        assert has_started and becomes_true(lambda: not is_running(name))


CASES = [nothing_is_left_running, endings_are_told_apart, a_slow_answer_is_waited_for,
         a_loading_screen_is_not_a_place, a_sleep_that_outlasts_the_patience_is_not_an_answer,
         a_program_that_polls_and_redraws_settles, a_clock_can_be_ignored,
         escapes_stay_off_the_real_terminal, a_flood_is_not_waited_for_forever,
         a_frozen_or_demanding_prototype_does_not_hang_the_explorer, the_real_terminal_is_out_of_reach]

check_each(lambda case: case(), CASES)
