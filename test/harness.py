"""Runs the built program on real prototypes, for the scripts beside this file."""
import json
import os
import shlex
import subprocess
import sys
import traceback
from concurrent.futures import ThreadPoolExecutor
from pathlib import Path

PROTOTYPES = Path(__file__).resolve().parent / "prototypes"
TIME_LIMIT = 100  # seconds, for one exploration


def python(source, *arguments):
    """Returns the command of a prototype that's written in Python."""
    return [sys.executable, "-c", source, *arguments]


def from_file(name, *arguments):
    """Returns the command of one that several scripts use, which is in prototypes/."""
    return [sys.executable, str(PROTOTYPES / name), *arguments]


def menu(pages, **behavior):
    """Returns the command of a menu of pages, which prototypes/pages.py describes."""
    return from_file("pages.py", json.dumps({"pages": pages, **behavior}))


def command(options, prototype):
    return [os.environ["PROGRAM"], *options, *prototype]


def explore(options, prototype):
    return subprocess.run(command(options, prototype), capture_output=True, text=True, timeout=TIME_LIMIT)


def describe(run):
    return f"{shlex.join(run.args)}\nexited with {run.returncode}\n{run.stdout}{run.stderr}"


def check_report(options, prototype, code, report, error=""):
    """Compares the exit code, and all that's printed."""
    run = explore(options, prototype)
    assert (run.returncode, run.stdout, run.stderr) == (code, report, error), describe(run)


def check_no_report(options, prototype, reason):
    run = explore(options, prototype)
    assert (run.returncode, run.stdout) == (2, "") and reason in run.stderr, describe(run)


def check_each(check, cases, at_once=3):
    """Checks the cases side by side, and shows every one that fails."""
    with ThreadPoolExecutor(at_once) as pool:
        checks = [pool.submit(check, case) for case in cases]
    errors = [done.exception() for done in checks if done.exception()]
    failures = ["".join(traceback.format_exception(error)) for error in errors]
    assert not failures, "\n".join(failures) + f"\n{len(failures)} of {len(cases)} cases failed"


def check_reports(cases, at_once=3):
    """Each case is the options, the prototype, the exit code, the report and any error."""
    check_each(lambda case: check_report(*case), cases, at_once)
