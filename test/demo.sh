#!/bin/sh
# Explores the demo, which is a real curses program, and compares the whole report.
set -eu
here=$(dirname "$0")

code=0
"$PROGRAM" --map python3 "$here/../demo/menu.py" > report || code=$?
diff "$here/../demo/report.txt" report
[ "$code" = 1 ] || { echo "expected exit code 1, but got $code"; exit 1; }
