#!/usr/bin/env python3
"""The largest terminal works, and a larger one is refused."""
from harness import check_no_report, describe, explore, from_file

LIST = from_file("buy_list.py", "bar")

for option in "--columns", "--rows":
    check_no_report([option, "1001"], LIST, option)

largest = explore(["--columns", "1000", "--rows", "1000", "--never-select", "Buy"], LIST)
assert largest.returncode == 0 and "  1  Buy HD  down\n" in largest.stdout, describe(largest)
