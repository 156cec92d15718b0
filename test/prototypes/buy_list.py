"""A list whose second title has a Buy that's hard to read, and crashes it. Its argument says how."""
import os
import sys
import tty

mode = sys.argv[1]
heading, titles = {
    "tab": ("\033[7m[ Shop ]\033[m", ["Play", "Buy"]),
    "bar": ("\033[7m My shop \033[m", ["[ Play ]", "[ Buy  HD ]"]),
    "badge": ("Shop", ["Play", "Buy [HD]"]),
    "marker": ("Shop", ["[HD] Play", "[HD] Buy"]),
}[mode]


def row(title, is_chosen):
    if mode == "marker":
        return ("> " if is_chosen else "  ") + title
    return f"\033[{7 * is_chosen}m{title}\033[m"


at = 0
tty.setraw(0)
while True:
    rows = [row(title, i == at) for i, title in enumerate(titles)]
    os.write(1, ("\033[H\033[2J" + "\r\n".join([heading, "", *rows])).encode())
    key = os.read(0, 16)
    if key == b"\r" and "Buy" in titles[at]: os._exit(9)
    at = max(0, min(1, at + (key == b"\033[B") - (key == b"\033[A")))
