"""A menu of pages, each a row of tiles. Its argument is a JSON object of `run`'s parameters."""
import json
import os
import sys
import tty

LEFT, RIGHT, SELECT, BACK = b"\033[D", b"\033[C", b"\r", b"\033"


def run(pages, backs={}, notes={}):
    """`pages` has each page's titles, and `notes` any line that it shows above them.

    Select opens the page that has the tile's title. Close closes a page, Home goes home, and Buy
    crashes. Back closes any page but Home, unless `backs` says that on this page it:
      is dead
      asks       whether to leave, and the next back puts that away
      forgets    which tile opened the page
      goes home
      overshoots by one page, every other time
    """
    stack, is_asking, overshoots = [["Home", 0]], False, False
    tty.setraw(0)
    while True:
        page, at = stack[-1]
        titles = pages[page]
        row = " ".join(f"\033[{7 * (i == at)}m[ {title} ]\033[m" for i, title in enumerate(titles))
        note = [notes[page], ""] if page in notes else []
        lines = [page, *note, row, "Leave the app?" * is_asking]
        os.write(1, ("\033[H\033[2J" + "\r\n".join(lines)).encode())

        key = os.read(0, 16)
        back = backs.get(page, "is dead" if page == "Home" else "closes")
        if is_asking:
            is_asking = key != BACK
        elif key == LEFT:
            stack[-1][1] = max(at - 1, 0)
        elif key == RIGHT:
            stack[-1][1] = min(at + 1, len(titles) - 1)
        elif key == SELECT:
            if titles[at].startswith("Buy"): os._exit(9)
            elif titles[at] == "Home": stack = [["Home", 0]]
            elif titles[at] == "Close": stack.pop()
            elif titles[at] in pages: stack.append([titles[at], 0])
        elif key == BACK and back == "asks":
            is_asking = True
        elif key == BACK and back != "is dead":
            stack.pop()
            if back == "forgets": stack[-1][1] = 0
            if back == "goes home": del stack[1:]
            if back == "overshoots":
                if overshoots: stack.pop()
                overshoots = not overshoots


run(**json.loads(sys.argv[1]))
