#!/usr/bin/env python3
"""A small television menu with a few faults in it, for get-there to find.

Play it with the arrows, Enter and Esc.
"""
import curses

ESCAPE, ENTER = 27, 10
ARROWS = {curses.KEY_UP: (-1, 0), curses.KEY_DOWN: (1, 0),
          curses.KEY_LEFT: (0, -1), curses.KEY_RIGHT: (0, 1)}

PAGES = {
    "Home": [["Heat", "Up", "Alien"], ["Fargo", "Lost", "Dark"], ["Settings", "Heat"]],
    "Settings": [["Network"], ["Parental lock"]],
    "Enter your PIN": [["Try again", "Forgot it"]],
}


class Page:
    def __init__(self, name):
        self.name, self.rows = name, PAGES.get(name, [["Play"]])
        self.row = self.column = 0

    def title(self):
        return self.rows[self.row][self.column]

    def move(self, down, right):
        if self.title() == "Alien" and down == 1:  # Fault: a surprising jump.
            self.row, self.column = 1, 0
            return
        row = min(max(self.row + down, 0), len(self.rows) - 1)
        column = min(max(self.column + right, 0), len(self.rows[row]) - 1)
        if self.rows[row][column] != "Dark":  # Fault: this tile never takes the highlight.
            self.row, self.column = row, column

    def draw(self, screen):
        screen.erase()
        screen.addstr(0, 2, self.name, curses.A_BOLD)
        for row, titles in enumerate(self.rows):
            for column, title in enumerate(titles):
                style = curses.A_REVERSE if (row, column) == (self.row, self.column) else 0
                screen.addstr(2 + 2 * row, 2 + 19 * column, f"[ {title:^13} ]", style)


def main(screen):
    # Heat is listed twice, so back from its page returns to either of two places. That's no fault.
    pages, is_deaf = [Page("Home")], False
    while pages:
        page = pages[-1]
        page.draw(screen)
        key = screen.getch()
        if key in ARROWS:
            page.move(*ARROWS[key])
        elif key == ESCAPE and page.name == "Fargo" and (is_deaf := not is_deaf):
            pass  # Fault: this back only works every other time.
        elif key == ESCAPE and page.name != "Enter your PIN":  # Fault: a trap.
            pages.pop()
            if page.name == "Lost":  # Fault: this back forgets the chosen tile.
                pages[-1] = Page("Home")
        elif key == ENTER and page.title() == "Network":
            raise NotImplementedError  # Fault: a crash.
        elif key == ENTER and page.title() == "Parental lock":
            pages.append(Page("Enter your PIN"))
        elif key == ENTER and page.name == "Home":
            pages.append(Page(page.title()))


curses.wrapper(main)
