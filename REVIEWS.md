# Reviews

Mended since: bugs 1 and 2 of the first review, and bugs 1 and 3 of the second. A gap of two spaces still
ends a marked title. Of the gaps, a skip no longer hides a dead end, and `--never-select` now matches
`[ Buy  HD ]` and `Buy [HD]`. The rest are open.

## 2027-01-07, at b80c45c

I ran the built program on 200 random menus of pages (shared, circular, with and without a dead back),
and compared its traps and routes with a model. The traps were all right. I also tried about 80 menus
with a shared player, help or related films; markers, boxes, line drawing, colors, wide and joined
characters, and dialogs; slow threads and children, Node, crashes with a helper left running, freezes,
four signals to the explorer, a full disk, and the explorer on itself. No run panicked or hung, and the
signals left no process behind.

### Bugs, worst first

In 1 and 2, the prototype exits with 9 if Buy is selected, and up and down move the highlight.

**1. With a marker, a title is cut short, and `--never-select` presses it.** Pass
`--highlight 'marker:>' --tiles boxes --never-select Buy` for this list:

      [HD] Play
    > [HD] Buy

- Right: the titles are `[HD] Play` and `[HD] Buy`, and select is skipped on the second (rule 12).
  README.md gives `--tiles boxes` for just such a list, and it works if the highlight is reverse video.
- Seen: one title, `[HD]`, then `skipped for "Buy" in 0 places`, and Buy is selected. There's no warning
  that titles may be wrong. `> [x] Subtitles` gets the title `[x]`, with exit code 0. `> 2.  Buy`, with
  two spaces, gets the title `2.`, and is selected too.

**2. A lit tab in brackets hides a plain list's highlight, and `--never-select` presses it.** Pass
`--never-select Buy`. `[ Shop ]` is always in reverse video, and so is the chosen one of the two rows:

    [ Shop ]

    Play
    Buy

- Right: select is skipped on Buy, which is drawn with the highlight (rule 12), or at least the report
  warns that there's highlighted text which it didn't read. None of README.md's limits names this case.
- Seen: the only title is `Shop`, it says `0 places`, and Buy is selected. Nothing says that titles may
  be wrong.

**3. Some boxes that share sides aren't seen, so an unreachable tile passes.** Pass `--tiles boxes`.
Left and right move between Heat and Up, and nothing reaches Settings:

    ┌──────┬──────┐
    │ Heat │ Up   │
    ├──────┴──────┤
    │ Settings    │
    └─────────────┘

- Right: Settings is never reached, with exit code 1 (rule 8). That's the answer if the wide box is on top.
- Seen: `No problems were found.`, and exit code 0. The same goes for a tall box to the left of two small
  ones, drawn with `+-|`, and for a box with a label in its top side, as in `┌─ New ┐`.

**4. A title in a sound, consistent menu gets no route.** Each of 15 films has a page with four related
films, and back closes a page. Run `tmp/main --columns 120 python3 related.py`:

    import os, tty
    tty.setraw(0); stack = [[0, 0]]  # page 0 is Home
    while True:
        page, at = top = stack[-1]
        opens = [None] + [(page + k - 1) % 15 + 1 for k in (1, 2, 3, 4)] if page else range(1, 16)
        titles = [f"{page}to{o}" if o else f"Play{page}" for o in opens]
        row = " ".join(f"\033[{7 * (i == at)}m[{t}]\033[m" for i, t in enumerate(titles))
        os.write(1, f"\033[H\033[2JPage {page}\r\n{row}".encode())
        key = os.read(0, 9)
        top[1] = max(0, min(len(opens) - 1, at + (key == b"\033[C") - (key == b"\033[D")))
        if key == b"\r" and opens[at]: stack.append([opens[at], 0])
        if key == b"\033" and page: stack.pop()

- Right: `14to3` takes 18 presses, `right x13, select, right x4`. SPEC.md promises the fewest presses
  found for each title, every press of that route is on the map, and no button is unreliable.
- Seen, on each run: `?  14to3  (none could be replayed)`, in a complete report with `No problems were
  found.` and exit code 0. NOTES.md allows that after eight failed replays, but this route never fails.
  Two of the 200 random menus also lost a route, one of them with only 20 places.

**5. A select that freezes the prototype makes a sound page a trap.** Run `tmp/main --map python3 freeze.py`:

    import os,tty,threading
    tty.setraw(0);page=0
    while True:
        os.write(1,b"\033[H\033[2J"+[b"Home\r\n\033[7m[ Heat ]\033[m",b"Heat\r\n\033[7m[ Play ]\033[m"][page])
        key=os.read(0,9)
        if key==b"\r" and page: threading.Event().wait()
        page={b"\r":1,b"\033":0}.get(key,page)

- Right: Heat's page is no trap, since `select, back` from a fresh start leads home every time (rule 2).
  README.md says that a button which tells two like states apart is reported as unreliable.
- Seen: `No way home` for `#1 [Play] on "Heat"`, in a complete report. The map says that back stays put
  there, and nothing points to select on Play, which is the real fault.

**6. A dialog over a row makes up a tile that's never reached.** Home has `[ Heat     ] [ Up       ]`.
Select on either draws this, with only OK highlighted, and back closes it:

          +-----------+
    [ Heat| Play it?  |     ]
          | [ OK ]    |
          +-----------+

- Right: no problems, and exit code 0, since all three tiles take the highlight.
- Seen: `[Heat| Play it? |]` is listed twice as never reached, with exit code 1.

### For the owner to decide

I saw each of these. They follow the rules in README.md or NOTES.md, but could hurt.

- **A skip hides a trap.** A page with `[ Buy ] [ Cancel ]` that no allowed button leaves gives `No problems
  were found.` and exit code 0 with `--never-select Buy`. This is NOTES.md's open question.
- **`--never-select` finds out about a miss only after the press.** Each of these was selected, and the
  report then said `0 places`. Should there be a way to check the texts first?
  - `[ Buy  HD ]`, with the text copied from the screen, since a title's spaces are squeezed to one
  - `[ Buy HD ]` with a no-break space, and the text typed with a plain one
  - `[ Factory r… ]`, for `Factory reset`
  - `Buy [HD]` in a plain list without `--tiles boxes`, which does get the warning about titles
- **`--never-select` after the prototype's name goes to the prototype.** Every select is pressed, and the
  report doesn't mention the option.
- **A right arrow that also opens Buy is pressed.**
- **A namesake on another page hides an unreachable tile.** Home has a `[ Help ]` that works, and opens a
  page with a `[ Help ]` that the arrows skip. It's taken for the same tile, and the exit code is 0.
- **A freeze is blamed on another button.** If select hangs the prototype on a row of two tiles, left is
  listed as unreliable, and select isn't named. test/awkward.py expects that.
- **Play becoming Resume is a problem.** The select that opens that page is listed as unreliable, with
  exit code 1.
- **A loading screen on a timer is taken for a page** without `--busy`, and gives a false unreliable back.

## 2027-01-07, at 9e043f7

This looks where the review above didn't. The code is the same, so its bugs are still open.

I ran the built program on 700 random menus with Close and Home tiles, dead backs, backs that reset the
highlight, and a "Leave the app?" question, and compared its traps, lost places and routes with a model.
Every title got its shortest route. I also tried curses with scrolling, boxes, Hindi, Tamil, Thai and
emoji; 19 ways to write a color or a style; other keys for select and back; budgets from 0 up; terminals
from 1 by 1 to 8,000 by 8,000; grids of up to 400 tiles; and Ctrl-Z. No run panicked or hung.

### Bugs, worst first

For 1 to 3, run `tmp/main python3 menu.py MODE` with this menu.py. Close closes a page, and Home goes home.

    import os, sys, tty
    tty.setraw(0); stack = [["Home", 0]]; asks = False; mode = sys.argv[1]
    pages = {"Home": ["Live", "Films"], "Films": ["Close", "New", "Heat"], "Heat": ["Home"]}
    if mode == "pin":
        pages = {"Home": ["PIN", "Help", "PIN"], "PIN": ["Help"], "Help": ["Close"]}
    while True:
        name, at = top = stack[-1]; tiles = pages[name]
        row = " ".join(f"\033[{7 * (i == at)}m[{t}]\033[m" for i, t in enumerate(tiles))
        os.write(1, f"\033[H\033[2J{name}\r\n{row}\r\n{'Leave the app?' * asks}".encode())
        key = os.read(0, 9)
        if asks: asks = key != b"\033"; continue
        top[1] = max(0, min(len(tiles) - 1, at + (key == b"\033[C") - (key == b"\033[D")))
        if key == b"\r":
            if tiles[at] == "Home": stack = [["Home", 0]]
            elif tiles[at] == "Close": stack.pop()
            elif tiles[at] in pages: stack.append([tiles[at], 0])
        if key == b"\033" and mode != "pin":
            if name == "Home": asks = mode == "ask"
            else: stack.pop()
            if name == "Heat" and mode == "reset": stack[-1][1] = 0

**1. A back that loses the viewer's place every time passes.** The mode is `reset`. After
`right, select, right x2, select`, back goes to Close on Films, and not to Heat, where the viewer was.

- Right: Heat is listed under "Back loses the viewer's place", with exit code 1. That's the answer if
  Close is renamed to Old, so that it does nothing. This back is pressed after its page's only opener,
  so README.md's limit about many openers doesn't cover it.
- Seen: `No problems were found.`, and exit code 0, even with `--tries 10`. Four of the random menus
  passed with such a back.

**2. A page is called a trap, although it leads home for a viewer who came from there.** The mode is
`pin`. Home and a PIN page both open Help, whose Close returns to whichever opened it. Back does nothing.

- Right: Help isn't trapped, and select on Home's Help tile is no way into a trap, since
  `right, select, select, left` ends at the start every time (rule 2). Only PIN has no way home.
- Seen: `also trapped: #3 [Close] on "Help"` and `entered by select at #1 [Help] on "Home"`, in a complete
  report with no unreliable button, even with `--tries 10`. Seven of the random menus had a false trap.

**3. A sound back is said to lose the viewer's place.** The mode is `ask`. Back on Home asks "Leave the
app?", and another back puts the question away, with the highlight where it was.

- Right: no problems, and exit code 0. Every back that closes something shows the screen from before.
- Seen: `select at #1 [Films] on "Home": back at #2 [Live] on "Home" goes to #0 [Live] on "Home"`, under
  "Back loses the viewer's place", with exit code 1. That back goes from Live to Live, and has nothing to
  do with Films. 62 of the 100 random menus with that question got a false lost place.

The answers in 1 and 3 fit the letter of "Returns" in README.md, but they're wrong about the menu.

**4. An emoji such as ❤️ or ⚙️ makes a trap of a sound curses row.** In a UTF-8 locale, run
`tmp/main python3 row.py '⚙️ Settings'`. That emoji is U+2699 and U+FE0F.

    import curses, sys
    def main(s):
        at = 0
        while True:
            s.move(0, 0)
            for i, t in enumerate([sys.argv[1], "Heat", "Up"]):
                s.addstr(f"[ {t} ]", curses.A_REVERSE * (i == at)); s.addstr(" ")
            key = s.getch()
            at = max(0, min(2, at + (key == curses.KEY_RIGHT) - (key == curses.KEY_LEFT)))
    curses.wrapper(main)

- Right: three places, no problems, and exit code 0. With `❤️ Liked` in tmux, `right x2, left x2` shows
  exactly the first screen again, and `❤ Liked`, without U+FE0F, passes.
- Seen, with either emoji: seven places, five of them under "No way home", and exit code 1. The report
  shows the row as `[ ⚙️ Settings ][ Heat ] [ Up ]]`.

**5. With `--tiles boxes`, a plain list in a frame is all one title.** Up and down move a bar in reverse
video over these rows. Without the option, the report warns about `[HD]` and says `See --tiles`.

    ┌───────────┐
    │ Heat [HD] │
    │ Up        │
    │ Buy       │
    └───────────┘

- Right: three titles, at 0, 1 and 2 presses, or a warning that titles may be wrong. README.md gives
  `--tiles boxes` for a plain list whose titles have brackets.
- Seen: one title, `0  Heat [HD] Up Buy  (the start)`, with no such warning, and exit code 0. Adding
  `--never-select Buy` skips select on all three rows, and still exits with 0.

**6. Pausing the explorer makes a sound button unreliable.** Explore a row of four tiles that sleeps for
0.2 seconds before each answer. Send the explorer SIGTSTP, as Ctrl-Z does, and SIGCONT 7 seconds later.

- Right: no problems, and exit code 0, as without the pause. The prototype always answered in time.
- Seen, in 2 runs of 8: an arrow is listed as unreliable, with `sometimes the screen never settles`. The
  report is incomplete, and the exit code is 1. With a prototype that answers at once, 22 runs were right.

### For the owner to decide

I saw each of these too.

- **A shared page's Close is unreliable, and hides a trap.** Take the second PIN tile out of mode `pin`.
  Close is then listed as unreliable, and the PIN page isn't listed at all. Only back can be a return.
- **A prototype that paints from a thread gets a wrong report.** One thread reads keys, and another
  draws and sleeps for 0.1 or 0.2 seconds. Sound buttons are listed as unreliable, and at 0.2 a tile is
  "never reached" in a complete report. A longer `--settle` cures it, but nothing in the report says so,
  and README.md's "two kinds of delay" leave it out.
- **A place can take far more than README.md's 15 presses.** The default budget is said to last for about
  300 places. It ran out on a list of 70 whose back quits, and on a grid of 169 tiles that all open one
  shared page. A grid of 400, with one trap as well, took 20,124 presses. The two that ran out said that
  they were incomplete.
- **A second `--home` replaces the first without a word,** though `--busy` and `--never-select` add up.
  The page that the first one names can then be listed as a trap.
- **A plain list's skipping arrow passes.** If down goes from the first row to the third, and up then
  reaches the second, the exit code is 0. The summary says that unreached tiles can't be listed, but not
  that such jumps can't.
