# Reviews

## 2027-01-07, at b80c45c

I ran the built program on 200 random menus of pages (shared, circular, with and without a dead back),
and compared its traps and routes with a model. The traps were all right. I also tried about 80 menus
with a shared player, help or related films; markers, boxes, line drawing, colors, wide and joined
characters, and dialogs; slow threads and children, Node, crashes with a helper left running, freezes,
four signals to the explorer, a full disk, and the explorer on itself. No run panicked or hung, and the
signals left no process behind.

### Bugs, worst first

In 1 and 2, the prototype exits with 9 if Buy is selected, and up and down move the highlight.

**1. With a marker, a title is cut short, and `--never-select` presses it.** Pass
`--highlight 'marker:>' --tiles boxes --never-select Buy` for this list:

      [HD] Play
    > [HD] Buy

- Right: the titles are `[HD] Play` and `[HD] Buy`, and select is skipped on the second (rule 12).
  README.md gives `--tiles boxes` for just such a list, and it works if the highlight is reverse video.
- Seen: one title, `[HD]`, then `skipped for "Buy" in 0 places`, and Buy is selected. There's no warning
  that titles may be wrong. `> [x] Subtitles` gets the title `[x]`, with exit code 0. `> 2.  Buy`, with
  two spaces, gets the title `2.`, and is selected too.

**2. A lit tab in brackets hides a plain list's highlight, and `--never-select` presses it.** Pass
`--never-select Buy`. `[ Shop ]` is always in reverse video, and so is the chosen one of the two rows:

    [ Shop ]

    Play
    Buy

- Right: select is skipped on Buy, which is drawn with the highlight (rule 12), or at least the report
  warns that there's highlighted text which it didn't read. None of README.md's limits names this case.
- Seen: the only title is `Shop`, it says `0 places`, and Buy is selected. Nothing says that titles may
  be wrong.

**3. Some boxes that share sides aren't seen, so an unreachable tile passes.** Pass `--tiles boxes`.
Left and right move between Heat and Up, and nothing reaches Settings:

    ┌──────┬──────┐
    │ Heat │ Up   │
    ├──────┴──────┤
    │ Settings    │
    └─────────────┘

- Right: Settings is never reached, with exit code 1 (rule 8). That's the answer if the wide box is on top.
- Seen: `No problems were found.`, and exit code 0. The same goes for a tall box to the left of two small
  ones, drawn with `+-|`, and for a box with a label in its top side, as in `┌─ New ┐`.

**4. A title in a sound, consistent menu gets no route.** Each of 15 films has a page with four related
films, and back closes a page. Run `tmp/main --columns 120 python3 related.py`:

    import os, tty
    tty.setraw(0); stack = [[0, 0]]  # page 0 is Home
    while True:
        page, at = top = stack[-1]
        opens = [None] + [(page + k - 1) % 15 + 1 for k in (1, 2, 3, 4)] if page else range(1, 16)
        titles = [f"{page}to{o}" if o else f"Play{page}" for o in opens]
        row = " ".join(f"\033[{7 * (i == at)}m[{t}]\033[m" for i, t in enumerate(titles))
        os.write(1, f"\033[H\033[2JPage {page}\r\n{row}".encode())
        key = os.read(0, 9)
        top[1] = max(0, min(len(opens) - 1, at + (key == b"\033[C") - (key == b"\033[D")))
        if key == b"\r" and opens[at]: stack.append([opens[at], 0])
        if key == b"\033" and page: stack.pop()

- Right: `14to3` takes 18 presses, `right x13, select, right x4`. SPEC.md promises the fewest presses
  found for each title, every press of that route is on the map, and no button is unreliable.
- Seen, on each run: `?  14to3  (none could be replayed)`, in a complete report with `No problems were
  found.` and exit code 0. NOTES.md allows that after eight failed replays, but this route never fails.
  Two of the 200 random menus also lost a route, one of them with only 20 places.

**5. A select that freezes the prototype makes a sound page a trap.** Run `tmp/main --map python3 freeze.py`:

    import os,tty,threading
    tty.setraw(0);page=0
    while True:
        os.write(1,b"\033[H\033[2J"+[b"Home\r\n\033[7m[ Heat ]\033[m",b"Heat\r\n\033[7m[ Play ]\033[m"][page])
        key=os.read(0,9)
        if key==b"\r" and page: threading.Event().wait()
        page={b"\r":1,b"\033":0}.get(key,page)

- Right: Heat's page is no trap, since `select, back` from a fresh start leads home every time (rule 2).
  README.md says that a button which tells two like states apart is reported as unreliable.
- Seen: `No way home` for `#1 [Play] on "Heat"`, in a complete report. The map says that back stays put
  there, and nothing points to select on Play, which is the real fault.

**6. A dialog over a row makes up a tile that's never reached.** Home has `[ Heat     ] [ Up       ]`.
Select on either draws this, with only OK highlighted, and back closes it:

          +-----------+
    [ Heat| Play it?  |     ]
          | [ OK ]    |
          +-----------+

- Right: no problems, and exit code 0, since all three tiles take the highlight.
- Seen: `[Heat| Play it? |]` is listed twice as never reached, with exit code 1.

### For the owner to decide

I saw each of these. They follow the rules in README.md or NOTES.md, but could hurt.

- **A skip hides a trap.** A page with `[ Buy ] [ Cancel ]` that no allowed button leaves gives `No problems
  were found.` and exit code 0 with `--never-select Buy`. This is NOTES.md's open question.
- **`--never-select` finds out about a miss only after the press.** Each of these was selected, and the
  report then said `0 places`. Should there be a way to check the texts first?
  - `[ Buy  HD ]`, with the text copied from the screen, since a title's spaces are squeezed to one
  - `[ Buy HD ]` with a no-break space, and the text typed with a plain one
  - `[ Factory r… ]`, for `Factory reset`
  - `Buy [HD]` in a plain list without `--tiles boxes`, which does get the warning about titles
- **`--never-select` after the prototype's name goes to the prototype.** Every select is pressed, and the
  report doesn't mention the option.
- **A right arrow that also opens Buy is pressed.**
- **A namesake on another page hides an unreachable tile.** Home has a `[ Help ]` that works, and opens a
  page with a `[ Help ]` that the arrows skip. It's taken for the same tile, and the exit code is 0.
- **A freeze is blamed on another button.** If select hangs the prototype on a row of two tiles, left is
  listed as unreliable, and select isn't named. test/awkward.py expects that.
- **Play becoming Resume is a problem.** The select that opens that page is listed as unreliable, with
  exit code 1.
- **A loading screen on a timer is taken for a page** without `--busy`, and gives a false unreliable back.
