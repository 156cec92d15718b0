# Can the Remote Get There

`get-there` explores a terminal prototype of a television menu. It runs the prototype on a
pseudo-terminal and presses the four arrows, select and back in every place that it finds. Then it
reports the tiles that were never reached, the places with no way home, surprising jumps, unreliable
buttons, crashes, and the fewest presses that it found for each title. It runs on Linux.

    stet build
    tmp/main --map demo/menu.py

The demo is a curses menu with one fault of each kind. Exploring it takes about 25 seconds, and
[demo/report.txt](demo/report.txt) is the whole report. This is a part of it:

    No way home (1)
      #14 [Try again] on "Enter your PIN"
        route: down x2, select, down, select
        entered by select at #12 [Parental lock] on "Settings"

A route leads from a fresh start to the place that's named above it. For a faulty button, follow the
route and then press that button.

The exit code is 0 if everything was tried and nothing is wrong, 1 if there are problems, 2 if no
report could be made, and 3 if no problem was found but the exploration is incomplete.

## Exploring your own prototype

Options come first, and then the prototype's command. `--help` lists them all. A *place* is a
screen's text together with its highlight.

| If | Pass |
|-|-|
| the highlight isn't reverse video | `--highlight bold`, `underline`, `color:yellow`, `background:#ff8000`, `background:208` or `'marker:>'` |
| tiles are boxes, and not `[ Titles in brackets ]` | `--tiles boxes` |
| select isn't Enter, or back isn't Esc | `--select space`, `--back backspace` |
| a row has a clock or a spinner | `--ignore-row 1` |
| it starts on a splash screen, or the home page's text changes with use | `--home 'Text that only home shows'` |
| it has more than about 300 places | `--budget 40000`. A place takes about 15 presses |
| it draws late, from a timer or the network | `--settle 500ms` |
| it's slow to tell Esc from the start of an arrow | `--escape-wait 600ms` |
| it always keeps a processor busy, so that each press takes 5 seconds | `--patience 1s` |

After each press, the explorer waits until the screen has stopped changing and /proc shows that the
prototype's processes aren't running or in the middle of a `sleep`. So a busy machine or a pretended
loading screen needs no option.

The prototype runs with your rights, and is killed and restarted many times. Each start has to show
the same screen, so if it saves anything, start it through a script that resets that. Two states that
look the same are one place, and a button that tells them apart is reported as unreliable. In a plain
list, with no brackets or boxes, the highlighted text is the title, and unreached tiles can't be seen.

## Which tile is which

Unreached tiles and surprising jumps both follow tiles from one press to the next, by one rule.

1. Tiles with equal titles are matched first, the nearest if there are several.
2. After an arrow, a tile that has just gained the highlight and has no match is the same tile as an
   unmatched, unhighlighted one from before whose title is part of its own. So `[ The Lord… ]` may
   become `[ The Lord of the Rings ]`, and `[ Heat ]` may become `[ > Heat ]`. A closing `…` or `...`
   is left off the shorter title, with any spaces before it, and what remains can't be empty. Case
   matters. If several fit, the nearest is taken.
3. The same goes in reverse for the tile that has just lost the highlight.

Select and back match only equal titles, since they usually open another page.

The screen can't always settle which tile is which, so the rule has a limit in each direction.

- **It can miss a tile,** which may then be listed as never reached, or give a false jump. That happens
  if the short title isn't part of the long one, as with `[ LOTR ]` or `[ The…Rings ]`, or if select or
  back changes it, as when a dialog takes the highlight and `[ > Heat ]` becomes `[ Heat ]`.
- **It can take one tile for another,** which may hide a problem or give a false one. If a skipped
  `[ Alien ]` scrolls away just as `[ Aliens ]` appears with the highlight, it counts as reached. Tiles
  with equal titles can be mixed up when they move or when the highlight changes one of them, and so
  can two that are both cut to `[ The Lord… ]`.

## What's proved

- **Traps.** On the map that was recorded, a place is found to be a trap exactly when every button
  was tried there and everywhere it leads, no screen there failed to settle, and none of those
  places is home.
- **Replays.** A replay only succeeds after one restart and exactly the route's presses, each of
  which showed the screen that the route expects.
- **Unreliable buttons.** A button counts as unreliable in a place exactly when two of the results
  that were recorded for it there differ.
- **The budget.** When the exploring loop finishes, it has made no more presses than it had budget
  left. Replays come on top.

## What's only tested

- Reading tiles and highlights, deciding that a screen has settled, and which places are home.
- That every press is recorded, that the report prints just what was found and replayed, and that it
  says when it's incomplete.
- That routes are shortest, and that exploring finds every place. Both are compared with a simple
  model on generated menus.
- Following tiles, unreached tiles and surprising jumps. They're tried on generated rows that move,
  and on titles that change with the highlight.
- With real prototypes, in test/: slow answers, floods of output, escape sequences, crashes, and that
  no process is left behind, even if the explorer is killed.

slow/large.py explores 1,000 titles, with 20,000 presses in under four minutes at `--settle 5ms`.
