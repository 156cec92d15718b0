# Can the Remote Get There

`get-there` checks that a viewer with a remote can get around a television menu. You give it a prototype
of the menu that runs in a Linux terminal, and it presses the four arrows, select and back everywhere
that it can get to. It then reports the tiles that it never reached, the places with no way home,
surprising jumps, backs that lose the viewer's place, unreliable buttons, crashes, and the fewest presses
that it found for each title.

## Try it

The demo is a Python menu with one fault of each kind. Exploring it takes about 25 seconds.

    stet build
    tmp/main demo/menu.py

The report begins like this:

    Found 16 places with 316 presses of a budget of 5,000. Replaying the routes took 13 presses.
    Every button was tried at least 2 times in every place.

    Tiles never reached (1)
      [Dark], shown at #0 [Heat] (row 3, column 3) on "Home"
        route: (the start)

    No way home (1)
      #14 [Try again] on "Enter your PIN"
        route: down x2, select, down, select
        entered by select at #12 [Parental lock] on "Settings"

A *place* is a screen's text together with its highlight, and a *trap* is a place with no way home. A
*route* leads from a fresh start to the place that's named above it. To see a faulty button for yourself,
follow its route and then press it. `--map` adds a table of where each button leads, as in
[demo/report.txt](demo/report.txt).

| Exit code | Meaning |
|-|-|
| 0 | Everything that you allowed was tried, and nothing is wrong. |
| 1 | There are problems. |
| 2 | No report could be made. |
| 3 | No problem was found, but the report is incomplete, nothing was highlighted, or there was only one place. |

## Explore your own prototype

Put any options first, and then the prototype's command. `--help` lists them all. The prototype runs with
your rights, and is killed and restarted many times. Each start has to show the same screen, so if it
saves anything, start it through a script that resets that.

| If | Pass |
|-|-|
| the highlight isn't reverse video | `--highlight bold`, `underline`, `color:yellow`, `background:#ff8000`, `background:208` or `'marker:>'` |
| tiles are boxes, and not `[ Titles in brackets ]` | `--tiles boxes` |
| it's a plain list whose titles have brackets, such as `Heat [HD]` | `--tiles boxes` |
| select isn't Enter, or back isn't Esc | `--select space`, `--back backspace` |
| a row has a clock, a spinner, hints such as `[Esc] back`, or a plain list's lit title bar | `--ignore-row 1` |
| it starts on a splash screen, or the home page's text changes with use | `--home 'Text that only home shows'` |
| a tile does something real, or opens a keyboard that takes the whole budget | `--never-select Buy --never-select Search` |
| it needs a terminal that isn't 80 by 24 | `--columns 120 --rows 40`, up to 1,000 each |
| the budget runs out | `--budget 40000` |
| it shows a loading screen on a timer, or while it waits for the network | `--busy Loading` |
| it draws late, and shows no text of its own meanwhile | `--settle 500ms` |
| it's slow to tell Esc from the start of an arrow | `--escape-wait 600ms` |
| it keeps a processor busy, or only polls on some screens, so that presses take 5 seconds | `--patience 1s` |

## What's proved, and what's only tested

The proofs cover runs that finish, from the screens as they were read to the findings before they're
printed. So a misread screen or a frozen prototype can still make a finding wrong, as [Limits](#limits)
says. [Finer rules](#finer-rules) explains trails, returns, skips and dead ends.

These things are proved:

- **The map.** Each press is recorded once, with its place, its trail and its result. Two screens are one
  place exactly when their text and highlight are the same.
- **Routes.** Every route was replayed from a fresh start, perhaps as the beginning of a longer one. A
  title's route ends where that title is highlighted.
- **The budget.** Apart from replays, a run makes no more presses than its budget, and the summary's two
  counts add up to all its presses.
- **Dead ends.** No series of recorded presses leads from a dead end to home or to an untried button that
  you allowed, or from a trap to a skipped select. In such a series, a return has to undo the same selects
  as when it was recorded. No dead end is listed until the backs that settle it were really pressed. After
  that, each one is in just one list, provided that every allowed button there was tried, every screen
  settled, and no return led out. A return leads out of its own place and of each whose select it undid.
- **Unreliable buttons and crashes.** A button is listed as unreliable exactly when it gave two results in
  one place, unless both were returns with different trails. It's listed as a crash exactly when it ended
  the prototype other than by exiting with 0.
- **Lost places.** A place is only listed if it was on the trail of a back that led to another highlight.
  If no select leads to its own page or an earlier one, that back was no return. In any menu, it was no
  return to a place whose select has led to where it was pressed.
- **Unreached tiles.** A tile is listed exactly when neither it nor any tile that it was taken for was ever
  highlighted. Tiles are only taken for each other across a press, if their titles are equal or an arrow
  changed one along with the highlight.
- **Jumps.** An arrow that goes to the next tile straight ahead is never listed. A move that's judged
  surprising is listed, or one between the same two tiles is.
- **The verdict.** A report is complete exactly when every allowed button was tried `--tries` times in every
  place found, every screen settled, and no back is waiting to settle a dead end. The exit code is 0
  exactly when it's complete, lists no problem, and has a highlighted title and a second place.
- **Your texts.** Only the start and the screens that show the text of `--home` are home. A screen that
  shows a text of `--busy` is never a place. Select is skipped and counted exactly where highlighted text
  has a text of `--never-select`.

Three things are checked as it runs. Each restart is compared with the first screen, and each press of a
replay with its route, so it isn't proved that a title gets a route at all. Each press is also checked
before it's sent, and a skipped select would stop the explorer with a panic.

The rest is only tested, on generated menus and on the real prototypes in test/:

- The explorer reads tiles and highlights rightly, and knows when a screen has settled.
- Your options take effect, and the report prints what was found, with its warnings.
- Exploring finds every place, never asks for a skipped select, and gives the shortest routes on the map.
- It knows which backs settle a dead end, and how dead ends are grouped and entered. They're compared
  with a model on menus whose pages only open later ones.
- It knows what a page is, which pages are open, and which place was lost. A sound back isn't blamed,
  within the limits below, and one that forgets is listed where each page has one opener.
- It knows what counts as part of a title, which tile is nearest, and which moves are surprising.
- A prototype can't hang the explorer, reach your terminal or leave a process behind. Only starting it
  with the options for that is proved.

`stet prove` checks the proofs, and `stet test --scripts` runs the tests. slow/large.py explores 1,000
titles in about four minutes.

## Limits

### Time and budget

- A place usually takes about 15 presses, so the default budget lasts for about 300. Restarts and shared
  pages cost more, and a list of 70 whose back quits uses it all. Raise `--budget`.
- Some delays look like waiting for a key, and give a wrong report. They are timers (`setTimeout`,
  `asyncio.sleep`, Go's `time.Sleep` and Python's before 3.11), and several sleeps in a row at the start or
  between looks at the keys. Pass `--busy` if the delay shows a text, or else a `--settle` that outlasts it.
- A prototype that paints from another thread can get a wrong report too. Pass a longer `--settle`.
- Pausing the explorer, as with Ctrl-Z, can make a sound button unreliable. Run it again.
- If a select freezes the prototype, its page may be called a trap, or another button unreliable. Pass
  that tile to `--never-select`.

### Reading the screen

- Two states that look the same are one place, so a button that tells them apart is listed as unreliable,
  unless it's a back that returns. So is the select whose page shows `[ Play ]` and later `[ Resume ]`.
- In a plain list, neither unreached tiles nor an arrow that skips a row can be seen.
- With `--tiles boxes`, a box may not be seen if it has a label in its top side, or shares one side with
  several smaller boxes. It can then be unreachable and still pass.
- With `--tiles boxes`, a plain list in a frame is all one title. Pass the frame's top row to `--ignore-row`.
- A dialog that's drawn over a row of brackets can make up a tile that's never reached.
- An emoji that ends in U+FE0F, such as ⚙️, can garble a curses row and make a false trap. Leave the U+FE0F
  out of the prototype.
- A tile may be listed as never reached, or give a false jump, if its short title isn't part of its long
  one, as with `[ LOTR ]`, or if select or back changes its title.
- One tile can be taken for another with an equal or a longer title, which may hide a problem or give a
  false one. A `[ Help ]` that the arrows skip passes if the page before or after has one that works, and so
  does an `[ Alien ]` that scrolls away just as `[ Aliens ]` takes the highlight.

### Home, back and routes

- A second `--home` replaces the first without a word, so choose one text that every home screen shows.
- A title in a sound menu may get no route, as when related films open each other. `--map` still shows
  the way.
- Only back can be a return. So a shared page's Close tile may be listed as unreliable, hide a trap, or get
  its own page called trapped.
- A back to a screen that has changed meanwhile is no return either, so it may be listed as unreliable. It's
  taken to work for every viewer, which can hide a trap or add a page to one.
- A back that stays put is no return. So if a tile opens its own page, or the first page again, a sound
  back there may be listed as unreliable.
- Back is only judged after the ways in that exploring took, so one that goes wrong after just one of many
  openers may be missed.
- In a menu with no Close or Home tile, a real loss of place may be pinned on the back that puts a question
  such as "Leave the app?" away.
- Once a select has led to an earlier page, or seems to, some lost places are missed. They are that select's
  own, any on a page that's taken for a question, and one whose back goes to a tile that may have opened the
  same page. A sound back can still be blamed if a select swaps its page for another, or if a question's
  tile seems to open a page whose back asks that question afresh.

### `--never-select` can miss

You only learn of a miss after the press, from a count such as `0 places`. So try your texts on a harmless
copy of the prototype first.

- After the prototype's command, the option goes to the prototype, and the report doesn't mention it.
- The text has to be highlighted just as you typed it. So `Factory reset` misses `[ Factory r… ]`, and a plain
  space misses a no-break one. Pass one short word.
- It misses a tile in an ignored row, a highlight that `--highlight` doesn't match, and whatever follows the
  end of a marked title, as in `> 2.  Buy`.
- If the highlight moves later, on a timer, select may land on another tile. Pass `--busy` or `--settle`.
- Only select is held back, so a right arrow that also opens the tile is still pressed.

It can also hide things. A tab that stays lit can skip select on its whole page. A tile that only a skipped
select would highlight is listed as never reached, and a route that would go through one is longer.

## Finer rules

[NOTES.md](NOTES.md) has the rules that must always hold, and the smallest details.

### Waiting

After each press, the explorer waits until the screen has stopped changing and /proc shows that the
prototype is waiting for a key again. It also waits, and presses nothing, while a screen shows a text of
`--busy`. If one still shows when `--patience` runs out, that screen never settled, so choose a text that no
real page shows. `--busy` can be repeated. Its texts and `--home`'s are looked for within one row that isn't
ignored, and case matters.

### Titles

In a plain list, with no brackets or boxes, the highlighted text is the title. Brackets are tiles unless you
pass `--tiles boxes`, so `Heat [HD]` gets the title `HD`. The summary warns that titles may be wrong if one
run of highlighted cells covers part of such a tile and also a letter or digit outside every tile. Failing
that, it warns if an arrow leaves the same tiles highlighted and changes what other text is. Neither warning
changes the exit code.

A marker goes in front of a title, either before its tile or first thing inside it. Later in a tile, as in
`[ More > ]`, it's just text. Anywhere else it's a marker, so in a plain list, ignore a row such as
`Home > Films`. There a marked title ends at a gap of two spaces, or at a closing bracket unless you pass
`--tiles boxes`.

### Which tile is which

Tiles are followed from one press to the next, so "Play" can be reached on one page and unreached on
another. Equal titles are matched first, the nearest if there are several. After an arrow, an unmatched tile
that has just gained the highlight is then matched with the nearest unmatched, unhighlighted one from before
whose title is part of its own. So `[ The Lord… ]` may become `[ The Lord of the Rings ]`. A closing `…` or
`...` is left off the shorter title, with any spaces before it. What remains can't be empty, and case
matters. The same goes in reverse for a tile that has just lost the highlight.

### Trails and returns

Back from a shared page, such as a player, should go to whichever page opened it. So the explorer keeps a
*trail*, which is empty at each start. A select that leads to another place adds the place where it was
pressed. A back that leads to another place on the trail is a *return*, and removes that place's latest entry
and all after it. Replays count too, and it's proved that each press changes the trail in just this way. Two
returns with different trails may have different results, which `--map` shows as `return`.

### Lost places

If a back isn't a return, the explorer takes the latest place on its trail that arrows alone reach from where
back went, but not from where it was pressed. If that highlights another title, it's listed under "Back loses
the viewer's place", which is a problem even in an incomplete report. To see it, follow the route, press
select, go to the place that's named, and press back.

Once any select has led to its own page or an earlier one, as a Close or Home tile does, the menu is judged
as if no page is ever open twice. To come to an earlier page closes all after it. Only a select whose page is
still open can be lost, but then even a return can lose it. A page that back has led to when it wasn't open
is taken for a question. When in doubt, nothing is listed.

### Skipped selects

Select is *skipped*, in exploring and in replays, wherever a text of `--never-select` is in a highlighted
title or in a run of highlighted cells in one row. Case matters, and several spaces count as one. The tile
still gets its route, and the other five buttons are tried there. A skip doesn't make the report incomplete.
`--map` shows it as `-`, and the summary says in how many places each text was skipped.

### Dead ends

A *dead end* is a place with no way home by the buttons that you allowed. It's a problem, and there are two
kinds. A skipped select might lead home, so a dead end that leads to one is listed under "No way home without
a skipped select". Any other is a trap, and is listed under "No way home".

A return only takes viewers to where they came from. If a PIN page's only exit opens Help, and back from Help
returns to it, the PIN page is a trap, although that back leads home when Home opened Help. Help isn't
trapped. To *settle* this, the explorer presses those backs with that select on the trail, from the budget.
Until it has, the place isn't listed, the report is incomplete, and those backs count as never tried. The
same goes before a page that a sound place opens is called trapped for its returns.
