# Can the Remote Get There

`get-there` explores a terminal prototype of a television menu. It runs the prototype on a
pseudo-terminal and presses the four arrows, select and back in every place that it finds. Then it
reports the tiles that were never reached, the places with no way home, surprising jumps, the places
that back loses, unreliable buttons, crashes, and the fewest presses that it found for each title. It
runs on Linux.

    stet build
    tmp/main --map demo/menu.py

The demo is a curses menu with one fault of each kind. Exploring it takes about 25 seconds, and
[demo/report.txt](demo/report.txt) is the whole report. This is a part of it:

    No way home (1)
      #14 [Try again] on "Enter your PIN"
        route: down x2, select, down, select
        entered by select at #12 [Parental lock] on "Settings"

A route leads from a fresh start to the place that's named above it. For a faulty button, follow the
route and then press that button.

The exit code is 0 if a highlight was seen, everything that you allowed was tried and nothing is wrong,
1 if there are problems, and 2 if no report could be made. It's 3 if no problem was found, but the
exploration is incomplete, nothing was ever highlighted, or only one place was found.

## Exploring your own prototype

Options come first, and then the prototype's command. `--help` lists them all. A *place* is a
screen's text together with its highlight.

| If | Pass |
|-|-|
| the highlight isn't reverse video | `--highlight bold`, `underline`, `color:yellow`, `background:#ff8000`, `background:208` or `'marker:>'` |
| tiles are boxes, and not `[ Titles in brackets ]` | `--tiles boxes` |
| select isn't Enter, or back isn't Esc | `--select space`, `--back backspace` |
| it's a plain list whose titles have brackets, such as `Heat [HD]` or `[x] Subtitles` | `--tiles boxes` |
| a row has a clock, a spinner or hints such as `[Esc] back` | `--ignore-row 1` |
| it's a plain list, with a title bar that's drawn like the highlight | `--ignore-row 1` |
| it starts on a splash screen, or the home page's text changes with use | `--home 'Text that only home shows'` |
| a tile does something real, or opens a keyboard that takes the whole budget | `--never-select Buy --never-select Search` |
| it needs a terminal that isn't 80 by 24 | `--columns 120 --rows 40`. Each can be up to 1,000 |
| it has more than about 300 places | `--budget 40000`. A place takes about 15 presses |
| it shows a loading screen, on a timer or while it waits for the network | `--busy Loading` |
| it draws late, and shows no text of its own meanwhile | `--settle 500ms` |
| it's slow to tell Esc from the start of an arrow | `--escape-wait 600ms` |
| it always keeps a processor busy, or only polls on some screens, so that presses take 5 seconds | `--patience 1s` |

After each press, the explorer waits until the screen has stopped changing and /proc shows that the
prototype is waiting for a key again. So a busy machine or a pretended loading screen usually needs no
option. But two kinds of delay look just like waiting for a key, and give a wrong report unless an
option covers them:

- a timer, which includes `setTimeout`, `asyncio.sleep`, Go's `time.Sleep` and Python's before 3.11
- several sleeps in a row, either at the start or in a prototype that sleeps between looks at the keys

If such a delay shows a text, pass that to `--busy`. While a screen shows it, at a start or after a
press, the explorer presses nothing, and waits until a screen without it has settled. Other presses
take no longer. The text is looked for as `--home`'s is: within one row, case matters, and not in
ignored rows. Repeat the option for more texts. If one still shows when `--patience` runs out, that
screen never settled, so choose a text that no real page shows. A delay that shows no text of its own
still needs a `--settle` that outlasts it.

The prototype runs with your rights, and is killed and restarted many times. Each start has to show
the same screen, so if it saves anything, start it through a script that resets that. Two states that
look the same are one place, and a button that tells them apart is reported as unreliable, unless
it's a back that returns. In a plain list, with no brackets or boxes, the highlighted text is the
title, and unreached tiles can't be seen.

Brackets are tiles unless you pass `--tiles boxes`, so `Heat [HD]` gets the title `HD`. If an unbroken
run of highlighted cells covers part of such a tile, and also a letter or digit outside every tile,
the summary warns that titles may be wrong. Failing that, it warns if an arrow leaves the same tiles
highlighted and changes what other text is, as in a plain list under a `[ Shop ]` that stays lit.
Neither warning changes the exit code.

A marker has to be drawn in front of a title, either before its tile or first thing inside it. Later
in a tile's text, as in `[ More > ]`, the same character is just text. Anywhere else it's a marker, so
in a plain list, ignore a row such as `Home > Films`.

In a plain list, a gap of two spaces ends a marked title, so `> 2.  Buy` has the title `2.`. A closing
bracket ends it too, unless you pass `--tiles boxes`, which makes brackets just text. What follows isn't
highlighted, so `--never-select` doesn't see it.

## Tiles that are never selected

With `--never-select TEXT`, select is *skipped* in each place where the text is in a highlighted title,
or in any run of highlighted cells in one row, in exploring and in replays. Several spaces count as
one, on the screen and in your text. Case matters, and other text on the screen doesn't count. Repeat
the option for more texts. The tile still gets its route, and the other five buttons are tried there.

A skipped select doesn't make the report incomplete, and `--map` shows it as `-`. The summary has a
line for each text, where `0 places` may be a typo:

    Every allowed button was tried at least 2 times in every place.
    Select was skipped for "Buy" in 2 places.

A skipped select might lead home, so no place that leads to one is called a trap. But a viewer there may
have to pay or stay. So the places that aren't traps, and would be if every skipped select did nothing,
are listed under "No way home without a skipped select". They're a problem. They get a trap's extra
tries and the backs that settle one, and the report is incomplete until those backs are pressed.

There are limits.

- **What's behind a skip isn't seen.** A tile that only that select would highlight is listed as never
  reached, and a title whose shortest way is through it gets a longer route.
- **It goes by the highlight as it's read.** So it misses a tile that's in an ignored row, a highlight
  that `--highlight` doesn't match, and whatever follows the end of a marked title. A tab or a bar that
  stays lit counts too, and can skip select on its whole page.
- **It goes by the last screen that settled.** If the highlight moves later, on a timer, select may
  land on another tile. Cover such delays with `--busy` or `--settle`.
- **Only select is held back.** If right also opens a tile, it's still pressed.

## Returns

Back from a shared page, such as a player, should go to whichever page opened it. So the explorer keeps
a *trail*, which is empty at each start. A select that leads to another place adds the place where it
was pressed. A back that leads to another place that's on the trail is a *return*, and removes that
place's latest entry and all after it. Replays count too.

- **Unreliable buttons.** Two returns with different trails may have different results, and `--map`
  then shows `return`. Any other two results make back unreliable, as when it sometimes skips a page.
- **Lost places.** If a back isn't a return, the explorer takes the latest place on its trail that
  arrows alone reach from where back went, but not from where it was pressed. If that highlights
  another title, it's listed under "Back loses the viewer's place", which is a problem even in an
  incomplete report. Follow the route, press select, go to the place that's named, and press back.
- **Lost places, with Close and Home tiles.** Once any select has led to its own page or an earlier one,
  lost places are judged as if no page is ever open twice. To come to an earlier page closes all after
  it, and only a select whose page is still open can be lost, even by a return. When in doubt, nothing
  is listed, as the limits below say.
- **Traps.** A return only takes viewers to where they came from. If a PIN page's only exit opens Help,
  and back from Help returns to it, it's a trap, although that back leads home when Home opened Help.
  Help isn't trapped. To be sure, the explorer presses those backs with that select on the trail, from
  the budget. Until it has, the place is no trap, the report is incomplete, and those backs count as
  never tried. The same goes before a page that a sound place opens is called trapped for its returns.

There are limits.

- **A back to a screen that has changed meanwhile isn't a return,** since that's another place. So if
  `[ Play ]` has become `[ Resume ]`, a shared page's back may be listed as unreliable. Like any press
  that isn't a return, it's then taken to work for every viewer, which can hide a trap or add a page to
  one.
- **Back is only judged after the ways in that exploring took.** A back that goes wrong after just one
  of a page's many openers may be missed.
- **Screens don't show whether a select closed a page or opened a copy.** So once a select has led to
  an earlier page, or seems to because back went to a changed screen, these lost places can be missed:
  - that select's own, as when related films open each other
  - any on a page that back has led to when it wasn't open, which is taken for a question
  - one whose back goes to a tile that may have opened the same page, as when two tiles share a player

  A sound back can still be blamed if a select swaps its page for another, or if a question's tile
  seems to open a page whose back asks that question afresh.
- **A real loss may be pinned on the wrong back.** In a menu with no Close or Home tile, the entry may
  name the back that puts a question such as "Leave the app?" away, and not the one at fault.
- **A back that stays put isn't a return.** So if a tile opens its own page, or the first page again,
  a sound back there may be listed as unreliable.

## Which tile is which

Unreached tiles and surprising jumps both follow tiles from one press to the next, by one rule. So "Play"
can be reached on one page and unreached on another.

1. Tiles with equal titles are matched first, the nearest if there are several.
2. After an arrow, a tile that has just gained the highlight and has no match is the same tile as an
   unmatched, unhighlighted one from before whose title is part of its own. So `[ The Lord… ]` may
   become `[ The Lord of the Rings ]`, and `[ Heat ]` may become `[ > Heat ]`. A closing `…` or `...`
   is left off the shorter title, with any spaces before it, and what remains can't be empty. Case
   matters. If several fit, the nearest is taken.
3. The same goes in reverse for the tile that has just lost the highlight.

Select and back match only equal titles, since they usually open another page.

The screen can't always settle which tile is which, so the rule has a limit in each direction.

- **It can miss a tile,** which may then be listed as never reached, or give a false jump. That happens
  if the short title isn't part of the long one, as with `[ LOTR ]` or `[ The…Rings ]`, or if select or
  back changes it, as when a dialog takes the highlight and `[ > Heat ]` becomes `[ Heat ]`.
- **It can take one tile for another,** which may hide a problem or give a false one. If a skipped
  `[ Alien ]` scrolls away just as `[ Aliens ]` appears with the highlight, it counts as reached. Tiles
  with equal titles can be mixed up when they move or when the highlight changes one of them, and so
  can two that are both cut to `[ The Lord… ]`.

## What's proved

The proofs are about runs that finish. They begin with the screens as they were read, and end with the
findings and their routes, before those are printed. So a tile or a title that's misread can make any
finding wrong, and can get past `--never-select`. They also count a press as tried once it's sent, even
if the prototype has frozen. [REVIEWS.md](REVIEWS.md) has cases of both.

- **The map.** Each press is recorded once, with its button, the place where it was pressed, its trail
  and its result. Screens with the same text and highlight are one place, any others are two, and a
  place keeps its number.
- **The trail.** It's empty at each start, and each press changes it just as "Returns" says.
- **Home.** The start and the screens that show `--home`'s text are home, and no other place is.
- **Traps.** No series of recorded presses leads from a trap to home, or to a place with an untried or
  skipped button. In such a series, a return has to undo the same selects as when it was recorded. Only
  by a return can a trap lead to a screen that never settled.
- **Backs that settle a trap.** A place isn't listed as a trap until each back that it needs was really
  pressed, with the right select on the trail. Once all those backs are pressed, no trap on the map is
  missed. For this, a return counts as a way out both of its own place and of each place whose select it
  undid. Which backs are needed, how traps are grouped, and their entrances, are only tested.
- **No way home without a skipped select.** The two points above hold of these places too, except that
  they may lead to a skipped select. None of them is also listed as a trap. Once those backs are
  pressed, a dead end where every allowed button was tried and every screen settled is in one list or
  the other.
- **Unreliable buttons and crashes.** A button is listed as unreliable in a place exactly when two of
  its presses there gave different results, and they weren't returns with different trails. It's listed
  as a crash exactly when one ended the prototype other than by exiting with 0.
- **Lost places.** A place is only listed if it was on the trail of a back that led to another
  highlight. That back was no return to a place whose select has led to where it was pressed. Which
  pages are open, which of the trail's places is lost, and that none is missed, are only tested.
- **Routes.** Every route was replayed from a fresh start, perhaps as the beginning of a longer one, and
  each press showed the screen that the route expects. A title's route ends where that title is
  highlighted. That it's the shortest on the map is only tested. It isn't proved that every title gets
  a route, and one may have none even in a sound menu.
- **The budget.** Apart from replays, a run makes no more presses than the budget. The summary's two
  counts add up to the presses that were made.
- **Completeness.** A report is complete exactly when every button that isn't skipped was tried
  `--tries` times in every place found, every screen settled, and no back is waiting to be pressed for
  a trap, or for a place that would be one if skipped selects did nothing.
- **The exit code.** It's 0 exactly when the report is complete and lists no problem, there's more than
  one place, and a title was highlighted in one of them.
- **Skipped selects.** A button is skipped exactly when it's select, and a highlighted title or run of
  cells in its place contains a text of `--never-select`. Each text's count is the number of places
  found that it matches. Reading those runs, and taking several spaces as one, are only tested. That a
  skipped select is never sent is checked on every press, as said below.
- **Following tiles.** Across a press, a tile is paired with one other at most. Either their titles are
  equal, or the press was an arrow and the unhighlighted title is part of the highlighted one. A title
  that's on each screen once is always paired, and two tiles that could be paired by a partial title
  are never both left over. What counts as part of a title, and that the nearest is taken, are only
  tested.
- **Jumps.** An arrow isn't listed if it moves the highlight to a tile that was next straight ahead
  before the press. A move that's judged surprising is listed, or one between the same two tiles is.
  Judging which moves are surprising is only tested.
- **Unreached tiles.** A tile is listed exactly when neither it nor any tile that it's paired with,
  directly or through others, was ever highlighted. Select and back pair equal titles too, so a tile
  that the arrows skip isn't listed if its namesake on the page before or after was reached.
- **Busy screens.** A start or a press never gives the explorer a screen that has a text of `--busy` in
  one of its rows. How long it waits, and that it presses nothing meanwhile, are only tested.
- **The prototype's start.** It's always started on a terminal of its own, with the option that kills
  its descendants along with it. What Linux then does is only tested.

## What's only tested

- Reading tiles and highlights, the warnings that titles may be wrong, and deciding that a screen has
  settled.
- That your options take effect as given, that the report prints just what was found and replayed,
  and that it says when it's incomplete or saw no highlight, and where select was skipped. The printed
  routes are read back and played on generated menus.
- That routes are shortest, whatever the budget, and that exploring finds every place. Both are
  compared with a simple model on generated menus.
- That a back which always shows the screen from before is never at fault, within the limits above, and
  that traps are the places with no way home. Both are tried on generated menus of pages. For traps,
  those pages only open later ones.
- That such a back loses no place in generated menus with Close and Home tiles, questions, and pages
  that open each other. That a back which forgets is listed is tried where each page has one opener.
- That exploring and replays never ask for a skipped select, and still try everything else. The first
  is tried on generated menus that lose presses, have states that look alike, or change partway.
- Which tile is which when several fit, and which moves are surprising. They're tried on generated
  rows that move, and on titles that change with the highlight.
- With real prototypes, in test/: slow answers, with or without work in the background, loading
  screens on timers, floods of output, escape sequences, a prototype that freezes or opens /dev/tty,
  crashes, and that no process is left behind, even if the explorer is killed.

## What's checked as it runs

Each restart is compared with the first screen, and each press of a replay with its route. So the
proofs say that a route which is given was replayed, and not that a replay ever succeeds.

Each press is checked before it's sent. It's proved that no select gets past that check while the last
screen has a text of `--never-select` in a highlighted title or run of cells. If a bug asked for one, the
explorer would stop with a panic, and not press it.

slow/large.py explores 1,000 titles, with 20,000 presses in about four minutes at `--settle 5ms`.
