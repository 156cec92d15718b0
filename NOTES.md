# Notes

## Rules that must always hold
1. Every route that I'm given was replayed from a fresh start, and ended where the report says.
2. A place is called a trap only if every button was tried there and everywhere it leads, and presses
   that were really made show that it has no way home. Where a return goes after a select is never
   guessed.
3. A button that gave two different results in one place is marked unreliable, unless both were returns
   with different trails. No other button is.
4. Exploring never presses more buttons than my budget, and a report on a menu that wasn't fully
   explored says so.
5. If the menu behaves consistently, no shorter route to a title was seen than the one I'm given.
6. The prototype can't hang the explorer, take over my terminal, or leave processes behind.
7. An arrow that goes to the tile that I saw next in that direction is never listed as a surprising
   jump.
8. A tile that took the highlight isn't listed as never reached just because its text grew, and a tile
   that the arrows skip is still listed.
9. A screen that shows a text of `--busy` is never a place, and no button is pressed after it's seen
   until it has gone or the prototype is restarted.
10. Exit code 0 means that a highlight and more than one place were seen, everything that I allowed was
    tried, and no problem was found.
11. A back that always shows the screen from before a page or a question opened is never said to lose my
    place, with or without Close and Home tiles. Where select only opens pages and back closes them, it's
    never listed as unreliable either. But a back that sometimes stays put is unreliable, by rule 3, as it
    may be if a tile opens its own page or the first page again.
12. Select is never pressed while highlighted text contains a text of `--never-select`, in exploring or
    in a replay.
13. With `--never-select`, a report always says in how many places select was skipped.
14. Skipping a select never hides a dead end that was fully explored.

Rules 7 and 8 go by which tile is which, and rule 11 by which pages are open, so they have the limits
that README.md gives for those.

## Other rules

### Exploring and routes
- Each button is tried twice in each place (`--tries`), shallow places first. Then come the backs that
  settle a trap, and then those that settle the other kind of dead end. Last, the buttons in both kinds
  are tried three times as often.
- A route avoids presses that failed in recent replays, even if it's then longer. After eight failed
  replays a finding is listed with no route, and after eight failed retraces a place is left untried.
- A route is only said to use an unreliable button if that button is listed as one.
- To exit with 0 is to quit, and any other ending is a crash, even while the prototype is busy. Neither
  is a way home.
- A press whose screen never settles leads nobody knows where, so it makes the report incomplete. The
  same goes if the whole prototype is still in one sleep when `--patience` runs out. Otherwise, a screen
  that isn't busy and has stopped changing by then is taken as its answer.
- There's no report if a restart shows another first screen, at any point, or if the first screen never
  settles. The message for the second names `--busy`, whether or not it was passed.
- The prototype gets `TERM=xterm-256color` and `ESCDELAY=10`, and no `LINES` or `COLUMNS`.

### Dead ends
- The start is the first screen with its first highlight, so a row of the home page that the highlight
  can't leave is a trap.
- A way home counts even if it worked only once. A trap says so if one of its own places has an
  unreliable button.
- One press of each settling back is enough, but one that does nothing may have been lost, so
  it's pressed up to eight times. After eight failed tries to get there, a back is left untried.
- Those backs only count as never tried once every button has been tried everywhere that the place
  leads. Each counts once, however many selects it's waiting for.
- A back on the very page that a select opens isn't settled by a return to a later select, as when
  Help was opened again from one of its own topics.
- A page that only traps open is trapped with them. Traps that just share a page that isn't trapped are
  listed apart. So are the two kinds of dead end, and a press from one kind into the other is an entrance.

### Lost places
- Highlighted titles are compared as a set, so a place with no highlight differs from one that has any.
- To tell which pages are open, a page is the places that arrows join, apart from an arrow that changes
  the text and does just what select or back does there. A select with several results is taken to have
  led to the latest that's open. A page that no select opened is over the one before, unless back does
  nothing there or quits.

### Skipped selects
- Select counts as skipped in every place found whose highlight matches, even if the budget ran out
  before anything was tried there.
- A space at either end of a text of `--never-select` has to be highlighted too.

### Highlights and the summary
- A tile is highlighted if any cell of its own is. A side that two boxes share counts only as part of a
  frame that's lit all the way round. If no tile is highlighted, any highlighted text counts as one,
  and highlighted rows that touch are one title.
- A highlight has to have a title to count as seen, so a lit bar with no text isn't one. A report that
  saw none never says "No problems were found.", even if it's also incomplete.
- "Only one place was found." is only said of a run that would otherwise exit with 0.
- The warning that titles may be wrong comes once, as the summary's last note. It names the first such
  tile on the screen, in the lowest-numbered place that has one, by its title alone. Letters and digits
  of any script count, and empty brackets are no tile.
- For the warning about a highlight in no tile, any character but a space is text, and the same word in
  another spot is other text. Tiles are the same if their titles and positions are.

### Unreached tiles and jumps
- An unreached tile only counts as a problem if the exploration is complete.
- A tile that has just gained the highlight is never matched by a partial title with the one that had
  it. So when `[ > Rocky II ]` scrolls into the place of `[ > Rocky ]`, it's the earlier `[ Rocky II ]`.
- The nearest tile is the one whose top left corner is the fewest rows plus columns away, and of two
  that are as near, the first on the screen.
- If several tiles are equally next, as under a wide one, an arrow may go to any of them. A move to any
  other tile is judged on the screen as it ends up. It's surprising if it goes in another direction, or
  passes over or veers away from the next tile straight ahead. So is an arrow that loses the highlight.
  Wrapping to the far end of the same row or column isn't. A move that scrolls its first tile off the
  screen isn't judged, and nor is one where that tile moves and has a namesake.
- A tab or a bar that stays lit has no part in a move. An arrow that leaves nothing else lit has lost
  the highlight, unless it points or wraps toward that tab. A move that takes the highlight from
  several tiles, or gives it to several, isn't judged.
- "And not to" names the tile that was next straight ahead before the press, as it was shown then. If
  there was none, it names the one that's next afterward.
