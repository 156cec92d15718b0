# Notes

## Open questions
- **Should a question's back be excused in a menu with no Close or Home tile too?** The ticket keeps lost
  places as they were where no select leads to an earlier page. So if another back there really loses a
  place, the entry may name the back that puts "Leave the app?" away, and not the one at fault.

## Rules that must always hold
1. Every route that I'm given was replayed from a fresh start, and ended where the report says.
2. A place is called a trap only if every button was tried there and everywhere it leads, and presses
   that were really made show that it has no way home. Where a return goes after a select is never
   guessed.
3. A button that gave two different results in one place is marked unreliable, unless both were returns
   with different trails. No other button is.
4. Exploring never presses more buttons than my budget, and a report on a menu that wasn't fully
   explored says so.
5. If the menu behaves consistently, no shorter route to a title was seen than the one I'm given.
6. The prototype can't hang the explorer, take over my terminal, or leave processes behind.
7. An arrow that goes to the tile that I saw next in that direction is never listed as a surprising
   jump.
8. A tile that took the highlight isn't listed as never reached just because its text grew, and a tile
   that the arrows skip is still listed.
9. A screen that shows a text of `--busy` is never a place, and no button is pressed after it's seen
   until it has gone or the prototype is restarted.
10. Exit code 0 means that a highlight and more than one place were seen, everything that I allowed was
    tried, and no problem was found.
11. In a menu where select opens pages, and back closes them and shows the screen from before, back is
    never listed as unreliable or as losing a place. But a back that sometimes stays put is unreliable,
    by rule 3, as it may be if a tile opens its own page or the first page again.
12. Select is never pressed while highlighted text contains a text of `--never-select`, in exploring or
    in a replay.
13. With `--never-select`, a report always says in how many places select was skipped.
14. Skipping a select never hides a dead end that was fully explored.
15. Where back always shows the screen from before a page or a question opened, it's never said to lose
    my place, with or without Close and Home tiles.

Rules 7 and 8 go by which tile is which, and rule 15 by which pages are open, so they have the limits
that README.md gives for those.

## Other rules
- Home is the first screen with its first highlight, so a row of the home page that the highlight
  can't leave is a trap. `--home TEXT` adds other places.
- Each button is tried twice in each place (`--tries`), and three times as often in a trap. Shallow
  places are explored first.
- Select counts as skipped in every place found whose highlight matches, even if the budget ran out
  before anything was tried there. The other buttons keep their order.
- A space at either end of a text of `--never-select` has to be highlighted too.
- The backs that settle a trap are pressed after every button has had its tries, and before a trap's
  extra ones. One press of each is enough, but one that does nothing may have been lost, so it's
  pressed up to eight times. After eight failed tries to get there, a back is left untried.
- Real traps get those backs before the places that have no way home without a skipped select. Both
  then get their extra tries together. The two lists are grouped apart, so a press from one into the
  other is an entrance.
- Those backs only count as never tried once every button has been tried everywhere that the place
  leads. Each counts once, however many selects it's waiting for.
- A back on the very page that a select opens isn't settled by a return to a later select, as when
  Help was opened again from one of its own topics.
- A page that only traps open is trapped with them. Traps that just share a page that isn't trapped are
  listed apart.
- For a lost place, highlighted titles are compared as a set, so a place with no highlight differs from
  one that has any.
- For lost places, a page is the places that arrows join, apart from an arrow that changes the text and
  does just what select or back does there. A select with several results is taken to have led to the
  latest that's open. A page that no select opened is over the one before, unless back does nothing
  there or quits.
- A route is only said to use an unreliable button if that button is listed as one.
- To exit with 0 is to quit, and any other ending is a crash. Neither is a way home.
- A way home counts even if it worked only once. A trap says so if one of its own places has an
  unreliable button.
- A press whose screen never settles leads nobody knows where, so it makes the report incomplete. The
  same goes if a text of `--busy` still shows, or the whole prototype is still in one sleep, when
  `--patience` runs out. Otherwise, a screen that has stopped changing by then is taken as its answer.
- A first screen that never settles gives no report, and a message that names `--busy` whether or not
  it was passed. A prototype that ends while it's busy has quit or crashed, like any other.
- A tile is highlighted if any cell of its own is. A side that two boxes share counts only as part of a
  frame that's lit all the way round. If no tile is highlighted, any highlighted text counts as one,
  and highlighted rows that touch are one title.
- A highlight has to have a title to count as seen, so a lit bar with no text isn't one. A report that
  saw none never says "No problems were found.", even if it's also incomplete.
- "Only one place was found." is only said of a run that would otherwise exit with 0.
- The warning that titles may be wrong comes once, as the summary's last note. It names the first such
  tile on the screen, in the lowest-numbered place that has one, by its title alone. Letters and digits
  of any script count, and empty brackets are no tile.
- For the warning about a highlight in no tile, any character but a space is text, and the same word in
  another spot is other text. Tiles are the same if their titles and positions are.
- Tiles are followed only from one press to the next, by the rule in README.md. So "Play" can be
  reached on one page and unreached on another.
- A tile that has just gained the highlight is never matched by a partial title with the one that had
  it. So when `[ > Rocky II ]` scrolls into the place of `[ > Rocky ]`, it's the earlier `[ Rocky II ]`.
- The nearest tile is the one whose top left corner is the fewest rows plus columns away, and of two
  that are as near, the first on the screen.
- An unreached tile only counts as a problem if the exploration is complete.
- If several tiles are equally next, as under a wide one, an arrow may go to any of them.
- A move to any other tile is judged on the screen as it ends up. It's surprising if it goes in another
  direction, or passes over or veers away from the next tile straight ahead. So is an arrow that loses
  the highlight. Wrapping to the far end of the same row or column isn't. A move that scrolls its
  first tile off the screen isn't judged, and nor is one where that tile moves and has a namesake.
- A tab or a bar that stays lit has no part in a move. An arrow that leaves nothing else lit has lost
  the highlight, unless it points or wraps toward that tab. A move that takes the highlight from
  several tiles, or gives it to several, isn't judged.
- "And not to" names the tile that was next straight ahead before the press, as it was shown then. If
  there was none, it names the one that's next afterward.
- A route avoids presses that failed in recent replays, even if it's then longer. After eight failed
  replays a finding is listed with no route, and after eight failed retraces a place is left untried.
- The beginning of a replayed route counts as a replay of the places that it passed.
- If a restart shows another first screen, at any point, there's no report.
- The prototype gets `TERM=xterm-256color` and `ESCDELAY=10`, and no `LINES` or `COLUMNS`.
