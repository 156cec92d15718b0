# Notes

## Open questions
- **What is home?** The spec doesn't say. Here it's the first screen with its first highlight, so a
  row of the home page that the highlight can't leave is a trap. `--home TEXT` adds other places.
- **What is a tile?** The spec doesn't say how an unhighlighted one is drawn. Here it's
  `[ a title in brackets ]`, or a box with `--tiles boxes`.
- **Does the budget pay for the replays?** Here it only limits exploring. Replays come on top, so
  that a run whose budget is spent can still publish routes.

## Rules that must always hold
1. Every route that I'm given was replayed from a fresh start, and ended where the report says.
2. A place is called a trap only if every button was tried there and everywhere it leads, and none
   of them led home.
3. A button that gave two different results in one place is marked unreliable, and no other is.
4. Exploring never presses more buttons than my budget, and a report on a menu that wasn't fully
   explored says so.
5. If the menu behaves consistently, no shorter route to a title was seen than the one I'm given.
6. The prototype can't hang the explorer, take over my terminal, or leave processes behind.
7. An arrow that goes to the tile that I saw next in that direction is never listed as a surprising
   jump.

## Other rules
- Each button is tried twice in each place (`--tries`), and three times as often in a trap. Shallow
  places are explored first.
- To exit with 0 is to quit, and any other ending is a crash. Neither is a way home.
- A way home counts even if it worked only once. A trap that has an unreliable button says so.
- A press whose screen never settles leads nobody knows where, so it makes the report incomplete.
- A tile stays the same tile for as long as its title stays on the screen from press to press. So
  "Play" can be reached on one page and unreached on another.
- An unreached tile only counts as a problem if the exploration is complete.
- If several tiles are equally next, as under a wide one, an arrow may go to any of them.
- A move to any other tile is judged on the screen as it ends up. It's surprising if it goes in another
  direction, or passes over or veers away from the next tile straight ahead. So is an arrow that loses
  the highlight. Wrapping to the far end of the same row or column isn't. A move that scrolls its
  first tile off the screen isn't judged.
- "And not to" names the tile that was next straight ahead before the press, as it was shown then. If
  there was none, it names the one that's next afterward.
- A route avoids presses that failed in recent replays, even if it's then longer. After eight failed
  replays a finding is listed with no route, and after eight failed retraces a place is left untried.
- The beginning of a replayed route counts as a replay of the places that it passed.
- If a restart shows another first screen, at any point, there's no report.
- The prototype gets `TERM=xterm-256color` and `ESCDELAY=10`, and no `LINES` or `COLUMNS`.
