# Notes

## Open questions
- **What is home?** The spec doesn't say. Here it's the first screen with its first highlight, so a
  row of the home page that the highlight can't leave is a trap. `--home TEXT` adds other places.
- **What is a tile?** The spec doesn't say how an unhighlighted one is drawn. Here it's
  `[ a title in brackets ]`, or a box with `--tiles boxes`.
- **Does the budget pay for the replays?** Here it only limits exploring. Replays come on top, so
  that a run whose budget is spent can still publish routes.

## Rules that must always hold
1. Every route that I'm given was replayed from a fresh start, and ended where the report says.
2. A place is called a trap only if every button was tried there and everywhere it leads, and none
   of them led home.
3. A button that gave two different results in one place is marked unreliable, and no other is.
4. Exploring never presses more buttons than my budget, and a report on a menu that wasn't fully
   explored says so.
5. If the menu behaves consistently, no shorter route to a title was seen than the one I'm given.
6. The prototype can't hang the explorer, take over my terminal, or leave processes behind.
