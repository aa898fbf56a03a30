# Notes

## Open questions
SPEC.md is a brief, so these were decided here. The owner may want them otherwise.
- **Which oware?** Abapa, the tournament game. A move that would capture all of the other row (a
  grand slam) may be played, but captures nothing.
- **How do endless games end?** After 60 moves in a row with no capture, 30 by each player, each
  keeps the seeds in their own row.
- **Which processor does the toy have?** Stet only builds for 64-bit processors, so this assumes
  one. It has no target for a 32-bit microcontroller.

## Rules that must always hold
1. **The buttons never freeze.** A slice of thinking never takes more steps than it was given, and
   no call crashes or needs a heap.
2. **Slicing doesn't change the move.** The same total thinking gives the same move.
3. **Nobody cheats.** Every move is legal, a player with no seeds is fed whenever that's possible,
   and no seed appears or vanishes.
4. **The hardest level never lets a win slip.** Once it has seen a forced win, it wins.
5. **The lights tell the truth.** Following a move's trace turns the old board into the new one.
6. **Every game ends.**
7. **A child can beat the easy levels, and they don't look silly.**
