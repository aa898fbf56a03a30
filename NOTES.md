# Notes

## Rules that must always hold
1. **The library never holds up the firmware.** A slice of thinking never takes more steps than it was
   given, and no call needs a heap. No call crashes, whatever bytes the slots hold, except that starting
   a game with an unknown level or player may trap.
2. **Slicing doesn't change the game.** The same level, luck, moves and total thinking always give the
   same game.
3. **Nobody cheats.** Every move is legal, a player with no seeds is fed whenever that's possible,
   and no seed appears or vanishes. No bytes in the slots can start an illegal game.
4. **The hardest level never lets a win slip.** Once it has seen a forced win, it wins.
5. **The toy never announces a win that it can't force,** even from a forged record.
6. **The lights tell the truth.** Following a move's trace turns the old board into the new one.
7. **Every game ends.**
8. **A child can beat the easy levels, and they don't look silly.**
9. **Short of a win, easy only allows a large capture if every move allows one or loses.** It then plays
   one that costs least, of those that don't lose. "Loses" looks no further than the child's reply.
   README.md says what's large, and what a move costs.
10. **A power cut loses one save at most, and gains nobody anything.** Wherever it cuts a write, resuming
    gives the game being saved or the one saved before it, and that game goes on as it would have, with
    any win that the toy had seen. Only a first save can leave neither. This needs two working slots.
11. **Stopping is the child's choice, and it's fair.** It has no effect on any move until the child asks,
    and it gives each player exactly the seeds in their own row.
12. **A hint from `advice` says to stop exactly when stopping wins the game for the child.**
13. **The sample toy never writes to a file of more than 60 bytes.** If its file grows past that during
    a game, it stops with an error at its next save.

## Other rules
- A win only counts as seen if the toy saw it on its own turn, and not while it thought about a hint.
- The toy never resigns.
- The hardest level doesn't think on past its 200,000 steps when its move has just turned out to lose.
- Beginner and easy may pass up a capture where the game could end. Otherwise they take one whenever
  they have one, as far as rule 9 lets easy.
- Nothing asks whether play could reach a saved board.
- Thinking only gives a save something to write when the toy first sees a win.
- A damaged slot beside a good one isn't reported.
- The sample toy doesn't save a new game until its first move.
- The sample toy takes a save file that's missing or short as erased from there on.
- A read or a write that the system refuses, as on a full disk, stops the sample toy with an error.
