# Notes

## Open questions
- **Should the sample toy play on when the system refuses a write,** as on a full disk? It plays on
  after a save that's written but doesn't take. A read or a write that fails stops it with an error.
- **Does "loses", in rule 15, look past the child's reply?** It's taken not to, since that's as far as
  easy sees. So its cheapest move may lose later, or let the child win by stopping.

## Rules that must always hold
1. **The buttons never freeze.** A slice of thinking never takes more steps than it was given, and
   no call needs a heap. No call crashes, except that starting a game with an unknown level or
   player may trap.
2. **Slicing doesn't change the move.** The same total thinking gives the same move.
3. **Nobody cheats.** Every move is legal, a player with no seeds is fed whenever that's possible,
   and no seed appears or vanishes.
4. **The hardest level never lets a win slip.** Once it has seen a forced win, it wins.
5. **The lights tell the truth.** Following a move's trace turns the old board into the new one.
6. **Every game ends.**
7. **A child can beat the easy levels, and they don't look silly.**
8. **A power cut loses one save at most.** Wherever it cuts a write, resuming gives the game being
   saved or the one saved before it. Only a first save can leave neither. This needs two working slots.
9. **Switching off and on gains nobody anything.** The game goes on as it would have, and a seen win
   is still won.
10. **No bytes in the slots can crash the library or start an illegal game.** Even from a forged
    record, the toy never announces a win that it can't force.
11. **Stopping is fair.** It gives each player exactly the seeds in their own row.
12. **Stopping is the child's choice.** A game in which the child never asks to stop goes move for
    move as it would without that house rule.
13. **The sample toy never writes to a file of more than 60 bytes.**
14. **A hint says to stop exactly when stopping wins the game for the child.** Firmware that only
    knows of pits still gets a pit.
15. **Short of a win, easy only allows a large capture if every move allows one or loses, and then it
    gives up as little as it can without losing.** README.md says what's large, and what a move costs.

## Other rules
- The same level, luck, moves and thinking always give the same game.
- Thinking about a hint has no effect on the toy. A win only counts as seen if the toy saw it on its
  own turn.
- A hint is equally strong on every level, and takes at most 20,000 steps.
- With only one legal move, the toy hardly thinks, unless it's following a forced win.
- When it sees that every move loses, the toy picks the one that holds out longest. It never resigns.
- The hardest level doesn't think on past its 200,000 steps when its move has just turned out to lose.
- Apart from its guard against large captures, easy takes a capture whenever it has one, as the
  beginner does, unless the game could end there.
- The level is fixed for the whole game.
- A win from a record turns down a request to stop just as any seen win does. It could be forged, so
  `play_on` doesn't mean that the toy will win, and the firmware mustn't show it as that.
- Nothing asks whether play could reach a saved board.
- Thinking only gives a save something to write when the toy first sees a win.
- A damaged slot beside a good one isn't reported. Resuming just gives the good one's game.
- The sample toy doesn't save a new game until its first move. It takes a save file that's missing or
  short as erased from there on, and stops with an error if it can't read or write the file.
  If the file grows past 60 bytes during a game, it stops with the error at its next save.
