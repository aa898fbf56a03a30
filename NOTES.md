# Notes

## Open questions
SPEC.md is a brief, so these were decided here. The owner may want them otherwise.
- **Which processor does the toy have?** Stet only builds for 64-bit processors, so this assumes
  one. It has no target for a 32-bit microcontroller.
- **Which oware?** Abapa, the tournament game, with the house rules in README.md. Those also say
  which reason is given when a game ends for two at once. The stores are the same either way.
- **Who decides when the toy has thought enough?** The level does, and the firmware may stop it
  sooner. If hurrying would lose a win that the toy has seen, the win comes first: it has no move
  until it has found that win again. Each slice still keeps to its budget.
- **Is that wait acceptable?** No limit on it is proved. The longest in about 30,000 such moves was
  194,809 steps, and one with a single legal move took 82,912. The toy could play a lone move at
  once, but a limit on the others would sometimes lose the win.
- **Should the hardest level think on when its move has just turned out to lose?** It stops at
  200,000 steps, and plays that move if it hasn't yet found a better one. On 2 of 3,000 late boards,
  a move that it hadn't finished trying would have held out longer, and the loss was 12 or 14 moves
  away. Thinking on would break the limit in README.md.
- **What's a large capture, for the easy level?** One of more than 5 seeds, that's also more than
  the toy's own move just took. Guarding against smaller ones would make the level harder.

## Rules that must always hold
1. **The buttons never freeze.** A slice of thinking never takes more steps than it was given, and
   no call crashes or needs a heap.
2. **Slicing doesn't change the move.** The same total thinking gives the same move.
3. **Nobody cheats.** Every move is legal, a player with no seeds is fed whenever that's possible,
   and no seed appears or vanishes.
4. **The hardest level never lets a win slip.** Once it has seen a forced win, it wins.
5. **The lights tell the truth.** Following a move's trace turns the old board into the new one.
6. **Every game ends.**
7. **A child can beat the easy levels, and they don't look silly.**

## Other rules
- The same level, luck, moves and thinking always give the same game.
- Thinking about a hint has no effect on the toy. A win only counts as seen if the toy saw it on its
  own turn.
- A hint is equally strong on every level, and takes at most 20,000 steps.
- With only one legal move, the toy hardly thinks, unless it's following a forced win.
- When it sees that every move loses, the toy picks the one that holds out longest. It never resigns.
- The easy level only allows a large capture if every move allows one or loses. Apart from that
  guard, it takes a capture whenever it has one, as the beginner does, unless the game could end
  there.
- The level is fixed for the whole game.
