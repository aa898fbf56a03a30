# Reviews

## 2027-01-06, at 3a03655
Two small bugs, both in the easy level's choice of move. None in the rules of the game, slicing,
stopping, saving or the sample toy. Pits are numbered 0 to 11, and the child moves first.

### What was tried
All of it ran on the release build, from C, against a separate model of the rules.
- 360,000 games (750 on hardest), each played twice: once straight, and once with drawn slices, saves,
  cut writes and resumes. Moves, views and announced wins all agreed, and the toy won every game that
  it said it would. A stop was tried on each of the child's turns.
- 5 million forged records. Just those that README.md calls good opened. Play from a sample of them
  was legal, and no false win was announced.
- 2.8 million more games on easy, against NOTES.md's rules for captures.
- 18,000 moves that follow a seen win. The longest wait was 306,716 steps.
- The sample toy, with a save file cut at every length, damaged, linked, replaced in use and on a full
  disk, and piped into itself.

### Bugs
**1. Easy walks past a capture when every move allows a large one.**
- Input: easy, luck 41798, and the child plays 01522332105. In the sample toy, that's
  `echo 12633443216 | out/toy easy 41798`. The pits are 0 2 3 4 15 0 0 0 0 1 0 12, the child has 5 and
  the toy 6.
- Right answer: pit 11, which captures 2. The only other move is pit 9. Either lets the child take 6
  at most, and neither lets the game end there. NOTES.md says that apart from the guard against large
  captures, easy "takes a capture whenever it has one", and the guard can't choose between these two.
- What it did: it played pit 9, which captures nothing and still gives the 6 away.
- It's rare: 54 times in 1.1 million games against a random child, and 201 in 800,000 against one who
  hoards a pit. Another is luck 11747, with 35103032313.

**2. Easy gives a large capture away when that ends the game in a draw.**
- Input: easy, luck 80027, and the child plays 301423450541354242544231421234. In the sample toy,
  that's `echo 4125345616524653536553425323456 | out/toy easy 80027`, with the child's answer. The pits
  are 0 0 0 0 0 6 2 1 0 0 2 2, the child has 18 and the toy 17.
- Right answer: pit 10 or 11. Neither allows any capture, or a forced loss within 15 more moves.
  NOTES.md says that easy "only allows a large capture if every move allows one or loses".
- What it did: it played pit 6, which captures nothing. The child's only move then captured 6, and the
  game ended 24 to 24.
- It came up 3 times in 2.8 million games. Another is luck 5380, with 535204354250434514. If the owner
  is happy for the toy to take such a draw, it's NOTES.md's rule that's wrong.

### For the owner to decide
1. **The toy never sees a stop coming, so it can hand the child a win by stopping.** On medium with luck
   52, a game reached 0 0 0 0 1 1 0 1 0 4 1 0, 22 to 18, after 33 moves with no capture. The toy played
   pit 9, after which stopping wins 26 to 22. After pit 7 or 10, it only draws. Such a move came up in
   1,156 of 20,000 games on medium, and 2 of 250 on hardest against a child who follows hints. The
   ticket's "move for move as it does today" asks for this, but the levels are now easier. A child who
   moves first and stops whenever that wins goes from 35% to 49% on easy, and from 19% to 31% on medium.
2. **`play_on` can refuse a child who is ahead** (NOTES.md's open question). On easy with luck 914, after
   511204203541520345123450234501203405123450101234015234, the child would win the count 25 to 23. The
   toy refuses, and the child's only move loses 23 to 25. On easy, 0.4% to 1.1% of games had a turn
   where a stop would be refused like that, or where it would have drawn.
3. **A forged win can lock up the sample toy** (README.md names the long wait). With this save file it
   was still thinking when stopped after 20 s. It reads no buttons on the toy's turn, and resumes that
   game on every start, so the only way out is to delete the file:
   `00 01 03 01 07 00 00 00 04 04 04 04 04 04 04 04 04 04 04 04 00 00 00 ff 20 65 57 96 30 00`.
4. **Damage to the newest slot can undo a result without a word** (NOTES.md says that it isn't reported).
   After the ticket's case 7 is stopped and won, change byte 40 of the file. The toy carries on from
   before the stop.
5. **The sample toy overwrites a file that isn't a save.** Given a text file, it says that the saved game
   was damaged, and the first move and reply replace the first 60 bytes.

## 2027-01-06, again, at df5eefd
No new bug. The code hasn't changed since the review above, so its two bugs and five questions stand.

### What was tried
This looked where that review didn't, also on the release build, from C, against a separate model.
- Hints and hurrying, in 400 games on hardest. 2,253 hints and 1,063 hurried searches agreed with a
  plain search. A child who followed hints won all 29 games in which a hint saw a win. The toy held out
  longest on all 94 lost boards, and picked the same move when resumed just after each of 362 new wins.
- 1.5 million games each on beginner and easy, and 200,000 on medium, with either player first. Beginner
  missed no capture that NOTES.md asks for, and the win rates were within a point of README.md's table.
  On 10 million odd boards, many with large heaps, neither beginner nor easy broke a rule for captures,
  leaving aside boards where the game could end or every move allows a large capture.
- The child's other replies to a seen win, in drawn endgames. In 54,668 moves no win slipped, and none
  took more than 172,585 steps.
- Memory that's erased before it's written, which the proof leaves out. With one slot erased to 0x00 or
  0xFF, none of 1.2 million cuts in the erase or the write lost more than that save.
- The reasons for refusing a move, a reply or a hint, with pits as far as the limits of 64 bits.
- README.md's first example and the sample toy, with six sets of compiler flags, including sanitizers.
  Also the example as C++, and the toy under valgrind, with odd arguments and with its output closed.

### For the owner to decide
1. **One learned game beats the hardest level three times in four, even as the luck changes.** Luck only
   breaks near ties there, so the toy keeps walking into the same loss.
   `echo 36326132631123321126435361434625231246 | out/toy hardest 225` wins 29 to 19, and the same
   buttons win with 150 of the lucks from 1 to 200. They came from just following hints in one game.
2. **A hint never says to stop, even when stopping wins at once.** Run `out/toy hardest 29`, and press
   411245133152542516513421246135646124132511621532543451. Now s wins 25 to 23, but h says "Try 2", and
   following the hints loses 21 to 27. A child who followed hints could have won by stopping in 39 of
   400 games, and went on to lose or draw 19 of those.
3. **The hardest level can play a move that it has just seen lose** (NOTES.md names this). Run
   `out/toy hardest 866`, and press 2111631353141532523332314325453. Ahead 19 to 9, the toy plays c,
   which lets the child force a win in 16 moves, and following hints wins 25 to 23. After e, forcing
   a win takes 22 moves, and following hints loses 20 to 28. About 55,000 more steps would have changed
   its mind. It passed over a move that holds out longer like this in 3 of 400 games.
4. **One worn-out slot stops all saving, without a word,** in firmware that reads the slots back before
   each save. `save` then picks the bad slot every time. With byte 10 of the second slot stuck at 0xFF,
   the first 42 moves of the ticket's case 1 were each saved, and `resume` gave the board after the
   first. README.md doesn't tell the firmware to check its writes.
5. **Two sample toys on one save file can undo a result.** Start both on the ticket's case 6. Press 2 in
   one, and then s in the other, which shows a win. The next run carries on the unfinished game.
6. **The sample toy takes every character as a button.** Typing "save" on case 6 ends the game by
   stopping, and the Delete key's code (Esc [ 3 ~) presses 3.
