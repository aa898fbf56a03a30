# Pocket Oware Opponent
This library is the opponent in a handheld toy that plays oware, the West African seed-sowing game,
against a child. It's written in Stet, and the toy's C firmware calls it. It thinks in short slices, so
the firmware can see to its buttons and lights between them. It also keeps the board, traces each
seed's path for the lights, offers hints, and saves a game in 30 bytes.

A game is one 1 KB struct, the code is about 20 KB, and it needs no heap. It builds for 64-bit
processors only.

## Build it and play
hosts/c/toy.c is a sample toy, which uses the keyboard for its buttons and the terminal for its lights.
You need `stet` and a C compiler. These commands build it, and play the child's pits 3 and 1 on the
easy level:
```sh
stet release oware.stet --lib c --freestanding -o out
cc -O2 -iquote out hosts/c/toy.c out/oware_rt.c out/liboware.a -o out/toy
echo 31 | out/toy easy 7
```
The 7 is the *luck*, a number that varies the toy's play. The same level, luck and buttons always give
the same game, so the last command prints this:
```text

          f  e  d  c  b  a
toy  0    4  4  4  4  4  4
you  0    4  4  4  4  4  4
          1  2  3  4  5  6

You sow 3: 4 5 6 a

          f  e  d  c  b  a
toy  0    4  4  4  4  4  5
you  0    4  4  0  5  5  5
          1  2  3  4  5  6

The toy sows a: b c d e f

          f  e  d  c  b  a
toy  0    5  5  5  5  5  0
you  0    4  4  0  5  5  5
          1  2  3  4  5  6

You sow 1: 2 3 4 5

          f  e  d  c  b  a
toy  0    5  5  5  5  5  0
you  0    0  5  1  6  6  5
          1  2  3  4  5  6

The toy sows d: e f 1 2 3
  2 captured from 3

          f  e  d  c  b  a
toy  2    6  6  0  5  5  0
you  0    1  6  0  6  6  5
          1  2  3  4  5  6

```
To play for yourself, run `out/toy easy`, which takes its luck from the clock. Type 1 to 6 to play a
pit, h for a hint or s to ask to stop, and then press Enter.

## How oware is played
Each player has a row of six pits, and a store for the seeds that they win. Every pit starts with four
seeds, which makes 48 in all. The players take turns.

**Sowing.** A player takes all the seeds from one of their own pits, and drops one into each pit that
follows, going counterclockwise. In the sample toy that's from 1 to 6, then from a to f, and around
again. A handful that laps the board skips the pit that it came from.

**Capturing.** If the last seed lands in the other player's row, and that pit then has two or three
seeds, they're captured and go to the mover's store. So are the seeds in the pit before it, if it has
two or three, and so on back, until a pit has some other number or that row ends. Above, the toy's last
seed makes two in pit 3, and the six in pit 2 end the capture.

**Feeding.** If the other player has no seeds, the mover has to play a pit that gives them some.

### House rules
This is abapa oware, where the first to capture 25 seeds wins. A move that would capture all of the
other row is allowed, but captures nothing. The game also ends when an empty row can't be fed, or
after 60 moves in a row with no capture. However it ends, each player keeps the seeds in their own
row, and the larger store wins. If a game ends for two of those reasons at once, the library reports
the one that comes first here.

The child may also ask to stop on their own turn, once at least 20 moves in a row have had no capture
and at most 12 seeds are left in the pits. If the toy agrees, the game ends at once, and the turn and
the count of moves stay as they were. On every level it agrees, even if it's behind, with one
exception: once it has seen a forced win, or resumed a record that holds one, it only agrees if
counting the seeds gives it the win.

## The levels
The toy thinks in *steps*, each of which tries one move or takes one back. It has *seen a forced win*
when it has found a way to win whatever the child does.

| Level | How it plays | Steps a move | A simulated child who… | wins |
|-|-|-|-|-|
| beginner | Takes its captures, leaves some for the child, and doesn't defend | Under 10 | spots half of the captures | 56% |
| easy | The same, but avoids large captures and a loss | Under 60 | spots every capture | 41% |
| medium | Looks at the child's reply, and gives nothing away on purpose | Under 60 | also looks at the toy's reply | 20% |
| hardest | Looks about 12 moves ahead, counting both players' | 200,000 | only plays `hint`'s pits | 6% |

A large capture is one of more than 5 seeds, and more than the toy's own move just took, even if it
draws the game. Seeds that are kept at an ending don't count as captured. Easy takes a win if it sees
one. Otherwise it only allows a large capture if every move allows one or loses, and then plays one
that costs least, of those that don't lose. A move's cost is the child's largest capture in reply,
less its own capture. It loses if the child has won after it, or can win with their next move.

A hint is equally strong on every level, and thinking about one has no effect on how the toy plays.

## The sample toy's save file
To keep a game between runs, name a file, as in `out/toy easy 7 game.sav`. The toy then saves after
every move or stop, and on starting carries on an unfinished game at that game's own level. A save file
has at most 60 bytes. Given a longer one, the toy stops with an error that says it isn't a save file,
and writes nothing. Any shorter file is taken as a save, perhaps a damaged one, and is written over. The
toy reads each save back. The first time in a run that one doesn't take, it says that the game can't be
saved, and plays on.

## Known limits
- **One learned game beats the hardest level** with 150 of the lucks from 1 to 200, since luck only
  breaks near ties there. Its buttons are 36326132631123321126435361434625231246.
- **The sample toy reads no buttons on its own turn.** So a save file with a forged win, which is
  described under "Save and resume", can keep it thinking on every start, until the file is deleted.
  The buttons only keep working in firmware that polls them between slices.
- **The sample toy takes each character that's typed as a button.** Typing "save" asks to stop, because
  of its s.
- **Two sample toys on one save file can undo a result.** Neither notices the other's saves, so a game
  that was finished in one can be carried on by the next run.

## Call it from firmware
The build writes out/oware.h, which describes each call. This program plays the child's move, and then
gives the toy 500 steps at a time until it has its reply.
```c
#include <stdio.h>
#include "oware.h"

int main(void) {
  static oware_Game game;
  oware_Game_new(oware_Level_hardest, oware_Player_child, /* luck */ 7, &game);

  oware_MoveOrRefusal played = oware_Game_play(&game, 2);
  if (played.kind != oware_MoveOrRefusal_ok) return 1;  // played.failed says why.

  while (oware_Game_think(&game, 500).progress != oware_Progress_done) {
    // See to the buttons, the lights and the battery.
  }

  oware_MoveOrNoMove reply = oware_Game_reply(&game);
  if (reply.kind != oware_MoveOrNoMove_ok) return 1;
  for (int seed = 0; seed < reply.ok.seeds; seed++) {
    printf("A seed goes from pit %d to pit %d.\n", reply.ok.from, reply.ok.path.data[seed]);
  }
}
```
Save it as out/example.c, and build it as you built the sample toy. It prints this:
```text
A seed goes from pit 7 to pit 8.
A seed goes from pit 7 to pit 9.
A seed goes from pit 7 to pit 10.
A seed goes from pit 7 to pit 11.
```
- The child has pits 0 to 5, which the sample toy calls 1 to 6. The toy has pits 6 to 11, which it
  calls a to f. `oware_Game_view` shows the board, the level, and the count of moves without a
  capture.
- A step averages under 50 ns on a desktop processor, so time some on the toy to choose a budget.
  Only `think` searches.
- To hurry the toy, call `reply` as soon as `think` says `has_move`. That takes fewer than 60
  steps. But once the toy has seen a forced win, it has no move until it has found that win again,
  which can take as long as a whole move's thinking, or longer.
- On the child's turn, `think` works on a hint, which `oware_Game_advice` gives. Skip both if no hint
  is wanted. Its `kind` is `oware_Advice_stop` if the toy would agree to stop and the child would win,
  which takes no thinking. Otherwise it's `oware_Advice_pit`, with the pit in `pit`. Firmware that only
  knows of pits can call `oware_Game_hint`, which gives a pit even when stopping would win.
- `oware_Game_stop` asks to stop and count, as the house rules allow, and takes no thinking. If the toy
  agrees, it gives the seeds kept from each pit, and the view's ending is `agreed`. Otherwise nothing
  changes, and it fails with the first that applies of `game_over`, `wrong_turn`, `too_early` and
  `play_on`. Show `play_on` as the toy wanting to play on, and not as a win, which a forged record
  could make untrue.

### Save and resume
The firmware has two slots of lasting memory, and reads and writes them itself. Each holds a *record*,
whose bytes are given under "A saved record". The library promises that a power cut loses only the
save that was being written.
```c
oware_U8Array30 slots[2];  // What the two slots hold now.

// On switching on:
oware_GameOrNoGame resumed = oware_Game_resume(&slots[0], &slots[1]);
if (resumed.kind == oware_GameOrNoGame_ok) game = resumed.ok;
else oware_Game_new(oware_Level_easy, oware_Player_child, luck, &game);  // resumed.failed says why.

// After each move or stop, or at any other moment:
oware_WriteOrNone write = oware_Game_save(&game, &slots[0], &slots[1]);
if (write.is_some) {
  oware_Slot slot = write.value.slot;
  write_slot(slot, &write.value.record);  // To lasting memory, from its first byte to its last.
  read_slot(slot, &slots[slot]);          // From the memory itself, and not from a cache.
  if (oware_Game_save(&game, &slots[0], &slots[1]).is_some) {
    // The save didn't take. Tell the child that the game can't be saved.
  }
}
```
- `save` gives the slot that doesn't hold the newest good record, or the first if neither is good. It
  gives nothing if that record already holds this game.
- To find out whether a save took, read its slot back and call `save` again, before any more play or
  thinking. It took if there's nothing left to write.
- **The promise about power cuts needs two working slots.** The library doesn't work round a worn one.
  `save` goes on choosing it, and `resume` goes on giving the last save that took.
- `resume` gives the game in the newest good record. With none, it fails with `nothing_saved` if each
  slot is all 0x00 or all 0xFF, and otherwise with `damaged`. It returns the game by value, which
  takes 1 KB of the caller's stack.
- A save or a resume takes 1 to 2 microseconds on a desktop processor.
- Thinking starts again after resuming, but a win that the toy had seen is kept, even one seen on a
  move that it hadn't played. It has no move until it has found that win again, and in an unfinished
  game `toy_will_win` is false until it has moved. A win that's first seen after a save is only kept
  by another save.
- **A forged record can make the toy think for very long.** The check only catches accidents, and only
  a search can tell whether a record's win is real. On the hardest level, a false one leaves the toy
  with no move until it has looked as far ahead as the record says, which is 32 moves at most. From
  the opening board, 20 moves took 725 million steps, and each two more take five or six times as
  many, so 32 would take weeks on a desktop processor. Each slice still keeps to its budget, so
  firmware that polls its buttons between slices can start a new game. The sample toy can't.

## What's proved
`stet prove --thorough` proves these for every input.
- **The rules.** Each move sows, captures and ends the game just as the rule book in
  src/rule_book.stet says, and gives its reason for the ending. The child's move is accepted exactly
  when it's legal, including the duty to feed, and a refused one changes nothing. Every reply and
  hint is legal. No seed appears or vanishes, and every game ends.
- **The lights.** Following a move's trace turns the old pits and stores into the new ones, and just
  the seeds that were captured are shown as captured.
- **Stopping.** A request to stop is accepted exactly when the house rules say. It gives each player
  exactly the seeds in their own row, reports those seeds, and leaves the turn and the count of moves.
  One that's turned down changes nothing, and gives the first reason that applies. Thinking about a
  hint, or saving and resuming, changes neither the answer nor the game that it ends in.
- **Hints.** `advice` says to stop exactly when asking to stop would win the game for the child, on
  every level and however little thinking has been done. Any pit that it gives is `hint`'s, and it has
  an answer whenever `hint` does.
- **Slices.** `think` never takes more steps than its budget. Any slicing of the same total leaves
  the whole game the same, and so gives the same move. Given enough steps, every search ends with a
  move.
- **Waiting.** The toy's move takes no more steps than the table of levels says, and a hint no more
  than 20,000. In fewer than 60 steps there's a move or a hint to use in a hurry, and if only one move
  is legal, the thinking is done. None of these limits covers the hardest level once it has seen a
  forced win, or resumed a record that holds one.
- **Levels.** A game keeps its level and luck, and thinks by that level's plan in src/level.stet. A
  hint has the same plan on every level, and thinking about one has no effect on the toy. The hardest
  level and hints use all of their steps. They only finish early if there's one legal move, if someone
  can force a win, or if they've looked 32 moves ahead (8 for a hint).
- **Wins.** A win that the toy sees is a real forced win, and it misses none within the depth that it
  has finished searching. From then on each move keeps that win and brings it closer, however the toy
  is hurried, and the child can't get out of it by stopping.
- **Blunders.** Every level takes a win that's one move away. Above beginner, the toy only leaves the
  child a winning move if it has no choice. Within the depth that it has finished searching, it never
  loses sooner than it has to. All of that is about games that are played out. The toy doesn't foresee
  a request to stop, so on any level it can needlessly leave the child a win by stopping.
- **Large captures.** Unless it can force a win by the end of the child's reply, easy only allows a
  large capture if every move allows one or loses. Then no move that doesn't lose costs less.
- **Records.** A record is laid out as the table of bytes says, and reads back as the game that was
  saved. A wrong format, a wrong check or any one changed byte is caught.
- **Power cuts.** `save` has something to write exactly when the newest good record isn't this game.
  Once that's written, `resume` gives this game. If only its first bytes are written, and the rest of
  the slot stays as it was, `resume` gives the game that it gave before, or none if it gave none. That
  holds whatever the slots held, but needs both to keep what's written to them, and doesn't cover
  memory that's erased before it's written.
- **Resuming.** A resumed game has the same level, luck, board and view, except that `toy_will_win`
  may differ. A finished one is the same in every way. If the toy had seen a win before the save, it
  keeps that win as under Wins, and announces it on its next move. Its thinking starts again by the
  same plan as before, unless it had just seen a new win or was following a forged one.
- **Forged records.** Whatever the slots hold, a resumed game has 48 seeds and a legal move unless
  it's over, and the rest of this list holds for it. The toy only announces a win that it can force.
- **Crashes.** No call panics, given the stack that oware.h asks for. But `oware_Game_new` checks its
  level and player at run time, and traps if either isn't one of the constants.

The proofs are about the Stet source, and not the machine code. They hold for a game that
`oware_Game_new` or `oware_Game_resume` made and only these calls have changed.

A release's oware.h lists two of `Game`'s claims, `every method` and `every pub method`, as "not
proved". They are proved, one method at a time, as `stet prove --list-claims` shows. `play`, `think`,
`reply` and `stop` each repeat them, and there the header lists them as proved. The header from
`stet build` calls every claim "not proved", since a build doesn't try them.

## What's only tested
`stet test --thorough --scripts` runs the tests, which try examples and drawn inputs.
- The rule book is only tested to be oware. Examples and random games, some from odd boards, are
  compared with a separate plain model of the rules.
- Where no win or loss is in sight, the search picks a move that plain minimax ranks first, and a pass
  which is cut short only improves on the last one.
- Beginner and easy take their captures.
- The tests roughly check how strong the levels and hints are, and how far ahead the hardest level gets
  with its steps. The levels were tuned against simulated children, not real ones. The table's rates
  are from 20,000 games a level (1,200 for hardest), and the tests play fewer. The rates are for a child
  who never asks to stop, and who moves first in half of the games. One who always moves first, as in
  the sample toy, wins about 49% on beginner and 35% on easy.
- A toy that's resumed just after seeing a new win picks the same winning move.
- A save picks the slot that's described above. The proof only says that it never spoils the newest
  good record.
- A refused call gives the right reason. That's only proved for `stop`.
- A game in which the child never asks to stop goes move for move as it did before that house rule. A
  hash of eight games checks this.
- The C interface is tested by whole games in hosts/c/test_oware.c.
- test/hosts.sh checks that the built library needs no heap, and that this page's two examples print
  what's shown. It also tests the sample toy and its save file, including the limit of 60 bytes and the
  check of each save.

How long a step, a save or a resume takes was only measured. Damage to several bytes is left to the
CRC-32, which lets about one in four billion through.

## A saved record
A record has 30 bytes. Numbers of four bytes have their lowest byte first.

| Bytes | What they hold |
|-|-|
| 0 | The record's number |
| 1 | The format, which is 1 |
| 2 | The level: 0 for beginner, 1 for easy, 2 for medium and 3 for hardest |
| 3 | The turn: 0 for the child and 1 for the toy. In a finished game, it's the player who didn't move last |
| 4 to 7 | The luck |
| 8 to 19 | The seeds in pits 0 to 11 |
| 20 | The child's store |
| 21 | The toy's store |
| 22 | How many moves in a row have had no capture |
| 23 | The ending: 0 for 25 seeds captured, 1 for a row that can't be fed, 2 for the 60-move rule, 3 for an agreed stop and 255 for none |
| 24 | If the toy has seen a win, the most moves that it can take from this board, counting both players'. Otherwise 255 |
| 25 to 28 | The check: the CRC-32 of bytes 0 to 24, as zlib and PNG have it (polynomial 0xEDB88320, low bit first, starting from all ones and inverted at the end) |
| 29 | The record's number again |

A record is good if its format and check are right, its two numbers are the same, each byte has a
value from the table, and its game keeps these rules:
- The pits and stores hold 48 seeds, and byte 22 is at most 60.
- With no ending, the house rules wouldn't have ended the game.
- With an ending, the pits are empty. For ending 0, a store has 25 or more and byte 22 is 0. For
  ending 2, byte 22 is 60. For ending 3, it's the child's turn, byte 22 is 20 to 59, and neither store
  has more than 36, which is 24 and the last 12 seeds.
- A win is at most 1 move away on beginner, 2 on easy and medium, and 32 on hardest. That's one less
  on the child's turn, or in a finished game. If the game is finished the toy has won it, and if not,
  the win is at least 1 move away.

Ending 3 was added without changing the format, so older records still open. A library from before it
takes a stopped game's record as damaged.

Of two good records, the second slot's is the newer if its number is 1 to 127 ahead of the first's,
counting on from 255 to 0. Otherwise the first slot's is. A save takes the number after the newest
good record's, or 0 if there's none. If the slot that it's for already ends with that number, it takes
the next, so the two ends of a partly written record never match.

## Where things are
NOTES.md lists the rules that any change has to keep. Each .tests file tests the module of that name,
and src/drawn_boards.tests makes boards for them.

| File | What it holds |
|-|-|
| oware.stet | The game, its ten calls and their claims |
| src/game_helpers.stet, src/seen_win.stet | What those calls are made of |
| src/board.stet, src/trace.stet | The rules of oware, and a move as the lights show it |
| src/search.stet, src/score.stet, src/level.stet | The search, how it scores a line of play, and each level's plan |
| src/record.stet, src/slots.stet | A save's bytes, and the choice of its slot |
| src/rule_book.stet, src/forced.stet, src/large_capture.stet | The rules as the claims word them, kept apart from the code that they check |
| src/proofs/ | The game's other terms and laws, and the search's four arguments |
| hosts/c/, test/hosts.sh | The sample toy, and the tests that use C |
