// Tests the ten calls, topic by topic. A helper that only one topic uses is with that topic.

import random
import ./src/board { capture_at_5, legal_moves, random_move, set_up }
import ./src/drawn_boards { board_near_end, odd_board }
import ./src/record { flipped, forged, record_size }
import ./src/slots { Memory, Slot }

// ---- Helpers that several topics share ----

fn Game.think_it_through(edit self) { expect @think(u32.max_value()).progress == :done }

// Thinks until there's a move to use, and not a step longer.
fn Game.hurry(edit self) { @hurry_in_slices(_ => 1) }

// Thinks in slices until there's a move to use. `next_budget` is called before each one.
fn Game.hurry_in_slices(edit self, next_budget: fn(Game) -> u32) {
  while @think(next_budget(self)).progress == :no_move {}
}

// Lets the toy think until it's done, as firmware would, and plays its move.
pub fn toy_move(edit game: Game) -> Move {
  game.think_it_through()
  game.reply()
}

// Plays the child's pits, which have one digit each, and lets the toy reply to all but the last.
pub fn game_after(level: Level, luck: u32, pits: Str) -> Game {
  var game = Game.new(level, :child, luck)
  for digit in pits.bytes {
    if game.board.turn == :toy { _ = toy_move(edit game) }
    _ = game.play(digit - '0')
  }

  game
}

// Plays the child's pits, and lets the toy reply to them all.
fn childs_turn_after(level: Level, luck: u32, pits: Str) -> Game {
  var game = game_after(level, luck, pits)
  _ = toy_move(edit game)
  game
}

fn Game.expect_view(self, pits: Pits, child_store: u8, toy_store: u8, quiet_moves: u8) {
  view = @view()
  expect view.pits == pits and view.child_store == child_store and view.toy_store == toy_store
  expect view.quiet_moves == quiet_moves
}

fn Game.after_stopping(take self) -> Game? {
  _ = @stop() catch _ { return none }
  self
}

fn Game.expect_no_stop(self, reason: NoStop) {
  var asked = copy self
  _ = asked.stop() catch e {
    expect e == reason and asked == self
    return
  }

  panic("the toy agreed to stop")
}

fn Memory.save(self, game: Game) -> Write? { game.save(@first, @second) }

fn Memory.resume(self) -> Game { Game.resume(@first, @second) }

// Saves a game, as firmware would.
fn Memory.keep(edit self, game: Game) {
  if @save(game) is some(write) { @put(write) }
}

fn Game.after_power_cut(self) -> Game {
  var memory = Memory {}
  memory.keep(self)
  memory.resume()
}

// Returns byte 24 of a save, which is the most moves that the toy's win can take, or 255 for none.
fn Game.saved_win(self) -> u8 {
  write = Memory {}.save(self) else panic("blank slots hold no game")
  write.record[24]
}

// A record from before games could be stopped. It's on medium, and the child may just ask.
const older_record: Record = [
  0x00, 0x01, 0x02, 0x00, 0x07, 0x00, 0x00, 0x00, 0x00, 0x05, 0x01, 0x00, 0x01, 0x03, 0x00, 0x01,
  0x00, 0x00, 0x00, 0x01, 0x14, 0x10, 0x14, 0xff, 0xff, 0x87, 0xf4, 0xdf, 0xc1, 0x00,
]

// Tries every defense, including asking to stop, against a toy that's hurried as much as it allows,
// and expects it to win.
fn expect_toy_wins(before: Game, moves: Int, has_power_cuts: Bool = false) {
  // After a power cut, the toy keeps quiet until it has moved.
  expect before.view().toy_will_win or (has_power_cuts and before.board.turn == :toy)
  game = if has_power_cuts { before.after_power_cut() } else { before }
  if game.board.is_over() {
    expect game.view().toy_will_win
    expect game.board.is_won_by(:toy)
    return
  }

  expect moves > 0
  if game.board.turn == :child {
    if game.after_stopping() is some(stopped) { expect_toy_wins(stopped, 0, has_power_cuts) }
    for pit in legal_moves(game.board) {
      var next = copy game
      _ = next.play(pit)
      expect_toy_wins(next, moves - 1, has_power_cuts)
    }
  } else {
    var next = copy game
    next.hurry()
    _ = next.reply()
    expect_toy_wins(next, moves - 1, has_power_cuts)
  }
}

// ---- Playing ----

test "the child moves, and the toy thinks and replies" {
  var game = Game.new(each(Level.all), :child, 7)
  expect game.view().playable[..] == List.filled(6, true) + List.filled(6, false)
  expect game.reply() fails :wrong_turn

  move = game.play(2)
  expect move.player == :child and move.path[..move.seeds] == [3, 4, 5, 6]
  expect game.view().pits == [4, 4, 0, 5, 5, 5, 5, 4, 4, 4, 4, 4] and game.view().turn == :toy
  expect game.play(each(0, 6)) fails :wrong_turn
  expect game.think(0) == Thought { steps: 0, progress: :no_move }
  expect game.reply() fails :still_thinking

  game.think_it_through()
  expect game.reply().player == :toy and game.view().turn == :child
}

test "the view gives the level" (level: Level) {
  expect Game.new(level, :child, 0).view().level == level
}

test "the view counts the moves since the last capture" {
  var game = Game.at(set_up(capture_at_5, 15, :child, 7), :easy, 0)
  expect game.view().quiet_moves == 7

  (pit, count) = each((0, 8), (5, 0))
  _ = game.play(pit)
  expect game.view().quiet_moves == count
}

test "a move that's refused changes nothing" (pit: Int) {
  before = Game.at(set_up([1, 0, 4, 0, 1, 0, 0, 0, 0, 0, 0, 0], 20, :child), :easy, 0)
  var game = copy before
  if pit == 2 { return }
  expect game.play(pit) fails _
  expect game == before
}

test "a game that's over shows its result, and takes no more moves" {
  var game = Game.at(set_up(capture_at_5, 23, :child), :hardest, 0)
  _ = game.play(5)
  view = game.view()
  expect view.ending == :majority and view.child_store == 28 and view.toy_store == 20
  expect not view.playable.has(true)
  expect game.think(100) == Thought { steps: 0, progress: :done }
  expect game.play(0) fails :game_over
  expect game.reply() fails :game_over
}

test "one move laps the board, captures and ends the game" {
  var game = game_after(:beginner, 25, "32215400")
  before = game.view()
  expect before.pits == [0, 1, 0, 0, 0, 0, 5, 4, 0, 1, 1, 13]
  expect before.child_store == 3 and before.toy_store == 20

  move = toy_move(edit game)
  expect move.from == 11 and move.path[..move.seeds] == [0, 1, 2, 3, 4, 5, 6, 7, 8, 9, 10, 0, 1]
  expect move.captured == [2, 3, 0, 0, 0, 0, 0, 0, 0, 0, 0, 0]
  expect move.swept == [0, 0, 1, 1, 1, 1, 6, 5, 1, 2, 2, 0]
  after = game.view()
  expect after.ending == :majority and after.child_store == 7 and after.toy_store == 41
}

test "the toy feeds the child at once when only one move does" {
  var game = Game.at(set_up([0, 0, 0, 0, 0, 0, 5, 4, 3, 2, 2, 0], 15, :toy), each(Level.all), 0)
  expect game.think(100).progress == :done
  expect game.reply().from == 10
}

// ---- Thinking ----

test "the same total thinking gives the same game" (level: Level, luck: u32, slices: List<u8>) {
  var sliced = Game.new(level, :toy, luck), whole = copy sliced, rng = random.new(luck)
  while not whole.board.is_over() {
    if whole.board.turn == :child {
      pit = random_move(whole.board, edit rng)
      expect sliced.play(pit) == whole.play(pit)
      continue
    }

    for budget in slices { expect sliced.think(budget).steps <= budget }
    thought = whole.think(u32(slices.sum(budget => Int(budget))) + 1)
    expect sliced.think(1).progress == thought.progress
    if thought.progress != :no_move { expect sliced.reply() == whole.reply() }
  }
}

test "the first move takes as many steps as README.md says" {
  level = each(Level.all)
  var game = Game.new(level, :toy, 0)
  thought = game.think(u32.max_value())
  expect thought.progress == :done
  match level {
    :beginner => expect thought.steps < 10
    :easy | :medium => expect 10 <= thought.steps < 60
    :hardest => expect thought.steps == 200_000
  }
}

// No claim can see how well the search prunes, but a search that prunes badly doesn't get as far.
test "the hardest level is usually working on its 12th move ahead when it stops" {
  set_time_limit(120s)
  var game = Game.new(:hardest, :child, 1), depths = List<Int>()
  for _ in 0..40 {
    game.think_it_through()
    if game.board.turn == :toy and game.search is some(search) { depths.push(search.searched + 1) }
    _ = if game.board.turn == :child { game.play(game.hint()) } else { game.reply() }
  }

  expect depths.sum() >= 12 * depths.size and depths.size == 20
}

// ---- Hints ----

test "a hint takes some thought, and is only for the child's turn" {
  var game = Game.at(set_up([1, 0, 0, 0, 0, 3, 1, 1, 2, 0, 0, 4], 18, :child), each(Level.all), 0)
  expect game.hint() fails :still_thinking
  game.think_it_through()
  before = game.view()
  expect game.hint() == 5 and game.view() == before

  _ = game.play(0)
  game.think_it_through()
  expect game.hint() fails :wrong_turn
}

test "thinking about a hint doesn't change the toy" (level: Level, luck: u32, budget: u16) {
  var helped = Game.new(level, :child, luck), alone = copy helped
  _ = helped.think(budget)
  expect helped.play(3) == alone.play(3)
  expect helped == alone
}

test "a hint is the same on every level, and takes at most 20,000 steps" {
  var game = Game.new(each(Level.all), :child, 1), beginner = Game.new(:beginner, :child, 1)
  expect game.think(u32.max_value()) == Thought { steps: 20_000, progress: :done }
  beginner.think_it_through()
  expect game.hint() == beginner.hint()
}

test "the first hint isn't the same in every game" {
  var hints = Set<u8>()
  for luck in 0..8 {
    var game = Game.new(:easy, :child, u32(luck))
    game.think_it_through()
    hints.add(game.hint())
  }

  expect hints.size > 1
}

test "a child who follows the hints beats the lower levels" {
  var game = Game.new(each(:beginner, :easy, :medium), each(Player.all), 1)
  while not game.board.is_over() {
    game.think_it_through()
    _ = if game.board.turn == :child { game.play(game.hint()) } else { game.reply() }
  }

  expect game.board.is_won_by(:child)
  expect game.hint() fails :game_over
}

test "the hint is a pit until it's late enough to stop" {
  var game = childs_turn_after(:easy, 7, "315452201534531452543")
  game.think_it_through()
  expect game.advice() == :pit(4)

  _ = game.play(4)
  expect game.advice() fails :wrong_turn

  _ = toy_move(edit game)
  expect game.advice() == :stop
  _ = game.stop()
  game.expect_view([0; 12], 26, 22, quiet_moves: 21)
}

test "the hint is to stop in a won game, and older firmware still gets a pit" {
  start = childs_turn_after(:hardest, 29, "300134022041431405402310135024535013021400510421432340")
  start.expect_view([0, 2, 0, 0, 0, 4, 0, 0, 1, 0, 0, 0], 19, 22, quiet_moves: 28)
  var game = each(copy start, start.after_power_cut())
  expect game.advice() == :stop
  expect game.hint() fails :still_thinking
  game.hurry()
  expect game.advice() == :stop
  game.think_it_through()
  expect game.advice() == :stop and game.hint() == 1

  _ = game.stop()
  game.expect_view([0; 12], 25, 23, quiet_moves: 28)
  expect game.advice() fails :game_over
}

test "the hint is a pit if stopping would draw, or if the toy would play on" {
  (level, luck, pits, pit) = each(
    (Level.hardest, 560, "252150212500125312422051453423451203", 4),
    (:easy, 914, "511204203541520345123450234501203405123450101234015234", 5),
  )
  start = childs_turn_after(level, u32(luck), pits)
  var game = each(copy start, start.after_power_cut())
  expect game.advice() fails :still_thinking
  game.think_it_through()
  expect game.advice() == :pit(u8(pit))
}

test "a hint says to stop just when that wins, however it's hurried or resumed" {
  var rng = random.new(1), stops = 0, refused_wins = 0
  level = each(Level.all)
  for luck in 0..600 {
    var game = Game.at(odd_board(edit rng, :toy), level, u32(luck))
    while not game.board.is_over() {
      if rng.chance(0.2) { game = game.after_power_cut() }
      game.hurry_in_slices(_ => u32(rng.below(100)))
      if game.board.turn == :toy {
        _ = game.reply()
        continue
      }

      if game.after_stopping() is some(ended) and ended.view().child_store > 24 {
        expect game.advice() == :stop
        stops += 1
      } else {
        expect game.advice() == :pit(game.hint())
        if game.board.can_stop() and game.board.stopped().is_won_by(:child) { refused_wins += 1 }
      }

      _ = game.play(random_move(game.board, edit rng))
    }
  }

  expect stops >= 100 and (refused_wins > 0 or level != :hardest)
}

// ---- Stopping ----

test "the child may stop on their own turn, after 20 moves with no capture" {
  var game = childs_turn_after(:easy, 7, "315452201534531452543")
  game.expect_view([0, 0, 0, 0, 1, 1, 0, 1, 1, 2, 0, 4], 24, 14, quiet_moves: 19)
  game.expect_no_stop(:too_early)

  _ = game.play(4)
  game.expect_no_stop(:wrong_turn)

  _ = toy_move(edit game)
  expect game.view().quiet_moves == 21
  expect game.stop() == [0, 0, 0, 0, 0, 2, 0, 0, 2, 2, 0, 4]
  game.expect_view([0; 12], 26, 22, quiet_moves: 21)
}

test "a stopped game is over, and is saved like any other" {
  var game = childs_turn_after(:easy, 7, "3154522015345314525434"), memory = Memory {}
  _ = game.stop()
  view = game.view()
  expect view.ending == :agreed and view.turn == :child and view.quiet_moves == 21
  expect not view.playable.has(true)
  expect game.think(100) == Thought { steps: 0, progress: :done }
  expect game.play(each(0..12)) fails :game_over
  expect game.reply() fails :game_over
  expect game.hint() fails :game_over
  game.expect_no_stop(:game_over)

  memory.keep(game)
  expect memory.resume().view() == view
  expect memory.save(memory.resume()) is none
}

test "it's too early to stop with 13 seeds in the pits" {
  game = childs_turn_after(:easy, 7, "5352410432543450123450")
  game.expect_view([0, 1, 0, 0, 0, 0, 0, 2, 0, 1, 9, 0], 23, 12, quiet_moves: 21)
  game.expect_no_stop(:too_early)
}

test "a game that's over comes before the wrong turn, and that before too early" {
  Game.new(each(Level.all), :toy, 0).expect_no_stop(:wrong_turn)

  var game = Game.at(set_up(capture_at_5, 23, :child), :easy, 0)
  _ = game.play(5)
  expect game.view().turn == :toy
  game.expect_no_stop(:game_over)
}

test "the child can lose by stopping" {
  var game = childs_turn_after(:easy, 7, "413020135345254135421532435")
  game.expect_view([0, 0, 0, 0, 1, 0, 1, 0, 0, 0, 0, 3], 22, 21, quiet_moves: 20)
  _ = game.stop()
  game.expect_view([0; 12], 23, 25, quiet_moves: 20)
}

test "the hardest level agrees to a draw, partway through a hint" {
  var game = childs_turn_after(:hardest, 560, "252150212500125312422051453423451203")
  game.expect_view([0, 1, 0, 0, 1, 0, 0, 2, 0, 0, 1, 4], 22, 17, quiet_moves: 21)
  expect game.think(100).steps == 100
  _ = game.stop()
  game.expect_view([0; 12], 24, 24, quiet_moves: 21)
  expect game.think(100) == Thought { steps: 0, progress: :done }
}

test "an older record opens, and on every level the toy agrees to lose it" {
  record = each(older_record, forged(older_record, 2, each(0, 1, 3)))
  var game = Memory { first: record }.resume()
  game.expect_view([0, 5, 1, 0, 1, 3, 0, 1, 0, 0, 0, 1], 20, 16, quiet_moves: 20)
  _ = game.stop()
  game.expect_view([0; 12], 30, 18, quiet_moves: 20)
}

test "a loss that only a hint has seen doesn't keep the child from stopping" {
  var game = Game.at(set_up([0, 0, 0, 0, 0, 1, 0, 2, 1, 0, 0, 0], 23, :child, 20), :hardest, 0)
  expect game.board.after(5).is_won_by(:toy) and legal_moves(game.board) == [5]
  game.think_it_through()
  _ = game.stop()
  game.expect_view([0; 12], 24, 24, quiet_moves: 20)
}

test "stopping doesn't get the child out of a seen win, even after a power cut" {
  // Counting the seeds would give the child a draw in the first two games, and a win in the last.
  (level, luck, pits) = each(
    (Level.hardest, 44, "2521502152001212032342501254535400000123545013"),
    (:medium, 1766, "2404042514254015035203412053413254354501234501234"),
    (:easy, 17770, "14553031244053540425414302412301234"),
  )
  game = childs_turn_after(level, u32(luck), pits)
  expect game.board.can_stop() and not game.board.stopped().is_won_by(:toy)
  game.expect_no_stop(:play_on)
  game.after_power_cut().expect_no_stop(:play_on)
  expect_toy_wins(game, game.win?.within else panic("it has seen a win"))
}

test "a toy that has seen a win agrees to stop if it wins the count" {
  var game =
    childs_turn_after(:hardest, 20, "25021254014212414301150313420240002235400132412350314234")
  var resumed = game.after_power_cut()
  expect game.view().toy_will_win
  expect game.stop() == resumed.stop()
  game.expect_view([0; 12], 18, 30, quiet_moves: 20)
  expect game.view().toy_will_win and resumed == game and game.after_power_cut() == game
}

test "on odd boards, a stop is fair and no power cut changes it" (level: Level, seed: u32) {
  var rng = random.new(seed), game = Game.at(odd_board(edit rng, :toy), level, seed)
  while not game.board.is_over() {
    if game.board.turn == :toy {
      game.hurry_in_slices(_ => 300)
      _ = game.reply()
      continue
    }

    before = game.view()
    child_store = u8(before.child_store + before.pits[..6].sum())
    is_due = before.quiet_moves >= 20 and before.pits.sum() <= 12
    stopped = game.after_stopping()
    expect (stopped is not none) == (is_due and (child_store < 24 or not before.toy_will_win))
    expect game.after_power_cut().after_stopping() == stopped
    if stopped is some(ended) {
      ended.expect_view([0; 12], child_store, 48 - child_store, before.quiet_moves)
      expect ended.after_power_cut() == ended
    }

    _ = game.play(random_move(game.board, edit rng))
  }
}

// ---- Saving and resuming ----

const opened: Pits = [4, 4, 0, 5, 5, 5, 5, 4, 4, 4, 4, 4]
const answered: Pits = [4, 4, 0, 5, 5, 5, 5, 0, 5, 5, 5, 5]

test "a game is saved while the toy thinks, then after its reply, and then replaced" {
  var game = game_after(:hardest, 7, "2"), memory = Memory {}
  _ = game.think(1000)
  expect memory.save(game)?.slot == :first
  memory.keep(game)

  game = memory.resume()
  view = game.view()
  expect view.level == :hardest and view.pits == opened and view.turn == :toy
  expect view.child_store == 0 and view.toy_store == 0
  expect game.think(u32.max_value()) == Thought { steps: 200_000, progress: :done }
  expect game.reply().from == 7

  write = memory.save(game) else panic("the toy has moved")
  expect write.slot == :second
  for bytes in 0..record_size {
    memory.put(write, bytes)
    expect memory.resume().view() == view
  }

  memory.put(write)
  expect memory.resume().view().pits == answered and memory.resume().view().turn == :child
  expect memory.save(game) is none
  game.think_it_through()
  _ = game.hint()
  expect memory.save(game) is none
  expect game.play(2) fails :empty_pit
  expect memory.save(game) is none

  new_game = Game.new(:beginner, :child, 1)
  expect memory.save(new_game)?.slot == :first
  memory.keep(new_game)
  expect memory.resume() == new_game
  for bit in 0..record_size * 8 {
    damaged = Memory { ..memory, first: flipped(memory.first, bit) }
    expect damaged.resume().view() == game.view()
    expect damaged.save(new_game)?.slot == :first
  }
}

test "resuming says why there's no game" {
  expect Game.resume([0; record_size], [0xff; record_size]) fails :nothing_saved

  var memory = Memory {}
  memory.keep(game_after(:hardest, 7, "2"))
  expect Game.resume(flipped(memory.first, 70), memory.second) fails :damaged
  expect Game.resume(forged(memory.first, 8, 4), memory.second).view().pits == opened
  expect Game.resume(forged(memory.first, 8, 5), memory.second) fails :damaged
}

test "the count of moves without a capture is kept, and so is the ending" {
  var game = game_after(:easy, 7, "1500004502530323003021200350325132031")
  _ = toy_move(edit game)
  expect game.board == set_up([1, 1, 2, 1, 21, 3, 1, 2, 1, 12, 1, 0], 2, :child, 59)

  game = game.after_power_cut()
  _ = game.play(1)
  view = game.view()
  expect view.ending == :endless and view.child_store == 31 and view.toy_store == 17

  game = game.after_power_cut()
  expect game.view() == view
  expect game.play(each(0..12)) fails :game_over
  expect game.reply() fails :game_over
}

test "a game goes on as it would have, wherever the power is cut" (level: Level, seed: u32) {
  set_time_limit(120s)
  var rng = random.new(seed), memory = Memory {}
  var steady = Game.at(board_near_end(seed, 2 + rng.below(8)), level, seed), cut = copy steady
  while not steady.board.is_over() {
    for _ in 0..rng.below(3) {
      _ = cut.think(u32(rng.below(1 << rng.below(13))))
      memory.keep(cut)
      cut = memory.resume()
      expect memory.save(cut) is none
      expect cut.view() == View { ..steady.view(), toy_will_win: false }
    }

    expect cut.think(u32.max_value()) == steady.think(u32.max_value())
    if steady.board.turn == :toy {
      expect cut.reply() == steady.reply() and cut == steady
    } else {
      expect cut.hint() == steady.hint()
      pit = random_move(steady.board, edit rng)
      expect cut.play(pit) == steady.play(pit)
    }
  }

  expect cut == steady and cut.after_power_cut() == steady
}

type Offset = u8 where it < record_size
data StuckByte { slot: Slot, at: Offset, value: u8 }

// Saves a game to memory that may be worn, and returns whether README.md's check says that it took.
fn Memory.keep_and_check(edit self, game: Game, stuck: StuckByte?) -> Bool {
  @keep(game)
  if stuck is some(byte) {
    edit slot = if byte.slot == :first { @first } else { @second }
    slot[byte.at] = byte.value
  }

  @save(game) is none
}

test "reading a worn slot back shows that its save didn't take" {
  stuck: StuckByte? = each(none, StuckByte { slot: :second, at: 10, value: 0xff })
  var game = game_after(:easy, 7, "3"), memory = Memory {}
  expect memory.save(game)?.slot == :first
  expect memory.keep_and_check(game, stuck)

  _ = toy_move(edit game)
  expect memory.save(game)?.slot == :second
  expect memory.keep_and_check(game, stuck) == (stuck is none)
}

test "a save is said to have taken just when it would be resumed" (seed: u32, stuck: StuckByte?) {
  var rng = random.new(seed), memory = Memory {}
  for luck in 0..6 {
    game = Game.at(odd_board(edit rng, :child), :easy, u32(luck))
    has_taken = memory.keep_and_check(game, stuck)
    is_resumed = (memory.resume() == game) catch _ { false }
    expect has_taken == is_resumed
  }
}

// ---- Seen wins ----

test "a win that's been seen is carried through, even if the toy is then hurried" {
  var long_wins = 0
  for seed in 0..400 {
    board = board_near_end(u32(seed), 4 + seed % 8)
    if board.turn != :toy { continue }

    var game = Game.at(board, :hardest, u32(seed))
    _ = game.think(3000)
    _ = game.reply()
    if game.win?.within is some(moves) {
      expect_toy_wins(game, moves)
      expect_toy_wins(game, moves, has_power_cuts: true)
      if moves >= 6 { long_wins += 1 }
    }
  }

  expect long_wins >= 3
}

test "a win is kept from before its first move, through a power cut at every move" {
  var game = game_after(:hardest, 4, "03205134"), memory = Memory {}
  expect game.view().pits == [1, 1, 1, 0, 0, 2, 1, 4, 2, 4, 14, 11]
  memory.keep(game)
  var forgetful = memory.resume()
  forgetful.hurry()
  expect forgetful.reply().from == 10

  expect game.think(u32.max_value()) == Thought { steps: 1394, progress: :done }
  memory.keep(game)
  game = memory.resume()
  game.hurry_in_slices(thinking => {
    expect memory.save(thinking) is none
    1
  })

  expect memory.save(game) is none
  expect game.reply().from == 9
  expect_toy_wins(game, game.win?.within else panic("it has seen a win"), has_power_cuts: true)
}

test "a resumed win counts down through the child's move" {
  var game = childs_turn_after(:hardest, 4, "03205134")
  expect game.saved_win() == 6

  game = game.after_power_cut()
  _ = game.play(2)
  expect game.saved_win() == 5
  expect game.think(59) == Thought { steps: 59, progress: :no_move }
  expect game.think(u32.max_value()) == Thought { steps: 369, progress: :done }
  expect not game.view().toy_will_win

  expect game.reply().from == 8
  expect game.view().toy_will_win and game.saved_win() == 4
}

// ---- Forged wins ----

test "a forged win is never announced, and play stays legal" (seed: u32, first: Player) {
  var rng = random.new(seed), memory = Memory {}
  memory.keep(Game.at(odd_board(edit rng, first), :hardest, seed))
  memory.first = forged(memory.first, 24, u8(1 + rng.below(6)))

  var game = memory.resume()
  expect not game.view().toy_will_win
  for _ in 0..8 {
    if game.board.is_over() { break }
    if game.board.turn == :child {
      _ = game.play(random_move(game.board, edit rng))
    } else {
      game.hurry()
      expect game.view().playable[game.reply().from]
    }

    if game.view().toy_will_win { expect_toy_wins(game, 6) }
    memory.keep(game)
    expect memory.resume().board == game.board
  }
}

test "a forged win doesn't stop the child from winning, or the result from being saved" {
  var memory = Memory {}
  memory.keep(Game.at(set_up(capture_at_5, 23, :child), :hardest, 0))
  memory.first = forged(memory.first, 24, each(1, 31))

  var game = memory.resume()
  _ = game.play(5)
  expect game.view().child_store == 28 and not game.view().toy_will_win
  expect game.after_power_cut() == game
}

test "a forged win is dropped once a move disproves it" {
  record: Record = [
    0x00, 0x01, 0x02, 0x00, 0x07, 0x00, 0x00, 0x00, 0x00, 0x05, 0x01, 0x00, 0x01, 0x03, 0x00, 0x01,
    0x00, 0x00, 0x00, 0x01, 0x14, 0x10, 0x14, 0xff, 0x01, 0x9c, 0x2b, 0xda, 0x9b, 0x00,
  ]
  var game = Memory { first: record }.resume()
  game.expect_no_stop(:play_on)

  _ = game.play(2)
  expect game.saved_win() == 255
  expect toy_move(edit game).from == 11
  expect game.advice() == :stop
  _ = game.stop()
  expect game.view().child_store == 31 and game.view().toy_store == 17
}

test "a real win that's seen after a shorter one was forged is saved" {
  var memory = Memory {}
  memory.keep(game_after(:hardest, 4, "03205134"))
  memory.first = forged(memory.first, 24, 1)

  var game = memory.resume()
  game.think_it_through()
  game = game.after_power_cut()
  game.hurry()
  expect game.reply().from == 9 and game.view().toy_will_win
}

test "a forged win isn't announced when the toy turns a stop down" {
  game = Memory { first: forged(older_record, 24, 1) }.resume()
  game.expect_no_stop(:play_on)
  expect not game.view().toy_will_win
}
