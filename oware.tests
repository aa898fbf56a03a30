import random
import ./src/board { legal_moves, random_move, set_up }
import ./src/search { board_near_end }

fn Game.think_it_through(edit self) { expect @think(u32.max_value()).progress == :done }

test "the child moves, and the toy thinks and replies" {
  var game = Game.new(each(Level.all), :child, 7)
  expect game.view().playable[..] == List.filled(6, true) + List.filled(6, false)
  expect game.reply() fails :wrong_turn

  move = game.play(2)
  expect move.player == :child and move.path[..move.seeds] == [3, 4, 5, 6]
  expect game.view().pits == [4, 4, 0, 5, 5, 5, 5, 4, 4, 4, 4, 4] and game.view().turn == :toy
  expect game.play(each(0, 6)) fails :wrong_turn
  expect game.think(0) == Thought { steps: 0, progress: :no_move }
  expect game.reply() fails :still_thinking

  game.think_it_through()
  expect game.reply().player == :toy and game.view().turn == :child
}

test "the view gives the level" (level: Level) {
  expect Game.new(level, :child, 0).view().level == level
}

test "a move that's refused changes nothing" (pit: Int) {
  before = Game.at(set_up([1, 0, 4, 0, 1, 0, 0, 0, 0, 0, 0, 0], 20, :child), :easy, 0)
  var game = copy before
  if pit == 2 { return }
  expect game.play(pit) fails _
  expect game == before
}

test "a game that's over shows its result, and takes no more moves" {
  var game = Game.at(set_up([3, 0, 0, 0, 0, 1, 1, 0, 0, 0, 0, 9], 23, :child), :hardest, 0)
  _ = game.play(5)
  view = game.view()
  expect view.ending == :majority and view.child_store == 28 and view.toy_store == 20
  expect not view.playable.has(true)
  expect game.think(100) == Thought { steps: 0, progress: :done }
  expect game.play(0) fails :game_over
  expect game.reply() fails :game_over
}

test "the toy feeds the child at once when only one move does" {
  var game = Game.at(set_up([0, 0, 0, 0, 0, 0, 5, 4, 3, 2, 2, 0], 15, :toy), each(Level.all), 0)
  expect game.think(100).progress == :done
  expect game.reply().from == 10
}

test "the same total thinking gives the same game" (level: Level, luck: u32, slices: List<u8>) {
  var sliced = Game.new(level, :toy, luck), whole = copy sliced, rng = random.new(luck)
  while not whole.board.is_over() {
    if whole.board.turn == :child {
      pit = random_move(whole.board, edit rng)
      expect sliced.play(pit) == whole.play(pit)
      continue
    }

    for budget in slices { expect sliced.think(budget).steps <= budget }
    thought = whole.think(u32(slices.sum(budget => Int(budget))) + 1)
    expect sliced.think(1).progress == thought.progress
    if thought.progress != :no_move { expect sliced.reply() == whole.reply() }
  }
}

test "a hint takes some thought, and is only for the child's turn" {
  var game = Game.at(set_up([1, 0, 0, 0, 0, 3, 1, 1, 2, 0, 0, 4], 18, :child), each(Level.all), 0)
  expect game.hint() fails :still_thinking
  game.think_it_through()
  before = game.view()
  expect game.hint() == 5 and game.view() == before

  _ = game.play(0)
  game.think_it_through()
  expect game.hint() fails :wrong_turn
}

test "thinking about a hint doesn't change the toy" (level: Level, luck: u32, budget: u16) {
  var helped = Game.new(level, :child, luck), alone = copy helped
  _ = helped.think(budget)
  expect helped.play(3) == alone.play(3)
  expect helped == alone
}

test "a child who follows the hints beats the lower levels" {
  var game = Game.new(each(:beginner, :easy, :medium), each(Player.all), 1)
  while not game.board.is_over() {
    game.think_it_through()
    _ = if game.board.turn == :child { game.play(game.hint()) } else { game.reply() }
  }

  expect game.board.is_won_by(:child)
  expect game.hint() fails :game_over
}

// Tries every defense against a toy that's hurried as much as it allows, and expects it to win.
fn expect_toy_wins(game: Game, moves: Int) {
  expect game.view().toy_will_win
  if game.board.is_over() {
    expect game.board.is_won_by(:toy)
    return
  }

  expect moves > 0
  if game.board.turn == :child {
    for pit in legal_moves(game.board) {
      var next = copy game
      _ = next.play(pit)
      expect_toy_wins(next, moves - 1)
    }
  } else {
    var next = copy game
    while next.think(1).progress == :no_move {}
    _ = next.reply()
    expect_toy_wins(next, moves - 1)
  }
}

test "a win that's been seen is carried through, even if the toy is then hurried" {
  var long_wins = 0
  for seed in 0..400 {
    board = board_near_end(u32(seed), 4 + seed % 8)
    if board.turn != :toy { continue }

    var game = Game.at(board, :hardest, u32(seed))
    _ = game.think(3000)
    _ = game.reply()
    if game.win_within is some(moves) {
      expect_toy_wins(game, moves)
      if moves >= 6 { long_wins += 1 }
    }
  }

  expect long_wins >= 3
}

test "the first hint isn't the same in every game" {
  var hints = Set<u8>()
  for luck in 0..8 {
    var game = Game.new(:easy, :child, u32(luck))
    game.think_it_through()
    hints.add(game.hint())
  }

  expect hints.size > 1
}

test "the first move takes as many steps as README.md says" {
  level = each(Level.all)
  var game = Game.new(level, :toy, 0)
  thought = game.think(u32.max_value())
  expect thought.progress == :done
  match level {
    :beginner => expect thought.steps < 10
    :easy | :medium => expect 10 <= thought.steps < 60
    :hardest => expect thought.steps == 200_000
  }
}

test "a hint is the same on every level, and takes at most 20,000 steps" {
  var game = Game.new(each(Level.all), :child, 1), beginner = Game.new(:beginner, :child, 1)
  expect game.think(u32.max_value()) == Thought { steps: 20_000, progress: :done }
  beginner.think_it_through()
  expect game.hint() == beginner.hint()
}

// No claim can see how well the search prunes, but a search that prunes badly doesn't get as far.
test "the hardest level is usually working on its 12th move ahead when it stops" {
  set_time_limit(120s)
  var game = Game.new(:hardest, :child, 1), depths = List<Int>()
  for _ in 0..40 {
    game.think_it_through()
    if game.board.turn == :toy and game.search is some(search) { depths.push(search.searched + 1) }
    _ = if game.board.turn == :child { game.play(game.hint()) } else { game.reply() }
  }

  expect depths.sum() >= 12 * depths.size and depths.size == 20
}
