import random
import /oware { Game, game_after, toy_move }
import ./board { Board, Column, Player, legal_moves, random_move, set_up }
import ./drawn_boards { board_near_end, exposed_board, heaped_board, odd_board, starving_board }
import ./record { Record, record_size }
import ./search { Search }
import ./trace { trace_move }

fn choose(board: Board, level: Level, luck: u32) -> Column {
  var search = Search.new(board, level.plan(luck))
  _ = search.run(u32.max_value())
  search.best()
}

// How many seeds a move captures, leaving out those that are kept when the game ends.
fn haul(board: Board, column: Column) -> Int {
  (move, _) = trace_move(board, column)
  move.captured.sum(seeds => Int(seeds))
}

fn best_haul(board: Board) -> Int {
  legal_moves(board).map(column => haul(board, column)).max() else 0
}

// ---- How strong each level is ----

// Simulated children. One plays at random, one spots a capture half of the time, one always does,
// and one also looks at the toy's reply.
type Child = aimless | dreamy | eager | careful

fn Child.choose(self, board: Board, edit rng: random.Rng) -> Column {
  if self == :aimless or (self == :dreamy and rng.chance(0.5)) {
    return random_move(board, edit rng)
  }

  var moves = legal_moves(board)
  rng.shuffle(edit moves)
  best = moves.max_by(
    column => haul(board, column)
      - if self == :careful { best_haul(board.after(column)) } else { 0 }
  )
  best else panic("a game that isn't over has a legal move")
}

// Returns how many games the child wins. They take turns to go first.
fn child_wins(child: Child, level: Level, games: Int) -> Int {
  var wins = 0
  for luck in 0..games {
    first: Player = if luck % 2 == 0 { :child } else { :toy }
    var rng = random.new(luck), game = Game.new(level, first, u32(luck)), board = Board.new(first)
    while not board.is_over() {
      move = if board.turn == :toy {
        toy_move(edit game)
      } else {
        game.play(child.choose(board, edit rng))
      }

      board = board.after(move.from % 6)
    }

    if game.view().child_store > 24 { wins += 1 }
  }

  wins
}

test "each easy level is a fair match for some child, as README.md's table says" {
  expect 48 <= child_wins(:dreamy, :beginner, 200) / 2 <= 58
  expect 40 <= child_wins(:eager, :easy, 200) / 2 <= 50
  expect 12 <= child_wins(:careful, :medium, 200) / 2 <= 22
}

test "each easy level is harder than the one before" {
  expect child_wins(:eager, :beginner, 100) > child_wins(:eager, :easy, 100) + 20
  expect child_wins(:eager, :easy, 100) > child_wins(:eager, :medium, 100) + 20
}

test "pressing buttons at random seldom wins" {
  expect 5 <= child_wins(:aimless, :beginner, 100) <= 25
}

test "the hardest level beats a careful child" { expect child_wins(:careful, :hardest, 2) == 0 }

test "the toy doesn't always open with the same move" {
  level = each(Level.all)
  var openings = Set<u8>()
  for luck in 0..8 {
    var game = Game.new(level, :toy, u32(luck))
    openings.add(toy_move(edit game).from)
  }

  expect openings.size > 1
}

test "every level takes a win that's one move away" (seed: u32, level: Level) {
  board = board_near_end(seed, 0)
  if legal_moves(board).any(column => board.after(column).is_won_by(board.turn)) {
    expect board.after(choose(board, level, seed)).is_won_by(board.turn)
  }
}

// ---- The beginner's captures ----

// The beginner may pass up a capture for a move that ends the game, or if capturing would end it.
fn expect_beginner_captures(board: Board, luck: u32) {
  if legal_moves(board)
      .any(column => haul(board, column) > 0 and not board.after(column).is_over()) {
    chosen = choose(board, :beginner, luck)
    expect haul(board, chosen) > 0 or board.after(chosen).is_over()
  }
}

test "the beginner never walks past a capture, except to settle the game" {
  var rng = random.new(1)
  for seed in 0..2000 {
    expect_beginner_captures(board_near_end(u32(seed), seed % 60), u32(seed))
    expect_beginner_captures(odd_board(edit rng, :toy), u32(seed))
    expect_beginner_captures(heaped_board(edit rng), u32(seed))
  }
}

test "the beginner takes a capture even if that sows 18 seeds into the child's row" {
  board = set_up([0, 0, 0, 0, 3, 0, 1, 0, 1, 0, 1, 28], 7, :toy)
  for luck in 0..200 { expect choose(board, :beginner, u32(luck)) == 5 }
}

// ---- Easy's rule for large captures ----

fn is_winning(board: Board, column: Column) -> Bool {
  next = board.after(column)
  if next.is_over() { return next.is_won_by(board.turn) }
  legal_moves(next).all(reply => next.after(reply).is_won_by(board.turn))
}

fn can_win(board: Board) -> Bool { legal_moves(board).any(column => is_winning(board, column)) }

fn is_losing(board: Board, column: Column) -> Bool {
  next = board.after(column)
  next.is_won_by(next.turn)
    or legal_moves(next).any(reply => next.after(reply).is_won_by(next.turn))
}

fn moves_that_dont_lose(board: Board) -> List<Column> {
  legal_moves(board).filter(column => not is_losing(board, column))
}

// Says that the child can reply with a capture of more than 5 seeds, and more than the move took
// itself, whether or not that ends the game.
fn allows_large_capture(board: Board, column: Column) -> Bool {
  best_haul(board.after(column)) > max(5, haul(board, column))
}

fn cost(board: Board, column: Column) -> Int {
  best_haul(board.after(column)) - haul(board, column)
}

fn is_safe(board: Board, column: Column) -> Bool {
  not is_losing(board, column) and not allows_large_capture(board, column)
}

// Returns, for each reply to a move, whether it ends the game.
fn endings_after(board: Board, column: Column) -> List<Bool> {
  next = board.after(column)
  if next.is_over() { [true] } else { legal_moves(next).map(reply => next.after(reply).is_over()) }
}

// Easy's rule, as README.md words it. It takes a win if it sees one. Otherwise it only loses if
// every move does, and only allows a large capture if every move allows one or loses. Then it plays
// one that costs least, of those that don't lose.
fn expect_easy_rule(board: Board, luck: u32) {
  chosen = choose(board, :easy, luck)
  if can_win(board) {
    expect is_winning(board, chosen)
    return
  }

  for other in moves_that_dont_lose(board) {
    expect not is_losing(board, chosen)
    if allows_large_capture(board, chosen) {
      expect allows_large_capture(board, other) and cost(board, chosen) <= cost(board, other)
    }
  }
}

test "the easy level keeps its rule in random games, on odd boards and with heaps" {
  var rng = random.new(1)
  for seed in 0..2000 {
    expect_easy_rule(board_near_end(u32(seed), seed % 60), u32(seed))
    expect_easy_rule(odd_board(edit rng, :toy), u32(seed))
    expect_easy_rule(heaped_board(edit rng), u32(seed))
  }
}

test "the easy level keeps its rule where no move is safe" {
  var rng = random.new(1), unequal_costs = 0
  for luck in 0..30_000 {
    board = exposed_board(edit rng)
    if legal_moves(board).any(column => is_safe(board, column)) { continue }

    expect_easy_rule(board, u32(luck))
    costs = moves_that_dont_lose(board).map(column => cost(board, column))
    if costs.min() != costs.max() { unequal_costs += 1 }
  }

  expect unequal_costs >= 500
}

test "the easy level keeps its rule where a capture can end the game" {
  var rng = random.new(1), large_draws = 0
  for luck in 0..60_000 {
    board = starving_board(edit rng)
    expect_easy_rule(board, u32(luck))
    if can_win(board) { continue }

    large_draws += moves_that_dont_lose(board).count(
      column => allows_large_capture(board, column) and endings_after(board, column).has(true)
    )
  }

  expect large_draws >= 100
}

test "the easy level leaves a small capture, but not a large one" {
  luck = u32(each(0..8))

  // Sowing pit 6 puts a seed in pit 7, where pit 5 can capture it.
  small = set_up([4, 0, 0, 0, 0, 2, 3, 0, 0, 0, 4, 4], 15, :toy)
  expect best_haul(small.after(choose(small, :easy, luck))) == 2

  // Pit 5 threatens the 10 seeds that would be in pits 6 to 9.
  large = set_up([4, 0, 0, 0, 0, 4, 2, 1, 2, 1, 4, 4], 12, :toy)
  expect best_haul(large.after(choose(large, :easy, luck))) <= 5
}

test "the easy level doesn't take 2 seeds if that gives 9 away" {
  // Sowing pit 6 captures 2, and sets up pits 8 to 11 for the child's pit 1.
  board = set_up([1, 9, 0, 1, 1, 1, 9, 2, 1, 0, 0, 0], 9, :toy)
  expect haul(board, 0) == 2 and best_haul(board.after(0)) == 9
  for luck in 0..200 {
    expect best_haul(board.after(choose(board, :easy, u32(luck)))) <= 5
  }
}

test "when every move allows a large capture, the easy level doesn't walk past its own" {
  (luck, pits) = each((41798, "01522332105"), (11747, "35103032313"))
  var game = game_after(:easy, u32(luck), pits)
  expect toy_move(edit game).from == 11
}

test "when every move allows a large capture, the easy level doesn't take 2 to give 4 more" {
  record: Record = [
    0x00, 0x01, 0x01, 0x01, 0x07, 0x00, 0x00, 0x00, 0x01, 0x04, 0x04, 0x04, 0x05, 0x06, 0x02, 0x02,
    0x01, 0x01, 0x02, 0x02, 0x07, 0x07, 0x01, 0xff, 0xff, 0xc9, 0x49, 0x0f, 0x72, 0x00,
  ]
  var game = Game.resume(record, [0xff; record_size])
  expect game.view().pits == [1, 4, 4, 4, 5, 6, 2, 2, 1, 1, 2, 2]
  expect toy_move(edit game).from == 9
}

test "the easy level breaks a tie in cost the same way each time" {
  var game = game_after(:easy, 75, "4353105")
  board = set_up([1, 2, 8, 1, 1, 0, 10, 9, 7, 0, 0, 0], 0, :toy)
  view = game.view()
  expect view.pits == board.pits and view.child_store == 0 and view.toy_store == 9
  expect legal_moves(board).all(column => allows_large_capture(board, column))
  expect legal_moves(board).map(column => cost(board, column)) == [2, 2, 4]
  expect toy_move(edit game).from == 7
}

test "the easy level doesn't give a large capture away for a draw" {
  var game = game_after(:easy, 80027, "301423450541354242544231421234")
  expect game.view().pits == [0, 0, 0, 0, 0, 6, 2, 1, 0, 0, 2, 2]
  expect toy_move(edit game).from is 10 | 11

  game = game_after(:easy, 5380, "535204354250434514")
  expect toy_move(edit game).from is 6 | 7
}

// ---- Easy's own captures ----

// Like the beginner, the easy level may pass up a capture for a move that's sure to end the game,
// or if capturing could end it.
fn expect_easy_captures(board: Board, luck: u32) {
  if legal_moves(board).any(
    column => haul(board, column) > 0
      and is_safe(board, column)
      and not endings_after(board, column).has(true)
  ) {
    chosen = choose(board, :easy, luck)
    expect haul(board, chosen) > 0 or not endings_after(board, chosen).has(false)
  }
}

test "the easy level never walks past a capture, unless it's unsafe or could end the game" {
  var rng = random.new(1)
  for seed in 0..2000 {
    expect_easy_captures(board_near_end(u32(seed), seed % 60), u32(seed))
    expect_easy_captures(odd_board(edit rng, :toy), u32(seed))
    for _ in 0..10 { expect_easy_captures(heaped_board(edit rng), u32(seed)) }
  }
}

test "the easy level takes a free capture even if that sows a heap into the child's row" {
  board = set_up([0, 0, 0, 0, 13, 0, 2, 4, 0, 0, 13, 4], 5, :toy)
  expect haul(board, 4) == 2 and best_haul(board.after(4)) == 0
  for luck in 0..200 { expect haul(board, choose(board, :easy, u32(luck))) > 0 }
}

// A search of boards found none that needs more greed than this one.
test "the easy level takes a capture even if that also spares the child from sowing a heap" {
  board = set_up([0, 0, 0, 0, 16, 0, 4, 1, 1, 1, 0, 17], 4, :toy)
  for luck in 0..200 { expect haul(board, choose(board, :easy, u32(luck))) > 0 }
}
