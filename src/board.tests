import random
import ./drawn_boards { odd_board }

fn sown(take pits: Pits, from: Pit) -> Pits {
  sow(edit pits, from)
  pits
}

test "sowing goes counterclockwise, and around the end of the board" {
  expect sown([4; 12], 3) == [4, 4, 4, 0, 5, 5, 5, 5, 4, 4, 4, 4]
  expect sown([4; 12], 10) == [5, 5, 5, 4, 4, 4, 4, 4, 4, 4, 0, 5]
}

test "a long sowing skips the pit that it came from, on every lap" {
  expect sown([0, 0, 12, 0, 0, 0, 0, 0, 0, 0, 0, 0], 2) == [1, 1, 0, 2, 1, 1, 1, 1, 1, 1, 1, 1]
  expect sown([0, 0, 0, 0, 0, 0, 0, 0, 0, 0, 0, 48], 11) == [5, 5, 5, 5, 4, 4, 4, 4, 4, 4, 4, 0]
}

test "a capture runs back through twos and threes, and stops at any other pit" {
  var pits: Pits = [0, 0, 0, 0, 0, 0, 2, 4, 3, 2, 2, 1]
  expect capture(edit pits, 9, :toy) == 5
  expect pits == [0, 0, 0, 0, 0, 0, 2, 4, 0, 0, 2, 1]
}

test "a capture stays in the victim's row" {
  var pits: Pits = [0, 0, 0, 0, 2, 2, 2, 3, 1, 0, 0, 0]
  expect capture(edit pits, 5, :toy) == 0
  expect capture(edit pits, 7, :toy) == 5
  expect pits == [0, 0, 0, 0, 2, 2, 0, 0, 1, 0, 0, 0]
}

test "a capture can take five pits, if the sixth has a seed" {
  var pits: Pits = [0, 0, 0, 0, 0, 0, 1, 3, 3, 3, 3, 3]
  expect capture(edit pits, 11, :toy) == 15
  expect pits == [0, 0, 0, 0, 0, 0, 1, 0, 0, 0, 0, 0]
}

test "a grand slam captures nothing" {
  var pits: Pits = [2, 3, 0, 0, 0, 0, 1, 0, 0, 0, 0, 0]
  expect capture(edit pits, 1, :child) == 0
  expect pits == [2, 3, 0, 0, 0, 0, 1, 0, 0, 0, 0, 0]
}

// Sets up a game in progress. The toy's store has the seeds that are nowhere else.
pub fn set_up(pits: Pits, child_store: u8, turn: Player, quiet_moves: u8 = 0) -> Board {
  toy_store = seed_count - child_store - row_seeds(pits, :child) - row_seeds(pits, :toy)
  Board { pits, stores: [child_store, u8(toy_store)], turn, quiet_moves, ending: none }
}

// The child has two moves. Pit 5 captures 2 seeds, which wins if they have 23, and pit 0 captures
// nothing.
pub const capture_at_5: Pits = [3, 0, 0, 0, 0, 1, 1, 0, 0, 0, 0, 9]

pub fn legal_moves(board: Board) -> List<Column> {
  var moves = List<Column>()
  for column in 0..row_size {
    if board.is_legal(column) { moves.push(column) }
  }

  moves
}

pub fn random_move(board: Board, edit rng: random.Rng) -> Column {
  rng.choice(legal_moves(board)) else panic("a game that isn't over has a legal move")
}

test "a pit is refused with the reason" {
  board = set_up([1, 0, 4, 0, 1, 1, 0, 0, 0, 0, 0, 0], 20, :child)
  expect board.refusal(:child, each(-1, 12, Int.min_value(), Int.max_value())) == :no_such_pit
  expect board.refusal(:child, 6) == :not_your_pit
  expect board.refusal(:toy, 6) == :wrong_turn
  expect board.refusal(:child, 1) == :empty_pit
  expect board.refusal(:child, 0) == :must_feed and board.refusal(:child, 4) == :must_feed
  expect board.refusal(:child, 2) is none and board.refusal(:child, 5) is none
}

test "the toy has to feed the child too" {
  expect legal_moves(set_up([0, 0, 0, 0, 0, 0, 5, 5, 3, 0, 2, 0], 15, :toy)) == [1, 4]
}

test "a player who can't feed the other keeps what's left" {
  board = set_up([0, 0, 0, 0, 0, 1, 0, 2, 1, 0, 0, 0], 22, :child).after(5)
  expect board.ending == :starved and board.stores == [22, 26] and board.is_won_by(:toy)
  expect board.refusal(:child, 6) == :game_over and legal_moves(board).is_empty()
}

test "a 25th seed wins, and a 24th doesn't" {
  won = set_up(capture_at_5, 23, :child).after(5)
  expect won.ending == :majority and won.stores == [28, 20] and won.is_won_by(:child)
  expect not set_up(capture_at_5, 22, :child).after(5).is_over()
}

test "two seeds that chase each other end in a draw, on the 60th move" {
  var board = set_up([0, 0, 0, 0, 0, 1, 0, 0, 0, 0, 0, 1], 23, :child), moves = 0
  while not board.is_over() {
    board = board.after(legal_moves(board)[0])
    moves += 1
  }

  expect moves == 60 and board.ending == :endless and board.stores == [24, 24]
  expect not board.is_won_by(each(Player.all))
}

test "a capture on the 60th move keeps the game going" {
  board = set_up(capture_at_5, 15, :child, 59)
  expect board.after(5).quiet_moves == 0 and not board.after(5).is_over()
  expect board.after(0).ending == :endless
}

test "a row that can't be fed is the reason that's given, even on the 60th move" {
  board = set_up([0, 0, 0, 0, 0, 1, 0, 2, 1, 0, 0, 0], 22, :child, 59).after(5)
  expect board.ending == :starved and board.stores == [22, 26]
}

test "a 25th seed is the reason that's given, even if a row can't be fed" {
  board = set_up([0, 0, 0, 0, 0, 1, 1, 2, 0, 0, 0, 0], 23, :child).after(5)
  expect board.ending == :majority and board.stores == [25, 23]
}

test "stopping takes the child's turn, 20 moves with no capture, and 12 seeds or fewer" {
  twelve: Pits = [0, 5, 1, 0, 1, 3, 0, 1, 0, 0, 0, 1]
  expect set_up(twelve, 20, :child, each(20, 59)).can_stop()
  expect not set_up(twelve, 20, :child, each(0, 19)).can_stop()
  expect not set_up(twelve, 20, :toy, 20).can_stop()
  expect not set_up([0, 5, 1, 0, 1, 3, 0, 1, 0, 0, 0, 2], 20, :child, each(20, 59)).can_stop()
}

test "stopping gives each player their own row, even if that's all or none of the seeds" {
  pit = each(0..12)
  var pits: Pits = [0; pit_count]
  pits[pit] += 11
  pits[5] += 1
  board = set_up(pits, 24, :child, 33).stopped()
  expect board.stores == if pit < 6 { [36, 12] } else { [25, 23] }
  expect board.pits == [0; 12] and board.ending == :agreed
  expect board.turn == :child and board.quiet_moves == 33
  expect not board.can_stop() and legal_moves(board).is_empty()
}

test "every board of a game can be rebuilt from its parts" (seed: u32, first: Player) {
  var rng = random.new(seed), board = odd_board(edit rng, first)
  while not board.is_over() {
    board = board.after(random_move(board, edit rng))
    expect Board.of(board.pits, board.stores, board.turn, board.quiet_moves, board.ending) == board
  }
}

test "a board with too many seeds or too few isn't built" {
  expect Board.of([4; 12], [0, 0], :child, 0, none) == Board.new(:child)
  expect Board.of([each(3, 5), 4, 4, 4, 4, 4, 4, 4, 4, 4, 4, 4], [0, 0], :child, 0, none) is none

  // These come to 48 if the sum wraps.
  expect Board.of([4; 12], [128, 128], :child, 0, none) is none
  expect Board.of([132, 132, 4, 4, 4, 4, 4, 4, 4, 4, 4, 4], [0, 0], :child, 0, none) is none
}

test "a game that should have ended isn't built" {
  expect Board.of([4; 12], [0, 0], :child, each(60, 61, 255), none) is none
  expect Board.of([1; 12], each([25, 11], [11, 25]), :child, 0, none) is none
  expect Board.of([0, 0, 0, 0, 0, 0, 1, 1, 0, 0, 0, 0], [23, 23], each(Player.all), 0, none) is none
}

test "an ending that doesn't fit the board isn't built" {
  expect Board.of([1; 12], [25, 11], :toy, each(0, 60), each(Ending.all)) is none
  expect Board.of([0; 12], [24, 24], :toy, 0, :majority) is none
  expect Board.of([0; 12], [30, 18], :toy, 1, :majority) is none
  expect Board.of([0; 12], [30, 18], :toy, 59, :endless) is none
  expect Board.of([0; 12], [30, 18], :toy, 61, each(Ending.all)) is none
}

test "a stopped game is only built if it fits the house rule" {
  expect Board.of([0; 12], each([36, 12], [24, 24], [12, 36]), :child, each(20, 59), :agreed)
    is not none
  expect Board.of([0; 12], [30, 18], :child, each(0, 19, 60), :agreed) is none
  expect Board.of([0; 12], [30, 18], :toy, 20, :agreed) is none
  expect Board.of([0; 12], each([37, 11], [11, 37]), :child, 20, :agreed) is none
  expect Board.of([1; 12], [20, 16], :child, 20, :agreed) is none
}

// The rules as a rule book words them, with the board turned so that the mover's row comes first.
data Model { pits: List<Int>, mine: Int = 0, theirs: Int = 0, quiet: Int = 0 }

// Returns the model as the next player sees it, or none if the move isn't allowed.
fn Model.play(self, from: Int) -> Model? {
  var pits = copy @pits, at = from, hand = @pits[from]
  if hand == 0 { return none }
  pits[from] = 0
  while hand > 0 {
    at = (at + 1) % 12
    if at == from { continue }
    pits[at] += 1
    hand -= 1
  }

  if pits[6..].sum() == 0 { return none }

  var rest = copy pits
  while at >= 6 and (rest[at] == 2 or rest[at] == 3) {
    rest[at] = 0
    at -= 1
  }

  if rest[6..].sum() == 0 { rest = pits }
  won = @pits.sum() - rest.sum()
  quiet = if won > 0 { 0 } else { @quiet + 1 }
  Model { pits: rest[6..] + rest[..6], mine: @theirs, theirs: @mine + won, quiet }
}

fn Model.is_over(self) -> Bool {
  @theirs >= 25 or @quiet == 60 or [0, 1, 2, 3, 4, 5].all(from => @play(from) is none)
}

// Returns the mover's store and the other player's after stopping, or none if it's too early.
fn Model.stop(self) -> (Int, Int)? {
  if @quiet < 20 or @pits.sum() > 12 { return none }
  (@mine + @pits[..6].sum(), @theirs + @pits[6..].sum())
}

// Plays random moves from `start` to the end of the game, on both the board and the model.
fn expect_rule_book_game(start: Board, edit rng: random.Rng) {
  var board = copy start
  var model = Model {
    pits: List.filled_by(12, pit => Int(start.pits[(start.turn.pit(0) + pit) % 12])),
    mine: start.store(start.turn),
    theirs: start.store(start.turn.other()),
    quiet: start.quiet_moves,
  }

  while not model.is_over() {
    expect not board.is_over()
    expect board.store(board.turn) == model.mine and board.store(board.turn.other()) == model.theirs
    for pit in 0..12 {
      expect board.pits[(board.turn.pit(0) + pit) % 12] == model.pits[pit]
    }

    for column in 0..6 {
      expect board.is_legal(column) == (model.play(column) is not none)
    }

    expect board.can_stop() == (board.turn == :child and model.stop() is not none)
    if board.can_stop() {
      stopped = board.stopped()
      expect model.stop() == (stopped.store(:child), stopped.store(:toy))
    }

    column = random_move(board, edit rng)
    board = board.after(column)
    model = model.play(column) else panic("the move was legal")
  }

  expect board.is_over()
  expect board.store(board.turn) == model.mine + model.pits[..6].sum()
  expect board.store(board.turn.other()) == model.theirs + model.pits[6..].sum()
}

test "random games follow the rule book" (seed: u32, first: Player) {
  var rng = random.new(seed)
  expect Board.new(first) == set_up([4; 12], 0, first)
  expect_rule_book_game(Board.new(first), edit rng)
}

test "games from odd boards follow the rule book" (seed: u32, first: Player) {
  var rng = random.new(seed)
  for _ in 0..10 { expect_rule_book_game(odd_board(edit rng, first), edit rng) }
}
