// The rules of oware, as the abapa game has them.
//
// Seeds travel counterclockwise, from each pit to the one with the next number:
//
//     toy     11 10  9  8  7  6
//     child    0  1  2  3  4  5

part rule_book

must not panic

pub const row_size = 6
pub const pit_count = 12
pub const seed_count = 48

// The house rule for endless games: this many moves in a row with no capture end the game.
pub const quiet_limit = 60

// The house rule for stopping: the child may ask after this many moves in a row with no capture, if
// the pits have no more than this many seeds.
const stop_quiet_moves = 20
const stop_seeds = 12

pub type Pit = Int where 0 <= it < pit_count

// A pit's place in its row, counted from its owner's left.
pub type Column = Int where 0 <= it < row_size

// The number of seeds in each pit.
pub type Pits = [u8; pit_count]

pub type Player = child | toy

pub fn Player.other(self) -> Player {
  if self == :child { :toy } else { :child }
}

pub fn Player.pit(self, column: Column) -> Pit { Int(self) * row_size + column }

pub fn owner(pit: Pit) -> Player {
  if pit < row_size { :child } else { :toy }
}

// Returns the pit where a seed from `from` lands, counting the seeds from 0. Sowing skips the pit
// that it started from, so a lap has 11 pits.
pub fn landing(from: Pit, seed: u8) -> Pit {
  claim result != from and share(from, seed + 1, result) > share(from, seed, result)

  (from + 1 + seed % (pit_count - 1)) % pit_count
}

// Empties a pit, and drops its seeds one by one into the pits that follow.
pub fn sow(edit pits: Pits, from: Pit) {
  proved require pits.sum() <= seed_count
  claim pits.sum() == (old pits).sum()
  claim every pit in 0..pit_count {
    pits[pit] == if pit == from { 0 } else { old pits[pit] + share(from, old pits[from], pit) }
  }

  seeds = replace(edit pits[from], 0)
  for seed in 0..seeds {
    invariant pits.sum() + seeds - seed == (old pits).sum()
    invariant every pit in 0..pit_count {
      pits[pit] == if pit == from { 0 } else { old pits[pit] + share(from, seed, pit) }
    }

    pits[landing(from, u8(seed))] += 1
  }
}

pub fn row_seeds(pits: Pits, player: Player) -> Int {
  claim result == if player == :child { pits[..6].sum() } else { pits[6..].sum() }

  var seeds = 0
  for column in 0..row_size { seeds += pits[player.pit(column)] }
  seeds
}

// Takes what's captured from `victim` by a sowing that ended in `last`, and returns how many seeds
// that is. It's the unbroken run of twos and threes in the victim's row that ends there.
pub fn capture(edit pits: Pits, last: Pit, victim: Player) -> Int {
  claim result >= 0 and pits.sum() + result == (old pits).sum()
  claim every pit in 0..pit_count {
    pits[pit] == if is_captured(old pits, last, victim, pit) { 0 } else { old pits[pit] }
  }

  claim if row_seeds(old pits, victim) > 0 { row_seeds(pits, victim) > 0 }

  if owner(last) != victim { return 0 }

  var first: Int = last + 1, seeds = 0
  while first > victim.pit(0) and pits[first - 1] is 2 | 3 {
    first -= 1
    seeds += pits[first]
  }

  // A grand slam would leave the victim nothing to play, so it captures nothing.
  if seeds == 0 or seeds == row_seeds(pits, victim) { return 0 }

  for pit in first..last + 1 { pits[pit] = 0 }
  seeds
}

pub type Refusal = game_over | wrong_turn | no_such_pit | not_your_pit | empty_pit | must_feed

// Why a game ended: a player captured more than half of the seeds, a player with no seeds couldn't
// be fed, nobody captured for 60 moves, or the toy agreed when the child asked to stop.
pub type Ending = majority | starved | endless | agreed

pub type Board {
  pub readonly pits: Pits,
  // The seeds that each player has won, the child's first.
  pub readonly stores: [u8; 2],
  pub readonly turn: Player,
  // How many moves have been played since the last capture.
  pub readonly quiet_moves: u8,
  pub readonly ending: Ending?,
}
  // No seed appears or vanishes.
  claim @pits.sum() + @stores[0] + @stores[1] == seed_count
  // Nobody is ever stuck without a move.
  claim @ending is not none or playable(@pits, @turn).has(true)
  claim if @ending is none { @quiet_moves < quiet_limit } else { @pits.sum() == 0 }
  // Nobody who has captured 25 seeds has to play on, and a game never ends by majority without one.
  claim if @ending is none { @stores[0] < 25 and @stores[1] < 25 }
  claim if @ending == :majority { @stores[0] >= 25 or @stores[1] >= 25 }
  // The count of moves without a capture fits the ending.
  claim @quiet_moves <= quiet_limit
  claim if @ending == :majority { @quiet_moves == 0 }
  claim if @ending == :endless { @quiet_moves == quiet_limit }
  // A game is stopped on the child's turn, with at most 12 seeds to add to a store of at most 24.
  claim if @ending == :agreed {
    @turn == :child and 20 <= @quiet_moves < 60 and @stores[0] <= 36 and @stores[1] <= 36
  }

// What a move does, stage by stage.
pub data Outcome {
  // The pits once the seeds are sown, and then once any capture is taken.
  sown: Pits,
  left: Pits,
  // All the seeds that each player has captured by then, the child's first. If the move ends the
  // game, the board's stores also get the seeds that are kept.
  captured: [u8; 2],
  board: Board,
}

pub fn Board.new(first: Player) -> Board {
  Board { pits: [4; pit_count], stores: [0, 0], turn: first, quiet_moves: 0, ending: none }
}

// Builds a board from parts that came from outside, or returns none if they break the rules.
pub fn Board.of(
  pits: Pits,
  stores: [u8; 2],
  turn: Player,
  quiet_moves: u8,
  ending: Ending?,
) -> Board? {
  claim every board: Board {
    (result == board)
      == (board.pits == pits
        and board.stores == stores
        and board.turn == turn
        and board.quiet_moves == quiet_moves
        and board.ending == ending)
  }

  in_play = row_seeds(pits, :child) + row_seeds(pits, :toy)
  if in_play + stores[0] + stores[1] != seed_count or quiet_moves > quiet_limit { return none }

  is_possible = match ending {
    none => find_ending(pits, stores, turn, quiet_moves) is none
    some(:majority) => in_play == 0 and stores[0] != stores[1] and quiet_moves == 0
    some(:starved) => in_play == 0
    some(:endless) => in_play == 0 and quiet_moves == quiet_limit
    some(:agreed) => in_play == 0 and fits_a_stop(stores, turn, quiet_moves)
  }

  if is_possible { Board { pits, stores, turn, quiet_moves, ending } } else { none }
}

pub fn Board.store(self, player: Player) -> Int { @stores[Int(player)] }

pub fn Board.is_over(self) -> Bool { @ending is not none }

pub fn Board.is_won_by(self, player: Player) -> Bool {
  claim result == (@ending is not none and @stores[if player == :child { 0 } else { 1 }] >= 25)

  @is_over() and @store(player) > @store(player.other())
}

// Returns which of the mover's pits may be played.
pub fn Board.legal_columns(self) -> [Bool; row_size] { playable(@pits, @turn) }

pub fn Board.is_legal(self, column: Column) -> Bool { @legal_columns()[column] }

// The most moves that the game can still take.
pub spec fn Board.moves_left(self) -> Int {
  if @is_over() { 0 } else { @pits.sum() * quiet_limit + quiet_limit - @quiet_moves }
}

// Returns why `player` may not play `pit`, or none if they may.
pub fn Board.refusal(self, player: Player, pit: Int) -> Refusal? {
  claim (result is none) == (player == @turn and @allows(pit))

  if @is_over() { return :game_over }
  if player != @turn { return :wrong_turn }
  if not 0 <= pit < pit_count { return :no_such_pit }
  if owner(pit) != @turn { return :not_your_pit }
  if @pits[pit] == 0 { return :empty_pit }
  if @is_legal(pit % row_size) { none } else { :must_feed }
}

// Returns just the board after a legal move.
pub fn Board.after(self, column: Column) -> Board {
  proved require @is_legal(column)

  @outcome(column).board
}

// Plays a legal move. If that ends the game, each player keeps what's left in their own row. It's
// inline so that a caller doesn't pay for the stages that it ignores.
pub inline fn Board.outcome(self, column: Column) -> Outcome {
  proved require @is_legal(column)
  spec next = result.board

  claim next.turn == @turn.other()
  claim @becomes(if @turn == :child { column } else { column + 6 }, next)
  claim result.sown == @sown(@turn.pit(column)) and result.left == @left(@turn.pit(column))
  claim result.captured[Int(@turn)] == @store(@turn) + @pits.sum() - result.left.sum()
  claim result.captured[Int(next.turn)] == @store(next.turn)

  // Every game ends.
  claim 0 <= next.moves_left() < @moves_left()

  // The other player is never left with an empty row, even by a game's last move.
  claim row_seeds(next.pits, next.turn) + next.store(next.turn) > @store(next.turn)

  var pits = @pits, stores = @stores
  from = @turn.pit(column)
  turn = @turn.other()
  sow(edit pits, from)
  prove pits == @sown(from)
  sown = pits

  won = capture(edit pits, landing(from, @pits[from] - 1), turn)
  prove pits == @left(from)
  stores[Int(@turn)] += u8(won)
  (left, captured) = (pits, stores)

  quiet_moves: u8 = if won > 0 { 0 } else { @quiet_moves + 1 }
  ending = find_ending(pits, stores, turn, quiet_moves)
  if ending is not none {
    stores[Int(Player.child)] += u8(row_seeds(pits, :child))
    stores[Int(Player.toy)] += u8(row_seeds(pits, :toy))
    pits = [0; pit_count]
  }

  Outcome { sown, left, captured, board: Board { pits, stores, turn, quiet_moves, ending } }
}

// Says whether the house rule lets the child ask to stop.
pub fn Board.can_stop(self) -> Bool {
  claim result == @allows_stopping()

  not @is_over()
    and @turn == :child
    and @quiet_moves >= stop_quiet_moves
    and row_seeds(@pits, :child) + row_seeds(@pits, :toy) <= stop_seeds
}

// Returns the board once the players have agreed to stop, and each has kept their own row.
pub fn Board.stopped(self) -> Board {
  proved require @can_stop()
  claim @stops_as(result)

  stores = [
    u8(@store(:child) + row_seeds(@pits, :child)),
    u8(@store(:toy) + row_seeds(@pits, :toy)),
  ]
  Board { ..self, pits: [0; pit_count], stores, ending: :agreed }
}

// A game is stopped on the child's turn, when neither a majority nor the 60-move rule has ended it.
fn fits_a_stop(stores: [u8; 2], turn: Player, quiet_moves: u8) -> Bool {
  turn == :child
    and stop_quiet_moves <= quiet_moves < quiet_limit
    and max(stores[0], stores[1]) <= seed_count / 2 + stop_seeds
}

// Any pit that has seeds may be played, except that when the other row is empty, they have to
// reach it.
fn playable(pits: Pits, player: Player) -> [Bool; row_size] {
  claim every column in 0..row_size {
    result[column] == is_allowed(pits, player, player.pit(column))
  }

  must_feed = row_seeds(pits, player.other()) == 0
  var columns = [false; row_size]
  for column in 0..row_size {
    columns[column] = pits[player.pit(column)] >= if must_feed { row_size - column } else { 1 }
  }

  columns
}

fn find_ending(pits: Pits, stores: [u8; 2], turn: Player, quiet_moves: u8) -> Ending? {
  claim result == ending_of(pits, stores[0], stores[1], turn, quiet_moves)

  if max(stores[0], stores[1]) > seed_count / 2 { return :majority }
  if not playable(pits, turn).has(true) { return :starved }
  if quiet_moves >= quiet_limit { :endless } else { none }
}
