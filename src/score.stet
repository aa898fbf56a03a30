// Says how good a board looks to the player whose turn it is.

import ./board { Board, Column, Outcome, landing, owner, row_seeds, row_size }

must not panic

// The score of a game that's won. Nothing else scores as much, or as little as `-win`.
pub const win = 10_000

pub type Score = i16 where -win <= it <= win

// The score of a lead of one captured seed.
pub const seed_worth = 16

// This has room for any whim, greed and kindness together.
const greatest_lean = 1000

// An amount that's added to a score, to favor one move over another.
pub type Lean = i16 where -greatest_lean <= it <= greatest_lean

// A capture of this many seeds or fewer is never a large one.
const small_capture = 5

// A player who avoids large captures scores a line that allows one as this, less its cost in seeds.
// That's worse than anything else but a loss.
pub const large_capture_score = -9000

// A lean doesn't count once the game is over, so it never hides a win or a loss.
pub fn score(board: Board, lean: Lean) -> Score {
  claim (result == win) == board.is_won_by(board.turn)
  claim (result == -win) == board.is_won_by(board.turn.other())

  mover = board.turn
  lead = board.store(mover) - board.store(mover.other())
  if board.is_over() { return i16(lead.sign() * win) }

  // Seeds in a player's row are moves to play, and are theirs if the game ends.
  held = row_seeds(board.pits, mover) - row_seeds(board.pits, mover.other())
  i16(lead * seed_worth + held * 2 + lean)
}

// What a player likes about a move, apart from where it leads. The amounts are scores.
pub data Taste {
  // Each move gets up to this much at random, so that games differ.
  whim: u8 = 0,
  // For a move that captures.
  greed: u8 = 0,
  // For a move that leaves the other player something to capture.
  kindness: u8 = 0,
  // This outweighs the amounts above, however much it likes a move otherwise.
  avoids_large_captures: Bool = false,
  // Decides the whims, together with the board.
  luck: u32 = 0,
}

pub spec fn Taste.most_lean(self) -> Int { @whim + @greed + @kindness }

// Returns how much this player likes the move that led to `board`.
pub fn Taste.lean(self, board: Board) -> Lean {
  claim 0 <= result <= @most_lean()

  var lean = roll(board, @luck) * (Int(@whim) + 1) / (1 << 16)
  if board.quiet_moves == 0 { lean += @greed }
  if [0, 1, 2, 3, 4, 5].any(column => may_capture(board, column)) { lean += @kindness }
  i16(lean)
}

// Scores a line of play for the player who is to move after its `last` move. This taste is that of
// the one who was to move at `start`, and `lean` is how much they liked the first move.
pub fn Taste.line_score(self, lean: Lean, start: Board, last: Outcome) -> Score {
  claim (result == win) == last.board.is_won_by(last.board.turn)
  claim (result == -win) == last.board.is_won_by(last.board.turn.other())
  claim if not @avoids_large_captures {
    result == score(last.board, if last.board.turn == start.turn { lean } else { -lean })
  }

  // A large capture is ranked by its cost, below every other line that doesn't lose.
  claim if @avoids_large_captures and result.abs() < win {
    own = if last.board.turn == start.turn { result } else { -result }
    taken = last.captured[Int(start.turn)] - start.store(start.turn)
    given = last.captured[Int(start.turn.other())] - start.store(start.turn.other())
    if given > 5 and given > taken {
      own == large_capture_score - (given - taken)
    } else {
      own >= large_capture_score
    }
  }

  sign: i16 = if last.board.turn == start.turn { 1 } else { -1 }
  usual = score(last.board, sign * lean)
  if not @avoids_large_captures or usual.abs() == win { return usual }

  taken = last.captured[Int(start.turn)] - start.store(start.turn)
  given = last.captured[Int(start.turn.other())] - start.store(start.turn.other())
  if given > max(taken, small_capture) {
    sign * i16(large_capture_score - (given - taken))
  } else {
    usual
  }
}

// This is a quick guess, which doesn't count laps or grand slams.
pub fn may_capture(board: Board, column: Column) -> Bool {
  from = board.turn.pit(column)
  if board.pits[from] == 0 { return false }
  last = landing(from, board.pits[from] - 1)
  owner(last) != board.turn and board.pits[last] is 1 | 2
}

// Returns 16 bits that look random.
fn roll(board: Board, luck: u32) -> Int {
  // This is 2^64 over the golden ratio, which spreads each bit over the ones above it.
  spread: u64 = 0x9e37_79b9_7f4a_7c15
  mixed = (board.pits.load_le64(0) ^ luck) *% spread
  Int(((mixed ^ (mixed >> 32) ^ board.pits.load_le32(8)) *% spread) >> 48)
}
