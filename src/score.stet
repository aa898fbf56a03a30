// Says how good a board looks to the player whose turn it is.

import ./board { Board, row_seeds, row_size }

must not panic

// The score of a game that's won. Nothing else scores as much, or as little as `-win`.
pub const win = 10_000

pub type Score = i16 where -win <= it <= win

// The score of a lead of one captured seed.
pub const seed_worth = 16

// How clearly a player sees. Each board's score is off by up to `blur` either way, by an amount
// that depends only on the board and on `luck`.
pub data Eye { blur: u8, luck: u32 }

pub fn score(board: Board, eye: Eye) -> Score {
  claim (result == win) == board.is_won_by(board.turn)
  claim (result == -win) == board.is_won_by(board.turn.other())

  mover = board.turn
  lead = board.store(mover) - board.store(mover.other())
  if board.is_over() { return i16(lead.sign() * win) }

  // Seeds in a player's row are moves to play, and are theirs if the game ends.
  held = row_seeds(board.pits, mover) - row_seeds(board.pits, mover.other())
  i16(lead * seed_worth + held * 2 + error(board, eye))
}

fn error(board: Board, eye: Eye) -> Int {
  claim -Int(eye.blur) <= result <= eye.blur

  // This is 2^64 over the golden ratio, which spreads each bit over the ones above it.
  spread: u64 = 0x9e37_79b9_7f4a_7c15
  mixed = (board.pits.load_le64(0) ^ eye.luck) *% spread
  hash = (mixed ^ (mixed >> 32) ^ board.pits.load_le32(8)) *% spread
  Int(hash >> 48) * (2 * Int(eye.blur) + 1) / (1 << 16) - eye.blur
}
