// Says what a forced win is, for the claims about the search and the game. None of this is built.

import ./board { Board, Player, row_size }

// Says whether `player` can win within `moves` moves, counting both players', whatever the other
// player does.
pub spec fn can_force(board: Board, player: Player, moves: Int) -> Bool {
  decreases max(moves, 0)

  if board.is_over() { return board.is_won_by(player) }
  if moves <= 0 { return false }

  if board.turn == player {
    any column in 0..row_size {
      board.is_legal(column) and can_force(board.after(column), player, moves - 1)
    }
  } else {
    every column in 0..row_size {
      if board.is_legal(column) { can_force(board.after(column), player, moves - 1) }
    }
  }
}

// Says that there's only one legal move, or that someone can force a win within `moves` moves.
pub spec fn is_settled(board: Board, moves: Int) -> Bool {
  board.has_one_move() or can_force(board, :child, moves) or can_force(board, :toy, moves)
}

proof fn more_moves_keep_a_win(board: Board, player: Player, fewer: Int, more: Int) {
  claim if fewer <= more and can_force(board, player, fewer) { can_force(board, player, more) }
  decreases max(fewer, 0)

  if fewer > 0 {
    prove every column in 0..row_size {
      if board.is_legal(column)
          and fewer <= more
          and can_force(board.after(column), player, fewer - 1) {
        can_force(board.after(column), player, more - 1)
      }
    } by {
      if board.is_legal(column) {
        more_moves_keep_a_win(board.after(column), player, fewer - 1, more - 1)
      }
    }
  }
}

pub proof fn shorter_wins_count(board: Board, player: Player, moves: Int) {
  claim every fewer: Int {
    if fewer <= moves and can_force(board, player, fewer) { can_force(board, player, moves) }
  } by {
    more_moves_keep_a_win(board, player, fewer, moves)
  }
}
