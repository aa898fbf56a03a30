// Says what a large capture is and what it costs, for the claims about the easy level. None of this
// is built. It has README.md's numbers, and not the code's.

import ./board { Board, Column, row_size }
import ./forced { can_force }

// How many seeds a move captures by the rule book. Those that are kept at an ending don't count.
pub spec fn seeds_captured(board: Board, column: Column) -> Int {
  board.pits.sum() - board.left(board.turn.pit(column)).sum()
}

// If a reply to a move is a large capture, how many more seeds it takes than the move did.
// Otherwise 0.
pub spec fn reply_cost(board: Board, column: Column, reply: Column) -> Int {
  if not board.is_legal(column) or not board.after(column).is_legal(reply) { return 0 }
  taken = seeds_captured(board, column)
  given = seeds_captured(board.after(column), reply)
  if given > 5 and given > taken { given - taken } else { 0 }
}

// A move's cost if it allows a large capture, which is then at least 1. Otherwise 0.
pub spec fn move_cost(board: Board, column: Column) -> Int {
  claim every reply in 0..row_size { reply_cost(board, column, reply) <= result }
  claim any reply in 0..row_size { reply_cost(board, column, reply) == result }

  var most = 0
  for reply in 0..row_size { most = max(most, reply_cost(board, column, reply)) }
  most
}

// Says that every move that costs less than `column` loses, at once or to the reply.
pub spec fn costs_least(board: Board, column: Column) -> Bool {
  every other in 0..row_size {
    if board.is_legal(other) and not can_force(board.after(other), board.turn.other(), 1) {
      move_cost(board, column) <= move_cost(board, other)
    }
  }
}
