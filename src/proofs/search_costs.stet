// Why easy's search picks a move that costs least, where large captures are concerned.
part of search

// Says that a plan avoids large captures, and looks at just a move and its reply, as easy's does.
pub spec fn Plan.counts_costs(self) -> Bool {
  @taste.avoids_large_captures and @min_depth == 2 and @max_depth == 2
}

// The cost that a score stands for, or 0 if its line has no large capture.
spec fn cost_in(score: Int) -> Int { max(large_capture_score - score, 0) }

// Says that the second pass's scores are true to the moves' costs, and that it ends with the least.
spec fn Search.ranks_by_cost(self) -> Bool {
  if @searched == 0 { return true }
  if @searched >= 2 { return costs_least(@root(), @frames[0].favorite) }
  @frames[0].has_least_cost() and if @top == 1 { @frames[0].has_worst_reply(@frames[1]) }
}

// Says that the best move so far costs no more than its score says, and that any other that was
// tried costs as much, or loses.
spec fn Frame.has_least_cost(self) -> Bool {
  (if -win < @alpha < win { move_cost(@board, @favorite) <= cost_in(@alpha) })
    and every column in 0..row_size {
      if @board.is_legal(column) and not @untried[column] {
        move_cost(@board, column) >= cost_in(@alpha)
          or can_force(@board.after(column), @board.turn.other(), 1)
      }
    }
}

// Says that `next`'s score is for the worst of the replies that it has tried.
spec fn Frame.has_worst_reply(self, next: Frame) -> Bool {
  next.alpha == win
    or (cost_in(-next.alpha) <= move_cost(@board, @trying) and every reply in 0..row_size {
      if next.board.is_legal(reply) and not next.untried[reply] {
        reply_cost(@board, @trying, reply) <= cost_in(-next.alpha)
          or next.board.after(reply).is_won_by(@board.turn)
      }
    })
}

// A capture only loses the game on the spot if it empties the mover's row, so it was their only
// move.
proof fn losing_capture_is_forced(board: Board, column: Column, other: Column) {
  claim if board.is_legal(column)
      and board.is_legal(other)
      and seeds_captured(board, column) > 0
      and board.after(column).is_won_by(board.turn.other()) {
    other == column
  }

  if not board.is_legal(column) or not board.is_legal(other) or other == column { return }
  next = board.after(column)
  left = board.left(board.turn.pit(column))
  prove left[board.turn.pit(other)] > 0
  prove row_seeds(left, next.turn) > 0
  prove any reply in 0..row_size { left[next.turn.pit(reply)] > 0 }
  prove next.ending != :starved
}

// Once every reply to a move has been tried, its score covers its cost, unless it wins or loses.
proof fn last_reply_settles_cost(frame: Frame, next: Frame) {
  require frame.leads_to(next)
    and frame.has_worst_reply(next)
    and next.is_sound(1, -win)
    and next.is_finished()
  claim if -win < next.alpha < next.beta {
    move_cost(frame.board, frame.trying) <= cost_in(-next.alpha)
  }

  prove every reply in 0..row_size {
    if -win < next.alpha < next.beta {
      reply_cost(frame.board, frame.trying, reply) <= cost_in(-next.alpha)
    }
  } by {
    losing_capture_is_forced(next.board, reply, next.favorite)
  }
}
