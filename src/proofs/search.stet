// What the search knows between any two steps. Only wins and losses matter here, so none of it
// depends on how an unfinished game is scored.
part of search

// Says that a frame's scores are true of its board, looking `depth` moves ahead. Its alpha started
// at `floor`.
spec fn Frame.is_sound(self, depth: Int, floor: Int) -> Bool {
  mover = @board.turn
  not @board.is_over()
    and floor <= @alpha
    and floor < @beta
    and every column in 0..row_size {
      if @untried[column] { @board.is_legal(column) }
    }
    // A move that raised alpha doesn't lose, and if it scored a win, it wins.
    and if @alpha > floor {
      @board.is_legal(@favorite)
        and not can_force(@board.after(@favorite), mover.other(), depth - 1)
        and if @alpha == win { can_force(@board.after(@favorite), mover, depth - 1) }
    }
    // Until there's a cutoff, no move that was tried wins, and if none raised alpha from a loss,
    // they all lose.
    and every column in 0..row_size {
      if @alpha < @beta and @board.is_legal(column) and not @untried[column] {
        not can_force(@board.after(column), mover, depth - 1)
          and if @alpha == -win { can_force(@board.after(column), mover.other(), depth - 1) }
      }
    }
}

// Says that `next` is exploring the move that this frame is trying.
spec fn Frame.leads_to(self, next: Frame) -> Bool {
  @alpha < @beta
    and @untried[@trying]
    and @board.is_legal(@trying)
    and next.board == @board.after(@trying)
    and next.beta == -@alpha
}

// Says that `score` is true of the move that this frame is trying, as far as its window can tell.
spec fn Frame.fits(self, depth: Int, score: Int) -> Bool {
  mover = @board.turn
  @board.is_legal(@trying)
    and if score > @alpha {
      not can_force(@board.after(@trying), mover.other(), depth - 1)
    }
    and if score < @beta { not can_force(@board.after(@trying), mover, depth - 1) }
    and if score == win { can_force(@board.after(@trying), mover, depth - 1) }
    and if score == -win { can_force(@board.after(@trying), mover.other(), depth - 1) }
}

spec fn floor_of(frames: [Frame], at: Int) -> Int {
  if 0 < at <= frames.size { -frames[at - 1].beta } else { -win }
}

spec fn Frame.is_finished(self) -> Bool {
  @alpha >= @beta or every column in 0..row_size { not @untried[column] }
}

// Says that a plan avoids large captures, and looks at just a move and its reply, as easy's does.
pub spec fn Plan.counts_costs(self) -> Bool {
  @taste.avoids_large_captures and @min_depth == 2 and @max_depth == 2
}

// The cost that a score stands for, or 0 if its line has no large capture.
spec fn cost_in(score: Int) -> Int { max(large_capture_score - score, 0) }

// Says that the second pass's scores are true to the moves' costs, and that it ends with the least.
spec fn Search.ranks_by_cost(self) -> Bool {
  if @searched == 0 { return true }
  if @searched >= 2 { return costs_least(@root(), @frames[0].favorite) }
  @frames[0].has_least_cost() and if @top == 1 { @frames[0].has_worst_reply(@frames[1]) }
}

// Says that the best move so far costs no more than its score says, and that any other that was
// tried costs as much, or loses.
spec fn Frame.has_least_cost(self) -> Bool {
  (if -win < @alpha < win { move_cost(@board, @favorite) <= cost_in(@alpha) })
    and every column in 0..row_size {
      if @board.is_legal(column) and not @untried[column] {
        move_cost(@board, column) >= cost_in(@alpha)
          or can_force(@board.after(column), @board.turn.other(), 1)
      }
    }
}

// Says that `next`'s score is for the worst of the replies that it has tried.
spec fn Frame.has_worst_reply(self, next: Frame) -> Bool {
  next.alpha == win
    or (cost_in(-next.alpha) <= move_cost(@board, @trying) and every reply in 0..row_size {
      if next.board.is_legal(reply) and not next.untried[reply] {
        reply_cost(@board, @trying, reply) <= cost_in(-next.alpha)
          or next.board.after(reply).is_won_by(@board.turn)
      }
    })
}

// A capture only loses the game on the spot if it empties the mover's row, so it was their only
// move.
proof fn losing_capture_is_forced(board: Board, column: Column, other: Column) {
  claim if board.is_legal(column)
      and board.is_legal(other)
      and seeds_captured(board, column) > 0
      and board.after(column).is_won_by(board.turn.other()) {
    other == column
  }

  if not board.is_legal(column) or not board.is_legal(other) or other == column { return }
  next = board.after(column)
  left = board.left(board.turn.pit(column))
  prove left[board.turn.pit(other)] > 0
  prove row_seeds(left, next.turn) > 0
  prove any reply in 0..row_size { left[next.turn.pit(reply)] > 0 }
  prove next.ending != :starved
}

proof fn capture_is_stored(board: Board, column: Column) {
  require board.is_legal(column) and not board.after(column).is_over()
  claim board.after(column).store(board.turn)
    == board.store(board.turn) + seeds_captured(board, column)
  claim board.after(column).store(board.turn.other()) == board.store(board.turn.other())
}

// Once every reply to a move has been tried, its score covers its cost, unless it wins or loses.
proof fn last_reply_settles_cost(frame: Frame, next: Frame) {
  require frame.leads_to(next)
    and frame.has_worst_reply(next)
    and next.is_sound(1, -win)
    and next.is_finished()
  claim if -win < next.alpha < next.beta {
    move_cost(frame.board, frame.trying) <= cost_in(-next.alpha)
  }

  prove every reply in 0..row_size {
    if -win < next.alpha < next.beta {
      reply_cost(frame.board, frame.trying, reply) <= cost_in(-next.alpha)
    }
  } by {
    losing_capture_is_forced(next.board, reply, next.favorite)
  }
}

fn Search.stepped(self) -> Search {
  var next = copy self
  if not next.is_done() { next.step() }
  next
}

pub proof fn steps_add_up(search: Search, first: Int, second: Int) {
  require first >= 0, second >= 0
  claim search.after_steps(first).after_steps(second) == search.after_steps(first + second)
}

proof fn done_stays_done(search: Search, count: Int) {
  claim if search.is_done() { search.after_steps(count) == search }
}

proof fn only_stops_for_a_reason(search: Search) {
  claim if search.is_done() { search.has_reason_to_stop() }

  root = search.root()
  shorter_wins_count(root, root.turn.other(), search.searched + 1)
}

// For a plan that has to look at most two moves ahead, the most steps that it can still take to do
// that. The first pass takes a step for each move. The second also tries up to six replies to each,
// and takes the move back. Each takes one more step to end.
spec fn Search.steps_to_move(self) -> Int {
  if @searched >= @plan.min_depth { return 0 }
  moves = @frames[0].untried.count(is_untried => is_untried)
  replies = @frames[1].untried.count(is_untried => is_untried)
  if @searched == 0 {
    return moves + 1 + if @plan.min_depth == 1 { 0 } else { 6 * 8 + 1 }
  }

  if @top == 0 { moves * 8 + 1 } else { replies + 1 + (moves - 1) * 8 + 1 }
}

spec fn Search.is_nearer_a_move(self, earlier: Search) -> Bool {
  if @plan.min_depth <= 2 { @steps_to_move() <= max(earlier.steps_to_move() - 1, 0) }
}

// The work that's left is a number in base 13. Its first digit is the passes that could still be
// made, and each frame adds one for its untried moves, where a move in progress counts half.
spec fn Search.work_left(self, frames: Int) -> Int {
  claim result >= 0

  if frames <= 0 { deepest - @searched } else { @work_left(frames - 1) * 13 + @digit(frames - 1) }
}

spec fn Search.digit(self, at: Int) -> Int {
  claim 0 <= result <= 12

  if not 0 <= at <= @top { return 0 }
  2 * @frames[at].untried.count(is_untried => is_untried) - if at < @top { 1 } else { 0 }
}

// Says that the first digit to differ from `earlier`'s is smaller.
spec fn Search.is_ahead_of(self, earlier: Search) -> Bool {
  changed = min(@top, earlier.top)
  @searched > earlier.searched
    or (@searched == earlier.searched
      and @digit(changed) < earlier.digit(changed)
      and every at in 0..changed { @digit(at) == earlier.digit(at) })
}

proof fn less_is_left(later: Search, earlier: Search, frames: Int) {
  require later.is_ahead_of(earlier)
  claim if later.searched > earlier.searched or frames > min(later.top, earlier.top) {
    later.work_left(frames) < earlier.work_left(frames)
  } else {
    later.work_left(frames) == earlier.work_left(frames)
  }

  if frames > 0 { less_is_left(later, earlier, frames - 1) }
}

// Given enough steps, every search ends with a move. This is only here to be proved.
pub fn thinking_ends(start: Search) -> Bool {
  claim terminates
  claim result

  var search = copy start
  while not search.is_done() {
    decreases search.work_left(deepest)

    spec earlier = search
    search.step()
    proof less_is_left(search, earlier, deepest)
  }

  search.has_move()
}
