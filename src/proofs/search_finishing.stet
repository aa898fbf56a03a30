// Why the search soon has a move, always finishes, and doesn't finish early without a reason.
part of search

proof fn only_stops_for_a_reason(search: Search) {
  claim if search.is_done() { search.has_reason_to_stop() }

  root = search.root()
  shorter_wins_count(root, root.turn.other(), search.searched + 1)
}

// For a plan that has to look at most two moves ahead, the most steps that it can still take to do
// that. The first pass takes a step for each move. The second also tries up to six replies to each,
// and takes the move back. Each takes one more step to end.
spec fn Search.steps_to_move(self) -> Int {
  if @searched >= @plan.min_depth { return 0 }
  moves = @frames[0].untried.count(is_untried => is_untried)
  replies = @frames[1].untried.count(is_untried => is_untried)
  if @searched == 0 {
    return moves + 1 + if @plan.min_depth == 1 { 0 } else { 6 * 8 + 1 }
  }

  if @top == 0 { moves * 8 + 1 } else { replies + 1 + (moves - 1) * 8 + 1 }
}

spec fn Search.is_nearer_a_move(self, earlier: Search) -> Bool {
  if @plan.min_depth <= 2 { @steps_to_move() <= max(earlier.steps_to_move() - 1, 0) }
}

// The work that's left is a number in base 13. Its first digit is the passes that could still be
// made, and each frame adds one for its untried moves, where a move in progress counts half.
spec fn Search.work_left(self, frames: Int) -> Int {
  claim result >= 0

  if frames <= 0 { deepest - @searched } else { @work_left(frames - 1) * 13 + @digit(frames - 1) }
}

spec fn Search.digit(self, at: Int) -> Int {
  claim 0 <= result <= 12

  if not 0 <= at <= @top { return 0 }
  2 * @frames[at].untried.count(is_untried => is_untried) - if at < @top { 1 } else { 0 }
}

// Says that the first digit to differ from `earlier`'s is smaller.
spec fn Search.is_ahead_of(self, earlier: Search) -> Bool {
  changed = min(@top, earlier.top)
  @searched > earlier.searched
    or (@searched == earlier.searched
      and @digit(changed) < earlier.digit(changed)
      and every at in 0..changed { @digit(at) == earlier.digit(at) })
}

proof fn less_is_left(later: Search, earlier: Search, frames: Int) {
  require later.is_ahead_of(earlier)
  claim if later.searched > earlier.searched or frames > min(later.top, earlier.top) {
    later.work_left(frames) < earlier.work_left(frames)
  } else {
    later.work_left(frames) == earlier.work_left(frames)
  }

  if frames > 0 { less_is_left(later, earlier, frames - 1) }
}

// Given enough steps, every search ends with a move. This is only here to be proved.
pub fn thinking_ends(start: Search) -> Bool {
  claim terminates
  claim result

  var search = copy start
  while not search.is_done() {
    decreases search.work_left(deepest)

    spec earlier = search
    search.step()
    proof less_is_left(search, earlier, deepest)
  }

  search.has_move()
}
