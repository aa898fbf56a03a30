// An alpha-beta search that looks one move deeper on each pass, and can pause after any step. It
// keeps the line of play that it's exploring in an array, where a recursive one would use the
// stack.

import ./board { Board, Column, row_seeds, row_size }
import ./forced { can_force, is_settled, shorter_wins_count }
import ./large_capture { costs_least, move_cost, reply_cost, seeds_captured }
import ./score { Lean, Score, Taste, large_capture_score, may_capture, win }

part proofs/search_wins, proofs/search_costs, proofs/search_slices, proofs/search_finishing

must not panic

// The most moves that a search can look ahead, counting both players'.
pub const deepest = 32

pub type Depth = u8 where it <= deepest

// A Column that's stored in a byte, to keep a frame small.
type ColumnByte = u8 where it < row_size

// How hard to think. A search always looks `min_depth` moves ahead. It then goes on until it has
// looked `max_depth` ahead, or has taken `allowance` steps in all.
pub data Plan { min_depth: Depth, max_depth: Depth, allowance: u32, taste: Taste }

// A board on the line that's being explored. Its scores are for the player whose turn it is.
data Frame {
  board: Board,
  untried: [Bool; row_size],
  // The move that's being tried. It stays in `untried` until it has a score.
  trying: ColumnByte,
  // The move that last raised `alpha` at this depth, on this board or an earlier one. What was good
  // there is often good here, so it's tried first.
  favorite: ColumnByte,
  // The mover can already get this score.
  alpha: Score,
  // The other player won't come here if the mover can get this score.
  beta: Score,
}

pub type Search {
  pub readonly plan: Plan,
  // The line runs from `frames[0]` to `frames[top]`.
  frames: [Frame; deepest],
  top: u8,
  // How much the searcher likes the line's first move.
  lean: Lean,
  // The depth of the last pass that was finished.
  pub readonly searched: Depth,
  // The plan's `max_depth`, or less if looking that far would be no use.
  max_depth: Depth,
  // The steps that are left of the plan's allowance.
  pub readonly steps_left: u32,
}
  claim @top <= @searched and @top < deepest and @frames[0].beta == win
  claim every at in 0..=@top {
    @frames[at].is_sound(@searched + 1 - at, floor_of(@frames, at))
  }
  claim every at in 0..@top { @frames[at].leads_to(@frames[at + 1]) }
  claim @root().is_legal(@frames[0].favorite)
  // The passes that are finished missed no win.
  claim not can_force(@root(), @root().turn, @searched)
  // As far as they looked, the best move only loses if they all do.
  claim every moves in 1..=@searched {
    if can_force(@root().after(@frames[0].favorite), @root().turn.other(), moves - 1) {
      can_force(@root(), @root().turn.other(), moves)
    }
  }
  // Where large captures are avoided, it picks a move that costs least.
  claim if @plan.counts_costs() { @ranks_by_cost() }
  // It keeps within its plan, and doesn't dwell on a lone move.
  claim @steps_left <= @plan.allowance and @max_depth <= max(@plan.min_depth, @plan.max_depth)
  claim if @has_seen_win() { @searched < max(@plan.min_depth, @plan.max_depth) }
  claim if @root().has_one_move() { @max_depth <= @plan.min_depth }
  // It only settles for less than its plan if it has no choice of move, or they all lose.
  claim @max_depth == @plan.max_depth
    or @root().has_one_move()
    or can_force(@root(), @root().turn.other(), @max_depth)

// The board that a move is wanted for.
pub spec fn Search.root(self) -> Board { @frames[0].board }

pub fn Search.new(board: Board, plan: Plan) -> Search {
  proved require not board.is_over()
  claim result.root() == board and result.plan == plan and result.steps_left == plan.allowance

  untried = board.legal_columns()
  first = untried.find(true) else panic("a game that isn't over has a legal move")
  root = Frame { board, untried, trying: 0, favorite: u8(first), alpha: -win, beta: win }

  // With only one move, there's nothing to keep the child waiting for.
  max_depth = if untried.count(is_legal => is_legal) == 1 { plan.min_depth } else { plan.max_depth }
  Search {
    plan,
    frames: [root; deepest],
    top: 0,
    lean: 0,
    searched: 0,
    max_depth,
    steps_left: plan.allowance,
  }
}

// Returns the best move so far. Each pass tries it first, and only replaces it with one that scores
// more, so a pass that's cut short still counts. If a pass finds that every move loses, this stays
// the one that holds out longest.
pub fn Search.best(self) -> Column {
  claim @root().is_legal(result)

  // It doesn't walk into a loss that it has looked far enough to see, unless every move does.
  claim every moves in 1..=@searched {
    if can_force(@root().after(result), @root().turn.other(), moves - 1) {
      can_force(@root(), @root().turn.other(), moves)
    }
  }

  claim if @plan.counts_costs() and @searched >= 2 { costs_least(@root(), result) }

  @frames[0].favorite
}

// Says whether `best` forces a win, within `searched + 1` moves.
pub fn Search.has_seen_win(self) -> Bool { @frames[0].alpha == win }

// If a win has been seen, returns the most moves that it can take, counting `best` as the first.
pub fn Search.win_within(self) -> Depth? {
  claim if result is some(moves) { can_force(@root().after(@best()), @root().turn, moves - 1) }
  claim if result is some(moves) { 1 <= moves <= max(@plan.min_depth, @plan.max_depth) }

  // Once it has a move, it has missed no win within the depth that it had to look.
  claim every moves in 0..=max(@searched, @plan.min_depth) {
    if @has_move() and can_force(@root(), @root().turn, moves) {
      result is some(seen) and seen <= moves
    }
  } by {
    shorter_wins_count(@root(), @root().turn, @searched)
  }

  if @has_seen_win() { @searched + 1 } else { none }
}

// Says whether `best` is fit to play.
pub fn Search.has_move(self) -> Bool { @has_seen_win() or @searched >= @plan.min_depth }

pub fn Search.is_done(self) -> Bool {
  @has_seen_win() or (@has_move() and (@searched >= @max_depth or @steps_left == 0))
}

pub spec fn Search.has_reason_to_stop(self) -> Bool {
  @steps_left == 0 or @searched >= @plan.max_depth or is_settled(@root(), @searched + 1)
}

// The search after `count` steps, taken one at a time.
pub spec fn Search.after_steps(self, count: Int) -> Search {
  if count <= 0 { self } else { @after_steps(count - 1).stepped() }
}

// Takes `budget` steps, or fewer if that finishes the search. Returns how many it took.
pub fn Search.run(edit self, budget: u32) -> u32 {
  claim result == budget or (result < budget and @is_done())
  claim self == (old self).after_steps(result) and self == (old self).after_steps(budget)
  claim @root() == (old self).root() and @plan == old @plan

  // A plan that only has to look one or two moves ahead soon has a move, and keeps to its
  // allowance.
  spec quick = if (old @plan).min_depth <= 1 { 7 } else { 56 }
  spec most = if (old self).root().has_one_move() {
    quick
  } else {
    max(quick, (old @plan).allowance)
  }

  claim if @plan.min_depth <= 2 and budget >= quick { @has_move() }
  claim if @plan.min_depth <= 2 { result <= most and (budget < most or @is_done()) }
  claim if (old self).is_done() { result == 0 }

  // It doesn't stop while it has steps left and something to find out.
  claim @steps_left == max(old @steps_left - result, 0)
  claim if @is_done() { @has_reason_to_stop() } by { only_stops_for_a_reason(self) }

  var steps: u32 = 0
  while steps < budget and not @is_done() {
    // The array holds all of the search's state, so pausing here loses nothing.
    invariant self == (old self).after_steps(steps)

    // Each step uses up one of the allowance, and one of those that a first move can take.
    invariant @steps_left == max(old @steps_left - steps, 0)
    invariant if @plan.min_depth <= 2 {
      @steps_to_move() <= max(quick - steps, 0) and steps <= most
    }

    @step()
    steps += 1
  }

  // If it finished early, the rest of the budget would have changed nothing.
  proof steps_add_up(old self, steps, budget - steps)
  proof done_stays_done(self, budget - steps)
  steps
}

// Tries one move, takes one back, or ends a pass.
fn Search.step(edit self) {
  proved require not @is_done()
  claim @is_ahead_of(old self) and @is_nearer_a_move(old self)
  claim @steps_left == max(old @steps_left - 1, 0)
  claim never panics
  claim terminates
  claim @root() == (old self).root() and @plan == old @plan

  if @steps_left > 0 { @steps_left -= 1 }

  if @frames[@top].next_column() is some(column) {
    @try_move(column)
  } else if @top > 0 {
    @take_back()
  } else {
    @end_pass()
  }
}

fn Search.try_move(edit self, column: Column) {
  proved require @searched < max(@plan.min_depth, @max_depth)
    and @frames[@top].untried[column]
    and @frames[@top].alpha < @frames[@top].beta
  claim @is_ahead_of(old self) and @is_nearer_a_move(old self)
  claim @root() == (old self).root() and @plan == old @plan

  @frames[@top].trying = u8(column)
  outcome = @frames[@top].board.outcome(column)
  board = outcome.board
  prove board == @frames[@top].board.after(column)
  if @top == 0 { @lean = @plan.taste.lean(board) }

  if board.is_over() or @top == @searched {
    score = @plan.taste.line_score(@lean, @frames[0].board, outcome)

    // A reply's score stands for its cost, and a move that ends the game allows no reply.
    prove if @plan.counts_costs() and @top == 1 and score.abs() < win {
      cost_in(score) == reply_cost(@root(), @frames[0].trying, column)
    }

    prove if @top == 0 and board.is_over() { move_cost(@root(), column) == 0 }
    @frames[@top].record(-score)
    prove if @plan.counts_costs() and @searched == 1 { @frames[0].has_least_cost() }
    prove if @plan.counts_costs() and @top == 1 { @frames[0].has_worst_reply(@frames[1]) }
  } else {
    (alpha, beta) = (-@frames[@top].beta, -@frames[@top].alpha)
    @top += 1
    @frames[@top].open(board, alpha, beta)
  }
}

fn Search.take_back(edit self) {
  proved require @top > 0
    and @searched < max(@plan.min_depth, @max_depth)
    and @frames[@top].is_finished()
  claim @is_ahead_of(old self) and @is_nearer_a_move(old self)
  claim @root() == (old self).root() and @plan == old @plan

  reply = @frames[@top].alpha
  prove @frames[@top - 1].fits(@searched + 2 - @top, -reply)
  proof shorter_wins_count(@root().after(@frames[0].trying), @root().turn.other(), @searched)
  proof if @plan.counts_costs() { last_reply_settles_cost(@frames[0], @frames[1]) }
  @top -= 1
  @frames[@top].record(-reply)
}

fn Search.end_pass(edit self) {
  proved require @top == 0
    and @searched < max(@plan.min_depth, @max_depth)
    and @frames[0].is_finished()
    and not @has_seen_win()
  claim @is_ahead_of(old self) and @is_nearer_a_move(old self)
  claim @root() == (old self).root() and @plan == old @plan

  @searched += 1

  // Looking further can't save a game that's lost.
  if @frames[0].alpha == -win { @max_depth = @searched }
  @frames[0].untried = @frames[0].board.legal_columns()
  @frames[0].alpha = -win
}

fn Frame.open(edit self, board: Board, alpha: Score, beta: Score) {
  self = Frame { ..self, board, untried: board.legal_columns(), alpha, beta }
}

// Notes the score of the move that was being tried.
fn Frame.record(edit self, score: Score) {
  @untried[@trying] = false
  if score > @alpha { (@alpha, @favorite) = (score, @trying) }
}

// Returns the move to try next, or none if no other could matter. The sooner the best move comes,
// the more of the search is pruned.
fn Frame.next_column(self) -> Column? {
  claim if result is some(column) { @alpha < @beta and @untried[column] } else { @is_finished() }

  if @alpha >= @beta { return none }
  if @untried[@favorite] { return @favorite }

  // Next come captures, and then the smallest pits, which keep the most seeds at home.
  var smallest: Column? = none, fewest = u8.max_value()
  for column in reverse 0..row_size {
    if not @untried[column] { continue }
    if may_capture(@board, column) { return column }
    seeds = @board.pits[@board.turn.pit(column)]
    if seeds <= fewest { (smallest, fewest) = (column, seeds) }
  }

  smallest
}
