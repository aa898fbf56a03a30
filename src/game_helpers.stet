// The private methods that the calls in oware.stet are made of.
part of oware

fn Game.progress(self) -> Progress {
  search = @search else return :done
  if search.is_done() { :done } else if search.has_move() { :has_move } else { :no_move }
}

fn Game.snapshot(self) -> Snapshot {
  claim result.level == @level and result.luck == @luck and result.board == @board
  claim if @has_real_win() or not @has_unplayed_win() { result.win_within == @win?.within }
  claim if @has_unplayed_win() {
    result.win_within is some(moves) and can_force(@board, :toy, moves)
  }

  var win_within = @win?.within

  // A win counts as soon as it's seen, before its first move is played. A quicker way to a win
  // that's already known isn't worth a write, since the search finds the quickest first.
  if @board.turn == :toy and @search is some(search) and search.win_within() is some(moves) {
    win_within = max(@win?.within else 0, moves)
    prove can_force(@board, :toy, moves)
    proof shorter_wins_count(@board, :toy, max(@win?.within else 0, moves))
  }

  Snapshot { level: @level, luck: @luck, board: @board, win_within }
}

fn Game.at(board: Board, level: Level, luck: u32, win: SeenWin? = none) -> Game {
  proved require if win is some(seen) {
    level.could_see_win(board, seen.within)
      and if seen.is_confirmed {
        can_force(board, :toy, seen.within) and (level == :hardest or seen.within <= 1)
      } else {
        not board.is_over()
      }
  }

  claim result.level == level and result.luck == luck
  claim result.board == board and result.win == win and result.is_fresh()

  if board.is_over() { return Game { level, luck, board, search: none, win } }

  var plan = hint_plan(luck)
  if board.turn == :toy {
    plan = level.plan(luck)

    // A win that was seen could be lost by thinking less this time, so the toy has no move until
    // it has looked far enough to find that win again.
    if win is some(seen) { plan.min_depth = max(plan.min_depth, seen.within) }
  }

  Game { level, luck, board, search: Search.new(board, plan), win }
}

// Returns the search, if it has a move for `player`.
fn Game.ready_search(self, player: Player) -> read Search fails NoMove {
  if @board.is_over() { fail :game_over }
  if @board.turn != player { fail :wrong_turn }
  if @search is some(search) and search.has_move() { search } else { fail :still_thinking }
}

// Returns the board that stopping would leave, if the toy would agree.
fn Game.agreed_board(self) -> Board fails NoStop {
  if @board.is_over() { fail :game_over }
  if @board.turn != :child { fail :wrong_turn }
  if not @board.can_stop() { fail :too_early }

  // The toy is a good sport, but never gives up a win that it has seen. That goes for a recalled
  // one too, or switching off and on would get the child out of it.
  board = @board.stopped()
  if @win is not none and not board.is_won_by(:toy) { fail :play_on }
  board
}

fn Game.can_win_by_stopping(self) -> Bool {
  board = @agreed_board() catch _ { return false }
  board.is_won_by(:child)
}

// Plays a move for either player. `win` is the one that the toy has before that move.
fn Game.advance(edit self, column: Column, win: SeenWin?) -> Move {
  proved require @board.is_legal(column)
  proved require if win is some(seen) { 1 <= seen.within <= @level.plan(@luck).max_depth }
  proved require if win is some(seen) and seen.is_confirmed {
    can_force(@board.after(column), :toy, seen.within - 1)
  }

  claim is_played(result, old @board, @board) and result.from == (old @board).turn.pit(column)
  claim @board.turn != old @board.turn and @is_fresh()

  // The win comes one move closer, and is only dropped if it's false.
  claim if @win is some(now) {
    win is some(seen)
      and now.within == seen.within - 1
      and (now.is_confirmed or not seen.is_confirmed)
  } else if win is some(seen) {
    not can_force(@board, :toy, seen.within - 1)
  }

  (move, board) = trace_move(@board, column)
  self = Game.at(board, @level, @luck, win?.after_move(board, @level))
  move
}
