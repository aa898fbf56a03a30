// The terms that the claims in oware.stet use. None of this is built.
part of oware

// Says that `move` is legal, and that it's a true account of how `before` became `after`.
spec fn is_played(move: Move, before: Board, after: Board) -> Bool {
  before.allows(move.from)
    and after == before.after(move.from % row_size)
    and before.becomes(move.from, after)
    and move.leads(before, after)
    and move.is_exact(before)
}

spec fn Game.keeps_settings_of(self, before: Game) -> Bool {
  @level == before.level and @luck == before.luck
}

// Says that the toy is following a win that it can force. Only a forged record gives it any other.
spec fn Game.has_real_win(self) -> Bool {
  @win is some(win) and can_force(@board, :toy, win.within)
}

spec fn Game.has_unplayed_win(self) -> Bool {
  @board.turn == :toy and @search is some(search) and search.has_seen_win()
}

// Says that the toy hasn't let go of a win that it had seen, and that a move has brought it closer.
spec fn Game.keeps_win_of(self, before: Game) -> Bool {
  earlier = before.win else return true
  if not before.has_real_win() { return true }

  @has_real_win()
    and @win is some(now)
    and (now.is_confirmed or not earlier.is_confirmed)
    and if @board == before.board {
      now.within == earlier.within
    } else {
      now.within < earlier.within
    }
}

// Says that this is the game `before`, after `count` more steps of thinking.
pub spec fn Game.is_after_steps(self, before: Game, count: Int) -> Bool {
  @level == before.level
    and @luck == before.luck
    and @board == before.board
    and @win == before.win
    and if before.search is some(search) {
      @search == search.after_steps(count)
    } else {
      @search is none
    }
}

// How the next move should be thought about.
spec fn Game.plan(self) -> Plan {
  if @board.turn == :child { return hint_plan(@luck) }
  plan = @level.plan(@luck)
  Plan { ..plan, min_depth: max(plan.min_depth, @win?.within else 0) }
}

// Says that no thinking has been done on the next move.
spec fn Game.is_fresh(self) -> Bool {
  if not @board.is_over() { @search == Search.new(@board, @plan()) }
}

spec fn Game.is_following_long_win(self) -> Bool {
  @level == :hardest and @board.turn == :toy and @win is not none
}

// The most steps that a move or a hint may take. These are README.md's numbers, and not the plans'.
spec fn Game.step_limit(self) -> Int {
  if @board.turn == :toy and @level == :beginner { return 9 }
  if @board.has_one_move() { return 59 }
  if @board.turn == :child { 20_000 } else if @level == :hardest { 200_000 } else { 59 }
}

spec fn Game.has_move_for(self, player: Player) -> Bool {
  not @board.is_over() and @board.turn == player and @progress() != :no_move
}
