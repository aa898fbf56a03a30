// Rules about several calls together. Each function makes the real calls, and is only here to be
// proved.
part of oware

// However some thinking is sliced, it leaves the whole game the same, and so gives the same move.
pub fn slicing_changes_nothing(game: Game, budgets: [u32], total: u32) -> Bool {
  claim if budgets.sum() == total { result }

  var sliced = copy game, whole = copy game
  for done, budget in budgets {
    invariant sliced.is_after_steps(game, budgets[..done].sum())

    proof if game.search is some(search) { steps_add_up(search, budgets[..done].sum(), budget) }
    _ = sliced.think(budget)
  }

  _ = whole.think(total)
  sliced == whole
}

// However long a hint was thought about, the child's move leaves the whole game the same.
pub fn hints_change_nothing(game: Game, budget: u32, pit: Int) -> Bool {
  claim result

  var helped = copy game, alone = copy game
  _ = helped.think(budget)
  _ = alone.play(pit) catch _ { return true }
  _ = helped.play(pit) catch _ { return false }
  helped == alone
}

// A hint says to stop exactly when asking to stop wins the game for the child.
pub fn advice_finds_winning_stops(game: Game) -> Bool {
  claim result

  says_stop = (game.advice() == :stop) catch _ { false }
  var asked = copy game
  _ = asked.stop() catch _ { return not says_stop }
  says_stop == (asked.view().child_store > asked.view().toy_store)
}

// Neither thinking about a hint nor switching off and on changes the answer to a request to stop,
// or the game that it ends in.
pub fn nothing_sways_a_stop(game: Game, budget: u32, first: Record, second: Record) -> Bool {
  claim if last_saved(first, second) == game.snapshot() { result }

  var steady = copy game, other = Game.resume(first, second) catch _ { return false }
  _ = other.think(budget)
  kept = steady.stop() catch reason {
    _ = other.stop() catch other_reason { return other_reason == reason }
    return false
  }

  other_kept = other.stop() catch _ { return false }
  other_kept == kept and other == steady
}

// What's true of a game that's resumed from slots where `game` was the last to be saved.
pub proof fn resuming_carries_on(game: Game, first: Record, second: Record) {
  require last_saved(first, second) == game.snapshot()

  spec resumed = Game.resume(first, second)

  claim resumed.board == game.board and resumed.keeps_settings_of(game)
  claim resumed.view() == View { ..game.view(), toy_will_win: resumed.view().toy_will_win }
  claim if game.board.is_over() { resumed == game }

  // A win that the toy has seen is still there, and no further away.
  claim if game.has_real_win() or game.has_unplayed_win() { resumed.has_real_win() }
  claim if game.has_real_win() { resumed.win?.within == game.win?.within }

  // Unless it has only just seen one, the thinking starts again exactly as it did before.
  claim if game.has_real_win() or not game.has_unplayed_win() { resumed.plan() == game.plan() }
}
