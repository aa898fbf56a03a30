// A forced win that the toy has seen, from where it's found until the game ends.

import ./board { Board }
import ./level { Level }
import ./record { Snapshot }
import ./search { Depth, Search }

must not panic

pub data SeenWin {
  // The most moves that it can take from the present board, counting both players'.
  within: Depth,
  // A search or the end of the game has shown that it's real. Otherwise it comes from a record,
  // which could be forged. The toy looks for that one as for any other, but doesn't announce it.
  is_confirmed: Bool,
}

pub fn SeenWin.from_search(search: Search) -> SeenWin? {
  SeenWin { within: try search.win_within(), is_confirmed: true }
}

pub fn SeenWin.from_record(saved: Snapshot) -> SeenWin? {
  SeenWin { within: try saved.win_within, is_confirmed: saved.board.is_over() }
}

// Returns what's left of a win once a move has led to `board`, or none if that shows it was forged.
pub fn SeenWin.after_move(self, board: Board, level: Level) -> SeenWin? {
  proved require @within > 0

  within = @within - 1
  if not level.could_see_win(board, within) { return none }
  SeenWin { within, is_confirmed: @is_confirmed or board.is_over() }
}
