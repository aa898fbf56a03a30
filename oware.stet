// An oware opponent for a toy's firmware, which thinks a few steps at a time.
//
// The child owns pits 0 to 5, and the toy 6 to 11. Seeds are sown toward higher numbers, and from
// 11 to 0.
//
// This file has what the firmware sees: the game, the ten calls and their claims.

import ./src/board { Board, Column, Ending, Pits, Player, Refusal, pit_count, row_size }
import ./src/forced { can_force, is_settled, shorter_wins_count }
import ./src/large_capture { costs_least }
import ./src/level { Level, hint_plan }
import ./src/record { Record, Snapshot }
import ./src/search { Depth, Plan, Search, steps_add_up }
import ./src/seen_win { SeenWin }
import ./src/slots { NoGame, Write, is_safe_save, last_saved }
import ./src/trace { Move, trace_move }

part src/game_helpers, src/proofs/game_terms, src/proofs/game_laws

must not panic

// A game, and the thinking that's been done on its next move. It holds no pointers, and needs no
// heap.
pub type Game {
  level: Level,
  luck: u32,
  board: Board,
  // This is none once the game is over.
  search: Search?,
  // The forced win that the toy is following, once it has seen one.
  win: SeenWin?,
}
  claim if @search is some(search) {
    search.root() == @board and not @board.is_over()
  } else {
    @board.is_over()
  }
  // The toy plays at the level that the game was started with, and a hint is the same on all.
  claim if @search is some(search) { search.plan == @plan() }
  // However it's hurried, the toy looks at its own move, and above `beginner`, at the child's
  // reply.
  claim if @search is some(search) and @board.turn == :toy {
    search.plan.min_depth >= if @level == :beginner { 1 } else { 2 }
  }
  // A confirmed win is real, and the toy will look far enough to find any win again.
  claim if @win is some(win) and win.is_confirmed { can_force(@board, :toy, win.within) }
  claim if @win is some(win) and @search is some(search) and @board.turn == :toy {
    search.plan.min_depth >= win.within
  }
  // Only the hardest level sees a long win.
  claim if @win is some(win) and @level != :hardest {
    win.within <= if win.is_confirmed { 1 } else { 2 }
  }
  // Any win fits in a record, and one that's played out needs no search to confirm it.
  claim if @win is some(win) { @level.could_see_win(@board, win.within) }
  claim if @win is some(win) and @board.is_over() { win.is_confirmed }
  // These two are proved for each method, including any that's added later. oware.h lists them as
  // not proved all the same, so each export that edits a game repeats them.
  claim every method { @keeps_settings_of(old self) }
  claim every pub method { @keeps_win_of(old self) }

// What there is to show between moves.
pub data View {
  pits: Pits,
  child_store: u8,
  toy_store: u8,
  turn: Player,
  // The pits that the player to move may choose.
  playable: [Bool; pit_count],
  // Why the game ended, if it has. The larger store then wins.
  ending: Ending?,
  // The toy has seen that it can force a win. In a resumed game, it only says so after its next
  // move.
  toy_will_win: Bool,
  level: Level,
  // How many moves in a row have had no capture, counting both players'.
  quiet_moves: u8,
}

// How far the thinking has got: there's no move yet, there's one that more steps may improve, or
// more steps would change nothing.
pub type Progress = no_move | has_move | done

pub data Thought {
  // The steps that were taken, which is never more than the budget.
  steps: u32,
  progress: Progress,
}

pub type NoMove = game_over | wrong_turn | still_thinking

// What a hint tells the child to do: play a pit, or ask to stop.
pub type Advice = pit(u8) | stop

// Why a request to stop is turned down, in the order that they're checked. `play_on` means that the
// toy wants to play the game out. Don't show it as a win for the toy: only `toy_will_win` says
// that.
pub type NoStop = game_over | wrong_turn | too_early | play_on

// Starts a game. `luck` varies the toy's play, so pass a different number each time, such as a
// timer's count.
export fn Game.new(level: Level, first: Player, luck: u32) -> Game {
  claim result.level == level and result.luck == luck
  claim result.board.turn == first and not result.board.is_over() and result.is_fresh()
  claim result.board.pits == [4; 12] and result.board.stores == [0, 0]
  claim result.board.quiet_moves == 0

  Game.at(Board.new(first), level, luck)
}

export fn Game.view(self) -> View {
  claim result.pits == @board.pits and [result.child_store, result.toy_store] == @board.stores
  claim result.turn == @board.turn and result.ending == @board.ending and result.level == @level
  claim result.quiet_moves == @board.quiet_moves
  claim every pit in 0..pit_count { result.playable[pit] == @board.allows(pit) }
  claim result.toy_will_win == (@win is some(win) and win.is_confirmed)
  claim if result.toy_will_win { @has_real_win() }
  claim if result.toy_will_win and result.ending is not none {
    result.toy_store > result.child_store
  }

  var playable = [false; pit_count]
  for column, is_legal in @board.legal_columns() { playable[@board.turn.pit(column)] = is_legal }

  View {
    pits: @board.pits,
    child_store: u8(@board.store(:child)),
    toy_store: u8(@board.store(:toy)),
    turn: @board.turn,
    playable,
    ending: @board.ending,
    toy_will_win: @win is some(win) and win.is_confirmed,
    level: @level,
    quiet_moves: @board.quiet_moves,
  }
}

// Plays the child's move. One that's refused changes nothing.
export fn Game.play(edit self, pit: Int) -> Move fails Refusal {
  claim @keeps_settings_of(old self) and @keeps_win_of(old self)
  claim succeeds == (old @board.turn == :child and (old @board).allows(pit))
  claim if succeeds {
    result.from == pit and is_played(result, old @board, @board) and @is_fresh()
  } else {
    self == old self
  }

  if @board.refusal(:child, pit) is some(reason) { fail reason }
  @advance(pit, @win)
}

// Thinks for at most `budget` steps, carrying on from the last call. A step tries one move or takes
// one back. On the toy's turn this works toward `reply`, and on the child's toward `hint`.
export fn Game.think(edit self, budget: u32) -> Thought {
  claim terminates
  claim @keeps_settings_of(old self) and @keeps_win_of(old self)
  claim result.steps <= budget and @is_after_steps(old self, result.steps)
  claim result.steps == budget or result.progress == :done
  claim result.progress == @progress()
  claim @is_after_steps(old self, budget)
  claim if (old self).progress() == :done { result.steps == 0 and self == old self }

  // Nobody waits for longer than README.md says.
  claim if not @is_following_long_win() {
    result.steps <= @step_limit()
      and (budget < @step_limit() or result.progress == :done)
      and (budget < 59 or result.progress != :no_move)
  }

  // The hardest level and a hint take all of those steps, unless they run out of things to find
  // out.
  claim if (old self).is_fresh() and result.progress == :done and @search is some(search) {
    (depth, is_thorough) = if @board.turn == :child { (8, true) } else { (32, @level == :hardest) }
    if is_thorough {
      result.steps >= @step_limit()
        or search.searched >= depth
        or is_settled(@board, search.searched + 1)
    }
  }

  steps = if edit @search is some(search) { search.run(budget) } else { 0 }
  Thought { steps, progress: @progress() }
}

// Plays the toy's move. Call it when `think` says `done`, or to hurry the toy, `has_move`.
export fn Game.reply(edit self) -> Move fails NoMove {
  claim @keeps_settings_of(old self) and @keeps_win_of(old self)
  claim succeeds == (old self).has_move_for(:toy)
  claim if succeeds {
    is_played(result, old @board, @board) and @is_fresh()
  } else {
    self == old self
  }

  // If the toy can force a win within the moves that it has looked ahead, it takes that win.
  claim if succeeds and old @search is some(search) {
    if search.has_seen_win() or can_force(old @board, :toy, search.searched) { @win is not none }
  }

  claim if succeeds and @win is some(win) { win.is_confirmed }

  // It never misses a winning move. Above `beginner`, it only lets the child win on the next move
  // if nothing could stop that. (Where it has seen a win, the child can't win at all.)
  claim if succeeds and can_force(old @board, :toy, 1) { @board.is_won_by(:toy) }
  claim if succeeds and @level != :beginner and @win is none and can_force(@board, :child, 1) {
    can_force(old @board, :child, 2)
  }

  // Short of a win, `easy` only allows a large capture if every move allows one or loses, and then
  // it gives up as little as it can.
  claim if succeeds and @level == :easy and not can_force(old @board, :toy, 2) {
    costs_least(old @board, result.from % row_size)
  }

  // It plays the search's choice. As far as it has looked, that only loses as soon as it must.
  claim if succeeds and old @search is some(search) {
    result.from == search.best() + 6 and every moves in 1..=search.searched {
      if can_force(@board, :child, moves - 1) { can_force(old @board, :child, moves) }
    }
  }

  search = @ready_search(:toy)
  proof shorter_wins_count(@board.after(search.best()), :toy, 1)
  prove if search.has_seen_win() and @level == :easy { can_force(@board, :toy, 2) }
  @advance(search.best(), SeenWin.from_search(search))
}

// Gives the child a hint. It's to stop if the toy would agree and the child would win, which takes
// no thinking. Otherwise it's the pit that `hint` gives.
export fn Game.advice(self) -> Advice fails NoMove {
  claim (succeeds and result == :stop)
    == (@board.allows_stopping()
      and @win is none
      and @board.stores[0] + @board.pits[..6].sum() >= 25)
  claim if succeeds and result is :pit(pit) { @has_move_for(:child) and pit == @hint() }
  claim if @has_move_for(:child) { succeeds }

  if @can_win_by_stopping() { :stop } else { :pit(@hint()) }
}

// Suggests a pit for the child, once `think` has a move on the child's turn. It does so even if
// stopping would win, so firmware that can show a hint to stop should call `advice`. Thinking about
// a hint has no effect on how the toy plays.
export fn Game.hint(self) -> u8 fails NoMove {
  claim succeeds == @has_move_for(:child)
  claim if succeeds { @board.allows(result) }
  claim if succeeds and @search is some(search) { result == search.best() }

  u8(@ready_search(:child).best())
}

// Asks to stop and count, which the child may do on their own turn after 20 moves in a row with no
// capture, if the pits have at most 12 seeds. It returns the seeds that go from each pit to the
// store of the pit's owner. A request that's turned down changes nothing.
export fn Game.stop(edit self) -> Pits fails NoStop {
  claim @keeps_settings_of(old self) and @keeps_win_of(old self)
  claim if succeeds {
    (old @board).stops_as(@board) and result == old @board.pits
  } else {
    self == old self
  }

  claim if (old @board).is_over() {
    fails :game_over
  } else if old @board.turn == :toy {
    fails :wrong_turn
  } else if not (old @board).allows_stopping() {
    fails :too_early
  } else if old @win is not none and old @board.stores[1] + old @board.pits[6..].sum() < 25 {
    fails :play_on
  } else {
    succeeds
  }

  // A child who has been told that the toy will win can't make that untrue.
  claim if (old self).view().toy_will_win {
    @view().toy_will_win and (fails or @view().toy_store > @view().child_store)
  }

  board = @agreed_board()
  kept = @board.pits
  @board = board
  @search = none
  @win = @win.map(_ => SeenWin { within: 0, is_confirmed: true })
  kept
}

// Saves the game, given what's in the two slots. It returns the record to write and its slot, or
// none if the newest good record already holds this game.
export fn Game.save(self, first: Record, second: Record) -> Write? {
  claim is_safe_save(result, @snapshot(), first, second)

  slots.write_for(@snapshot(), first, second)
}

// Returns the game that was saved last, of those whose records are good.
export fn Game.resume(first: Record, second: Record) -> Game fails NoGame {
  claim succeeds == (last_saved(first, second) is not none)
  claim if succeeds {
    last_saved(first, second) == result.snapshot() and result.is_fresh()
  }

  saved = slots.load(first, second)
  Game.at(saved.board, saved.level, saved.luck, SeenWin.from_record(saved))
}
