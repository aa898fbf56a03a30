// The rules as a rule book words them, for the claims about the board. None of this is built. It
// has its own numbers, so that a slip in the code's constants doesn't change both.
part of board

// How many of a handful of seeds from `from` another pit gets: one for each full lap, and one more
// if the last lap reaches it.
pub spec fn share(from: Int, seeds: Int, pit: Int) -> Int {
  distance = if pit > from { pit - from } else { pit + 12 - from }
  (seeds + 11 - distance) / 11
}

// Says that `pit` is in the unbroken run of twos and threes that ends at `last`, in the row that
// starts at `row`.
spec fn is_in_run(pits: Pits, last: Int, row: Int, pit: Int) -> Bool {
  0 <= row <= pit <= last < row + 6 <= 12 and every at in pit..=last { 2 <= pits[at] <= 3 }
}

// The whole run is captured, provided that it leaves the victim a seed.
pub spec fn is_captured(pits: Pits, last: Int, victim: Player, pit: Int) -> Bool {
  row = if victim == :child { 0 } else { 6 }
  is_in_run(pits, last, row, pit)
    and any spared in row..row + 6 { pits[spared] > 0 and not is_in_run(pits, last, row, spared) }
}

// A move is from one of the mover's own pits that has seeds, and once
// they're sown, the other player has some.
spec fn is_allowed(pits: Pits, mover: Player, pit: Int) -> Bool {
  (own_row, other_row) = if mover == :child { (0, 6) } else { (6, 0) }
  own_row <= pit < own_row + 6
    and pits[pit] > 0
    and any fed in other_row..other_row + 6 { pits[fed] + share(pit, pits[pit], fed) > 0 }
}

pub spec fn Board.allows(self, pit: Int) -> Bool {
  @ending is none and is_allowed(@pits, @turn, pit)
}

pub spec fn Board.has_one_move(self) -> Bool { @legal_columns().count(is_legal => is_legal) == 1 }

// Why a game ends, if it does. If two reasons apply, the first is given.
spec fn ending_of(
  pits: Pits,
  child_store: Int,
  toy_store: Int,
  turn: Player,
  quiet_moves: Int,
) -> Ending? {
  if child_store >= 25 or toy_store >= 25 { return :majority }
  if every pit in 0..12 { not is_allowed(pits, turn, pit) } { return :starved }
  if quiet_moves >= 60 { :endless } else { none }
}

// The pits once the seeds in `from` are sown.
pub spec fn Board.sown(self, from: Pit) -> Pits {
  var pits = @pits
  for pit in 0..12 {
    pits[pit] = if pit == from { 0 } else { u8(@pits[pit] + share(from, @pits[from], pit)) }
  }

  pits
}

// The pits once the seeds in `from` are sown, and any capture is taken.
pub spec fn Board.left(self, from: Pit) -> Pits {
  if @pits[from] == 0 { return @pits }
  sown = @sown(from)
  last = landing(from, @pits[from] - 1)
  victim: Player = if @turn == :child { :toy } else { :child }
  var pits = sown
  for pit in 0..12 {
    if is_captured(sown, last, victim, pit) { pits[pit] = 0 }
  }

  pits
}

// Says that `next` is the board after a move from `from`. What's captured goes to the mover, and if
// the game ends, each player keeps their own row.
pub spec fn Board.becomes(self, from: Pit, next: Board) -> Bool {
  left = @left(from)
  won = @pits.sum() - left.sum()
  child_store = @stores[0] + if @turn == :child { won } else { 0 }
  toy_store = @stores[1] + if @turn == :toy { won } else { 0 }

  next.turn != @turn
    and next.quiet_moves == (if won > 0 { 0 } else { @quiet_moves + 1 })
    and next.ending == ending_of(left, child_store, toy_store, next.turn, next.quiet_moves)
    and if next.ending is none {
      next.pits == left and next.stores[0] == child_store and next.stores[1] == toy_store
    } else {
      next.pits == [0; 12]
        and next.stores[0] == child_store + left[..6].sum()
        and next.stores[1] == toy_store + left[6..].sum()
    }
}

// The child may ask to stop on their own turn, once at least 20 moves in a row have had no capture
// and at most 12 seeds are left in the pits.
pub spec fn Board.allows_stopping(self) -> Bool {
  @ending is none and @turn == :child and @quiet_moves >= 20 and @pits.sum() <= 12
}

// Says that `next` is the board after stopping. Each player keeps exactly their own row.
pub spec fn Board.stops_as(self, next: Board) -> Bool {
  next.ending == :agreed
    and next.pits == [0; 12]
    and next.stores[0] == @stores[0] + @pits[..6].sum()
    and next.stores[1] == @stores[1] + @pits[6..].sum()
    and next.turn == @turn
    and next.quiet_moves == @quiet_moves
}
