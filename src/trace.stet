// Describes a move seed by seed, for the lights.

import ./board { Board, Column, Pits, Player, landing, pit_count, seed_count }

must not panic

// A move, in the order that the lights should show it.
pub data Move {
  player: Player,
  // The pit that's emptied.
  from: u8,
  // How many seeds it held.
  seeds: u8,
  // The pit that each of those seeds lands in, and then zeros. A seed travels through the pits of
  // the seeds before it.
  path: [u8; seed_count],
  // The seeds that go from each pit to the mover's store.
  captured: Pits,
  // If the move ends the game, the seeds that go from each pit to the store of the pit's owner.
  swept: Pits,
}

// Returns the pit that gets a seed after `pit` does, in a sowing that began at `from`.
pub spec fn next_pit(pit: Int, from: Int) -> Int {
  if (pit + 1) % 12 == from { (pit + 2) % 12 } else { (pit + 1) % 12 }
}

// Says that lights which show `before`, and follow the move, end up showing `after`.
pub spec fn Move.leads(self, before: Board, after: Board) -> Bool {
  @player == before.turn
    and @from < 12
    and @seeds == before.pits[@from]
    and @seeds <= 48
    and every seed in 0..@seeds {
      @path[seed] == next_pit(if seed == 0 { @from } else { @path[seed - 1] }, @from)
    }
    and every pit in 0..12 {
      after.pits[pit] + @captured[pit] + @swept[pit]
        == (if pit == @from { 0 } else { before.pits[pit] })
          + @path[..@seeds].count(at => at == pit)
    }
    and after.stores[0] - before.stores[0]
      == @swept[..6].sum() + (if @player == :child { @captured.sum() } else { 0 })
    and after.stores[1] - before.stores[1]
      == @swept[6..].sum() + (if @player == :toy { @captured.sum() } else { 0 })
}

// Says that the lights show just the rule book's captures as captures, and that the path has
// nothing after its last seed.
pub spec fn Move.is_exact(self, before: Board) -> Bool {
  @from < 12
    and every pit in 0..12 {
      @captured[pit] == before.sown(@from)[pit] - before.left(@from)[pit]
    }
    and every seed in @seeds..48 { @path[seed] == 0 }
}

// Plays a legal move, and returns what the lights should show and the board that it leads to.
pub fn trace_move(before: Board, column: Column) -> (Move, Board) {
  proved require before.is_legal(column)
  claim result.0.from == before.turn.pit(column) and result.1 == before.after(column)
  claim result.0.leads(before, before.after(column))
  claim result.0.is_exact(before)

  from = before.turn.pit(column)
  seeds = before.pits[from]
  outcome = before.outcome(column)

  move = Move {
    player: before.turn,
    from: u8(from),
    seeds,
    path: path_of(from, seeds),
    captured: difference(outcome.sown, outcome.left),
    swept: if outcome.board.is_over() { outcome.left } else { [0; pit_count] },
  }

  (move, outcome.board)
}

fn path_of(from: board.Pit, seeds: u8) -> [u8; seed_count] {
  proved require seeds <= seed_count
  claim every seed in 0..seeds {
    result[seed] == next_pit(if seed == 0 { from } else { result[seed - 1] }, from)
  }

  claim every pit in 0..pit_count {
    result[..seeds].count(at => at == pit)
      == if pit == from { 0 } else { board.share(from, seeds, pit) }
  }

  claim every seed in seeds..seed_count { result[seed] == 0 }

  var path = [u8(0); seed_count]
  for seed in 0..seeds { path[seed] = u8(landing(from, u8(seed))) }

  path
}

fn difference(more: Pits, fewer: Pits) -> Pits {
  proved require every pit in 0..pit_count { more[pit] >= fewer[pit] }
  claim every pit in 0..pit_count { result[pit] == more[pit] - fewer[pit] }
  claim result.sum() == more.sum() - fewer.sum()

  var pits = more
  for pit in 0..pit_count { pits[pit] -= fewer[pit] }
  pits
}
