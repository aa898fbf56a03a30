// Draws boards at random for the other tests. Each maker aims at one kind of position.

import random
import ./board { Board, Pits, Player, pit_count, random_move, row_size, seed_count, set_up }

// Gives the toy the seeds that are in neither the pits nor the child's store. Returns none unless
// that makes a game in progress.
fn with_stores(pits: Pits, child_store: Int, turn: Player) -> Board? {
  toy_store = try u8.of(seed_count - child_store - pits.sum(seeds => Int(seeds)))
  Board.of(pits, [u8(child_store), toy_store], turn, 0, none)
}

// Plays a random game, and returns the board from `moves_back` moves before its last.
pub fn board_near_end(seed: u32, moves_back: Int) -> Board {
  var rng = random.new(seed), boards = List<Board>(), board = Board.new(:child)
  while not board.is_over() {
    boards.push(board)
    board = board.after(random_move(board, edit rng))
  }

  boards[max(boards.size - 1 - moves_back, 0)]
}

// Sets up the toy's turn with a heap in each row, and few other seeds. Sowing a heap moves many
// seeds between the rows, and the player may have little else to play.
pub fn heaped_board(edit rng: random.Rng) -> Board {
  loop {
    var pits: Pits = [0; pit_count]
    for player in Player.all {
      for _ in 0..rng.below(6) { pits[player.pit(rng.below(row_size))] += 1 }
      pits[player.pit(rng.below(row_size))] += u8(6 + rng.below(30))
    }

    if with_stores(pits, rng.below(25), :toy) is some(board) { return board }
  }
}

// Sets up a game of a kind that random play seldom reaches, such as one with a large heap, a row of
// ones and twos, an empty row, or a long time since the last capture.
pub fn odd_board(edit rng: random.Rng, turn: Player) -> Board {
  loop {
    var pits: Pits = [0; pit_count]
    for player in Player.all {
      most = rng.below(4)
      for column in 0..row_size { pits[player.pit(column)] = u8(max(most - rng.below(2), 0)) }
    }

    pits[rng.below(pit_count)] += u8(rng.below(if rng.chance(0.5) { 36 } else { 7 }))
    if with_stores(pits, rng.below(25), turn) is some(board) {
      return set_up(pits, board.stores[0], turn, quiet_moves: u8(min(rng.below(80), 59)))
    }
  }
}

// Sets up the toy's turn with a row that's mostly open to capture. Either row may have a heap.
pub fn exposed_board(edit rng: random.Rng) -> Board {
  loop {
    var pits: Pits = [0; pit_count]
    for column in 0..6 {
      pits[column] = u8(if rng.chance(0.5) { 8 + rng.below(4) - column } else { rng.below(3) })
      pits[column + 6] = u8(rng.below(3))
    }

    for _ in 0..rng.below(3) { pits[rng.below(12)] += 11 }
    if with_stores(pits, rng.below(25), :toy) is some(board) { return board }
  }
}

// Sets up the toy's turn in a close game where the child has little but their last pit. Sowing that
// can leave a row that the toy can't feed, so a capture can end the game with any result.
pub fn starving_board(edit rng: random.Rng) -> Board {
  loop {
    var pits: Pits = [0; pit_count]
    for pit in 0..rng.below(3) { pits[pit] = u8(1 + rng.below(2)) }
    pits[5] = u8(1 + rng.below(6))
    for pit in 6..12 { pits[pit] = u8(rng.below(3)) }
    pits[6 + rng.below(6)] += u8(rng.below(5))

    if with_stores(pits, 15 + rng.below(10), :toy) is some(board) { return board }
  }
}
