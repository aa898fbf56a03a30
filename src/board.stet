// The rules of oware, as the abapa game has them.
//
// Seeds travel counterclockwise, from each pit to the one with the next number:
//
//     toy     11 10  9  8  7  6
//     child    0  1  2  3  4  5

pub const row_size = 6
pub const pit_count = 12
pub const seed_count = 48

pub type Pit = Int where 0 <= it < pit_count

// A pit's place in its row, counted from its owner's left.
pub type Column = Int where 0 <= it < row_size

// The number of seeds in each pit.
pub type Pits = [u8; pit_count]

pub type Player = child | toy

pub fn Player.other(self) -> Player {
  if self == :child { :toy } else { :child }
}

pub fn Player.pit(self, column: Column) -> Pit { Int(self) * row_size + column }

pub fn owner(pit: Pit) -> Player {
  if pit < row_size { :child } else { :toy }
}

// Returns the pit where a seed from `from` lands, counting the seeds from 0. Sowing skips the pit
// that it started from, so a lap has 11 pits.
pub fn landing(from: Pit, seed: u8) -> Pit { (from + 1 + seed % (pit_count - 1)) % pit_count }

// Empties a pit, and drops its seeds one by one into the pits that follow.
pub fn sow(edit pits: Pits, from: Pit) {
  seeds = replace(edit pits[from], 0)
  for seed in 0..seeds { pits[landing(from, u8(seed))] += 1 }
}

pub fn row_seeds(pits: Pits, player: Player) -> Int {
  var seeds = 0
  for column in 0..row_size { seeds += pits[player.pit(column)] }
  seeds
}

// Takes what's captured from `victim` by a sowing that ended in `last`, and returns how many seeds
// that is. It's the unbroken run of twos and threes in the victim's row that ends there.
pub fn capture(edit pits: Pits, last: Pit, victim: Player) -> Int {
  if owner(last) != victim { return 0 }

  var first: Int = last + 1, seeds = 0
  while first > victim.pit(0) and pits[first - 1] is 2 | 3 {
    first -= 1
    seeds += pits[first]
  }

  // A grand slam would leave the victim nothing to play, so it captures nothing.
  if seeds == 0 or seeds == row_seeds(pits, victim) { return 0 }

  for pit in first..last + 1 { pits[pit] = 0 }
  seeds
}
