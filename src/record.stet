// The bytes of a saved game. README.md gives them one by one, and later firmware has to open them.

import crc
import ./board { Board, Ending, Pits, Player, pit_count }
import ./level { Level }
import ./search { Depth }

must not panic

// How many bytes a record has, and so each slot.
export const record_size = 30

pub type Record = [u8; record_size]

const format = 1
const pits_at = 8
const check_at = 25
const polynomial: u32 = 0xedb8_8320

// The byte for no ending, or for no win.
const absent = 255

// What's kept of a game.
pub data Snapshot {
  level: Level,
  luck: u32,
  board: Board,
  // If the toy has seen a win, the most moves that it can still take. Only a search could tell
  // whether that's true.
  win_within: Depth?,
} where if win_within is some(moves) { level.could_see_win(board, moves) }

// `number` says which of two records is the newer.
pub fn Snapshot.record(self, number: u8) -> Record {
  claim result[0] == number and is_intact(result) and @is_in(result)

  var record: Record = [0; record_size]
  record[0] = number
  record[1] = format
  record[2] = u8(Int(@level))
  record[3] = u8(Int(@board.turn))
  record.store_le32(4, @luck)
  for pit in 0..pit_count { record[pits_at + pit] = @board.pits[pit] }
  record[20] = @board.stores[0]
  record[21] = @board.stores[1]
  record[22] = @board.quiet_moves
  record[23] = if @board.ending is some(ending) { u8(Int(ending)) } else { absent }
  record[24] = @win_within else absent
  record.store_le32(check_at, check_of(record))

  // A write that's cut short doesn't get this far, so the two ends then differ.
  record[record_size - 1] = number
  record
}

// Returns the game that a record holds, or none if the record isn't good.
pub fn Snapshot.of(record: Record) -> Snapshot? {
  claim if result is some(snapshot) { is_intact(record) and snapshot.is_in(record) }
  claim every snapshot: Snapshot {
    if is_intact(record) and snapshot.is_in(record) { result == snapshot }
  }

  if record[1] != format or record[record_size - 1] != record[0] { return none }
  if record.load_le32(check_at) != check_of(record) { return none }

  level = try Level.all.get(record[2])
  turn = try Player.all.get(record[3])
  var pits: Pits = [0; pit_count]
  for pit in 0..pit_count { pits[pit] = record[pits_at + pit] }
  ending: Ending? = if record[23] == absent { none } else { try Ending.all.get(record[23]) }
  board = try Board.of(pits, [record[20], record[21]], turn, record[22], ending)

  win_within: Depth? = if record[24] == absent { none } else { try Depth.of(record[24]) }
  if win_within is some(moves) and not level.could_see_win(board, moves) { return none }
  Snapshot { level, luck: record.load_le32(4), board, win_within }
}

// Says that a record is in format 1, that its two ends match, and that its check is right.
pub spec fn is_intact(record: Record) -> Bool {
  record[1] == 1
    and record[0] == record[29]
    and record.load_le32(25) == crc.crc32_of(0, record[..25])
}

// Says that a record's bytes spell this game, as README.md's table has it.
pub spec fn Snapshot.is_in(self, record: Record) -> Bool {
  record[2] == match @level {
    :beginner => 0
    :easy => 1
    :medium => 2
    :hardest => 3
  }
    and record[3] == (if @board.turn == :child { 0 } else { 1 })
    and record.load_le32(4) == @luck
    and (every pit in 0..12 { record[8 + pit] == @board.pits[pit] })
    and record[20] == @board.stores[0]
    and record[21] == @board.stores[1]
    and record[22] == @board.quiet_moves
    and record[23] == match @board.ending {
      some(:majority) => 0
      some(:starved) => 1
      some(:endless) => 2
      some(:agreed) => 3
      none => 255
    }
    and record[24] == (@win_within else 255)
}

// Changing any one byte of a good record spoils it, and so does flipping one bit.
pub proof fn one_changed_byte_is_caught(good: Record, altered: Record, at: Int) {
  require 0 <= at < 30 and altered[at] != good[at]
  require every other in 0..30 { other == at or altered[other] == good[other] }
  claim Snapshot.of(good) is none or Snapshot.of(altered) is none

  if at < 25 { crc.crc32_shows_change(0, good[..25], at, altered[at]) }
}

// Returns the CRC-32 of the bytes before the check. It goes a bit at a time, since the tables of
// std's `crc` are larger than this whole library.
fn check_of(record: Record) -> u32 {
  claim result == crc.crc32_of(0, record[..25])

  var register = u32.max_value()
  for at in 0..check_at {
    invariant register == crc.Crc.register_after(u32.max_value(), polynomial, record[..25], at)

    register ^= record[at]
    spec before = register
    for bit in 0..8 {
      invariant register == crc.Crc.shift_bits(before, polynomial, bit)

      register = (register >> 1) ^ (polynomial *% (register & 1))
    }
  }

  ~register
}
