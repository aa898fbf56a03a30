// The bytes of a saved game. README.md gives them one by one, and later firmware has to open them.

import ./board { Board, Ending, Pits, Player, pit_count }
import ./level { Level }
import ./search { Depth }

must not panic

// How many bytes a record has, and so each slot.
export const record_size = 30

pub type Record = [u8; record_size]

const format = 1
const pits_at = 8
const check_at = 25

// The byte for no ending, or for no win.
const absent = 255

// What's kept of a game.
pub data Snapshot {
  level: Level,
  luck: u32,
  board: Board,
  // If the toy has seen a win, the most moves that it can still take. Only a search could tell
  // whether that's true.
  win_within: Depth?,
} where if win_within is some(moves) { level.could_see_win(board, moves) }

// `number` says which of two records is the newer.
pub fn Snapshot.record(self, number: u8) -> Record {
  var record: Record = [0; record_size]
  record[0] = number
  record[1] = format
  record[2] = u8(Int(@level))
  record[3] = u8(Int(@board.turn))
  record.store_le32(4, @luck)
  for pit in 0..pit_count { record[pits_at + pit] = @board.pits[pit] }
  record[20] = @board.stores[0]
  record[21] = @board.stores[1]
  record[22] = @board.quiet_moves
  record[23] = if @board.ending is some(ending) { u8(Int(ending)) } else { absent }
  record[24] = @win_within else absent
  record.store_le32(check_at, check_of(record))

  // A write that's cut short doesn't get this far, so the two ends then differ.
  record[record_size - 1] = number
  record
}

// Returns the game that a record holds, or none if the record isn't good.
pub fn Snapshot.of(record: Record) -> Snapshot? {
  if record[1] != format or record[record_size - 1] != record[0] { return none }
  if record.load_le32(check_at) != check_of(record) { return none }

  level = try Level.all.get(record[2])
  turn = try Player.all.get(record[3])
  var pits: Pits = [0; pit_count]
  for pit in 0..pit_count { pits[pit] = record[pits_at + pit] }
  ending: Ending? = if record[23] == absent { none } else { try Ending.all.get(record[23]) }
  board = try Board.of(pits, [record[20], record[21]], turn, record[22], ending)

  win_within: Depth? = if record[24] == absent { none } else { try Depth.of(record[24]) }
  if win_within is some(moves) and not level.could_see_win(board, moves) { return none }
  Snapshot { level, luck: record.load_le32(4), board, win_within }
}

// Returns the CRC-32 of the bytes before the check. It goes a bit at a time, since the tables of
// std's `crc` are larger than this whole library.
fn check_of(record: Record) -> u32 {
  var register = u32.max_value()
  for at in 0..check_at {
    register ^= record[at]
    for _ in 0..8 { register = (register >> 1) ^ (0xedb8_8320 * (register & 1)) }
  }

  ~register
}
