import random
import ./board { random_move, set_up }
import ./drawn_boards { odd_board }

// A record as README.md gives it: number 9, on the hardest level, with the toy to move and to win
// within 7 moves.
const sample: Record = [
  9, 1, 3, 1, 0x78, 0x56, 0x34, 0x12, 1, 2, 3, 0, 0, 2, 1, 4, 2, 4, 5, 6, 7, 11, 13, 255, 7,
  0xf7, 0x88, 0x1d, 0x50, 9,
]

// Changes one byte of a record, and makes its check right again.
pub fn forged(take record: Record, at: Int, byte: u8) -> Record {
  record[at] = byte
  record.store_le32(25, crc.crc32(0, record[..25]))
  record
}

pub fn flipped(take record: Record, bit: Int) -> Record {
  record[bit / 8] ^= u8(1 << (bit % 8))
  record
}

test "a record is laid out as README.md says" {
  board = set_up([1, 2, 3, 0, 0, 2, 1, 4, 2, 4, 5, 6], 7, :toy, 13)
  snapshot = Snapshot { level: :hardest, luck: 0x1234_5678, board, win_within: 7 }
  expect snapshot.record(9) == sample
  expect Snapshot.of(sample) == snapshot
}

test "levels and endings have README.md's numbers" {
  (level, level_byte) = each((Level.beginner, 0), (:easy, 1), (:medium, 2), (:hardest, 3))
  (ending, ending_byte, quiet_moves) =
    each((Ending.majority, 0, 0), (:starved, 1, 5), (:endless, 2, 60), (:agreed, 3, 20))
  board = Board.of([0; 12], [30, 18], :child, u8(quiet_moves), ending) else panic("it's possible")
  record = Snapshot { level, luck: 0, board, win_within: none }.record(0)
  expect record[2] == level_byte and record[3] == 0
  expect record[23] == ending_byte and record[24] == 255
}

test "the check is the usual CRC-32" (record: Record) {
  expect check_of(record) == crc.crc32(0, record[..25])
}

test "every board of a game is read back" (level: Level, luck: u32, first: Player, number: u8) {
  var rng = random.new(luck), board = odd_board(edit rng, first)
  while not board.is_over() {
    board = board.after(random_move(board, edit rng))
    snapshot = Snapshot { level, luck, board, win_within: none }
    expect Snapshot.of(snapshot.record(number)) == snapshot
  }
}

test "a flipped bit is caught" {
  for bit in 0..record_size * 8 { expect Snapshot.of(flipped(sample, bit)) is none }
}

test "a right check doesn't excuse an unknown format, or a game that breaks the rules" {
  expect Snapshot.of(forged(sample, 4, 0)) is not none

  (at, byte) = each(
    (1, 0),
    (1, 2),
    (2, 4),
    (3, 2),
    (8, 2),
    (21, 10),
    (22, 60),
    (23, 1),
    (23, 3),
    (23, 4),
    (24, 0),
    (24, 33),
  )
  expect Snapshot.of(forged(sample, at, u8(byte))) is none
}

test "a record can't hold a longer win than its level sees" {
  (level, longest) = each((0, 1), (1, 2), (2, 2), (3, 32))
  toys_turn = forged(sample, 2, u8(level))
  for moves in 0..255 {
    record = forged(toys_turn, 24, u8(moves))
    expect (Snapshot.of(record) is not none) == (1 <= moves <= longest)
    expect (Snapshot.of(forged(record, 3, 0)) is not none) == (1 <= moves < longest)
  }
}

test "a finished game only holds a win if the toy won it" {
  toy_store: u8 = each(23, 24, 25)
  board =
    Board.of([0; 12], [48 - toy_store, toy_store], :child, 60, :endless) else panic("it's possible")
  record = Snapshot { level: :hardest, luck: 0, board, win_within: none }.record(0)
  expect (Snapshot.of(forged(record, 24, 0)) is not none) == (toy_store == 25)
}
