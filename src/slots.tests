import ./board { Board }
import ./record { flipped, forged }

// The firmware's lasting memory.
pub data Memory { first: Record = [0xff; record_size], second: Record = [0xff; record_size] }

// Writes a record, or just its first bytes if the power is cut.
pub fn Memory.put(edit self, write: Write, bytes: Int = record_size) {
  edit slot = if write.slot == :first { @first } else { @second }
  slot[..bytes].copy_from(write.record[..bytes])
}

// These games only differ in their luck.
fn game(luck: Int) -> Snapshot {
  Snapshot { level: :easy, luck: u32(luck), board: Board.new(:child), win_within: none }
}

fn Memory.write_for(self, luck: Int) -> Write {
  write_for(game(luck), @first, @second) else panic("there's something to write")
}

fn Memory.luck(self) -> Int? {
  snapshot = load(@first, @second) catch _ { return none }
  snapshot.luck
}

test "saves take turns in the slots, and the last is loaded, however many there have been" {
  var memory = Memory { first: [each(0, 0xff); record_size], second: [each(0, 0xff); record_size] }
  for luck in 0..1000 {
    write = memory.write_for(luck)
    expect Int(write.slot) == luck % 2
    memory.put(write)
    expect load(memory.first, memory.second) == game(luck)
    expect write_for(game(luck), memory.first, memory.second) is none
  }
}

test "a game that's only in the older record is written again" {
  var memory = Memory {}
  for luck in [1, 2, 1] { memory.put(memory.write_for(luck)) }
  expect memory.luck() == 1
}

test "the newer record is the one that README.md says" {
  for ahead in 0..256 {
    memory = Memory { first: game(1).record(200), second: game(2).record(u8.wrap(200 + ahead)) }
    expect memory.luck() == if 1 <= ahead <= 127 { 2 } else { 1 }
  }
}

test "only blank slots mean that nothing was saved" {
  blank: Record = [each(0, 0xff); record_size]
  expect load(blank, [each(0, 0xff); record_size]) fails :nothing_saved

  var mixed: Record = [0; record_size]
  mixed[record_size - 1] = 0xff
  bad = each(mixed, [1; record_size], flipped(blank, 77), forged(game(1).record(0), 1, 2))
  expect load(blank, bad) fails :damaged
  expect load(bad, blank) fails :damaged
}

test "part of a write doesn't bring a damaged record back" {
  var memory = Memory {}
  for luck in [1, 2, 3] { memory.put(memory.write_for(luck)) }
  for bit in 0..record_size * 8 {
    damaged = Memory { ..memory, first: flipped(memory.first, bit) }
    for bytes in 0..=record_size {
      var cut = copy damaged
      cut.put(damaged.write_for(4), bytes)
      expect cut.luck() == if bytes == record_size { 4 } else { 2 }
    }
  }
}

type Cut = u8 where it < record_size
type Bit = u8 where it < record_size * 8
type Event = save | cut_save(Cut) | flip(Slot, Bit)

test "after any cuts and damage, a write gives the new game or the last" (events: List<Event>) {
  var memory = Memory {}
  for luck, event in events {
    before = memory.luck()
    match event {
      :save => {
        memory.put(memory.write_for(luck))
        expect memory.luck() == luck
      }
      :cut_save(bytes) => {
        memory.put(memory.write_for(luck), bytes)
        expect memory.luck() == before
      }
      :flip(:first, bit) => memory.first = flipped(memory.first, bit)
      :flip(:second, bit) => memory.second = flipped(memory.second, bit)
    }
  }
}
