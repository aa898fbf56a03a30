// Keeps records in the firmware's two slots, so that a write which is cut short never spoils the
// newest one.

import ./record { Record, Snapshot, record_size }

must not panic

pub type Slot = first | second

// A record, and the slot that it should be written to, from its first byte to its last.
pub data Write { slot: Slot, record: Record }

pub type NoGame = nothing_saved | damaged

// A good record, and where it is.
data Saved { slot: Slot, number: u8, snapshot: Snapshot }

// Returns the game in the newest good record.
pub fn load(first: Record, second: Record) -> Snapshot fails NoGame {
  claim succeeds == (Snapshot.of(first) is not none or Snapshot.of(second) is not none)
  claim if succeeds { last_saved(first, second) == result }

  if newest(first, second) is some(saved) { return saved.snapshot }
  fail if is_blank(first) and is_blank(second) { :nothing_saved } else { :damaged }
}

// Returns the write that makes `snapshot` the newest game, or none if it already is.
pub fn write_for(snapshot: Snapshot, first: Record, second: Record) -> Write? {
  claim is_safe_save(result, snapshot, first, second)

  var slot = Slot.first, number: u8 = 0
  if newest(first, second) is some(saved) {
    if saved.snapshot == snapshot { return none }
    slot = if saved.slot == :first { :second } else { :first }
    number = saved.number +% 1
  }

  // A record starts and ends with its number. If the slot already ended with that, part of a write
  // could pass for a record, as when it mends a damaged one.
  replaced = if slot == :first { first } else { second }
  if replaced[record_size - 1] == number { number = number +% 1 }
  Write { slot, record: snapshot.record(number) }
}

// The game in the newest good record, as README.md says to find it.
pub spec fn last_saved(first: Record, second: Record) -> Snapshot? {
  if 1 <= (second[0] + 256 - first[0]) % 256 <= 127 {
    Snapshot.of(second) else Snapshot.of(first)
  } else {
    Snapshot.of(first) else Snapshot.of(second)
  }
}

// Says that there's a write just when the last game saved isn't `snapshot`. Once it's done that one
// is, and until then nothing has changed.
pub spec fn is_safe_save(write: Write?, snapshot: Snapshot, first: Record, second: Record) -> Bool {
  before = last_saved(first, second)
  Write { slot, record } = write else return before == snapshot

  before != snapshot
    and if slot == :first {
      last_saved(record, second) == snapshot and every cut: Record {
        if is_cut(first, record, cut) { last_saved(cut, second) == before }
      }
    } else {
      before is not none and last_saved(first, record) == snapshot and every cut: Record {
        if is_cut(second, record, cut) { last_saved(first, cut) == before }
      }
    }
}

// Says that a slot which held `before` holds `cut` after only part of `record` was written to it.
spec fn is_cut(before: Record, record: Record, cut: Record) -> Bool {
  any written in 0..30 {
    every at in 0..30 {
      cut[at] == if at < written { record[at] } else { before[at] }
    }
  }
}

fn newest(first: Record, second: Record) -> Saved? {
  in_first = Snapshot.of(first)

  // Numbers go on from 255 to 0, so the newer is the one that's a little ahead.
  is_second_ahead = 0 < second[0] -% first[0] < 128
  if Snapshot.of(second) is some(snapshot) and (in_first is none or is_second_ahead) {
    return Saved { slot: :second, number: second[0], snapshot }
  }

  Saved { slot: :first, number: first[0], snapshot: try in_first }
}

fn is_blank(slot: Record) -> Bool {
  slot.all(byte => byte == 0) or slot.all(byte => byte == 0xff)
}
