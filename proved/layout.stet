// What the chip's memory holds, and how each of the driver's transfers reads or changes that. The
// layout is spelled out again, so that a slip in the driver's isn't in the claims too.
//
// Nothing here is assumed. datasheet.stet proves it of the bytes once, so that the proofs of whole
// calls needn't follow them.

pub type Memory = [u8; 48]

// The time of the next occurrence, or 0 if there's no alarm.
pub spec fn alarm_in(memory: Memory) -> Int {
  opaque

  if is_first(memory[4], memory[9]) { memory.load_le32(0) } else { memory.load_le32(5) }
}

// The interval that the alarm's tag points to, or 0 for a one-off alarm. A tag that's the same as
// the other half's was only copied from there.
pub spec fn interval_in(memory: Memory) -> u32 {
  opaque

  slot_in(memory, own_tag_in(memory))
}

pub spec fn drift_in(m: Memory) -> [u8; 13] {
  opaque

  if is_first(m[23], m[37]) {
    [m[10], m[11], m[12], m[13], m[14], m[15], m[16], m[17], m[18], m[19], m[20], m[21], m[22]]
  } else {
    [m[24], m[25], m[26], m[27], m[28], m[29], m[30], m[31], m[32], m[33], m[34], m[35], m[36]]
  }
}

// Whether a record with these marks has its value in its first half.
spec fn is_first(first_mark: u8, second_mark: u8) -> Bool { first_mark % 2 == second_mark % 2 }

spec fn tag_in(memory: Memory) -> Int {
  (if is_first(memory[4], memory[9]) { memory[4] } else { memory[9] }) / 2
}

spec fn own_tag_in(memory: Memory) -> Int {
  if memory[4] / 2 == memory[9] / 2 { 0 } else { tag_in(memory) }
}

spec fn slot_in(memory: Memory, tag: Int) -> u32 {
  match tag {
    1 => word_in(memory, 54)
    2 => word_in(memory, 58)
    else => 0
  }
}

spec fn word_in(memory: Memory, address: Int) -> u32 {
  opaque

  require 16 <= address <= 60

  memory.load_le32(address - 16)
}

pub spec fn reads_memory(memory: Memory, first: u8, bytes: [u8]) -> Bool {
  match (first, bytes.size) {
    (16, 10) => bytes[4] == memory[4]
      and bytes[9] == memory[9]
      and alarm_in(memory)
        == if is_first(bytes[4], bytes[9]) { bytes.load_le32(0) } else { bytes.load_le32(5) }
      and interval_in(memory) == slot_in(memory, own_tag_in(memory))
    (26, 28) => bytes[13] == memory[23]
      and bytes[27] == memory[37]
      and drift_in(memory)[..]
        == if is_first(bytes[13], bytes[27]) { bytes[..13] } else { bytes[14..27] }
    (54 | 58, 4) => bytes.load_le32(0) == word_in(memory, first)
    else => true
  }
}

// This only describes a write to a record's spare half, whose mark would make it current, or to an
// interval's spare slot.
pub spec fn writes_memory(
  before: Memory,
  after: Memory,
  first: u8,
  bytes: [u8],
  stored: Size,
) -> Bool {
  keeps_alarm = alarm_in(after) == alarm_in(before) and interval_in(after) == interval_in(before)
  keeps_drift = drift_in(after) == drift_in(before)
  match (first, bytes.size) {
    (16 | 21, 5) if switches(before[4], before[9], first == 16, bytes[4]) => keeps_drift
      and if stored < 5 {
        keeps_alarm
      } else {
        alarm_in(after) == bytes.load_le32(0)
          and interval_in(after)
            == if bytes[4] / 2 == tag_in(before) { 0 } else { slot_in(before, bytes[4] / 2) }
      }
    (26 | 40, 14) if switches(before[23], before[37], first == 26, bytes[13]) => keeps_alarm
      and if stored < 14 { keeps_drift } else { drift_in(after)[..] == bytes[..13] }
    (54 | 58, 4) if tag_in(before) != (if first == 54 { 1 } else { 2 }) => keeps_alarm
      and keeps_drift
      and after[4] == before[4]
      and after[9] == before[9]
      and if stored == 4 { word_in(after, first) == bytes.load_le32(0) }
    else => true
  }
}

spec fn switches(first_mark: u8, second_mark: u8, to_first: Bool, new_mark: u8) -> Bool {
  if to_first {
    not is_first(first_mark, second_mark) and is_first(new_mark, second_mark)
  } else {
    is_first(first_mark, second_mark) and not is_first(first_mark, new_mark)
  }
}
