// Keeps a small value in the chip's memory, so that a write that's cut short leaves the old one.
//
// A record has two halves, each a value and then a mark. The first half is current while the
// marks' lowest bits are equal, and otherwise the second is. A save writes the spare half in one
// transfer, whose last byte is the mark that makes it current. A new chip's record is all zeros.
//
// The rest of a mark is a tag, which is saved along with the value.

import ./transfers { read_registers, write_registers }

pub type Address = u8 where 16 <= it < 64
pub type Tag = u8 where it < 128

// It's unique because a second save would write over the current half.
pub unique type Record<size> { address: Address, memory: [u8; 2 * size + 2] } where size <= 23

pub fn Record.load<size>(address: Address) -> Record<size> {
  require size <= 23

  Record { address, memory: read_registers<2 * size + 2>(address) }
}

pub fn Record.value<size>(self) -> [u8; size] { current_value<size>(@memory) }

pub fn Record.tag<size>(self) -> Tag { current_tag<size>(@memory) }

// This is always true after a format 1 driver's save. See FORMATS.md.
pub fn Record.has_equal_tags<size>(self) -> Bool { @memory[size] / 2 == @memory[2 * size + 1] / 2 }

pub fn Record.save<size>(take self, value: [u8; size], tag: Tag = 0) {
  (offset, half) = plan_save<size>(@memory, value, tag)
  write_registers(@address + u8(offset), half)
}

fn is_first_current<size>(memory: [u8; 2 * size + 2]) -> Bool {
  memory[size] % 2 == memory[2 * size + 1] % 2
}

fn current_tag<size>(memory: [u8; 2 * size + 2]) -> Tag {
  memory[if is_first_current<size>(memory) { size } else { 2 * size + 1 }] / 2
}

fn current_value<size>(memory: [u8; 2 * size + 2]) -> [u8; size] {
  claim result[..]
    == if memory[size] % 2 == memory[2 * size + 1] % 2 {
      memory[..size]
    } else {
      memory[size + 1..2 * size + 1]
    }

  offset = if is_first_current<size>(memory) { 0 } else { size + 1 }
  var value = [u8(0); size]
  value.copy_from(memory[offset..offset + size])
  value
}

// Returns where the spare half starts, and what to write there.
fn plan_save<size>(
  memory: [u8; 2 * size + 2],
  value: [u8; size],
  tag: Tag,
) -> (Size, [u8; size + 1]) {
  claim result.1[..size] == value and result.1[size] / 2 == tag
  claim if memory[size] % 2 == memory[2 * size + 1] % 2 {
    result.0 == size + 1 and result.1[size] % 2 != memory[size] % 2
  } else {
    result.0 == 0 and result.1[size] % 2 == memory[2 * size + 1] % 2
  }

  (offset, bit) = if is_first_current<size>(memory) {
    (size + 1, 1 - memory[size] % 2)
  } else {
    (0, memory[2 * size + 1] % 2)
  }

  var half = [tag * 2 + bit; size + 1]
  half[..size].copy_from(value)
  (offset, half)
}
