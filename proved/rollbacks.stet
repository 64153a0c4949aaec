// A format 1 driver (see FORMATS.md) takes a turn on the chip, whatever that held before.

import ../bus { Bus }
import ../driver/saved_alarm
import ../driver/schedules { Schedule }
import ../rtc { Time }

// Saves an alarm as that driver does, and returns what this one makes of it.
pub fn read_after_upgrade(edit chip: Registers, at: Time) -> Schedule? {
  // **A one-off alarm stays one.**
  claim succeeds and result == Schedule { next: at }

  chip.save_in_format_1(at)
  with Bus = edit chip { saved_alarm.read_schedule(saved_alarm.load()) }
}

// This driver takes that alarm away, as it does to fire it. Returns what a format 1 driver then
// finds.
pub fn read_after_second_rollback(edit chip: Registers, at: Time) -> u32 {
  // **It doesn't come back.**
  claim succeeds and result == 0

  chip.save_in_format_1(at)
  with Bus = edit chip { saved_alarm.erase(saved_alarm.load()) }
  chip.bytes.load_le32(if chip.bytes[20] == chip.bytes[25] { 16 } else { 21 })
}

// Only the memory matters here, and no transfer fails.
pub data Registers { bytes: [u8; 64] }

fn Registers.save_in_format_1(edit self, at: Time) {
  if @bytes[20] == @bytes[25] {
    @bytes.store_le32(21, u32(at))
    @bytes[25] = @bytes[20] ^ 1
  } else {
    @bytes.store_le32(16, u32(at))
    @bytes[20] = @bytes[25]
  }
}

Registers is Bus {
  fn read(self, first: u8, edit bytes: [u8]) -> Bus.read {
    bytes.copy_from(@bytes[first..first + bytes.size])
    :done
  }

  fn write(edit self, first: u8, bytes: [u8]) -> Bus.write {
    @bytes[first..first + bytes.size].copy_from(bytes)
    :done
  }
}
