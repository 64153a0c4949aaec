// The chip's register addresses, and transfers that fail when the bus does.

import ../bus { Bus }

pub const time_register: u8 = 0
pub const status_register: u8 = 7
pub const hold_register: u8 = 8
pub const trim_register: u8 = 9
pub const wake_register: u8 = 10

// Where the driver's records are in the chip's memory.
pub const alarm_record: u8 = 16
pub const drift_record: u8 = 26
pub const interval_slots: u8 = 54

pub type Problem =
  | bus_failed  // A transfer failed. The call may have taken effect, and is safe to repeat.
  | garbled     // The chip gave bytes that a working one never holds.
  | unsteady    // The minute changed during every attempt to read the time.
  | not_set     // Setting the time was interrupted, so it has to be set again.

Problem is Shown {
  fn text(self) -> Text {
    match self {
      :bus_failed => "a transfer to or from the clock chip failed"
      :garbled => "the clock chip's registers make no sense"
      :unsteady => "the minute changed during every attempt to read the clock"
      :not_set => "the clock was left half set, and has to be set again"
    }
  }
}

pub fn read_registers<size>(first: u8) -> [u8; size] {
  var bytes = [u8(0); size]
  if Bus.read(first, edit bytes) is :failed { fail Problem.bus_failed }
  bytes
}

pub fn write_registers(first: u8, bytes: [u8]) {
  if Bus.write(first, bytes) is :failed { fail Problem.bus_failed }
}
