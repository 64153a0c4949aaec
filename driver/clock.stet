// Reads and writes the time, which may tick between any two bytes.
//
// One transfer gives the six time registers, the second again and the status. Only a change of
// minute can tear the date, and that's just when the later second is the smaller. So a tick at any
// other second costs nothing, and a change of minute costs one more transfer.

import ../bus { Bus }
import ./calendar { Time, from_bcd, from_digits, to_digits }
import ./transfers {
  Problem, hold_register, read_registers, status_register, time_register, write_registers,
}

// The second attempt only fails if it's held up until the next change of minute. The limit keeps a
// broken chip from hanging its caller.
const max_attempts = 3

const stopped_bit: u8 = 1
const battery_bit: u8 = 2
const held_bit: u8 = 4

pub data Reading {
  time: Time,

  // The backup battery has failed at some point since the warning was last cleared.
  battery_failed: Bool,

  // The oscillator has stopped since the time was last set, so `time` may be far behind.
  lost_time: Bool,
}

// The time registers, the second again and the status.
type Frame = [u8; 8]

pub fn read_clock() -> Reading {
  // **Untorn.** Whenever the chip ticked, the result is the time that it held at the first byte.
  claim if succeeds {
    last Bus.read(first, frame) returned :done
      and first == time_register
      and frame.size == 8
      and every instants: [Time; 7] {
        if was_read_at(frame, instants) { result.time == instants[0] }
      }
  }

  // The warnings are the chip's own, and a time that's half set is never returned.
  claim if succeeds {
    last Bus.read(_, frame) returned :done
      and frame.size == 8
      and frame[7]
        == (if result.lost_time { 1 } else { 0 }) + if result.battery_failed { 2 } else { 0 }
  }

  claim Bus.read.calls.size <= 3
  claim never uses Bus.write

  for _ in 0..max_attempts {
    if decode(read_registers<8>(time_register)) is some(reading) { return reading }
  }

  fail Problem.unsteady
}

// Returns the clock as it was at the first transfer, in as many attempts as `read_clock` makes.
// It's exact unless a pause lets a change of minute go by with no frame torn.
pub fn read_clock_at_start() -> Reading {
  claim Bus.read.calls.size <= 3
  claim never uses Bus.write

  first = read_registers<8>(time_register)
  if decode(first) is some(reading) { return reading }

  // Each attempt that's torn saw one change of minute.
  for torn_attempts in 1..max_attempts {
    if decode(read_registers<8>(time_register)) is some(later) {
      return rebuild_torn_reading(first, later.time, minute_changes: torn_attempts)
    }
  }

  fail Problem.unsteady
}

// Returns what a torn frame would have said. It still has the right second and status. The rest
// comes from a later time, less the changes of minute since the frame began.
fn rebuild_torn_reading(torn: Frame, later: Time, minute_changes: Size) -> Reading {
  claim if succeeds { result.lost_time == (torn[7] % 2 == 1) }
  claim every instants: [Time; 7] {
    if was_read_at(torn, instants) and instants[0] / 60 + minute_changes <= later / 60 {
      succeeds and result.time == (later / 60 - minute_changes) * 60 + instants[0] % 60
    }
  }

  claim if succeeds and minute_changes > 0 { result.time < later }

  second = from_bcd(torn[0]) else fail Problem.garbled
  if second > 59 { fail Problem.garbled }

  time = Time.of((later / 60 - minute_changes) * 60 + second) else fail Problem.garbled
  with_warnings(time, torn[7])
}

// Returns none if the minute changed during the read.
fn decode(frame: Frame) -> Reading? {
  // A working chip's frame is accepted, unless the minute really did change.
  claim every instants: [Time; 7] {
    if was_read_at(frame, instants) and frame[7] <= 3 {
      succeeds and (result is none) == (instants[0] / 60 != instants[6] / 60)
    }
  }

  claim every instants: [Time; 7] {
    if was_read_at(frame, instants) and succeeds and result is some(reading) {
      reading.time == instants[0]
    }
  }

  // The status decides the warnings, and whether the time is half set.
  claim (fails :not_set) == (4 <= frame[7] <= 7)
  claim if succeeds and result is some(reading) {
    frame[7] == (if reading.lost_time { 1 } else { 0 }) + if reading.battery_failed { 2 } else { 0 }
  }

  prove every instants: [Time; 7] {
    if was_read_at(frame, instants) { is_sound(frame, instants) }
  } by {
    if was_read_at(frame, instants) { seconds_reveal_a_tear(frame, instants) }
  }

  status = frame[7]
  if status > (stopped_bit | battery_bit | held_bit) { fail Problem.garbled }
  if (status & held_bit) != 0 { fail Problem.not_set }

  // Bytes of decimal digits are in the same order as their numbers.
  if frame[6] < frame[0] { return none }

  digits = [frame[0], frame[1], frame[2], frame[3], frame[4], frame[5]]
  with_warnings(from_digits(digits) else fail Problem.garbled, status)
}

fn with_warnings(time: Time, status: u8) -> Reading {
  Reading {
    time,
    battery_failed: (status & battery_bit) != 0,
    lost_time: (status & stopped_bit) != 0,
  }
}

pub data Status { is_held: Bool, has_stopped: Bool }

// Unlike `read_clock`, this works whatever the chip holds.
pub fn read_status() -> Status {
  status = read_registers<1>(status_register)[0]
  Status { is_held: (status & held_bit) != 0, has_stopped: (status & stopped_bit) != 0 }
}

// Holds the time still, so that it can be written. The hold also marks a change as unfinished: if
// the change is cut short, the chip stays held, and nothing trusts its time until it's set again.
pub fn hold() { write_registers(hold_register, [1]) }

pub fn release() { write_registers(hold_register, [0]) }

// Only call this during a hold, when the digits can't tear.
pub fn read_held_time() -> Time {
  from_digits(read_registers<6>(time_register)) else fail Problem.garbled
}

// Only call this during a hold.
pub fn write_time(time: Time) { write_registers(time_register, to_digits(time)) }

pub fn clear_stopped_flag() { write_registers(status_register, [stopped_bit]) }

pub fn clear_battery_flag() { write_registers(status_register, [battery_bit]) }

// What the proofs assume of the chip: each byte comes from the time that it held at some instant,
// in order, and the transfer takes less than a minute. (The datasheet promises one second.)
pub spec fn was_read_at(frame: [u8], instants: [Time; 7]) -> Bool {
  opaque

  frame.size == 8
    and instants[6] - instants[0] < 60
    and (every i in 0..6 { instants[i] <= instants[i + 1] })
    and (every i in 0..6 { frame[i] == to_digits(instants[i])[i] })
    and frame[6] == to_digits(instants[6])[0]
}

// The seconds go down just when the minute changed, and otherwise the digits are all of one time.
spec fn is_sound(frame: Frame, instants: [Time; 7]) -> Bool {
  (frame[6] < frame[0]) == (instants[0] / 60 != instants[6] / 60)
    and if frame[6] >= frame[0] {
      every i in 0..6 { frame[i] == to_digits(instants[0])[i] }
    }
}

proof fn seconds_reveal_a_tear(frame: Frame, instants: [Time; 7]) {
  require was_read_at(frame, instants)
  claim is_sound(frame, instants)

  // In less than a minute, the second can only go down by passing 59.
  prove (frame[6] < frame[0]) == (instants[6] % 60 < instants[0] % 60)

  if instants[0] / 60 == instants[6] / 60 {
    prove every i in 1..6 { frame[i] == to_digits(instants[0])[i] } by {
      only_the_second_differs(instants[0], instants[i])
    }
  }
}

proof fn only_the_second_differs(a: Time, b: Time) {
  require a / 60 == b / 60
  claim every i in 1..6 { to_digits(a)[i] == to_digits(b)[i] }
}
