// The times and the chips that the tests start from, and the steps that many of them take.

import time
import ../../bus { Bus }
import ../../rtc { Correction, Driver, Time }
import ../../simulator { Chip, CrystalError }
import ./calls
import ./registers

pub const day = 86_400
pub const start: Time = 1_800_000_000        // 2027-01-15 08:00:00
pub const march_first: Time = 1_803_859_200  // 2027-03-01 00:00:00

// Reads a time such as "2027-01-06T12:00:00Z".
pub fn at(text: Str) -> Time { (time.parse(text) else panic("not a time")).seconds() }

// Returns a healthy chip that has just ticked to `now`.
pub fn chip_at(now: Time, crystal_error: CrystalError = 0) -> Chip {
  moment = Moment.from_seconds(now)
  date = time.date(moment)
  clock = time.time_of_day(moment)
  numbers: List<Int> = [
    clock.second,
    clock.minute,
    clock.hour,
    date.day,
    date.month,
    date.year % 100,
  ]

  var chip = Chip(crystal_error)
  chip.poke(registers.time, numbers.map(number => u8(number / 10 * 16 + number % 10)))
  chip.poke(registers.status, [0])
  chip
}

// Returns a new chip whose first measurement has just begun.
pub fn started_chip(crystal_error: CrystalError) -> Chip {
  var chip = Chip(crystal_error)
  expect correct_after(edit chip, 0s).lesson == :lost_time
  expect correct_after(edit chip, 0s).lesson == :started
  chip
}

// Returns a chip that's part of the way through a measurement.
pub fn measuring_chip(crystal_error: CrystalError) -> Chip {
  var chip = chip_at(start, crystal_error)
  expect correct_after(edit chip, 0s).lesson == :started
  expect correct_after(edit chip, 48h).lesson == :measuring
  chip
}

// For a chip whose simulation began at `start`.
pub fn true_time(chip: Chip) -> Time { start + chip.elapsed.seconds() }

// How many seconds fast the chip is.
pub fn chip_error(edit chip: Chip) -> Int {
  reading = with Bus = edit chip { Driver().now() }
  reading.time - true_time(chip)
}

// Each call has a new driver, so whatever is learned has to be kept in the chip.
pub fn correct_after(edit chip: Chip, wait: Duration, ahead: Int = 0) -> Correction {
  chip.pass(wait)
  reference = true_time(chip) + ahead
  with Bus = edit chip { Driver().correct(reference) }
}

// Sets the time this many seconds ahead of the true time, with a new driver.
pub fn set_after(edit chip: Chip, wait: Duration, ahead: Int) {
  chip.pass(wait)
  time = true_time(chip) + ahead
  with Bus = edit chip { Driver().set_time(time) }
}

pub fn is_near(correction: Correction, ppb: Int, within: Int) -> Bool {
  correction.drift_ppb is some(estimate) and (estimate - ppb).abs() <= within
}

pub fn trim_of(chip: Chip) -> i8 { i8.wrap(chip.peek(registers.trim)) }

pub fn is_held(chip: Chip) -> Bool { chip.peek(registers.hold) == 1 }

// Puts the estimate out of range in both halves of the drift record, by the top byte of its ppb.
pub fn damage_estimate(edit chip: Chip) {
  for half in [registers.drift_first_half, registers.drift_second_half] {
    chip.poke(half + 3, [0x40])
  }
}

// Makes a setting that fails just after its hold has begun.
pub fn leave_half_set(edit chip: Chip, has_alarm: Bool = false) {
  chip.plan(:cut(0), skip: calls.set_time.with_alarm(has_alarm).position(:hold) + 1)
  with Bus = edit chip { expect Driver().set_time(start) fails :bus_failed }
  expect is_held(chip)
}
