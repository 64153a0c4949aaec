// What true corrections learn and trim away, through stops, failures and damage.

import ../bus { Bus }
import ../rtc { Correction, Driver, Lesson, Reading }
import ../simulator { Chip }
import ./helpers/calls
import ./helpers/chips {
  at, chip_at, chip_error, correct_after, damage_estimate, day, is_near, leave_half_set,
  measuring_chip, start, started_chip, trim_of, true_time,
}
import ./helpers/registers

test "a month's drift is learned and trimmed away" {
  ppb = each(-127_000, -35_400, 0, 800, 20_000, 128_000)
  var chip = Chip(ppb)
  expect correct_after(edit chip, 0s)
    == Correction { error: none, lesson: :lost_time, drift_ppb: none }
  expect correct_after(edit chip, 1h).lesson == :started

  correction = correct_after(edit chip, 24h * 30)
  expect correction.lesson == :learned and is_near(correction, ppb, 800)
  expect correction.error is some(error) and (error - ppb * 30 * day / 1_000_000_000).abs() <= 1

  chip.pass(24h * 30)
  expect chip_error(edit chip).abs() <= 3
}

test "a crystal beyond the trim's reach gets all the trim there is" {
  (ppb, trim) = each((200_000, -128), (-200_000, 127))
  var chip = measuring_chip(ppb)
  for _ in 0..3 { expect is_near(correct_after(edit chip, 24h * 30), ppb, 800) }
  expect trim_of(chip) == trim
}

test "a correction that finds the chip right still saves what it learns, and trims" {
  var chip = measuring_chip(50_000)  // The correction after two days took 8 seconds off.
  chip.crystal_error = 0
  expect correct_after(edit chip, 24h * 8)
    == Correction { error: 0, lesson: :learned, drift_ppb: 9259 }
  expect trim_of(chip) == -9
  expect correct_after(edit chip, 1h)
    == Correction { error: 0, lesson: :measuring, drift_ppb: 9259 }
}

test "a stop at any point in a correction isn't taken for drift" {
  var chip = measuring_chip(10_000)
  if each(true, false) { chip.stop_for(1s) }
  chip.plan(:stop(20s), skip: each(0..calls.correct_stopped.count()))
  _ = correct_after(edit chip, 24h)
  correction = correct_after(edit chip, 24h * 5)
  expect correction.drift_ppb is none or is_near(correction, 10_000, 6000)
}

test "a stop keeps what was learned before it" {
  var chip = measuring_chip(30_000)
  learned = correct_after(edit chip, 24h * 20).drift_ppb
  chip.stop_for(24h * 400)
  expect correct_after(edit chip, 0s).drift_ppb == learned and learned is not none
  expect trim_of(chip) == -30 and chip_error(edit chip).abs() <= 1
}

test "a correction that's cut short anywhere doesn't spoil the estimate" {
  var chip = measuring_chip(60_000)
  has_stopped = each(true, false)
  if has_stopped { chip.stop_for(20s) }
  chip.pass(24h * 3)
  call = if has_stopped { calls.correct_stopped } else { calls.correct }
  stored = each(0, 1, 3, calls.drift_save_size - 1, calls.drift_save_size)
  chip.plan(:cut(stored), skip: each(0..call.count()))
  reference = true_time(chip)
  with Bus = edit chip { expect Driver().correct(reference) fails :bus_failed }

  for _ in 0..2 { _ = correct_after(edit chip, 10s) }
  expect is_near(correct_after(edit chip, 24h * 10), 60_000, 2400)
  expect chip_error(edit chip).abs() <= 1
}

test "a record that makes no sense is learned again" {
  var chip = chip_at(start, 20_000)
  chip.poke(registers.drift_first_half, [0xff; 28])
  expect correct_after(edit chip, 0s) == Correction { error: 0, lesson: :started, drift_ppb: none }
  expect is_near(correct_after(edit chip, 24h * 30), 20_000, 800)
}

test "a damaged estimate is learned again, and not from a measurement under its trim" {
  var chip = measuring_chip(50_000)
  expect is_near(correct_after(edit chip, 24h * 30), 50_000, 800)
  damage_estimate(edit chip)

  expect correct_after(edit chip, 24h * 180).drift_ppb is none
  expect is_near(correct_after(edit chip, 24h * 30), 50_000, 800)
}

test "a damaged estimate's trim goes with it, even if the clock has stopped" {
  var chip = measuring_chip(50_000)
  _ = correct_after(edit chip, 24h * 30)
  damage_estimate(edit chip)
  chip.stop_for(1m)
  expect correct_after(edit chip, 0s).drift_ppb is none and trim_of(chip) == 0
}

// Returns a chip that's 50 ppm fast, just after the correction on day 30 has learned that.
fn trimmed_chip() -> Chip {
  var chip = started_chip(50_000)
  correction = correct_after(edit chip, 24h * 30)
  expect correction.lesson == :learned and correction.drift_ppb == 49_768
  chip
}

test "a half-set clock is corrected like a stopped one, and keeps what was learned" {
  var chip = trimmed_chip()
  chip.pass(24h)
  leave_half_set(edit chip)
  expect correct_after(edit chip, 0s)
    == Correction { error: none, lesson: :lost_time, drift_ppb: 49_768 }
  reading = with Bus = edit chip { Driver().now() }
  expect reading.time == true_time(chip) and not reading.lost_time and trim_of(chip) == -50
  expect correct_after(edit chip, 0s)
    == Correction { error: 0, lesson: :started, drift_ppb: 49_768 }
}

test "a battery that goes flat while the product is on leaves the measurement" {
  var chip = trimmed_chip()
  chip.drain_battery()
  correction = correct_after(edit chip, 24h * 30)
  expect correction.lesson == :learned and is_near(correction, 50_000, 1000)
}

test "a battery that goes flat while the product is off takes the trim and the drift" {
  var chip = trimmed_chip()
  chip.lose_all_power()
  expect trim_of(chip) == 0
  expect (with Bus = edit chip { Driver().now() })
    == Reading { time: at("2000-01-01T00:00:00Z"), battery_failed: true, lost_time: true }
  for lesson in [Lesson.lost_time, :started] {
    correction = correct_after(edit chip, 0s)
    expect correction.lesson == lesson and correction.drift_ppb is none
  }
}
