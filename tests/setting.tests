// `set_time`: the time that it leaves, and the measurement of drift that carries on through it.

import ../bus { Bus }
import ../driver/calendar { first_time, last_time }
import ../rtc { Correction, Driver, Reading, Time }
import ../simulator { Chip }
import ./helpers/calls
import ./helpers/chips {
  at, chip_at, correct_after, damage_estimate, day, is_near, measuring_chip, set_after, start,
  started_chip, trim_of, true_time,
}
import ./helpers/registers

test "a time that's set reads back" (time: Time) with Bus = Chip() {
  var driver = Driver()
  driver.set_time(time)
  expect driver.now() == Reading { time, battery_failed: true, lost_time: false }
}

test "a tick at any point while the time is set does no harm" {
  var chip = chip_at(at("2027-12-31T23:59:59Z")), driver = Driver()
  chip.pass(1s - chip.byte_time * each(1..=80))
  wanted = at("2030-01-31T23:59:59Z")
  with Bus = edit chip { driver.set_time(wanted) }

  // A tick during the hold waits for the release, and one before it is overwritten.
  reading = with Bus = edit chip { driver.now() }
  expect wanted <= reading.time <= wanted + 1 and not reading.lost_time
}

test "a time that's half set is never returned" with Bus = chip_at(at("2027-01-06T12:00:00Z")) {
  var driver = Driver()
  wanted = at("2031-07-22T03:15:40Z")
  Bus.plan(:cut(each(0..=calls.drift_save_size)), skip: each(0..calls.set_time.count()))
  expect driver.set_time(wanted) fails :bus_failed

  time = some(driver.now().time) catch :not_set { none }
  expect time is none or time == at("2027-01-06T12:00:00Z") or time == wanted

  driver.set_time(wanted)
  expect driver.now() == Reading { time: wanted, battery_failed: false, lost_time: false }
}

test "ticks that are lost while the time is set are reported" with Bus = Chip() {
  var driver = Driver()
  call = calls.set_time
  Bus.plan(:delay(5s), skip: each(call.position(:clear_stopped) + 1..call.count()))
  driver.set_time(at("2027-01-06T12:00:00Z"))
  expect driver.now().lost_time
}

test "an oscillator that's still stopped is still reported" with Bus = Chip() {
  var driver = Driver()
  Bus.is_oscillating = false
  driver.set_time(at("2027-01-06T12:00:00Z"))
  expect driver.now().lost_time
}

test "a monthly correction learns the drift through a setting, with or without a restart" {
  var chip = started_chip(37_400), driver = Driver()
  with Bus = edit chip {
    Bus.pass(24h * 15)
    driver.set_time(start + 15 * day + 20)
    if each(true, false) { driver = Driver() }
    Bus.pass(24h * 15)
    correction = driver.correct(start + 30 * day)
    expect correction.error is some(68 | 69)
    expect correction.lesson == :learned and is_near(correction, 37_400, 1000)
  }
}

test "settings forward and back cancel out" {
  var chip = started_chip(37_400)
  for days in 1..=20 {
    set_after(edit chip, 24h, ahead: if days % 2 == 1 { 90 } else { -90 })
  }

  correction = correct_after(edit chip, 24h * 10)
  expect correction.lesson == :learned and is_near(correction, 37_400, 1000)
}

test "a correction reports a setting's error, and doesn't count it" {
  var chip = started_chip(0)
  set_after(edit chip, 24h, ahead: -600)
  expect correct_after(edit chip, 24h)
    == Correction { error: -600, lesson: :measuring, drift_ppb: none }
  expect correct_after(edit chip, 72h) == Correction { error: 0, lesson: :learned, drift_ppb: 0 }
}

test "a measurement carries on through a move of an hour, and no more" {
  var chip = started_chip(0)
  ahead = each(3600, 3601) * each(1, -1)
  set_after(edit chip, 24h, ahead)
  expect correct_after(edit chip, 96h)
    == if ahead.abs() == 3600 {
      Correction { error: ahead, lesson: :learned, drift_ppb: 0 }
    } else {
      Correction { error: ahead, lesson: :started, drift_ppb: none }
    }
}

test "the limit is on the total, and a measurement that passed it doesn't come back" {
  var chip = started_chip(0)
  for ahead in [2000, 4000, 0] { set_after(edit chip, 24h, ahead) }
  expect correct_after(edit chip, 48h) == Correction { error: 0, lesson: :started, drift_ppb: none }
}

test "corrections count toward the total, and one move can be longer than the limit" {
  var chip = started_chip(100_000)
  expect correct_after(edit chip, 48h).error == 17
  set_after(edit chip, 0s, ahead: 3617)
  behind = each(3583, 3584)
  set_after(edit chip, 0s, ahead: -behind)
  expect correct_after(edit chip, 72h).lesson == if behind == 3583 { :learned } else { :started }
}

test "a correction that agrees with a wrong setting is implausible" {
  var chip = started_chip(0)
  set_after(edit chip, 24h, ahead: 300)
  expect correct_after(edit chip, 24h, ahead: 300)
    == Correction { error: 0, lesson: :implausible, drift_ppb: none }
  set_after(edit chip, 24h, ahead: 0)
  expect correct_after(edit chip, 24h * 7).lesson == :started
}

test "a tick at any point in a setting isn't taken for drift" {
  var chip = started_chip(0)
  chip.pass(59s)
  chip.pass(chip.until_tick() - chip.byte_time * each(0..=80))
  set_after(edit chip, 0s, ahead: 500)
  correction = correct_after(edit chip, 96h + 500ms)
  expect correction.lesson == :learned and correction.drift_ppb == 0
}

// Twenty seconds is small enough to pass for drift.
test "a stop at any point in a setting isn't taken for drift" {
  var chip = started_chip(0)
  call = calls.set_time_measuring
  skip = each(0..call.count())
  chip.plan(:stop(20s), skip)
  set_after(edit chip, 24h, ahead: 100)
  correction = correct_after(edit chip, 24h * 5)

  // A stop that the setting sees is cleared, and any later one is left for the correction.
  expect correction.lesson
    == if skip <= call.position(:read_status) { :started } else { :lost_time }
  expect correction.drift_ppb is none
}

test "a pause at any point in a setting isn't taken for drift" {
  var chip = started_chip(0)
  call = calls.set_time_measuring
  skip = each(0..call.count())
  chip.plan(:delay(20s), skip)
  set_after(edit chip, 24h, ahead: 100)
  expect correct_after(edit chip, 24h * 5)
    == if skip <= call.position(:hold) {
      Correction { error: 80, lesson: :learned, drift_ppb: 0 }
    } else {
      Correction { error: none, lesson: :lost_time, drift_ppb: none }
    }
}

// A quick retry finds the clock held but not yet stopped.
test "a setting that's cut short anywhere, and made again, isn't taken for drift" {
  var chip = started_chip(0)
  chip.pass(24h)
  call = calls.set_time_measuring
  skip = each(0..call.count())
  stored = each(0, 1, 3, 6, calls.drift_save_size - 1, calls.drift_save_size)
  chip.plan(:cut(stored), skip)
  with Bus = edit chip { expect Driver().set_time(start + day + 20) fails :bus_failed }

  is_half_set =
    (skip, stored) >= (call.position(:hold), 1) and (skip, stored) < (call.position(:release), 1)
  set_after(edit chip, each(0s, 1s, 20s), ahead: 30)
  expect correct_after(edit chip, 24h * 5)
    == if is_half_set {
      Correction { error: 30, lesson: :started, drift_ppb: none }
    } else {
      Correction { error: 30, lesson: :learned, drift_ppb: 0 }
    }
}

test "a setting works on a time that makes no sense, and ends the measurement" {
  var chip = started_chip(0)
  chip.poke(registers.month, [0x13])
  set_after(edit chip, 0s, ahead: 0)
  expect correct_after(edit chip, 24h * 5)
    == Correction { error: 0, lesson: :started, drift_ppb: none }
}

test "a setting at either end of the calendar ends the measurement, and keeps the estimate" {
  var chip = started_chip(20_000)
  learned = correct_after(edit chip, 24h * 30).drift_ppb
  with Bus = edit chip { Driver().set_time(each(first_time, last_time)) }
  correction = correct_after(edit chip, 0s)
  expect correction.lesson == :started and correction.drift_ppb == learned and learned is not none
}

test "a setting leaves the trim alone, even if the estimate is damaged" {
  var chip = started_chip(50_000)
  _ = correct_after(edit chip, 24h * 30)
  damage_estimate(edit chip)
  set_after(edit chip, 24h, ahead: 20)
  expect trim_of(chip) == -50
  expect correct_after(edit chip, 24h * 30).lesson == :started
  expect is_near(correct_after(edit chip, 24h * 30), 50_000, 800)
}

test "a setting finishes the trim of a correction that was cut short" {
  var chip = started_chip(50_000)
  chip.pass(24h * 30)
  chip.plan(:cut(0), skip: calls.correct.position(:write_trim))
  with Bus = edit chip { expect Driver().correct(start + 30 * day) fails :bus_failed }
  expect trim_of(chip) == 0

  transfers = chip.transfers
  set_after(edit chip, 0s, ahead: 20)
  expect trim_of(chip) == -50 and chip.transfers - transfers == calls.set_time_half_set.count()
}

test "setting the time keeps what was learned, even if it's cut short" {
  var chip = measuring_chip(30_000)
  learned = correct_after(edit chip, 24h * 20).drift_ppb
  time = each(first_time, start - day, true_time(chip), start + 400 * day, last_time)
  if each(true, false) {
    stored = each(0, 1, calls.drift_save_size - 1, calls.drift_save_size)
    chip.plan(:cut(stored), skip: each(0..calls.set_time_measuring.count()))
    with Bus = edit chip { expect Driver().set_time(time) fails :bus_failed }
  } else {
    with Bus = edit chip { Driver().set_time(time) }
  }

  expect trim_of(chip) == -30
  expect correct_after(edit chip, 0s).drift_ppb == learned and learned is not none
}

// Twenty seconds is small enough to pass for drift.
test "a stop isn't taken for drift, even if the time is set before the next correction" {
  var chip = measuring_chip(10_000)
  chip.stop_for(20s)
  is_set = each(true, false)
  if is_set {
    behind = true_time(chip) - 20
    with Bus = edit chip { Driver().set_time(behind) }
  }

  correction = correct_after(edit chip, 24h * 5)
  expect correction.drift_ppb is none
  expect correction.lesson == if is_set { :started } else { :lost_time }
  _ = correct_after(edit chip, 1h)
  expect is_near(correct_after(edit chip, 24h * 10), 10_000, 2400)
}
