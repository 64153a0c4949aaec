// Corrections whose time is wrong, whether or not the driver can tell that it's implausible.

import ../bus { Bus }
import ../driver/calendar { first_time, last_time }
import ../rtc { Correction, Driver, Lesson }
import ./helpers/calls
import ./helpers/chips {
  chip_at, chip_error, correct_after, day, is_near, measuring_chip, start, started_chip, trim_of,
  true_time,
}
import ./helpers/registers

test "a wrong correction sets the time but teaches nothing" {
  var chip = measuring_chip(0)
  chip.pass(24h * 10)
  wrong = true_time(chip) + 3600
  expect (with Bus = edit chip { Driver().correct(wrong) })
    == Correction { error: -3600, lesson: :implausible, drift_ppb: none }
  expect correct_after(edit chip, 24h * 10)
    == Correction { error: 3600, lesson: :started, drift_ppb: none }
}

// GPS time is 18 seconds ahead of UTC.
test "a time that was implausible doesn't spoil a perfect crystal" {
  var chip = started_chip(0)
  expect correct_after(edit chip, 1h, ahead: 18)
    == Correction { error: -18, lesson: :implausible, drift_ppb: none }
  reading = with Bus = edit chip { Driver().now() }
  expect reading.time == true_time(chip) + 18 and not reading.lost_time

  expect correct_after(edit chip, 24h * 5)
    == Correction { error: 18, lesson: :started, drift_ppb: none }
  chip.pass(24h * 30)
  expect chip_error(edit chip).abs() <= 1
}

test "daily corrections measure from the one after an implausible time" {
  var chip = started_chip(0)
  expect correct_after(edit chip, 1h, ahead: 18).lesson == :implausible
  expect correct_after(edit chip, 24h).lesson == :started
  for _ in 2..=4 { expect correct_after(edit chip, 24h).lesson == :measuring }
  correction = correct_after(edit chip, 24h)
  expect correction.lesson == :learned and is_near(correction, 0, 6000)
}

test "the estimate and the trim outlast an implausible time and a restart" {
  var chip = started_chip(20_000)
  first = correct_after(edit chip, 24h * 30)
  expect first.lesson == :learned and is_near(first, 20_000, 1000)
  trim = trim_of(chip)

  wrong = correct_after(edit chip, 24h, ahead: 120)
  expect wrong.lesson == :implausible and wrong.drift_ppb == first.drift_ppb
  expect trim_of(chip) == trim

  next = correct_after(edit chip, 24h * 30)
  expect next.lesson == :started and next.drift_ppb == first.drift_ppb
  expect trim_of(chip) == trim

  second = correct_after(edit chip, 24h * 30)
  expect second.lesson == :learned and is_near(second, 20_000, 1000)
}

test "the time after an implausible one starts a measurement, whether it's right or wrong" {
  var chip = started_chip(0)
  for (ahead, lesson) in [
    (18, Lesson.implausible),
    (18, :started),
    (0, :implausible),
    (0, :started),
  ] {
    correction = correct_after(edit chip, 1h, ahead)
    expect correction.lesson == lesson and correction.drift_ppb is none
  }
}

test "a time from before the measurement began starts no other" {
  var chip = started_chip(0)
  expect correct_after(edit chip, 1h, ahead: -7200).lesson == :implausible
  expect correct_after(edit chip, 1h).lesson == :started
}

test "a correction that finds the chip right still ends an implausible measurement" {
  // Other code has set the chip back, to before the measurement began.
  var chip = chip_at(start - day)
  earlier = measuring_chip(0)
  memory = List.filled_by(registers.memory_size, i => earlier.peek(u8(registers.memory + i)))
  chip.poke(registers.memory, memory)
  for lesson in [Lesson.implausible, :started, :measuring] {
    expect (with Bus = edit chip { Driver().correct(start - day) })
      == Correction { error: 0, lesson, drift_ppb: none }
  }
}

test "an implausible correction that's cut short anywhere doesn't spoil the estimate" {
  var chip = measuring_chip(60_000)
  has_alarm = each(true, false)
  if has_alarm {
    with Bus = edit chip { Driver().set_alarm(start + 400 * day) }
  }

  stored = each(0, 1, 3, calls.drift_save_size - 1, calls.drift_save_size)
  chip.plan(:cut(stored), skip: each(0..calls.correct.with_alarm(has_alarm).count()))
  wrong = true_time(chip) + 60
  with Bus = edit chip { expect Driver().correct(wrong) fails :bus_failed }

  for _ in 0..2 {
    correction = correct_after(edit chip, 24h * 10)
    expect correction.drift_ppb is none or is_near(correction, 60_000, 2400)
  }

  expect is_near(correct_after(edit chip, 24h * 10), 60_000, 2400)
}

test "any time can follow an implausible one, within a correction's usual transfers" {
  var chip = started_chip(0)
  has_alarm = each(true, false)
  if has_alarm {
    with Bus = edit chip { Driver().set_alarm(last_time) }
  }

  // The clock would stop at the calendar's last second, so the first time stays short of it.
  wrong = each(first_time, start + 18, last_time - 60)
  next = each(first_time, start, wrong, last_time)
  for (reference, lesson) in [(wrong, Lesson.implausible), (next, Lesson.started)] {
    transfers = chip.transfers
    with Bus = edit chip { expect Driver().correct(reference).lesson == lesson }
    expect chip.transfers - transfers <= calls.correct.with_alarm(has_alarm).count()
  }
}

test "a stop after an implausible time is still reported" {
  var chip = started_chip(0)
  expect correct_after(edit chip, 1h, ahead: 18).lesson == :implausible
  chip.stop_for(1m)
  expect correct_after(edit chip, 0s).lesson == :lost_time
  expect correct_after(edit chip, 0s).lesson == :started
}

test "an implausible time that passes the alarm fires it" {
  var chip = started_chip(0), driver = Driver()
  now = true_time(chip)
  with Bus = edit chip {
    driver.set_alarm(now + 600)
    expect driver.correct(now + 3600).lesson == :implausible
  }

  expect chip.is_wake_line_on()
  with Bus = edit chip {
    expect driver.poll_alarm() == :fired(now + 600)
    expect driver.poll_alarm() == :idle
  }
}

// This is README.md's example.
test "an estimate from a wrong time takes years of true ones to fade" {
  var chip = started_chip(0)
  expect correct_after(edit chip, 24h * 365, ahead: -3600)
    == Correction { error: 3600, lesson: :learned, drift_ppb: 114_168 }

  var monthly = List<Correction>()
  for _ in 0..40 { monthly.push(correct_after(edit chip, 24h * 30)) }
  expect monthly[..3].map(correction => correction.lesson) == [:implausible, :started, :learned]
  expect is_near(monthly[2], 105_500, 1000) and monthly[2].error is some(-296 | -295)
  expect is_near(monthly[11], 52_000, 1000) and is_near(monthly[23], 20_000, 1000)
  expect not is_near(monthly[38], 0, 6000) and is_near(monthly[39], 0, 6000)
}
