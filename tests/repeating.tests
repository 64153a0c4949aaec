// Repeating alarms.

import ../bus { Bus }
import ../driver/calendar { first_time, last_time }
import ../rtc { BadInterval, Driver, Interval, Time }
import ../simulator { Chip }
import ./helpers/calls
import ./helpers/chips { at, chip_at, day, leave_half_set, march_first, start }
import ./helpers/firings { next_firings_by, once_at, plain_occurrence, repeats_at }
import ./helpers/registers

// Reads a time on the first day, such as "00:15".
fn today(text: Str) -> Time { at("2027-03-01T{text}:00Z") }

// Returns a chip whose alarm is for 00:15 and every 900 seconds.
fn logger_chip() -> Chip {
  var chip = chip_at(march_first)
  with Bus = edit chip { Driver().set_repeating_alarm(today("00:15"), :seconds(900)) }
  chip
}

test "a logger keeps to its schedule, and is told of a gap" with Bus = logger_chip() {
  expect Bus.sleep_until_woken()
  Bus.pass(7s)
  expect Driver().poll_alarm() == :fired_repeating(today("00:15"), 0) and not Bus.is_wake_line_on()

  var driver = Driver()
  expect Bus.sleep_until_woken() and Bus.elapsed == 30m
  expect driver.poll_alarm() == :fired_repeating(today("00:30"), 0)

  Bus.pass(3h + 5m - Bus.elapsed)
  expect driver.poll_alarm() == :fired_repeating(today("03:00"), 9)
  expect driver.poll_alarm() == :waiting(today("03:15"))
}

test "a month that's too short uses its last day, and later ones go back" {
  (months, time, dates) = each(
    (1, "23", ["2027-12-31", "2028-01-31", "2028-02-29", "2028-03-31", "2028-04-30"]),
    (12, "06", ["2028-02-29", "2029-02-28", "2030-02-28", "2031-02-28", "2032-02-29"]),
  )
  expected = dates.map(date => at("{date}T{time}:00:00Z"))
  var chip = chip_at(march_first), driver = Driver()
  with Bus = edit chip { driver.set_repeating_alarm(expected[0], :months(months)) }
  expect next_firings_by(edit chip, edit driver, 5, restarts: each(false, true))
    == repeats_at(expected)
}

test "the product is woken at each occurrence, and otherwise once a day at most"
    with Bus = chip_at(march_first) {
  seconds = each(1, 900, day - 1, day, day + 1, 3 * day / 2, 7 * day, 366 * day)
  Driver().set_repeating_alarm(march_first + 5, :seconds(seconds))
  var fired = 0, last_idle_wake = -24h
  while fired < 5 {
    expect not Bus.is_wake_line_on() and Bus.sleep_until_woken()
    woken = Bus.elapsed
    next: Time = march_first + 5 + fired * seconds
    if woken == 1s * (next - march_first) {
      expect Driver().poll_alarm() == :fired_repeating(next, 0)
      fired += 1
    } else {
      expect Driver().poll_alarm() == :waiting(next) and woken - last_idle_wake >= 24h
      last_idle_wake = woken
    }
  }
}

test "an occurrence that comes due during the poll before it isn't slept through" {
  var chip = chip_at(march_first), driver = Driver()
  with Bus = edit chip { driver.set_repeating_alarm(march_first, :seconds(1)) }
  chip.pass(chip.until_tick() - chip.byte_time * each(21..=60))
  with Bus = edit chip {
    expect driver.poll_alarm() == :fired_repeating(march_first, 0)
    expect Bus.sleep_until_woken() and driver.poll_alarm() == :fired_repeating(march_first + 1, 0)
  }
}

test "occurrences don't come again if the time is set back, and are due if it's set past them"
    with Bus = chip_at(march_first) {
  var driver = Driver()
  is_rough = each(true, false)
  driver.set_repeating_alarm(today("06:00"), :seconds(86_400))
  expect Bus.sleep_until_woken() and driver.poll_alarm() == :fired_repeating(today("06:00"), 0)

  if is_rough { driver.set_time(today("05:00")) } else { _ = driver.correct(today("05:00")) }
  Bus.pass(1h)
  expect driver.poll_alarm() == :waiting(at("2027-03-02T06:00:00Z"))

  later = at("2027-03-11T12:00:00Z")
  if is_rough { driver.set_time(later) } else { _ = driver.correct(later) }
  expect Bus.is_wake_line_on()
  expect driver.poll_alarm() == :fired_repeating(at("2027-03-11T06:00:00Z"), 9)
}

test "a wrong time far ahead silences the alarm until it's set again" with Bus = logger_chip() {
  var driver = Driver()
  driver.set_time(march_first + 1000 * day)
  expect driver.poll_alarm() == :fired_repeating(march_first + 1000 * day, 95_999)
  driver.set_time(march_first)
  expect driver.poll_alarm() == :waiting(march_first + 1000 * day + 900)

  driver.set_repeating_alarm(today("00:15"), :seconds(900))
  expect driver.poll_alarm() == :waiting(today("00:15"))
}

test "there's no alarm once the calendar's last occurrence has fired" {
  noon = at("2099-12-31T12:00:00Z")
  (now, first, interval, latest, missed) = each<(Time, Time, Interval, Time, Size)>(
    (noon, at("2099-12-30T12:00:00Z"), Interval.seconds(86_400), noon, 1),
    (last_time, first_time, :seconds(1), last_time, 3_155_759_999),
    (last_time, at("2000-01-31T00:00:00Z"), :months(1), at("2099-12-31T00:00:00Z"), 1199),
  )
  var chip = chip_at(now), driver = Driver()
  with Bus = edit chip {
    driver.set_repeating_alarm(first, interval)
    expect Bus.is_wake_line_on() and driver.poll_alarm() == :fired_repeating(latest, missed)
    expect not Bus.sleep_until_woken() and driver.poll_alarm() == :idle
  }
}

test "a monthly alarm runs from one end of the calendar to the other" {
  var chip = Chip(), driver = Driver()
  first = at("2000-01-31T23:59:58Z")
  with Bus = edit chip { driver.set_repeating_alarm(first, :months(1)) }
  firings = next_firings_by(edit chip, edit driver, 1201, restarts: true)
  expected =
    List.filled_by(1201, i => plain_occurrence(first, :months(1), i)).filter_map(time => time)
  expect firings.size == 1200 and firings == repeats_at(expected)
}

test "an interval that's out of range changes nothing" with Bus = logger_chip() {
  var driver = Driver()
  transfers = Bus.transfers
  interval = each(
    Interval.seconds(0),
    :seconds(-1),
    :seconds(31_622_401),
    :seconds(Int.max_value()),
    :months(0),
    :months(13),
    :months(Int.min_value()),
  )
  expect driver.set_repeating_alarm(march_first, interval) fails BadInterval { .. }
  expect Bus.transfers == transfers and driver.poll_alarm() == :waiting(today("00:15"))
}

test "a repeating alarm can be canceled" with Bus = logger_chip() {
  var driver = Driver()
  driver.cancel_alarm()
  expect driver.poll_alarm() == :idle
  Bus.pass(48h)
  expect not Bus.sleep_until_woken()
}

test "either kind of alarm replaces the other, and starts afresh" with Bus = logger_chip() {
  var driver = Driver()
  Bus.pass(15m)
  expect driver.poll_alarm() == :fired_repeating(today("00:15"), 0)
  driver.set_alarm(today("00:15"))
  expect driver.poll_alarm() == :fired(today("00:15")) and driver.poll_alarm() == :idle

  driver.set_alarm(today("00:20"))
  driver.set_repeating_alarm(march_first, :seconds(900))
  expect driver.poll_alarm() == :fired_repeating(today("00:15"), 1)
  expect driver.poll_alarm() == :waiting(today("00:30"))
}

test "a stop makes the occurrences late, and a dead battery takes them" with Bus = logger_chip() {
  Bus.stop_for(1h)
  expect Bus.sleep_until_woken() and Bus.elapsed == 1h + 15m
  expect Driver().poll_alarm() == :fired_repeating(today("00:15"), 0)
  Bus.drain_battery()
  expect Driver().poll_alarm() == :waiting(today("00:30"))
  Bus.lose_all_power()
  expect Driver().poll_alarm() == :idle
}

test "a half-set clock keeps the product awake, and then the schedule goes on"
    with Bus = logger_chip() {
  var driver = Driver()
  Bus.plan(:cut(3), skip: calls.set_time.with_alarm().position(:write_time))
  expect driver.set_time(today("09:00")) fails :bus_failed
  expect driver.poll_alarm() fails :not_set
  expect Bus.is_wake_line_on()
  driver.set_time(today("00:31"))
  expect driver.poll_alarm() == :fired_repeating(today("00:30"), 1)
}

test "a cancel lets a product with a half-set clock sleep" {
  var chip = Chip(), driver = Driver()
  with Bus = edit chip {
    driver.set_time(start)
    driver.set_repeating_alarm(start + 900, :seconds(900))
  }

  leave_half_set(edit chip, has_alarm: true)
  with Bus = edit chip {
    expect Bus.is_wake_line_on()
    driver.cancel_alarm()
    expect not Bus.is_wake_line_on() and driver.poll_alarm() == :idle
    expect driver.now() fails :not_set
    expect not Bus.sleep_until_woken()
  }
}

test "an interval that makes no sense is reported, and can be replaced" with Bus = logger_chip() {
  var driver = Driver()
  Bus.poke(registers.interval_slot_1, [each(0x7f, 0x80, 0xff); 8])
  driver.set_time(march_first + 5)
  expect driver.poll_alarm() fails :garbled
  driver.set_repeating_alarm(march_first, :months(1))
  expect driver.poll_alarm() == :fired_repeating(march_first, 0)
}

test "a poll that's cut short anywhere neither repeats a firing nor stops the schedule" {
  var chip = logger_chip(), driver = Driver()
  expect chip.sleep_until_woken()
  call = calls.fire_repeating
  save = call.position(:save_alarm)
  (skip, stored) = (each(0..call.count()), each(0..=calls.alarm_load_size))
  restarts = each(false, true)
  chip.plan(:cut(stored), skip)
  state = with Bus = edit chip {
    some(driver.poll_alarm()) catch :bus_failed { none }
  }

  expect state == if skip <= save { none } else { :fired_repeating(today("00:15"), 0) }
  if restarts { driver = Driver() }

  is_lost = restarts and skip == save and stored >= calls.alarm_save_size
  if state is none and not is_lost {
    expect next_firings_by(edit chip, edit driver, 1) == repeats_at([today("00:15")])
  }

  expect next_firings_by(edit chip, edit driver, 2) == repeats_at([today("00:30"), today("00:45")])
}

// Returns a logger whose poll for 00:15 has just failed, in a save that may have got through.
fn after_failed_poll(is_saved: Bool) -> (Chip, Driver) {
  var chip = logger_chip(), driver = Driver()
  expect chip.sleep_until_woken()
  stored = if is_saved { calls.alarm_save_size } else { 0 }
  chip.plan(:cut(stored), skip: calls.fire_repeating.position(:save_alarm))
  with Bus = edit chip { expect driver.poll_alarm() fails :bus_failed }
  (chip, driver)
}

test "a poll after some that failed answers as if they'd never been made" {
  var chip = logger_chip(), driver = Driver()
  with Bus = edit chip {
    for wait in [15m, 20m][..each(1, 2)] {
      Bus.pass(wait)
      skip = each(0..=calls.fire_repeating.position(:save_alarm))
      Bus.plan(:cut(each(0..=calls.alarm_load_size)), skip)
      expect driver.poll_alarm() fails :bus_failed
    }

    Bus.pass(50m - Bus.elapsed)
    expect driver.poll_alarm() == :fired_repeating(today("00:45"), 2)
    expect Driver().poll_alarm() == :waiting(today("01:00"))
  }
}

test "a change of time after a failed poll doesn't leave the product asleep" {
  var (chip, driver) = after_failed_poll(is_saved: each(false, true))
  time = today(each("00:10", "00:15", "00:20"))
  with Bus = edit chip {
    if each(true, false) { driver.set_time(time) } else { _ = driver.correct(time) }
    expect Bus.is_wake_line_on() == (time >= today("00:15"))
    expect Bus.sleep_until_woken() and driver.now().time == max(time, today("00:15"))
    expect driver.poll_alarm() == :fired_repeating(today("00:15"), 0)
  }
}

test "an unreported occurrence waits again if the time is set back, and is saved again" {
  var (chip, driver) = after_failed_poll(is_saved: true)
  with Bus = edit chip {
    driver.set_time(march_first)
    expect driver.poll_alarm() == :waiting(today("00:15"))
  }

  driver = Driver()
  expect next_firings_by(edit chip, edit driver, 2) == repeats_at([today("00:15"), today("00:30")])
}

test "a restart after a failed poll can leave one wake for the occurrence that it lost" {
  var (chip, driver) = after_failed_poll(is_saved: true)
  with Bus = edit chip {
    driver.set_time(march_first)
    driver = Driver()
    expect Bus.sleep_until_woken() and driver.now().time == today("00:15")
    expect driver.poll_alarm() == :waiting(today("00:30"))
    expect Bus.sleep_until_woken() and driver.poll_alarm() == :fired_repeating(today("00:30"), 0)
  }
}

test "a failed poll doesn't lose the calendar's last occurrence" with Bus = chip_at(last_time - 9) {
  var driver = Driver()
  driver.set_repeating_alarm(last_time - 70, :seconds(60))
  Bus.plan(:cut(calls.alarm_save_size), skip: calls.fire_last.position(:save_alarm))
  expect driver.poll_alarm() fails :bus_failed
  driver.set_time(last_time - 5)
  expect Bus.is_wake_line_on() and driver.poll_alarm() == :fired_repeating(last_time - 10, 1)
  expect driver.poll_alarm() == :idle
}

test "a replacement that's cut short anywhere leaves one whole schedule" {
  var chip = logger_chip(), driver = Driver()

  // Each save moves to the record's other half, and the interval's other slot.
  if each(false, true) {
    with Bus = edit chip { driver.set_repeating_alarm(today("00:15"), :seconds(900)) }
  }

  repeats = each(true, false)
  call = if repeats { calls.set_repeating_alarm } else { calls.set_alarm }
  (skip, stored) = (each(0..call.count()), each(0..=calls.alarm_load_size))
  chip.plan(:cut(stored), skip)
  with Bus = edit chip {
    if repeats {
      expect driver.set_repeating_alarm(today("00:20"), :seconds(3600)) fails :bus_failed
    }

    if not repeats { expect driver.set_alarm(today("00:20")) fails :bus_failed }
  }

  expected = if not call.saves_alarm(skip, stored) {
    repeats_at([today("00:15"), today("00:30"), today("00:45")])
  } else if repeats {
    repeats_at([today("00:20"), today("01:20"), today("02:20")])
  } else {
    once_at(today("00:20"))
  }

  driver = Driver()
  expect next_firings_by(edit chip, edit driver, 3) == expected
}

test "a one-off alarm stays one-off if a repeating one is cut short before its save" {
  var chip = logger_chip(), driver = Driver()
  with Bus = edit chip {
    driver.set_alarm(today("00:10"))
    skip = each(0..=calls.set_repeating_alarm.position(:save_alarm))
    Bus.plan(:cut(each(0..calls.alarm_save_size)), skip)
    expect driver.set_repeating_alarm(today("00:20"), :months(1)) fails :bus_failed
  }

  expect next_firings_by(edit chip, edit driver, 2) == once_at(today("00:10"))
}

test "a cancel that's cut short anywhere leaves the schedule whole or gone" {
  var chip = logger_chip(), driver = Driver()
  (skip, stored) = (each(0..calls.cancel_alarm.count()), each(0..=calls.alarm_load_size))
  chip.plan(:cut(stored), skip)
  with Bus = edit chip { expect Driver().cancel_alarm() fails :bus_failed }
  expect next_firings_by(edit chip, edit driver, 2)
    == if calls.cancel_alarm.saves_alarm(skip, stored) {
      []
    } else {
      repeats_at([today("00:15"), today("00:30")])
    }
}

test "a cancel or a replacement that fails after a failed poll doesn't drop just that firing" {
  var (chip, driver) = after_failed_poll(is_saved: true)
  cancels = each(true, false)
  call = if cancels { calls.cancel_alarm } else { calls.set_repeating_alarm }
  chip.plan(:cut(each(0..=calls.alarm_save_size)), skip: each(0..=call.position(:save_alarm)))
  with Bus = edit chip {
    if cancels { expect driver.cancel_alarm() fails :bus_failed }
    if not cancels {
      expect driver.set_repeating_alarm(march_first + 60, :months(1)) fails :bus_failed
    }

    if each(true, false) { driver.set_time(march_first) }
  }

  expect next_firings_by(edit chip, edit driver, 2) == repeats_at([today("00:15"), today("00:30")])
}

test "whichever schedule a restart leaves after two failures, the product is woken for it" {
  var (chip, driver) = after_failed_poll(is_saved: true)
  chip.plan(:cut(calls.alarm_save_size), skip: calls.set_repeating_alarm.position(:save_alarm))
  with Bus = edit chip {
    expect driver.set_repeating_alarm(today("00:05"), :seconds(60)) fails :bus_failed
    driver.set_time(march_first)
  }

  driver = Driver()
  expect next_firings_by(edit chip, edit driver, 2) == repeats_at([today("00:05"), today("00:06")])
}
