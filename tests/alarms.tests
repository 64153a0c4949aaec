// One-off alarms.

import ../bus { Bus }
import ../rtc { Driver, Time }
import ../simulator { Chip }
import ./helpers/calls
import ./helpers/chips { chip_at, day, leave_half_set, start }
import ./helpers/firings { Firing, next_firings, once_at }
import ./helpers/registers

const new_years_eve: Time = 1_830_297_000  // 2027-12-31 23:50:00

type History = never_set | pending | canceled | fired

test "an alarm fires once, on its second, however far off it is" {
  alarm = new_years_eve + each(0, 1, 600, day - 1, day, day + 1, 60 * day + 600, 1500 * day + 7)
  var chip = chip_at(new_years_eve)
  with Bus = edit chip { Driver().set_alarm(alarm) }
  expect next_firings(edit chip, 2) == once_at(alarm)
}

test "a distant alarm wakes the product once a day" with Bus = chip_at(new_years_eve) {
  alarm = new_years_eve + 3 * day + 5
  Driver().set_alarm(alarm)
  for days in 0..=3 {
    expect not Bus.is_wake_line_on() and Bus.sleep_until_woken()
    expect Bus.elapsed == 24h * days + 5s
    expect Driver().poll_alarm() == if days < 3 { :waiting(alarm) } else { :fired(alarm) }
  }

  expect Driver().poll_alarm() == :idle and not Bus.sleep_until_woken()
}

test "a poll with nothing to do writes nothing" with Bus = chip_at(new_years_eve) {
  var driver = Driver()
  if each(true, false) { driver.set_alarm(new_years_eve + 10) }
  writes = Bus.write.calls.size
  _ = driver.poll_alarm()
  expect Bus.write.calls.size == writes
}

test "an alarm that comes due while it's being set isn't missed" {
  var chip = chip_at(new_years_eve)
  chip.pass(1s - chip.byte_time * each(1..=35))
  with Bus = edit chip { Driver().set_alarm(new_years_eve + 1) }
  expect next_firings(edit chip, 2) == once_at(new_years_eve + 1)
}

test "an alarm that's overdue fires once" with Bus = chip_at(new_years_eve) {
  var driver = Driver()
  driver.set_alarm(new_years_eve + each(-day, 2 * day))
  Bus.pass(24h * 30)
  expect Bus.is_wake_line_on() and driver.poll_alarm() is :fired(_)
  expect driver.poll_alarm() == :idle
}

test "the last second of the calendar can have an alarm" {
  last: Time = 4_102_444_799
  var chip = chip_at(last - 2 * day)
  with Bus = edit chip { Driver().set_alarm(last) }
  chip.pass(each(0s, 72h))
  expect next_firings(edit chip, 2) == once_at(last)
}

test "an alarm reaches from one end of the calendar to the other" {
  last: Time = 4_102_444_799
  var chip = Chip()
  with Bus = edit chip { Driver().set_alarm(last) }
  expect next_firings(edit chip, 2) == once_at(last)
}

test "an alarm can be replaced or canceled" with Bus = chip_at(new_years_eve) {
  var driver = Driver()
  driver.set_alarm(new_years_eve)
  driver.set_alarm(new_years_eve + 9)
  expect driver.poll_alarm() == :waiting(new_years_eve + 9) and not Bus.is_wake_line_on()
  driver.cancel_alarm()
  expect not Bus.sleep_until_woken() and driver.poll_alarm() == :idle
}

test "an alarm follows the time when that's set or corrected" {
  alarm = new_years_eve + day
  new_time = each(new_years_eve - 3 * day, alarm - 1, alarm, alarm + 1, alarm + 9 * day)
  var chip = chip_at(new_years_eve), driver = Driver()
  with Bus = edit chip {
    driver.set_alarm(alarm)
    if each(true, false) { driver.set_time(new_time) } else { _ = driver.correct(new_time) }
  }

  expect next_firings(edit chip, 2) == [Firing { state: :fired(alarm), time: max(alarm, new_time) }]
}

test "changing the time only turns the wake line on if that makes an alarm due" {
  new_time = new_years_eve + each(-day, 0, day - 1, day, 9 * day)
  history = each(History.all)
  var chip = chip_at(new_years_eve), driver = Driver()
  with Bus = edit chip {
    if history is not :never_set {
      driver.set_alarm(if history is :fired { new_years_eve } else { new_years_eve + day })
    }

    if history is :canceled { driver.cancel_alarm() }
    if history is :fired { expect driver.poll_alarm() == :fired(new_years_eve) }
    if each(true, false) { driver.set_time(new_time) } else { _ = driver.correct(new_time) }
  }

  expect chip.is_wake_line_on() == (history is :pending and new_time >= new_years_eve + day)
  expect chip.sleep_until_woken() == (history is :pending)
}

test "a time that's half set doesn't fire the alarm" with Bus = chip_at(new_years_eve) {
  var driver = Driver()
  driver.set_alarm(new_years_eve + 60)

  // This leaves the old date with a later time of day.
  Bus.plan(:cut(3), skip: calls.set_time.with_alarm().position(:write_time))
  expect driver.set_time(new_years_eve - 9 * day + 300) fails :bus_failed
  expect driver.poll_alarm() fails :not_set
}

test "an alarm that's set on a half-set clock fails, but is kept until the time is set" {
  var chip = Chip(), driver = Driver()
  with Bus = edit chip { driver.set_time(start) }
  leave_half_set(edit chip)
  with Bus = edit chip {
    expect driver.set_alarm(start + 600) fails :not_set
    expect Bus.is_wake_line_on()

    driver.set_time(start + 60)
    expect not Bus.is_wake_line_on() and driver.poll_alarm() == :waiting(start + 600)
    expect Bus.sleep_until_woken() and driver.poll_alarm() == :fired(start + 600)
    expect driver.poll_alarm() == :idle
  }
}

test "a correction that's cut short doesn't leave the product asleep"
    with Bus = chip_at(new_years_eve) {
  Driver().set_alarm(new_years_eve + 600)
  Bus.plan(:cut(0), skip: calls.correct.with_alarm().position(:save_drift))
  expect Driver().correct(new_years_eve + 1) fails :bus_failed
  expect Bus.sleep_until_woken()

  // The clock stands still, so the product is woken to set it.
  expect Driver().poll_alarm() fails :not_set
}

test "a change of time that's cut short anywhere can be made again, and the alarm is on time" {
  (alarm, new_time) = (new_years_eve + 600, new_years_eve + 60)
  var chip = chip_at(new_years_eve), driver = Driver()
  with Bus = edit chip { driver.set_alarm(alarm) }
  is_rough = each(true, false)
  call = if is_rough { calls.set_time } else { calls.correct }
  chip.plan(:cut(each(0, 1, 3, calls.drift_save_size)), skip: each(0..call.with_alarm().count()))
  with Bus = edit chip {
    if is_rough { expect driver.set_time(new_time) fails :bus_failed }
    if not is_rough { expect driver.correct(new_time) fails :bus_failed }
  }

  var sleeper = copy chip
  expect sleeper.sleep_until_woken()

  with Bus = edit chip { driver.set_time(new_time) }
  expect not chip.is_wake_line_on()
  expect next_firings(edit chip, 2) == once_at(alarm)
}

test "a replacement that's cut short leaves one of the two alarms, on time" {
  (first, second) = each(
    (new_years_eve + 2 * day, new_years_eve + 500),
    (new_years_eve + 500, new_years_eve + 2 * day),
  )
  var chip = chip_at(new_years_eve)
  with Bus = edit chip { Driver().set_alarm(first) }
  chip.plan(:cut(each(0..=calls.alarm_save_size)), skip: each(0..calls.set_alarm.count()))
  with Bus = edit chip { expect Driver().set_alarm(second) fails :bus_failed }

  firings = next_firings(edit chip, 2)
  expect [first, second].any(alarm => firings == once_at(alarm))
}

test "a bus failure neither loses nor repeats an alarm" with Bus = chip_at(new_years_eve) {
  var driver = Driver(), fired = 0
  driver.set_alarm(new_years_eve + day + 5)
  skip = each(0..calls.poll_daily.count() + calls.fire_once.count())
  Bus.plan(:cut(each(0..=calls.alarm_save_size)), skip)
  while Bus.sleep_until_woken() {
    if (driver.poll_alarm() catch :bus_failed { :idle }) is :fired(_) { fired += 1 }
  }

  expect fired == 1 and Bus.elapsed < 24h + 6s
  expect driver.poll_alarm() == :idle
}

test "an erased alarm waits again if the time is set back" with Bus = chip_at(new_years_eve) {
  var driver = Driver()
  driver.set_alarm(new_years_eve)
  Bus.plan(:cut(calls.alarm_save_size), skip: calls.fire_once.position(:save_alarm))
  expect driver.poll_alarm() fails :bus_failed
  driver.set_time(new_years_eve - 60)
  expect driver.poll_alarm() == :waiting(new_years_eve)
    and Driver().poll_alarm() == :waiting(new_years_eve)
}

test "replacing an erased alarm leaves it or the new one, however that's cut short"
    with Bus = chip_at(new_years_eve) {
  var driver = Driver()
  driver.set_alarm(new_years_eve)
  Bus.plan(:cut(calls.alarm_save_size), skip: calls.fire_once.position(:save_alarm))
  expect driver.poll_alarm() fails :bus_failed

  skip = each(0..calls.set_alarm.count())
  stored = each(0, calls.alarm_save_size - 1, calls.alarm_save_size)
  Bus.plan(:cut(stored), skip)
  expect driver.set_alarm(new_years_eve + 60) fails :bus_failed
  is_replaced = calls.set_alarm.saves_alarm(skip, stored)
  expect driver.poll_alarm()
    == if is_replaced { :waiting(new_years_eve + 60) } else { :fired(new_years_eve) }
}

test "canceling that's cut short leaves no alarm, or one that's on time" {
  alarm = new_years_eve + day + 5
  var chip = chip_at(new_years_eve)
  with Bus = edit chip { Driver().set_alarm(alarm) }
  (skip, stored) = (each(0..calls.cancel_alarm.count()), each(0..=calls.alarm_save_size))
  chip.plan(:cut(stored), skip)
  with Bus = edit chip { expect Driver().cancel_alarm() fails :bus_failed }

  is_canceled = calls.cancel_alarm.saves_alarm(skip, stored)
  expect next_firings(edit chip, 2) == if is_canceled { [] } else { once_at(alarm) }
}

test "an alarm that makes no sense is reported, and can be canceled"
    with Bus = chip_at(new_years_eve) {
  var driver = Driver()
  Bus.poke(registers.alarm_first_half, [0xff; 10])
  driver.set_time(new_years_eve + 5)
  expect driver.poll_alarm() fails :garbled
  driver.cancel_alarm()
  expect driver.poll_alarm() == :idle
}

test "a setting leaves the wake line on if the alarm's time of day has just come"
    with Bus = chip_at(new_years_eve) {
  var driver = Driver()
  driver.set_alarm(new_years_eve + 10 * day)
  Bus.pass(Bus.until_tick() - 5ms)
  driver.set_time(new_years_eve + day - 1)
  expect Bus.is_wake_line_on()
  expect driver.poll_alarm() == :waiting(new_years_eve + 10 * day) and not Bus.is_wake_line_on()
}
