import ../bus { Bus }
import ../rtc { Driver, Reading, Time }
import ../simulator { Chip }
import ./helpers/calls
import ./helpers/chips { at, chip_at }

test "a time that's set reads back" (time: Time) with Bus = Chip() {
  var driver = Driver()
  driver.set_time(time)
  expect driver.now() == Reading { time, battery_failed: true, lost_time: false }
}

test "a tick at any point while the time is set does no harm" {
  var chip = chip_at(at("2027-12-31T23:59:59Z")), driver = Driver()
  chip.pass(1s - chip.byte_time * each(1..=80))
  wanted = at("2030-01-31T23:59:59Z")
  with Bus = edit chip { driver.set_time(wanted) }

  // A tick during the hold waits for the release, and one before it is overwritten.
  reading = with Bus = edit chip { driver.now() }
  expect wanted <= reading.time <= wanted + 1 and not reading.lost_time
}

test "a time that's half set is never returned" with Bus = chip_at(at("2027-01-06T12:00:00Z")) {
  var driver = Driver()
  wanted = at("2031-07-22T03:15:40Z")
  Bus.plan(:cut(each(0..=calls.drift_save_size)), skip: each(0..calls.set_time.count()))
  expect driver.set_time(wanted) fails :bus_failed

  time = some(driver.now().time) catch :not_set { none }
  expect time is none or time == at("2027-01-06T12:00:00Z") or time == wanted

  driver.set_time(wanted)
  expect driver.now() == Reading { time: wanted, battery_failed: false, lost_time: false }
}

test "ticks that are lost while the time is set are reported" with Bus = Chip() {
  var driver = Driver()
  call = calls.set_time
  Bus.plan(:delay(5s), skip: each(call.position(:clear_stopped) + 1..call.count()))
  driver.set_time(at("2027-01-06T12:00:00Z"))
  expect driver.now().lost_time
}

test "an oscillator that's still stopped is still reported" with Bus = Chip() {
  var driver = Driver()
  Bus.is_oscillating = false
  driver.set_time(at("2027-01-06T12:00:00Z"))
  expect driver.now().lost_time
}

test "the battery warning lasts until it's cleared" with Bus = chip_at(at("2027-01-06T12:00:00Z")) {
  var driver = Driver()
  Bus.lose_all_power()
  driver.set_time(at("2027-02-01T00:00:00Z"))
  expect Driver().now().battery_failed

  Bus.stop_for(1s)
  driver.clear_battery_warning()
  reading = driver.now()
  expect not reading.battery_failed and reading.lost_time
}
