// `now`: the time that it returns, and its two warnings.

import ../bus { Bus }
import ../rtc { Driver, Reading }
import ../simulator { Chip }
import ./helpers/calls
import ./helpers/chips { at, chip_at }
import ./helpers/registers

test "a read takes one transfer" with Bus = chip_at(at("2027-01-06T12:34:56Z")) {
  expect Driver().now() == Reading { time: 1_799_238_896, battery_failed: false, lost_time: false }
  expect Bus.transfers == 1
}

test "a tick before any byte never tears the time" {
  shown = at(
    each(
      "2027-12-31T23:59:59Z",
      "2029-12-31T23:59:59Z",
      "2028-02-28T23:59:59Z",
      "2028-02-29T23:59:59Z",
      "2027-04-30T23:59:59Z",
      "2027-01-06T09:59:59Z",
      "2027-01-06T12:34:59Z",
      "2027-12-31T23:59:58Z",
      "2027-12-31T23:59:09Z",
    )
  )

  tick_before_byte = each(0..9)
  var chip = chip_at(shown)
  chip.pass(1s - chip.byte_time * (tick_before_byte + 1))
  reading = with Bus = edit chip { Driver().now() }

  is_torn = shown % 60 == 59 and 1 <= tick_before_byte <= 6
  expect reading.time == if tick_before_byte == 0 or is_torn { shown + 1 } else { shown }
  expect chip.transfers == if is_torn { 2 } else { 1 }
}

test "retries that are held up to the next change of minute don't go on forever" {
  shown = at("2027-12-31T23:59:59Z")
  delays = each(1, 2)
  var chip = chip_at(shown)
  chip.pass(1s - chip.byte_time * 4)
  for i in 0..delays {
    chip.plan(:delay(1m - chip.byte_time * 8), skip: calls.second_read + i)
  }

  with Bus = edit chip {
    if delays == 1 { expect Driver().now().time == shown + 61 }
    if delays == 2 { expect Driver().now() fails :unsteady }
  }
}

test "a new chip gives both warnings" with Bus = Chip() {
  expect Driver().now()
    == Reading { time: at("2000-01-01T00:00:00Z"), battery_failed: true, lost_time: true }
}

test "each fault gives its own warning" with Bus = chip_at(at("2027-01-06T12:00:00Z")) {
  is_battery = each(true, false)
  if is_battery { Bus.drain_battery() } else { Bus.stop_for(1h) }
  expect Driver().now() == Reading {
    time: at("2027-01-06T12:00:00Z"),
    battery_failed: is_battery,
    lost_time: not is_battery,
  }
}

test "the end of the calendar is reported as lost time"
    with Bus = chip_at(at("2099-12-31T23:59:00Z")) {
  Bus.pass(1h)
  expect Driver().now()
    == Reading { time: at("2099-12-31T23:59:59Z"), battery_failed: false, lost_time: true }
}

test "a failed transfer is reported" with Bus = Chip() {
  Bus.plan(:cut(each(0..=8)))
  expect Driver().now() fails :bus_failed
}

test "a bus that's stuck high or low isn't taken for a time" with Bus = Chip() {
  Bus.poke(registers.time, [each(u8(0), 0xff); 8])
  expect Driver().now() fails :garbled
}

test "the battery warning lasts until it's cleared" with Bus = chip_at(at("2027-01-06T12:00:00Z")) {
  var driver = Driver()
  Bus.lose_all_power()
  driver.set_time(at("2027-02-01T00:00:00Z"))
  expect Driver().now().battery_failed

  Bus.stop_for(1s)
  driver.clear_battery_warning()
  reading = driver.now()
  expect not reading.battery_failed and reading.lost_time
}
