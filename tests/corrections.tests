// `correct`: the time that it leaves, and the error that it reports.

import ../bus { Bus }
import ../driver/calendar { last_time, to_digits }
import ../rtc { Correction, Driver, Reading }
import ../simulator { Chip }
import ./helpers/calls
import ./helpers/chips { chip_at, correct_after, day, is_held, measuring_chip, start, true_time }
import ./helpers/registers

test "a correction sets the time exactly, however far out the chip is" {
  var chip = measuring_chip(0)
  chip.pass(chip.until_tick())
  if each(true, false) { chip.stop_for(0s) }
  with Bus = edit chip {
    reference = Driver().now().time + each(-3600, -1, 0, 1, 2)
    _ = Driver().correct(reference)
    expect Driver().now() == Reading { time: reference, battery_failed: false, lost_time: false }
  }
}

test "a correction's error is that of its first transfer" with Bus = chip_at(start) {
  Bus.plan(
    :delay(20s),
    skip: each(calls.correct.position(:load_drift)..=calls.correct.position(:hold)),
  )
  expect Driver().correct(start).error == 0 and Driver().now().time == start + 20
}

test "a new chip's first correction allows for a pause on the bus" with Bus = Chip() {
  Bus.plan(:delay(20s), skip: calls.correct_stopped.position(:load_drift))
  _ = Driver().correct(start)
  expect Driver().now() == Reading { time: start + 20, battery_failed: true, lost_time: false }
}

test "wherever the bus pauses in a correction, the time is right or is reported as lost" {
  var chip = if each(true, false) { Chip() } else { chip_at(start - 5) }
  if each(true, false) { chip.stop_for(1h) }
  has_stopped = (with Bus = edit chip { Driver().now() }).lost_time
  has_alarm = each(true, false)
  if has_alarm {
    with Bus = edit chip { Driver().set_alarm(start + day) }
  }

  longest = calls.correct_stopped.with_alarm()
  skip = each(longest.position(:load_drift)..longest.count())
  chip.plan(:delay(each(2s, 20s, 24h)), skip)
  _ = correct_after(edit chip, 0s)
  reading = with Bus = edit chip { Driver().now() }

  // A pause before the hold costs nothing. One inside it loses ticks, which the chip can only
  // report once an earlier stop's flag has been cleared.
  stopped = calls.correct_stopped.with_alarm(has_alarm)
  is_right = reading.time == true_time(chip)
  if skip <= stopped.position(:hold) {
    expect is_right and not reading.lost_time
  } else if skip > stopped.position(:clear_stopped) or not has_stopped {
    expect is_right or reading.lost_time
  }
}

test "a correction stops at the end of the calendar" with Bus = chip_at(start) {
  Bus.plan(:delay(each(0s, 5s)), skip: calls.correct.position(:load_drift))
  _ = Driver().correct(last_time)
  expect Driver().now().time == last_time
}

// A chip whose time changes to `digits` as a hold begins.
type BrokenChip { chip: Chip, digits: [u8; 6] }

BrokenChip is Bus {
  fn read(edit self, first: u8, edit bytes: [u8]) -> Bus.read {
    if is_held(@chip) { @chip.poke(registers.time, @digits) }
    with Bus = edit @chip { Bus.read(first, edit bytes) }
  }

  fn write(edit self, first: u8, bytes: [u8]) -> Bus.write {
    with Bus = edit @chip { Bus.write(first, bytes) }
  }
}

test "a time that goes back or makes no sense during a correction is refused" {
  digits = each([u8(0xff); 6], to_digits(start - 1))
  var broken = BrokenChip { chip: chip_at(start), digits }
  with Bus = edit broken {
    expect Driver().correct(start + 5) fails :garbled
    expect Driver().now() fails :not_set
  }
}

test "a correction that finds the chip right writes nothing" {
  var chip = measuring_chip(0)
  transfers = chip.transfers
  expect correct_after(edit chip, 1h)
    == Correction { error: 0, lesson: :measuring, drift_ppb: none }
  expect chip.transfers == transfers + 2  // It reads the clock and loads the drift.
}
