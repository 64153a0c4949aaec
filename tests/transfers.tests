// Which transfers each call makes, and in what order.

import ../bus { Bus }
import ../driver/calendar { last_time }
import ../rtc { Driver }
import ../simulator { Chip }
import ./helpers/calls { Sequence, Transfer }
import ./helpers/chips { chip_at, day, leave_half_set, start, started_chip, true_time }
import ./helpers/registers

// A chip that notes what each transfer is for.
type Recorder { chip: Chip, transfers: List<Transfer> = [] }

Recorder is Bus {
  fn read(edit self, first: u8, edit bytes: [u8]) -> Bus.read {
    @transfers.push(name_read(first, bytes.size))
    with Bus = edit @chip { Bus.read(first, edit bytes) }
  }

  fn write(edit self, first: u8, bytes: [u8]) -> Bus.write {
    @transfers.push(name_write(first, bytes))
    with Bus = edit @chip { Bus.write(first, bytes) }
  }
}

fn name_read(first: u8, size: Size) -> Transfer {
  match (first, size) {
    (registers.time, 8) => :read_clock
    (registers.time, 6) => :read_held_time
    (registers.status, 1) => :read_status
    (registers.wake, 5) => :read_hardware
    (registers.alarm_first_half, 10) => :load_alarm
    (registers.drift_first_half, 28) => :load_drift
    (registers.interval_slot_1 | registers.interval_slot_2, 4) => :read_interval
    else => panic("no call makes this read")
  }
}

fn name_write(first: u8, bytes: [u8]) -> Transfer {
  match (first, bytes.size) {
    (registers.time, 6) => :write_time
    (registers.status, 1) if bytes == [1] => :clear_stopped
    (registers.hold, 1) => if bytes == [1] { :hold } else { :release }
    (registers.trim, 1) => :write_trim
    (registers.wake, 1) => if bytes == [1] { :force_wake } else { :release_wake }
    (registers.wake, 5) => if bytes[4] == 1 { :arm } else { :turn_off }
    (registers.alarm_first_half | registers.alarm_second_half, calls.alarm_save_size) => :save_alarm
    (registers.drift_first_half | registers.drift_second_half, calls.drift_save_size) => :save_drift
    (registers.interval_slot_1 | registers.interval_slot_2, 4) => :write_interval
    else => panic("no call makes this write")
  }
}

// Returns the transfers since this was last called.
fn Recorder.take_sequence(edit self) -> Sequence {
  Sequence { transfers: replace(edit @transfers, []) }
}

type Condition = healthy | stopped | half_set

// Returns a chip that's five days into a measurement.
fn five_days_in(condition: Condition, has_alarm: Bool) -> Chip {
  var chip = started_chip(0)
  if has_alarm {
    with Bus = edit chip { Driver().set_alarm(start + 400 * day) }
  }

  chip.pass(24h * 5)
  match condition {
    :healthy => {}
    :stopped => chip.stop_for(1m)
    :half_set => leave_half_set(edit chip, has_alarm)
  }

  chip
}

test "a setting's transfers depend on the clock's condition, and an alarm adds two" {
  (condition, expected, count) = each(
    (Condition.healthy, calls.set_time_measuring, 8),
    (Condition.stopped, calls.set_time, 8),
    (Condition.half_set, calls.set_time_half_set, 9),
  )
  has_alarm = each(false, true)
  var bus = Recorder { chip: five_days_in(condition, has_alarm) }
  with Bus = edit bus { Driver().set_time(start + 5 * day) }
  expect bus.transfers.size == count + if has_alarm { 2 } else { 0 }
  expect bus.take_sequence() == expected.with_alarm(has_alarm)
}

test "a correction's transfers depend on the clock's condition, and an alarm adds two" {
  (condition, expected, count) = each(
    (Condition.healthy, calls.correct, 9),
    (Condition.stopped, calls.correct_stopped, 10),
    (Condition.half_set, calls.correct_half_set, 9),
  )
  has_alarm = each(false, true)
  var bus = Recorder { chip: five_days_in(condition, has_alarm) }
  reference = true_time(bus.chip)
  with Bus = edit bus { _ = Driver().correct(reference) }
  expect bus.transfers.size == count + if has_alarm { 2 } else { 0 }
  expect bus.take_sequence() == expected.with_alarm(has_alarm)
}

test "a change of minute during a correction's first read adds one transfer" {
  (condition, has_alarm, count) = each(
    (Condition.healthy, false, 10),
    (Condition.healthy, true, 12),
    (Condition.stopped, false, 11),
    (Condition.stopped, true, 13),
  )
  var bus = Recorder { chip: five_days_in(condition, has_alarm) }
  bus.chip.pass(59s)
  bus.chip.pass(bus.chip.until_tick() - bus.chip.byte_time * 4)
  reference = true_time(bus.chip)
  with Bus = edit bus { _ = Driver().correct(reference) }
  expect bus.transfers.size == count and bus.transfers[calls.second_read] == :read_clock
}

test "a one-off alarm's calls make their transfers in order"
    with Bus = Recorder { chip: chip_at(start) } {
  var driver = Driver()
  driver.set_alarm(start + day + 5)
  expect Bus.take_sequence() == calls.set_alarm
  for expected in [calls.poll_daily, calls.fire_once] {
    expect Bus.chip.sleep_until_woken()
    _ = driver.poll_alarm()
    expect Bus.take_sequence() == expected
  }

  driver.cancel_alarm()
  expect Bus.take_sequence() == calls.cancel_alarm
}

test "a repeating alarm's calls make their transfers in order"
    with Bus = Recorder { chip: chip_at(last_time - 100) } {
  var driver = Driver()
  driver.set_repeating_alarm(last_time - 70, :seconds(60))
  expect Bus.take_sequence() == calls.set_repeating_alarm
  for expected in [calls.fire_repeating, calls.fire_last] {
    expect Bus.chip.sleep_until_woken()
    _ = driver.poll_alarm()
    expect Bus.take_sequence() == expected
  }
}
