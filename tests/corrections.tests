import ../bus { Bus }
import ../driver/calendar { first_time, last_time, to_digits }
import ../rtc { Correction, Driver, Reading, Time }
import ../simulator { Chip }
import ./helpers/calls
import ./helpers/chips {
  chip_at, chip_error, correct_after, damage_estimate, day, is_held, is_near, measuring_chip, start,
  started_chip, trim_of, true_time,
}
import ./helpers/registers

test "a month's drift is learned and trimmed away" {
  ppb = each(-127_000, -35_400, 0, 800, 20_000, 128_000)
  var chip = Chip(ppb)
  expect correct_after(edit chip, 0s)
    == Correction { error: none, lesson: :lost_time, drift_ppb: none }
  expect correct_after(edit chip, 1h).lesson == :started

  correction = correct_after(edit chip, 24h * 30)
  expect correction.lesson == :learned and is_near(correction, ppb, 800)
  expect correction.error is some(error) and (error - ppb * 30 * day / 1_000_000_000).abs() <= 1

  chip.pass(24h * 30)
  expect chip_error(edit chip).abs() <= 3
}

test "a crystal beyond the trim's reach gets all the trim there is" {
  (ppb, trim) = each((200_000, -128), (-200_000, 127))
  var chip = measuring_chip(ppb)
  for _ in 0..3 { expect is_near(correct_after(edit chip, 24h * 30), ppb, 800) }
  expect trim_of(chip) == trim
}

test "a correction sets the time exactly, however far out the chip is" {
  var chip = measuring_chip(0)
  chip.pass(chip.until_tick())
  if each(true, false) { chip.stop_for(0s) }
  with Bus = edit chip {
    reference = Driver().now().time + each(-3600, -1, 0, 1, 2)
    _ = Driver().correct(reference)
    expect Driver().now() == Reading { time: reference, battery_failed: false, lost_time: false }
  }
}

test "a correction's error is that of its first transfer" with Bus = chip_at(start) {
  Bus.plan(
    :delay(20s),
    skip: each(calls.correct.position(:load_drift)..=calls.correct.position(:hold)),
  )
  expect Driver().correct(start).error == 0 and Driver().now().time == start + 20
}

test "a new chip's first correction allows for a pause on the bus" with Bus = Chip() {
  Bus.plan(:delay(20s), skip: calls.correct_stopped.position(:load_drift))
  _ = Driver().correct(start)
  expect Driver().now() == Reading { time: start + 20, battery_failed: true, lost_time: false }
}

test "wherever the bus pauses in a correction, the time is right or is reported as lost" {
  var chip = if each(true, false) { Chip() } else { chip_at(start - 5) }
  if each(true, false) { chip.stop_for(1h) }
  has_stopped = (with Bus = edit chip { Driver().now() }).lost_time
  has_alarm = each(true, false)
  if has_alarm {
    with Bus = edit chip { Driver().set_alarm(start + day) }
  }

  longest = calls.correct_stopped.with_alarm()
  skip = each(longest.position(:load_drift)..longest.count())
  chip.plan(:delay(each(2s, 20s, 24h)), skip)
  _ = correct_after(edit chip, 0s)
  reading = with Bus = edit chip { Driver().now() }

  // A pause before the hold costs nothing. One inside it loses ticks, which the chip can only
  // report once an earlier stop's flag has been cleared.
  stopped = calls.correct_stopped.with_alarm(has_alarm)
  is_right = reading.time == true_time(chip)
  if skip <= stopped.position(:hold) {
    expect is_right and not reading.lost_time
  } else if skip > stopped.position(:clear_stopped) or not has_stopped {
    expect is_right or reading.lost_time
  }
}

test "a correction stops at the end of the calendar" with Bus = chip_at(start) {
  Bus.plan(:delay(each(0s, 5s)), skip: calls.correct.position(:load_drift))
  _ = Driver().correct(last_time)
  expect Driver().now().time == last_time
}

// A chip whose time changes to `digits` as a hold begins.
type BrokenChip { chip: Chip, digits: [u8; 6] }

BrokenChip is Bus {
  fn read(edit self, first: u8, edit bytes: [u8]) -> Bus.read {
    if is_held(@chip) { @chip.poke(registers.time, @digits) }
    with Bus = edit @chip { Bus.read(first, edit bytes) }
  }

  fn write(edit self, first: u8, bytes: [u8]) -> Bus.write {
    with Bus = edit @chip { Bus.write(first, bytes) }
  }
}

test "a time that goes back or makes no sense during a correction is refused" {
  digits = each([u8(0xff); 6], to_digits(start - 1))
  var broken = BrokenChip { chip: chip_at(start), digits }
  with Bus = edit broken {
    expect Driver().correct(start + 5) fails :garbled
    expect Driver().now() fails :not_set
  }
}

test "a correction that finds the chip right writes nothing" {
  var chip = measuring_chip(0)
  transfers = chip.transfers
  expect correct_after(edit chip, 1h)
    == Correction { error: 0, lesson: :measuring, drift_ppb: none }
  expect chip.transfers == transfers + 2  // It reads the clock and loads the drift.
}

test "a correction that finds the chip right still saves what it learns, and trims" {
  var chip = measuring_chip(50_000)  // The correction after two days took 8 seconds off.
  chip.crystal_error = 0
  expect correct_after(edit chip, 24h * 8)
    == Correction { error: 0, lesson: :learned, drift_ppb: 9259 }
  expect trim_of(chip) == -9
  expect correct_after(edit chip, 1h)
    == Correction { error: 0, lesson: :measuring, drift_ppb: 9259 }
}

test "a stop at any point in a correction isn't taken for drift" {
  var chip = measuring_chip(10_000)
  if each(true, false) { chip.stop_for(1s) }
  chip.plan(:stop(20s), skip: each(0..calls.correct_stopped.count()))
  _ = correct_after(edit chip, 24h)
  correction = correct_after(edit chip, 24h * 5)
  expect correction.drift_ppb is none or is_near(correction, 10_000, 6000)
}

test "a stop keeps what was learned before it" {
  var chip = measuring_chip(30_000)
  learned = correct_after(edit chip, 24h * 20).drift_ppb
  chip.stop_for(24h * 400)
  expect correct_after(edit chip, 0s).drift_ppb == learned and learned is not none
  expect trim_of(chip) == -30 and chip_error(edit chip).abs() <= 1
}

test "a correction that's cut short anywhere doesn't spoil the estimate" {
  var chip = measuring_chip(60_000)
  has_stopped = each(true, false)
  if has_stopped { chip.stop_for(20s) }
  chip.pass(24h * 3)
  call = if has_stopped { calls.correct_stopped } else { calls.correct }
  stored = each(0, 1, 3, calls.drift_save_size - 1, calls.drift_save_size)
  chip.plan(:cut(stored), skip: each(0..call.count()))
  reference = true_time(chip)
  with Bus = edit chip { expect Driver().correct(reference) fails :bus_failed }

  for _ in 0..2 { _ = correct_after(edit chip, 10s) }
  expect is_near(correct_after(edit chip, 24h * 10), 60_000, 2400)
  expect chip_error(edit chip).abs() <= 1
}

test "a record that makes no sense is learned again" {
  var chip = chip_at(start, 20_000)
  chip.poke(registers.drift_first_half, [0xff; 28])
  expect correct_after(edit chip, 0s) == Correction { error: 0, lesson: :started, drift_ppb: none }
  expect is_near(correct_after(edit chip, 24h * 30), 20_000, 800)
}

test "a damaged estimate is learned again, and not from a measurement under its trim" {
  var chip = measuring_chip(50_000)
  expect is_near(correct_after(edit chip, 24h * 30), 50_000, 800)
  damage_estimate(edit chip)

  expect correct_after(edit chip, 24h * 180).drift_ppb is none
  expect is_near(correct_after(edit chip, 24h * 30), 50_000, 800)
}

test "a pause before a correction reads a new minute is neither drift nor lost" {
  var chip = started_chip(0)
  chip.pass(120h - 300us - chip.elapsed)
  chip.plan(:delay(each(20s, 50s, 57s, 0s)), skip: calls.second_read)
  expect (with Bus = edit chip { Driver().correct(start + 431_999) })
    == Correction { error: 0, lesson: :learned, drift_ppb: 0 }
  reading = with Bus = edit chip { Driver().now() }
  expect reading.time == true_time(chip) and not reading.lost_time
}

type ByteMicros = Int where 1 <= it <= 30_000
type PauseMs = Int where 0 <= it <= 57_000

// The two chips and their references are half a minute apart, and both tick during the first read.
test "a change of minute makes no difference to a correction" (
  byte_micros: ByteMicros,
  pause_ms: PauseMs,
  is_stop: Bool,
) {
  (days, ahead) = each((1, 0), (5, 0), (5, 3), (5, 3600))
  tick_before_byte = each(0..=8)
  var corrections = List<Correction>()
  for since in [start, start + 30] {
    var chip = chip_at(since)
    with Bus = edit chip {
      expect Driver().correct(since).lesson == :started
      Bus.byte_time = 1us * byte_micros
      Bus.pass(24h * days - Bus.byte_time * (tick_before_byte + 1) - Bus.elapsed)
      first_read = since + (Bus.elapsed + Bus.byte_time).seconds()
      Bus.plan(
        if is_stop { :stop(1ms * pause_ms) } else { :delay(1ms * pause_ms) },
        skip: calls.second_read,
      )
      corrections.push(Driver().correct(first_read + ahead))
      expect corrections.last()?.error == -ahead

      Bus.byte_time = 0s
      reading = Driver().now()
      expect reading.lost_time == is_stop
      expect is_stop or reading.time == since + Bus.elapsed.seconds() + ahead
    }
  }

  expect corrections[0] == corrections[1]
}

test "a correction counts each change of minute that tears a read, and makes three at most" {
  delays = each(1, 2)
  var chip = chip_at(start + 59)
  chip.pass(1s - chip.byte_time * 4)
  for i in 0..delays {
    chip.plan(:delay(1m - chip.byte_time * 8), skip: calls.second_read + i)
  }

  with Bus = edit chip {
    if delays == 1 { expect Driver().correct(start + 59).error == 0 }
    if delays == 2 { expect Driver().correct(start + 59) fails :unsteady }
  }

  expect chip.transfers == if delays == 1 { calls.correct.count() + 2 } else { 3 }
}

test "a change of minute that goes by in a long pause is taken for error"
    with Bus = chip_at(start + 59) {
  Bus.pass(1s - Bus.byte_time * 4)
  Bus.plan(:delay(70s), skip: calls.second_read)
  expect Driver().correct(start + 59).error == 60
}

// A chip whose first read has this byte in place of the second.
type GlitchyChip { chip: Chip, second: u8 }

GlitchyChip is Bus {
  fn read(edit self, first: u8, edit bytes: [u8]) -> Bus.read {
    outcome = with Bus = edit @chip { Bus.read(first, edit bytes) }
    if @chip.transfers == 1 { bytes[0] = @second }
    outcome
  }

  fn write(edit self, first: u8, bytes: [u8]) -> Bus.write {
    with Bus = edit @chip { Bus.write(first, bytes) }
  }
}

test "a correction refuses a torn read that no working chip could give" {
  (time, second) = each<(Time, u8)>((start, 0x60), (start, 0x5a), (first_time, 0x59))
  var glitchy = GlitchyChip { chip: chip_at(time), second }
  with Bus = edit glitchy { expect Driver().correct(start) fails :garbled }
  expect glitchy.chip.transfers == 2
}

test "a damaged estimate's trim goes with it, even if the clock has stopped" {
  var chip = measuring_chip(50_000)
  _ = correct_after(edit chip, 24h * 30)
  damage_estimate(edit chip)
  chip.stop_for(1m)
  expect correct_after(edit chip, 0s).drift_ppb is none and trim_of(chip) == 0
}
