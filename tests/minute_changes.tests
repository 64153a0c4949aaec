// Corrections whose first read of the clock is torn by a change of minute.

import ../bus { Bus }
import ../driver/calendar { first_time }
import ../rtc { Correction, Driver, Time }
import ../simulator { Chip }
import ./helpers/calls
import ./helpers/chips { at, chip_at, start, started_chip, true_time }

test "a pause between a correction's two reads neither counts as drift nor leaves the clock slow" {
  var chip = started_chip(0)
  chip.pass(120h - 300us - chip.elapsed)
  chip.plan(:delay(each(20s, 50s, 57s, 0s)), skip: calls.second_read)
  expect (with Bus = edit chip { Driver().correct(start + 431_999) })
    == Correction { error: 0, lesson: :learned, drift_ppb: 0 }
  reading = with Bus = edit chip { Driver().now() }
  expect reading.time == true_time(chip) and not reading.lost_time
}

test "the longest pause does no harm when the year changes too" with Bus = Chip() {
  for _ in 0..2 { _ = Driver().correct(at("2027-12-26T23:59:59Z")) }
  Bus.pass(24h * 5 + 1s - 300us - Bus.elapsed)
  Bus.plan(:delay(57s), skip: calls.second_read)
  expect Driver().correct(at("2027-12-31T23:59:59Z"))
    == Correction { error: 0, lesson: :learned, drift_ppb: 0 }
  reading = Driver().now()
  expect reading.time == at("2028-01-01T00:00:57Z") and not reading.lost_time
}

type ByteMicros = Int where 1 <= it <= 30_000
type PauseMs = Int where 0 <= it <= 57_000

// The two chips and their references are half a minute apart, and both tick during the first read.
test "a change of minute makes no difference to a correction" (
  byte_micros: ByteMicros,
  pause_ms: PauseMs,
  is_stop: Bool,
) {
  (days, ahead) = each((1, 0), (5, 0), (5, 3), (5, 3600))
  tick_before_byte = each(0..=8)
  var corrections = List<Correction>()
  for since in [start, start + 30] {
    var chip = chip_at(since)
    with Bus = edit chip {
      expect Driver().correct(since).lesson == :started
      Bus.byte_time = 1us * byte_micros
      Bus.pass(24h * days - Bus.byte_time * (tick_before_byte + 1) - Bus.elapsed)
      first_read = since + (Bus.elapsed + Bus.byte_time).seconds()
      Bus.plan(
        if is_stop { :stop(1ms * pause_ms) } else { :delay(1ms * pause_ms) },
        skip: calls.second_read,
      )
      corrections.push(Driver().correct(first_read + ahead))
      expect corrections.last()?.error == -ahead

      Bus.byte_time = 0s
      reading = Driver().now()
      expect reading.lost_time == is_stop
      expect is_stop or reading.time == since + Bus.elapsed.seconds() + ahead
    }
  }

  expect corrections[0] == corrections[1]
}

test "a correction counts each change of minute that tears a read, and makes three at most" {
  delays = each(1, 2)
  var chip = chip_at(start + 59)
  chip.pass(1s - chip.byte_time * 4)
  for i in 0..delays {
    chip.plan(:delay(1m - chip.byte_time * 8), skip: calls.second_read + i)
  }

  with Bus = edit chip {
    if delays == 1 { expect Driver().correct(start + 59).error == 0 }
    if delays == 2 { expect Driver().correct(start + 59) fails :unsteady }
  }

  expect chip.transfers == if delays == 1 { calls.correct.count() + 2 } else { 3 }
}

test "a change of minute that goes by in a long pause is taken for error"
    with Bus = chip_at(start + 59) {
  Bus.pass(1s - Bus.byte_time * 4)
  Bus.plan(:delay(70s), skip: calls.second_read)
  expect Driver().correct(start + 59).error == 60
}

// A chip whose first read has this byte in place of the second.
type GlitchyChip { chip: Chip, second: u8 }

GlitchyChip is Bus {
  fn read(edit self, first: u8, edit bytes: [u8]) -> Bus.read {
    outcome = with Bus = edit @chip { Bus.read(first, edit bytes) }
    if @chip.transfers == 1 { bytes[0] = @second }
    outcome
  }

  fn write(edit self, first: u8, bytes: [u8]) -> Bus.write {
    with Bus = edit @chip { Bus.write(first, bytes) }
  }
}

test "a correction refuses a torn read that no working chip could give" {
  (time, second) = each<(Time, u8)>((start, 0x60), (start, 0x5a), (first_time, 0x59))
  var glitchy = GlitchyChip { chip: chip_at(time), second }
  with Bus = edit glitchy { expect Driver().correct(start) fails :garbled }
  expect glitchy.chip.transfers == 2
}
