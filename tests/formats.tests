// Chips that hold each of the formats in FORMATS.md, and products that are rolled back to format 1.

import ../bus { Bus }
import ../driver/calendar { to_digits }
import ../rtc { Driver, Time }
import ../simulator { Chip }
import ./helpers/calls
import ./helpers/chips { at, chip_at, day, is_near, march_first, start }
import ./helpers/firings {
  Firing, next_firings, next_firings_by, once_at, repeats_at, repeats_every,
}
import ./helpers/registers

// Returns a chip that's 20 ppm fast, as a format 1 driver left it. That learned the drift from
// March 1 to 31, began the next measurement, and set an alarm for April 3.
fn format_1_chip(alarm_record: [u8]) -> Chip {
  var chip = chip_at(march_first + 30 * day, 20_000)
  chip.poke(registers.trim, [0xec, 0, 0, 0, 0, 1])
  chip.poke(registers.alarm_first_half, alarm_record)
  chip.poke(registers.drift_first_half, [
    0xdb, 0x4c, 0, 0, 0, 0x8d, 0x27, 0, 0, 0x42, 0xac, 0x6b, 0, 1,
  ])
  chip.poke(registers.drift_second_half, [0, 0, 0, 0, 0, 0, 0, 0, 0, 0xb5, 0x84, 0x6b, 0, 1])
  chip
}

test "a format 1 chip keeps its alarm, its drift and its measurement" {
  // In the second, the alarm replaced another, and so is in the other half.
  var driver = Driver()
  var chip = format_1_chip(
    each<[u8; 10]>(
      [0, 0, 0, 0, 0, 0x80, 0x36, 0xb0, 0x6b, 1],
      [0x80, 0x36, 0xb0, 0x6b, 1, 0x80, 0x39, 0x07, 0x6c, 1],
    )
  )
  expect next_firings_by(edit chip, edit driver, 2) == once_at(march_first + 33 * day)
  with Bus = edit chip {
    expect driver.poll_alarm() == :idle
    driver.set_repeating_alarm(march_first + 34 * day, :seconds(day))
  }

  expect next_firings_by(edit chip, edit driver, 5) == repeats_every(march_first + 34 * day, day, 5)
  reference: Time = march_first + 30 * day + chip.elapsed.seconds()
  correction = with Bus = edit chip { driver.correct(reference) }
  expect correction.lesson == :learned
  expect correction.drift_ppb is some(ppb) and (ppb - 20_000).abs() <= 1000
  expect next_firings_by(edit chip, edit driver, 2) == repeats_every(march_first + 39 * day, day, 2)
}

test "a format 1 chip keeps its alarm, whatever its marks are" (mark: u8) {
  var chip = format_1_chip([0, 0, 0, 0, mark, 0x80, 0x36, 0xb0, 0x6b, mark ^ 1]), driver = Driver()
  expect next_firings_by(edit chip, edit driver, 2) == once_at(march_first + 33 * day)
}

test "a format 2 chip carries on through a setting, with its trim and its alarm" {
  var chip = chip_at(start + 30 * day, 20_000), driver = Driver()
  chip.pass(856ms)
  chip.poke(registers.trim, [0xec, 0, 0, 0x10, 0x08, 1])
  chip.poke(registers.alarm_first_half, [0, 0, 0, 0, 0, 0xd8, 0x27, 0x85, 0x6b, 3])
  chip.poke(registers.drift_first_half, [
    0xdb, 0x4c, 0, 0, 0, 0x8d, 0x27, 0, 0, 0x5f, 0x71, 0x6b, 0, 1,
  ])
  chip.poke(registers.drift_second_half, [0, 0, 0, 0, 0, 0, 0, 0, 0, 0xd2, 0x49, 0x6b, 0, 1])
  chip.poke(registers.interval_slot_1, [0x80, 0x51, 1, 0])
  first: Time = start + 45 * day + 600
  with Bus = edit chip {
    Bus.pass(24h * 15)
    expect driver.poll_alarm() == :waiting(first) and not Bus.is_wake_line_on()
    driver.set_time(start + 45 * day + 1800)
    expect i8.wrap(Bus.peek(registers.trim)) == -20 and Bus.is_wake_line_on()
    expect driver.poll_alarm() == :fired_repeating(first, 0)

    Bus.pass(24h * 15)
    correction = driver.correct(start + 60 * day)
    expect correction.lesson == :learned and is_near(correction, 20_000, 1000)
    expect driver.poll_alarm() == :fired_repeating(first + 14 * day, 13)
    expect Bus.sleep_until_woken() and driver.poll_alarm() == :fired_repeating(first + 15 * day, 0)
  }
}

// A correction after two days put this chip forward by 9 seconds.
test "a format 1 or 2 chip keeps what it has counted, whatever its marks are" (mark: u8) {
  var chip = chip_at(start + 2 * day, -50_000)
  chip.pass(373ms)
  chip.poke(registers.drift_first_half, [0, 0, 0, 0, 0, 0, 0, 0, 0, 0xd2, 0x49, 0x6b, 0xf7, mark])
  chip.poke(registers.drift_second_half, [0, 0, 0, 0, 0, 0, 0, 0, 0, 0xd2, 0x49, 0x6b, 0, mark])
  with Bus = edit chip {
    Driver().set_time(start + 2 * day + 1000)
    Bus.pass(24h * 28)
    correction = Driver().correct(start + 30 * day)
    expect correction.lesson == :learned and is_near(correction, -50_000, 1000)
  }
}

// These are the bytes after none to three firings.
test "a repeating alarm in format 2 or 3 goes on" {
  (fired, record) = each<(Int, [u8; 10])>(
    (0, [0, 0, 0, 0, 0, 0x84, 0xd5, 0x49, 0x6b, 3]),
    (1, [0x08, 0xd9, 0x49, 0x6b, 5, 0x84, 0xd5, 0x49, 0x6b, 3]),
    (2, [0x08, 0xd9, 0x49, 0x6b, 5, 0x8c, 0xdc, 0x49, 0x6b, 2]),
    (3, [0x10, 0xe0, 0x49, 0x6b, 4, 0x8c, 0xdc, 0x49, 0x6b, 2]),
  )
  next: Time = start + 900 * (fired + 1)
  digits = to_digits(next)
  var chip = Chip()
  with Bus = edit chip { Driver().set_time(next - 900) }
  chip.poke(registers.wake, [0, digits[0], digits[1], digits[2], 1])
  chip.poke(registers.alarm_first_half, record)
  chip.poke(registers.interval_slot_1, [0x84, 3, 0, 0])
  if fired > 0 { chip.poke(registers.interval_slot_2, [0x84, 3, 0, 0]) }
  expect next_firings(edit chip, 5) == repeats_every(next, 900, 5)
}

fn bytes_at(chip: Chip, first: u8, size: Size) -> List<u8> {
  List.filled_by(size, i => chip.peek(u8(first + i)))
}

test "a monthly alarm is saved and moved on in format 3's bytes" {
  var chip = Chip(), driver = Driver()
  dates = ["01-31", "02-28", "03-31"].map(date => at("2027-{date}T06:00:00Z"))
  with Bus = edit chip {
    driver.set_time(start)
    driver.set_repeating_alarm(dates[0], :months(1))
  }

  expect bytes_at(chip, registers.alarm_first_half, 10)
    == [0, 0, 0, 0, 0, 0xe0, 0xcd, 0x5e, 0x6b, 3]
  expect bytes_at(chip, registers.interval_slot_1, 8) == [0x1f, 1, 0, 0x80, 0, 0, 0, 0]

  expect next_firings_by(edit chip, edit driver, 1) == repeats_at(dates[..1])
  expect bytes_at(chip, registers.alarm_first_half, 10)
    == [0xe0, 0xb7, 0x83, 0x6b, 5, 0xe0, 0xcd, 0x5e, 0x6b, 3]
  expect bytes_at(chip, registers.interval_slot_1, 8) == [0x1f, 1, 0, 0x80, 0x1f, 1, 0, 0x80]
  expect next_firings(edit chip, 2) == repeats_at(dates[1..])
}

// Saves the alarm's time, or 0 for none, as a format 1 driver does.
fn save_in_format_1(edit chip: Chip, seconds: Int) {
  (first_mark, second_mark) =
    (chip.peek(registers.alarm_first_mark), chip.peek(registers.alarm_second_mark))
  (address, mark) = if first_mark == second_mark {
    (registers.alarm_second_half, first_mark ^ 1)
  } else {
    (registers.alarm_first_half, second_mark)
  }

  chip.poke(address, u32(seconds).le_bytes())
  chip.poke(address + 4, [mark])
}

fn set_in_format_1(edit chip: Chip, alarm: Time) {
  save_in_format_1(edit chip, alarm)
  digits = to_digits(alarm)
  chip.poke(registers.wake, [0, digits[0], digits[1], digits[2], 1])
}

fn cancel_in_format_1(edit chip: Chip) {
  save_in_format_1(edit chip, 0)
  chip.poke(registers.wake, [0; 5])
}

// Returns the alarm that a format 1 driver would find.
fn read_in_format_1(chip: Chip) -> Time? {
  is_first = chip.peek(registers.alarm_first_mark) == chip.peek(registers.alarm_second_mark)
  address = if is_first { registers.alarm_first_half } else { registers.alarm_second_half }
  Time.of(List.filled_by(4, i => chip.peek(u8(address + i))).load_le32(0))
}

// Returns a chip on which a format 1 driver has put a one-off alarm in place of a repeating one.
// It makes a case of each way to get there.
fn rolled_back_chip() -> Chip {
  var chip = Chip(), driver = Driver()
  with Bus = edit chip {
    driver.set_time(start)
    driver.set_repeating_alarm(start + 900, :seconds(900))
  }

  _ = next_firings(edit chip, each(0..=2))
  if each(false, true) {
    with Bus = edit chip { driver.cancel_alarm() }
  }

  if each(true, false) { cancel_in_format_1(edit chip) }
  set_in_format_1(edit chip, start + 3600)
  chip
}

test "a one-off alarm that's set during a rollback fires once" with Bus = rolled_back_chip() {
  expect Bus.sleep_until_woken() and Driver().poll_alarm() == :fired(start + 3600)
  expect Driver().poll_alarm() == :idle and not Bus.sleep_until_woken()
}

test "a one-off alarm that has fired is still gone after a second rollback" {
  var chip = rolled_back_chip()
  set_in_format_1(edit chip, start + 3700)  // This is in the record's second half.
  expect next_firings(edit chip, 1) == once_at(start + 3700)
  expect read_in_format_1(chip) is none
}

test "a repeating alarm that's set after a rollback repeats, or if it's cut may leave the one-off" {
  var chip = rolled_back_chip()
  with Bus = edit chip { Driver().set_time(start) }

  call = calls.set_repeating_alarm
  (skip, stored) = (each(0..=call.count()), each(0..=calls.alarm_load_size))
  is_cut = skip < call.count()
  if is_cut { chip.plan(:cut(stored), skip) }
  with Bus = edit chip {
    Driver().set_repeating_alarm(start + 600, :seconds(600)) catch :bus_failed { expect is_cut }
  }

  expect next_firings(edit chip, 3)
    == if not call.saves_alarm(skip, stored) {
      once_at(start + 3600)
    } else {
      repeats_every(start + 600, 600, 3)
    }
}

type Turn = set_repeating | set_once | cancel | set_in_format_1 | cancel_in_format_1 | fire

test "the alarm is the last one that was set, whichever drivers take turns" (turns: List<Turn>) {
  var chip = Chip(), expected = List<Firing>()
  with Bus = edit chip { Driver().set_time(start) }
  for index, turn in turns {
    // Each turn has its own time and interval, so nothing that's left over can pass for them.
    seconds = 600 + index
    alarm: Time = start + chip.elapsed.seconds() + seconds
    match turn {
      :set_repeating => with Bus = edit chip {
        Driver().set_repeating_alarm(alarm, :seconds(seconds))
      }
      :set_once => with Bus = edit chip { Driver().set_alarm(alarm) }
      :cancel => with Bus = edit chip { Driver().cancel_alarm() }
      :set_in_format_1 => set_in_format_1(edit chip, alarm)
      :cancel_in_format_1 => cancel_in_format_1(edit chip)
      :fire => _ = next_firings(edit chip, 1)
    }

    expected = match turn {
      :set_repeating => repeats_every(alarm, seconds, turns.size + 2)
      :set_once | :set_in_format_1 => once_at(alarm)
      :cancel | :cancel_in_format_1 => []
      :fire => copy expected[min(1, expected.size)..]
    }

    var sleeper = copy chip
    expect next_firings(edit sleeper, 2) == expected.first_items(2)
  }
}
