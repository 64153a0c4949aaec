// A product goes back to a driver that has no repeating alarms, and is then upgraded again.

import ../bus { Bus }
import ../driver/calendar { to_digits }
import ../rtc { Driver, Time }
import ../simulator { Chip }
import ./helpers/calls
import ./helpers/chips { start }
import ./helpers/firings { Firing, next_firings, once_at, repeats_every }
import ./helpers/registers

// Saves the alarm's time, or 0 for none, as every driver before repeating alarms did.
fn save_as_earlier(edit chip: Chip, seconds: Int) {
  (first_mark, second_mark) =
    (chip.peek(registers.alarm_first_mark), chip.peek(registers.alarm_second_mark))
  (address, mark) = if first_mark == second_mark {
    (registers.alarm_second_half, first_mark ^ 1)
  } else {
    (registers.alarm_first_half, second_mark)
  }

  chip.poke(address, u32(seconds).le_bytes())
  chip.poke(address + 4, [mark])
}

fn set_as_earlier(edit chip: Chip, alarm: Time) {
  save_as_earlier(edit chip, alarm)
  digits = to_digits(alarm)
  chip.poke(registers.wake, [0, digits[0], digits[1], digits[2], 1])
}

fn cancel_as_earlier(edit chip: Chip) {
  save_as_earlier(edit chip, 0)
  chip.poke(registers.wake, [0; 5])
}

// Returns the alarm that an earlier driver would find.
fn read_as_earlier(chip: Chip) -> Time? {
  is_first = chip.peek(registers.alarm_first_mark) == chip.peek(registers.alarm_second_mark)
  address = if is_first { registers.alarm_first_half } else { registers.alarm_second_half }
  Time.of(List.filled_by(4, i => chip.peek(u8(address + i))).load_le32(0))
}

// Returns a chip on which the earlier driver has put a one-off alarm in place of a repeating one.
// It makes a case of each way to get there.
fn rolled_back_chip() -> Chip {
  var chip = Chip(), driver = Driver()
  with Bus = edit chip {
    driver.set_time(start)
    driver.set_repeating_alarm(start + 900, :seconds(900))
  }

  _ = next_firings(edit chip, each(0..=2))
  if each(false, true) {
    with Bus = edit chip { driver.cancel_alarm() }
  }

  if each(true, false) { cancel_as_earlier(edit chip) }
  set_as_earlier(edit chip, start + 3600)
  chip
}

test "a one-off alarm that's set during a rollback fires once" with Bus = rolled_back_chip() {
  expect Bus.sleep_until_woken() and Driver().poll_alarm() == :fired(start + 3600)
  expect Driver().poll_alarm() == :idle and not Bus.sleep_until_woken()
}

test "a one-off alarm that has fired is still gone after a second rollback" {
  var chip = rolled_back_chip()
  set_as_earlier(edit chip, start + 3700)  // This is in the record's second slot.
  expect next_firings(edit chip, 1) == once_at(start + 3700)
  expect read_as_earlier(chip) is none
}

// These are the bytes that the version before this test left, after none to three firings.
test "a repeating alarm in the field goes on" {
  (fired, record) = each<(Int, [u8; 10])>(
    (0, [0, 0, 0, 0, 0, 0x84, 0xd5, 0x49, 0x6b, 3]),
    (1, [0x08, 0xd9, 0x49, 0x6b, 5, 0x84, 0xd5, 0x49, 0x6b, 3]),
    (2, [0x08, 0xd9, 0x49, 0x6b, 5, 0x8c, 0xdc, 0x49, 0x6b, 2]),
    (3, [0x10, 0xe0, 0x49, 0x6b, 4, 0x8c, 0xdc, 0x49, 0x6b, 2]),
  )
  next: Time = start + 900 * (fired + 1)
  digits = to_digits(next)
  var chip = Chip()
  with Bus = edit chip { Driver().set_time(next - 900) }
  chip.poke(registers.wake, [0, digits[0], digits[1], digits[2], 1])
  chip.poke(registers.alarm_first_half, record)
  chip.poke(registers.interval_slot_1, [0x84, 3, 0, 0])
  if fired > 0 { chip.poke(registers.interval_slot_2, [0x84, 3, 0, 0]) }
  expect next_firings(edit chip, 5) == repeats_every(next, 900, 5)
}

test "a repeating alarm that's set after a rollback repeats, or if it's cut may leave the one-off" {
  var chip = rolled_back_chip()
  with Bus = edit chip { Driver().set_time(start) }

  call = calls.set_repeating_alarm
  (skip, stored) = (each(0..=call.count()), each(0..=calls.alarm_load_size))
  is_cut = skip < call.count()
  if is_cut { chip.plan(:cut(stored), skip) }
  with Bus = edit chip {
    Driver().set_repeating_alarm(start + 600, :seconds(600)) catch :bus_failed { expect is_cut }
  }

  expect next_firings(edit chip, 3)
    == if not call.saves_alarm(skip, stored) {
      once_at(start + 3600)
    } else {
      repeats_every(start + 600, 600, 3)
    }
}

type Turn = set_repeating | set_once | cancel | set_as_earlier | cancel_as_earlier | fire

test "the alarm is the last one that was set, whichever versions take turns" (turns: List<Turn>) {
  var chip = Chip(), expected = List<Firing>()
  with Bus = edit chip { Driver().set_time(start) }
  for index, turn in turns {
    // Each turn has its own time and interval, so nothing that's left over can pass for them.
    seconds = 600 + index
    alarm: Time = start + chip.elapsed.seconds() + seconds
    match turn {
      :set_repeating => with Bus = edit chip {
        Driver().set_repeating_alarm(alarm, :seconds(seconds))
      }
      :set_once => with Bus = edit chip { Driver().set_alarm(alarm) }
      :cancel => with Bus = edit chip { Driver().cancel_alarm() }
      :set_as_earlier => set_as_earlier(edit chip, alarm)
      :cancel_as_earlier => cancel_as_earlier(edit chip)
      :fire => _ = next_firings(edit chip, 1)
    }

    expected = match turn {
      :set_repeating => repeats_every(alarm, seconds, turns.size + 2)
      :set_once | :set_as_earlier => once_at(alarm)
      :cancel | :cancel_as_earlier => []
      :fire => copy expected[min(1, expected.size)..]
    }

    var sleeper = copy chip
    expect next_firings(edit sleeper, 2) == expected.first_items(2)
  }
}
