// Tasks that share a chip.

import tasks
import ../bus { Bus }
import ../rtc { AlarmState, Driver }
import ../simulator { Chip }
import ./helpers/chips { chip_at, start }

shared type SharedChip { chip: Chip }

SharedChip is Bus {
  fn read(edit self, first: u8, edit bytes: [u8]) -> Bus.read {
    with Bus = edit @chip { Bus.read(first, edit bytes) }
  }

  fn write(edit self, first: u8, bytes: [u8]) -> Bus.write {
    with Bus = edit @chip { Bus.write(first, bytes) }
  }
}

// A call never waits, so tasks can't get between its transfers.
test "of several tasks that poll together, just one fires the alarm"
    with Bus = SharedChip { chip: chip_at(start) } {
  repeats = each(false, true)
  if repeats {
    Driver().set_repeating_alarm(start, :seconds(900))
  } else {
    Driver().set_alarm(start)
  }

  fired: AlarmState = if repeats { :fired_repeating(start, 0) } else { :fired(start) }
  later: AlarmState = if repeats { :waiting(start + 900) } else { :idle }
  simulate(only: [], () => {
    states = tasks.map([1, 2, 3], _ => {
      _ = tasks.sleep(1s)
      Driver().poll_alarm()
    })

    expect states.count(state => state == fired) == 1
    expect states.count(state => state == later) == 2
  })
}
