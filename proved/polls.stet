// What a poll does to the schedule. This is apart from product.stet, which relies on it, to keep
// each proof small.

import ../bus { Bus }
import ../driver/alarms { Alarm }
import ../driver/clock
import ../driver/records { Record }
import ../driver/saved_alarm
import ../driver/schedules { Schedule }
import ../driver/transfers
import ../rtc { AlarmState, Driver, Time }
import ./datasheet { AnyChip }
import ./layout { Memory, alarm_in, drift_in, interval_in }

pub spec fn schedule_in(memory: Memory) -> Schedule? {
  Schedule {
    next: try Time.of(alarm_in(memory)),
    repeat: try saved_alarm.decode(interval_in(memory)),
  }
}

// The occurrences that have yet to fire.
pub spec fn pending_in(memory: Memory, unreported: Schedule?) -> Schedule? {
  if unreported is some(schedule) and (schedule.repeats() or alarm_in(memory) == 0) {
    unreported
  } else {
    schedule_in(memory)
  }
}

pub fn poll(edit chip: AnyChip, edit driver: Driver) -> AlarmState {
  spec before = schedule_in(old chip.state.memory)
  spec schedule = pending_in(old chip.state.memory, (old driver).unreported_alarm())

  claim if succeeds and result is :fired(at) { schedule == Schedule { next: at } }
  claim if succeeds and result is :waiting(_) { schedule_in(chip.state.memory) == schedule }
  claim if succeeds and result is :fired_repeating(at, missed) {
    schedule is some(pending) and pending.repeats() and pending.skip(missed)?.next == at
  }

  claim if succeeds and result is :fired_repeating(_, missed) {
    schedule is some(pending) and schedule_in(chip.state.memory) == pending.skip(missed + 1)
  }

  claim if succeeds and result is :fired_repeating(at, _) {
    schedule is some(pending)
      and pending.next <= at <= chip.state.time
      and (alarm_in(chip.state.memory) == 0
        or max(at, old chip.state.time) < alarm_in(chip.state.memory))
  }

  claim if fails {
    pending_in(chip.state.memory, driver.unreported_alarm()) == schedule
  }

  claim if fails
      and schedule_in(chip.state.memory) != before
      and schedule_in(chip.state.memory) != schedule {
    schedule is some(pending) and pending.leaves(schedule_in(chip.state.memory), chip.state.time)
  }

  // The clock and its drift are left alone.
  claim drift_in(chip.state.memory) == drift_in(old chip.state.memory)
  claim chip.state.is_held == old chip.state.is_held
    and chip.stops_cleared == old chip.stops_cleared
  claim if old chip.state.is_stopped { chip.state.is_stopped }

  proof {
    unfold Driver.poll_alarm
    unfold Alarm.poll
    unfold Alarm.pending
    unfold Alarm.unreported_repeating
    unfold alarms.release_wake_line
    unfold alarms.arm
    unfold saved_alarm.save
    unfold saved_alarm.load
    unfold saved_alarm.erase
    unfold saved_alarm.read_schedule
    unfold saved_alarm.address_of
    unfold alarms.turn_off
    unfold clock.read_clock
    unfold Record.load
    unfold Record.tag
    unfold Record.value
    unfold Record.save
    unfold transfers.read_registers
    unfold transfers.write_registers
  }

  chip.begin_call()
  with Bus = edit chip { driver.poll_alarm() }
}
