// Reaches a distant alarm with hardware that only compares the time of day, and only rings once.
//
// The alarm's date is kept in the chip's memory (saved_alarm.stet), so it outlives the program. The
// hardware is armed for the alarm's time of day, and again after each ring, until the date comes. A
// ring is only a reason to look: the time alone decides whether the alarm fires. The poll that
// fires a repeating alarm moves it on.
//
// The wake line is forced on before a new alarm is saved, and is already on when one is due. It's
// only let go once the hardware is armed or there's no alarm. So wherever a call is cut short, the
// product isn't left asleep.
//
// Several helpers are only `pub` so that the proofs in proved/ can open them.

import ./calendar { Time, to_digits }
import ./clock { read_clock }
import ./saved_alarm { erase, load, next_time, read_schedule, save }
import ./schedules { Schedule }
import ./transfers { read_registers, wake_register, write_registers }

pub type AlarmState =
  | idle           // There's no alarm.
  | waiting(Time)  // The alarm, or its next occurrence, is for this time and hasn't fired yet.
  | fired(Time)    // The one-off alarm for this time fires now, and won't be reported again.

  // A repeating alarm fires for its latest occurrence that's due, and this many before that were
  // missed. None of them will be reported again.
  | fired_repeating(Time, Size)

pub unique type Alarm {
  // An alarm that we tried to erase or move on, in order to fire it. A write that fails may still
  // have got through, and then this is the only copy.
  unreported: Schedule? = none,
}

pub fn Alarm.new() -> Alarm { Alarm {} }

pub spec fn Alarm.unreported_schedule(self) -> Schedule? { @unreported }

// A repeating alarm that's unreported outranks whatever the chip holds, until a save gets through.
// A one-off alarm only counts if the chip has none.
pub fn Alarm.pending(self, stored: Schedule?) -> Schedule? {
  @unreported_repeating() else stored else @unreported
}

pub fn Alarm.unreported_repeating(self) -> Schedule? {
  if @unreported is some(schedule) and schedule.repeats() { schedule } else { none }
}

pub fn Alarm.set(edit self, schedule: Schedule) {
  claim before save(_, _) { force_wake_line returned _ }

  record = load()
  force_wake_line()
  save(record, schedule)
  @unreported = none
  arm(schedule.next)
}

pub fn Alarm.cancel(edit self) {
  // A repeating alarm is remembered until it's erased. Otherwise a failure could leave it running,
  // but without its unreported firing.
  @unreported = @unreported_repeating()
  erase(load())
  @unreported = none
  turn_off()
}

pub fn Alarm.poll(edit self) -> AlarmState {
  // **Never early,** and never kept waiting once it's due.
  claim if succeeds and result is :fired(at) { last read_clock returned now and now.time >= at }
  claim if succeeds and result is :fired_repeating(at, _) {
    any read_clock() returned now { now.time >= at }
  }

  claim if succeeds and result is :waiting(at) {
    any read_clock() returned now { now.time < at }
  }

  // The result is about the alarm that's stored, or the one that's unreported.
  claim if succeeds {
    last read_schedule returned stored and match (old self).pending(stored) {
      none => result is :idle
      some(schedule) => result == :waiting(schedule.next)
        or if schedule.repeats() {
          result is :fired_repeating(_, _)
        } else {
          result == :fired(schedule.next)
        }
    }
  }

  // **Once.** A one-off alarm that fires has been erased and forgotten, and a repeating one has
  // been moved on. One that may have been erased without firing is remembered.
  claim if succeeds and result is :fired(_) { erase returned _ and @unreported is none }
  claim if succeeds and result is :fired_repeating(_, _) {
    (save returned _ or erase returned _) and @unreported is none
  }

  claim if succeeds and result is :idle | :waiting(_) { erase never called }
  claim if fails and erase called { @unreported is not none }

  // This is read before the time. If it's armed now and the alarm isn't due later, it will ring.
  hardware = read_registers<5>(wake_register)
  record = load()
  stored = read_schedule(record)
  schedule = @pending(stored) else {
    if hardware != off { turn_off() }
    return :idle
  }

  now = read_clock().time
  if now < schedule.next {
    // The time was set back before an unreported alarm could be reported. The wake line is still on
    // or armed for it, so it's safe to save.
    if stored is none or @unreported_repeating() is not none {
      save(record, schedule)
      @unreported = none
    }

    if hardware != armed_for(schedule.next, is_forced: false) { arm(schedule.next) }
    return :waiting(schedule.next)
  }

  // Saving comes before reporting, so that no restart can make an occurrence fire again. The wake
  // line is on meanwhile, since the alarm is due.
  firing = schedule.fire(now)
  @unreported = schedule
  if firing.rest is some(rest) { save(record, rest) } else { erase(record) }
  @unreported = none

  // The firing is gone from the chip, so it has to be reported now. If this fails, the wake line
  // stays on, and the next poll finishes the job.
  {
    if firing.rest is some(rest) { arm(rest.next) } else { turn_off() }
  } catch _ {}

  if schedule.repeats() { :fired_repeating(firing.at, firing.missed) } else { :fired(firing.at) }
}

// Call this before the clock is held, since the hardware only rings at a tick. If there's an alarm,
// it's armed with the wake line forced on, and returned for `resume`. One that makes no sense is
// left for a poll to report, so that the time can still be set.
pub fn Alarm.suspend(self) -> Time? {
  stored = next_time(load()) catch :garbled { none }

  // A restart would swap an unreported alarm for the stored one, so wake for the earlier of them.
  unreported = @unreported_repeating()?.next
  at = if stored is some(a) and unreported is some(b) {
    min(a, b)
  } else {
    try (stored else unreported)
  }

  write_registers(wake_register, armed_for(at, is_forced: true))
  at
}

// Call this once the clock has been released at `time`. The hardware would miss an alarm that was
// jumped over, so for one that's due, the wake line stays on.
pub fn resume(suspended: Time?, time: Time) {
  if suspended is some(at) and time < at { release_wake_line() }
}

// The wake register, the alarm time and the alarm state.
type Hardware = [u8; 5]

const off: Hardware = [0; 5]

fn armed_for(at: Time, is_forced: Bool) -> Hardware {
  digits = to_digits(at)
  [if is_forced { 1 } else { 0 }, digits[0], digits[1], digits[2], 1]
}

pub fn arm(at: Time) {
  // The wake line is only let go if the alarm still wasn't due after the hardware was armed.
  claim before read_clock() { write_registers returned _ }
  claim before release_wake_line() { last read_clock returned now and now.time < at }

  write_registers(wake_register, armed_for(at, is_forced: true))

  // If the time came before the hardware was armed, it wouldn't ring for another day.
  if read_clock().time < at { release_wake_line() }
}

pub fn turn_off() { write_registers(wake_register, off) }

pub fn force_wake_line() { write_registers(wake_register, [1]) }

pub fn release_wake_line() { write_registers(wake_register, [0]) }
