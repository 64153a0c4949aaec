// Reaches a distant alarm with hardware that only compares the time of day, and only rings once.
//
// The alarm's date is kept in the chip's memory, so it outlives the program. The hardware is armed
// for the alarm's time of day, and again after each ring, until the date comes. A ring is only a
// reason to look: the time alone decides whether the alarm fires.
//
// The wake line is forced on before anything changes, and is only let go once the hardware is armed
// or there's no alarm. So wherever a call is cut short, the product isn't left asleep.

import ../bus { Bus }
import ./calendar { Time, to_digits }
import ./clock { read_clock }
import ./records { Record }
import ./transfers { Problem, alarm_record, read_registers, wake_register, write_registers }

pub type AlarmState =
  | idle           // There's no alarm.
  | waiting(Time)  // The alarm for this time hasn't fired yet.
  | fired(Time)    // The alarm for this time fires now, and won't be reported again.

pub unique type Alarm {
  // An alarm that we tried to erase, in order to fire it. A write that fails may still have got
  // through, and then this is the only copy.
  unreported: Time? = none,
}

pub fn Alarm.new() -> Alarm { Alarm {} }

pub spec fn Alarm.unreported_time(self) -> Time? { @unreported }

pub fn Alarm.set(edit self, at: Time) {
  claim before save(_, _) { force_wake_line returned _ }

  record = load()
  force_wake_line()
  save(record, at)
  @unreported = none
  arm(at)
}

pub fn Alarm.cancel(edit self) {
  @unreported = none
  erase(load())
  turn_off()
}

pub fn Alarm.poll(edit self) -> AlarmState {
  // **Never early,** and never kept waiting once it's due.
  claim if succeeds and result is :fired(at) { last read_clock returned now and now.time >= at }
  claim if succeeds and result is :waiting(at) {
    any read_clock() returned now { now.time < at }
  }

  // The result is about the alarm that's stored, or else the one that's unreported.
  claim if succeeds {
    last stored_time returned stored and match result {
      :idle => stored is none and old @unreported is none
      :waiting(at) | :fired(at) => at == (stored else old @unreported)
    }
  }

  // **Once.** An alarm that fires has been erased and forgotten. One that may have been erased
  // without firing is remembered.
  claim if succeeds and result is :fired(_) { erase returned _ and @unreported is none }
  claim if succeeds and result is not :fired(_) { erase never called }
  claim if fails and erase called { @unreported is not none }

  // This is read before the time. If it's armed now and the alarm isn't due later, it will ring.
  hardware = read_registers<5>(wake_register)
  record = load()
  stored = stored_time(record)
  at = stored else @unreported else {
    if hardware != off { turn_off() }
    return :idle
  }

  if read_clock().time < at {
    if stored is none {
      @set(at)  // The time was set back before an erased alarm could be reported.
    } else if hardware != armed_for(at, is_forced: false) {
      arm(at)
    }

    return :waiting(at)
  }

  // Erasing comes before reporting, so that no restart can make the alarm fire again.
  @unreported = at
  erase(record)
  @unreported = none

  // The alarm is gone from the chip, so it has to be reported now. If this fails, the wake line
  // stays on, and the next poll turns it off.
  turn_off() catch _ {}
  :fired(at)
}

// Call this before the clock is held, since the hardware only rings at a tick. If there's an alarm,
// it's armed with the wake line forced on, and returned for `resume`. One that makes no sense is
// left for a poll to report, so that the time can still be set.
pub fn suspend() -> Time? {
  at = try Time.of(load().value().load_le32(0))
  write_registers(wake_register, armed_for(at, is_forced: true))
  at
}

// Call this once the clock has been released at `time`. The hardware would miss an alarm that was
// jumped over, so for one that's due, the wake line stays on.
pub fn resume(suspended: Time?, time: Time) {
  if suspended is some(at) and time < at { release_wake_line() }
}

// The record holds the alarm's time, or 0 if there's none.
fn load() -> Record<4> { Record<4>.load(alarm_record) }

fn save(take record: Record<4>, at: Time) { record.save(u32(at).le_bytes()) }

fn erase(take record: Record<4>) {
  claim if succeeds { last Bus.write(_, slot) returned :done and slot.le32(0) == 0 }

  record.save([0; 4])
}

fn stored_time(record: Record<4>) -> Time? {
  seconds = record.value().load_le32(0)
  if seconds == 0 { none } else { Time.of(seconds) else fail Problem.garbled }
}

// The wake register, the alarm time and the alarm state.
type Hardware = [u8; 5]

const off: Hardware = [0; 5]

fn armed_for(at: Time, is_forced: Bool) -> Hardware {
  digits = to_digits(at)
  [if is_forced { 1 } else { 0 }, digits[0], digits[1], digits[2], 1]
}

fn arm(at: Time) {
  // The wake line is only let go if the alarm still wasn't due after the hardware was armed.
  claim before read_clock() { write_registers returned _ }
  claim before release_wake_line() { last read_clock returned now and now.time < at }

  write_registers(wake_register, armed_for(at, is_forced: true))

  // If the time came before the hardware was armed, it wouldn't ring for another day.
  if read_clock().time < at { release_wake_line() }
}

fn turn_off() { write_registers(wake_register, off) }

fn force_wake_line() { write_registers(wake_register, [1]) }

fn release_wake_line() { write_registers(wake_register, [0]) }
