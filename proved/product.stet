// The real driver on any chip, with a method for each thing that can happen to a product.
//
// A new product meets the type's claims and each method keeps them, so they hold after any history.
// A power cut during a call is a transfer that fails and then a restart, since the driver makes no
// transfer after a failure. A battery that dies while the product is off makes a new product.

import ../bus { Bus }
import ../driver/alarms { Alarm }
import ../driver/calendar { first_time, last_time }
import ../driver/clock
import ../driver/corrections
import ../driver/drift { Knowledge, Run, learn, trim_for }
import ../driver/records { Record }
import ../driver/saved_alarm
import ../driver/saved_drift
import ../driver/schedules { BadInterval, Schedule, repeating }
import ../driver/transfers
import ../rtc { AlarmState, Correction, Driver, Interval, Reading, Time }
import ./datasheet { AnyChip, State, armed, rang }
import ./layout { alarm_in, drift_in, interval_in }
import ./polls { pending_in, schedule_in }

pub const no_alarm = 0

pub unique type Product {
  pub readonly chip: AnyChip,
  driver: Driver,

  // A poll of a repeating alarm has failed, and none of the alarm's calls has got through since.
  // This outlasts a restart, which can leave the hardware armed for an occurrence that it lost.
  follows_failed_poll: ProofOnly<Bool> = proof_only(false),
}
  claim @chip.state.has_real_date or @chip.state.is_held
  claim @saved_alarm() == no_alarm or first_time <= @saved_alarm() <= last_time
  claim @saved_alarm() == no_alarm or saved_alarm.decode(@saved_interval()) is not none

  // An alarm always has the wake line on, or the hardware armed to turn it on in time. So does the
  // one that a restart would leave.
  claim @alarm() == no_alarm
    or @chip.state.is_wake_line_on()
    or ((@is_alarm_saved() or @has_unreported_repeating()) and will_ring_by(@chip.state, @alarm()))
  claim @saved_alarm() == no_alarm
    or @chip.state.is_wake_line_on()
    or will_ring_by(@chip.state, @saved_alarm())

  // **Armed for the alarm's own time of day,** except after a failed poll of a repeating one.
  claim @alarm() == no_alarm
    or @chip.state.is_wake_line_on()
    or (@chip.state.alarm_state == armed and @chip.state.alarm_matches(@alarm()))
    or @follows_failed_poll
  claim if @has_unreported_repeating() { @follows_failed_poll }

  // A clock that's held can't ring, so then the wake line has to be on.
  claim @alarm() == no_alarm or @chip.state.is_wake_line_on() or not @chip.state.is_held

  // **Never woken for nothing.** Once the product is idle, only setting an alarm can wake it.
  claim every method except [set_alarm, set_repeating_alarm] {
    if (old self).is_idle() { @is_idle() }
  }

  // Apart from an alarm's own calls, only a change of time forces the wake line on. It only leaves
  // it so if there's an alarm, and either that's due or the change failed.
  claim every method except [
    set_alarm,
    set_repeating_alarm,
    cancel_alarm,
    poll_alarm,
    set_time,
    correct,
  ] { @chip.state.wake == old @chip.state.wake }

  claim every method except [set_alarm, set_repeating_alarm, cancel_alarm, poll_alarm] {
    @chip.state.wake == old @chip.state.wake
      or ((@saved_alarm() != no_alarm or @has_unreported_repeating())
        and (@chip.state.wake == 0 or @is_any_alarm_due() or fails))
  }

  // Only an alarm's own calls, or a restart, can change it.
  claim every method except [set_alarm, set_repeating_alarm, cancel_alarm, poll_alarm, restart] {
    @saved_alarm() == (old self).saved_alarm()
      and @saved_interval() == (old self).saved_interval()
      and @driver.unreported_alarm() == (old @driver).unreported_alarm()
  }

  // The trim goes with the estimate, except while a change to the time is unfinished.
  claim @chip.state.is_held or @chip.state.trim == u8.wrap(trim_for(@saved_drift().estimate))
  claim every method except [set_time, correct] { @saved_drift() == (old self).saved_drift() }

  // Only a correction starts a measurement.
  claim every method except [correct] {
    if (old self).saved_drift().run is none { @saved_drift().run is none }
  }

  // **A stop is never measured.** No measurement outlasts a stop or starts during one, and
  // `correct` only learns from a measurement.
  claim every method {
    if @is_measuring() {
      not old @chip.state.is_stopped
        and not old @chip.state.is_held
        and @chip.stops_cleared == old @chip.stops_cleared
    }
  }

pub spec fn Product.saved_alarm(self) -> Int { alarm_in(@chip.state.memory) }

pub spec fn Product.saved_interval(self) -> u32 { interval_in(@chip.state.memory) }

// The occurrences that a restart would leave.
pub spec fn Product.saved_schedule(self) -> Schedule? { schedule_in(@chip.state.memory) }

// The occurrences that have yet to fire.
pub spec fn Product.schedule(self) -> Schedule? {
  pending_in(@chip.state.memory, @driver.unreported_alarm())
}

// The first of them.
pub spec fn Product.alarm(self) -> Int {
  if @driver.unreported_alarm() is some(schedule)
      and (schedule.repeats() or @saved_alarm() == no_alarm) {
    schedule.next
  } else {
    @saved_alarm()
  }
}

// A poll failed as it fired a repeating alarm, and no save has got through since.
pub spec fn Product.has_unreported_repeating(self) -> Bool {
  @driver.unreported_alarm() is some(schedule) and schedule.repeats()
}

// Whether a restart is sure to keep the alarm as it is.
pub spec fn Product.is_alarm_saved(self) -> Bool {
  @alarm() == @saved_alarm() and not @has_unreported_repeating()
}

// The alarm is due, or would be after a restart.
spec fn Product.is_any_alarm_due(self) -> Bool {
  no_alarm < @alarm() <= @chip.state.time or no_alarm < @saved_alarm() <= @chip.state.time
}

// What the chip's memory says of its drift.
pub spec fn Product.saved_drift(self) -> Knowledge { knowledge_in(drift_in(@chip.state.memory)) }

// This is opaque so that the proofs of an alarm's calls needn't follow the decoding.
spec fn knowledge_in(bytes: [u8; 13]) -> Knowledge {
  opaque

  saved_drift.decode(bytes)
}

pub spec fn Product.is_measuring(self) -> Bool {
  @saved_drift().run is not none and not @chip.state.is_stopped and not @chip.state.is_held
}

// There's no alarm, and the wake line is off and can't come on.
pub spec fn Product.is_idle(self) -> Bool {
  @alarm() == no_alarm and @chip.state.wake == 0 and @chip.state.alarm_state == 0
}

// The hardware is armed, and will ring no later than the alarm. While it's held, the time may yet
// change.
spec fn will_ring_by(state: State, alarm: Int) -> Bool {
  state.alarm_state == armed
    and (state.is_held
      or (state.time < state.rings_at <= alarm and state.alarm_matches(state.rings_at)))
}

// The wake line is off, unless the alarm is due or its time of day has come round since `since`.
spec fn lets_sleep(state: State, alarm: Time, since: Time) -> Bool {
  has_rung = since < state.rings_at <= state.time
    and state.alarm_matches(state.rings_at)
    and state.alarm_matches(alarm)
  not state.is_wake_line_on() or alarm <= state.time or has_rung
}

// **Never left asleep.** Whatever has happened, the wake line is on if the alarm is due, or if the
// clock was left half set and so would never reach it.
pub proof fn is_woken_in_time(product: Product) {
  require product.alarm() != no_alarm
  claim if product.alarm() <= product.chip.state.time or product.chip.state.is_held {
    product.chip.state.is_wake_line_on()
  }
}

// The chip has just been given a battery.
pub fn Product.new() -> Product {
  claim result.is_idle()

  state = State {
    time: first_time,
    has_real_date: true,
    is_held: false,
    is_stopped: true,
    trim: 0,
    wake: 0,
    alarm_time: [0; 3],
    alarm_state: 0,
    memory: [0; 48],
    rings_at: first_time + 86_400,
  }

  Product { chip: AnyChip(state), driver: Driver() }
}

pub fn Product.wait(edit self) { @chip.wait() }

pub fn Product.restart(edit self) {
  claim @is_alarm_saved() and @alarm() == (old self).saved_alarm()
  claim @saved_schedule() == (old self).saved_schedule()

  @driver = Driver()
}

pub fn Product.set_alarm(edit self, at: Time) {
  spec new = Schedule { next: at }

  claim if succeeds { @saved_schedule() == new and @is_alarm_saved() }
  claim if succeeds { lets_sleep(@chip.state, at, old @chip.state.time) }
  claim @schedule() == new or @schedule() == (old self).schedule()
  claim @saved_schedule() == new or @saved_schedule() == (old self).saved_schedule()
  claim if (old self).is_alarm_saved() { @is_alarm_saved() }

  // These calls are too large for a proof to open them unless it's asked to.
  proof {
    unfold Driver.set_alarm
    unfold alarms.force_wake_line
    unfold alarms.release_wake_line
    unfold alarms.arm
    unfold saved_alarm.save
    unfold saved_alarm.load
    unfold Alarm.set
    unfold clock.read_clock
    unfold Record.load
    unfold Record.save
    unfold transfers.read_registers
    unfold transfers.write_registers
  }

  @chip.begin_call()
  with Bus = edit @chip { @driver.set_alarm(at) }
  @follows_failed_poll = proof_only(false)
}

pub fn Product.set_repeating_alarm(edit self, first: Time, interval: Interval) {
  claim if repeating(first, interval) returns new {
    // **The old alarm or the new is left whole,** with or without a restart.
    (@schedule() == new or @schedule() == (old self).schedule())
      and (@saved_schedule() == new or @saved_schedule() == (old self).saved_schedule())
  }

  claim if succeeds {
    @saved_schedule() == repeating(first, interval) and @is_alarm_saved()
  }

  claim if succeeds { lets_sleep(@chip.state, first, old @chip.state.time) }
  claim if (old self).is_alarm_saved() { @is_alarm_saved() }
  claim if fails BadInterval {
    @chip.state == old @chip.state and @schedule() == (old self).schedule()
  }

  // These calls are too large for a proof to open them unless it's asked to.
  proof {
    unfold Driver.set_repeating_alarm
    unfold alarms.force_wake_line
    unfold alarms.release_wake_line
    unfold alarms.arm
    unfold saved_alarm.save
    unfold saved_alarm.load
    unfold Alarm.set
    unfold clock.read_clock
    unfold Record.load
    unfold Record.save
    unfold transfers.read_registers
    unfold transfers.write_registers
  }

  @chip.begin_call()
  with Bus = edit @chip { @driver.set_repeating_alarm(first, interval) }

  // With these, the search needn't find the new schedule in the memory again for each claim.
  prove @saved_alarm() == first and @driver.unreported_alarm() is none
  prove saved_alarm.decode(@saved_interval()) == repeating(first, interval).repeat
  @follows_failed_poll = proof_only(false)
}

pub fn Product.cancel_alarm(edit self) {
  claim @schedule() is none or (fails and @schedule() == (old self).schedule())
  claim @saved_schedule() is none or (fails and @saved_schedule() == (old self).saved_schedule())
  claim @is_alarm_saved() or (fails and (old self).has_unreported_repeating())
  claim if succeeds { @is_idle() }

  @chip.begin_call()
  with Bus = edit @chip { @driver.cancel_alarm() }
  @follows_failed_poll = proof_only(false)
}

pub fn Product.poll_alarm(edit self) -> AlarmState {
  spec alarm = (old self).alarm()
  spec schedule = (old self).schedule()

  // **Once, and never early.** A poll fires the alarm if it's due, and only firing removes it.
  claim if succeeds and result is :fired(at) { at == alarm and at <= @chip.state.time }
  claim if succeeds and result is :fired(at) {
    schedule == Schedule { next: at } and @alarm() == no_alarm
  }

  claim if succeeds and result is :waiting(at) { at == alarm and old @chip.state.time < at }
  claim if succeeds and result is :waiting(at) { @saved_alarm() == at and @schedule() == schedule }
  claim if succeeds and result is :idle { alarm == no_alarm and @is_idle() }
  claim if fails { @schedule() == schedule }

  // A repeating alarm fires for its latest occurrence that's due, and counts the earlier ones. Just
  // those go.
  claim if succeeds and result is :fired_repeating(at, missed) {
    schedule is some(pending)
      and pending.repeats()
      and pending.skip(missed)?.next == at
      and @schedule() == pending.skip(missed + 1)
  }

  claim if succeeds and result is :fired_repeating(at, _) {
    alarm <= at <= @chip.state.time
      and (@alarm() == no_alarm or max(at, old @chip.state.time) < @alarm())
  }

  // Whatever a poll leaves in the chip, a restart could only lose occurrences that are due.
  claim if fails
      and @saved_schedule() != (old self).saved_schedule()
      and @saved_schedule() != schedule {
    schedule is some(pending) and pending.leaves(@saved_schedule(), @chip.state.time)
  }

  // Only a poll that fails, with the alarm due, can leave it where a restart would lose it.
  claim @is_alarm_saved()
    or (fails and (alarm <= @chip.state.time or not (old self).is_alarm_saved()))

  claim if succeeds and result is :waiting(at) { lets_sleep(@chip.state, at, old @chip.state.time) }

  // The split by cases serves all of this function's claims, whose search is too long without it.
  claim never fails :garbled by {
    cases schedule is some(pending) and pending.repeats()
    cases (old self).is_alarm_saved()
  }

  claim if fails :not_set { old @chip.state.is_held }

  // These calls are too large for a proof to open them unless it's asked to.
  proof {
    unfold polls.poll
    unfold Driver.poll_alarm
    unfold Alarm.poll
    unfold alarms.release_wake_line
    unfold alarms.arm
    unfold saved_alarm.save
    unfold saved_alarm.load
    unfold saved_alarm.erase
    unfold saved_alarm.read_schedule
    unfold saved_alarm.address_of
    unfold alarms.turn_off
    unfold Record.tag
    unfold Alarm.pending
    unfold Alarm.unreported_repeating
    unfold clock.read_clock
    unfold Record.load
    unfold Record.value
    unfold Record.save
    unfold transfers.read_registers
    unfold transfers.write_registers
  }

  @follows_failed_poll =
    proof_only(@follows_failed_poll or (schedule is some(pending) and pending.repeats()))
  state = polls.poll(edit @chip, edit @driver)
  @follows_failed_poll = proof_only(false)
  state
}

pub fn Product.now(edit self) -> Reading {
  claim if succeeds { old @chip.state.time <= result.time <= @chip.state.time }
  claim if succeeds {
    not @chip.state.is_held and result.lost_time == @chip.state.is_stopped
  }

  claim never fails :garbled
  claim if fails :not_set { old @chip.state.is_held }

  @chip.begin_call()
  with Bus = edit @chip { @driver.now() }
}

pub fn Product.set_time(edit self, time: Time) {
  claim @saved_drift().estimate == (old self).saved_drift().estimate
  claim @chip.state.trim == old @chip.state.trim or old @chip.state.is_held

  // **A setting is never measured.** If it leaves a measurement, that's the one it found, less
  // exactly what the clock was moved by.
  claim if @is_measuring() {
    (old self).saved_drift().run is some(found)
      and @saved_drift().run is some(left)
      and left.since == found.since
      and left.gained == found.gained - (@chip.moved - old @chip.moved)
  }

  // Unless it clears the stopped flag, a setting that gets through only ends one at the limit.
  claim if succeeds
      and @chip.stops_cleared == old @chip.stops_cleared
      and (old self).saved_drift().run is some(found) {
    (@saved_drift().run is not none)
      == ((found.gained - (@chip.moved - old @chip.moved)).abs() <= 3600)
  }

  claim if succeeds { time <= @chip.state.time and not @chip.state.is_held }
  claim never fails :garbled | :not_set

  // These calls are too large for a proof to open them unless it's asked to.
  proof {
    unfold knowledge_in
    unfold Driver.set_time
    unfold corrections.set_time
    unfold clock.read_status
    unfold clock.hold
    unfold clock.release
    unfold clock.clear_stopped_flag
    unfold clock.read_held_time
    unfold clock.write_time
    unfold Alarm.suspend
    unfold alarms.resume
    unfold Record.load
    unfold Record.value
    unfold Record.save
    unfold transfers.read_registers
    unfold transfers.write_registers
  }

  @chip.begin_call()
  with Bus = edit @chip { @driver.set_time(time) }
}

pub fn Product.correct(edit self, reference: Time) -> Correction {
  spec known = (old self).saved_drift()

  claim @saved_drift().estimate == known.estimate or (old self).is_measuring()

  // **An implausible time is never measured.** It leaves the estimate, the trim and no measurement.
  claim if succeeds and result.lesson is :implausible {
    @saved_drift() == Knowledge { estimate: known.estimate, run: none }
      and @chip.state.trim == old @chip.state.trim
  }

  // With no measurement, all that a correction can do is to start one from its own time.
  claim if known.run is none and @saved_drift().run is some(run) { run == Run { since: reference } }
  claim if known.run is none and succeeds {
    result.lesson == if result.error is none { :lost_time } else { :started }
  }

  // What's reported is what the chip's error teaches, and it has been saved.
  claim if succeeds {
    (@saved_drift(), result.lesson) == learn(known, chip_time(result, reference), reference)
  }

  claim if succeeds { result.drift_ppb == @saved_drift().estimate?.ppb }
  claim if succeeds { reference <= @chip.state.time and not @chip.state.is_held }
  claim never fails :garbled
  claim never fails :not_set

  // These calls are too large for a proof to open them unless it's asked to.
  proof {
    unfold Driver.correct
    unfold corrections.correct
    unfold clock.hold
    unfold clock.release
    unfold clock.clear_stopped_flag
    unfold clock.read_held_time
    unfold clock.write_time
    unfold Alarm.suspend
    unfold alarms.resume
    unfold clock.read_clock_at_start
    unfold Record.load
    unfold Record.value
    unfold Record.save
    unfold transfers.read_registers
    unfold transfers.write_registers
  }

  @chip.begin_call()
  with Bus = edit @chip { @driver.correct(reference) }
}

spec fn chip_time(correction: Correction, reference: Time) -> Time? {
  Time.of(reference + try correction.error)
}

pub fn Product.clear_battery_warning(edit self) {
  @chip.begin_call()
  with Bus = edit @chip { @driver.clear_battery_warning() }
}
