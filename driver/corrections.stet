// Changes the chip's time, and keeps the trim and the record of its drift in step with that.
//
// Each change is made inside one hold. If it's cut short, the chip stays held, and the next
// change treats that like a stopped oscillator. So no run is measured across half a change.
//
// A hold that lasts over a second can lose ticks, so each is kept to six transfers and 29 bytes.

import ./alarms { Alarm }
import ./calendar { Time, last_time }
import ./clock { clear_stopped_flag, hold, read_clock_at_start, release }
import ./drift { Estimate, Knowledge, Lesson, Run, learn, trim_for }
import ./saved_drift { decode, encode, save }
import ./transfers { Problem, trim_register, write_registers }

pub data Correction {
  // How many seconds fast the chip was. It's none if the chip had stopped, or was half set.
  error: Int?,

  lesson: Lesson,

  // Parts per billion by which the untrimmed crystal is fast, once that's been measured.
  drift_ppb: Int?,
}

pub fn set_time(time: Time, alarm: Alarm) {
  // The evidence of a stop is only cleared inside a hold, which only ends once the run is dropped.
  claim before clear_stopped_flag() { hold returned _ and save never called }
  claim before save(_, value) { not clear_stopped_flag called or decode(value).run is none }
  claim before release() { save returned _ }

  // A run is only dropped unseen if the chip says that it stopped, or was left half set.
  claim before clear_stopped_flag() {
    last clock.read_status returned status
      and last decode returned known
      and (known.run is none or status.has_stopped or status.is_held)
  }

  // The estimate is kept.
  claim before save(record, value) { decode(value).estimate == decode(record.value()).estimate }

  record = saved_drift.load()
  known = decode(record.value())
  status = clock.read_status()
  suspended = alarm.suspend()
  hold()

  var run: Run? = none
  if known.run is some(earlier) and not status.has_stopped and not status.is_held {
    // The time is read inside the hold, so that no tick is taken for part of the move. The stopped
    // flag is left alone, so that a stop during this call isn't hidden.
    run = earlier.after_setting(clock.read_held_time(), time) catch :garbled { none }
  } else {
    clear_stopped_flag()
  }

  save(record, encode(Knowledge { ..known, run }))

  // A correction that was cut short may have saved an estimate, and not the trim that goes with it.
  if status.is_held { write_trim(known.estimate) }
  finish_change(time, suspended)
}

pub fn correct(reference: Time, alarm: Alarm) -> Correction {
  // **A stop is never measured.** Only a time that the chip vouches for is learned from.
  claim before learn(_, chip_time, _) {
    if chip_time is some(time) {
      last read_clock_at_start returned now and now.time == time and not now.lost_time
    }
  }

  // The evidence of a stop is only cleared inside a hold, which only ends once the run is dropped.
  claim before clear_stopped_flag() { hold returned _ and save never called }
  claim before save(_, value) { not clear_stopped_flag called or decode(value).run is none }
  claim before release() { save returned _ }

  // What's saved is what was learned.
  claim before save(_, value) { last learn returned learned and decode(value) == learned.0 }

  // What's reported is what was learned, and that's saved unless the record already has it.
  claim if succeeds {
    any learn(known, _, _) returned learned {
      result.lesson == learned.1
        and result.drift_ppb == learned.0.estimate?.ppb
        and (learned.0 == known or (save returned _ and finish_change returned _))
    }
  }

  // The time comes first, since that's when the reference was right.
  found = read_condition()
  record = saved_drift.load()
  (known, lesson) = learn(decode(record.value()), found.trusted_time(), reference)
  error = found.trusted_time().map(time => time - reference)

  if error != 0 or lesson is not :measuring {
    suspended = alarm.suspend()
    hold()

    // The stopped flag is only cleared if the clock was found stopped or half set, so that a stop
    // during this call isn't hidden.
    match found {
      // The trim is written inside the hold, so that a new estimate never runs on the old trim.
      :running(first_read) => {
        time = add_ticks_since(first_read, reference)
        save(record, encode(known))
        write_trim(known.estimate)
        finish_change(time, suspended)
      }

      // A stop teaches nothing, but if the saved estimate was damaged, it's dropped here and its
      // trim has to go too. That would be the hold's seventh transfer, so it comes afterward. It
      // can wait, since no run starts until the next correction, which also writes the trim.
      :stopped(first_read) => {
        clear_stopped_flag()
        time = add_ticks_since(first_read, reference)
        save(record, encode(known))
        finish_change(time, suspended)
        write_trim(known.estimate)
      }

      // The clock has been standing, so there are no ticks to add. The change that was cut short
      // may have saved an estimate, and not the trim that goes with it.
      :half_set => {
        clear_stopped_flag()
        save(record, encode(known))
        write_trim(known.estimate)
        finish_change(reference, suspended)
      }
    }
  }

  Correction { error, lesson, drift_ppb: known.estimate?.ppb }
}

// How a correction finds the clock, with the time that it showed at the first read.
type Condition =
  | running(Time)  // It hasn't stopped since it was last set.
  | stopped(Time)  // It has, though it may be ticking again. A new chip counts as stopped.
  | half_set       // A change was cut short, so it's still held, and shows no time.

fn read_condition() -> Condition {
  reading = read_clock_at_start() catch :not_set { return :half_set }
  if reading.lost_time { :stopped(reading.time) } else { :running(reading.time) }
}

// The time that an error can be measured from.
fn Condition.trusted_time(self) -> Time? {
  if self is :running(time) { time } else { none }
}

// Returns the reference plus the ticks since the first read, without which the clock would be left
// slow. Only call this during a hold.
fn add_ticks_since(first_read: Time, reference: Time) -> Time {
  ticks = clock.read_held_time() - first_read
  if ticks < 0 { fail Problem.garbled }
  min(reference + ticks, last_time)  // The chip itself stops there.
}

fn write_trim(estimate: Estimate?) {
  write_registers(trim_register, [u8.wrap(trim_for(estimate))])
}

inline fn finish_change(time: Time, suspended: Time?) {
  clock.write_time(time)
  release()
  alarms.resume(suspended, time)
}
