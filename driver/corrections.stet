// Changes the chip's time, and keeps the trim and the record of its drift in step with that.
//
// Each change is made inside one hold. If it's cut short, the chip stays held, and the next
// change treats that like a stopped oscillator. So no run is measured across half a change.
//
// A hold that lasts over a second can lose ticks, so each is kept to six transfers and 29 bytes.

import ./alarms { Alarm }
import ./calendar { Time, last_time }
import ./clock { clear_stopped_flag, hold, read_clock_at_start, release }
import ./drift { Estimate, Knowledge, Lesson, Run, learn, trim_for }
import ./saved_drift { decode, encode, save }
import ./transfers { Problem, trim_register, write_registers }

pub data Correction {
  // How many seconds fast the chip was. It's none if the chip had stopped.
  error: Int?,

  lesson: Lesson,

  // Parts per billion by which the untrimmed crystal is fast, once that's been measured.
  drift_ppb: Int?,
}

pub fn set_time(time: Time, alarm: Alarm) {
  // The evidence of a stop is only cleared inside a hold, which only ends once the run is dropped.
  claim before clear_stopped_flag() { hold returned _ and save never called }
  claim before save(_, value) { not clear_stopped_flag called or decode(value).run is none }
  claim before release() { save returned _ }

  // A run is only dropped unseen if the chip says that it stopped, or was left half set.
  claim before clear_stopped_flag() {
    last clock.read_status returned status
      and last decode returned known
      and (known.run is none or status.has_stopped or status.is_held)
  }

  // The estimate is kept.
  claim before save(record, value) { decode(value).estimate == decode(record.value()).estimate }

  record = saved_drift.load()
  known = decode(record.value())
  status = clock.read_status()
  suspended = alarm.suspend()
  hold()

  var run: Run? = none
  if known.run is some(earlier) and not status.has_stopped and not status.is_held {
    // The time is read inside the hold, so that no tick is taken for part of the move. The stopped
    // flag is left alone, so that a stop during this call isn't hidden.
    run = earlier.after_setting(clock.read_held_time(), time) catch :garbled { none }
  } else {
    clear_stopped_flag()
  }

  save(record, encode(Knowledge { ..known, run }))

  // A correction that was cut short may have saved an estimate, and not the trim that goes with it.
  if status.is_held { write_trim(known.estimate) }
  finish_change(time, suspended)
}

pub fn correct(reference: Time, alarm: Alarm) -> Correction {
  // **A stop is never measured.** Only a time that the chip vouches for is learned from.
  claim before learn(_, chip_time, _) {
    if chip_time is some(time) {
      last read_clock_at_start returned now and now.time == time and not now.lost_time
    }
  }

  // The evidence of a stop is only cleared inside a hold, which only ends once the run is dropped.
  claim before clear_stopped_flag() { hold returned _ and save never called }
  claim before save(_, value) { not clear_stopped_flag called or decode(value).run is none }
  claim before release() { save returned _ }

  // What's saved is what was learned.
  claim before save(_, value) { last learn returned learned and decode(value) == learned.0 }

  // What's reported is what was learned, and that's saved unless the record already has it.
  claim if succeeds {
    any learn(known, _, _) returned learned {
      result.lesson == learned.1
        and result.drift_ppb == learned.0.estimate?.ppb
        and (learned.0 == known or (save returned _ and finish_change returned _))
    }
  }

  // The time comes first, since that's when the reference was right.
  reading = some(read_clock_at_start()) catch :not_set { none }
  chip_time = if reading is some(now) and not now.lost_time { now.time } else { none }
  record = saved_drift.load()
  (known, lesson) = learn(decode(record.value()), chip_time, reference)
  error = chip_time.map(time => time - reference)

  if error != 0 or lesson is not :measuring {
    suspended = alarm.suspend()
    hold()

    // The flag is only cleared once it's been seen, so that a stop during this call isn't hidden.
    if chip_time is none { clear_stopped_flag() }

    // Ticks since the first read are kept, or the clock would be left slow by that much.
    ticks = if reading is some(earlier) { clock.read_held_time() - earlier.time } else { 0 }
    if ticks < 0 { fail Problem.garbled }
    time = min(reference + ticks, last_time)  // The chip itself stops there.
    save(record, encode(known))

    // A stopped clock's hold has already cleared the flag and read the time. Its estimate hasn't
    // changed, so its trim can wait.
    has_stopped = reading is some(found) and found.lost_time
    if not has_stopped { write_trim(known.estimate) }
    finish_change(time, suspended)
    if has_stopped { write_trim(known.estimate) }
  }

  Correction { error, lesson, drift_ppb: known.estimate?.ppb }
}

fn write_trim(estimate: Estimate?) {
  write_registers(trim_register, [u8.wrap(trim_for(estimate))])
}

fn finish_change(time: Time, suspended: Time?) {
  clock.write_time(time)
  release()
  alarms.resume(suspended, time)
}
