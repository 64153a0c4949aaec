// A driver for a battery-backed calendar clock. A program provides the port in bus.stet.

pub module

// The stronger `must not panic` would bind the caller's bus too, so proved/calls.stet claims that
// instead.
must only panic explicitly

import ./driver/alarms
import ./driver/calendar
import ./driver/clock
import ./driver/corrections
import ./driver/drift
import ./driver/schedules { Schedule }
import ./driver/transfers
import ./bus

// Whole seconds since 1970 (Unix time), from 2000 to the end of 2099. Check a number from outside
// with `Time.of(seconds)`.
pub type Time = calendar.Time

pub type Reading = clock.Reading
pub type AlarmState = alarms.AlarmState
pub type Interval = schedules.Interval
pub type BadInterval = schedules.BadInterval
pub type Correction = corrections.Correction
pub type Lesson = drift.Lesson
pub type Problem = transfers.Problem

// Make one for each chip when the program starts. What has to outlive the program is in the chip.
pub unique type Driver { alarm: alarms.Alarm }

pub fn Driver.new() -> Driver { Driver { alarm: alarms.Alarm() } }

// Returns a time that the chip held during the call. It takes one transfer, or two if the minute
// changes during the first.
pub fn Driver.now(self) -> Reading fails Problem uses bus.Bus {
  // The caller gets the whole reading, so the claims about its warnings hold here too.
  claim if succeeds { last clock.read_clock returned reading and result == reading }

  clock.read_clock()
}

// Sets the time from a source that's right to the second, such as NTP or GPS, and learns from how
// far the chip was out. Once corrections span four days, it trims the chip to cancel its drift.
// A time that's `:implausible` is still set, but nothing is measured from it. A wrong one that
// isn't noticed is learned from, so give a doubtful time to `set_time`.
pub fn Driver.correct(edit self, reference: Time) -> Correction fails Problem uses bus.Bus {
  corrections.correct(reference, @alarm)
}

// Sets the time from a rough source, such as a person, and learns nothing from it. It works
// whatever state the chip is in. A measurement of drift carries on, unless the clock has now been
// moved by over 3,600 seconds in all since that began.
pub fn Driver.set_time(edit self, time: Time) fails Problem uses bus.Bus {
  corrections.set_time(time, @alarm)
}

// Ends the `battery_failed` warning, as nothing else does. Call it once a new battery is in.
pub fn Driver.clear_battery_warning(edit self) fails Problem uses bus.Bus {
  clock.clear_battery_flag()
}

// Sets a one-off alarm, in place of any other. If its time has passed, the wake line comes on at
// once.
pub fn Driver.set_alarm(edit self, at: Time) fails Problem uses bus.Bus {
  @alarm.set(Schedule { next: at })
}

// Sets an alarm for `first` and each whole number of intervals after it, in place of any other.
// Months keep the day and the time of day, in UTC, and one that's too short uses its last day. An
// interval that's out of range is refused before any transfer.
pub fn Driver.set_repeating_alarm(edit self, first: Time, interval: Interval)
    fails Problem | BadInterval uses bus.Bus {
  @alarm.set(schedules.repeating(first, interval))
}

pub fn Driver.cancel_alarm(edit self) fails Problem uses bus.Bus { @alarm.cancel() }

// Fires the alarm if it's due, and arms the chip to wake the product for whatever is to come. Call
// it whenever the wake line is on. Extra calls do no harm, so a product that stays on can just
// poll.
pub fn Driver.poll_alarm(edit self) -> AlarmState fails Problem uses bus.Bus { @alarm.poll() }

// This is for the claims in proved/.
internal spec fn Driver.unreported_alarm(self) -> Schedule? { @alarm.unreported_schedule() }
