// A driver for a battery-backed calendar clock. A program provides the port in bus.stet.

pub module

must not panic

import ./driver/calendar
import ./driver/clock
import ./driver/transfers
import ./bus

// Whole seconds since 1970 (Unix time), from 2000 to the end of 2099. Check a number from outside
// with `Time.of(seconds)`.
pub type Time = calendar.Time

pub type Reading = clock.Reading
pub type Problem = transfers.Problem

// Make one for each chip, whenever the program starts.
pub unique type Driver {}

pub fn Driver.new() -> Driver { Driver {} }

// Returns a time that the chip held during the call. It takes one transfer, or two if the minute
// changes during the first.
pub fn Driver.now(self) -> Reading fails Problem uses bus.Bus { clock.read_clock() }

// Sets the time, which ends the `lost_time` warning. It works whatever state the chip is in.
pub fn Driver.set_time(edit self, time: Time) fails Problem uses bus.Bus {
  clock.hold()
  clock.clear_stopped_flag()
  clock.write_time(time)
  clock.release()
}

// Ends the `battery_failed` warning, as nothing else does. Call it once a new battery is in.
pub fn Driver.clear_battery_warning(edit self) fails Problem uses bus.Bus {
  clock.clear_battery_flag()
}
