// The transfers that each call makes, in order, so that a test can aim a mishap at one by name.
// transfers.tests checks them against the driver.

pub type Transfer =
  | read_clock
  | read_status
  | hold
  | clear_stopped
  | read_held_time
  | write_time
  | release
  | load_drift
  | save_drift
  | write_trim
  | load_alarm
  | save_alarm  // This also erases it.
  | read_interval
  | write_interval
  | read_hardware
  | arm
  | turn_off
  | force_wake
  | release_wake

// A save only takes effect once this many bytes are stored.
pub const alarm_save_size = 5
pub const drift_save_size = 14

// The longest transfer of an alarm's calls.
pub const alarm_load_size = 10

// If the minute changes during a call's first transfer, this one reads the clock again.
pub const second_read = 1

pub data Sequence { transfers: List<Transfer> }

pub fn Sequence.count(self) -> Size { @transfers.size }

// How many transfers come before this one, which is the `skip` for a mishap there.
pub fn Sequence.position(self, transfer: Transfer) -> Size {
  @transfers.find(transfer) else panic("the call makes no such transfer")
}

// Whether the alarm is saved in full, if the transfer at `skip` is cut after `stored` bytes.
pub fn Sequence.saves_alarm(self, skip: Size, stored: Size) -> Bool {
  (skip, stored) >= (@position(:save_alarm), alarm_save_size)
}

// What a change of time becomes if there's an alarm that isn't due.
pub fn Sequence.with_alarm(self, has_alarm: Bool = true) -> Sequence {
  var transfers = copy @transfers
  if has_alarm {
    transfers.insert(@position(:hold), :arm)
    transfers.insert(@position(:release) + 2, :release_wake)
  }

  Sequence { transfers }
}

pub const set_time = Sequence {
  transfers: [
    :load_drift,
    :read_status,
    :load_alarm,
    :hold,
    :clear_stopped,
    :save_drift,
    :write_time,
    :release,
  ],
}

pub const set_time_measuring = Sequence {
  transfers: [
    :load_drift,
    :read_status,
    :load_alarm,
    :hold,
    :read_held_time,
    :save_drift,
    :write_time,
    :release,
  ],
}

pub const set_time_half_set = Sequence {
  transfers: [
    :load_drift,
    :read_status,
    :load_alarm,
    :hold,
    :clear_stopped,
    :save_drift,
    :write_trim,
    :write_time,
    :release,
  ],
}

pub const correct = Sequence {
  transfers: [
    :read_clock,
    :load_drift,
    :load_alarm,
    :hold,
    :read_held_time,
    :save_drift,
    :write_trim,
    :write_time,
    :release,
  ],
}

pub const correct_stopped = Sequence {
  transfers: [
    :read_clock,
    :load_drift,
    :load_alarm,
    :hold,
    :clear_stopped,
    :read_held_time,
    :save_drift,
    :write_time,
    :release,
    :write_trim,
  ],
}

pub const correct_half_set = Sequence {
  transfers: [
    :read_clock,
    :load_drift,
    :load_alarm,
    :hold,
    :clear_stopped,
    :save_drift,
    :write_trim,
    :write_time,
    :release,
  ],
}

pub const set_alarm = Sequence {
  transfers: [:load_alarm, :force_wake, :save_alarm, :arm, :read_clock, :release_wake],
}

pub const set_repeating_alarm = Sequence {
  transfers: [
    :load_alarm,
    :force_wake,
    :write_interval,
    :save_alarm,
    :arm,
    :read_clock,
    :release_wake,
  ],
}

pub const cancel_alarm = Sequence { transfers: [:load_alarm, :save_alarm, :turn_off] }

// The daily poll of a one-off alarm that's still far off.
pub const poll_daily = Sequence {
  transfers: [:read_hardware, :load_alarm, :read_clock, :arm, :read_clock, :release_wake],
}

// Polls that fire a one-off alarm, a repeating one, and the calendar's last occurrence.
pub const fire_once = Sequence {
  transfers: [:read_hardware, :load_alarm, :read_clock, :save_alarm, :turn_off],
}

pub const fire_repeating = Sequence {
  transfers: [
    :read_hardware,
    :load_alarm,
    :read_interval,
    :read_clock,
    :write_interval,
    :save_alarm,
    :arm,
    :read_clock,
    :release_wake,
  ],
}

pub const fire_last = Sequence {
  transfers: [:read_hardware, :load_alarm, :read_interval, :read_clock, :save_alarm, :turn_off],
}
