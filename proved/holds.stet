// How much of the bus a hold takes. README.md's limit on the bus's speed comes from this.

import ../bus { Bus }
import ../driver/alarms { Alarm }
import ../driver/clock
import ../driver/corrections
import ../driver/records { Record }
import ../driver/transfers
import ../rtc { Driver, Time }

// Passes each transfer on to any bus, and counts those from a hold to its release, with both of
// them.
pub data Meter { is_holding: Bool = false, transfers: Int = 0, bytes: Int = 0 }

// Sets or corrects the time. It only fails if that does.
pub fn change_time(edit driver: Driver, time: Time, is_rough: Bool) -> Meter uses Bus {
  // **A hold is short,** whatever state the chip is in, and it's over when the call is.
  claim if succeeds {
    result.transfers <= 6 and result.bytes <= 29 and not result.is_holding
  }

  claim if succeeds and is_rough { result.transfers > 0 }

  proof {
    unfold Driver.correct
    unfold Driver.set_time
    unfold corrections.correct
    unfold corrections.set_time
    unfold clock.read_clock_at_start
    unfold clock.read_status
    unfold clock.hold
    unfold clock.release
    unfold clock.clear_stopped_flag
    unfold clock.read_held_time
    unfold clock.write_time
    unfold Alarm.suspend
    unfold alarms.resume
    unfold Record.load
    unfold Record.save
    unfold transfers.read_registers
    unfold transfers.write_registers
  }

  var meter = Meter {}
  with Bus = edit meter {
    if is_rough { driver.set_time(time) } else { _ = driver.correct(time) }
  }

  meter
}

Meter is Bus {
  fn read(edit self, first: u8, edit bytes: [u8]) -> Bus.read {
    @count(bytes.size)
    Bus.read(first, edit bytes)
  }

  fn write(edit self, first: u8, bytes: [u8]) -> Bus.write {
    reaches_hold = first <= 8 < first + bytes.size
    if reaches_hold { @is_holding = true }
    @count(bytes.size)
    if reaches_hold { @is_holding = bytes[8 - first] != 0 }
    Bus.write(first, bytes)
  }
}

fn Meter.count(edit self, size: Size) {
  if @is_holding {
    @transfers += 1
    @bytes += size
  }
}
