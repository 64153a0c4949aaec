// Which instant a correction's error is of. This is apart from product.stet to keep each proof
// small.

import ../bus { Bus }
import ../driver/alarms { Alarm }
import ../driver/clock
import ../driver/corrections
import ../driver/transfers
import ../rtc { Correction, Driver, Time }
import ./datasheet { AnyChip }

// What a read of the clock finds. The time is the chip's at the first byte.
pub data Sighting { time: Time, is_stopped: Bool, is_held: Bool }

// Any chip, with a note of the first and the latest read of its clock.
pub data WatchedChip { chip: AnyChip, first: Sighting?, latest: Sighting? }

// The first read, as long as the chip counted no more than a minute between that and the latest.
pub spec fn WatchedChip.prompt_first(self) -> Sighting? {
  first = try @first
  if (try @latest).time - first.time <= 60 { first } else { none }
}

pub fn correct(edit watched: WatchedChip, edit driver: Driver, reference: Time) -> Correction {
  require watched.first is none

  claim if succeeds { watched.first is not none and watched.latest is not none }

  // **The error is the clock's when the call first reads it,** whether or not the minute changes.
  claim if succeeds and watched.prompt_first() is some(first) {
    result.error == if first.is_stopped or first.is_held { none } else { first.time - reference }
  }

  proof {
    unfold Driver.correct
    unfold corrections.correct
    unfold clock.read_clock_at_start
    unfold transfers.read_registers
    unfold transfers.write_registers
  }

  with Bus = edit watched { driver.correct(reference) }
}

WatchedChip is Bus {
  fn read(edit self, first: u8, edit bytes: [u8]) -> Bus.read {
    outcome = with Bus = edit @chip { Bus.read(first, edit bytes) }
    if first == 0 and bytes.size == 8 {
      state = @chip.state
      @latest = Sighting {
        time: @chip.instants[0],
        is_stopped: state.is_stopped,
        is_held: state.is_held,
      }

      @first = @first else @latest
    }

    outcome
  }

  fn write(edit self, first: u8, bytes: [u8]) -> Bus.write {
    with Bus = edit @chip { Bus.write(first, bytes) }
  }
}
