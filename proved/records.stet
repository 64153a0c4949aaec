// What a save leaves for the next load, on any chip and wherever the save is cut short.

import ../bus { Bus }
import ../driver/records { Record }
import ../driver/transfers { alarm_record, drift_record }
import ./datasheet { AnyChip }

pub data Outcome<size> { before: [u8; size], is_saved: Bool, after: [u8; size] }

// Loads a record, saves over it and loads it again. It only fails if one of the loads does.
fn save_and_load<size>(
  edit chip: AnyChip,
  address: records.Address,
  value: [u8; size],
) -> Outcome<size> {
  require size <= 23 and address + 2 * size + 2 <= 64

  // The next load gives the new value, or if the save failed, possibly the old.
  claim if succeeds {
    result.after == value or (not result.is_saved and result.after == result.before)
  }

  // The rest of the memory is left alone.
  claim every i in 0..48 {
    address <= 16 + i < address + 2 * size + 2 or chip.state.memory[i] == (old chip.state.memory)[i]
  }

  with Bus = edit chip {
    record = Record<size>.load(address)
    before = record.value()
    is_saved = {
      record.save(value)
      true
    } catch _ {
      false
    }

    Outcome { before, is_saved, after: Record<size>.load(address).value() }
  }
}

// A generic claim is proved for the sizes that it's called with. These are the two records'.
pub fn save_alarm(edit chip: AnyChip, value: [u8; 4]) -> Outcome<4> {
  save_and_load<4>(edit chip, alarm_record, value)
}

pub fn save_drift(edit chip: AnyChip, value: [u8; 13]) -> Outcome<13> {
  save_and_load<13>(edit chip, drift_record, value)
}
