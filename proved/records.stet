// What a save leaves for the next load, on any chip and wherever the save is cut short.

import ../bus { Bus }
import ../driver/records { Record, Tag }
import ../driver/transfers { alarm_record, drift_record }
import ./datasheet { AnyChip }

pub data Contents<size> { value: [u8; size], tag: Tag }
pub data Outcome<size> { before: Contents<size>, is_saved: Bool, after: Contents<size> }

// Loads a record, saves over it and loads it again. It only fails if one of the loads does.
fn save_and_load<size>(
  edit chip: AnyChip,
  address: records.Address,
  new: Contents<size>,
) -> Outcome<size> {
  require size <= 23 and address + 2 * size + 2 <= 64

  // The next load gives the new value and tag if the save stored its last byte, and otherwise the
  // old ones. Only a save that fails can leave the old.
  claim if succeeds {
    result.after == if chip.stored == size + 1 { new } else { result.before }
  }

  claim if succeeds and result.is_saved { result.after == new }

  // The rest of the memory is left alone.
  claim every i in 0..48 {
    address <= 16 + i < address + 2 * size + 2 or chip.state.memory[i] == (old chip.state.memory)[i]
  }

  with Bus = edit chip {
    record = Record<size>.load(address)
    before = contents_of<size>(record)
    is_saved = {
      record.save(new.value, new.tag)
      true
    } catch _ {
      false
    }

    Outcome { before, is_saved, after: contents_of<size>(Record<size>.load(address)) }
  }
}

fn contents_of<size>(record: Record<size>) -> Contents<size> {
  Contents { value: record.value(), tag: record.tag() }
}

// A generic claim is proved for the sizes that it's called with. These are the two records'.
pub fn save_alarm(edit chip: AnyChip, new: Contents<4>) -> Outcome<4> {
  save_and_load<4>(edit chip, alarm_record, new)
}

pub fn save_drift(edit chip: AnyChip, new: Contents<13>) -> Outcome<13> {
  save_and_load<13>(edit chip, drift_record, new)
}
