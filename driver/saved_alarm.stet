// The alarm's schedule, as bytes in the chip's memory.
//
// The alarm record's value is the time of the next occurrence, or 0 if there's no alarm. A
// repeating alarm also has an interval, in one of two slots outside the record. **The alarm repeats
// just if its tag is a slot's number, and differs from the other half's tag.** Its interval is then
// in that slot. FORMATS.md says why equal tags mean a one-off.

import ../bus { Bus }
import ./calendar { DayOfMonth, Time }
import ./records { Record, Tag }
import ./schedules { Months, Repeat, Schedule, Seconds }
import ./transfers { Problem, alarm_record, interval_slots, read_registers, write_registers }

// The tags that this driver gives a one-off alarm and a repeating one.
const no_slot = 0
const slot_1 = 1
const slot_2 = 2

fn has_interval(record: Record<4>) -> Bool {
  (record.tag() == slot_1 or record.tag() == slot_2) and not record.has_equal_tags()
}

// This is never the current tag, even a one-off's, so a save with it makes the tags differ.
fn spare_slot(record: Record<4>) -> Tag {
  if record.tag() == slot_1 { slot_2 } else { slot_1 }
}

// Tags that are equal have to stay so, for the sake of a rollback to format 1.
fn tag_for_erasing(record: Record<4>) -> Tag {
  if record.has_equal_tags() { record.tag() } else { no_slot }
}

// This is only `pub` so that the proofs in proved/ can open it.
pub fn address_of(slot: Tag) -> u8 {
  if slot == slot_1 { interval_slots } else { interval_slots + 4 }
}

pub fn load() -> Record<4> { Record<4>.load(alarm_record) }

// Returns none if there's no alarm. This makes no transfer.
pub fn next_time(record: Record<4>) -> Time? {
  seconds = record.value().load_le32(0)
  if seconds == 0 { none } else { Time.of(seconds) else fail Problem.garbled }
}

// A repeating alarm takes one transfer, for its interval.
pub fn read_schedule(record: Record<4>) -> Schedule? {
  next = try next_time(record)
  if not has_interval(record) { return Schedule { next } }

  interval = read_registers<4>(address_of(record.tag())).load_le32(0)
  Schedule { next, repeat: decode(interval) else fail Problem.garbled }
}

// The interval goes in the spare slot, so the record's last byte switches to the whole new
// schedule.
pub fn save(take record: Record<4>, schedule: Schedule) {
  tag: Tag = if schedule.repeats() { spare_slot(record) } else { no_slot }
  if schedule.repeats() {
    write_registers(address_of(tag), encode(schedule.repeat).le_bytes())
  }

  record.save(u32(schedule.next).le_bytes(), tag)
}

pub fn erase(take record: Record<4>) {
  claim if succeeds { last Bus.write(_, half) returned :done and half.le32(0) == 0 }

  tag = tag_for_erasing(record)
  record.save([0; 4], tag)
}

// A slot holds a number of seconds, or else this plus 256 times the months plus the day. It's 0 in
// a chip that has never had a repeating alarm.
const in_months = 0x8000_0000

fn encode(repeat: Repeat) -> u32 {
  claim decode(result) == repeat

  match repeat {
    :never_again => 0
    :seconds(count) => u32(count)
    :months(count, day) => u32(in_months + count * 256 + day)
  }
}

pub fn decode(interval: u32) -> Repeat? {
  claim (result == :never_again) == (interval == 0)

  if interval == 0 { return :never_again }
  if interval < in_months { return :seconds(try Seconds.of(interval)) }
  :months(try Months.of((interval - in_months) / 256), try DayOfMonth.of(interval % 256))
}
