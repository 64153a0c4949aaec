// The addresses that the tests peek and poke. They're written out again, so that a slip in the
// driver's isn't in the tests too.

pub const time: u8 = 0
pub const month: u8 = 4
pub const status: u8 = 7
pub const hold: u8 = 8
pub const trim: u8 = 9
pub const wake: u8 = 10
pub const alarm_time: u8 = 11
pub const alarm_state: u8 = 14

pub const memory: u8 = 16
pub const memory_size = 48

pub const alarm_first_half: u8 = 16
pub const alarm_first_mark: u8 = 20
pub const alarm_second_half: u8 = 21
pub const alarm_second_mark: u8 = 25
pub const drift_first_half: u8 = 26
pub const drift_second_half: u8 = 40
pub const interval_slot_1: u8 = 54
pub const interval_slot_2: u8 = 58
