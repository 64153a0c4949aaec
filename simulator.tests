fn chip_at(digits: [u8], crystal_error: CrystalError = 0) -> Chip {
  var chip = Chip(crystal_error)
  chip.poke(0, digits)
  chip.poke(status, [0])
  chip
}

const new_years_eve: [u8; 6] = [0x59, 0x59, 0x23, 0x31, 0x12, 0x27]

test "a tick in the middle of a read tears the date" with Bus = chip_at(new_years_eve) {
  Bus.pass(1s - Bus.byte_time * 4)
  var bytes = [u8(0); 6]
  expect Bus.read(0, edit bytes) == :done
  expect bytes == [0x59, 0x59, 0x23, 0x01, 0x01, 0x28]
}

test "the crystal and the trim both change the rate" {
  var chip = chip_at(new_years_eve, 30_000)
  chip.poke(trim, [u8.wrap(-10)])
  chip.pass(1_000_001s)  // This is 11 days, 13:46:41, and the chip gains 20 seconds.
  expect chip.registers[..6] == [0x00, 0x47, 0x13, 0x12, 0x01, 0x28]
}

test "a hold keeps one tick, and flags the loss of more" with Bus = chip_at(new_years_eve) {
  seconds = each(1, 2)
  _ = Bus.write(hold, [1])
  Bus.pass(1s * seconds)
  expect Bus.peek(0) == 0x59
  _ = Bus.write(hold, [0])
  expect Bus.peek(0) == 0x00 and Bus.peek(status) == if seconds == 1 { 0 } else { stopped }
}

test "the calendar stops on its last second" {
  var chip = chip_at([0x00, 0x00, 0x00, 0x31, 0x12, 0x99])
  chip.pass(48h)
  expect chip.registers[..6] == [0x59, 0x59, 0x23, 0x31, 0x12, 0x99]
    and chip.peek(status) == stopped
}

test "the alarm rings once, within a day" with Bus = chip_at(new_years_eve) {
  _ = Bus.write(alarm_time, [0x59, 0x59, 0x23, armed])
  expect Bus.sleep_until_woken() and Bus.elapsed == 24h
  _ = Bus.write(alarm_state, [0])
  expect not Bus.sleep_until_woken()
}

test "a write that's cut stores its first bytes" with Bus = Chip() {
  size = each(0, 1, 2)
  Bus.plan(:cut(size))
  expect Bus.write(16, [7, 7]) == :failed
  expect Bus.registers[16..18].count(byte => byte == 7) == size
}
