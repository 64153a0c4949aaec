// A simulation of the chip in DATASHEET.md, for trying a program without the hardware. It panics
// if a driver breaks one of the datasheet's rules.
//
// The driver is tested against it, so it shares none of the driver's code or register names.

pub module

import ./bus { Bus }

// How fast the crystal runs, in parts per billion. A slow one is negative.
pub type CrystalError = Int where -200_000 <= it <= 200_000

// Something that goes wrong at one transfer.
pub type Mishap =
  | delay(Duration)  // The transfer starts this late.
  | stop(Duration)   // The oscillator stops for this long before the transfer starts.
  | cut(Size)        // The transfer fails, after at most this many bytes.

pub type Chip {
  pub crystal_error: CrystalError = 0,
  pub is_oscillating: Bool = true,

  // How long the bus takes for each byte. The default is that of I2C at 100 kHz.
  pub byte_time: Duration = 90us,

  // The true time since the simulation began.
  pub readonly elapsed: Duration = 0s,
  pub readonly transfers: Int = 0,

  registers: [u8; 64] = new_registers(),
  femtoseconds: Int = 0,  // The fraction of the current second.
  is_tick_waiting: Bool = false,
  mishaps: Map<Int, Mishap> = Map(),
}

const second_again = 6
const status = 7
const hold = 8
const trim = 9
const wake = 10
const alarm_time = 11
const alarm_state = 14
const unused = 15

const stopped: u8 = 1
const battery_failed: u8 = 2
const held: u8 = 4

const armed: u8 = 1
const rang: u8 = 2

const femtoseconds_per_second = 1_000_000_000_000_000

// Returns a chip that has just been given its first battery.
pub fn Chip.new(crystal_error: CrystalError = 0) -> Chip { Chip { crystal_error } }

fn new_registers() -> [u8; 64] {
  var registers = [u8(0); 64]
  registers[3] = 1
  registers[4] = 1
  registers[status] = stopped | battery_failed
  registers
}

// Lets true time pass.
pub fn Chip.pass(edit self, duration: Duration) {
  require duration >= 0s

  @elapsed += duration
  if not @is_oscillating {
    @registers[status] |= stopped
    return
  }

  total = i128(duration.micros()) * @femtoseconds_per_micro() + @femtoseconds
  @femtoseconds = Int(total % femtoseconds_per_second)
  @tick(Int(total / femtoseconds_per_second))
}

// Lets true time pass with the oscillator stopped.
pub fn Chip.stop_for(edit self, duration: Duration) {
  require duration >= 0s

  was_oscillating = replace(edit @is_oscillating, false)
  @pass(duration)
  @is_oscillating = was_oscillating
}

// How much true time is left before the next tick, if the oscillator keeps running.
pub fn Chip.until_tick(self) -> Duration { @until_ticks(1) }

pub fn Chip.is_wake_line_on(self) -> Bool {
  @registers[wake] == 1 or @registers[alarm_state] == rang
}

// Lets time pass until the wake line is on. Returns false at once if it would never come on.
pub fn Chip.sleep_until_woken(edit self) -> Bool {
  if not @is_wake_line_on() and @is_oscillating and @registers[hold] == 0 {
    if @ticks_to_ring() is some(ticks) { @pass(@until_ticks(ticks)) }
  }

  @is_wake_line_on()
}

// The battery goes flat while the product is on, so nothing is lost.
pub fn Chip.drain_battery(edit self) { @registers[status] |= battery_failed }

// The battery goes flat while the product is off, so everything is lost.
pub fn Chip.lose_all_power(edit self) {
  @registers = new_registers()
  @femtoseconds = 0
  @is_tick_waiting = false
}

// Plans a mishap for the next transfer, or for the one after `skip` more.
pub fn Chip.plan(edit self, mishap: Mishap, skip: Size = 0) { @mishaps[@transfers + skip] = mishap }

pub fn Chip.forget_plans(edit self) { @mishaps.clear() }

// Returns a register without using the bus.
pub fn Chip.peek(self, address: u8) -> u8 {
  require address < 64

  if address == second_again { return @registers[0] }
  if address == status and @registers[hold] == 1 { return @registers[status] | held }
  @registers[address]
}

// Overwrites registers without using the bus, or checking the datasheet's rules.
pub fn Chip.poke(edit self, first: u8, bytes: [u8]) {
  require first + bytes.size <= 64

  @registers[first..first + bytes.size].copy_from(bytes)
}

pub Chip is Bus {
  fn read(edit self, first: u8, edit bytes: [u8]) -> Bus.read {
    is_done =
      @transfer(first, bytes.size, (edit chip, at) => { bytes[at] = chip.peek(u8(first + at)) })
    if is_done { :done } else { :failed }
  }

  fn write(edit self, first: u8, bytes: [u8]) -> Bus.write {
    is_done = @transfer(first, bytes.size, (edit chip, at) => chip.store(first + at, bytes[at]))
    if is_done { :done } else { :failed }
  }
}

// Moves each byte at its own instant, and returns whether the transfer succeeded.
fn Chip.transfer(edit self, first: u8, size: Size, move_byte: fn(edit Chip, Size)) -> Bool {
  if first + size > 64 { panic("the transfer runs past the last register") }

  var cut_at: Size? = none
  match @mishaps.swap_remove(@transfers) {
    some(:delay(duration)) => @pass(duration)
    some(:stop(duration)) => @stop_for(duration)
    some(:cut(bytes)) => cut_at = bytes
    none => {}
  }

  @transfers += 1
  start = @elapsed
  for at in 0..size {
    @pass(@byte_time)
    if cut_at == at or @elapsed - start > 1s { return false }
    move_byte(edit self, at)
  }

  cut_at is none
}

fn Chip.store(edit self, address: Int, byte: u8) {
  if address <= 5 and @registers[hold] == 0 { panic("the time was written outside a hold") }
  if [second_again, unused].has(address) { panic("register {address} can't be written") }
  if [hold, wake, alarm_state].has(address) and byte > 1 {
    panic("register {address} takes 0 or 1")
  }

  if address == status {
    @registers[status] &= ~byte
    if not @is_oscillating { @registers[status] |= stopped }
    return
  }

  @registers[address] = byte
  if address == hold {
    had_tick = replace(edit @is_tick_waiting, false)
    if byte == 0 and not @is_real_date() { panic("the hold was released on an impossible date") }
    if byte == 0 and had_tick { @tick(1) }
  }
}

fn Chip.femtoseconds_per_micro(self) -> Int {
  1_000_000_000 + @crystal_error + Int(i8.wrap(@registers[trim])) * 1000
}

fn Chip.until_ticks(self, ticks: Int) -> Duration {
  rate = @femtoseconds_per_micro()
  needed = i128(ticks) * femtoseconds_per_second - @femtoseconds
  1us * Int((needed + rate - 1) / rate)
}

fn Chip.tick(edit self, count: Int) {
  if count == 0 { return }
  if @registers[hold] == 1 {
    if count > 1 or @is_tick_waiting { @registers[status] |= stopped }
    @is_tick_waiting = true
    return
  }

  ring_after = @ticks_to_ring()
  counted = @count_seconds(count)
  if counted < count { @registers[status] |= stopped }
  if ring_after is some(ticks) and ticks <= counted { @registers[alarm_state] = rang }
}

fn Chip.ticks_to_ring(self) -> Int? {
  if @registers[alarm_state] != armed { return none }
  (@time_of_day(alarm_time) - @time_of_day(0) - 1).floor_mod(86_400) + 1
}

// Advances the time registers, and returns how many seconds passed before the calendar ended.
fn Chip.count_seconds(edit self, count: Int) -> Int {
  var seconds = @time_of_day(0) + count, lost = 0
  while seconds >= 86_400 {
    if @number(3) == 31 and @number(4) == 12 and @number(5) == 99 {
      lost = seconds - 86_399
      seconds = 86_399
    } else {
      @next_day()
      seconds -= 86_400
    }
  }

  @set_number(0, seconds % 60)
  @set_number(1, seconds / 60 % 60)
  @set_number(2, seconds / 3600)
  count - lost
}

fn Chip.next_day(edit self) {
  if @number(3) < @days_in_month() { return @set_number(3, @number(3) + 1) }
  @set_number(3, 1)
  if @number(4) < 12 { return @set_number(4, @number(4) + 1) }
  @set_number(4, 1)
  @set_number(5, @number(5) + 1)
}

fn Chip.days_in_month(self) -> Int {
  match @number(4) {
    2 => if @number(5) % 4 == 0 { 29 } else { 28 }
    4 | 6 | 9 | 11 => 30
    else => 31
  }
}

fn Chip.is_real_date(self) -> Bool {
  @registers[..6].all(byte => byte >> 4 <= 9 and (byte & 15) <= 9)
    and @number(0) < 60
    and @number(1) < 60
    and @number(2) < 24
    and 1 <= @number(3) <= @days_in_month()
    and 1 <= @number(4) <= 12
}

fn Chip.time_of_day(self, first: Int) -> Int {
  @number(first) + @number(first + 1) * 60 + @number(first + 2) * 3600
}

fn Chip.number(self, address: Int) -> Int {
  Int(@registers[address] >> 4) * 10 + (@registers[address] & 15)
}

fn Chip.set_number(edit self, address: Int, number: Int) {
  @registers[address] = (u8(number / 10) << 4) | u8(number % 10)
}
