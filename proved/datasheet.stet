// DATASHEET.md, in the form that proofs assume. No program runs this.
//
// `AnyChip` stands for every chip that keeps to the datasheet. Any transfer may fail or be cut
// short, the oscillator may stop, and any amount of time may pass. If the driver makes a transfer
// that isn't described here, anything may happen, so no proof about it would go through.
//
// Like the simulator, this shares none of the driver's register names. datasheet.tests checks that
// it allows what the simulator does.

import ../bus { Bus }
import ../driver/calendar { Time, from_digits, is_time_of_day, last_time }
import ../driver/clock { was_read_at }
import ./layout { reads_memory, writes_memory }

// The chip between two transfers. The battery flag and the fraction of a second are left out.
pub data State {
  time: Time,
  has_real_date: Bool,  // If the time is half written, `time` may mean nothing.
  is_held: Bool,
  is_stopped: Bool,
  trim: u8,
  wake: u8,
  alarm_time: [u8; 3],
  alarm_state: u8,
  memory: [u8; 48],

  // The first tick that matches the alarm time, since that was written or the hold was released.
  rings_at: Int,
}

pub const armed: u8 = 1
pub const rang: u8 = 2

pub spec fn State.is_wake_line_on(self) -> Bool { @wake == 1 or @alarm_state == rang }

pub spec fn State.alarm_matches(self, time: Int) -> Bool {
  is_time_of_day(@alarm_time[0], @alarm_time[1], @alarm_time[2], time)
}

// Time passes: the clock ticks unless it's held, it may stop, and an armed alarm may ring.
pub spec fn may_pass(before: State, after: State) -> Bool {
  rings = before.alarm_state == armed and before.time < before.rings_at <= after.time
  after == State {
    ..before,
    time: if before.is_held { before.time } else { max(before.time, after.time) },
    is_stopped: before.is_stopped or after.is_stopped,
    alarm_state: if rings { rang } else { before.alarm_state },
  }
}

// What a read that succeeds gives. `after` is the chip at its last byte, and `instants` are the
// times at its first seven.
pub spec fn may_read(
  before: State,
  after: State,
  first: u8,
  bytes: [u8],
  instants: [Time; 7],
) -> Bool {
  match (first, bytes.size) {
    (0, 6) if after.is_held and after.has_real_date => date_in(bytes) == after.time
    (0, 8) => {
      is_in_transfer = before.time <= instants[0] <= instants[6] <= after.time
      is_status_of(after, bytes[7])
        and (after.is_held or (is_in_transfer and was_read_at(bytes, instants)))
    }
    (7, 1) => is_status_of(after, bytes[0])
    (10, 5) =>
      bytes[0] == after.wake and bytes[1..4] == after.alarm_time and bytes[4] == after.alarm_state
    (16..64, size) if first + size <= 64 => bytes == after.memory[first - 16..first - 16 + size]
    else => true
  }
}

spec fn is_status_of(state: State, status: u8) -> Bool {
  status <= 7 and (status % 2 == 1) == state.is_stopped and (status >= 4) == state.is_held
}

// What a write does, if it stores its first `stored` bytes. Time passes during it too.
pub spec fn may_write(before: State, after: State, first: u8, bytes: [u8], stored: Size) -> Bool {
  if stored == 0 or stored > bytes.size { return may_pass(before, after) }
  match (first, bytes.size) {
    (0, 6) if before.is_held => {
      written = State { ..before, time: after.time, has_real_date: after.has_real_date }
      may_pass(written, after)
        and if stored == 6 and date_in(bytes) is some(time) {
          after.has_real_date and after.time == time
        }
    }
    (7, 1) =>
      may_pass(State { ..before, is_stopped: before.is_stopped and bytes[0] % 2 == 0 }, after)
    (8, 1) if bytes[0] == 1 =>
      after.is_held and may_pass(before, State { ..after, is_held: before.is_held })
    (8, 1) if bytes[0] == 0 and before.is_held and before.has_real_date => {
      released = State { ..before, is_held: false, rings_at: after.rings_at }
      knows_next_ring(released) and may_pass(released, after)
    }
    (9, 1) => may_pass(State { ..before, trim: bytes[0] }, after)
    (10, 1) if bytes[0] <= 1 => may_pass(State { ..before, wake: bytes[0] }, after)

    // An alarm that's armed may ring at any time while it's half written.
    (10, 5) if bytes[0] <= 1 and bytes[4] <= 1 => {
      written = State {
        ..before,
        wake: bytes[0],
        alarm_time: after.alarm_time,
        alarm_state: 0,
        rings_at: after.rings_at,
      }

      may_pass(written, State { ..after, alarm_state: 0 })
        and knows_next_ring(after)
        and if stored == 5 {
          after.alarm_time[..] == bytes[1..4] and after.alarm_state == bytes[4]
        } else {
          after.alarm_state == before.alarm_state
            or (before.alarm_state == armed and after.alarm_state == rang)
        }
    }
    (16..64, size) if first + size <= 64 => {
      start = first - 16
      may_pass(State { ..before, memory: after.memory }, after)
        and after.memory[..]
          == before.memory[..start] + bytes[..stored] + before.memory[start + stored..]
    }
    else => true
  }
}

spec fn date_in(bytes: [u8]) -> Time? {
  require bytes.size == 6

  from_digits([bytes[0], bytes[1], bytes[2], bytes[3], bytes[4], bytes[5]])
}

// `rings_at` is the next time that matches the alarm time, or is past the calendar if none does.
// Saying that with remainders would make the proofs far slower.
spec fn knows_next_ring(state: State) -> Bool {
  state.time < state.rings_at
    and (state.rings_at > last_time or state.alarm_matches(state.rings_at))
    and every time: Time {
      if state.time < time and state.alarm_matches(time) { state.rings_at <= time }
    }
}

pub data Read { after: State, is_done: Bool, instants: [Time; 7] }
pub data Write { after: State, is_done: Bool, stored: Size }

// Nothing provides this, so its claims are all that a proof knows. **They're the assumptions.**
pub port Hardware {
  wait(before: State) -> State
    claim may_pass(before, result)

  read(before: State, first: u8, edit bytes: [u8]) -> Read
    claim may_pass(before, result.after)
    claim if result.is_done {
      may_read(before, result.after, first, bytes, result.instants)
    }

  write(before: State, first: u8, bytes: [u8]) -> Write
    claim result.stored == bytes.size or (result.stored < bytes.size and not result.is_done)
    claim may_write(before, result.after, first, bytes, result.stored)
}

pub type AnyChip {
  pub readonly state: State,

  // A loop in the driver can't have an invariant about the chip. This field and the claim below
  // stand in for one, since the driver's loops only read.
  pub readonly before_reads: State,

  // How many writes have cleared the stopped flag. Each may have hidden a stop, and nothing else
  // can.
  pub readonly stops_cleared: Size = 0,

  // How far writes to the time registers have moved the clock forward in all.
  pub readonly moved: Int = 0,

  // When the last read took its bytes, and how many the last write stored.
  pub readonly instants: [Time; 7] = [last_time; 7],
  pub readonly stored: Size = 0,
}
  claim may_pass(@before_reads, @state)

pub fn AnyChip.new(state: State) -> AnyChip { AnyChip { state, before_reads: state } }

pub fn AnyChip.wait(edit self) { @state = Hardware.wait(@state) }

pub fn AnyChip.begin_call(edit self) { @before_reads = @state }

// The methods repeat the port's claims, since a long call is too large for a proof to open them.
// They give the memory by what it holds, which is far quicker to follow than its bytes.
pub AnyChip is Bus {
  fn read(edit self, first: u8, edit bytes: [u8]) -> Bus.read {
    claim may_pass(old @state, @state)
    claim if result is :done and first < 16 {
      may_read(old @state, @state, first, bytes, @instants)
    }

    claim if result is :done and first >= 16 { reads_memory(@state.memory, first, bytes) }

    read = Hardware.read(@state, first, edit bytes)
    @state = read.after
    @instants = read.instants
    if read.is_done { :done } else { :failed }
  }

  fn write(edit self, first: u8, bytes: [u8]) -> Bus.write {
    claim @stored == bytes.size or (@stored < bytes.size and result is :failed)
    claim if first < 16 { may_write(old @state, @state, first, bytes, @stored) }
    claim if first >= 16 and first + bytes.size <= 64 {
      may_pass(State { ..old @state, memory: @state.memory }, @state)
        and writes_memory(old @state.memory, @state.memory, first, bytes, @stored)
    }

    claim @before_reads == @state
    claim @stops_cleared
      == old @stops_cleared + if first == 7 and @stored > 0 and bytes[0] % 2 == 1 { 1 } else { 0 }

    claim @moved == old @moved + if first <= 5 { @state.time - old @state.time } else { 0 }

    write = Hardware.write(@state, first, bytes)
    if first <= 5 { @moved += write.after.time - @state.time }
    @state = write.after
    @before_reads = write.after
    @stored = write.stored
    if first == 7 and write.stored > 0 and bytes[0] % 2 == 1 { @stops_cleared += 1 }
    if write.is_done { :done } else { :failed }
  }
}
