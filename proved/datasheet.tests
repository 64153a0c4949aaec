// The proofs would say nothing about a chip that broke their assumptions. So this makes each kind
// of transfer on the simulator, with ticks between any two bytes, and checks that they allow what
// it did.
import random
import ../driver/calendar { first_time, to_digits }
import ../simulator { Chip, Mishap }
import ../tests/helpers/chips { chip_at, day }
import ../tests/helpers/registers

// The simulator doesn't keep `rings_at`, so that's passed in.
fn state_of(chip: Chip, rings_at: Int) -> State {
  time = from_digits(bytes_at<6>(chip, registers.time))
  State {
    time: time else first_time,
    has_real_date: time is not none,
    is_held: chip.peek(registers.hold) == 1,
    is_stopped: chip.peek(registers.status) % 2 == 1,
    trim: chip.peek(registers.trim),
    wake: chip.peek(registers.wake),
    alarm_time: bytes_at<3>(chip, registers.alarm_time),
    alarm_state: chip.peek(registers.alarm_state),
    memory: bytes_at<48>(chip, registers.memory),
    rings_at,
  }
}

fn bytes_at<size>(chip: Chip, first: Int) -> [u8; size] {
  var bytes = [u8(0); size]
  for i in 0..size { bytes[i] = chip.peek(u8(first + i)) }
  bytes
}

fn next_ring(chip: Chip, time: Time) -> Int {
  [second, minute, hour] = bytes_at<3>(chip, registers.alarm_time)
  time_of_day = number_in(second) + number_in(minute) * 60 + number_in(hour) * 3600
  time + 1 + (time_of_day - time - 1).floor_mod(day)
}

fn number_in(digits: u8) -> Int { Int(digits) / 16 * 10 + digits % 16 }

// A transfer is too short for two ticks, so this looks for the byte that one came before.
fn instants_of(bytes: [u8], end: Time) -> [Time; 7] {
  for tick_before in 0..=7 {
    var instants = [end; 7]
    for i in 0..tick_before { instants[i] = max(end - 1, first_time) }
    if bytes.size == 8 and every i in 0..7 { bytes[i] == to_digits(instants[i])[i % 6] } {
      return instants
    }
  }

  [end; 7]
}

fn pick<T: Copy + Owned>(edit rng: random.Rng, choices: [T]) -> T {
  choices[rng.below(choices.size)]
}

// Returns the first register and the size of a read.
fn pick_read(edit rng: random.Rng) -> (u8, Int) {
  pick(edit rng, [
    (registers.time, 6),
    (registers.time, 8),
    (registers.time, 8),
    (registers.status, 1),
    (registers.wake, 5),
    (registers.memory, 10),
    (registers.memory + 20, 28),  // This ends at the last register.
  ])
}

// Returns a write that the datasheet allows just now.
fn pick_write(edit rng: random.Rng, state: State) -> (u8, List<u8>) {
  nearby = (state.time + pick(edit rng, [-day, -1, 0, 1, 2, 59, 3600, 40 * day])).clamp(
    first_time, last_time,
  )
  digits = to_digits(nearby)
  bit = u8(rng.below(2))
  match rng.below(8) {
    0 if state.is_held => (registers.time, copy digits[..])
    0 | 1 => (registers.status, [u8(rng.below(4))])
    2 => (registers.hold, [1])
    3 | 4 if state.is_held and state.has_real_date => (registers.hold, [0])
    3 => (registers.trim, [u8(rng.below(256))])
    4 => (registers.wake, [bit])
    5 | 6 => (registers.wake, [bit, digits[0], digits[1], digits[2], u8(min(rng.below(4), 1))])
    else => (u8(registers.memory + rng.below(35)), List.filled_by(14, _ => u8(rng.below(256))))
  }
}

test "the assumptions allow all that the simulator does" (seed: u64) {
  var rng = random.new(seed)
  var chip = chip_at(pick(edit rng, [first_time, 1_830_297_590, last_time - 3 * day]))
  chip.byte_time = pick(edit rng, [90us, 30ms])
  var state = state_of(chip, 0)
  for _ in 0..100 {
    chip.pass(pick(edit rng, [0s, 0s, 1s, 1m, 25h]))
    chip.pass(max(0s, chip.until_tick() - chip.byte_time * rng.below(12)))
    before = state_of(chip, state.rings_at)
    claim may_pass(state, before)

    cut = rng.below(7)
    mishap = pick(edit rng, [Mishap.delay(0s), :delay(0s), :delay(2s), :stop(1s), :cut(cut)])
    chip.plan(mishap)
    if rng.below(3) == 0 {
      (first, size) = pick_read(edit rng)
      var bytes = List.filled(size, u8(0))
      outcome = with Bus = edit chip { Bus.read(first, edit bytes) }
      state = state_of(chip, before.rings_at)
      claim may_pass(before, state)
      claim outcome is :failed
        or may_read(before, state, first, bytes, instants_of(bytes, state.time))
    } else {
      (first, bytes) = pick_write(edit rng, before)
      _ = with Bus = edit chip { Bus.write(first, bytes) }
      stored = if mishap is :cut(size) { min(size, bytes.size) } else { bytes.size }
      state = state_of(chip, before.rings_at)
      if stored > 0 and first == registers.hold and bytes == [0] {
        state.rings_at = next_ring(chip, before.time)
      }

      if stored > 0 and first == registers.wake and bytes.size == 5 {
        state.rings_at = next_ring(chip, state.time)
      }

      claim may_write(before, state, first, bytes, stored)
    }

    claim state.is_wake_line_on() == chip.is_wake_line_on()
  }
}
