// The proofs would say nothing about a chip that broke their assumptions. So this makes each kind
// of transfer on the simulator, with ticks between any two bytes, and checks that they allow what
// it did.
import random
import ../driver/calendar { first_time, to_digits }
import ../simulator { Chip, Mishap }
import ../tests/helpers { chip_at, day }

// The simulator doesn't keep `rings_at`, so that's passed in.
fn state_of(chip: Chip, rings_at: Int) -> State {
  time = from_digits(registers<6>(chip, 0))
  State {
    time: time else first_time,
    has_real_date: time is not none,
    is_held: chip.peek(8) == 1,
    is_stopped: chip.peek(7) % 2 == 1,
    trim: chip.peek(9),
    wake: chip.peek(10),
    alarm_time: registers<3>(chip, 11),
    alarm_state: chip.peek(14),
    memory: registers<48>(chip, 16),
    rings_at,
  }
}

fn registers<size>(chip: Chip, first: Int) -> [u8; size] {
  var bytes = [u8(0); size]
  for i in 0..size { bytes[i] = chip.peek(u8(first + i)) }
  bytes
}

fn next_ring(chip: Chip, time: Time) -> Int {
  time_of_day = number_at(chip, 11) + number_at(chip, 12) * 60 + number_at(chip, 13) * 3600
  time + 1 + (time_of_day - time - 1).floor_mod(day)
}

fn number_at(chip: Chip, address: u8) -> Int {
  digits = Int(chip.peek(address))
  digits / 16 * 10 + digits % 16
}

// A transfer is too short for two ticks, so this looks for the byte that one came before.
fn instants_of(bytes: [u8], end: Time) -> [Time; 7] {
  for tick_before in 0..=7 {
    var instants = [end; 7]
    for i in 0..tick_before { instants[i] = max(end - 1, first_time) }
    if bytes.size == 8 and every i in 0..7 { bytes[i] == to_digits(instants[i])[i % 6] } {
      return instants
    }
  }

  [end; 7]
}

fn pick<T: Copy + Owned>(edit rng: random.Rng, choices: [T]) -> T {
  choices[rng.below(choices.size)]
}

// Returns a write that the datasheet allows just now.
fn pick_write(edit rng: random.Rng, state: State) -> (u8, List<u8>) {
  nearby = (state.time + pick(edit rng, [-day, -1, 0, 1, 2, 59, 3600, 40 * day])).clamp(
    first_time, last_time,
  )
  digits = to_digits(nearby)
  bit = u8(rng.below(2))
  match rng.below(8) {
    0 if state.is_held => (0, copy digits[..])
    0 | 1 => (7, [u8(rng.below(4))])
    2 => (8, [1])
    3 | 4 if state.is_held and state.has_real_date => (8, [0])
    3 => (9, [u8(rng.below(256))])
    4 => (10, [bit])
    5 | 6 => (10, [bit, digits[0], digits[1], digits[2], u8(min(rng.below(4), 1))])
    else => (u8(16 + rng.below(35)), List.filled_by(14, _ => u8(rng.below(256))))
  }
}

test "the assumptions allow all that the simulator does" (seed: u64) {
  var rng = random.new(seed)
  var chip = chip_at(pick(edit rng, [first_time, 1_830_297_590, last_time - 3 * day]))
  chip.byte_time = pick(edit rng, [90us, 30ms])
  var state = state_of(chip, 0)
  for _ in 0..100 {
    chip.pass(pick(edit rng, [0s, 0s, 1s, 1m, 25h]))
    chip.pass(max(0s, chip.until_tick() - chip.byte_time * rng.below(12)))
    before = state_of(chip, state.rings_at)
    claim may_pass(state, before)

    cut = rng.below(7)
    mishap = pick(edit rng, [Mishap.delay(0s), :delay(0s), :delay(2s), :stop(1s), :cut(cut)])
    chip.plan(mishap)
    if rng.below(3) == 0 {
      (first, size) =
        pick(edit rng, [(u8(0), 6), (0, 8), (0, 8), (7, 1), (10, 5), (16, 10), (36, 28)])
      var bytes = List.filled(size, u8(0))
      outcome = with Bus = edit chip { Bus.read(first, edit bytes) }
      state = state_of(chip, before.rings_at)
      claim may_pass(before, state)
      claim outcome is :failed
        or may_read(before, state, first, bytes, instants_of(bytes, state.time))
    } else {
      (first, bytes) = pick_write(edit rng, before)
      _ = with Bus = edit chip { Bus.write(first, bytes) }
      stored = if mishap is :cut(size) { min(size, bytes.size) } else { bytes.size }
      state = state_of(chip, before.rings_at)
      if stored > 0 and first == 8 and bytes == [0] {
        state.rings_at = next_ring(chip, before.time)
      }

      if stored > 0 and first == 10 and bytes.size == 5 {
        state.rings_at = next_ring(chip, state.time)
      }

      claim may_write(before, state, first, bytes, stored)
    }

    claim state.is_wake_line_on() == chip.is_wake_line_on()
  }
}
