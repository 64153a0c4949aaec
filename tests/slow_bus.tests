// The limit that README.md gives on the bus's speed.

import ../bus { Bus }
import ../rtc { Driver, Lesson, Reading }
import ../simulator { Chip }
import ./helpers/chips { day, is_near, start, started_chip, true_time }
import ./helpers/registers

type Pace =
  | per_byte(Duration)
  | per_transfer(Duration)  // The bytes are spread over this time.

  // Each transfer has an overhead, and then a time for each byte. A hold comes at the start of its
  // transfer, and any other bytes at the end of theirs, which is the worst that they could do.
  | uneven(Duration, Duration)

type SlowBus { chip: Chip, pace: Pace }

SlowBus is Bus {
  fn read(edit self, first: u8, edit bytes: [u8]) -> Bus.read {
    @begin(bytes.size, is_hold: false)
    with Bus = edit @chip { Bus.read(first, edit bytes) }
  }

  fn write(edit self, first: u8, bytes: [u8]) -> Bus.write {
    is_hold = first == registers.hold and bytes == [1]
    @begin(bytes.size, is_hold)
    outcome = with Bus = edit @chip { Bus.write(first, bytes) }
    if is_hold and @pace is :uneven(overhead, time) { @chip.pass(overhead + time) }
    outcome
  }
}

fn SlowBus.begin(edit self, size: Size, is_hold: Bool) {
  @chip.byte_time = match @pace {
    :per_byte(time) => time
    :per_transfer(time) => time / size
    :uneven(_, _) => 0s
  }

  if not is_hold and @pace is :uneven(overhead, time) { @chip.pass(overhead + time * size) }
}

type Condition = healthy | new | stopped | half_set | half_set_and_stopped

// Returns a chip whose crystal is 200 ppm fast.
fn fast_chip(clock: Condition, has_alarm: Bool) -> Chip {
  var chip = if clock is :new { Chip(200_000) } else { started_chip(200_000) }
  with Bus = edit chip {
    if has_alarm { Driver().set_alarm(start + day) }
    if clock is :half_set | :half_set_and_stopped { _ = Bus.write(registers.hold, [1]) }
    if clock is :stopped | :half_set_and_stopped { Bus.stop_for(1h) }
  }

  chip
}

test "a change of time on a slow bus leaves no warning, at any point in the second" {
  var bus = SlowBus {
    chip: fast_chip(each(Condition.all), has_alarm: each(false, true)),
    pace: each(Pace.per_byte(30ms), :per_transfer(150ms), :uneven(150ms, 0s)),
  }

  is_rough = each(false, true)
  for wait in 0..100 {
    var trial = copy bus
    trial.chip.pass(10ms * wait)
    time = true_time(trial.chip) + 1
    with Bus = edit trial {
      if is_rough { Driver().set_time(time) } else { _ = Driver().correct(time) }
      expect not Driver().now().lost_time
    }
  }
}

test "monthly corrections learn the drift when each transfer takes 150 ms" {
  var bus = SlowBus { chip: Chip(37_400), pace: :per_transfer(150ms) }
  for months, lesson in [Lesson.lost_time, :started, :learned] {
    bus.chip.pass(720h * months - bus.chip.elapsed)
    reference = true_time(bus.chip)
    correction = with Bus = edit bus { Driver().correct(reference) }
    expect correction.lesson == lesson and (months < 2 or is_near(correction, 37_400, 1000))
  }
}

type ByteMicros = Int where 0 <= it <= 34_448
type PhaseMicros = Int where 0 <= it < 1_000_000

test "any bus at the limit loses no tick, and is no later than README.md says" (
  byte_micros: ByteMicros,
  phase: PhaseMicros,
) {
  byte_time = 1us * byte_micros
  overhead = (999ms - byte_time * 29) / 6
  (condition, is_rough) = (each(Condition.all), each(false, true))
  var bus = SlowBus {
    chip: fast_chip(condition, has_alarm: each(false, true)),
    pace: :uneven(overhead, byte_time),
  }

  // The twin's clock runs on untouched, so it counts every tick from the start of the call.
  bus.chip.pass(1us * phase)
  var twin = copy bus.chip
  with Bus = edit twin {
    Bus.byte_time = 0s
    Driver().set_time(start + 30)
  }

  with Bus = edit bus {
    if is_rough { Driver().set_time(start + 30) } else { _ = Driver().correct(start + 30) }
  }

  // The clock only misses the ticks that come before the call has read it or held it.
  late = if is_rough or condition is :half_set | :half_set_and_stopped {
    overhead * 5 + byte_time * 52
  } else {
    overhead + byte_time * 8
  }

  var late_twin = copy twin
  late_twin.pass(late)
  missed = read_at_once(late_twin).time - (start + 30)
  twin.pass(bus.chip.elapsed - twin.elapsed)
  reading = read_at_once(bus.chip)
  expect not reading.lost_time and 0 <= read_at_once(twin).time - reading.time <= missed
}

fn read_at_once(take chip: Chip) -> Reading {
  chip.byte_time = 0s
  with Bus = edit chip { Driver().now() }
}

test "beyond the limit, a change of time succeeds and warns of the ticks that it lost" {
  var bus = SlowBus {
    chip: fast_chip(each(Condition.all), has_alarm: false),
    pace: :per_transfer(600ms),
  }

  with Bus = edit bus {
    if each(false, true) { Driver().set_time(start + 30) } else { _ = Driver().correct(start + 30) }
    expect Driver().now().lost_time and Driver().correct(start + 40).lesson == :lost_time
  }
}
