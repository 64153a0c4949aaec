// Slow buses: within README.md's limit on speed, beyond it, and the slowest that the chip allows.

import ../bus { Bus }
import ../driver/calendar { last_time }
import ../rtc { Correction, Driver, Interval, Lesson, Reading }
import ../simulator { Chip }
import ./helpers/calls
import ./helpers/chips {
  chip_at, correct_after, day, is_near, march_first, measuring_chip, set_after, start, started_chip,
  true_time,
}
import ./helpers/registers

// The longest transfer has 28 bytes and the chip allows it a second, so no bus can be slower.
const slowest_byte_time = 1s / 28

type Pace =
  | per_byte(Duration)
  | per_transfer(Duration)  // The bytes are spread over this time.

  // Each transfer has an overhead, and then a time for each byte. A hold comes at the start of its
  // transfer, and any other bytes at the end of theirs, which is the worst that they could do.
  | uneven(Duration, Duration)

type SlowBus { chip: Chip, pace: Pace }

SlowBus is Bus {
  fn read(edit self, first: u8, edit bytes: [u8]) -> Bus.read {
    @begin(bytes.size, is_hold: false)
    with Bus = edit @chip { Bus.read(first, edit bytes) }
  }

  fn write(edit self, first: u8, bytes: [u8]) -> Bus.write {
    is_hold = first == registers.hold and bytes == [1]
    @begin(bytes.size, is_hold)
    outcome = with Bus = edit @chip { Bus.write(first, bytes) }
    if is_hold and @pace is :uneven(overhead, time) { @chip.pass(overhead + time) }
    outcome
  }
}

fn SlowBus.begin(edit self, size: Size, is_hold: Bool) {
  @chip.byte_time = match @pace {
    :per_byte(time) => time
    :per_transfer(time) => time / size
    :uneven(_, _) => 0s
  }

  if not is_hold and @pace is :uneven(overhead, time) { @chip.pass(overhead + time * size) }
}

type Condition = healthy | new | stopped | half_set | half_set_and_stopped

// Returns a chip whose crystal is 200 ppm fast.
fn fast_chip(clock: Condition, has_alarm: Bool) -> Chip {
  var chip = if clock is :new { Chip(200_000) } else { started_chip(200_000) }
  with Bus = edit chip {
    if has_alarm { Driver().set_alarm(start + day) }
    if clock is :half_set | :half_set_and_stopped { _ = Bus.write(registers.hold, [1]) }
    if clock is :stopped | :half_set_and_stopped { Bus.stop_for(1h) }
  }

  chip
}

test "a change of time on a slow bus leaves no warning, at any point in the second" {
  var bus = SlowBus {
    chip: fast_chip(each(Condition.all), has_alarm: each(false, true)),
    pace: each(Pace.per_byte(30ms), :per_transfer(150ms), :uneven(150ms, 0s)),
  }

  is_rough = each(false, true)
  for wait in 0..100 {
    var trial = copy bus
    trial.chip.pass(10ms * wait)
    time = true_time(trial.chip) + 1
    with Bus = edit trial {
      if is_rough { Driver().set_time(time) } else { _ = Driver().correct(time) }
      expect not Driver().now().lost_time
    }
  }
}

test "monthly corrections learn the drift when each transfer takes 150 ms" {
  var bus = SlowBus { chip: Chip(37_400), pace: :per_transfer(150ms) }
  for months, lesson in [Lesson.lost_time, :started, :learned] {
    bus.chip.pass(720h * months - bus.chip.elapsed)
    reference = true_time(bus.chip)
    correction = with Bus = edit bus { Driver().correct(reference) }
    expect correction.lesson == lesson and (months < 2 or is_near(correction, 37_400, 1000))
  }
}

type ByteMicros = Int where 0 <= it <= 34_448
type PhaseMicros = Int where 0 <= it < 1_000_000

test "any bus at the limit loses no tick, and is no later than README.md says" (
  byte_micros: ByteMicros,
  phase: PhaseMicros,
) {
  byte_time = 1us * byte_micros
  overhead = (999ms - byte_time * 29) / 6
  (condition, is_rough) = (each(Condition.all), each(false, true))
  var bus = SlowBus {
    chip: fast_chip(condition, has_alarm: each(false, true)),
    pace: :uneven(overhead, byte_time),
  }

  // The twin's clock runs on untouched, so it counts every tick from the start of the call.
  bus.chip.pass(1us * phase)
  var twin = copy bus.chip
  with Bus = edit twin {
    Bus.byte_time = 0s
    Driver().set_time(start + 30)
  }

  with Bus = edit bus {
    if is_rough { Driver().set_time(start + 30) } else { _ = Driver().correct(start + 30) }
  }

  // The clock only misses the ticks that come before the call has read it or held it.
  late = if is_rough or condition is :half_set | :half_set_and_stopped {
    overhead * 5 + byte_time * 52
  } else {
    overhead + byte_time * 8
  }

  var late_twin = copy twin
  late_twin.pass(late)
  missed = read_at_once(late_twin).time - (start + 30)
  twin.pass(bus.chip.elapsed - twin.elapsed)
  reading = read_at_once(bus.chip)
  expect not reading.lost_time and 0 <= read_at_once(twin).time - reading.time <= missed
}

fn read_at_once(take chip: Chip) -> Reading {
  chip.byte_time = 0s
  with Bus = edit chip { Driver().now() }
}

test "beyond the limit, a change of time succeeds and warns of the ticks that it lost" {
  var bus = SlowBus {
    chip: fast_chip(each(Condition.all), has_alarm: false),
    pace: :per_transfer(600ms),
  }

  with Bus = edit bus {
    if each(false, true) { Driver().set_time(start + 30) } else { _ = Driver().correct(start + 30) }
    expect Driver().now().lost_time and Driver().correct(start + 40).lesson == :lost_time
  }
}

// Each of these corrections rounds to a whole second, and many have a tick in the middle.
test "frequent corrections over a slow bus don't bias the estimate" {
  ppb = each(-40_000, 0, 15_000)
  var chip = chip_at(start, ppb)
  var latest = Correction { error: none, lesson: :started, drift_ppb: none }
  chip.byte_time = 5ms
  while chip.elapsed < 24h * 13 {
    latest = correct_after(edit chip, 1h + 137ms)
    expect latest.lesson is :started | :measuring | :learned
  }

  expect is_near(latest, ppb, 2000)
}

test "a change of minute on a slow bus doesn't make a true time implausible"
    with Bus = Chip(199_000) {
  Driver().set_time(start)
  Bus.pass(900ms)
  Bus.byte_time = 30ms
  began = Bus.elapsed
  _ = Driver().correct(start)
  Bus.pass(began + 4_977_900ms - Bus.elapsed)
  expect Driver().correct(start + 4977)
    == Correction { error: 2, lesson: :measuring, drift_ppb: none }
}

test "a correction doesn't stop a perfect crystal's clock, however slow the bytes" {
  var chip = measuring_chip(0)
  if each(true, false) {
    alarm = true_time(chip) + each(0, day)
    with Bus = edit chip { Driver().set_alarm(alarm) }
  }

  chip.byte_time = each(90us, 5ms, 30ms, slowest_byte_time)
  chip.pass(20ms * each(0..50))
  reference = true_time(chip) + 5
  with Bus = edit chip {
    _ = Driver().correct(reference)
    expect not Driver().now().lost_time
  }
}

test "on the slowest bus, a setting makes its usual transfers and doesn't stop a healthy clock" {
  var chip = started_chip(0)
  has_alarm = each(true, false)
  if has_alarm {
    with Bus = edit chip { Driver().set_alarm(last_time) }
  }

  chip.byte_time = slowest_byte_time
  transfers = chip.transfers
  set_after(edit chip, 20ms * each(0..50), ahead: each(100, 5000))
  expect chip.transfers - transfers == calls.set_time_measuring.with_alarm(has_alarm).count()
  with Bus = edit chip { expect not Driver().now().lost_time }
}

test "on the slowest bus, each call makes the transfers that README.md gives"
    with Bus = chip_at(march_first) {
  var driver = Driver(), counts = List<Int>()
  Bus.byte_time = slowest_byte_time
  for step in 0..8 {
    transfers = Bus.transfers
    match step {
      0 => driver.set_repeating_alarm(march_first + 10, each(Interval.seconds(2 * day), :months(1)))
      1 | 2 | 3 => _ = driver.poll_alarm()
      4 => driver.set_time(march_first + 60)
      5 => _ = driver.correct(march_first + 120)
      6 => _ = driver.now()
      else => driver.cancel_alarm()
    }

    counts.push(Bus.transfers - transfers)
    if step == 1 or step == 2 { expect Bus.sleep_until_woken() }
  }

  // The polls have nothing to do, fire, and arm the hardware for another day.
  expect counts == [7, 4, 9, 7, 10, 11, 1, 3]
}
