# rtc
This Stet package drives a battery-backed clock chip, which keeps the date while a product is switched
off. It reads the time without tearing it at a tick, learns how fast the chip's crystal runs and trims
that away, and wakes the product for alarms up to the year 2099. The chip is invented. DATASHEET.md
describes it, and the package comes with a simulator of it.

## A first program
In a new folder, make a package.stet with the line `stet 2`, and run `stet add DIR acme/rtc`, where
DIR is this package's folder. Then save this program as main.stet, and run it with `stet run
main.stet`.

```stet
import acme/rtc
import acme/rtc/bus { Bus }
import acme/rtc/simulator { Chip }

const start: rtc.Time = 1_800_000_000  // Unix time, in whole seconds.
const day = 86_400

fn main() {
  // This crystal is 50,000 parts per billion (ppb) fast, so it gains over 4 seconds a day.
  var chip = Chip(crystal_error: 50_000), driver = rtc.Driver()

  // Correct the clock whenever you have the true time, as from NTP or GPS.
  for days in [0, 1, 3, 31] {
    chip.pass(24h * days - chip.elapsed)
    correction = with Bus = edit chip { driver.correct(start + days * day) }
    Console.print("day {days}: {correction.lesson.name}")
    if correction.drift_ppb is some(ppb) { Console.print("the crystal is {ppb} ppb fast") }
  }

  with Bus = edit chip {
    reading = driver.now()
    if reading.battery_failed { Console.print("check the backup battery") }
    if reading.lost_time { Console.print("the time may be wrong") }
    driver.set_alarm(start + 100 * day)
  }

  // Poll whenever the chip's wake line is on. The product can be switched off in between.
  while chip.sleep_until_woken() {
    state = with Bus = edit chip { driver.poll_alarm() }
    if state is :fired(at) { Console.print("the alarm for day {(at - start) / day} fired") }
  }
}
```

It prints:

```text
day 0: lost_time
day 1: started
day 3: measuring
day 31: learned
the crystal is 49768 ppb fast
check the backup battery
the alarm for day 100 fired
```

demo/main.stet is a longer example, which you can run with `stet run demo/main.stet`.

## The calls
| Call | What it does | Usual transfers |
|-|-|-|
| `now()` | Returns the time and two warnings | 1 |
| `correct(time)` | Sets the time from an exact source, and learns the drift | 9, or 10 on a stopped clock, or 2 if there's nothing to change |
| `set_time(time)` | Sets the time from a rough source, such as a person | 8, or 9 on a half-set clock |
| `set_alarm(at)` | Sets a one-off alarm, in place of any other | 6 |
| `set_repeating_alarm(first, interval)` | Sets a repeating alarm, in place of any other | 7 |
| `cancel_alarm()` | Removes either kind | 3 |
| `poll_alarm()` | Returns `:idle`, `:waiting(at)`, `:fired(at)` or `:fired_repeating(at, missed)`, and arms the next wake | 2 to 6. With a repeating alarm, 4 or 7, or 9 if it fires |
| `clear_battery_warning()` | Ends the battery warning | 1 |

An alarm adds two transfers to a change of time. A change of minute can add one to `now`, `correct`, a
poll or the setting of an alarm, so a correction can take 13.

Times run from 2000 to 2099, and `rtc.Time.of(seconds)` checks one from outside. The `lost_time`
warning means that the clock has stopped since it was last set. The `battery_failed` warning lasts
until you clear it. A new chip gives both. The alarm, the trim and the drift are kept in the chip, so
they survive a restart, but not a battery that dies while the product is off.

Any call can fail with a `Problem`. It may have taken effect, and you can make it again, with a fresh
time if it's `correct`. A change of time that fails can leave the clock *half set*, and calls that
need the time then fail with `not_set`. Set it before you poll again, since a pending alarm keeps the
product awake until you do, or cancel it.

## Learning the drift
A *measurement* adds up the clock's errors from one correction to a later one. Every correction sets
the time, and reports one of five lessons.

| Lesson | What it means |
|-|-|
| `lost_time` | The clock had stopped or was half set. Any measurement ends, and none starts. |
| `started` | There was no measurement, so one starts now, however large the error. |
| `measuring` | The error was counted, but the measurement is under four days long. |
| `learned` | The measurement reached four days. The estimate and the trim are updated, and the next one starts. |
| `implausible` | The error is beyond 200 parts per million (ppm) plus two seconds, or the time is from before the measurement. That ends, and none starts. |

Only `learned` changes the estimate. **A new chip counts as stopped, so its first correction starts no
measurement.** Correct it again straight away to start one. The trim reaches from -128 to 127 ppm.

**The driver can't notice every wrong time,** so give a doubtful one to `set_time`. One that looks
like drift is learned from, and so is one that starts a measurement. A bad estimate takes years to
fade, and no call forgets it. The past counts for up to a year against each new measurement, so
halving the error takes about nine months. If a perfect crystal is corrected to an hour behind after a
year, that's learned as 114 ppm, and it takes 40 true monthly corrections to get within 6 ppm.

A measurement carries on through `set_time`. The next correction reports the setting's error, but its
lesson and its estimate are as if there had been no setting. **The limit is 3,600 seconds,** on how
far settings and corrections have moved the clock since the measurement began, with forward and back
canceling out. A setting that leaves the total beyond that ends the measurement, and one that fails
may too.

## Alarms
The chip only sees a day ahead, so a distant alarm wakes the product once a day, at its time of day.

A repeating alarm's interval is `:seconds(n)`, from 1 to 31,622,400 (366 days), or `:months(n)`, from
1 to 12. Any other fails with `BadInterval`. Months keep the first time's day and time of day, in UTC,
and one that's too short uses its last day. A late poll fires once, for the latest occurrence that's
due, and `missed` counts the due ones before it. After the last occurrence of 2099, there's no alarm.

**A wrong time that's far ahead silences a repeating alarm, once it's polled,** since setting the
clock back doesn't bring occurrences again. Set the alarm again to cure that.

## Providing a real bus
For a real chip, provide the two operations of `Bus` (bus.stet). **They may not wait.** The compiler
refuses a provider that sleeps, runs a program, reads a file or calls an operation that has a
`within`. That keeps a core's other tasks from getting between a call's transfers, but there's no
lock. So use one `Driver` for a chip, from one core, and let nothing else write to the chip.

### Speed
The chip fails a transfer that lasts over a second, and the longest has 28 bytes. A change of time
also holds the clock still, and loses no tick as long as this is true, counting any gaps as overhead:

    6 × (overhead of a transfer) + 29 × (time for a byte) ≤ 999 ms

That allows 34 ms a byte, or 166 ms a transfer. Beyond it, the call still succeeds, but can lose
ticks. The clock is then slow and `lost_time` is on, so if that happens every time, nothing is ever
learned.

**Even within the limit, a slow bus leaves the clock late with no warning,** since the time takes
effect partway through the call. The chip also keeps its fraction of a second, which adds up to a
second either way.

| Call | The time takes effect | At 30 ms a byte | At 150 ms a transfer |
|-|-|-|-|
| `correct` | At the first byte that it reads | 0.03 s late | Up to 0.15 s late |
| `set_time`, or `correct` on a half-set clock | At the hold, after up to 5 transfers and 52 bytes | Up to 1.56 s late | Up to 0.75 s late |

### Pauses
A pause before the time takes effect leaves the clock slow with no warning. If `correct` has yet to
read the clock, the pause is also taken for drift, so call it as soon as you have the time. A later
pause before the hold costs nothing, except as below, and one inside it counts toward the limit on
speed. But ticks that are lost just as the hold begins raise no warning on a stopped or half-set
clock, or in a setting with no measurement.

If the minute changes during a correction's read, it reads again. **The limit on a pause between those
two reads is 57 seconds.** Beyond it, each change of minute that goes by unseen adds 60 seconds to the
error, which may be learned, and leaves the clock a minute slow with no warning.

## What's proved
`stet prove --thorough` checks the proofs, and proved/README.md is a guide to them. They assume that
the chip keeps to the datasheet, began as a new one, and has had one `Driver` and one call at a time.
These hold after any history of calls, waits, restarts, stops and failed transfers, until a battery
dies while the product is off.
- **The time** that `now` returns is one that the chip held during the call, never torn or half set.
- **An alarm never fires early,** by the chip's clock, and the next poll that gets through fires one
  that's due. No alarm or occurrence fires twice, or both fires and is counted as missed.
- **An alarm keeps to its schedule** until it's over, replaced or canceled. A firing is only lost if a
  poll fails or loses power while it's due, and the product restarts before another gets through.
- **An alarm is never left half changed.** A call that fails leaves the old one or the new, or after a
  cancel, none. An interval is refused just if it's out of range, and then nothing changes.
- **The wake line is on whenever an alarm is due,** or is pending on a half-set clock. While it's off,
  the chip is armed for a pending alarm's time of day, unless a poll of a repeating one has failed and
  none of the alarm's calls has got through since.
- **The product isn't woken for nothing,** though a call that fails can leave the line on until a poll
  gets through. On a new chip, or after a cancel or an `:idle` poll, the line stays off until an alarm
  is set. Setting one, or a `:waiting` poll, leaves it off unless the alarm is due or its time of day
  has just come. A change of time that succeeds only leaves it newly forced on if an alarm is then
  due. After a failed poll, the alarm that a restart would leave counts too.
- **A stop is never measured,** and the estimate only changes when a correction ends a measurement.
- **A correction that says `implausible` is never measured,** and keeps the estimate and the trim. If
  it fails instead, its retry can start a measurement from the same wrong time.
- **A setting is never measured.** It starts no measurement and keeps the estimate, and the clock's
  move is allowed for exactly. One that succeeds only ends a measurement past the limit, or if it
  finds the clock stopped or half set, or if there's a stop or a lost tick during the call.
- **What's learned is kept.** A correction that succeeds has saved the drift that it reports. Unless
  the clock is half set, the trim is the one that best cancels the estimate, and `set_time` leaves it
  alone.

These are proved of a single call or calculation.
- The warnings are the chip's own flags, and only `clear_battery_warning` clears the battery's.
- A working chip's time is only refused if it's half set, or the minute changed during the read.
  Seconds and digits convert back and forth exactly.
- A correction's error is the clock's at the first byte that it reads, if any later read begins within
  60 seconds by the chip's clock.
- A change of time that succeeds has held the clock for at most 6 transfers and 29 bytes.
- If the crystal is steady and each measurement is within two seconds, the estimate is within 6 ppm.
- A save that's cut short leaves the old alarm or drift or the new, and never touches the other.
- An alarm that a driver without repeating alarms has saved in full is read as a one-off. Once it's
  erased to fire, such a driver doesn't find it again.
- No call makes a transfer after one has failed. None panics or loops forever, unless the bus does.

## What's only tested
`stet test --thorough --scripts` runs the tests. They use the simulator, with ticks, stops, pauses and
failures at any transfer, since there's no real hardware. They check that:
- The proofs' assumptions allow what the simulator does, and the calendar agrees with std's. The
  proofs use the driver's own calendar.
- Calls succeed on a working bus, in the table's transfers, and clear the warnings that they should.
- A change of time stores exactly the right time, within the limits on speed and pauses. The proofs
  only say that it's no earlier than the one given.
- Corrections within those limits keep measurements within two seconds, and so find the real drift.
- The right errors are called implausible, that raises no warning, and old measurements fade as
  described.
- A setting is right about whether the clock is stopped or half set, and about the corrections' share
  of the total. A chip that's set by hand learns just what its twin does without that.
- A poll that fires turns the wake line off, unless the next occurrence is due or its time of day has
  just come. The product is otherwise woken just once a day.
- Just one of several tasks that poll together fires the alarm.
- A chip that an earlier version wrote (see FORMATS.md) keeps its alarm, its drift and its
  measurement.

Damage is checked for at run time. A time, a status or an alarm that no working chip could hold fails
with `garbled`, as does a time that goes backward during a correction. A drift that's out of range is
learned again. There's no checksum, so damage that leaves a value in range isn't noticed.
