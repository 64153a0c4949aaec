# rtc
A driver for a battery-backed calendar clock, as a Stet package. It reads untorn dates from ticking
decimal registers, learns the crystal's drift and trims it away, and reaches one-off and repeating
alarms up to the year 2099 with hardware that only sees one day ahead. The chip is invented, and
DATASHEET.md describes it.

## Using it
Add the package with `stet add DIR acme/rtc`. This program runs on the simulated chip. For a real one,
provide the two operations of `Bus` (bus.stet) instead, within the limits below.

```stet
import acme/rtc
import acme/rtc/bus { Bus }
import acme/rtc/simulator { Chip }

fn main() {
  var chip = Chip(), driver = rtc.Driver()
  with Bus = edit chip {
    _ = driver.correct(1_800_000_000)  // Unix time, from NTP or GPS.
    reading = driver.now()
    if reading.battery_failed { Console.print("check the backup battery") }
    if reading.lost_time { Console.print("the time may be wrong") }
    driver.set_alarm(reading.time + 400 * 86_400)
  }

  // Poll whenever the chip's wake line is on. The product can be switched off in between.
  while chip.sleep_until_woken() {
    state = with Bus = edit chip { driver.poll_alarm() }
    if state is :fired(at) { Console.print("the alarm for {at} fired") }
  }
}
```

| Call | What it does | Transfers |
|-|-|-|
| `now()` | Returns the time and two warnings | 1, or 2 if the minute changes |
| `correct(time)` | Sets the time from a source that's right to the second, and learns the drift | 2 to 10, or up to 12 with an alarm |
| `set_time(time)` | Sets the time from a rough source, and keeps measuring the drift | 8, or 10 with an alarm. One more if the clock was left half set |
| `set_alarm(at)` | Sets a one-off alarm, in place of any other | 6 |
| `set_repeating_alarm(first, interval)` | Sets a repeating alarm, in place of any other | 7 |
| `cancel_alarm()` | Removes either kind | 3 |
| `poll_alarm()` | Returns `:idle`, `:waiting(at)`, `:fired(at)` or `:fired_repeating(at, missed)`, and arms the next wake-up | 2 to 6. With a repeating alarm, 4 or 7 if it's waiting, and 9 if it fires |
| `clear_battery_warning()` | Ends the battery warning | 1 |

The counts are the usual ones. Check a time from outside with `rtc.Time.of(seconds)`. Every call can
fail with a `Problem`, and can then be made again, with a fresh time if it's `correct`. After
`not_set`, set the time before you poll again, since a pending alarm keeps the wake line on until then.
The alarm and the drift are kept in the chip, so they survive a restart. demo/main.stet is a longer
example: `stet build demo/main.stet -o tmp/demo`.

## Repeating alarms
This logger wakes every 15 minutes, and never has to set its alarm again.

```stet
import acme/rtc
import acme/rtc/bus { Bus }
import acme/rtc/simulator { Chip }

fn main() {
  var chip = Chip(), driver = rtc.Driver()
  with Bus = edit chip {
    driver.set_time(1_800_000_000)
    driver.set_repeating_alarm(1_800_000_900, :seconds(900))
  }

  while chip.elapsed < 1h and chip.sleep_until_woken() {
    state = with Bus = edit chip { driver.poll_alarm() }
    if state is :fired_repeating(at, missed) {
      if missed > 0 { Console.print("{missed} samples are missing") }
      Console.print("the sample for {at}")
    }
  }
}
```

The interval is `:seconds(n)`, from 1 to 31,622,400 (366 days), or `:months(n)`, from 1 to 12. Any
other fails with `BadInterval`, and changes nothing. Months keep the first time's day and time of day,
in UTC, and one that's too short uses its last day. So to read a meter on the last day of each month,
start on a 31st.

A late poll fires once, for the latest occurrence that's due, and `missed` counts the due ones before
it. It never shifts the later ones. After the last occurrence of 2099, there's no alarm.

**A wrong time that's far ahead silences the alarm, once it's polled.** Every occurrence up to that
time then fires or counts as missed, and setting the clock back doesn't bring them again. So nothing
fires until the clock really gets there. Setting the alarm again cures that.

## Setting the time by hand
A measurement of drift carries on through `set_time`, since the driver allows for how far it moves the
clock. The next correction reports how far the clock is out by then, with the setting's error in it.
But its lesson and its estimate are what they would have been without the setting.

**The limit is 3,600 seconds.** Add up how far settings and corrections have moved the clock since the
measurement began, with forward and back canceling out. A setting that leaves that total beyond 3,600
seconds either way ends the measurement, and the next correction starts another. A setting that fails
may end it too. The estimate and the trim are kept.

## Wrong times
If no crystal could explain a correction's error, it's reported as `implausible`. It still sets the
clock, but it ends the measurement of drift and starts none. The next correction does that.

**The driver can't notice every wrong time.** One that looks like drift can't be told from a right
one, so it's learned from. Nor can the driver judge the time that starts a measurement, which includes
the one after an implausible time. Either can leave a bad trim, so a doubtful source belongs with
`set_time`.

**A bad estimate takes years to fade,** and no call forgets it. The past counts for up to a year against
each new measurement, so a month of true time may take away only 8% of the error, and halving it takes
about nine months. Say that a crystal is perfect, and a year into a measurement, one correction is an
hour behind. That's learned as 114 ppm, and the trim then loses the clock about 5 minutes a month. With
a true correction every 30 days, the first says `implausible` and the second `started`. The estimate is
105 ppm after the third, 52 after the 12th and 20 after the 24th. It's only within 6 ppm after the 40th,
which is over three years on.

## Providing a real bus
**The operations of `Bus` may not wait.** The compiler refuses a provider that sleeps, runs a program
such as `i2ctransfer`, reads a pipe or a file, or calls any operation that's declared with `within`.
One that calls into firmware through a port with no `within` is accepted, and blocks its core until
the transfer is over.

A core only switches tasks at a wait, so this is what keeps its other tasks from getting between the
transfers of a call. It doesn't keep other cores or programs out, and the driver has no lock. So use
one `Driver` for a chip, from one core, and let nothing else write to the chip.

### Speed
Setting or correcting the time holds the clock for up to 6 transfers, with 29 bytes in all. **The limit
is that those take 999 ms or less,** counting any gaps between them:

    6 × (overhead of a transfer) + 29 × (time for a byte) ≤ 999 ms

So a bus with no pauses is within it if its bytes take up to 34 ms each, or if its transfers take up to
166 ms each. Then a change of time loses no tick and leaves `lost_time` off, whether the clock was
healthy, new, stopped or half set.

Beyond the limit, the call still succeeds, but it can lose ticks. The clock is then slow by that many
seconds, and `lost_time` is on, so the measurement of drift ends. The slower the bus, the more often
that happens, and if it happens every time, nothing is ever learned. The chip also fails any transfer
that lasts over a second, and the longest has 28 bytes.

**A slow bus can leave the clock late with no warning, even within the limit.** The time that you give
takes effect partway through the call, so the clock is late by however long the call took to get there.
That's on top of the fraction of a second that the chip keeps, which can be up to a second either way.

| Call | The time takes effect | At 30 ms a byte | At 150 ms a transfer |
|-|-|-|-|
| `correct` | At the first byte that it reads | 0.03 s late | Up to 0.15 s late |
| `set_time`, or `correct` on a half-set clock | At the hold, after up to 5 transfers and 52 bytes | Up to 1.56 s late | Up to 0.75 s late |

So at 30 ms a byte, a setting or a half-set clock can be two whole seconds late, and up to 2.56 seconds
behind with the fraction.

### Pauses
A correction's error is the clock's error when the call first reads it. A pause before that read is
taken for drift, so make the call as soon as you have the time.

If the minute changes during that read, the call reads again. **The limit on a pause between those
two reads is 57 seconds.** Within it, the pause neither counts as drift nor leaves the clock slow.
Beyond it, a change of minute can go by unseen. Each one that does adds 60 seconds to the error, which
may be learned as drift, and leaves the clock a minute slow with no warning.

## What's proved
### Through a product's life
The proofs in proved/ run the real driver on any chip that keeps to the datasheet. They hold after
any history of calls, waits, restarts, stops and transfers that fail partway.
- **The time** that `now` returns is one that the chip held during the call, and never a half-set one.
- **An alarm never fires early,** by the chip's clock. Once it's due, the next poll that gets through
  fires it.
- **A one-off alarm fires at most once,** and stays pending until it fires, is replaced or canceled,
  or is lost as described below.
- **A repeating alarm keeps to its schedule** until it's replaced or canceled, or 2099 ends. Its
  occurrences are always the first time and each whole number of intervals after it.
- **No occurrence fires twice, or both fires and is counted as missed.** A poll fires the latest that's
  due, and counts the other due ones as missed.
- **A firing can be lost in just one way,** for either kind of alarm: a poll fails or loses power while
  it's due, and the product restarts before another gets through. NOTES.md says why.
- **An alarm is never left half changed.** If setting one fails, the old or the new is left whole. If a
  cancel fails, it's whole or gone. An interval is refused only if it's out of range, and then nothing
  changes.
- **A sleeping product is woken in time.** The wake line is on whenever an alarm is due. It's also on if
  an alarm is pending on a half-set clock, which would never reach it.
- **The chip is armed for the alarm's own time of day,** whenever an alarm is pending and the wake line
  is off. The one exception is after a failed poll of a repeating alarm. That lasts, even through a
  restart, until a poll, a cancel or the setting of an alarm gets through.
- **The product isn't woken for nothing,** though a call that fails can leave the wake line on until a
  poll gets through.
  - On a new chip, after a cancel, or after a poll that says `:idle`, the line stays off until an alarm
    is set.
  - Setting an alarm, or a poll that says `:waiting`, leaves it off, unless the alarm is due or its time
    of day has just come.
  - Changing the time doesn't leave it newly forced on, unless an alarm is then due, or there's an alarm
    and the change failed. After a failed poll, the alarm that a restart would leave counts too.
- **A stop is never measured.** No measurement outlasts a stop or starts during one, and the estimate
  only changes when a correction ends a measurement.
- **A correction that says `implausible` is never measured.** It keeps the estimate and the trim, and
  ends the measurement. The next correction can start one even if it's just as wrong, and so can the
  retry of an implausible correction that failed.
- **A time that's set by hand is never measured.** `set_time` starts no measurement. If one carries on,
  even through a setting that fails, the clock's move is allowed for exactly. So the next correction
  learns what it would have without the setting.
- **A setting that passes the 3,600-second limit ends the measurement.** One that succeeds within the
  limit keeps it, unless it finds the clock stopped or half set. That it's right about those two is only
  tested. A stop during the call, or a pause on the bus that costs a tick, also ends the measurement.
- **What's learned is kept.** A correction that succeeds has saved the drift that it reports, and
  `set_time` keeps the estimate even if it fails. Unless the clock is half set, the trim is the one that
  best cancels the estimate, and `set_time` leaves it alone.
- **A save that's cut short damages nothing.** The saved alarm or drift reads back as the old value or
  the new, and saving one never touches the other.

These proofs stop at what they assume:
- The chip behaves as proved/datasheet.stet says, which is DATASHEET.md written as claims.
- The chip began as a new one, and only one `Driver` at a time has written to it, a call at a time.
- A battery that dies while the product is off ends the history, and takes the alarm with it.

The proofs don't say that a call on a working bus succeeds. That's only tested.

### Of one call
- The date is never torn, wherever the ticks fall, and its warnings are the chip's own flags. A working
  chip's time is only turned down if it's half set, or if the minute changed during the read.
- Seconds and digits convert back and forth exactly, and no other digits are accepted.
- A correction's error is the clock's at the first byte that it reads, whether or not the minute
  changes, as long as any later attempt to read begins within 60 seconds by the chip's clock.
- A setting or a correction that succeeds has held the clock for at most 6 transfers and 29 bytes.
- If the crystal is steady and each measurement is out by at most two seconds, the estimate is within
  6 ppm.
- An alarm that a driver from before repeating alarms has saved in full is read as a one-off, whatever
  the chip held before. Once it's erased to fire, such a driver doesn't find it again.
- Only `clear_battery_warning` clears the battery flag.
- A transfer that fails is its call's last, so a power cut leaves the chip as a failure would.
- No driver call panics or loops forever, as long as the bus doesn't.

## What's only tested
These are tested on the simulated chip, with ticks, stops, delays and failures at any transfer. There's
no real hardware to try.
- That the proofs' assumptions allow what the simulator does.
- That calls succeed on a working bus, and in the transfers that the table gives.
- That a poll which fires the alarm turns the wake line off, unless the next occurrence is due or its
  time of day has just come.
- That the product is woken just once a day, apart from at an alarm's occurrences.
- That a chip which an earlier version wrote keeps its alarm, its drift and its measurement.
- That a pause of up to 57 seconds between a correction's two reads neither counts as drift nor leaves
  the clock slow.
- That a correction or a setting loses no ticks on a bus within the limit on speed, and how late it
  leaves the clock.
- That a chip which is set by hand goes on to learn exactly what its twin does without the settings, and
  that corrections add the right amount to the total that the limit is on.
- That setting or correcting the time stores exactly the right time. The proofs only say that it's no
  earlier than the one given. A pause on the bus can leave it slow, and NOTES.md says when.
- That a correction keeps measurements within two seconds, and so that the estimate ends up near the
  crystal's real drift. This doesn't hold if the bus pauses before the correction first reads the
  clock, or passes the limit on pauses.
- That an implausible correction raises no warning, and that the next one says `started`, and not
  `lost_time`, if the clock has kept running.
- How old measurements are weighed against a new one, and which errors are implausible.
- That `clear_battery_warning` ends the warning, and that `lost_time` ends when the time is set.
- That just one of several tasks that poll together fires the alarm.
- That the calendar agrees with std's, on every day of the century, and that monthly occurrences do
  too. The proofs use the driver's own.

## What's checked at run time
A time, a status or a saved alarm that no working chip could hold fails with `garbled`, and so does a
time that goes backward during a correction. A saved drift that's out of range is learned again.
The records have no checksum, so damage that leaves a value in range isn't noticed.
