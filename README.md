# rtc
A driver for a battery-backed calendar clock, as a Stet package. It reads untorn dates from ticking
decimal registers, learns the crystal's drift and trims it away, and reaches alarms up to the year
2099 with hardware that only sees one day ahead. The chip is invented, and DATASHEET.md describes it.

## Using it
Add the package with `stet add DIR acme/rtc`. This program runs on the simulated chip. For a real one,
provide the two operations of `Bus` (bus.stet) instead, within the limit below.

```stet
import acme/rtc
import acme/rtc/bus { Bus }
import acme/rtc/simulator { Chip }

fn main() {
  var chip = Chip(), driver = rtc.Driver()
  with Bus = edit chip {
    _ = driver.correct(1_800_000_000)  // Unix time, from NTP or GPS.
    reading = driver.now()
    if reading.battery_failed { Console.print("check the backup battery") }
    if reading.lost_time { Console.print("the time may be wrong") }
    driver.set_alarm(reading.time + 400 * 86_400)
  }

  // Poll whenever the chip's wake line is on. The product can be switched off in between.
  while chip.sleep_until_woken() {
    state = with Bus = edit chip { driver.poll_alarm() }
    if state is :fired(at) { Console.print("the alarm for {at} fired") }
  }
}
```

| Call | What it does | Transfers |
|-|-|-|
| `now()` | Returns the time and two warnings | 1, or 2 if the minute changes |
| `correct(time)` | Sets the time from a source that's right to the second, and learns the drift | 2 to 9 |
| `set_time(time)` | Sets the time from a rough source, and learns nothing | 8 |
| `set_alarm(at)` | Sets the one alarm | 6 |
| `cancel_alarm()` | Removes it | 3 |
| `poll_alarm()` | Returns `:idle`, `:waiting(at)` or `:fired(at)`, and arms the next wake-up | 2 to 6 |
| `clear_battery_warning()` | Ends the battery warning | 1 |

The counts are the usual ones. Check a time from outside with `rtc.Time.of(seconds)`. Every call can
fail with a `Problem`, and can then be made again. The alarm and the drift are kept in the chip, so
they survive a restart. demo/main.stet is a longer example: `stet build demo/main.stet -o tmp/demo`.

## Providing a real bus
**The operations of `Bus` may not wait.** The compiler refuses a provider that sleeps, runs a program
such as `i2ctransfer`, reads a pipe or a file, or calls any operation that's declared with `within`.
One that calls into firmware through a port with no `within` is accepted, and blocks its core until
the transfer is over.

A core only switches tasks at a wait, so this is what keeps its other tasks from getting between the
transfers of a call. It doesn't keep other cores or programs out, and the driver has no lock. So use
one `Driver` for a chip, from one core, and let nothing else write to the chip.

## What's proved
- A time that's returned is the one that the chip held at the first byte of the last read, wherever
  ticks fall, if that read took under a minute. Its warnings are the chip's flags, and a half-set time
  is refused. Otherwise a working chip's bytes are only turned down if the minute changed meanwhile.
- Seconds and digits convert back and forth exactly, and no other digits are accepted.
- An alarm only fires after a read that shows its time has come, and after it's been erased from the
  chip. A poll only says that it's waiting if a read showed an earlier time.
- The bytes that a save plans to write to the chip's memory leave the old value if they're cut short
  anywhere, and otherwise the new one.
- A correction that finds the clock stopped leaves the estimate alone, and drops the measurement in
  progress. Setting or correcting the time only clears the chip's *stopped* flag inside a hold, and
  then saves that there's no measurement before it releases the hold.
- If the crystal is steady and each measurement is out by at most two seconds, the estimate is within
  6 ppm. The trim that's chosen is the one that best cancels the estimate.
- Only `clear_battery_warning` clears the battery flag.
- No driver call panics or loops forever, as long as the bus doesn't.

## What's only tested
These are tested on the simulated chip, with ticks, stops, delays and failures at any transfer. There's
no real hardware to try.
- That the steps above add up, over many calls and restarts, to an alarm that fires exactly once and
  an estimate that no stop gets into. NOTES.md has the one instant in which a power cut loses an alarm.
- That the alarm and the drift are saved at the right addresses, and the alarm reads back as it was set.
- That a sleeping product is woken by its alarm's time.
- That setting the time stores the right time and trim, and keeps measurements within two seconds.
- That the calendar agrees with std's, on every day of the century.
