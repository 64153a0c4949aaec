# Reviews

## 2027-01-07, of 556d4d4
One small bug, at the very edge of the bus's speed. Nothing was found against SPEC.md's three rules.

### What was tried
All of it ran on the simulated chip, from tests and a caller that aren't committed.
- Both programs in README.md, from another package, and the demo.
- 20,000 lives of a chip with a known crystal, up to 200 ppm either way, at four bus speeds. Each had
  60 true corrections or wrong settings, with restarts, stops, pauses and failed transfers. No true
  time was called implausible, and the worst of 136,614 estimates was 4.4 ppm out.
- A tick at the very start of a hold, on the slowest bus, and settings at the 3,600-second limit.
- The gaps that README.md and NOTES.md name, which are below.

### Bug: on the slowest bus, a correction can cost a fast clock a tick
**Input.** Give `Chip(200_000)` two true corrections, and pass 48 hours. Set `byte_time` to `1s / 28`,
pass `until_tick()` and then 320,942 µs, and give it a true correction. Plan no mishap.

**Right answer.** `now` has `lost_time` false, and a true correction three days later says `learned`.
That's what happens if the call is 1 ms later. README.md says that a correction "costs a healthy clock
no ticks, at any bus speed that the chip allows, as long as there's no pause between its transfers".

**What it did.** The correction says `measuring`. Then `now` is a second slow, with `lost_time` true.
The correction three days later says `lost_time`, so the measurement is gone.

It's rare, and the caller is warned. It hits 192 µs of each second at 200 ppm, and 29 µs at 37.4 ppm.
It wasn't seen with a perfect crystal, with `set_time`, or at 35,700 µs a byte.

### For the owner to decide
These follow from what README.md or NOTES.md says, but could hurt a user. The crystal is perfect
unless it says otherwise.
1. **A pause before a correction's read is learned as drift.** You accepted that it leaves the clock
   slow, but it also spoils the trim. Five days into a measurement, a true correction whose first
   transfer is 20 seconds late says `learned`, with 46,296 ppb. A month on, the clock is 140 seconds
   slow, with no warning. A pause before the second read, when the minute changed during the first,
   is learned too.
2. **Retrying a failed correction can measure from an implausible time.** With an alarm set, correct 18
   seconds ahead, an hour into a measurement, and fail the last transfer. Retry with that time, so the
   caller never hears `implausible`. The true time five days later gives 41,668 ppb. Two such
   corrections that both succeed give the same, and the clock is 109 seconds slow a month on.
3. **One pause in `set_time` can cost two monthly corrections.** The crystal is 37.4 ppm fast. On day
   29, a setting whose sixth transfer is two seconds late succeeds, but leaves `lost_time`. Day 30 says
   `lost_time` and day 60 `started`, so nothing is learned until day 90. The ticket only lets a setting
   end the measurement by failing or by passing the limit.
4. **An hour's change by a watch can pass the limit.** Setting the time 3,600 seconds ahead of the true
   time on day 15 keeps the measurement at 37.4 ppm fast, but ends it at 37.4 ppm slow, since the drift
   counts toward the move. That's the rule as written, and it matters if users set summer time.
5. **`set_time` can change the trim,** which is the open question in NOTES.md. At 50 ppm fast, cut the
   day-30 correction at its seventh transfer, and set the time. The trim goes from 0 to -50. That's the
   right trim, so I'd keep it.
6. **A half-set clock is corrected late on a slow bus,** even with no pause. At `1s / 28` a byte, with an
   alarm set, it was left two seconds slow with no warning.

These were seen too, and earlier tickets accept them:
- A poll that fails as it erases the alarm, and then a restart, loses the firing.
- A time that's set a year ahead and polled silences a 15-minute alarm for that year.
- A half-set clock with an alarm keeps the wake line on.
- A battery that dies while the product is off takes the alarm, so the product is never woken.
- One flipped bit in the saved alarm moved it 18 hours earlier, since the records have no checksum.
- A time that's 18 seconds ahead after five days passes for drift, and gives -41,664 ppb.

### What's called proved
README.md said more than the claims do in three places, and now says what they cover.
- **When a setting ends the measurement.** No claim ties the status that `set_time` reads to the chip's.
  With `read_status` changed to take a failed battery for a stop, `stet prove` still passes. The claim
  is also about the saved record, so it leaves out item 3.
- **An implausible time** is only proved harmless if its correction succeeds. See item 2.
- **The wake line** can stay forced on through a change of time with no alarm, if a failed `set_alarm`
  had left it on. The next poll turns it off.

## 2027-01-07, of 754df8c
A second review of the same code. Four bugs. The first makes a one-off alarm fire again and again, but
only after a rollback. Two need a slow bus, and the last costs one needless wake.

### What was tried
All of it ran on the simulated chip, from callers that aren't committed.
- Three earlier drivers (a31e3ee, 04d51a6 and 6e4f9ae), taking turns with this one on one chip. After
  9,000 random lives under them, with failed transfers, this one gave the same correction and poll as
  they did. Going back with the clock moved by up to 3,000 seconds did what NOTES.md says.
- A bus whose transfers all take the same time, whatever their size, and slow buses on a stopped chip.
- True corrections at the worst rounding, and a setting at the alarm's time of day.
- A release of another package that calls this one, with the largest and smallest intervals, and one
  measurement that spans the whole century.

Below, T is 1,800,000,000, and the crystal is perfect unless it says otherwise.

### Bug 1: a one-off alarm that's set during a rollback repeats after the upgrade
**Input.** On a new chip, call `set_time(T)` and `set_repeating_alarm(T + 900, :seconds(900))`. Go back
to the driver of 04d51a6, the last without repeating alarms, and do as NOTES.md says: `cancel_alarm()`,
and `set_alarm(T + 3600)`. Return to this driver, and poll at each wake.

**Right answer.** `:fired(T + 3600)` once, and then no more wakes. SPEC.md says that an alarm fires once,
and README.md that a chip which an earlier version wrote keeps its alarm. NOTES.md only warns that the
*earlier* driver can misread the chip, and gives setting or canceling as the cure.

**What it did.** It said `:fired_repeating(T + 3600, 0)`, and fired again every 900 seconds, 93 times in
the first day. The canceled interval is back, with no warning. It's the same without the cancel, if
this driver also cancels before the rollback, and with a31e3ee.

### Bug 2: slow transfers lose ticks with no pause, and can leave `lost_time` on for good
The first review's bug needed a fast crystal and a window of microseconds. These need neither.

**Input.**
- Wrap `Chip(37_400)` in a `Bus` that sets `byte_time` to `400ms / bytes.size` for each transfer. So each
  takes 0.4 of the second that DATASHEET.md allows, with no gap. Give it 12 true corrections, a month apart.
- Or give a plain `Chip()` a `byte_time` of 35 ms, pass 345 ms, and call `correct(T)`.

**Right answer.** `now` has `lost_time` false after each, and the third monthly one says `learned`.
README.md says that a correction or a setting "costs a healthy clock no ticks, at any bus speed that the
chip allows, as long as there's no pause", and that `lost_time` ends when the time is set.

**What it did.** All 12 succeeded, said `lost_time`, and left `lost_time` on, so nothing is ever learned.
On a healthy, running clock, this share of calls left it on:

| Each transfer takes | 200 ms | 250 ms | 300 ms | 400 ms | 500 ms |
|-|-|-|-|-|-|
| `correct` | 0% | 25% | 50% | 100% | 100% |
| `set_time` | 0% | 0% | 20% | 60% | 100% |

The second input leaves it on too. That hits 1.5% of the corrections of a new or stopped chip at 35 ms a
byte, 3.6% at `1s / 28`, and none at 34 ms.

### Bug 3: on a slow bus, a true time can be called implausible
**Input.** On `Chip(199_000)`, call `set_time(T)`, pass 900 ms, and set `byte_time` to 30 ms. Say that the
true time is now exactly T, and call `correct(T)`. At 4,977.9 seconds after that call began, call
`correct(T + 4977)`. The chip's minute changes during that read. Plan no mishap.

**Right answer.** `measuring`, since both times are true and the crystal is within the datasheet.
README.md keeps `implausible` for an error that no crystal could explain, and says that measurements are
within two seconds unless the bus pauses.

**What it did.** It said `implausible`, with an error of 3, which ends the measurement. It's very rare:
600,000 random tries missed it. A directed search also found it at 10 ms a byte, but not at 90 µs.

### Bug 4: setting the time can leave the wake line on, with no alarm due
**Input.** On a new chip, call `set_time(T)` and `set_alarm(T + 864_000)`. Pass until 5 ms before the next
tick, and call `set_time(T + 86_399)`, which is a second before the alarm's time of day.

**Right answer.** The line is off. Rule 7 in NOTES.md says that a setting only leaves it on "if the alarm
is then due, or if the call is cut short".

**What it did.** The call succeeded with the line on, and a poll said `:waiting(T + 864_000)`. That's
just the daily wake, so the rule may only lack README.md's "or its time of day has just come".

### For the owner to decide
**One wrong time after a long gap spoils the trim for three years.** README.md says that a wrong time
"can leave a bad trim", but not for how long, and no call forgets an estimate. A year into a measurement,
a correction that's an hour behind, as a local time might be, says `learned`, with 114,168 ppb. The next
true one says `implausible`, but the estimate stays. With a true correction every 30 days, the clock then
loses 296 seconds a month at first, and 145 a year on. The estimate is only within 6 ppm at the 40th.
