# Reviews

## 2027-01-07, of 556d4d4
One small bug, at the very edge of the bus's speed. Nothing was found against SPEC.md's three rules.

### What was tried
All of it ran on the simulated chip, from tests and a caller that aren't committed.
- Both programs in README.md, from another package, and the demo.
- 20,000 lives of a chip with a known crystal, up to 200 ppm either way, at four bus speeds. Each had
  60 true corrections or wrong settings, with restarts, stops, pauses and failed transfers. No true
  time was called implausible, and the worst of 136,614 estimates was 4.4 ppm out.
- A tick at the very start of a hold, on the slowest bus, and settings at the 3,600-second limit.
- The gaps that README.md and NOTES.md name, which are below.

### Bug: on the slowest bus, a correction can cost a fast clock a tick
**Input.** Give `Chip(200_000)` two true corrections, and pass 48 hours. Set `byte_time` to `1s / 28`,
pass `until_tick()` and then 320,942 µs, and give it a true correction. Plan no mishap.

**Right answer.** `now` has `lost_time` false, and a true correction three days later says `learned`.
That's what happens if the call is 1 ms later. README.md says that a correction "costs a healthy clock
no ticks, at any bus speed that the chip allows, as long as there's no pause between its transfers".

**What it did.** The correction says `measuring`. Then `now` is a second slow, with `lost_time` true.
The correction three days later says `lost_time`, so the measurement is gone.

It's rare, and the caller is warned. It hits 192 µs of each second at 200 ppm, and 29 µs at 37.4 ppm.
It wasn't seen with a perfect crystal, with `set_time`, or at 35,700 µs a byte.

### For the owner to decide
These follow from what README.md or NOTES.md says, but could hurt a user. The crystal is perfect
unless it says otherwise.
1. **A pause before a correction's read is learned as drift.** You accepted that it leaves the clock
   slow, but it also spoils the trim. Five days into a measurement, a true correction whose first
   transfer is 20 seconds late says `learned`, with 46,296 ppb. A month on, the clock is 140 seconds
   slow, with no warning. A pause before the second read, when the minute changed during the first,
   is learned too.
2. **Retrying a failed correction can measure from an implausible time.** With an alarm set, correct 18
   seconds ahead, an hour into a measurement, and fail the last transfer. Retry with that time, so the
   caller never hears `implausible`. The true time five days later gives 41,668 ppb. Two such
   corrections that both succeed give the same, and the clock is 109 seconds slow a month on.
3. **One pause in `set_time` can cost two monthly corrections.** The crystal is 37.4 ppm fast. On day
   29, a setting whose sixth transfer is two seconds late succeeds, but leaves `lost_time`. Day 30 says
   `lost_time` and day 60 `started`, so nothing is learned until day 90. The ticket only lets a setting
   end the measurement by failing or by passing the limit.
4. **An hour's change by a watch can pass the limit.** Setting the time 3,600 seconds ahead of the true
   time on day 15 keeps the measurement at 37.4 ppm fast, but ends it at 37.4 ppm slow, since the drift
   counts toward the move. That's the rule as written, and it matters if users set summer time.
5. **`set_time` can change the trim,** which is the open question in NOTES.md. At 50 ppm fast, cut the
   day-30 correction at its seventh transfer, and set the time. The trim goes from 0 to -50. That's the
   right trim, so I'd keep it.
6. **A half-set clock is corrected late on a slow bus,** even with no pause. At `1s / 28` a byte, with an
   alarm set, it was left two seconds slow with no warning.

These were seen too, and earlier tickets accept them:
- A poll that fails as it erases the alarm, and then a restart, loses the firing.
- A time that's set a year ahead and polled silences a 15-minute alarm for that year.
- A half-set clock with an alarm keeps the wake line on.
- A battery that dies while the product is off takes the alarm, so the product is never woken.
- One flipped bit in the saved alarm moved it 18 hours earlier, since the records have no checksum.
- A time that's 18 seconds ahead after five days passes for drift, and gives -41,664 ppb.

### What's called proved
README.md said more than the claims do in three places, and now says what they cover.
- **When a setting ends the measurement.** No claim ties the status that `set_time` reads to the chip's.
  With `read_status` changed to take a failed battery for a stop, `stet prove` still passes. The claim
  is also about the saved record, so it leaves out item 3.
- **An implausible time** is only proved harmless if its correction succeeds. See item 2.
- **The wake line** can stay forced on through a change of time with no alarm, if a failed `set_alarm`
  had left it on. The next poll turns it off.
