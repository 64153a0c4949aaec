# Notes

## Open questions
- **Does "ever failed" allow the battery warning to be cleared?** A new chip can't tell its first
  power-up from a dead battery, so a warning that nothing clears would always be on. Here it survives
  restarts and setting the time, and only `clear_battery_warning` ends it.
- **Which way should "fires once" lean if the product loses power just as an alarm fires?** The chip
  can't know whether the caller got to act. Here the alarm is erased before it's reported, so a power
  cut in that instant loses it, and never repeats it. A bus failure does neither.
- **"Never early" by which clock?** Here it's the chip's, which is the only one that the driver has.
  If the crystal runs fast, or a caller sets the time forward, the alarm comes forward with it.

## Rules that must always hold
1. The time I'm given is one that the chip really held during my call, even at midnight on New Year's
   Eve, and never one that was only half set.
2. My alarm never fires early.
3. My alarm fires once, however far off it is, and whatever restarts or bus failures come first.
4. If my product sleeps until the chip wakes it, it isn't left asleep past its alarm.
5. Time spent with a stopped oscillator is never used to estimate drift.
6. If the backup battery ever failed, I'm warned until I clear the warning.
