# Notes

## Rules that must always hold
1. The time I'm given is one that the chip really held during my call, even at midnight on New Year's
   Eve, and never one that was only half set.
2. My alarm never fires early, by the chip's clock.
3. My one-off alarm fires once, however far off it is, and whatever restarts or bus failures come
   first. It may be lost to a power cut just as it fires, or to a failed poll and then a restart. It
   never fires twice, even if an earlier version of the driver saved it in full.
4. If my product sleeps until the chip wakes it, it isn't left asleep past its alarm, or past any
   occurrence of a repeating one.
5. Time spent with a stopped oscillator is never used to estimate drift.
6. If the backup battery ever failed, I'm warned until I clear the warning.
7. With no alarm, nothing wakes my product. Setting the time only leaves the wake line on if the alarm
   is then due or its time of day has just come, or if the call is cut short.
8. A correction that was reported as implausible never starts, adds to or completes a measurement of
   drift.
9. A repeating alarm keeps to its schedule until I replace or cancel it, or the calendar ends. No
   restart or bus failure stops it or shifts it.
10. No occurrence fires early or twice, or both fires and is counted as missed.
11. However wrong a time that I set by hand is, its error never shows up as drift.
12. Setting the time never starts or completes a measurement, and never changes the estimate or the
    trim, except that it may finish the trim of a correction that was cut short.
13. Within README.md's limit on pauses, a change of minute during a correction never affects what it
    learns.
14. On a bus within README.md's limit on speed, changing the time never costs the clock a tick. The new
    time can still take effect late, by as much as README.md says.

## Other rules
- Only `clear_battery_warning` ends the battery warning, which survives restarts and setting the time.
  A new chip has it on, since it can't tell its first power-up from a dead battery.
- `lost_time` lasts until the time is set or corrected. The time is still returned meanwhile, and
  alarms go by it, so they're late by the length of the stop.
- If setting the time is cut short, the clock may be left standing. Then `now`, setting an alarm and a
  poll of a pending one fail with `not_set` until the time is set again.
- A half-set clock with a pending alarm keeps the product awake, until the time is set or the alarm is
  canceled. A product that has no source of time has to cancel it, or run its battery down.
- The clock is held while the time is changed. If the bus pauses then, or is so slow that the hold lasts
  a second, ticks can be lost. The call still succeeds, and the next reading has `lost_time`.
- A call that fails may have taken effect. If setting either kind of alarm fails, the old or the new is
  left whole. A cancel that fails leaves it whole or gone.
- While there's an alarm, the wake line is on for the length of a change to the time.
- If the bus fails during that or an alarm's call, or the product restarts, the chip may wake it
  needlessly, until a poll gets through.
- An alarm whose time has passed, or that the time is set past, fires at the next poll. If the crystal
  runs fast, the alarm comes forward with the clock.
- An alarm is erased or moved on before it's reported, since the chip can't know whether the caller got
  to act. A write that failed may have got through, so a restart before the next good poll can lose
  that one firing, with its count. With no restart, that poll answers as if the other wasn't made.
- A distant alarm wakes the product once a day, at the time of day of its next occurrence.
- A repeating alarm's interval is 1 to 31,622,400 seconds, or 1 to 12 months. Any other is refused.
- Its occurrences are the first time and each whole number of intervals after it, up to the end of 2099.
  Months keep the first time's day and time of day in UTC, and one that's too short uses its last day.
- A poll fires once, for the latest occurrence that's due, and counts the other due ones as missed. None
  of them comes again, even if the time is set back.
- If the battery dies while the product is off, the alarm, the trim and the learned drift go with the
  time. The two warnings are the only sign of that.
- Drift is only learned from corrections that span four days or more, however many come in between.
- A measurement carries on through `set_time`, with or without a restart. The next correction reports
  the clock's error as it then is, but its lesson and its estimate are as if there had been no setting.
- A setting ends the measurement if it leaves the clock moved by over 3,600 seconds either way, adding
  up the settings and corrections since the measurement began. One that fails may end it too, and so
  does one that finds the clock half set, or showing no real date.
- A stop, or an error beyond 200 ppm plus two seconds once the settings are allowed for, also ends the
  measurement in progress. So does a time from before it began. The estimate and the trim are kept. The
  next correction of a running clock starts a new one, however large its error. A new chip counts as
  stopped.
- An implausible correction sets the time and reports the error like any other, and raises no warning.
  If it fails it may still have ended the measurement, and a retry would then start the next.
- A measurement that an earlier version saved carries on, since the record doesn't say whether it began
  with an implausible time. It carries on through a setting too.
- Past measurements count for at most a year against a new one.
- The trim reaches from -128 to 127 ppm. A crystal beyond that gets all there is.
- A correction keeps the chip's fraction of a second, so the chip can be up to a second out after it.
- A correction allows for a pause on the bus between first reading the clock and holding it. A pause
  before that read is taken for drift, and leaves the clock slow with no warning. One between the hold
  and the clearing of the stopped flag leaves it slow with no warning too, as does any before that
  clearing on a half-set clock.
- `set_time` allows for no pause, so one before the hold leaves the clock slow with no warning. If it
  finds a measurement on a running clock, a stop or lost ticks later in the call leave `lost_time`.
  Otherwise it clears the stopped flag just after the hold begins, and only later ones do.
- A drift record that makes no sense is learned again, by a new measurement. An alarm that makes none
  fails with `garbled` until it's set or canceled.
- If a failed poll of a repeating alarm is followed by a replacement or a cancel that fails too, the old
  alarm goes on. A restart before the next good poll may leave that call's result instead.
- An earlier version of the driver can misread a chip that has had a repeating alarm, so after going
  back to one, set or cancel the alarm, and repeat that call until it succeeds. A one-off alarm that it
  sets is only sure to stay one after an upgrade once its save has got through in full. It also learns
  the drift afresh if the measurement in progress has the clock moved by more than about two minutes
  in all.
- A chip has one `Driver` at a time. Only that one remembers a firing that a failed poll took away.
