# Notes

## Rules that must always hold
1. The time I'm given is one that the chip really held during my call, even at midnight on New Year's
   Eve, and never one that was only half set.
2. No alarm or occurrence fires early, by the chip's clock. None fires twice, or both fires and is
   counted as missed.
3. My alarm fires, however far off it is, and a repeating one keeps to its schedule until I replace or
   cancel it, or the calendar ends. No restart or bus failure stops it or shifts it. A single firing may
   be lost to a power cut just as it fires, or to a failed poll and then a restart.
4. If my product sleeps until the chip wakes it, it isn't left asleep past its alarm, or past any
   occurrence of a repeating one.
5. With no alarm, nothing wakes my product. Setting the time only leaves the wake line on if the alarm
   is then due or its time of day has just come, or if the call is cut short.
6. If the backup battery ever failed, I'm warned until I clear the warning.
7. Time spent with a stopped oscillator is never used to estimate drift.
8. A correction that was reported as implausible never starts, adds to or completes a measurement.
9. However wrong a time that I set by hand is, its error never shows up as drift. A setting never starts
   or completes a measurement, and never changes the estimate or the trim, except that it may finish
   the trim of a correction that was cut short.
10. Within README.md's limit on pauses, a change of minute during a correction never affects what it
    learns.
11. On a bus within README.md's limit on speed, changing the time never costs the clock a tick, though
    the new time can take effect late.

## Other rules
- Under `lost_time`, the time is still returned and alarms go by it, so they're late by the length of
  the stop.
- On a half-set clock, `now`, setting an alarm and a poll of a pending one fail with `not_set`. An alarm
  that's set then is still kept.
- While there's an alarm, the wake line is on for the length of a change to the time. If the product
  restarts during that or an alarm's call, the chip may wake it needlessly, until a poll gets through.
- An alarm whose time has passed, or that the time is set past, fires at the next poll. If the crystal
  runs fast, the alarm comes forward with the clock.
- An alarm is erased or moved on before it's reported, since the chip can't know whether the caller got
  to act. If that write fails, it may still have got through, and only the `Driver` remembers the firing
  and its count. With no restart, the next good poll answers as if the failed one wasn't made.
- If a failed poll of a repeating alarm is followed by a replacement or a cancel that fails too, the old
  alarm goes on. A restart before the next good poll may leave that call's result instead.
- An alarm that makes no sense keeps failing with `garbled` until it's set or canceled.
- A setting that finds no real date in the clock still works, and ends the measurement.
- If a setting finds a measurement on a running clock, a stop later in the call leaves `lost_time`.
  Otherwise it clears the stopped flag just after its hold begins, and only a later stop does.
- An earlier driver can misread a chip that has had a repeating alarm. So after a rollback, set or cancel
  the alarm, and repeat that call until it succeeds. That driver's one-off alarm is only sure to stay one
  after an upgrade once its save has got through in full. It also learns the drift afresh if the
  measurement in progress has the clock moved by more than about two minutes in all.
