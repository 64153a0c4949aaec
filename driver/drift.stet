// Estimates the crystal's drift from corrections. Nothing here touches the chip.
//
// Both clocks only give whole seconds, so a measurement can be out by two, however long it is. A
// run therefore adds up corrections until it spans four days. A correction moves the chip by whole
// seconds and keeps its fraction, so the rounding errors inside a run cancel out. A time that's
// set by hand moves it in the same way, so a run can allow for that exactly.

import ./calendar { Time }

// Over four days, two seconds are less than 6 parts per million (ppm).
const min_span = 4 * 86_400

// Crystals age, so the past never counts for more than a year, which also averages the seasons.
const max_weight = 365 * 86_400

const max_crystal_ppm = 200
const rounding_seconds = 2

// Parts per billion by which the untrimmed crystal is fast. The range is that of a crystal, plus
// the rounding error of the shortest run.
pub type DriftPpb = Int where -206_000 <= it <= 206_000

// The number of seconds of measurement that an estimate rests on.
pub type Weight = Int where min_span <= it <= max_weight

pub data Estimate { ppb: DriftPpb, weight: Weight }

// How many seconds the clock has been moved back in all. A move forward is negative. A setting that
// takes it out of this range ends the run.
pub type Gain = Int where -3600 <= it <= 3600

// A stretch in which the oscillator has run without a break, under one trim. The chip was right at
// `since`, and corrections and settings have taken `gained` seconds off it since then.
pub data Run { since: Time, gained: Gain = 0 }

pub data Knowledge { estimate: Estimate? = none, run: Run? = none }

// What a correction taught the driver.
pub type Lesson =
  | started      // There was nothing to compare with, so a measurement starts now.
  | lost_time    // The clock had stopped, so its error says nothing about drift.
  | implausible  // No crystal drifts that far, so one of the corrections must have been wrong.
  | measuring    // The error was counted, but the measurement is still too short to use.
  | learned      // The estimate of the drift was updated.

// Takes in a correction. `chip_time` is none if the clock has stopped since it was last set.
pub fn learn(known: Knowledge, chip_time: Time?, reference: Time) -> (Knowledge, Lesson) {
  // **A stop teaches nothing,** now or later, since the run that it's in is dropped.
  claim if chip_time is none {
    result == (Knowledge { estimate: known.estimate, run: none }, :lost_time)
  }

  // **Nor does an implausible time.** Nothing is kept that it could have affected.
  claim if result.1 is :implausible {
    result.0 == Knowledge { estimate: known.estimate, run: none }
  }

  claim (result.1 is :started) == (known.run is none and chip_time is not none)
  claim if result.1 is not :learned { result.0.estimate == known.estimate }
  claim if result.1 is :started | :learned { result.0.run == Run { since: reference } }

  // No run starts here, since the stop may have gone on after the reference was taken.
  time = chip_time else return (Knowledge { ..known, run: none }, :lost_time)

  restarted = Knowledge { ..known, run: Run { since: reference } }
  run = known.run else return (restarted, :started)

  span = reference - run.since
  gained = run.gained + (time - reference)
  crystal_micros = gained * 1_000_000 - trim_for(known.estimate) * span
  if span < 0 or crystal_micros.abs() > max_crystal_ppm * span + rounding_seconds * 1_000_000 {
    // No run starts here either, since this may be the correction that was wrong.
    return (Knowledge { ..known, run: none }, :implausible)
  }

  if span < min_span {
    return (Knowledge { ..known, run: Run { ..run, gained } }, :measuring)
  }

  estimate = average(known.estimate, crystal_micros * 1000 / span, span)
  (Knowledge { ..restarted, estimate }, :learned)
}

// Takes in a time that's set by hand, in place of `chip_time`. Returns none if that ends the run.
pub fn Run.after_setting(self, chip_time: Time, time: Time) -> Run? {
  Run { ..self, gained: try Gain.of(@gained + (chip_time - time)) }
}

// **A setting's error is never drift.** Whatever time was set, the next correction teaches just
// what it would have if the clock had been left alone, and so had come to `unmoved`.
pub proof fn settings_teach_nothing(
  known: Knowledge,
  chip_time: Time,
  time: Time,
  unmoved: Time,
  reference: Time,
) {
  claim if known.run?.after_setting(chip_time, time) is some(run)
      and Time.of(unmoved + time - chip_time) is some(moved) {
    learn(Knowledge { ..known, run }, moved, reference) == learn(known, unmoved, reference)
  }
}

// Weighs a new measurement against the old ones by how long they took.
fn average(estimate: Estimate?, ppb: DriftPpb, span: Int) -> Estimate {
  require min_span <= span <= 1 << 32
  claim if estimate is some(past) {
    min(past.ppb, ppb) <= result.ppb <= max(past.ppb, ppb)
  } else {
    result.ppb == ppb
  }

  past = estimate else return Estimate { ppb, weight: min(span, max_weight) }
  weight = past.weight + span
  Estimate { ppb: (past.ppb * past.weight + ppb * span) / weight, weight: min(weight, max_weight) }
}

// Returns the trim that cancels the drift, in ppm, or as much of it as the register can.
pub fn trim_for(estimate: Estimate?) -> i8 {
  claim if estimate is some(known) {
    every other: i8 {
      (known.ppb + result * 1000).abs() <= (known.ppb + other * 1000).abs()
    }
  }

  ppb = estimate?.ppb else return 0
  i8((500 - ppb).floor_div(1000).clamp(-128, 127))
}

// **The estimate is close.** Suppose that the crystal is steadily `true_ppb` fast, and that
// rounding puts the run's total out by at most two seconds. Then the correction is used, and never
// takes the estimate more than 6 ppm from the truth.
pub proof fn estimate_stays_close(
  estimate: Estimate?,
  run: Run,
  chip_time: Time,
  reference: Time,
  true_ppb: Int,
) {
  require -200_000 <= true_ppb <= 200_000 and run.since <= reference
  require if estimate is some(past) { (past.ppb - true_ppb).abs() <= 6000 }
  require (
    (run.gained + chip_time - reference) * 1_000_000_000
      - (true_ppb + trim_for(estimate) * 1000) * (reference - run.since)
  ).abs() <= 2_000_000_000

  claim learn(Knowledge { estimate, run }, chip_time, reference).1
    == if reference - run.since < 4 * 86_400 { :measuring } else { :learned }

  claim if reference - run.since >= 4 * 86_400 {
    learn(Knowledge { estimate, run }, chip_time, reference).0.estimate is some(new)
      and (new.ppb - true_ppb).abs() <= 6000
  }

  spec span = reference - run.since
  spec micros = (run.gained + chip_time - reference) * 1_000_000 - trim_for(estimate) * span
  if span >= min_span {
    prove (true_ppb - 5999) * span <= micros * 1000 <= (true_ppb + 5999) * span
  }
}
