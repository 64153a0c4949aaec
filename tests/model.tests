// Runs the driver through a product's life, with mishaps at any transfer, and checks the rules in
// NOTES.md and README.md against a model that's written from them.

import random
import ../bus { Bus }
import ../rtc { AlarmState, BadInterval, Correction, Driver, Interval, Time }
import ../simulator { Chip, CrystalError }
import ./helpers/calls
import ./helpers/chips { at, chip_at, day, is_held, trim_of }
import ./helpers/firings { plain_occurrence }

const almost_2028: Time = 1_830_297_590  // 2027-12-31 23:59:50

type Call =
  | now
  | correct
  | mislead  // A correction with a time that's implausible.
  | set_time
  | set_alarm
  | set_repeating_alarm
  | cancel_alarm
  | poll_alarm
  | clear_warning

type Event =
  | call
  | poll
  | correct
  | set_time
  | wait
  | wait_for_tick
  | sleep
  | restart
  | stop
  | drain_battery
  | lose_all_power

// An alarm as it was set, and how many of its occurrences have gone.
data Alarm { first: Time, interval: Interval?, done: Int = 0 }

fn Alarm.occurrence(self, index: Int) -> Time? {
  if @interval is some(interval) { return plain_occurrence(@first, interval, index) }
  if index == 0 { @first } else { none }
}

fn Alarm.next(self) -> Time { @occurrence(@done) else panic("the alarm is over") }

// Returns what a poll at `now` says, and what it leaves.
fn Alarm.poll(self, now: Time) -> (AlarmState, Alarm?) {
  if now < @next() { return (:waiting(@next()), self) }

  // Search for the latest that's due.
  var latest = @done
  for bit in reverse 0..32 {
    if @occurrence(latest + (1 << bit)) is some(time) and time <= now { latest += 1 << bit }
  }

  time = Alarm { ..self, done: latest }.next()
  state: AlarmState = if @interval is none {
    :fired(time)
  } else {
    :fired_repeating(time, latest - @done)
  }

  (state, @occurrence(latest + 1).map(_ => Alarm { ..self, done: latest + 1 }))
}

type World {
  chip: Chip,
  driver: Driver = Driver(),
  rng: random.Rng,

  // A call that fails may or may not take effect, so the model keeps each value that's possible.
  alarms: List<Alarm?> = [none],
  battery_warnings: List<Bool> = [false],

  // There's no alarm, and no call that failed can have left the hardware armed.
  is_idle: Bool = true,

  // What's left of each alarm if a restart loses the firing of a poll that failed.
  losses: List<Alarm?> = [],

  // A poll of a repeating alarm has failed, and none of the alarm's calls has got through since.
  follows_failed_poll: Bool = false,

  are_references_right: Bool = true,

  // The last correction, if it was implausible and no other has been tried since.
  doubted: Correction? = none,
}

// The time in the chip's registers, by std's calendar. It's none while the chip is held.
fn held_time(chip: Chip) -> Time? {
  if is_held(chip) { return none }
  d = List.filled_by(6, register => chip.peek(u8(register)).hex(2))
  at("20{d[5]}-{d[4]}-{d[3]}T{d[2]}:{d[1]}:{d[0]}Z")
}

fn World.pick<T: Copy + Owned>(edit self, choices: [T]) -> T { choices[@rng.below(choices.size)] }

fn World.true_time(self) -> Time { almost_2028 + @chip.elapsed.seconds() }

fn World.step(edit self) {
  match @pick(Event.all) {
    :call => @call(@pick(Call.all))
    :poll =>
      @call(@pick([Call.poll_alarm, :poll_alarm, :correct, :set_alarm, :set_repeating_alarm]))
    :correct => @call(@pick([Call.correct, :correct, :mislead]))
    :set_time => @call(:set_time)
    :wait => @chip.pass(@pick([300ms, 1s, 59s, 5h, 24h, 100h, 700h]))
    :wait_for_tick => @chip.pass(max(0s, @chip.until_tick() - @chip.byte_time * @rng.below(40)))
    :sleep => _ = @chip.sleep_until_woken()
    :restart => @restart()
    :stop => if @rng.below(4) == 0 { @chip.stop_for(@pick([2s, 20s, 30h])) }
    :drain_battery => if @rng.below(4) == 0 {
      @chip.drain_battery()
      @battery_warnings = [true]
    }
    :lose_all_power => if @rng.below(20) == 0 {
      @restart()
      @chip.lose_all_power()
      @alarms = [none]
      @is_idle = true
      @battery_warnings = [true]
      @doubted = none
    }
  }

  @check_wake_up()
  @check_rest()
}

fn World.restart(edit self) {
  @driver = Driver()

  // A poll that failed stands for a power cut as the alarm fired, which is the one way to lose it.
  for rest in replace(edit @losses, []) { @alarms.push_unique(rest) }
}

fn World.call(edit self, call: Call) {
  skip = @rng.below(calls.correct_stopped.with_alarm().count())
  is_cut = @rng.below(3) == 0
  if is_cut {
    @chip.plan(:cut(@rng.below(16)), skip)
  } else if @rng.below(4) == 0 {
    @chip.plan(:stop(20s), skip)
  } else if @rng.below(4) == 0 {
    pause = @pick([1s, 20s, 60s])
    @chip.plan(:delay(pause), skip)

    // If the chip is read late, the reference is no longer right, and no driver could know. Nor
    // could it if a change of minute goes by between two reads.
    is_unseen = skip == 0 or (skip == calls.second_read and pause > 57s)
    if call is :correct | :mislead and is_unseen { @are_references_right = false }
  }

  was_held = held_time(@chip) is none
  @make_call(call) catch problem {
    expect if problem is :not_set { was_held } else { problem is :bus_failed and is_cut }
  }

  @chip.forget_plans()
}

fn World.make_call(edit self, call: Call) {
  before = held_time(@chip)

  // After a loss of power the chip has no yesterday, so its first day is avoided.
  base = max(before else almost_2028, at("2000-01-02T00:00:00Z"))
  nearby: Time = base + @pick([-day, 0, 1, 2, 60, day - 1, day, day + 1, 5 * day])
  match call {
    :now => {
      reading = with Bus = edit @chip { @driver.now() }
      expect before is some(earliest)
        and held_time(@chip) is some(latest)
        and earliest <= reading.time <= latest
      expect @battery_warnings.has(reading.battery_failed)
    }
    :correct => @correct(@true_time())
    :mislead => {
      // A wrong time that the driver doesn't doubt is allowed to spoil the estimate.
      wrong = @true_time() + @pick([-400 * day, -7200, -18, -3, 3, 18, 120, 3600, 400 * day])
      if is_implausible(@chip, wrong) { @correct(wrong) }
    }
    :set_time => {
      // A small error could pass for drift, and an hour is as far as a measurement follows.
      time = @pick([nearby, base + @pick([-3600, -300, -20, 20, 300, 3600])])
      trim = trim_of(@chip)
      with Bus = edit @chip { @driver.set_time(time) }
      expect trim_of(@chip) == trim or before is none
    }
    :set_alarm => @set_alarm(Alarm { first: nearby, interval: none })
    :set_repeating_alarm => {
      interval = @pick([
        Interval.seconds(1),
        :seconds(900),
        :seconds(day),
        :seconds(day + 1),
        :seconds(5 * day),
        :months(1),
        :months(5),
      ])
      @set_alarm(Alarm { first: nearby, interval })
    }
    :cancel_alarm => {
      @alarms.push(none)
      with Bus = edit @chip { @driver.cancel_alarm() }
      @alarms = [none]
      @losses = []
      @follows_failed_poll = false
      @is_idle = true
    }
    :poll_alarm => {
      state = with Bus = edit @chip { @driver.poll_alarm() } catch problem {
        for (_, rest) in @possible_polls(before) { @losses.push_unique(rest) }
        if @alarms.any(alarm => alarm?.interval is not none) { @follows_failed_poll = true }
        fail problem
      }

      @losses = []
      @follows_failed_poll = false
      @check_poll(state, before)
    }
    :clear_warning => {
      @battery_warnings.push(false)
      with Bus = edit @chip { @driver.clear_battery_warning() }
      @battery_warnings = [false]
    }
  }
}

fn World.set_alarm(edit self, alarm: Alarm) {
  @alarms.push(alarm)
  @is_idle = false
  with Bus = edit @chip {
    if alarm.interval is some(interval) {
      @driver.set_repeating_alarm(alarm.first, interval) catch BadInterval(_) {
        panic("it's in range")
      }
    } else {
      @driver.set_alarm(alarm.first)
    }
  }

  @alarms = [alarm]
  @losses = []
  @follows_failed_poll = false
}

// Asks the driver, on a copy of the chip.
fn is_implausible(take chip: Chip, reference: Time) -> Bool {
  chip.forget_plans()
  (with Bus = edit chip { Driver().correct(reference) }).lesson is :implausible
}

fn World.correct(edit self, reference: Time) {
  doubted = @doubted.take()
  trim = trim_of(@chip)
  correction = with Bus = edit @chip { @driver.correct(reference) }
  if correction.drift_ppb is some(ppb) and @are_references_right {
    expect (ppb - @chip.crystal_error).abs() <= 6000
  }

  if doubted is some(earlier) {
    expect correction.lesson == if correction.error is none { :lost_time } else { :started }
    expect correction.drift_ppb == earlier.drift_ppb
  }

  if correction.lesson is :implausible {
    expect trim_of(@chip) == trim
    @doubted = correction
  }
}

// What each possible alarm would say and leave, at each time that the poll could have read.
fn World.possible_polls(self, before: Time?) -> List<(AlarmState, Alarm?)> {
  var polls = List<(AlarmState, Alarm?)>()
  if @alarms.has(none) { polls.push((:idle, none)) }
  if before is some(earliest) and held_time(@chip) is some(latest) {
    for alarm in @alarms.filter_map(alarm => alarm) {
      for now in earliest..=latest { polls.push_unique(alarm.poll(now)) }
    }
  }

  polls
}

fn World.check_poll(edit self, state: AlarmState, before: Time?) {
  @alarms = @possible_polls(before).filter(poll => poll.0 == state).map(poll => poll.1)
  expect not @alarms.is_empty()
  if state is :idle {
    expect not @chip.is_wake_line_on()
    @is_idle = true
  }
}

// If the product went to sleep now, it would be woken no later than its alarm, and at its time of
// day.
fn World.check_wake_up(self) {
  if @alarms.has(none) or @chip.is_wake_line_on() { return }
  var sleeper = copy @chip
  expect sleeper.sleep_until_woken()
  woken = shown_time(sleeper)
  expect @alarms.any(
    alarm => alarm is some(pending)
      and woken <= pending.next()
      and (woken % day == pending.next() % day or @follows_failed_poll)
  )
}

// With no alarm, a product that went to sleep now would never be woken.
fn World.check_rest(self) {
  var sleeper = copy @chip
  expect not @is_idle or not sleeper.sleep_until_woken()
}

test "every rule holds through a product's life" (seed: u64, crystal_error: CrystalError) {
  var world = World { chip: chip_at(almost_2028, crystal_error), rng: random.new(seed) }
  for _ in 0..300 { world.step() }
}

// Two chips get the same corrections, and only one is also set by hand. The model adds up that
// one's moves, and ends the other's measurement when they pass the limit.
test "settings make no difference to what's learned" (seed: u64, crystal_error: CrystalError) {
  var rng = random.new(seed), moved = 0, is_measuring = false
  var chip = chip_at(almost_2028, crystal_error), twin = chip_at(almost_2028, crystal_error)
  chip.byte_time = 0s  // This keeps the two in step.
  twin.byte_time = 0s
  for _ in 0..100 {
    wait = 1ms * rng.below(3 * day * 1000)
    chip.pass(wait)
    twin.pass(wait)
    now: Time = almost_2028 + chip.elapsed.seconds()
    if rng.below(3) == 0 {
      reference = now + if rng.below(8) == 0 { rng.below(100) - 50 } else { 0 }
      error = shown_time(chip) - reference
      correction = with Bus = edit chip { Driver().correct(reference) }
      expected = with Bus = edit twin { Driver().correct(reference) }
      expect correction == Correction { ..expected, error }
      moved = if correction.lesson is :measuring { moved - error } else { 0 }
      is_measuring = correction.lesson is not :implausible
    } else {
      // Some settings take the total to within a few seconds of the limit.
      step = if rng.below(4) == 0 {
        (rng.below(2) * 2 - 1) * (3595 + rng.below(7)) - moved
      } else {
        now + rng.below(600) - 300 - shown_time(chip)
      }

      time = shown_time(chip) + step
      with Bus = edit chip { Driver().set_time(time) }
      moved += step
      if is_measuring and moved.abs() > 3600 {
        is_measuring = false
        with Bus = edit twin {
          expect Driver().correct(almost_2028 - day).lesson == :implausible
        }
      }
    }

    expect trim_of(chip) == trim_of(twin)
  }
}

fn shown_time(chip: Chip) -> Time { held_time(chip) else panic("the chip is held") }
