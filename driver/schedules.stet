// Works out when an alarm's occurrences are. Nothing here touches the chip.

import ./calendar {
  DayOfMonth, MonthNumber, Time, day_of, last_time, month_of, months_are_in_order, move_to,
}

// How often an alarm repeats, as a caller gives it.
pub type Interval =
  | seconds(Int)  // From 1 to 31,622,400, which is 366 days.
  | months(Int)   // From 1 to 12 calendar months.

pub data BadInterval { interval: Interval }

pub BadInterval is Shown {
  fn text(self) -> Text {
    "an alarm's interval has to be 1 to 31,622,400 seconds or 1 to 12 months"
  }
}

pub type Seconds = Int where 1 <= it <= 366 * 86_400
pub type Months = Int where 1 <= it <= 12

// Months keep the first time's day, since the next occurrence may be in a month that lacks it.
pub type Repeat = never_again | seconds(Seconds) | months(Months, DayOfMonth)

// The occurrences that have yet to fire. A one-off alarm has just one.
pub data Schedule { next: Time, repeat: Repeat = :never_again }

pub data Firing {
  at: Time,         // The latest occurrence that's due.
  missed: Size,     // How many were due before it.
  rest: Schedule?,  // Those that come after it.
}

pub fn repeating(first: Time, interval: Interval) -> Schedule {
  claim fails == match interval {
    :seconds(count) => count < 1 or count > 31_622_400
    :months(count) => count < 1 or count > 12
  }

  claim if succeeds { result.next == first and result.repeats() }

  repeat: Repeat = match interval {
    :seconds(count) => :seconds(Seconds.of(count) else fail BadInterval { interval })
    :months(count) => :months(Months.of(count) else fail BadInterval { interval }, day_of(first))
  }

  Schedule { next: first, repeat }
}

pub fn Schedule.repeats(self) -> Bool { @repeat is not :never_again }

// What's left once the first `count` occurrences have gone.
pub spec fn Schedule.skip(self, count: Int) -> Schedule? {
  opaque

  if count <= 0 { return self }
  next = match @repeat {
    :never_again => return none
    :seconds(seconds) => @next + count * seconds
    :months(months, day) => {
      month = month_of(@next) + count * months
      if month >= 1200 { return none }
      move_to(@next, month, day)
    }
  }

  if next <= last_time { Schedule { ..self, next } } else { none }
}

// Whether `rest` is this schedule, less none or more occurrences that were all due by `time`.
pub spec fn Schedule.leaves(self, rest: Schedule?, time: Time) -> Bool {
  opaque

  any count: Size { @drops(count, rest, time) }
}

pub spec fn Schedule.drops(self, count: Int, rest: Schedule?, time: Time) -> Bool {
  rest == @skip(count) and (count == 0 or (@skip(count - 1) is some(gone) and gone.next <= time))
}

// Takes all the occurrences that are due.
pub fn Schedule.fire(self, now: Time) -> Firing {
  require @next <= now

  // It's the latest that's due, and the rest are all the later ones.
  claim @skip(result.missed)?.next == result.at and @next <= result.at <= now
  claim result.rest == @skip(result.missed + 1)
  claim every time: Time {
    if now <= time { @leaves(result.rest, time) }
  }

  claim if result.rest is some(rest) { now < rest.next and rest.repeat == @repeat }
  claim if not @repeats() { result == Firing { at: @next, missed: 0, rest: none } }

  missed = @count_missed(now)
  at = @occurrence(missed) else panic("an occurrence that's due is within the calendar")
  rest = @occurrence(missed + 1).map(next => Schedule { next, repeat: @repeat })
  Firing { at, missed, rest }
}

// Returns the occurrence that's `index` intervals after the next, if there is one.
fn Schedule.occurrence(self, index: Size) -> Time? {
  require index <= 1 << 32
  claim @skip(index) == if result is some(next) { Schedule { ..self, next } } else { none }

  if index == 0 { return @next }
  match @repeat {
    :never_again => none
    :seconds(count) => Time.of(@next + index * count)
    :months(count, day) => move_to(@next, try MonthNumber.of(month_of(@next) + index * count), day)
  }
}

fn Schedule.count_missed(self, now: Time) -> Size {
  require @next <= now
  claim result < 1 << 32
  claim @skip(result) is some(due) and due.next <= now
  claim if @skip(result + 1) is some(later) { now < later.next }

  match @repeat {
    :never_again => 0
    :seconds(count) => (now - @next) / count
    :months(count, _) => {
      // This one may be later in the current month.
      index = (month_of(now) - month_of(@next)) / count
      proof if @skip(index - 1) is some(earlier) { months_are_in_order(now, earlier.next) }

      if @occurrence(index) is some(time) and time <= now { index } else { index - 1 }
    }
  }
}
