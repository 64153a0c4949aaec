// What `Schedule.skip` means. The other claims about a repeating alarm are in terms of it.

import ../driver/calendar { Time, day_of, days_in, last_time, month_of, months_are_in_order }
import ../driver/schedules { Months, Schedule, Seconds, repeating }

// **The occurrences are the first time and each whole number of intervals after it,** to the end of
// 2099.
pub proof fn seconds_are_as_asked(first: Time, seconds: Seconds, count: Size) {
  spec time = first + count * seconds
  claim match repeating(first, :seconds(seconds)).skip(count) {
    some(rest) => rest.next == time
    none => time > last_time
  }
}

// Months keep the first time's day and time of day, and one that's too short uses its last day.
pub proof fn months_are_as_asked(first: Time, months: Months, count: Size) {
  spec month = month_of(first) + count * months
  claim match repeating(first, :months(months)).skip(count) {
    some(rest) => month_of(rest.next) == month
      and day_of(rest.next) == min(day_of(first), days_in(month_of(rest.next)))
      and rest.next % 86_400 == first % 86_400
    none => month >= 100 * 12
  }
}

// **A schedule never shifts,** however its occurrences are split among polls.
pub proof fn skips_add_up(schedule: Schedule, some_first: Int, more: Int) {
  require some_first >= 0 and more >= 0
  claim schedule.skip(some_first + more)
    == if schedule.skip(some_first) is some(rest) { rest.skip(more) } else { none }
}

// Each occurrence is later than the last.
pub proof fn skips_go_forward(schedule: Schedule, count: Size) {
  claim schedule.skip(0) == schedule
  claim if schedule.skip(count) is some(rest) {
    count < 1 << 32 and rest.repeat == schedule.repeat and (count == 0 or schedule.next < rest.next)
  }

  if schedule.skip(count) is some(rest) { months_are_in_order(rest.next, schedule.next) }
}

// Occurrences that were due are still due later.
pub proof fn leaves_at_later_time(schedule: Schedule, rest: Schedule?, time: Time, later: Time) {
  claim schedule.leaves(schedule, time)
  claim if schedule.leaves(rest, time) and time <= later { schedule.leaves(rest, later) }
}

pub proof fn leaves_later_occurrences(schedule: Schedule, rest: Schedule, time: Time) {
  claim if schedule.leaves(rest, time) {
    schedule.next <= rest.next and schedule.repeat == rest.repeat
  }
}

pub proof fn leaves_adds_up(schedule: Schedule, middle: Schedule, rest: Schedule?, time: Time) {
  claim if schedule.leaves(middle, time) and middle.leaves(rest, time) {
    schedule.leaves(rest, time)
  }

  prove every a: Size {
    every b: Size {
      if schedule.drops(a, middle, time) and middle.drops(b, rest, time) {
        schedule.leaves(rest, time)
      }
    }
  } by {
    skips_add_up(schedule, a, b)
    if b > 0 { skips_add_up(schedule, a, b - 1) }
  }
}
