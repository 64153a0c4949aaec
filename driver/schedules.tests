import ../tests/helpers/chips { at, day }
import ../tests/helpers/firings { plain_occurrence }
import ./calendar { first_time, last_time }

// Fires the schedule at `now`, and checks that against the plain version. `done` occurrences have
// gone already.
fn check_firing(
  schedule: Schedule,
  first: Time,
  interval: Interval,
  done: Int,
  now: Time,
) -> Firing {
  firing = schedule.fire(now)
  expect firing.at == plain_occurrence(first, interval, done + firing.missed) and firing.at <= now

  next = plain_occurrence(first, interval, done + firing.missed + 1)
  expect firing.rest?.next == next
  if next is some(time) { expect now < time }
  firing
}

test "a one-off alarm fires for its own time, and leaves nothing" (a: Time, b: Time) {
  expect Schedule { next: min(a, b) }.fire(max(a, b))
    == Firing { at: min(a, b), missed: 0, rest: none }
}

test "late polls never shift a schedule" (
  first: Time,
  seconds: Seconds,
  months: Months,
  polls: List<Time>,
) {
  interval = each(Interval.seconds(seconds), :months(months))
  var schedule = repeating(first, interval), done = 0
  for now in polls.sorted() {
    if now < schedule.next { continue }
    firing = check_firing(schedule, first, interval, done, now)
    done += firing.missed + 1
    schedule = firing.rest else return
  }
}

test "months agree with std's calendar from each day of a leap year, to the end of the century" {
  interval = Interval.months(each(1..=12))
  for days in 0..366 {
    first: Time = at("2088-01-01T00:00:00Z") + days * day + [0, 43_210, day - 1][days % 3]
    var schedule = repeating(first, interval), done = 0
    loop {
      // The following occurrence isn't due a second early.
      following = plain_occurrence(first, interval, done + 1)
      firing =
        check_firing(schedule, first, interval, done, following.map(t => t - 1) else last_time)
      expect firing.missed == 0 and schedule.fire(schedule.next) == firing
      if following is some(time) { expect schedule.fire(time).missed == 1 }
      done += 1
      schedule = firing.rest else break
    }
  }
}

test "a whole century can be missed" {
  expect repeating(first_time, :seconds(1)).fire(last_time)
    == Firing { at: last_time, missed: 3_155_759_999, rest: none }
}

test "an interval has to be in range" {
  bad = each(Interval.seconds(0), :seconds(31_622_401), :months(0), :months(13))
  expect repeating(first_time, bad) fails BadInterval { .. }
  good = each(Interval.seconds(1), :seconds(31_622_400), :months(1), :months(12))
  expect repeating(first_time, good).next == first_time
}
