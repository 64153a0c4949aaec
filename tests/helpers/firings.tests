// A product that sleeps until the chip wakes it, and the firings that it should see.

import time
import ../../bus { Bus }
import ../../rtc { AlarmState, Driver, Interval, Time }
import ../../simulator { Chip }

// What a poll said, and the clock's time just after it.
pub data Firing { state: AlarmState, time: Time }

// A one-off alarm that fires on its second.
pub fn once_at(time: Time) -> List<Firing> { [Firing { state: :fired(time), time }] }

// Occurrences that each fire on their second, with none missed.
pub fn repeats_at(times: [Time]) -> List<Firing> {
  times.map(time => Firing { state: :fired_repeating(time, 0), time })
}

pub fn repeats_every(first: Time, seconds: Int, count: Size) -> List<Firing> {
  repeats_at(List.filled_by(count, i => Time(first + i * seconds)))
}

// Polls at each wake, and returns the next `count` firings, or fewer if the product sleeps for
// good. Each poll has to turn the wake line off.
pub fn next_firings_by(
  edit chip: Chip,
  edit driver: Driver,
  count: Size,
  restarts: Bool = false,
) -> List<Firing> {
  var firings = List<Firing>()
  while firings.size < count and chip.sleep_until_woken() {
    with Bus = edit chip {
      state = driver.poll_alarm()
      if state is :fired(_) | :fired_repeating(_, _) {
        firings.push(Firing { state, time: driver.now().time })
      }
    }

    expect not chip.is_wake_line_on()
    if restarts { driver = Driver() }
  }

  firings
}

// The same, for a product that's off while it sleeps, and so starts afresh at each wake.
pub fn next_firings(edit chip: Chip, count: Size) -> List<Firing> {
  var driver = Driver()
  next_firings_by(edit chip, edit driver, count, restarts: true)
}

// The plain version of a repeating alarm, by std's calendar. Returns the time that's `index`
// intervals after the first, unless that's past 2099.
pub fn plain_occurrence(first: Time, interval: Interval, index: Int) -> Time? {
  match interval {
    :seconds(count) => Time.of(first + index * count)
    :months(count) => {
      moment = Moment.from_seconds(first)
      date = time.date(moment)
      month = try date.year_month().plus_months(index * count)
      same_day = time.Date.of(month.year, month.month, date.day) else month.last_day()
      Time.of(same_day.at(time.time_of_day(moment)).seconds())
    }
  }
}
