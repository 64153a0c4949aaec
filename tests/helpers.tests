import time
import ../rtc { Interval, Time }
import ../simulator { Chip, CrystalError }

pub const day = 86_400

// Reads a time such as "2027-01-06T12:00:00Z".
pub fn at(text: Str) -> Time { (time.parse(text) else panic("not a time")).seconds() }

// Returns a healthy chip that has just ticked to `start`.
pub fn chip_at(start: Time, crystal_error: CrystalError = 0) -> Chip {
  moment = Moment.from_seconds(start)
  date = time.date(moment)
  clock = time.time_of_day(moment)
  numbers: List<Int> = [
    clock.second,
    clock.minute,
    clock.hour,
    date.day,
    date.month,
    date.year % 100,
  ]

  var chip = Chip(crystal_error)
  chip.poke(0, numbers.map(number => u8(number / 10 * 16 + number % 10)))
  chip.poke(7, [0])
  chip
}

// The plain version of a repeating alarm, by std's calendar. Returns the time that's `index`
// intervals after the first, unless that's past 2099.
pub fn plain_occurrence(first: Time, interval: Interval, index: Int) -> Time? {
  match interval {
    :seconds(count) => Time.of(first + index * count)
    :months(count) => {
      moment = Moment.from_seconds(first)
      date = time.date(moment)
      month = try date.year_month().plus_months(index * count)
      same_day = time.Date.of(month.year, month.month, date.day) else month.last_day()
      Time.of(same_day.at(time.time_of_day(moment)).seconds())
    }
  }
}
