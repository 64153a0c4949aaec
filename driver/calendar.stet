// Converts between whole seconds and the decimal digits in the chip's time registers, and counts
// months.

pub const first_time = 946_684_800   // 2000-01-01 00:00:00
pub const last_time = 4_102_444_799  // 2099-12-31 23:59:59

// Seconds since 1970 (Unix time), within the chip's calendar.
pub type Time = Int where first_time <= it <= last_time

// Second, minute, hour, day, month and year, with a decimal digit in each half of a byte.
pub type Digits = [u8; 6]

const seconds_per_day = 86_400
const days_per_four_years = 1461

pub type TwoDigits = Int where 0 <= it <= 99
type Month = Int where 1 <= it <= 12

// The number of days since 2000-01-01.
type DayNumber = Int where 0 <= it < 25 * days_per_four_years

// The number of months since January 2000.
pub type MonthNumber = Int where 0 <= it < 1200

pub type DayOfMonth = Int where 1 <= it <= 31

data Date { year: TwoDigits, month: Month, day: TwoDigits }

pub fn to_digits(time: Time) -> Digits {
  claim is_time_of_day(result[0], result[1], result[2], time)

  elapsed = time - first_time
  date = to_date(elapsed / seconds_per_day)
  [
    to_bcd(elapsed % 60),
    to_bcd(elapsed / 60 % 60),
    to_bcd(elapsed / 3600 % 24),
    to_bcd(date.day),
    to_bcd(date.month),
    to_bcd(date.year),
  ]
}

// Returns none unless the digits are a real date and time.
pub fn from_digits(digits: Digits) -> Time? {
  claim every time: Time { (result == time) == (digits == to_digits(time)) }

  second = try from_bcd(digits[0])
  minute = try from_bcd(digits[1])
  hour = try from_bcd(digits[2])
  if second > 59 or minute > 59 or hour > 23 { return none }

  days = try from_date(Date {
    year: try from_bcd(digits[5]),
    month: try Month.of(try from_bcd(digits[4])),
    day: try from_bcd(digits[3]),
  })

  first_time + days * seconds_per_day + hour * 3600 + minute * 60 + second
}

pub fn month_of(time: Time) -> MonthNumber {
  date = to_date((time - first_time) / seconds_per_day)
  date.year * 12 + date.month - 1
}

pub fn day_of(time: Time) -> DayOfMonth { to_date((time - first_time) / seconds_per_day).day }

// Moves a time to a day of another month, or to that month's last day if it's too short. The time
// of day stays.
pub fn move_to(time: Time, month: MonthNumber, day: DayOfMonth) -> Time {
  claim month_of(result) == month
  claim day_of(result) == min(day, days_in(month))
  claim result % 86_400 == time % 86_400

  year = month / 12
  start = days_before_month(year, month % 12 + 1)
  end = days_before_month(year, month % 12 + 2)
  days = days_before_year(year) + min(start + day, end) - 1
  first_time + days * seconds_per_day + time % seconds_per_day
}

pub spec fn days_in(month: MonthNumber) -> Int {
  match month % 12 + 1 {
    2 => if month / 12 % 4 == 0 { 29 } else { 28 }
    4 | 6 | 9 | 11 => 30
    else => 31
  }
}

pub proof fn months_are_in_order(a: Time, b: Time) {
  claim if a <= b { month_of(a) <= month_of(b) }
}

// A time is the only one with its month, day and time of day.
pub proof fn moving_to_its_own_day_changes_nothing(time: Time) {
  claim move_to(time, month_of(time), day_of(time)) == time
}

// Whether these digits are the second, minute and hour of `time`.
pub spec fn is_time_of_day(second: u8, minute: u8, hour: u8, time: Int) -> Bool {
  opaque

  shows(second, time % 60) and shows(minute, time % 3600 / 60) and shows(hour, time % 86_400 / 3600)
}

spec fn shows(digits: u8, number: Int) -> Bool {
  digits / 16 == number / 10 and digits % 16 == number % 10
}

fn to_bcd(number: TwoDigits) -> u8 { u8(number / 10 * 16 + number % 10) }

pub fn from_bcd(byte: u8) -> TwoDigits? {
  tens = Int(byte) / 16
  ones = Int(byte) % 16
  if tens <= 9 and ones <= 9 { tens * 10 + ones } else { none }
}

fn to_date(days: DayNumber) -> Date {
  year = days * 4 / days_per_four_years
  day_of_year = days - days_before_year(year)

  // No month is longer than 31 days, so this guess is either right or one too low.
  guess = day_of_year / 31 + 1
  month = if day_of_year < days_before_month(year, guess + 1) { guess } else { guess + 1 }
  Date { year, month, day: day_of_year - days_before_month(year, month) + 1 }
}

fn from_date(date: Date) -> DayNumber? {
  day_of_year = days_before_month(date.year, date.month) + date.day - 1
  if date.day == 0 or day_of_year >= days_before_month(date.year, date.month + 1) { return none }
  days_before_year(date.year) + day_of_year
}

fn days_before_year(year: TwoDigits) -> Int { year * 365 + (year + 3) / 4 }

// Month 13 gives the length of the year.
fn days_before_month(year: TwoDigits, month: Int) -> Int {
  require 1 <= month <= 13

  if month <= 2 { return (month - 1) * 31 }

  // From March on, every five months have 153 days.
  (153 * (month - 3) + 2) / 5 + if year % 4 == 0 { 60 } else { 59 }
}
