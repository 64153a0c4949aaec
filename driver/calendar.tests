import time

// The plain version: std's calendar, with each number's decimal text read as hexadecimal.
fn plain_digits(seconds: Time) -> List<u8> {
  moment = Moment.from_seconds(seconds)
  date = time.date(moment)
  clock = time.time_of_day(moment)
  numbers: List<Int> = [
    clock.second,
    clock.minute,
    clock.hour,
    date.day,
    date.month,
    date.year - 2000,
  ]
  numbers.map(number => u8("{number}".parse_digits(16) else panic("digits are hexadecimal too")))
}

test from_digits {
  [0x00, 0x00, 0x00, 0x01, 0x01, 0x00] => first_time
  [0x59, 0x59, 0x23, 0x31, 0x12, 0x99] => last_time
  [0x56, 0x34, 0x12, 0x29, 0x02, 0x28] => 1_835_440_496
  [0x00, 0x00, 0x00, 0x29, 0x02, 0x27] => none
  [0x00, 0x00, 0x00, 0x31, 0x04, 0x27] => none
  [0x00, 0x00, 0x00, 0x00, 0x01, 0x27] => none
  [0x00, 0x00, 0x00, 0x01, 0x13, 0x27] => none
  [0x00, 0x00, 0x24, 0x01, 0x01, 0x27] => none
  [0x60, 0x00, 0x00, 0x01, 0x01, 0x27] => none
  [0x0a, 0x00, 0x00, 0x01, 0x01, 0x27] => none
  [0xff, 0xff, 0xff, 0xff, 0xff, 0xff] => none
}

test "every day of the century agrees with std's calendar" {
  for day in 0..36_525 {
    // The time of day moves on too, so that every hour, minute and second comes up.
    seconds = first_time + day * 86_400 + day * 7 % 86_400
    expect to_digits(seconds)[..] == plain_digits(seconds)
    expect from_digits(to_digits(seconds)) == seconds
  }
}
