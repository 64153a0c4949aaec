// How each failure reads as text.

import ../rtc { BadInterval, Problem }

test "each problem says what went wrong" {
  expect "{Problem.bus_failed}" == "a transfer to or from the clock chip failed"
  expect "{Problem.garbled}" == "the clock chip's registers make no sense"
  expect "{Problem.unsteady}" == "the minute changed during every attempt to read the clock"
  expect "{Problem.not_set}" == "the clock was left half set, and has to be set again"
}

test "a refused interval says what's allowed" {
  refusal = BadInterval { interval: :months(13) }
  expect "{refusal}" == "an alarm's interval has to be 1 to 31,622,400 seconds or 1 to 12 months"
}
