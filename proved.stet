// This file is only here for its proofs, and the package's users can't import it.
import ./bus { Bus }
import ./rtc { Driver, Interval, Time }

// Every call that the driver offers, apart from `clear_battery_warning`.
pub type Call =
  | now
  | correct(Time)
  | set_time(Time)
  | set_alarm(Time)
  | set_repeating_alarm(Time, Interval)
  | cancel_alarm
  | poll_alarm

pub fn make_call(edit driver: Driver, call: Call) {
  // **The battery warning stays.** No write has a 1 for bit 1 of the status, which is register 7.
  claim before Bus.write(first, bytes) {
    if first <= 7 < first + bytes.size { (bytes[7 - first] & 2) == 0 }
  }

  // The time registers are only written once a hold has begun.
  claim before Bus.write(first, _) {
    if first <= 5 { Bus.write(8, [1]) returned :done }
  }

  match call {
    :now => _ = driver.now()
    :correct(reference) => _ = driver.correct(reference)
    :set_time(time) => driver.set_time(time)
    :set_alarm(at) => driver.set_alarm(at)
    :set_repeating_alarm(first, interval) => driver.set_repeating_alarm(first, interval)
    :cancel_alarm => driver.cancel_alarm()
    :poll_alarm => _ = driver.poll_alarm()
  }
}

// Makes any call at all, with none for `clear_battery_warning`.
pub fn finish_call(edit driver: Driver, call: Call?) {
  claim never panics
  claim terminates

  // A transfer that fails is the call's last. So a power cut leaves the chip as a failure would,
  // and the claims in proved/ cover both.
  claim before Bus.read(_, _) {
    not Bus.read returned :failed and not Bus.write returned :failed
  }

  claim before Bus.write(_, _) {
    not Bus.read returned :failed and not Bus.write returned :failed
  }

  if call is some(other) { make_call(edit driver, other) } else { driver.clear_battery_warning() }
}
