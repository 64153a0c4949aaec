// What holds of every call, on any bus.

import ../bus { Bus }
import ../rtc { Driver, Interval, Time }

// Every call that the driver offers.
pub type Call =
  | now
  | correct(Time)
  | set_time(Time)
  | clear_battery_warning
  | set_alarm(Time)
  | set_repeating_alarm(Time, Interval)
  | cancel_alarm
  | poll_alarm

pub fn make_call(edit driver: Driver, call: Call) {
  claim never panics
  claim terminates

  // A transfer that fails is the call's last. So a power cut leaves the chip as a failure would,
  // and the claims in product.stet cover both.
  claim before Bus.read(_, _) {
    not Bus.read returned :failed and not Bus.write returned :failed
  }

  claim before Bus.write(_, _) {
    not Bus.read returned :failed and not Bus.write returned :failed
  }

  // **The battery warning stays** until it's cleared. No other call writes a 1 to bit 1 of the
  // status, which is register 7.
  claim before Bus.write(first, bytes) {
    if call is not :clear_battery_warning and first <= 7 < first + bytes.size {
      (bytes[7 - first] & 2) == 0
    }
  }

  // The time registers are only written once a hold has begun.
  claim before Bus.write(first, _) {
    if first <= 5 { Bus.write(8, [1]) returned :done }
  }

  match call {
    :now => _ = driver.now()
    :correct(reference) => _ = driver.correct(reference)
    :set_time(time) => driver.set_time(time)
    :clear_battery_warning => driver.clear_battery_warning()
    :set_alarm(at) => driver.set_alarm(at)
    :set_repeating_alarm(first, interval) => driver.set_repeating_alarm(first, interval)
    :cancel_alarm => driver.cancel_alarm()
    :poll_alarm => _ = driver.poll_alarm()
  }
}
