// A data logger's first year, on a simulated chip whose crystal is 37.4 ppm fast.
import rtc
import rtc/bus { Bus }
import rtc/simulator { Chip }

const start: rtc.Time = 1_830_297_590  // 2027-12-31 23:59:50
const day = 86_400

fn show(time: rtc.Time) -> Text {
  "{Moment.from_seconds(time)}".replace(".000Z", "").replace("T", " ")
}

// This stands in for a time server.
fn true_time(chip: Chip) -> rtc.Time { start + chip.elapsed.seconds() }

fn print_time(edit chip: Chip, driver: rtc.Driver, label: Str) {
  transfers = chip.transfers
  reading = with Bus = edit chip { driver.now() }
  Console.print(
    "{label}: {show(reading.time)}, in {(chip.transfers - transfers).with_noun("transfer", "transfers")}"
  )
  if reading.battery_failed { Console.print("  warning: the backup battery has failed") }
  if reading.lost_time {
    Console.print("  warning: the clock has stopped since it was set")
  }
}

fn correct(edit chip: Chip, edit driver: rtc.Driver, label: Str) {
  reference = true_time(chip)
  correction = with Bus = edit chip { driver.correct(reference) }
  error = if correction.error is some(seconds) { "{seconds} s fast" } else { "stopped" }
  drift = if correction.drift_ppb is some(ppb) {
    "{(F64(ppb) / 1000.0).to_fixed(1)} ppm"
  } else {
    "unknown"
  }

  Console.print("{label}: {error}, drift {drift} ({correction.lesson.name})")
}

// The product is off between wake-ups, so each one has a new driver.
fn sleep_until_alarm(edit chip: Chip) {
  var wake_ups = 0
  while chip.sleep_until_woken() {
    wake_ups += 1
    var driver = rtc.Driver()
    if (with Bus = edit chip { driver.poll_alarm() }) is :fired(alarm) {
      print_time(edit chip, driver, "The alarm for {show(alarm)} fired on wake-up {wake_ups}")
    }
  }
}

fn main() {
  var chip = Chip(crystal_error: 37_400), driver = rtc.Driver()
  print_time(edit chip, driver, "A new chip")
  with Bus = edit chip {
    driver.set_time(start)
    driver.clear_battery_warning()
  }

  correct(edit chip, edit driver, "First correction")

  // Midnight comes after the minute has been read, and before the day.
  chip.pass(9s)
  chip.pass(chip.until_tick() - chip.byte_time * 3)
  print_time(edit chip, driver, "A read across midnight")

  for month in 1..=3 {
    chip.pass(24h * 30)
    correct(edit chip, edit driver, "Month {month}")
  }

  chip.stop_for(40s)
  chip.pass(24h * 30)
  correct(edit chip, edit driver, "Month 4, with a stop")

  with Bus = edit chip { driver.set_alarm(start + 366 * day) }
  sleep_until_alarm(edit chip)

  chip.drain_battery()
  print_time(edit chip, rtc.Driver(), "With a flat battery")
}
