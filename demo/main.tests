import system { FakeLog, FakeStdout }

test "the demo tells its story" {
  var stdout = FakeStdout.new()
  code = with Console = edit stdout, Log = FakeLog.new() { main() }
  expect code == 0
  expect stdout.out.utf8_lossy() == """
    A new chip: 2000-01-01 00:00:00, in 1 transfer
      warning: the backup battery has failed
      warning: the clock has stopped since it was set
    First correction: 0 s fast, drift unknown (started)
    A read across midnight: 2028-01-01 00:00:00, in 2 transfers
    Month 1: 96 s fast, drift 37.0 ppm (learned)
    Month 2: 1 s fast, drift 37.2 ppm (learned)
    Month 3: 2 s fast, drift 37.4 ppm (learned)
    Month 4, with a stop: stopped, drift 37.4 ppm (lost_time)
    The alarm for 2028-12-31 23:59:50 fired on wake-up 246: 2028-12-31 23:59:50, in 1 transfer
    With a flat battery: 2028-12-31 23:59:50, in 1 transfer
      warning: the backup battery has failed

    """
}
