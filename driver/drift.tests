const start: Time = 1_800_000_000
const day = 86_400
const fresh = Knowledge { run: Run { since: start } }

test "a long run gives the drift" {
  now = start + 10 * day
  (known, lesson) = learn(fresh, now + 20, now)
  expect lesson == :learned
  expect known
    == Knowledge { estimate: Estimate { ppb: 23_148, weight: 10 * day }, run: Run { since: now } }
  expect trim_for(known.estimate) == -23
}

test "short corrections add up" {
  var known = fresh
  for days in 1..=4 {
    (next, lesson) = learn(known, start + days * day - 3, start + days * day)
    expect lesson == if days < 4 { :measuring } else { :learned }
    known = next
  }

  expect known.estimate?.ppb == -34_722
}

test "what the trim did isn't counted as drift" {
  known = Knowledge { ..fresh, estimate: Estimate { ppb: 50_000, weight: 30 * day } }
  now = start + 10 * day
  expect learn(known, now, now).0.estimate == Estimate { ppb: 50_000, weight: 40 * day }
}

test "a jump that no crystal explains teaches nothing" {
  (span, error) = each((10 * day, 3600), (10 * day, -175), (0, 3), (-1, 0), (-900 * day, 0))
  now = start + span
  expect learn(fresh, now + error, now) == (Knowledge {}, :implausible)
}

test "a repeated correction changes nothing" {
  expect learn(fresh, start, start) == (fresh, :measuring)
}

test "old measurements fade" {
  var estimate = Estimate { ppb: 10_000, weight: max_weight }
  for _ in 0..36 { estimate = average(estimate, 20_000, 30 * day) }
  expect 19_000 < estimate.ppb < 20_000
}

test "the past counts for a year at most" {
  past = average(none, 0, 900 * day)
  expect average(past, 20_000, 365 * day) == Estimate { ppb: 10_000, weight: 365 * day }
}

test "an error is plausible up to 200 ppm and two seconds" {
  now = start + 1_000_000
  sign = each(-1, 1)
  expect learn(fresh, now + sign * 202, now).1 == :learned
  expect learn(fresh, now + sign * 203, now).1 == :implausible
}

test trim_for {
  none                                         => 0
  Estimate { ppb: 499, weight: min_span }      => 0
  Estimate { ppb: -1501, weight: min_span }    => 2
  Estimate { ppb: 200_000, weight: min_span }  => -128
  Estimate { ppb: -200_000, weight: min_span } => 127
}
