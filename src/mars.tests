import ./helpers { instant, utc }

fn midnight(sol: Sol) -> MarsTime { MarsTime { sol, time: 0 } }

test "a sol slides about forty minutes a day" {
  clock = Clock(instant("2027-01-04T00:00:00Z"), 88_775.244147)
  expect clock.minute_at_or_before(midnight(1)) == utc("2027-01-05 00:39")
  expect clock.minute_at_or_after(midnight(1)) == utc("2027-01-05 00:40")
  expect clock.minute_at_or_before(MarsTime { sol: 0, time: 12 * 3600 }) == utc("2027-01-04 12:19")
}

test "a time on the minute isn't moved, and one a nanosecond later is" {
  exact = Clock(instant("2027-01-04T00:00:00Z"), 88_800)
  expect exact.minute_at_or_after(midnight(36)) == utc("2027-02-10 00:00")
  expect exact.minute_at_or_before(midnight(36)) == utc("2027-02-10 00:00")

  later = Clock(instant("2027-01-04T00:00:00.000000001Z"), 88_800)
  expect later.minute_at_or_after(midnight(36)) == utc("2027-02-10 00:01")
  expect later.minute_at_or_before(midnight(36)) == utc("2027-02-10 00:00")
}

test "the last digit of a sol's length still counts after a million sols" {
  start = instant("2027-01-04T00:00:00.001Z")
  on_the_minute = utc("2027-01-04 00:00") + 1480 * 1_000_000
  clock = Clock(start, 88_799.999999999)
  expect clock.minute_at_or_before(midnight(1_000_000)) == on_the_minute
  expect clock.minute_at_or_after(midnight(1_000_000)) == on_the_minute
}

test "rounding goes the same way before 1970" {
  clock = Clock(instant("1969-12-31T23:58:30Z"), 88_800)
  expect clock.minute_at_or_before(midnight(0)) == -2
  expect clock.minute_at_or_after(midnight(0)) == -1
}

test "an Earth minute converts back to the Mars time that it came from" (sol: u16, at: TimeOfSol) {
  clock = Clock(instant("2012-08-05T13:49:59Z"), 88_775.244147)
  back = clock.mars_time(clock.minute_at_or_after(MarsTime { sol, time: at }))
  expect 0 <= (back.sol - sol) * 86_400 + back.time - at < 60
}
