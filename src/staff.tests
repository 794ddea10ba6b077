import ./helpers { staff_with, utc }

fn Staff.starts(self, from: Str, by: Str) -> Minute? { @earliest_shift(utc(from), utc(by))?.start }

test "a shift starts as soon as it may" {
  team = staff_with(["08:00-20:00"], 8)
  expect team.starts("2027-01-04 03:00", "2027-01-06 00:00") == utc("2027-01-04 08:00")
  expect team.starts("2027-01-04 12:00", "2027-01-06 00:00") == utc("2027-01-04 12:00")
  expect team.starts("2027-01-04 12:01", "2027-01-06 00:00") == utc("2027-01-05 08:00")
}

test "a shift may end at the deadline, and no later" {
  team = staff_with(["08:00-20:00"], 8)
  expect team.starts("2027-01-04 03:00", "2027-01-04 16:00") == utc("2027-01-04 08:00")
  expect team.starts("2027-01-04 03:00", "2027-01-04 15:59") is none
  expect team.starts("2027-01-05 03:00", "2027-01-04 03:00") is none
}

test "a shift waits out the weekend" {
  team = staff_with(["mon-fri 08:00-20:00"], 8)
  expect team.starts("2027-01-08 13:00", "2027-01-20 00:00") == utc("2027-01-11 08:00")
}

test "a shift runs on through hours that touch, but not over a gap" {
  joined = staff_with(["mon 00:00-04:00", "sun 20:00-24:00"], 8)
  expect joined.starts("2027-01-04 00:00", "2027-01-20 00:00") == utc("2027-01-10 20:00")
  broken = staff_with(["mon 00:01-05:00", "sun 20:00-24:00"], 8)
  expect broken.starts("2027-01-04 00:00", "2027-01-20 00:00") is none
}

test "the night that the clocks go forward is too short" {
  team = staff_with(["22:00-06:00"], 8, "America/Los_Angeles")
  expect team.starts("2027-03-13 20:00", "2027-03-20 00:00") == utc("2027-03-15 05:00")
}

test "only the night that the clocks go back has nine hours" {
  team = staff_with(["22:00-06:00"], 9, "America/Los_Angeles")
  expect team.starts("2027-01-01 00:00", "2028-01-01 00:00") == utc("2027-11-07 05:00")
}

test "a shift doesn't run through forbidden minutes that the clocks repeat" {
  // 01:30 comes twice, and the second 01:00 to 01:30 lies between them.
  team = staff_with(["01:30-10:00"], 8, "America/Los_Angeles")
  expect team.starts("2027-11-07 08:00", "2027-11-08 00:00") == utc("2027-11-07 09:30")
}
