import ./helpers { staff_with, utc }

fn Staff.starts(self, from: Str, by: Str) -> Minute? { @earliest_shift(utc(from), utc(by))?.start }

test "a shift starts as soon as it may" {
  team = staff_with(["08:00-20:00"], 8)
  expect team.starts("2027-01-04 03:00", "2027-01-06 00:00") == utc("2027-01-04 08:00")
  expect team.starts("2027-01-04 12:00", "2027-01-06 00:00") == utc("2027-01-04 12:00")
  expect team.starts("2027-01-04 12:01", "2027-01-06 00:00") == utc("2027-01-05 08:00")
}

test "a shift may end at the deadline, and no later" {
  team = staff_with(["08:00-20:00"], 8)
  expect team.starts("2027-01-04 03:00", "2027-01-04 16:00") == utc("2027-01-04 08:00")
  expect team.starts("2027-01-04 03:00", "2027-01-04 15:59") is none
  expect team.starts("2027-01-05 03:00", "2027-01-04 03:00") is none
}

test "a shift waits out the weekend" {
  team = staff_with(["mon-fri 08:00-20:00"], 8)
  expect team.starts("2027-01-08 13:00", "2027-01-20 00:00") == utc("2027-01-11 08:00")
}

test "a shift runs on through hours that touch, but not over a gap" {
  joined = staff_with(["mon 00:00-04:00", "sun 20:00-24:00"], 8)
  expect joined.starts("2027-01-04 00:00", "2027-01-20 00:00") == utc("2027-01-10 20:00")
  broken = staff_with(["mon 00:01-05:00", "sun 20:00-24:00"], 8)
  expect broken.starts("2027-01-04 00:00", "2027-01-20 00:00") is none
}

test "the night that the clocks go forward is too short" {
  team = staff_with(["22:00-06:00"], 8, "America/Los_Angeles")
  expect team.starts("2027-03-13 20:00", "2027-03-20 00:00") == utc("2027-03-15 05:00")
}

test "only the night that the clocks go back has nine hours" {
  team = staff_with(["22:00-06:00"], 9, "America/Los_Angeles")
  expect team.starts("2027-01-01 00:00", "2028-01-01 00:00") == utc("2027-11-07 05:00")
}

test "a shift doesn't run through forbidden minutes that the clocks repeat" {
  // 01:30 comes twice, and the second 01:00 to 01:30 lies between them.
  team = staff_with(["01:30-10:00"], 8, "America/Los_Angeles")
  expect team.starts("2027-11-07 08:00", "2027-11-08 00:00") == utc("2027-11-07 09:30")
}

fn Staff.off(take self, first: Str, last: Str) -> Staff {
  days = Range { first: day_number(utc("{first} 00:00")), last: day_number(utc("{last} 00:00")) }
  @is_day_off.set(days, true)
  self
}

test "a shift waits out days off, both ends included" {
  team = staff_with(["08:00-20:00"], 8).off("2027-01-05", "2027-01-07")
  expect team.starts("2027-01-04 12:00", "2027-01-20 00:00") == utc("2027-01-04 12:00")
  expect team.starts("2027-01-04 12:01", "2027-01-20 00:00") == utc("2027-01-08 08:00")
}

test "night hours are cut at the staff's midnight, on both sides of a day off" {
  team = staff_with(["20:00-04:00"], 4, "Asia/Tokyo").off("1969-12-30", "1969-12-30")
  expect team.starts("1969-12-29 11:00", "1970-01-20 00:00") == utc("1969-12-29 11:00")
  expect team.starts("1969-12-29 11:01", "1970-01-20 00:00") == utc("1969-12-30 15:00")
}

test "a day off that the clocks go back into counts again" {
  // At 00:01 on 7 November, which was 02:31 in UTC, the clocks went back to 23:01 on the 6th.
  team = staff_with(["00:00-24:00"], 1, "America/St_Johns").off("2010-11-06", "2010-11-06")
  expect team.starts("2010-11-06 12:00", "2010-11-20 00:00") == utc("2010-11-07 03:30")
}

test "a day off that the clocks skip takes no time" {
  team = staff_with(["00:00-24:00"], 8, "Pacific/Apia").off("2011-12-30", "2011-12-30")
  expect team.starts("2011-12-30 06:00", "2012-01-20 00:00") == utc("2011-12-30 06:00")
}

test "the latest shift ends with the hours or at the deadline, however long the search" {
  team = staff_with(["mon-fri 08:00-20:00"], 8).off("2027-01-11", "9000-01-01")
  known = utc("2027-01-04 08:00")
  expect team.latest_start(known, utc("2027-01-04 16:00")) == known
  expect team.latest_start(known, utc("2027-01-05 15:59")) == utc("2027-01-04 12:00")
  expect team.latest_start(known, utc("2027-01-05 16:01")) == utc("2027-01-05 08:01")
  expect team.latest_start(known, utc("8000-01-01 00:00")) == utc("2027-01-08 12:00")
}

// Returns the minutes from a time in UTC to the next round one.
fn wait_from(from: Str, round_minutes: RoundMinutes, zone_name: Str = "UTC") -> Int? {
  team = Staff { ..staff_with([], 8, zone_name), round_minutes }
  team.next_round_time(utc(from), last_minute).map(round => round - utc(from))
}

test "a time that isn't round waits for the next that is" {
  expect wait_from("2027-01-04 10:26", 30) == 4
  expect wait_from("2027-01-04 11:05", 30) == 25
  expect wait_from("2027-01-04 07:00", 30) == 0
  expect wait_from("2027-01-04 10:26", 1) == 0
  expect wait_from("1969-12-30 23:46", 15) == 14
  expect wait_from("9999-12-31 23:46", 15) is none
}

test "round times are on the staff's clock" {
  expect wait_from("2027-01-04 10:00", 60, "Asia/Kolkata") == 30
  expect wait_from("2027-01-04 10:00", 20, "Asia/Kathmandu") == 15
}

test "the next round time is one that the clocks really show, when they change by half an hour" {
  // From 01:40, they go forward at 02:00 to 02:30.
  expect wait_from("2027-10-02 15:10", 60, "Australia/Lord_Howe") == 50
  expect wait_from("2027-10-02 15:10", 30, "Australia/Lord_Howe") == 20
  expect wait_from("2027-10-02 15:11", 20, "Australia/Lord_Howe") == 29

  // From 01:10, they go back at 02:00 to 01:30.
  expect wait_from("2027-04-03 14:10", 60, "Australia/Lord_Howe") == 80
}
