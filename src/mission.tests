import ./helpers { round_mission, staff_with, utc }

fn office(data_hour: Int, deadline_hour: Int) -> Mission {
  round_mission(data_hour, deadline_hour, staff_with(["08:00-20:00"], 8))
}

test "afternoon data is for the next morning's deadline, and the window is rounded inward" {
  mission = office(16, 10)
  expect mission.window_opens(1) == utc("2027-01-04 16:27")   // 16:26:40
  expect mission.window_closes(1) == utc("2027-01-05 10:56")  // 10:56:40
}

test "morning data is for the same sol's deadline" {
  expect office(3, 21).data_for(1).sol == 1
  expect office(3, 21).window_opens(1) == utc("2027-01-05 03:45")
}

test "data that arrives at a deadline is for the next one" {
  mission = office(12, 12)
  expect mission.window_opens(5) == mission.window_closes(4)
  expect mission.window_closes(5) - mission.window_opens(5) == 24 * 60 + 40
}

test "sols are late from when data comes after noon, until the deadline passes 16:00" {
  // Sol 1's window is 06:10 to 00:40, and each later one is 40 minutes further round the clock.
  mission = office(6, 0)
  for sol in 1..=72 { expect mission.is_late(sol) == (sol % 36 is 10..=23) }
}
