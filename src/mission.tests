import ./helpers { excepting, office, utc }

fn afternoon_data() -> Mission { office(data_hour: 16, deadline_hour: 10) }
fn morning_data() -> Mission { office(data_hour: 3, deadline_hour: 21) }

// Returns the sol of each of the first sols' own data.
fn Mission.data_sols(self, count: Int) -> List<Int?> {
  List.filled_by(count, at => @arrival_for_deadline(at + 1).map(arrives => Int(arrives.sol)))
}

test "afternoon data is for the next morning's deadline, and the window is rounded inward" {
  mission = afternoon_data()
  expect mission.window_opens(1) == utc("2027-01-04 16:27")   // 16:26:40
  expect mission.window_closes(1) == utc("2027-01-05 10:56")  // 10:56:40
}

test "morning data is for the same sol's deadline" {
  expect morning_data().arrival_for_deadline(1)?.sol == 1
  expect morning_data().window_opens(1) == utc("2027-01-05 03:45")
}

test "data that arrives at a deadline is for the next one" {
  mission = office(data_hour: 12, deadline_hour: 12)
  expect mission.window_opens(5) == mission.window_closes(4)
  expect mission.window_closes(5) == mission.window_opens(5).map(opens => opens + 24 * 60 + 40)
}

test "sols are late from when data comes after noon, until the deadline passes 16:00" {
  mission = office()
  for sol in 1..=72 { expect mission.is_on_time(sol) == (sol % 36 is not 10..=23) }
}

test "a sol has no data if it's lost, or if it came before the deadline before" {
  expect excepting(afternoon_data(), "data 0 none\ndata 2 none").data_sols(4) == [none, 1, none, 3]
  expect excepting(afternoon_data(), "data 2 09:59:59").data_sols(4) == [0, 2, none, 3]
  expect excepting(afternoon_data(), "deadline 2 16:00:01").data_sols(4) == [0, 2, none, 3]
}

test "data that's moved to the very time of a deadline is for the next one" {
  expect excepting(afternoon_data(), "data 2 10:00").data_sols(4) == [0, 1, 2, 3]
  expect excepting(morning_data(), "data 2 21:00\ndata 3 none").data_sols(4) == [1, none, 2, 4]
}

test "sol 0 has no deadline, so its data is sol 1's if there's no newer" {
  expect excepting(morning_data(), "data 1-2 none").data_sols(3) == [0, none, 3]
}

test "a cancelled deadline counts as no deadline, so data from before it is for the next one" {
  cancelled = excepting(afternoon_data(), "deadline 2-3 none")
  expect cancelled.data_sols(4) == [0, none, none, 3]
  expect excepting(cancelled, "data 2-3 none").data_sols(4) == [0, none, none, 1]
  expect excepting(cancelled, "data 1-3 none").data_sols(4) == [0, none, none, none]
  expect excepting(afternoon_data(), "deadline 1-3 none\ndata 1-3 none").data_sols(4)
    == [none, none, none, 0]
}
