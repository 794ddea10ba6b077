import ./helpers { round_mission, staff_with, utc }

// Writes the groups as "1 2-3 (4-5)", with uncovered sols in parentheses.
fn outline(groups: [Group]) -> Text {
  groups
    .map(group => {
      sols = if group.first == group.last { "{group.first}" } else { "{group.first}-{group.last}" }
      if group.plan is none { "({sols})" } else { sols }
    })
    .join(" ")
}

// Sol 1's window is 06:10 on Monday to 00:40, and sols 10 to 23 are late whatever the weekday.
fn office(hours: Str, shift_hours: Int = 8) -> Mission {
  round_mission(6, 0, staff_with([hours], shift_hours))
}

test "sols that are on time get a plan each, and late ones go in pairs" {
  expect outline(schedule(office("08:00-20:00"), 26))
    == "1 2 3 4 5 6 7 8 9-10 11-12 13-14 15-16 17-18 19-20 21-22 23 24 25 26"
}

test "data that misses a deadline is planned the next morning, for the deadline after" {
  group = schedule(office("08:00-20:00"), 26)[9]
  shift = Shift { start: utc("2027-01-14 08:00"), end: utc("2027-01-14 16:00") }
  expect group == Group { first: 11, last: 12, plan: Plan { shift, data_sol: 9 } }
}

test "Friday's plan holds the weekend" {
  expect outline(schedule(office("mon-fri 08:00-20:00"), 8)) == "1 2 3 4 5-7 8"
}

test "sols that don't fit in a plan are uncovered" {
  expect outline(schedule(office("mon 08:00-20:00"), 9)) == "1-3 (4-7) 8-9"
  single = Mission { ..office("mon-fri 08:00-20:00"), max_plan_sols: 1 }
  expect outline(schedule(single, 7)) == "1 2 3 4 5 (6-7)"
}

test "sols before the first shift are uncovered, and that shift has the newest data" {
  groups = schedule(office("thu 08:00-20:00"), 5)
  expect outline(groups) == "(1-3) 4-5"
  expect groups[1].plan?.data_sol == 3
}

test "if no shift ever fits, every sol is uncovered" {
  expect outline(schedule(office("08:00-20:00", 13), 100)) == "(1-100)"
}

test "a shift that's longer than a sol never overlaps the next" {
  expect outline(schedule(office("00:00-24:00", 30), 8)) == "(1) 2-3 4-5 6-7 8"
}
