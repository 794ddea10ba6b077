import ./helpers { round_mission, staff_with }

// Sol 1's window is 06:10 on Monday to 00:40, and each later one is 24 hours and 40 minutes on.
fn office(hours: Str) -> Mission { round_mission(6, 0, staff_with([hours], 8)) }

fn printed(mission: Mission, first: Int, last: Int) -> Text {
  text(mission, Calendar(mission, Sols { first, last }))
}

test "a weekend that's too long for one plan" {
  mission = Mission { ..office("mon-fri 08:00-20:00"), max_plan_sols: 2 }
  expect printed(mission, 5, 8) == """
    Sol  Sol begins                Data for it arrives       Commands due              Data  Plan
      5  Sat 2027-01-09 03:20 UTC  Fri 2027-01-08 08:50 UTC  Sat 2027-01-09 03:20 UTC  ok    5-6
      6  Sun 2027-01-10 04:00 UTC  Sat 2027-01-09 09:30 UTC  Sun 2027-01-10 04:00 UTC  LATE  5-6
      7  Mon 2027-01-11 04:40 UTC  Sun 2027-01-10 10:10 UTC  Mon 2027-01-11 04:40 UTC  LATE  UNCOVERED
      8  Tue 2027-01-12 05:20 UTC  Mon 2027-01-11 10:50 UTC  Tue 2027-01-12 05:20 UTC  ok    8

    Plan  Data from  Shift starts              Shift ends                On Mars
    5-6   sol 4      Fri 2027-01-08 08:50 UTC  Fri 2027-01-08 16:50 UTC  sol 4 06:00 to sol 4 13:47
    8     sol 7      Mon 2027-01-11 10:50 UTC  Mon 2027-01-11 18:50 UTC  sol 7 06:00 to sol 7 13:47

    Planned together: 5-6
    Uncovered: 7

    """
}

test "a plan is shown whole, even if only its middle was asked for" {
  expect printed(office("mon-fri 08:00-20:00"), 6, 6)
    .ends_with("Planned together: 5-7\nUncovered: none\n")
}

test "only the uncovered sols that were asked for are listed" {
  expect printed(office("08:00-12:00"), 3, 4)
    .ends_with("No plan holds any of these sols.\n\nPlanned together: none\nUncovered: 3-4\n")
}
