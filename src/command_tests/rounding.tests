// What --round takes, and what it does to shifts.
import server/scenarios
import /src/main {
  calendar_of, refused, solshift, weekdays, weekdays_in_la, with_exceptions, with_tool,
}

test "--round takes just the whole minutes that divide an hour" with scenarios {
  with_tool(() => {
    for minutes in [2, 3, 4, 5, 6, 10, 12, 15, 20, 30, 60] {
      expect solshift("--sols 1 --round {minutes * 60}s").stdout.lines()[4]
        == "Starts are rounded up to {minutes} minutes."
    }

    for round in ["45m", "90s", "0m", "30s", "7m", "1m1ms", "2h", "20000y"] {
      expect solshift("{weekdays} --round {round}") == refused(
        "--round: has to be a whole number of minutes that divides an hour, such as 15m, 30m or 1h"
      )
    }

    for round in ["30", "-30m", "half", "''", "30m1ns"] {
      expect solshift("--round {round}")
        == refused("--round has to be a length of time, such as 15m, 30m or 1h")
    }
  })
}

test "starts are rounded up" with scenarios {
  with_tool(() => {
    options = "{weekdays_in_la} --max-plan 2 --first-sol 4 --sols 6 --round 30m"
    expect calendar_of(solshift(options)) == """
      Sol  Sol begins                Data for it arrives       Commands due              Data  Plan
        4  Thu 2027-01-07 18:38 PST  Thu 2027-01-07 10:26 PST  Fri 2027-01-08 04:24 PST  ok    4
        5  Fri 2027-01-08 19:17 PST  Fri 2027-01-08 11:05 PST  Sat 2027-01-09 05:03 PST  ok    5-6
        6  Sat 2027-01-09 19:57 PST  Sat 2027-01-09 11:45 PST  Sun 2027-01-10 05:43 PST  LATE  5-6
        7  Sun 2027-01-10 20:37 PST  Sun 2027-01-10 12:24 PST  Mon 2027-01-11 06:22 PST  LATE  UNCOVERED
        8  Mon 2027-01-11 21:16 PST  Mon 2027-01-11 13:04 PST  Tue 2027-01-12 07:02 PST  LATE  8
        9  Tue 2027-01-12 21:56 PST  Tue 2027-01-12 13:44 PST  Wed 2027-01-13 07:41 PST  LATE  9

      Plan  Data from  Shift starts              Shift ends                On Mars
      4     sol 3      Thu 2027-01-07 10:30 PST  Thu 2027-01-07 18:30 PST  sol 3 16:04 to sol 3 23:51
      5-6   sol 4      Fri 2027-01-08 11:30 PST  Fri 2027-01-08 19:30 PST  sol 4 16:24 to sol 5 00:11
      8     sol 6      Mon 2027-01-11 07:00 PST  Mon 2027-01-11 15:00 PST  sol 7 10:06 to sol 7 17:53
      9     sol 7      Tue 2027-01-12 07:00 PST  Tue 2027-01-12 15:00 PST  sol 8 09:27 to sol 8 17:14

      Planned together: 5-6
      Uncovered: 7

      """
  })
}

test "starts are rounded by the staff's clock" with scenarios {
  with_tool(() => {
    options = "--hours 00:00-24:00 --zone Asia/Kolkata"
    expect calendar_of(solshift("{options} --sols 4 --round 1h")) == """
      Sol  Sol begins                Data for it arrives       Commands due              Data  Plan
        1  Tue 2027-01-05 06:09 IST  Mon 2027-01-04 21:57 IST  Tue 2027-01-05 15:55 IST  ok    1
        2  Wed 2027-01-06 06:49 IST  Tue 2027-01-05 22:36 IST  Wed 2027-01-06 16:34 IST  ok    2
        3  Thu 2027-01-07 07:28 IST  Wed 2027-01-06 23:16 IST  Thu 2027-01-07 17:14 IST  ok    3
        4  Fri 2027-01-08 08:08 IST  Thu 2027-01-07 23:56 IST  Fri 2027-01-08 17:54 IST  ok    4

      Plan  Data from  Shift starts              Shift ends                On Mars
      1     sol 0      Mon 2027-01-04 22:00 IST  Tue 2027-01-05 06:00 IST  sol 0 16:03 to sol 0 23:50
      2     sol 1      Tue 2027-01-05 23:00 IST  Wed 2027-01-06 07:00 IST  sol 1 16:23 to sol 2 00:10
      3     sol 2      Thu 2027-01-07 00:00 IST  Thu 2027-01-07 08:00 IST  sol 2 16:43 to sol 3 00:30
      4     sol 3      Fri 2027-01-08 00:00 IST  Fri 2027-01-08 08:00 IST  sol 3 16:04 to sol 3 23:51

      Planned together: none
      Uncovered: none

      """
  })
}

test "a start is put off by 80 minutes on the night that Lord Howe's clocks go back"
    with scenarios {
  with_tool(() => {
    times = "--sol-length 86400 --start 2027-04-02T00:00:00Z --data 14:10"
    staff = "--hours 00:00-24:00 --zone Australia/Lord_Howe"
    expect calendar_of(solshift("{times} {staff} --sols 3 --round 60m")) == """
      Sol  Sol begins                  Data for it arrives         Commands due                Data  Plan
        1  Sat 2027-04-03 11:00 +11    Sat 2027-04-03 01:10 +11    Sat 2027-04-03 20:30 +11    ok    1
        2  Sun 2027-04-04 10:30 +1030  Sun 2027-04-04 01:10 +11    Sun 2027-04-04 20:00 +1030  ok    2
        3  Mon 2027-04-05 10:30 +1030  Mon 2027-04-05 00:40 +1030  Mon 2027-04-05 20:00 +1030  ok    3

      Plan  Data from  Shift starts                Shift ends                  On Mars
      1     sol 0      Sat 2027-04-03 02:00 +11    Sat 2027-04-03 10:00 +11    sol 0 15:00 to sol 0 23:00
      2     sol 1      Sun 2027-04-04 02:00 +1030  Sun 2027-04-04 10:00 +1030  sol 1 15:30 to sol 1 23:30
      3     sol 2      Mon 2027-04-05 01:00 +1030  Mon 2027-04-05 09:00 +1030  sol 2 14:30 to sol 2 22:30

      Planned together: none
      Uncovered: none

      """
  })
}

test "starts are rounded around a day off and a later pass" with scenarios {
  with_tool(() => {
    lines = "off 2027-01-05\ndata 3 16:40\n"
    expect calendar_of(with_exceptions(lines, "{weekdays_in_la} --sols 5 --round 15m")) == """
      Sol  Sol begins                Data for it arrives       Commands due              Data  Plan
        1  Mon 2027-01-04 16:39 PST  Mon 2027-01-04 08:27 PST  Tue 2027-01-05 02:25 PST  ok    1-2
        2  Tue 2027-01-05 17:19 PST  Tue 2027-01-05 09:06 PST  Wed 2027-01-06 03:04 PST  LATE  1-2
        3  Wed 2027-01-06 17:58 PST  Wed 2027-01-06 09:46 PST  Thu 2027-01-07 03:44 PST  ok    3
        4  Thu 2027-01-07 18:38 PST  Thu 2027-01-07 11:07 PST  Fri 2027-01-08 04:24 PST  ok    4
        5  Fri 2027-01-08 19:17 PST  Fri 2027-01-08 11:05 PST  Sat 2027-01-09 05:03 PST  ok    5-7

      Plan  Data from  Shift starts              Shift ends                On Mars
      1-2   sol 0      Mon 2027-01-04 08:30 PST  Mon 2027-01-04 16:30 PST  sol 0 16:03 to sol 0 23:50
      3     sol 2      Wed 2027-01-06 10:00 PST  Wed 2027-01-06 18:00 PST  sol 2 16:14 to sol 3 00:01
      4     sol 3      Thu 2027-01-07 11:15 PST  Thu 2027-01-07 19:15 PST  sol 3 16:48 to sol 4 00:35
      5-7   sol 4      Fri 2027-01-08 11:15 PST  Fri 2027-01-08 19:15 PST  sol 4 16:09 to sol 4 23:57

      Planned together: 1-2, 5-7
      Uncovered: none

      """
  })
}

test "rounding to a minute moves no shift" with scenarios {
  with_tool(() => {
    expect calendar_of(solshift("{weekdays_in_la} --first-sol 4 --sols 2 --round 1m")) == """
      Sol  Sol begins                Data for it arrives       Commands due              Data  Plan
        4  Thu 2027-01-07 18:38 PST  Thu 2027-01-07 10:26 PST  Fri 2027-01-08 04:24 PST  ok    4
        5  Fri 2027-01-08 19:17 PST  Fri 2027-01-08 11:05 PST  Sat 2027-01-09 05:03 PST  ok    5-7

      Plan  Data from  Shift starts              Shift ends                On Mars
      4     sol 3      Thu 2027-01-07 10:26 PST  Thu 2027-01-07 18:26 PST  sol 3 16:00 to sol 3 23:47
      5-7   sol 4      Fri 2027-01-08 11:05 PST  Fri 2027-01-08 19:05 PST  sol 4 16:00 to sol 4 23:47

      Planned together: 5-7
      Uncovered: none

      """
  })
}

test "a shift that's rounded past an arrival has its data" with scenarios {
  with_tool(() => {
    options =
      "--sol-length 86400 --data 12:00 --deadline 13:00 --hours 'mon 06:05-22:00' --shift 370m"
    expect calendar_of(solshift("{options} --max-plan 1 --first-sol 7 --sols 3 --round 15m")) == """
      Sol  Sol begins                Data for it arrives       Commands due              Data  Plan
        7  Mon 2027-01-11 00:00 UTC  Mon 2027-01-11 12:00 UTC  Mon 2027-01-11 13:00 UTC  LATE  7
        8  Tue 2027-01-12 00:00 UTC  Tue 2027-01-12 12:00 UTC  Tue 2027-01-12 13:00 UTC  LATE  8
        9  Wed 2027-01-13 00:00 UTC  Wed 2027-01-13 12:00 UTC  Wed 2027-01-13 13:00 UTC  LATE  UNCOVERED

      Plan  Data from  Shift starts              Shift ends                On Mars
      7     sol 6      Mon 2027-01-11 06:15 UTC  Mon 2027-01-11 12:25 UTC  sol 7 06:15 to sol 7 12:25
      8     sol 7      Mon 2027-01-11 12:30 UTC  Mon 2027-01-11 18:40 UTC  sol 7 12:30 to sol 7 18:40

      Planned together: none
      Uncovered: 9

      """
  })
}

test "each plan follows from the last rounded shift" with scenarios {
  with_tool(() => {
    options = "--sol-length 86400 --data 12:25 --deadline 13:00 --hours 00:00-24:00 --shift 1790m"
    expect calendar_of(solshift("{options} --max-plan 1 --sols 7 --round 30m")) == """
      Sol  Sol begins                Data for it arrives       Commands due              Data  Plan
        1  Tue 2027-01-05 00:00 UTC  Tue 2027-01-05 12:25 UTC  Tue 2027-01-05 13:00 UTC  LATE  UNCOVERED
        2  Wed 2027-01-06 00:00 UTC  Wed 2027-01-06 12:25 UTC  Wed 2027-01-06 13:00 UTC  LATE  2
        3  Thu 2027-01-07 00:00 UTC  Thu 2027-01-07 12:25 UTC  Thu 2027-01-07 13:00 UTC  LATE  3
        4  Fri 2027-01-08 00:00 UTC  Fri 2027-01-08 12:25 UTC  Fri 2027-01-08 13:00 UTC  LATE  4
        5  Sat 2027-01-09 00:00 UTC  Sat 2027-01-09 12:25 UTC  Sat 2027-01-09 13:00 UTC  LATE  5
        6  Sun 2027-01-10 00:00 UTC  Sun 2027-01-10 12:25 UTC  Sun 2027-01-10 13:00 UTC  LATE  UNCOVERED
        7  Mon 2027-01-11 00:00 UTC  Mon 2027-01-11 12:25 UTC  Mon 2027-01-11 13:00 UTC  LATE  7

      Plan  Data from  Shift starts              Shift ends                On Mars
      2     sol 0      Mon 2027-01-04 12:30 UTC  Tue 2027-01-05 18:20 UTC  sol 0 12:30 to sol 1 18:20
      3     sol 1      Tue 2027-01-05 18:30 UTC  Thu 2027-01-07 00:20 UTC  sol 1 18:30 to sol 3 00:20
      4     sol 2      Thu 2027-01-07 00:30 UTC  Fri 2027-01-08 06:20 UTC  sol 3 00:30 to sol 4 06:20
      5     sol 3      Fri 2027-01-08 06:30 UTC  Sat 2027-01-09 12:20 UTC  sol 4 06:30 to sol 5 12:20
      7     sol 5      Sat 2027-01-09 12:30 UTC  Sun 2027-01-10 18:20 UTC  sol 5 12:30 to sol 6 18:20

      Planned together: none
      Uncovered: 1, 6

      """
  })
}

test "a start that couldn't be rounded is pointed out" with scenarios {
  with_tool(() => {
    options = "--hours 'mon-fri 07:30-20:00' --zone America/Los_Angeles"
    expect calendar_of(solshift("{options} --first-sol 19 --sols 5 --round 60m")) == """
      Sol  Sol begins                Data for it arrives       Commands due              Data  Plan
       19  Sat 2027-01-23 04:32 PST  Fri 2027-01-22 20:19 PST  Sat 2027-01-23 14:17 PST  LATE  19-20
       20  Sun 2027-01-24 05:11 PST  Sat 2027-01-23 20:59 PST  Sun 2027-01-24 14:57 PST  LATE  19-20
       21  Mon 2027-01-25 05:51 PST  Sun 2027-01-24 21:39 PST  Mon 2027-01-25 15:37 PST  ok    21
       22  Tue 2027-01-26 06:30 PST  Mon 2027-01-25 22:18 PST  Tue 2027-01-26 16:16 PST  ok    22
       23  Wed 2027-01-27 07:10 PST  Tue 2027-01-26 22:58 PST  Wed 2027-01-27 16:56 PST  ok    23

      Plan   Data from  Shift starts              Shift ends                On Mars
      19-20  sol 17     Fri 2027-01-22 08:00 PST  Fri 2027-01-22 16:00 PST  sol 18 04:00 to sol 18 11:47
      21     sol 20     Mon 2027-01-25 07:30 PST  Mon 2027-01-25 15:30 PST  sol 21 01:36 to sol 21 09:23
      22     sol 21     Tue 2027-01-26 08:00 PST  Tue 2027-01-26 16:00 PST  sol 22 01:26 to sol 22 09:13
      23     sol 22     Wed 2027-01-27 08:00 PST  Wed 2027-01-27 16:00 PST  sol 23 00:48 to sol 23 08:35

      Planned together: 19-20
      Uncovered: none
      Not rounded: 21

      """
  })
}
