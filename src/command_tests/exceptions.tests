// What days off, and data or deadlines that are moved or don't come, do to the calendar.
import server/scenarios
import /src/main { calendar_of, weekdays_in_la, with_exceptions, with_tool }

test "no shift is worked at Thanksgiving" with scenarios {
  with_tool(() => {
    lines = """
      # Thanksgiving
      off 2027-11-25..2027-11-26
      off 2027-11-26  # given twice, which is harmless

      """
    expect calendar_of(with_exceptions(lines, "{weekdays_in_la} --first-sol 313 --sols 10")) == """
      Sol  Sol begins                Data for it arrives       Commands due              Data  Plan
      313  Sun 2027-11-21 06:30 PST  Sat 2027-11-20 22:18 PST  Sun 2027-11-21 16:16 PST  LATE  312-313
      314  Mon 2027-11-22 07:10 PST  Sun 2027-11-21 22:58 PST  Mon 2027-11-22 16:56 PST  ok    314
      315  Tue 2027-11-23 07:50 PST  Mon 2027-11-22 23:37 PST  Tue 2027-11-23 17:35 PST  ok    315
      316  Wed 2027-11-24 08:29 PST  Wed 2027-11-24 00:17 PST  Wed 2027-11-24 18:15 PST  ok    316-318
      317  Thu 2027-11-25 09:09 PST  Thu 2027-11-25 00:57 PST  Thu 2027-11-25 18:54 PST  LATE  316-318
      318  Fri 2027-11-26 09:48 PST  Fri 2027-11-26 01:36 PST  Fri 2027-11-26 19:34 PST  LATE  316-318
      319  Sat 2027-11-27 10:28 PST  Sat 2027-11-27 02:16 PST  Sat 2027-11-27 20:14 PST  LATE  UNCOVERED
      320  Sun 2027-11-28 11:07 PST  Sun 2027-11-28 02:55 PST  Sun 2027-11-28 20:53 PST  LATE  UNCOVERED
      321  Mon 2027-11-29 11:47 PST  Mon 2027-11-29 03:35 PST  Mon 2027-11-29 21:33 PST  ok    321
      322  Tue 2027-11-30 12:27 PST  Tue 2027-11-30 04:14 PST  Tue 2027-11-30 22:12 PST  ok    322

      Plan     Data from  Shift starts              Shift ends                On Mars
      312-313  sol 310    Fri 2027-11-19 07:00 PST  Fri 2027-11-19 15:00 PST  sol 311 01:45 to sol 311 09:32
      314      sol 313    Mon 2027-11-22 07:00 PST  Mon 2027-11-22 15:00 PST  sol 313 23:49 to sol 314 07:36
      315      sol 314    Tue 2027-11-23 07:00 PST  Tue 2027-11-23 15:00 PST  sol 314 23:11 to sol 315 06:58
      316-318  sol 315    Wed 2027-11-24 07:00 PST  Wed 2027-11-24 15:00 PST  sol 315 22:32 to sol 316 06:19
      321      sol 320    Mon 2027-11-29 07:00 PST  Mon 2027-11-29 15:00 PST  sol 320 19:20 to sol 321 03:07
      322      sol 321    Tue 2027-11-30 07:00 PST  Tue 2027-11-30 15:00 PST  sol 321 18:41 to sol 322 02:28

      Planned together: 312-313, 316-318
      Uncovered: 319-320

      """
  })
}

test "a day off cuts the night hours at midnight, as the clocks go forward" with scenarios {
  with_tool(() => {
    lines = "off 2027-03-14\n"
    times = "--sol-length 86400 --start 2027-03-11T08:00:00Z --data 20:00 --deadline 09:00"
    staff = "--hours 20:00-08:00 --zone America/Los_Angeles --shift 360m"
    expect calendar_of(with_exceptions(lines, "{times} {staff} --max-plan 1 --sols 5")) == """
      Sol  Sol begins                Data for it arrives       Commands due              Data  Plan
        1  Fri 2027-03-12 00:00 PST  Thu 2027-03-11 20:00 PST  Fri 2027-03-12 09:00 PST  ok    1
        2  Sat 2027-03-13 00:00 PST  Fri 2027-03-12 20:00 PST  Sat 2027-03-13 09:00 PST  ok    2
        3  Sun 2027-03-14 00:00 PST  Sat 2027-03-13 20:00 PST  Sun 2027-03-14 10:00 PDT  LATE  UNCOVERED
        4  Mon 2027-03-15 01:00 PDT  Sun 2027-03-14 21:00 PDT  Mon 2027-03-15 10:00 PDT  ok    4
        5  Tue 2027-03-16 01:00 PDT  Mon 2027-03-15 21:00 PDT  Tue 2027-03-16 10:00 PDT  ok    5

      Plan  Data from  Shift starts              Shift ends                On Mars
      1     sol 0      Thu 2027-03-11 20:00 PST  Fri 2027-03-12 02:00 PST  sol 0 20:00 to sol 1 02:00
      2     sol 1      Fri 2027-03-12 20:00 PST  Sat 2027-03-13 02:00 PST  sol 1 20:00 to sol 2 02:00
      4     sol 3      Mon 2027-03-15 00:00 PDT  Mon 2027-03-15 06:00 PDT  sol 3 23:00 to sol 4 05:00
      5     sol 4      Mon 2027-03-15 21:00 PDT  Tue 2027-03-16 03:00 PDT  sol 4 20:00 to sol 5 02:00

      Planned together: none
      Uncovered: 3

      """
  })
}

test "a lost pass, a later pass and a later deadline" with scenarios {
  with_tool(() => {
    lines = "data 2 none\r\ndata 3 19:00\r\ndeadline\t5\t12:00:30\r\n"
    expect calendar_of(with_exceptions(lines, "{weekdays_in_la} --sols 6")) == """
      Sol  Sol begins                Data for it arrives       Commands due              Data  Plan
        1  Mon 2027-01-04 16:39 PST  Mon 2027-01-04 08:27 PST  Tue 2027-01-05 02:25 PST  ok    1
        2  Tue 2027-01-05 17:19 PST  Tue 2027-01-05 09:06 PST  Wed 2027-01-06 03:04 PST  ok    2-4
        3  Wed 2027-01-06 17:58 PST  none                      Thu 2027-01-07 03:44 PST  NONE  2-4
        4  Thu 2027-01-07 18:38 PST  Thu 2027-01-07 13:31 PST  Fri 2027-01-08 04:24 PST  LATE  2-4
        5  Fri 2027-01-08 19:17 PST  Fri 2027-01-08 11:05 PST  Sat 2027-01-09 07:38 PST  ok    5-7
        6  Sat 2027-01-09 19:57 PST  Sat 2027-01-09 11:45 PST  Sun 2027-01-10 05:43 PST  LATE  5-7

      Plan  Data from  Shift starts              Shift ends                On Mars
      1     sol 0      Mon 2027-01-04 08:27 PST  Mon 2027-01-04 16:27 PST  sol 0 16:00 to sol 0 23:47
      2-4   sol 1      Tue 2027-01-05 09:06 PST  Tue 2027-01-05 17:06 PST  sol 1 16:00 to sol 1 23:47
      5-7   sol 4      Fri 2027-01-08 11:05 PST  Fri 2027-01-08 19:05 PST  sol 4 16:00 to sol 4 23:47

      Planned together: 2-4, 5-7
      Uncovered: none

      """
  })
}

test "a pass that's moved before a deadline leaves the next sol with no data" with scenarios {
  with_tool(() => {
    lines = "data 0 none\ndata 3 01:00\ndata 4 23:00\ndeadline 5 06:00\n"
    options = "--sol-length 86400 --hours 00:00-24:00 --max-plan 2"
    expect calendar_of(with_exceptions(lines, "{options} --sols 6")) == """
      Sol  Sol begins                Data for it arrives       Commands due              Data  Plan
        1  Tue 2027-01-05 00:00 UTC  none                      Tue 2027-01-05 09:30 UTC  NONE  UNCOVERED
        2  Wed 2027-01-06 00:00 UTC  Tue 2027-01-05 16:00 UTC  Wed 2027-01-06 09:30 UTC  ok    2
        3  Thu 2027-01-07 00:00 UTC  Thu 2027-01-07 01:00 UTC  Thu 2027-01-07 09:30 UTC  ok    3-4
        4  Fri 2027-01-08 00:00 UTC  none                      Fri 2027-01-08 09:30 UTC  NONE  3-4
        5  Sat 2027-01-09 00:00 UTC  Fri 2027-01-08 23:00 UTC  Sat 2027-01-09 06:00 UTC  LATE  UNCOVERED
        6  Sun 2027-01-10 00:00 UTC  Sat 2027-01-09 16:00 UTC  Sun 2027-01-10 09:30 UTC  ok    6

      Plan  Data from  Shift starts              Shift ends                On Mars
      2     sol 1      Tue 2027-01-05 16:00 UTC  Wed 2027-01-06 00:00 UTC  sol 1 16:00 to sol 2 00:00
      3-4   sol 3      Thu 2027-01-07 01:00 UTC  Thu 2027-01-07 09:00 UTC  sol 3 01:00 to sol 3 09:00
      6     sol 5      Sat 2027-01-09 16:00 UTC  Sun 2027-01-10 00:00 UTC  sol 5 16:00 to sol 6 00:00

      Planned together: 3-4
      Uncovered: 1, 5

      """
  })
}

test "data that's moved past the last deadline, and past the last date, isn't waited for"
    with scenarios {
  with_tool(() => {
    times = "--sol-length 9000000000 --start 9700-01-01T00:00:00Z --deadline 00:01"
    expect with_exceptions("data 0 none\ndata 1 23:00", "{times} --max-plan 1 --sols 1").stdout
      .ends_with("Uncovered: 1\n")
  })
}

test "one long plan holds a solar conjunction" with scenarios {
  with_tool(() => {
    lines = "deadline 424-437 none  # solar conjunction\ndata 428-433 none\n\nmax-plan 421-423 18\n"
    expect calendar_of(with_exceptions(lines, "{weekdays_in_la} --first-sol 422 --sols 19")) == """
      Sol  Sol begins                Data for it arrives       Commands due              Data  Plan
      422  Sun 2028-03-12 07:25 PDT  Sat 2028-03-11 22:13 PST  Sun 2028-03-12 17:11 PDT  LATE  421-422
      423  Mon 2028-03-13 08:05 PDT  Sun 2028-03-12 23:53 PDT  Mon 2028-03-13 17:51 PDT  ok    423-437
      424  Tue 2028-03-14 08:45 PDT  -                         none                      -     423-437
      425  Wed 2028-03-15 09:24 PDT  -                         none                      -     423-437
      426  Thu 2028-03-16 10:04 PDT  -                         none                      -     423-437
      427  Fri 2028-03-17 10:43 PDT  -                         none                      -     423-437
      428  Sat 2028-03-18 11:23 PDT  -                         none                      -     423-437
      429  Sun 2028-03-19 12:02 PDT  -                         none                      -     423-437
      430  Mon 2028-03-20 12:42 PDT  -                         none                      -     423-437
      431  Tue 2028-03-21 13:22 PDT  -                         none                      -     423-437
      432  Wed 2028-03-22 14:01 PDT  -                         none                      -     423-437
      433  Thu 2028-03-23 14:41 PDT  -                         none                      -     423-437
      434  Fri 2028-03-24 15:20 PDT  -                         none                      -     423-437
      435  Sat 2028-03-25 16:00 PDT  -                         none                      -     423-437
      436  Sun 2028-03-26 16:40 PDT  -                         none                      -     423-437
      437  Mon 2028-03-27 17:19 PDT  -                         none                      -     423-437
      438  Tue 2028-03-28 17:59 PDT  Tue 2028-03-28 09:47 PDT  Wed 2028-03-29 03:44 PDT  ok    438
      439  Wed 2028-03-29 18:38 PDT  Wed 2028-03-29 10:26 PDT  Thu 2028-03-30 04:24 PDT  ok    439
      440  Thu 2028-03-30 19:18 PDT  Thu 2028-03-30 11:06 PDT  Fri 2028-03-31 05:04 PDT  ok    440

      Plan     Data from  Shift starts              Shift ends                On Mars
      421-422  sol 419    Fri 2028-03-10 07:00 PST  Fri 2028-03-10 15:00 PST  sol 420 01:50 to sol 420 09:37
      423-437  sol 422    Mon 2028-03-13 07:00 PDT  Mon 2028-03-13 15:00 PDT  sol 422 22:56 to sol 423 06:43
      438      sol 437    Tue 2028-03-28 09:47 PDT  Tue 2028-03-28 17:47 PDT  sol 437 16:00 to sol 437 23:48
      439      sol 438    Wed 2028-03-29 10:26 PDT  Wed 2028-03-29 18:26 PDT  sol 438 16:00 to sol 438 23:47
      440      sol 439    Thu 2028-03-30 11:06 PDT  Thu 2028-03-30 19:06 PDT  sol 439 16:00 to sol 439 23:47

      Planned together: 421-422, 423-437
      Uncovered: none

      """
  })
}

test "a late sol after a conjunction waits for the newest data that it can use" with scenarios {
  with_tool(() => {
    lines = "deadline 3-6 none\nmax-plan 2 4\ndata 7 none"
    options = "--sol-length 86400 --hours 08:00-17:00"
    expect calendar_of(with_exceptions(lines, "{options} --sols 9")) == """
      Sol  Sol begins                Data for it arrives       Commands due              Data  Plan
        1  Tue 2027-01-05 00:00 UTC  Mon 2027-01-04 16:00 UTC  Tue 2027-01-05 09:30 UTC  LATE  UNCOVERED
        2  Wed 2027-01-06 00:00 UTC  Tue 2027-01-05 16:00 UTC  Wed 2027-01-06 09:30 UTC  LATE  2-5
        3  Thu 2027-01-07 00:00 UTC  -                         none                      -     2-5
        4  Fri 2027-01-08 00:00 UTC  -                         none                      -     2-5
        5  Sat 2027-01-09 00:00 UTC  -                         none                      -     2-5
        6  Sun 2027-01-10 00:00 UTC  -                         none                      -     UNCOVERED
        7  Mon 2027-01-11 00:00 UTC  Sun 2027-01-10 16:00 UTC  Mon 2027-01-11 09:30 UTC  LATE  7
        8  Tue 2027-01-12 00:00 UTC  none                      Tue 2027-01-12 09:30 UTC  NONE  8-9
        9  Wed 2027-01-13 00:00 UTC  Tue 2027-01-12 16:00 UTC  Wed 2027-01-13 09:30 UTC  LATE  8-9

      Plan  Data from  Shift starts              Shift ends                On Mars
      2-5   sol 0      Tue 2027-01-05 08:00 UTC  Tue 2027-01-05 16:00 UTC  sol 1 08:00 to sol 1 16:00
      7     sol 5      Sun 2027-01-10 08:00 UTC  Sun 2027-01-10 16:00 UTC  sol 6 08:00 to sol 6 16:00
      8-9   sol 6      Mon 2027-01-11 08:00 UTC  Mon 2027-01-11 16:00 UTC  sol 7 08:00 to sol 7 16:00

      Planned together: 2-5, 8-9
      Uncovered: 1, 6

      """
  })
}

test "with no data, no deadlines or no working days at all, every sol is uncovered" with scenarios {
  line = each("data 0-4000000 none", "deadline 1-4000000 none", "off 0000-01-01..9999-12-31")
  with_tool(() => {
    expect with_exceptions(line).stdout
      .ends_with("No plan holds any of these sols.\n\nPlanned together: none\nUncovered: 1-37\n")
  })
}
