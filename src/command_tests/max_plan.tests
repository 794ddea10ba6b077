// What `max-plan` lines do, and how those that do nothing are listed.
import server/scenarios
import /src/main { calendar_of, solshift, weekdays_in_la, with_exceptions, with_tool }

test "a long plan is shown whole, though it began before the sols shown and ends long after"
    with scenarios {
  with_tool(() => {
    lines = "off 2027-01-06..2027-03-01\nmax-plan 2 30"
    printed = with_exceptions(lines, "--zone America/Los_Angeles --first-sol 10 --sols 2").stdout
    expect printed.ends_with("Planned together: 2-31\nUncovered: none\n")
  })
}

test "a plan that could reach past the last date is refused, unless it begins after the sols shown"
    with scenarios {
  with_tool(() => {
    expect with_exceptions("max-plan 37 4000000") == solshift("--max-plan 4000000")
    expect with_exceptions("max-plan 38-4000000 4000000") == with_exceptions("")
    expect with_exceptions("max-plan 1-37 3", "--max-plan 4000000").exit_code == 0
  })
}

test "a max-plan line on whose sols no plan begins is pointed out" with scenarios {
  with_tool(() => {
    lines = "max-plan 423 18\ndeadline 424-437 none\noff 2028-03-13\n"
    expect calendar_of(with_exceptions(lines, "{weekdays_in_la} --first-sol 421 --sols 18")) == """
      Sol  Sol begins                Data for it arrives       Commands due              Data  Plan
      421  Sat 2028-03-11 05:46 PST  Fri 2028-03-10 21:34 PST  Sat 2028-03-11 15:31 PST  LATE  421-423
      422  Sun 2028-03-12 07:25 PDT  Sat 2028-03-11 22:13 PST  Sun 2028-03-12 17:11 PDT  LATE  421-423
      423  Mon 2028-03-13 08:05 PDT  Sun 2028-03-12 23:53 PDT  Mon 2028-03-13 17:51 PDT  LATE  421-423
      424  Tue 2028-03-14 08:45 PDT  -                         none                      -     UNCOVERED
      425  Wed 2028-03-15 09:24 PDT  -                         none                      -     UNCOVERED
      426  Thu 2028-03-16 10:04 PDT  -                         none                      -     UNCOVERED
      427  Fri 2028-03-17 10:43 PDT  -                         none                      -     UNCOVERED
      428  Sat 2028-03-18 11:23 PDT  -                         none                      -     UNCOVERED
      429  Sun 2028-03-19 12:02 PDT  -                         none                      -     UNCOVERED
      430  Mon 2028-03-20 12:42 PDT  -                         none                      -     UNCOVERED
      431  Tue 2028-03-21 13:22 PDT  -                         none                      -     UNCOVERED
      432  Wed 2028-03-22 14:01 PDT  -                         none                      -     UNCOVERED
      433  Thu 2028-03-23 14:41 PDT  -                         none                      -     UNCOVERED
      434  Fri 2028-03-24 15:20 PDT  -                         none                      -     UNCOVERED
      435  Sat 2028-03-25 16:00 PDT  -                         none                      -     UNCOVERED
      436  Sun 2028-03-26 16:40 PDT  -                         none                      -     UNCOVERED
      437  Mon 2028-03-27 17:19 PDT  -                         none                      -     UNCOVERED
      438  Tue 2028-03-28 17:59 PDT  Tue 2028-03-28 09:47 PDT  Wed 2028-03-29 03:44 PDT  ok    438

      Plan     Data from  Shift starts              Shift ends                On Mars
      421-423  sol 419    Fri 2028-03-10 07:00 PST  Fri 2028-03-10 15:00 PST  sol 420 01:50 to sol 420 09:37
      438      sol 437    Tue 2028-03-28 09:47 PDT  Tue 2028-03-28 17:47 PDT  sol 437 16:00 to sol 437 23:48

      Planned together: 421-423
      Uncovered: 424-437
      Unused max-plan: 423

      """
  })
}

test "unused max-plan lines come last, in order of sols, and aren't merged" with scenarios {
  with_tool(() => {
    lines = "max-plan 7-7 4\nmax-plan 6 4\nmax-plan 2 5\n"
    options = "--hours 'mon-fri 06:00-19:30' --zone America/Los_Angeles --round 60m"
    expect calendar_of(with_exceptions(lines, "{options} --first-sol 6 --sols 2")) == """
      Sol  Sol begins                Data for it arrives       Commands due              Data  Plan
        6  Sat 2027-01-09 19:57 PST  Sat 2027-01-09 11:45 PST  Sun 2027-01-10 05:43 PST  LATE  5-7
        7  Sun 2027-01-10 20:37 PST  Sun 2027-01-10 12:24 PST  Mon 2027-01-11 06:22 PST  LATE  5-7

      Plan  Data from  Shift starts              Shift ends                On Mars
      5-7   sol 4      Fri 2027-01-08 11:05 PST  Fri 2027-01-08 19:05 PST  sol 4 16:00 to sol 4 23:47

      Planned together: 5-7
      Uncovered: none
      Not rounded: 5-7
      Unused max-plan: 6, 7

      """
  })
}

test "an unused max-plan line is listed if it's before the sols shown, but not if it ends after them"
    with scenarios {
  with_tool(() => {
    days_off = "off 2027-01-05..2027-01-07\noff 2027-01-10\noff 2027-01-12..2027-01-14\n"
    lines = "{days_off}max-plan 9-10 5\nmax-plan 2-3 5\nmax-plan 4-5 2\n"
    options = "--sol-length 86400 --data 16:10 --hours 00:00-24:00 --shift 450m --round 60m"
    expect calendar_of(with_exceptions(lines, "{options} --first-sol 5 --sols 5")) == """
      Sol  Sol begins                Data for it arrives       Commands due              Data  Plan
        5  Sat 2027-01-09 00:00 UTC  Fri 2027-01-08 16:10 UTC  Sat 2027-01-09 09:30 UTC  ok    5
        6  Sun 2027-01-10 00:00 UTC  Sat 2027-01-09 16:10 UTC  Sun 2027-01-10 09:30 UTC  ok    6
        7  Mon 2027-01-11 00:00 UTC  Sun 2027-01-10 16:10 UTC  Mon 2027-01-11 09:30 UTC  ok    7
        8  Tue 2027-01-12 00:00 UTC  Mon 2027-01-11 16:10 UTC  Tue 2027-01-12 09:30 UTC  ok    8-10
        9  Wed 2027-01-13 00:00 UTC  Tue 2027-01-12 16:10 UTC  Wed 2027-01-13 09:30 UTC  LATE  8-10

      Plan  Data from  Shift starts              Shift ends                On Mars
      5     sol 4      Fri 2027-01-08 17:00 UTC  Sat 2027-01-09 00:30 UTC  sol 4 17:00 to sol 5 00:30
      6     sol 5      Sat 2027-01-09 16:10 UTC  Sat 2027-01-09 23:40 UTC  sol 5 16:10 to sol 5 23:40
      7     sol 6      Mon 2027-01-11 00:00 UTC  Mon 2027-01-11 07:30 UTC  sol 7 00:00 to sol 7 07:30
      8-10  sol 7      Mon 2027-01-11 16:10 UTC  Mon 2027-01-11 23:40 UTC  sol 7 16:10 to sol 7 23:40

      Planned together: 8-10
      Uncovered: none
      Not rounded: 6, 8-10
      Unused max-plan: 2-3

      """
  })
}
