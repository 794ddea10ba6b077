// Which sols get a plan, and when its shift is, with no exceptions or rounding.
import server/scenarios
import /src/main { calendar_of, solshift, weekdays, with_tool }

test "Friday's shift plans the weekend from data that came before Thursday's plan was due"
    with scenarios {
  with_tool(() => {
    expect calendar_of(solshift("{weekdays} --first-sol 4 --sols 6")) == """
      Sol  Sol begins                Data for it arrives       Commands due              Data  Plan
        4  Fri 2027-01-08 02:38 UTC  Thu 2027-01-07 18:26 UTC  Fri 2027-01-08 12:24 UTC  LATE  4
        5  Sat 2027-01-09 03:17 UTC  Fri 2027-01-08 19:05 UTC  Sat 2027-01-09 13:03 UTC  LATE  5-7
        6  Sun 2027-01-10 03:57 UTC  Sat 2027-01-09 19:45 UTC  Sun 2027-01-10 13:43 UTC  LATE  5-7
        7  Mon 2027-01-11 04:37 UTC  Sun 2027-01-10 20:24 UTC  Mon 2027-01-11 14:22 UTC  LATE  5-7
        8  Tue 2027-01-12 05:16 UTC  Mon 2027-01-11 21:04 UTC  Tue 2027-01-12 15:02 UTC  ok    8
        9  Wed 2027-01-13 05:56 UTC  Tue 2027-01-12 21:44 UTC  Wed 2027-01-13 15:41 UTC  ok    9

      Plan  Data from  Shift starts              Shift ends                On Mars
      4     sol 2      Thu 2027-01-07 07:00 UTC  Thu 2027-01-07 15:00 UTC  sol 3 04:53 to sol 3 12:40
      5-7   sol 3      Fri 2027-01-08 07:00 UTC  Fri 2027-01-08 15:00 UTC  sol 4 04:14 to sol 4 12:01
      8     sol 7      Tue 2027-01-12 07:00 UTC  Tue 2027-01-12 15:00 UTC  sol 8 01:40 to sol 8 09:27
      9     sol 8      Wed 2027-01-13 07:00 UTC  Wed 2027-01-13 15:00 UTC  sol 9 01:02 to sol 9 08:49

      Planned together: 5-7
      Uncovered: none

      """
  })
}

test "in a run of late sols, all but the first get a plan of their own" with scenarios {
  with_tool(() => {
    options = "--zone America/Los_Angeles --max-plan 1 --first-sol 6 --sols 10"
    expect calendar_of(solshift(options)) == """
      Sol  Sol begins                Data for it arrives       Commands due              Data  Plan
        6  Sat 2027-01-09 19:57 PST  Sat 2027-01-09 11:45 PST  Sun 2027-01-10 05:43 PST  ok    6
        7  Sun 2027-01-10 20:37 PST  Sun 2027-01-10 12:24 PST  Mon 2027-01-11 06:22 PST  LATE  UNCOVERED
        8  Mon 2027-01-11 21:16 PST  Mon 2027-01-11 13:04 PST  Tue 2027-01-12 07:02 PST  LATE  8
        9  Tue 2027-01-12 21:56 PST  Tue 2027-01-12 13:44 PST  Wed 2027-01-13 07:41 PST  LATE  9
       10  Wed 2027-01-13 22:35 PST  Wed 2027-01-13 14:23 PST  Thu 2027-01-14 08:21 PST  LATE  10
       11  Thu 2027-01-14 23:15 PST  Thu 2027-01-14 15:03 PST  Fri 2027-01-15 09:01 PST  LATE  11
       12  Fri 2027-01-15 23:55 PST  Fri 2027-01-15 15:42 PST  Sat 2027-01-16 09:40 PST  LATE  12
       13  Sun 2027-01-17 00:34 PST  Sat 2027-01-16 16:22 PST  Sun 2027-01-17 10:20 PST  LATE  13
       14  Mon 2027-01-18 01:14 PST  Sun 2027-01-17 17:02 PST  Mon 2027-01-18 10:59 PST  LATE  14
       15  Tue 2027-01-19 01:53 PST  Mon 2027-01-18 17:41 PST  Tue 2027-01-19 11:39 PST  LATE  15

      Plan  Data from  Shift starts              Shift ends                On Mars
      6     sol 5      Sat 2027-01-09 11:45 PST  Sat 2027-01-09 19:45 PST  sol 5 16:00 to sol 5 23:47
      8     sol 6      Mon 2027-01-11 07:00 PST  Mon 2027-01-11 15:00 PST  sol 7 10:06 to sol 7 17:53
      9     sol 7      Tue 2027-01-12 07:00 PST  Tue 2027-01-12 15:00 PST  sol 8 09:27 to sol 8 17:14
      10    sol 8      Wed 2027-01-13 07:00 PST  Wed 2027-01-13 15:00 PST  sol 9 08:49 to sol 9 16:36
      11    sol 9      Thu 2027-01-14 07:00 PST  Thu 2027-01-14 15:00 PST  sol 10 08:10 to sol 10 15:57
      12    sol 10     Fri 2027-01-15 07:00 PST  Fri 2027-01-15 15:00 PST  sol 11 07:32 to sol 11 15:19
      13    sol 11     Sat 2027-01-16 07:00 PST  Sat 2027-01-16 15:00 PST  sol 12 06:53 to sol 12 14:40
      14    sol 12     Sun 2027-01-17 07:00 PST  Sun 2027-01-17 15:00 PST  sol 13 06:15 to sol 13 14:02
      15    sol 13     Mon 2027-01-18 07:00 PST  Mon 2027-01-18 15:00 PST  sol 14 05:36 to sol 14 13:23

      Planned together: none
      Uncovered: 7

      """
  })
}

test "a shift starts as the last one ends, if newer data came during it" with scenarios {
  with_tool(() => {
    times = "--sol-length 86400 --data 12:00 --deadline 13:00"
    options = "{times} --hours 'mon 06:00-22:00' --max-plan 1 --first-sol 7 --sols 3"
    expect calendar_of(solshift(options)) == """
      Sol  Sol begins                Data for it arrives       Commands due              Data  Plan
        7  Mon 2027-01-11 00:00 UTC  Mon 2027-01-11 12:00 UTC  Mon 2027-01-11 13:00 UTC  LATE  UNCOVERED
        8  Tue 2027-01-12 00:00 UTC  Tue 2027-01-12 12:00 UTC  Tue 2027-01-12 13:00 UTC  LATE  8
        9  Wed 2027-01-13 00:00 UTC  Wed 2027-01-13 12:00 UTC  Wed 2027-01-13 13:00 UTC  LATE  9

      Plan  Data from  Shift starts              Shift ends                On Mars
      8     sol 6      Mon 2027-01-11 06:00 UTC  Mon 2027-01-11 14:00 UTC  sol 7 06:00 to sol 7 14:00
      9     sol 7      Mon 2027-01-11 14:00 UTC  Mon 2027-01-11 22:00 UTC  sol 7 14:00 to sol 7 22:00

      Planned together: none
      Uncovered: 7

      """
  })
}

test "shifts that are longer than a sol fall behind, until a deadline is missed" with scenarios {
  with_tool(() => {
    times = "--sol-length 86400 --data 12:00 --deadline 13:00"
    options = "{times} --hours 00:00-24:00 --shift 1800m --max-plan 1 --sols 7"
    expect calendar_of(solshift(options)) == """
      Sol  Sol begins                Data for it arrives       Commands due              Data  Plan
        1  Tue 2027-01-05 00:00 UTC  Tue 2027-01-05 12:00 UTC  Tue 2027-01-05 13:00 UTC  LATE  UNCOVERED
        2  Wed 2027-01-06 00:00 UTC  Wed 2027-01-06 12:00 UTC  Wed 2027-01-06 13:00 UTC  LATE  2
        3  Thu 2027-01-07 00:00 UTC  Thu 2027-01-07 12:00 UTC  Thu 2027-01-07 13:00 UTC  LATE  3
        4  Fri 2027-01-08 00:00 UTC  Fri 2027-01-08 12:00 UTC  Fri 2027-01-08 13:00 UTC  LATE  4
        5  Sat 2027-01-09 00:00 UTC  Sat 2027-01-09 12:00 UTC  Sat 2027-01-09 13:00 UTC  LATE  5
        6  Sun 2027-01-10 00:00 UTC  Sun 2027-01-10 12:00 UTC  Sun 2027-01-10 13:00 UTC  LATE  UNCOVERED
        7  Mon 2027-01-11 00:00 UTC  Mon 2027-01-11 12:00 UTC  Mon 2027-01-11 13:00 UTC  LATE  7

      Plan  Data from  Shift starts              Shift ends                On Mars
      2     sol 0      Mon 2027-01-04 12:00 UTC  Tue 2027-01-05 18:00 UTC  sol 0 12:00 to sol 1 18:00
      3     sol 1      Tue 2027-01-05 18:00 UTC  Thu 2027-01-07 00:00 UTC  sol 1 18:00 to sol 3 00:00
      4     sol 2      Thu 2027-01-07 00:00 UTC  Fri 2027-01-08 06:00 UTC  sol 3 00:00 to sol 4 06:00
      5     sol 3      Fri 2027-01-08 06:00 UTC  Sat 2027-01-09 12:00 UTC  sol 4 06:00 to sol 5 12:00
      7     sol 5      Sat 2027-01-09 12:00 UTC  Sun 2027-01-10 18:00 UTC  sol 5 12:00 to sol 6 18:00

      Planned together: none
      Uncovered: 1, 6

      """
  })
}

test "a late sol's shift doesn't wait for newer data" with scenarios {
  with_tool(() => {
    times = "--data 14:00 --deadline 20:00"
    expect calendar_of(solshift("{times} {weekdays} --first-sol 26 --sols 5")) == """
      Sol  Sol begins                Data for it arrives       Commands due              Data  Plan
       26  Sat 2027-01-30 17:09 UTC  Sun 2027-01-31 07:33 UTC  Sun 2027-01-31 13:42 UTC  LATE  25-27
       27  Sun 2027-01-31 17:48 UTC  Mon 2027-02-01 08:12 UTC  Mon 2027-02-01 14:21 UTC  LATE  25-27
       28  Mon 2027-02-01 18:28 UTC  Tue 2027-02-02 08:52 UTC  Tue 2027-02-02 15:01 UTC  LATE  28
       29  Tue 2027-02-02 19:08 UTC  Wed 2027-02-03 09:32 UTC  Wed 2027-02-03 15:41 UTC  LATE  29
       30  Wed 2027-02-03 19:47 UTC  Thu 2027-02-04 10:11 UTC  Thu 2027-02-04 16:20 UTC  LATE  30

      Plan   Data from  Shift starts              Shift ends                On Mars
      25-27  sol 24     Fri 2027-01-29 07:00 UTC  Fri 2027-01-29 15:00 UTC  sol 24 14:45 to sol 24 22:32
      28     sol 26     Mon 2027-02-01 07:00 UTC  Mon 2027-02-01 15:00 UTC  sol 27 12:49 to sol 27 20:37
      29     sol 27     Tue 2027-02-02 07:00 UTC  Tue 2027-02-02 15:00 UTC  sol 28 12:11 to sol 28 19:58
      30     sol 28     Wed 2027-02-03 07:00 UTC  Wed 2027-02-03 15:00 UTC  sol 29 11:32 to sol 29 19:20

      Planned together: 25-27
      Uncovered: none

      """
  })
}

test "data isn't used twice, even to save a sol from being uncovered" with scenarios {
  with_tool(() => {
    staff = "--hours 'mon-fri 08:00-20:00' --zone America/Los_Angeles"
    expect calendar_of(solshift("--data 16:30 {staff} --first-sol 112 --sols 6")) == """
      Sol  Sol begins                Data for it arrives       Commands due              Data  Plan
      112  Wed 2027-04-28 18:53 PDT  Wed 2027-04-28 11:12 PDT  Thu 2027-04-29 04:39 PDT  ok    112
      113  Thu 2027-04-29 19:33 PDT  Thu 2027-04-29 11:52 PDT  Fri 2027-04-30 05:19 PDT  ok    113-115
      114  Fri 2027-04-30 20:12 PDT  Fri 2027-04-30 12:31 PDT  Sat 2027-05-01 05:58 PDT  LATE  113-115
      115  Sat 2027-05-01 20:52 PDT  Sat 2027-05-01 13:11 PDT  Sun 2027-05-02 06:38 PDT  LATE  113-115
      116  Sun 2027-05-02 21:32 PDT  Sun 2027-05-02 13:50 PDT  Mon 2027-05-03 07:17 PDT  LATE  UNCOVERED
      117  Mon 2027-05-03 22:11 PDT  Mon 2027-05-03 14:30 PDT  Tue 2027-05-04 07:57 PDT  LATE  117

      Plan     Data from  Shift starts              Shift ends                On Mars
      112      sol 111    Wed 2027-04-28 11:12 PDT  Wed 2027-04-28 19:12 PDT  sol 111 16:30 to sol 112 00:17
      113-115  sol 112    Thu 2027-04-29 11:52 PDT  Thu 2027-04-29 19:52 PDT  sol 112 16:30 to sol 113 00:18
      117      sol 115    Mon 2027-05-03 08:00 PDT  Mon 2027-05-03 16:00 PDT  sol 116 10:11 to sol 116 17:58

      Planned together: 113-115
      Uncovered: 116

      """
  })
}

test "with daily hours and a sol to a plan, 19 of the first 669 sols are uncovered" with scenarios {
  with_tool(() => {
    printed = calendar_of(solshift("--zone America/Los_Angeles --max-plan 1 --sols 669"))
    expect printed.count("UNCOVERED") == 19
  })
}
