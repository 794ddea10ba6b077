// How the file of exceptions is read, and how a bad one is refused.
import server/scenarios { CommandResult }
import /src/main {
  bad_line, calendar_of, solshift, weekdays, weekdays_in_la, with_exceptions, with_tool,
}

test "a file that can't be read, or has an impossible date, is refused" with scenarios {
  with_tool(() => {
    expect solshift("--except missing.txt") == CommandResult {
      exit_code: 2,
      stderr: "solshift: --except can't be read: \"missing.txt\": no such file or folder\n",
    }

    expect with_exceptions("off 2028-02-29\noff 2027-02-29\n", weekdays)
      == bad_line("line 2: a date has to be a real one, written as 2027-11-25")
  })
}

test "the message names the first bad line, counting blank lines and comments" with scenarios {
  with_tool(() => {
    lines = """
      data 50-60 none
      # the same sol in another kind of line is fine
      deadline 60 none

      data 60-62 18:00
      data 9-7 none

      """
    expect with_exceptions(lines, weekdays)
      == bad_line("line 5: it names a sol that an earlier line of its kind named")
  })
}

test "bad lines are numbered by LF, CRLF and a bare CR alike" with scenarios {
  with_tool(() => {
    lines = "# holidays\roff 2027-01-04\r\r\ndata 3 19:00\n\rdata 3 none\roff 2027-02-30\n"
    expect with_exceptions(lines, weekdays_in_la)
      == bad_line("line 6: it names a sol that an earlier line of its kind named")
  })
}

test "a bare CR ends a line and its comment, so the day off after it is kept" with scenarios {
  with_tool(() => {
    lines =
      "# holidays\roff 2027-01-04\rdata 2 17:00 # moved\r\ndeadline 4 10:00\n# lost\rdata 4 none\r"
    expect calendar_of(with_exceptions(lines, "{weekdays_in_la} --sols 5")) == """
      Sol  Sol begins                Data for it arrives       Commands due              Data  Plan
        1  Mon 2027-01-04 16:39 PST  Mon 2027-01-04 08:27 PST  Tue 2027-01-05 02:25 PST  LATE  UNCOVERED
        2  Tue 2027-01-05 17:19 PST  Tue 2027-01-05 09:06 PST  Wed 2027-01-06 03:04 PST  ok    2
        3  Wed 2027-01-06 17:58 PST  Wed 2027-01-06 10:48 PST  Thu 2027-01-07 03:44 PST  ok    3
        4  Thu 2027-01-07 18:38 PST  Thu 2027-01-07 10:26 PST  Fri 2027-01-08 04:54 PST  ok    4-6
        5  Fri 2027-01-08 19:17 PST  none                      Sat 2027-01-09 05:03 PST  NONE  4-6

      Plan  Data from  Shift starts              Shift ends                On Mars
      2     sol 1      Tue 2027-01-05 09:06 PST  Tue 2027-01-05 17:06 PST  sol 1 16:00 to sol 1 23:47
      3     sol 2      Wed 2027-01-06 10:48 PST  Wed 2027-01-06 18:48 PST  sol 2 17:00 to sol 3 00:47
      4-6   sol 3      Thu 2027-01-07 10:26 PST  Thu 2027-01-07 18:26 PST  sol 3 16:00 to sol 3 23:47

      Planned together: 4-6
      Uncovered: 1

      """
  })
}

test "a byte-order mark doesn't hide the first line" with scenarios {
  with_tool(() => {
    lines = "\u{feff}max-plan 2 5\ndata 1 none\n"
    expect calendar_of(with_exceptions(lines, "--hours 09:00-16:59 --sols 3")) == """
      Sol  Sol begins                Data for it arrives       Commands due              Data  Plan
        1  Tue 2027-01-05 00:39 UTC  Mon 2027-01-04 16:27 UTC  Tue 2027-01-05 10:25 UTC  LATE  UNCOVERED
        2  Wed 2027-01-06 01:19 UTC  none                      Wed 2027-01-06 11:04 UTC  NONE  UNCOVERED
        3  Thu 2027-01-07 01:58 UTC  Wed 2027-01-06 17:46 UTC  Thu 2027-01-07 11:44 UTC  LATE  UNCOVERED

      No plan holds any of these sols.

      Planned together: none
      Uncovered: 1-3
      Unused max-plan: 2

      """
  })
}
