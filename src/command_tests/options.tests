// How options are read, which are refused, and what --help says. --zone, --round and --except have
// files of their own.
import server/scenarios { CommandResult, run_command }
import /src/main { calendar_of, heading_of, refused, solshift, usual, weekdays, with_tool }

// Returns the values in "such as A, B or C (…)".
fn suggestions(message: Str) -> List<Text> {
  listed = message.cut_text("such as ").1 else return []
  values = listed.cut_text(" (").0.trim_suffix(" for Mars")
  values.replace(" or ", ", ").split_text(", ").map(value => "{value}")
}

test "the defaults are those in README.md" with scenarios {
  with_tool(() => {
    spelled_out = solshift("--zone UTC --shift 8h --max-plan 3 --first-sol 1 --sols 37")
    expect spelled_out.exit_code == 0
    expect solshift("") == spelled_out
  })
}

// In UTC, sol 1's data arrives a nanosecond after 16:27, and its commands are due at 10:25:59.7. So
// an option that's moved at all to the unsafe side changes a minute in the calendar.
test "seconds and nanoseconds in the options reach the calendar" with scenarios {
  with_tool(() => {
    times = "--start 2027-01-04T05:30:01.500000001+05:30 --data 16:00:18 --deadline 09:30:08"
    staff = "--shift 7h31m --hours 21:57-06:00 --zone Asia/Kolkata"
    expect solshift("--sol-length 88800 {times} {staff} --sols 1") == CommandResult {
      stdout: """
        Sol 0 begins at 2027-01-04T00:00:01.500000001Z, and a sol lasts 88800 seconds.
        On Mars, data arrives at 16:00:18, for commands that are due at the next 09:30:08.
        On Earth (Asia/Kolkata), a shift takes 7h31m within 21:57-06:00.
        A plan holds at most 3 sols.

        Sol  Sol begins                Data for it arrives       Commands due              Data  Plan
          1  Tue 2027-01-05 06:10 IST  Mon 2027-01-04 21:58 IST  Tue 2027-01-05 15:55 IST  ok    1-2

        Plan  Data from  Shift starts              Shift ends                On Mars
        1-2   sol 0      Mon 2027-01-04 21:58 IST  Tue 2027-01-05 05:29 IST  sol 0 16:01 to sol 0 23:20

        Planned together: 1-2
        Uncovered: none

        """,
    }
  })
}

test "a start and a sol's length that have nanoseconds don't drift in 2,000 sols" with scenarios {
  with_tool(() => {
    clock = "--sol-length 88775.244146881 --start 2027-01-04T05:30:01.500000001+05:30"
    times = "--data 16:00:18 --deadline 09:30:08"
    staff = "{weekdays} --zone Asia/Kolkata --shift 451m"
    result = solshift("{clock} {times} {staff} --first-sol 2007 --sols 3")
    expect heading_of(result).lines()[0]
      == "Sol 0 begins at 2027-01-04T00:00:01.500000001Z, and a sol lasts 88775.244146881 seconds."
    expect calendar_of(result) == """
       Sol  Sol begins                Data for it arrives       Commands due              Data  Plan
      2007  Fri 2032-08-27 09:41 IST  Fri 2032-08-27 01:30 IST  Fri 2032-08-27 19:27 IST  ok    2007-2009
      2008  Sat 2032-08-28 10:21 IST  Sat 2032-08-28 02:09 IST  Sat 2032-08-28 20:07 IST  LATE  2007-2009
      2009  Sun 2032-08-29 11:01 IST  Sun 2032-08-29 02:49 IST  Sun 2032-08-29 20:46 IST  LATE  2007-2009

      Plan       Data from  Shift starts              Shift ends                On Mars
      2007-2009  sol 2006   Fri 2032-08-27 07:00 IST  Fri 2032-08-27 14:31 IST  sol 2006 21:22 to sol 2007 04:41

      Planned together: 2007-2009
      Uncovered: none

      """
  })
}

test "a sol's length is never rounded, or taken in the wrong unit" with scenarios {
  with_tool(() => {
    expect solshift("--sol-length 88775.2441470001")
      == refused("--sol-length has to be a number with at most 9 decimal places")
    for length in ["24.66", "86399.999999999"] {
      expect solshift("--sol-length {length}")
        == refused("--sol-length: has to be in seconds, and at least an Earth day (86400)")
    }
  })
}

test "digits of --start past a nanosecond are dropped" with scenarios {
  with_tool(() => {
    printed = solshift("--start 2027-01-04T00:00:59.9999999999Z").stdout
    expect printed.starts_with("Sol 0 begins at 2027-01-04T00:00:59.999999999Z,")
    expect printed == solshift("--start 2027-01-04T00:00:59.999999999Z").stdout
  })
}

test "several --hours add up" with scenarios {
  with_tool(() => {
    expect solshift("--hours 16:00-22:00 --sols 1").stdout.ends_with("Uncovered: 1\n")
    expect solshift("--hours 16:00-22:00 --hours 22:00-02:00 --sols 1").stdout
      .ends_with("Uncovered: none\n")
  })
}

test "a shift runs on through --hours that touch at midnight, even at the week's end"
    with scenarios {
  with_tool(() => {
    staff = "--hours 'fri-sun 20:00-24:00' --hours 'sat-mon 00:00-05:00' --zone Europe/Berlin"
    options = "--data 12:00 --deadline 12:00 {staff} --first-sol 4 --sols 8"
    expect calendar_of(solshift(options)) == """
      Sol  Sol begins                Data for it arrives       Commands due              Data  Plan
        4  Fri 2027-01-08 03:38 CET  Thu 2027-01-07 15:19 CET  Fri 2027-01-08 15:58 CET  LATE  UNCOVERED
        5  Sat 2027-01-09 04:17 CET  Fri 2027-01-08 15:59 CET  Sat 2027-01-09 16:37 CET  ok    5
        6  Sun 2027-01-10 04:57 CET  Sat 2027-01-09 16:38 CET  Sun 2027-01-10 17:17 CET  ok    6
        7  Mon 2027-01-11 05:37 CET  Sun 2027-01-10 17:18 CET  Mon 2027-01-11 17:56 CET  ok    7-9
        8  Tue 2027-01-12 06:16 CET  Mon 2027-01-11 17:57 CET  Tue 2027-01-12 18:36 CET  LATE  7-9
        9  Wed 2027-01-13 06:56 CET  Tue 2027-01-12 18:37 CET  Wed 2027-01-13 19:16 CET  LATE  7-9
       10  Thu 2027-01-14 07:35 CET  Wed 2027-01-13 19:17 CET  Thu 2027-01-14 19:55 CET  LATE  UNCOVERED
       11  Fri 2027-01-15 08:15 CET  Thu 2027-01-14 19:56 CET  Fri 2027-01-15 20:35 CET  LATE  UNCOVERED

      Plan  Data from  Shift starts              Shift ends                On Mars
      5     sol 4      Fri 2027-01-08 20:00 CET  Sat 2027-01-09 04:00 CET  sol 4 15:55 to sol 4 23:42
      6     sol 5      Sat 2027-01-09 20:00 CET  Sun 2027-01-10 04:00 CET  sol 5 15:16 to sol 5 23:04
      7-9   sol 6      Sun 2027-01-10 20:00 CET  Mon 2027-01-11 04:00 CET  sol 6 14:38 to sol 6 22:25

      Planned together: 7-9
      Uncovered: 4, 10-11

      """
  })
}

test "a length of time may be written in any unit" with scenarios {
  option = each("--shift", "--round")
  with_tool(() => {
    usually = solshift("--sols 1 {option} 30m")
    expect usually.exit_code == 0
    for written in ["0.5h", "+30m", "29m60s", "1800000000000ns", "'30 minutes'", "PT30M"] {
      expect solshift("--sols 1 {option} {written}") == usually
    }
  })
}

test "mistaken options are refused" with scenarios {
  with_tool(() => {
    expect solshift("--data 24:00")
      == refused("--data has to be a Mars time from 00:00 to 23:59:59")
    expect solshift("--data 04:00 --data 16:00") == refused("--data was given twice")
    expect solshift("{weekdays} --data 16:00 --data 04:00") == refused("--data was given twice")
    for hours in ["8-20", "08:00-08:00"] {
      expect solshift("--hours {hours}")
        == refused(`--hours has to be Earth hours, such as 08:00-20:00 or "mon-fri 22:00-06:00"`)
    }

    for shift in ["0m", "90s"] {
      expect solshift("--shift {shift}")
        == refused("--shift: has to be a whole number of minutes, from 1m")
    }

    for shift in ["8", "-1h", "8h1ns"] {
      expect solshift("--shift {shift}")
        == refused("--shift has to be a length of time, such as 8h or 7h30m")
    }

    expect solshift("--shift 20000y") == refused("--shift is longer than any calendar")
    expect solshift("--sols 0") == refused("--sols must be 1 to 4000000")
    expect run_command(
      "--sol-length 88800 --start 2027-01-04T00:00:00Z --data 1:00 --deadline 0:00"
    ) == refused("--hours: has to be given at least once")
  })
}

test "any option but --hours is refused if it's given twice" with scenarios {
  (name, value) = each(
    ("sol-length", "88800"),
    ("start", "2027-01-04T00:00:00Z"),
    ("data", "16:00"),
    ("deadline", "09:30"),
    ("zone", "UTC"),
    ("shift", "8h"),
    ("round", "30m"),
    ("max-plan", "3"),
    ("first-sol", "1"),
    ("sols", "1"),
    ("except", "except.txt"),
  )
  with_tool(() => {
    expect solshift("--{name} {value} --{name} {value}") == refused("--{name} was given twice")
  })
}

test "a mission that can't be dated is refused" with scenarios {
  with_tool(() => {
    for options in [
      "--sols 3000000",
      "--first-sol 4000000 --sols 2",
      "--max-plan 4000000",
      "--sol-length 9000000000",
      "--start 0000-01-01T12:00:00Z",
      "--start 0000-01-01T23:59:59Z",
      "--start 9999-12-28T00:00:00Z --sols 1",
    ] {
      expect solshift(options) == refused(
        "the mission has to fit between 0000-01-02 and 9999-12-30, with --max-plan sols to spare"
      )
    }

    expect solshift("--start 0000-01-02T00:00:00Z").exit_code == 0
    expect solshift("--start 9999-12-28T00:00:00Z --sols 1 --max-plan 1").exit_code == 0
  })
}

test "extreme options give a calendar or a refusal, and never a crash" with scenarios {
  length = each("86400", "9223372036.854775807")
  start = each("0000-01-02T00:00:00Z", "1969-12-31T23:59:59.999999999Z", "9999-12-20T00:00:00Z")
  times = each("--data 0:00 --deadline 0:00:01", "--data 23:59:59 --deadline 23:59:59")
  shift = "{each("1m", "3d", "9000y")}{each("", " --round 1h")}"
  with_tool(() => {
    result = solshift(
      "--sol-length {length} --start {start} {times} --shift {shift} --hours 0:00-24:00 --sols 2"
    )
    is_too_late = length != "86400" and start.starts_with("9999")
    expect result.exit_code == if is_too_late { 2 } else { 0 }
  })
}

test "--help says of each option that it's required, or else what its default is" with scenarios {
  with_tool(() => {
    listed = run_command("--help").stdout.lines().filter(line => line.starts_with("  --"))
    expect listed.size == 12
    for line in listed {
      is_required = usual.any(((name, _)) => line.starts_with("  --{name} "))
      expect line.contains(if is_required { "(required)" } else { "by default)" })
    }
  })
}

test "--help gives the default shift in hours" with scenarios {
  with_tool(() => {
    expect run_command("--help").stdout
      .lines()
      .has("  --shift TIME          how long it takes to make a plan (8h by default)")
  })
}

test "each value that --help or a refusal suggests is accepted by its option" with scenarios {
  with_tool(() => {
    var tried = Set<Text>()
    for help in run_command("--help").stdout.lines().filter(line => line.starts_with("  --")) {
      option = help.trim().cut(' ').0
      refusals = [
        "''", "nonsense", "-1", "0", "30", "0m", "90s", "45m", "20000y", "25:00", "EST",
      ].map(mistake => solshift("{option} {mistake}").stderr)
      for value in suggestions(help) + refusals.flat_map(refusal => suggestions(refusal)) {
        expect solshift("{option} {value}").exit_code == 0
        tried.add(option)
      }
    }

    expect tried.keys() == ["--sol-length", "--start", "--hours", "--zone", "--shift", "--round"]
  })
}
