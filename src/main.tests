// These tests run the real main on a simulated machine.
import server/scenarios { CommandResult, run_command }

const usual: List<(Text, Text)> = [
  ("sol-length", "88775.244147"),
  ("start", "2027-01-04T00:00:00Z"),
  ("data", "16:00"),
  ("deadline", "09:30"),
  ("hours", "07:00-20:00"),
]

// Runs the command with these options, and with the usual ones that they don't replace.
fn solshift(options: Str) -> CommandResult {
  others = usual
    .filter(((name, _)) => not options.contains("--{name} "))
    .map(((name, value)) => "--{name} {value}")
  run_command("{others.join(" ")} {options}")
}

fn with_tool(scene: fn()) { scenarios.run(main, autostart: false, scene) }

fn refused(message: Str) -> CommandResult {
  CommandResult { exit_code: 2, stderr: "solshift: {message} (see --help)\n" }
}

test "a calendar with a weekend and late data" with scenarios {
  with_tool(() => {
    result = solshift(
      "--hours 'mon-fri 07:00-20:00' --zone America/Los_Angeles --max-plan 2 --first-sol 4 --sols 6"
    )
    expect result == CommandResult {
      stdout: """
        Sol 0 begins at 2027-01-04T00:00:00Z, and a sol lasts 88775.244147 seconds.
        On Mars, data arrives at 16:00, for commands that are due at the next 09:30.
        On Earth (America/Los_Angeles), a shift takes 8h00m within mon-fri 07:00-20:00.
        A plan holds at most 2 sols.

        Sol  Sol begins                Data for it arrives       Commands due              Data  Plan
          4  Thu 2027-01-07 18:38 PST  Thu 2027-01-07 10:26 PST  Fri 2027-01-08 04:24 PST  ok    4
          5  Fri 2027-01-08 19:17 PST  Fri 2027-01-08 11:05 PST  Sat 2027-01-09 05:03 PST  ok    5-6
          6  Sat 2027-01-09 19:57 PST  Sat 2027-01-09 11:45 PST  Sun 2027-01-10 05:43 PST  LATE  5-6
          7  Sun 2027-01-10 20:37 PST  Sun 2027-01-10 12:24 PST  Mon 2027-01-11 06:22 PST  LATE  UNCOVERED
          8  Mon 2027-01-11 21:16 PST  Mon 2027-01-11 13:04 PST  Tue 2027-01-12 07:02 PST  LATE  8
          9  Tue 2027-01-12 21:56 PST  Tue 2027-01-12 13:44 PST  Wed 2027-01-13 07:41 PST  LATE  9

        Plan  Data from  Shift starts              Shift ends                On Mars
        4     sol 3      Thu 2027-01-07 10:26 PST  Thu 2027-01-07 18:26 PST  sol 3 16:00 to sol 3 23:47
        5-6   sol 4      Fri 2027-01-08 11:05 PST  Fri 2027-01-08 19:05 PST  sol 4 16:00 to sol 4 23:47
        8     sol 6      Mon 2027-01-11 07:00 PST  Mon 2027-01-11 15:00 PST  sol 7 10:06 to sol 7 17:53
        9     sol 7      Tue 2027-01-12 07:00 PST  Tue 2027-01-12 15:00 PST  sol 8 09:27 to sol 8 17:14

        Planned together: 5-6
        Uncovered: 7

        """,
    }
  })
}

// In UTC, sol 1's data arrives a nanosecond after 16:27, and its commands are due at 10:25:59.7. So
// an option that's moved at all to the unsafe side changes a minute in the calendar.
test "options that aren't round reach the calendar whole" with scenarios {
  with_tool(() => {
    times = "--start 2027-01-04T05:30:01.500000001+05:30 --data 16:00:18 --deadline 09:30:08"
    staff = "--shift 7h31m --hours 21:57-06:00 --zone Asia/Kolkata"
    expect solshift("--sol-length 88800 {times} {staff} --sols 1") == CommandResult {
      stdout: """
        Sol 0 begins at 2027-01-04T00:00:01.500000001Z, and a sol lasts 88800 seconds.
        On Mars, data arrives at 16:00:18, for commands that are due at the next 09:30:08.
        On Earth (Asia/Kolkata), a shift takes 7h31m within 21:57-06:00.
        A plan holds at most 3 sols.

        Sol  Sol begins                Data for it arrives       Commands due              Data  Plan
          1  Tue 2027-01-05 06:10 IST  Mon 2027-01-04 21:58 IST  Tue 2027-01-05 15:55 IST  ok    1-2

        Plan  Data from  Shift starts              Shift ends                On Mars
        1-2   sol 0      Mon 2027-01-04 21:58 IST  Tue 2027-01-05 05:29 IST  sol 0 16:01 to sol 0 23:20

        Planned together: 1-2
        Uncovered: none

        """,
    }
  })
}

// Moscow's clocks went back at 22:00 UTC, and its time was called MSK both before and after.
test "a time that comes twice under one abbreviation has its offset from UTC" with scenarios {
  with_tool(() => {
    times = "--sol-length 86400 --start 2014-10-25T00:00:00Z --data 21:30"
    printed =
      solshift("{times} --hours 00:00-24:00 --shift 1h --zone Europe/Moscow --sols 1").stdout
    expect printed.contains("Sun 2014-10-26 01:30 UTC+04:00  Sun 2014-10-26 01:30 UTC+03:00")
    expect printed.contains("03:00 MSK  Sun 2014-10-26 01:30 UTC+04:00  Sun 2014-10-26 12:30 MSK")
  })
}

test "several --hours add up" with scenarios {
  with_tool(() => {
    expect solshift("--hours 16:00-22:00 --sols 1").stdout.ends_with("Uncovered: 1\n")
    expect solshift("--hours 16:00-22:00 --hours 22:00-02:00 --sols 1").stdout
      .ends_with("Uncovered: none\n")
  })
}

test "the heading has all the hours, and the whole of a long shift" with scenarios {
  with_tool(() => {
    expect solshift("--hours 'mon,wed,fri 6:00-22:00' --hours 22:00-06:00 --shift 30h5m").stdout
      .contains("a shift takes 30h05m within mon,wed,fri 6:00-22:00 and 22:00-06:00.\n")
  })
}

test "the defaults are those in README.md" with scenarios {
  with_tool(() => {
    spelled_out = solshift("--zone UTC --shift 8h --max-plan 3 --first-sol 1 --sols 37")
    expect spelled_out.exit_code == 0
    expect solshift("") == spelled_out
  })
}

test "a sol's length is never rounded, or taken in the wrong unit" with scenarios {
  with_tool(() => {
    expect solshift("--sol-length 88775.2441470001")
      == refused("--sol-length has to be a number with at most 9 decimal places")
    for length in ["24.66", "86399.999999999"] {
      expect solshift("--sol-length {length}")
        == refused("--sol-length: has to be in seconds, and at least an Earth day (86400)")
    }
  })
}

test "mistaken options are refused" with scenarios {
  with_tool(() => {
    expect solshift("--data 24:00")
      == refused("--data has to be a Mars time from 00:00 to 23:59:59")
    expect solshift("--data 04:00 --data 16:00") == refused("--data was given twice")
    expect solshift("--hours 8-20")
      == refused(`--hours has to be Earth hours, such as 08:00-20:00 or "mon-fri 22:00-06:00"`)
    expect solshift("--zone Mars/Gale")
      == refused("--zone has to be a time zone's name, such as America/Los_Angeles or UTC")
    for shift in ["0m", "90s"] {
      expect solshift("--shift {shift}")
        == refused("--shift: has to be a whole number of minutes, from 1m")
    }

    expect solshift("--shift -1h")
      == refused("--shift has to be a length of time, such as 250ms, 30s or 1h30m")
    expect solshift("--shift 20000y") == refused("--shift is longer than any calendar")
    expect solshift("--sols 0") == refused("--sols must be 1 to 4000000")
    expect run_command(
      "--sol-length 88800 --start 2027-01-04T00:00:00Z --data 1:00 --deadline 0:00"
    ) == refused("--hours: has to be given at least once")
  })
}

test "--help says of each option that it's required, or else what its default is" with scenarios {
  with_tool(() => {
    listed = run_command("--help").stdout.lines().filter(line => line.starts_with("  --"))
    expect listed.size == 10
    for line in listed {
      is_required = usual.any(((name, _)) => line.starts_with("  --{name} "))
      expect line.contains(if is_required { "(required)" } else { "by default)" })
    }
  })
}

test "any option but --hours is refused if it's given twice" with scenarios {
  (name, value) = each(
    ("sol-length", "88800"),
    ("start", "2027-01-04T00:00:00Z"),
    ("data", "16:00"),
    ("deadline", "09:30"),
    ("zone", "UTC"),
    ("shift", "8h"),
    ("max-plan", "3"),
    ("first-sol", "1"),
    ("sols", "1"),
  )
  with_tool(() => {
    expect solshift("--{name} {value} --{name} {value}") == refused("--{name} was given twice")
  })
}

test "a mission that can't be dated is refused" with scenarios {
  with_tool(() => {
    for options in [
      "--sols 3000000",
      "--first-sol 4000000 --sols 2",
      "--max-plan 4000000",
      "--sol-length 9000000000",
      "--start 0000-01-01T12:00:00Z",
      "--start 0000-01-01T23:59:59Z",
      "--start 9999-12-28T00:00:00Z --sols 1",
    ] {
      expect solshift(options) == refused(
        "the mission has to fit between 0000-01-02 and 9999-12-30, with --max-plan sols to spare"
      )
    }

    expect solshift("--start 0000-01-02T00:00:00Z").exit_code == 0
    expect solshift("--start 9999-12-28T00:00:00Z --sols 1 --max-plan 1").exit_code == 0
    expect solshift("--start 1971-12-02T00:00:00Z --zone Africa/Monrovia")
      == refused("--zone isn't a whole number of minutes from UTC throughout the mission")
    expect solshift("--start 1971-12-02T00:00:00Z --zone Europe/Moscow").exit_code == 0
  })
}

test "a zone is refused if it's an odd number of seconds from UTC in any part of the mission"
    with scenarios {
  with_tool(() => {
    odd = refused("--zone isn't a whole number of minutes from UTC throughout the mission")

    // Lagos was on GMT from 1905, and went back to local mean time on 1 July 1908.
    lagos = "--zone Africa/Lagos --start 1908-06-20T00:00:00Z"
    expect solshift("{lagos} --sols 5").exit_code == 0
    expect solshift("{lagos} --sols 15") == odd
    expect solshift("{lagos} --sols 5 --max-plan 10") == odd
  })
}

test "extreme options give a calendar or a refusal, and never a crash" with scenarios {
  length = each("86400", "9223372036.854775807")
  start = each("0000-01-02T00:00:00Z", "1969-12-31T23:59:59.999999999Z", "9999-12-20T00:00:00Z")
  times = each("--data 0:00 --deadline 0:00:01", "--data 23:59:59 --deadline 23:59:59")
  shift = each("1m", "3d", "9000y")
  with_tool(() => {
    result = solshift(
      "--sol-length {length} --start {start} {times} --shift {shift} --hours 0:00-24:00 --sols 2"
    )
    is_too_late = length != "86400" and start.starts_with("9999")
    expect result.exit_code == if is_too_late { 2 } else { 0 }
  })
}
