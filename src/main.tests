// These tests run the real main on a simulated machine.
import tzdata
import server/scenarios { CommandResult, run_command, write_file }
import ./helpers { instant }

const usual: List<(Text, Text)> = [
  ("sol-length", "88775.244147"),
  ("start", "2027-01-04T00:00:00Z"),
  ("data", "16:00"),
  ("deadline", "09:30"),
  ("hours", "07:00-20:00"),
]

const weekdays = "--hours 'mon-fri 07:00-20:00'"
const weekdays_in_la = "{weekdays} --zone America/Los_Angeles"

fn with_tool(scene: fn()) { scenarios.run(main, autostart: false, scene) }

// Runs the command with these options, and with the usual ones that they don't replace.
fn solshift(options: Str) -> CommandResult {
  others = usual
    .filter(((name, _)) => not options.contains("--{name} "))
    .map(((name, value)) => "--{name} {value}")
  run_command("{others.join(" ")} {options}")
}

// Runs it with a file of these exceptions too.
fn with_exceptions(lines: Str, options: Str = "") -> CommandResult {
  write_file("except.txt", lines)
  solshift("--except except.txt {options}")
}

// Returns the heading and all that's printed below it. The run has to have succeeded.
fn halves(result: CommandResult) -> (Text, Text) {
  expect result.exit_code == 0 and result.stderr == ""
  (above, below) = result.stdout.cut_text("\n\n")
  (above, below else panic("there's no heading"))
}

fn heading_of(result: CommandResult) -> Text { halves(result).0 }
fn calendar_of(result: CommandResult) -> Text { halves(result).1 }

fn refused(message: Str) -> CommandResult {
  CommandResult { exit_code: 2, stderr: "solshift: {message} (see --help)\n" }
}

fn bad_line(message: Str) -> CommandResult {
  CommandResult { exit_code: 2, stderr: "solshift: --except, {message}\n" }
}

test "a calendar with a weekend and late data" with scenarios {
  with_tool(() => {
    result = solshift("{weekdays_in_la} --max-plan 2 --first-sol 4 --sols 6")
    expect result == CommandResult {
      stdout: """
        Sol 0 begins at 2027-01-04T00:00:00Z, and a sol lasts 88775.244147 seconds.
        On Mars, data arrives at 16:00, for commands that are due at the next 09:30.
        On Earth (America/Los_Angeles), a shift takes 8h00m within mon-fri 07:00-20:00.
        A plan holds at most 2 sols.

        Sol  Sol begins                Data for it arrives       Commands due              Data  Plan
          4  Thu 2027-01-07 18:38 PST  Thu 2027-01-07 10:26 PST  Fri 2027-01-08 04:24 PST  ok    4
          5  Fri 2027-01-08 19:17 PST  Fri 2027-01-08 11:05 PST  Sat 2027-01-09 05:03 PST  ok    5-6
          6  Sat 2027-01-09 19:57 PST  Sat 2027-01-09 11:45 PST  Sun 2027-01-10 05:43 PST  LATE  5-6
          7  Sun 2027-01-10 20:37 PST  Sun 2027-01-10 12:24 PST  Mon 2027-01-11 06:22 PST  LATE  UNCOVERED
          8  Mon 2027-01-11 21:16 PST  Mon 2027-01-11 13:04 PST  Tue 2027-01-12 07:02 PST  LATE  8
          9  Tue 2027-01-12 21:56 PST  Tue 2027-01-12 13:44 PST  Wed 2027-01-13 07:41 PST  LATE  9

        Plan  Data from  Shift starts              Shift ends                On Mars
        4     sol 3      Thu 2027-01-07 10:26 PST  Thu 2027-01-07 18:26 PST  sol 3 16:00 to sol 3 23:47
        5-6   sol 4      Fri 2027-01-08 11:05 PST  Fri 2027-01-08 19:05 PST  sol 4 16:00 to sol 4 23:47
        8     sol 6      Mon 2027-01-11 07:00 PST  Mon 2027-01-11 15:00 PST  sol 7 10:06 to sol 7 17:53
        9     sol 7      Tue 2027-01-12 07:00 PST  Tue 2027-01-12 15:00 PST  sol 8 09:27 to sol 8 17:14

        Planned together: 5-6
        Uncovered: 7

        """,
    }
  })
}

test "Friday's shift plans the weekend from data that came before Thursday's plan was due"
    with scenarios {
  with_tool(() => {
    expect calendar_of(solshift("{weekdays} --first-sol 4 --sols 6")) == """
      Sol  Sol begins                Data for it arrives       Commands due              Data  Plan
        4  Fri 2027-01-08 02:38 UTC  Thu 2027-01-07 18:26 UTC  Fri 2027-01-08 12:24 UTC  LATE  4
        5  Sat 2027-01-09 03:17 UTC  Fri 2027-01-08 19:05 UTC  Sat 2027-01-09 13:03 UTC  LATE  5-7
        6  Sun 2027-01-10 03:57 UTC  Sat 2027-01-09 19:45 UTC  Sun 2027-01-10 13:43 UTC  LATE  5-7
        7  Mon 2027-01-11 04:37 UTC  Sun 2027-01-10 20:24 UTC  Mon 2027-01-11 14:22 UTC  LATE  5-7
        8  Tue 2027-01-12 05:16 UTC  Mon 2027-01-11 21:04 UTC  Tue 2027-01-12 15:02 UTC  ok    8
        9  Wed 2027-01-13 05:56 UTC  Tue 2027-01-12 21:44 UTC  Wed 2027-01-13 15:41 UTC  ok    9

      Plan  Data from  Shift starts              Shift ends                On Mars
      4     sol 2      Thu 2027-01-07 07:00 UTC  Thu 2027-01-07 15:00 UTC  sol 3 04:53 to sol 3 12:40
      5-7   sol 3      Fri 2027-01-08 07:00 UTC  Fri 2027-01-08 15:00 UTC  sol 4 04:14 to sol 4 12:01
      8     sol 7      Tue 2027-01-12 07:00 UTC  Tue 2027-01-12 15:00 UTC  sol 8 01:40 to sol 8 09:27
      9     sol 8      Wed 2027-01-13 07:00 UTC  Wed 2027-01-13 15:00 UTC  sol 9 01:02 to sol 9 08:49

      Planned together: 5-7
      Uncovered: none

      """
  })
}

test "in a run of late sols, all but the first get a plan of their own" with scenarios {
  with_tool(() => {
    options = "--zone America/Los_Angeles --max-plan 1 --first-sol 6 --sols 10"
    expect calendar_of(solshift(options)) == """
      Sol  Sol begins                Data for it arrives       Commands due              Data  Plan
        6  Sat 2027-01-09 19:57 PST  Sat 2027-01-09 11:45 PST  Sun 2027-01-10 05:43 PST  ok    6
        7  Sun 2027-01-10 20:37 PST  Sun 2027-01-10 12:24 PST  Mon 2027-01-11 06:22 PST  LATE  UNCOVERED
        8  Mon 2027-01-11 21:16 PST  Mon 2027-01-11 13:04 PST  Tue 2027-01-12 07:02 PST  LATE  8
        9  Tue 2027-01-12 21:56 PST  Tue 2027-01-12 13:44 PST  Wed 2027-01-13 07:41 PST  LATE  9
       10  Wed 2027-01-13 22:35 PST  Wed 2027-01-13 14:23 PST  Thu 2027-01-14 08:21 PST  LATE  10
       11  Thu 2027-01-14 23:15 PST  Thu 2027-01-14 15:03 PST  Fri 2027-01-15 09:01 PST  LATE  11
       12  Fri 2027-01-15 23:55 PST  Fri 2027-01-15 15:42 PST  Sat 2027-01-16 09:40 PST  LATE  12
       13  Sun 2027-01-17 00:34 PST  Sat 2027-01-16 16:22 PST  Sun 2027-01-17 10:20 PST  LATE  13
       14  Mon 2027-01-18 01:14 PST  Sun 2027-01-17 17:02 PST  Mon 2027-01-18 10:59 PST  LATE  14
       15  Tue 2027-01-19 01:53 PST  Mon 2027-01-18 17:41 PST  Tue 2027-01-19 11:39 PST  LATE  15

      Plan  Data from  Shift starts              Shift ends                On Mars
      6     sol 5      Sat 2027-01-09 11:45 PST  Sat 2027-01-09 19:45 PST  sol 5 16:00 to sol 5 23:47
      8     sol 6      Mon 2027-01-11 07:00 PST  Mon 2027-01-11 15:00 PST  sol 7 10:06 to sol 7 17:53
      9     sol 7      Tue 2027-01-12 07:00 PST  Tue 2027-01-12 15:00 PST  sol 8 09:27 to sol 8 17:14
      10    sol 8      Wed 2027-01-13 07:00 PST  Wed 2027-01-13 15:00 PST  sol 9 08:49 to sol 9 16:36
      11    sol 9      Thu 2027-01-14 07:00 PST  Thu 2027-01-14 15:00 PST  sol 10 08:10 to sol 10 15:57
      12    sol 10     Fri 2027-01-15 07:00 PST  Fri 2027-01-15 15:00 PST  sol 11 07:32 to sol 11 15:19
      13    sol 11     Sat 2027-01-16 07:00 PST  Sat 2027-01-16 15:00 PST  sol 12 06:53 to sol 12 14:40
      14    sol 12     Sun 2027-01-17 07:00 PST  Sun 2027-01-17 15:00 PST  sol 13 06:15 to sol 13 14:02
      15    sol 13     Mon 2027-01-18 07:00 PST  Mon 2027-01-18 15:00 PST  sol 14 05:36 to sol 14 13:23

      Planned together: none
      Uncovered: 7

      """
  })
}

test "a shift starts as the last one ends, if newer data came during it" with scenarios {
  with_tool(() => {
    times = "--sol-length 86400 --data 12:00 --deadline 13:00"
    options = "{times} --hours 'mon 06:00-22:00' --max-plan 1 --first-sol 7 --sols 3"
    expect calendar_of(solshift(options)) == """
      Sol  Sol begins                Data for it arrives       Commands due              Data  Plan
        7  Mon 2027-01-11 00:00 UTC  Mon 2027-01-11 12:00 UTC  Mon 2027-01-11 13:00 UTC  LATE  UNCOVERED
        8  Tue 2027-01-12 00:00 UTC  Tue 2027-01-12 12:00 UTC  Tue 2027-01-12 13:00 UTC  LATE  8
        9  Wed 2027-01-13 00:00 UTC  Wed 2027-01-13 12:00 UTC  Wed 2027-01-13 13:00 UTC  LATE  9

      Plan  Data from  Shift starts              Shift ends                On Mars
      8     sol 6      Mon 2027-01-11 06:00 UTC  Mon 2027-01-11 14:00 UTC  sol 7 06:00 to sol 7 14:00
      9     sol 7      Mon 2027-01-11 14:00 UTC  Mon 2027-01-11 22:00 UTC  sol 7 14:00 to sol 7 22:00

      Planned together: none
      Uncovered: 7

      """
  })
}

test "shifts that are longer than a sol fall behind, until a deadline is missed" with scenarios {
  with_tool(() => {
    times = "--sol-length 86400 --data 12:00 --deadline 13:00"
    options = "{times} --hours 00:00-24:00 --shift 1800m --max-plan 1 --sols 7"
    expect calendar_of(solshift(options)) == """
      Sol  Sol begins                Data for it arrives       Commands due              Data  Plan
        1  Tue 2027-01-05 00:00 UTC  Tue 2027-01-05 12:00 UTC  Tue 2027-01-05 13:00 UTC  LATE  UNCOVERED
        2  Wed 2027-01-06 00:00 UTC  Wed 2027-01-06 12:00 UTC  Wed 2027-01-06 13:00 UTC  LATE  2
        3  Thu 2027-01-07 00:00 UTC  Thu 2027-01-07 12:00 UTC  Thu 2027-01-07 13:00 UTC  LATE  3
        4  Fri 2027-01-08 00:00 UTC  Fri 2027-01-08 12:00 UTC  Fri 2027-01-08 13:00 UTC  LATE  4
        5  Sat 2027-01-09 00:00 UTC  Sat 2027-01-09 12:00 UTC  Sat 2027-01-09 13:00 UTC  LATE  5
        6  Sun 2027-01-10 00:00 UTC  Sun 2027-01-10 12:00 UTC  Sun 2027-01-10 13:00 UTC  LATE  UNCOVERED
        7  Mon 2027-01-11 00:00 UTC  Mon 2027-01-11 12:00 UTC  Mon 2027-01-11 13:00 UTC  LATE  7

      Plan  Data from  Shift starts              Shift ends                On Mars
      2     sol 0      Mon 2027-01-04 12:00 UTC  Tue 2027-01-05 18:00 UTC  sol 0 12:00 to sol 1 18:00
      3     sol 1      Tue 2027-01-05 18:00 UTC  Thu 2027-01-07 00:00 UTC  sol 1 18:00 to sol 3 00:00
      4     sol 2      Thu 2027-01-07 00:00 UTC  Fri 2027-01-08 06:00 UTC  sol 3 00:00 to sol 4 06:00
      5     sol 3      Fri 2027-01-08 06:00 UTC  Sat 2027-01-09 12:00 UTC  sol 4 06:00 to sol 5 12:00
      7     sol 5      Sat 2027-01-09 12:00 UTC  Sun 2027-01-10 18:00 UTC  sol 5 12:00 to sol 6 18:00

      Planned together: none
      Uncovered: 1, 6

      """
  })
}

test "a late sol's shift doesn't wait for newer data" with scenarios {
  with_tool(() => {
    times = "--data 14:00 --deadline 20:00"
    expect calendar_of(solshift("{times} {weekdays} --first-sol 26 --sols 5")) == """
      Sol  Sol begins                Data for it arrives       Commands due              Data  Plan
       26  Sat 2027-01-30 17:09 UTC  Sun 2027-01-31 07:33 UTC  Sun 2027-01-31 13:42 UTC  LATE  25-27
       27  Sun 2027-01-31 17:48 UTC  Mon 2027-02-01 08:12 UTC  Mon 2027-02-01 14:21 UTC  LATE  25-27
       28  Mon 2027-02-01 18:28 UTC  Tue 2027-02-02 08:52 UTC  Tue 2027-02-02 15:01 UTC  LATE  28
       29  Tue 2027-02-02 19:08 UTC  Wed 2027-02-03 09:32 UTC  Wed 2027-02-03 15:41 UTC  LATE  29
       30  Wed 2027-02-03 19:47 UTC  Thu 2027-02-04 10:11 UTC  Thu 2027-02-04 16:20 UTC  LATE  30

      Plan   Data from  Shift starts              Shift ends                On Mars
      25-27  sol 24     Fri 2027-01-29 07:00 UTC  Fri 2027-01-29 15:00 UTC  sol 24 14:45 to sol 24 22:32
      28     sol 26     Mon 2027-02-01 07:00 UTC  Mon 2027-02-01 15:00 UTC  sol 27 12:49 to sol 27 20:37
      29     sol 27     Tue 2027-02-02 07:00 UTC  Tue 2027-02-02 15:00 UTC  sol 28 12:11 to sol 28 19:58
      30     sol 28     Wed 2027-02-03 07:00 UTC  Wed 2027-02-03 15:00 UTC  sol 29 11:32 to sol 29 19:20

      Planned together: 25-27
      Uncovered: none

      """
  })
}

test "data isn't used twice, even to save a sol from being uncovered" with scenarios {
  with_tool(() => {
    staff = "--hours 'mon-fri 08:00-20:00' --zone America/Los_Angeles"
    expect calendar_of(solshift("--data 16:30 {staff} --first-sol 112 --sols 6")) == """
      Sol  Sol begins                Data for it arrives       Commands due              Data  Plan
      112  Wed 2027-04-28 18:53 PDT  Wed 2027-04-28 11:12 PDT  Thu 2027-04-29 04:39 PDT  ok    112
      113  Thu 2027-04-29 19:33 PDT  Thu 2027-04-29 11:52 PDT  Fri 2027-04-30 05:19 PDT  ok    113-115
      114  Fri 2027-04-30 20:12 PDT  Fri 2027-04-30 12:31 PDT  Sat 2027-05-01 05:58 PDT  LATE  113-115
      115  Sat 2027-05-01 20:52 PDT  Sat 2027-05-01 13:11 PDT  Sun 2027-05-02 06:38 PDT  LATE  113-115
      116  Sun 2027-05-02 21:32 PDT  Sun 2027-05-02 13:50 PDT  Mon 2027-05-03 07:17 PDT  LATE  UNCOVERED
      117  Mon 2027-05-03 22:11 PDT  Mon 2027-05-03 14:30 PDT  Tue 2027-05-04 07:57 PDT  LATE  117

      Plan     Data from  Shift starts              Shift ends                On Mars
      112      sol 111    Wed 2027-04-28 11:12 PDT  Wed 2027-04-28 19:12 PDT  sol 111 16:30 to sol 112 00:17
      113-115  sol 112    Thu 2027-04-29 11:52 PDT  Thu 2027-04-29 19:52 PDT  sol 112 16:30 to sol 113 00:18
      117      sol 115    Mon 2027-05-03 08:00 PDT  Mon 2027-05-03 16:00 PDT  sol 116 10:11 to sol 116 17:58

      Planned together: 113-115
      Uncovered: 116

      """
  })
}

test "with daily hours and a sol to a plan, 19 of the first 669 sols are uncovered" with scenarios {
  with_tool(() => {
    printed = calendar_of(solshift("--zone America/Los_Angeles --max-plan 1 --sols 669"))
    expect printed.count("UNCOVERED") == 19
  })
}

// In UTC, sol 1's data arrives a nanosecond after 16:27, and its commands are due at 10:25:59.7. So
// an option that's moved at all to the unsafe side changes a minute in the calendar.
test "options that aren't round reach the calendar whole" with scenarios {
  with_tool(() => {
    times = "--start 2027-01-04T05:30:01.500000001+05:30 --data 16:00:18 --deadline 09:30:08"
    staff = "--shift 7h31m --hours 21:57-06:00 --zone Asia/Kolkata"
    expect solshift("--sol-length 88800 {times} {staff} --sols 1") == CommandResult {
      stdout: """
        Sol 0 begins at 2027-01-04T00:00:01.500000001Z, and a sol lasts 88800 seconds.
        On Mars, data arrives at 16:00:18, for commands that are due at the next 09:30:08.
        On Earth (Asia/Kolkata), a shift takes 7h31m within 21:57-06:00.
        A plan holds at most 3 sols.

        Sol  Sol begins                Data for it arrives       Commands due              Data  Plan
          1  Tue 2027-01-05 06:10 IST  Mon 2027-01-04 21:58 IST  Tue 2027-01-05 15:55 IST  ok    1-2

        Plan  Data from  Shift starts              Shift ends                On Mars
        1-2   sol 0      Mon 2027-01-04 21:58 IST  Tue 2027-01-05 05:29 IST  sol 0 16:01 to sol 0 23:20

        Planned together: 1-2
        Uncovered: none

        """,
    }
  })
}

// Moscow's clocks went back at 22:00 UTC, and its time was called MSK both before and after.
test "a time that comes twice under one abbreviation has its offset from UTC" with scenarios {
  with_tool(() => {
    times = "--sol-length 86400 --start 2014-10-25T00:00:00Z --data 21:30"
    printed =
      solshift("{times} --hours 00:00-24:00 --shift 1h --zone Europe/Moscow --sols 1").stdout
    expect printed.contains("Sun 2014-10-26 01:30 UTC+04:00  Sun 2014-10-26 01:30 UTC+03:00")
    expect printed.contains("03:00 MSK  Sun 2014-10-26 01:30 UTC+04:00  Sun 2014-10-26 12:30 MSK")
  })
}

test "several --hours add up" with scenarios {
  with_tool(() => {
    expect solshift("--hours 16:00-22:00 --sols 1").stdout.ends_with("Uncovered: 1\n")
    expect solshift("--hours 16:00-22:00 --hours 22:00-02:00 --sols 1").stdout
      .ends_with("Uncovered: none\n")
  })
}

const usual_heading = """
  Sol 0 begins at 2027-01-04T00:00:00Z, and a sol lasts 88775.244147 seconds.
  On Mars, data arrives at 16:00, for commands that are due at the next 09:30.
  On Earth (UTC), a shift takes 8h00m within 07:00-20:00.
  A plan holds at most 3 sols.
  """

test "each option changes just its own part of the heading" with scenarios {
  (option, usually, instead) = each(
    ("--sol-length 86400", "88775.244147", "86400"),
    ("--data 12:25", "16:00", "12:25"),
    ("--deadline 13:00", "09:30", "13:00"),
    ("--zone Asia/Kolkata", "UTC", "Asia/Kolkata"),
    ("--shift 370m", "8h00m", "6h10m"),
    ("--shift 1790m", "8h00m", "29h50m"),
    ("--hours 00:00-24:00", "07:00-20:00", "00:00-24:00"),
    ("--hours 'mon 06:05-22:00'", "07:00-20:00", "mon 06:05-22:00"),
    ("--max-plan 1", "3 sols", "1 sol"),
  )
  with_tool(() => {
    expect heading_of(solshift(option)) == usual_heading.replace(usually, instead)
  })
}

test "the heading ends with any rounding, and then any file of exceptions" with scenarios {
  (step, minutes) = each(
    ("1m", "1 minute"),
    ("15m", "15 minutes"),
    ("30m", "30 minutes"),
    ("60m", "60 minutes"),
    ("1h", "60 minutes"),
  )
  with_tool(() => {
    lines = "off 2027-01-05\ndata 3 16:40\n"
    rounding = "Starts are rounded up to {minutes}."
    source = "Exceptions come from except.txt."
    expect heading_of(solshift("--round {step}")) == "{usual_heading}\n{rounding}"
    expect heading_of(with_exceptions(lines)) == "{usual_heading}\n{source}"
    expect heading_of(with_exceptions(lines, "--round {step}"))
      == "{usual_heading}\n{rounding}\n{source}"
  })
}

test "the heading has all the hours, and the whole of a long shift" with scenarios {
  with_tool(() => {
    expect solshift("--hours 'mon,wed,fri 6:00-22:00' --hours 22:00-06:00 --shift 30h5m").stdout
      .contains("a shift takes 30h05m within mon,wed,fri 6:00-22:00 and 22:00-06:00.\n")
  })
}

test "the defaults are those in README.md" with scenarios {
  with_tool(() => {
    spelled_out = solshift("--zone UTC --shift 8h --max-plan 3 --first-sol 1 --sols 37")
    expect spelled_out.exit_code == 0
    expect solshift("") == spelled_out
  })
}

test "a sol's length is never rounded, or taken in the wrong unit" with scenarios {
  with_tool(() => {
    expect solshift("--sol-length 88775.2441470001")
      == refused("--sol-length has to be a number with at most 9 decimal places")
    for length in ["24.66", "86399.999999999"] {
      expect solshift("--sol-length {length}")
        == refused("--sol-length: has to be in seconds, and at least an Earth day (86400)")
    }
  })
}

test "digits of --start past a nanosecond are dropped" with scenarios {
  with_tool(() => {
    printed = solshift("--start 2027-01-04T00:00:59.9999999999Z").stdout
    expect printed.starts_with("Sol 0 begins at 2027-01-04T00:00:59.999999999Z,")
    expect printed == solshift("--start 2027-01-04T00:00:59.999999999Z").stdout
  })
}

test "mistaken options are refused" with scenarios {
  with_tool(() => {
    expect solshift("--data 24:00")
      == refused("--data has to be a Mars time from 00:00 to 23:59:59")
    expect solshift("--data 04:00 --data 16:00") == refused("--data was given twice")
    expect solshift("--hours 8-20")
      == refused(`--hours has to be Earth hours, such as 08:00-20:00 or "mon-fri 22:00-06:00"`)
    expect solshift("--zone Mars/Gale")
      == refused("--zone has to be a time zone's name, such as America/Los_Angeles or UTC")
    for shift in ["0m", "90s"] {
      expect solshift("--shift {shift}")
        == refused("--shift: has to be a whole number of minutes, from 1m")
    }

    for shift in ["8", "-1h", "8h1ns"] {
      expect solshift("--shift {shift}")
        == refused("--shift has to be a length of time, such as 8h or 7h30m")
    }

    expect solshift("--shift 20000y") == refused("--shift is longer than any calendar")
    expect solshift("--sols 0") == refused("--sols must be 1 to 4000000")
    expect run_command(
      "--sol-length 88800 --start 2027-01-04T00:00:00Z --data 1:00 --deadline 0:00"
    ) == refused("--hours: has to be given at least once")
  })
}

test "a length of time may be written in any unit" with scenarios {
  option = each("--shift", "--round")
  with_tool(() => {
    usually = solshift("--sols 1 {option} 30m")
    expect usually.exit_code == 0
    for written in ["0.5h", "+30m", "29m60s", "1800000000000ns", "'30 minutes'", "PT30M"] {
      expect solshift("--sols 1 {option} {written}") == usually
    }
  })
}

test "--help says of each option that it's required, or else what its default is" with scenarios {
  with_tool(() => {
    listed = run_command("--help").stdout.lines().filter(line => line.starts_with("  --"))
    expect listed.size == 12
    for line in listed {
      is_required = usual.any(((name, _)) => line.starts_with("  --{name} "))
      expect line.contains(if is_required { "(required)" } else { "by default)" })
    }
  })
}

test "--help gives the default shift in hours" with scenarios {
  with_tool(() => {
    expect run_command("--help").stdout
      .lines()
      .has("  --shift TIME          how long it takes to make a plan (8h by default)")
  })
}

// Returns the values in "such as A, B or C (…)".
fn suggestions(message: Str) -> List<Text> {
  listed = message.cut_text("such as ").1 else return []
  values = listed.cut_text(" (").0.trim_suffix(" for Mars")
  values.replace(" or ", ", ").split_text(", ").map(value => "{value}")
}

test "each value that --help or a refusal suggests is accepted by its option" with scenarios {
  with_tool(() => {
    var tried = Set<Text>()
    for help in run_command("--help").stdout.lines().filter(line => line.starts_with("  --")) {
      option = help.trim().cut(' ').0
      refusals = [
        "''", "nonsense", "-1", "0", "30", "0m", "90s", "45m", "20000y", "25:00", "EST",
      ].map(mistake => solshift("{option} {mistake}").stderr)
      for value in suggestions(help) + refusals.flat_map(refusal => suggestions(refusal)) {
        expect solshift("{option} {value}").exit_code == 0
        tried.add(option)
      }
    }

    expect tried.keys() == ["--sol-length", "--start", "--hours", "--zone", "--shift", "--round"]
  })
}

test "any option but --hours is refused if it's given twice" with scenarios {
  (name, value) = each(
    ("sol-length", "88800"),
    ("start", "2027-01-04T00:00:00Z"),
    ("data", "16:00"),
    ("deadline", "09:30"),
    ("zone", "UTC"),
    ("shift", "8h"),
    ("round", "30m"),
    ("max-plan", "3"),
    ("first-sol", "1"),
    ("sols", "1"),
    ("except", "except.txt"),
  )
  with_tool(() => {
    expect solshift("--{name} {value} --{name} {value}") == refused("--{name} was given twice")
  })
}

test "a mission that can't be dated is refused" with scenarios {
  with_tool(() => {
    for options in [
      "--sols 3000000",
      "--first-sol 4000000 --sols 2",
      "--max-plan 4000000",
      "--sol-length 9000000000",
      "--start 0000-01-01T12:00:00Z",
      "--start 0000-01-01T23:59:59Z",
      "--start 9999-12-28T00:00:00Z --sols 1",
    ] {
      expect solshift(options) == refused(
        "the mission has to fit between 0000-01-02 and 9999-12-30, with --max-plan sols to spare"
      )
    }

    expect solshift("--start 0000-01-02T00:00:00Z").exit_code == 0
    expect solshift("--start 9999-12-28T00:00:00Z --sols 1 --max-plan 1").exit_code == 0
    expect solshift("--start 1971-12-02T00:00:00Z --zone Africa/Monrovia")
      == refused("--zone isn't a whole number of minutes from UTC throughout the mission")
    expect solshift("--start 1971-12-02T00:00:00Z --zone Europe/Moscow").exit_code == 0
  })
}

test "a zone is refused if it's an odd number of seconds from UTC in any part of the mission"
    with scenarios {
  with_tool(() => {
    odd = refused("--zone isn't a whole number of minutes from UTC throughout the mission")

    // Lagos was on GMT from 1905, and went back to local mean time on 1 July 1908.
    lagos = "--zone Africa/Lagos --start 1908-06-20T00:00:00Z"
    expect solshift("{lagos} --sols 5").exit_code == 0
    expect solshift("{lagos} --sols 15") == odd
    expect solshift("{lagos} --sols 5 --max-plan 10") == odd
  })
}

test "extreme options give a calendar or a refusal, and never a crash" with scenarios {
  length = each("86400", "9223372036.854775807")
  start = each("0000-01-02T00:00:00Z", "1969-12-31T23:59:59.999999999Z", "9999-12-20T00:00:00Z")
  times = each("--data 0:00 --deadline 0:00:01", "--data 23:59:59 --deadline 23:59:59")
  shift = "{each("1m", "3d", "9000y")}{each("", " --round 1h")}"
  with_tool(() => {
    result = solshift(
      "--sol-length {length} --start {start} {times} --shift {shift} --hours 0:00-24:00 --sols 2"
    )
    is_too_late = length != "86400" and start.starts_with("9999")
    expect result.exit_code == if is_too_late { 2 } else { 0 }
  })
}

test "no shift is worked at Thanksgiving" with scenarios {
  with_tool(() => {
    lines = """
      # Thanksgiving
      off 2027-11-25..2027-11-26
      off 2027-11-26  # given twice, which is harmless

      """
    expect calendar_of(with_exceptions(lines, "{weekdays_in_la} --first-sol 313 --sols 10")) == """
      Sol  Sol begins                Data for it arrives       Commands due              Data  Plan
      313  Sun 2027-11-21 06:30 PST  Sat 2027-11-20 22:18 PST  Sun 2027-11-21 16:16 PST  LATE  312-313
      314  Mon 2027-11-22 07:10 PST  Sun 2027-11-21 22:58 PST  Mon 2027-11-22 16:56 PST  ok    314
      315  Tue 2027-11-23 07:50 PST  Mon 2027-11-22 23:37 PST  Tue 2027-11-23 17:35 PST  ok    315
      316  Wed 2027-11-24 08:29 PST  Wed 2027-11-24 00:17 PST  Wed 2027-11-24 18:15 PST  ok    316-318
      317  Thu 2027-11-25 09:09 PST  Thu 2027-11-25 00:57 PST  Thu 2027-11-25 18:54 PST  LATE  316-318
      318  Fri 2027-11-26 09:48 PST  Fri 2027-11-26 01:36 PST  Fri 2027-11-26 19:34 PST  LATE  316-318
      319  Sat 2027-11-27 10:28 PST  Sat 2027-11-27 02:16 PST  Sat 2027-11-27 20:14 PST  LATE  UNCOVERED
      320  Sun 2027-11-28 11:07 PST  Sun 2027-11-28 02:55 PST  Sun 2027-11-28 20:53 PST  LATE  UNCOVERED
      321  Mon 2027-11-29 11:47 PST  Mon 2027-11-29 03:35 PST  Mon 2027-11-29 21:33 PST  ok    321
      322  Tue 2027-11-30 12:27 PST  Tue 2027-11-30 04:14 PST  Tue 2027-11-30 22:12 PST  ok    322

      Plan     Data from  Shift starts              Shift ends                On Mars
      312-313  sol 310    Fri 2027-11-19 07:00 PST  Fri 2027-11-19 15:00 PST  sol 311 01:45 to sol 311 09:32
      314      sol 313    Mon 2027-11-22 07:00 PST  Mon 2027-11-22 15:00 PST  sol 313 23:49 to sol 314 07:36
      315      sol 314    Tue 2027-11-23 07:00 PST  Tue 2027-11-23 15:00 PST  sol 314 23:11 to sol 315 06:58
      316-318  sol 315    Wed 2027-11-24 07:00 PST  Wed 2027-11-24 15:00 PST  sol 315 22:32 to sol 316 06:19
      321      sol 320    Mon 2027-11-29 07:00 PST  Mon 2027-11-29 15:00 PST  sol 320 19:20 to sol 321 03:07
      322      sol 321    Tue 2027-11-30 07:00 PST  Tue 2027-11-30 15:00 PST  sol 321 18:41 to sol 322 02:28

      Planned together: 312-313, 316-318
      Uncovered: 319-320

      """
  })
}

test "a day off cuts the night hours at midnight, as the clocks go forward" with scenarios {
  with_tool(() => {
    lines = "off 2027-03-14\n"
    times = "--sol-length 86400 --start 2027-03-11T08:00:00Z --data 20:00 --deadline 09:00"
    staff = "--hours 20:00-08:00 --zone America/Los_Angeles --shift 360m"
    expect calendar_of(with_exceptions(lines, "{times} {staff} --max-plan 1 --sols 5")) == """
      Sol  Sol begins                Data for it arrives       Commands due              Data  Plan
        1  Fri 2027-03-12 00:00 PST  Thu 2027-03-11 20:00 PST  Fri 2027-03-12 09:00 PST  ok    1
        2  Sat 2027-03-13 00:00 PST  Fri 2027-03-12 20:00 PST  Sat 2027-03-13 09:00 PST  ok    2
        3  Sun 2027-03-14 00:00 PST  Sat 2027-03-13 20:00 PST  Sun 2027-03-14 10:00 PDT  LATE  UNCOVERED
        4  Mon 2027-03-15 01:00 PDT  Sun 2027-03-14 21:00 PDT  Mon 2027-03-15 10:00 PDT  ok    4
        5  Tue 2027-03-16 01:00 PDT  Mon 2027-03-15 21:00 PDT  Tue 2027-03-16 10:00 PDT  ok    5

      Plan  Data from  Shift starts              Shift ends                On Mars
      1     sol 0      Thu 2027-03-11 20:00 PST  Fri 2027-03-12 02:00 PST  sol 0 20:00 to sol 1 02:00
      2     sol 1      Fri 2027-03-12 20:00 PST  Sat 2027-03-13 02:00 PST  sol 1 20:00 to sol 2 02:00
      4     sol 3      Mon 2027-03-15 00:00 PDT  Mon 2027-03-15 06:00 PDT  sol 3 23:00 to sol 4 05:00
      5     sol 4      Mon 2027-03-15 21:00 PDT  Tue 2027-03-16 03:00 PDT  sol 4 20:00 to sol 5 02:00

      Planned together: none
      Uncovered: 3

      """
  })
}

test "an empty file only adds to the heading, which has its name as it was given" with scenarios {
  with_tool(() => {
    write_file("no lines.txt", "")
    with_file =
      solshift("").stdout.replace("sols.\n", "sols.\nExceptions come from ./no lines.txt.\n")
    expect solshift("--except './no lines.txt'") == CommandResult { stdout: with_file }
  })
}

test "a file that can't be read, or has an impossible date, is refused" with scenarios {
  with_tool(() => {
    expect solshift("--except missing.txt") == CommandResult {
      exit_code: 2,
      stderr: "solshift: --except can't be read: \"missing.txt\": no such file or folder\n",
    }

    expect with_exceptions("off 2028-02-29\noff 2027-02-29\n", weekdays)
      == bad_line("line 2: a date has to be a real one, written as 2027-11-25")
  })
}

test "a long plan is shown whole, though it began before the sols shown and ends long after"
    with scenarios {
  with_tool(() => {
    lines = "off 2027-01-06..2027-03-01\nmax-plan 2 30"
    printed = with_exceptions(lines, "--zone America/Los_Angeles --first-sol 10 --sols 2").stdout
    expect printed.ends_with("Planned together: 2-31\nUncovered: none\n")
  })
}

test "a plan that could reach past the last date is refused, unless it begins after the sols shown"
    with scenarios {
  with_tool(() => {
    expect with_exceptions("max-plan 37 4000000") == solshift("--max-plan 4000000")
    expect with_exceptions("max-plan 38-4000000 4000000") == with_exceptions("")
    expect with_exceptions("max-plan 1-37 3", "--max-plan 4000000").exit_code == 0
  })
}

test "a lost pass, a later pass and a later deadline" with scenarios {
  with_tool(() => {
    lines = "data 2 none\r\ndata 3 19:00\r\ndeadline\t5\t12:00:30\r\n"
    expect calendar_of(with_exceptions(lines, "{weekdays_in_la} --sols 6")) == """
      Sol  Sol begins                Data for it arrives       Commands due              Data  Plan
        1  Mon 2027-01-04 16:39 PST  Mon 2027-01-04 08:27 PST  Tue 2027-01-05 02:25 PST  ok    1
        2  Tue 2027-01-05 17:19 PST  Tue 2027-01-05 09:06 PST  Wed 2027-01-06 03:04 PST  ok    2-4
        3  Wed 2027-01-06 17:58 PST  none                      Thu 2027-01-07 03:44 PST  NONE  2-4
        4  Thu 2027-01-07 18:38 PST  Thu 2027-01-07 13:31 PST  Fri 2027-01-08 04:24 PST  LATE  2-4
        5  Fri 2027-01-08 19:17 PST  Fri 2027-01-08 11:05 PST  Sat 2027-01-09 07:38 PST  ok    5-7
        6  Sat 2027-01-09 19:57 PST  Sat 2027-01-09 11:45 PST  Sun 2027-01-10 05:43 PST  LATE  5-7

      Plan  Data from  Shift starts              Shift ends                On Mars
      1     sol 0      Mon 2027-01-04 08:27 PST  Mon 2027-01-04 16:27 PST  sol 0 16:00 to sol 0 23:47
      2-4   sol 1      Tue 2027-01-05 09:06 PST  Tue 2027-01-05 17:06 PST  sol 1 16:00 to sol 1 23:47
      5-7   sol 4      Fri 2027-01-08 11:05 PST  Fri 2027-01-08 19:05 PST  sol 4 16:00 to sol 4 23:47

      Planned together: 2-4, 5-7
      Uncovered: none

      """
  })
}

test "a pass that's moved before a deadline leaves the next sol with no data" with scenarios {
  with_tool(() => {
    lines = "data 0 none\ndata 3 01:00\ndata 4 23:00\ndeadline 5 06:00\n"
    options = "--sol-length 86400 --hours 00:00-24:00 --max-plan 2"
    expect calendar_of(with_exceptions(lines, "{options} --sols 6")) == """
      Sol  Sol begins                Data for it arrives       Commands due              Data  Plan
        1  Tue 2027-01-05 00:00 UTC  none                      Tue 2027-01-05 09:30 UTC  NONE  UNCOVERED
        2  Wed 2027-01-06 00:00 UTC  Tue 2027-01-05 16:00 UTC  Wed 2027-01-06 09:30 UTC  ok    2
        3  Thu 2027-01-07 00:00 UTC  Thu 2027-01-07 01:00 UTC  Thu 2027-01-07 09:30 UTC  ok    3-4
        4  Fri 2027-01-08 00:00 UTC  none                      Fri 2027-01-08 09:30 UTC  NONE  3-4
        5  Sat 2027-01-09 00:00 UTC  Fri 2027-01-08 23:00 UTC  Sat 2027-01-09 06:00 UTC  LATE  UNCOVERED
        6  Sun 2027-01-10 00:00 UTC  Sat 2027-01-09 16:00 UTC  Sun 2027-01-10 09:30 UTC  ok    6

      Plan  Data from  Shift starts              Shift ends                On Mars
      2     sol 1      Tue 2027-01-05 16:00 UTC  Wed 2027-01-06 00:00 UTC  sol 1 16:00 to sol 2 00:00
      3-4   sol 3      Thu 2027-01-07 01:00 UTC  Thu 2027-01-07 09:00 UTC  sol 3 01:00 to sol 3 09:00
      6     sol 5      Sat 2027-01-09 16:00 UTC  Sun 2027-01-10 00:00 UTC  sol 5 16:00 to sol 6 00:00

      Planned together: 3-4
      Uncovered: 1, 5

      """
  })
}

test "data that's moved past the last deadline, and past the last date, isn't waited for"
    with scenarios {
  with_tool(() => {
    times = "--sol-length 9000000000 --start 9700-01-01T00:00:00Z --deadline 00:01"
    expect with_exceptions("data 0 none\ndata 1 23:00", "{times} --max-plan 1 --sols 1").stdout
      .ends_with("Uncovered: 1\n")
  })
}

test "one long plan holds a solar conjunction" with scenarios {
  with_tool(() => {
    lines = "deadline 424-437 none  # solar conjunction\ndata 428-433 none\n\nmax-plan 421-423 18\n"
    expect calendar_of(with_exceptions(lines, "{weekdays_in_la} --first-sol 422 --sols 19")) == """
      Sol  Sol begins                Data for it arrives       Commands due              Data  Plan
      422  Sun 2028-03-12 07:25 PDT  Sat 2028-03-11 22:13 PST  Sun 2028-03-12 17:11 PDT  LATE  421-422
      423  Mon 2028-03-13 08:05 PDT  Sun 2028-03-12 23:53 PDT  Mon 2028-03-13 17:51 PDT  ok    423-437
      424  Tue 2028-03-14 08:45 PDT  -                         none                      -     423-437
      425  Wed 2028-03-15 09:24 PDT  -                         none                      -     423-437
      426  Thu 2028-03-16 10:04 PDT  -                         none                      -     423-437
      427  Fri 2028-03-17 10:43 PDT  -                         none                      -     423-437
      428  Sat 2028-03-18 11:23 PDT  -                         none                      -     423-437
      429  Sun 2028-03-19 12:02 PDT  -                         none                      -     423-437
      430  Mon 2028-03-20 12:42 PDT  -                         none                      -     423-437
      431  Tue 2028-03-21 13:22 PDT  -                         none                      -     423-437
      432  Wed 2028-03-22 14:01 PDT  -                         none                      -     423-437
      433  Thu 2028-03-23 14:41 PDT  -                         none                      -     423-437
      434  Fri 2028-03-24 15:20 PDT  -                         none                      -     423-437
      435  Sat 2028-03-25 16:00 PDT  -                         none                      -     423-437
      436  Sun 2028-03-26 16:40 PDT  -                         none                      -     423-437
      437  Mon 2028-03-27 17:19 PDT  -                         none                      -     423-437
      438  Tue 2028-03-28 17:59 PDT  Tue 2028-03-28 09:47 PDT  Wed 2028-03-29 03:44 PDT  ok    438
      439  Wed 2028-03-29 18:38 PDT  Wed 2028-03-29 10:26 PDT  Thu 2028-03-30 04:24 PDT  ok    439
      440  Thu 2028-03-30 19:18 PDT  Thu 2028-03-30 11:06 PDT  Fri 2028-03-31 05:04 PDT  ok    440

      Plan     Data from  Shift starts              Shift ends                On Mars
      421-422  sol 419    Fri 2028-03-10 07:00 PST  Fri 2028-03-10 15:00 PST  sol 420 01:50 to sol 420 09:37
      423-437  sol 422    Mon 2028-03-13 07:00 PDT  Mon 2028-03-13 15:00 PDT  sol 422 22:56 to sol 423 06:43
      438      sol 437    Tue 2028-03-28 09:47 PDT  Tue 2028-03-28 17:47 PDT  sol 437 16:00 to sol 437 23:48
      439      sol 438    Wed 2028-03-29 10:26 PDT  Wed 2028-03-29 18:26 PDT  sol 438 16:00 to sol 438 23:47
      440      sol 439    Thu 2028-03-30 11:06 PDT  Thu 2028-03-30 19:06 PDT  sol 439 16:00 to sol 439 23:47

      Planned together: 421-422, 423-437
      Uncovered: none

      """
  })
}

test "the message names the first bad line, counting blank lines and comments" with scenarios {
  with_tool(() => {
    lines = """
      data 50-60 none
      # the same sol in another kind of line is fine
      deadline 60 none

      data 60-62 18:00
      data 9-7 none

      """
    expect with_exceptions(lines, weekdays)
      == bad_line("line 5: it names a sol that an earlier line of its kind named")
  })
}

test "with no data, no deadlines or no working days at all, every sol is uncovered" with scenarios {
  line = each("data 0-4000000 none", "deadline 1-4000000 none", "off 0000-01-01..9999-12-31")
  with_tool(() => {
    expect with_exceptions(line).stdout
      .ends_with("No plan holds any of these sols.\n\nPlanned together: none\nUncovered: 1-37\n")
  })
}

test "a late sol after a conjunction waits for the newest data that it can use" with scenarios {
  with_tool(() => {
    lines = "deadline 3-6 none\nmax-plan 2 4\ndata 7 none"
    options = "--sol-length 86400 --hours 08:00-17:00"
    expect calendar_of(with_exceptions(lines, "{options} --sols 9")) == """
      Sol  Sol begins                Data for it arrives       Commands due              Data  Plan
        1  Tue 2027-01-05 00:00 UTC  Mon 2027-01-04 16:00 UTC  Tue 2027-01-05 09:30 UTC  LATE  UNCOVERED
        2  Wed 2027-01-06 00:00 UTC  Tue 2027-01-05 16:00 UTC  Wed 2027-01-06 09:30 UTC  LATE  2-5
        3  Thu 2027-01-07 00:00 UTC  -                         none                      -     2-5
        4  Fri 2027-01-08 00:00 UTC  -                         none                      -     2-5
        5  Sat 2027-01-09 00:00 UTC  -                         none                      -     2-5
        6  Sun 2027-01-10 00:00 UTC  -                         none                      -     UNCOVERED
        7  Mon 2027-01-11 00:00 UTC  Sun 2027-01-10 16:00 UTC  Mon 2027-01-11 09:30 UTC  LATE  7
        8  Tue 2027-01-12 00:00 UTC  none                      Tue 2027-01-12 09:30 UTC  NONE  8-9
        9  Wed 2027-01-13 00:00 UTC  Tue 2027-01-12 16:00 UTC  Wed 2027-01-13 09:30 UTC  LATE  8-9

      Plan  Data from  Shift starts              Shift ends                On Mars
      2-5   sol 0      Tue 2027-01-05 08:00 UTC  Tue 2027-01-05 16:00 UTC  sol 1 08:00 to sol 1 16:00
      7     sol 5      Sun 2027-01-10 08:00 UTC  Sun 2027-01-10 16:00 UTC  sol 6 08:00 to sol 6 16:00
      8-9   sol 6      Mon 2027-01-11 08:00 UTC  Mon 2027-01-11 16:00 UTC  sol 7 08:00 to sol 7 16:00

      Planned together: 2-5, 8-9
      Uncovered: 1, 6

      """
  })
}

test "starts are rounded up" with scenarios {
  with_tool(() => {
    options = "{weekdays_in_la} --max-plan 2 --first-sol 4 --sols 6 --round 30m"
    expect calendar_of(solshift(options)) == """
      Sol  Sol begins                Data for it arrives       Commands due              Data  Plan
        4  Thu 2027-01-07 18:38 PST  Thu 2027-01-07 10:26 PST  Fri 2027-01-08 04:24 PST  ok    4
        5  Fri 2027-01-08 19:17 PST  Fri 2027-01-08 11:05 PST  Sat 2027-01-09 05:03 PST  ok    5-6
        6  Sat 2027-01-09 19:57 PST  Sat 2027-01-09 11:45 PST  Sun 2027-01-10 05:43 PST  LATE  5-6
        7  Sun 2027-01-10 20:37 PST  Sun 2027-01-10 12:24 PST  Mon 2027-01-11 06:22 PST  LATE  UNCOVERED
        8  Mon 2027-01-11 21:16 PST  Mon 2027-01-11 13:04 PST  Tue 2027-01-12 07:02 PST  LATE  8
        9  Tue 2027-01-12 21:56 PST  Tue 2027-01-12 13:44 PST  Wed 2027-01-13 07:41 PST  LATE  9

      Plan  Data from  Shift starts              Shift ends                On Mars
      4     sol 3      Thu 2027-01-07 10:30 PST  Thu 2027-01-07 18:30 PST  sol 3 16:04 to sol 3 23:51
      5-6   sol 4      Fri 2027-01-08 11:30 PST  Fri 2027-01-08 19:30 PST  sol 4 16:24 to sol 5 00:11
      8     sol 6      Mon 2027-01-11 07:00 PST  Mon 2027-01-11 15:00 PST  sol 7 10:06 to sol 7 17:53
      9     sol 7      Tue 2027-01-12 07:00 PST  Tue 2027-01-12 15:00 PST  sol 8 09:27 to sol 8 17:14

      Planned together: 5-6
      Uncovered: 7

      """
  })
}

test "starts are rounded by the staff's clock" with scenarios {
  with_tool(() => {
    options = "--hours 00:00-24:00 --zone Asia/Kolkata"
    expect calendar_of(solshift("{options} --sols 4 --round 1h")) == """
      Sol  Sol begins                Data for it arrives       Commands due              Data  Plan
        1  Tue 2027-01-05 06:09 IST  Mon 2027-01-04 21:57 IST  Tue 2027-01-05 15:55 IST  ok    1
        2  Wed 2027-01-06 06:49 IST  Tue 2027-01-05 22:36 IST  Wed 2027-01-06 16:34 IST  ok    2
        3  Thu 2027-01-07 07:28 IST  Wed 2027-01-06 23:16 IST  Thu 2027-01-07 17:14 IST  ok    3
        4  Fri 2027-01-08 08:08 IST  Thu 2027-01-07 23:56 IST  Fri 2027-01-08 17:54 IST  ok    4

      Plan  Data from  Shift starts              Shift ends                On Mars
      1     sol 0      Mon 2027-01-04 22:00 IST  Tue 2027-01-05 06:00 IST  sol 0 16:03 to sol 0 23:50
      2     sol 1      Tue 2027-01-05 23:00 IST  Wed 2027-01-06 07:00 IST  sol 1 16:23 to sol 2 00:10
      3     sol 2      Thu 2027-01-07 00:00 IST  Thu 2027-01-07 08:00 IST  sol 2 16:43 to sol 3 00:30
      4     sol 3      Fri 2027-01-08 00:00 IST  Fri 2027-01-08 08:00 IST  sol 3 16:04 to sol 3 23:51

      Planned together: none
      Uncovered: none

      """
  })
}

test "a shift that's rounded past an arrival has its data" with scenarios {
  with_tool(() => {
    options =
      "--sol-length 86400 --data 12:00 --deadline 13:00 --hours 'mon 06:05-22:00' --shift 370m"
    expect calendar_of(solshift("{options} --max-plan 1 --first-sol 7 --sols 3 --round 15m")) == """
      Sol  Sol begins                Data for it arrives       Commands due              Data  Plan
        7  Mon 2027-01-11 00:00 UTC  Mon 2027-01-11 12:00 UTC  Mon 2027-01-11 13:00 UTC  LATE  7
        8  Tue 2027-01-12 00:00 UTC  Tue 2027-01-12 12:00 UTC  Tue 2027-01-12 13:00 UTC  LATE  8
        9  Wed 2027-01-13 00:00 UTC  Wed 2027-01-13 12:00 UTC  Wed 2027-01-13 13:00 UTC  LATE  UNCOVERED

      Plan  Data from  Shift starts              Shift ends                On Mars
      7     sol 6      Mon 2027-01-11 06:15 UTC  Mon 2027-01-11 12:25 UTC  sol 7 06:15 to sol 7 12:25
      8     sol 7      Mon 2027-01-11 12:30 UTC  Mon 2027-01-11 18:40 UTC  sol 7 12:30 to sol 7 18:40

      Planned together: none
      Uncovered: 9

      """
  })
}

test "each plan follows from the last rounded shift" with scenarios {
  with_tool(() => {
    options = "--sol-length 86400 --data 12:25 --deadline 13:00 --hours 00:00-24:00 --shift 1790m"
    expect calendar_of(solshift("{options} --max-plan 1 --sols 7 --round 30m")) == """
      Sol  Sol begins                Data for it arrives       Commands due              Data  Plan
        1  Tue 2027-01-05 00:00 UTC  Tue 2027-01-05 12:25 UTC  Tue 2027-01-05 13:00 UTC  LATE  UNCOVERED
        2  Wed 2027-01-06 00:00 UTC  Wed 2027-01-06 12:25 UTC  Wed 2027-01-06 13:00 UTC  LATE  2
        3  Thu 2027-01-07 00:00 UTC  Thu 2027-01-07 12:25 UTC  Thu 2027-01-07 13:00 UTC  LATE  3
        4  Fri 2027-01-08 00:00 UTC  Fri 2027-01-08 12:25 UTC  Fri 2027-01-08 13:00 UTC  LATE  4
        5  Sat 2027-01-09 00:00 UTC  Sat 2027-01-09 12:25 UTC  Sat 2027-01-09 13:00 UTC  LATE  5
        6  Sun 2027-01-10 00:00 UTC  Sun 2027-01-10 12:25 UTC  Sun 2027-01-10 13:00 UTC  LATE  UNCOVERED
        7  Mon 2027-01-11 00:00 UTC  Mon 2027-01-11 12:25 UTC  Mon 2027-01-11 13:00 UTC  LATE  7

      Plan  Data from  Shift starts              Shift ends                On Mars
      2     sol 0      Mon 2027-01-04 12:30 UTC  Tue 2027-01-05 18:20 UTC  sol 0 12:30 to sol 1 18:20
      3     sol 1      Tue 2027-01-05 18:30 UTC  Thu 2027-01-07 00:20 UTC  sol 1 18:30 to sol 3 00:20
      4     sol 2      Thu 2027-01-07 00:30 UTC  Fri 2027-01-08 06:20 UTC  sol 3 00:30 to sol 4 06:20
      5     sol 3      Fri 2027-01-08 06:30 UTC  Sat 2027-01-09 12:20 UTC  sol 4 06:30 to sol 5 12:20
      7     sol 5      Sat 2027-01-09 12:30 UTC  Sun 2027-01-10 18:20 UTC  sol 5 12:30 to sol 6 18:20

      Planned together: none
      Uncovered: 1, 6

      """
  })
}

test "starts are rounded around a day off and a later pass" with scenarios {
  with_tool(() => {
    lines = "off 2027-01-05\ndata 3 16:40\n"
    expect calendar_of(with_exceptions(lines, "{weekdays_in_la} --sols 5 --round 15m")) == """
      Sol  Sol begins                Data for it arrives       Commands due              Data  Plan
        1  Mon 2027-01-04 16:39 PST  Mon 2027-01-04 08:27 PST  Tue 2027-01-05 02:25 PST  ok    1-2
        2  Tue 2027-01-05 17:19 PST  Tue 2027-01-05 09:06 PST  Wed 2027-01-06 03:04 PST  LATE  1-2
        3  Wed 2027-01-06 17:58 PST  Wed 2027-01-06 09:46 PST  Thu 2027-01-07 03:44 PST  ok    3
        4  Thu 2027-01-07 18:38 PST  Thu 2027-01-07 11:07 PST  Fri 2027-01-08 04:24 PST  ok    4
        5  Fri 2027-01-08 19:17 PST  Fri 2027-01-08 11:05 PST  Sat 2027-01-09 05:03 PST  ok    5-7

      Plan  Data from  Shift starts              Shift ends                On Mars
      1-2   sol 0      Mon 2027-01-04 08:30 PST  Mon 2027-01-04 16:30 PST  sol 0 16:03 to sol 0 23:50
      3     sol 2      Wed 2027-01-06 10:00 PST  Wed 2027-01-06 18:00 PST  sol 2 16:14 to sol 3 00:01
      4     sol 3      Thu 2027-01-07 11:15 PST  Thu 2027-01-07 19:15 PST  sol 3 16:48 to sol 4 00:35
      5-7   sol 4      Fri 2027-01-08 11:15 PST  Fri 2027-01-08 19:15 PST  sol 4 16:09 to sol 4 23:57

      Planned together: 1-2, 5-7
      Uncovered: none

      """
  })
}

test "rounding to a minute moves no shift" with scenarios {
  with_tool(() => {
    expect calendar_of(solshift("{weekdays_in_la} --first-sol 4 --sols 2 --round 1m")) == """
      Sol  Sol begins                Data for it arrives       Commands due              Data  Plan
        4  Thu 2027-01-07 18:38 PST  Thu 2027-01-07 10:26 PST  Fri 2027-01-08 04:24 PST  ok    4
        5  Fri 2027-01-08 19:17 PST  Fri 2027-01-08 11:05 PST  Sat 2027-01-09 05:03 PST  ok    5-7

      Plan  Data from  Shift starts              Shift ends                On Mars
      4     sol 3      Thu 2027-01-07 10:26 PST  Thu 2027-01-07 18:26 PST  sol 3 16:00 to sol 3 23:47
      5-7   sol 4      Fri 2027-01-08 11:05 PST  Fri 2027-01-08 19:05 PST  sol 4 16:00 to sol 4 23:47

      Planned together: 5-7
      Uncovered: none

      """
  })
}

test "--round takes just the whole minutes that divide an hour" with scenarios {
  with_tool(() => {
    for minutes in [2, 3, 4, 5, 6, 10, 12, 15, 20, 30, 60] {
      expect solshift("--sols 1 --round {minutes * 60}s").stdout.lines()[4]
        == "Starts are rounded up to {minutes} minutes."
    }

    for round in ["45m", "90s", "0m", "30s", "7m", "1m1ms", "2h", "20000y"] {
      expect solshift("{weekdays} --round {round}") == refused(
        "--round: has to be a whole number of minutes that divides an hour, such as 15m, 30m or 1h"
      )
    }

    for round in ["30", "-30m", "half", "''", "30m1ns"] {
      expect solshift("--round {round}")
        == refused("--round has to be a length of time, such as 15m, 30m or 1h")
    }
  })
}

test "a bare CR ends a line and its comment, so the day off after it is kept" with scenarios {
  with_tool(() => {
    lines =
      "# holidays\roff 2027-01-04\rdata 2 17:00 # moved\r\ndeadline 4 10:00\n# lost\rdata 4 none\r"
    expect calendar_of(with_exceptions(lines, "{weekdays_in_la} --sols 5")) == """
      Sol  Sol begins                Data for it arrives       Commands due              Data  Plan
        1  Mon 2027-01-04 16:39 PST  Mon 2027-01-04 08:27 PST  Tue 2027-01-05 02:25 PST  LATE  UNCOVERED
        2  Tue 2027-01-05 17:19 PST  Tue 2027-01-05 09:06 PST  Wed 2027-01-06 03:04 PST  ok    2
        3  Wed 2027-01-06 17:58 PST  Wed 2027-01-06 10:48 PST  Thu 2027-01-07 03:44 PST  ok    3
        4  Thu 2027-01-07 18:38 PST  Thu 2027-01-07 10:26 PST  Fri 2027-01-08 04:54 PST  ok    4-6
        5  Fri 2027-01-08 19:17 PST  none                      Sat 2027-01-09 05:03 PST  NONE  4-6

      Plan  Data from  Shift starts              Shift ends                On Mars
      2     sol 1      Tue 2027-01-05 09:06 PST  Tue 2027-01-05 17:06 PST  sol 1 16:00 to sol 1 23:47
      3     sol 2      Wed 2027-01-06 10:48 PST  Wed 2027-01-06 18:48 PST  sol 2 17:00 to sol 3 00:47
      4-6   sol 3      Thu 2027-01-07 10:26 PST  Thu 2027-01-07 18:26 PST  sol 3 16:00 to sol 3 23:47

      Planned together: 4-6
      Uncovered: 1

      """
  })
}

test "bad lines are numbered by LF, CRLF and a bare CR alike" with scenarios {
  with_tool(() => {
    lines = "# holidays\roff 2027-01-04\r\r\ndata 3 19:00\n\rdata 3 none\roff 2027-02-30\n"
    expect with_exceptions(lines, weekdays_in_la)
      == bad_line("line 6: it names a sol that an earlier line of its kind named")
  })
}

test "EST and MST are refused, since the staff may have summer time" with scenarios {
  name = each("EST", "MST")
  with_tool(() => {
    expect solshift("{weekdays} --zone {name} --first-sol 180 --sols 1") == refused(
      "--zone doesn't say whether the staff have summer time, so give a place's name, such as America/New_York, America/Denver or America/Phoenix"
    )
  })
}

// Returns the zones that have no summer time, though a place that has it goes by their name for
// part of the year.
fn misleading_zone_names() -> Set<Text> {
  seasons = ["01", "07"].map(month => instant("2027-{month}-15T00:00:00Z").moment())
  var misleading = Set<Text>()
  for place in tzdata.names().filter_map(name => tzdata.load(name)) {
    for season in seasons {
      name = place.offset_at(season).name
      namesake = tzdata.load(name) else continue
      has_summer_time = seasons.any(at => namesake.offset_at(at).dst)
      differs = seasons.any(at => namesake.offset_at(at).seconds != place.offset_at(at).seconds)
      if differs and not has_summer_time { misleading.add(name) }
    }
  }

  misleading
}

test "a zone is refused just if staff who have summer time could take it for theirs"
    with scenarios {
  set_time_limit(120s)

  // The owner accepts these two, though London and Adak go by them in winter.
  refusals = misleading_zone_names().difference(Set.of(["GMT", "HST"]))
  with_tool(() => {
    expect tzdata.names().filter(name => solshift("--zone {name} --sols 1").exit_code != 0)
      == refusals.keys().sorted()
  })
}

test "a start that couldn't be rounded is pointed out" with scenarios {
  with_tool(() => {
    options = "--hours 'mon-fri 07:30-20:00' --zone America/Los_Angeles"
    expect calendar_of(solshift("{options} --first-sol 19 --sols 5 --round 60m")) == """
      Sol  Sol begins                Data for it arrives       Commands due              Data  Plan
       19  Sat 2027-01-23 04:32 PST  Fri 2027-01-22 20:19 PST  Sat 2027-01-23 14:17 PST  LATE  19-20
       20  Sun 2027-01-24 05:11 PST  Sat 2027-01-23 20:59 PST  Sun 2027-01-24 14:57 PST  LATE  19-20
       21  Mon 2027-01-25 05:51 PST  Sun 2027-01-24 21:39 PST  Mon 2027-01-25 15:37 PST  ok    21
       22  Tue 2027-01-26 06:30 PST  Mon 2027-01-25 22:18 PST  Tue 2027-01-26 16:16 PST  ok    22
       23  Wed 2027-01-27 07:10 PST  Tue 2027-01-26 22:58 PST  Wed 2027-01-27 16:56 PST  ok    23

      Plan   Data from  Shift starts              Shift ends                On Mars
      19-20  sol 17     Fri 2027-01-22 08:00 PST  Fri 2027-01-22 16:00 PST  sol 18 04:00 to sol 18 11:47
      21     sol 20     Mon 2027-01-25 07:30 PST  Mon 2027-01-25 15:30 PST  sol 21 01:36 to sol 21 09:23
      22     sol 21     Tue 2027-01-26 08:00 PST  Tue 2027-01-26 16:00 PST  sol 22 01:26 to sol 22 09:13
      23     sol 22     Wed 2027-01-27 08:00 PST  Wed 2027-01-27 16:00 PST  sol 23 00:48 to sol 23 08:35

      Planned together: 19-20
      Uncovered: none
      Not rounded: 21

      """
  })
}

test "a max-plan line on whose sols no plan begins is pointed out" with scenarios {
  with_tool(() => {
    lines = "max-plan 423 18\ndeadline 424-437 none\noff 2028-03-13\n"
    expect calendar_of(with_exceptions(lines, "{weekdays_in_la} --first-sol 421 --sols 18")) == """
      Sol  Sol begins                Data for it arrives       Commands due              Data  Plan
      421  Sat 2028-03-11 05:46 PST  Fri 2028-03-10 21:34 PST  Sat 2028-03-11 15:31 PST  LATE  421-423
      422  Sun 2028-03-12 07:25 PDT  Sat 2028-03-11 22:13 PST  Sun 2028-03-12 17:11 PDT  LATE  421-423
      423  Mon 2028-03-13 08:05 PDT  Sun 2028-03-12 23:53 PDT  Mon 2028-03-13 17:51 PDT  LATE  421-423
      424  Tue 2028-03-14 08:45 PDT  -                         none                      -     UNCOVERED
      425  Wed 2028-03-15 09:24 PDT  -                         none                      -     UNCOVERED
      426  Thu 2028-03-16 10:04 PDT  -                         none                      -     UNCOVERED
      427  Fri 2028-03-17 10:43 PDT  -                         none                      -     UNCOVERED
      428  Sat 2028-03-18 11:23 PDT  -                         none                      -     UNCOVERED
      429  Sun 2028-03-19 12:02 PDT  -                         none                      -     UNCOVERED
      430  Mon 2028-03-20 12:42 PDT  -                         none                      -     UNCOVERED
      431  Tue 2028-03-21 13:22 PDT  -                         none                      -     UNCOVERED
      432  Wed 2028-03-22 14:01 PDT  -                         none                      -     UNCOVERED
      433  Thu 2028-03-23 14:41 PDT  -                         none                      -     UNCOVERED
      434  Fri 2028-03-24 15:20 PDT  -                         none                      -     UNCOVERED
      435  Sat 2028-03-25 16:00 PDT  -                         none                      -     UNCOVERED
      436  Sun 2028-03-26 16:40 PDT  -                         none                      -     UNCOVERED
      437  Mon 2028-03-27 17:19 PDT  -                         none                      -     UNCOVERED
      438  Tue 2028-03-28 17:59 PDT  Tue 2028-03-28 09:47 PDT  Wed 2028-03-29 03:44 PDT  ok    438

      Plan     Data from  Shift starts              Shift ends                On Mars
      421-423  sol 419    Fri 2028-03-10 07:00 PST  Fri 2028-03-10 15:00 PST  sol 420 01:50 to sol 420 09:37
      438      sol 437    Tue 2028-03-28 09:47 PDT  Tue 2028-03-28 17:47 PDT  sol 437 16:00 to sol 437 23:48

      Planned together: 421-423
      Uncovered: 424-437
      Unused max-plan: 423

      """
  })
}

test "unused max-plan lines come last, in order of sols, and aren't merged" with scenarios {
  with_tool(() => {
    lines = "max-plan 7-7 4\nmax-plan 6 4\nmax-plan 2 5\n"
    options = "--hours 'mon-fri 06:00-19:30' --zone America/Los_Angeles --round 60m"
    expect calendar_of(with_exceptions(lines, "{options} --first-sol 6 --sols 2")) == """
      Sol  Sol begins                Data for it arrives       Commands due              Data  Plan
        6  Sat 2027-01-09 19:57 PST  Sat 2027-01-09 11:45 PST  Sun 2027-01-10 05:43 PST  LATE  5-7
        7  Sun 2027-01-10 20:37 PST  Sun 2027-01-10 12:24 PST  Mon 2027-01-11 06:22 PST  LATE  5-7

      Plan  Data from  Shift starts              Shift ends                On Mars
      5-7   sol 4      Fri 2027-01-08 11:05 PST  Fri 2027-01-08 19:05 PST  sol 4 16:00 to sol 4 23:47

      Planned together: 5-7
      Uncovered: none
      Not rounded: 5-7
      Unused max-plan: 6, 7

      """
  })
}

test "an unused max-plan line is listed if it's before the sols shown, but not if it ends after them"
    with scenarios {
  with_tool(() => {
    days_off = "off 2027-01-05..2027-01-07\noff 2027-01-10\noff 2027-01-12..2027-01-14\n"
    lines = "{days_off}max-plan 9-10 5\nmax-plan 2-3 5\nmax-plan 4-5 2\n"
    options = "--sol-length 86400 --data 16:10 --hours 00:00-24:00 --shift 450m --round 60m"
    expect calendar_of(with_exceptions(lines, "{options} --first-sol 5 --sols 5")) == """
      Sol  Sol begins                Data for it arrives       Commands due              Data  Plan
        5  Sat 2027-01-09 00:00 UTC  Fri 2027-01-08 16:10 UTC  Sat 2027-01-09 09:30 UTC  ok    5
        6  Sun 2027-01-10 00:00 UTC  Sat 2027-01-09 16:10 UTC  Sun 2027-01-10 09:30 UTC  ok    6
        7  Mon 2027-01-11 00:00 UTC  Sun 2027-01-10 16:10 UTC  Mon 2027-01-11 09:30 UTC  ok    7
        8  Tue 2027-01-12 00:00 UTC  Mon 2027-01-11 16:10 UTC  Tue 2027-01-12 09:30 UTC  ok    8-10
        9  Wed 2027-01-13 00:00 UTC  Tue 2027-01-12 16:10 UTC  Wed 2027-01-13 09:30 UTC  LATE  8-10

      Plan  Data from  Shift starts              Shift ends                On Mars
      5     sol 4      Fri 2027-01-08 17:00 UTC  Sat 2027-01-09 00:30 UTC  sol 4 17:00 to sol 5 00:30
      6     sol 5      Sat 2027-01-09 16:10 UTC  Sat 2027-01-09 23:40 UTC  sol 5 16:10 to sol 5 23:40
      7     sol 6      Mon 2027-01-11 00:00 UTC  Mon 2027-01-11 07:30 UTC  sol 7 00:00 to sol 7 07:30
      8-10  sol 7      Mon 2027-01-11 16:10 UTC  Mon 2027-01-11 23:40 UTC  sol 7 16:10 to sol 7 23:40

      Planned together: 8-10
      Uncovered: none
      Not rounded: 6, 8-10
      Unused max-plan: 2-3

      """
  })
}
