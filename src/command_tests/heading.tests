// What's printed above the calendar.
import server/scenarios { CommandResult, write_file }
import /src/main { heading_of, solshift, with_exceptions, with_tool }

const usual_heading = """
  Sol 0 begins at 2027-01-04T00:00:00Z, and a sol lasts 88775.244147 seconds.
  On Mars, data arrives at 16:00, for commands that are due at the next 09:30.
  On Earth (UTC), a shift takes 8h00m within 07:00-20:00.
  A plan holds at most 3 sols.
  """

test "each option changes just its own part of the heading" with scenarios {
  (option, usually, instead) = each(
    ("--sol-length 86400", "88775.244147", "86400"),
    ("--data 12:25", "16:00", "12:25"),
    ("--deadline 13:00", "09:30", "13:00"),
    ("--zone Asia/Kolkata", "UTC", "Asia/Kolkata"),
    ("--shift 370m", "8h00m", "6h10m"),
    ("--shift 1790m", "8h00m", "29h50m"),
    ("--hours 00:00-24:00", "07:00-20:00", "00:00-24:00"),
    ("--hours 'mon 06:05-22:00'", "07:00-20:00", "mon 06:05-22:00"),
    ("--max-plan 1", "3 sols", "1 sol"),
  )
  with_tool(() => {
    expect heading_of(solshift(option)) == usual_heading.replace(usually, instead)
  })
}

test "the heading has all the hours, and the whole of a long shift" with scenarios {
  with_tool(() => {
    expect solshift("--hours 'mon,wed,fri 6:00-22:00' --hours 22:00-06:00 --shift 30h5m").stdout
      .contains("a shift takes 30h05m within mon,wed,fri 6:00-22:00 and 22:00-06:00.\n")
  })
}

test "the heading ends with any rounding, and then any file of exceptions" with scenarios {
  (step, minutes) = each(
    ("1m", "1 minute"),
    ("15m", "15 minutes"),
    ("30m", "30 minutes"),
    ("60m", "60 minutes"),
    ("1h", "60 minutes"),
  )
  with_tool(() => {
    lines = "off 2027-01-05\ndata 3 16:40\n"
    rounding = "Starts are rounded up to {minutes}."
    source = "Exceptions come from except.txt."
    expect heading_of(solshift("--round {step}")) == "{usual_heading}\n{rounding}"
    expect heading_of(with_exceptions(lines)) == "{usual_heading}\n{source}"
    expect heading_of(with_exceptions(lines, "--round {step}"))
      == "{usual_heading}\n{rounding}\n{source}"
  })
}

test "an empty file only adds to the heading, which has its name as it was given" with scenarios {
  with_tool(() => {
    write_file("no lines.txt", "")
    with_file =
      solshift("").stdout.replace("sols.\n", "sols.\nExceptions come from ./no lines.txt.\n")
    expect solshift("--except './no lines.txt'") == CommandResult { stdout: with_file }
  })
}
