// Runs the real main on a simulated machine. The tests in command_tests/ share these helpers, and
// have a file for each subject.
import server/scenarios { CommandResult, run_command, write_file }

pub const usual: List<(Text, Text)> = [
  ("sol-length", "88775.244147"),
  ("start", "2027-01-04T00:00:00Z"),
  ("data", "16:00"),
  ("deadline", "09:30"),
  ("hours", "07:00-20:00"),
]

pub const weekdays = "--hours 'mon-fri 07:00-20:00'"
pub const weekdays_in_la = "{weekdays} --zone America/Los_Angeles"

pub fn with_tool(scene: fn()) { scenarios.run(main, autostart: false, scene) }

// Runs the command with these options, and with the usual ones that they don't replace.
pub fn solshift(options: Str) -> CommandResult {
  others = usual
    .filter(((name, _)) => not options.contains("--{name} "))
    .map(((name, value)) => "--{name} {value}")
  run_command("{others.join(" ")} {options}")
}

// Runs it with a file of these exceptions too.
pub fn with_exceptions(lines: Str, options: Str = "") -> CommandResult {
  write_file("except.txt", lines)
  solshift("--except except.txt {options}")
}

// Returns the heading and all that's printed below it. The run has to have succeeded.
fn halves(result: CommandResult) -> (Text, Text) {
  expect result.exit_code == 0 and result.stderr == ""
  (above, below) = result.stdout.cut_text("\n\n")
  (above, below else panic("there's no heading"))
}

pub fn heading_of(result: CommandResult) -> Text { halves(result).0 }
pub fn calendar_of(result: CommandResult) -> Text { halves(result).1 }

pub fn refused(message: Str) -> CommandResult {
  CommandResult { exit_code: 2, stderr: "solshift: {message} (see --help)\n" }
}

pub fn bad_line(message: Str) -> CommandResult {
  CommandResult { exit_code: 2, stderr: "solshift: --except, {message}\n" }
}

test "README.md's example, with a weekend and late data" with scenarios {
  with_tool(() => {
    result = solshift("{weekdays_in_la} --max-plan 2 --first-sol 4 --sols 6")
    expect result == CommandResult {
      stdout: """
        Sol 0 begins at 2027-01-04T00:00:00Z, and a sol lasts 88775.244147 seconds.
        On Mars, data arrives at 16:00, for commands that are due at the next 09:30.
        On Earth (America/Los_Angeles), a shift takes 8h00m within mon-fri 07:00-20:00.
        A plan holds at most 2 sols.

        Sol  Sol begins                Data for it arrives       Commands due              Data  Plan
          4  Thu 2027-01-07 18:38 PST  Thu 2027-01-07 10:26 PST  Fri 2027-01-08 04:24 PST  ok    4
          5  Fri 2027-01-08 19:17 PST  Fri 2027-01-08 11:05 PST  Sat 2027-01-09 05:03 PST  ok    5-6
          6  Sat 2027-01-09 19:57 PST  Sat 2027-01-09 11:45 PST  Sun 2027-01-10 05:43 PST  LATE  5-6
          7  Sun 2027-01-10 20:37 PST  Sun 2027-01-10 12:24 PST  Mon 2027-01-11 06:22 PST  LATE  UNCOVERED
          8  Mon 2027-01-11 21:16 PST  Mon 2027-01-11 13:04 PST  Tue 2027-01-12 07:02 PST  LATE  8
          9  Tue 2027-01-12 21:56 PST  Tue 2027-01-12 13:44 PST  Wed 2027-01-13 07:41 PST  LATE  9

        Plan  Data from  Shift starts              Shift ends                On Mars
        4     sol 3      Thu 2027-01-07 10:26 PST  Thu 2027-01-07 18:26 PST  sol 3 16:00 to sol 3 23:47
        5-6   sol 4      Fri 2027-01-08 11:05 PST  Fri 2027-01-08 19:05 PST  sol 4 16:00 to sol 4 23:47
        8     sol 6      Mon 2027-01-11 07:00 PST  Mon 2027-01-11 15:00 PST  sol 7 10:06 to sol 7 17:53
        9     sol 7      Tue 2027-01-12 07:00 PST  Tue 2027-01-12 15:00 PST  sol 8 09:27 to sol 8 17:14

        Planned together: 5-6
        Uncovered: 7

        """,
    }
  })
}
