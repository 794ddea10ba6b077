// Reads the file of exceptions, and makes them to a mission.
import time
import ./mars { Sol }
import ./mission { Mission, SolCount }
import ./varying { Range, Varying }

// A bad line is kept in its place, so that the first mistake of any kind is the one reported.
pub type Line = blank | bad(Mistake) | off(Range) | max_plan(Range, SolCount)

pub table Mistake | message: LogLine {
  unknown_kind    | "has to begin with off or max-plan"
  off_form        | "has to be off DATE or off DATE..DATE"
  max_plan_form   | "has to be max-plan SOLS N"
  bad_date        | "a date has to be a real one, written as 2027-11-25"
  bad_sols        | "sols have to be written as 12 or 12-25, from 1 to 4000000"
  bad_count       | "a plan has to hold from 1 to 4000000 sols"
  repeated_sol    | "it names a sol that an earlier line of its kind named"
  backward_range  | "the range ends before it begins"
}

// Lines are numbered from 1.
pub data BadLine { number: Int, mistake: Mistake }

const separators = ascii_set(" \t")

// Returns an item for each line of the file. Bytes that aren't UTF-8 do no harm in a comment, and
// make a bad line anywhere else.
pub fn read(contents: [u8]) -> List<Line> {
  contents.utf8_lossy().lines().map(text => read_line(text) catch mistake { :bad(mistake) })
}

fn read_line(text: Str) -> Line {
  match text.cut('#').0.split_in(separators).filter(word => not word.is_empty()) {
    [] => :blank
    ["off", dates] => :off(read_dates(dates))
    ["max-plan", sols, count] => :max_plan(read_sols(sols), read_count(count))
    ["off", ..] => fail Mistake.off_form
    ["max-plan", ..] => fail Mistake.max_plan_form
    else => fail Mistake.unknown_kind
  }
}

fn read_dates(text: Str) -> Range {
  (first, last) = text.cut_text("..")
  range(read_date(first), read_date(last else first))
}

fn read_date(text: Str) -> Int {
  time.Date.parse(text)?.day_number() else fail Mistake.bad_date
}

fn read_sols(text: Str) -> Range {
  (first, last) = text.cut('-')
  range(read_sol(first), read_sol(last else first))
}

fn read_sol(text: Str) -> Sol {
  number = text.parse_digits(10) else fail Mistake.bad_sols
  if number < 1 { fail Mistake.bad_sols }
  Sol.of(number) else fail Mistake.bad_sols
}

fn read_count(text: Str) -> SolCount {
  number = text.to_int() else fail Mistake.bad_count
  SolCount.of(number) else fail Mistake.bad_count
}

fn range(first: Int, last: Int) -> Range {
  if last < first { fail Mistake.backward_range }
  Range { first, last }
}

pub fn apply(edit mission: Mission, lines: [Line]) {
  for at, line in lines {
    apply_line(edit mission, line) catch mistake { fail BadLine { number: at + 1, mistake } }
  }
}

fn apply_line(edit mission: Mission, line: Line) {
  match line {
    :blank => {}
    :bad(mistake) => fail mistake
    :off(days) => mission.staff.is_day_off.set(days, true)
    :max_plan(sols, count) => set_once(edit mission.max_plan_sols, sols, count)
  }
}

fn set_once<V: Plain + Equal>(edit by_sol: Varying<V>, sols: Range, value: V) {
  if by_sol.is_changed_in(sols) { fail Mistake.repeated_sol }
  by_sol.set(sols, value)
}
