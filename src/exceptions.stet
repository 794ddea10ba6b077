// Reads the file of exceptions, and applies them to a mission.
part exception_rules

import time
import ./clock_face
import ./mars { Sol, TimeOfSol }
import ./mission { Mission, PlannedSol, SolCount }
import ./schedule {
  Plan, agree_through, have_same_plan, is_best_plan, meets_deadline, plan_ignores_the_future,
}
import ./staff { DatedMinute }
import ./varying { Range, Varying }

// A bad line is kept in its place, so that the first mistake of any kind is the one reported.
pub type Line =
  | blank
  | bad(Mistake)
  | off(days: Range)
  | data_time(sols: Range, TimeOfSol?)
  | deadline_time(sols: Range, TimeOfSol?)
  | max_plan(sols: Range, SolCount)

pub table Mistake | message: LogLine {
  unknown_kind    | "it has to begin with off, data, deadline or max-plan"
  off_form        | "it has to be off DATE or off DATE..DATE"
  data_form       | "it has to be data SOLS TIME"
  deadline_form   | "it has to be deadline SOLS TIME"
  max_plan_form   | "it has to be max-plan SOLS N"
  bad_date        | "a date has to be a real one, written as 2027-11-25"
  bad_sols        | "sols have to be written as 12 or 12-25, from 1 to 4000000, or from 0 for data"
  bad_time        | "the time has to be a Mars time from 00:00 to 23:59:59, or none"
  bad_count       | "a plan has to hold from 1 to 4000000 sols"
  backward_range  | "the range ends before it begins"
  repeated_sol    | "it names a sol that an earlier line of its kind named"
}

// Lines are numbered from 1.
pub data BadLine { number: Int, mistake: Mistake }

const separators = ascii_set(" \t")

// Returns an item for each line of the file, which LF, CRLF or a bare CR may end. Bytes that aren't
// UTF-8 do no harm in a comment, and make a bad line anywhere else.
pub fn read(contents: [u8]) -> List<Line> {
  with_lf = contents.utf8_lossy().replace("\r\n", "\n").replace("\r", "\n")
  with_lf.lines().map(text => read_line(text) catch mistake { :bad(mistake) })
}

fn read_line(text: Str) -> Line {
  match text.cut('#').0.split_in(separators).filter(word => not word.is_empty()) {
    [] => :blank
    ["off", dates] => :off(read_dates(dates))
    ["data", sols, at] => :data_time(read_sols(sols, 0), read_time(at))
    ["deadline", sols, at] => :deadline_time(read_sols(sols, 1), read_time(at))
    ["max-plan", sols, count] => :max_plan(read_sols(sols, 1), read_count(count))
    ["off", ..] => fail Mistake.off_form
    ["data", ..] => fail Mistake.data_form
    ["deadline", ..] => fail Mistake.deadline_form
    ["max-plan", ..] => fail Mistake.max_plan_form
    else => fail Mistake.unknown_kind
  }
}

fn read_dates(text: Str) -> Range {
  (first, last) = text.cut_text("..")
  range(read_date(first), read_date(last else first))
}

fn read_date(text: Str) -> Int {
  time.Date.parse(text)?.day_number() else fail Mistake.bad_date
}

fn read_sols(text: Str, lowest: Sol) -> Range {
  (first, last) = text.cut('-')
  range(read_sol(first, lowest), read_sol(last else first, lowest))
}

fn read_sol(text: Str, lowest: Sol) -> Sol {
  number = text.parse_digits(10) else fail Mistake.bad_sols
  if number < lowest { fail Mistake.bad_sols }
  Sol.of(number) else fail Mistake.bad_sols
}

fn read_time(text: Str) -> TimeOfSol? {
  if text == "none" { return none }
  seconds = clock_face.read(text) else fail Mistake.bad_time
  some(TimeOfSol.of(seconds) else fail Mistake.bad_time)
}

fn read_count(text: Str) -> SolCount {
  number = text.to_int() else fail Mistake.bad_count
  SolCount.of(number) else fail Mistake.bad_count
}

fn range(first: Int, last: Int) -> Range {
  if last < first { fail Mistake.backward_range }
  Range { first, last }
}

// The mission can't have any exceptions yet.
pub fn apply(edit mission: Mission, lines: [Line]) {
  proved require has_just(mission, [])
  claim if succeeds { has_just(mission, lines) and are_alike(mission, old mission) }

  for at, line in lines {
    invariant has_just(mission, lines[..at]) and are_alike(mission, old mission)

    apply_line(edit mission, line) catch mistake { fail BadLine { number: at + 1, mistake } }
  }
}

fn apply_line(edit mission: Mission, line: Line) {
  match line {
    :blank => {}
    :bad(mistake) => fail mistake
    :off(days) => mission.staff.is_day_off.set(days, true)
    :data_time(sols, at) => set_once(edit mission.data_time, sols, at)
    :deadline_time(sols, at) => set_once(edit mission.deadline_time, sols, at)
    :max_plan(sols, count) => set_once(edit mission.max_plan_sols, sols, count)
  }
}

fn set_once<V: Plain + Equal>(edit by_sol: Varying<V>, sols: Range, value: V) {
  if by_sol.is_changed_in(sols) { fail Mistake.repeated_sol }
  by_sol.set(sols, value)
}
