// Reads the file of exceptions, and makes them to a mission.
import time
import ./mission { Mission }
import ./varying { Range }

// A bad line is kept in its place, so that the first mistake of any kind is the one reported.
pub type Line = blank | bad(Mistake) | off(Range)

pub table Mistake | message: LogLine {
  unknown_kind    | "has to begin with off"
  off_form        | "has to be off DATE or off DATE..DATE"
  bad_date        | "a date has to be a real one, written as 2027-11-25"
  backward_range  | "the range ends before it begins"
}

// Lines are numbered from 1.
pub data BadLine { number: Int, mistake: Mistake }

const separators = ascii_set(" \t")

// Returns an item for each line of the file. Bytes that aren't UTF-8 do no harm in a comment, and
// make a bad line anywhere else.
pub fn read(contents: [u8]) -> List<Line> {
  contents.utf8_lossy().lines().map(text => read_line(text) catch mistake { :bad(mistake) })
}

fn read_line(text: Str) -> Line {
  match text.cut('#').0.split_in(separators).filter(word => not word.is_empty()) {
    [] => :blank
    ["off", dates] => :off(read_dates(dates))
    ["off", ..] => fail Mistake.off_form
    else => fail Mistake.unknown_kind
  }
}

fn read_dates(text: Str) -> Range {
  (first, last) = text.cut_text("..")
  range(read_date(first), read_date(last else first))
}

fn read_date(text: Str) -> Int {
  time.Date.parse(text)?.day_number() else fail Mistake.bad_date
}

fn range(first: Int, last: Int) -> Range {
  if last < first { fail Mistake.backward_range }
  Range { first, last }
}

pub fn apply(edit mission: Mission, lines: [Line]) {
  for at, line in lines {
    apply_line(edit mission, line) catch mistake { fail BadLine { number: at + 1, mistake } }
  }
}

fn apply_line(edit mission: Mission, line: Line) {
  match line {
    :blank => {}
    :bad(mistake) => fail mistake
    :off(days) => mission.staff.is_day_off.set(days, true)
  }
}
