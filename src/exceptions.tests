import ./helpers { office, utc }

fn day(date: Str) -> Int { utc("{date} 00:00") / (24 * 60) }
fn off(first: Str, last: Str) -> Line { :off(Range { first: day(first), last: day(last) }) }

test "days off are one date, or a range of them" {
  expect read("off 2028-02-29") == [off("2028-02-29", "2028-02-29")]
  expect read("off 2027-12-24..2027-12-24") == [off("2027-12-24", "2027-12-24")]
  expect read("off 0000-01-01..9999-12-31") == [off("0000-01-01", "9999-12-31")]
}

test "spaces, tabs, comments, CRLF and a byte-order mark are skipped, and each line is counted" {
  holiday = off("2027-11-25", "2027-11-25")
  expect read("") == []
  expect read("\u{feff}# Holidays\r\n\r\n \t\n\toff \t2027-11-25 \r\noff 2027-11-25#off # again")
    == [:blank, :blank, :blank, holiday, holiday]
}

table LineEnd | text: Str {
  lf          | "\n"
  crlf        | "\r\n"
  cr          | "\r"
}

type Sample = empty | spaces | comment | not_utf8 | holiday | commented | mistaken

// Returns a line without its end, and what it means.
fn Sample.line(self) -> (List<u8>, Line) {
  match self {
    :empty => ([], :blank)
    :spaces => (concat([" \t"]), :blank)
    :comment => (concat(["# off 2027-01-01"]), :blank)
    :not_utf8 => (concat(["# caf", [u8(0xe9)]]), :blank)
    :holiday => (concat(["off 2027-11-25"]), off("2027-11-25", "2027-11-25"))
    :commented => (concat(["max-plan 3 9 #"]), :max_plan(sols(3, 3), 9))
    :mistaken => (concat(["off"]), :bad(:off_form))
  }
}

test "each line is read in its place, whichever line end the file is saved with" (
  samples: List<Sample>,
) {
  end = each(LineEnd.all)
  contents = samples.flat_map(sample => concat([sample.line().0, end.text]))
  expect read(contents) == samples.map(sample => sample.line().1)
}

test "line ends may be mixed, and the last may be left out" (
  ended: List<(Sample, LineEnd)>,
  last: Sample,
) {
  var contents = concat([each("", "\u{feff}")]), meant = List<Line>()
  for (sample, end) in ended {
    completes_crlf = contents.ends_with("\r") and sample is :empty and end is :lf
    if not completes_crlf { meant.push(sample.line().1) }
    contents += concat([sample.line().0, end.text])
  }

  if last is not :empty { meant.push(last.line().1) }
  expect read(contents + last.line().0) == meant
}

test "only a comment may have bytes that aren't UTF-8" {
  expect read(concat(["# No", [u8(0xeb)], "l"])) == [:blank]
  expect read(concat(["off 2027-12-25", [u8(0xeb)]])) == [:bad(:bad_date)]
}

test "a mistaken day off is a bad line" {
  expect read(each("holiday 2027-11-25", "OFF 2027-11-25", "off\u{c}2027-11-25", "2027-11-25"))
    == [:bad(:unknown_kind)]
  expect read(each("off", "off # 2027-11-25", "off 2027-11-25 .. 2027-11-26")) == [:bad(:off_form)]
  expect read("off 2027-11-26..2027-11-25") == [:bad(:backward_range)]
  dates = each(
    "2027-02-29",
    "2027-13-01",
    "2027-1-5",
    "20271125",
    "2027-11-25..",
    "..2027-11-25",
    "2027-11-25...2027-11-26",
    "2027-11-25..2027-11-26..2027-11-27",
    "2027-11-25T00:00:00Z",
  )
  expect read("off {dates}") == [:bad(:bad_date)]
}

fn sols(first: Int, last: Int) -> Range { Range { first, last } }

test "a long plan is for one sol, or a range of them" {
  expect read("max-plan 12 1") == [:max_plan(sols(12, 12), 1)]
  expect read("max-plan 1-4000000 4000000") == [:max_plan(sols(1, 4_000_000), 4_000_000)]
  expect read("max-plan 07-7 +05") == [:max_plan(sols(7, 7), 5)]
}

test "a mistaken long plan is a bad line" {
  expect read(each("max-plan", "max-plan 12", "max-plan 12 - 25 3")) == [:bad(:max_plan_form)]
  expect read("max-plan 25-12 3") == [:bad(:backward_range)]
  expect read("max-plan 12 {each("0", "-1", "4000001", "3.0", "none")}") == [:bad(:bad_count)]
  written =
    each("0", "0-3", "1-4000001", "-1", "+1", "12-", "1-2-3", "1..3", "99999999999999999999")
  expect read("max-plan {written} 3") == [:bad(:bad_sols)]
}

fn applied(text: Str) -> Mission {
  var mission = office()
  apply(edit mission, read(text))
  mission
}

test "ranges of sols may touch, and days off may overlap" {
  mission = applied("max-plan 4-5 7\nmax-plan 2-3 1\noff 1970-01-03\noff 1970-01-02..1970-01-04")
  expect List.filled_by(7, sol => mission.max_plan_sols.on(sol)) == [3, 3, 1, 1, 7, 7, 3]
  expect List.filled_by(5, at => mission.staff.is_day_off.on(at))
    == [false, true, true, true, false]
}

test "a sol can't be named twice, even with the same value or the usual one" {
  again = each("10", "20", "15", "1-10", "20-30", "1-30", "10-20")
  expect applied("max-plan 10-20 3\n\nmax-plan {again} 3\nnonsense") fails BadLine {
    number: 3,
    mistake: :repeated_sol,
  }
}

test "the first bad line is the one reported" {
  expect applied("max-plan 1 3\nnonsense\nmax-plan 1 3") fails BadLine {
    number: 2,
    mistake: :unknown_kind,
  }
}

test "data and deadlines move to a Mars time, or don't come at all" {
  expect read("data 0-4000000 none") == [:data_time(sols(0, 4_000_000), none)]
  expect read("data 3 9:30") == [:data_time(sols(3, 3), 9 * 3600 + 30 * 60)]
  expect read("deadline 1-2 23:59:59") == [:deadline_time(sols(1, 2), 86_399)]
  expect read("deadline 7 none") == [:deadline_time(sols(7, 7), none)]
}

test "a mistaken time is a bad line" {
  expect read(each("data 3", "data 3 9:30 pm")) == [:bad(:data_form)]
  expect read(each("deadline none", "deadline 3 none none")) == [:bad(:deadline_form)]
  expect read(each("deadline 0 9:30", "data -1 9:30", "data 4000001 none")) == [:bad(:bad_sols)]
  expect read("{each("data", "deadline")} 3 {each("24:00", "9", "9:60", "None", "-")}")
    == [:bad(:bad_time)]
}

test "a sol may be named once by each kind of line" {
  each_kind = "data 5 none\ndeadline 5 1:00\nmax-plan 5 2\n"
  expect applied(each_kind + each("data 4-5 1:00", "deadline 5-6 1:00")) fails BadLine {
    number: 4,
    mistake: :repeated_sol,
  }
}
