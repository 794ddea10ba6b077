import ./helpers { utc }

fn day(date: Str) -> Int { utc("{date} 00:00") / (24 * 60) }
fn off(first: Str, last: Str) -> Line { :off(Range { first: day(first), last: day(last) }) }

test "days off are one date, or a range of them" {
  expect read("off 2028-02-29") == [off("2028-02-29", "2028-02-29")]
  expect read("off 2027-12-24..2027-12-24") == [off("2027-12-24", "2027-12-24")]
  expect read("off 0000-01-01..9999-12-31") == [off("0000-01-01", "9999-12-31")]
}

test "spaces, tabs, comments, CRLF and a byte-order mark are skipped, and each line is counted" {
  holiday = off("2027-11-25", "2027-11-25")
  expect read("") == []
  expect read("\u{feff}# Holidays\r\n\r\n \t\n\toff \t2027-11-25 \r\noff 2027-11-25#off # again")
    == [:blank, :blank, :blank, holiday, holiday]
}

test "only a comment may have bytes that aren't UTF-8" {
  expect read(concat(["# No", [u8(0xeb)], "l"])) == [:blank]
  expect read(concat(["off 2027-12-25", [u8(0xeb)]])) == [:bad(:bad_date)]
}

test "a mistaken day off is a bad line" {
  expect read(each("holiday 2027-11-25", "OFF 2027-11-25", "off\u{c}2027-11-25", "2027-11-25"))
    == [:bad(:unknown_kind)]
  expect read(each("off", "off # 2027-11-25", "off 2027-11-25 .. 2027-11-26")) == [:bad(:off_form)]
  expect read("off 2027-11-26..2027-11-25") == [:bad(:backward_range)]
  dates = each(
    "2027-02-29",
    "2027-13-01",
    "2027-1-5",
    "20271125",
    "2027-11-25..",
    "..2027-11-25",
    "2027-11-25...2027-11-26",
    "2027-11-25..2027-11-26..2027-11-27",
    "2027-11-25T00:00:00Z",
  )
  expect read("off {dates}") == [:bad(:bad_date)]
}
