// Lets tests write Earth times as text.
import time

pub fn instant(text: Str) -> time.Timestamp {
  time.Timestamp.parse(text) catch _ { panic("a test has a bad timestamp") }
}

// Takes a time in UTC, such as "2027-01-04 08:00".
pub fn utc(text: Str) -> Int { instant("{text}:00Z").moment().seconds() / 60 }
