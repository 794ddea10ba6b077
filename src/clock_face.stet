// Reads and writes times of day, which look the same on Earth and on Mars.

pub const seconds_per_day = 24 * 60 * 60

// Since midnight, up to and including the next one.
pub type Seconds = Int where 0 <= it <= seconds_per_day

// Reads HH:MM or HH:MM:SS, from 00:00 to 24:00. The hour may have one digit.
pub fn read(text: Str) -> Seconds? {
  (hour, rest) = text.cut(':')
  (minute, second) = (try rest).cut(':')
  if hour.size > 2 { return none }
  hours = try hour.parse_digits(10)
  Seconds.of(
    hours * 3600 + (try read_sixtieths(minute)) * 60 + try read_sixtieths(second else "00")
  )
}

fn read_sixtieths(text: Str) -> Int? {
  number = try text.parse_digits(10)
  if text.size == 2 and number < 60 { number } else { none }
}

// Writes HH:MM, and adds the seconds if there are any.
pub fn text(seconds: Seconds) -> Text {
  minutes = "{(seconds / 3600).zero_pad(2)}:{(seconds / 60 % 60).zero_pad(2)}"
  if seconds % 60 == 0 { minutes } else { "{minutes}:{(seconds % 60).zero_pad(2)}" }
}

expect read("9:30") == 9 * 3600 + 30 * 60
expect read("24:00") == seconds_per_day
expect text(16 * 3600 + 5) == "16:00:05"

test "a time reads back as it was written" (seconds: Seconds) {
  expect read(text(seconds)) == seconds
}

test "anything else is refused" {
  expect read(each("", "9", "9:3", "9:60", "24:01", "25:00", "-1:00", "009:00", "9:30pm")) is none
  expect read(each("9:30:", "9:30:60", "24:00:01", "9:30:00:00", "9:30:00.5", " 9:30")) is none
}
