// Reads the lengths of time that --shift and --round take.
import cli
import time

// A Duration that's read just as `cli` reads one, but whose refusal suggests `E`'s examples. Those
// of `cli`, such as 250ms, would be refused in their turn.
pub data Length<E> { duration: Duration }

pub trait Examples { const values: Str }

pub type ShiftExamples {}
pub type RoundExamples {}

ShiftExamples is Examples { values = "8h or 7h30m" }
RoundExamples is Examples { values = "15m, 30m or 1h" }

pub type ShiftOption = Length<ShiftExamples>
  where lasts_whole_minutes(it.duration), "has to be a whole number of minutes, from 1m"

pub type RoundOption = Length<RoundExamples>
  where lasts_whole_minutes(it.duration) and 60 % (it.duration / 1m) == 0,
    "has to be a whole number of minutes that divides an hour, such as 15m, 30m or 1h"

fn lasts_whole_minutes(duration: Duration) -> Bool {
  duration >= 1m and duration.micros() % 60_000_000 == 0
}

pub Length<E> is Shown {
  fn text(self) -> Text {
    is_whole_hours = @duration.micros() % 1h.micros() == 0
    if is_whole_hours { "{@duration / 1h}h" } else { time.format_duration(@duration) }
  }
}

// A command line that has nothing but a Duration, since `cli` can't read one by itself.
data DurationLine { duration: Duration }

DurationLine is cli.Cli

pub Length<E: Examples> is FromText {
  misfit = "has to be a length of time, such as {E.values}"

  // This goes through `cli`, since `time.parse_duration` would round 8h1ns down to a whole 8h.
  fn read(text: Str) -> Length<E>? {
    line = cli.parse<DurationLine>("solshift", ["--duration={text}"]) catch _ { return none }
    Length { duration: line.duration }
  }
}
