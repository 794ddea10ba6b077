// The staff's permitted hours, as a weekly pattern on the wall clock. It knows nothing of zones.
import ./clock_face

pub const minutes_per_day = 24 * 60
pub const minutes_per_week = 7 * minutes_per_day

type Weekday = mon | tue | wed | thu | fri | sat | sun

// In minutes since Monday began.
pub type TimeOfWeek = Int where 0 <= it < minutes_per_week
pub type PeriodLength = Int where 1 <= it <= minutes_per_day

// A stretch that comes every week. It may run on past Sunday into Monday.
pub data Period { start: TimeOfWeek, minutes: PeriodLength }

// Whether the period includes the minute that begins at this time.
pub fn Period.covers(self, now: TimeOfWeek) -> Bool {
  claim result == (@start <= now < @start + @minutes or now + minutes_per_week < @start + @minutes)

  (now - @start).floor_mod(minutes_per_week) < @minutes
}

// Returns the minutes until the period next opens or closes.
pub fn Period.steady_for(self, now: TimeOfWeek) -> Int {
  claim 1 <= result <= minutes_per_week
  claim every later in 0..result { @covers((now + later) % minutes_per_week) == @covers(now) }

  since_start = (now - @start).floor_mod(minutes_per_week)
  if since_start < @minutes { @minutes - since_start } else { minutes_per_week - since_start }
}

// Permitted hours as a planner writes them, such as "08:00-20:00" or "mon-wed,fri 22:00-06:00".
// Hours that pass midnight belong to the day on which they begin.
pub type Hours { written: Text, pub readonly periods: List<Period> }

pub Hours is Shown {
  fn text(self) -> Text { @written }
}

pub Hours is FromText {
  misfit = `has to be Earth hours, such as 08:00-20:00 or "mon-fri 22:00-06:00"`

  fn read(text: Str) -> Hours? {
    (days, times) = match text.words().list() {
      [only_times] => ("mon-sun", only_times)
      [some_days, their_times] => (some_days, their_times)
      else => return none
    }

    (start, minutes) = try read_times(times)
    periods =
      (try read_days(days)).map(day => Period { start: day * minutes_per_day + start, minutes })
    Hours { written: text.words().list().join(" "), periods }
  }
}

// Returns the first minute of the day, and the length. A range such as 08:00-08:00 is refused,
// since it could mean all day or never.
fn read_times(text: Str) -> (Int, PeriodLength)? {
  (opens, closes) = text.cut('-')
  start = try read_minute(opens)
  end = try read_minute(try closes)
  if start == end or start == minutes_per_day { return none }
  (start, if start < end { end - start } else { end + minutes_per_day - start })
}

fn read_minute(text: Str) -> Int? {
  seconds = try clock_face.read(text)
  if seconds % 60 == 0 { seconds / 60 } else { none }
}

// Returns days after Monday. A range may pass Sunday, as sat-tue does.
fn read_days(text: Str) -> List<Int>? {
  var days = List<Int>()
  for range in text.lower_ascii().split(',') {
    (first_name, last_name) = range.cut('-')
    first = Int(try Weekday.from_name(first_name))
    last = Int(try Weekday.from_name(last_name else first_name))
    for later in 0..=(last - first).floor_mod(7) { days.push_unique((first + later) % 7) }
  }

  days
}
