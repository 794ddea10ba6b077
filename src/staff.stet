// Finds when the staff can work a shift. A minute is permitted if the clock on their wall shows a
// permitted time during it, and a date that isn't a day off. That settles what happens on the
// nights when the clocks change.
import zone { Zone }
import ./hours { Period, TimeOfWeek, minutes_per_day, minutes_per_week }
import ./mars { Minute }
import ./varying { Range, Varying }

// Minutes are counted from 1 January 1970, which was a Thursday.
const epoch_in_week = 3 * 24 * 60

// The years 0 to 9999, which are the ones that have dates and time zones.
pub const first_minute = -62_167_219_200 / 60
pub const last_minute = 253_402_300_799 / 60
pub type DatedMinute = Minute where first_minute <= it <= last_minute

pub type ShiftLength = Int where 1 <= it <= last_minute - first_minute
pub type RoundMinutes = Int where 1 <= it <= 60 and 60 % it == 0

pub data Staff {
  periods: List<Period>,
  is_day_off: Varying<Bool>,  // by the day's number, counted from 1 January 1970
  zone: Zone,
  shift_minutes: ShiftLength,
  round_minutes: RoundMinutes,  // with 1, every time is round
}

// The minute `end` is the first one after the shift.
pub data Shift { start: DatedMinute, end: DatedMinute }

pub fn moment(minute: DatedMinute) -> Moment { Moment.from_seconds(minute * 60) }

// Returns what the clock on the wall shows, in minutes since it showed the beginning of 1970.
fn Staff.wall_clock(self, minute: DatedMinute) -> Int {
  // It's the zone's own date, weekday and time of day, wherever there's a local date.
  spec local = @zone.to_local(moment(minute))
  spec local_seconds = minute * 60 + @zone.offset_at(moment(minute)).seconds
  claim if first_minute * 60 <= local_seconds <= last_minute * 60 {
    time_of_week(result)
      == ((local.date.weekday() - 1) * 24 + local.time.hour) * 60 + local.time.minute
  }

  claim if first_minute * 60 <= local_seconds <= last_minute * 60 {
    day_number(result) == local.date.day_number()
  }

  minute + @zone.offset_at(moment(minute)).seconds.floor_div(60)
}

fn time_of_week(shown: Int) -> TimeOfWeek { (shown + epoch_in_week).floor_mod(minutes_per_week) }
fn day_number(shown: Int) -> Int { shown.floor_div(minutes_per_day) }

// The number of the day whose date the clock shows.
pub spec fn Staff.day_at(self, minute: DatedMinute) -> Int { day_number(@wall_clock(minute)) }

pub spec fn Staff.may_work(self, minute: Int) -> Bool {
  first_minute <= minute <= last_minute
    and not @is_day_off.on(@day_at(minute))
    and any period in @periods { period.covers(time_of_week(@wall_clock(minute))) }
}

// Whether every minute of a shift that starts then is permitted.
pub spec fn Staff.may_start(self, start: Int) -> Bool {
  every minute in start..start + @shift_minutes { @may_work(minute) }
}

// Whether any shift can start at `from` or later, and end by `by`.
pub spec fn Staff.has_time(self, from: Int, by: Int) -> Bool {
  any start in from..=by - @shift_minutes { @may_start(start) }
}

// Returns the first minute at which the clocks may have changed, or else `limit`.
fn Staff.next_clock_change(self, after: DatedMinute, limit: DatedMinute) -> DatedMinute {
  require after < limit
  claim after < result <= limit
  claim every minute in after..result { @wall_clock(minute) == @wall_clock(after) + minute - after }

  change = @zone.next_change(moment(after)) else return limit
  min(change.micros().ceil_div(60_000_000), limit)
}

// Returns whether `from` is permitted, and a later minute up to which that stays the same.
fn Staff.stretch(self, from: DatedMinute, limit: DatedMinute) -> (Bool, DatedMinute) {
  require from < limit
  claim from < result.1 <= limit
  claim every minute in from..result.1 { @may_work(minute) == result.0 }

  shown = @wall_clock(from)
  var end = @next_clock_change(from, limit)

  // This is the program's busiest function, so it only works out dates if there are days off.
  if not @is_day_off.is_always(false) {
    days = Range { first: day_number(shown), last: day_number(shown + end - 1 - from) }
    end = min(end, from + (@is_day_off.steady_through(days) + 1) * minutes_per_day - shown)
    if @is_day_off.on(days.first) { return (false, end) }
  }

  now = time_of_week(shown)
  spec working_days_end = end
  for at, period in @periods {
    invariant from < end <= working_days_end
    invariant every seen in @periods[..at] { end <= from + seen.steady_for(now) }

    end = min(end, from + period.steady_for(now))
  }

  (@periods.any(period => period.covers(now)), end)
}

// Returns the earliest shift that starts at `from` or later, and ends by `by`.
pub fn Staff.earliest_shift(self, from: DatedMinute, by: DatedMinute) -> Shift? {
  claim (result is not none) == @has_time(from, by)
  claim if result is some(shift) {
    from <= shift.start
      and shift.end == shift.start + @shift_minutes
      and shift.end <= by
      and @may_start(shift.start)
  }

  claim if result is some(shift) {
    every start in from..shift.start { not @may_start(start) }
  }

  var start = from, checked = from
  while start + @shift_minutes <= by {
    invariant from <= start <= checked
    invariant every minute in start..checked { @may_work(minute) }

    // Any earlier start would run into a forbidden minute, which makes this shift the earliest.
    invariant every earlier in from..start { not @may_start(earlier) }

    end = start + @shift_minutes
    if checked >= end { return Shift { start, end } }
    (is_permitted, stretch_end) = @stretch(checked, by)
    if not is_permitted { start = stretch_end }
    checked = stretch_end
  }

  none
}

// Returns the latest start of a shift that ends by `by`, given one such start. It halves the time
// that's left to search, since a conjunction may be very long.
pub fn Staff.latest_start(self, known: DatedMinute, by: DatedMinute) -> DatedMinute {
  proved require @may_start(known) and known + @shift_minutes <= by
  claim known <= result <= by - @shift_minutes and @may_start(result)
  claim every start in result + 1..=by - @shift_minutes { not @may_start(start) }

  var latest = known, too_late = by - @shift_minutes + 1
  while latest + 1 < too_late {
    // A shift can start at `latest`.
    invariant known <= latest < too_late <= by - @shift_minutes + 1 and @may_start(latest)

    // None can from `too_late` on.
    invariant every start in too_late..=by - @shift_minutes { not @may_start(start) }

    middle = latest + (too_late - latest) / 2
    if @earliest_shift(middle, too_late - 1 + @shift_minutes) is some(shift) {
      latest = shift.start
    } else {
      too_late = middle
    }
  }

  latest
}

// Whether the minutes past the hour, on the staff's clock, are a multiple of `round_minutes`.
pub spec fn Staff.is_round(self, minute: DatedMinute) -> Bool {
  spec local_seconds = minute * 60 + @zone.offset_at(moment(minute)).seconds
  claim if first_minute * 60 <= local_seconds <= last_minute * 60 {
    result == (@zone.to_local(moment(minute)).time.minute % @round_minutes == 0)
  }

  @wall_clock(minute).floor_mod(60) % @round_minutes == 0
}

// Returns the minutes until a clock that shows this time shows a round one, if it isn't changed.
fn minutes_to_round(shown: Int, step: RoundMinutes) -> Int {
  claim 0 <= result < step
  claim every later in shown..=shown + result {
    (later.floor_mod(60) % step == 0) == (later == shown + result)
  }

  (-shown).floor_mod(step)
}

pub fn Staff.shows_round_time(self, minute: DatedMinute) -> Bool {
  claim result == @is_round(minute)

  @wall_clock(minute).floor_mod(@round_minutes) == 0
}

// Returns the first round time in `from..limit`.
pub fn Staff.next_round_time(self, from: DatedMinute, limit: DatedMinute) -> DatedMinute? {
  claim if result is some(round) { from <= round < limit and @is_round(round) }
  claim every minute in from..(result else limit) { not @is_round(minute) }

  var now = from
  while now < limit {
    // No jump passes over a round time.
    invariant from <= now and every minute in from..now { not @is_round(minute) }

    wait = minutes_to_round(@wall_clock(now), @round_minutes)
    if wait == 0 { return now }

    // The clocks may change by part of an hour, which moves the round times.
    now = @next_clock_change(now, min(now + wait, limit))
  }

  none
}
