// Converts between a lander's clock and Earth's.
//
// Every conversion starts from the beginning of sol 0, is exact until its last step, and rounds
// just once there. So no error can build up from one sol to the next.
import time

// A Mars hour is a 24th of a sol, and it divides into minutes and seconds as ours does.
const mars_seconds_per_sol = 86_400

// A tick is an 86,400th of a nanosecond. A sol is a whole number of nanoseconds, so both a Mars
// second and an Earth minute are whole numbers of ticks.
const ticks_per_nanosecond = mars_seconds_per_sol
const ticks_per_second = 1_000_000_000 * ticks_per_nanosecond
const ticks_per_minute = 60 * ticks_per_second

// An instant on Earth, in whole minutes since 1970 began in UTC.
pub type Minute = Int

// Dates end with the year 9999, and fewer sols than this fit before then.
pub const max_sol = 4_000_000
pub type Sol = Int where 0 <= it <= max_sol

// A time of day on Mars, in Mars seconds since midnight.
pub type TimeOfSol = Int where 0 <= it < mars_seconds_per_sol

pub type EarthSeconds = Decimal(9)

// The lower limit catches a length that was given in hours or minutes.
pub type SolLength = EarthSeconds
  where it >= 86_400, "has to be in seconds, and at least an Earth day (86400)"

type UnixSeconds = Int where -62_167_219_200 <= it <= 253_402_300_799
type Nanoseconds = Int where 0 <= it < 1_000_000_000

pub data MarsTime { sol: Sol, time: TimeOfSol }

pub fn MarsTime.is_before(self, other: MarsTime) -> Bool {
  @sol < other.sol or (@sol == other.sol and @time < other.time)
}

pub type Clock { start_seconds: UnixSeconds, start_nanoseconds: Nanoseconds, sol_length: SolLength }

// `start` is the midnight on Mars at which sol 0 begins.
pub fn Clock.new(start: time.Timestamp, sol_length: SolLength) -> Clock {
  claim result.is_set_to(start, sol_length)

  (start_seconds, start_nanoseconds) = start.to_parts()
  Clock { start_seconds, start_nanoseconds, sol_length }
}

// The true instant of a Mars time, in ticks since 1970, with no rounding.
pub spec fn Clock.exact(self, at: MarsTime) -> Int {
  start = (@start_seconds * 1_000_000_000 + @start_nanoseconds) * 86_400
  start + at.sol * @sol_length.units * 86_400 + at.time * @sol_length.units
}

// Whether every Mars time is worked out from all the digits of this start and this length.
pub spec fn Clock.is_set_to(self, start: time.Timestamp, sol_length: SolLength) -> Bool {
  (seconds, nanoseconds) = start.to_parts()
  every at: MarsTime {
    @exact(at)
      == (seconds * 1_000_000_000 + nanoseconds) * 86_400
        + (at.sol * 86_400 + at.time) * sol_length.units
  }
}

// Mars times come in the same order on Earth.
pub proof fn keeps_order(clock: Clock, one: MarsTime, other: MarsTime) {
  about clock.exact(one), clock.exact(other)
  claim one.is_before(other) == (clock.exact(one) < clock.exact(other))
}

// An Earth minute, in ticks since 1970.
pub spec fn exact_minute(minute: Int) -> Int { minute * 60 * 1_000_000_000 * 86_400 }

fn Clock.start_ticks(self) -> i128 {
  i128(@start_seconds) * ticks_per_second + @start_nanoseconds * ticks_per_nanosecond
}

fn Clock.ticks(self, at: MarsTime) -> i128 {
  claim result == @exact(at)

  mars_seconds = at.sol * mars_seconds_per_sol + at.time
  @start_ticks() + i128(mars_seconds) * @sol_length.units
}

pub fn Clock.minute_at_or_before(self, at: MarsTime) -> Minute {
  claim exact_minute(result) <= @exact(at) < exact_minute(result + 1)
  claim never panics

  Int(@ticks(at).floor_div(ticks_per_minute))
}

pub fn Clock.minute_at_or_after(self, at: MarsTime) -> Minute {
  claim exact_minute(result - 1) < @exact(at) <= exact_minute(result)
  claim never panics

  Int((@ticks(at) + ticks_per_minute - 1).floor_div(ticks_per_minute))
}

// Returns what the lander's clock shows at this minute, which can't be before sol 0.
pub fn Clock.mars_time(self, minute: Minute) -> MarsTime {
  claim @exact(result) <= exact_minute(minute) < @exact(result) + @sol_length.units

  elapsed = i128(minute) * ticks_per_minute - @start_ticks()
  mars_seconds = Int(elapsed.floor_div(@sol_length.units))
  MarsTime {
    sol: mars_seconds.floor_div(mars_seconds_per_sol),
    time: mars_seconds.floor_mod(mars_seconds_per_sol),
  }
}
