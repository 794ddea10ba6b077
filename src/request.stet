// Builds the mission that the options and exceptions describe, unless it can't be given dates.
import tzdata
import ./calendar { Sols, horizon }
import ./exceptions { Line, has_just }
import ./mars { Clock, MarsTime, TimeOfSol }
import ./mission { Mission, PlannedSol }
import ./options { Options }
import ./staff { ShiftLength, Staff, first_minute, last_minute }
import ./varying { Range, Varying }
import ./zones { is_whole_minutes_from_utc }

pub table Problem | message: LogLine {
  shift_too_long  | "--shift is longer than any calendar"
  out_of_dates    | "the mission has to fit between 0000-01-02 and 9999-12-30, with --max-plan sols to spare"
}

// `sols` are the ones to show.
pub data Request { mission: Mission, sols: Sols }

// Whether the mission is the one that these options describe, with nothing rounded or left out.
spec fn describes(options: Options, mission: Mission) -> Bool {
  mission.clock.is_set_to(options.start, options.sol_length)
    and mission.data_time.usual == options.data_time.seconds
    and mission.deadline_time.usual == options.deadline.seconds
    and mission.staff.shift_minutes * 60_000_000 == options.shift.duration.micros()
    and mission.staff.round_minutes * 60_000_000 == (options.round?.duration else 1m).micros()
    and mission.staff.periods == options.hours.flat_map(written => written.periods)
    and identical(tzdata.load(options.zone), some(mission.staff.zone))
    and mission.max_plan_sols.usual == options.max_plan
    and not mission.staff.is_day_off.usual
}

// `lines` are those of the file of exceptions.
pub fn Request.new(options: Options, lines: [Line]) -> Request {
  claim if succeeds {
    describes(options, result.mission) and has_just(result.mission, lines)
  }

  claim if succeeds {
    result.sols.first == options.first_sol
      and result.sols.last - result.sols.first + 1 == options.sols
  }

  // The staff's clock is read to the minute, so this has to hold wherever a shift could fall.
  claim if succeeds {
    mission = result.mission
    begins = mission.clock.minute_at_or_before(MarsTime { sol: 0, time: 0 })
    ends = mission.all_due_by(horizon(mission, result.sols))
    every minute in begins..=ends { is_whole_minutes_from_utc(mission.staff.zone, minute) }
  }

  staff = Staff {
    periods: options.hours.flat_map(written => written.periods),
    is_day_off: Varying(false),
    zone: zones.load(options.zone),
    shift_minutes: ShiftLength.of(options.shift.duration / 1m) else fail Problem.shift_too_long,
    round_minutes: (options.round?.duration else 1m) / 1m,
  }

  var mission = Mission {
    clock: Clock(options.start, options.sol_length),
    data_time: Varying<TimeOfSol?>(options.data_time.seconds),
    deadline_time: Varying<TimeOfSol?>(options.deadline.seconds),
    staff,
    max_plan_sols: Varying(options.max_plan),
  }

  exceptions.apply(edit mission, lines)

  last = PlannedSol.of(options.first_sol + options.sols - 1) else fail Problem.out_of_dates
  sols: Sols = Range { first: options.first_sol, last }
  check_dates(mission, sols)
  Request { mission, sols }
}

// Checks that wherever a shift could fall, there are dates, and the zone can be used.
fn check_dates(mission: Mission, sols: Sols) {
  begins = mission.clock.minute_at_or_before(MarsTime { sol: 0, time: 0 })
  ends = mission.all_due_by(PlannedSol.of(horizon(mission, sols)) else fail Problem.out_of_dates)

  // A day's margin leaves room for any zone's offset.
  if begins < first_minute + 24 * 60 or ends > last_minute - 24 * 60 { fail Problem.out_of_dates }
  zones.check_offsets(mission.staff.zone, begins, ends)
}
