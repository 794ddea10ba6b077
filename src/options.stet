// The command line, and the checks that turn it into a mission.
import cli
import time
import tzdata
import ./calendar { Sols, horizon }
import ./clock_face
import ./exceptions { Line, has_just }
import ./hours { Hours }
import ./lengths { Length, RoundOption, ShiftOption }
import ./mars { Clock, MarsTime, SolLength, TimeOfSol }
import ./mission { Mission, PlannedSol, SolCount }
import ./staff { DatedMinute, ShiftLength, Staff, first_minute, last_minute, moment }
import ./varying { Range, Varying }
import ./zones { is_whole_minutes_from_utc }

// Fits Earth planning shifts between a lander's data arrivals and its command deadlines.
pub data Options {
  sol_length: SolLength,  // in Earth seconds, such as 88775.244147 for Mars
  start: time.Timestamp,  // the Mars midnight that begins sol 0, such as 2027-01-04T00:00:00Z
  data_time: TimeOption,  // the Mars time at which data arrives each sol
  deadline: TimeOption,  // the Mars time at which each sol's commands are due
  hours: SomeHours,  // permitted Earth hours, such as "mon-fri 08:00-20:00" (required)
  zone: Text = "UTC",  // the staff's time zone, such as America/Los_Angeles
  shift: ShiftOption = Length { duration: 8h },  // how long it takes to make a plan
  round: RoundOption?,  // round shifts' starts up to this, such as 30m (none by default)
  max_plan: SolCount = 3,  // the most sols that one plan can hold
  first_sol: PlannedSol = 1,  // the first sol to show
  sols: SolCount = 37,  // how many sols to show
  exceptions: cli.File?,  // days off, changed passes and long plans (none by default)
}

pub Options is cli.Cli {
  sol_length as "--sol-length SECONDS",
  start as "--start INSTANT",
  data_time as "--data HH:MM",
  deadline as "--deadline HH:MM",
  hours as "--hours HOURS",
  zone as "--zone NAME",
  shift as "--shift TIME",
  round as "--round TIME",
  exceptions as "--except FILE"
}

type SomeHours = List<Hours> where it.size > 0, "has to be given at least once"

pub data TimeOption { seconds: TimeOfSol }

pub TimeOption is Shown {
  fn text(self) -> Text { clock_face.text(@seconds) }
}

pub TimeOption is FromText {
  misfit = "has to be a Mars time from 00:00 to 23:59:59"

  fn read(text: Str) -> TimeOption? {
    TimeOption { seconds: try TimeOfSol.of(try clock_face.read(text)) }
  }
}

pub table Problem | message: LogLine {
  shift_too_long  | "--shift is longer than any calendar"
  out_of_dates    | "the mission has to fit between 0000-01-02 and 9999-12-30, with --max-plan sols to spare"
}

pub data Request { mission: Mission, sols: Sols }

// Whether the mission is the one that these options describe, with nothing rounded or left out.
spec fn Options.describe(self, mission: Mission) -> Bool {
  mission.clock.is_set_to(@start, @sol_length)
    and mission.data_time.usual == @data_time.seconds
    and mission.deadline_time.usual == @deadline.seconds
    and mission.staff.shift_minutes * 60_000_000 == @shift.duration.micros()
    and mission.staff.round_minutes * 60_000_000 == (@round?.duration else 1m).micros()
    and mission.staff.periods == @hours.flat_map(written => written.periods)
    and identical(tzdata.load(@zone), some(mission.staff.zone))
    and mission.max_plan_sols.usual == @max_plan
    and not mission.staff.is_day_off.usual
}

// `lines` are those of the file of exceptions.
pub fn Options.request(self, lines: [Line]) -> Request {
  claim if succeeds {
    @describe(result.mission) and has_just(result.mission, lines)
  }

  claim if succeeds {
    result.sols.first == @first_sol and result.sols.last - result.sols.first + 1 == @sols
  }

  // The staff's clock is read to the minute, so this has to hold wherever a shift could fall.
  claim if succeeds {
    mission = result.mission
    begins = mission.clock.minute_at_or_before(MarsTime { sol: 0, time: 0 })
    ends = mission.all_due_by(horizon(mission, result.sols))
    every minute in begins..=ends { is_whole_minutes_from_utc(mission.staff.zone, minute) }
  }

  staff = Staff {
    periods: @hours.flat_map(written => written.periods),
    is_day_off: Varying(false),
    zone: zones.load(@zone),
    shift_minutes: ShiftLength.of(@shift.duration / 1m) else fail Problem.shift_too_long,
    round_minutes: (@round?.duration else 1m) / 1m,
  }

  var mission = Mission {
    clock: Clock(@start, @sol_length),
    data_time: Varying<TimeOfSol?>(@data_time.seconds),
    deadline_time: Varying<TimeOfSol?>(@deadline.seconds),
    staff,
    max_plan_sols: Varying(@max_plan),
  }

  exceptions.apply(edit mission, lines)

  last = PlannedSol.of(@first_sol + @sols - 1) else fail Problem.out_of_dates
  sols: Sols = Range { first: @first_sol, last }
  check_dates(mission, sols)
  Request { mission, sols }
}

fn check_dates(mission: Mission, sols: Sols) {
  begins = mission.clock.minute_at_or_before(MarsTime { sol: 0, time: 0 })
  ends = mission.all_due_by(PlannedSol.of(horizon(mission, sols)) else fail Problem.out_of_dates)

  // A day's margin leaves room for any zone's offset.
  if begins < first_minute + 24 * 60 or ends > last_minute - 24 * 60 { fail Problem.out_of_dates }
  zones.check_offsets(mission.staff.zone, begins, ends)
}

// Repeats what the calendar assumes, so that a printed one can be checked.
pub fn Options.heading(self) -> Text {
  sol_length = @sol_length.text().without_trailing_zeros()
  shift = "{@shift.duration / 1h}h{(@shift.duration / 1m % 60).zero_pad(2)}m"
  hours = @hours.map(written => "{written}").join(" and ")
  step = @round.map(round => (round.duration / 1m).with_noun("minute", "minutes"))
  rounding = if step is some(minutes) { "Starts are rounded up to {minutes}.\n" } else { "" }
  source = if @exceptions is some(file) { "Exceptions come from {file.text()}.\n" } else { "" }
  """
    Sol 0 begins at {@start}, and a sol lasts {sol_length} seconds.
    On Mars, data arrives at {@data_time}, for commands that are due at the next {@deadline}.
    On Earth ({@zone}), a shift takes {shift} within {hours}.
    A plan holds at most {@max_plan.with_noun("sol", "sols")}.
    {rounding}{source}
    """
}
