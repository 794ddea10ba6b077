// Works out each sol's window for planning: from the last data arrival before its command deadline,
// to that deadline. Windows are rounded inward to whole minutes, so they never promise time that
// isn't there.
//
// Data often arrives on one sol for the deadline of the next. So a `data_sol` is the sol on which
// data arrives, as in "Data from", and a plain `sol` is the one that's being planned.
import ./mars { Clock, MarsTime, Minute, Sol, TimeOfSol, exact_minute, max_sol }
import ./staff { Shift, Staff }
import ./varying { Varying }

// Sol 0 is the landing, which supplies the first data and has no plan.
pub type PlannedSol = Int where 1 <= it <= max_sol
pub type SolCount = Int where 1 <= it <= max_sol

pub data Mission {
  clock: Clock,
  data_time: Varying<TimeOfSol?>,      // none if it's lost
  deadline_time: Varying<TimeOfSol?>,  // none if it's cancelled
  staff: Staff,
  max_plan_sols: Varying<SolCount>,  // by the sol on which the plan begins
}

// Returns when data arrives on this sol, or none if it's lost.
pub fn Mission.arrival_on(self, data_sol: Sol) -> MarsTime? {
  claim result?.time == @data_time.on(data_sol) and (result?.sol else data_sol) == data_sol

  MarsTime { sol: data_sol, time: try @data_time.on(data_sol) }
}

// Returns none if this sol's deadline is cancelled.
pub fn Mission.deadline_for(self, sol: PlannedSol) -> MarsTime? {
  claim result?.time == @deadline_time.on(sol) and (result?.sol else sol) == sol

  MarsTime { sol, time: try @deadline_time.on(sol) }
}

// Whether this is the last arrival before the sol's deadline, and isn't before an earlier sol's.
// Data that arrives at the very time of a deadline is for the next one.
pub spec fn Mission.is_data_for(self, sol: PlannedSol, data_sol: Sol) -> Bool {
  arrives = @arrival_on(data_sol) else return false
  due = @deadline_for(sol) else return false
  arrives.is_before(due)
    and (every later in data_sol + 1..=max_sol {
      if @arrival_on(later) is some(next) { not next.is_before(due) }
    })
    and every earlier in 1..sol {
      if @deadline_for(earlier) is some(passed) { not arrives.is_before(passed) }
    }
}

// Returns when the data for this sol's deadline arrives, which may be on an earlier sol. That's the
// sol's own data. It's none if the sol has no data or no deadline.
pub fn Mission.arrival_for_deadline(self, sol: PlannedSol) -> MarsTime? {
  claim if result is some(arrives) {
    @is_data_for(sol, arrives.sol) and @arrival_on(arrives.sol) == arrives
  }

  claim if result is none {
    every data_sol: Sol { not @is_data_for(sol, data_sol) }
  }

  due = try @deadline_for(sol)
  if @arrival_on(sol) is some(arrives) and arrives.is_before(due) { return arrives }

  // This stops at the last deadline, so just one sol looks back through each run of cancelled ones.
  for earlier in reverse 1..sol {
    if @deadline_for(earlier) is some(passed) {
      arrives = try @arrival_on(earlier)
      return if arrives.is_before(passed) { none } else { arrives }
    }

    if @arrival_on(earlier) is some(arrives) { return arrives }
  }

  @arrival_on(0)
}

// Returns the first whole minute at which the staff have the data that arrives on this sol.
pub fn Mission.arrival_minute_on(self, data_sol: Sol) -> Minute? {
  claim (result is none) == (@arrival_on(data_sol) is none)
  claim if result is some(minute) and @arrival_on(data_sol) is some(arrives) {
    exact_minute(minute - 1) < @clock.exact(arrives) <= exact_minute(minute)
  }

  @clock.minute_at_or_after(try @arrival_on(data_sol))
}

pub fn Mission.window_opens(self, sol: PlannedSol) -> Minute? {
  claim (result is none) == (@arrival_for_deadline(sol) is none)
  claim if result is some(minute) and @arrival_for_deadline(sol) is some(arrives) {
    exact_minute(minute - 1) < @clock.exact(arrives) <= exact_minute(minute)
  }

  @clock.minute_at_or_after(try @arrival_for_deadline(sol))
}

pub fn Mission.window_closes(self, sol: PlannedSol) -> Minute? {
  claim (result is none) == (@deadline_for(sol) is none)
  claim if result is some(minute) and @deadline_for(sol) is some(due) {
    exact_minute(minute) <= @clock.exact(due) < exact_minute(minute + 1)
  }

  @clock.minute_at_or_before(try @deadline_for(sol))
}

// Returns a minute by which this sol has begun, and every window up to its own has closed.
pub fn Mission.all_due_by(self, sol: PlannedSol) -> Minute {
  claim @clock.minute_at_or_before(MarsTime { sol, time: 0 }) <= result
  claim every earlier in 1..=sol {
    if @window_closes(earlier) is some(closes) { closes <= result }
  }

  @clock.minute_at_or_before(@deadline_for(sol) else MarsTime { sol, time: 0 })
}

// Returns the earliest shift inside this sol's own window.
pub fn Mission.on_time_shift(self, sol: PlannedSol) -> Shift? {
  @staff.earliest_shift(try @window_opens(sol), try @window_closes(sol))
}

pub spec fn Mission.has_time_for(self, sol: PlannedSol) -> Bool {
  @window_opens(sol) is some(opens)
    and @window_closes(sol) is some(closes)
    and @staff.has_time(opens, closes)
}

// Whether this sol has its own data and a deadline, and a shift fits between them.
pub fn Mission.is_on_time(self, sol: PlannedSol) -> Bool {
  claim result == @has_time_for(sol)

  @on_time_shift(sol) is not none
}
