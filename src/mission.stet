// Works out each sol's window for planning: from the last data arrival before its command deadline,
// to that deadline. Windows are rounded inward to whole minutes, so they never promise time that
// isn't there.
import ./mars { Clock, MarsTime, Minute, Sol, TimeOfSol, exact_minute, max_sol }
import ./staff { Shift, Staff }
import ./varying { Varying }

// Sol 0 is the landing, which supplies the first data and has no plan.
pub type PlannedSol = Int where 1 <= it <= max_sol
pub type SolCount = Int where 1 <= it <= max_sol

pub data Mission {
  clock: Clock,
  data_time: TimeOfSol,
  deadline_time: TimeOfSol,
  staff: Staff,
  max_plan_sols: Varying<SolCount>,  // by the sol on which the plan begins
}

// Returns the last data arrival before this sol's deadline. Data that arrives at the very time of a
// deadline is for the next one.
pub fn Mission.data_for(self, sol: PlannedSol) -> MarsTime {
  claim result.time == @data_time
  claim 0 < (sol - result.sol) * 86_400 + @deadline_time - @data_time <= 86_400

  MarsTime { sol: if @data_time < @deadline_time { sol } else { sol - 1 }, time: @data_time }
}

pub fn Mission.deadline_for(self, sol: PlannedSol) -> MarsTime {
  claim result.sol == sol and result.time == @deadline_time

  MarsTime { sol, time: @deadline_time }
}

// Returns the first whole minute at which the staff have the data of this sol.
pub fn Mission.data_arrives(self, data_sol: Sol) -> Minute {
  spec arrival = @clock.exact(MarsTime { sol: data_sol, time: @data_time })
  claim exact_minute(result - 1) < arrival <= exact_minute(result)

  @clock.minute_at_or_after(MarsTime { sol: data_sol, time: @data_time })
}

pub fn Mission.window_opens(self, sol: PlannedSol) -> Minute {
  claim exact_minute(result - 1) < @clock.exact(@data_for(sol)) <= exact_minute(result)

  @data_arrives(@data_for(sol).sol)
}

pub fn Mission.window_closes(self, sol: PlannedSol) -> Minute {
  claim exact_minute(result) <= @clock.exact(@deadline_for(sol)) < exact_minute(result + 1)

  @clock.minute_at_or_before(@deadline_for(sol))
}

// Returns the earliest shift inside this sol's own window.
pub fn Mission.on_time_shift(self, sol: PlannedSol) -> Shift? {
  @staff.earliest_shift(@window_opens(sol), @window_closes(sol))
}

pub spec fn Mission.has_time_for(self, sol: PlannedSol) -> Bool {
  @staff.has_time(@window_opens(sol), @window_closes(sol))
}

// Whether this sol's data arrives too late for its deadline.
pub fn Mission.is_late(self, sol: PlannedSol) -> Bool {
  claim result == not @has_time_for(sol)

  @on_time_shift(sol) is none
}
