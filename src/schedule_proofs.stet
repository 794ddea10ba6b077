// Lemmas that link the exact instants of the rules to the whole minutes that the code works in.
part of schedule

proof fn new_data_begins(mission: Mission, from: PlannedSol) {
  claim every data_sol: Sol {
    is_new(mission, from - 1, data_sol) == (data_sol >= oldest_new_data(mission, from))
  }
}

// Any plan that's possible is among those that `earliest_shift` searches.
proof fn possible_plans_are_searched(mission: Mission, from: PlannedSol, through: PlannedSol) {
  claim every sol in from..=through {
    every plan: Plan {
      if is_possible(mission, from - 1, sol, plan) {
        mission.data_arrives(oldest_new_data(mission, from))
            <= mission.data_arrives(plan.data_sol)
            <= plan.shift.start
          and plan.shift.start + mission.staff.shift_minutes
            <= mission.window_closes(sol)
            <= mission.window_closes(through)
          and mission.staff.may_start(plan.shift.start)
      }
    }
  }
}

// If each sol gets a plan whenever it can, the last upload stays put while no sol can.
proof fn no_upload_between(mission: Mission, previous: Sol, until: Int) {
  require previous < until <= max_sol + 1
  require last_upload(mission, previous) == previous
  require every sol in previous + 1..until { not can_plan(mission, previous, sol) }
  claim every sol in previous..until { last_upload(mission, sol) == previous }
}
