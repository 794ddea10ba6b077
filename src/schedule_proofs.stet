// Lemmas that link the exact instants of the rules to the whole minutes that the code works in.
part of schedule

// The previous plan was done by its own deadline, so it's never in the way of a sol that's on time.
proof fn own_data_is_new(mission: Mission, previous: Plan?, from: PlannedSol) {
  require if previous is some(plan) { from > 1 and is_workable(mission, from - 1, plan) }
  claim every sol in from..=max_sol {
    if previous is some(plan) and mission.data_for(sol) is some(arrives) {
      plan.data_sol < arrives.sol and exact_minute(plan.shift.end) <= mission.clock.exact(arrives)
    }
  }
}

// Any plan that's possible is among those that `earliest_shift` searches.
proof fn possible_plans_are_searched(
  mission: Mission,
  previous: Plan?,
  from: PlannedSol,
  through: PlannedSol,
) {
  require if previous is some(plan) { plan.data_sol < max_sol }
  claim every sol in from..=through {
    every plan: Plan {
      if is_possible(mission, previous, sol, plan) {
        ready_after(mission, previous, through) is some(opens)
          and opens <= plan.shift.start
          and mission.window_closes(sol) is some(closes)
          and plan.shift.start + mission.staff.shift_minutes
            <= closes
            <= mission.all_due_by(through)
          and mission.staff.may_start(plan.shift.start)
      }
    }
  }
}

// A sol has just one best plan, so any that's found is the one that the rules put up.
proof fn best_plan_goes_up(mission: Mission, sol: PlannedSol, plan: Plan) {
  require is_best_plan(mission, last_plan(mission, sol - 1), sol, plan)
  claim last_upload(mission, sol) == sol and last_plan(mission, sol) == plan
}

// If each sol gets a plan whenever it can, the last upload stays put while no sol can.
proof fn no_upload_between(mission: Mission, previous: Sol, until: Int) {
  require previous < until <= max_sol + 1
  require last_upload(mission, previous) == previous
  require every sol in previous + 1..until {
    not can_plan(mission, last_plan(mission, previous), sol)
  }

  claim every sol in previous..until {
    last_upload(mission, sol) == previous
      and last_plan(mission, sol) == last_plan(mission, previous)
  }
}
