// The terms in which the calendar's claims are stated. None of this runs.
part of calendar

spec fn times_listed(plans: [ListedPlan], uncovered: [Sols], sol: Int) -> Int {
  plans.count(listed => listed.sols.has(sol)) + uncovered.count(run => run.has(sol))
}

// Whether these are all the sols of one plan, and no others, out of the whole mission.
spec fn holds_just(mission: Mission, held: Sols) -> Bool {
  every sol in 1..=max_sol { held.has(sol) == (plan_for(mission, sol) == held.first) }
}

spec fn is_whole_plan(mission: Mission, listed: ListedPlan) -> Bool {
  first = listed.sols.first
  holds_just(mission, listed.sols)
    and is_best_plan(mission, last_plan(mission, first - 1), first, listed.plan)
}

spec fn is_uncovered(mission: Mission, run: Sols) -> Bool {
  every sol in run.first..=run.last { plan_for(mission, sol) is none }
}

// Whether no two plans share a sol, even one that isn't shown, or a minute of their shifts, and
// each has newer data than those before it.
spec fn are_in_order(plans: [ListedPlan]) -> Bool {
  every later in 0..plans.size {
    every earlier in 0..later {
      plans[earlier].sols.last < plans[later].sols.first
        and plans[earlier].plan.shift.end <= plans[later].plan.shift.start
        and plans[earlier].plan.data_sol < plans[later].plan.data_sol
    }
  }
}

// The times in a row are less than a minute from the exact ones, on the safe side.
spec fn is_arrival(mission: Mission, sol: PlannedSol, minute: Int) -> Bool {
  mission.arrival_for_deadline(sol) is some(arrives)
    and mission.is_data_for(sol, arrives.sol)
    and mission.data_time.on(arrives.sol) == arrives.time
    and exact_minute(minute - 1) < mission.clock.exact(arrives) <= exact_minute(minute)
}

spec fn is_deadline(mission: Mission, sol: PlannedSol, minute: Int) -> Bool {
  mission.deadline_time.on(sol) is some(time)
    and exact_minute(minute)
      <= mission.clock.exact(MarsTime { sol, time })
      < exact_minute(minute + 1)
}

// Whether its times are true, and it's marked late just if no shift fits.
spec fn is_true_window(mission: Mission, sol: PlannedSol, window: Window) -> Bool {
  match window {
    :on_time(opens, closes) | :late(opens, closes) => is_arrival(mission, sol, opens)
      and is_deadline(mission, sol, closes)
      and (window is :on_time(_, _)) == mission.staff.has_time(opens, closes)
    :no_data(closes) => is_deadline(mission, sol, closes)
      and every data_sol: Sol { not mission.is_data_for(sol, data_sol) }
    :cancelled => mission.deadline_time.on(sol) is none
  }
}

spec fn is_true_row(mission: Mission, row: Row) -> Bool {
  midnight = mission.clock.exact(MarsTime { sol: row.sol, time: 0 })
  exact_minute(row.begins) <= midnight < exact_minute(row.begins + 1)
    and is_true_window(mission, row.sol, row.window)
}

spec fn names_its_plan(mission: Mission, row: Row) -> Bool {
  held = row.plan else return plan_for(mission, row.sol) is none
  held.has(row.sol) and holds_just(mission, held)
}

spec fn sols_in(groups: [Group]) -> Int { groups.last()?.last else 0 }

spec fn begins_plan(mission: Mission, sol: PlannedSol) -> Bool { plan_for(mission, sol) == sol }

// Whether a `max-plan` line names just these sols, and no plan in the whole mission begins on them.
spec fn is_unused_max_plan(mission: Mission, named: Sols) -> Bool {
  mission.max_plan_sols.has_range(named)
    and every sol in named.first..=named.last { not begins_plan(mission, sol) }
}

// Whether these are just the unused lines that end by the sol `through`, each once and in order.
spec fn lists_unused_max_plan(mission: Mission, listed: [Sols], through: PlannedSol) -> Bool {
  (every named: Sols {
    listed.has(named) == (named.last <= through and is_unused_max_plan(mission, named))
  })
    and every later in 0..listed.size {
      every earlier in 0..later { listed[earlier].last < listed[later].first }
    }
}

spec fn begin_in_order(groups: [Group]) -> Bool {
  every later in 0..groups.size {
    every earlier in 0..later { groups[earlier].first < groups[later].first }
  }
}

// Whether the groups' plans begin where the rules say, with none missing up to the sol `through`.
spec fn has_each_beginning(mission: Mission, groups: [Group], through: PlannedSol) -> Bool {
  (every group in groups {
    if group.plan is not none { begins_plan(mission, group.first) }
  })
    and every sol in 1..=through {
      if begins_plan(mission, sol) {
        any group in groups { group.plan is not none and group.first == sol }
      }
    }
}
