// Proves that a plan depends on nothing that comes after its deadline. None of this runs.
part of schedule

// Whether this sol has a deadline, and the two missions are the same up to it.
pub spec fn agree_through(one: Mission, other: Mission, sol: PlannedSol) -> Bool {
  one.clock == other.clock
    and one.staff.shift_minutes == other.staff.shift_minutes
    and (every minute: DatedMinute { one.staff.is_round(minute) == other.staff.is_round(minute) })
    and one.deadline_time.on(sol) is not none
    and (every earlier in 0..=sol {
      one.data_time.on(earlier) == other.data_time.on(earlier)
        and one.deadline_time.on(earlier) == other.deadline_time.on(earlier)
    })
    and every minute: Int {
      if meets_deadline(one, sol, minute + 1) {
        one.staff.may_work(minute) == other.staff.may_work(minute)
      }
    }
}

// Whether this sol gets the same shift and the same data in both missions, or no plan in either.
pub spec fn have_same_plan(one: Mission, other: Mission, sol: PlannedSol) -> Bool {
  every plan: Plan {
    is_best_plan(one, last_plan(one, sol - 1), sol, plan)
      == is_best_plan(other, last_plan(other, sol - 1), sol, plan)
  }
}

pub proof fn plan_ignores_the_future(one: Mission, other: Mission, sol: PlannedSol) {
  require agree_through(one, other, sol)
  claim have_same_plan(one, other, sol)

  same_last_plan(one, other, sol, sol - 1)
  same_best_plans(one, other, sol, sol, last_plan(one, sol - 1))
}

proof fn same_last_plan(one: Mission, other: Mission, through: PlannedSol, sol: Sol) {
  require agree_through(one, other, through) and sol <= through
  claim last_plan(one, sol) == last_plan(other, sol)

  if sol > 0 {
    same_last_plan(one, other, through, sol - 1)
    same_best_plans(one, other, through, sol, last_plan(one, sol - 1))
    if best_plan(one, last_plan(one, sol - 1), sol) is some(plan) {
      best_plan_goes_up(other, sol, plan)
    }
  }
}

proof fn same_best_plans(
  one: Mission,
  other: Mission,
  through: PlannedSol,
  sol: PlannedSol,
  previous: Plan?,
) {
  require agree_through(one, other, through) and sol <= through
  claim every plan: Plan {
    is_best_plan(one, previous, sol, plan) == is_best_plan(other, previous, sol, plan)
  }

  same_window(one, other, through, sol)
  prove every plan: Plan { is_workable(one, sol, plan) == is_workable(other, sol, plan) }

  prove every plan: Plan {
    if is_workable(one, sol, plan) {
      is_newest(one, plan.data_sol, plan.shift.start)
        == is_newest(other, plan.data_sol, plan.shift.start)
    }
  }

  prove every plan: Plan {
    is_first_choice(one, previous, sol, plan) == is_first_choice(other, previous, sol, plan)
  }

  same_rounding(one, other, through, sol)
}

proof fn same_rounding(one: Mission, other: Mission, through: PlannedSol, sol: PlannedSol) {
  require agree_through(one, other, through) and sol <= through
  claim every from: DatedMinute {
    every start: DatedMinute {
      can_round(one, sol, from, start) == can_round(other, sol, from, start)
    }
  }

  prove every start: Int {
    if meets_deadline(one, sol, start + one.staff.shift_minutes) {
      one.staff.may_start(start) == other.staff.may_start(start)
    }
  }
}

proof fn same_window(one: Mission, other: Mission, through: PlannedSol, sol: PlannedSol) {
  require agree_through(one, other, through) and sol <= through
  claim one.arrival_for_deadline(sol) == other.arrival_for_deadline(sol)
  claim one.has_time_for(sol) == other.has_time_for(sol)

  prove every data_sol: Sol {
    one.is_data_for(sol, data_sol) == other.is_data_for(sol, data_sol)
  }

  if one.window_closes(sol) is some(closes) {
    prove every start: Int {
      if start + one.staff.shift_minutes <= closes {
        one.staff.may_start(start) == other.staff.may_start(start)
      }
    }
  }
}
