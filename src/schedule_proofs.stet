// Lemmas that link the exact instants of the rules to the whole minutes that the code works in, and
// the terms that only its helpers' claims use.
part of schedule

// Whether a shift that starts at this minute could follow the previous plan, with this sol's data.
spec fn is_ready(mission: Mission, previous: Plan?, data_sol: Sol, minute: Int) -> Bool {
  has_arrived(mission, data_sol, minute)
    and if previous is some(plan) { plan.data_sol < data_sol and plan.shift.end <= minute }
}

// Whether the staff may work this shift, and it meets this sol's deadline.
spec fn is_in_time(mission: Mission, sol: PlannedSol, shift: Shift) -> Bool {
  shift.end == shift.start + mission.staff.shift_minutes
    and mission.staff.may_start(shift.start)
    and meets_deadline(mission, sol, shift.end)
}

// Whether this is the first shift, from `earliest` on, that starts once this data has arrived.
spec fn is_first_with(mission: Mission, data_sol: Sol, earliest: Shift, shift: Shift) -> Bool {
  has_arrived(mission, data_sol, shift.start) and every start in earliest.start..shift.start {
    not (mission.staff.may_start(start) and has_arrived(mission, data_sol, start))
  }
}

// Whether no plan for this sol could have newer data.
spec fn is_freshest(mission: Mission, sol: PlannedSol, data_sol: Sol) -> Bool {
  every plan: Plan {
    if is_workable(mission, sol, plan) { plan.data_sol <= data_sol }
  }
}

spec fn is_chosen(mission: Mission, sol: PlannedSol, earliest: Shift, shift: Shift) -> Bool {
  if mission.has_time_for(sol) {
    mission.arrival_for_deadline(sol) is some(own)
      and is_first_with(mission, own.sol, earliest, shift)
  } else if follows_cancelled(mission, sol) {
    any data_sol: Sol {
      is_freshest(mission, sol, data_sol) and is_first_with(mission, data_sol, earliest, shift)
    }
  } else {
    shift == earliest
  }
}

// The sol of the newest data that has arrived by this minute, if any has.
spec fn newest_by(mission: Mission, minute: Int) -> Sol {
  claim every data_sol: Sol {
    if has_arrived(mission, data_sol, minute) { is_newest(mission, result, minute) }
  }

  for data_sol in reverse 0..max_sol + 1 {
    invariant every later: Sol {
      if later >= data_sol { not has_arrived(mission, later, minute) }
    }

    if has_arrived(mission, data_sol, minute) { return data_sol }
  }

  0
}

// The previous plan was done by its own deadline, so it's never in the way of a sol's own data.
proof fn own_data_is_new(mission: Mission, previous: Plan?, from: PlannedSol, through: PlannedSol) {
  require if previous is some(plan) { from > 1 and is_workable(mission, from - 1, plan) }
  claim every sol in from..=through {
    if mission.arrival_for_deadline(sol) is some(own) and mission.window_opens(sol) is some(opens) {
      own.sol <= through and is_ready(mission, previous, own.sol, opens)
    }
  }
}

// No plan can have newer data than the latest shift has.
proof fn latest_is_freshest(
  mission: Mission,
  sol: PlannedSol,
  closes: Int,
  latest: Int,
  data_sol: Sol,
) {
  require mission.window_closes(sol) == closes and is_newest(mission, data_sol, latest)
  require every start in latest + 1..=closes - mission.staff.shift_minutes {
    not mission.staff.may_start(start)
  }

  claim is_freshest(mission, sol, data_sol)

  prove every plan: Plan {
    if is_workable(mission, sol, plan) { plan.data_sol <= data_sol }
  } by {
    prove mission.staff.may_start(plan.shift.start)
  }
}

// Any plan that's possible is among those that `earliest_shift` searches.
proof fn possible_plans_are_searched(
  mission: Mission,
  previous: Plan?,
  from: PlannedSol,
  through: PlannedSol,
) {
  claim every sol in from..=through {
    every plan: Plan {
      if is_possible(mission, previous, sol, plan) {
        plan.data_sol <= through
          and is_ready(mission, previous, plan.data_sol, plan.shift.start)
          and is_in_time(mission, sol, plan.shift)
          and plan.shift.end <= mission.all_due_by(through)
      }
    }
  }
}

// The shift that `choose_shift` picks, with the newest data, is the first choice.
proof fn chosen_plan_is_first_choice(
  mission: Mission,
  previous: Plan?,
  sol: PlannedSol,
  earliest: Shift,
  plan: Plan,
) {
  require any data_sol: Sol { is_ready(mission, previous, data_sol, earliest.start) }
  require every other: Plan {
    if is_possible(mission, previous, sol, other) { earliest.start <= other.shift.start }
  }

  require is_in_time(mission, sol, plan.shift) and earliest.start <= plan.shift.start
  require is_chosen(mission, sol, earliest, plan.shift)
  require is_newest(mission, plan.data_sol, plan.shift.start)
  claim is_first_choice(mission, previous, sol, plan)

  prove is_fresh(mission, sol, plan)
}

// No data comes between a sol's own and its deadline, so a shift that's put off is still fresh.
proof fn rounded_plan_is_best(
  mission: Mission,
  previous: Plan?,
  sol: PlannedSol,
  chosen: Plan,
  plan: Plan,
) {
  require is_first_choice(mission, previous, sol, chosen)
  require is_in_time(mission, sol, plan.shift)
    and is_rounded(mission, sol, chosen.shift, plan.shift)
  require is_newest(mission, plan.data_sol, plan.shift.start)
  claim is_best_plan(mission, previous, sol, plan)

  prove chosen.data_sol <= plan.data_sol
  prove is_fresh(mission, sol, plan)
}

proof fn first_choice_is_unique(mission: Mission, previous: Plan?, sol: PlannedSol) {
  claim every one: Plan {
    every other: Plan {
      if is_first_choice(mission, previous, sol, one)
          and is_first_choice(mission, previous, sol, other) {
        one.shift.start == other.shift.start
      }
    }
  }
}

// A sol has just one best plan, so any that's found is the one that the rules put up.
proof fn best_plan_goes_up(mission: Mission, sol: PlannedSol, plan: Plan) {
  require is_best_plan(mission, last_plan(mission, sol - 1), sol, plan)
  claim last_upload(mission, sol) == sol and last_plan(mission, sol) == plan

  previous = last_plan(mission, sol - 1)

  // The plan itself shows that one can be made for this sol.
  prove can_plan(mission, previous, sol) by { prove is_possible(mission, previous, sol, plan) }
  prove last_upload(mission, sol) == sol by { unfold last_upload(mission, sol) 1 }
  if best_plan(mission, previous, sol) is some(found) {
    first_choice_is_unique(mission, previous, sol)
    prove found.shift.start == plan.shift.start
    prove found.data_sol == plan.data_sol
  }
}

// If each sol gets a plan whenever it can, the last upload stays put while no sol can.
proof fn no_upload_between(mission: Mission, previous: Sol, until: Int) {
  require previous < until <= max_sol + 1
  require last_upload(mission, previous) == previous
  require every sol in previous + 1..until {
    not can_plan(mission, last_plan(mission, previous), sol)
  }

  claim every sol in previous..until {
    last_upload(mission, sol) == previous
      and last_plan(mission, sol) == last_plan(mission, previous)
  }

  // This goes a sol at a time. The prover can do without it, but only after a long search.
  if previous + 1 < until {
    no_upload_between(mission, previous, until - 1)
    no_upload_on(mission, until - 1)
  }
}

proof fn no_upload_on(mission: Mission, sol: PlannedSol) {
  require not can_plan(mission, last_plan(mission, sol - 1), sol)
  claim last_upload(mission, sol) == last_upload(mission, sol - 1)
  claim last_plan(mission, sol) == last_plan(mission, sol - 1)
}
