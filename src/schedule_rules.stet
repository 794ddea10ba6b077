// The terms in which the schedule's claims are stated. None of this runs.
part of schedule

// The rules go by these exact instants, and not by the rounded windows that the code uses.
spec fn has_arrived(mission: Mission, data_sol: Sol, minute: Int) -> Bool {
  mission.data_time.on(data_sol) is some(time)
    and mission.clock.exact(MarsTime { sol: data_sol, time }) <= exact_minute(minute)
}

pub spec fn meets_deadline(mission: Mission, sol: Sol, minute: Int) -> Bool {
  mission.deadline_time.on(sol) is some(time)
    and exact_minute(minute) <= mission.clock.exact(MarsTime { sol, time })
}

// Whether the staff can really make this plan for this sol's deadline.
spec fn is_workable(mission: Mission, sol: PlannedSol, plan: Plan) -> Bool {
  has_arrived(mission, plan.data_sol, plan.shift.start)
    and meets_deadline(mission, sol, plan.shift.end)
    and plan.shift.end - plan.shift.start == mission.staff.shift_minutes
    and every minute in plan.shift.start..plan.shift.end { mission.staff.may_work(minute) }
}

// Whether this sol's data has arrived by this minute, and no later data has.
spec fn is_newest(mission: Mission, data_sol: Sol, minute: Int) -> Bool {
  has_arrived(mission, data_sol, minute) and every later: Sol {
    if later > data_sol { not has_arrived(mission, later, minute) }
  }
}

// Whether this plan has newer data than the previous one, and its shift starts once that one's has
// ended. The first plan may have any data.
spec fn follows(previous: Plan?, plan: Plan) -> Bool {
  before = previous else return true
  before.data_sol < plan.data_sol and before.shift.end <= plan.shift.start
}

spec fn is_possible(mission: Mission, previous: Plan?, sol: PlannedSol, plan: Plan) -> Bool {
  is_workable(mission, sol, plan) and follows(previous, plan)
}

// Whether any plan at all could follow the previous one, in time for this sol.
spec fn can_plan(mission: Mission, previous: Plan?, sol: PlannedSol) -> Bool {
  any plan: Plan { is_possible(mission, previous, sol, plan) }
}

// Whether the plan has its sol's own data, if that comes in time.
spec fn is_fresh(mission: Mission, sol: PlannedSol, plan: Plan) -> Bool {
  not mission.has_time_for(sol) or plan.data_sol == mission.arrival_for_deadline(sol)?.sol
}

spec fn follows_cancelled(mission: Mission, sol: PlannedSol) -> Bool {
  sol > 1 and mission.deadline_time.on(sol - 1) is none
}

// Whether the plan is as good as the other. It's better to start earlier, but after a cancelled
// deadline, newer data comes first.
spec fn is_as_good(mission: Mission, sol: PlannedSol, plan: Plan, other: Plan) -> Bool {
  if follows_cancelled(mission, sol) and plan.data_sol != other.data_sol {
    plan.data_sol > other.data_sol
  } else {
    plan.shift.start <= other.shift.start
  }
}

// Whether this is the sol's plan before rounding: a possible one, with the sol's own data if that
// comes in time, which is as good as any such plan, and which names its data truly.
spec fn is_first_choice(mission: Mission, previous: Plan?, sol: PlannedSol, plan: Plan) -> Bool {
  opaque
  is_possible(mission, previous, sol, plan)
    and is_fresh(mission, sol, plan)
    and is_newest(mission, plan.data_sol, plan.shift.start)
    and every other: Plan {
      if is_possible(mission, previous, sol, other) and is_fresh(mission, sol, other) {
        is_as_good(mission, sol, plan, other)
      }
    }
}

// Whether `start` is the first round time from `from` on, and this sol's shift could start then.
spec fn can_round(
  mission: Mission,
  sol: PlannedSol,
  from: DatedMinute,
  start: DatedMinute,
) -> Bool {
  from <= start
    and mission.staff.is_round(start)
    and (every minute in from..start { not mission.staff.is_round(minute) })
    and mission.staff.may_start(start)
    and meets_deadline(mission, sol, start + mission.staff.shift_minutes)
}

// Whether the shift starts at the next round time if it can, and otherwise when it was chosen to.
spec fn is_rounded(mission: Mission, sol: PlannedSol, chosen: Shift, shift: Shift) -> Bool {
  can_round(mission, sol, chosen.start, shift.start)
    or (shift.start == chosen.start
      and every start: DatedMinute { not can_round(mission, sol, chosen.start, start) })
}

// Whether this is the plan that the rules give this sol: its first choice, rounded. It has to be
// possible still, and goes by the data that has arrived when the rounded shift starts.
pub spec fn is_best_plan(mission: Mission, previous: Plan?, sol: PlannedSol, plan: Plan) -> Bool {
  opaque
  is_possible(mission, previous, sol, plan)
    and is_fresh(mission, sol, plan)
    and is_newest(mission, plan.data_sol, plan.shift.start)
    and any chosen: Plan {
      is_first_choice(mission, previous, sol, chosen)
        and is_rounded(mission, sol, chosen.shift, plan.shift)
    }
}

// Finds that plan, by trying every start with every sol's data.
spec fn best_plan(mission: Mission, previous: Plan?, sol: PlannedSol) -> Plan? {
  claim if result is some(plan) { is_best_plan(mission, previous, sol, plan) }
  claim if result is none {
    every plan: Plan { not is_best_plan(mission, previous, sol, plan) }
  }

  for start in first_minute..last_minute + 1 - mission.staff.shift_minutes {
    invariant every plan: Plan {
      if is_best_plan(mission, previous, sol, plan) { start <= plan.shift.start }
    }

    for data_sol in 0..max_sol + 1 {
      invariant every plan: Plan {
        if is_best_plan(mission, previous, sol, plan) and plan.shift.start == start {
          data_sol <= plan.data_sol
        }
      }

      tried = Plan { shift: Shift { start, end: start + mission.staff.shift_minutes }, data_sol }
      prove every plan: Plan {
        if is_best_plan(mission, previous, sol, plan)
            and plan.shift.start == start
            and plan.data_sol == data_sol {
          plan == tried
        }
      }

      if is_best_plan(mission, previous, sol, tried) { return tried }
    }
  }

  none
}

// The last plan that has gone up by this sol, if each sol gets a plan whenever it can. It doesn't
// depend on how far the schedule runs, or which sols are shown.
pub spec fn last_plan(mission: Mission, sol: Sol) -> Plan? {
  if sol == 0 { return none }
  previous = last_plan(mission, sol - 1)
  best_plan(mission, previous, sol) else previous
}

// The last sol up to this one for which a new plan can be made, or 0 before the first plan.
spec fn last_upload(mission: Mission, sol: Sol) -> Sol {
  claim result <= sol

  if sol == 0 { return 0 }
  previous = last_plan(mission, sol - 1)
  if can_plan(mission, previous, sol) { sol } else { last_upload(mission, sol - 1) }
}

spec fn is_sound(mission: Mission, group: Group) -> Bool {
  plan = group.plan else return true
  is_best_plan(mission, last_plan(mission, group.first - 1), group.first, plan)
    and group.last - group.first < mission.max_plan_sols.on(group.first)
}

// The first sol of the plan that holds this sol. It's none if the sol has to be uncovered, because
// no new plan can be made for it, and the last one is full or there has been none.
pub spec fn plan_for(mission: Mission, sol: Sol) -> Sol? {
  first = last_upload(mission, sol)
  if first > 0 and sol - first < mission.max_plan_sols.on(first) { first } else { none }
}

// Whether the group's sols are in the plan that they belong to, or are uncovered only of necessity.
spec fn holds_its_own_sols(mission: Mission, group: Group) -> Bool {
  every sol in group.first..=group.last {
    if group.plan is none {
      plan_for(mission, sol) is none
    } else {
      plan_for(mission, sol) == group.first
    }
  }
}

// Whether each sol whose data comes in time begins a plan.
spec fn skips_no_on_time_sol(mission: Mission, group: Group) -> Bool {
  every sol in group.first..=group.last {
    if mission.has_time_for(sol) { sol == group.first and group.plan is not none }
  }
}

spec fn is_full_plan(mission: Mission, group: Group) -> Bool {
  group.plan is not none and group.last - group.first + 1 == mission.max_plan_sols.on(group.first)
}

spec fn ends_by(group: Group, minute: Int) -> Bool {
  plan = group.plan else return true
  plan.shift.end <= minute
}

spec fn shifts_are_apart(groups: [Group]) -> Bool {
  every later in 0..groups.size {
    every earlier in 0..later {
      if groups[later].plan is some(plan) { ends_by(groups[earlier], plan.shift.start) }
    }
  }
}

spec fn has_data_before(group: Group, data_sol: Int) -> Bool {
  plan = group.plan else return true
  plan.data_sol < data_sol
}

// Whether each plan is made from newer data than any before it.
spec fn data_gets_newer(groups: [Group]) -> Bool {
  every later in 0..groups.size {
    every earlier in 0..later {
      if groups[later].plan is some(plan) { has_data_before(groups[earlier], plan.data_sol) }
    }
  }
}

// Whether a sol goes without a plan of its own only if none could follow the last plan in the list.
// This goes by the plans that were made, and not by `last_plan`.
spec fn no_plan_is_missed(mission: Mission, groups: [Group]) -> Bool {
  every at, group in groups {
    latest = group.plan else groups[..at].last()?.plan
    every sol in group.first..=group.last {
      if group.plan is none or sol > group.first { not can_plan(mission, latest, sol) }
    }
  }
}

spec fn times_listed(groups: [Group], sol: Int) -> Int {
  groups.count(group => group.first <= sol <= group.last)
}

spec fn are_consecutive(groups: [Group]) -> Bool {
  (groups.first()?.first else 1) == 1
    and (every group in groups { group.first <= group.last })
    and every at in 1..groups.size { groups[at].first == groups[at - 1].last + 1 }
}
