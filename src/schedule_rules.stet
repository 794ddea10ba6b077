// The terms in which the schedule's claims are stated. None of this runs.
part of schedule

// Whether the staff can really make this plan for this sol's deadline. It goes by the exact
// instants, and not by the rounded windows that the code uses.
spec fn is_workable(mission: Mission, sol: PlannedSol, plan: Plan) -> Bool {
  arrival = mission.clock.exact(MarsTime { sol: plan.data_sol, time: mission.data_time })
  deadline = mission.clock.exact(MarsTime { sol, time: mission.deadline_time })
  arrival <= exact_minute(plan.shift.start)
    and exact_minute(plan.shift.end) <= deadline
    and plan.shift.end - plan.shift.start == mission.staff.shift_minutes
    and every minute in plan.shift.start..plan.shift.end { mission.staff.may_work(minute) }
}

// Whether the plan has its sol's own data, if that comes in time.
spec fn is_fresh(mission: Mission, sol: PlannedSol, plan: Plan) -> Bool {
  not mission.has_time_for(sol) or plan.data_sol == mission.data_for(sol).sol
}

spec fn is_sound(mission: Mission, group: Group) -> Bool {
  plan = group.plan else return true
  is_workable(mission, group.first, plan)
    and is_fresh(mission, group.first, plan)
    and group.last - group.first < mission.max_plan_sols
}

// Whether each sol that goes without a shift of its own is late.
spec fn skips_only_late_sols(mission: Mission, group: Group) -> Bool {
  every sol in group.first..=group.last {
    if mission.has_time_for(sol) { sol == group.first and group.plan is not none }
  }
}

spec fn is_full_plan(mission: Mission, group: Group) -> Bool {
  group.plan is not none and group.last - group.first + 1 == mission.max_plan_sols
}

spec fn ends_by(group: Group, minute: Int) -> Bool {
  plan = group.plan else return true
  plan.shift.end <= minute
}

spec fn shifts_are_apart(groups: [Group]) -> Bool {
  every later in 0..groups.size {
    every earlier in 0..later {
      if groups[later].plan is some(plan) { ends_by(groups[earlier], plan.shift.start) }
    }
  }
}

spec fn times_listed(groups: [Group], sol: Int) -> Int {
  groups.count(group => group.first <= sol <= group.last)
}

spec fn are_consecutive(groups: [Group]) -> Bool {
  (groups.first()?.first else 1) == 1
    and (every group in groups { group.first <= group.last })
    and every at in 1..groups.size { groups[at].first == groups[at - 1].last + 1 }
}
