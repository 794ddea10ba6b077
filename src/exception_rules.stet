// What's proved of exceptions, and the terms in which it's stated. None of this runs.
part of exceptions

// Whether the mission has what this line says, on each of its sols or days.
spec fn keeps(mission: Mission, line: Line) -> Bool {
  match line {
    :blank => true
    :bad(_) => false
    :off(days) => gives(mission.staff.is_day_off, days, true)
    :data_time(sols, at) => gives(mission.data_time, sols, at)
    :deadline_time(sols, at) => gives(mission.deadline_time, sols, at)
    :max_plan(sols, count) => gives(mission.max_plan_sols, sols, count)
  }
}

spec fn gives<V: Plain + Equal>(varying: Varying<V>, range: Range, value: V) -> Bool {
  every at in range.first..=range.last { varying.is_changed(at) and varying.on(at) == value }
}

// Whether the mission has each of these exceptions, and the usual values everywhere else. Each
// `max-plan` line has a range of its own, so that it can be listed if it's unused.
pub spec fn has_just(mission: Mission, lines: [Line]) -> Bool {
  (every line in lines { keeps(mission, line) })
    and (every day: Int {
      if mission.staff.is_day_off.is_changed(day) {
        any line in lines { line is :off(days) and days.has(day) }
      }
    })
    and (every sol: Int {
      if mission.data_time.is_changed(sol) {
        any line in lines { line is :data_time(sols, _) and sols.has(sol) }
      }
    })
    and (every sol: Int {
      if mission.deadline_time.is_changed(sol) {
        any line in lines { line is :deadline_time(sols, _) and sols.has(sol) }
      }
    })
    and (every sol: Int {
      if mission.max_plan_sols.is_changed(sol) {
        any line in lines { line is :max_plan(sols, _) and sols.has(sol) }
      }
    })
    and every range: Range {
      mission.max_plan_sols.has_range(range)
        == any line in lines { line is :max_plan(sols, _) and sols == range }
    }
}

// Whether two missions are the same but for their exceptions.
pub spec fn are_alike(one: Mission, other: Mission) -> Bool {
  one.clock == other.clock
    and one.data_time.usual == other.data_time.usual
    and one.deadline_time.usual == other.deadline_time.usual
    and one.max_plan_sols.usual == other.max_plan_sols.usual
    and one.staff.is_day_off.usual == other.staff.is_day_off.usual
    and one.staff.periods == other.staff.periods
    and one.staff.shift_minutes == other.staff.shift_minutes
    and one.staff.round_minutes == other.staff.round_minutes
    and identical(one.staff.zone, other.staff.zone)
}

// No shift touches a day off, uses lost data, or is worked for a cancelled deadline. Each plan in a
// calendar is the best plan for its first sol.
pub proof fn plans_respect_exceptions(
  mission: Mission,
  lines: [Line],
  previous: Plan?,
  sol: PlannedSol,
  plan: Plan,
) {
  require has_just(mission, lines) and is_best_plan(mission, previous, sol, plan)
  claim every line in lines {
    if line is :off(days) {
      every minute in plan.shift.start..plan.shift.end {
        not days.has(mission.staff.day_at(minute))
      }
    }
  }

  claim every line in lines {
    if line is :data_time(sols, none) { not sols.has(plan.data_sol) }
  }

  claim every line in lines {
    if line is :deadline_time(sols, none) { not sols.has(sol) }
  }
}

// Whether this sol's commands are due before the line's first sol or date begins.
spec fn is_due_before(mission: Mission, sol: PlannedSol, line: Line) -> Bool {
  match line {
    :blank | :bad(_) => true
    :off(days) => every minute: DatedMinute {
      if meets_deadline(mission, sol, minute + 1) { mission.staff.day_at(minute) < days.first }
    }
    :data_time(sols, _) | :deadline_time(sols, _) | :max_plan(sols, _) => sol < sols.first
  }
}

// Adding or removing exceptions never changes the shift or the data of a plan that was due before
// they began.
pub proof fn past_is_kept(
  one: Mission,
  lines: [Line],
  other: Mission,
  other_lines: [Line],
  sol: PlannedSol,
) {
  require are_alike(one, other) and has_just(one, lines) and has_just(other, other_lines)
  require one.deadline_time.on(sol) is not none
  require every line in lines { other_lines.has(line) or is_due_before(one, sol, line) }
  require every line in other_lines { lines.has(line) or is_due_before(one, sol, line) }
  claim have_same_plan(one, other, sol)

  prove every earlier in 0..=sol { one.data_time.on(earlier) == other.data_time.on(earlier) }
  prove every earlier in 0..=sol {
    one.deadline_time.on(earlier) == other.deadline_time.on(earlier)
  }

  prove every minute: DatedMinute {
    if meets_deadline(one, sol, minute + 1) {
      one.staff.may_work(minute) == other.staff.may_work(minute)
    }
  } by {
    spec day = one.staff.day_at(minute)
    prove one.staff.is_day_off.on(day) == other.staff.is_day_off.on(day)
  }

  plan_ignores_the_future(one, other, sol)
}
