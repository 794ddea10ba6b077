// The terms in which the claims about exceptions are stated. None of this runs.
part of exceptions

// Whether the mission has what this line says, on each of its sols or days.
spec fn keeps(mission: Mission, line: Line) -> Bool {
  match line {
    :blank => true
    :bad(_) => false
    :off(days) => gives(mission.staff.is_day_off, days, true)
    :data_time(sols, at) => gives(mission.data_time, sols, at)
    :deadline_time(sols, at) => gives(mission.deadline_time, sols, at)
    :max_plan(sols, count) => gives(mission.max_plan_sols, sols, count)
  }
}

spec fn gives<V: Plain + Equal>(varying: Varying<V>, range: Range, value: V) -> Bool {
  every at in range.first..=range.last { varying.is_changed(at) and varying.on(at) == value }
}

// Whether the mission has each of these exceptions, and the usual values everywhere else.
pub spec fn has_just(mission: Mission, lines: [Line]) -> Bool {
  (every line in lines { keeps(mission, line) })
    and (every day: Int {
      if mission.staff.is_day_off.is_changed(day) {
        any line in lines { line is :off(days) and days.has(day) }
      }
    })
    and (every sol: Int {
      if mission.data_time.is_changed(sol) {
        any line in lines { line is :data_time(sols, _) and sols.has(sol) }
      }
    })
    and (every sol: Int {
      if mission.deadline_time.is_changed(sol) {
        any line in lines { line is :deadline_time(sols, _) and sols.has(sol) }
      }
    })
    and every sol: Int {
      if mission.max_plan_sols.is_changed(sol) {
        any line in lines { line is :max_plan(sols, _) and sols.has(sol) }
      }
    }
}

// Whether two missions are the same but for their exceptions.
pub spec fn are_alike(one: Mission, other: Mission) -> Bool {
  one.clock == other.clock
    and one.data_time.usual == other.data_time.usual
    and one.deadline_time.usual == other.deadline_time.usual
    and one.max_plan_sols.usual == other.max_plan_sols.usual
    and one.staff.is_day_off.usual == other.staff.is_day_off.usual
    and one.staff.periods == other.staff.periods
    and one.staff.shift_minutes == other.staff.shift_minutes
    and identical(one.staff.zone, other.staff.zone)
}
