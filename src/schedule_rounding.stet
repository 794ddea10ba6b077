// Proves how little rounding can change a plan. None of this runs.
part of schedule

// Rounding never shortens a shift, puts it off past the next round time, or gives it older data.
pub proof fn rounding_is_slight(
  mission: Mission,
  previous: Plan?,
  sol: PlannedSol,
  chosen: Plan,
  plan: Plan,
) {
  require is_first_choice(mission, previous, sol, chosen)
  require is_best_plan(mission, previous, sol, plan)
  claim plan.shift.end - plan.shift.start == chosen.shift.end - chosen.shift.start
  claim every minute in chosen.shift.start..plan.shift.start { not mission.staff.is_round(minute) }
  claim chosen.shift.start <= plan.shift.start and chosen.data_sol <= plan.data_sol
}

// Without `--round`, each sol gets its first choice.
pub proof fn no_rounding_changes_nothing(
  mission: Mission,
  previous: Plan?,
  sol: PlannedSol,
  plan: Plan,
) {
  require mission.staff.round_minutes == 1
  claim is_best_plan(mission, previous, sol, plan) == is_first_choice(mission, previous, sol, plan)

  prove every chosen: Plan {
    if is_first_choice(mission, previous, sol, chosen)
        and is_best_plan(mission, previous, sol, plan) {
      chosen == plan
    }
  } by {
    prove mission.staff.is_round(chosen.shift.start)
  }
}
