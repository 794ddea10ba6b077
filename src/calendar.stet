// Picks out of the schedule all that's printed about the sols that the planner asked to see.
part calendar_rules

import ./mars { MarsTime, Minute, Sol, exact_minute, max_sol }
import ./mission { Mission, PlannedSol }
import ./schedule { Group, Plan, is_best_plan, last_plan, plan_for, schedule }
import ./varying { Range }

// A run of sols that can be planned.
pub type Sols = Range where 1 <= it.first and it.last <= max_sol

pub type Window =
  | on_time(data_arrives: Minute, commands_due: Minute)
  | late(data_arrives: Minute, commands_due: Minute)
  | no_data(commands_due: Minute)
  | cancelled

// `plan` is the sols of the plan that holds this one, or none if it's uncovered.
pub data Row { sol: PlannedSol, begins: Minute, window: Window, plan: Sols? }

pub data ListedPlan { sols: Sols, plan: Plan }

// Choose what's shown here, where the claims cover it, and not while laying it out.
pub data Calendar {
  rows: List<Row>,
  plans: List<ListedPlan>,
  together: List<Sols>,
  uncovered: List<Sols>,
  not_rounded: List<Sols>,
  unused_max_plan: List<Sols>,
}

// The last sol that a plan for these sols could hold. A long plan that begins early may reach
// further than one that begins on the last of them.
pub fn horizon(mission: Mission, sols: Sols) -> Int {
  claim every first in 1..=sols.last { first + mission.max_plan_sols.on(first) - 1 <= result }
  claim any first in 1..=sols.last { first + mission.max_plan_sols.on(first) - 1 == result }

  limits = mission.max_plan_sols
  var furthest = limits.on(1), checked = 1
  while checked < sols.last {
    checked = limits.steady_through(Range { first: checked + 1, last: sols.last })
    furthest = max(furthest, checked + limits.on(checked) - 1)
  }

  furthest
}

fn Window.new(mission: Mission, sol: PlannedSol) -> Window {
  claim is_true_window(mission, sol, result)

  closes = mission.window_closes(sol) else return :cancelled
  opens = mission.window_opens(sol) else return :no_data(closes)
  if mission.is_on_time(sol) { :on_time(opens, closes) } else { :late(opens, closes) }
}

fn Row.new(mission: Mission, sol: PlannedSol, plan: Sols?) -> Row {
  claim result.sol == sol and result.plan == plan and is_true_row(mission, result)

  Row {
    sol,
    begins: mission.clock.minute_at_or_before(MarsTime { sol, time: 0 }),
    window: Window(mission, sol),
    plan,
  }
}

fn has_plan_beginning_in(groups: [Group], range: Range) -> Bool {
  proved require begin_in_order(groups)
  claim result == any group in groups { group.plan is not none and range.has(group.first) }

  from = groups.partition_point(group => group.first < range.first)
  to = groups.partition_point(group => group.first <= range.last)
  groups[from..to].any(group => group.plan is not none)
}

// Returns the sols of each `max-plan` line that ends by `through`, if no plan begins on them.
fn find_unused_max_plan(mission: Mission, groups: [Group], through: PlannedSol) -> List<Sols> {
  proved require begin_in_order(groups) and has_each_beginning(mission, groups, through)
  claim lists_unused_max_plan(mission, result, through)

  ranges = mission.max_plan_sols.ranges()
  var unused = List<Sols>()
  for at, range in ranges {
    invariant every named: Sols {
      unused.has(named)
        == (named.last <= through
          and is_unused_max_plan(mission, named)
          and ranges[..at].has(named))
    }

    if range.last <= through and not has_plan_beginning_in(groups, range) { unused.push(range) }
  }

  unused
}

// The schedule runs from sol 1 to the horizon, so a sol has the same plan whichever sols are shown,
// and no plan is cut short at either end.
pub fn Calendar.new(mission: Mission, sols: Sols) -> Calendar {
  claim every sol in sols.first..=sols.last {
    times_listed(result.plans, result.uncovered, sol) == 1
  }

  claim every listed in result.plans {
    is_whole_plan(mission, listed) and listed.sols.overlaps(sols)
  }

  claim every run in result.uncovered { is_uncovered(mission, run) and run.is_within(sols) }
  claim are_in_order(result.plans)

  claim result.rows.size == sols.last - sols.first + 1
  claim every at, row in result.rows {
    row.sol == sols.first + at and is_true_row(mission, row) and names_its_plan(mission, row)
  }

  claim result.together
    == result.plans.map(listed => listed.sols).filter(held => held.first != held.last)
  claim result.not_rounded
    == result.plans
      .filter(listed => not mission.staff.is_round(listed.plan.shift.start))
      .map(listed => listed.sols)
  claim lists_unused_max_plan(mission, result.unused_max_plan, sols.last)

  var rows = List<Row>(), plans = List<ListedPlan>(), uncovered = List<Sols>()
  groups = schedule(mission, horizon(mission, sols))

  // The groups reach the last sol that's shown, so the loop lists them all.
  prove sols_in(groups) >= sols.last
  for at, group in groups {
    invariant rows.size
      == min(max(sols_in(groups[..at]), sols.first - 1), sols.last) - (sols.first - 1)
    invariant every sol in sols.first..=sols.last {
      times_listed(plans, uncovered, sol) == if sol <= sols_in(groups[..at]) { 1 } else { 0 }
    }

    invariant every listed in plans { listed.sols.last <= sols_in(groups[..at]) }
    invariant every listed in plans {
      every later in at..groups.size {
        if groups[later].plan is some(plan) {
          listed.plan.shift.end <= plan.shift.start and listed.plan.data_sol < plan.data_sol
        }
      }
    }

    if group.last < sols.first or sols.last < group.first { continue }
    whole: Sols = Range { first: group.first, last: group.last }
    shown: Sols = Range { first: max(sols.first, group.first), last: min(sols.last, group.last) }
    if group.plan is some(plan) {
      // It begins by the last sol shown, so if it reaches the horizon, it's full.
      prove holds_just(mission, whole)
      plans.push(ListedPlan { sols: whole, plan })
    } else {
      uncovered.push(shown)
    }

    held = group.plan.map(_ => whole)
    for sol in shown.first..shown.last + 1 {
      invariant rows.size == sol - sols.first

      rows.push(Row(mission, sol, held))
    }
  }

  together = plans.map(listed => listed.sols).filter(held => held.first < held.last)
  not_rounded = plans
    .filter(listed => not mission.staff.shows_round_time(listed.plan.shift.start))
    .map(listed => listed.sols)
  unused_max_plan = find_unused_max_plan(mission, groups, sols.last)
  Calendar { rows, plans, together, uncovered, not_rounded, unused_max_plan }
}
