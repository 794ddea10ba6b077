// Groups the mission's sols into plans.
//
// A plan's shift needs data that arrived after the previous plan went up. The plan goes up at the
// first deadline that such a shift can meet, and holds the sols until the next plan does. Those
// that don't fit in it are uncovered.
part schedule_rules, schedule_proofs

import ./mars { MarsTime, Sol, exact_minute, max_sol }
import ./mission { Mission, PlannedSol }
import ./staff { Shift }

// `data_sol` is the sol of the newest data that has arrived when the shift starts.
pub data Plan { shift: Shift, data_sol: Sol }

// Sols that are planned together, or a run of uncovered ones if there's no plan.
pub data Group { first: PlannedSol, last: PlannedSol, plan: Plan? }

// A plan, and the sol at whose deadline it goes up.
data Upload { sol: PlannedSol, plan: Plan }

// Returns the sol of the upload, or the first one after the schedule if there's none.
fn upload_sol(upload: Upload?, through: PlannedSol) -> Int { upload?.sol else through + 1 }

// Returns the sol of the oldest data that's new to a plan for `from` or later. No plan goes up on
// sol 0, so its data is new to the first plan, whatever the time at which it arrives.
fn oldest_new_data(mission: Mission, from: PlannedSol) -> Sol {
  if from == 1 { 0 } else { mission.data_for(from).sol }
}

// Returns the first upload in `from..=through` that can be made from new data. The last one was on
// the sol before `from`, unless that's sol 0.
fn next_upload(mission: Mission, from: Int, through: PlannedSol) -> Upload? {
  require 1 <= from <= through + 1
  claim if result is some(upload) {
    from <= upload.sol <= through
      and mission.data_arrives(oldest_new_data(mission, from)) <= upload.plan.shift.start
      and upload.plan.shift.end <= mission.window_closes(upload.sol)
  }

  claim if result is some(upload) { is_best_plan(mission, from - 1, upload.sol, upload.plan) }
  claim every sol in from..upload_sol(result, through) { not can_plan(mission, from - 1, sol) }
  claim every sol in from..upload_sol(result, through) { not mission.has_time_for(sol) }

  if from > through { return none }
  proof new_data_begins(mission, from)
  proof possible_plans_are_searched(mission, from, through)
  opens = mission.data_arrives(oldest_new_data(mission, from))
  earliest = try mission.staff.earliest_shift(opens, mission.window_closes(through))

  var sol = from
  while mission.window_closes(sol) < earliest.end { sol += 1 }

  // If the sol's own data comes in time, it's worth waiting for.
  shift = mission.on_time_shift(sol) else earliest

  var data_sol = mission.data_for(sol).sol
  while mission.data_arrives(data_sol) > shift.start { data_sol -= 1 }
  Upload { sol, plan: Plan { shift, data_sol } }
}

// Groups sols 1 to `through`, in order.
pub fn schedule(mission: Mission, through: PlannedSol) -> List<Group> {
  claim every sol in 1..=through { times_listed(result, sol) == 1 }
  claim every group in result {
    is_sound(mission, group) and skips_only_late_sols(mission, group)
  }

  claim every group in result { holds_its_own_sols(mission, group) }
  claim are_consecutive(result) and shifts_are_apart(result)
  claim result.last()?.last == through
  claim no_plan_is_stale(mission, result)

  // No sol is left uncovered while the plan before it has room.
  claim every at in 1..result.size {
    if result[at].plan is none { is_full_plan(mission, result[at - 1]) }
  }

  var groups = List<Group>(), ungrouped = 1
  var next = next_upload(mission, 1, through)
  spec var previous = 0  // The first sol of the last plan, or 0 before there's one.
  while next is some(upload) {
    invariant 1 <= ungrouped <= upload_sol(next, through) <= through + 1
    invariant every sol in 1..=through {
      times_listed(groups, sol) == if sol < ungrouped { 1 } else { 0 }
    }

    invariant if next is some(coming) {
      is_best_plan(mission, previous, coming.sol, coming.plan)
        and coming.plan.shift.end <= mission.window_closes(coming.sol)
    }

    invariant every sol in ungrouped..upload_sol(next, through) { not mission.has_time_for(sol) }
    invariant are_consecutive(groups) and ungrouped == (groups.last()?.last else 0) + 1
    invariant if next is some(coming) {
      every group in groups { ends_by(group, coming.plan.shift.start) }
    }

    invariant if ungrouped < upload_sol(next, through) and groups.last() is some(group) {
      is_full_plan(mission, group)
    }

    invariant 0 <= previous < ungrouped
    invariant every sol in previous..upload_sol(next, through) {
      last_upload(mission, sol) == previous
    }

    invariant every sol in ungrouped..upload_sol(next, through) { plan_for(mission, sol) is none }
    invariant every group in groups {
      if group.plan is not none { group.first <= previous }
    }

    invariant no_plan_is_stale(mission, groups)

    // The plan in hand shows that one can be made, so the rules put an upload on this sol too.
    prove can_plan(mission, previous, upload.sol)
    prove last_upload(mission, upload.sol) == upload.sol
    if ungrouped < upload.sol {
      groups.push(Group { first: ungrouped, last: upload.sol - 1, plan: none })
    }

    next = next_upload(mission, upload.sol + 1, through)
    proof no_upload_between(mission, upload.sol, upload_sol(next, through))

    // Shifts can't overlap, because the next one waits for data that comes after this deadline.
    prove if upload.sol < through {
      mission.window_closes(upload.sol) <= mission.window_opens(upload.sol + 1)
    }

    ungrouped = min(upload_sol(next, through), upload.sol + mission.max_plan_sols)
    prove upload.sol < ungrouped and are_consecutive(groups)
    prove upload.sol == (groups.last()?.last else 0) + 1
    groups.push(Group { first: upload.sol, last: ungrouped - 1, plan: upload.plan })
    spec previous = upload.sol
  }

  if ungrouped <= through {
    groups.push(Group { first: ungrouped, last: through, plan: none })
  }

  groups
}
