// Groups the mission's sols into plans.
//
// A plan's shift needs data that arrived after the previous plan went up. The plan goes up at the
// first deadline that such a shift can meet, and holds the sols until the next plan does. Those
// that don't fit in it are uncovered.
import ./mars { Sol }
import ./mission { Mission, PlannedSol }
import ./staff { Shift }

// `data_sol` is the sol of the newest data that has arrived when the shift starts.
pub data Plan { shift: Shift, data_sol: Sol }

// Sols that are planned together, or a run of uncovered ones if there's no plan.
pub data Group { first: PlannedSol, last: PlannedSol, plan: Plan? }

// A plan, and the sol at whose deadline it goes up.
data Upload { sol: PlannedSol, plan: Plan }

// Returns the first upload in `from..=through` that can be made from the data for `from`, or newer.
fn next_upload(mission: Mission, from: Int, through: PlannedSol) -> Upload? {
  require from >= 1

  if from > through { return none }
  earliest =
    try mission.staff.earliest_shift(mission.window_opens(from), mission.window_closes(through))

  var sol = from
  while mission.window_closes(sol) < earliest.end { sol += 1 }

  // If the sol's own data comes in time, it's worth waiting for.
  shift = mission.on_time_shift(sol) else earliest

  var newest = sol
  while mission.window_opens(newest) > shift.start { newest -= 1 }
  Upload { sol, plan: Plan { shift, data_sol: mission.data_for(newest).sol } }
}

// Groups sols 1 to `through`, in order.
pub fn schedule(mission: Mission, through: PlannedSol) -> List<Group> {
  var groups = List<Group>(), ungrouped = 1
  var next = next_upload(mission, 1, through)
  while next is some(upload) {
    if ungrouped < upload.sol {
      groups.push(Group { first: ungrouped, last: upload.sol - 1, plan: none })
    }

    next = next_upload(mission, upload.sol + 1, through)
    ungrouped = min(next?.sol else through + 1, upload.sol + mission.max_plan_sols)
    groups.push(Group { first: upload.sol, last: ungrouped - 1, plan: upload.plan })
  }

  if ungrouped <= through {
    groups.push(Group { first: ungrouped, last: through, plan: none })
  }

  groups
}
