// Groups the mission's sols into plans.
//
// A plan's shift needs newer data than the previous plan had, and follows that plan's shift. The
// plan goes up at the first deadline that such a shift can meet, and holds the sols until the next
// plan does. Those that don't fit in it are uncovered.
part schedule_rules, schedule_proofs, schedule_rounding, schedule_past

import ./mars { MarsTime, Minute, Sol, exact_minute, max_sol }
import ./mission { Mission, PlannedSol }
import ./staff { DatedMinute, Shift, first_minute, last_minute }

// `data_sol` is the sol of the newest data that has arrived when the shift starts.
pub data Plan { shift: Shift, data_sol: Sol }

// Sols that are planned together, or a run of uncovered ones if there's no plan.
pub data Group { first: PlannedSol, last: PlannedSol, plan: Plan? }

// A plan, and the sol at whose deadline it goes up.
data Upload { sol: PlannedSol, plan: Plan }

// Returns the sol of the upload, or the first one after the schedule if there's none.
fn upload_sol(upload: Upload?, through: PlannedSol) -> Int { upload?.sol else through + 1 }

// Returns the first minute at which the staff are free, with newer data than the previous plan had.
// The first plan may use any data. It's none if all that's newer is lost, up to the sol `through`.
fn ready_after(mission: Mission, previous: Plan?, through: PlannedSol) -> Minute? {
  claim if result is some(ready) {
    any data_sol: Sol { is_ready(mission, previous, data_sol, ready) }
  }

  claim every data_sol in 0..=through {
    every minute: Int {
      if is_ready(mission, previous, data_sol, minute) { result is some(ready) and ready <= minute }
    }
  }

  for data_sol in (previous?.data_sol else -1) + 1..through + 1 {
    arrives = mission.arrival_minute_on(data_sol) else continue
    return max(arrives, previous?.shift.end else arrives)
  }

  none
}

// Returns the sol of the newest data that has arrived by this minute. Some has to have.
fn newest_data(mission: Mission, minute: Minute) -> Sol {
  claim is_newest(mission, result, minute)

  now = mission.clock.mars_time(minute)
  var data_sol = now.sol
  while not (mission.arrival_on(data_sol) is some(arrives) and not now.is_before(arrives)) {
    data_sol -= 1
  }

  data_sol
}

// Returns the first sol in `from..=through` that has a deadline at or after this minute.
fn first_due_after(
  mission: Mission,
  minute: Minute,
  from: PlannedSol,
  through: PlannedSol,
) -> PlannedSol? {
  claim if result is some(sol) {
    from <= sol <= through and meets_deadline(mission, sol, minute)
  }

  claim every sol in from..(result else through + 1) { not meets_deadline(mission, sol, minute) }

  for sol in from..through + 1 {
    if mission.window_closes(sol) is some(closes) and minute <= closes { return sol }
  }

  none
}

// Chooses a sol's shift, given the earliest that could follow the previous plan.
fn choose_shift(mission: Mission, sol: PlannedSol, earliest: Shift) -> Shift {
  proved require is_in_time(mission, sol, earliest)
  claim is_in_time(mission, sol, result) and earliest.start <= result.start
  claim is_chosen(mission, sol, earliest, result)

  // If the earliest shift already has the sol's own data, there's no need to search again.
  if mission.window_opens(sol) is some(opens) and opens <= earliest.start { return earliest }

  // If that data comes later, but still in time, it's worth waiting for.
  if mission.on_time_shift(sol) is some(shift) { return shift }

  // This sol is late or has no data. As a rule it doesn't wait for newer data, since waiting can
  // leave a later sol uncovered.
  if sol == 1 or mission.deadline_for(sol - 1) is not none { return earliest }

  // But after a cancelled deadline, the earliest shift's data could be weeks old. So then it waits
  // for the newest data that any shift can have.
  closes = mission.window_closes(sol) else panic("a sol that gets a plan has a deadline")
  latest = mission.staff.latest_start(earliest.start, closes)
  data_sol = newest_data(mission, latest)
  proof latest_is_freshest(mission, sol, closes, latest, data_sol)
  arrives = mission.arrival_minute_on(data_sol) else panic("the newest data isn't lost")
  mission.staff.earliest_shift(max(earliest.start, arrives), closes)
    else panic("the latest shift has that data")
}

// Puts a chosen shift off to the next round time. It stays as it is if it would then leave the
// permitted hours or miss the sol's deadline.
fn round_shift(mission: Mission, sol: PlannedSol, chosen: Shift) -> Shift {
  proved require is_in_time(mission, sol, chosen)
  claim is_in_time(mission, sol, result) and is_rounded(mission, sol, chosen, result)

  // A run without `--round` has a step of one minute, which makes every start round. The two
  // searches below would only find the same shift again, so this saves their time.
  if mission.staff.round_minutes == 1 { return chosen }

  length = mission.staff.shift_minutes
  closes = mission.window_closes(sol) else panic("a sol that gets a plan has a deadline")
  start = mission.staff.next_round_time(chosen.start, closes - length + 1) else return chosen
  mission.staff.earliest_shift(start, start + length) else chosen
}

// Returns the first upload in `from..=through` that can follow `previous`. That plan went up on the
// sol before `from`, and is none if that's sol 0.
fn next_upload(mission: Mission, previous: Plan?, from: Int, through: PlannedSol) -> Upload? {
  require 1 <= from <= through + 1
  proved require if previous is some(plan) { from > 1 and is_workable(mission, from - 1, plan) }
  claim if result is some(upload) {
    from <= upload.sol <= through and is_best_plan(mission, previous, upload.sol, upload.plan)
  }

  claim every sol in from..upload_sol(result, through) { not can_plan(mission, previous, sol) }
  claim every sol in from..upload_sol(result, through) { not mission.has_time_for(sol) }

  if from > through { return none }
  proof own_data_is_new(mission, previous, from, through)
  proof possible_plans_are_searched(mission, previous, from, through)
  opens = try ready_after(mission, previous, through)
  closes = mission.all_due_by(through)

  // Data that comes after the last deadline may be past the last date too.
  if opens > closes { return none }
  earliest = try mission.staff.earliest_shift(opens, closes)

  sol = try first_due_after(mission, earliest.end, from, through)
  chosen = choose_shift(mission, sol, earliest)
  shift = round_shift(mission, sol, chosen)
  plan = Plan { shift, data_sol: newest_data(mission, shift.start) }
  spec unrounded = Plan { shift: chosen, data_sol: newest_by(mission, chosen.start) }
  proof chosen_plan_is_first_choice(mission, previous, sol, earliest, unrounded)
  proof rounded_plan_is_best(mission, previous, sol, unrounded, plan)
  Upload { sol, plan }
}

// Groups sols 1 to `through`, in order. The rules' numbers are those in NOTES.md.
pub fn schedule(mission: Mission, through: PlannedSol) -> List<Group> {
  // Every sol is in exactly one group, and the groups run in order from 1 to `through` (rule 5).
  claim every sol in 1..=through { times_listed(result, sol) == 1 }
  claim are_consecutive(result) and result.last()?.last == through

  // Each plan is the best for its first sol, so its shift can be worked and is rounded properly
  // (rules 2, 3 and 8). It holds no more sols than its limit.
  claim every group in result { is_sound(mission, group) }

  // Each plan follows all those before it, with a later shift and newer data (rule 4).
  claim shifts_are_apart(result) and data_gets_newer(result)

  // A sol begins a plan whenever one could follow the last (rule 6).
  claim no_plan_is_missed(mission, result)

  // That excuses a sol if the last plan is in its way. This adds that a sol whose data comes in
  // time never needs the excuse, so each that's marked `ok` begins a plan (rule 6).
  claim every group in result { skips_no_on_time_sol(mission, group) }

  // No sol is left uncovered while the plan before it has room (rule 6).
  claim every at in 1..result.size {
    if result[at].plan is none { is_full_plan(mission, result[at - 1]) }
  }

  // Each sol is where `plan_for` puts it. That doesn't depend on `through`, so a sol has the same
  // plan whichever sols are shown.
  claim every group in result { holds_its_own_sols(mission, group) }

  var groups = List<Group>(), ungrouped = 1
  var next = next_upload(mission, none, 1, through)
  proof no_upload_between(mission, 0, upload_sol(next, through))
  spec var previous = 0  // The first sol of the last plan, or 0 before there's one.
  while next is some(upload) {
    // The groups hold each sol before `ungrouped` once, and stop short of the next upload (rule 5).
    invariant 1 <= ungrouped <= upload_sol(next, through) <= through + 1
    invariant are_consecutive(groups) and ungrouped == (groups.last()?.last else 0) + 1
    invariant every sol in 1..=through {
      times_listed(groups, sol) == if sol < ungrouped { 1 } else { 0 }
    }

    // The last group has the plan that went up on `previous`. This lets the invariants below speak
    // of `last_plan` in place of the list.
    invariant 0 <= previous < ungrouped
    invariant groups.last()?.plan == last_plan(mission, previous)

    // The rules put up no other plan until the next upload.
    invariant every sol in previous..upload_sol(next, through) {
      last_upload(mission, sol) == previous
        and last_plan(mission, sol) == last_plan(mission, previous)
    }

    // The next plan is the best that can follow that one (rules 2, 3 and 8).
    invariant if next is some(coming) {
      is_best_plan(mission, last_plan(mission, previous), coming.sol, coming.plan)
    }

    // It follows every earlier plan too, so adding it keeps them in order (rule 4).
    invariant data_gets_newer(groups)
    invariant if next is some(coming) {
      every group in groups { ends_by(group, coming.plan.shift.start) }
    }

    invariant if next is some(coming) {
      every group in groups { has_data_before(group, coming.plan.data_sol) }
    }

    // No sol that has been passed over could have begun a plan, and none is on time (rule 6).
    invariant no_plan_is_missed(mission, groups)
    invariant every sol in ungrouped..upload_sol(next, through) { not mission.has_time_for(sol) }
    invariant every sol in ungrouped..upload_sol(next, through) {
      not can_plan(mission, last_plan(mission, previous), sol)
    }

    // Any sols that are left before the next upload didn't fit in the last plan (rule 6), so
    // `plan_for` leaves them uncovered too.
    invariant every sol in ungrouped..upload_sol(next, through) { plan_for(mission, sol) is none }
    invariant if ungrouped < upload_sol(next, through) and groups.last() is some(group) {
      is_full_plan(mission, group)
    }

    // The plan in hand is the best that can be made, so the rules put it up on this sol too.
    proof best_plan_goes_up(mission, upload.sol, upload.plan)
    if ungrouped < upload.sol {
      groups.push(Group { first: ungrouped, last: upload.sol - 1, plan: none })
    }

    next = next_upload(mission, upload.plan, upload.sol + 1, through)
    proof no_upload_between(mission, upload.sol, upload_sol(next, through))

    ungrouped = min(upload_sol(next, through), upload.sol + mission.max_plan_sols.on(upload.sol))
    prove upload.sol < ungrouped and are_consecutive(groups)
    prove upload.sol == (groups.last()?.last else 0) + 1
    groups.push(Group { first: upload.sol, last: ungrouped - 1, plan: upload.plan })
    spec previous = upload.sol
  }

  if ungrouped <= through {
    groups.push(Group { first: ungrouped, last: through, plan: none })
  }

  groups
}
