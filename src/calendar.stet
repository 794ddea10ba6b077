// Picks out the sols that the planner asked to see, and lays them out in Earth and Mars time.
import unicode
import ./clock_face
import ./mars { MarsTime }
import ./mission { Mission, PlannedSol }
import ./schedule { Group, schedule }
import ./staff { DatedMinute, moment }

pub data Sols { first: PlannedSol, last: PlannedSol } where first <= last

// The last sol that a plan for these sols could hold.
pub fn horizon(mission: Mission, sols: Sols) -> Int { sols.last + mission.max_plan_sols - 1 }

// Returns the groups that hold any of these sols. The schedule runs from sol 1 to the horizon, so a
// sol has the same plan whichever sols are shown, and no plan is cut short at either end.
fn groups_to_show(mission: Mission, sols: Sols) -> List<Group> {
  schedule(mission, horizon(mission, sols))
    .filter(group => group.first <= sols.last and sols.first <= group.last)
}

// Returns the part of a group that's shown.
fn Sols.shared_with(self, group: Group) -> Sols {
  Sols { first: max(@first, group.first), last: min(@last, group.last) }
}

fn range_text(first: Int, last: Int) -> Text {
  if first == last { "{first}" } else { "{first}-{last}" }
}

// The zone's abbreviation tells apart the times that come twice when the clocks go back.
fn earth_text(mission: Mission, minute: DatedMinute) -> Text {
  mission.staff.zone.format("%a %F %H:%M %Z", moment(minute))
}

fn mars_text(mission: Mission, minute: DatedMinute) -> Text {
  at = mission.clock.mars_time(minute)
  "sol {at.sol} {clock_face.text(at.time.round_down(60))}"
}

fn sol_table(mission: Mission, sols: Sols, groups: [Group]) -> Text {
  var rows: List<List<Text>> = [
    ["Sol", "Sol begins", "Data for it arrives", "Commands due", "Data", "Plan"],
  ]
  for group in groups {
    plan = if group.plan is none { "UNCOVERED" } else { range_text(group.first, group.last) }
    shown = sols.shared_with(group)
    for sol in shown.first..=shown.last {
      rows.push([
        "{sol}",
        earth_text(mission, mission.clock.minute_at_or_before(MarsTime { sol, time: 0 })),
        earth_text(mission, mission.window_opens(sol)),
        earth_text(mission, mission.window_closes(sol)),
        if mission.is_late(sol) { "LATE" } else { "ok" },
        plan,
      ])
    }
  }

  unicode.format_table(rows, [:right])
}

fn plan_table(mission: Mission, groups: [Group]) -> Text {
  var rows: List<List<Text>> = [["Plan", "Data from", "Shift starts", "Shift ends", "On Mars"]]
  for group in groups {
    plan = group.plan else continue
    rows.push([
      range_text(group.first, group.last),
      "sol {plan.data_sol}",
      earth_text(mission, plan.shift.start),
      earth_text(mission, plan.shift.end),
      "{mars_text(mission, plan.shift.start)} to {mars_text(mission, plan.shift.end)}",
    ])
  }

  if rows.size == 1 { "No plan holds any of these sols.\n" } else { unicode.format_table(rows, []) }
}

fn list_text(ranges: [Sols]) -> Text {
  if ranges.is_empty() { return "none" }
  ranges.map(range => range_text(range.first, range.last)).join(", ")
}

fn summary(sols: Sols, groups: [Group]) -> Text {
  together = groups
    .filter(group => group.plan is not none and group.first < group.last)
    .map(group => Sols { first: group.first, last: group.last })
  uncovered = groups.filter(group => group.plan is none).map(group => sols.shared_with(group))
  "Planned together: {list_text(together)}\nUncovered: {list_text(uncovered)}\n"
}

// Every time from sol 0 to the horizon has to have a date.
pub fn text(mission: Mission, sols: Sols) -> Text {
  groups = groups_to_show(mission, sols)
  [sol_table(mission, sols, groups), plan_table(mission, groups), summary(sols, groups)].join("\n")
}
