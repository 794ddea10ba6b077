// Lays a calendar out as text, in Earth and Mars time. It prints all that the calendar holds.
import unicode
import zone { Zone }
import ./calendar { Calendar, ListedPlan, Row, Sols, Window }
import ./clock_face
import ./mission { Mission }
import ./staff { DatedMinute, moment }

fn range_text(sols: Sols) -> Text {
  if sols.first == sols.last { "{sols.first}" } else { "{sols.first}-{sols.last}" }
}

fn earth_text(mission: Mission, minute: DatedMinute) -> Text {
  place = mission.staff.zone
  at = moment(minute)
  place.format(if needs_offset(place, at) { "%a %F %H:%M UTC%:z" } else { "%a %F %H:%M %Z" }, at)
}

// Whether this time comes twice as the clocks go back, with the same abbreviation both times.
fn needs_offset(place: Zone, at: Moment) -> Bool {
  place.to_moment(place.to_local(at)) is :ambiguous(first, second)
    and place.offset_at(first).name == place.offset_at(second).name
}

fn mars_text(mission: Mission, minute: DatedMinute) -> Text {
  at = mission.clock.mars_time(minute)
  "sol {at.sol} {clock_face.text(at.time.round_down(60))}"
}

// Returns what's under "Data for it arrives", "Commands due" and "Data".
fn window_texts(mission: Mission, window: Window) -> (Text, Text, Text) {
  match window {
    :on_time(opens, closes) => (earth_text(mission, opens), earth_text(mission, closes), "ok")
    :late(opens, closes) => (earth_text(mission, opens), earth_text(mission, closes), "LATE")
    :no_data(closes) => ("none", earth_text(mission, closes), "NONE")
    :cancelled => ("-", "none", "-")
  }
}

fn sol_table(mission: Mission, take rows: List<Row>) -> Text {
  var lines: List<List<Text>> = [
    ["Sol", "Sol begins", "Data for it arrives", "Commands due", "Data", "Plan"],
  ]
  for row in take rows {
    (data_arrives, commands_due, mark) = window_texts(mission, row.window)
    lines.push([
      "{row.sol}",
      earth_text(mission, row.begins),
      data_arrives,
      commands_due,
      mark,
      row.plan.map(range_text) else "UNCOVERED",
    ])
  }

  unicode.format_table(lines, [:right])
}

fn plan_table(mission: Mission, plans: [ListedPlan]) -> Text {
  if plans.is_empty() { return "No plan holds any of these sols.\n" }
  var lines: List<List<Text>> = [["Plan", "Data from", "Shift starts", "Shift ends", "On Mars"]]
  for listed in plans {
    shift = listed.plan.shift
    lines.push([
      range_text(listed.sols),
      "sol {listed.plan.data_sol}",
      earth_text(mission, shift.start),
      earth_text(mission, shift.end),
      "{mars_text(mission, shift.start)} to {mars_text(mission, shift.end)}",
    ])
  }

  unicode.format_table(lines, [])
}

fn list_text(ranges: [Sols]) -> Text {
  if ranges.is_empty() { "none" } else { ranges.map(range_text).join(", ") }
}

// The line is left out if it has nothing to list.
fn warning(label: Str, ranges: [Sols]) -> Text {
  if ranges.is_empty() { "" } else { "{label}: {list_text(ranges)}\n" }
}

// Every time in the calendar has to have a date.
pub fn text(mission: Mission, take calendar: Calendar) -> Text {
  Calendar { rows, plans, together, uncovered, not_rounded, unused_max_plan } = take calendar
  summary = "Planned together: {list_text(together)}\nUncovered: {list_text(uncovered)}\n"
    + warning("Not rounded", not_rounded)
    + warning("Unused max-plan", unused_max_plan)
  [sol_table(mission, rows), plan_table(mission, plans), summary].join("\n")
}
