import tzdata
import zone { Offset, Zone }
import ./helpers { office, utc }
import ./varying { Range, Varying }

fn printed(mission: Mission, first: Int, last: Int) -> Text {
  text(mission, Calendar(mission, Range { first, last }))
}

test "a weekend that's too long for one plan" {
  mission = Mission { ..office("mon-fri 08:00-20:00"), max_plan_sols: Varying(2) }
  expect printed(mission, 5, 8) == """
    Sol  Sol begins                Data for it arrives       Commands due              Data  Plan
      5  Sat 2027-01-09 03:20 UTC  Fri 2027-01-08 08:50 UTC  Sat 2027-01-09 03:20 UTC  ok    5-6
      6  Sun 2027-01-10 04:00 UTC  Sat 2027-01-09 09:30 UTC  Sun 2027-01-10 04:00 UTC  LATE  5-6
      7  Mon 2027-01-11 04:40 UTC  Sun 2027-01-10 10:10 UTC  Mon 2027-01-11 04:40 UTC  LATE  UNCOVERED
      8  Tue 2027-01-12 05:20 UTC  Mon 2027-01-11 10:50 UTC  Tue 2027-01-12 05:20 UTC  ok    8

    Plan  Data from  Shift starts              Shift ends                On Mars
    5-6   sol 4      Fri 2027-01-08 08:50 UTC  Fri 2027-01-08 16:50 UTC  sol 4 06:00 to sol 4 13:47
    8     sol 7      Mon 2027-01-11 10:50 UTC  Mon 2027-01-11 18:50 UTC  sol 7 06:00 to sol 7 13:47

    Planned together: 5-6
    Uncovered: 7

    """
}

test "a plan is shown whole, even if only its middle was asked for" {
  expect printed(office("mon-fri 08:00-20:00"), 6, 6)
    .ends_with("Planned together: 5-7\nUncovered: none\n")
}

test "only the uncovered sols that were asked for are listed" {
  expect printed(office("08:00-12:00"), 3, 4)
    .ends_with("No plan holds any of these sols.\n\nPlanned together: none\nUncovered: 3-4\n")
}

test "a time that comes twice keeps its abbreviation, if that tells the two apart" {
  mission = office(zone_name: "America/Los_Angeles")
  expect earth_text(mission, utc("2027-11-07 08:30")) == "Sun 2027-11-07 01:30 PDT"
  expect earth_text(mission, utc("2027-11-07 09:30")) == "Sun 2027-11-07 01:30 PST"
}

// Returns each minute that a reader could take the text for, among these offsets of the zone.
fn readings(written: Str, place: Zone, offsets: [Offset]) -> List<Int> {
  (clock, label) = written.cut_last(' ')
  as_utc = zone.parse("%a %F %H:%M %Z", "{clock} UTC")?.moment() else panic("not a date and time")
  offsets.filter_map(offset => {
    at = as_utc - offset.seconds * 1s
    is_named = label == offset.name or label == offset.format("UTC%:z", at)
    if is_named and place.offset_at(at) == offset { at.seconds() / 60 } else { none }
  })
}

test "an Earth time can be read in just one way, around every change of every zone's clocks" {
  set_time_limit(120s)
  for name in tzdata.names() {
    mission = office(zone_name: name)
    place = mission.staff.zone
    var now = moment(utc("1800-01-01 00:00"))
    while place.next_change(now) is some(change) and change < moment(utc("2040-01-01 00:00")) {
      offsets = [place.offset_at(now), place.offset_at(change)]
      now = change

      // The command refuses a mission that meets such an offset.
      if offsets.any(offset => offset.seconds % 60 != 0) { continue }
      jump = (offsets[0].seconds - offsets[1].seconds).abs() / 60
      for later in [-jump - 1, -jump, -1, 0, jump - 1, jump] {
        minute = change.seconds() / 60 + later
        expect Set.of(readings(earth_text(mission, minute), place, offsets)) == Set.of([minute])
      }
    }
  }
}
