// Decides which time zones are refused: by name as they're loaded, and by their offsets from UTC
// once the mission's dates are known.
import tzdata
import zone { Zone }
import ./staff { DatedMinute, moment }

pub table BadZone | message: LogLine {
  unknown         | "--zone has to be a time zone's name, such as America/Los_Angeles or UTC"
  unclear         | "--zone doesn't say whether the staff have summer time, so give a place's name, such as America/New_York, America/Denver or America/Phoenix"
  odd_offset      | "--zone isn't a whole number of minutes from UTC throughout the mission"
}

pub fn load(name: Str) -> Zone {
  claim if succeeds { identical(tzdata.load(name), some(result)) }

  // IANA's zones of these names have no summer time, though most places that go by them do.
  if name == "EST" or name == "MST" { fail BadZone.unclear }
  tzdata.load(name) else fail BadZone.unknown
}

pub spec fn is_whole_minutes_from_utc(place: Zone, minute: DatedMinute) -> Bool {
  place.offset_at(moment(minute)).seconds % 60 == 0
}

// Shifts are in whole minutes of UTC, which have to be whole minutes on the staff's clock too. That
// has been true everywhere since 1972.
pub fn check_offsets(place: Zone, from: DatedMinute, to: DatedMinute) {
  claim if succeeds {
    every minute in from..=to { is_whole_minutes_from_utc(place, minute) }
  }

  var now = moment(from)
  while now <= moment(to) {
    invariant every minute in from..=to {
      if moment(minute) < now { is_whole_minutes_from_utc(place, minute) }
    }

    if place.offset_at(now).seconds % 60 != 0 or now.seconds() % 60 != 0 { fail BadZone.odd_offset }
    now = place.next_change(now) else break
  }
}
