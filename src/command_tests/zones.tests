// Which zones are refused, and how a zone's times are written.
import tzdata
import server/scenarios
import /src/helpers { instant }
import /src/main { calendar_of, refused, solshift, weekdays, with_exceptions, with_tool }

// Returns the zones that have no summer time, though a place that has it goes by their name for
// part of the year.
fn misleading_zone_names() -> Set<Text> {
  seasons = ["01", "07"].map(month => instant("2027-{month}-15T00:00:00Z").moment())
  var misleading = Set<Text>()
  for place in tzdata.names().filter_map(name => tzdata.load(name)) {
    for season in seasons {
      name = place.offset_at(season).name
      namesake = tzdata.load(name) else continue
      has_summer_time = seasons.any(at => namesake.offset_at(at).dst)
      differs = seasons.any(at => namesake.offset_at(at).seconds != place.offset_at(at).seconds)
      if differs and not has_summer_time { misleading.add(name) }
    }
  }

  misleading
}

test "a zone that doesn't exist is refused" with scenarios {
  with_tool(() => {
    expect solshift("--zone Mars/Gale")
      == refused("--zone has to be a time zone's name, such as America/Los_Angeles or UTC")
  })
}

test "EST and MST are refused, since the staff may have summer time" with scenarios {
  name = each("EST", "MST")
  with_tool(() => {
    expect solshift("{weekdays} --zone {name} --first-sol 180 --sols 1") == refused(
      "--zone doesn't say whether the staff have summer time, so give a place's name, such as America/New_York, America/Denver or America/Phoenix"
    )
  })
}

test "a zone is refused just if staff who have summer time could take it for theirs"
    with scenarios {
  set_time_limit(120s)

  // The owner accepts these two, though London and Adak go by them in winter.
  refusals = misleading_zone_names().difference(Set.of(["GMT", "HST"]))
  with_tool(() => {
    expect tzdata.names().filter(name => solshift("--zone {name} --sols 1").exit_code != 0)
      == refusals.keys().sorted()
  })
}

test "a zone is refused if it's an odd number of seconds from UTC in any part of the mission"
    with scenarios {
  with_tool(() => {
    odd = refused("--zone isn't a whole number of minutes from UTC throughout the mission")
    expect solshift("--start 1971-12-02T00:00:00Z --zone Africa/Monrovia") == odd
    expect solshift("--start 1971-12-02T00:00:00Z --zone Europe/Moscow").exit_code == 0

    // Lagos was on GMT from 1905, and went back to local mean time on 1 July 1908.
    lagos = "--zone Africa/Lagos --start 1908-06-20T00:00:00Z"
    expect solshift("{lagos} --sols 5").exit_code == 0
    expect solshift("{lagos} --sols 15") == odd
    expect solshift("{lagos} --sols 5 --max-plan 10") == odd
  })
}

test "a zone's name is judged before the shift and the exceptions, and its offsets after"
    with scenarios {
  with_tool(() => {
    for name in ["EST", "Mars/Gale"] {
      expect with_exceptions("off", "--zone {name} --shift 20000y") == solshift("--zone {name}")
    }

    odd_zone = "--start 1971-12-02T00:00:00Z --zone Africa/Monrovia"
    expect with_exceptions("off", odd_zone) == with_exceptions("off")
    for mistake in ["--shift 20000y", "--sols 4000000"] {
      expect solshift("{odd_zone} {mistake}") == solshift(mistake)
    }
  })
}

// Moscow's clocks went back at 22:00 UTC, and its time was called MSK both before and after.
test "a time that comes twice under one abbreviation has its offset from UTC" with scenarios {
  with_tool(() => {
    times = "--sol-length 86400 --start 2014-10-25T00:00:00Z --data 21:30"
    printed =
      solshift("{times} --hours 00:00-24:00 --shift 1h --zone Europe/Moscow --sols 1").stdout
    expect printed.contains("Sun 2014-10-26 01:30 UTC+04:00  Sun 2014-10-26 01:30 UTC+03:00")
    expect printed.contains("03:00 MSK  Sun 2014-10-26 01:30 UTC+04:00  Sun 2014-10-26 12:30 MSK")
  })
}

test "only such a time has an offset, and the columns still line up" with scenarios {
  with_tool(() => {
    times = "--sol-length 86400 --start 2014-10-24T00:00:00Z --data 21:30"
    staff = "--hours 00:00-24:00 --zone Europe/Moscow --shift 60m"
    expect calendar_of(solshift("{times} {staff} --sols 3")) == """
      Sol  Sol begins                Data for it arrives             Commands due              Data  Plan
        1  Sat 2014-10-25 04:00 MSK  Sat 2014-10-25 01:30 MSK        Sat 2014-10-25 13:30 MSK  ok    1
        2  Sun 2014-10-26 03:00 MSK  Sun 2014-10-26 01:30 UTC+04:00  Sun 2014-10-26 12:30 MSK  ok    2
        3  Mon 2014-10-27 03:00 MSK  Mon 2014-10-27 00:30 MSK        Mon 2014-10-27 12:30 MSK  ok    3

      Plan  Data from  Shift starts                    Shift ends                      On Mars
      1     sol 0      Sat 2014-10-25 01:30 MSK        Sat 2014-10-25 02:30 MSK        sol 0 21:30 to sol 0 22:30
      2     sol 1      Sun 2014-10-26 01:30 UTC+04:00  Sun 2014-10-26 01:30 UTC+03:00  sol 1 21:30 to sol 1 22:30
      3     sol 2      Mon 2014-10-27 00:30 MSK        Mon 2014-10-27 01:30 MSK        sol 2 21:30 to sol 2 22:30

      Planned together: none
      Uncovered: none

      """
  })
}
