// Lets tests write times, staff and missions briefly.
import time
import tzdata
import ./exceptions
import ./hours { Hours }
import ./mars { Clock, TimeOfSol }
import ./mission { Mission }
import ./staff { Staff }
import ./varying { Varying }

pub fn instant(text: Str) -> time.Timestamp {
  time.Timestamp.parse(text) catch _ { panic("a test has a bad timestamp") }
}

// Takes a time in UTC, such as "2027-01-04 08:00".
pub fn utc(text: Str) -> Int { instant("{text}:00Z").moment().seconds() / 60 }

pub fn staff_with(written: [Str], shift_hours: Int, zone_name: Str = "UTC") -> Staff {
  Staff {
    periods: written.flat_map(text => (Hours.read(text) else panic("bad hours")).periods),
    is_day_off: Varying(false),
    zone: tzdata.load(zone_name) else panic("no such zone"),
    shift_minutes: shift_hours * 60,
    round_minutes: 1,
  }
}

// Its sols last 24 hours and 40 minutes, so a Mars hour is 61 minutes and 40 seconds. Sol 0 begins
// with Monday 4 January 2027 in UTC.
//
// With the default Mars hours, sol 1's window is 06:10 on Monday to 00:40, and each later one is 40
// minutes further around the clock. With the default staff too, sols 10 to 23 are late.
pub fn office(
  hours: Str = "08:00-20:00",
  shift_hours: Int = 8,
  zone_name: Str = "UTC",
  data_hour: Int = 6,
  deadline_hour: Int = 0,
) -> Mission {
  Mission {
    clock: Clock(instant("2027-01-04T00:00:00Z"), 88_800),
    data_time: Varying<TimeOfSol?>(data_hour * 3600),
    deadline_time: Varying<TimeOfSol?>(deadline_hour * 3600),
    staff: staff_with([hours], shift_hours, zone_name),
    max_plan_sols: Varying(3),
  }
}

pub fn excepting(take mission: Mission, lines: Str) -> Mission {
  exceptions.apply(edit mission, exceptions.read(lines)) catch _ { panic("a test has a bad line") }
  mission
}
