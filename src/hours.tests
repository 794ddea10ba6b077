fn periods(text: Str) -> List<Period>? { Hours.read(text)?.periods }

fn period(day: Weekday, hour: Int, hours: Int) -> Period {
  Period { start: Int(day) * minutes_per_day + hour * 60, minutes: hours * 60 }
}

test "hours with no days are for every day" {
  expect periods("08:00-20:00") == Weekday.all.map(day => period(day, 8, 12))
  expect periods("00:00-24:00") == Weekday.all.map(day => period(day, 0, 24))
}

test "days come as lists and ranges" {
  expect periods("Mon-tue,fri,mon 9:00-17:00")
    == some([period(:mon, 9, 8), period(:tue, 9, 8), period(:fri, 9, 8)])
  expect periods("sun-mon 09:00-17:00") == some([period(:sun, 9, 8), period(:mon, 9, 8)])
}

test "a list of any length permits the days that it names, and no others" (days: List<Weekday>) {
  names = days.map(day => day.name).join(",")
  found = periods("{names} 09:00-17:00") else panic("the days were refused")
  for day in Weekday.all {
    expect found.has(period(day, 9, 8)) == (days.is_empty() or days.has(day))
  }
}

test "a night belongs to the day on which it begins" {
  expect periods("fri 22:00-00:00") == some([period(:fri, 22, 2)])
  expect periods("sun 22:00-06:00") == some([period(:sun, 22, 8)])
  expect period(:sun, 22, 8).covers(6 * 60 - 1)
  expect not period(:sun, 22, 8).covers(6 * 60)
}

type Opens = Int where 0 <= it < 24 * 60
type Closes = Int where 0 <= it <= 24 * 60

test "written hours permit the minutes that they name, and no others" (
  first: Weekday,
  last: Weekday,
  opens: Opens,
  closes: Closes,
) {
  times = "{clock_face.text(opens * 60)}-{clock_face.text(closes * 60)}"
  found = periods("{first.name}-{last.name} {times}")
  expect (found is none) == (opens == closes)
  week = found else return

  // Goes through the days, and from each opening until the clock shows the closing time.
  var permitted = List.filled(minutes_per_week, false), day = Int(first)
  loop {
    var minute = opens
    loop {
      permitted[(day * 1440 + minute) % minutes_per_week] = true
      minute += 1
      if minute % 1440 == closes % 1440 { break }
    }

    if day == Int(last) { break }
    day = (day + 1) % 7
  }

  for now in 0..minutes_per_week {
    expect week.any(period => period.covers(now)) == permitted[now]
  }
}

test "unclear hours are refused" {
  expect periods(each("", "mon", "08:00", "8-20", "08:00-08:00", "24:00-06:00")) is none
  expect periods(each("08:00-20:00:30", "08:00-12:00-16:00", "mon tue 08:00-20:00")) is none
  expect periods("{each("monday", "mon-", "mon,", "mon-wed-fri")} 08:00-20:00") is none
}
