import random
import time
import tzdata
import ./exceptions { Line }
import ./helpers { excepting, instant, office, staff_with, utc }
import ./hours { Period }
import ./mars { Clock, EarthSeconds, TimeOfSol }
import ./staff { RoundMinutes, Staff }
import ./varying { Range, Varying }

// Writes the groups as "1 2-3 (4-5)", with uncovered sols in parentheses.
fn outline(groups: [Group]) -> Text {
  groups
    .map(group => {
      sols = if group.first == group.last { "{group.first}" } else { "{group.first}-{group.last}" }
      if group.plan is none { "({sols})" } else { sols }
    })
    .join(" ")
}

test "sols that are on time get a plan each, and so do late ones, from the data before" {
  expect outline(schedule(office("08:00-20:00"), 26))
    == "1 2 3 4 5 6 7 8 9-10 11 12 13 14 15 16 17 18 19 20 21 22 23 24 25 26"
}

test "data that misses a deadline is planned the next morning, for the deadline after" {
  group = schedule(office("08:00-20:00"), 26)[9]
  shift = Shift { start: utc("2027-01-14 08:00"), end: utc("2027-01-14 16:00") }
  expect group == Group { first: 11, last: 11, plan: Plan { shift, data_sol: 9 } }
}

test "Friday's plan holds the weekend" {
  expect outline(schedule(office("mon-fri 08:00-20:00"), 8)) == "1 2 3 4 5-7 8"
}

test "sols that don't fit in a plan are uncovered" {
  expect outline(schedule(office("mon 08:00-20:00"), 9)) == "1-3 (4-7) 8-9"
  single = Mission { ..office("mon-fri 08:00-20:00"), max_plan_sols: Varying(1) }
  expect outline(schedule(single, 7)) == "1 2 3 4 5 (6-7)"
}

test "sols before the first shift are uncovered, and that shift has the newest data" {
  groups = schedule(office("thu 08:00-20:00"), 5)
  expect outline(groups) == "(1-3) 4-5"
  expect groups[1].plan?.data_sol == 3
}

test "the landing sol's data is used, even if it comes before that sol's deadline time" {
  // Six Mars hours never leave time for a shift, so each plan is from the sol before.
  groups = schedule(office("07:00-20:00", data_hour: 14, deadline_hour: 20), 4)
  expect outline(groups) == "1 2 3 4"
  shift = Shift { start: utc("2027-01-05 07:00"), end: utc("2027-01-05 15:00") }
  expect groups[0].plan == Plan { shift, data_sol: 0 }
}

test "if no shift ever fits, every sol is uncovered" {
  expect outline(schedule(office("08:00-20:00", 13), 100)) == "(1-100)"
}

test "a shift that's longer than a sol never overlaps the next" {
  groups = schedule(office("00:00-24:00", 30), 8)
  expect outline(groups) == "(1) 2 3 4-5 6 7 8"

  // Each starts as the last one ends, since newer data has come by then.
  starts = groups.filter_map(group => group.plan?.shift.start)
  expect starts == List.filled_by(6, count => utc("2027-01-04 06:10") + count * 30 * 60)
}

test "after a cancelled deadline, a sol that's late or has no data waits for the newest there is" {
  // Sol 14 is late and is due at 09:20 on 18 January.
  late = excepting(office("08:00-20:00"), "deadline 3-13 none")
  shift = Shift { start: utc("2027-01-17 08:00"), end: utc("2027-01-17 16:00") }
  expect schedule(late, 14).last()?.plan == Plan { shift, data_sol: 12 }

  // Sol 12's data came before its deadline, so sol 14 has none.
  no_data = excepting(office("08:00-20:00"), "deadline 12 7:00\ndeadline 13 none\ndata 13 none")
  expect no_data.arrival_for_deadline(14) is none
  expect schedule(no_data, 14).last()?.plan == Plan { shift, data_sol: 12 }
}

// Returns when sol 1's shift starts with `--round 30m`.
fn rounded_start(take mission: Mission) -> Minute? {
  mission.staff.round_minutes = 30
  schedule(mission, 1)[0].plan?.shift.start
}

test "a shift is put off to a round time, unless it would leave the permitted hours" {
  expect rounded_start(office("06:00-14:30")) == utc("2027-01-04 06:30")
  expect rounded_start(office("06:00-14:29")) == utc("2027-01-04 06:10")
}

test "a shift isn't put off to a later round time, though it would fit there" {
  split = Mission { ..office(), staff: staff_with(["06:00-14:29", "15:00-24:00"], 8) }
  expect rounded_start(split) == utc("2027-01-04 06:10")
}

test "a shift isn't put off past its deadline" {
  var mission = office("00:00-24:00")
  mission.staff.shift_minutes = utc("2027-01-05 00:40") - utc("2027-01-04 06:30")
  expect rounded_start(mission) == utc("2027-01-04 06:30")
  mission.staff.shift_minutes += 1
  expect rounded_start(mission) == utc("2027-01-04 06:10")
}

test "a shift isn't put off into a day off" {
  var mission = office("00:00-24:00")
  mission.staff.shift_minutes = utc("2027-01-05 00:01") - utc("2027-01-04 06:30")
  expect rounded_start(mission) == utc("2027-01-04 06:30")
  expect rounded_start(excepting(mission, "off 2027-01-05")) == utc("2027-01-04 06:10")
}

// A small world for the model.
type Day = Int where 0 <= it < 7
type MinuteOfDay = Int where 0 <= it < 24 * 60
type OpenMinutes = Int where 1 <= it <= 24 * 60
type ShiftMinutes = Int where 1 <= it <= 36 * 60
type Milliseconds = Int where 0 <= it < 60_000
type PlanSize = Int where 1 <= it <= 4
type SmallSolCount = Int where 1 <= it <= 12

table Place        | zone_name: Str        | start: Str {
  greenwich        | "UTC"                 | "2027-01-04T00:00:00Z"
  spring           | "America/Los_Angeles" | "2027-03-10T05:00:07Z"
  autumn           | "America/Los_Angeles" | "2027-11-02T17:30:00Z"
  half_hour_change | "Australia/Lord_Howe" | "2027-03-30T00:00:00Z"
  skipped_day      | "Pacific/Apia"        | "2011-12-25T00:00:00Z"
  quarter_hours    | "Pacific/Chatham"     | "2027-09-22T00:00:00Z"
}

table Length    | seconds: Int {
  earth         | 86_400
  mars          | 88_775
  whole_minutes | 88_800
  long          | 150_000
}

// Hours that come each day but the first three of `days_off`.
data Opening { opens: MinuteOfDay, minutes: OpenMinutes, days_off: List<Day> }
type Openings = List<Opening> where 1 <= it.size <= 3

data World {
  place: Place,
  start_later: Milliseconds = 0,
  length: Length,
  length_longer: Milliseconds = 0,
  data_time: TimeOfSol,
  deadline_time: TimeOfSol,
  openings: Openings,
  shift_minutes: ShiftMinutes,
  round_minutes: RoundMinutes = 1,
  max_plan_sols: PlanSize,
}

fn Opening.is_on(self, day: Day) -> Bool { not @days_off.first_items(3).has(day) }

fn Opening.is_open(self, day: Day, minute: MinuteOfDay) -> Bool {
  if minute >= @opens {
    minute - @opens < @minutes and @is_on(day)
  } else {
    minute + 24 * 60 - @opens < @minutes and @is_on((day + 6) % 7)
  }
}

fn World.start(self) -> Moment { instant(@place.start).moment() + @start_later * 1ms }
fn World.length_ms(self) -> Int { @length.seconds * 1000 + @length_longer }

fn World.mission(self, lines: [Line]) -> Mission {
  periods = @openings.flat_map(opening => {
    [0, 1, 2, 3, 4, 5, 6]
      .filter(day => opening.is_on(day))
      .map(day => Period { start: day * 24 * 60 + opening.opens, minutes: opening.minutes })
  })

  var mission = Mission {
    clock: Clock(time.Timestamp.of(@start()), EarthSeconds.units(@length_ms() * 1_000_000)),
    data_time: Varying<TimeOfSol?>(@data_time),
    deadline_time: Varying<TimeOfSol?>(@deadline_time),
    staff: Staff {
      ..staff_with([], 1, @place.zone_name),
      periods,
      shift_minutes: @shift_minutes,
      round_minutes: @round_minutes,
    },
    max_plan_sols: Varying(@max_plan_sols),
  }

  exceptions.apply(edit mission, lines) catch _ { panic("a test has a bad line") }
  mission
}

fn is_in(range: Range, at: Int) -> Bool { range.first <= at <= range.last }

fn World.data_time_on(self, lines: [Line], sol: Int) -> Int? {
  for line in lines {
    if line is :data_time(sols, at) and is_in(sols, sol) { return at }
  }

  @data_time
}

fn World.deadline_time_on(self, lines: [Line], sol: Int) -> Int? {
  for line in lines {
    if line is :deadline_time(sols, at) and is_in(sols, sol) { return at }
  }

  @deadline_time
}

fn World.room(self, lines: [Line], sol: Int) -> Int {
  for line in lines {
    if line is :max_plan(sols, count) and is_in(sols, sol) { return count }
  }

  @max_plan_sols
}

// Lives through the mission a minute at a time, and returns each sol's plan and the sol that it
// went up on. Instants are in 86,400ths of a millisecond, which makes a Mars second a whole number.
fn World.model(self, lines: [Line], sols: Int) -> List<(Int, Plan)?> {
  wall = tzdata.load(@place.zone_name) else panic("no such zone")
  start = @start().ms() * 86_400
  (sol_length, minute_length) = (@length_ms() * 86_400, 60_000 * 86_400)

  var shifts = List<Shift>(), round_times = List<Int>(), worked = 0
  for minute in start / minute_length..(start + (sols + 1) * sol_length) / minute_length {
    local = wall.to_local(Moment.from_seconds(minute * 60))
    (day, of_day) = (local.date.weekday() - 1, local.time.hour * 60 + local.time.minute)
    if local.time.minute % @round_minutes == 0 { round_times.push(minute) }
    is_off = lines.any(line => line is :off(days) and is_in(days, local.date.day_number()))
    is_open = @openings.any(opening => opening.is_open(day, of_day))
    worked = if is_open and not is_off { worked + 1 } else { 0 }
    if worked >= @shift_minutes {
      shifts.push(Shift { start: minute + 1 - @shift_minutes, end: minute + 1 })
    }
  }

  // Each sol whose data isn't lost, and when it arrives.
  var arrivals = List<(Int, Int)>()
  for sol in 0..=sols {
    at = @data_time_on(lines, sol) else continue
    arrivals.push((sol, start + sol * sol_length + at * @length_ms()))
  }

  var result = List<(Int, Plan)?>(), deadlines = List<Int>()
  var current: (Int, Plan)? = none
  var last_data = -1, last_shift_ends = start
  for sol in 1..=sols {
    if current is some((first, _)) and sol - first >= @room(lines, first) { current = none }
    due_at = @deadline_time_on(lines, sol) else {
      result.push(current)
      continue
    }

    deadline = start + sol * sol_length + due_at * @length_ms()
    own = arrivals.filter(((_, arrival)) => arrival < deadline).last()
    in_time = shifts.filter(shift => shift.end * minute_length <= deadline).filter_map(shift => {
      newest = try arrivals.last_where(((_, arrival)) => arrival <= shift.start * minute_length)
      Plan { shift, data_sol: newest.0 }
    })

    var chosen: Plan? = none
    if own is some((_, arrival)) and deadlines.all(earlier => earlier <= arrival) {
      chosen = in_time.first_where(plan => plan.shift.start * minute_length >= arrival)
    }

    var allowed = in_time.filter(plan => {
      plan.data_sol > last_data and plan.shift.start * minute_length >= last_shift_ends
    })

    if sol > 1 and @deadline_time_on(lines, sol - 1) is none {
      newest = allowed.map(plan => plan.data_sol).max()
      allowed.retain(plan => plan.data_sol == newest)
    }

    if (chosen else allowed.first()) is some(unrounded) {
      round = round_times.first_where(minute => minute >= unrounded.shift.start)
      plan = in_time.first_where(later => later.shift.start == round) else unrounded
      current = (sol, plan)
      last_data = plan.data_sol
      last_shift_ends = plan.shift.end * minute_length
    }

    deadlines.push(deadline)
    result.push(current)
  }

  result
}

fn expect_model(world: World, sols: Int, lines: [Line] = []) {
  var by_sol = List<(Int, Plan)?>()
  for group in schedule(world.mission(lines), sols) {
    expect group.first == by_sol.size + 1 and group.first <= group.last
    for _ in group.first..=group.last { by_sol.push(group.plan.map(plan => (group.first, plan))) }
  }

  expect by_sol == world.model(lines, sols)
}

test "the schedule matches a model that goes a minute at a time" (
  world: World,
  sols: SmallSolCount,
) {
  set_time_limit(120s)
  expect_model(world, sols)
}

// Its times are whole hours, so that ties are common.
type Hour = Int where 0 <= it < 24
type Span = Int where 1 <= it <= 24

data HourlyWorld {
  place: Place,
  length: Length,
  data_hour: Hour,
  deadline_hour: Hour,
  opens: Hour,
  open_hours: Span,
  days_off: List<Day>,
  shift_hours: Span,
  max_plan_sols: PlanSize,
}

fn HourlyWorld.world(self) -> World {
  World {
    place: @place,
    length: @length,
    data_time: @data_hour * 3600,
    deadline_time: @deadline_hour * 3600,
    openings: [Opening { opens: @opens * 60, minutes: @open_hours * 60, days_off: @days_off }],
    shift_minutes: @shift_hours * 60,
    max_plan_sols: @max_plan_sols,
  }
}

test "it matches when times are whole hours" (hourly: HourlyWorld, sols: SmallSolCount) {
  set_time_limit(120s)
  expect_model(hourly.world(), sols)
}

test "it matches for a whole turn of the clock, by day and by night" {
  hourly = HourlyWorld {
    place: each(Place.all),
    length: :mars,
    data_hour: 16,
    deadline_hour: each(9, 16, 23),
    opens: each(7, 20),
    open_hours: 12,
    days_off: [5, 6],
    shift_hours: 6,
    max_plan_sols: 3,
  }

  expect_model(hourly.world(), 40)
}

// Generated numbers lean toward the ends of their ranges, and rarely give hours that just meet.
test "it matches when a shift needs two periods that overlap, touch or are a minute apart" (
  seed: u64,
) {
  set_time_limit(120s)
  var rng = random.new(seed)
  first = Opening { opens: rng.below(1440), minutes: 60 + rng.below(480), days_off: [rng.below(7)] }
  gap = rng.below(3) - 1
  second = Opening {
    opens: (first.opens + first.minutes + gap) % 1440,
    minutes: 60 + rng.below(480),
    days_off: [rng.below(7)],
  }

  both = first.minutes + gap + second.minutes
  world = World {
    place: Place.all[rng.below(Place.all.size)],
    start_later: rng.below(60_000),
    length: :mars,
    length_longer: 244,
    data_time: rng.below(86_400),
    deadline_time: rng.below(86_400),
    openings: [second, first],
    shift_minutes: both - rng.below(2) * rng.below(60),
    max_plan_sols: 1 + rng.below(4),
  }

  expect_model(world, 12)
}

// Returns some of the sols from `first` to 16, in short ranges that often touch.
fn some_ranges(edit rng: random.Rng, first: Int) -> List<Range> {
  var ranges = List<Range>(), next = first + rng.below(8)
  spacing = 1 + rng.below(10)
  while next <= 16 {
    last = next + rng.below(2) * rng.below(6)
    ranges.push(Range { first: next, last })
    next = last + 1 + rng.below(spacing)
  }

  ranges
}

fn some_time(edit rng: random.Rng) -> TimeOfSol? {
  if rng.below(2) == 0 { return none }
  if rng.below(3) == 0 { rng.below(86_400) } else { rng.below(6) * 4 * 3600 }
}

fn some_exceptions(edit rng: random.Rng, world: World) -> List<Line> {
  var lines = List<Line>()
  for _ in 0..rng.below(4) {
    first = time.date(world.start()).day_number() + rng.below(16)
    lines.push(:off(Range { first, last: first + rng.below(3) }))
  }

  for sols in some_ranges(edit rng, 0) { lines.push(:data_time(sols, some_time(edit rng))) }
  for sols in some_ranges(edit rng, 1) { lines.push(:deadline_time(sols, some_time(edit rng))) }
  for sols in some_ranges(edit rng, 1) { lines.push(:max_plan(sols, 1 + rng.below(8))) }
  rng.shuffle(edit lines)
  lines
}

// Its times are on a coarse grid, so that ties are common.
fn some_world(edit rng: random.Rng) -> World {
  HourlyWorld {
    place: Place.all[rng.below(Place.all.size)],
    length: Length.all[rng.below(Length.all.size)],
    data_hour: rng.below(6) * 4,
    deadline_hour: rng.below(6) * 4,
    opens: rng.below(24),
    open_hours: min(6 + rng.below(24), 24),
    days_off: List.filled_by(rng.below(3), _ => rng.below(7)),
    shift_hours: 1 + rng.below(2) * rng.below(12) + rng.below(12),
    max_plan_sols: 1 + rng.below(4),
  }.world()
}

test "it matches with exceptions of every kind" (seed: u64) {
  set_time_limit(120s)
  var rng = random.new(seed)
  world = some_world(edit rng)
  expect_model(world, 1 + rng.below(16), some_exceptions(edit rng, world))
}

test "it matches when starts are rounded, and shifts often have under an hour to spare" (
  seed: u64,
) {
  set_time_limit(120s)
  var rng = random.new(seed)
  var world = some_world(edit rng)
  world.round_minutes = [2, 3, 4, 5, 6, 10, 12, 15, 20, 30, 60][rng.below(11)]
  world.openings[0].opens += rng.below(60)
  if rng.below(3) == 0 { world.shift_minutes = world.openings[0].minutes }
  world.shift_minutes -= rng.below(60)
  lines: List<Line> = if rng.below(2) == 0 { some_exceptions(edit rng, world) } else { [] }
  expect_model(world, 16, lines)
}
