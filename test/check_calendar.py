#!/usr/bin/env python3
"""Checks the rules against what the built program prints, with Python's fractions and time zones.

The missions are in the past, so Python's zones needn't be as new as the program's.
"""
import itertools
import math
import os
import random
import re
import subprocess
from collections import Counter
from dataclasses import dataclass, field, replace
from datetime import date, datetime, timedelta, timezone
from fractions import Fraction
from zoneinfo import ZoneInfo

DAYS = ["mon", "tue", "wed", "thu", "fri", "sat", "sun"]
WEEK = 7 * 1440


def clock_text(seconds):
    text = f"{seconds // 3600:02}:{seconds // 60 % 60:02}"
    return f"{text}:{seconds % 60:02}" if seconds % 60 else text


def sols_in(text):
    first, _, last = text.partition("-")
    return range(int(first), int(last or first) + 1)


def name_of(sols):
    return f"{sols[0]}-{sols[-1]}" if len(sols) > 1 else str(sols[0])


@dataclass
class Hours:
    """Days count from Monday, and times are minutes since midnight."""
    first_day: int
    last_day: int
    opens: int
    closes: int

    def __str__(self):
        times = f"{clock_text(self.opens * 60)}-{clock_text(self.closes * 60)}"
        if (self.first_day, self.last_day) == (0, 6):
            return times
        return f"{DAYS[self.first_day]}-{DAYS[self.last_day]} {times}"

    def begin_on(self, day):
        if self.first_day <= self.last_day:
            return self.first_day <= day <= self.last_day
        return day >= self.first_day or day <= self.last_day

    def permit(self, day, minute):
        if self.opens < self.closes:
            return self.begin_on(day) and self.opens <= minute < self.closes
        return (self.begin_on(day) and minute >= self.opens
                or self.begin_on((day - 1) % 7) and minute < self.closes)


@dataclass
class Line:
    """An exception. Its ends are dates for "off", and else sols. A time that's None is `none`."""
    kind: str
    first: object
    last: object
    value: object = None

    def __str__(self):
        ends = dict.fromkeys([str(self.first), str(self.last)])
        if self.kind == "off":
            return f"off {'..'.join(ends)}"
        value = ("none" if self.value is None
                 else self.value if self.kind == "max-plan" else clock_text(self.value))
        return f"{self.kind} {'-'.join(ends)} {value}"


@dataclass
class Mission:
    """`data` and `deadline` are in Mars seconds. `shift` and every instant are in Earth minutes."""
    start: str
    zone: str
    hours: list
    first_sol: int
    sols: int
    length: str = "88775.244146881"
    data: int = 16 * 3600
    deadline: int = 9 * 3600 + 30 * 60
    shift: int = 7 * 60
    max_plan: int = 3
    lines: list = field(default_factory=list)
    round_to: object = None

    def __post_init__(self):
        whole, _, fraction = self.start.removesuffix("Z").partition(".")
        seconds = int(datetime.fromisoformat(whole + "+00:00").timestamp())
        self.landing = (seconds + Fraction(f"0.{fraction}0")) / 60
        self.sol_minutes = Fraction(self.length) / 60

    def options(self):
        return [
            "--sol-length", self.length, "--start", self.start, "--zone", self.zone,
            "--data", clock_text(self.data), "--deadline", clock_text(self.deadline),
            "--shift", f"{self.shift // 60}h{self.shift % 60}m", "--max-plan", str(self.max_plan),
            "--first-sol", str(self.first_sol), "--sols", str(self.sols),
        ] + [word for hours in self.hours for word in ("--hours", str(hours))] + (
            ["--except", "except.txt"] if self.lines else []) + (
            ["--round", f"{self.round_to}m"] if self.round_to else [])

    def exact(self, sol, mars_seconds):
        return self.landing + (sol + Fraction(mars_seconds, 86400)) * self.sol_minutes

    def value(self, kind, at, usual):
        return next((line.value for line in self.lines
                     if line.kind == kind and line.first <= at <= line.last), usual)

    def arrival(self, sol):
        time = self.value("data", sol, self.data)
        return None if time is None else self.exact(sol, time)

    def due(self, sol):
        time = self.value("deadline", sol, self.deadline)
        return None if time is None else self.exact(sol, time)

    def room(self, sol):
        return self.value("max-plan", sol, self.max_plan)

    def is_off(self, day):
        return any(line.kind == "off" and line.first <= day <= line.last for line in self.lines)

    def arrivals(self, first, last):
        """Yields each sol whose data isn't lost, and when it arrives, from the last to the first."""
        for sol in range(last, first - 1, -1):
            if (arrival := self.arrival(sol)) is not None:
                yield sol, arrival

    def newest_data(self, minute):
        today = math.floor((minute - self.landing) / self.sol_minutes)
        return next(sol for sol, arrival in self.arrivals(0, today) if arrival <= minute)

    def window(self, sol):
        """An end is None if the sol has no data, or no deadline."""
        due = self.due(sol)
        if due is None:
            return None, None
        arrival = next((arrival for _, arrival in self.arrivals(0, sol) if arrival < due), None)
        passed = next((at for at in map(self.due, range(sol - 1, 0, -1)) if at is not None), None)
        if arrival is None or passed is not None and arrival < passed:
            return None, math.floor(due)
        return math.ceil(arrival), math.floor(due)

    def wall(self, minute):
        return datetime.fromtimestamp(minute * 60, timezone.utc).astimezone(ZoneInfo(self.zone))

    def is_permitted(self, minute):
        now = self.wall(minute)
        return not self.is_off(now.date()) and any(
            hours.permit(now.weekday(), now.hour * 60 + now.minute) for hours in self.hours)

    def next_round_time(self, minute):
        return next(later for later in itertools.count(minute)
                    if self.wall(later).minute % self.round_to == 0)

    def earth(self, minute):
        return self.wall(minute).strftime("%a %Y-%m-%d %H:%M %Z")

    def mars(self, minute):
        sol, rest = divmod(math.floor((minute - self.landing) / self.sol_minutes * 1440), 1440)
        return f"sol {sol} {clock_text(rest * 60)}"

    def minute_of(self, text):
        shown = datetime.strptime(text[4:20], "%Y-%m-%d %H:%M").replace(tzinfo=ZoneInfo(self.zone))
        minutes = {int(shown.replace(fold=fold).timestamp()) // 60 for fold in (0, 1)}
        [minute] = [minute for minute in minutes if self.earth(minute) == text]
        return minute


def shift_finder(mission, last_sol):
    """Returns a function that finds the start of the earliest shift between two instants."""
    week = "".join(".x"[any(hours.permit(*divmod(minute, 1440)) for hours in mission.hours)]
                   for minute in range(WEEK)) * 2

    # In these zones and years, the clocks only change on a quarter of an hour.
    origin, quarters = math.floor(mission.landing / 15) * 15, []
    for minute in range(origin, math.ceil(mission.exact(last_sol + 1, 0)), 15):
        now = mission.wall(minute)
        at = now.weekday() * 1440 + now.hour * 60 + now.minute
        quarters.append("." * 15 if mission.is_off(now.date()) else week[at:at + 15])
    permitted = "".join(quarters)

    def find(opens, closes):
        at = permitted.find("x" * mission.shift, math.ceil(opens) - origin, closes - origin)
        return None if at < 0 else origin + at

    return find


def plan_by_the_rules(mission):
    """Follows README.md's rules. Returns the sols on time, and each plan's start and sols."""
    last_sol = max(sol + mission.room(sol) for sol in range(1, mission.first_sol + mission.sols + 1))
    find, on_time, plans = shift_finder(mission, last_sol), set(), []
    last_data, last_end = -1, -math.inf
    for sol in range(1, last_sol + 1):
        opens, closes = mission.window(sol)
        start = None if opens is None else find(opens, closes)
        if start is not None:
            on_time.add(sol)
        if start is None and closes is not None:
            # The earliest shift after each arrival that's new enough, from the newest to the oldest.
            starts = [find(max(arrival, last_end), closes)
                      for _, arrival in mission.arrivals(last_data + 1, sol)]
            starts = [start for start in starts if start is not None]
            if starts:
                start = starts[0] if sol > 1 and mission.due(sol - 1) is None else starts[-1]
        if start is not None and mission.round_to:
            later = mission.next_round_time(start)
            if find(later, closes) == later:
                start = later
        if start is not None:
            plans.append((start, [sol]))
            last_data = mission.newest_data(start)
            last_end = start + mission.shift
        elif plans and len(plans[-1][1]) < mission.room(plans[-1][1][0]):
            plans[-1][1].append(sol)
    return on_time, plans


def runs_of(sols):
    runs = []
    for sol in sols:
        if not runs or runs[-1][-1] != sol - 1:
            runs.append([])
        runs[-1].append(sol)
    return runs


class Expected:
    """What the rules say of the sols that are shown. A plan is its start and a list of its sols."""

    def __init__(self, mission):
        self.shown = range(mission.first_sol, mission.first_sol + mission.sols)
        self.on_time, all_plans = plan_by_the_rules(mission)
        self.plans = [(start, sols) for start, sols in all_plans
                      if any(sol in self.shown for sol in sols)]
        self.plan_of = {sol: sols for _, sols in self.plans for sol in sols}
        self.together = [sols for _, sols in self.plans if len(sols) > 1]
        self.uncovered = runs_of(sol for sol in self.shown if sol not in self.plan_of)
        self.not_rounded = [sols for start, sols in self.plans
                            if mission.round_to and mission.next_round_time(start) != start]

        beginnings = {sols[0] for _, sols in all_plans}
        max_plan = sorted([*range(line.first, line.last + 1)]
                          for line in mission.lines if line.kind == "max-plan")
        self.all_unused_max_plan = [sols for sols in max_plan if beginnings.isdisjoint(sols)]
        self.unused_max_plan = [sols for sols in self.all_unused_max_plan
                                if sols[-1] <= self.shown[-1]]


def warning(label, entries):
    return [f"{label}: {', '.join(entries)}"] if entries else []


def check_no_harm(mission, calendar, plans, summary):
    """Checks what must never happen, from the printed text and without the rules for planning."""
    listed, previous_end, previous_arrival = [], -math.inf, -math.inf
    for name, data, starts, ends, on_mars in plans:
        begin, end = mission.minute_of(starts), mission.minute_of(ends)
        arrival, due = mission.arrival(int(data[4:])), mission.due(sols_in(name)[0])
        assert arrival is not None and due is not None, name
        assert previous_arrival < arrival and max(arrival, previous_end) <= begin, name
        assert begin + mission.shift == end <= due, name
        assert all(mission.is_permitted(minute) for minute in range(begin, end)), name
        assert on_mars == f"{mission.mars(begin)} to {mission.mars(end)}", name
        listed += [(sol, name) for sol in sols_in(name)]
        previous_end, previous_arrival = end, arrival

    for run in re.findall(r"[\d-]+", summary[1]):
        listed += [(sol, "UNCOVERED") for sol in sols_in(run)]
    for row in calendar:
        assert [name for sol, name in listed if sol == int(row[0])] == [row[-1]], row

    # Staff who trust the heading are told of each start that it's wrong about, and of no other.
    odd = [name for name, _, starts, *_ in plans if int(starts[18:20]) % (mission.round_to or 1)]
    assert [line for line in summary if line.startswith("Not rounded")] == warning("Not rounded", odd)


def window_texts(mission, sol, is_on_time):
    opens, closes = mission.window(sol)
    if closes is None:
        return "-", "none", "-"
    if opens is None:
        return "none", mission.earth(closes), "NONE"
    return mission.earth(opens), mission.earth(closes), "ok" if is_on_time else "LATE"


def check_rules(mission, expected, calendar, plans, summary):
    """Checks that the text is what the rules give, so no sol is late or uncovered needlessly."""
    assert [row[:3] for row in plans] == [
        [name_of(sols), f"sol {mission.newest_data(start)}", mission.earth(start)]
        for start, sols in expected.plans
    ]
    assert calendar == [
        [str(sol), mission.earth(math.floor(mission.exact(sol, 0))),
         *window_texts(mission, sol, sol in expected.on_time),
         name_of(expected.plan_of[sol]) if sol in expected.plan_of else "UNCOVERED"]
        for sol in expected.shown
    ]
    assert summary == [
        "Planned together: " + (", ".join(map(name_of, expected.together)) or "none"),
        "Uncovered: " + (", ".join(map(name_of, expected.uncovered)) or "none"),
        *warning("Not rounded", [*map(name_of, expected.not_rounded)]),
        *warning("Unused max-plan", [*map(name_of, expected.unused_max_plan)]),
    ]


def run(mission):
    with open("except.txt", "w") as file:
        file.writelines(f"{line}\n" for line in mission.lines)
    printed = subprocess.run(
        [os.environ["PROGRAM"], *mission.options()], check=True, capture_output=True, text=True,
    ).stdout
    _, calendar, plans, summary = [block.splitlines() for block in printed.split("\n\n")]
    calendar, plans = [[re.split(r"  +", line.strip()) for line in lines[1:]]
                       for lines in (calendar, plans)]
    return calendar, plans, summary


def check_past_is_kept(mission, plans):
    """Checks that the first line changes no plan that was due before its first sol or date began."""
    line = mission.lines[0]

    def due_before(rows):
        dues = [(mission.due(sols_in(row[0])[0]), row) for row in rows]
        return [(sols_in(row[0])[0], row[1:]) for due, row in dues
                if sols_in(row[0])[0] >= mission.first_sol and due is not None and (
                    mission.wall(math.floor(due)).date() < line.first if line.kind == "off"
                    else due < mission.exact(line.first, 0))]

    _, plans_without, _ = run(replace(mission, lines=mission.lines[1:]))
    assert due_before(plans) == due_before(plans_without)


def check(mission, expected):
    calendar, plans, summary = run(mission)
    try:
        check_no_harm(mission, calendar, plans, summary)
        check_rules(mission, expected, calendar, plans, summary)
        if mission.lines:
            check_past_is_kept(mission, plans)
    except AssertionError as error:
        raise AssertionError(f"with {mission.options()} {[*map(str, mission.lines)]}") from error


def check_all(missions, kinds_in):
    """Checks each mission, and that at least ten of them reach each kind of case.

    `kinds_in` says, of each kind by its name, whether a mission has such a case.
    """
    seen = Counter()
    for mission in missions:
        expected = Expected(mission)
        check(mission, expected)
        for kind, is_here in kinds_in(mission, expected).items():
            seen[kind] += is_here
    assert min(seen.values()) >= 10, seen


def random_mission(rng):
    """One in three has its times on whole hours, which makes ties common."""
    is_hourly = rng.random() < 1 / 3
    step = 60 if is_hourly else 1

    def hours():
        days = rng.choice([(0, 6), (0, 4), (rng.randrange(7), rng.randrange(7))])
        opens = rng.randrange(0, 1440, step)
        closes = (opens + rng.randrange(240, 960, step)) % 1440
        return Hours(*days, *rng.choice([(opens, closes)] * 8 + [(opens, 1440), (0, 1440)]))

    # The clocks change in these months.
    day = date(rng.randrange(1990, 2024), rng.choice([3, 4, 9, 10, 12]), rng.randrange(1, 29))
    time = datetime.fromtimestamp(rng.randrange(0, 86400, step * step), timezone.utc).time()
    data = rng.randrange(0, 86400, step * step)
    return Mission(
        start=f"{day}T{time}Z" if is_hourly else f"{day}T{time}.{rng.randrange(10 ** 9):09}Z",
        zone=rng.choice(["UTC", "America/Los_Angeles", "Europe/Berlin", "Asia/Kathmandu",
                         "Australia/Lord_Howe", "Pacific/Chatham", "Pacific/Apia"]),
        hours=[hours() for _ in range(rng.randint(1, 3))],
        first_sol=rng.choice([1, rng.randint(2, 40)]),
        sols=rng.randint(1, 40),
        length=rng.choice(["86400", "88800"]) if is_hourly
        else f"{rng.choice([88775, 88775, 150000])}.{rng.randrange(10 ** 9):09}",
        data=data,
        deadline=data if rng.random() < 0.1 else rng.randrange(0, 86400, step * step),
        shift=rng.randrange(step, rng.choice([600, 600, 1800]), step),
        max_plan=rng.randint(1, 5),
    )


def with_random_exceptions(mission, rng):
    """Times often tie with the usual ones, and ranges reach beyond the sols that are shown."""
    last_sol, lines = mission.first_sol + mission.sols + 5, []
    for _ in range(rng.randrange(6)):
        first = date.fromisoformat(mission.start[:10]) + timedelta(rng.randrange(last_sol))
        lines.append(Line("off", first, first + timedelta(rng.choice([0, 0, 1, 8]))))

    for kind, sol in ("data", 0), ("deadline", 1), ("max-plan", 1):
        spacing = rng.choice([3, 10, 40])
        while (sol := sol + rng.randrange(spacing)) <= last_sol:
            times = [None] * 5 + [mission.data, mission.deadline, 0, 86399, rng.randrange(86400)]
            value = rng.randint(1, 15) if kind == "max-plan" else rng.choice(times)
            lines.append(Line(kind, sol, sol + rng.choice([0, 0, 1, 3, 12]), value))
            sol = lines[-1].last + 1
    rng.shuffle(lines)
    return replace(mission, lines=lines)


def with_random_rounding(mission, rng):
    """Half have exceptions too. Many have long steps and tight deadlines, so some starts stay."""
    if rng.random() < 1 / 4:
        window = math.ceil((mission.shift + rng.randrange(60)) / mission.sol_minutes * 86400)
        mission = replace(mission, deadline=(mission.data + window) % 86400)
    if rng.random() < 1 / 2:
        mission = with_random_exceptions(mission, rng)
    return replace(mission, round_to=rng.choice([1, 2, 3, 4, 5, 6, 10, 12] + [15, 20, 30, 60] * 4))


def all_missions():
    """Returns the same 902 missions each time."""
    rng = random.Random(1)
    return [
        Mission("2012-08-05T13:49:59Z", "America/Los_Angeles", [Hours(0, 3, 7 * 60, 20 * 60)],
                first_sol=4000, sols=400),
        Mission("2021-02-18T04:24:16Z", "Europe/Berlin", [Hours(0, 6, 22 * 60, 5 * 60)],
                first_sol=1, sols=400),
        *(random_mission(rng) for _ in range(300)),
        *(with_random_exceptions(random_mission(rng), rng) for _ in range(300)),
        *(with_random_rounding(random_mission(rng), rng) for _ in range(300)),
    ]


def missions_about(subject):
    """A mission has just one subject, and only counts toward that subject's kinds of case.

    Otherwise days off, say, could hide that no plain mission has an uncovered sol any more.
    """
    def subject_of(mission):
        return "rounding" if mission.round_to else "exceptions" if mission.lines else "plain"

    return [mission for mission in all_missions() if subject_of(mission) == subject]


def plain_kinds(mission, expected):
    shown, plans, on_time = expected.shown, expected.plans, expected.on_time

    # Each late sol's plan, after the one before it.
    pairs = [(before, plan) for before, plan in zip(plans, plans[1:]) if plan[1][0] not in on_time]
    return {
        "on time": any(sol in on_time for sol in shown),
        "a plan from older data": any(sols[0] not in on_time for _, sols in plans),
        "a plan from data that came before the last plan was due": any(
            mission.arrival(mission.newest_data(start)) < mission.due(earlier_sols[0])
            for (_, earlier_sols), (start, _) in pairs),
        "a late sol's shift that starts as the last one ends": any(
            start == earlier_start + mission.shift for (earlier_start, _), (start, _) in pairs),
        "a plan that begins before the first sol": any(
            sols[0] < shown[0] for sols in expected.together),
        "a plan that ends after the last sol": any(
            sols[-1] > shown[-1] for sols in expected.together),
        "uncovered between plans": bool(expected.uncovered and plans),
        "no plan": not plans,
        "a late sol 1, planned from sol 0's early data":
            mission.data < mission.deadline and 1 not in on_time and 1 in expected.plan_of,
    }


def exception_kinds(mission, expected):
    shown, plans, on_time = expected.shown, expected.plans, expected.on_time
    unused = expected.unused_max_plan
    return {
        "a plan for a sol with no data": any(
            mission.window(sols[0])[0] is None for _, sols in plans),
        "a plan that waits for newer data, after a cancelled deadline": any(
            sols[0] not in on_time and mission.due(sols[0] - 1) is None for _, sols in plans[1:]),
        "a sol's own data from before a cancelled deadline": any(
            sols[0] in on_time and mission.newest_data(start) < sols[0] - 1
            for start, sols in plans),
        "an uncovered sol with no deadline": any(
            mission.due(sol) is None for run in expected.uncovered for sol in run),
        "a plan that reaches further than --max-plan could": any(
            sols[-1] >= shown[-1] + mission.max_plan for sols in expected.together),
        "an unused max-plan line before the sols shown": any(
            sols[-1] < shown[0] for sols in unused),
        "an unused max-plan line of several sols": any(len(sols) > 1 for sols in unused),
        "unused max-plan lines that touch": any(
            one[-1] + 1 == other[0] for one, other in zip(unused, unused[1:])),
        "an unused max-plan line that ends too late to list":
            len(unused) < len(expected.all_unused_max_plan),
    }


def rounding_kinds(mission, expected):
    # For each start that isn't round, whether the next round time would miss the deadline.
    would_miss = [later + mission.shift > mission.due(sols[0]) for start, sols in expected.plans
                  if (later := mission.next_round_time(start)) != start]
    return {
        "a round start": len(would_miss) < len(expected.plans),
        "a start that's kept for its deadline": any(would_miss),
        "a start that's kept for the permitted hours": not all(would_miss),
    }


check_all(missions_about("plain"), plain_kinds)
check_all(missions_about("exceptions"), exception_kinds)
check_all(missions_about("rounding"), rounding_kinds)
