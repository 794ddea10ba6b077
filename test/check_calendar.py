#!/usr/bin/env python3
"""Checks the rules against what the built program prints, with Python's fractions and time zones.

The missions are in the past, so Python's zones needn't be as new as the program's.
"""
import math
import os
import random
import re
import subprocess
from collections import Counter
from dataclasses import dataclass
from datetime import date, datetime, timezone
from fractions import Fraction
from zoneinfo import ZoneInfo

DAYS = ["mon", "tue", "wed", "thu", "fri", "sat", "sun"]
WEEK = 7 * 1440


def clock_text(seconds):
    text = f"{seconds // 3600:02}:{seconds // 60 % 60:02}"
    return f"{text}:{seconds % 60:02}" if seconds % 60 else text


def sols_in(text):
    first, _, last = text.partition("-")
    return range(int(first), int(last or first) + 1)


def name_of(sols):
    return f"{sols[0]}-{sols[-1]}" if len(sols) > 1 else str(sols[0])


@dataclass
class Hours:
    """Days count from Monday, and times are minutes since midnight."""
    first_day: int
    last_day: int
    opens: int
    closes: int

    def __str__(self):
        times = f"{clock_text(self.opens * 60)}-{clock_text(self.closes * 60)}"
        if (self.first_day, self.last_day) == (0, 6):
            return times
        return f"{DAYS[self.first_day]}-{DAYS[self.last_day]} {times}"

    def begin_on(self, day):
        if self.first_day <= self.last_day:
            return self.first_day <= day <= self.last_day
        return day >= self.first_day or day <= self.last_day

    def permit(self, day, minute):
        if self.opens < self.closes:
            return self.begin_on(day) and self.opens <= minute < self.closes
        return (self.begin_on(day) and minute >= self.opens
                or self.begin_on((day - 1) % 7) and minute < self.closes)


@dataclass
class Mission:
    """`data` and `deadline` are in Mars seconds. `shift` and every instant are in Earth minutes."""
    start: str
    zone: str
    hours: list
    first_sol: int
    sols: int
    length: str = "88775.244146881"
    data: int = 16 * 3600
    deadline: int = 9 * 3600 + 30 * 60
    shift: int = 7 * 60
    max_plan: int = 3

    def __post_init__(self):
        whole, _, fraction = self.start.removesuffix("Z").partition(".")
        seconds = int(datetime.fromisoformat(whole + "+00:00").timestamp())
        self.landing = (seconds + Fraction(f"0.{fraction}0")) / 60
        self.sol_minutes = Fraction(self.length) / 60

    def options(self):
        return [
            "--sol-length", self.length, "--start", self.start, "--zone", self.zone,
            "--data", clock_text(self.data), "--deadline", clock_text(self.deadline),
            "--shift", f"{self.shift // 60}h{self.shift % 60}m", "--max-plan", str(self.max_plan),
            "--first-sol", str(self.first_sol), "--sols", str(self.sols),
        ] + [word for hours in self.hours for word in ("--hours", str(hours))]

    def exact(self, sol, mars_seconds):
        return self.landing + (sol + Fraction(mars_seconds, 86400)) * self.sol_minutes

    def newest_data(self, minute):
        return math.floor((minute - self.exact(0, self.data)) / self.sol_minutes)

    def window(self, sol):
        due = self.exact(sol, self.deadline)
        arrivals = [self.exact(each, self.data) for each in (sol - 1, sol)]
        return math.ceil(max(each for each in arrivals if each < due)), math.floor(due)

    def wall(self, minute):
        return datetime.fromtimestamp(minute * 60, timezone.utc).astimezone(ZoneInfo(self.zone))

    def is_permitted(self, minute):
        now = self.wall(minute)
        return any(hours.permit(now.weekday(), now.hour * 60 + now.minute) for hours in self.hours)

    def earth(self, minute):
        return self.wall(minute).strftime("%a %Y-%m-%d %H:%M %Z")

    def mars(self, minute):
        sol, rest = divmod(math.floor((minute - self.landing) / self.sol_minutes * 1440), 1440)
        return f"sol {sol} {clock_text(rest * 60)}"

    def minute_of(self, text):
        shown = datetime.strptime(text[4:20], "%Y-%m-%d %H:%M").replace(tzinfo=ZoneInfo(self.zone))
        minutes = {int(shown.replace(fold=fold).timestamp()) // 60 for fold in (0, 1)}
        [minute] = [minute for minute in minutes if self.earth(minute) == text]
        return minute


def shift_finder(mission, last_sol):
    """Returns a function that finds the start of the earliest shift between two instants."""
    week = "".join(".x"[any(hours.permit(*divmod(minute, 1440)) for hours in mission.hours)]
                   for minute in range(WEEK)) * 2

    # In these zones and years, the clocks only change on a quarter of an hour.
    origin, quarters = math.floor(mission.landing / 15) * 15, []
    for minute in range(origin, math.ceil(mission.exact(last_sol + 1, 0)), 15):
        now = mission.wall(minute)
        at = now.weekday() * 1440 + now.hour * 60 + now.minute
        quarters.append(week[at:at + 15])
    permitted = "".join(quarters)

    def find(opens, closes):
        at = permitted.find("x" * mission.shift, math.ceil(opens) - origin, closes - origin)
        return None if at < 0 else origin + at

    return find


def plan_by_the_rules(mission):
    """Follows README.md's four rules. Returns the late sols, and each plan's start and sols."""
    last_sol = mission.first_sol + mission.sols + mission.max_plan
    find, late, plans = shift_finder(mission, last_sol), set(), []
    new_data, last_end = mission.exact(0, mission.data), -math.inf
    for sol in range(1, last_sol + 1):
        opens, closes = mission.window(sol)
        start = find(opens, closes)
        if start is None:
            late.add(sol)
            start = find(max(new_data, last_end), closes)
        if start is not None:
            plans.append((start, [sol]))
            new_data = mission.exact(mission.newest_data(start) + 1, mission.data)
            last_end = start + mission.shift
        elif plans and len(plans[-1][1]) < mission.max_plan:
            plans[-1][1].append(sol)
    return late, plans


def check_no_harm(mission, calendar, plans, summary):
    """Checks what must never happen, from the printed text and without the rules for planning."""
    listed, previous_end, previous_arrival = [], -math.inf, -math.inf
    for name, data, starts, ends, on_mars in plans:
        begin, end = mission.minute_of(starts), mission.minute_of(ends)
        arrival = mission.exact(int(data[4:]), mission.data)
        due = mission.exact(sols_in(name)[0], mission.deadline)
        assert previous_arrival < arrival and max(arrival, previous_end) <= begin, name
        assert begin + mission.shift == end <= due, name
        assert all(mission.is_permitted(minute) for minute in range(begin, end)), name
        assert on_mars == f"{mission.mars(begin)} to {mission.mars(end)}", name
        listed += [(sol, name) for sol in sols_in(name)]
        previous_end, previous_arrival = end, arrival

    for run in re.findall(r"[\d-]+", summary[1]):
        listed += [(sol, "UNCOVERED") for sol in sols_in(run)]
    for row in calendar:
        assert [name for sol, name in listed if sol == int(row[0])] == [row[-1]], row


def check_rules(mission, calendar, plans, summary, seen):
    """Checks that the text is what the rules give, so no sol is late or uncovered needlessly."""
    shown = range(mission.first_sol, mission.first_sol + mission.sols)
    late, all_plans = plan_by_the_rules(mission)
    wanted = [(start, sols) for start, sols in all_plans if any(sol in shown for sol in sols)]
    assert [row[:3] for row in plans] == [
        [name_of(sols), f"sol {mission.newest_data(start)}", mission.earth(start)]
        for start, sols in wanted
    ]

    names = {sol: name_of(sols) for _, sols in wanted for sol in sols}
    assert calendar == [
        [str(sol), *map(mission.earth, (math.floor(mission.exact(sol, 0)), *mission.window(sol))),
         "LATE" if sol in late else "ok", names.get(sol, "UNCOVERED")]
        for sol in shown
    ]

    runs = []
    for sol in shown:
        if sol not in names:
            if not runs or runs[-1][-1] != sol - 1:
                runs.append([])
            runs[-1].append(sol)
    together = [sols for _, sols in wanted if len(sols) > 1]
    assert summary == [
        "Planned together: " + (", ".join(map(name_of, together)) or "none"),
        "Uncovered: " + (", ".join(map(name_of, runs)) or "none"),
    ]

    # Each late sol's plan, after the one before it.
    pairs = [(before, plan) for before, plan in zip(wanted, wanted[1:]) if plan[1][0] in late]
    kinds = {
        "on time": any(sol not in late for sol in shown),
        "a plan from older data": any(sols[0] in late for _, sols in wanted),
        "a plan from data that came before the last plan was due": any(
            mission.exact(mission.newest_data(start), mission.data)
            < mission.exact(earlier_sols[0], mission.deadline)
            for (_, earlier_sols), (start, _) in pairs),
        "a late sol's shift that starts as the last one ends": any(
            start == earlier_start + mission.shift for (earlier_start, _), (start, _) in pairs),
        "a plan that begins before the first sol": any(sols[0] < shown[0] for sols in together),
        "a plan that ends after the last sol": any(sols[-1] > shown[-1] for sols in together),
        "uncovered between plans": bool(runs and wanted),
        "no plan": not wanted,
        "a late sol 1, planned from sol 0's early data":
            mission.data < mission.deadline and 1 in late and 1 in names,
    }
    for kind, is_here in kinds.items():
        seen[kind] += is_here


def check(mission, seen):
    printed = subprocess.run(
        [os.environ["PROGRAM"], *mission.options()], check=True, capture_output=True, text=True,
    ).stdout
    _, calendar, plans, summary = [block.splitlines() for block in printed.split("\n\n")]
    calendar, plans = [[re.split(r"  +", line.strip()) for line in lines[1:]]
                       for lines in (calendar, plans)]
    try:
        check_no_harm(mission, calendar, plans, summary)
        check_rules(mission, calendar, plans, summary, seen)
    except AssertionError as error:
        raise AssertionError(f"with {mission.options()}") from error


def random_mission(rng):
    """One in three has round times, which makes ties common."""
    is_round = rng.random() < 1 / 3
    step = 60 if is_round else 1

    def hours():
        days = rng.choice([(0, 6), (0, 4), (rng.randrange(7), rng.randrange(7))])
        opens = rng.randrange(0, 1440, step)
        closes = (opens + rng.randrange(240, 960, step)) % 1440
        return Hours(*days, *rng.choice([(opens, closes)] * 8 + [(opens, 1440), (0, 1440)]))

    # The clocks change in these months.
    day = date(rng.randrange(1990, 2024), rng.choice([3, 4, 9, 10, 12]), rng.randrange(1, 29))
    time = datetime.fromtimestamp(rng.randrange(0, 86400, step * step), timezone.utc).time()
    data = rng.randrange(0, 86400, step * step)
    return Mission(
        start=f"{day}T{time}Z" if is_round else f"{day}T{time}.{rng.randrange(10 ** 9):09}Z",
        zone=rng.choice(["UTC", "America/Los_Angeles", "Europe/Berlin", "Asia/Kathmandu",
                         "Australia/Lord_Howe", "Pacific/Chatham", "Pacific/Apia"]),
        hours=[hours() for _ in range(rng.randint(1, 3))],
        first_sol=rng.choice([1, rng.randint(2, 40)]),
        sols=rng.randint(1, 40),
        length=rng.choice(["86400", "88800"]) if is_round
        else f"{rng.choice([88775, 88775, 150000])}.{rng.randrange(10 ** 9):09}",
        data=data,
        deadline=data if rng.random() < 0.1 else rng.randrange(0, 86400, step * step),
        shift=rng.randrange(step, rng.choice([600, 600, 1800]), step),
        max_plan=rng.randint(1, 5),
    )


def main():
    seen, rng = Counter(), random.Random(1)
    check(Mission("2012-08-05T13:49:59Z", "America/Los_Angeles", [Hours(0, 3, 7 * 60, 20 * 60)],
                  first_sol=4000, sols=400), seen)
    check(Mission("2021-02-18T04:24:16Z", "Europe/Berlin", [Hours(0, 6, 22 * 60, 5 * 60)],
                  first_sol=1, sols=400), seen)
    for _ in range(300):
        check(random_mission(rng), seen)

    # The missions have to keep reaching each kind of case.
    assert min(seen.values()) >= 10, seen


main()
