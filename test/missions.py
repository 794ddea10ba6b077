"""Draws the missions that the check_*.py scripts divide among them.

The missions are in the past, so Python's zones needn't be as new as the program's.
"""
import math
import random
from dataclasses import replace
from datetime import date, datetime, timedelta, timezone

from model import Hours, Line, Mission


def random_mission(rng):
    """One in three has its times on whole hours, which makes ties common."""
    is_hourly = rng.random() < 1 / 3
    step = 60 if is_hourly else 1

    def hours():
        days = rng.choice([(0, 6), (0, 4), (rng.randrange(7), rng.randrange(7))])
        opens = rng.randrange(0, 1440, step)
        closes = (opens + rng.randrange(240, 960, step)) % 1440
        return Hours(*days, *rng.choice([(opens, closes)] * 8 + [(opens, 1440), (0, 1440)]))

    # The clocks change in these months.
    day = date(rng.randrange(1990, 2024), rng.choice([3, 4, 9, 10, 12]), rng.randrange(1, 29))
    time = datetime.fromtimestamp(rng.randrange(0, 86400, step * step), timezone.utc).time()
    data = rng.randrange(0, 86400, step * step)
    return Mission(
        start=f"{day}T{time}Z" if is_hourly else f"{day}T{time}.{rng.randrange(10 ** 9):09}Z",
        zone=rng.choice(["UTC", "America/Los_Angeles", "Europe/Berlin", "Asia/Kathmandu",
                         "Australia/Lord_Howe", "Pacific/Chatham", "Pacific/Apia"]),
        hours=[hours() for _ in range(rng.randint(1, 3))],
        first_sol=rng.choice([1, rng.randint(2, 40)]),
        sols=rng.randint(1, 40),
        length=rng.choice(["86400", "88800"]) if is_hourly
        else f"{rng.choice([88775, 88775, 150000])}.{rng.randrange(10 ** 9):09}",
        data=data,
        deadline=data if rng.random() < 0.1 else rng.randrange(0, 86400, step * step),
        shift=rng.randrange(step, rng.choice([600, 600, 1800]), step),
        max_plan=rng.randint(1, 5),
    )


def with_random_exceptions(mission, rng):
    """Times often tie with the usual ones, and ranges reach beyond the sols that are shown."""
    last_sol, lines = mission.first_sol + mission.sols + 5, []
    for _ in range(rng.randrange(6)):
        first = date.fromisoformat(mission.start[:10]) + timedelta(rng.randrange(last_sol))
        lines.append(Line("off", first, first + timedelta(rng.choice([0, 0, 1, 8]))))

    for kind, sol in ("data", 0), ("deadline", 1), ("max-plan", 1):
        spacing = rng.choice([3, 10, 40])
        while (sol := sol + rng.randrange(spacing)) <= last_sol:
            times = [None] * 5 + [mission.data, mission.deadline, 0, 86399, rng.randrange(86400)]
            value = rng.randint(1, 15) if kind == "max-plan" else rng.choice(times)
            lines.append(Line(kind, sol, sol + rng.choice([0, 0, 1, 3, 12]), value))
            sol = lines[-1].last + 1
    rng.shuffle(lines)
    return replace(mission, lines=lines)


def with_random_rounding(mission, rng):
    """Half have exceptions too. Many have long steps and tight deadlines, so some starts stay."""
    if rng.random() < 1 / 4:
        window = math.ceil((mission.shift + rng.randrange(60)) / mission.sol_minutes * 86400)
        mission = replace(mission, deadline=(mission.data + window) % 86400)
    if rng.random() < 1 / 2:
        mission = with_random_exceptions(mission, rng)
    return replace(mission, round_to=rng.choice([1, 2, 3, 4, 5, 6, 10, 12] + [15, 20, 30, 60] * 4))


def all_missions():
    """Returns the same 902 missions each time."""
    rng = random.Random(1)
    return [
        Mission("2012-08-05T13:49:59Z", "America/Los_Angeles", [Hours(0, 3, 7 * 60, 20 * 60)],
                first_sol=4000, sols=400),
        Mission("2021-02-18T04:24:16Z", "Europe/Berlin", [Hours(0, 6, 22 * 60, 5 * 60)],
                first_sol=1, sols=400),
        *(random_mission(rng) for _ in range(300)),
        *(with_random_exceptions(random_mission(rng), rng) for _ in range(300)),
        *(with_random_rounding(random_mission(rng), rng) for _ in range(300)),
    ]


def missions_about(subject):
    """A mission has just one subject, and only counts toward that subject's kinds of case.

    Otherwise days off, say, could hide that no plain mission has an uncovered sol any more.
    """
    def subject_of(mission):
        return "rounding" if mission.round_to else "exceptions" if mission.lines else "plain"

    return [mission for mission in all_missions() if subject_of(mission) == subject]
