#!/usr/bin/env python3
"""Checks the rules against what the built program prints, with Python's fractions and time zones."""
import math
import os
import re
import subprocess
from datetime import datetime, timezone
from fractions import Fraction
from zoneinfo import ZoneInfo


def sols_in(text):
    first, _, last = text.partition("-")
    return range(int(first), int(last or first) + 1)


def check(start, zone_name, hours, is_permitted, first_sol, sols):
    """Data arrives at 16:00 for the next 09:30, and a shift takes 7 hours."""
    length, zone, shift = Fraction("88775.244146881"), ZoneInfo(zone_name), 7 * 60
    printed = subprocess.run(
        [os.environ["PROGRAM"], "--sol-length", "88775.244146881", "--start", start,
         "--data", "16:00", "--deadline", "09:30", "--shift", "7h", "--hours", hours,
         "--zone", zone_name, "--first-sol", str(first_sol), "--sols", str(sols)],
        check=True, capture_output=True, text=True,
    ).stdout
    _, calendar, plans, summary = [
        [re.split(r"  +", line.strip()) for line in block.splitlines()]
        for block in printed.split("\n\n")
    ]
    landing = int(datetime.fromisoformat(start).timestamp())

    def exact(sol, mars_hours):
        return (landing + (sol + Fraction(mars_hours) / 24) * length) / 60

    def wall(minute):
        return datetime.fromtimestamp(minute * 60, timezone.utc).astimezone(zone)

    def earth(minute):
        return wall(minute).strftime("%a %Y-%m-%d %H:%M %Z")

    def mars(minute):
        sol, rest = divmod(math.floor((minute * 60 - landing) / length * 1440), 1440)
        return f"sol {sol} {rest // 60:02}:{rest % 60:02}"

    def minute_of(text):
        shown = datetime.strptime(text[4:20], "%Y-%m-%d %H:%M").replace(tzinfo=zone)
        minutes = {int(shown.replace(fold=fold).timestamp()) // 60 for fold in (0, 1)}
        [minute] = [minute for minute in minutes if earth(minute) == text]
        return minute

    listed, previous_end = [], -math.inf
    for name, data, starts, ends, on_mars in plans[1:]:
        begin, end = minute_of(starts), minute_of(ends)
        assert max(exact(int(data[4:]), 16), previous_end) <= begin, name
        assert begin + shift == end <= exact(sols_in(name)[0], "9.5"), name
        assert all(is_permitted(wall(minute)) for minute in range(begin, end)), name
        assert on_mars == f"{mars(begin)} to {mars(end)}", name
        listed += [(sol, name) for sol in sols_in(name)]
        previous_end = end

    together = [plan[0] for plan in plans[1:] if "-" in plan[0]]
    assert summary[0] == ["Planned together: " + (", ".join(together) or "none")]
    for run in re.findall(r"[\d-]+", summary[1][0]):
        listed += [(sol, "UNCOVERED") for sol in sols_in(run)]

    assert [int(row[0]) for row in calendar[1:]] == list(range(first_sol, first_sol + sols))
    for sol, row in enumerate(calendar[1:], first_sol):
        opens, closes = math.ceil(exact(sol - 1, 16)), math.floor(exact(sol, "9.5"))
        window = "".join(".x"[is_permitted(wall(minute))] for minute in range(opens, closes))
        [plan] = [name for each, name in listed if each == sol]
        assert row[1:] == [
            earth(math.floor(exact(sol, 0))), earth(opens), earth(closes),
            "ok" if "x" * shift in window else "LATE", plan,
        ], row


check("2012-08-05T13:49:59+00:00", "America/Los_Angeles", "mon-thu 07:00-20:00",
      lambda now: now.weekday() < 4 and 7 <= now.hour < 20, first_sol=4000, sols=400)
check("2021-02-18T04:24:16+00:00", "Europe/Berlin", "22:00-05:00",
      lambda now: now.hour >= 22 or now.hour < 5, first_sol=1, sols=400)
