"""Runs the built program on missions, and checks what it prints. The check_*.py scripts share this."""
import math
import os
import re
import subprocess
from collections import Counter
from dataclasses import replace

from model import Expected


def sols_in(text):
    first, _, last = text.partition("-")
    return range(int(first), int(last or first) + 1)


def name_of(sols):
    return f"{sols[0]}-{sols[-1]}" if len(sols) > 1 else str(sols[0])


def warning(label, entries):
    return [f"{label}: {', '.join(entries)}"] if entries else []


def check_no_harm(mission, calendar, plans, summary):
    """Checks what must never happen, from the printed text and without the rules for planning."""
    listed, previous_end, previous_arrival = [], -math.inf, -math.inf
    for name, data, starts, ends, on_mars in plans:
        begin, end = mission.minute_of(starts), mission.minute_of(ends)
        arrival, due = mission.arrival(int(data[4:])), mission.due(sols_in(name)[0])
        assert arrival is not None and due is not None, name
        assert previous_arrival < arrival and max(arrival, previous_end) <= begin, name
        assert begin + mission.shift == end <= due, name
        assert all(mission.is_permitted(minute) for minute in range(begin, end)), name
        assert on_mars == f"{mission.mars(begin)} to {mission.mars(end)}", name
        listed += [(sol, name) for sol in sols_in(name)]
        previous_end, previous_arrival = end, arrival

    for run in re.findall(r"[\d-]+", summary[1]):
        listed += [(sol, "UNCOVERED") for sol in sols_in(run)]
    for row in calendar:
        assert [name for sol, name in listed if sol == int(row[0])] == [row[-1]], row

    # Staff who trust the heading are told of each start that it's wrong about, and of no other.
    odd = [name for name, _, starts, *_ in plans if int(starts[18:20]) % (mission.round_to or 1)]
    assert [line for line in summary if line.startswith("Not rounded")] == warning("Not rounded", odd)


def window_texts(mission, sol, is_on_time):
    opens, closes = mission.window(sol)
    if closes is None:
        return "-", "none", "-"
    if opens is None:
        return "none", mission.earth(closes), "NONE"
    return mission.earth(opens), mission.earth(closes), "ok" if is_on_time else "LATE"


def check_rules(mission, expected, calendar, plans, summary):
    """Checks that the text is what the rules give, so no sol is late or uncovered needlessly."""
    assert [row[:3] for row in plans] == [
        [name_of(sols), f"sol {mission.newest_data(start)}", mission.earth(start)]
        for start, sols in expected.plans
    ]
    assert calendar == [
        [str(sol), mission.earth(math.floor(mission.exact(sol, 0))),
         *window_texts(mission, sol, sol in expected.on_time),
         name_of(expected.plan_of[sol]) if sol in expected.plan_of else "UNCOVERED"]
        for sol in expected.shown
    ]
    assert summary == [
        "Planned together: " + (", ".join(map(name_of, expected.together)) or "none"),
        "Uncovered: " + (", ".join(map(name_of, expected.uncovered)) or "none"),
        *warning("Not rounded", [*map(name_of, expected.not_rounded)]),
        *warning("Unused max-plan", [*map(name_of, expected.unused_max_plan)]),
    ]


def run(mission):
    with open("except.txt", "w") as file:
        file.writelines(f"{line}\n" for line in mission.lines)
    printed = subprocess.run(
        [os.environ["PROGRAM"], *mission.options()], check=True, capture_output=True, text=True,
    ).stdout
    _, calendar, plans, summary = [block.splitlines() for block in printed.split("\n\n")]
    calendar, plans = [[re.split(r"  +", line.strip()) for line in lines[1:]]
                       for lines in (calendar, plans)]
    return calendar, plans, summary


def check_past_is_kept(mission, plans):
    """Checks that the first line changes no plan that was due before its first sol or date began."""
    line = mission.lines[0]

    def due_before(rows):
        dues = [(mission.due(sols_in(row[0])[0]), row) for row in rows]
        return [(sols_in(row[0])[0], row[1:]) for due, row in dues
                if sols_in(row[0])[0] >= mission.first_sol and due is not None and (
                    mission.wall(math.floor(due)).date() < line.first if line.kind == "off"
                    else due < mission.exact(line.first, 0))]

    _, plans_without, _ = run(replace(mission, lines=mission.lines[1:]))
    assert due_before(plans) == due_before(plans_without)


def check(mission, expected):
    calendar, plans, summary = run(mission)
    try:
        check_no_harm(mission, calendar, plans, summary)
        check_rules(mission, expected, calendar, plans, summary)
        if mission.lines:
            check_past_is_kept(mission, plans)
    except AssertionError as error:
        raise AssertionError(f"with {mission.options()} {[*map(str, mission.lines)]}") from error


def check_all(missions, kinds_in):
    """Checks each mission, and that at least ten of them reach each kind of case.

    `kinds_in` says, of each kind by its name, whether a mission has such a case.
    """
    seen = Counter()
    for mission in missions:
        expected = Expected(mission)
        check(mission, expected)
        for kind, is_here in kinds_in(mission, expected).items():
            seen[kind] += is_here
    assert min(seen.values()) >= 10, seen
