#!/usr/bin/env python3
"""Checks the calendars of the missions that have exceptions, but no --round."""
from checks import check_all
from missions import missions_about


def kinds_in(mission, expected):
    shown, plans, on_time = expected.shown, expected.plans, expected.on_time
    unused = expected.unused_max_plan
    return {
        "a plan for a sol with no data": any(
            mission.window(sols[0])[0] is None for _, sols in plans),
        "a plan that waits for newer data, after a cancelled deadline": any(
            sols[0] not in on_time and mission.due(sols[0] - 1) is None for _, sols in plans[1:]),
        "a sol's own data from before a cancelled deadline": any(
            sols[0] in on_time and mission.newest_data(start) < sols[0] - 1
            for start, sols in plans),
        "an uncovered sol with no deadline": any(
            mission.due(sol) is None for run in expected.uncovered for sol in run),
        "a plan that reaches further than --max-plan could": any(
            sols[-1] >= shown[-1] + mission.max_plan for sols in expected.together),
        "an unused max-plan line before the sols shown": any(
            sols[-1] < shown[0] for sols in unused),
        "an unused max-plan line of several sols": any(len(sols) > 1 for sols in unused),
        "unused max-plan lines that touch": any(
            one[-1] + 1 == other[0] for one, other in zip(unused, unused[1:])),
        "an unused max-plan line that ends too late to list":
            len(unused) < len(expected.all_unused_max_plan),
    }


check_all(missions_about("exceptions"), kinds_in)
