#!/usr/bin/env python3
"""Checks the calendars of the missions that have no exceptions or --round."""
from checks import check_all
from missions import missions_about


def kinds_in(mission, expected):
    shown, plans, on_time = expected.shown, expected.plans, expected.on_time

    # Each late sol's plan, after the one before it.
    pairs = [(before, plan) for before, plan in zip(plans, plans[1:]) if plan[1][0] not in on_time]
    return {
        "on time": any(sol in on_time for sol in shown),
        "a plan from older data": any(sols[0] not in on_time for _, sols in plans),
        "a plan from data that came before the last plan was due": any(
            mission.arrival(mission.newest_data(start)) < mission.due(earlier_sols[0])
            for (_, earlier_sols), (start, _) in pairs),
        "a late sol's shift that starts as the last one ends": any(
            start == earlier_start + mission.shift for (earlier_start, _), (start, _) in pairs),
        "a plan that begins before the first sol": any(
            sols[0] < shown[0] for sols in expected.together),
        "a plan that ends after the last sol": any(
            sols[-1] > shown[-1] for sols in expected.together),
        "uncovered between plans": bool(expected.uncovered and plans),
        "no plan": not plans,
        "a late sol 1, planned from sol 0's early data":
            mission.data < mission.deadline and 1 not in on_time and 1 in expected.plan_of,
    }


check_all(missions_about("plain"), kinds_in)
