#!/usr/bin/env python3
"""Checks the calendars of the missions that have --round, about half of which have exceptions too."""
from checks import check_all
from missions import missions_about


def kinds_in(mission, expected):
    # For each start that isn't round, whether the next round time would miss the deadline.
    would_miss = [later + mission.shift > mission.due(sols[0]) for start, sols in expected.plans
                  if (later := mission.next_round_time(start)) != start]
    return {
        "a round start": len(would_miss) < len(expected.plans),
        "a start that's kept for its deadline": any(would_miss),
        "a start that's kept for the permitted hours": not all(would_miss),
    }


check_all(missions_about("rounding"), kinds_in)
