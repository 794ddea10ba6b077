"""A slow model of README.md's rules, worked with Python's exact fractions and time zones."""
import itertools
import math
from dataclasses import dataclass, field
from datetime import datetime, timezone
from fractions import Fraction
from zoneinfo import ZoneInfo

DAYS = ["mon", "tue", "wed", "thu", "fri", "sat", "sun"]
WEEK = 7 * 1440


def clock_text(seconds):
    text = f"{seconds // 3600:02}:{seconds // 60 % 60:02}"
    return f"{text}:{seconds % 60:02}" if seconds % 60 else text


@dataclass
class Hours:
    """Days count from Monday, and times are minutes since midnight."""
    first_day: int
    last_day: int
    opens: int
    closes: int

    def __str__(self):
        times = f"{clock_text(self.opens * 60)}-{clock_text(self.closes * 60)}"
        if (self.first_day, self.last_day) == (0, 6):
            return times
        return f"{DAYS[self.first_day]}-{DAYS[self.last_day]} {times}"

    def begin_on(self, day):
        if self.first_day <= self.last_day:
            return self.first_day <= day <= self.last_day
        return day >= self.first_day or day <= self.last_day

    def permit(self, day, minute):
        if self.opens < self.closes:
            return self.begin_on(day) and self.opens <= minute < self.closes
        return (self.begin_on(day) and minute >= self.opens
                or self.begin_on((day - 1) % 7) and minute < self.closes)


@dataclass
class Line:
    """An exception. Its ends are dates for "off", and else sols. A time that's None is `none`."""
    kind: str
    first: object
    last: object
    value: object = None

    def __str__(self):
        ends = dict.fromkeys([str(self.first), str(self.last)])
        if self.kind == "off":
            return f"off {'..'.join(ends)}"
        value = ("none" if self.value is None
                 else self.value if self.kind == "max-plan" else clock_text(self.value))
        return f"{self.kind} {'-'.join(ends)} {value}"


@dataclass
class Mission:
    """`data` and `deadline` are in Mars seconds. `shift` and every instant are in Earth minutes."""
    start: str
    zone: str
    hours: list
    first_sol: int
    sols: int
    length: str = "88775.244146881"
    data: int = 16 * 3600
    deadline: int = 9 * 3600 + 30 * 60
    shift: int = 7 * 60
    max_plan: int = 3
    lines: list = field(default_factory=list)
    round_to: object = None

    def __post_init__(self):
        whole, _, fraction = self.start.removesuffix("Z").partition(".")
        seconds = int(datetime.fromisoformat(whole + "+00:00").timestamp())
        self.landing = (seconds + Fraction(f"0.{fraction}0")) / 60
        self.sol_minutes = Fraction(self.length) / 60

    def options(self):
        return [
            "--sol-length", self.length, "--start", self.start, "--zone", self.zone,
            "--data", clock_text(self.data), "--deadline", clock_text(self.deadline),
            "--shift", f"{self.shift // 60}h{self.shift % 60}m", "--max-plan", str(self.max_plan),
            "--first-sol", str(self.first_sol), "--sols", str(self.sols),
        ] + [word for hours in self.hours for word in ("--hours", str(hours))] + (
            ["--except", "except.txt"] if self.lines else []) + (
            ["--round", f"{self.round_to}m"] if self.round_to else [])

    def exact(self, sol, mars_seconds):
        return self.landing + (sol + Fraction(mars_seconds, 86400)) * self.sol_minutes

    def value(self, kind, at, usual):
        return next((line.value for line in self.lines
                     if line.kind == kind and line.first <= at <= line.last), usual)

    def arrival(self, sol):
        time = self.value("data", sol, self.data)
        return None if time is None else self.exact(sol, time)

    def due(self, sol):
        time = self.value("deadline", sol, self.deadline)
        return None if time is None else self.exact(sol, time)

    def room(self, sol):
        return self.value("max-plan", sol, self.max_plan)

    def is_off(self, day):
        return any(line.kind == "off" and line.first <= day <= line.last for line in self.lines)

    def arrivals(self, first, last):
        """Yields each sol whose data isn't lost, and when it arrives, from the last to the first."""
        for sol in range(last, first - 1, -1):
            if (arrival := self.arrival(sol)) is not None:
                yield sol, arrival

    def newest_data(self, minute):
        today = math.floor((minute - self.landing) / self.sol_minutes)
        return next(sol for sol, arrival in self.arrivals(0, today) if arrival <= minute)

    def window(self, sol):
        """An end is None if the sol has no data, or no deadline."""
        due = self.due(sol)
        if due is None:
            return None, None
        arrival = next((arrival for _, arrival in self.arrivals(0, sol) if arrival < due), None)
        passed = next((at for at in map(self.due, range(sol - 1, 0, -1)) if at is not None), None)
        if arrival is None or passed is not None and arrival < passed:
            return None, math.floor(due)
        return math.ceil(arrival), math.floor(due)

    def wall(self, minute):
        return datetime.fromtimestamp(minute * 60, timezone.utc).astimezone(ZoneInfo(self.zone))

    def is_permitted(self, minute):
        now = self.wall(minute)
        return not self.is_off(now.date()) and any(
            hours.permit(now.weekday(), now.hour * 60 + now.minute) for hours in self.hours)

    def next_round_time(self, minute):
        return next(later for later in itertools.count(minute)
                    if self.wall(later).minute % self.round_to == 0)

    def earth(self, minute):
        return self.wall(minute).strftime("%a %Y-%m-%d %H:%M %Z")

    def mars(self, minute):
        sol, rest = divmod(math.floor((minute - self.landing) / self.sol_minutes * 1440), 1440)
        return f"sol {sol} {clock_text(rest * 60)}"

    def minute_of(self, text):
        shown = datetime.strptime(text[4:20], "%Y-%m-%d %H:%M").replace(tzinfo=ZoneInfo(self.zone))
        minutes = {int(shown.replace(fold=fold).timestamp()) // 60 for fold in (0, 1)}
        [minute] = [minute for minute in minutes if self.earth(minute) == text]
        return minute


def shift_finder(mission, last_sol):
    """Returns a function that finds the start of the earliest shift between two instants."""
    week = "".join(".x"[any(hours.permit(*divmod(minute, 1440)) for hours in mission.hours)]
                   for minute in range(WEEK)) * 2

    # In these zones and years, the clocks only change on a quarter of an hour.
    origin, quarters = math.floor(mission.landing / 15) * 15, []
    for minute in range(origin, math.ceil(mission.exact(last_sol + 1, 0)), 15):
        now = mission.wall(minute)
        at = now.weekday() * 1440 + now.hour * 60 + now.minute
        quarters.append("." * 15 if mission.is_off(now.date()) else week[at:at + 15])
    permitted = "".join(quarters)

    def find(opens, closes):
        at = permitted.find("x" * mission.shift, math.ceil(opens) - origin, closes - origin)
        return None if at < 0 else origin + at

    return find


def plan_by_the_rules(mission):
    """Follows README.md's rules. Returns the sols on time, and each plan's start and sols."""
    last_sol = max(sol + mission.room(sol) for sol in range(1, mission.first_sol + mission.sols + 1))
    find, on_time, plans = shift_finder(mission, last_sol), set(), []
    last_data, last_end = -1, -math.inf
    for sol in range(1, last_sol + 1):
        opens, closes = mission.window(sol)
        start = None if opens is None else find(opens, closes)
        if start is not None:
            on_time.add(sol)
        if start is None and closes is not None:
            # The earliest shift after each arrival that's new enough, from the newest to the oldest.
            starts = [find(max(arrival, last_end), closes)
                      for _, arrival in mission.arrivals(last_data + 1, sol)]
            starts = [start for start in starts if start is not None]
            if starts:
                start = starts[0] if sol > 1 and mission.due(sol - 1) is None else starts[-1]
        if start is not None and mission.round_to:
            later = mission.next_round_time(start)
            if find(later, closes) == later:
                start = later
        if start is not None:
            plans.append((start, [sol]))
            last_data = mission.newest_data(start)
            last_end = start + mission.shift
        elif plans and len(plans[-1][1]) < mission.room(plans[-1][1][0]):
            plans[-1][1].append(sol)
    return on_time, plans


def runs_of(sols):
    runs = []
    for sol in sols:
        if not runs or runs[-1][-1] != sol - 1:
            runs.append([])
        runs[-1].append(sol)
    return runs


class Expected:
    """What the rules say of the sols that are shown. A plan is its start and a list of its sols."""

    def __init__(self, mission):
        self.shown = range(mission.first_sol, mission.first_sol + mission.sols)
        self.on_time, all_plans = plan_by_the_rules(mission)
        self.plans = [(start, sols) for start, sols in all_plans
                      if any(sol in self.shown for sol in sols)]
        self.plan_of = {sol: sols for _, sols in self.plans for sol in sols}
        self.together = [sols for _, sols in self.plans if len(sols) > 1]
        self.uncovered = runs_of(sol for sol in self.shown if sol not in self.plan_of)
        self.not_rounded = [sols for start, sols in self.plans
                            if mission.round_to and mission.next_round_time(start) != start]

        beginnings = {sols[0] for _, sols in all_plans}
        max_plan = sorted([*range(line.first, line.last + 1)]
                          for line in mission.lines if line.kind == "max-plan")
        self.all_unused_max_plan = [sols for sols in max_plan if beginnings.isdisjoint(sols)]
        self.unused_max_plan = [sols for sols in self.all_unused_max_plan
                                if sols[-1] <= self.shown[-1]]
