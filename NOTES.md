# Notes

## Open questions about the spec

None.

## Rules that must always hold

1. Times don't drift. However late in the mission, a data arrival or a deadline is less than a
   minute from the exact time, and on the safe side of it.
2. No shift starts before its data arrives.
3. No shift runs outside the permitted hours, even when the clocks change.
4. Every shift ends by the deadline of its plan's first sol, and none starts before the last has
   ended.
5. Every sol is in exactly one plan, or is listed as uncovered.
6. A sol is marked late only if no shift fits between its data and its deadline. Any other sol gets
   a new plan, made from that data.
7. A late sol goes without a plan of its own only if no shift fits between the last plan's shift and
   its deadline, with newer data than that plan had. It's uncovered only if, besides, the last plan
   has no room or there hasn't been one.
8. Each plan is made from newer data than the plan before it, even if that leaves a sol uncovered.

## Other rules that a user would notice

- A late sol's shift doesn't wait for newer data, since waiting can leave a later sol uncovered.
- Sol 0 is the landing. It only supplies the first data, so plans and the calendar begin at sol 1. The
  first plan may use that data even if `--data` is earlier in the sol than `--deadline`.
- A sol has one data arrival and one deadline, both as they are at the team's desk, with any signal
  delay already counted.
- Digits of `--start` past a nanosecond are dropped, and the heading shows what was kept.
- Data that arrives at the very time of a deadline is for the next deadline.
- Hours that pass midnight belong to the day on which they begin, and a shift may run on through
  hours that touch. `08:00-08:00` is refused, since it could mean all day or never.
- When the clocks change, a minute is permitted if the clock then shows a permitted time. A shift's
  length is real time, so eight hours don't fit in 22:00-06:00 on the night the clocks go forward.
- An Earth time ends with the zone's abbreviation. If it comes twice under the same one, as in Moscow
  on 2014-10-26, it ends with its offset instead: `01:30 UTC+04:00`.
- A sol has the same plan whichever sols are shown. A plan is shown whole even if it reaches outside
  them, but only the uncovered sols among them are listed.
- "Data from" names the newest data that has arrived when the shift starts.
- "Sol begins" and the Mars times of shifts are rounded down to a minute.
- Any option but `--hours` is refused if it's given twice, so that a second pass isn't silently
  dropped.
- The mission has to lie between 0000-01-02 and 9999-12-30, up to the last sol that a shown plan could
  hold. A zone is refused if it's not a whole number of minutes from UTC in that time, which last
  happened in 1972.
