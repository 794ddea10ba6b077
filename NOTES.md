# Notes

## Open questions about the spec

None.

## Rules that must always hold

1. Times don't drift. However late in the mission, a data arrival or a deadline, moved or not, is
   less than a minute from the exact time, and on the safe side of it.
2. No shift starts before its data arrives, or uses data that was lost.
3. No shift runs outside the permitted hours or touches a day off, even when the clocks change.
4. Every shift ends by the deadline of its plan's first sol, and none starts before the last has
   ended. No shift is worked for a cancelled deadline.
5. Every sol is in exactly one plan, or is listed as uncovered.
6. A sol is marked late only if no shift fits between its data and its deadline. Any other sol that
   has data and a deadline gets a new plan, made from that data.
7. A sol that's late or has no data goes without a plan of its own only if no shift fits between the
   last plan's shift and its deadline, with newer data than that plan had. Such a sol, or one whose
   deadline is cancelled, is uncovered only if, besides, the last plan has no room or there hasn't
   been one.
8. Each plan is made from newer data than the plan before it, even if that leaves a sol uncovered.
9. An exception never changes the shift or the data of a plan that was due before its first sol or
   date began.
10. Rounding never shortens a shift, or puts it off past the next round time.
11. A file gives the same calendar, or the same bad line, whether its lines end in LF, CRLF or a bare CR.
12. A shown plan is listed as not rounded exactly when its start isn't round.
13. A `max-plan` line that ends by the last sol shown is listed as unused exactly when no plan begins
    on its sols.

## Other rules that a user would notice

- A late sol's shift doesn't wait for newer data, since waiting can leave a later sol uncovered. It
  waits only if the previous sol's deadline was cancelled, and then so does that of a sol with no data.
- Sol 0 is the landing. It only supplies the first data, so plans and the calendar begin at sol 1. The
  first plan may use that data even if `--data` is earlier in the sol than `--deadline`. Sol 0 has no
  deadline, and sol 1 doesn't count as following a cancelled one.
- A sol has at most one data arrival and one deadline, both as they are at the team's desk, with any
  signal delay already counted.
- Digits of `--start` past a nanosecond are dropped, and the heading shows what was kept.
- Data that arrives at the very time of a deadline is for the next deadline.
- Hours that pass midnight belong to the day on which they begin, and a shift may run on through
  hours that touch. `08:00-08:00` is refused, since it could mean all day or never.
- When the clocks change, a minute is permitted if the clock then shows a permitted time. A shift's
  length is real time, so eight hours don't fit in 22:00-06:00 on the night the clocks go forward.
- An Earth time ends with the zone's abbreviation. If it comes twice under the same one, as in Moscow
  on 2014-10-26, it ends with its offset instead: `01:30 UTC+04:00`.
- A sol has the same plan whichever sols are shown. A plan is shown whole even if it reaches outside
  them, but only the uncovered sols among them are listed.
- "Data from" names the newest data that has arrived when the shift starts. So a late sol's shift
  that's rounded past an arrival uses that data up, which can leave a later sol uncovered.
- When the clocks change, the next round time is the next that the clock really shows. With
  `--round 1h`, 01:10 is put off by 80 minutes on the night that Lord Howe goes back from 02:00 to 01:30.
- "Sol begins" and the Mars times of shifts are rounded down to a minute.
- Any option but `--hours` is refused if it's given twice, so that a second pass isn't silently
  dropped.
- The mission has to lie between 0000-01-02 and 9999-12-30, up to the last sol that a shown plan could
  hold. That's the furthest that a plan could reach if it began on any sol up to the last one shown,
  so a huge N in a `max-plan` line for one of those is refused, as a huge `--max-plan` is.
- A zone is refused if it's not a whole number of minutes from UTC in that time, which last happened
  in 1972.
- In a file of exceptions, words are in lower case, a comment needn't be UTF-8, and a byte-order mark
  at the start is skipped.
