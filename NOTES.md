# Notes

## Rules that must always hold

1. Times don't drift. However late in the mission, a data arrival or a deadline, moved or not, is
   less than a minute from the exact time, and on the safe side of it.
2. No shift starts before its data arrives, or ends after the deadline of its plan's first sol. None
   uses data that was lost, or is worked for a cancelled deadline.
3. No shift runs outside the permitted hours or touches a day off, even when the clocks change.
4. Each plan is made from newer data than the plan before it, and its shift doesn't start until that
   plan's has ended, even if that leaves a sol uncovered.
5. Every sol is in exactly one plan, or is listed as uncovered.
6. No sol is given up needlessly:
   - A sol is marked late only if no shift fits between its data and its deadline. Any other sol that
     has both gets a new plan, made from that data.
   - A sol that has a deadline goes without a plan of its own only if no shift could keep rules 2 to 4.
   - A sol without a plan of its own is uncovered only if the last plan has no room, or there hasn't
     been one.
7. An exception never changes the shift or the data of a plan that was due before its first sol or
   date began.
8. Rounding never shortens a shift, or puts it off past the next round time. A shown plan is listed as
   not rounded exactly when its start isn't round.
9. A `max-plan` line that ends by the last sol shown is listed as unused exactly when no plan begins
   on its sols.
10. A file gives the same calendar, or the same bad line, whether its lines end in LF, CRLF or a bare CR.

## Other rules that a user would notice

- Sol 0 has no deadline, and sol 1 doesn't count as following a cancelled one. So the first plan may
  use sol 0's data even if `--data` is earlier in the sol than `--deadline`.
- A sol has at most one data arrival and one deadline, both as they are at the team's desk, with any
  signal delay already counted.
- Data that arrives at the very time of a deadline is for the next deadline.
- Any option but `--hours` is refused if it's given twice, so that a second pass isn't silently
  dropped.
- Digits of `--start` past a nanosecond are dropped, and the heading shows what was kept.
- Hours that pass midnight belong to the day on which they begin, and a shift may run on through
  hours that touch. `08:00-08:00` is refused, since it could mean all day or never.
- When the clocks change, permitted hours and round times go by what the clock really shows, but a
  shift's length is real time. So eight hours don't fit in 22:00-06:00 on the night the clocks go
  forward. And with `--round 1h`, 01:10 is put off by 80 minutes on the night that Lord Howe goes back
  from 02:00 to 01:30.
- An Earth time ends with the zone's abbreviation. If it comes twice under the same one, as in Moscow
  on 2014-10-26, it ends with its offset instead: `01:30 UTC+04:00`.
- "Sol begins" and the Mars times of shifts are rounded down to a minute.
- The mission has to lie between 0000-01-02 and 9999-12-30, up to the last sol that a shown plan could
  hold. That's the furthest that a plan could reach if it began on any sol up to the last one shown,
  so a huge N in a `max-plan` line for one of those is refused, as a huge `--max-plan` is.
- A zone is refused if it's not a whole number of minutes from UTC in that time, which last happened
  in 1972.
- In a file of exceptions, words are in lower case, a comment needn't be UTF-8, and a byte-order mark
  at the start is skipped.
