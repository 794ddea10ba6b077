# Notes

## Open questions about the spec

- **What does the team do on a late sol?** The spec says only that some sols "must be planned
  together". At ordinary office hours, late sols come about fifteen in a row, so adding them all to
  the last plan that was on time would leave most of them uncovered while the staff sat idle. So, as
  rover teams do, the staff still work a shift on the late data, and it goes up at the first deadline
  that it can meet. The sols until then belong to the plan before.
- **May a plan use data that came before the last plan was due?** We say no, even if that plan's shift
  was already over. So a sol can be uncovered while the staff sit idle. With README.md's example in
  UTC and `--max-plan 3`, sol 7 is uncovered, though Friday is free for a plan from sol 3's data. If
  any unused data would do, 4 of the first 669 sols would be uncovered and not 6. With the same hours
  every day and `--max-plan 1`, it would be 19 and not 130.
- **Should a late sol's shift wait for newer data?** We start it as early as we can. With
  `--data 14:00 --deadline 20:00` in that example, sol 28 is planned from sol 26's data, though sol
  27's comes 72 minutes into the shift, and waiting for it would meet the same deadline.
- **How many sols can one plan hold, and how long is a shift?** The spec gives neither, so both are
  options: 3 sols and 8 hours unless the planner says otherwise.
- **Can a sol have several passes?** We take one data arrival and one command deadline a sol, both
  as they are at the team's desk, with any signal delay already counted.
- **Which sol does the starting instant begin?** Sol 0, the landing sol. It only supplies the first
  data, so plans and the calendar begin at sol 1. Nothing is due on sol 0, so the first plan may use
  its data even if `--data` is earlier in the sol than `--deadline`.
- **Should leap seconds count?** We don't count them, since future ones aren't known. After each one,
  the true times are a second earlier than ours, so a shift could end that much after its deadline.
- **Should `--start` be refused if it's finer than a nanosecond,** as `--sol-length` is? We drop the
  further digits, and the heading shows what was kept.

## Rules that must always hold

1. Times don't drift. However late in the mission, a data arrival or a deadline is less than a
   minute from the exact time, and on the safe side of it.
2. No shift starts before its data arrives.
3. No shift runs outside the permitted hours, even when the clocks change.
4. Every shift ends by the deadline of its plan's first sol, and no two shifts overlap.
5. Every sol is in exactly one plan, or is listed as uncovered.
6. A sol is marked late only if no shift fits between its data and its deadline. Any other sol gets
   a new plan, made from that data.
7. A late sol gets a new plan whenever one can be made from data that's new since the last plan was
   due. It's uncovered only if none can, and the last plan has no room or there hasn't been one.

## Other rules that a user would notice

- Data that arrives at the very time of a deadline is for the next deadline.
- Hours that pass midnight belong to the day on which they begin, and a shift may run on through
  hours that touch. `08:00-08:00` is refused, since it could mean all day or never.
- When the clocks change, a minute is permitted if the clock then shows a permitted time. A shift's
  length is real time, so eight hours don't fit in 22:00-06:00 on the night the clocks go forward.
- An Earth time ends with the zone's abbreviation. If it comes twice under the same one, as in Moscow
  on 2014-10-26, it ends with its offset instead: `01:30 UTC+04:00`.
- A sol has the same plan whichever sols are shown. A plan is shown whole even if it reaches outside
  them, but only the uncovered sols among them are listed.
- "Data from" names the newest data that has arrived when the shift starts.
- "Sol begins" and the Mars times of shifts are rounded down to a minute.
- Any option but `--hours` is refused if it's given twice, so that a second pass isn't silently
  dropped.
- The mission has to lie between 0000-01-02 and 9999-12-30, up to the last sol that a shown plan could
  hold. A zone is refused if it's not a whole number of minutes from UTC in that time, which last
  happened in 1972.
