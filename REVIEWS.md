# Reviews

## 2027-01-08, at 8240572 (after `--round`)

**No bug found.**

### What was tried

- The 23 given cases, which all match.
- 5,000 missions around clock changes, against a new model of README.md's rules that goes a minute at
  a time. They mixed `--round`, every kind of exception, ties and night hours, in zones drawn from all
  of IANA's for 1973 to 2023, and from 11 for 2027 to 9996. All agreed but three, in Havana in March
  2027, where the program's time zone database (2026f) differs from the model's (2025b).
- Some 140 odd or extreme values for the options and the file, with no panic. The file was also given
  as a link, a pipe, a folder and the program's own output, and output went to a full disk.
- Sol 2,800,000 takes 1 to 9 s, and printing that many sols takes 14 s. A file of 10,000 lines, last
  sol first, takes 0.06 s. 100,000 take 3 s and 400,000 take 71 s, but no planner would have so many.

### For the owner to decide

Each of these keeps the written rules, exits with 0, and could hurt a planner. They all use
`--sol-length 88775.244147 --start 2027-01-04T00:00:00Z --deadline 09:30 --zone America/Los_Angeles`.

1. **Should a shift be rounded when that costs a later sol its plan?** With
   `--data 03:00 --hours "mon-fri 06:30-22:30" --max-plan 2 --sols 669`, 63 sols are uncovered. With
   `--round 1h` too, 76 are, and the first new one is sol 27. Since each plan follows from the last,
   sol 23's shift also moves by 21 hours, from Tuesday 09:36 to Wednesday 07:00.
2. **Should a start that can't be rounded be marked?** With
   `--data 16:00 --hours 08:30-16:30 --round 1h --sols 669`, the heading says "Starts are rounded up to
   60 minutes", and none of the 650 starts is. With `--hours "mon-fri 07:30-20:00"` just 7 of 472
   aren't, which is easy to miss. Sol 21's is 07:30, and staff who came at 08:00 would miss its 15:37
   deadline. This is the open question in NOTES.md.
3. **Should the plan after a conjunction be made as the conjunction begins?** Take
   `--data 16:00 --hours "mon-fri 07:00-20:00"`, with the lines `deadline 10-24 none` and
   `data 10-24 none`. Sol 25 is marked `ok` on data that's 16 days old, and its shift is on 14 January,
   for commands that are due on the 29th.
4. **Should a file whose lines end in a bare CR be refused?** It's read as one line, so if it begins
   with a comment, all of it is ignored. With item 3's options and the file
   `# holidays\roff 2027-01-04\r`, the heading names the file, and sol 1's shift is on 4 January.

## 2027-01-08, at 9d9447f (a second look)

**No bug found.** Most of this used the `stet release` build, which is the one README.md tells users to run.

### What was tried

- 4,000 missions against another new model of README.md's rules, comparing every cell, Mars times
  included. They had sols of 1 to 16 Earth days, shifts of 1 minute to 50 hours, up to five `--hours`,
  data within a second of the deadline, starts with offsets and nanoseconds, years from 2 to 9990, and
  files with tabs, mixed line ends and Latin-1 comments. All agreed.
- The 993 of those without `--round` print the same bytes as the program did before that option
  (fb890ed), and sol 2,800,000 takes no longer: 1.4 to 1.8 s, against 1.5 to 1.9 s.
- The sols' Earth times in all 598 zones, for 2027 to 2040 and around 2087, 2400 and 9991. All but 15
  agree with Python's. Those are in Canada, Morocco, Western Sahara, Cuba and Moldova, and look like
  changes of law between the two databases (2025b and 2026f), which couldn't be checked here.
- 20,000 missions at the first and last dates, or before 1973, with exceptions and rounding. Each
  printed a calendar or was refused with 2, and none panicked.
- 150 ways to write an option that could be misread, such as `7h30`, `8M`, `88,775` and `23:59:60Z`,
  and some 25 odd file names and paths. Files in UTF-16, with numbers that overflow, or with a second
  byte-order mark are refused.
- Output that's closed, over a size limit, a terminal or a stalled non-blocking pipe, and signals
  partway through. A calendar that was cut short never exited with 0. `TZ` and the locale change nothing.
- Files of 10,000 lines with thousands of conjunctions take under 1 s, or up to 16 s with shifts of
  100 weeks. Printing 2,800,000 sols takes 1.3 GB.

### For the owner to decide

These also keep the written rules and exit with 0. They use the options above item 1, and items 1 to 4
are still open.

5. **Should there be a rest between shifts, or a mark where there's none?** With
   `--data 03:00 --hours "mon-fri 06:30-22:30" --sols 669`, 32 of the 512 shifts start at the minute
   that the last one ends. On Monday 25 January, sol 21's is 06:30 to 14:30 and sol 22's is 14:30 to
   22:30, which is 16 hours unbroken if there's one team.
6. **Should a `max-plan` line be reported when no plan begins on its sols?** Take
   `--data 16:00 --hours "mon-fri 07:00-20:00" --first-sol 421 --sols 18`, with the lines
   `max-plan 423 18` and `deadline 424-437 none`. One plan holds sols 423-437. Add `off 2028-03-13`,
   and sol 423 joins sol 421's plan, so the `max-plan` line does nothing. All of 424-437 is listed as
   uncovered, with no hint of why.
7. **Should `--zone EST` and `--zone MST` be refused?** `PST` is, and `CET` has summer time, but these
   two have none. With `--data 16:00 --hours 07:00-20:00` and `EST` as the zone, sol 180's commands are
   due at 03:31 EST on 8 July, when New York's clocks show 04:31. The hours are an hour out too.
8. **Should a file whose last line has no line end be refused?** If the file in README.md is cut two
   bytes short, it ends in `max-plan 421-423 1` and is accepted. With
   `--data 16:00 --hours "mon-fri 07:00-20:00" --sols 669`, 16 sols are then uncovered in place of 1.
   Joining such a file to another with `cat` can also hide a line in a comment, as in
   `off 2027-01-05 # holidayoff 2027-01-04`, which leaves a shift on 4 January.

## Since then

The ticket "Five ways that a planner is misled" settled all eight items. Items 2, 4, 6 and 7 were
mended, and items 1, 3, 5 and 8 are now under "Limits" in README.md.
