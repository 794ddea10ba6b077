# Reviews

## 2027-01-08, at 8240572 (after `--round`)

**No bug found.**

### What was tried

- The 23 given cases, which all match.
- 5,000 missions around clock changes, against a new model of README.md's rules that goes a minute at
  a time. They mixed `--round`, every kind of exception, ties and night hours, in zones drawn from all
  of IANA's for 1973 to 2023, and from 11 for 2027 to 9996. All agreed but three, in Havana in March
  2027, where the program's time zone database (2026f) differs from the model's (2025b).
- Some 140 odd or extreme values for the options and the file, with no panic. The file was also given
  as a link, a pipe, a folder and the program's own output, and output went to a full disk.
- Sol 2,800,000 takes 1 to 9 s, and printing that many sols takes 14 s. A file of 10,000 lines, last
  sol first, takes 0.06 s. 100,000 take 3 s and 400,000 take 71 s, but no planner would have so many.

### For the owner to decide

Each of these keeps the written rules, exits with 0, and could hurt a planner. They all use
`--sol-length 88775.244147 --start 2027-01-04T00:00:00Z --deadline 09:30 --zone America/Los_Angeles`.

1. **Should a shift be rounded when that costs a later sol its plan?** With
   `--data 03:00 --hours "mon-fri 06:30-22:30" --max-plan 2 --sols 669`, 63 sols are uncovered. With
   `--round 1h` too, 76 are, and the first new one is sol 27. Since each plan follows from the last,
   sol 23's shift also moves by 21 hours, from Tuesday 09:36 to Wednesday 07:00.
2. **Should a start that can't be rounded be marked?** With
   `--data 16:00 --hours 08:30-16:30 --round 1h --sols 669`, the heading says "Starts are rounded up to
   60 minutes", and none of the 650 starts is. With `--hours "mon-fri 07:30-20:00"` just 7 of 472
   aren't, which is easy to miss. Sol 21's is 07:30, and staff who came at 08:00 would miss its 15:37
   deadline. This is the open question in NOTES.md.
3. **Should the plan after a conjunction be made as the conjunction begins?** Take
   `--data 16:00 --hours "mon-fri 07:00-20:00"`, with the lines `deadline 10-24 none` and
   `data 10-24 none`. Sol 25 is marked `ok` on data that's 16 days old, and its shift is on 14 January,
   for commands that are due on the 29th.
4. **Should a file whose lines end in a bare CR be refused?** It's read as one line, so if it begins
   with a comment, all of it is ignored. With item 3's options and the file
   `# holidays\roff 2027-01-04\r`, the heading names the file, and sol 1's shift is on 4 January.
