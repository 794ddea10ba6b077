# Shifts on Mars Time

`solshift` tells the team that runs a Mars lander when to come to work.

A **sol** is a day on Mars. Once each sol, the lander's data arrives on Earth, and once each sol, there's
a deadline for sending it commands. Between the two, the staff work a **shift**, in which they study the
data and make a **plan**: the commands for one sol, or for several in a row.

The lander keeps Mars time, and a sol is about forty minutes longer than an Earth day. So the data and
the deadlines come forty minutes later each day, and the shifts slide with them, all the way around the
clock in about five weeks. If the staff may only work certain hours, some sols' data comes too late for
a shift before the deadline.

`solshift` fits the shifts into those hours, and prints a calendar in Earth and Mars time. It marks the
sols whose data comes too late, groups the sols that have to be planned together, and lists the sols
that are **uncovered**, which means that no plan holds them.

## Running it

Build it with `stet release -o out/solshift`. This example is for a team in Los Angeles that works on
weekdays, with a lander whose data arrives at 16:00 and whose commands are due at 09:30, in Mars time.
It allows two sols to a plan, and shows sols 4 to 9.

    out/solshift --sol-length 88775.244147 --start 2027-01-04T00:00:00Z \
      --data 16:00 --deadline 09:30 --hours "mon-fri 07:00-20:00" --zone America/Los_Angeles \
      --max-plan 2 --first-sol 4 --sols 6

```
Sol 0 begins at 2027-01-04T00:00:00Z, and a sol lasts 88775.244147 seconds.
On Mars, data arrives at 16:00, for commands that are due at the next 09:30.
On Earth (America/Los_Angeles), a shift takes 8h00m within mon-fri 07:00-20:00.
A plan holds at most 2 sols.

Sol  Sol begins                Data for it arrives       Commands due              Data  Plan
  4  Thu 2027-01-07 18:38 PST  Thu 2027-01-07 10:26 PST  Fri 2027-01-08 04:24 PST  ok    4
  5  Fri 2027-01-08 19:17 PST  Fri 2027-01-08 11:05 PST  Sat 2027-01-09 05:03 PST  ok    5-6
  6  Sat 2027-01-09 19:57 PST  Sat 2027-01-09 11:45 PST  Sun 2027-01-10 05:43 PST  LATE  5-6
  7  Sun 2027-01-10 20:37 PST  Sun 2027-01-10 12:24 PST  Mon 2027-01-11 06:22 PST  LATE  UNCOVERED
  8  Mon 2027-01-11 21:16 PST  Mon 2027-01-11 13:04 PST  Tue 2027-01-12 07:02 PST  LATE  8
  9  Tue 2027-01-12 21:56 PST  Tue 2027-01-12 13:44 PST  Wed 2027-01-13 07:41 PST  LATE  9

Plan  Data from  Shift starts              Shift ends                On Mars
4     sol 3      Thu 2027-01-07 10:26 PST  Thu 2027-01-07 18:26 PST  sol 3 16:00 to sol 3 23:47
5-6   sol 4      Fri 2027-01-08 11:05 PST  Fri 2027-01-08 19:05 PST  sol 4 16:00 to sol 4 23:47
8     sol 6      Mon 2027-01-11 07:00 PST  Mon 2027-01-11 15:00 PST  sol 7 10:06 to sol 7 17:53
9     sol 7      Tue 2027-01-12 07:00 PST  Tue 2027-01-12 15:00 PST  sol 8 09:27 to sol 8 17:14

Planned together: 5-6
Uncovered: 7
```

The heading repeats what the calendar assumes. The first table has a row for each sol, and its times are
on the staff's clock. Sol 0 is the landing, which only supplies the first data, so rows and plans begin
at sol 1.

| Column | Meaning |
|-|-|
| Sol begins | When it's midnight on Mars |
| Data for it arrives | When the last data before this sol's deadline arrives. Here, that's on the sol before |
| Commands due | This sol's deadline |
| Data | `ok` if a shift fits between those two times, and `LATE` if none does. With [exceptions](#exceptions), it may be `NONE` for a sol with no data, or `-` for one whose deadline is cancelled |
| Plan | The plan that holds this sol, or `UNCOVERED`. A plan is named by its sols, so `5-6` holds sols 5 and 6 |

The second table has a row for each of those plans.

| Column | Meaning |
|-|-|
| Data from | The sol of the newest data that has arrived when the shift starts |
| Shift starts, Shift ends | When the staff make the plan, by their clock |
| On Mars | The same shift, by the lander's clock |

The last lines list the plans that hold several sols, and which of the shown sols are uncovered.

In this example, Friday's plan has to hold the weekend, and two sols aren't enough, so sol 7 is
uncovered. On Monday the data comes at 13:04, too late for eight hours before 20:00. So the staff plan
sol 8 from older data that morning, and plan sol 9 from Monday's data on Tuesday morning.

## Options

| Option | Meaning | Default |
|-|-|-|
| `--sol-length` | Earth seconds in a sol: 86400 or more, with up to nine decimal places | required |
| `--start` | The Mars midnight that begins sol 0, in RFC 3339, read to the nanosecond | required |
| `--data`, `--deadline` | Mars times of each sol's data arrival and command deadline, as `HH:MM` or `HH:MM:SS`. A Mars hour is a 24th of a sol | required |
| `--hours` | Permitted Earth hours, as `08:00-20:00`, `00:00-24:00` or `"mon-wed,fri 22:00-06:00"`. Repeat it to add more | required |
| `--zone` | The staff's time zone, by its IANA name, but not `EST` or `MST` | `UTC` |
| `--shift` | The length of a shift, in whole minutes, as `7h30m` | `8h` |
| `--round` | Start shifts at round times, as below. Whole minutes that divide an hour, as `15m`, `30m` or `1h` | none |
| `--max-plan` | The most sols that one plan can hold | 3 |
| `--first-sol`, `--sols` | Which sols to show | 1, 37 |
| `--except` | A file of exceptions, as below | none |

`EST` and `MST` are refused, since they don't say whether the staff have summer time. Give a place's
name, such as `America/New_York`, `America/Denver` or `America/Phoenix`. Every other zone is accepted,
even `GMT` and `HST`, which have no summer time either. London's staff need `Europe/London`.

The command exits with 0 when it has printed a calendar, even one with uncovered sols, with 2 for a
mistake in the options or the file of exceptions, and with 1 if the calendar couldn't be written. A
closed pipe ends it quietly with 141.

## Exceptions

`--except FILE` takes days off, data arrivals and deadlines that are moved or don't happen, and long
plans. The file has a line for each, in any order. This one ends with a solar conjunction, when the Sun
is between Earth and Mars and no commands can be sent, so that one plan has to last for weeks.

```
off 2027-11-25
off 2027-12-24..2027-12-26
data 3 19:00
deadline 424-437 none  # solar conjunction
data 428-433 none
max-plan 421-423 18
```

| Line | Meaning |
|-|-|
| `off DATE`, `off DATE..DATE` | No minute is permitted while the staff's clock shows one of these dates, so night hours are cut at midnight |
| `data SOLS TIME` | On these sols, numbered as in "Data from", data arrives at this Mars time instead. With `none`, it's lost |
| `deadline SOLS TIME` | On these sols, commands are due at this Mars time instead. With `none`, the deadline is cancelled |
| `max-plan SOLS N` | A plan that begins on one of these sols holds at most N sols, in place of `--max-plan` |

SOLS is `12` or `12-25`, from 1 to 4000000, or from 0 for `data`. Ranges include both ends, and TIME
and N are written as in the options. Spaces or tabs separate words, `#` begins a comment, blank lines
are skipped, and lines may end in LF, CRLF or a bare CR, in any mixture. Exceptions outside the shown
sols count too, and the heading names the file.

Days off may overlap, but no sol may be named by two lines of the same kind. If the file has a bad
line, no calendar is printed, and the message says which is the first and what's wrong with it.

A `max-plan` line does nothing if no plan begins on any of its sols. The output then ends with an entry
for each such line, in order of sols, as in `Unused max-plan: 6-7, 423`. A line is listed even if it's
before the first sol shown, but never if it names a sol after the last one.

## How sols are planned

A sol's data is the last arrival before its deadline, and the sol is **late** if no shift fits between
the two. If there's no such arrival, or it came before an earlier sol's deadline, the sol has no data.
It's marked `NONE`, and planned as a late sol is. A cancelled deadline counts as no deadline. Its sol
is marked `-` and begins no plan, so only rules 3 and 4 apply to it.

Shifts are unbroken and start on a whole minute. Before any rounding, they start as early as they can.

1. A sol whose data comes in time gets a new plan, from that data.
2. A late sol gets a new plan from older data, even if the last plan has room for it, whenever there's
   a shift that:
   - starts at or after the arrival of data that's newer than the last plan's "Data from";
   - starts at or after the end of the last plan's shift; and
   - ends by this sol's deadline.

   The first plan may use any data, from sol 0's on. No two plans are made from the same data.
   If the previous sol's deadline was cancelled, the plan waits for newer data: of those shifts, it
   takes the earliest that has the newest "Data from".
3. Otherwise it's planned together with the sols of the last plan, if that has room.
4. Otherwise it's **uncovered**.

## Round starts

With `--round TIME`, a time is round if its minutes past the hour, on the staff's clock, are a multiple
of TIME. Each shift is chosen as above, and if its start isn't round, it's put off to the next round
time. So with `30m`, a shift of 10:26 to 18:26 becomes 10:30 to 18:30.

**A shift keeps its start if it would otherwise leave the permitted hours, touch a day off or miss its
deadline,** so a calendar can still have starts that aren't round. The shown plans that have one are
listed after the "Uncovered" line, as in `Not rounded: 5-7, 21`. That line is left out if there are none.

"Data from" and the Mars times go by the shift as it's printed, and the next plan follows from that
shift. Data arrivals, deadlines and the marks under "Data" don't change. The heading gives TIME.

## Limits

- Each plan takes the earlier ones as fixed, so other shifts might have covered more sols. For the same
  reason, **rounding one shift can move later ones by many hours, or leave a sol uncovered** that has a
  plan without `--round`.
- `ok` means that a shift fits between a sol's data and its deadline, however old that data is, and that
  shift doesn't wait. So if all of a conjunction's data is lost, the plan after it may be made as it begins.
- No rest is kept between shifts, so one may start as the last ends.
- A file's last line needs no line end, so a file that was cut short may be accepted.
- Leap seconds aren't counted.
- The time zones are those that were known when the program was built.

## What's proved, and what's tested

The planning is proved, which means that the compiler has checked it for every input. Reading the input
and writing the calendar as text are only tested. The proofs cover any run that prints a calendar and
exits with 0.

### What a planner can rely on

These four things are proved.

- **Every shift keeps to the permitted hours.** Each minute of it is in them, and not on a day off, by
  the staff's clock. It has the full length, rounded or not, and no two shifts overlap.
- **Every shift has its data, and meets its deadline.** None starts before the exact arrival of its
  data, or ends after the exact deadline of its plan's first sol. None uses lost data, or is worked for
  a cancelled deadline.
- **No sol is forgotten.** Each sol that was asked for has one row, and is in exactly one plan or is
  listed once as uncovered. Its row says which.
- **Times don't drift.** Each data arrival is the exact instant rounded up to a minute, and each
  deadline is the exact instant rounded down, moved or not, however many sols have passed.

### What else is proved

Sols are planned by the rules above.

- A sol is marked as cancelled, as having no data or as late exactly when the rules say so. Any other
  sol begins a plan made from its own data.
- A sol that's late or has no data begins a plan whenever rule 2 allows one, and after a cancelled
  deadline that plan has the newest data that it could. A sol is uncovered only if it can't begin a
  plan, and the last plan is full or there hasn't been one.
- A plan's "Data from" is the newest data that has arrived when its shift starts. It's newer than any
  earlier plan's.
- Given the plan before it, each shift is chosen as early as the rules allow. `--round` then puts it
  off to the next round time if it isn't round and fits there. Otherwise it starts as chosen.
- No plan holds more sols than its limit, which is `--max-plan` unless a `max-plan` line names its
  first sol.

Options and exceptions change only what they should.

- The calendar is made from the options and exceptions as they were read, with none rounded or left
  out. A sol or a date that no exception names keeps its usual times, hours and limit.
- A sol has the same plan whichever sols are shown. A plan is shown whole, even if it reaches outside
  them.
- Adding or removing an exception never changes the shift or the data of a plan that was due before
  the exception's first sol or date began.

The lists at the end are exact.

- "Planned together" lists just the shown plans that hold several sols.
- A shown plan is listed as not rounded exactly when its start isn't round, and the list is in order.
- A `max-plan` line is listed as unused exactly when it ends by the last sol shown and no plan, shown
  or not, begins on its sols. Each is listed once, with just its own sols, and in order.

### What's only tested

These jobs have tests, but no proofs:

- Reading each option's text, such as which minutes `--hours` names, and each line of exceptions.
  That includes where a line ends, and that the three line ends give the same result.
- Each zone's offsets from UTC, which come from IANA's database.
- Writing the heading and the calendar as text, with its dates and the shifts' Mars times.
- That good options and files are accepted and mistaken ones refused, which line is called bad, the
  exit codes, and that nothing crashes. The ranges of dates and sols are checked as it runs.
- That just `EST` and `MST` are refused among IANA's zones, and that each value which a message suggests
  is accepted.

The schedule is compared with a model that goes a minute at a time. The built program's output, for 302
missions without exceptions, 300 with them and 300 with `--round`, is read back and compared with the
rules above, worked with Python's exact fractions and time zones. Earth times are read back around each
zone's clock changes from 1800 to 2039, to check that none could be taken for another.
