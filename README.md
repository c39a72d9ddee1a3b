# Timesheet Overtime Audit
This command gives a payroll clerk a second opinion before wages go out. It takes clock punches, hourly rates, bonuses and the employer's rules, and works out each person's pay twice: from rounded punches and from actual ones. It prints the two side by side, and highlights people who keep losing pay to rounding. Python's decimal module works out the amounts.

It can also [check what payroll is about to pay](#checking-payroll), and [leave out closed periods](#leaving-out-closed-periods).

## Running it
Building needs Stet, Python 3.11 or later and a C compiler. The program needs the folder tmp/main.foreign beside it. These commands build it and run it on the example:

    stet build
    tmp/main --rules example/rules.json --rates example/rates.csv \
      --punches example/punches.csv --bonuses example/bonuses.csv

The report begins like this:

    2 people: 5 weeks priced, 1 held for review.
    Gross pay is 2,415.00 from rounded punches, and 2,452.03 from actual ones.

    PERSISTENT ROUNDING LOSSES
      Ana Ruiz: Lost in 3 of 3 pay periods, 3 in a row. Rounding took 41.75.

    HELD FOR REVIEW
      Ben Okafor, week of 2026-12-13
        line 13, 2026-12-14 06:01: no clock-out

    Ana Ruiz, week of 2026-12-06
                             Rounded     Rate       Pay    Actual     Rate       Pay
      Regular, cook            40:00  22.0000    880.00     40:00  22.0000    880.00
      Daily overtime, cook      2:00  33.5000     67.00      2:42  33.4885     90.42
      Weekly overtime, host     4:00  30.0000    120.00      4:05  29.9885    122.45
      Bonus, earned                               60.00                        60.00
      Gross                    46:00           1,127.00     46:47           1,152.87
      Blended rate                    23.0000                      22.9770
      Rounding took 25.87.

## The files to prepare
You need a file of rules, one of rates and one of punches. There's one file of each kind, and a second is refused. Give whole workweeks, and several pay periods of them if you want to see a trend.

All but the rules are CSV files in UTF-8, with a header.

| File | Columns |
|-|-|
| rates | `employee`, `job`, `rate`, and `from`, the date on which a rate begins. `from` may be empty or left out. So may `job`, but such a rate applies only to punches that have no job either. |
| punches | `employee`, `job`, `in`, `out`, with a row for each stretch of paid work. `job` may be empty or left out. Times are local, as in `2027-01-04 08:53`, and may have an offset, as in `2027-11-07 01:30-07:00`. A missing punch is an empty cell. |
| bonuses (optional) | `employee`, `date`, `amount`, `kind`. An `earned` bonus raises the blended rate of its date's week, and a `discretionary` one doesn't. If one was earned over several weeks, give each week's share a row. |
| payroll (optional) | `employee`, `period_end`, which is a pay period's last day, and `gross`, from -100,000,000 to 100,000,000 with up to two decimals. A person's rows for a period are added up, and with none they're paid 0.00. |

The rules are JSON, as in [example/rules.json](example/rules.json).

| Rule | Meaning | Default |
|-|-|-|
| `time_zone` | A name such as `America/Chicago` | required |
| `week_start` | The first date of any one workweek. For biweekly pay, choose one that opens a period. | required |
| `day_start` | When a workday starts | `"00:00"` |
| `pay_period` | `weekly`, `biweekly`, `semimonthly` or `monthly` | required |
| `overtime` | An object with the next five rows. `{}` takes the defaults. | required |
| · `weekly_hours` | Regular hours in a week, or null for no limit | 40 |
| · `daily_hours` | Hours in a day before overtime | no limit |
| · `double_time_hours` | Hours in a day before double time | no limit |
| · `seventh_day_hours` | If all seven days of a week are worked, the seventh is overtime for this long, and then double time. | no such rule |
| · `multiplier`, `double_time_multiplier` | What overtime and double time pay. If `double_time_hours` or `seventh_day_hours` is set, the second, given or not, can't be below the first. | 1.5 and 2 |
| `rounding` | An object with the next two rows | required |
| · `minutes` | The step, which has to divide an hour. 1 means no rounding. | required |
| · `clock_in`, `clock_out` | `nearest`, `up` (later) or `down` (earlier) | `nearest` |
| `longest_shift_hours` | A longer shift is taken to have a missing punch. | 18 |
| `persistent_periods` | The fewest losing pay periods that can be highlighted | 3 |
| `payroll_tolerance` | How far two amounts may differ and still agree, from 0 to 100 with up to two decimals | 0 |

## Reading the report
**Wages.** Each week has a line for each category of time, job and rate. The *blended rate* is the week's straight-time pay and earned bonuses, divided by all its hours. An overtime hour pays its job's rate plus a premium on the blended rate, which is half of it at a multiplier of 1.5. After a person's weeks comes a table of their pay periods. A week belongs to the pay period in which it ends.

**Held weeks.** A week is *held* for review if it has a faulty row, such as a missing punch or two shifts that overlap. It gets no figure, and it's left out of all totals, along with its bonuses. The report names the rows to mend. A shift with a missing punch could have lasted as long as `longest_shift_hours`, so it may have run into another week. That week is in the punch's *reach*, and is held too.

**Persistent losses.** Someone is *highlighted* at the top of the report if they keep losing to rounding, and chance doesn't explain it. If they keep losing but chance could explain it, they only get "This could be chance." under their pay periods.

**Rows that are worth a look.** After any held weeks, `WORTH A LOOK` lists the rows that were accepted but may be mistakes. Rates come first and then bonuses, each in order of line. Listing a row changes no pay. There are three kinds:
- A rate whose `from` date is in a week that the report lists for anyone, if no row of punches, even a faulty one, has its name and job. A rate with no date is never listed.
- A bonus with the same person, date, amount and kind as an earlier row. The first such row is named, and all of them are paid.
- Any other earned bonus whose week is priced and has no actual minutes for that person, since it raises no overtime.

[NOTES.md](NOTES.md) has the finer rules, including every fault that holds a week and the exact test for a highlight.

| Exit code | Meaning |
|-|-|
| 0 | Nothing needs attention. |
| 1 | A week is held, someone is highlighted, a row is worth a look, or someone's pay isn't agreed with payroll's. |
| 2 | The input is bad, or tmp/main.foreign is missing. |
| 3 | The audit couldn't be finished. |
| 101 | The program's Python process was killed, so there's no report. |

## Checking payroll
Given what payroll is about to pay, the command says whose pay is wrong, by how much, and probably why. Add `--payroll example/payroll.csv`, and the report begins with a block for each pay period that the file names:

    PAYROLL, 2026-12-06 to 2026-12-12
      Ana Ruiz: paid 1,123.09, due 1,127.00, short 3.91, as if bonuses raised no overtime
      Agreed: 1 of 2. Short 3.91, over 0.00.

    PAYROLL, 2026-12-13 to 2026-12-19
      Ben Okafor: paid 384.00, unchecked, with 1 held week
      Agreed: 1 of 2. Short 0.00, over 0.00.

What's due is the rounded gross of the person's priced weeks in the period. Here a week in a missing punch's reach counts as held, even if the report doesn't list it. Each person that a block covers gets one verdict:
- Someone with a held week in the period is `short at least` some amount if they're paid less than is due by more than `payroll_tolerance`. Otherwise they're `unchecked`.
- Someone with no week in the period is `unchecked`, even if their pay is negative or within the tolerance.
- Anyone else is agreed, and gets no line, if they're paid what's due to within the tolerance. Otherwise they're `short` or `over` by the whole difference.

A line that's `short` or `over` ends with the first of these that would agree with what's paid, if any does:
1. `as if from actual punches`
2. `as if bonuses raised no overtime`
3. `as if there were no bonuses`
4. `as if overtime paid no premium`

Only the checked periods' weeks are then itemized. The rest of the report, and the exit code, still go by all the weeks that aren't closed.

## Leaving out closed periods
To give a year's punches for the trend but look only at the latest pay, add `--since` with a pay period's first day. A week that ends before it is *closed*, and any other is *open*. With `--since 2026-12-20`, the example begins:

    2 people: 2 weeks priced, 0 held for review.
    Gross pay is 552.00 from rounded punches, and 561.86 from actual ones.
    Closed before 2026-12-20: 3 weeks priced, 1 held.

- The third line counts everyone's closed weeks. They aren't in the first two, nor itemized or listed as held, and no rate or bonus in one is worth a look.
- An open week that a closed week's missing punch could have reached is listed as held, even if it has nothing of its own.
- Someone with only closed weeks has left. They aren't counted among the people, and have no pay period table. Other people's tables have all their periods.
- Persistent losses are judged on all the weeks, and are highlighted even for someone who has left, since they may be owed back pay. That makes the exit code 1.
- What's left out doesn't make the exit code 1.

The date may be before or after all the weeks. It's refused if it isn't a pay period's first day, or if the payroll file names a period before it.

## Limits
**How pay is worked out**
- The blended rate is the US federal one. California's formula for flat-sum bonuses, and overtime at the rate of the job in hand, aren't offered.
- A payroll that splits weeks between pay periods will differ from what's due here, since a whole week belongs to one.
- A bonus is due in the period in which its week ends, even if it's discretionary and its own date is in the period before.

**Reading the files**
- One name is one person. To tell two people apart, put an id in the `employee` column. Accents count, even in capitals, so `JOSE` isn't `José`.
- Other columns are ignored without a warning, even misnamed ones. With a misnamed `from`, a job's only rate applies from the beginning. With `Job Title` for `job`, punches have no job, and time under `in 2` and `out 2` isn't paid.
- Two lone `"` marks, such as dittos in a column of notes, make one cell of all that's between them, so those shifts are lost.
- A file that was cut short may be read as it is. Punches with only a header give `0 people` and exit code 0.

**Times**
- Any offset is accepted, so that times in UTC can be read. One with the wrong sign moves its punch by hours, without a warning.
- A zone such as `EST` is accepted, but has no daylight saving time. Use one such as `America/New_York`.
- A punch's seconds are dropped, except that seconds of `:60` count as the next minute.

**Mistakes that aren't pointed out**
- `longest_shift_hours` goes by each row. If the clock cuts shifts at midnight, a forgotten clock-out can be paid as work.
- A misspelled raise isn't pointed out if it begins in a closed week or before the first week, though later weeks miss it.
- Under `--since`, a shift that's mistyped with an earlier year is in a closed week, so it's left out and not named.

**Highlights**
- Nobody who is ahead overall is highlighted, so old gains can hide a recent steady loss. Give fewer periods to see it.
- Mending an earlier held week that has a large loss can turn a highlight into "This could be chance."

## How far to trust it
The proofs cover how time is counted and how pay is compared. The amounts themselves come from Python, so they're checked and tested, but not proved. Each proof starts from one person's rows and the rules, as they were read, and stops before the report is printed. None says that a run will finish. [src/meaning.stet](src/meaning.stet) and [src/claims/audit.stet](src/claims/audit.stet) define their main terms.

**Proved:**
- **Each minute once.** In a priced week, every minute between the actual punches is on exactly one pay line, under its own job and rate. Every week with work or a bonus is audited, and only once.
- **The limits.** Each priced week has exactly the regular time, daily overtime, weekly overtime and double time that its limits give. Daily overtime doesn't count toward the weekly limit. The seventh day has its own limits if all seven were worked. That those follow `seventh_day_hours`, and which job the overtime falls on, are only tested.
- **Rounded against actual.** In a priced week, every rounded minute is on exactly one pay line too, with the same limits, multipliers and bonuses. Rounding never makes two shifts overlap, and moves each punch by less than a step. That punches are rounded as the employer's rules say is only tested.
- **Holds.** A missing punch, an overlap or any other fault in NOTES.md holds its week, which then has no figure. Nor has any week that the shift with a missing punch could have reached. No week is held for any other reason.
- **Rates.** A shift has its job's latest rate that had begun by its first workday. Python is given each line's minutes, that rate, the employer's multiplier for the line, and the week's bonuses.
- **Side by side.** Putting the rounded lines beside the actual ones changes neither side's total time or pay. No line is put beside one with another category, job or rate.
- **Persistence.** Losses are judged persistent, or possibly chance, just as NOTES.md says. Anyone who lost in at least `persistent_periods` pay periods and gained in none has persistent losses, and nobody has who isn't behind overall. A period's loss is that of its priced weeks, and it counts even if another of its weeks is held. A loss in a week after the person's last takes away no highlight, given that it adds to the last period's loss or begins another period. That it does so is only tested.
- **Payroll.** Pay is never agreed if it's off by more than the tolerance, or if a week of that period is held or in a missing punch's reach. Someone with a week or any pay in a checked period gets one verdict for it, so no shortfall beyond the tolerance is missed. What's paid, what's due and the verdict are as [Checking payroll](#checking-payroll) says, and no other person's or period's pay changes them.
- **Closing.** Once a person's weeks are priced or held, `--since` drops just those that end before its date, and changes none of the others. So a pay period that begins on or after the date keeps all its weeks, and one that ends before it keeps none. Each dropped week is counted once, as priced or held. If a missing punch could have reached an open week, some open week is listed as held, and is either that week or has a row that reaches it.
- **Double time.** Rules that can give double time are never accepted with its multiplier below overtime's.
- **The calendar.** Given when each workday starts, a punch is in the right workday and week, and a night shift is cut where the workday changes. A week belongs to the pay period in which it ends.

**Checked on every run:** The pay lines and bonuses add up to the gross, to the cent. No line has an hourly rate below its job's own. Each pays its time at its hourly rate, to within a cent and the rate's rounding. If a check fails, there's no report.

**Only tested:**
- Python's arithmetic, including the blended rate and the overtime premium, and copying its prices to the right lines.
- Reading the rules and the CSV files, including which names are one person and which are one job. If two spellings are taken for two people, their hours aren't added together for overtime.
- When a workday starts in the employer's zone, when the clocks skip or repeat a time, which week a lone clock-out is in, and where a pay period begins and ends.
- That the audit, the persistence rule and the payroll check each get everyone's rows or weeks, even closed ones, and that their results reach the report.
- That a week is listed if it has only rounded minutes, and that one that's only in a missing punch's reach is listed just if it's open and the row has a punch in a closed week.
- Which explanation a payroll line gets, how many held weeks it counts, and the shortfalls and overpayments that a block shows and adds up.
- That what payroll pays changes no wages, holds or highlights.
- Who has left, and when `--since` is refused.
- Which rows are worth a look, and that listing them changes no pay.
- The reasons for a hold, the report's other totals and counts, its text, and the exit code.

**How it's tested:** The tests run the command on generated files, and compare its report with a model that goes a minute at a time. Those files have three people, raises, bonuses, each kind of faulty row and pay period, both of Chicago's clock changes, and varied values of every other rule. Their payrolls pay amounts at and just past the tolerance from what's due, and from each explanation. They're also run with `--since`, at dates before, among and after their weeks.

One script checks the built program on a year's punches, and another checks that its time grows in step with the rates. `stet prove` checks the proofs, and `stet test --scripts` runs the tests and the scripts.

## How long it takes
| Input | Time |
|-|-|
| A year for 3,000 people (1.9 million rows) | 25 to 45 seconds |
| The same, with a payroll file in which every gross is wrong | about 80 seconds |
| Two weeks for 200 people, with rates for 1,000 jobs each | under a second |
| A year for those people | about 4 seconds |

`--since` makes a run no quicker, as closed weeks are still priced for the trend.
