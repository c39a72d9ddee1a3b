# Timesheet Overtime Audit
A second opinion on wages. It recomputes each person's pay twice, from rounded punches and from actual ones, prints both side by side, and highlights people whose rounding losses persist across pay periods. Given what payroll is about to pay, it also says whose pay is wrong, by how much, and probably why. Python's decimal module works out the blended rates and the pay.

Building needs Python 3.11 or later and a C compiler. The program needs the folder tmp/main.foreign beside it.

    stet build
    tmp/main --rules example/rules.json --rates example/rates.csv \
      --punches example/punches.csv --bonuses example/bonuses.csv

The report begins like this:

    2 people: 5 weeks priced, 1 held for review.
    Gross pay is 2,415.00 from rounded punches, and 2,452.03 from actual ones.

    PERSISTENT ROUNDING LOSSES
      Ana Ruiz: Lost in 3 of 3 pay periods, 3 in a row. Rounding took 41.75.

    HELD FOR REVIEW
      Ben Okafor, week of 2026-12-13
        line 13, 2026-12-14 06:01: no clock-out

    Ana Ruiz, week of 2026-12-06
                             Rounded     Rate       Pay    Actual     Rate       Pay
      Regular, cook            40:00  22.0000    880.00     40:00  22.0000    880.00
      Daily overtime, cook      2:00  33.5000     67.00      2:42  33.4885     90.42
      Weekly overtime, host     4:00  30.0000    120.00      4:05  29.9885    122.45
      Bonus, earned                               60.00                        60.00
      Gross                    46:00           1,127.00     46:47           1,152.87
      Blended rate                    23.0000                      22.9770
      Rounding took 25.87.

It exits with 0 if nothing needs attention, 1 if a week is held, a loss persists, a row is worth a look or someone's pay isn't agreed, 2 for bad input or a missing tmp/main.foreign, and 3 if the audit couldn't be finished.

After any held weeks, `WORTH A LOOK` lists the rows that were accepted but may be mistakes: rates and then bonuses, each in order of line. Listing one changes no pay.
- A rate whose `from` date is in a week that the report lists for anyone, if no row of punches, even a faulty one, has its name and job. A rate with no date is never listed.
- A bonus with the same person, date, amount and kind as an earlier row. The first such row is named, and all of them are paid.
- Any other earned bonus whose week is priced and has no actual minutes for that person, since it raises no overtime.

## Checking payroll
Add `--payroll example/payroll.csv`, and the report begins with a block for each pay period that the file names:

    PAYROLL, 2026-12-06 to 2026-12-12
      Ana Ruiz: paid 1,123.09, due 1,127.00, short 3.91, as if bonuses raised no overtime
      Agreed: 1 of 2. Short 3.91, over 0.00.

    PAYROLL, 2026-12-13 to 2026-12-19
      Ben Okafor: paid 384.00, unchecked, with 1 held week
      Agreed: 1 of 2. Short 0.00, over 0.00.

What's due is the rounded gross of the person's priced weeks in the period. Someone who is paid that, to within `payroll_tolerance`, is agreed and gets no line. Nobody is agreed who has no week in the period, or has one that's held or that a missing punch could have reached. They're `unchecked`, or with a held week may be `short at least` some amount.

A line that's `short` or `over` ends with the first of these that would agree with what's paid, if any does:
1. `as if from actual punches`
2. `as if bonuses raised no overtime`
3. `as if there were no bonuses`
4. `as if overtime paid no premium`

Only the checked periods' weeks are then itemized. The rest of the report, and the exit code, still go by all the weeks that aren't closed.

## Leaving out closed periods
To give a year's punches for the trend but look only at the latest pay, add `--since` with a pay period's first day. A week that ends before it is *closed*. With `--since 2026-12-20`, the example begins:

    2 people: 2 weeks priced, 0 held for review.
    Gross pay is 552.00 from rounded punches, and 561.86 from actual ones.
    Closed before 2026-12-20: 3 weeks priced, 1 held.

- The third line counts everyone's closed weeks. They aren't in the first two, nor itemized or listed as held, and no rate or bonus in one is worth a look.
- Someone with only closed weeks has left. They aren't counted among the people, and have no pay period table. Other people's tables have all their periods.
- Persistent losses are judged on all the weeks, and are highlighted even for someone who has left.
- What's left out doesn't make the exit code 1.

The date may be before or after all the weeks. It's refused if it isn't a pay period's first day, or if the payroll file names a period before it.

## The files
There's one file of each kind, and a second is refused. The CSV files are UTF-8, with a header. Give whole workweeks, and several pay periods of them if you want to see a trend.

| File | Columns |
|-|-|
| rates | `employee`, `job`, `rate`, and `from`, the date on which a rate begins. `from` may be empty or left out. So may `job`, but such a rate applies only to punches that have no job either. |
| punches | `employee`, `job`, `in`, `out`, with a row for each stretch of paid work. `job` may be empty or left out. Times are local, as in `2027-01-04 08:53`, and may have an offset, as in `2027-11-07 01:30-07:00`. A missing punch is an empty cell. |
| bonuses (optional) | `employee`, `date`, `amount`, `kind`. An `earned` bonus raises the blended rate of its date's week, and a `discretionary` one doesn't. If one was earned over several weeks, give each week's share a row. |
| payroll (optional) | `employee`, `period_end`, which is a pay period's last day, and `gross`, from -100,000,000 to 100,000,000 with up to two decimals. A person's rows for a period are added up, and with none they're paid 0.00. |

The rules are JSON, as in [example/rules.json](example/rules.json).

| Rule | Meaning | Default |
|-|-|-|
| `time_zone` | A name such as `America/Chicago` | required |
| `week_start` | The first date of any one workweek. For biweekly pay, choose one that opens a period. | required |
| `day_start` | When a workday starts | `"00:00"` |
| `pay_period` | `weekly`, `biweekly`, `semimonthly` or `monthly` | required |
| `overtime` | An object with the next five rows. `{}` takes the defaults. | required |
| · `weekly_hours` | Regular hours in a week, or null for no limit | 40 |
| · `daily_hours` | Hours in a day before overtime | no limit |
| · `double_time_hours` | Hours in a day before double time | no limit |
| · `seventh_day_hours` | If all seven days of a week are worked, the seventh is overtime for this long, and then double time. | no such rule |
| · `multiplier`, `double_time_multiplier` | What overtime and double time pay. If `double_time_hours` or `seventh_day_hours` is set, the second, given or not, can't be below the first. | 1.5 and 2 |
| `rounding` | An object with the next two rows | required |
| · `minutes` | The step, which has to divide an hour. 1 means no rounding. | required |
| · `clock_in`, `clock_out` | `nearest`, `up` (later) or `down` (earlier) | `nearest` |
| `longest_shift_hours` | A longer shift is held, since a punch is probably missing. | 18 |
| `persistent_periods` | The fewest losing pay periods that can be highlighted | 3 |
| `payroll_tolerance` | How far two amounts may differ and still agree, from 0 to 100 with up to two decimals | 0 |

An overtime hour pays its job's rate plus a premium on the week's blended rate: half of it, at a multiplier of 1.5. [NOTES.md](NOTES.md) has the finer rules, and says when a loss counts as persistent.

## Limits
- The blended rate is the US federal one: a week's straight-time pay and earned bonuses, divided by all its hours. California's formula for flat-sum bonuses, and overtime at the rate of the job in hand, aren't offered.
- A week belongs to the pay period in which it ends. A payroll that splits weeks between periods will differ from what's due here.
- One name is one person. To tell two people apart, put an id in the `employee` column.
- Any offset is accepted, so that times in UTC can be read. One with the wrong sign moves its punch by hours, without a warning.
- Other columns are ignored, even a misnamed `from`. A job's only rate then applies from the beginning.

## How far to trust it
The proofs start from one person's rows and the rules, as they were read, and end before anything is turned into text. They cover the runs that finish. [src/meaning.stet](src/meaning.stet) defines their terms.

**Proved:**
- **Each minute once.** In a priced week, the actual lines for each job and rate have just the minutes between that work's punches. No week with any work or bonus is left out, and none comes twice.
- **The limits.** Each priced week has just as much regular time, daily overtime, weekly overtime and double time as its days' minutes and limits give, with the seventh day's limits if all seven were worked. Daily overtime doesn't count toward the weekly limit. Which job the overtime falls on is only tested.
- **Rounded against actual.** The rounded lines account in the same way for the shifts' rounded time, with the same limits, multipliers and bonuses. Rounding never makes two shifts overlap, and moves no punch by a whole step. That a shift's punches go the employer's way, by the local clock, is only tested.
- **Holds.** A row with a missing punch, and each of two rows that overlap, leaves its week held and without a figure. Nor is there a figure for any week in which the longest shift with that lone punch would have had a minute. A listed week is held just when one of that person's rows in it has one of the faults in NOTES.md, or a row's punch reaches it as NOTES.md says.
- **Rates.** A shift has its job's latest rate that had begun on its first workday. For the itemized wages, Python is asked to price each line's minutes at that rate, with the employer's multiplier for its category and the week's bonuses.
- **The lines in the report.** In each column, the lines that are paired up for printing, with their payslip's bonuses, add up to its gross. None is paired with another category, job or rate.
- **Persistence.** A pay period's loss is that of its priced weeks. A period counts if it has priced work or any difference in pay, even if it also has a held week. Someone is marked as persistent, or as losing by what could be chance, just as NOTES.md says. Anyone who lost in `persistent_periods` periods and gained in none is marked as persistent, and nobody is who isn't behind overall.
- **Payroll.** Pay is never agreed if it's off by more than the tolerance, or if a week of that period, listed or not, has a faulty row or is in a punch's reach. A person gets one verdict for each checked period that covers them, so nobody who is short by more than the tolerance is left out. What's paid, what's due and the verdict are as NOTES.md says, and come from that person's rows and weeks for that period alone.
- **Closing.** Of a person's audited weeks, closing keeps just those that end on or after the date, with their wages and holds unchanged. So a period that begins on or after it loses no week, and one that ends before it keeps none. Each other week is counted once, as priced or as held.
- **Double time.** Rules that can give double time are never accepted with its multiplier below overtime's.
- **The calendar.** Given when each workday starts, a punch is in the right workday and week, and a night shift is cut where the workday changes. A week's pay period includes its last day.

**Checked on every run:** Python's pay lines add up to its gross, to the cent, and none has an hourly rate below its job's own. Each pays its time at that hourly rate, to within a cent and the rate's rounding. Otherwise there's no report.

**Only tested:**
- Python's arithmetic, and copying its prices to the right lines.
- Reading the rules and the CSV files, which includes telling people and jobs apart, and so that one person's fault holds nobody else's week.
- When a workday starts in the employer's zone, which week a lone clock-out is in, and where a pay period begins and ends.
- Passing each person's weeks from the audit to the persistence rule and the report, and their payroll verdicts to the report.
- Which explanation a payroll line gets, how many held weeks it counts, and the shortfalls and overpayments that a block shows and adds up.
- That what payroll pays changes no wages, holds or highlights.
- That the audit, the trends and the payroll check still see closed weeks, who has left, and when `--since` is refused.
- That no week is listed just for being in a punch's reach, and when the clocks showed a time again.
- Which rows are worth a look, and that listing them changes no pay.
- The reasons for a hold, the report's other totals and counts, its text, and the exit code.

The tests run the command on generated files, and compare its report with a model that goes a minute at a time. Those have three people, raises, bonuses, each kind of faulty row and pay period, both of Chicago's clock changes, and varied values of every other rule. Their payrolls pay amounts at and just past the tolerance from what's due, and from each explanation. They're also run with `--since`, at dates before, among and after their weeks. A script checks the built program on a year's punches. For 3,000 people (1.9 million rows), that took 25 to 45 seconds. With a payroll file in which every gross was wrong, it took about 80. `--since` makes a run no quicker, as closed weeks are still priced for the trend.
