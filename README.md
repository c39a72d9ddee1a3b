# Timesheet Overtime Audit
A second opinion on wages. It recomputes each person's pay twice, from rounded punches and from actual ones, prints both side by side, and highlights people whose rounding losses persist across pay periods. Python's decimal module works out the blended rates and the pay.

Building needs Python 3.11 or later and a C compiler. The program needs the folder tmp/main.foreign beside it.

    stet build
    tmp/main --rules example/rules.json --rates example/rates.csv \
      --punches example/punches.csv --bonuses example/bonuses.csv

The report begins like this:

    2 people: 5 weeks priced, 1 held for review.
    Gross pay is 2,415.00 from rounded punches, and 2,452.03 from actual ones.

    PERSISTENT ROUNDING LOSSES
      Ana Ruiz: Lost in 3 of 3 pay periods, 3 in a row. Rounding took 41.75.

    HELD FOR REVIEW
      Ben Okafor, week of 2026-12-13
        line 13, 2026-12-14 06:01: no clock-out

    Ana Ruiz, week of 2026-12-06
                             Rounded     Rate       Pay    Actual     Rate       Pay
      Regular, cook            40:00  22.0000    880.00     40:00  22.0000    880.00
      Daily overtime, cook      2:00  33.5000     67.00      2:42  33.4885     90.42
      Weekly overtime, host     4:00  30.0000    120.00      4:05  29.9885    122.45
      Bonus, earned                               60.00                        60.00
      Gross                    46:00           1,127.00     46:47           1,152.87
      Blended rate                    23.0000                      22.9770
      Rounding took 25.87.

It exits with 0 if nothing needs attention, 1 if a week is held or a loss persists, 2 for bad input, and 3 if the audit couldn't be finished.

## The files
The CSV files are UTF-8, with a header. Give whole workweeks, and several pay periods of them if you want to see a trend.

| File | Columns |
|-|-|
| rates | `employee`, `job`, `rate`, and `from`, the date on which a rate begins. `job` and `from` may be empty or left out. |
| punches | `employee`, `job`, `in`, `out`, with a row for each stretch of paid work. Times are local, as in `2027-01-04 08:53`, and may have an offset, as in `2027-11-07 01:30-07:00`. A missing punch is an empty cell. |
| bonuses (optional) | `employee`, `date`, `amount`, `kind`. An `earned` bonus raises the blended rate of its date's week, and a `discretionary` one doesn't. If one was earned over several weeks, give each week's share a row. |

The rules are JSON, as in [example/rules.json](example/rules.json).

| Rule | Meaning | Default |
|-|-|-|
| `time_zone` | A name such as `America/Chicago` | required |
| `week_start` | The first date of any one workweek. For biweekly pay, choose one that opens a period. | required |
| `day_start` | When a workday starts | `"00:00"` |
| `pay_period` | `weekly`, `biweekly`, `semimonthly` or `monthly` | required |
| `overtime` | An object with the next five rows. `{}` takes the defaults. | required |
| · `weekly_hours` | Regular hours in a week, or null for no limit | 40 |
| · `daily_hours` | Hours in a day before overtime | no limit |
| · `double_time_hours` | Hours in a day before double time | no limit |
| · `seventh_day_hours` | If all seven days of a week are worked, the seventh is overtime for this long, and then double time. | no such rule |
| · `multiplier`, `double_time_multiplier` | What overtime and double time pay | 1.5 and 2 |
| `rounding` | An object with the next two rows | required |
| · `minutes` | The step, which has to divide an hour. 1 means no rounding. | required |
| · `clock_in`, `clock_out` | `nearest`, `up` (later) or `down` (earlier) | `nearest` |
| `longest_shift_hours` | A longer shift is held, since a punch is probably missing. | 18 |
| `persistent_periods` | How many losing pay periods it takes to be highlighted | 3 |

An overtime hour pays its job's rate plus a premium on the week's blended rate: half of it, at a multiplier of 1.5. [NOTES.md](NOTES.md) has the finer rules, and says when a loss counts as persistent.

## How far to trust it
**Proved:**
- Cutting a shift into workdays keeps its length. Sorting a week's time into categories keeps each job's total, so no minute is counted twice or dropped there.
- Regular time stays within the daily and weekly limits, and daily overtime doesn't count toward the weekly limit.
- Rounding never makes two shifts overlap, and moves no punch by a whole step.
- Every row of punches that was read becomes either a shift or a problem, and no two of a person's shifts overlap. A week is held just when a problem is assigned to it.
- Given a person's loss in each pay period, they count as persistent if they're behind overall and lost in enough periods running. They don't if they aren't behind, or lost in too few periods.

**Checked on every run:** Python's pay lines add up to its gross, to the cent, and none has an hourly rate below its job's own. Otherwise there's no report.

**Only tested:** Python's arithmetic, reading the files, finding the day, week and pay period of a punch or a problem, choosing the rate and the seventh day, adding up each period's loss, passing values between these steps, and printing. Generated timesheets are compared with a model that goes a minute at a time. A year's punches for 3,000 people (1.9 million rows) took about half a minute.
