# Reviews

## 2027-01-06, of 4efc618
One bug was found. All the cases below use these rules:

    {"time_zone": "America/Chicago", "week_start": "2027-01-03", "pay_period": "weekly",
     "overtime": {"daily_hours": 8}, "rounding": {"minutes": 15}}

### Bug: a Turkish name in capitals is taken for another person, and overtime is lost
Rates:

    employee,job,rate
    Ayşe Yılmaz,cook,20
    AYŞE YILMAZ,host,20

Punches:

    employee,in,out,job
    Ayşe Yılmaz,2027-01-04 08:00,2027-01-04 14:00,cook
    AYŞE YILMAZ,2027-01-04 14:00,2027-01-04 20:00,host

**Right answer:** 1 person, with 8 regular hours and 4 of overtime, for 280.00. NOTES.md says that names match whatever their case, and YILMAZ is Yılmaz in capitals. The same files with `José Núñez` and `JOSÉ NÚÑEZ` do give 280.00.

**The program** reports 2 people and 240.00, with no warning, and exits with 0.

It shows in the other files too. Take `Ayşe Yılmaz` at 20.00, with one shift on 2027-01-04 from 08:00 to 16:00.
- A raise to 25.00 from 2027-01-01 for `AYŞE YILMAZ` is ignored. She's due 160.00 in place of 200.00, and the exit code is 0.
- A correct payroll row, `AYŞE YILMAZ,2027-01-09,160.00`, isn't agreed. She's listed twice, as short by 160.00 and as unchecked.

`İpek Demir` and `İPEK DEMİR` don't match either.

### For the owner to decide
These follow the ticket, README.md or NOTES.md, but could hurt a user. Ann earns 20.00 in each.
1. **Should a misspelled raise in a closed week be pointed out while it affects open ones?** With the rate `Anne,25,2027-01-04` and `--since 2027-01-10`, Ann's 8 hours on 2027-01-11 are due 160.00 and not 200.00. A payroll that pays 160.00 is agreed, and the exit code is 0. Without `--since`, the row is worth a look. So a clerk who always closes the earlier periods is never told about a backdated raise with a typo.
2. **Should a closed week's missing punch be shown if it reaches an open week?** Ann clocks in on 2027-01-09 at 22:00, never out, and has no later row. With `--since 2027-01-10` she has "left", isn't named, and the exit code is 0, though most of that night falls in the period being paid. Only `--payroll` names her, as unchecked.
3. **Should a shift with the wrong year be pointed out?** Ann works 8 hours a day from 2027-01-04 to 2027-01-09, and the first row says 2026. With `--since 2027-01-03` she's due 800.00 and not 1,040.00, and the exit code is 0. That's so even if the row is held for having no rate on that day, since its week is closed.
4. **Should `O'Neil` and `O’Neil` be one person?** With those names, the bug's files also give 2 people, 240.00 and exit code 0. NOTES.md doesn't promise that apostrophes match, but a clerk can hardly tell them apart.
5. **Should someone who has left be highlighted?** This is the open question in NOTES.md. Ann loses in three closed periods and has no open week. She's highlighted with no table to back it, and she alone makes the exit code 1.
6. **Should a punches file with only a header be refused,** as a payroll file is? It gives `0 people` and exit code 0, so an empty export passes the audit.

Two limits that the owner has already accepted still give wrong pay with exit code 0: an offset with the wrong sign, and a misnamed `from` column.

### What was tried
- **A separate model,** in Python with exact fractions, on 2,000 generated sets of files. It agreed on each week's gross or hold, the payroll verdicts, and the counts of people and closed weeks. The files had seven zones, clock changes at midnight and of half an hour, odd workday starts, lone punches, raises, bonuses, and each kind of pay period and rounding. The model didn't cover highlights or explanations.
- **Every zone's clock** from 2024 to 2028, against Python's. They differ in Cuba, Morocco and parts of Canada from late 2026, and at Moldova's changes. The program's zone data is the newer (2026f against 2025b), so this isn't counted as a bug. For that reason the model disagreed on Havana in March 2027, and those cases were moved to March 2026.
- **Odd input:** stray quotes, repeated columns and rows, a file given twice over, short and long rows, other line endings, UTF-16, control characters, and many spellings of names, times, amounts and `--since`. Seconds of `:60` count as the next minute and aren't dropped. A rates file that's cut inside its last number is read as the shorter number.
- **Edges:** the years 1973 and 9998, the largest rate and bonuses, rounding across a week's end, and README.md's examples.
- **The system:** input by a pipe or a link, the report piped back in, a full disk for the output, a missing main.foreign, and a planted decimal.py.
- **Size:** a year for 3,000 people took 46 s. For 200 people it took 3 s, or 10 s with 100 jobs' rates each.

## 2027-01-07, of 376ee3c
This looked where the review above didn't. It found three bugs, none of which gives a wrong amount. The code hasn't changed since that review, so its bug and questions are still open. The cases use its rules, and Ann earns 20.00 unless they say otherwise.

### Bug 1: a long table of rates takes minutes
A rate with no job doesn't cover a punch that has one. So an employer whose clock records work orders may well export a rate for every person and work order. Take 200 people with two shifts on each weekday for two weeks (4,000 punch rows), each at one of 2,000 jobs named like `Work order 10000`. The rates file has a row for each person and job (400,000 rows, 12 MB).

**Right answer:** the report within seconds. With only the rates that are used, the same report takes 0.4 s, and README.md has 1.9 million punch rows taking 25 to 45 s.

**The program** takes 136 s. Twice the jobs take nearly four times as long:

| Jobs | 250 | 500 | 1,000 | 2,000 |
|-|-|-|-|-|
| Seconds | 2.6 | 10 | 37 | 136 |

Leaving out unused rates helps less over a year. With 1,000 jobs, of which each person works about 400, a year takes 24 s, against 1.5 s with one job.

### Bug 2: some punches are refused for a one-digit month, day or hour
    employee,in,out
    Ann,2027-1-4 16:00,2027-1-4 24:00

**Right answer:** 160.00. NOTES.md says that a punch's month, day and hour may have one digit. The same row gives 160.00 if it ends with `2027-01-04 24:00`, and `2027-1-4 23:59` is read too.

**The program** refuses the whole run with exit code 2: `"2027-1-4 24:00" isn't a time such as 2027-01-04 08:53`. It also refuses `2027-1-4T08:00` and `2027-01-04T8:00`, though it reads `2027-01-04T08:00`.

### Bug 3: the program panics if its Python process is killed
Start a year for 200 people, and send SIGKILL to the program's `python3` process, as the system might when it's short of memory.

**Right answer:** a message and exit code 3, which README.md gives for an audit that couldn't be finished.

**The program** prints a panic with a stack trace, and exits with 101. It prints no report, so nobody is misled about pay.

### For the owner to decide
These follow a ticket, README.md or NOTES.md, but could hurt a user. All but the last exit with 0.
1. **Should losing more take away a highlight?** Ann works 08:00 to 16:00 on weekdays. In her first week she leaves once at 15:59, and in each of the next 12 once at 16:03. She's highlighted, for 17.67. Add a week in which she leaves at 16:07 every day. She has now lost 35.17, in 13 periods running, but the report says "No rounding losses persist" and "This could be chance." One large loss in the last week outweighs the rest in the sum of squares, and that's the week being paid.
2. **Should old gains hide a steady loss?** Ann leaves at 15:53 every day for 13 weeks, and then at 16:07 three days a week for 13 more. She has lost 10.50 in each of the last 13 periods, but is 15.21 ahead overall, so she gets no highlight or remark. Here giving a longer history hides the trend.
3. **Should a quoted cell that swallows rows be pointed out?** Ann works 8 hours on five days, and the punches have a `note` column. The second and third rows' notes are each a ditto mark, `"`, typed in a text editor. That's valid CSV for one note with a line break, so the third shift vanishes, and she's due 640.00 and not 800.00.
4. **Should ignored columns be named?** The owner has accepted this for `from`, but it reaches further. With `in,out,in 2,out 2`, a day of 08:00 to 12:00 and 12:30 to 18:30 is due 80.00 and not 220.00. If Ann has 20.00 with no job and 30.00 as `lead`, 8 hours as lead are due 160.00 and not 240.00 when the punches' header is `Job Title`. So they are when it's `job` with a no-break space after it, which looks right on screen.
5. **Should a misspelled raise from before the first week be pointed out?** With the rate `Anne,25,2027-01-01` and punches from 2027-01-04, Ann's 8 hours are due 160.00 and not 200.00. Unlike the first question of the last review, this needs no `--since`.
6. **Should touching rows count as one shift for `longest_shift_hours`?** Some clocks cut a shift at midnight. A forgotten clock-out then gives `2027-01-04 08:00` to `2027-01-05 00:00`, and from there to `2027-01-05 16:00`. Those 32 unbroken hours are priced at 800.00, though one row of them would be held.
7. **Should `EST` be accepted as a zone?** It has no daylight saving time. The night from `2027-11-06 22:00` to 06:00 is due 160.00 with it, and 180.00 with `America/New_York`.
8. **Should a discretionary bonus go by its own date?** With monthly pay, Ann earns 800.00 in January and has a bonus of 500.00 dated 2027-01-31, whose week ends in February. A January payroll that leaves the bonus out is agreed, and one that pays it is "over 500.00".

### What was tried
- **A new model,** in Python with exact fractions, of what the last one left out: highlights and their order, pay period tables, explanations, and which job each category's minutes fall on. It agreed on all of 1,000 generated sets of files, with 599 highlights, 351 remarks of chance, 2,733 short or over lines (with all four explanations) and 9,542 itemized weeks. They had up to 22 weeks, raises, bonuses, held weeks and each kind of pay period, in a zone with no clock changes.
- **Odd input:** other ISO 8601 forms, amounts with exponents, signs or too many decimals, negative pay, null, quoted and repeated rules, unseen characters in headers, control characters in a job, and line numbers after blank lines and cells with line breaks.
- **The system:** four runs at once, the program started through a link or the PATH, an empty or misleading environment, closed standard streams, a folder for a file, either process paused for 15 s, and signals during a run. Apart from bug 3, each gave the usual report or stopped without one.
