# Reviews

## 2027-01-06, of 4efc618
One bug was found. All the cases below use these rules:

    {"time_zone": "America/Chicago", "week_start": "2027-01-03", "pay_period": "weekly",
     "overtime": {"daily_hours": 8}, "rounding": {"minutes": 15}}

### Bug: a Turkish name in capitals is taken for another person, and overtime is lost
Rates:

    employee,job,rate
    Ayşe Yılmaz,cook,20
    AYŞE YILMAZ,host,20

Punches:

    employee,in,out,job
    Ayşe Yılmaz,2027-01-04 08:00,2027-01-04 14:00,cook
    AYŞE YILMAZ,2027-01-04 14:00,2027-01-04 20:00,host

**Right answer:** 1 person, with 8 regular hours and 4 of overtime, for 280.00. NOTES.md says that names match whatever their case, and YILMAZ is Yılmaz in capitals. The same files with `José Núñez` and `JOSÉ NÚÑEZ` do give 280.00.

**The program** reports 2 people and 240.00, with no warning, and exits with 0.

It shows in the other files too. Take `Ayşe Yılmaz` at 20.00, with one shift on 2027-01-04 from 08:00 to 16:00.
- A raise to 25.00 from 2027-01-01 for `AYŞE YILMAZ` is ignored. She's due 160.00 in place of 200.00, and the exit code is 0.
- A correct payroll row, `AYŞE YILMAZ,2027-01-09,160.00`, isn't agreed. She's listed twice, as short by 160.00 and as unchecked.

`İpek Demir` and `İPEK DEMİR` don't match either.

### For the owner to decide
These follow the ticket, README.md or NOTES.md, but could hurt a user. Ann earns 20.00 in each.
1. **Should a misspelled raise in a closed week be pointed out while it affects open ones?** With the rate `Anne,25,2027-01-04` and `--since 2027-01-10`, Ann's 8 hours on 2027-01-11 are due 160.00 and not 200.00. A payroll that pays 160.00 is agreed, and the exit code is 0. Without `--since`, the row is worth a look. So a clerk who always closes the earlier periods is never told about a backdated raise with a typo.
2. **Should a closed week's missing punch be shown if it reaches an open week?** Ann clocks in on 2027-01-09 at 22:00, never out, and has no later row. With `--since 2027-01-10` she has "left", isn't named, and the exit code is 0, though most of that night falls in the period being paid. Only `--payroll` names her, as unchecked.
3. **Should a shift with the wrong year be pointed out?** Ann works 8 hours a day from 2027-01-04 to 2027-01-09, and the first row says 2026. With `--since 2027-01-03` she's due 800.00 and not 1,040.00, and the exit code is 0. That's so even if the row is held for having no rate on that day, since its week is closed.
4. **Should `O'Neil` and `O’Neil` be one person?** With those names, the bug's files also give 2 people, 240.00 and exit code 0. NOTES.md doesn't promise that apostrophes match, but a clerk can hardly tell them apart.
5. **Should someone who has left be highlighted?** This is the open question in NOTES.md. Ann loses in three closed periods and has no open week. She's highlighted with no table to back it, and she alone makes the exit code 1.
6. **Should a punches file with only a header be refused,** as a payroll file is? It gives `0 people` and exit code 0, so an empty export passes the audit.

Two limits that the owner has already accepted still give wrong pay with exit code 0: an offset with the wrong sign, and a misnamed `from` column.

### What was tried
- **A separate model,** in Python with exact fractions, on 2,000 generated sets of files. It agreed on each week's gross or hold, the payroll verdicts, and the counts of people and closed weeks. The files had seven zones, clock changes at midnight and of half an hour, odd workday starts, lone punches, raises, bonuses, and each kind of pay period and rounding. The model didn't cover highlights or explanations.
- **Every zone's clock** from 2024 to 2028, against Python's. They differ in Cuba, Morocco and parts of Canada from late 2026, and at Moldova's changes. The program's zone data is the newer (2026f against 2025b), so this isn't counted as a bug. For that reason the model disagreed on Havana in March 2027, and those cases were moved to March 2026.
- **Odd input:** stray quotes, repeated columns and rows, a file given twice over, short and long rows, other line endings, UTF-16, control characters, and many spellings of names, times, amounts and `--since`. Seconds of `:60` count as the next minute and aren't dropped. A rates file that's cut inside its last number is read as the shorter number.
- **Edges:** the years 1973 and 9998, the largest rate and bonuses, rounding across a week's end, and README.md's examples.
- **The system:** input by a pipe or a link, the report piped back in, a full disk for the output, a missing main.foreign, and a planted decimal.py.
- **Size:** a year for 3,000 people took 46 s. For 200 people it took 3 s, or 10 s with 100 jobs' rates each.
