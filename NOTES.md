# Notes

## Rules that must always hold
1. Every minute that I worked is paid in exactly one category. Daily and weekly overtime never count it twice.
2. I'm never paid the regular rate for time past the daily or the weekly limit.
3. My pay lines add up to my gross pay, to the cent.
4. If one of my punches is missing or overlaps another, my week is held for review and gets no figure. Nor does any week that my missing punch could have reached, and if that week is open, closing a period never hides the punch. Nobody else's week is held for it.
5. My rounded and actual pay differ only because of the rounding of my punches.
6. If I lost in enough pay periods and gained in none, I'm highlighted, even if I've left. If I'm not behind, I'm not.
7. If I'm highlighted, one more week of losing to rounding, after my last week, leaves me highlighted.
8. Neither a row that's pointed out nor what payroll pays changes anyone's wages, holds or highlights.
9. My pay is never agreed if it's off by more than the tolerance, or one of my weeks in that period is held. If I'm short, I'm listed, and no other person's or period's overpayment hides it.
10. Closing earlier periods changes none of my wages or holds in the later ones.
11. Writing my name or job in capitals, or with another of the apostrophes `'`, `‘` and `’`, changes none of my pay.

## Other rules
These add to what SPEC.md and README.md say.

**Time**
- In every form of punch, a month, day or hour with one digit means the same as with two, if it's set apart from the digits beside it. Minutes need two, and so do an offset's hours. Dates are in the years 1973 to 9998.
- Minutes are real ones, so a night when the clocks change is an hour shorter or longer.
- A minute belongs to the workday and week in which it falls, so a night shift is split between two.

**Rounding**
- A punch that's exactly halfway goes to the later time.
- If rounding pushes two shifts into each other, the earlier keeps the shared minutes. A short shift can round to nothing.

**Pay**
- A minute is double time if it can be, or else daily overtime, or else weekly overtime. Only regular minutes count toward the weekly limit. A seventh day's overtime is shown as daily overtime.
- A whole shift has the rate of the workday on which it actually began.
- A week's gross is rounded once, with half a cent going up. Its cents are then shared among the lines, so a line is within a cent of its exact value.
- A rate is above 0 and at most 1,000,000, with up to four decimals. A bonus is from 0 to 100,000,000. A multiplier is from 1 to 10.

**Persistent losses**
- Someone keeps losing if they're behind overall, and lost in `persistent_periods` pay periods running, or in at least that many and at least twice as often as they gained.
- Chance is ruled out if they gained in no pay period, or if some stretch of their priced weeks is beyond chance: its losses add up to more than zero and to at least twice the square root of the sum of their squares. The stretch may end before their last week, so long as they gained in no later one. A gain is a negative loss, and the comparison is exact.
- A pay period with no priced work neither counts toward a run of losses nor ends one.

**The payroll check**
- Each period that the payroll file names is checked, even if its rows come to 0.00. It covers everyone who has a listed or held week in it, or is paid other than 0.00.
- A held week counts once, however many rows reach it.
- Each explanation is tried alone, on all the period's weeks, each priced to the cent. It fits if it's within the tolerance of what's paid.
- A name that's only in the payroll file is spelled as in its first row there, and is only in the payroll blocks. A bonus for it is still refused.

**Closed weeks**
- A week is closed if its last workday is before `--since`, even if that workday runs on into the date's morning. So it's closed just when its pay period is, and a week that the date cuts is open, with all its rates and bonuses.
- A faulty row with a punch in a closed week still holds any open week that it's in, or that either of its punches reaches. That week counts like any listed week, so its person hasn't left.
- The count of closed weeks goes by the weeks that would be listed without `--since`. A week that's only in a punch's reach isn't one of them.
- A rate dated in an open week that's listed for anyone can be worth a look, even if its person has left.

**Holds**
- Besides a missing punch, an overlap or a shift that's too long, a week is held for a clock-out that isn't after its clock-in, a job with no rate on that day, or a time with no offset that the clocks skipped or repeated.
- A lone punch reaches `longest_shift_hours` ahead of a clock-in or back from a clock-out, in actual time. So does each punch of a row that's too long, out of order or unclear. A time that the clocks repeated reaches from both of its showings.
- A week within that reach is held and lists the row, but is only in the report if it has work, a bonus or a faulty row of its own, or is an open week that's reached from a closed one. A week's reasons are in order of time.
- Shifts that only touch don't overlap. A faulty shift that spans two weeks holds both.
- A row that's too long or has an unclear time can overlap others, so one mistyped date holds every week that has a shift between the row's two punches. A lone punch overlaps nothing.

**People and refusals**
- Names and jobs match whatever their case, the kind and number of spaces between their words, and any invisible characters. `I`, `İ` and `ı` match and sort as `i`, and `‘` and `’` as `'`.
- Someone with no punches and no bonuses isn't listed, except by the payroll check.
- The whole run is refused for a row that can't be read, a row with neither punch, two rates for one job and date, a bonus for an unknown person, a payroll file with no rows, a `period_end` that isn't a pay period's last day, or an unknown name in the rules.
