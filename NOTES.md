# Notes

## Open questions about the spec
- **Which law?** The spec names none, so the limits and multipliers come from the employer's rules. The method is the US federal one: a week's blended rate is its straight-time pay and earned bonuses divided by all its hours. California's formula for flat-sum bonuses, and agreements to pay overtime at the rate of the job in hand, aren't offered.
- **When does a loss "persist"?** We highlight someone who is behind overall, and who lost in three pay periods running, or in at least three periods and at least twice as often as they gained. The rules can change the three. This errs toward the worker: over a year, even fair rounding gives many people such a run by chance.
- **Which week does a missing punch hold?** The week of the punch that's there. If the shift could have reached the week before or after, that week is still priced, with a caution.

## Rules that must always hold
1. Every minute that I worked is paid in exactly one category. Daily and weekly overtime never count it twice.
2. I'm never paid the regular rate for time past the daily or the weekly limit.
3. My pay lines add up to my gross pay, to the cent.
4. If one of my punches is missing or overlaps another, my week is held for review and gets no figure. Nobody else's is held for it.
5. My rounded and actual pay differ only because of the rounding of my punches.
6. If rounding costs me money period after period, I'm highlighted. If I'm not behind, I'm not.
