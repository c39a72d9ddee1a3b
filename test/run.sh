#!/bin/sh
# Runs the built program, $PROGRAM, with its own copy of Python. It starts in an empty folder.
set -eu

cat > rules.json <<'END'
{"time_zone": "America/Chicago", "week_start": "2027-01-03", "pay_period": "weekly",
 "overtime": {"daily_hours": 8}, "rounding": {"minutes": 15}}
END
printf 'employee,rate\nAnn,20\n' > rates.csv

# This is how a spreadsheet saves CSV, with a byte-order mark and CR LF.
printf '\357\273\277Employee,In,Out\r\nAnn,2027-01-04 7:54,2027-01-04 17:00\r\n' > punches.csv

"$PROGRAM" --rules rules.json --rates rates.csv --punches punches.csv > out
grep -F 'Gross pay is 190.00 from rounded punches, and 193.00 from actual ones.' out
