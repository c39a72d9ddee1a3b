#!/usr/bin/env python3
"""Runs the built program, $PROGRAM, on a year of punches, and checks the report as it's printed.

The number of people is the first argument.
"""
import datetime
import os
import random
import re
import subprocess
import sys
from decimal import Decimal

PEOPLE = int(sys.argv[1]) if len(sys.argv) > 1 else 300
WEEKS = 52
CENT = Decimal("0.01")
FIRST_DAY = datetime.datetime(2027, 1, 3)
RULES = """{
  "time_zone": "America/Los_Angeles", "week_start": "2027-01-03", "pay_period": "biweekly",
  "overtime": {"daily_hours": 8, "double_time_hours": 12}, "rounding": {"minutes": 15}
}"""


def write_files():
    """Every tenth person comes early and leaves late, and the rest do the opposite."""
    rng = random.Random(1)
    with open("rules.json", "w") as rules, open("rates.csv", "w") as rates, open("punches.csv", "w") as punches:
        rules.write(RULES)
        rates.write("employee,job,rate\n")
        punches.write("employee,job,in,out\n")
        for person in range(PEOPLE):
            rates.write(f"P{person},cook,{rng.uniform(15, 40):.2f}\nP{person},host,{rng.uniform(15, 40):.4f}\n")
            extra = 1 if person % 10 == 0 else -1
            for day in range(WEEKS * 7):
                if day % 7 == 0:
                    continue
                for job, start, end in [("cook", 7, 12), ("host", 13, rng.randint(15, 21))]:
                    clock_in = FIRST_DAY + datetime.timedelta(day, hours=start, minutes=-extra * rng.randint(0, 7))
                    clock_out = FIRST_DAY + datetime.timedelta(day, hours=end, minutes=extra * rng.randint(0, 7))
                    is_forgotten = (person, day) == (7, 10)
                    punches.write(f"P{person},{job},{clock_in},{'' if is_forgotten else clock_out}\n")


def check_sums(report):
    """Returns the number of weeks whose printed lines were added up, on both sides."""
    checked = 0
    sums = [0, 0]
    for line in report.splitlines():
        title, *cells = re.split(r"  +", line.strip())
        if re.match(r"(Regular|Daily overtime|Weekly overtime|Double time), ", title):
            for side, cell in enumerate([cells[2], cells[5]]):
                sums[side] += 0 if cell == "-" else Decimal(cell.replace(",", ""))
        elif title == "Gross":
            assert sums == [Decimal(cells[at].replace(",", "")) for at in (1, 3)], line
            sums = [0, 0]
            checked += 1
    return checked


def write_payroll(report):
    """Pays what the report's tables give, but a cent less to every tenth person. Returns the blocks."""
    lines = {}
    with open("payroll.csv", "w") as payroll:
        payroll.write("employee,period_end,gross\n")
        for name, table in re.findall(r"^(P\d+), by pay period\n((?:  .*\n)+)", report, re.MULTILINE):
            for first, last, due in re.findall(r"(\S+) to (\S+) +(\S+)", table):
                paid = Decimal(due.replace(",", ""))
                if name.endswith("0"):
                    paid -= CENT
                    lines.setdefault((first, last), []).append(f"  {name}: paid {paid:,}, due {due}, short 0.01\n")
                elif (name, first) == ("P7", "2027-01-03"):
                    lines[first, last].append(f"  P7: paid {due}, unchecked, with 1 held week\n")
                payroll.write(f"{name},{last},{paid}\n")

    short = CENT * len(range(0, PEOPLE, 10))
    return "".join(
        f"PAYROLL, {first} to {last}\n{''.join(listed)}"
        f"  Agreed: {PEOPLE - len(listed):,} of {PEOPLE:,}. Short {short:,}, over 0.00.\n\n"
        for (first, last), listed in lines.items()
    )


def is_week_before(paragraph, date):
    title = re.match(r"P\d+, week of (.*)", paragraph)
    return title is not None and title[1] < date


write_files()
command = [os.environ["PROGRAM"], "--rules", "rules.json", "--rates", "rates.csv", "--punches", "punches.csv"]
result = subprocess.run(command, capture_output=True, text=True)
assert (result.returncode, result.stderr) == (1, ""), result.stderr

_, persistent, held, _ = result.stdout.split("\n\n", 3)
assert set(re.findall(r"(P\d+): Lost in 26 of 26", persistent)) == {f"P{n}" for n in range(0, PEOPLE, 10)}
assert len(persistent.splitlines()) == 1 + len(range(0, PEOPLE, 10))
assert re.findall(r"P\d+, week of .*", held) == ["P7, week of 2027-01-10"]
assert check_sums(result.stdout) == PEOPLE * WEEKS - 1

blocks = write_payroll(result.stdout)
checked = subprocess.run(command + ["--payroll", "payroll.csv"], capture_output=True, text=True)
assert (checked.returncode, checked.stderr) == (1, ""), checked.stderr
assert blocks.count("PAYROLL") == WEEKS // 2
assert checked.stdout == blocks + result.stdout

# With all but the last period closed, its weeks, the highlights and the tables are as they were.
since = str((FIRST_DAY + datetime.timedelta(weeks=WEEKS - 2)).date())
latest = subprocess.run(command + ["--since", since], capture_output=True, text=True)
assert (latest.returncode, latest.stderr) == (1, ""), latest.stderr

totals, *paragraphs = latest.stdout.split("\n\n")
assert totals.startswith(f"{PEOPLE:,} people: {PEOPLE * 2:,} weeks priced, 0 held for review.\n")
assert totals.endswith(f"\nClosed before {since}: {PEOPLE * (WEEKS - 2) - 1:,} weeks priced, 1 held.")
assert paragraphs == [persistent] + [each for each in result.stdout.split("\n\n")[3:] if not is_week_before(each, since)]
