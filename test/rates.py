#!/usr/bin/env python3
"""Runs the built program, $PROGRAM, on long tables of rates, and checks the time that it takes.

That's the processor's time, so that other work on the machine doesn't count.
"""
import datetime
import os
import resource
import subprocess

FIRST_DAY = datetime.datetime(2027, 1, 4)
RULES = """{
  "time_zone": "America/Chicago", "week_start": "2027-01-03", "pay_period": "weekly",
  "overtime": {"daily_hours": 8}, "rounding": {"minutes": 15}
}"""


def seconds_for(rates, punches):
    """Returns the time that a run took, and its report."""
    for name, lines in [
        ("rules.json", [RULES]),
        ("rates.csv", ["employee,job,rate,from", *rates]),
        ("punches.csv", ["employee,job,in,out", *punches]),
    ]:
        with open(name, "w") as file:
            file.write("\n".join(lines))

    command = [os.environ["PROGRAM"], "--rules", "rules.json", "--rates", "rates.csv", "--punches", "punches.csv"]
    before = resource.getrusage(resource.RUSAGE_CHILDREN).ru_utime
    result = subprocess.run(command, capture_output=True, text=True, timeout=60)
    assert result.returncode in (0, 1) and result.stderr == "", result.stderr
    return resource.getrusage(resource.RUSAGE_CHILDREN).ru_utime - before, result.stdout


def job(number):
    return f"Work order {10000 + number}"


def shift(name, job, day, hour):
    start = FIRST_DAY + datetime.timedelta(day, hours=hour)
    return f"{name},{job},{start},{start + datetime.timedelta(hours=4)}"


def check_work_orders():
    """200 people have a rate for each of 1,000 jobs, and work 20 of them in two weeks."""
    rates = [f"P{person},{job(number)},20," for person in range(200) for number in range(1000)]
    times = [(day, hour) for day in [0, 1, 2, 3, 4, 7, 8, 9, 10, 11] for hour in [8, 13]]
    punches = [
        shift(f"P{person}", job((person + 50 * at) % 1000), day, hour)
        for person in range(200)
        for at, (day, hour) in enumerate(times)
    ]
    seconds, report = seconds_for(rates, punches)
    assert report.startswith("200 people: 400 weeks priced, 0 held for review.\nGross pay is 320,000.00 from")
    assert seconds < 10, f"the work orders took {seconds:.1f} s"


def check_growth(title, rate_row):
    """Eight times the rates should take 8 times as long. Comparing each with each would take 64.

    The shorter run takes only hundredths of a second, so a second is allowed for noise.
    """
    punches = [shift("Ann", job(0), day, 8) for day in range(364)]
    few, many = [
        seconds_for([f"Ann,{job(0)},20,", *map(rate_row, range(1, count))], punches)[0]
        for count in [25_000, 200_000]
    ]
    assert many < 24 * few + 1, f"{title} took {few:.2f} s, and eight times as many took {many:.2f} s"


def date(day):
    return (FIRST_DAY + datetime.timedelta(day)).date()


check_growth("people", lambda n: f"P{n},{job(0)},20,")
check_growth("jobs", lambda n: f"Ann,{job(n)},20,")
check_growth("raises", lambda n: f"Ann,{job(0)},20,{date(n)}")
check_growth("rates that are worth a look", lambda n: f"Ann,{job(n)},20,{date(0)}")
check_work_orders()
