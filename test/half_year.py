#!/usr/bin/env python3
"""Reports on half a year of heartbeats, with a power cut each night and a reading each minute."""
import datetime
import os
import subprocess

from log_writer import ALIVE, DRIVING, REST, clock, write_startup

DAYS = 183
FIRST_DAY = datetime.datetime(2027, 1, 1, tzinfo=datetime.timezone.utc)
WRONG_DAY = 100  # All this day, the GPS receiver is 1,024 weeks behind.
HOUR = 3600


def write_day(day):
    booted = int(FIRST_DAY.timestamp()) + (24 * day + 1) * HOUR
    if day == WRONG_DAY:
        booted -= 1024 * 7 * 24 * HOUR
    rows = []
    for second in range(10, 22 * HOUR + 11, 10):
        if second == 10:
            event = DRIVING
        elif second == 9 * HOUR + 10:
            event = REST
        elif second % 60 == 0:
            now = (booted + second) * 1000
            event = clock(now - 1000, now + 1000)
        else:
            event = ALIVE
        rows.append((second * 1000, event))
    write_startup("log", day + 1, rows)


def run_report(*options, view="report"):
    command = [os.environ["PROGRAM"], view, "log", *options]
    report = subprocess.run(command, capture_output=True, text=True)
    assert report.returncode == 3, report.stderr[:1000]
    return report


for day in range(DAYS):
    write_day(day)

report = run_report()

warnings = report.stderr.splitlines()
assert len(warnings) == 22 * 60, len(warnings)
assert all(f"clock reading {WRONG_DAY + 1}." in warning for warning in warnings)

# Each end of a stretch is known to just over a second.
totals = ["8:59:57 to 9:00:03  12:59:57 to 13:00:03  1:59:55 to 2:00:05"] * DAYS

# The boot with no good reading can slide two hours each way, and so an hour over each midnight.
totals[WRONG_DAY - 1] = "8:59:57 to 9:59:44  12:59:57 to 13:00:03  1:00:14 to 2:00:05"
totals[WRONG_DAY] = "8:00:15 to 9:00:04  11:59:54 to 13:00:05  1:59:52 to 3:59:50"
totals[WRONG_DAY + 1] = "8:59:57 to 9:00:03  12:59:57 to 14:00:04  0:59:54 to 2:00:05"

rows = report.stdout.splitlines()[1:-2]
assert len(rows) == DAYS, len(rows)
for day, row in enumerate(rows):
    assert row == f"{(FIRST_DAY + datetime.timedelta(day)).date()}  {totals[day]}", row

# Ruling the wrong year out gives the same days as the vote did, with just one warning.
trusted = run_report("--trust-from", "2027-01-01")
assert trusted.stdout == report.stdout
assert trusted.stderr == (
    "dutylog: 1320 clock readings outside the trusted days are set aside: 101.7 to 101.7921\n"
), trusted.stderr[:1000]

# No duty is ever repeated, so each counts for just an hour.
rows = run_report("--lapse", "1h").stdout.splitlines()[1:-2]
assert len(rows) == DAYS, len(rows)
for row in rows[:WRONG_DAY - 1] + rows[WRONG_DAY + 2:]:
    assert row.endswith("  0:59:59 to 1:00:01  0:59:59 to 1:00:01  21:59:59 to 22:00:01"), row

# Each shift is a power cut of about two hours, which may have been driving, and nine hours more.
shifts = run_report(view="shifts")
assert shifts.stderr == report.stderr
lines = shifts.stdout.splitlines()
verdicts = [row.split()[-3:] for row in lines[1:DAYS + 1]]
assert verdicts == [["unsure", "over", "unsure"]] + [["unsure", "over", "within"]] * (DAYS - 1)

excesses = [f"Over on break from {n}.2 to {n}.3242: 8:59:57 or more" for n in range(1, DAYS + 1)]
excesses[WRONG_DAY] = excesses[WRONG_DAY].replace("8:59:57", "8:59:56")
assert lines[DAYS + 3:] == excesses

# The last day ends in 13 hours of rest, each end of which is known to just over a second.
ready = run_report("--ready", view="shifts")
assert ready.stderr == shifts.stderr
assert ready.stdout == shifts.stdout + "Ready: rested 12:59:57.\n", ready.stdout[-100:]

# If no rest is long enough, the whole log is one shift.
lines = run_report("--long-rest", "20h", view="shifts").stdout.splitlines()
assert lines[1].split()[-3:] == ["over", "over", "over"] and lines[2] == "", lines[:3]
assert lines[4] == "Over on hours from 1.2 to 183.3242: 1646:53:51 or more", lines[4]
assert lines[5:-1] == excesses
