#!/usr/bin/env python3
"""Reports on many days and many stretches, which mustn't take the time of one times the other."""
import datetime
import itertools
import os
import subprocess

from log_writer import ALIVE, DRIVING, REST, clock, write_startup

DAY = 86_400_000
IN_1980 = 315_964_800_000
IN_2027 = 1_798_765_200_000


def run(*args):
    """Returns how the command ended, and its seconds of processor time."""
    before = sum(os.times()[2:4])
    result = subprocess.run([os.environ["PROGRAM"], *args], capture_output=True, timeout=60)
    return result, sum(os.times()[2:4]) - before


def check_half_year():
    """The duty lapses each minute for half a year, and the first reading says 1980."""
    rows = []
    for minute in range(22 * 60):
        rows.append((minute * 60_010, DRIVING if minute < 540 else REST))
        rows += [(minute * 60_010 + i * 10_000, ALIVE) for i in range(1, 6)]
    for day in range(183):
        now = IN_2027 + day * DAY if day else IN_1980
        write_startup("log", day + 1, [(0, clock(now, now + 2000))] + rows)

    for last_day, options in ("2027-07-02", []), ("9999-12-31", ["--to", "9999-12-31"]):
        report, _ = run("report", "log", "--lapse", "1m", *options)
        assert report.returncode == 3 and b"over 366 days apart" in report.stderr, report.stderr

        days = (datetime.date.fromisoformat(last_day) - datetime.date(1980, 1, 6)).days + 1
        busy = b"  7:29:57 to 7:30:03  10:49:56 to 10:50:04  5:39:53 to 5:40:07\n"
        idle = b"  0:00:00             0:00:00               24:00:00\n"
        assert report.stdout.count(busy) == 183, report.stdout[:1000]
        assert report.stdout.count(idle) == days - 183, report.stdout[:1000]


def check_every_dating():
    """However well each boot is dated, the time is about that of the days plus the stretches."""
    changes = [(n * 5000, DRIVING if n % 2 == 0 else REST) for n in range(10_000)]
    all_days = "--from", "1975-01-01", "--to", "2100-01-01"
    write_startup("quiet", 1, changes[:2])
    _, for_days = run("report", "quiet", *all_days)

    # Each boot has an exact reading, one that's ten years wide, or none.
    for widths in itertools.product([0, 3650 * DAY, None], repeat=3):
        for boot, width in enumerate(widths):
            now = IN_1980 + boot * (IN_2027 - IN_1980)
            readings = [] if width is None else [(0, clock(now, now + width))]
            write_startup("busy", boot + 1, readings + changes)

        _, for_stretches = run("report", "busy", "--from", "2027-01-01", "--to", "2027-01-01")
        report, for_both = run("report", "busy", *all_days)
        assert b"\n2100-01-01 " in report.stdout, report.stderr
        assert for_both < 5 * (for_days + for_stretches) + 0.5, (
            f"{widths}: {for_both:.2f} s, against {for_days:.2f} s plus {for_stretches:.2f} s"
        )


check_every_dating()
check_half_year()
