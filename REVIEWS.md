# Reviews

## 2027-01-08, at 5c0a0f5

Two bugs: a slow report, and some folder names that the recorder refuses. I saw no lost entry and no panic, and no wrong answer outside the gaps that README.md and NOTES.md already name.

### Bugs, worst first

**1. `report` takes minutes when a busy log has one reading that's decades out.**

Input: half a year of log, made by this script. The dashboard repeats the duty every 60.01 s. The first boot's only reading says 1980-01-06, where GPS time begins, and all the others are right.

    import json, os, zlib
    os.mkdir("log")
    for day in range(183):
        rows = [(0, {"start": f"boot {day}"})]
        now = 1798765200000 + day * 86400000 if day else 315964800000
        rows.append((0, {"clock": {"earliest": now, "latest": now + 2000}}))
        for m in range(22 * 60):
            rows.append((m * 60010, {"duty": "driving" if m < 540 else "rest"}))
            rows += [(m * 60010 + i * 10000, "alive") for i in range(1, 6)]
        with open(f"log/{day + 1:06}.log", "w") as file:
            for n, (ms, event) in enumerate(rows, 1):
                body = json.dumps(dict(startup=day + 1, number=n, elapsed=ms, event=event))
                file.write(f"{zlib.crc32(body.encode()):08x} {body}\n")

Right answer: `dutylog report log --lapse 1m` prints its 17,345 days in a few seconds. A clock that's years out is what SPEC.md is about, and README.md gives half a second for half a year of log. With the same lapse, `timeline` takes 0.6 s, and `report --from 2027-01-01` takes 1.6 s.

What it did: it took 97 s in a release build, though all but 183 of those days are empty.

It takes both many days and many stretches. That lapse is shorter than README.md advises, and with `--lapse 5m` the report takes 0.2 s. But it needs no lapse: for 300 changes of duty a day, put `m < 600 and m % 4 < 2` in place of `m < 540`. Then `report log` takes 5 s, and I stopped `report log --from 2027-01-01 --to 9999-12-31` after 5 minutes, with no table yet. On a five-entry log, `--to 9999-12-31` takes 2 s.

**2. The recorder won't start in some folders if they're given by a relative path.** This is minor, since it fails at once and loses nothing.

Input: `dutylog record @at`, or `dutylog record abcdefghi/abcdefghi/…`, 12 folders deep.

Right answer: it records there, since "`record` keeps its log in the folder that it's given". Both kinds of folder work by an absolute path.

What it did: it made the folder and exited with 1. For the first it printed `Limits: denied listening on "./@at/recorder.sock" port 0, which package.stet doesn't list`, and `drive @at` was denied too. For the second it printed `the socket's path is too long, or has a NUL`.

### Known gaps, for the owner to decide

README.md or NOTES.md names each of these, and I saw each in the built program. Unless it says otherwise, there was no warning and the exit code was 0. The owner accepted some of them before `shifts` and `--ready` existed, and they now cost more.

1. **A damaged last line can call a driving driver ready.** A log has 11 hours of rest and then a saved `drive`, and says `Not ready: no rest has begun.` Change one byte of that last line, keeping its line break, and it says `Ready: rested 11:00:00.` (with `--drift 0`). Should `--ready` warn if the log ends in bytes that can't be read?
2. **A dead dashboard makes a driver ready.** One `rest` and then 11 hours of heartbeats gives `Ready`, whatever the driver did. `--lapse 5m` mends that, but only for dashboards that repeat the duty. Rest also goes on counting after a request that couldn't be read, and after a `rest` that was run before a `drive` but arrived after it.
3. **An older file that's cut short hides a shift that was over.** Cut off the lines with 12 hours of driving, and `over` on hours becomes `unsure`, with 0:00:00 of driving.
4. **A receiver that's months out moves a day's driving.** With the first boot's reading six months early, its nine hours of driving leave 2027-03-01, which shows exactly 0:00:00.
5. **Wrong readings can win the vote.** Three that were a month early outvoted the two right ones of the boot before, and that day's nine hours showed as 0:00:00. There were warnings and a note of undated driving, but the warnings named the right readings.
6. **A restart undoes a long rest.** After 11 hours of rest and a minute with the power off, the driver has `rested 0:00:00, with 10:00:00 to go`. If `rest` isn't given again, the line says the same at its own `until`, and gives a new one ten hours later. This is the open question in NOTES.md.

### What else I tried, and found sound

- 2,500 random trips, whose `timeline`, `report` and `shifts --ready` I compared with a separate model of what really happened. They had reboots, restarts, sleeps, lapses, the most drift allowed, lengths of exactly a limit, stretches of no length, and six zones, around the days when their clocks change.
- The real recorder, with its file replaced, moved, emptied or removed while in use, and with its folder swapped. It exited each time, and never said "saved".
- Two recorders on one folder through a link, silent and trickling clients, and freezes of 7 to 34 s with a `drive` waiting, two of them with a signal.
- 3,000 commands, 100 at a time, with SIGTERM partway, and ten kills while busy. Every entry that was called saved was in the log.
- Tiny and huge durations, the years 1 and 9999, a day that a zone skipped, bad zone names, odd folder names, stray files, and 300 MB of zeros at the end of a file.

I didn't try a real power cut or a real sleep.

Two oddities that I don't count as bugs: `timeline` prints just its heading for a log of one entry, and a log file that's a link to outside its folder makes `report` fail, with advice about package.stet that's meant for a programmer.
