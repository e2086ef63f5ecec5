# Reviews

## 2027-01-08, at 5c0a0f5

Two bugs: a slow report, and some folder names that the recorder refuses. I saw no lost entry and no panic, and no wrong answer outside the gaps that README.md and NOTES.md already name.

### Bugs, worst first

**1. `report` takes minutes when a busy log has one reading that's decades out.**

Input: half a year of log, made by this script. The dashboard repeats the duty every 60.01 s. The first boot's only reading says 1980-01-06, where GPS time begins, and all the others are right.

    import json, os, zlib
    os.mkdir("log")
    for day in range(183):
        rows = [(0, {"start": f"boot {day}"})]
        now = 1798765200000 + day * 86400000 if day else 315964800000
        rows.append((0, {"clock": {"earliest": now, "latest": now + 2000}}))
        for m in range(22 * 60):
            rows.append((m * 60010, {"duty": "driving" if m < 540 else "rest"}))
            rows += [(m * 60010 + i * 10000, "alive") for i in range(1, 6)]
        with open(f"log/{day + 1:06}.log", "w") as file:
            for n, (ms, event) in enumerate(rows, 1):
                body = json.dumps(dict(startup=day + 1, number=n, elapsed=ms, event=event))
                file.write(f"{zlib.crc32(body.encode()):08x} {body}\n")

Right answer: `dutylog report log --lapse 1m` prints its 17,345 days in a few seconds. A clock that's years out is what SPEC.md is about, and README.md gives half a second for half a year of log. With the same lapse, `timeline` takes 0.6 s, and `report --from 2027-01-01` takes 1.6 s.

What it did: it took 97 s in a release build, though all but 183 of those days are empty.

It takes both many days and many stretches. That lapse is shorter than README.md advises, and with `--lapse 5m` the report takes 0.2 s. But it needs no lapse: for 300 changes of duty a day, put `m < 600 and m % 4 < 2` in place of `m < 540`. Then `report log` takes 5 s, and I stopped `report log --from 2027-01-01 --to 9999-12-31` after 5 minutes, with no table yet. On a five-entry log, `--to 9999-12-31` takes 2 s.

**2. The recorder won't start in some folders if they're given by a relative path.** This is minor, since it fails at once and loses nothing.

Input: `dutylog record @at`, or `dutylog record abcdefghi/abcdefghi/…`, 12 folders deep.

Right answer: it records there, since "`record` keeps its log in the folder that it's given". Both kinds of folder work by an absolute path.

What it did: it made the folder and exited with 1. For the first it printed `Limits: denied listening on "./@at/recorder.sock" port 0, which package.stet doesn't list`, and `drive @at` was denied too. For the second it printed `the socket's path is too long, or has a NUL`.

### Known gaps, for the owner to decide

README.md or NOTES.md names each of these, and I saw each in the built program. Unless it says otherwise, there was no warning and the exit code was 0. The owner accepted some of them before `shifts` and `--ready` existed, and they now cost more.

1. **A damaged last line can call a driving driver ready.** A log has 11 hours of rest and then a saved `drive`, and says `Not ready: no rest has begun.` Change one byte of that last line, keeping its line break, and it says `Ready: rested 11:00:00.` (with `--drift 0`). Should `--ready` warn if the log ends in bytes that can't be read?
2. **A dead dashboard makes a driver ready.** One `rest` and then 11 hours of heartbeats gives `Ready`, whatever the driver did. `--lapse 5m` mends that, but only for dashboards that repeat the duty. Rest also goes on counting after a request that couldn't be read, and after a `rest` that was run before a `drive` but arrived after it.
3. **An older file that's cut short hides a shift that was over.** Cut off the lines with 12 hours of driving, and `over` on hours becomes `unsure`, with 0:00:00 of driving.
4. **A receiver that's months out moves a day's driving.** With the first boot's reading six months early, its nine hours of driving leave 2027-03-01, which shows exactly 0:00:00.
5. **Wrong readings can win the vote.** Three that were a month early outvoted the two right ones of the boot before, and that day's nine hours showed as 0:00:00. There were warnings and a note of undated driving, but the warnings named the right readings.
6. **A restart undoes a long rest.** After 11 hours of rest and a minute with the power off, the driver has `rested 0:00:00, with 10:00:00 to go`. If `rest` isn't given again, the line says the same at its own `until`, and gives a new one ten hours later. This is the open question in NOTES.md.

### What else I tried, and found sound

- 2,500 random trips, whose `timeline`, `report` and `shifts --ready` I compared with a separate model of what really happened. They had reboots, restarts, sleeps, lapses, the most drift allowed, lengths of exactly a limit, stretches of no length, and six zones, around the days when their clocks change.
- The real recorder, with its file replaced, moved, emptied or removed while in use, and with its folder swapped. It exited each time, and never said "saved".
- Two recorders on one folder through a link, silent and trickling clients, and freezes of 7 to 34 s with a `drive` waiting, two of them with a signal.
- 3,000 commands, 100 at a time, with SIGTERM partway, and ten kills while busy. Every entry that was called saved was in the log.
- Tiny and huge durations, the years 1 and 9999, a day that a zone skipped, bad zone names, odd folder names, stray files, and 300 MB of zeros at the end of a file.

I didn't try a real power cut or a real sleep.

Two oddities that I don't count as bugs: `timeline` prints just its heading for a log of one entry, and a log file that's a link to outside its folder makes `report` fail, with advice about package.stet that's meant for a programmer.

## 2027-01-08, second review, at 9f56d2c

I looked where the review above didn't, at the same code. Two more bugs, both small: frequent clock readings can hide an `over`, and a file that's named by a date is taken for part of the log. I saw no panic, and no saved entry that the program lost.

### Bugs, worst first

**1. A true clock reading every second makes the totals wider, and can turn `over` into `unsure`.**

Input: one boot with 30 drives of 22:01, each followed by five minutes of rest, so 11:00:30 of driving. Every reading is true, and has the default accuracy. The script's argument is the number of seconds between readings.

    import json, os, sys, zlib
    os.mkdir("log")
    every, now = int(sys.argv[1]), 1803859200000
    rows = [(0, {"start": "boot"})]
    for s in range(30 * 1621):
        if s % 1621 in (0, 1321):
            rows.append((s * 1000, {"duty": "rest" if s % 1621 else "driving"}))
        t = now + s * 1000
        if s % every == 0:
            rows.append((s * 1000, {"clock": {"earliest": t - 1000, "latest": t + 1000}}))
        elif s % 10 == 0:
            rows.append((s * 1000, "alive"))
    with open("log/000001.log", "w") as file:
        for n, (ms, event) in enumerate(rows, 1):
            body = json.dumps(dict(startup=1, number=n, elapsed=ms, event=event))
            file.write(f"{zlib.crc32(body.encode()):08x} {body}\n")

Right answer: `dutylog shifts log` says `over` on hours, whatever the argument. NOTES.md takes elapsed time to be right to 100 parts in a million, which is four seconds here, and more true readings can't make that less sure. With `60`, or with a single reading (`100000`), it does say `11:00:26 to 11:00:34` and `over`.

What it did: with `1`, which is how often a GPS receiver usually reports, it said `10:59:50 to 11:01:10` and `unsure`, with no `Over on hours` line and exit code 0. `report` gave the same range. The range is still true, but ten times as wide, so this only changes a verdict that's close to its limit.

Rests are cut short in the same way:
- A break of 30:01 between two drives of five hours is `within` on break with a reading each minute, and `unsure` with one each second.
- A rest of 10:00:20 is `Ready: rested 10:00:16.` with one reading that's accurate to 30 s. With such a reading each second, it's `Not ready: rested 9:59:43`.

**2. A file with a name like `20270301.log` in the log's folder is taken for a startup, and the false warning outlasts the file.** This is minor, and the owner may prefer to say in README.md that nothing else belongs in the folder.

Input:

    timeout 1 dutylog record log
    echo "tyre check" > log/20270301.log
    timeout 1 dutylog record log
    rm log/20270301.log
    dutylog timeline log

Right answer: startups 1 and 2, with `unknown (recorder off)` between them and exit code 0. The file holds no entry, and nothing was lost.

What it did: the second startup was number 20270302, and later ones count on from there. `timeline` showed `unknown (entries lost)`, warned that `startups 2 to 20270301 are missing`, and exited with 3. Since entries are never rewritten, the office gets that until the older files are archived.

`dutylog report log > log/202703.log` makes the numbers jump too. And `dutylog record log 2>> log/20270301.log` saves its start among its own messages, and then dies at the first `drive` with `it has changed since it was read`.

### More known gaps, for the owner to decide

README.md or NOTES.md gives the rule behind each of these, and I saw each in the built program.

1. **A receiver that's right ten times in eleven can lose the vote.** Take 60 daily boots with nine hours of driving. In each, the first reading is 100 days late, and ten hourly ones after it are right. The last five days show exactly 0:00:00 of driving, which is listed in August instead. With just the first ten boots it's the last day, so a longer log does worse. If the first readings are 1,024 weeks early instead, it's the first five days. The exit code is 3, but for those days the warnings name the right readings. `--trust-to` mended the late case. NOTES.md only warns of a receiver that's wrong for longer than it's right. Should a boot's own readings vote first?
2. **An empty newest file can call a driving driver ready.** Startup 1 ends in 11 hours of rest, and startup 2 has 12 hours of driving. With `000002.log` empty, as after a copy that failed, the `over` shift is gone and the line is `Ready: rested 10:59:56.`, with no warning and exit code 0. If the file is emptied on the truck, the next startup takes its number and leaves no trace of the loss. Should `--ready` warn if the newest file has no entry?
3. **One slow write can end the duty without the dashboard knowing.** I held a sync up for 12 s while driving, with a `clock` waiting. The `clock` was refused, and the time from then on was unknown. Every `drive` had been answered `saved`, so a dashboard that only reports changes has no reason to give the duty again. README.md only asks for that after a start or a sleep.
4. **Losing or archiving the oldest file can hide a shift that was over.** Two drives of seven hours, with a minute's power cut between them, are `over` in all three columns. Without `000001.log`, all three are `unsure`, with no warning and exit code 0.
5. **A sleep that the kernel doesn't count is inside a rest.** In a handmade log, 11 hours of rest with eight uncounted hours in them give `Ready: rested 10:59:56.`, though the driver may have driven in those hours. A reading on each side only gets both set aside, with exit code 3, and the line stays `Ready`. NOTES.md says that this can happen if the clock that times sleep is dead, and SPEC.md's computer has a clock that can't be trusted.

### What else I tried, and found sound

- Every day from 2005 to 2044 in 598 time zones, against Python's day lengths.
- 20,000 random logs with wrong readings, lost and damaged entries, missing startups, and elapsed times that go back or reach their maximum. None panicked, the three views gave the same warnings and exit code, and `--ready` only added its line. With `--drift 0`, outvoted readings had no effect on the timeline.
- The real recorder under strace. It syncs its file and its folders, and never said "saved" after a write or a sync that I made fail. It also came through failed accepts, and a limit on the file's size left the log readable.
- 200,000 connections, with clients that hang up and 4,000 SIGPWRs, while `timeline` read the live log 747 times. Memory stayed at 3 MB, no descriptor leaked, and the reader saw no damage. Malformed and oversized requests were refused.
- Closed standard streams, one log inside another, and `touch`, `chmod`, `tar` and hard links on a live log.
- Files with CRLF, a byte-order mark, no last line break or their content twice, a file name that isn't UTF-8, and many spellings of a time and an accuracy.
- 100,000 startups, which take under a second for `timeline` and `shifts`, and 11 s for a `report` of 2,085 days. A month with a reading each second takes 3 s and 725 MB, which is far more memory than README.md's figure for half a year with a reading each minute.

I didn't try a real power cut or a real sleep either.

Three oddities that I don't count as bugs: the recorder won't start if `recorder.sock` is an ordinary file, or while another program holds a `flock` on the folder, and `rest` exits with 101 if it can't print `saved`, though the entry is saved.
