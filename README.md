# dutylog

dutylog records when a truck's driver drives and rests, and gives the safety office each day's totals. It's for a Linux computer that often loses power, and that may wake up believing it is years ago. So it ignores that computer's date, and works out the true times afterward from a trusted clock, such as a GPS receiver. Where it can't be exact, it shows a range. Time that it didn't record is shown as unknown, and never as rest.

## Try it

Build the program in the project's top folder, and put it on the PATH:

    stet release -o out/dutylog
    export PATH="$PWD/out:$PATH"

These commands record five seconds of driving in a new folder, `log`. Then `kill -9` stands in for a power cut, and the recorder is only told the true time once it's running again:

    dutylog record log &
    sleep 1
    dutylog drive log
    sleep 5
    dutylog rest log
    kill -9 $!
    sleep 1
    dutylog record log &
    sleep 1
    dutylog clock log 2027-03-01T19:00:00Z --accuracy 2s
    kill $!
    dutylog report log

The last command prints the daily report. Your seconds will be higher if you type the commands one at a time:

    day         driving             rest     unknown
    2027-03-01  0:00:05 to 0:00:06  0:00:00  23:59:54 to 23:59:55

    Unknown time isn't rest, and may hold more driving.

A real power cut leaves more doubt, since the computer can't tell how long it was off. samples/night is the log of a night with two of them. The driving between them may lie on either side of midnight, so each day's range is an hour wide. The option `--drift 0` takes the truck's clock to run at just the right speed, which keeps the numbers round:

    $ dutylog report samples/night --drift 0
    day         driving             rest     unknown
    2027-03-01  3:28:59 to 4:29:00  1:00:00  18:31:00 to 19:31:01
    2027-03-02  0:00:00 to 1:00:01  1:59:00  21:00:59 to 22:01:00

    Unknown time isn't rest, and may hold more driving.

## How it works

A *startup* is one run of the recorder, until it's stopped or loses power. Startups are numbered from 1, and each has its own file in the log's folder.

An *entry* is one line of such a file, and `1.2` names the second entry of the first startup. In place of a date, an entry has its *elapsed time*, which is the time since the computer booted. Besides its own starts, stops and sleeps, the recorder saves three kinds of entry:
- A *duty* says that the driver is driving, or is resting.
- A *clock reading* gives the true time, and how accurate that is.
- A *heartbeat* only shows that the recorder is still on.

A *stretch* is the time from one entry to a later one that's all driving, all rest, or all unknown for one reason. The office's commands count forward and backward from the readings, to find the earliest and the latest that each stretch could have begun and ended. They allow for *drift*, which is the elapsed time running a little fast or slow.

When the readings can't all be true, *the vote* decides which to believe. Of two that contradict each other, the one that disagrees with more of the others is *set aside*, and in a tie both are. Only the readings that win within their own startup get a vote on the whole log. A reading that's set aside stays in the log but isn't used.

## On the truck

`dutylog record` keeps its log in the folder that it's given. **Nothing else belongs in that folder,** since a file with a name like `20270301.log` is taken for a startup. If a relative path is refused, such as one that's very long or begins with `@`, give it as an absolute one.

Have the init system start the recorder at boot, and again if it exits. It saves a heartbeat after ten quiet seconds, and on SIGPWR as soon as no command is waiting. SIGTERM stops it cleanly.

`drive`, `rest` and `clock` are for the dashboard and the GPS receiver to call. They reach the recorder by a socket in the log's folder, and print a line such as `saved 1.2` once the entry is on the disk. If one fails, call it again, with a fresh time for `clock`: the old duty may stand until you do. **Give the duty again after each start, each sleep and any failed command,** even a `clock`, since the time may be unknown until you do. Repeating it every minute lets the office use `--lapse`, which is described below. Let one `drive` or `rest` end before you start the next, or they may be saved in either order.

## In the office

The office's three commands read the log's folder, or a copy of it. `report` adds up each day, as shown above, and a note below its table gives the total of any driving that no reading can date. `shifts` has its own section below. `timeline` lists the stretches:

    $ dutylog timeline samples/night --drift 0
    entry  began at the earliest    at the latest            status                    lasted
    1.1    2027-03-01 17:59:59 UTC  2027-03-01 18:00:01 UTC  unknown (no duty given)   0:01:00
    1.2    2027-03-01 18:00:59 UTC  2027-03-01 18:01:01 UTC  driving                   2:59:00
    1.4    2027-03-01 20:59:59 UTC  2027-03-01 21:00:01 UTC  rest                      1:00:00
    1.5    2027-03-01 21:59:59 UTC  2027-03-01 22:00:01 UTC  unknown (recorder off)    0:00:00 to 1:29:02
    2.1    2027-03-01 21:59:59 UTC  2027-03-01 23:29:01 UTC  unknown (no duty given)   0:01:00
    2.2    2027-03-01 22:00:59 UTC  2027-03-01 23:30:01 UTC  driving                   1:30:00
    2.3    2027-03-01 23:30:59 UTC  2027-03-02 01:00:01 UTC  unknown (recorder off)    0:00:00 to 1:29:02
    3.1    2027-03-02 00:59:59 UTC  2027-03-02 01:00:01 UTC  unknown (no duty given)   0:01:00
    3.2    2027-03-02 01:00:59 UTC  2027-03-02 01:01:01 UTC  rest                      1:59:00
    3.3    2027-03-02 02:59:59 UTC  2027-03-02 03:00:01 UTC  unknown (end of the log)

| Option | Meaning |
|-|-|
| `--zone America/Chicago` | Times are shown in this zone, and each day begins at its midnight. The default is UTC. |
| `--from 2027-03-01`, `--to 2027-03-31` | `report` and `shifts` list only these days. |
| `--trust-from 2027-01-01`, `--trust-to 2027-12-31` | These are the first and last of the *trusted days*, on which a reading is believable. Either may be given alone. A reading that lies wholly outside them is set aside before the vote. |
| `--lapse 5m` | A duty only counts for this long unless it's repeated. By default, nothing lapses. |
| `--drift 500` | Elapsed time may be off by this many parts per million. The default is 100. Raise it if a time daemon corrects the clock by changing its speed. |

Use `--lapse` if your dashboards repeat the duty, and make it a few times as long as they wait between repeats. Otherwise a dashboard that dies during a rest leaves the next shift shown as rest. With it, the time is `unknown (duty not repeated)` until the duty is given again, and there's no warning. **Up to that long after a dashboard dies is still credited.** Don't use it with dashboards that only report changes, since most of their driving and rest would become unknown.

The exit code is 0 for success, 1 for a failure and 2 for a wrong command line. It's 3 if the table was printed with warnings: of damaged or missing entries, of readings that are set aside, or of two neighboring readings in use that are over 366 days apart.

That last warning usually means that the receiver was years out, so that some driving is listed under the wrong days. Run the command again with `--trust-from` or `--trust-to`. **A wrong reading that passes these checks and the vote is still believed,** as when the receiver is only months out for the first boot, or years out for the whole log and no trusted days are given. **A receiver that's wrong for most of a startup can win the vote.**

Half a year of log is about 115 MB, and takes half a second and as much memory for `report` or `shifts`. A report's time grows with its days plus its stretches, and one that runs to the year 9999 takes a few seconds.

## Shifts and the driving limits

`shifts` judges the time between long rests, whichever days it falls on. It has all of `report`'s options, warnings and exit codes, and no verdict changes the exit code.

    $ dutylog shifts samples/three_days --drift 0
    entry  began at the earliest    ended at the latest      driving   unknown  hours          break          span
    1.1    2027-03-01 08:00:00 UTC  2027-03-01 08:00:00 UTC  0:00:00   0:00:00  unsure         unsure         unsure
    1.4    2027-03-01 18:00:00 UTC  2027-03-02 06:30:00 UTC  12:00:00  0:00:00  over           within         within
    1.8    2027-03-02 16:30:00 UTC  2027-03-03 06:30:00 UTC  11:00:00  0:00:00  within         within         within
    1.12   2027-03-03 16:30:00 UTC  2027-03-03 18:30:00 UTC  2:00:00   0:00:00  within so far  within so far  within so far

    Unknown time isn't rest, and may hold more driving.
    Over on hours from 1.4 to 1.7: 12:00:00 or more

A long rest is one stretch of rest that surely lasted as long as `--long-rest`. Any other stretch, however short, interrupts a rest. Each run of stretches that's left between the long rests is a shift, even with no driving. `--from` and `--to` only leave out a shift that surely lies outside their days, and a listed shift is always judged whole.

| Column | What it measures | Its limit | The pause that starts it afresh |
|-|-|-|-|
| hours | driving | `--max-driving 11h` | `--long-rest 10h` |
| break | driving | `--break-after 8h` | `--break 30m` |
| span | all time from the first driving through the last | `--max-span 14h` | `--long-rest 10h` |

Those are the defaults. Each has to be more than zero, and `--break` can't be longer than `--long-rest`. Exactly the limit is allowed, and exactly the pause is enough. **These three limits aren't the whole of any country's law.** There's no weekly limit here, for instance, and no account of other work, so `within` doesn't mean that a shift was legal.

- `over`: the limit was exceeded, even by the shortest lengths, and even if every run of rest and unknown time that could have been a pause was one. A line below the table gives the entries where that driving began and ended, since a shift may run for days if the recorder is off at night.
- `within`: the limit was kept, even by the longest lengths, with all unknown time taken for driving, and only a rest that was surely long enough taken for a pause.
- `within so far`: the same, up to the log's last entry, but no long rest has followed yet.
- `unsure`: anything else. A shift with no long rest before it in the log may have begun earlier, so it's either `over` or `unsure`.

Drift is allowed for, so a rest that the truck counted as just ten hours may not be a long rest.

## When the driver may set off again

With `--ready`, `shifts` adds one line, last of all, in one of these forms:

    Ready: rested 10:30:00.
    Not ready: rested 6:00:00, with 4:00:00 to go, until 2027-03-02 02:00:00 UTC.
    Not ready: no rest has begun.
    Not ready: rest has to be given again.
    Not ready: the end of the log can't be read.

The driver is ready if the log ends in a rest that has surely lasted as long as `--long-rest`. If not, `until` is the last entry's latest time plus what's to go, and is left out if that entry has no latest time. That time only comes if the recorder stays on, so it won't if the last entry is a clean stop. The third form is for a log whose last duty given is driving, or that has no duty at all. The fourth is for one whose last duty given is rest, but that ends in unknown time of any kind, unless its last entry is itself a `rest`.

The last form comes ahead of all the others. It's for a newest file that has no good entry, or has anything after its last good entry's line, since that may have been a `drive`. `--from` and `--to` don't change the line, and it doesn't change the exit code.

**The line is only as fresh as the office's copy of the log.** It speaks of the last entry, and the driver may have driven since. **A copy that's cut between two lines, or that lacks its newest file, goes unnoticed.**

**Unknown time starts the count afresh,** since it isn't rest and may hold driving. After a power cut, a restart, a sleep, lost entries or a lapse, only the time since `rest` was given again counts. So leave the recorder on through a rest.

## What's proved

These rules of the recorder are proved for every input:
- The program can only add to a file, and never rewrites or removes one. It never reads the computer's date.
- The recorder only counts a request as saved once its entry has been written and synced, and its answer names that entry.
- The recorder saves that it was off whenever it checks and finds half a second of sleep, or over 20 seconds since its last check. No other entry covers time after the last check.
- A clock reading is rounded outward to milliseconds. If it was true when it was sent, it's still true as saved, even if it had to wait.

In the office, the proofs go by the entries that could be read. Where they say what really happened, they rely on what's taken for granted, which the last section lists.
- A reading is ignored for its date exactly when it lies wholly outside the trusted days. It then counts as a heartbeat, so what it said can't affect the vote or any time that's shown.
- The stretches cover the log in its recorded order, and each ends as the next begins.
- Time counts as driving or rest exactly when that was the last duty given, and the log shows no restart, sleep, lost entry or step back in elapsed time since. With `--lapse`, it only counts up to the last entry that's within the lapse.
- With `--lapse`, once a duty hasn't been given for that long, plus the drift, no more real time is credited to it until it's given again.
- Each stretch really began, ended and lasted within its bounds.
- If the recorder was on throughout a stretch, its length is no wider than its whole elapsed time, give or take the drift, rounded outward to milliseconds. That holds whatever the readings say.
- Allowing for drift, and placing entries between readings, each give bounds that are as narrow as they can be, to a millisecond.
- Each day's recorded driving, recorded rest and unknown time lie within its totals. Driving that no reading can date lies within the total below the report.
- Every stretch but a long rest is in exactly one shift. Only long rests divide the shifts, and they keep their recorded order. A shift's driving and unknown time lie within its totals.
- If a shift is `over`, the driving or the span in each `Over on` line really exceeded the limit, and came to at least the amount given. It had no room for a pause, however the unknown time was spent.
- If a shift is `within`, it really kept the limit, even if all of its unknown time was driving, and whatever happened before or after the log. `within so far` says the same up to the log's last entry.
- A driver is called ready exactly when the end of the log was found readable, the last duty that could be read is rest, and the last stretch is a long rest.
- All of the time that `--ready` calls rested, up to the log's last entry, was recorded as rest, so none of it is unknown time. If the driver is ready, the rest really lasted as long as `--long-rest`. If not, `until` is never too early for a driver who rests from the last entry on.
- `--ready` only gives a time to go if the rest still counts at the log's last entry, with no restart, sleep, lost entry or lapse since it was given.
- The search for neighboring readings over 366 days apart finds all of them and no others.
- In the tables, a time or an amount is rounded outward to whole seconds, and an amount is written as the right hours, minutes and seconds.

## What's only tested

The proofs cover working out the answers, and not the steps on either side. Many of the tests use generated trips, which are saved to a simulated disk, so that what the commands print can be compared with what really happened. The trips have power cuts, clean stops, inexact sleep, wrong readings, lapses, lost and damaged entries, and missing startups.

These parts of the recorder are only tested:
- Saved entries survive kills, power cuts and failing disks, and each line reads back as the same entry. The disk is simulated, but kills are tried on a real one too.
- Requests and signals reach the recorder, and its answers come back, on a simulated kernel and a real one.
- A change of duty is saved with its command's time, and no heartbeat or stop vouches for time in which a command was waiting or the socket was gone. The office's proofs take the entries' times as they find them.
- The recorder only counts the checks that it really made, and can tell whether a reading waited through a sleep. Sleep is only tried on a simulated kernel.

So are these parts of the office's commands:
- The files are read in order, damage is skipped, and an unreadable end is noticed.
- The options are passed on, each day begins at the right time, and the right days and shifts are listed.
- The warnings are printed, and set the exit code. That includes counting the readings outside the trusted days, and searching just the readings in use for those over 366 days apart.
- The vote agrees with comparing every pair of readings, and keeps the good ones if the receiver is mostly right in each startup. Every run also checks that the readings it uses can all be true, and would stop if they couldn't.
- Drift that comes to a fraction of a millisecond between two entries is allowed for in full, though the proofs leave it out.
- Dates are written correctly, each number and verdict is put in its cell, and the `--ready` line is rounded and worded correctly. `--ready` changes nothing else.

An answer could be too cautious or too slow and still be true, so these are only tested too:
- Bounds that aren't proved to be narrow match examples that were worked out by hand. A day's totals are just those of adding up every stretch.
- An unbroken rest is found whole. A verdict is `unsure` only when it has to be, and every piece that's over is named with its full amount.
- The built program is quick on large logs, whether they're dated exactly, vaguely or not at all. Nothing is proved of how long a run takes, or that it finishes.

## What's taken for granted

src/truth.stet says what the proofs assume of time, and a test checks that the generated trips meet it.
- A reading that isn't set aside is as accurate as it says, counting the time that its command takes to start.
- Elapsed time is within `--drift` of real time, and within two more seconds where the recorder was off or entries are lost. Time is counted in whole milliseconds, so a bound can be out by a fraction of one for each boot.
- The kernel counts sleep in the time since boot. A sleep that it measures as under half a second is taken for waking time.
- The dashboard reports every change of duty, since **the proofs take its word for what was driving and what was rest.** Driving that it never reports counts as the rest before it, even for `within` and `Ready`, unless `--lapse` cuts that off.
- Each boot has its own ID, and the disk honors a sync. The checksums catch damage, but not forgery.
