# dutylog

A driver's duty recorder for Linux, which survives power cuts and a wrong clock. It saves each change between driving and rest with a startup number and the time since boot. Trusted clock readings are saved the same way, whenever they arrive. The true times are worked out afterward, as an earliest and a latest.

Build it with `stet release -o out/dutylog`, and put out/ on the PATH.

## On the truck

    dutylog record log &
    sleep 1
    dutylog drive log
    sleep 5
    dutylog rest log
    dutylog clock log 2027-03-01T19:00:00Z --accuracy 2s
    kill $!

`record` keeps its log in the folder that it's given. Have the init system start it at boot, and again if it exits. It saves a heartbeat after ten quiet seconds, and at once on SIGPWR. SIGTERM stops it cleanly.

`drive`, `rest` and `clock` are for the dashboard and the GPS receiver to call. They reach the recorder by a socket in that folder, and print a line such as `saved 1.2` (startup 1, entry 2) once the entry is on the disk. If one fails, call it again, with a fresh time for `clock`. **Give the duty again after each start and each sleep,** since the time is unknown until you do. Repeating it every minute does no harm.

## In the office

`dutylog report log` adds up each day, from the folder or a copy of it. This night had two power cuts with no clock reading between them, so some of its driving may lie on either side of midnight:

    day         driving             rest     unknown
    2027-03-01  3:28:59 to 4:29:00  1:00:00  18:31:00 to 19:31:01
    2027-03-02  0:00:00 to 1:00:01  1:59:00  21:00:59 to 22:01:00

    Unknown time isn't rest, and may hold more driving.

`dutylog timeline log` lists the stretches in their recorded order. Each ends as the next begins:

    entry  began at the earliest    at the latest            status                    lasted
    1.4    2027-03-01 20:59:59 UTC  2027-03-01 21:00:01 UTC  rest                      1:00:00
    1.5    2027-03-01 21:59:59 UTC  2027-03-01 22:00:01 UTC  unknown (recorder off)    0:00:00 to 1:29:02
    2.1    2027-03-01 21:59:59 UTC  2027-03-01 23:29:01 UTC  unknown (no duty given)   0:01:00
    2.2    2027-03-01 22:00:59 UTC  2027-03-01 23:30:01 UTC  driving                   1:30:00

| Option | Meaning |
|-|-|
| `--zone America/Chicago` | The time zone, which is otherwise UTC. |
| `--from 2027-03-01`, `--to 2027-03-31` | The days that `report` lists. |
| `--drift 500` | How far the truck's elapsed time may be off, in parts per million. It's 100 by default, and 0 in the tables above. Raise it if a time daemon corrects the clock by changing its speed. |

The exit code is 0 for success, 1 for a failure and 2 for a wrong command line. It's 3 if the table was printed with warnings, of damaged entries or of clock readings that contradict each other.

Half a year of log is about 115 MB, and takes half a second and 85 MB of memory to report on.

## What's proved

- The program can only add to a file, and never rewrites or removes one. It never reads the computer's date.
- A request is only judged saved once its entry has been written and synced.
- The time between two entries counts as driving or rest exactly when that duty was given, and the log shows no restart, sleep or lost entry since.
- Placing entries never rules out a time that fits the readings used and the lengths between them. The earliest times keep the recorded order, and so do the latest.
- If each stretch lies within its bounds, and they don't add up to more than the day, then the day's recorded driving, recorded rest and unknown time lie within its totals.

## What's only tested or checked

- Saved entries survive kills, power cuts and failing disks. That's tested on a simulated disk, and kills on a real one too.
- The steps above fit together. Generated trips check that the true times and totals lie within those worked out.
- Noticing sleep, the socket, reading damaged files, choosing which readings to set aside, time zones and printing are tested. Sleep is only tested with made-up clock values.
- Every report and timeline checks that the readings it uses can all be true.

All of it takes for granted that the disk honors a sync, that the kernel counts sleep in the time since boot, and that a reading which isn't outvoted is as accurate as it says. The checksums catch damage, but not forgery.
