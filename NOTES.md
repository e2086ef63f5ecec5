# Notes

## Rules that must always hold
1. An entry that the recorder said it saved is still there after a power cut.
2. A saved entry is never rewritten, even when a better clock reading arrives.
3. Events keep their recorded order, whatever any clock said.
4. Time with the recorder off is shown as unknown, and is never credited as rest.
5. Whatever the options, if the readings in use are true, everything happened within the bounds shown for it. That includes each day's recorded driving and rest.
6. If all readings are true, the vote sets none aside.
7. No drive or rest has a wider length than it would have with no readings.
8. A reading wholly outside the trusted days has no say in any time shown, or in which other readings stand. One that lies inside them even for a millisecond is kept whole, and the dates themselves place no entry.
9. With `--lapse DURATION`, no time is credited as driving or rest that lies more than DURATION of elapsed time after the duty was last given, whatever the drift. If an entry comes later than that, all of the time since the entry before it is `unknown (duty not repeated)`, unless it's already unknown for another reason. Heartbeats and clock readings don't renew a duty, and giving it again doesn't count backward.
10. Every stretch of driving or unknown time belongs to exactly one shift.
11. If the readings in use are true, a shift's `over`, `within` and `within so far` are true, however the unknown time was really spent.
12. `--ready` only adds its line, and changes no other output, warning or exit code. It never calls a driver ready if the last duty given is driving, or if the end of the log can't be read. If the readings in use are true, the time that it calls rested was all recorded as rest, with no break, up to the log's last entry.

## Other rules

### Recording
- A log is one driver's, on one computer.
- Whoever may write to `recorder.sock` in the log's folder may add entries, so the folder's permissions and the umask decide whom the recorder trusts.
- The recorder counts as off from a startup's last entry until the next start. It also does if the computer slept for half a second or more, if it went over 20 seconds without running, or if its elapsed time went back. Each of these makes it forget the duty.
- An entry has the time when its command was run, or that of the entry before it if that's later. So of two overlapping commands, the one that reaches the recorder last wins. A heartbeat is held back until the waiting commands have been answered, so it doesn't move them.
- A recorder that's stopped while commands are waiting saves no stop entry, and those that it hasn't answered fail.
- A request that takes over 10 seconds to reach the recorder is refused, and the duty is forgotten. One that can't be read, or isn't whole 2 seconds after the recorder turns to it, is refused too, but the duty stands.
- A clock reading needs a UTC offset, and has to lie in the years 1970 to 9999, accuracy included. One that had to wait is moved on to its entry's time. It's widened by a tenth of the wait each way, and by two more seconds if the recorder was off for some of it.
- A recorder that can't save an entry exits with 1. So does one whose socket has been removed or replaced, in place of saving its next heartbeat or its stop.

### Reading the log
- The time around a damaged or missing entry is unknown, up to the next duty. There's no warning of what looks like a power cut: a file that's cut short, up to 192 unreadable bytes at a file's end, which is a line or two, or an empty newest file. Any other empty file gets one.
- The oldest files may be archived with no warning. The newest has to stay, since it gives the next startup its number.

### Clock readings and times
- In the vote's first round, of two readings in a startup that can't both be true, the one that contradicts more of that startup's readings loses, and in a tie both do. Those that stand are the voters. In the second, every reading in the log, voter or not, scores one for each voter that it contradicts. Of any two that can't both be true, the one with the higher score is set aside, and in a tie both are. Only this round sets readings aside.
- The vote rounds the drift just once for all the time that the recorder was on between two readings. So readings that outrun the drift contradict each other, however close together they come. But a stretch's start and end can be a millisecond less sure for each reading or change of status on the way from the reading that places it.
- Readings outside the trusted days get one warning in all, with their number and the first and last of their entries. They're counted over the whole log, whichever days are listed.
- The 366 days between neighboring readings are counted from the first's latest time to the second's earliest. Both stay in use, and a truck that really stood for that long gets the warning too.
- The two seconds that are allowed for sleep cover all of it, however often the computer slept, between two entries that survive or between a boot and the first of them. If the clock that times sleep is dead, the kernel may not count it at all, and then the recorder can't see it.

### Days and shifts
- Time before the log begins and after it ends is unknown. The time after its last entry is in no shift.
- Driving with no earliest or no latest time counts toward the most of every day that it could fall on.
- A day's range adds up each stretch's own, so it can be wider than it has to be.
- A stretch that lasted no time still counts in a shift. It interrupts a rest, and can be the first or last driving of a span. So a log that opens with a start and then a long rest has a shift before that rest, however short.
- Shifts are judged, and chosen by `--from` and `--to`, before any rounding. A shift whose latest end is exactly midnight reaches the day that begins then. A limit or a pause is taken exactly, even if it has a fraction of a millisecond.
- A `--break` that's longer than `--long-rest` is a wrong command line even if one of them is the default, and that error names both. Of several faults, the error names the first.
- `--ready` goes by the last duty among the entries that survive, even if it has lapsed or the recorder has been off since, and counts from the `rest` itself, even in a log with no driving. It compares the rest's shortest length with `--long-rest`, and only then rounds the time rested down to whole seconds, and what's to go and `until` up. Even a blank or repeated line makes the end of the log unreadable, but a good entry that only lacks its line break doesn't.
