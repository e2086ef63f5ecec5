# Notes

## Open questions about the spec
**Should `--ready` ask for rest to be given again when the log ends in a clean stop?** The last stretch is then a rest, so today the line is `Ready`, or gives an `until`. But that time won't come, since the next start begins the count afresh.

## Rules that must always hold
1. An entry that the recorder said it saved is still there after a power cut.
2. A saved entry is never rewritten, even when a better clock reading arrives.
3. Events keep their recorded order, whatever any clock said.
4. Time with the recorder off is shown as unknown, and is never credited as rest.
5. Whatever the options, if the readings in use are true, everything happened within the bounds shown for it.
6. A day's recorded driving and rest are never less than the least shown, nor more than the most.
7. With `--lapse`, no time is credited as driving or rest that lies more than DURATION of elapsed time after the duty was last given.
8. A reading wholly outside the trusted days has no say in any time shown, or in which other readings stand.
9. If the readings in use are true, a shift's `over`, `within` and `within so far` are true, however the unknown time was really spent.
10. Every stretch of driving or unknown time belongs to exactly one shift.
11. `--ready` only adds its line. The rest of the output, the warnings and the exit code are the same without it.
12. A driver whose last duty given is driving is never called ready.
13. If the readings in use are true, the time that `--ready` calls rested was all recorded as rest, with no break, up to the log's last entry.
14. Nobody is called ready when the end of the log can't be read.
15. If all readings are true, the vote sets none aside.
16. No drive or rest has a wider length than it would have with no readings.

## Other rules
- A log is one driver's, on one computer.
- A day begins at midnight in the time zone that the office names, or else in UTC.
- Elapsed time is taken to be right to 100 parts in a million, unless the office gives another figure.
- Where the recorder was on throughout a stretch, its length lies within its whole elapsed time, give or take the drift, rounded outward to milliseconds. When it began and ended can still be a millisecond less sure for each reading or change of status on the way from the reading that places it.
- The vote also rounds the drift just once for all the time that the recorder was on between two readings. So readings that outrun the drift contradict each other, however close together they come.
- The kernel's count of sleep is taken to be right to two seconds in all, however often the computer slept, between two entries that survive or between a boot and the first of them. That's allowed for wherever the recorder was off or entries are lost. If the clock that times sleep is dead, the kernel may not count it at all, and then the recorder can't see it.
- The vote has two rounds. The first is held within each startup, among its own readings: of two that can't both be true, the one that contradicts more of them loses, and in a tie both do. Those that stand are the voters. Then every reading in the log, voter or not, scores one for each voter that it contradicts. Of any two that can't both be true, the one with the higher score is set aside, and in a tie both are. Only this round sets readings aside. The office is warned, and the log keeps them all.
- Two readings in use, with none in use between them, get a warning if the second's earliest time is over 366 days after the first's latest. Both stay in use. A truck that really stood for that long gets the warning too.
- A reading that lies wholly outside the trusted days is set aside before the vote, and its entry counts as a heartbeat. One that lies inside them even for a millisecond is kept whole. The dates themselves place no entry.
- Readings outside the trusted days get one warning in all, with their number and the first and last of their entries. They're counted over the whole log, whichever days `report` or `shifts` lists.
- A duty doesn't carry over a power cut. The time after a start is unknown until the duty is given again, since the driver may have set off while the recorder was down.
- With `--lapse`, the time between two neighboring entries counts as driving or rest only if the later one's elapsed time is at most DURATION after that of the entry that last gave the duty. Drift plays no part. Otherwise all of that time is `unknown (duty not repeated)`, with no warning, unless it's already unknown for another reason.
- A duty that's given again counts from then on, and not backward. Heartbeats and clock readings don't renew it.
- Of two overlapping commands, the one that reaches the recorder last wins, even if it was run first.
- The time from a startup's last entry to a power cut is unknown, like the time off that follows it.
- The recorder counts as off if the computer slept for half a second or more, if it went over 20 seconds without running, or if its elapsed time went back. It then forgets the duty.
- An entry has the time when its command was run, or that of the entry before it if that's later. A heartbeat is held back until the waiting commands have been answered, so it doesn't move them.
- A recorder that's stopped while commands are waiting saves no stop entry, and those that it hasn't answered fail. The time from its last entry is unknown.
- A clock reading that had to wait is moved on to its entry's time. It's widened by a tenth of the wait each way, and by two more seconds if the recorder was off for some of it.
- A request that takes over 10 seconds to reach the recorder is refused, and the duty is forgotten. One that can't be read, or isn't whole 2 seconds after the recorder turns to it, is refused too, but the duty stands.
- A recorder that can't save an entry exits with 1. So does one whose socket has been removed or replaced, in place of saving its next heartbeat or its stop.
- Whoever may write to `recorder.sock` in the log's folder may add entries, so the folder's permissions and the umask decide whom it trusts.
- A clock reading needs a UTC offset, and has to lie in the years 1970 to 9999, accuracy included.
- The time around a damaged or missing entry is unknown, up to the next duty. Up to 192 unreadable bytes at the end of a file are taken for a torn write, and get no warning. An empty file gets one, unless it's the newest.
- A file that's cut short gets no warning, since that looks like a power cut, and so does damage to a file's last line or two. The lost time is shown as unknown.
- The oldest files may be archived with no warning. The newest has to stay, since it gives the next startup its number.
- Time before the log begins and after it ends is unknown.
- Driving with no earliest or no latest time counts toward the most of every day that it could fall on, and the report gives its total in a note.
- Ranges are rounded outward to whole seconds. A day's range adds up each stretch's own, so it can be wider than it has to be.
- A stretch that lasted no time still counts in a shift. It interrupts a rest, and can be the first or last driving of a span. So a log that opens with a start and then a long rest has a shift before that rest, however short.
- Shifts are judged, and chosen by `--from` and `--to`, before any rounding. A shift whose latest end is exactly midnight reaches the day that begins then. A limit or a pause is taken exactly, even if it has a fraction of a millisecond.
- The time after the log's last entry is in no shift, and `within so far` says nothing of it.
- A limit or a pause of zero or less is a wrong command line. So is a `--break` that's longer than `--long-rest`, even if one of them is the default, and that error names both. Of several faults, the error names the first.
- For `--ready`, the last duty given is the last one among the entries that survive, even if it has lapsed or the recorder has been off since.
- `--ready` counts from the `rest` itself, even in a log with no driving.
- For `--ready`, even a blank or repeated line after the newest file's last good entry makes the end unreadable. A good entry that only lacks its line break doesn't.
- `--ready` goes by the rest's shortest length, and compares it with `--long-rest` before any rounding. It then rounds the time rested down to whole seconds, and what's to go and `until` up.
