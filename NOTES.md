# Notes

## Open questions about the spec
- **What if two trusted readings can't both be true?** The one that contradicts more readings is set aside, and in a tie both are. The office is warned, and the log keeps them all. So a receiver that stays wrong for longer than it was right wins the vote, and the whole log gets its dates.
- **Should a reading that nothing contradicts always be believed?** It is. A power cut may last any time, so if the first boot's readings are all years early, or the last boot's all years late, there's no warning, and the report lists every day between. The alternative is a range of dates that the office allows.
- **Does a duty carry over a power cut?** It doesn't. The time after a start is unknown until the recorder is told the duty again, since the driver may have set off while it was down.
- **Should a duty lapse if it isn't repeated?** It doesn't. If the dashboard dies, or its `drive` fails and isn't called again, the rest before it goes on being credited. The alternative is to show the time as unknown after some minutes with no repeat.
- **Which of two overlapping commands wins?** The one that reaches the recorder last, even if it was run first. The alternative is to refuse one that's older than the last change of duty.
- **Should the office be warned of a file that's cut short?** It isn't, since that looks like a power cut, and so does damage to a file's last line or two. The lost time is shown as unknown. To tell them apart, each startup would have to save where the one before it ended.
- **Where does a day begin?** At midnight in a time zone that the office names, or else in UTC.
- **How good is the elapsed time?** It's taken to be right to 100 parts in a million, unless the office gives another figure.
- **How good is the kernel's count of sleep?** It's taken to be right to two seconds in all, however often the computer slept, between two entries that survive or between a boot and the first of them. That's allowed for wherever the recorder was off or entries are lost. If the clock that times sleep is dead, the kernel may not count it at all, and then the recorder can't see it.
- **Can drivers share a truck?** The spec speaks of one driver, so a log is one driver's, on one computer.

## Rules that must always hold
1. An entry that the recorder said it saved is still there after a power cut.
2. A saved entry is never rewritten, even when a better clock reading arrives.
3. Events keep their recorded order, whatever any clock said.
4. Time with the recorder off is shown as unknown, and is never credited as rest.
5. What happened really did happen between the earliest and the latest time shown for it.
6. A day's recorded driving and rest are never less than the least shown, nor more than the most.

## Other rules
- The time from a startup's last entry to a power cut is unknown, like the time off that follows it.
- The recorder counts as off if the computer slept for half a second or more, if it went over 20 seconds without running, or if its elapsed time went back. It then forgets the duty.
- An entry has the time when its command was run, or that of the entry before it if that's later. A heartbeat is held back until the waiting commands have been answered, so it doesn't move them.
- A recorder that's stopped while commands are waiting saves no stop entry, and those that it hasn't answered fail. The time from its last entry is unknown.
- A clock reading that had to wait is moved on to its entry's time. It's widened by a tenth of the wait each way, and by two more seconds if the recorder was off for some of it.
- A request that takes over 10 seconds to reach the recorder is refused, and the duty is forgotten. One that can't be read, or isn't whole 2 seconds after the recorder turns to it, is refused too, but the duty stands.
- A recorder that can't save an entry exits with 1. So does one whose socket has been removed or replaced, in place of saving its next heartbeat or its stop.
- Whoever may write to `recorder.sock` in the log's folder may add entries, so the folder's permissions and the umask decide whom it trusts.
- A clock reading needs a UTC offset, and has to lie in the years 1970 to 9999, accuracy included.
- The time around a damaged or missing entry is unknown, up to the next duty. Up to 192 unreadable bytes at the end of a file are taken for a torn write, and get no warning. An empty file gets one, unless it's the newest.
- The oldest files may be archived with no warning. The newest has to stay, since it gives the next startup its number.
- Time before the log begins and after it ends is unknown.
- Driving with no earliest or no latest time counts toward the most of every day that it could fall on, and the report gives its total in a note.
- Ranges are rounded outward to whole seconds. A day's range adds up each stretch's own, so it can be wider than it has to be.
