# Notes

## Open questions about the spec
- **What if two trusted readings can't both be true?** The one that contradicts more readings is set aside, and in a tie both are. The office is warned, and the log keeps them all.
- **Does a duty carry over a power cut?** It doesn't. The time after a start is unknown until the recorder is told the duty again, since the driver may have set off while it was down.
- **Where does a day begin?** At midnight in a time zone that the office names, or else in UTC.
- **How good is the elapsed time?** It's taken to be right to 100 parts in a million, unless the office gives another figure.
- **Can drivers share a truck?** The spec speaks of one driver, so a log is one driver's, on one computer.

## Rules that must always hold
1. An entry that the recorder said it saved is still there after a power cut.
2. A saved entry is never rewritten, even when a better clock reading arrives.
3. Events keep their recorded order, whatever any clock said.
4. Time with the recorder off is shown as unknown, and is never credited as rest.
5. What happened really did happen between the earliest and the latest time shown for it.
6. A day's recorded driving and rest are never less than the least shown, nor more than the most.
