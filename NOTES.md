# Notes

## Rules that must always hold
1. Every offset change that I supply in the span is tried just before, at and just after its instant. So is every month end in the span, with its leap days, short months and year ends.
2. I'm told if the periods that my function gave have a gap or an overlap, or if its next occurrence isn't later than the instant that was asked about. No failure is left out of the report, even when no trap can be blamed for it.
3. With a cadence, if an instant is missed or not due in the days around any trap, the check fails.
4. A reminder for 1 to 31 days or a month from now can't pass if it fails on landing in the time that a change in the span skips or repeats.
5. I get no false alarm, whatever the zone's rules. Periods that tile and occurrences that advance and stay put pass, if they keep any cadence that I gave. So does a reminder that keeps its cadence up to and including its end, and then stops.
6. Time that the check saw covered is never called a gap.
7. A trap is blamed only when its matching ordinary case passed.
8. An ordinary day really is ordinary: it has no clock change, month end or leap day.
9. If I choose a number of weeks, it moves just the near controls. Each is then that many weeks from its trap, on the same weekday and at the same local time, unless that would break rule 8. Then the case keeps its usual control.

## Other rules
### Plans
- An offset more than 26 hours from UTC is refused, and so are two different offsets for one instant. The same change given twice counts once.
- A span lies within the years 1 to 9998, since cases and controls look past its ends.
- A month end is the instant when the local clock first leaves that month, and goes by the local clock's years. A clock change is tried if it's within three days of the span in UTC, so that none is left out by either local or UTC years.
- A control may fall up to a month before the span or a year after it, and a relative schedule is asked from up to 31 days before that.
- A clock change's control is at the time that the clock was about to show.
- A usual control's days lie from the 2nd to the 27th, over two days from any clock change.
- A chosen week is ordinary, in the trap's month or not, unless a local day that its control would probe is the first or last of a month, or has a clock change. A change counts for every day whose times it skips or repeats, and one at midnight counts for both days.
- If a plan is given a number of weeks twice, only the later one counts.

### Faults
- A case reports only the first fault that it finds: near its trap, then on landing, and then far off.
- Where a gap is in doubt, its first instant is reported as outside its period. A period counts against a gap even if it was given to an instant that it doesn't hold, and so does the time between the periods of a trial that passed.
- A report's text shows three examples under each heading, and counts the rest. Under "On ordinary days", faults that read the same are shown and counted once, though `ordinary_faults` has one for each control that found them.

### Landings
- A relative schedule is asked from each of the 31 days before each change, at both ends of the local times that the change skips or repeats, and each half hour of them. If over half of the answers are the same 1 to 31 days ahead, or a month ahead, that's its distance. If all the cases and controls pass, the first fault from those days is an ordinary fault.
- A landing is compared only with the landing on its near control. If the days around that control fail too, that's an ordinary fault, and the change can still be blamed.
- For blame, a month from now keeps the day of the month. A fault on a day that the next month lacks is left to that month end.

### Blame
- No trap is blamed for an incident in which a case failed near its boundary, and its control failed too or couldn't be found. Nor is one blamed for a far-off fault outside the span.
- A control counts as one that couldn't be found if the schedule runs out of occurrences there, or if no instant would land on it, as a month before 29 March 2026.
- A fault is off by whole days if its periods all start and end at one local time of day, or if its given and due instants share one. A clock change of under 24 hours, even one that keeps the offset, yields the blame for such a fault to a month end that could be blamed for that incident, if both traps failed the same share of their cases with passing controls.
- The periods that a gap shows are the ones on each side of it. An instant that's missed or not due shows none, so a month end can be blamed for it in quarters or years too.

### Cadences
- A cadence is refused, with the reason, if its time is negative or 24 hours or more, its day or a month is out of range, or it has no dates.
- Due instants that coincide count once. A time that the clock jumps past, but shows after it goes back, isn't a skipped time.
- A trial also asks about each due instant in its days, and a far one asks about the instant just before those days.
- An answer that passes over due instants has missed the one that's nearest to the instant asked about, and the fault lies there. One that's nearer than the due instant isn't due, and the fault lies at the given instant.
- A near trial counts only such faults as lie within its days. A trial reports any other kind of fault first, and otherwise the earliest of these. If an end and a start are both wrong at one instant, the answer for the earlier instant is reported.
- A cadence's dates go on past the year 9999 and before the year 0. So a last period that's cut short within 9999 has an end that's not due. The search for a due instant stops at about 7000 BC and AD 11000, and if it finds none, the report shows that limit as due.
