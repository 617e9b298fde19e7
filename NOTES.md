# Notes

## Rules that must always hold
1. Every offset change that I supply in the span is tried just before, at and just after its instant.
2. Every month end in the span is tried, with its leap days, short months and year ends.
3. If the periods that my function gave have a gap or an overlap, I'm told. If they tile, I get no false alarm.
4. If my next occurrence isn't later than the instant that was asked about, I'm told.
5. A trap is blamed only when its matching ordinary case passed.
6. An ordinary day really is ordinary: it has no clock change, month end or leap day.
7. No failure is left out of the report, even when no trap can be blamed for it.

## Other rules
- A period is a start and an exclusive end, and not a label, since labels such as "2024-W01" can't show a gap.
- Month ends go by the local clock's years. A clock change is tried if it's within three days of the span in UTC, so that none is left out by either local or UTC years.
- It's no fault for a reminder to fire twice in a repeated hour, or not at all in a skipped one. Both advance, and both are right for an hourly job.
- A span lies within the years 1 to 9998, since cases and controls look past its ends.
- The year end that opens the span is tried, as well as the one that closes it.
- A function is also asked about instants outside the span. A control may fall up to a month before it or a year after it, and a period's ends are followed anywhere in the years 0 to 9999.
- An offset more than 26 hours from UTC is refused, and so are two different offsets for one instant. The same change given twice counts once.
- If every trial passes, the answers from different trials are compared too. The first overlap or moved occurrence among them is listed under ordinary days, and no trap is blamed for it.
- A case reports only the first fault that it finds.
- A case that fails far off is blamed only if both its near control and its far one passed.
- A control in which the schedule runs out of occurrences hasn't passed. It counts as one that couldn't be found.
- No trap is blamed for an incident in which a case failed near its boundary, and its control failed too or couldn't be found. Nor is one blamed for a far-off fault outside the span.
- A report's text shows three examples under each heading, and counts the rest.
- A change that keeps the offset counts as a clock change of under 24 hours, in the rule for whole days.
