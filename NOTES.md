# Notes

## Open questions
- **Is a period a label or a stretch of time?** It's taken to be a start and an exclusive end, since labels such as "2024-W01" can't show a gap.
- **Whose years make up the span?** A clock change is in the span if it is in UTC, or on the local clock just before or after it, so that no reading leaves one out.
- **Is it a fault for a reminder to fire twice in a repeated hour, or not at all in a skipped one?** It's taken not to be. Both advance, and both are right for an hourly job.

## Rules that must always hold
1. Every offset change that I supply in the span is tried just before, at and just after its instant.
2. Every month end in the span is tried, with its leap days, short months and year ends.
3. If the periods that my function gave have a gap or an overlap, I'm told. If they tile, I get no false alarm.
4. If my next occurrence isn't later than the instant that was asked about, I'm told.
5. A trap is blamed only when its matching ordinary case passed.
6. An ordinary day really is ordinary: it has no clock change, month end or leap day.
7. No failure is left out of the report, even when no trap can be blamed for it.
