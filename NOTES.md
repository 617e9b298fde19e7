# Notes

## Rules that must always hold
1. Every offset change that I supply in the span is tried just before, at and just after its instant. So is every month end in the span, with its leap days, short months and year ends.
2. I'm told if the periods that my function gave have a gap or an overlap, or if its next occurrence isn't later than the instant that was asked about. No failure is left out of the report, even when no trap can be blamed for it.
3. With a cadence, if an instant is missed or not due in the days around any trap, the check fails.
4. A reminder for 1 to 31 days or a month from now can't pass if it fails on landing in the time that a change in the span skips or repeats.
5. I get no false alarm, whatever the zone's rules. Periods that tile and occurrences that advance and stay put pass, if they keep any cadence that I gave. So does a reminder that keeps its cadence up to and including its end, and then stops.
6. Time that the check saw covered is never called a gap.
7. A trap is blamed only when its matching ordinary case passed.
8. An ordinary day really is ordinary: it has no clock change, month end or leap day.
9. If I choose a number of weeks, it moves just the near controls. Each is then that many weeks from its trap, on the same weekday and at the same local time, unless that would break rule 8. Then the case keeps its usual control.

## Other rules
- Month ends go by the local clock's years. A clock change is tried if it's within three days of the span in UTC, so that none is left out by either local or UTC years.
- A span lies within the years 1 to 9998, since cases and controls look past its ends.
- A function is also asked about instants outside the span. A control may fall up to a month before it or a year after it, a relative schedule is asked from up to 31 days before that, and a period's ends are followed anywhere in the years 0 to 9999.
- An offset more than 26 hours from UTC is refused, and so are two different offsets for one instant. The same change given twice counts once.
- Time is called a gap only if the function was seen to go straight from the period before it to the one after, and no period given in that check covers any of it, even one that was given to an instant that it doesn't hold. Otherwise its first instant is reported as outside its period. The same goes for time between the periods of a trial that passed, which is in doubt.
- A case reports only the first fault that it finds: near its trap, then on landing, and then far off.
- A landing is compared only with the landing on its near control. If the days around that control fail too, as they do for a reminder that's two weeks ahead, that's an ordinary fault, and the change can still be blamed.
- If no instant would land on a control, as a month before 29 March 2026, it counts as one that couldn't be found.
- For blame, a month from now keeps the day of the month. A fault on a day that the next month lacks is left to that month end.
- A control in which the schedule runs out of occurrences hasn't passed. It counts as one that couldn't be found.
- No trap is blamed for an incident in which a case failed near its boundary, and its control failed too or couldn't be found. Nor is one blamed for a far-off fault outside the span.
- The periods that a gap shows are the ones on each side of it. An instant that's missed or not due shows none, so a month end can be blamed for it in quarters or years too.
- A report's text shows three examples under each heading, and counts the rest. Under "On ordinary days", faults that read the same are shown and counted once, though `ordinary_faults` has one for each control that found them.
- An answer that passes over several due instants has missed the one that it should have given, which is the nearest to the instant asked about.
- If an end and a start are both missed or not due at one instant, the answer for the earlier instant is reported.
- A time that the clock jumps past, but shows after it goes back, isn't a skipped time.
- A cadence's dates go on past the year 9999 and before the year 0. So a last period that's cut short within 9999 has an end that's not due.
- A chosen week is ordinary unless a local day that its control would probe is the first or last of a month, or has a clock change. A change counts for every day whose times it skips or repeats, and one at midnight counts for both days.
- If a plan is given a number of weeks twice, only the later one counts.
