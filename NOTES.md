# Notes

## Open questions
- **Should the month end at which a fault lies be blamed before its neighbors?** Monthly periods that give October 30 days are blamed on the end of a 30-day month (UTC, 2025). The ends of September and November both run into the fault, and 2 of 4 is more regular than October's 1 of 6. Preferring the month end at the fault would mend that, but would be wrong when one month's bug shows at another's end. The ranking is left as you settled it.
- **Should a control have to hold a period's end, or an occurrence, as its case did?** Ten-day periods that all end a second early are blamed on six kinds of trap (New York, 2016 to 2028), since a control that falls inside a period passes. Following such a control's answers further would clear those traps, but would also clear month ends for a monthly period that's wrong at every one.
- **Should ordinary days be searched as far as traps are?** A week that ends an hour early in the middle of July passes, even if a control was given that week, since its end isn't among the days that are tried. Following those ends, or walking the whole span, would find more and take more calls.
- **Should trials be compared even when one has failed?** A clash between two trials shows only once the other faults are mended. Comparing them always would show it sooner, but would often list one bug twice.

## Rules that must always hold
1. Every offset change that I supply in the span is tried just before, at and just after its instant.
2. Every month end in the span is tried, with its leap days, short months and year ends.
3. If the periods that my function gave have a gap or an overlap, I'm told. If they tile, I get no false alarm.
4. If my next occurrence isn't later than the instant that was asked about, I'm told.
5. A trap is blamed only when its matching ordinary case passed.
6. An ordinary day really is ordinary: it has no clock change, month end or leap day.
7. No failure is left out of the report, even when no trap can be blamed for it.

## Other rules
- A period is a start and an exclusive end, and not a label, since labels such as "2024-W01" can't show a gap.
- Month ends go by the local clock's years. A clock change is tried if it's within three days of the span in UTC, so that none is left out by either local or UTC years.
- It's no fault for a reminder to fire twice in a repeated hour, or not at all in a skipped one. Both advance, and both are right for an hourly job.
- A span lies within the years 1 to 9998, since cases and controls look past its ends.
- The year end that opens the span is tried, as well as the one that closes it.
- A function is also asked about instants outside the span. A control may fall up to a month before it or a year after it, and a period's ends are followed anywhere in the years 0 to 9999.
- An offset more than 26 hours from UTC is refused, and so are two different offsets for one instant. The same change given twice counts once.
- If every trial passes, the answers from different trials are compared too. The first overlap or moved occurrence among them is listed under ordinary days, and no trap is blamed for it.
- Time is called a gap only if the function was seen to go straight from the period before it to the one after, and nothing in that trial covers it. Otherwise its first instant is reported as outside its period.
- A case reports only the first fault that it finds.
- A control in which the schedule runs out of occurrences hasn't passed. It counts as one that couldn't be found.
- No trap is blamed for an incident in which a case failed near its boundary, and its control failed too or couldn't be found. Nor is one blamed for a far-off fault outside the span.
- A report's text shows three examples under each heading, and counts the rest.
- A change that keeps the offset counts as a clock change of under 24 hours, in the rule for whole days.
