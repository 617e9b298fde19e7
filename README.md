# caltraps

A Stet package that aims date-handling functions at month ends, leap days and clock changes, and says which kind of boundary breaks them.

Add it with `stet add DIR local/caltraps`, where DIR is this folder. Then give it a zone's offset changes, a span of years and your function:

```stet
import local/caltraps { Change, Period, Plan, Rules }
import time

fn instant(text: Str) -> Moment { time.parse(text) else panic("that's a timestamp") }

// The bug: midnight may not have the offset that `at` has.
fn day_of(rules: Rules, at: Moment) -> Period {
  offset = rules.offset_at(at)
  start = (at + offset).round_down(24h) - offset
  Period { start, end: start + 24h }
}

fn main() {
  rules = Rules.new(1h, [
    Change { at: instant("2025-03-30T01:00:00Z"), offset: 2h },
    Change { at: instant("2025-10-26T01:00:00Z"), offset: 1h },
  ])

  report = Plan.new(rules, 2025, 2025).check_periods(at => day_of(rules, at))
  Console.print("{report}")
}
```
```text
Faults were found among 15 cases.

Blamed: skipped local time (1 of 1)
  skipped local time at 2025-03-30T03:00+02:00
    [2025-03-30T00:00+01:00, 2025-03-31T01:00+02:00) overlaps [2025-03-29T23:00+01:00, 2025-03-31T00:00+02:00)
    the ordinary case at 2025-03-16T02:00+01:00 passed
    also failing here: end of a 31-day month

Blamed: repeated local time (1 of 1)
  repeated local time at 2025-10-26T02:00+01:00
    [2025-10-26T00:00+02:00, 2025-10-26T23:00+01:00) overlaps [2025-10-26T01:00+02:00, 2025-10-27T00:00+01:00)
    the ordinary case at 2025-10-12T03:00+02:00 passed
```

In a test, call `report.ensure_passed()`, which fails with the report's text. `stet run demo/main.stet` runs a longer example.

| Call | What it does |
|-|-|
| `Rules.new(first_offset, changes)` | Takes offset changes, in any order. |
| `Rules.from_zone(zone)` | Takes them from a `zone.Zone`, such as one from `tzdata`. |
| `Plan.new(rules, first_year, last_year)` | Builds the cases, which are in `plan.cases`. |
| `plan.check_periods(at => …)` | Checks that each instant is in its `Period`, and that periods meet with no gap or overlap. A period leaves out its end. |
| `plan.check_occurrences(at => …)` | Checks that there is a next occurrence, that it's later, and that it stays the same until it has come. |
| `plan.check_occurrences(schedule, at => …)` | `Schedule { is_relative: true }` is for "a month from now", whose answer moves. With `Schedule { ends }`, the answer may be none from then on. |
| `report.passed()`, `report.blamed()` | Say whether all was well, and which traps are blamed. A function can fail with none blamed. |
| `report.groups`, `.unexplained`, `.ordinary_faults` | Hold the failures by trap, those with no culprit, and those on control days alone or between trials. |

If your function fails, that's reported as a fault. If it may panic, pass `at => tasks.isolated(() => yours(at))`, and in a test call `sim.allow_panics` first.

## How it decides
**Traps** are `skipped_time`, `repeated_time`, `same_offset` (a change that moves no clock), `leap_day`, `short_february`, `short_month` (30 days), `month_end` (31 days) and `year_end`.

**A case** asks about a boundary, a microsecond on each side of it, and every half hour of the days around it. It then asks about the period ends or occurrences that it was given: first those nearby, and if all is well, those far off, such as the end of the week.

**Its control** is the same trial at the same local time and weekday, some weeks away, clear of any clock change or month end.

**Between trials.** If all the cases and controls pass, their periods are compared with one another's, which finds, say, daily periods in the middle of a monthly one.

**Blame.** Failures that touch the same days are one incident, with at most one culprit. Of the traps whose controls passed, that's the one that fails most regularly across the span. This is evidence and not certainty, and a span of several years with a leap year gives the best.

**Whole days.** A fault is off by whole days if it shows one or two periods, and all their starts and ends have the same local time of day. Suppose that a clock change of under 24 hours would be blamed for such a fault, and a month end of any kind could be blamed for the same incident. If the two traps failed the same share of their cases, with passing controls, the month end is blamed, and the clock change is listed as also failing. This applies only to periods.

A function's answers can't always settle the cause, so a clock change can still be blamed for a calendar bug beside it, or the reverse. Checking the function in UTC helps to tell them apart, since no clocks change there. Have the function work in UTC too, and give the plan `Rules.new(0s, [])`.

It samples time, and doesn't know what your function is for. Periods that tile at the wrong hour pass, and so does a reminder that consistently fires twice in a repeated hour or leaves out a day.

## What's proved
- A plan has a case for every supplied change whose UTC year is in the span, and a trial's instants include those just before, at and just after its center. That your function is then called with them is only tested.
- The periods that a trial collected pass exactly when each holds its instant and no two different ones overlap. Those on the two sides of an end then meet exactly. Collecting them is only tested.
- The occurrences that a trial collected pass only if each is later than the instant asked about.
- A trap is blamed only if one of its cases failed while that case's control passed.
- Every failure that was found is in the report's fields, and the report passes exactly when nothing was found.

The last two start from the recorded results. That every case is run, and that a control is recorded as passed only if its trial found nothing, is proved for the demo's functions and only tested for others.

## What's only tested
- Month ends and leap days, against the Gregorian rule for all the years 1 to 9998.
- That controls are ordinary days which match their traps, for three years of every zone in tzdata.
- Which trap gets the blame, on familiar bugs in real zones, and that sound functions pass.
- The rule for whole days, and that one February billing bug gets the same blame as in UTC, in generated zones.
- The report's text.
