# caltraps

A Stet package that aims date-handling functions at month ends, leap days and clock changes, and says which kind of boundary breaks them.

Add it with `stet add DIR local/caltraps`, where DIR is this folder. Then give it a zone's offset changes, a span of years and your function:

```stet
import local/caltraps { Change, Period, Plan, Rules }
import time

fn instant(text: Str) -> Moment { time.parse(text) else panic("that's a timestamp") }

// The bug: midnight may not have the offset that `at` has.
fn day_of(rules: Rules, at: Moment) -> Period {
  offset = rules.offset_at(at)
  start = (at + offset).round_down(24h) - offset
  Period { start, end: start + 24h }
}

fn main() {
  rules = Rules.new(1h, [
    Change { at: instant("2025-03-30T01:00:00Z"), offset: 2h },
    Change { at: instant("2025-10-26T01:00:00Z"), offset: 1h },
  ])

  report = Plan.new(rules, 2025, 2025).check_periods(at => day_of(rules, at))
  Console.print("{report}")
}
```
```text
Faults were found among 15 cases.

Blamed: skipped local time (1 of 1)
  skipped local time at 2025-03-30T03:00+02:00
    [2025-03-30T00:00+01:00, 2025-03-31T01:00+02:00) overlaps [2025-03-29T23:00+01:00, 2025-03-31T00:00+02:00)
    the ordinary case at 2025-03-16T02:00+01:00 passed
    also failing here: end of a 31-day month

Blamed: repeated local time (1 of 1)
  repeated local time at 2025-10-26T02:00+01:00
    [2025-10-26T00:00+02:00, 2025-10-26T23:00+01:00) overlaps [2025-10-26T01:00+02:00, 2025-10-27T00:00+01:00)
    the ordinary case at 2025-10-12T03:00+02:00 passed
```

In a test, call `report.ensure_passed()`, which fails with the report's text. `stet run demo/main.stet` runs a longer example.

| Call | What it does |
|-|-|
| `Rules.new(first_offset, changes)` | Takes offset changes, in any order. |
| `Rules.from_zone(zone)` | Takes them from a `zone.Zone`, such as one from `tzdata`. |
| `Plan.new(rules, first_year, last_year)` | Builds the cases, which are in `plan.cases`. |
| `plan.check_periods(at => …)` | Checks that each instant is in its `Period`, and that periods meet with no gap or overlap. A period leaves out its end. |
| `plan.check_occurrences(at => …)` | Checks that there is a next occurrence, that it's later, and that it stays the same until it has come. |
| `plan.check_occurrences(schedule, at => …)` | `Schedule { is_relative: true }` is for "a month from now", whose answer moves (see Landings). With `Schedule { ends }`, the answer may be none from then on. So without a cadence, `ends` must be no later than the last occurrence. |
| `plan.with_control_weeks(weeks)` | Gives a plan whose ordinary cases are 1, 2 or 3 weeks after their traps, or with -1, -2 or -3, before them. Any other number fails with `InvalidControlWeeks`. Call it before `with_cadence`. See Limits. |
| `plan.with_cadence(cadence)` | Gives a plan whose two checks also hold your function to a cadence. See below. |
| `report.passed()`, `report.blamed()` | Say whether all was well, and which traps are blamed. A function can fail with none blamed. |
| `report.groups`, `.unexplained`, `.ordinary_faults` | Hold the failures by trap, those with no culprit, and those on control days alone or outside any trial. |

If your function fails, that's reported as a fault. If it may panic, pass `at => tasks.isolated(() => yours(at))`, and in a test call `sim.allow_panics` first.

## Cadences
A cadence says when your function is meant to come round: a local time of day, on every day, one weekday or one day of the month. With the zone's rules, it gives the **due instants**.

```stet
import local/caltraps { Cadence, Plan, Rules }
import time
import tzdata

// The bug: the clock may show 02:30 twice in a day, or not at all.
fn next_reminder(rules: Rules, at: Moment) -> Moment? {
  var next = at.round_down(30m)
  loop {
    next += 30m
    clock = time.time_of_day(next + rules.offset_at(next))
    if clock.hour == 2 and clock.minute == 30 { return next }
  }
}

fn main() {
  rules = Rules.from_zone(tzdata.load("Europe/Berlin") else panic("tzdata has Berlin"))
  plan = Plan.new(rules, 2025, 2025).with_cadence(Cadence.daily(2h + 30m))
  Console.print("{plan.check_occurrences(at => next_reminder(rules, at))}")
}
```
```text
Faults were found among 15 cases.

Blamed: skipped local time (1 of 1)
  skipped local time at 2025-03-30T03:00+02:00
    the function missed 2025-03-30T03:30+02:00, and gave 2025-03-31T02:30+02:00
    the ordinary case at 2025-03-16T02:00+01:00 passed

Blamed: repeated local time (1 of 1)
  repeated local time at 2025-10-26T02:00+01:00
    the function gave 2025-10-26T02:30+01:00, which isn't due, but 2025-10-27T02:30+01:00 is
    the ordinary case at 2025-10-12T03:00+02:00 passed
```

| Cadence | When it's due |
|-|-|
| `Cadence.daily(2h + 30m)` | Every day at 02:30. |
| `Cadence.weekly(:sunday, 0s)` | Sundays at 00:00. |
| `Cadence.monthly(31, 9h)` | The 31st at 09:00. Add `months: [1, 4, 7, 10]` for quarters, or one month for years. |

Three choices settle the odd dates, as in `Cadence.daily(2h + 30m, skipped: :omit, repeated: :each)`. Due instants that coincide count once.

| Choice | For | Default | Others |
|-|-|-|-|
| `missing` | a day that a chosen month lacks | `:last_day` | `:next_first` (the next month's first), `:omit` |
| `skipped` | a time that the clock never shows | `:shift` (read it with the offset before the first jump past it) | `:jump` (that jump's instant), `:omit` |
| `repeated` | a time that's shown more than once | `:first` | `:last`, `:each` |

A time that's negative or 24 hours or more, a day or month out of range, and a cadence with no dates fail with a `CadenceError` that says why.

After `plan.with_cadence(cadence)`:
- `check_periods(at => …)` also checks that each period runs from the last due instant at or before the instant asked about to the first one after it.
- `check_occurrences(at => …)` also checks that each occurrence is the first due instant after the instant asked about. With `check_occurrences(ends, at => …)`, the answer may be none whenever that due instant is later than `ends`, so you can give a closing date. One that's due exactly at `ends` must still be given, and so must one that an earlier answer promised. It takes no `Schedule`, so it can't be relative.

An instant is **missed** if an answer passes over it, and the fault lies at that due instant. An occurrence, start or end is **not due** if it's nearer than the due one, and the fault lies at the given instant. Both faults show both instants. A near trial or control counts only those that lie within its days, and a far one counts all within the local years 0 to 9999. A trial reports any other kind of fault first, and otherwise the earliest of these.

## How it decides
**Traps** are `skipped_time`, `repeated_time`, `same_offset` (a change that moves no clock), `leap_day`, `short_february`, `short_month` (30 days), `month_end` (31 days) and `year_end`.

**A case** asks about a boundary, a microsecond on each side of it, and every half hour of the days around it. It then asks about the period ends or occurrences that it was given: first those nearby, and if all is well, those far off, such as the end of the week. With a cadence, it also asks about each due instant in those days, and when it looks far off, the instant just before them.

**Its control** is the same trial at the same local time and weekday, some weeks away, clear of any clock change or month end. A case has a near control, and a far one that's tried if it fails far off. It's then blamed only if both passed. A failure's `control_reach` says which one it shows.

**The near control** is usually two weeks after its trap. After `plan.with_control_weeks(weeks)`, it's that many weeks away, in the trap's month or not. But if a day that it would probe is the first or last of a month, or has a clock change, that week isn't ordinary, and the case keeps its usual control. `plan.cases` and the report's text show the one that's used.

**Landings.** A clock change breaks a relative schedule where its answer lands. So it's also asked from each of the 31 days before each change, at both ends of the local times that the change skips or repeats, and each half hour of them. If over half of those answers are the same 1 to 31 days ahead, or a month ahead, that's its distance. The change and its near control are then each tried from the instants whose answers would land on them, and such a failure has `is_landing` set. If the cases and controls all pass, the first fault from any of the 31 days is listed under ordinary days, with no trap blamed.

**Gaps.** Time is called a gap only if no period given in that check, to a case or a control, covers any of it. Where that's in doubt, its first instant is reported as outside its period.

**Between trials.** If all the cases and controls pass, their answers are compared with one another's, which finds, say, daily periods in the middle of a monthly one, or a monthly reminder that moves in the middle of the month.

**Blame.** Failures that touch the same days are one incident, with at most one culprit. Of the traps whose controls passed, that's the one that fails most regularly across the span. This is evidence and not certainty, and a span of several years with a leap year gives the best. A trap that's blamed for only some of its cases may be a bystander, so look at where the fault itself lies.

**Whole days.** A fault is off by whole days if it shows one or two periods, and all their starts and ends have the same local time of day. So is an instant that's missed or not due, in either check, if the given and the due instant have the same local time of day. Suppose that a clock change of under 24 hours would be blamed for such a fault, and a month end of any kind could be blamed for the same incident. If the two traps failed the same share of their cases, with passing controls, the month end is blamed, and the clock change is listed as also failing. A change that keeps the offset counts here as a clock change of under 24 hours.

## Limits
A function's answers can't always settle the cause, so a clock change can still be blamed for a calendar bug beside it, or the reverse. Checking the function in UTC helps to tell them apart, since no clocks change there. Have the function work in UTC too, and give the plan `Rules.new(0s, [])`.

- **It samples time,** and without a cadence it doesn't know what your function is for. Periods that tile at the wrong hour then pass, and so does a reminder that consistently fires twice in a repeated hour or leaves out a day.
- **Landings are only aimed from 1 to 31 days or one month away.** A relative schedule of any other distance, such as six weeks or a year, may pass though every clock change breaks it. One whose distance varies within 31 days fails, but the change may not be blamed. And in a single year, a month end can take the blame if the reminder is asked on it: "a week from now" in New York in 2026 fails on 1 March, and blames February.
- **Ordinary days aren't searched as far as traps are.** A week that ends an hour early in the middle of July passes, since its end isn't among the days that are tried.
- **The trap that fails most regularly is blamed, even if the fault lies at another.** Monthly periods that give October 30 days are blamed on the end of a 30-day month (UTC, 2025), since the ends of September and November both run into the fault.
- **Quarters and years hold too many traps to tell apart.** Where a month end of any kind would be blamed for a fault that shows periods, and each lasts more than 63 times 24 hours, no trap is blamed. The incident is in `report.unexplained`, with that failure as its `too_long`, and its text says why. Try the function in UTC: if it passes there, suspect the clock changes, and otherwise the calendar.
- **A control needn't hold a period's end or an occurrence,** so it can pass though all of them are wrong. Ten-day periods that all end a second early are blamed on six kinds of trap (New York, 2016 to 2028).
- **When a fault falls on a trap's own ordinary day, a bystander may be blamed.** Billing from the 15th in 24-hour days (New York, 2026) blames a 30-day month for the gap that the autumn clock change causes, since that change is compared with 15 November. If you know where your periods turn, move the comparison. With -2, only skipped and repeated local time are blamed here. Another number may give another blame.
  ```stet
  plan = Plan.new(rules, 2026, 2026).with_control_weeks(-2)
  ```
- **A failing check keeps each period that it was given,** to hold gaps against. That only matters for short periods that are all broken over thousands of years: minutes over the years 1 to 9998 take about 2 GB.
- **A clash between trials shows only once the other faults are mended.** Just the first is listed, under ordinary days, and no trap is blamed for it.

## What's proved
Here, the **days around** a trap or its control are the 25 hours on each side of it, plus any time that the trap skips, repeats or adds as a leap day.

**The plan**
- Rules are refused only for an offset over 26 hours or for two offsets at one instant. Otherwise they hold just the changes that you supplied.
- There's a case for every supplied change whose UTC year is in the span.
- There's a case of the right kind for every month end in the span, and for the year end that opens it. It's at the instant when the local clock first leaves that month.
- A control has its trap's weekday and local time. For a clock change, that's the time that the clock was about to show.
- The days around a control have no clock change, and don't touch the first or last day of a month. Unless it's at a week that you chose, they also lie from the 2nd to the 27th, over two days from any clock change.
- A number of weeks is refused exactly when it isn't 1, 2, 3, -1, -2 or -3. It changes nothing in a plan but the near controls.
- A near control is at the week that you chose whenever none of the dates that it would try there starts or ends a month, or has a clock change.

**The checks**
- Your function is asked just before, at and just after each case's instant, even if it fails.
- If `check_periods` passes, then those instants, and each half hour of the days around them, are in their periods. Each of those periods is met exactly by the one before and the one after, within the years 0 to 9999.
- If `check_occurrences` passes, then each of those instants has a later occurrence, and so has that occurrence if it's in the years 0 to 9999. There may be none only once the schedule has ended.
- Take a clock change's case, and the instants whose local time, some number of days from 1 to 31 later, is one that the change skips or repeats. A relative schedule can't pass if there are such instants and it goes wrong at them all.
- A case or control judges every answer that it gets. Each period must hold its instant and overlap no other in that trial, and each occurrence must be later than the instant asked about.
- There are no false alarms. For each failed case and each ordinary fault in a report, your function really goes wrong. It fails, leaves the instant out of its period, gives periods that overlap, breaks your cadence, or gives an occurrence that's missing, isn't later or moved before it had come.
- Each trial keeps all the time that its periods cover, and no gap in a report, even a control's, touches time that any trial kept.
- At a reported gap, your function really goes straight from the period before it to the one after. But it may still have periods inside that gap, on days that the check didn't ask about.

**The report**
- A trap is blamed only if one of its cases found the listed fault, and that case's control passed. That doesn't prove that the trap caused the fault (see Limits).
- At each half hour of the days around that control, your function really gives a period that holds the instant, or a later occurrence. If the case failed far off, this goes for both of its controls. If it failed on landing, the control was asked from other days, and which those are is only tested. So is that a near control also checks your cadence.
- No month end is blamed for a fault whose periods all last more than 63 times 24 hours.
- One failure never hides another case's. A case is listed whenever the periods at its half hours don't tile or the occurrences don't advance.
- Each case's first fault is kept for the report, and so is its near control's if the days around the trap were sound. A gap may be reported as its first instant being outside its period.
- The report passes exactly when nothing was found, and `ensure_passed` fails exactly when it doesn't pass.

**Cadences.** Which dates a cadence has is only tested, and so is that `with_cadence` hands your cadence to the checks unchanged. Given those:
- A cadence is refused exactly when its time, day or a month is out of range, or no chosen month can give a date.
- The due instants follow your choices for skipped and repeated times exactly, whatever the zone's rules.
- If a check with a cadence passes, your function gives the due occurrence, or the due start and end, just before, at and just after each trap, and at each half hour and each due instant of the days around it. It may still give none from the last instant that's due by `ends`, and faults outside the local years 0 to 9999 aren't counted.
- A function that keeps its cadence gets no false alarm, even if it stops after `ends`: an occurrence is only said to be lacking if one is due by then, or was promised. If an instant is reported as missed or not due, your function really gives the one instant where the other is due. The search for a due instant stops at about 7000 BC and AD 11000, and if it finds none, the report shows that limit as due.
- Without a cadence, nothing is reported as missed or not due.

**Where the proofs stop.** Only the days around a control are proved ordinary. A long period there, such as a quarter, can still reach a trap, fail the control and move the blame to a bystander.

The proofs are about checks that return, so they say nothing if your function panics. They hold for any function that always gives the same answer, or the same failure, for an instant: proved.stet has them proved for an unknown function of that kind. The proofs of what's asked watch one helper, `ask_once`, through which the package makes all its calls.

## What's only tested
- That a control is found wherever the coming months have a calm day, on generated rules and for three years of every zone in tzdata. With no number of weeks, the proof would allow a plan with no controls.
- That a case whose chosen week isn't ordinary has the same control as with no number, on generated rules.
- Each clock change's kind and width, and the cases for changes within three days outside the span, on generated rules.
- That `Rules.from_zone` gives a zone's offsets, for every zone in tzdata.
- That no period given in a check covers a reported gap, from end to end, on generated periods and with functions that keep state.
- That an overlap between the periods of different trials is found, on generated periods.
- That a check fails if an occurrence moves before it has come, within a trial or between trials, on generated schedules.
- Which dates a cadence has, for every day of the month and each choice for a missing day, and that the cadence you gave reaches the check.
- That one instant which is missed or not due anywhere in a trap's days fails both checks, on generated rules and at the very ends of those days.
- That a reminder fails if it stops before an instant that's due by `ends`, on generated rules.
- Which of several such faults a trial reports, and that a near trial or control counts just those in its days.
- Telling a relative schedule's distance, and trying a change and its control from that far away, on familiar bugs in real zones.
- That a reminder also fails on landing if it counts a month or days of 24 hours, or if another change leaves only part of the time skipped or repeated, on generated rules.
- Functions that keep state or use ports: one bad answer is reported whichever call gives it, and so is a panic in isolation.
- Which of an incident's traps gets the blame, on familiar bugs in real zones.
- The rule for whole days, and that one February billing bug gets the same blame as in UTC, in generated zones.
- That a check returns the trials' report unchanged if it has any fault.
- That checks of thousands of cases finish in good time.
- The report's text.
