# caltraps

Reporting periods and reminders tend to fail on a few days each year. This Stet package tries your date function on those days, and says which kind of boundary breaks it.

Each kind of boundary is a **trap**. Clock changes are `skipped_time`, `repeated_time` or `same_offset`, which moves no clock. Month ends are `leap_day`, `short_february`, `short_month` (30 days), `month_end` (31 days) or `year_end`.

- A **case** is one such boundary in the years that you choose, such as the clock change on 30 March 2025.
- A **trial** asks your function about an instant, a microsecond on each side of it, and every half hour of the days around it. Those days are the 25 hours on each side, plus any time that the trap skips, repeats or adds as a leap day. The trial then asks about the period ends or occurrences that it was given. A near trial follows them only within those days, and a far trial follows them anywhere.
- A **control** is the same trial on an ordinary day, which has the case's weekday and local time, but no clock change or month end. A report calls it "the ordinary case". The near control is usually two weeks away. A case that fails only in its far trial is also compared with a far control, at least nine weeks later.

## Checking a function
Add the package with `stet add DIR local/caltraps`, where DIR is this folder. Then give it a zone's offset changes, a span of years and your function. If you save this program as src/main.stet, `stet run` prints the report below it.

```stet
import local/caltraps { Change, Period, Plan, Rules }
import time

fn instant(text: Str) -> Moment { time.parse(text) else panic("that's a timestamp") }

// The bug: midnight may not have the offset that `at` has.
fn day_of(rules: Rules, at: Moment) -> Period {
  offset = rules.offset_at(at)
  start = (at + offset).round_down(24h) - offset
  Period { start, end: start + 24h }
}

fn main() {
  rules = Rules.new(1h, [
    Change { at: instant("2025-03-30T01:00:00Z"), offset: 2h },
    Change { at: instant("2025-10-26T01:00:00Z"), offset: 1h },
  ])

  report = Plan.new(rules, 2025, 2025).check_periods(at => day_of(rules, at))
  Console.print("{report}")
}
```
```text
Faults were found among 15 cases.

Blamed: skipped local time (1 of 1)
  skipped local time at 2025-03-30T03:00+02:00
    [2025-03-30T00:00+01:00, 2025-03-31T01:00+02:00) overlaps [2025-03-29T23:00+01:00, 2025-03-31T00:00+02:00)
    the ordinary case at 2025-03-16T02:00+01:00 passed
    also failing here: end of a 31-day month

Blamed: repeated local time (1 of 1)
  repeated local time at 2025-10-26T02:00+01:00
    [2025-10-26T00:00+02:00, 2025-10-26T23:00+01:00) overlaps [2025-10-26T01:00+02:00, 2025-10-27T00:00+01:00)
    the ordinary case at 2025-10-12T03:00+02:00 passed
```

Failures that touch the same days make one incident, and at most one trap is blamed for it. Of the traps whose controls passed, that's the one that fails most regularly. Blame is evidence and not certainty, and a span of several years with a leap year gives the best.

| Call | What it does |
|-|-|
| `Rules.new(first_offset, changes)`, `Rules.from_zone(zone)` | These take a zone's changes from a list in any order, or from a `zone.Zone`, such as one in `tzdata`. |
| `Plan.new(rules, first_year, last_year)` | This builds the cases, which are in `plan.cases`. |
| `plan.check_periods(at => …)` | Each instant has to be in its `Period`, which leaves out its end. Periods have to meet with no gap or overlap. |
| `plan.check_occurrences(at => …)` | There has to be a later occurrence, which stays the same until it has come. |
| `plan.check_occurrences(schedule, at => …)` | With `Schedule { ends }`, the answer may be none from `ends` on, so that has to be no later than the last occurrence. `Schedule { is_relative: true }` is for an answer that moves, such as "a month from now". Each clock change is then also tried from the instants whose answers would **land** on it, and such a failure has `is_landing` set. |
| `plan.with_control_weeks(weeks)` | This puts the near controls 1, 2 or 3 weeks after their traps, or before them if the number is negative. A case keeps its usual control if that week isn't ordinary. Call it before `with_cadence`. |
| `report.passed()`, `report.blamed()` | These say whether all was well, and which traps are blamed. A function can fail with none blamed. |
| `report.ensure_passed()` | This is for tests, and fails with the report's text. |
| `report.groups`, `.unexplained`, `.ordinary_faults` | These hold the incidents by trap, those with no trap blamed, and the faults that are no case's own. |

If your function fails, that's reported as a fault. If it may panic, pass `at => tasks.isolated(() => yours(at))`, and in a test call `sim.allow_panics` first. `stet run demo/main.stet` runs a longer example.

## Cadences
A cadence says at which local time your function is **due**. It can be `Cadence.daily(2h + 30m)`, `Cadence.weekly(:sunday, 0s)` or `Cadence.monthly(31, 9h)`, which takes `months: [1, 4, 7, 10]` for quarters.

After `plan.with_cadence(cadence)`, each period has to run from one due instant to the next, and each occurrence has to be the next due instant. A report says which instant was missed, or was given though it isn't due. With `check_occurrences(ends, at => …)`, the answer may be none once the next due instant is later than `ends`. A schedule with a cadence can't be relative.

Three choices settle the odd dates, as in `Cadence.daily(2h + 30m, skipped: :omit)`.

| Choice | For | Default | Others |
|-|-|-|-|
| `missing` | a day that a chosen month lacks | `:last_day` | `:next_first` (the next month's first), `:omit` |
| `skipped` | a time that the clock never shows | `:shift` (read it with the offset before the first jump past it) | `:jump` (that jump's instant), `:omit` |
| `repeated` | a time that's shown more than once | `:first` | `:last`, `:each` |

## Limits
**A check needs some care.**
- The rules have to go on past the span, and your function has to answer outside it. Otherwise a sound function can fail.
- A promised occurrence has to come even after `ends`, with or without a cadence. So a reminder that's simply cut off there passes or fails by the date.
- A failing check keeps each period that it was given. Broken minutes over the years 1 to 9998 take about 2 GB.

**A broken function can pass, since a check only samples time.**
- Without a cadence, periods that tile at the wrong hour pass. So does a reminder that consistently fires twice in a repeated hour or leaves out a day.
- A cadence is checked only around traps and controls, so a daily reminder can leave out the 10th of every month. With an `ends` before the span, a function that always gives none can pass.
- Ordinary days aren't searched as far as traps are. A week that ends an hour early in the middle of July passes.
- Landings are tried only from 1 to 31 days or one month away. "Six weeks from now" may pass though every clock change breaks it.
- A clash between different trials, such as daily periods inside a monthly one, shows only once the other faults are mended. Just the first is listed, under "On ordinary days".

**The blame can fall on a bystander,** so look at where the fault itself lies. To tell a clock bug from a calendar bug, check the function in UTC too, with `Rules.new(0s, [])`.
- The trap that fails most regularly is blamed, even if the fault lies at another. An October of 30 days is blamed on `short_month`, since September and November both run into it.
- A monthly reminder that's fixed in UTC can be blamed on month ends, and a change that keeps the offset can take a year end's blame.
- A control needn't hold a period's end or an occurrence, so it can pass though all of them are wrong. Ten-day periods that all end a second early can be blamed on six traps.
- A fault can fall on a trap's own control. Billing from the 15th in 24-hour days (New York, 2026) blames a 30-day month for the autumn clock change. `with_control_weeks(-2)` mends that, though another number may give another blame.
- In a single year, a month end can take a landing's blame, as February does for "a week from now" in New York in 2026. A reminder whose distance varies within 31 days fails, but the change may not be blamed.
- Quarters and years hold too many traps to tell apart. If a month end would be blamed for a fault whose periods each last over 63 times 24 hours, no trap is. The incident keeps that failure as its `too_long`.

**A report can seem to contradict itself.**
- "Also failing here" can name the blamed trap, when another of its cases fails in that incident.
- For "two weeks from now", a report can show a failure on the very day whose ordinary case passed, since that case is where the answer lands.

## What's proved
These hold for any function that always gives the same answer, or the same failure, for an instant. They say nothing if your function panics.

**The plan**
- Rules hold just the changes that you supplied. Rules, a span, a number of weeks or a cadence are refused only if they're out of range, conflict or give no dates.
- There's a case for every change whose UTC year is in the span, for every month end in the span, and for the year end that opens it.
- A control has its trap's weekday and local time. The days around it have no clock change, and neither start nor end a month. A long period there can still reach a trap.
- A number of weeks moves only the near controls, and moves each to that week whenever the week is ordinary.

**The checks**
- Your function is asked just before, at and just after each case's instant, even if it fails.
- Unless a case is listed as failing, those instants and each half hour of its days are sound. Each is in its period, which meets both of its neighbors exactly. Or each has a later occurrence, and so has that occurrence, until the schedule ends. Answers are followed only within the years 0 to 9999.
- A relative schedule can't pass if, for some number of days from 1 to 31, there are instants whose local time would land in a change's skipped or repeated time, and it goes wrong at them all.
- There are no false alarms. Your function really has each fault that's listed for a case or for ordinary days. Without a cadence, nothing is reported as missed or not due.
- At a reported gap, your function really goes straight from the period before it to the one after. Each trial keeps all the time that its periods cover, and no gap touches time that any trial kept. Days that weren't asked about may still have periods in it.

**The report**
- A trap is blamed only if one of its cases found the listed fault, and that case's near control passed, as did its far one if it failed far off. That doesn't prove that the trap caused the fault.
- At each half hour of those controls' days, your function really gives a period that holds the instant, or a later occurrence. The one exception is a relative schedule that failed on landing, whose control is asked from other days.
- No month end is blamed for a fault whose periods all last over 63 times 24 hours.
- Each case's first fault is kept, and so is one on its near control alone, though a gap may be reported as an instant that's outside its period. The report passes exactly when nothing was found.

**Cadences,** given that their dates are right
- The due instants follow your choices for skipped and repeated times, whatever the zone's rules.
- If a check passes, each start, end or occurrence is the due one, just before, at and just after each case's instant, and at each half hour and due instant of its days. Faults outside the local years 0 to 9999 aren't counted.
- If you give `ends`, an occurrence is said to be lacking only if one is due by then, or was promised.

## What's only tested
- Tests on generated rules and real zones show that controls are found, since the proofs would allow a plan with none. They also cover the return to the usual control, each clock change's kind and width, the cases just outside the span, and `Rules.from_zone`.
- Tests on generated functions show that a check finds an occurrence that moves and a clash between trials, and that no period given anywhere in a check covers a reported gap.
- Tests cover which dates a cadence has, that `with_cadence` keeps yours unchanged, and that controls are held to it. They show that one stray instant in a trap's days fails a check, as does stopping too soon, and which of several faults is reported.
- Tests on familiar bugs cover which trap is blamed, how a relative schedule's distance is told, and where its landings and their controls are asked from. They include distances of a month and of 24-hour days.
- Other tests cover functions that keep state or panic in isolation, that a check returns its trials' report unchanged if it has a fault, the report's text, and the time that thousands of cases take.
