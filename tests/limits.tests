// Shows limits that README.md gives: sound functions that fail, broken ones that pass, and blame
// that falls on a bystander.

import caltraps { Cadence, Change, Plan, Rules, Schedule, Trap }
import time { Date }
import ../src/helpers { instant }
import ./samples { day, next_nine, nine_until, place, plan, plus_months, tally, today, week }

// Unlike NoSuchDate, this has no text of its own, so a report shows its name.
data NotInTable {}

test "true days fail if the function has no answer outside the span" {
  here = place("UTC")
  report = plan(here, 2025, 2025).check_periods(at => {
    if today(here, at).year != 2025 { fail NotInTable {} }
    day(here, at)
  })

  expect "{report}" == """
    Faults were found among 13 cases.

    Blamed: year end (1 of 2)
      year end at 2025-01-01T00:00+00:00
        the function failed at 2024-12-30T23:00+00:00: NotInTable
        the ordinary case at 2025-01-15T00:00+00:00 passed

    No trap is blamed
      year end at 2026-01-01T00:00+00:00
        the function failed at 2026-01-01T00:00+00:00: NotInTable
        the ordinary case at 2026-01-15T00:00+00:00 failed too
    """
}

// The next firing of a reminder on the 1st of January, and of every so many months from then.
fn next_first(at: Moment, months_apart: Int, firing_on: fn(Date) -> Moment) -> Moment? {
  january = Date { year: time.date(at).year, month: 1, day: 1 }
  List
    .filled_by(12 / months_apart + 1, n => firing_on(plus_months(january, n * months_apart)))
    .first_where(firing => firing > at)
}

test "a sound quarterly reminder fails if the rules stop with the span" {
  berlin = place("Europe/Berlin")
  only_2025 = Rules.new(1h, [
    Change { at: instant("2025-03-30T01:00:00Z"), offset: 2h },
    Change { at: instant("2025-10-26T01:00:00Z"), offset: 1h },
  ])

  report = Plan.new(only_2025, 2025, 2025)
    .with_cadence(Cadence.monthly(1, 9h, [1, 4, 7, 10]))
    .check_occurrences(at => next_first(at, 3, first => {
      nine = first.start_of_day() + 9h
      nine - 1s * berlin.offset_at(nine).seconds
    }))

  expect not report.passed() and report.blamed() == []
  expect "{report}".contains(
    "the function gave 2026-04-01T08:00+01:00, which isn't due, but 2026-04-01T09:00+01:00 is"
  )
}

test "a reminder that leaves out a day far from every trap and control passes its cadence" {
  report = plan(place("UTC"), 2025, 2025).with_cadence(Cadence.daily(9h)).check_occurrences(at => {
    next = next_nine(at)
    if time.date(next).day == 10 { next + 24h } else { next }
  })

  expect "{report}" == "All 13 cases passed."
}

test "a reminder that's simply cut off at its end passes or fails by the date" {
  cases = plan(place("UTC"), 2025, 2025)
  (first, eighth) = (instant("2025-07-01T00:00:00Z"), instant("2025-07-08T00:00:00Z"))
  at_a_trap = cases.check_occurrences(Schedule { ends: first }, at => nine_until(first, at))
  expect "{at_a_trap}".contains("there's no occurrence after 2025-07-01T00:00+00:00")
  expect cases.check_occurrences(Schedule { ends: eighth }, at => nine_until(eighth, at)).passed()
}

test "a monthly reminder that's fixed in UTC is blamed on month ends" {
  report = plan(place("America/New_York"), 2026, 2026)
    .with_cadence(Cadence.monthly(1, 9h))
    .check_occurrences(at => next_first(at, 1, first => first.start_of_day() + 14h))
  expect tally(report) == [(Trap.short_month, 3, 4), (Trap.month_end, 4, 6)]

  // The blamed trap is named again, since another of its cases fails in this incident.
  incident = "{report}".cut_text("  end of a 31-day month at 2026-04-01T00:00-04:00\n").1
  expect incident?.lines().get(2)
    == "    also failing here: skipped local time, end of a 28-day February, end of a 31-day month"
}

test "a change that keeps the offset can take a year end's blame" {
  here = place("UTC")
  rules = Rules.new(0s, [Change { at: instant("2021-01-01T00:00:00Z"), offset: 0s }])

  // The bug: a week that starts in December is lost in January.
  report = Plan.new(rules, 2021, 2025).check_periods(at => {
    if today(here, at).monday().year != today(here, at).year { fail NotInTable {} }
    week(here, at)
  })

  expect tally(report) == [(Trap.same_offset, 1, 1), (Trap.year_end, 4, 6)]
}
