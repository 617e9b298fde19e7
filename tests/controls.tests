// Plants bugs that have nothing to do with any trap, and expects their controls to show that.

import caltraps { Period, Schedule, Trap }
import time
import zone { Zone }
import ../src/helpers { NoSuchDate }
import ./samples { date, place, plan, plus_days, tally, today, week }

test "a month end isn't blamed for a far fault when its ordinary day nearby fails too" {
  here = place("UTC")
  report = plan(here, 2025, 2025).check_periods(at => {
    now = today(here, at)
    if now.month == 7 and 5 <= now.day <= 20 { fail NoSuchDate {} }
    week(here, at)
  })

  expect report.blamed() == []
  expect "{report}".contains("the ordinary case at 2025-07-15T00:00+00:00 failed too")
}

test "a weekly reminder that never advances isn't blamed on the last traps before it ends" {
  ends = date(2025, 12, 25).start_of_day()
  report = plan(place("America/New_York"), 2025, 2025).check_occurrences(Schedule { ends }, at => {
    if at >= ends { none } else { at.round_up(168h) }
  })

  expect not report.passed()
  expect report.blamed() == []
}

test "a report says when the schedule has ended by the ordinary day" {
  ends = date(2025, 1, 5).start_of_day()
  report = plan(place("UTC"), 2025, 2025).check_occurrences(Schedule { ends }, at => {
    if at >= ends { none } else { at }
  })

  expect "{report}".ends_with("case at 2025-01-15T00:00+00:00 runs past the schedule's end")
}

type DayOfYear = Int where 0 <= it <= 365

test "a reminder that's stuck at every occurrence has no trap blamed, whenever it ends" (
  last_day: DayOfYear,
) {
  ends = date(2025, 1, 1).start_of_day() + 24h * last_day
  spacing = each(1h, 24h, 168h)
  report = plan(place("UTC"), 2024, 2025).check_occurrences(Schedule { ends }, at => {
    if at >= ends { none } else { at.round_up(spacing) }
  })

  expect not report.passed()
  expect report.blamed() == []
}

test "a schedule that may end still has its trap blamed, if it goes on through the control" {
  last = date(2024, 4, 1).start_of_day()
  schedule = Schedule { ends: each(Moment.epoch(), last) }
  report = plan(place("UTC"), 2024, 2024).check_occurrences(schedule, at => {
    if at >= last { return none }
    if at == date(2024, 2, 29).start_of_day() { at } else { at.round_down(24h) + 24h }
  })

  expect report.blamed() == [:leap_day]
}

// This takes every day to have 24 hours.
fn billed_from_15th(here: Zone, at: Moment) -> Period {
  first = plus_days(today(here, at), -14).with_day(15)
  start = here.start_of_day(first)
  Period { start, end: start + 24h * time.days_in_month(first.year, first.month) }
}

// README.md gives this limit.
test "a bystander may be blamed when a fault falls on a trap's own ordinary day" {
  here = place("America/New_York")
  report = plan(here, 2026, 2026).check_periods(at => billed_from_15th(here, at))
  expect tally(report) == [(Trap.skipped_time, 1, 1), (Trap.short_month, 1, 4)]
}

test "a fault that two controls find is shown once" {
  here = place("America/New_York")
  report = plan(here, 2026, 2026).check_periods(at => billed_from_15th(here, at))
  expect "{report}".cut_text("On ordinary days\n").1?.lines() == [
    "  [2026-02-15T00:00-05:00, 2026-03-15T01:00-04:00) overlaps [2026-03-15T00:00-04:00, 2026-04-15T00:00-04:00)",
    "  no period covers [2026-11-14T23:00-05:00, 2026-11-15T00:00-05:00)",
  ]
}

test "moving the ordinary days off that fault clears the bystander" {
  here = place("America/New_York")
  report =
    plan(here, 2026, 2026).with_control_weeks(-2).check_periods(at => billed_from_15th(here, at))
  expect tally(report) == [(Trap.skipped_time, 1, 1), (Trap.repeated_time, 1, 1)]
}
