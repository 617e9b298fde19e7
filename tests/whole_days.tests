// Plants bugs that a month end and a clock change both run into, and expects the right one blamed.

import caltraps { Period, Report, Trap }
import time { Date }
import zone { Offset, Zone }
import ./samples { date, month, place, plan, plus_days, plus_months, tally, today, week }

// Periods start on `billing_day`, or on a shorter month's last day. The bug is that each ends a
// month after its own start, so one that started early ends early too.
fn billing(billing_day: Int, here: Zone, at: Moment) -> Period {
  now = today(here, at)
  this_month = now.with_day(billing_day)
  first = if this_month <= now { this_month } else { plus_months(now, -1).with_day(billing_day) }
  Period { start: here.start_of_day(first), end: here.start_of_day(plus_months(first, 1)) }
}

fn check_billing(billing_day: Int, zone_name: Str, first: Int, last: Int) -> Report {
  here = place(zone_name)
  plan(here, first, last).check_periods(at => billing(billing_day, here, at))
}

test "a billing gap is blamed on February, and the clock change beside it also fails" {
  report = check_billing(30, "America/New_York", 2025, 2025)
  expect tally(report) == [(Trap.short_february, 1, 1)]
  expect "{report}".contains("also failing here: skipped local time")
}

test "over many years, each kind of February is blamed for its own billing gaps" {
  expect tally(check_billing(30, "America/New_York", 2016, 2028))
    == [(Trap.leap_day, 4, 4), (Trap.short_february, 9, 9)]
}

test "a billing gap in the days just before the clocks change is blamed on February" {
  expect tally(check_billing(each(29, 30), "Europe/Berlin", 2025, 2025))
    == [(Trap.short_february, 1, 1)]
}

test "a billing gap before the clocks go back is blamed on the leap day" {
  expect tally(check_billing(30, "Australia/Sydney", 2024, 2024)) == [(Trap.leap_day, 1, 1)]
}

test "billing on the 29th passes in a leap year" {
  expect check_billing(29, "Europe/Berlin", 2024, 2024).passed()
}

test "months that are off by an hour are blamed on the clocks" {
  here = place("America/New_York")
  report = plan(here, 2025, 2025).check_periods(at => {
    start = month(here, at).start
    Period { start, end: start + 24h * today(here, at).with_day(31).day }
  })

  expect tally(report) == [(Trap.skipped_time, 1, 1), (Trap.repeated_time, 1, 1)]
}

test "a week that's a day short is blamed on the clocks, since month ends fail less regularly" {
  here = place("America/New_York")
  report = plan(here, 2025, 2025).check_periods(at => {
    start = week(here, at).start
    Period { start, end: here.start_of_day(today(here, start + 168h)) }
  })

  expect tally(report) == [(Trap.repeated_time, 1, 1)]
}

type BillingDay = Int where 29 <= it <= 30
type Year = Int where 1965 <= it <= 1975
type ExtraYears = Int where 0 <= it <= 4
type Hours = Int where -12 <= it <= 14
type Minutes = Int where -12 * 60 < it < 12 * 60

// The clocks jump each year on one day, and jump back half a year later. They do it at noon, so
// that every day keeps its midnight.
fn seasonal_zone(usual: Duration, jump: Duration, month_number: Int, day: Int) -> Zone {
  var changes = List<(Moment, Offset)>()
  for year in 1960..=1985 {
    noon = date(year, month_number, 1).with_day(day).start_of_day() + 12h
    changes.push((noon - usual, offset(usual + jump)))
    changes.push((noon + 24h * 182 - usual - jump, offset(usual)))
  }

  Zone.from_changes(offset(usual), changes)
}

fn offset(ahead: Duration) -> Offset { Offset { seconds: ahead.seconds(), name: "LOCAL" } }

test "a February billing bug gets the blame that it gets in UTC, whenever the clocks change" (
  billing_day: BillingDay,
  first: Year,
  extra: ExtraYears,
  usual: Hours,
  jump: Minutes,
  day: time.Day,
) {
  here = seasonal_zone(1h * usual, 1m * jump, each(1..=6), day)
  report = plan(here, first, first + extra).check_periods(at => billing(billing_day, here, at))
  expect tally(report) == tally(check_billing(billing_day, "UTC", first, first + extra))
}
