// Checks periods against the cadences that they're meant to keep.

import caltraps { Cadence, Fault, Period, Plan, Report, Rules, Trap }
import time { Date }
import zone { Zone }
import ./samples { case_faults, date, day, place, plan, plus_days, tally, today, week }

// Runs from local midnight on one of the chosen dates to the next.
fn between(here: Zone, at: Moment, is_start: fn(Date) -> Bool) -> Period {
  var first = today(here, at), next = plus_days(first, 1)
  while not is_start(first) { first = plus_days(first, -1) }
  while not is_start(next) { next = plus_days(next, 1) }
  Period { start: here.start_of_day(first), end: here.start_of_day(next) }
}

test "periods from the 30th that pass over February are blamed on it" {
  here = place("America/New_York")
  report = plan(here, 2016, 2028)
    .with_cadence(Cadence.monthly(30, 0s))
    .check_periods(at => between(here, at, start => start.day == 30))
  expect tally(report) == [(Trap.leap_day, 4, 4), (Trap.short_february, 9, 9)]
  expect "{report}".contains("also failing here: skipped local time")
}

test "days that are cut at 01:00 all summer fail, with no trap blamed" {
  report = plan(place("Europe/Berlin"), 2025, 2025)
    .with_cadence(Cadence.daily(0s))
    .check_periods(at => {
      start = (at + 1h).round_down(24h) - 1h
      Period { start, end: start + 24h }
    })

  expect report.blamed() == []
  expect "{report}".lines().first_where(line => line.contains("the function"))
    == "    the function missed 2025-03-31T00:00+02:00, and gave 2025-03-31T01:00+02:00"
}

test "true local days, weeks and quarters pass" {
  here = place("Europe/Berlin")
  cases = plan(here, 2025, 2025)
  cases.with_cadence(Cadence.daily(0s)).check_periods(at => day(here, at)).ensure_passed()
  cases.with_cadence(Cadence.weekly(:monday, 0s))
    .check_periods(at => week(here, at))
    .ensure_passed()
  cases.with_cadence(Cadence.weekly(:sunday, 0s))
    .check_periods(at => week_from_sunday(here, at))
    .ensure_passed()
  cases.with_cadence(Cadence.monthly(1, 0s, [1, 4, 7, 10]))
    .check_periods(at => quarter(here, at))
    .ensure_passed()
}

fn week_from_sunday(here: Zone, at: Moment) -> Period {
  between(here, at, start => start.weekday() == 7)
}

fn quarter(here: Zone, at: Moment) -> Period {
  between(here, at, start => start.day == 1 and start.month % 3 == 1)
}

test "weeks from the wrong weekday fail, with no trap blamed" {
  here = place("Europe/Berlin")
  report = plan(here, 2025, 2025)
    .with_cadence(Cadence.weekly(:monday, 0s))
    .check_periods(at => week_from_sunday(here, at))
  expect not report.passed() and report.blamed() == []
}

// Checks years in a zone with a fixed offset. They're sound, except that `cut` may move their ends.
fn check_years(year: Int, offset: Duration, cut: fn(Moment) -> Moment) -> Report {
  Plan.new(Rules.new(offset, []), year, year)
    .with_cadence(Cadence.monthly(1, 0s, [1]))
    .check_periods(at => {
      now = time.date(at + offset).year
      Period {
        start: cut(date(now, 1, 1).start_of_day() - offset),
        end: cut(date(now, 12, 31).start_of_day() + 24h - offset),
      }
    })
}

fn faults_in(report: Report) -> Set<Fault> { Set.of(case_faults(report)) }

test "a fault is counted to the end of the local year 9999, and no further" {
  last = date(9999, 12, 31).start_of_day() + 24h + 5h
  expect check_years(9998, -5h, at => if at == last { last + 1h } else { at }).passed()
  expect faults_in(check_years(9998, -5h, at => if at == last { last - 1us } else { at }))
    == Set.of([Fault { at: last - 1us, problem: :not_due(last) }])
}

test "a fault is counted from the start of the local year 0, and no earlier" {
  first = date(0, 1, 1).start_of_day() - 5h
  expect faults_in(check_years(1, 5h, at => if at == first { first - 1h } else { at }))
    == Set.of([Fault { at: first, problem: :missed(first - 1h) }])

  // The first of these years from July passes over one in the year before 0.
  report = plan(place("UTC"), 1, 1).with_cadence(Cadence.monthly(1, 0s, [7])).check_periods(at => {
    july = date(0, 7, 1).start_of_day()
    if at < july { return Period { start: july - 24h * 9_999, end: july } }
    year = time.date(at).year - if time.date(at).month < 7 { 1 } else { 0 }
    Period { start: date(year, 7, 1).start_of_day(), end: date(year + 1, 7, 1).start_of_day() }
  })

  report.ensure_passed()
}
