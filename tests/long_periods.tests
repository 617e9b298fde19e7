// Checks quarters and years, which hold too many month ends for one of them to be blamed.

import caltraps { Period, Report, Trap }
import time { Date }
import ./samples { date, days_from, month, place, plan, plus_months, tally, today }

const too_long = "the periods are too long to tell the traps apart"

fn expect_no_guess(report: Report) {
  expect not report.passed()
  expect tally(report) == []
  expect "{report}".contains(too_long)
}

// The first day of the year that starts in a given month.
fn year_start(first_month: Int, day: Date) -> Date {
  date(if day.month < first_month { day.year - 1 } else { day.year }, first_month, 1)
}

fn quarter_start(day: Date) -> Date { date(day.year, (day.month - 1) / 3 * 3 + 1, 1) }

test "fiscal years that always last 365 days have no trap blamed" {
  here = place("UTC")
  report =
    plan(here, 2024, 2025).check_periods(at => days_from(here, year_start(4, today(here, at)), 365))
  expect_no_guess(report)
  expect not "{report}".contains("outside the span")
}

test "an incident whose periods are too long keeps the failure that would be blamed" {
  here = place("UTC")
  report =
    plan(here, 2023, 2025).check_periods(at => days_from(here, year_start(1, today(here, at)), 365))
  expect_no_guess(report)
  expect report.unexplained is [incident]
    and incident.too_long is some(failure)
    and failure.trap() == :year_end
    and failure.case.boundary.at == date(2025, 1, 1).start_of_day()
  expect "{report}".contains("no period covers [2024-12-31T00:00+00:00, 2025-01-01T00:00+00:00)")
}

test "quarters that leave out the leap day have no trap blamed" {
  here = place("UTC")
  expect_no_guess(plan(here, 2016, 2028).check_periods(at => {
    first = quarter_start(today(here, at))
    days_from(here, first, [90, 91, 92, 92][first.month / 3])
  }))
}

test "quarters of 24-hour days have no trap blamed" {
  here = place("America/New_York")
  expect_no_guess(plan(here, 2016, 2028).check_periods(at => {
    first = quarter_start(today(here, at))
    start = here.start_of_day(first)
    Period { start, end: start + 24h * time.days_between(first, plus_months(first, 3)) }
  }))
}

test "a December of 396 days is blamed on the year end, since January is short" {
  here = place("UTC")
  report = plan(here, 2025, 2025).check_periods(at => {
    first = today(here, at).with_day(1)
    if first.month == 12 { days_from(here, first, 396) } else { month(here, at) }
  })

  expect tally(report) == [(Trap.year_end, 2, 2)]
}

test "a clock change is still blamed for a fault in whole years" {
  here = place("America/New_York")
  report = plan(here, 2016, 2028).check_periods(at => {
    first = year_start(7, today(here, at))
    offset = 1s * here.offset_at(at).seconds
    Period {
      start: first.start_of_day() - offset,
      end: plus_months(first, 12).start_of_day() - offset,
    }
  })

  expect tally(report) == [(Trap.skipped_time, 1, 13), (Trap.repeated_time, 13, 13)]
}
