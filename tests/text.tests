import caltraps { Change, CheckFailed, Period, Plan, Report, Rules, Schedule }
import time
import ../src/helpers { instant }

// Checks a daily reminder that's lost on some days.
fn lost_on(is_lost: fn(time.Date) -> Bool) -> Report {
  Plan.new(Rules.new(0s, []), 2024, 2024).check_occurrences(at => {
    if is_lost(time.date(at)) { none } else { at.round_down(24h) + 24h }
  })
}

test "a report that passed says so" {
  report = lost_on(_ => false)
  report.ensure_passed()
  expect "{report}" == "All 13 cases passed."
}

test "a report keeps what's blamed apart from what isn't" {
  report = lost_on(date => date.month == 2 or (date.month, date.day) == (7, 15))
  expect report.ensure_passed() fails failure and failure == CheckFailed { report: "{report}" }
  expect "{report}" == """
    Faults were found among 13 cases.

    Blamed: leap day (1 of 1)
      leap day at 2024-03-01T00:00+00:00
        there's no occurrence after 2024-02-27T23:00+00:00
        the ordinary case at 2024-03-15T00:00+00:00 passed

    No trap is blamed
      end of a 31-day month at 2024-02-01T00:00+00:00
        there's no occurrence after 2024-02-01T00:00+00:00
        the ordinary case at 2024-02-15T00:00+00:00 failed too

    On ordinary days
      there's no occurrence after 2024-07-15T00:00+00:00
    """
}

test "a long list is cut short, and the rest are counted" {
  expect "{lost_on(_ => true)}".ends_with("failed too\n  and 10 more")
  expect "{lost_on(date => date.day == 15 and 3 <= date.month <= 5)}".ends_with(
    "2024-05-15T00:00+00:00"
  )
  expect "{lost_on(date => date.day == 15 and 3 <= date.month <= 6)}".ends_with("\n  and 1 more")
}

test "a report says when a fault is outside the span" {
  last_noon = instant("2024-12-31T12:00:00Z")
  month = 24h * 30
  report = Plan.new(Rules.new(0s, []), 2024, 2024)
    .check_occurrences(Schedule { is_relative: true }, at => if at == last_noon + month {
      none
    } else {
      at + month
    })

  expect report.blamed().is_empty() and "{report}".ends_with("the fault is outside the span")
}

test "a function that gives nonsense is reported, and never crashes the check" (
  start: Duration,
  end: Duration,
) {
  plan = Plan.new(Rules.new(0s, []), 2024, 2024)
  for report in [
    plan.check_periods(at => Period { start: at + start, end: at + end }),
    plan.check_occurrences(at => at + end),
  ] {
    expect "{report}".starts_with(if report.passed() { "All 13" } else { "Faults were found" })
    if end <= 0s { expect not report.passed() and report.blamed().is_empty() }
  }
}

type Month = Int where 1 <= it <= 12

test "each fault on ordinary days is shown or counted once, however many controls find it" (
  lost: Set<Month>,
  changed: Set<Month>,
) {
  // A change at a month's start has the same control as the month end there, on the 15th.
  changes = changed.map(month => Change {
    at: time.Date { year: 2024, month, day: 1 }.start_of_day(),
    offset: 0s,
  })

  report = Plan.new(Rules.new(0s, changes), 2024, 2024).check_occurrences(at => {
    date = time.date(at)
    if date.year == 2024 and date.day == 15 and lost.has(date.month) { return none }
    at.round_down(24h) + 24h
  })

  var expected = lost.keys().sorted().first_items(3).map(month => {
    "  there's no occurrence after 2024-{month.zero_pad(2)}-15T00:00+00:00"
  })

  if lost.size > 3 { expected.push("  and {lost.size - 3} more") }
  expect ("{report}".cut_text("On ordinary days\n").1 else "") == expected.join("\n")
}
