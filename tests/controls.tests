// Plants bugs that have nothing to do with any trap, and expects their controls to show that.

import caltraps { Schedule }
import ./samples { NoSuchDate, date, place, plan, today, week }

test "a month end isn't blamed for a far fault when its ordinary day nearby fails too" {
  here = place("UTC")
  report = plan(here, 2025, 2025).check_periods(at => {
    now = today(here, at)
    if now.month == 7 and 5 <= now.day <= 20 { fail NoSuchDate {} }
    week(here, at)
  })

  expect report.blamed() == []
  expect "{report}".contains("the ordinary case at 2025-07-15T00:00+00:00 failed too")
}

test "a weekly reminder that never advances isn't blamed on the last traps before it ends" {
  ends = date(2025, 12, 25).start_of_day()
  report = plan(place("America/New_York"), 2025, 2025).check_occurrences(Schedule { ends }, at => {
    if at >= ends { none } else { at.round_up(168h) }
  })

  expect not report.passed()
  expect report.blamed() == []
}
