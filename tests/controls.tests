// Plants bugs that have nothing to do with any trap, and expects their controls to show that.

import caltraps { Period, Plan, Rules }
import ./samples { NoSuchDate, place, plan, today, week }

test "a month end isn't blamed for a far fault when its ordinary day nearby fails too" {
  here = place("UTC")
  report = plan(here, 2025, 2025).check_periods(at => {
    now = today(here, at)
    if now.month == 7 and 5 <= now.day <= 20 { fail NoSuchDate {} }
    week(here, at)
  })

  expect report.blamed() == []
  expect "{report}".contains("the ordinary case at 2025-07-15T00:00+00:00 failed too")
}
