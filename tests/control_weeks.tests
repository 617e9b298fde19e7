// Chooses how many weeks from their traps the near controls are.

import caltraps { Cadence, Case, InvalidControlWeeks, Period, Plan, Report, Trap }
import tzdata
import ../src/helpers { NoSuchDate, instant }
import ./samples { date, day, place, plan, tally, today }

const numbers = [1, 2, 3, -1, -2, -3]

fn near_control(cases: Plan, trap_at: Str) -> Moment? {
  case = cases.cases.first_where(case => case.boundary.at == instant(trap_at))
    else panic("there's no case at {trap_at}")
  case.near_control
}

test "with 1, each month end has its control on the 8th" {
  controls =
    plan(place("UTC"), 2025, 2025).with_control_weeks(1).cases.map(case => case.near_control)
  expect controls.size == 13
  for index, control in controls {
    expect control == date(2025 + index / 12, index % 12 + 1, 8).start_of_day()
  }
}

test "a negative number puts the controls before their traps" {
  in_2025 = plan(place("UTC"), 2025, 2025).with_control_weeks(-1)
  expect near_control(in_2025, "2025-01-01T00:00:00Z") == instant("2024-12-25T00:00:00Z")
  expect near_control(in_2025, "2025-03-01T00:00:00Z") == instant("2025-02-22T00:00:00Z")

  in_2024 = plan(place("UTC"), 2024, 2024).with_control_weeks(-3)
  expect near_control(in_2024, "2024-03-01T00:00:00Z") == instant("2024-02-09T00:00:00Z")
}

test "a control keeps its trap's local time, in another month or across a clock change" {
  new_york = plan(place("America/New_York"), 2026, 2026).with_control_weeks(-2)
  expect near_control(new_york, "2026-03-08T03:00:00-04:00") == instant("2026-02-22T02:00:00-05:00")
  expect near_control(new_york, "2026-11-01T01:00:00-05:00") == instant("2026-10-18T02:00:00-04:00")

  berlin = plan(place("Europe/Berlin"), 2025, 2025).with_control_weeks(-3)
  expect near_control(berlin, "2025-04-01T00:00:00+02:00") == instant("2025-03-11T00:00:00+01:00")
}

test "the number changes neither the traps nor their far controls" {
  usual = plan(place(each("UTC", "America/New_York")), 2025, 2025)
  moved = usual.with_control_weeks(each(numbers))
  expect moved.cases.map(case => Case { ..case, near_control: none })
    == usual.cases.map(case => Case { ..case, near_control: none })
}

test "a chosen week with a clock change or a month end gives way to the usual control" {
  (weeks, trap_at, usual) = each(
    (1, "2026-03-01T00:00:00-05:00", "2026-03-15T00:00:00-04:00"),
    (-1, "2026-03-08T03:00:00-04:00", "2026-03-22T02:00:00-04:00"),
  )

  new_york = plan(place("America/New_York"), 2026, 2026)
  expect near_control(new_york, trap_at) == instant(usual)
  expect near_control(new_york.with_control_weeks(weeks), trap_at) == instant(usual)
}

test "a chosen week is kept if it only comes close to a month end or a clock change" {
  // This one's days are the 28th to the 30th of March.
  new_york = plan(place("America/New_York"), 2026, 2026).with_control_weeks(3)
  expect near_control(new_york, "2026-03-08T03:00:00-04:00") == instant("2026-03-29T02:00:00-04:00")

  // This one's are the 23rd to the 26th, and the clocks change on the 27th.
  london = plan(place("Europe/London"), 2022, 2022).with_control_weeks(-1)
  expect near_control(london, "2022-04-01T00:00:00+01:00") == instant("2022-03-25T00:00:00Z")
}

test "only the later of two numbers counts" {
  usual = plan(place("America/New_York"), 2026, 2026)
  (earlier, later) = (each(numbers), each(numbers))
  expect usual.with_control_weeks(earlier).with_control_weeks(later).cases
    == usual.with_control_weeks(later).cases
}

test "any other number is refused, with the reason" {
  weeks = each(0, 4, -4, Int.min_value(), Int.max_value())
  expect plan(place("UTC"), 2025, 2025).with_control_weeks(weeks) fails refusal
    and refusal == InvalidControlWeeks { weeks }
  expect "{InvalidControlWeeks { weeks: 4 }}"
    == "4 isn't a number of weeks from 1 to 3 after a trap, or from -1 to -3 before it"
}

test "a report names the chosen ordinary cases" {
  here = place("Europe/Berlin")
  report = plan(here, 2025, 2025).with_control_weeks(2).check_periods(at => {
    start = here.start_of_day(today(here, at))
    Period { start, end: start + 24h }
  })

  expect tally(report) == [(Trap.skipped_time, 1, 1), (Trap.repeated_time, 1, 1)]
  expect "{report}".contains("the ordinary case at 2025-04-13T02:00+02:00 passed")
  expect "{report}".contains("the ordinary case at 2025-11-09T03:00+01:00 passed")
}

// Checks some days as periods and their ends as occurrences, without a cadence and with one.
fn check_every_way(cases: Plan, day_of: fn(Moment) -> Period fails NoSuchDate) -> List<Report> {
  daily = cases.with_cadence(Cadence.daily(0s))
  [
    cases.check_periods(day_of),
    cases.check_occurrences(at => day_of(at).end),
    daily.check_periods(day_of),
    daily.check_occurrences(at => day_of(at).end),
  ]
}

test "true days pass, even in the first and last years" {
  here = place("UTC")
  (year, weeks) = each((2024, -3), (1, -3), (9998, 3))
  cases = plan(here, year, year).with_control_weeks(weeks)
  for report in check_every_way(cases, at => day(here, at)) {
    expect "{report}" == "All 13 cases passed."
  }
}

test "both checks compare a trap with just the chosen week, with or without a cadence" {
  here = place("UTC")
  leap_day_end = date(2024, 3, 1).start_of_day()
  (chosen, broken) = (each(numbers), each(numbers))
  reports = check_every_way(plan(here, 2024, 2024).with_control_weeks(chosen), at => {
    if at == leap_day_end or at == leap_day_end + 168h * broken { fail NoSuchDate {} }
    day(here, at)
  })

  for report in reports { expect report.blamed().has(:leap_day) == (chosen != broken) }
}

// The zone library is the judge here, and shares no code with the package.
test "in every real zone, a control is an ordinary day that matches its trap, whatever the number" {
  for name in tzdata.names() {
    here = place(name)
    usual = plan(here, 2011, 2011)
    for weeks in numbers {
      for case in usual.with_control_weeks(weeks).cases {
        center = case.near_control else panic("{name} has no control for {case.boundary}")
        (shown, trap_time) = (here.to_local(center - 1us), here.to_local(case.boundary.at - 1us))
        expect shown.time == trap_time.time and shown.date.weekday() == trap_time.date.weekday()

        radius = 25h + case.boundary.width
        (start, end) = (day(here, center - radius).start, day(here, center + radius).end)
        if here.next_change(start - 1us) is some(change) { expect change > end }
        expect today(here, start - 1us).month == today(here, end).month
      }
    }
  }
}
