// Gives answers that are sound around each trap and each control, but clash from one to another.

import caltraps { Fault, Period, Schedule }
import ./samples { block, day, month, nth_day, place, plan, today, utc_1970 }

test "days inside a monthly period are an overlap, though no one trial sees both" {
  here = place("America/New_York")
  report = plan(here, 2025, 2025).check_periods(at => {
    now = today(here, at)
    if now.month == 3 and 5 <= now.day <= 26 { day(here, at) } else { month(here, at) }
  })

  expect "{report}" == """
    Faults were found among 15 cases.

    On ordinary days
      [2025-03-01T00:00-05:00, 2025-04-01T00:00-04:00) overlaps [2025-03-07T00:00-05:00, 2025-03-08T00:00-05:00)
    """
}

test "a period that reaches far back overlaps those that earlier trials were given" {
  (start, switch, end) = (nth_day(10), nth_day(each(100, 220, 340)), nth_day(500))

  // Its first instant is given it too, or its own trial would find the overlap there.
  report = utc_1970().check_periods(at => {
    if at == start or switch <= at < end { Period { start, end } } else { block(at, 24h) }
  })

  expect report.ordinary_faults is [Fault { problem: :overlap(_, _), .. }]
}

test "daily reminders inside a monthly one are a move, though no one trial sees both" {
  here = place("America/New_York")
  report = plan(here, 2025, 2025).check_occurrences(at => {
    now = today(here, at)
    if now.month == 7 and 5 <= now.day <= 26 { day(here, at).end } else { month(here, at).end }
  })

  expect "{report}" == """
    Faults were found among 15 cases.

    On ordinary days
      the next occurrence was 2025-08-01T00:00-04:00, but at 2025-07-13T23:00-04:00 it's 2025-07-14T00:00-04:00
    """
}

type Days = Int where 1 <= it <= 200
type DayOfYear = Int where 0 <= it <= 365

test "a check passes exactly when no two of the periods that it was given overlap" (
  usual: Days,
  start: DayOfYear,
  length: Days,
) {
  odd_days = Period { start: nth_day(start), end: nth_day(start + length) }
  odd = each(1, 2, 7)
  var given = Set<Period>()
  report = utc_1970().check_periods(at => {
    period = block(at, 24h * if odd_days.has(at) { odd } else { usual })
    given.add(period)
    period
  })

  expect report.passed()
    == given.all(a => given.all(b => a == b or a.end <= b.start or b.end <= a.start))
}

test "a check passes exactly when no occurrence that it was given moved or was dropped" (
  usual: Days,
  start: DayOfYear,
  length: Days,
  odd: Days?,
) {
  odd_days = Period { start: nth_day(start), end: nth_day(start + length) }
  schedule = Schedule { is_relative: each(false, true), ends: nth_day(0) }
  var given = Map<Moment, Moment?>(), first_promised = Map<Moment, Moment>()
  report = utc_1970().check_occurrences(schedule, at => {
    days: Days? = if odd_days.has(at) { odd } else { usual }
    next = days.map(count => block(at, 24h * count).end)
    given[at] = next
    if next is some(due) {
      first_promised[due] = min(at, first_promised.get(due) else at)
    }

    next
  })

  is_kept = first_promised.all(
    (due, since) => given.all((at, next) => not (since <= at < due) or next == due)
  )
  expect report.passed() == (schedule.is_relative or is_kept)
}
