// Checks relative reminders, which meet a clock change where their answers land.

import caltraps { Plan, Report, Schedule, Trap }
import time { Date }
import zone { LocalTime, Offset, Zone }
import ../src/helpers { NoSuchDate }
import ./samples { date, place, plan, plus_days, plus_months, tally }

const relative = Schedule { is_relative: true }

type Delay = days(Int) | month

const delays = List.filled_by(31, n => Delay.days(n + 1)) + [Delay.month]

// It takes a shorter month's last day.
fn Delay.after(self, start: Date) -> Date {
  match self {
    :days(count) => plus_days(start, count)
    :month => plus_months(start, 1)
  }
}

fn target(here: Zone, delay: Delay, at: Moment) -> LocalTime {
  now = here.to_local(at)
  LocalTime { ..now, date: delay.after(now.date) }
}

// The bug: the clock may show that time twice, or not at all.
fn strictly(here: Zone, wall: LocalTime) -> Moment {
  :unique(only) = here.to_moment(wall) else fail NoSuchDate {}
  only
}

// Reads a skipped or repeated time with the offset before the change.
fn leniently(here: Zone, wall: LocalTime) -> Moment {
  match here.to_moment(wall) {
    :unique(first) | :ambiguous(first, _) => first
    :skipped(a, b) => max(a, b)
  }
}

fn check_strict(cases: Plan, here: Zone, delay: Delay) -> Report {
  cases.check_occurrences(relative, at => strictly(here, target(here, delay, at)))
}

test "a reminder that fails where its time is skipped or repeated is blamed on just that" {
  here = place(each("Europe/Berlin", "America/New_York"))
  report = check_strict(plan(here, 2016, 2028), here, :days(each(7, 2)))
  expect tally(report) == [(Trap.skipped_time, 13, 13), (Trap.repeated_time, 13, 13)]
}

test "one that reads such a time with the offset before the change passes" {
  here = place(each("Europe/Berlin", "America/New_York"))
  delay = each(Delay.days(7), :days(2), :month)
  report = plan(here, 2016, 2028)
    .check_occurrences(relative, at => leniently(here, target(here, delay, at)))
  expect "{report}" == "All 183 cases passed."
}

test "the bug fails the check at every distance up to a month" {
  here = place("Europe/Berlin")
  expect not check_strict(plan(here, 2025, 2025), here, each(delays)).passed()
}

fn same_day_next_month(here: Zone, at: Moment) -> Moment {
  wall = target(here, :month, at)
  same_day = date(wall.date.year, wall.date.month, here.to_local(at).date.day)
  leniently(here, LocalTime { ..wall, date: same_day })
}

test "a reminder that fails when the next month lacks the day isn't blamed on the clocks" {
  here = place(each("Europe/Berlin", "America/New_York"))
  report = plan(here, 2016, 2028).check_occurrences(relative, at => same_day_next_month(here, at))
  expect tally(report) == [(Trap.month_end, 65, 78)]
}

test "a report shows where the reminder was asked, and the ordinary day where it lands" {
  here = place("Europe/Berlin")
  expect "{check_strict(plan(here, 2025, 2025), here, :days(7))}" == """
    Faults were found among 15 cases.

    Blamed: skipped local time (1 of 1)
      skipped local time at 2025-03-30T03:00+02:00
        the function failed at 2025-03-23T02:00+01:00: no such date
        the ordinary case at 2025-03-16T02:00+01:00 passed
        both were tried from the instants whose answers would land there

    Blamed: repeated local time (1 of 1)
      repeated local time at 2025-10-26T02:00+01:00
        the function failed at 2025-10-19T02:00+02:00: no such date
        the ordinary case at 2025-10-12T03:00+02:00 passed
        both were tried from the instants whose answers would land there
    """
}

test "with enough years, the clocks alone are blamed at every distance" {
  set_time_limit(120s)
  here = place(each("Europe/Berlin", "America/New_York"))
  expect check_strict(plan(here, 2016, 2028), here, each(delays)).blamed()
    == [:skipped_time, :repeated_time]
}

// README.md gives this limit.
test "in a single year, a month end that the reminder is asked on can take the blame" {
  here = place("America/New_York")
  expect check_strict(plan(here, 2026, 2026), here, :days(7)).blamed()
    == [:repeated_time, :short_february]
}

// README.md gives this limit.
test "two weeks from now fails on the very days whose ordinary cases passed" {
  here = place("Europe/Berlin")
  report = check_strict(plan(here, 2025, 2025), here, :days(14))
  expect tally(report) == [(Trap.skipped_time, 1, 1), (Trap.repeated_time, 1, 1)]
  expect report.groups.all(group => group.incidents[0].cause?.is_landing == true)
  expect "{report}".cut_text("On ordinary days\n").1?.lines() == [
    "  the function failed at 2025-03-16T02:00+01:00: no such date",
    "  the function failed at 2025-10-12T02:00+02:00: no such date",
  ]

  expect "{report}".contains("the ordinary case at 2025-03-16T02:00+01:00 passed")
}

// README.md gives this limit.
test "the bug can pass at a distance of over a month" {
  here = place(each("Europe/Berlin", "America/New_York"))
  expect "{check_strict(plan(here, 2025, 2025), here, :days(35))}" == "All 15 cases passed."
}

// Fails where it would land on the days that `is_lost` picks.
fn check_lost(cases: Plan, here: Zone, delay: Delay, is_lost: fn(Date) -> Bool) -> Report {
  cases.check_occurrences(relative, at => {
    wall = target(here, delay, at)
    if is_lost(wall.date) { fail NoSuchDate {} }
    leniently(here, wall)
  })
}

test "a change is compared with the ordinary day where the answer lands" {
  here = place("Europe/Berlin")
  (change, delay) = (date(2025, 10, 26), each(Delay.days(7), :days(14), :days(18), :month))
  (chosen, broken) = (each(-1, -2, -3), each(-1, -2, -3))
  cases = plan(here, 2025, 2025).with_control_weeks(chosen)
  report =
    check_lost(cases, here, delay, day => day == change or day == plus_days(change, 7 * broken))
  expect report.blamed().has(:repeated_time) == (chosen != broken)
}

test "a fault on landing in the ordinary day alone is reported" {
  here = place("Europe/Berlin")
  report = check_lost(plan(here, 2025, 2025), here, :month, day => day == date(2025, 10, 12))
  expect report.blamed() == []
  expect report.ordinary_faults is [fault] and here.to_local(fault.at).date == date(2025, 9, 12)
}

test "an ordinary day on which no answer lands hasn't passed" {
  here = place("America/New_York")
  report = check_strict(plan(here, 2026, 2026).with_control_weeks(3), here, :month)
  expect not report.blamed().has(:skipped_time)
  expect "{report}".contains("case at 2026-03-29T02:00-04:00 has no answer that lands on it")
}

// Auckland's clocks changed on 30 September 2018, and Asuncion's just as 1 October 2017 began.
test "a day that the next month lacks isn't blamed on a change at that month's end" {
  (name, year) = each(("Pacific/Auckland", 2018), ("America/Asuncion", 2017))
  here = place(name)
  report = plan(here, year, year).check_occurrences(relative, at => same_day_next_month(here, at))
  expect tally(report) == [(Trap.month_end, 5, 6)]
}

test "a skipped day doesn't hide how far ahead the answers land" {
  (before, after) =
    (Offset { seconds: -36_000, name: "-10" }, Offset { seconds: 50_400, name: "+14" })
  here = Zone.from_changes(before, [(date(2011, 6, 20).start_of_day() + 10h, after)])
  report = check_strict(plan(here, 2011, 2011), here, :days(30))
  expect tally(report) == [(Trap.skipped_time, 1, 1)]
}

test "a reminder whose distance varies still fails, with no trap blamed" {
  here = place("Europe/Berlin")
  report = plan(here, 2025, 2025).check_occurrences(relative, at => {
    strictly(here, target(here, :days(7 + here.to_local(at).date.weekday() % 7), at))
  })

  expect report.blamed() == []
  expect "{report}".contains("On ordinary days\n  the function failed at 2025-03-23T02:00+01:00")
}

test "a reminder that ends is tried on the changes that it reaches" {
  here = place("Europe/Berlin")
  ends = here.start_of_day(date(2025, 3, 25))
  report = plan(here, 2025, 2025).check_occurrences(Schedule { ..relative, ends }, at => {
    if at >= ends { none } else { strictly(here, target(here, :days(7), at)) }
  })

  expect tally(report) == [(Trap.skipped_time, 1, 1)]
}
