// Checks relative reminders, which meet a clock change where their answers land.

import caltraps { Plan, Report, Schedule, Trap }
import time { Date }
import zone { LocalTime, Zone }
import ./samples { NoSuchDate, date, place, plan, plus_days, tally }

const relative = Schedule { is_relative: true }

type Delay = days(Int) | month

const delays = List.filled_by(31, n => Delay.days(n + 1)) + [Delay.month]

// It takes a shorter month's last day.
fn Delay.after(self, start: Date) -> Date {
  match self {
    :days(count) => plus_days(start, count)
    :month => start.plus_months(1) else fail NoSuchDate {}
  }
}

fn target(here: Zone, delay: Delay, at: Moment) -> LocalTime {
  now = here.to_local(at)
  LocalTime { ..now, date: delay.after(now.date) }
}

// The bug: the clock may show that time twice, or not at all.
fn strictly(here: Zone, wall: LocalTime) -> Moment {
  :unique(only) = here.to_moment(wall) else fail NoSuchDate {}
  only
}

// Reads a skipped or repeated time with the offset before the change.
fn leniently(here: Zone, wall: LocalTime) -> Moment {
  match here.to_moment(wall) {
    :unique(first) | :ambiguous(first, _) => first
    :skipped(a, b) => max(a, b)
  }
}

fn check_strict(cases: Plan, here: Zone, delay: Delay) -> Report {
  cases.check_occurrences(relative, at => strictly(here, target(here, delay, at)))
}

test "a reminder that fails where its time is skipped or repeated is blamed on just that" {
  here = place(each("Europe/Berlin", "America/New_York"))
  report = check_strict(plan(here, 2016, 2028), here, :days(each(7, 2)))
  expect tally(report) == [(Trap.skipped_time, 13, 13), (Trap.repeated_time, 13, 13)]
}

test "one that reads such a time with the offset before the change passes" {
  here = place(each("Europe/Berlin", "America/New_York"))
  delay = each(Delay.days(7), :days(2), :month)
  report = plan(here, 2016, 2028)
    .check_occurrences(relative, at => leniently(here, target(here, delay, at)))
  expect "{report}" == "All 183 cases passed."
}

test "the bug fails the check at every distance up to a month" {
  here = place("Europe/Berlin")
  expect not check_strict(plan(here, 2025, 2025), here, each(delays)).passed()
}

fn same_day_next_month(here: Zone, at: Moment) -> Moment {
  wall = target(here, :month, at)
  same_day = date(wall.date.year, wall.date.month, here.to_local(at).date.day)
  leniently(here, LocalTime { ..wall, date: same_day })
}

test "a reminder that fails when the next month lacks the day isn't blamed on the clocks" {
  here = place(each("Europe/Berlin", "America/New_York"))
  report = plan(here, 2016, 2028).check_occurrences(relative, at => same_day_next_month(here, at))
  expect tally(report) == [(Trap.month_end, 65, 78)]
}
