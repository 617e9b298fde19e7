// Plants familiar bugs in date code, and expects the right traps to be blamed.

import caltraps { Period, Plan, Report, Schedule, Trap }
import sim
import tasks
import time
import zone { LocalTime, Zone }
import ./samples { date, day, days_from, month, place, plan, plus_days, today, week }

type Bug =
  | day_of_24_hours
  | week_of_168_hours
  | month_of_24_hour_days
  | month_at_current_offset
  | hour_by_first_reading
  | reminder_needs_its_time
  | february_of_28_days
  | february_of_29_days
  | month_of_30_days
  | month_of_31_days
  | month_13
  | day_32
  | same_date_next_year
  | reminder_on_the_31st
  | weeks_restart_each_year

fn lasting(period: Period, length: Duration) -> Period {
  Period { ..period, end: period.start + length }
}

fn check(bug: Bug, cases: Plan, here: Zone) -> Report {
  match bug {
    :day_of_24_hours => cases.check_periods(at => lasting(day(here, at), 24h))
    :week_of_168_hours => cases.check_periods(at => lasting(week(here, at), 168h))
    :month_of_24_hour_days =>
      cases.check_periods(at => lasting(month(here, at), 24h * today(here, at).with_day(31).day))
    :month_at_current_offset => cases.check_periods(at => month_at_current_offset(here, at))
    :hour_by_first_reading => cases.check_periods(at => hour_by_first_reading(here, at))
    :reminder_needs_its_time => cases.check_occurrences(at => reminder_needs_its_time(here, at))
    :february_of_28_days => cases.check_periods(at => february_of(28, here, at))
    :february_of_29_days => cases.check_periods(at => february_of(29, here, at))
    :month_of_30_days => cases.check_periods(at => days_from(here, today(here, at).with_day(1), 30))
    :month_of_31_days => cases.check_periods(at => days_from(here, today(here, at).with_day(1), 31))
    :month_13 => cases.check_periods(at => {
      now = today(here, at)
      Period { ..month(here, at), end: here.start_of_day(date(now.year, now.month + 1, 1)) }
    })
    :day_32 => cases.check_occurrences(at => {
      now = today(here, at)
      here.start_of_day(date(now.year, now.month, now.day + 1))
    })
    :same_date_next_year => cases.check_occurrences(Schedule { is_relative: true }, at => {
      now = today(here, at)
      here.start_of_day(date(now.year + 1, now.month, now.day))
    })
    :reminder_on_the_31st => cases.check_occurrences(at => {
      tomorrow = plus_days(today(here, at), 1)
      here.start_of_day(try time.Date.of(tomorrow.year, tomorrow.month, 31))
    })
    :weeks_restart_each_year => cases.check_periods(at => {
      now = today(here, at)
      days_from(here, plus_days(now, -((now.day_of_year() - 1) % 7)), 7)
    })
  }
}

fn february_of(days: Int, here: Zone, at: Moment) -> Period {
  first = today(here, at).with_day(1)
  if first.month == 2 { days_from(here, first, days) } else { month(here, at) }
}

fn month_at_current_offset(here: Zone, at: Moment) -> Period {
  offset = 1s * here.offset_at(at).seconds
  wall = month(Zone.new_utc(), at + offset)
  Period { start: wall.start - offset, end: wall.end - offset }
}

fn hour_by_first_reading(here: Zone, at: Moment) -> Period {
  hour = at.round_down(1h)
  start = if here.to_moment(here.to_local(hour)) is :ambiguous(first, _) { first } else { hour }
  Period { start, end: start + 1h }
}

fn reminder_needs_its_time(here: Zone, at: Moment) -> Moment? {
  for ahead in 0..=1 {
    wall = LocalTime {
      date: plus_days(today(here, at), ahead),
      time: try time.TimeOfDay.of(2, 30, 0),
    }

    match here.to_moment(wall) {
      :unique(due) | :ambiguous(due, _) => if due > at { return due }
      :skipped(_, _) => return none
    }
  }

  none
}

fn culprits(bug: Bug) -> List<Trap> {
  match bug {
    :day_of_24_hours | :week_of_168_hours | :month_of_24_hour_days | :month_at_current_offset => [
      :skipped_time,
      :repeated_time,
    ]
    :hour_by_first_reading => [:repeated_time]
    :reminder_needs_its_time => [:skipped_time]
    :february_of_28_days | :same_date_next_year => [:leap_day]
    :february_of_29_days => [:short_february]
    :month_of_30_days => [:leap_day, :short_february, :month_end, :year_end]
    :month_of_31_days | :reminder_on_the_31st => [:leap_day, :short_february, :short_month]
    :month_13 | :weeks_restart_each_year => [:year_end]
    :day_32 => [:leap_day, :short_february, :short_month, :month_end, :year_end]
  }
}

// Each of these has a clock change within days of a month end in 2023 or 2024.
const zones = ["Europe/Berlin", "America/New_York", "Australia/Sydney", "Pacific/Auckland"]

test "each bug is blamed on its own traps, and on no other" {
  set_time_limit(120s)
  here = place(each(zones))
  (first, last) = each((2023, 2024), (2016, 2028))
  bug = each(Bug.all)
  expect check(bug, plan(here, first, last), here).blamed() == culprits(bug)
}

test "a single leap year is enough to tell the traps apart" {
  here = place(each(zones))
  bug = each(Bug.all)
  expect check(bug, plan(here, 2024, 2024), here).blamed()
    == culprits(bug).filter(trap => trap != :short_february)
}

test "a leap day in 2100 is blamed on that February alone" {
  here = place("America/New_York")
  report = plan(here, 2095, 2105)
    .check_periods(at => february_of(if today(here, at).year % 4 == 0 { 29 } else { 28 }, here, at))
  expect report.groups.map(group => (group.trap, group.incidents.size, group.tried))
    == [(Trap.short_february, 1, 9)]
}

test "the day that Samoa skipped is blamed, and not the year end beside it" {
  here = place("Pacific/Apia")
  report = plan(here, 2011, 2011).check_occurrences(at => {
    midnight = LocalTime {
      date: plus_days(today(here, at), 1),
      time: try time.TimeOfDay.of(0, 0, 0),
    }

    if here.to_moment(midnight) is :unique(due) { due } else { none }
  })

  expect report.blamed() == [:skipped_time]
}

// Stockholm's clocks went back 14 seconds just as 1900 was about to begin.
test "a change just before the span is blamed, and not the year end that opens it" {
  here = place("Europe/Stockholm")
  expect check(:day_of_24_hours, plan(here, 1900, 1903), here).blamed() == [:repeated_time]
}

test "a function that's wrong every day fails, with no trap blamed" {
  here = place("Europe/Berlin")
  report = plan(here, 2024, 2024).check_periods(at => {
    whole = day(here, at)
    Period { ..whole, end: whole.end - 1s }
  })

  expect not report.passed() and report.blamed().is_empty()
  expect report.unexplained.sum(incident => incident.failures.size) == report.tried
}

test "a gap that's far from every trap is still found" {
  here = place("UTC")
  report = plan(here, 2024, 2024).check_periods(at => {
    days_from(here, plus_days(today(here, at), -19).with_day(20), 30)
  })

  expect not report.passed() and report.blamed().is_empty()
}

test "a function that panics can be checked in isolation" {
  sim.allow_panics(1000)
  report = plan(place("UTC"), 2024, 2024).check_occurrences(Schedule { is_relative: true }, at => {
    tasks.isolated(() => {
      now = time.date(at)
      (time.Date.of(now.year + 1, now.month, now.day) else panic("no such date")).start_of_day()
    })
  })

  expect report.blamed() == [:leap_day]
}
