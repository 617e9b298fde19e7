// Checks reminders against the cadences that they're meant to keep.

import caltraps { Cadence, Report, Schedule, Trap }
import time { Date, TimeOfDay }
import zone { LocalTime, Zone }
import ./samples { date, next_nine, nine_until, place, plan, plus_days, tally, today }

// The next of the instants that `firings` gives for each date.
fn next_firing(here: Zone, at: Moment, firings: fn(Date) -> List<Moment>) -> Moment? {
  var day = today(here, at)
  loop {
    if firings(day).first_where(firing => firing > at) is some(next) { return next }
    day = plus_days(day, 1)
  }
}

fn local(day: Date, hour: time.Hour, minute: time.MinuteOrSecond) -> LocalTime {
  LocalTime { date: day, time: TimeOfDay { hour, minute, second: 0, ms: 0 } }
}

fn whenever_shown(here: Zone, wall: LocalTime) -> List<Moment> {
  match here.to_moment(wall) {
    :unique(only) => [only]
    :ambiguous(first, second) => [first, second]
    :skipped(_, _) => []
  }
}

fn once_reached(here: Zone, wall: LocalTime) -> List<Moment> {
  match here.to_moment(wall) {
    :unique(first) | :ambiguous(first, _) => [first]
    :skipped(a, b) => [here.next_change(min(a, b)) else panic("a change skipped it")]
  }
}

fn check_berlin(cadence: Cadence, firings: fn(Zone, LocalTime) -> List<Moment>) -> Report {
  here = place("Europe/Berlin")
  plan(here, 2025, 2025)
    .with_cadence(cadence)
    .check_occurrences(at => next_firing(here, at, day => firings(here, local(day, 2, 30))))
}

test "a reminder that's lost in spring and fires twice in autumn is blamed on the clocks" {
  expect "{check_berlin(Cadence.daily(2h + 30m), whenever_shown)}" == """
    Faults were found among 15 cases.

    Blamed: skipped local time (1 of 1)
      skipped local time at 2025-03-30T03:00+02:00
        the function missed 2025-03-30T03:30+02:00, and gave 2025-03-31T02:30+02:00
        the ordinary case at 2025-03-16T02:00+01:00 passed

    Blamed: repeated local time (1 of 1)
      repeated local time at 2025-10-26T02:00+01:00
        the function gave 2025-10-26T02:30+01:00, which isn't due, but 2025-10-27T02:30+01:00 is
        the ordinary case at 2025-10-12T03:00+02:00 passed
    """
}

test "that reminder is compared with the week that the plan chose" {
  here = place("Europe/Berlin")
  report = plan(here, 2025, 2025)
    .with_control_weeks(-3)
    .with_cadence(Cadence.daily(2h + 30m))
    .check_occurrences(at => next_firing(here, at, day => whenever_shown(here, local(day, 2, 30))))
  expect tally(report) == [(Trap.skipped_time, 1, 1), (Trap.repeated_time, 1, 1)]
  expect "{report}".contains("the ordinary case at 2025-03-09T02:00+01:00 passed")
  expect "{report}".contains("the ordinary case at 2025-10-05T03:00+02:00 passed")
}

test "that reminder passes if the cadence says so, or if there's no cadence" {
  expect check_berlin(Cadence.daily(2h + 30m, :omit, :each), whenever_shown).passed()

  here = place("Europe/Berlin")
  expect plan(here, 2025, 2025)
    .check_occurrences(at => next_firing(here, at, day => whenever_shown(here, local(day, 2, 30))))
    .passed()
}

test "a reminder that fires once its time is reached keeps only a cadence of jump and first" {
  shifted = check_berlin(Cadence.daily(2h + 30m), once_reached)
  expect tally(shifted) == [(Trap.skipped_time, 1, 1)]
  expect "{shifted}".contains(
    "gave 2025-03-30T03:00+02:00, which isn't due, but 2025-03-30T03:30+02:00 is"
  )

  expect check_berlin(Cadence.daily(2h + 30m, :jump), once_reached).passed()

  last = check_berlin(Cadence.daily(2h + 30m, :jump, :last), once_reached)
  expect tally(last) == [(Trap.repeated_time, 1, 1)]
  expect "{last}".contains(
    "gave 2025-10-26T02:30+02:00, which isn't due, but 2025-10-26T02:30+01:00 is"
  )
}

// Checks a reminder that fires at 09:00 UTC on some dates, through 2025.
fn check_dates(first_year: Int, cadence: Cadence, fires_on: fn(Date) -> Bool) -> Report {
  here = place("UTC")
  plan(here, first_year, 2025).with_cadence(cadence).check_occurrences(at => {
    next_firing(here, at, day => if fires_on(day) { [day.start_of_day() + 9h] } else { [] })
  })
}

test "a reminder on the 31st that skips short months is blamed on them" {
  report = check_dates(2025, Cadence.monthly(31, 9h), day => day.day == 31)
  expect tally(report) == [(Trap.short_february, 1, 1), (Trap.short_month, 4, 4)]
  expect report.groups.map(group => group.incidents[0].cause?.fault.at)
    == [date(2025, 2, 28).start_of_day() + 9h, date(2025, 4, 30).start_of_day() + 9h]

  expect check_dates(2025, Cadence.monthly(31, 9h, missing: :omit), day => day.day == 31).passed()
}

fn is_leap_day(day: Date) -> Bool { (day.month, day.day) == (2, 29) }

test "a reminder that fires only in leap years is blamed on the other Februaries" {
  (cadence, missed) = each(
    (Cadence.monthly(29, 9h, [2]), "02-28"),
    (Cadence.monthly(29, 9h, [2], :next_first), "03-01"),
  )

  report = check_dates(2023, cadence, is_leap_day)
  expect tally(report) == [(Trap.short_february, 2, 2)]
  for year in [2023, 2025] {
    expect "{report}".contains("missed {year}-{missed}T09:00+00:00")
  }

  expect check_dates(2023, Cadence.monthly(29, 9h, [2], :omit), is_leap_day).passed()
}

fn check_apia(cadence: Cadence) -> Report {
  here = place("Pacific/Apia")
  plan(here, 2011, 2011).with_cadence(cadence).check_occurrences(at => {
    next_firing(here, at, day => whenever_shown(here, local(day, 9, 0)))
  })
}

test "a skipped day's time shifts onto the next day's, and counts once" {
  expect check_apia(Cadence.daily(9h)).passed()
  expect check_apia(Cadence.daily(9h, :omit)).passed()
  expect "{check_apia(Cadence.daily(9h, :jump))}".contains(
    "missed 2011-12-31T00:00+14:00, and gave 2011-12-31T09:00+14:00"
  )
}

fn july() -> Moment { date(2025, 7, 1).start_of_day() }

test "a reminder may give none once nothing more is due by its end" {
  last = july() - 15h
  cases = plan(place("UTC"), 2025, 2025).with_cadence(Cadence.daily(9h))
  for ends in [last, july(), july() + 9h - 1us] {
    cases.check_occurrences(ends, at => nine_until(last, at)).ensure_passed()
  }

  expect not cases.check_occurrences(july() + 9h, at => nine_until(last, at)).passed()
  expect not cases.check_occurrences(at => nine_until(last, at)).passed()
}

test "without a cadence, a reminder may give none only from its end on" {
  report = plan(place("UTC"), 2025, 2025)
    .check_occurrences(Schedule { ends: july() }, at => nine_until(july() - 15h, at))
  expect "{report}".contains("there's no occurrence after 2025-06-30T09:00+00:00")
}

test "an occurrence that was promised has to be given, though it's due after the end" {
  report = plan(place("UTC"), 2025, 2025)
    .with_cadence(Cadence.daily(9h))
    .check_occurrences(july(), at => nine_until(july(), at))
  expect "{report}".contains("there's no occurrence after 2025-07-01T00:00+00:00")
}

test "an occurrence that's given after the end still has to be due" {
  ends = Moment.epoch()
  cases = plan(place("UTC"), 2025, 2025).with_cadence(Cadence.daily(9h))
  expect cases.check_occurrences(ends, at => next_nine(at)).passed()
  expect not cases.check_occurrences(ends, at => next_nine(at - 1h) + 1h).passed()
}

test "an occurrence that doesn't advance is reported before an earlier one that isn't due" {
  stuck = date(2025, 1, 1).start_of_day() + 12h
  report = plan(place("UTC"), 2025, 2025)
    .with_cadence(Cadence.daily(10h))
    .check_occurrences(at => if at == stuck { at } else { next_nine(at) })
  expect report.unexplained[0].failures[0].fault.problem == :not_advancing(stuck)

  // The next case has two that aren't due, and reports the earlier.
  expect report.unexplained[1].failures[0].fault.at == date(2025, 1, 31).start_of_day() + 9h
}

test "a reminder that stays on February's last day through March isn't blamed on the clocks" {
  here = place("America/New_York")
  report = plan(here, 2016, 2028).with_cadence(Cadence.monthly(30, 9h)).check_occurrences(at => {
    next_firing(here, at, day => {
      chosen = if day.month is 2 | 3 { time.days_in_month(day.year, 2) } else { 30 }
      if day.day == chosen { whenever_shown(here, local(day, 9, 0)) } else { [] }
    })
  })

  expect tally(report) == [(Trap.leap_day, 4, 4), (Trap.short_february, 9, 9)]
  expect "{report}".contains("also failing here: skipped local time")
}

test "an end may be as far off as a Moment can be" {
  cases = plan(place("UTC"), 2025, 2025).with_cadence(Cadence.daily(9h))
  ages = 24h * 100_000_000
  expect cases.check_occurrences(july() - ages, _ => none).passed()
  expect cases.check_occurrences(july() + ages, at => next_nine(at)).passed()
  expect not cases.check_occurrences(july() + ages, at => nine_until(july() - 15h, at)).passed()
}
