import caltraps { Change, Period, Plan, Rules, Schedule }
import zone
import ../src/helpers { NoSuchDate }
import ./samples { day, month, place, plan, today, week }

// Sao Paulo changed at midnight, Lord Howe changes by half an hour, and Apia skipped 2011-12-30.
const zones = [
  "UTC", "Europe/Berlin", "America/Sao_Paulo", "Australia/Lord_Howe", "Pacific/Apia",
  "Africa/Casablanca",
]

test "sound periods pass" {
  here = place(each(zones))
  cases = plan(here, 2011, 2013)
  expect cases.check_periods(at => day(here, at)).passed()
  expect cases.check_periods(at => week(here, at)).passed()
  expect cases.check_periods(at => month(here, at)).passed()
}

test "sound schedules pass" {
  here = place(each(zones))
  cron = zone.parse_cron(each("30 2 * * *", "*/20 * * * *", "0 9 31 * *", "0 0 29 2 *"))
  expect plan(here, 2011, 2012).check_occurrences(at => cron.next(here, at)).passed()
}

test "a month from now passes as a relative schedule" {
  here = place("Europe/Berlin")
  report = plan(here, 1969, 1970).check_occurrences(Schedule { is_relative: true }, at => {
    here.start_of_day(try today(here, at).plus_months(1))
  })

  expect report.passed() and report.tried == 25
}

test "a period may run off the calendar" {
  all_time = Period {
    start: Moment.epoch() - 24h * 9_000_000,
    end: Moment.epoch() + 24h * 9_000_000,
  }

  expect plan(place("UTC"), 2024, 2024).check_periods(_ => all_time).passed()
}

type MicrosIn1970 = Int where 0 <= it < 365 * 86_400_000_000
type OffsetMinutes = Int where -26 * 60 <= it <= 26 * 60

test "both checks try every change just before, at and just after" (
  offsets: Map<MicrosIn1970, OffsetMinutes>,
  is_broken: Bool,
) {
  changes = offsets.map((micros, minutes) => Change {
    at: Moment.epoch() + 1us * micros,
    offset: 1m * minutes,
  })

  cases = Plan.new(Rules.new(0s, changes), 1970, 1970)
  var for_periods = Set<Moment>(), for_occurrences = Set<Moment>()
  periods = cases.check_periods(at => {
    for_periods.add(at)
    if is_broken { fail NoSuchDate {} }
    Period { start: at.round_down(24h), end: at.round_down(24h) + 24h }
  })

  occurrences = cases.check_occurrences(at => {
    for_occurrences.add(at)
    if is_broken { fail NoSuchDate {} }
    at.round_down(24h) + 24h
  })

  expect periods.passed() != is_broken and occurrences.passed() != is_broken
  expect periods.blamed().is_empty() and occurrences.blamed().is_empty()
  for change in changes {
    for at in [change.at - 1us, change.at, change.at + 1us] {
      expect for_periods.has(at) and for_occurrences.has(at)
    }
  }
}
