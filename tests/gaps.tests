// Checks that the time which a report calls a gap really has no period.

import caltraps { Fault, Period, Report }
import sim
import ../src/helpers { NoSuchDate }
import ./samples {
  block, case_faults, date, days_from, failures, nth_day, place, plan, today, utc_1970,
}

test "the minutes between two probes aren't called a gap" {
  report = utc_1970().check_periods(at => block(at, 1m, 1s))
  expect "{report}".lines()[4].replace("1969-12-30T", "").replace("+00:00", "").trim()
    == "23:00:59 was given [23:00, 23:00:59), which leaves out its end"
}

test "a day isn't called a gap because its first instant was given the next one" {
  march = Moment.epoch() + 24h * 59
  report = utc_1970().check_periods(at => block(if at == march { at + 24h } else { at }, 24h))
  expect case_faults(report) == [Fault { at: march, problem: :outside(block(march + 24h, 24h)) }]
}

test "days whose day and month are swapped aren't called a gap" {
  here = place("UTC")
  report = plan(here, 2025, 2025).check_periods(at => {
    now = today(here, at)
    days_from(here, if now.day <= 12 { date(now.year, now.day, now.month) } else { now }, 1)
  })

  expect not "{report}".contains("no period covers")
  expect "{report}".contains(
    "2025-01-02T00:00+00:00 was given [2025-02-01T00:00+00:00, 2025-02-02T00:00+00:00), which doesn't hold it"
  )
}

test "a day that's in no month is still called a gap" {
  here = place("UTC")
  report =
    plan(here, 2025, 2025).check_periods(at => days_from(here, today(here, at).with_day(1), 30))
  expect "{report}".contains("no period covers [2025-01-31T00:00+00:00, 2025-02-01T00:00+00:00)")
}

type Minutes = Int where 1 <= it <= 24 * 60
type Seconds = Int where 1 <= it < 60

test "a gap is just the time between one period and the next" (
  length: Minutes,
  shortfall: Seconds,
) {
  found = case_faults(utc_1970().check_periods(at => block(at, 1m * length, 1s * shortfall)))
  expect found.size == 13
  for fault in found {
    given = block(fault.at, 1m * length, 1s * shortfall)
    next = block(fault.at + 1s * shortfall, 1m * length, 1s * shortfall)

    // A period that's shorter than the probes' spacing may go unseen.
    expect fault.problem == :gap(given, next) or (length <= 30 and fault.problem == :outside(given))
  }
}

// Takes in the controls' faults, and those on ordinary days.
fn all_faults(report: Report) -> List<Fault> {
  on_controls = failures(report).filter_map(failure => {
    if failure.control is :failed(fault) { fault } else { none }
  })

  case_faults(report) + on_controls + report.ordinary_faults
}

// Days are counted from 1 January 1970. The first three months hold traps and controls.
type Day = Int where -2 <= it <= 80
type Length = Int where 1 <= it <= 20

// For some days, the function fails or gives another day's period.
data Detour { first: Day, length: Length, to: Day? }

type Detours = List<Detour> where it.size <= 4

fn day_by(detours: [Detour], at: Moment) -> Period {
  detour = detours.first_where(one => nth_day(one.first) <= at < nth_day(one.first + one.length))
    else return block(at, 24h)
  block(nth_day(detour.to else fail NoSuchDate {}), 24h)
}

// Checks a function, and expects the report to be true of the periods that the check was given.
fn expect_true_gaps(period_of: fn(Moment) -> Period fails NoSuchDate) {
  var given = Set<(Moment, Period)>()
  report = utc_1970().check_periods(at => {
    period = period_of(at)
    given.add((at, period))
    period
  })

  for fault in all_faults(report) {
    if fault.problem is :outside(period) { expect given.has((fault.at, period)) }
    if fault.problem is :gap(earlier, later) {
      expect given.all(((_, period)) => period.end <= earlier.end or later.start <= period.start)
    }
  }
}

type Lost = Int where 1 <= it <= 40

test "no time is called a gap if the check was given a period for it" (
  first: Day,
  lost: Lost,
  detours: Detours,
) {
  // These days go straight on to a later one's period.
  leap = Detour { first, length: min(lost, 1 + Sim.below(20)), to: min(first + lost, 80) }
  expect_true_gaps(at => day_by([leap] + detours, at))
}

fn count_calls(period_of: fn(Moment) -> Period fails NoSuchDate) -> Int {
  var calls = 0
  _ = utc_1970().check_periods(at => {
    calls += 1
    period_of(at)
  })

  calls
}

test "a period counts against a gap whichever call gives it, even in a trial that fails" (
  fails_next: Bool,
) {
  skips_the_31st: List<Detour> = [Detour { first: 30, length: 1, to: 31 }]
  odd_call = Sim.below(count_calls(at => day_by(skips_the_31st, at)))
  var calls = -1
  expect_true_gaps(at => {
    calls += 1
    if calls == odd_call + 1 and fails_next { fail NoSuchDate {} }
    if calls == odd_call { block(nth_day(30), 24h) } else { day_by(skips_the_31st, at) }
  })
}

test "a period that's given later isn't called a gap when trials are compared" {
  // Trials are compared last. From some call on, the function goes from the 30th to the 1st.
  first_bad_call = count_calls(at => block(at, 24h)) - each(100, 300, 400)
  var calls = 0
  expect_true_gaps(at => {
    calls += 1
    day = if calls >= first_bad_call and block(at, 24h).start == nth_day(364) {
      at + 24h
    } else {
      at
    }

    block(day, 24h)
  })
}
