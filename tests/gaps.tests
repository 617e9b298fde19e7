// Checks that the time which a report calls a gap really has no period.

import caltraps { Fault, Period, Plan, Report, Rules }
import ./samples { date, days_from, place, plan, today }

fn utc_1970() -> Plan { Plan.new(Rules.new(0s, []), 1970, 1970) }

// Periods that start every `length`, and end `shortfall` too soon.
fn block(at: Moment, length: Duration, shortfall: Duration = 0s) -> Period {
  start = at.round_down(length)
  Period { start, end: start + length - shortfall }
}

test "the minutes between two probes aren't called a gap" {
  report = utc_1970().check_periods(at => block(at, 1m, 1s))
  expect "{report}".lines()[4].replace("1969-12-30T", "").replace("+00:00", "").trim()
    == "23:00:59 was given [23:00, 23:00:59), which leaves out its end"
}

test "a day isn't called a gap because its first instant was given the next one" {
  march = Moment.epoch() + 24h * 59
  report = utc_1970().check_periods(at => block(if at == march { at + 24h } else { at }, 24h))
  expect faults(report) == [Fault { at: march, problem: :outside(block(march + 24h, 24h)) }]
}

test "days whose day and month are swapped aren't called a gap" {
  here = place("UTC")
  report = plan(here, 2025, 2025).check_periods(at => {
    now = today(here, at)
    days_from(here, if now.day <= 12 { date(now.year, now.day, now.month) } else { now }, 1)
  })

  expect not "{report}".contains("no period covers")
  expect "{report}".contains(
    "2025-01-02T00:00+00:00 was given [2025-02-01T00:00+00:00, 2025-02-02T00:00+00:00), which doesn't hold it"
  )
}

test "a day that's in no month is still called a gap" {
  here = place("UTC")
  report =
    plan(here, 2025, 2025).check_periods(at => days_from(here, today(here, at).with_day(1), 30))
  expect "{report}".contains("no period covers [2025-01-31T00:00+00:00, 2025-02-01T00:00+00:00)")
}

fn faults(report: Report) -> List<Fault> {
  incidents = report.groups.flat_map(group => group.incidents) + report.unexplained
  incidents.flat_map(incident => incident.failures.map(failure => failure.fault))
}

type Minutes = Int where 1 <= it <= 24 * 60
type Seconds = Int where 1 <= it < 60

test "a gap is just the time between one period and the next" (
  length: Minutes,
  shortfall: Seconds,
) {
  found = faults(utc_1970().check_periods(at => block(at, 1m * length, 1s * shortfall)))
  expect found.size == 13
  for fault in found {
    given = block(fault.at, 1m * length, 1s * shortfall)
    next = block(fault.at + 1s * shortfall, 1m * length, 1s * shortfall)

    // A period that's shorter than the probes' spacing may go unseen.
    expect fault.problem == :gap(given, next) or (length <= 30 and fault.problem == :outside(given))
  }
}
