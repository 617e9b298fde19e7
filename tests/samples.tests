// Sound date code, for the tests to check and to put bugs in.

import caltraps { Failure, Fault, Period, Plan, Report, Rules, Trap }
import time { Date }
import tzdata
import zone { Zone }
import ../src/helpers { NoSuchDate }

pub fn place(name: Str) -> Zone { tzdata.load(name) else panic("{name} isn't a zone") }

pub fn plan(here: Zone, first: Int, last: Int) -> Plan {
  Plan.new(Rules.from_zone(here), first, last)
}

pub fn utc_1970() -> Plan { Plan.new(Rules.new(0s, []), 1970, 1970) }

// Days are counted from 1 January 1970.
pub fn nth_day(number: Int) -> Moment { Moment.epoch() + 24h * number }

pub fn date(year: Int, month: Int, day: Int) -> Date {
  Date.of(year, month, day) else fail NoSuchDate {}
}

pub fn plus_days(start: Date, count: Int) -> Date { start.plus_days(count) else fail NoSuchDate {} }

pub fn plus_months(start: Date, count: Int) -> Date {
  start.plus_months(count) else panic("no test counts months past the calendar's ends")
}

pub fn today(here: Zone, at: Moment) -> Date { here.to_local(at).date }

pub fn days_from(here: Zone, first: Date, count: Int) -> Period {
  Period { start: here.start_of_day(first), end: here.start_of_day(plus_days(first, count)) }
}

pub fn day(here: Zone, at: Moment) -> Period { days_from(here, today(here, at), 1) }
pub fn week(here: Zone, at: Moment) -> Period { days_from(here, today(here, at).monday(), 7) }

pub fn month(here: Zone, at: Moment) -> Period {
  first = today(here, at).with_day(1)
  days_from(here, first, time.days_in_month(first.year, first.month))
}

// Periods that start every `length`, and end `shortfall` too soon.
pub fn block(at: Moment, length: Duration, shortfall: Duration = 0s) -> Period {
  start = at.round_down(length)
  Period { start, end: start + length - shortfall }
}

pub fn next_nine(at: Moment) -> Moment { (at - 9h).round_down(24h) + 33h }

pub fn nine_until(ends: Moment, at: Moment) -> Moment? {
  if at >= ends { none } else { next_nine(at) }
}

// Lists each trap that's blamed, with its incidents and its cases.
pub fn tally(report: Report) -> List<(Trap, Int, Int)> {
  report.groups.map(group => (group.trap, group.incidents.size, group.tried))
}

// Lists the cases that failed, whether or not a trap is blamed.
pub fn failures(report: Report) -> List<Failure> {
  incidents = report.groups.flat_map(group => group.incidents) + report.unexplained
  incidents.flat_map(incident => incident.failures)
}

pub fn case_faults(report: Report) -> List<Fault> { failures(report).map(failure => failure.fault) }
