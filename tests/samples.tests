// Sound date code, for the tests to check and to put bugs in.

import caltraps { Period, Plan, Report, Rules, Trap }
import time { Date }
import tzdata
import zone { Zone }

pub data NoSuchDate {}

pub fn place(name: Str) -> Zone { tzdata.load(name) else panic("{name} isn't a zone") }

pub fn plan(here: Zone, first: Int, last: Int) -> Plan {
  Plan.new(Rules.from_zone(here), first, last)
}

pub fn date(year: Int, month: Int, day: Int) -> Date {
  Date.of(year, month, day) else fail NoSuchDate {}
}

pub fn plus_days(start: Date, count: Int) -> Date { start.plus_days(count) else fail NoSuchDate {} }
pub fn today(here: Zone, at: Moment) -> Date { here.to_local(at).date }

pub fn days_from(here: Zone, first: Date, count: Int) -> Period {
  Period { start: here.start_of_day(first), end: here.start_of_day(plus_days(first, count)) }
}

pub fn day(here: Zone, at: Moment) -> Period { days_from(here, today(here, at), 1) }
pub fn week(here: Zone, at: Moment) -> Period { days_from(here, today(here, at).monday(), 7) }

pub fn month(here: Zone, at: Moment) -> Period {
  first = today(here, at).with_day(1)
  days_from(here, first, time.days_in_month(first.year, first.month))
}

pub fn next_nine(at: Moment) -> Moment { (at - 9h).round_down(24h) + 33h }

pub fn nine_until(ends: Moment, at: Moment) -> Moment? {
  if at >= ends { none } else { next_nine(at) }
}

// Lists each trap that's blamed, with its incidents and its cases.
pub fn tally(report: Report) -> List<(Trap, Int, Int)> {
  report.groups.map(group => (group.trap, group.incidents.size, group.tried))
}
