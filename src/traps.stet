// Finds the boundaries in a span of years, and chooses the instants to try around each.

import time
import ./rules { Change, Rules, tick }

// Dates run from the year 0 to 9999, and a case looks some way past each end of the span.
pub type Year = Int where 1 <= it <= 9998

// Both years are included.
pub data Span { first: Year, last: Year } where first <= last

pub table Trap   | title: Str {
  skipped_time   | "skipped local time"
  repeated_time  | "repeated local time"
  same_offset    | "change that keeps the offset"
  leap_day       | "leap day"
  short_february | "end of a 28-day February"
  short_month    | "end of a 30-day month"
  month_end      | "end of a 31-day month"
  year_end       | "year end"
}

// Every other trap is some kind of month end.
internal fn Trap.is_clock_change(self) -> Bool {
  self is :skipped_time | :repeated_time | :same_offset
}

// One place where a trap lies. `at` is the instant of a clock change, or the local midnight that
// ends a month. `width` is the amount of time that's skipped, repeated or added as a leap day.
pub data Boundary { trap: Trap, at: Moment, width: Duration }

// Lists the span's clock changes, and then its month ends.
pub fn boundaries(rules: Rules, span: Span) -> List<Boundary> {
  claim every boundary in result { boundary.width >= 0s }

  clock_changes(rules, span) + month_ends(rules, span)
}

fn clock_changes(rules: Rules, span: Span) -> List<Boundary> {
  claim every change in rules.changes {
    if span.first <= time.date(change.at).year <= span.last {
      result.any(boundary => boundary.at == change.at)
    }
  }

  var found = List<Boundary>(), before = rules.first_offset
  for change in rules.changes {
    if span.is_near(change.at) { found.push(clock_change(change, before)) }

    before = change.offset
  }

  found
}

// Three days cover any offset, and the days that are tried around the span's first and last year
// ends. A change there needs a case, or its faults would be blamed on the year end.
fn Span.is_near(self, at: Moment) -> Bool {
  @first <= time.date(at + 72h).year and time.date(at - 72h).year <= @last
}

fn clock_change(change: Change, before: Duration) -> Boundary {
  jump = change.offset - before
  trap: Trap = if jump > 0s {
    :skipped_time
  } else if jump < 0s {
    :repeated_time
  } else {
    :same_offset
  }

  Boundary { trap, at: change.at, width: jump.abs() }
}

// The first is the year end that opens the span. Without it, a fault there would be seen only from
// the end of January, and blamed on that.
fn month_ends(rules: Rules, span: Span) -> List<Boundary> {
  claim every month: time.YearMonth {
    if span.has_end_of(month) { result.any(boundary => boundary.is_end_of(month, rules)) }
  }

  first = time.YearMonth { year: span.first - 1, month: 12 }
  last = time.YearMonth { year: span.last, month: 12 }
  months = first.through(last)
  prove months.size == first.months_until(last) + 1
  prove every month: time.YearMonth {
    if span.has_end_of(month) { months.get(first.months_until(month)) == month }
  }

  months.map(month => month_end(rules, month))
}

pub spec fn Span.has_end_of(self, month: time.YearMonth) -> Bool {
  @first <= month.year <= @last or (month.year == @first - 1 and month.month == 12)
}

// Whether this is where the local clock first leaves a month, and its trap is that month's kind.
pub spec fn Boundary.is_end_of(self, month: time.YearMonth, rules: Rules) -> Bool {
  opaque
  days = time.month_length(month.year, month.month)
  last_day = time.Date { year: month.year, month: month.month, day: days }
  rules.is_first_reaching(last_day.start_of_day() + 24h, @at) and match @trap {
    :leap_day => days == 29 and @width == 24h
    :short_february => days == 28
    :short_month => days == 30
    :month_end => days == 31 and month.month != 12
    :year_end => month.month == 12
    :skipped_time | :repeated_time | :same_offset => false
  }
}

fn month_end(rules: Rules, month: time.YearMonth) -> Boundary {
  claim if month.year <= 9998 { result.is_end_of(month, rules) }

  last_day = month.last_day()
  trap = month_trap(last_day.month, last_day.day)
  at = rules.first_reaching(last_day.start_of_day() + 24h)
  Boundary { trap, at, width: if trap == :leap_day { 24h } else { 0s } }
}

table month_trap(month: time.Month, days: time.Day) -> Trap {
  2  | 29 => :leap_day
  2  | _  => :short_february
  12 | _  => :year_end
  _  | 30 => :short_month
  _  | _  => :month_end
}

// How far a case extends on each side. It takes in the whole of the day before and the day after,
// even if one has 25 hours.
internal fn Boundary.radius(self) -> Duration { 25h + @width }

// A trial has to ask about these: its center, a microsecond on each side, and each half hour of the
// days around it.
pub spec fn is_probed(boundary: Boundary, center: Moment, at: Moment) -> Bool {
  distance = (at - center).abs()
  distance <= 1us or (distance <= 25h + boundary.width and distance % 30m == 0s)
}

internal const probe_spacing = 30m

// Lists the instants to try, in no particular order. `center` is the boundary's own instant or that
// of a control, so that both get the same pattern.
internal fn Boundary.probes(self, center: Moment) -> List<Moment> {
  claim result.has(center - 1us) and result.has(center) and result.has(center + 1us)
  claim every at: Moment {
    if is_probed(self, center, at) { result.has(at) }
  }

  // They keep to the days that a control is known to have ordinary.
  claim if @width >= 0s {
    every at in result { (at - center).abs() <= 25h + @width }
  }

  steps = @radius() / probe_spacing
  var instants = List<Moment>()
  for step in -steps..steps + 1 { instants.push(center + probe_spacing * step) }

  prove every at: Moment {
    step = (at - center) / 30m
    if is_probed(self, center, at) and (at - center).abs() > 1us {
      -steps <= step <= steps
        and at == center + probe_spacing * step
        and instants.get(step + steps) == at
    }
  }

  // Repeated local times start a width before the change, and end a width after it.
  instants + around(center - @width) + around(center + @width) + around(center)
}

internal fn around(at: Moment) -> List<Moment> { [at - tick, at, at + tick] }
