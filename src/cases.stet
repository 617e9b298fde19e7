// Matches each boundary with ordinary days, which are its controls.

import time
import ./rules { Rules, tick }
import ./traps { Boundary, Span }

// How far a trial follows a function's answers. A near trial stays within a day or so of its
// center. A far one goes on to wherever those periods end or those occurrences fall.
pub type Reach = near | far

// A control is an instant on an ordinary day, with the boundary's weekday and local time. It's none
// if the clocks change so often that there's no such day.
pub data Case { boundary: Boundary, near_control: Moment?, far_control: Moment? }

// A far trial sees both ends of a monthly period. This many weeks put a whole month between the
// trap's month and its control's, so that they share neither end.
const far_weeks = 9

// The search for a control ends here, which keeps it within the year after the span.
const max_weeks = 50

// Lists the span's cases in order of time.
pub fn build(rules: Rules, span: Span) -> List<Case> {
  claim every change in rules.changes {
    if span.first <= time.date(change.at).year <= span.last {
      result.any(case => case.boundary.at == change.at)
    }
  }

  claim every month: time.YearMonth {
    if span.has_end_of(month) { result.any(case => case.boundary.is_end_of(month, rules)) }
  }

  traps.boundaries(rules, span)
    .map(boundary => with_controls(rules, boundary))
    .sorted_by(case => case.boundary.at)
}

internal fn Case.control(self, reach: Reach) -> Moment? {
  match reach {
    :near => @near_control
    :far => @far_control
  }
}

fn with_controls(rules: Rules, boundary: Boundary) -> Case {
  claim result.boundary == boundary

  Case {
    boundary,
    near_control: near_control(rules, boundary),
    far_control: first_control(rules, boundary, far_weeks),
  }
}

// A function can be broken for a whole month, and then a trap that merely touches that month isn't
// the cause. So a clock change has its control in the same month, and a month end has its control
// in the month that it leads into. Two weeks keep it clear of the trap's weekly period.
fn near_control(rules: Rules, boundary: Boundary) -> Moment? {
  month = time.date(wall_time(rules, boundary)).year_month()
  for weeks in [2, -2, 3, -3, 1, -1] {
    control = control_at(rules, boundary, weeks) else continue
    if local_date(rules, control).year_month() == month { return control }
  }

  first_control(rules, boundary, 1)
}

fn first_control(rules: Rules, boundary: Boundary, min_weeks: Int) -> Moment? {
  for weeks in min_weeks..=max_weeks {
    if control_at(rules, boundary, weeks) is some(control) { return control }
  }

  none
}

// Returns the boundary's local time some weeks away, if the days around that are ordinary.
fn control_at(rules: Rules, boundary: Boundary, weeks: Int) -> Moment? {
  center = rules.first_reaching(wall_time(rules, boundary) + 24h * 7 * weeks)
  if is_ordinary(rules, center - boundary.radius(), center + boundary.radius()) {
    center
  } else {
    none
  }
}

// Every month has the days from the 2nd to the 27th, and none of them starts or ends one.
fn is_ordinary(rules: Rules, start: Moment, end: Moment) -> Bool {
  first = local_date(rules, start)
  last = local_date(rules, end)
  first.year_month() == last.year_month()
    and first.day >= 2
    and last.day <= 27
    and rules.is_steady(start, end)
}

// What the local clock is about to show as the boundary arrives.
fn wall_time(rules: Rules, boundary: Boundary) -> Moment {
  boundary.at + rules.offset_at(boundary.at - tick)
}

fn local_date(rules: Rules, at: Moment) -> time.Date { time.date(at + rules.offset_at(at)) }
