// Matches each boundary with ordinary days, which are its controls, and lays out their trials.
//
// A control's days are always trap free, which means that they have no clock change, month end or
// leap day. Two rules see to that.
// - The usual rule is the strict one, since the search for a control has other weeks to try. The
//   days have to lie from the 2nd to the 27th, over two days from any clock change.
// - A week that the user chose is turned down only if one of its days starts or ends a month, or
//   has a clock change.

import time
import ./faults { Period, Trial, calendar }
import ./rules { Rules, tick }
import ./traps { Boundary, Span }

// How far a trial follows a function's answers. A near trial stays within a day or so of its
// center. A far one goes on to wherever those periods end or those occurrences fall.
pub type Reach = near | far

// A control is an instant on an ordinary day, with the boundary's weekday and local time. It's none
// if the clocks change so often that there's no such day.
pub data Case { boundary: Boundary, near_control: Moment?, far_control: Moment? }

// How far after its trap the user wants each near control, or how far before it if it's negative.
pub type ControlWeeks = Int where -3 <= it <= 3 and it != 0

// A far trial sees both ends of a monthly period. This many weeks put a whole month between the
// trap's month and its control's, so that they share neither end.
const far_weeks = 9

// The search for a control ends here, which keeps it within the year after the span.
const max_weeks = 50

// Lists the span's cases in order of time.
pub fn build(rules: Rules, span: Span) -> List<Case> {
  claim every change in rules.changes {
    if span.first <= time.date(change.at).year <= span.last {
      result.any(case => case.boundary.at == change.at)
    }
  }

  claim every month: time.YearMonth {
    if span.has_end_of(month) { result.any(case => case.boundary.is_end_of(month, rules)) }
  }

  claim every case in result { case.controls_meet_usual_rule(rules) }

  traps.boundaries(rules, span)
    .map(boundary => with_controls(rules, boundary))
    .sorted_by(case => case.boundary.at)
}

// Moves the near control to the chosen week. If that isn't ordinary, the control is the usual one.
pub fn move_control(rules: Rules, case: Case, weeks: ControlWeeks) -> Case {
  claim result.boundary == case.boundary and result.far_control == case.far_control
  claim if case.boundary.width >= 0s {
    result.follows_choice(rules, weeks) and result.is_near_control_trap_free(rules)
  }

  center = chosen_control(rules, case.boundary, weeks) else near_control(rules, case.boundary)
  Case { ..case, near_control: center }
}

internal fn Case.control(self, reach: Reach) -> Moment? {
  match reach {
    :near => @near_control
    :far => @far_control
  }
}

// `center` is the instant of the case's own boundary, or of one of its controls.
internal fn Case.trial(self, center: Moment, reach: Reach) -> Trial {
  claim result.probes.has(center - 1us)
    and result.probes.has(center)
    and result.probes.has(center + 1us)
  claim every at: Moment {
    if traps.is_probed(@boundary, center, at) { result.probes.has(at) }
  }

  claim result.days.start == center - (25h + @boundary.width)
  claim result.days.end == center + (25h + @boundary.width) + 1us
  claim if reach == :far { result.window == calendar }
  claim if reach == :near {
    result.window.start >= center - (25h + @boundary.width)
      and result.window.end <= center + (25h + @boundary.width) + 1us
  }

  days = Period { start: center - @boundary.radius(), end: center + @boundary.radius() + tick }
  window = match reach {
    :near => days
    :far => calendar
  }

  Trial { probes: @boundary.probes(center), days, window }
}

// No trial of a case probes further back from its boundary than this.
pub const max_look_back = 24h * 31

// Nor does one probe further ahead than this.
const max_look_ahead = 24h * 365

// Takes in all that the cases and their controls probe. They have to be in order of time.
pub fn extent(cases: [Case]) -> Period {
  Period {
    start: cases[0].boundary.at - max_look_back,
    end: cases[cases.size - 1].boundary.at + max_look_ahead,
  }
}

pub spec fn Case.controls_meet_usual_rule(self, rules: Rules) -> Bool {
  (if @near_control is some(center) { meets_usual_rule(rules, @boundary, center) })
    and (if @far_control is some(center) { meets_usual_rule(rules, @boundary, center) })
}

// A control has its boundary's weekday and local time. The days that are tried around it neither
// start nor end a month, in a leap year or any other, and no clock changes within two days of them.
spec fn meets_usual_rule(rules: Rules, boundary: Boundary, center: Moment) -> Bool {
  opaque
  radius = 25h + boundary.width
  shift = (center + rules.offset_at(center)) - (boundary.at + rules.offset_at(boundary.at - 1us))
  shift % 168h == 0s
    and (every change in rules.changes { (change.at - center).abs() > radius + 48h })
    and every at: Moment {
      if center - radius <= at <= center + radius {
        1 < time.date_of(at + rules.offset_at(at)).day < 28
      }
    }
}

// The near control is at its boundary's local time, this many weeks away, if those days are
// ordinary. If they aren't, it meets the usual rule.
pub spec fn Case.follows_choice(self, rules: Rules, weeks: Int) -> Bool {
  wall = @boundary.at + rules.offset_at(@boundary.at - 1us) + 168h * weeks
  if suits_chosen_control(rules, wall, 25h + @boundary.width) {
    @near_control is some(center) and rules.shows(center, wall)
  } else {
    if @near_control is some(center) { meets_usual_rule(rules, @boundary, center) }
  }
}

// No day that's this near to a wall time starts or ends a month, or has a clock change.
spec fn suits_chosen_control(rules: Rules, wall: Moment, radius: Duration) -> Bool {
  first_midnight = time.date_of(wall - radius).start_of_day()
  last_midnight = time.date_of(wall + radius).start_of_day() + 24h
  are_inner_days(wall - radius, wall + radius)
    and every change in rules.changes { rules.is_clear_of(change, first_midnight, last_midnight) }
}

spec fn are_inner_days(start: Moment, end: Moment) -> Bool {
  every wall: Moment {
    if start <= wall <= end { is_inner_day(time.date_of(wall)) }
  }
}

// Wherever the near control is, its trial meets no clock change, month end or leap day.
pub spec fn Case.is_near_control_trap_free(self, rules: Rules) -> Bool {
  if @near_control is some(center) { is_trap_free(rules, center, 25h + @boundary.width) }
}

spec fn is_trap_free(rules: Rules, center: Moment, radius: Duration) -> Bool {
  (every change in rules.changes { (change.at - center).abs() > radius }) and every at: Moment {
    if center - radius <= at <= center + radius {
      is_inner_day(time.date_of(at + rules.offset_at(at)))
    }
  }
}

spec fn is_inner_day(date: time.Date) -> Bool {
  1 < date.day < time.month_length(date.year, date.month)
}

fn with_controls(rules: Rules, boundary: Boundary) -> Case {
  claim result.boundary == boundary
  claim if boundary.width >= 0s { result.controls_meet_usual_rule(rules) }

  Case {
    boundary,
    near_control: near_control(rules, boundary),
    far_control: first_control(rules, boundary, far_weeks),
  }
}

// A function can be broken for a whole month, and then a trap that merely touches that month isn't
// the cause. So a clock change has its control in the same month, and a month end has its control
// in the month that it leads into. Two weeks keep it clear of the trap's weekly period.
fn near_control(rules: Rules, boundary: Boundary) -> Moment? {
  month = time.date(wall_time(rules, boundary)).year_month()
  for weeks in [2, -2, 3, -3, 1, -1] {
    control = usual_control_at(rules, boundary, weeks) else continue
    if rules.date_at(control).year_month() == month { return control }
  }

  first_control(rules, boundary, 1)
}

fn first_control(rules: Rules, boundary: Boundary, min_weeks: Size) -> Moment? {
  for weeks in min_weeks..=max_weeks {
    if usual_control_at(rules, boundary, weeks) is some(control) { return control }
  }

  none
}

// Returns the boundary's local time some weeks away, if the days around that meet the usual rule.
fn usual_control_at(rules: Rules, boundary: Boundary, weeks: Int) -> Moment? {
  proved require -max_weeks <= weeks <= max_weeks
  claim if result is some(control) and boundary.width >= 0s {
    meets_usual_rule(rules, boundary, control)
  }

  wall = wall_time(rules, boundary) + 24h * 7 * weeks
  center = rules.first_reaching(wall)
  if not suits_usual_control(rules, center - boundary.radius(), center + boundary.radius()) {
    return none
  }

  // The clock doesn't jump here, so it shows just the time that it was to reach.
  proof if boundary.width >= 0s {
    inner_day_is_on_calendar(center + rules.offset_at(center))
    prove center - 1us + rules.offset_at(center - 1us) < wall
    prove center + rules.offset_at(center) == wall
  }

  center
}

// Every month has the days from the 2nd to the 27th, and none of them starts or ends one.
fn suits_usual_control(rules: Rules, start: Moment, end: Moment) -> Bool {
  claim if result {
    every change in rules.changes { change.at <= start - 52h or change.at > end + 52h }
  }

  claim if result {
    every at: Moment {
      if start <= at <= end { 1 < time.date_of(at + rules.offset_at(at)).day < 28 }
    }
  }

  first = rules.date_at(start)
  last = rules.date_at(end)
  first.year_month() == last.year_month()
    and first.day >= 2
    and last.day <= 27
    and rules.is_steady(start, end)
}

// Returns the boundary's local time in the chosen week, unless that week is turned down.
fn chosen_control(rules: Rules, boundary: Boundary, weeks: ControlWeeks) -> Moment? {
  spec target = boundary.at + rules.offset_at(boundary.at - 1us) + 168h * weeks
  claim if boundary.width >= 0s {
    (result is not none) == suits_chosen_control(rules, target, 25h + boundary.width)
  }

  claim if boundary.width >= 0s and result is some(center) {
    rules.shows(center, target) and is_trap_free(rules, center, 25h + boundary.width)
  }

  wall = wall_time(rules, boundary) + 24h * 7 * weeks
  (start, end) = (wall - boundary.radius(), wall + boundary.radius())
  if not is_inside_month(start, end) { return none }

  (first, last) = (time.date(start).start_of_day(), time.date(end).start_of_day() + 24h)
  if not rules.runs_through(first, last) { return none }

  center = rules.first_reaching(wall)
  proof if boundary.width >= 0s {
    inner_day_is_on_calendar(start)
    inner_day_is_on_calendar(end)
    prove first <= start and end <= last
    rules.clear_times_are_steady(first, last, wall, center)
  }

  center
}

// Whether the days from one wall time to another neither start nor end a month.
fn is_inside_month(start: Moment, end: Moment) -> Bool {
  claim if start <= end { result == are_inner_days(start, end) }

  (first, last) = (time.date(start), time.date(end))

  // If the months differ, the first of the later one is among those days.
  proof if start <= end and first.year_month() != last.year_month() {
    turn = last.with_day(1).start_of_day()
    prove start <= turn <= end and time.date_of(turn).day == 1
  }

  first.year_month() == last.year_month()
    and first.day > 1
    and last.day < time.days_in_month(last.year, last.month)
}

// What the local clock is about to show as the boundary arrives.
fn wall_time(rules: Rules, boundary: Boundary) -> Moment {
  boundary.at + rules.offset_at(boundary.at - tick)
}

// An instant off the calendar gets its first or last date.
proof fn inner_day_is_on_calendar(at: Moment) {
  require is_inner_day(time.date_of(at))
  claim time.min_millis <= at.ms() <= time.max_millis
}
