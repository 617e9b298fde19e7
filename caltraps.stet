// Aims date-handling functions at month ends, leap days and clock changes, and says which kind of
// boundary breaks them.

pub module

import time
import ./src/blame
import ./src/cadences
import ./src/cases
import ./src/checks
import ./src/faults
import ./src/guarantees
import ./src/occurrences
import ./src/periods
import ./src/report
import ./src/rules
import ./src/timetables
import ./src/traps { Span, Year }
import ./src/trials

pub type Change = rules.Change
pub type Rules = rules.Rules
pub type RulesError = rules.RulesError

pub type Trap = traps.Trap
pub type Boundary = traps.Boundary
pub type Case = cases.Case
pub type Reach = cases.Reach

pub type Cadence = cadences.Cadence
pub type CadenceError = cadences.CadenceError
pub type Weekday = cadences.Weekday
pub type MissingDay = cadences.MissingDay
pub type SkippedTime = cadences.SkippedTime
pub type RepeatedTime = cadences.RepeatedTime

pub type Period = faults.Period
pub type Schedule = occurrences.Schedule

pub type Report = report.Report
pub type CheckFailed = report.CheckFailed
pub type Group = report.Group
pub type Incident = blame.Incident
pub type Failure = trials.Failure
pub type Control = trials.Control
pub type Fault = faults.Fault
pub type Problem = faults.Problem

// The cases for one zone and one span of years, in order of time. It can check many functions.
pub type Plan { rules: Rules, pub readonly cases: List<Case> }
  claim every case in @cases { case.boundary.width >= 0s }

pub data InvalidSpan { first_year: Int, last_year: Int }

pub InvalidSpan is Shown {
  fn text(self) -> Text {
    "{@first_year} to {@last_year} isn't a span within the years 1 to 9998"
  }
}

// Both years are included.
pub fn Plan.new(rules: Rules, first_year: Int, last_year: Int) -> Plan fails InvalidSpan {
  claim succeeds == (1 <= first_year <= last_year <= 9998)
  claim if succeeds {
    every change in rules.changes {
      if first_year <= time.date(change.at).year <= last_year {
        result.cases.any(case => case.boundary.at == change.at)
      }
    }
  }

  // Every month end has a case, from the year end that opens the span.
  claim if succeeds {
    every month: time.YearMonth {
      if first_year <= month.year <= last_year
          or (month.year == first_year - 1 and month.month == 12) {
        result.cases.any(case => case.boundary.is_end_of(month, rules))
      }
    }
  }

  // An ordinary day really is ordinary, and matches its trap.
  claim if succeeds {
    every case in result.cases { case.controls_meet_usual_rule(rules) }
  }

  if Year.of(first_year) is some(first) and Year.of(last_year) is some(last) and first <= last {
    return Plan { rules, cases: cases.build(rules, Span { first, last }) }
  }

  fail InvalidSpan { first_year, last_year }
}

pub data InvalidControlWeeks { weeks: Int }

pub InvalidControlWeeks is Shown {
  fn text(self) -> Text {
    "{@weeks} isn't a number of weeks from 1 to 3 after a trap, or from -1 to -3 before it"
  }
}

// Puts each near control this many weeks after its trap, or before it if the number is negative.
// Where those days have a clock change or a month end, a case has its usual control instead.
pub fn Plan.with_control_weeks(self, weeks: Int) -> Plan fails InvalidControlWeeks {
  claim succeeds == (1 <= weeks <= 3 or -3 <= weeks <= -1)

  // Nothing changes but the near controls.
  claim if succeeds {
    identical(result, Plan { ..self, cases: result.cases })
      and result.cases.size == @cases.size
      and every i, case in result.cases {
        case.boundary == @cases[i].boundary and case.far_control == @cases[i].far_control
      }
  }

  claim if succeeds {
    every case in result.cases { case.follows_choice(@rules, weeks) }
  }

  // An ordinary day really is ordinary, whatever the number.
  claim if succeeds {
    every case in result.cases { case.is_near_control_trap_free(@rules) }
  }

  chosen = cases.ControlWeeks.of(weeks) else fail InvalidControlWeeks { weeks }
  Plan { ..self, cases: @cases.map(case => cases.move_control(@rules, case, chosen)) }
}

// Checks that each instant is in the period that `period_of` gives it, and that adjacent periods
// meet with no gap or overlap. If `period_of` fails, that's reported as a fault.
pub fn Plan.check_periods<E: Shown>(self, period_of: fn(Moment) -> Period fails E) -> Report {
  claim guarantees.every_boundary_was_tried(@cases)
  claim guarantees.unlisted_cases_tile(result, @cases, period_of)
  claim guarantees.blame_is_fair(result)
  claim guarantees.periods_hold_on_controls(result, period_of)
  claim every fault: Fault {
    if result.lists_fault(fault) { periods.is_real(fault, period_of) }
  }

  checks.check_periods(@rules, @cases, cadence: none, period_of)
}

// Checks that `next_after` always gives an occurrence that's strictly later, and keeps to it until
// it has come. If `next_after` fails, that's reported as a fault. A relative schedule is also tried
// from the instants whose answers would land on each clock change.
pub fn Plan.check_occurrences<E: Shown>(
  self,
  schedule: Schedule = Schedule {},
  next_after: fn(Moment) -> Moment? fails E,
) -> Report {
  claim guarantees.every_boundary_was_tried(@cases)
  claim guarantees.unlisted_cases_advance(result, @cases, schedule, next_after)
  claim if result.passed() {
    guarantees.landings_are_survived(@rules, @cases, schedule, next_after)
  }

  claim guarantees.blame_is_fair(result)
  claim guarantees.occurrences_advance_on_controls(result, schedule, next_after)
  claim every fault: Fault {
    if result.lists_fault(fault) { occurrences.is_real(fault, schedule, next_after) }
  }

  checks.check_occurrences(@rules, @cases, cadence: none, schedule, next_after)
}

// A plan whose checks also hold a function to a cadence. They take no Schedule, so that a cadence
// can't be given with a relative one. They run the same checks as a Plan, so their claims here are
// just those that the cadence adds.
pub type CadencePlan { plan: Plan, cadence: Cadence }

pub fn Plan.with_cadence(self, cadence: Cadence) -> CadencePlan {
  CadencePlan { plan: self, cadence }
}

// Also checks that each period runs from the last due instant at or before the instant that was
// asked about to the first one after it.
pub fn CadencePlan.check_periods<E: Shown>(
  self,
  period_of: fn(Moment) -> Period fails E,
) -> Report {
  claim if result.passed() {
    guarantees.periods_are_due(@plan.rules, @plan.cases, @cadence, period_of)
  }

  checks.check_periods(@plan.rules, @plan.cases, @cadence, period_of)
}

// Also checks that each occurrence is the first due instant after the instant that was asked about.
// The function may say that there are no more once that instant is later than `ends`.
pub fn CadencePlan.check_occurrences<E: Shown>(
  self,
  ends: Moment? = none,
  next_after: fn(Moment) -> Moment? fails E,
) -> Report {
  claim if result.passed() {
    guarantees.occurrences_are_due(@plan.rules, @plan.cases, @cadence, next_after)
  }

  // There's no false alarm for stopping: an occurrence that's said to be lacking is owed.
  claim if ends is some(end) {
    every fault: Fault {
      if result.lists_fault(fault) and fault.problem is :no_occurrence {
        occurrences.is_owed(fault.at, @plan.rules, @cadence, end, next_after)
      }
    }
  }

  // A Schedule's end is the first instant at which the answer may be none. Here `ends` is a closing
  // date, and a sound function has nothing more to give once the last instant that's due by then
  // has come.
  last_due = ends.map(end => timetables.last_through(@plan.rules, @cadence, end))
  schedule = Schedule { ends: last_due }
  checks.check_occurrences(@plan.rules, @plan.cases, @cadence, schedule, next_after)
}
