// Aims date-handling functions at month ends, leap days and clock changes, and says which kind of
// boundary breaks them.

pub module

import time
import ./src/cadences
import ./src/cases
import ./src/blame
import ./src/due
import ./src/faults
import ./src/landings
import ./src/occurrences
import ./src/periods
import ./src/report
import ./src/rules
import ./src/sampling
import ./src/timetables { Timetable }
import ./src/traps { Span, Year }
import ./src/trials { TrialRecord }
import ./src/checks

pub type Change = rules.Change
pub type Rules = rules.Rules
pub type RulesError = rules.RulesError

pub type Trap = traps.Trap
pub type Boundary = traps.Boundary
pub type Case = cases.Case
pub type Reach = cases.Reach

pub type Cadence = cadences.Cadence
pub type CadenceError = cadences.CadenceError
pub type Weekday = cadences.Weekday
pub type MissingDay = cadences.MissingDay
pub type SkippedTime = cadences.SkippedTime
pub type RepeatedTime = cadences.RepeatedTime

pub type Period = faults.Period
pub type Schedule = occurrences.Schedule

pub type Report = report.Report
pub type CheckFailed = report.CheckFailed
pub type Group = report.Group
pub type Incident = blame.Incident
pub type Failure = trials.Failure
pub type Control = trials.Control
pub type Fault = faults.Fault
pub type Problem = faults.Problem

// The cases for one zone and one span of years, in order of time. It can check many functions.
pub type Plan {
  rules: Rules,
  pub readonly cases: List<Case>,
  cadence: Cadence? = none,  // Only the plan inside a CadencePlan has one.
}
  claim every case in @cases { case.boundary.width >= 0s }

pub data InvalidSpan { first_year: Int, last_year: Int }

pub InvalidSpan is Shown {
  fn text(self) -> Text {
    "{@first_year} to {@last_year} isn't a span within the years 1 to 9998"
  }
}

// Both years are included.
pub fn Plan.new(rules: Rules, first_year: Int, last_year: Int) -> Plan fails InvalidSpan {
  claim succeeds == (1 <= first_year <= last_year <= 9998)
  claim if succeeds { result.cadence is none }
  claim if succeeds {
    every change in rules.changes {
      if first_year <= time.date(change.at).year <= last_year {
        result.cases.any(case => case.boundary.at == change.at)
      }
    }
  }

  // Every month end has a case, from the year end that opens the span.
  claim if succeeds {
    every month: time.YearMonth {
      if first_year <= month.year <= last_year
          or (month.year == first_year - 1 and month.month == 12) {
        result.cases.any(case => case.boundary.is_end_of(month, rules))
      }
    }
  }

  // An ordinary day really is ordinary, and matches its trap.
  claim if succeeds {
    every case in result.cases { case.has_fair_controls(rules) }
  }

  if Year.of(first_year) is some(first) and Year.of(last_year) is some(last) and first <= last {
    return Plan { rules, cases: cases.build(rules, Span { first, last }) }
  }

  fail InvalidSpan { first_year, last_year }
}

pub data InvalidControlWeeks { weeks: Int }

pub InvalidControlWeeks is Shown {
  fn text(self) -> Text {
    "{@weeks} isn't a number of weeks from 1 to 3 after a trap, or from -1 to -3 before it"
  }
}

// Puts each near control this many weeks after its trap, or before it if the number is negative.
// Where those days have a clock change or a month end, a case has its usual control instead.
pub fn Plan.with_control_weeks(self, weeks: Int) -> Plan fails InvalidControlWeeks {
  claim succeeds == (1 <= weeks <= 3 or -3 <= weeks <= -1)

  // Nothing changes but the near controls.
  claim if succeeds {
    identical(result, Plan { ..self, cases: result.cases })
      and result.cases.size == @cases.size
      and every i, case in result.cases {
        case.boundary == @cases[i].boundary and case.far_control == @cases[i].far_control
      }
  }

  claim if succeeds {
    every case in result.cases { case.follows_choice(@rules, weeks) }
  }

  // An ordinary day really is ordinary, whatever the number.
  claim if succeeds {
    every case in result.cases { case.has_calm_control(@rules) }
  }

  chosen = cases.ControlWeeks.of(weeks) else fail InvalidControlWeeks { weeks }
  Plan { ..self, cases: @cases.map(case => cases.move_control(@rules, case, chosen)) }
}

// Checks that each instant is in the period that `period_of` gives it, and that adjacent periods
// meet with no gap or overlap. If `period_of` fails, that's reported as a fault.
pub fn Plan.check_periods<E: Shown>(self, period_of: fn(Moment) -> Period fails E) -> Report {
  // Every boundary is tried just before, at and just after its instant.
  claim every case in @cases { sampling.was_tried(case.boundary.at) }

  // No gap or overlap gets through, at either end of any period around a boundary.
  claim if result.passed() {
    every case in @cases {
      every at: Moment {
        if traps.is_probed(case.boundary, case.boundary.at, at) {
          periods.meets_neighbors(at, faults.calendar, period_of)
        }
      }
    }
  }

  // Nor does an instant that's missed or not due.
  claim if result.passed() and @cadence is some(given) {
    every case in @cases {
      every at: Moment {
        if due.is_probed(@rules, given, case.boundary, at) {
          periods.keeps_cadence(at, @rules, given, period_of)
        }
      }
    }
  }

  // There's no false alarm: the function really has each fault that's reported.
  claim every fault: Fault {
    if result.lists_fault(fault) { periods.is_true_alarm(fault, @rules, @cadence, period_of) }
  }

  // A trap is blamed only if the function really works on each of its case's ordinary days.
  claim every failure: Failure {
    every at: Moment {
      if result.blames(failure) and failure.has_control_probe(at) {
        period_of(at) returns period and period.start <= at < period.end
      }
    }
  }

  claim every group in result.groups {
    every incident in group.incidents { report.is_fair_blame(group.trap, incident) }
  }

  // One failure never hides another case's.
  claim every case in @cases {
    result.lists_case(case) or every at: Moment {
      if traps.is_probed(case.boundary, case.boundary.at, at) {
        periods.meets_neighbors(at, faults.calendar, period_of)
      }
    }
  }

  timetable = @timetable()
  by_trial = checks.run_cases(@rules, @cases, trial => periods.judge(trial, timetable, period_of))
  prove every case in @cases { sampling.was_tried(case.boundary.at) }
  prove every failure: Failure {
    if by_trial.lists(failure) {
      periods.is_true_alarm(failure.fault, @rules, @cadence, period_of)
    }
  }

  // Comparing trials that failed would report their faults a second time.
  if by_trial.passed() and periods.find_fault_between(@cases, period_of) is some(fault) {
    return report.build(@rules, @cases, trials.Findings { ordinary_faults: [fault] })
  }

  by_trial
}

// Checks that `next_after` always gives an occurrence that's strictly later, and keeps to it until
// it has come. If `next_after` fails, that's reported as a fault. A relative schedule is also tried
// from the instants whose answers would land on each clock change.
pub fn Plan.check_occurrences<E: Shown>(
  self,
  schedule: Schedule = Schedule {},
  next_after: fn(Moment) -> Moment? fails E,
) -> Report {
  // Every boundary is tried just before, at and just after its instant.
  claim every case in @cases { sampling.was_tried(case.boundary.at) }

  // No occurrence that fails to advance gets through, around a boundary or at the one after.
  claim if result.passed() {
    every case in @cases {
      every at: Moment {
        if traps.is_probed(case.boundary, case.boundary.at, at) {
          occurrences.advances_twice(at, faults.calendar, schedule, next_after)
        }
      }
    }
  }

  // Nor does an instant that's missed or not due.
  claim if result.passed() and @cadence is some(given) {
    every case in @cases {
      every at: Moment {
        if due.is_probed(@rules, given, case.boundary, at) {
          occurrences.keeps_cadence(at, @rules, given, next_after)
        }
      }
    }
  }

  // Nor does a relative schedule that fails on landing in a change's time, from up to 31 days away.
  claim if result.passed() and schedule.is_relative {
    every case in @cases {
      every days in 1..32 {
        landings.survives_landing(@rules, case.boundary, days, schedule, next_after)
      }
    }
  }

  // There's no false alarm: the function really has each fault that's reported.
  claim every fault: Fault {
    if result.lists_fault(fault) {
      occurrences.is_true_alarm(fault, @rules, @cadence, schedule, next_after)
    }
  }

  // A trap is blamed only if the function really works on each of its case's ordinary days.
  claim every failure: Failure {
    every at: Moment {
      if result.blames(failure) and not failure.is_landing and failure.has_control_probe(at) {
        next_after(at) returns value and value is some(next) and next > at
      }
    }
  }

  // Only a relative schedule has landings, whose controls are asked from other days.
  claim every failure: Failure {
    if result.lists(failure) and failure.is_landing {
      schedule.is_relative and failure.reach == :near
    }
  }

  claim every group in result.groups {
    every incident in group.incidents { report.is_fair_blame(group.trap, incident) }
  }

  // One failure never hides another case's.
  claim every case in @cases {
    result.lists_case(case) or every at: Moment {
      if traps.is_probed(case.boundary, case.boundary.at, at) {
        occurrences.advances_twice(at, faults.calendar, schedule, next_after)
      }
    }
  }

  timetable = @timetable()
  survey = landings.survey(@rules, @cases, schedule, next_after)
  by_trial = checks.run_cases(@rules, @cases, survey.landing, trial => TrialRecord {
    outcome: occurrences.judge(trial, schedule, timetable, next_after),
  })

  prove every case in @cases { sampling.was_tried(case.boundary.at) }
  if by_trial.passed()
      and (survey.first_fault else occurrences.find_fault_between(@cases, schedule, next_after))
        is some(fault) {
    return report.build(@rules, @cases, trials.Findings { ordinary_faults: [fault] })
  }

  by_trial
}

// A plan whose checks also hold a function to a cadence. They take no Schedule, so that a cadence
// can't be given with a relative one.
pub type CadencePlan { plan: Plan }

pub fn Plan.with_cadence(self, cadence: Cadence) -> CadencePlan {
  CadencePlan { plan: Plan { ..self, cadence } }
}

// Also checks that each period runs from the last due instant at or before the instant that was
// asked about to the first one after it.
pub fn CadencePlan.check_periods<E: Shown>(
  self,
  period_of: fn(Moment) -> Period fails E,
) -> Report {
  @plan.check_periods(period_of)
}

// Also checks that each occurrence is the first due instant after the instant that was asked about.
// The function may say that there are no more once that instant is later than `ends`.
pub fn CadencePlan.check_occurrences<E: Shown>(
  self,
  ends: Moment? = none,
  next_after: fn(Moment) -> Moment? fails E,
) -> Report {
  // There's no false alarm for stopping: an occurrence that's said to be lacking is owed.
  claim if ends is some(end) and @plan.cadence is some(given) {
    every fault: Fault {
      if result.lists_fault(fault) and fault.problem is :no_occurrence {
        occurrences.is_owed(fault.at, @plan.rules, given, end, next_after)
      }
    }
  }

  cadence = @plan.cadence else panic("a CadencePlan has a cadence")
  last_due = ends.map(end => timetables.last_through(@plan.rules, cadence, end))
  @plan.check_occurrences(Schedule { ends: last_due }, next_after)
}

fn Plan.timetable(self) -> Timetable? {
  claim (result is none) == (@cadence is none)
  claim if result is some(made) {
    identical(made.rules, @rules) and @cadence is some(given) and identical(made.cadence, given)
  }

  Timetable.new(@rules, try @cadence, cases.extent(@cases))
}
