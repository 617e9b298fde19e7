// Takes each check from its cases to its report, with or without a cadence.

import ./cadences { Cadence }
import ./cases { Case, extent }
import ./faults { Fault, Period, Trial }
import ./gaps
import ./guarantees
import ./landings { Landing }
import ./occurrences { Schedule }
import ./periods
import ./report { Report }
import ./rules { Rules }
import ./sampling
import ./timetables { Timetable }
import ./trials { Failure, Findings, TrialRecord }

pub fn check_periods<E: Shown>(
  rules: Rules,
  cases: [Case],
  cadence: Cadence?,
  period_of: fn(Moment) -> Period fails E,
) -> Report {
  claim guarantees.every_boundary_was_tried(cases)
  claim guarantees.unlisted_cases_tile(result, cases, period_of)
  claim if result.passed() and cadence is some(given) {
    guarantees.periods_are_due(rules, cases, given, period_of)
  }

  claim guarantees.blame_is_fair(result)
  claim guarantees.periods_hold_on_controls(result, period_of)
  claim every fault: Fault {
    if result.lists_fault(fault) { periods.is_true_alarm(fault, rules, cadence, period_of) }
  }

  timetable = timetable_for(rules, cases, cadence)
  by_trial = run_cases(rules, cases, trial => periods.judge(trial, timetable, period_of))
  prove every trials.run_trial(made, _) returned _ {
    every at in made.probes { sampling.ask_once(at: at) called }
  }

  prove guarantees.every_boundary_was_tried(cases)
  prove every failure: Failure {
    if by_trial.lists(failure) {
      periods.is_true_alarm(failure.fault, rules, cadence, period_of)
    }
  }

  // Comparing trials that failed would report their faults a second time.
  if by_trial.passed() and periods.find_fault_between(cases, period_of) is some(fault) {
    return report.build(rules, cases, Findings { ordinary_faults: [fault] })
  }

  by_trial
}

pub fn check_occurrences<E: Shown>(
  rules: Rules,
  cases: [Case],
  cadence: Cadence?,
  schedule: Schedule,
  next_after: fn(Moment) -> Moment? fails E,
) -> Report {
  claim guarantees.every_boundary_was_tried(cases)
  claim guarantees.unlisted_cases_advance(result, cases, schedule, next_after)
  claim if result.passed() {
    guarantees.landings_are_survived(rules, cases, schedule, next_after)
  }

  claim if result.passed() and cadence is some(given) {
    guarantees.occurrences_are_due(rules, cases, given, next_after)
  }

  claim guarantees.blame_is_fair(result)
  claim guarantees.occurrences_advance_on_controls(result, schedule, next_after)
  claim every fault: Fault {
    if result.lists_fault(fault) {
      occurrences.is_true_alarm(fault, rules, cadence, schedule, next_after)
    }
  }

  timetable = timetable_for(rules, cases, cadence)
  survey = landings.survey(rules, cases, schedule, next_after)
  by_trial = run_cases(rules, cases, survey.landing, trial => TrialRecord {
    outcome: occurrences.judge(trial, schedule, timetable, next_after),
  })

  prove every trials.run_trial(made, _) returned _ {
    every at in made.probes { sampling.ask_once(at: at) called }
  }

  prove guarantees.every_boundary_was_tried(cases)
  if by_trial.passed()
      and (survey.first_fault else occurrences.find_fault_between(cases, schedule, next_after))
        is some(fault) {
    return report.build(rules, cases, Findings { ordinary_faults: [fault] })
  }

  by_trial
}

fn timetable_for(rules: Rules, cases: [Case], cadence: Cadence?) -> Timetable? {
  claim (result is none) == (cadence is none)
  claim if result is some(made) {
    identical(made.rules, rules) and cadence is some(given) and identical(made.cadence, given)
  }

  Timetable.new(rules, try cadence, extent(cases))
}

// Runs every case beside its controls, and reports what they found.
fn run_cases(
  rules: Rules,
  cases: [Case],
  landing: Landing? = none,
  judge: fn(Trial) -> TrialRecord,
) -> Report {
  // A trap is blamed only if its case's trial found the fault, and its control's found none.
  claim every group in result.groups {
    every incident in group.incidents {
      report.is_fair_blame(group.trap, incident)
        and every failure in incident.failures { trials.is_genuine(failure, landing, judge) }
    }
  }

  claim every failure: Failure {
    if result.lists(failure) { trials.is_genuine(failure, landing, judge) }
  }

  claim every failure: Failure {
    every at: Moment {
      if result.blames(failure) and not failure.is_landing and failure.has_control_probe(at) {
        trials.is_cleared(at, judge)
      }
    }
  }

  // Every case is run, and what it finds is in the report.
  claim every case in cases { trials.was_run(case) }
  claim every case in cases { result.lists_case(case) or trials.passes_far(case, judge) }
  claim every case in cases {
    if trials.first_fault(case, landing, judge) is some(fault) {
      any failure: Failure {
        failure.case == case and gaps.is_told_as(fault, failure.fault) and result.lists(failure)
      }
    }
  }

  claim every case in cases {
    every fault: Fault {
      if trials.is_on_control_alone(fault, case, landing, judge) {
        any told in result.ordinary_faults { gaps.is_told_as(fault, told) }
      }
    }
  }

  claim if result.passed() {
    every case in cases { trials.passes_far(case, judge) }
  }

  // No fault is made up.
  claim every fault: Fault {
    if result.lists_fault(fault) { trials.is_found(fault, judge) }
  }

  // Time that any trial saw covered is never called a gap.
  claim every trials.run_trial(_, _) returned record {
    every fault: Fault {
      if result.lists_fault(fault) or result.lists_control_fault(fault) {
        every stretch in record.seen.stretches { gaps.is_clear_of(fault, stretch) }
      }
    }
  }

  unconfirmed = trials.run(cases, landing, judge)
  spec found = unconfirmed
  findings = gaps.confirm(unconfirmed)
  prove every failure in findings.failures { trials.is_genuine(failure, landing, judge) }
  prove every failure in findings.failures { trials.is_found(failure.fault, judge) }
  prove every fault in findings.ordinary_faults { trials.is_found(fault, judge) }
  prove every i, failure in findings.failures {
    every at: Moment {
      if failure.control is :passed and not failure.is_landing and failure.has_control_probe(at) {
        found.failures[i].has_control_probe(at) and trials.is_cleared(at, judge)
      }
    }
  }

  prove every i, failure in found.failures {
    findings.failures[i].case == failure.case
      and gaps.is_told_as(failure.fault, findings.failures[i].fault)
  }

  prove every i, fault in found.ordinary_faults {
    gaps.is_told_as(fault, findings.ordinary_faults[i])
  }

  report.build(rules, cases, findings)
}
