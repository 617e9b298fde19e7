// Takes a check from its cases to its report.

import ./cases { Case }
import ./faults { Fault, Trial }
import ./gaps
import ./landings { Landing }
import ./report { Report }
import ./rules { Rules }
import ./trials { Failure, TrialRecord }

// Runs every case beside its controls, and reports what they found.
pub fn run_cases(
  rules: Rules,
  cases: [Case],
  landing: Landing? = none,
  judge: fn(Trial) -> TrialRecord,
) -> Report {
  // A trap is blamed only if its case's trial found the fault, and its control's found none.
  claim every group in result.groups {
    every incident in group.incidents {
      report.is_fair_blame(group.trap, incident)
        and every failure in incident.failures { trials.is_genuine(failure, landing, judge) }
    }
  }

  claim every failure: Failure {
    if result.lists(failure) { trials.is_genuine(failure, landing, judge) }
  }

  claim every failure: Failure {
    every at: Moment {
      if result.blames(failure) and not failure.is_landing and failure.has_control_probe(at) {
        trials.is_cleared(at, judge)
      }
    }
  }

  // What each case finds is in the report.
  claim every case in cases { result.lists_case(case) or trials.passes_far(case, judge) }
  claim every case in cases {
    if trials.first_fault(case, landing, judge) is some(fault) {
      any failure: Failure {
        failure.case == case and gaps.is_told_as(fault, failure.fault) and result.lists(failure)
      }
    }
  }

  claim every case in cases {
    every fault: Fault {
      if trials.is_on_control_alone(fault, case, landing, judge) {
        any told in result.ordinary_faults { gaps.is_told_as(fault, told) }
      }
    }
  }

  claim if result.passed() {
    every case in cases { trials.passes_far(case, judge) }
  }

  // No fault is made up.
  claim every fault: Fault {
    if result.lists_fault(fault) { trials.is_found(fault, judge) }
  }

  // Time that any trial saw covered is never called a gap.
  claim every trials.run_trial(_, _) returned record {
    every fault: Fault {
      if result.lists_fault(fault) or result.lists_control_fault(fault) {
        every stretch in record.seen.stretches { gaps.is_clear_of(fault, stretch) }
      }
    }
  }

  unconfirmed = trials.run(cases, landing, judge)
  spec found = unconfirmed
  findings = gaps.confirm(unconfirmed)
  prove every failure in findings.failures { trials.is_genuine(failure, landing, judge) }
  prove every failure in findings.failures { trials.is_found(failure.fault, judge) }
  prove every fault in findings.ordinary_faults { trials.is_found(fault, judge) }
  prove every i, failure in findings.failures {
    every at: Moment {
      if failure.control is :passed and not failure.is_landing and failure.has_control_probe(at) {
        found.failures[i].has_control_probe(at) and trials.is_cleared(at, judge)
      }
    }
  }

  prove every i, failure in found.failures {
    findings.failures[i].case == failure.case
      and gaps.is_told_as(failure.fault, findings.failures[i].fault)
  }

  prove every i, fault in found.ordinary_faults {
    gaps.is_told_as(fault, findings.ordinary_faults[i])
  }

  report.build(rules, cases, findings)
}
