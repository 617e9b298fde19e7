// Runs each case beside its control.

import time
import ./cases { Case, Reach }
import ./faults { Fault, Period, Trial }
import ./rules { tick }
import ./traps { Boundary, Trap }

pub type Control = passed | failed(Fault) | missing

// A case that failed, and what came of the same trial on its ordinary day.
pub data Failure { case: Case, reach: Reach, fault: Fault, control: Control }

// `ordinary_faults` were found on control days, though the days around their traps were sound.
pub data Findings { failures: List<Failure> = [], ordinary_faults: List<Fault> = [] }

pub fn Failure.trap(self) -> Trap { @case.boundary.trap }

pub fn run(cases: [Case], find_fault: fn(Trial) -> Fault?) -> Findings {
  // A control is said to have passed only if the same trial on its ordinary day found nothing.
  claim every failure in result.failures {
    (failure.control is :passed)
      == (failure.case.control(failure.reach) is some(center)
        and find_fault(trial(failure.case.boundary, center, failure.reach)) is none)
  }

  // Every case is run, and one whose trial finds a fault is listed.
  claim every case in cases {
    (find_fault(trial(case.boundary, case.boundary.at, :near)) is none
        and find_fault(trial(case.boundary, case.boundary.at, :far)) is none)
      or result.failures.any(failure => failure.case == case)
  }

  var findings = Findings {}
  for case in cases {
    if try_case(case, :near, find_fault) is some(failure) {
      findings.failures.push(failure)
      continue
    }

    if try_control(case, :near, find_fault) is :failed(fault) {
      findings.ordinary_faults.push(fault)
    }

    if try_case(case, :far, find_fault) is some(failure) { findings.failures.push(failure) }
  }

  findings
}

fn try_case(case: Case, reach: Reach, find_fault: fn(Trial) -> Fault?) -> Failure? {
  fault = try find_fault(trial(case.boundary, case.boundary.at, reach))
  Failure { case, reach, fault, control: try_control(case, reach, find_fault) }
}

fn try_control(case: Case, reach: Reach, find_fault: fn(Trial) -> Fault?) -> Control {
  center = case.control(reach) else return :missing
  if find_fault(trial(case.boundary, center, reach)) is some(fault) {
    :failed(fault)
  } else {
    :passed
  }
}

// A period that runs off either end of the calendar has no neighbor there.
const calendar = Period {
  start: Moment.from_ms(time.min_millis),
  end: Moment.from_ms(time.max_millis + 1),
}

fn trial(boundary: Boundary, center: Moment, reach: Reach) -> Trial {
  claim result.probes.has(center - 1us)
    and result.probes.has(center)
    and result.probes.has(center + 1us)

  window = match reach {
    :near => Period { start: center - boundary.radius(), end: center + boundary.radius() + tick }
    :far => calendar
  }

  Trial { probes: boundary.probes(center), window }
}
