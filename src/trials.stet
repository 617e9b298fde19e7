// Runs each case beside its control.

import ./cases { Case, Reach }
import ./faults { Fault, Outcome, Trial }
import ./gaps { Coverage, Seen, is_told_as }
import ./landings { Landing }
import ./traps { Trap }

// What came of one trial. A trial of occurrences sees no periods.
pub data Verdict { outcome: Outcome, seen: Seen = Seen {} }

pub spec fn Verdict.shows(self, fault: Fault) -> Bool {
  @outcome == :failed(fault) or any stray in @seen.strays { stray.fault() == fault }
}

// It's missing if there's no ordinary day, if the schedule runs out there, or if no answer would
// land there.
pub type Control = passed | failed(Fault) | missing

// A case that failed, and what came of the same trial on its ordinary day. `control_reach`
// says which of the case's controls that was: the far one is tried only if the near one passed.
pub data Failure {
  case: Case,
  reach: Reach,
  fault: Fault,
  control: Control,
  control_reach: Reach,
  // The case and its near control were tried from the instants whose answers would land on them.
  is_landing: Bool = false,
}

// `ordinary_faults` were found on control days, though the days around their traps were sound.
pub data Findings {
  failures: List<Failure> = [],
  ordinary_faults: List<Fault> = [],
  seen: Seen = Seen {},
}

pub fn Failure.trap(self) -> Trap { @case.boundary.trap }

// Whether an instant is probed on one of the ordinary days that a failure is compared with. A
// landing's control is asked from other days.
pub spec fn Failure.has_control_probe(self, at: Moment) -> Bool {
  opaque
  (not @is_landing
      and @case.near_control is some(near)
      and traps.is_probed(@case.boundary, near, at))
    or (@reach == :far
      and @case.far_control is some(far)
      and traps.is_probed(@case.boundary, far, at))
}

pub fn run(cases: [Case], landing: Landing? = none, judge: fn(Trial) -> Verdict) -> Findings {
  // A listed fault is the one that its case's trial found, and the same goes for its control.
  claim every failure in result.failures {
    cases.has(failure.case) and is_genuine(failure, landing, judge)
  }

  // A control is said to have passed only if all of its failure's ordinary days did.
  claim every failure in result.failures {
    every at: Moment {
      if failure.control is :passed and failure.has_control_probe(at) { is_cleared(at, judge) }
    }
  }

  // Every case is run, and the first fault that it finds is listed.
  claim every case in cases {
    if first_fault(case, landing, judge) is some(fault) {
      result.failures.any(failure => failure.case == case and failure.fault == fault)
    }
  }

  // The ordinary faults are exactly those that are on a control day alone.
  claim every case in cases {
    if fault_on_control_alone(case, judge) is some(fault) { result.ordinary_faults.has(fault) }
  }

  claim every case in cases {
    if fault_on_landing_control_alone(case, landing, judge) is some(fault) {
      result.ordinary_faults.has(fault)
    }
  }

  claim every fault in result.ordinary_faults {
    any case in cases {
      fault_on_control_alone(case, judge) == fault
        or fault_on_landing_control_alone(case, landing, judge) == fault
    }
  }

  // Each case that isn't listed was followed as far as its answers led.
  claim every case in cases {
    result.failures.any(failure => failure.case == case) or passes_far(case, judge)
  }

  // No fault is made up.
  claim every failure in result.failures { is_found(failure.fault, judge) }
  claim every fault in result.ordinary_faults { is_found(fault, judge) }
  claim are_found(result.seen, judge)

  // Nothing that a trial saw is forgotten.
  claim every verdict_on(_, _) returned verdict {
    every stretch in verdict.seen.stretches { result.seen.stretches.has(stretch) }
  }

  var findings = Findings {}
  for index, case in cases {
    invariant are_found(findings.seen, judge)
    invariant every verdict_on(_, _) returned verdict {
      every stretch in verdict.seen.stretches { findings.seen.stretches.has(stretch) }
    }

    invariant every done in cases[..index] {
      if first_fault(done, landing, judge) is some(fault) {
        findings.failures.any(failure => failure.case == done and failure.fault == fault)
      }
    }

    invariant every done in cases[..index] {
      if fault_on_landing_control_alone(done, landing, judge) is some(fault) {
        findings.ordinary_faults.has(fault)
      }
    }

    near_fault = try_case(case, :near, edit findings.seen, judge)
    near_control = try_control(case, :near, edit findings.seen, judge)
    if near_fault is some(fault) {
      findings.failures.push(Failure {
        case,
        reach: :near,
        fault,
        control: near_control,
        control_reach: :near,
      })

      continue
    }

    if near_control is :failed(fault) { findings.ordinary_faults.push(fault) }

    landing_fault = try_landing(case, landing, edit findings.seen, judge)
    landing_control = try_landing_control(case, landing, edit findings.seen, judge)
    if landing_fault is some(fault) {
      findings.failures.push(Failure {
        case,
        reach: :near,
        fault,
        control: landing_control,
        control_reach: :near,
        is_landing: true,
      })

      continue
    }

    if landing_control is :failed(fault) { findings.ordinary_faults.push(fault) }

    if try_case(case, :far, edit findings.seen, judge) is some(fault) {
      (control, control_reach) = if near_control is :passed {
        (try_control(case, :far, edit findings.seen, judge), Reach.far)
      } else {
        (near_control, Reach.near)
      }

      findings.failures.push(Failure { case, reach: :far, fault, control, control_reach })
    }
  }

  findings
}

// Reports each gap that any trial's periods put in doubt as an instant that's outside its period.
pub fn confirm_gaps(take findings: Findings) -> Findings {
  spec found = old findings
  claim result.failures.size == found.failures.size
  claim every i, told in result.failures { is_confirmed(found.failures[i], told, found.seen) }
  claim result.ordinary_faults.size == found.ordinary_faults.size
  claim every i, told in result.ordinary_faults {
    gaps.is_confirmed(found.ordinary_faults[i], told, found.seen)
  }

  coverage = Coverage.new(take findings.seen)
  Findings {
    failures: findings.failures.map(failure => Failure {
      ..failure,
      fault: coverage.confirm(failure.fault),
      control: if failure.control is :failed(fault) {
        :failed(coverage.confirm(fault))
      } else {
        failure.control
      },
    }),
    ordinary_faults: findings.ordinary_faults.map(fault => coverage.confirm(fault)),
  }
}

pub spec fn is_confirmed(found: Failure, told: Failure, seen: Seen) -> Bool {
  told == Failure { ..found, fault: told.fault, control: told.control }
    and gaps.is_confirmed(found.fault, told.fault, seen)
    and if found.control is :failed(fault) {
      told.control is :failed(shown) and gaps.is_confirmed(fault, shown, seen)
    } else {
      told.control == found.control
    }
}

spec fn own_fault(case: Case, reach: Reach, judge: fn(Trial) -> Verdict) -> Fault? {
  judge(case.trial(case.boundary.at, reach)).outcome.fault()
}

pub spec fn passes_far(case: Case, judge: fn(Trial) -> Verdict) -> Bool {
  verdict_on(case.trial(case.boundary.at, :far), judge) returns _
    and verdict_on(case.trial(case.boundary.at, :far), judge).outcome is not :failed(_)
}

spec fn landing_outcome(
  case: Case,
  center: Moment?,
  landing: Landing?,
  judge: fn(Trial) -> Verdict,
) -> Outcome? {
  judge(try landing?.trial(case.boundary, try center)).outcome
}

spec fn own_landing_fault(case: Case, landing: Landing?, judge: fn(Trial) -> Verdict) -> Fault? {
  opaque
  landing_outcome(case, case.boundary.at, landing, judge)?.fault()
}

spec fn landing_control_of(case: Case, landing: Landing?, judge: fn(Trial) -> Verdict) -> Control {
  opaque
  control_from(landing_outcome(case, case.near_control, landing, judge))
}

pub spec fn first_fault(case: Case, landing: Landing?, judge: fn(Trial) -> Verdict) -> Fault? {
  own_fault(case, :near, judge)
    else own_landing_fault(case, landing, judge)
    else own_fault(case, :far, judge)
}

pub spec fn fault_on_control_alone(case: Case, judge: fn(Trial) -> Verdict) -> Fault? {
  if own_fault(case, :near, judge) is none and case.near_control is some(center) {
    judge(case.trial(center, :near)).outcome.fault()
  } else {
    none
  }
}

spec fn fault_on_landing_control_alone(
  case: Case,
  landing: Landing?,
  judge: fn(Trial) -> Verdict,
) -> Fault? {
  if own_fault(case, :near, judge) is none and own_landing_fault(case, landing, judge) is none {
    if landing_control_of(case, landing, judge) is :failed(fault) { fault } else { none }
  } else {
    none
  }
}

// Whether an instant was probed by a control that passed.
pub spec fn is_cleared(at: Moment, judge: fn(Trial) -> Verdict) -> Bool {
  any case: Case {
    any reach: Reach {
      case.control(reach) is some(center)
        and traps.is_probed(case.boundary, center, at)
        and verdict_on(case.trial(center, reach), judge) returns _
        and verdict_on(case.trial(center, reach), judge).outcome is :passed
    }
  }
}

// Whether a failure records just what its trial and its control's trial found.
pub spec fn is_genuine(failure: Failure, landing: Landing?, judge: fn(Trial) -> Verdict) -> Bool {
  case = failure.case
  if failure.is_landing {
    return is_told_as(own_landing_fault(case, landing, judge), failure.fault)
      and failure.reach == :near
      and failure.control_reach == :near
      and is_control_told_as(landing_control_of(case, landing, judge), failure.control)
  }

  is_far_control = failure.reach == :far and control_of(case, :near, judge) is :passed
  is_told_as(own_fault(case, failure.reach, judge), failure.fault)
    and (failure.control_reach == :far) == is_far_control
    and is_control_told_as(control_of(case, failure.control_reach, judge), failure.control)
}

spec fn is_control_told_as(found: Control, told: Control) -> Bool {
  if found is :failed(fault) {
    told is :failed(shown) and is_told_as(fault, shown)
  } else {
    told == found
  }
}

// Whether some trial showed a fault.
pub spec fn is_found(fault: Fault, judge: fn(Trial) -> Verdict) -> Bool {
  opaque
  any made: Trial {
    verdict_on(made, judge) returns _ and verdict_on(made, judge).shows(fault)
  }
}

pub spec fn are_found(seen: Seen, judge: fn(Trial) -> Verdict) -> Bool {
  opaque
  every stray in seen.strays { is_found(stray.fault(), judge) }
}

spec fn control_of(case: Case, reach: Reach, judge: fn(Trial) -> Verdict) -> Control {
  center = (if reach == :near { case.near_control } else { case.far_control }) else return :missing
  control_from(judge(case.trial(center, reach)).outcome)
}

spec fn control_from(outcome: Outcome?) -> Control {
  match outcome {
    some(:passed) => :passed
    some(:failed(fault)) => :failed(fault)
    some(:ran_out) | none => :missing
  }
}

fn try_case(case: Case, reach: Reach, edit seen: Seen, judge: fn(Trial) -> Verdict) -> Fault? {
  attempt(case.trial(case.boundary.at, reach), edit seen, judge).fault()
}

fn try_control(case: Case, reach: Reach, edit seen: Seen, judge: fn(Trial) -> Verdict) -> Control {
  center = case.control(reach) else return :missing
  as_control(attempt(case.trial(center, reach), edit seen, judge))
}

fn try_landing(
  case: Case,
  landing: Landing?,
  edit seen: Seen,
  judge: fn(Trial) -> Verdict,
) -> Fault? {
  claim result == own_landing_fault(case, landing, judge)

  attempt(try landing?.trial(case.boundary, case.boundary.at), edit seen, judge).fault()
}

fn try_landing_control(
  case: Case,
  landing: Landing?,
  edit seen: Seen,
  judge: fn(Trial) -> Verdict,
) -> Control {
  claim result == landing_control_of(case, landing, judge)

  center = case.near_control else return :missing
  aimed = landing?.trial(case.boundary, center) else return :missing
  as_control(attempt(aimed, edit seen, judge))
}

fn attempt(made: Trial, edit seen: Seen, judge: fn(Trial) -> Verdict) -> Outcome {
  claim verdict_on(made, judge) returns _ and result == verdict_on(made, judge).outcome
  claim if result is :failed(fault) { is_found(fault, judge) }
  claim if are_found(old seen, judge) { are_found(seen, judge) }

  verdict = verdict_on(made, judge)
  seen.add(verdict.seen)
  verdict.outcome
}

// A claim can't name the calls of a closure, so they all go through here, and claims name these.
pub fn verdict_on(made: Trial, judge: fn(Trial) -> Verdict) -> Verdict { judge(made) }

fn as_control(outcome: Outcome) -> Control {
  match outcome {
    :passed => :passed
    :failed(fault) => :failed(fault)
    :ran_out => :missing
  }
}
