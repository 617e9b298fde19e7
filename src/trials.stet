// Runs each case beside its control.

import ./cases { Case, Reach }
import ./faults { Fault, Outcome, Trial }
import ./gaps { Seen, is_told_as }
import ./landings { Landing }
import ./traps { Trap }

// All that's kept of one trial: how it ended, and what it saw of any periods.
pub data TrialRecord { outcome: Outcome, seen: Seen = Seen {} }

pub spec fn TrialRecord.has_found(self, fault: Fault) -> Bool {
  @outcome == :failed(fault) or any stray in @seen.strays { stray.fault() == fault }
}

// It's missing if there's no ordinary day, if the schedule runs out there, or if no answer would
// land there.
pub type Control = passed | failed(Fault) | missing

// A case that failed, and what came of the same trial on its ordinary day. `control_reach`
// says which of the case's controls that was: the far one is tried only if the near one passed.
pub data Failure {
  case: Case,
  reach: Reach,
  fault: Fault,
  control: Control,
  control_reach: Reach,
  // The case and its near control were tried from the instants whose answers would land on them.
  is_landing: Bool = false,
}

pub data Findings {
  failures: List<Failure> = [],
  // Faults that are no case's own. `run` lists those on a control alone. If it finds nothing at
  // all, a check may list one from its survey of landings, or from comparing its trials.
  ordinary_faults: List<Fault> = [],
  seen: Seen = Seen {},
}

pub fn Failure.trap(self) -> Trap { @case.boundary.trap }

// Whether an instant is probed on one of the ordinary days that a failure is compared with.
pub spec fn Failure.has_control_probe(self, at: Moment) -> Bool {
  opaque
  (@case.near_control is some(near) and traps.is_probed(@case.boundary, near, at))
    or (@reach == :far
      and @case.far_control is some(far)
      and traps.is_probed(@case.boundary, far, at))
}

// A case is tried in these stages, in this order, until one finds a fault. Only a clock change has
// a landing, and only for a relative schedule whose distance is known.
table Stage | reach: Reach {
  near      | :near
  landing   | :near
  far       | :far
}

pub fn run(cases: [Case], landing: Landing? = none, judge: fn(Trial) -> TrialRecord) -> Findings {
  // A listed fault is the one that its case's trial found, and the same goes for its control.
  claim every failure in result.failures {
    cases.has(failure.case) and is_genuine(failure, landing, judge)
  }

  // A control is said to have passed only if all of its failure's ordinary days did. A landing's
  // control is asked from other days.
  claim every failure in result.failures {
    every at: Moment {
      if failure.control is :passed and not failure.is_landing and failure.has_control_probe(at) {
        is_cleared(at, judge)
      }
    }
  }

  // Every case is run, and the first fault that it finds is listed.
  claim every case in cases { was_run(case) }
  claim every case in cases {
    if first_fault(case, landing, judge) is some(fault) {
      result.failures.any(failure => failure.case == case and failure.fault == fault)
    }
  }

  // The ordinary faults are exactly those that are on a control day alone.
  claim every case in cases {
    every fault: Fault {
      if is_on_control_alone(fault, case, landing, judge) { result.ordinary_faults.has(fault) }
    }
  }

  claim every fault in result.ordinary_faults {
    any case in cases { is_on_control_alone(fault, case, landing, judge) }
  }

  // Each case that isn't listed was followed as far as its answers led.
  claim every case in cases {
    result.failures.any(failure => failure.case == case) or passes_far(case, judge)
  }

  // No fault is made up.
  claim every failure in result.failures { is_found(failure.fault, judge) }
  claim every fault in result.ordinary_faults { is_found(fault, judge) }
  claim are_found(result.seen, judge)

  // Nothing that a trial saw is forgotten.
  claim every run_trial(_, _) returned record {
    every stretch in record.seen.stretches { result.seen.stretches.has(stretch) }
  }

  var findings = Findings {}
  for index, case in cases {
    invariant every done in cases[..index] { was_run(done) }
    invariant are_found(findings.seen, judge)
    invariant every run_trial(_, _) returned record {
      every stretch in record.seen.stretches { findings.seen.stretches.has(stretch) }
    }

    invariant every done in cases[..index] {
      if first_fault(done, landing, judge) is some(fault) {
        findings.failures.any(failure => failure.case == done and failure.fault == fault)
      }
    }

    invariant every done in cases[..index] {
      every fault: Fault {
        if is_on_control_alone(fault, done, landing, judge) { findings.ordinary_faults.has(fault) }
      }
    }

    found = try_case(case, landing, edit findings.ordinary_faults, edit findings.seen, judge)
    if found is some(failure) { findings.failures.push(failure) }
  }

  findings
}

fn try_case(
  case: Case,
  landing: Landing?,
  edit ordinary_faults: List<Fault>,
  edit seen: Seen,
  judge: fn(Trial) -> TrialRecord,
) -> Failure? {
  claim was_run(case)
  claim result?.fault == first_fault(case, landing, judge)
  claim if result is none { passes_far(case, judge) }
  claim if result is some(failure) {
    failure.case == case and is_genuine(failure, landing, judge) and is_found(failure.fault, judge)
  }

  claim if result is some(failure) and failure.control is :passed and not failure.is_landing {
    every at: Moment {
      if failure.has_control_probe(at) { is_cleared(at, judge) }
    }
  }

  claim every fault: Fault {
    ordinary_faults.has(fault)
      == ((old ordinary_faults).has(fault) or is_on_control_alone(fault, case, landing, judge))
  }

  claim every fault in ordinary_faults {
    (old ordinary_faults).has(fault) or is_found(fault, judge)
  }

  claim if are_found(old seen, judge) { are_found(seen, judge) }
  claim every stretch in old seen.stretches { seen.stretches.has(stretch) }
  claim every run_trial(_, _) returned record {
    every stretch in record.seen.stretches { seen.stretches.has(stretch) }
  }

  var near_control = Control.missing
  for index, stage in Stage.all {
    invariant if index > 0 { was_run(case) }
    invariant every stretch in old seen.stretches { seen.stretches.has(stretch) }
    invariant every run_trial(_, _) returned record {
      every stretch in record.seen.stretches { seen.stretches.has(stretch) }
    }

    reach = stage.reach
    found = attempt(stage.trial(case, case.boundary.at, landing), edit seen, judge)?.fault()

    // The far control is tried only if it could get the trap blamed.
    if stage == :far and (found is none or near_control is not :passed) {
      return Failure { case, reach, fault: try found, control: near_control, control_reach: :near }
    }

    control = as_control(attempt(stage.trial(case, case.control(reach), landing), edit seen, judge))
    if found is some(fault) {
      is_landing = stage == :landing
      return Failure { case, reach, fault, control, control_reach: reach, is_landing }
    }

    if control is :failed(fault) { ordinary_faults.push(fault) }
    if stage == :near { near_control = control }
  }

  none
}

fn Stage.trial(self, case: Case, center: Moment?, landing: Landing?) -> Trial? {
  match self {
    :near | :far => case.trial(try center, @reach)
    :landing => landing?.trial(case.boundary, try center)
  }
}

fn attempt(trial: Trial?, edit seen: Seen, judge: fn(Trial) -> TrialRecord) -> Outcome? {
  claim if trial is some(made) {
    run_trial(made, judge) returns _ and result == run_trial(made, judge).outcome
  } else {
    result is none
  }

  claim if result is some(:failed(fault)) { is_found(fault, judge) }
  claim if are_found(old seen, judge) { are_found(seen, judge) }

  record = run_trial(try trial, judge)
  seen.add(record.seen)
  record.outcome
}

// A claim can't name the calls of a closure, so they all go through here, and claims name these.
pub fn run_trial(made: Trial, judge: fn(Trial) -> TrialRecord) -> TrialRecord { judge(made) }

fn as_control(outcome: Outcome?) -> Control {
  match outcome {
    some(:passed) => :passed
    some(:failed(fault)) => :failed(fault)
    some(:ran_out) | none => :missing
  }
}

// The rest of this file defines words for the claims, apart from the code that they check.

pub spec fn was_run(case: Case) -> Bool {
  run_trial(made: case.trial(case.boundary.at, :near)) returned _
}

spec fn outcome_of(
  case: Case,
  center: Moment,
  stage: Stage,
  landing: Landing?,
  judge: fn(Trial) -> TrialRecord,
) -> Outcome? {
  match stage {
    :near => judge(case.trial(center, :near)).outcome
    :landing => judge(try landing?.trial(case.boundary, center)).outcome
    :far => judge(case.trial(center, :far)).outcome
  }
}

spec fn own_fault(
  case: Case,
  stage: Stage,
  landing: Landing?,
  judge: fn(Trial) -> TrialRecord,
) -> Fault? {
  opaque
  outcome_of(case, case.boundary.at, stage, landing, judge)?.fault()
}

spec fn control_of(
  case: Case,
  stage: Stage,
  landing: Landing?,
  judge: fn(Trial) -> TrialRecord,
) -> Control {
  opaque
  center = (if stage == :far { case.far_control } else { case.near_control }) else return :missing
  match outcome_of(case, center, stage, landing, judge) {
    some(:passed) => :passed
    some(:failed(fault)) => :failed(fault)
    some(:ran_out) | none => :missing
  }
}

pub spec fn passes_far(case: Case, judge: fn(Trial) -> TrialRecord) -> Bool {
  run_trial(case.trial(case.boundary.at, :far), judge) returns _
    and run_trial(case.trial(case.boundary.at, :far), judge).outcome is not :failed(_)
}

pub spec fn first_fault(case: Case, landing: Landing?, judge: fn(Trial) -> TrialRecord) -> Fault? {
  own_fault(case, :near, landing, judge)
    else own_fault(case, :landing, landing, judge)
    else own_fault(case, :far, landing, judge)
}

// Whether a case's near control found a fault, at a stage that the case itself got through.
pub spec fn is_on_control_alone(
  fault: Fault,
  case: Case,
  landing: Landing?,
  judge: fn(Trial) -> TrialRecord,
) -> Bool {
  own_fault(case, :near, landing, judge) is none
    and (control_of(case, :near, landing, judge) == :failed(fault)
      or (own_fault(case, :landing, landing, judge) is none
        and control_of(case, :landing, landing, judge) == :failed(fault)))
}

// Whether an instant was probed by a control that passed.
pub spec fn is_cleared(at: Moment, judge: fn(Trial) -> TrialRecord) -> Bool {
  any case: Case {
    any reach: Reach {
      case.control(reach) is some(center)
        and traps.is_probed(case.boundary, center, at)
        and run_trial(case.trial(center, reach), judge) returns _
        and run_trial(case.trial(center, reach), judge).outcome is :passed
    }
  }
}

// Whether a failure records just what its trial and its control's trial found.
pub spec fn is_genuine(
  failure: Failure,
  landing: Landing?,
  judge: fn(Trial) -> TrialRecord,
) -> Bool {
  case = failure.case
  stage: Stage = if failure.is_landing {
    :landing
  } else if failure.reach == :far {
    :far
  } else {
    :near
  }

  is_near_in_doubt = stage == :far and control_of(case, :near, landing, judge) is not :passed
  control_stage: Stage = if is_near_in_doubt { :near } else { stage }
  (if failure.is_landing { landing is not none and failure.reach == :near })
    and (failure.control_reach == :far) == (control_stage == :far)
    and is_told_as(own_fault(case, stage, landing, judge), failure.fault)
    and is_control_told_as(control_of(case, control_stage, landing, judge), failure.control)
}

spec fn is_control_told_as(found: Control, told: Control) -> Bool {
  if found is :failed(fault) {
    told is :failed(shown) and is_told_as(fault, shown)
  } else {
    told == found
  }
}

// Whether some trial showed a fault.
pub spec fn is_found(fault: Fault, judge: fn(Trial) -> TrialRecord) -> Bool {
  opaque
  any made: Trial {
    run_trial(made, judge) returns _ and run_trial(made, judge).has_found(fault)
  }
}

pub spec fn are_found(seen: Seen, judge: fn(Trial) -> TrialRecord) -> Bool {
  opaque
  every stray in seen.strays { is_found(stray.fault(), judge) }
}
