// Runs each case beside its control.

import time
import ./cases { Case, Reach }
import ./faults { Fault, Outcome, Period, Trial }
import ./landings { Landing }
import ./rules { tick }
import ./traps { Boundary, Trap }

// It's missing if there's no ordinary day, if the schedule runs out there, or if no answer would
// land there.
pub type Control = passed | failed(Fault) | missing

// A case that failed, and what came of the same trial on its ordinary day. `control_reach`
// says which of the case's controls that was: the far one is tried only if the near one passed.
pub data Failure {
  case: Case,
  reach: Reach,
  fault: Fault,
  control: Control,
  control_reach: Reach,
  // The case and its near control were tried from the instants whose answers would land on them.
  is_landing: Bool = false,
}

// `ordinary_faults` were found on control days, though the days around their traps were sound.
pub data Findings { failures: List<Failure> = [], ordinary_faults: List<Fault> = [] }

pub fn Failure.trap(self) -> Trap { @case.boundary.trap }

// Whether an instant is probed on one of the ordinary days that a failure is compared with. A
// landing's control is asked from other days.
pub spec fn Failure.has_control_probe(self, at: Moment) -> Bool {
  opaque
  (not @is_landing
      and @case.near_control is some(near)
      and traps.is_probed(@case.boundary, near, at))
    or (@reach == :far
      and @case.far_control is some(far)
      and traps.is_probed(@case.boundary, far, at))
}

pub fn run(cases: [Case], landing: Landing? = none, judge: fn(Trial) -> Outcome) -> Findings {
  // A listed fault is the one that its case's trial found, and the same goes for its control.
  claim every failure in result.failures {
    cases.has(failure.case) and is_genuine(failure, landing, judge)
  }

  // A control is said to have passed only if all of its failure's ordinary days did.
  claim every failure in result.failures {
    every at: Moment {
      if failure.control is :passed and failure.has_control_probe(at) { is_cleared(at, judge) }
    }
  }

  // Every case is run, and the first fault that it finds is listed.
  claim every case in cases {
    if first_fault(case, landing, judge) is some(fault) {
      result.failures.any(failure => failure.case == case and failure.fault == fault)
    }
  }

  // The ordinary faults are exactly those that are on a control day alone.
  claim every case in cases {
    if fault_on_control_alone(case, judge) is some(fault) { result.ordinary_faults.has(fault) }
  }

  claim every case in cases {
    if fault_on_landing_control_alone(case, landing, judge) is some(fault) {
      result.ordinary_faults.has(fault)
    }
  }

  claim every fault in result.ordinary_faults {
    any case in cases {
      fault_on_control_alone(case, judge) == fault
        or fault_on_landing_control_alone(case, landing, judge) == fault
    }
  }

  // Each case that isn't listed was followed as far as its answers led.
  claim every case in cases {
    result.failures.any(failure => failure.case == case) or passes_far(case, judge)
  }

  var findings = Findings {}
  for case in cases {
    near_fault = try_case(case, :near, judge)
    near_control = try_control(case, :near, judge)
    if near_fault is some(fault) {
      findings.failures.push(Failure {
        case,
        reach: :near,
        fault,
        control: near_control,
        control_reach: :near,
      })

      continue
    }

    if near_control is :failed(fault) { findings.ordinary_faults.push(fault) }

    landing_fault = try_landing(case, landing, judge)
    landing_control = try_landing_control(case, landing, judge)
    if landing_fault is some(fault) {
      findings.failures.push(Failure {
        case,
        reach: :near,
        fault,
        control: landing_control,
        control_reach: :near,
        is_landing: true,
      })

      continue
    }

    if landing_control is :failed(fault) { findings.ordinary_faults.push(fault) }

    if try_case(case, :far, judge) is some(fault) {
      (control, control_reach) = if near_control is :passed {
        (try_control(case, :far, judge), Reach.far)
      } else {
        (near_control, Reach.near)
      }

      findings.failures.push(Failure { case, reach: :far, fault, control, control_reach })
    }
  }

  findings
}

spec fn own_fault(case: Case, reach: Reach, judge: fn(Trial) -> Outcome) -> Fault? {
  judge(trial(case.boundary, case.boundary.at, reach)).fault()
}

pub spec fn passes_far(case: Case, judge: fn(Trial) -> Outcome) -> Bool {
  try_case(case, :far, judge) returns _ and try_case(case, :far, judge) is none
}

spec fn landing_outcome(
  case: Case,
  center: Moment?,
  landing: Landing?,
  judge: fn(Trial) -> Outcome,
) -> Outcome? {
  judge(try landing?.trial(case.boundary, try center))
}

spec fn own_landing_fault(case: Case, landing: Landing?, judge: fn(Trial) -> Outcome) -> Fault? {
  landing_outcome(case, case.boundary.at, landing, judge)?.fault()
}

pub spec fn first_fault(case: Case, landing: Landing?, judge: fn(Trial) -> Outcome) -> Fault? {
  own_fault(case, :near, judge)
    else own_landing_fault(case, landing, judge)
    else own_fault(case, :far, judge)
}

pub spec fn fault_on_control_alone(case: Case, judge: fn(Trial) -> Outcome) -> Fault? {
  if own_fault(case, :near, judge) is none and case.near_control is some(center) {
    judge(trial(case.boundary, center, :near)).fault()
  } else {
    none
  }
}

spec fn fault_on_landing_control_alone(
  case: Case,
  landing: Landing?,
  judge: fn(Trial) -> Outcome,
) -> Fault? {
  if own_fault(case, :near, judge) is none and own_landing_fault(case, landing, judge) is none {
    landing_outcome(case, case.near_control, landing, judge)?.fault()
  } else {
    none
  }
}

// Whether an instant was probed by a control that passed.
pub spec fn is_cleared(at: Moment, judge: fn(Trial) -> Outcome) -> Bool {
  any case: Case {
    any reach: Reach {
      case.control(reach) is some(center)
        and traps.is_probed(case.boundary, center, at)
        and try_control(case, reach, judge) returns _
        and try_control(case, reach, judge) is :passed
    }
  }
}

// Whether a failure records just what its trial and its control's trial found.
pub spec fn is_genuine(failure: Failure, landing: Landing?, judge: fn(Trial) -> Outcome) -> Bool {
  case = failure.case
  if failure.is_landing {
    return own_landing_fault(case, landing, judge) == failure.fault
      and failure.reach == :near
      and failure.control_reach == :near
      and failure.control == control_from(landing_outcome(case, case.near_control, landing, judge))
  }

  is_far_control = failure.reach == :far and control_of(case, :near, judge) is :passed
  own_fault(case, failure.reach, judge) == failure.fault
    and (failure.control_reach == :far) == is_far_control
    and failure.control == control_of(case, failure.control_reach, judge)
}

spec fn control_of(case: Case, reach: Reach, judge: fn(Trial) -> Outcome) -> Control {
  center = (if reach == :near { case.near_control } else { case.far_control }) else return :missing
  control_from(judge(trial(case.boundary, center, reach)))
}

spec fn control_from(outcome: Outcome?) -> Control {
  match outcome {
    some(:passed) => :passed
    some(:failed(fault)) => :failed(fault)
    some(:ran_out) | none => :missing
  }
}

fn try_case(case: Case, reach: Reach, judge: fn(Trial) -> Outcome) -> Fault? {
  judge(trial(case.boundary, case.boundary.at, reach)).fault()
}

fn try_control(case: Case, reach: Reach, judge: fn(Trial) -> Outcome) -> Control {
  center = case.control(reach) else return :missing
  as_control(judge(trial(case.boundary, center, reach)))
}

fn try_landing(case: Case, landing: Landing?, judge: fn(Trial) -> Outcome) -> Fault? {
  judge(try landing?.trial(case.boundary, case.boundary.at)).fault()
}

fn try_landing_control(case: Case, landing: Landing?, judge: fn(Trial) -> Outcome) -> Control {
  center = case.near_control else return :missing
  as_control(judge(landing?.trial(case.boundary, center) else return :missing))
}

fn as_control(outcome: Outcome) -> Control {
  match outcome {
    :passed => :passed
    :failed(fault) => :failed(fault)
    :ran_out => :missing
  }
}

// These ask all that was asked for a case that passed, since a far trial takes in the near one.
pub fn widest(case: Case) -> List<Trial> {
  var found: List<Trial> = [trial(case.boundary, case.boundary.at, :far)]
  if case.near_control is some(center) { found.push(trial(case.boundary, center, :near)) }
  found
}

// No trial of a case probes further back from its boundary than this.
pub const max_look_back = 24h * 31

// Nor does one probe further ahead than this.
const max_look_ahead = 24h * 365

// Takes in all that the cases and their controls probe. They have to be in order of time.
pub fn extent(cases: [Case]) -> Period {
  Period {
    start: cases[0].boundary.at - max_look_back,
    end: cases[cases.size - 1].boundary.at + max_look_ahead,
  }
}

// Trials are compared with one another a month's cases at a time. Doing it after each case would
// take quadratic time in a month that has many.
pub fn batches(cases: [Case]) -> List<[Case]> {
  cases.chunks_by(case => time.date(case.boundary.at).year_month())
}

// A period that runs off either end of the calendar has no neighbor there.
pub const calendar = Period {
  start: Moment.from_ms(time.min_millis),
  end: Moment.from_ms(time.max_millis + 1),
}

fn trial(boundary: Boundary, center: Moment, reach: Reach) -> Trial {
  claim result.probes.has(center - 1us)
    and result.probes.has(center)
    and result.probes.has(center + 1us)
  claim every at: Moment {
    if traps.is_probed(boundary, center, at) { result.probes.has(at) }
  }

  claim result.days.start == center - (25h + boundary.width)
  claim result.days.end == center + (25h + boundary.width) + 1us
  claim if reach == :far { result.window == calendar }
  claim if reach == :near {
    result.window.start >= center - (25h + boundary.width)
      and result.window.end <= center + (25h + boundary.width) + 1us
  }

  days = Period { start: center - boundary.radius(), end: center + boundary.radius() + tick }
  window = match reach {
    :near => days
    :far => calendar
  }

  Trial { probes: boundary.probes(center), days, window }
}
