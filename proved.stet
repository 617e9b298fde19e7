// Has the checks' claims proved for any function that a user may pass.
//
// A function that takes a closure is proved only for the closures that the package gives it. So
// these give it ones about which a proof knows nothing, except that the same instant gets the same
// answer.

import ./caltraps { Period, Plan, Report, Schedule }

pub data Refusal { message: Text }

pub port AnyFunction {
  period_of(at: Moment) pure -> Period fails Refusal
  next_after(at: Moment) pure -> Moment? fails Refusal
}

pub fn check_any_periods(plan: Plan) -> Report {
  plan.check_periods(at => AnyFunction.period_of(at))
}

pub fn check_any_occurrences(plan: Plan, schedule: Schedule) -> Report {
  plan.check_occurrences(schedule, at => AnyFunction.next_after(at))
}
