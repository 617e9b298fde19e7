// Has the checks' claims proved for any function that a user may pass.
//
// A function that takes a closure is proved only for the closures that the package gives it. So
// these give it ones about which a proof knows nothing, except that the same instant gets the same
// answer.

import time
import ./caltraps { Cadence, Change, Period, Plan, Report, Rules, Schedule }
import ./src/sampling

pub data Refusal { message: Text }

pub port AnyFunction {
  period_of(at: Moment) pure -> Period fails Refusal
  next_after(at: Moment) pure -> Moment? fails Refusal
}

// All that a user supplies, apart from the function.
pub data Setup {
  first_offset: Duration,
  changes: List<Change>,
  first_year: Int,
  last_year: Int,
  control_weeks: Int?,
}

fn Setup.plan(self) -> Plan {
  usual = Plan.new(Rules.new(@first_offset, @changes), @first_year, @last_year)
  if @control_weeks is some(weeks) { usual.with_control_weeks(weeks) } else { usual }
}

spec fn Setup.was_every_change_tried(self) -> Bool {
  every change in @changes {
    if @first_year <= time.date(change.at).year <= @last_year { sampling.was_tried(change.at) }
  }
}

pub fn check_any_periods(setup: Setup) -> Report {
  claim if succeeds { setup.was_every_change_tried() }

  setup.plan().check_periods(at => AnyFunction.period_of(at))
}

pub fn check_any_occurrences(setup: Setup, schedule: Schedule) -> Report {
  claim if succeeds { setup.was_every_change_tried() }

  setup.plan().check_occurrences(schedule, at => AnyFunction.next_after(at))
}

pub fn check_any_due_periods(setup: Setup, cadence: Cadence) -> Report {
  claim if succeeds { setup.was_every_change_tried() }

  setup.plan().with_cadence(cadence).check_periods(at => AnyFunction.period_of(at))
}

pub fn check_any_due_occurrences(setup: Setup, cadence: Cadence, ends: Moment?) -> Report {
  claim if succeeds { setup.was_every_change_tried() }

  setup.plan().with_cadence(cadence).check_occurrences(ends, at => AnyFunction.next_after(at))
}
