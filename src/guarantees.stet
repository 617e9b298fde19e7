// Spells out what the checks claim, in caltraps.stet and src/checks.stet. None of this runs.

import ./cadences { Cadence }
import ./cases { Case }
import ./due
import ./faults { Period, calendar }
import ./landings
import ./occurrences { Schedule }
import ./periods
import ./report { Report, is_fair_blame }
import ./rules { Rules }
import ./sampling
import ./traps
import ./trials { Failure }

// The function was asked just before, at and just after each boundary's instant.
pub spec fn every_boundary_was_tried(cases: [Case]) -> Bool {
  every case in cases { sampling.was_tried(case.boundary.at) }
}

// No gap or overlap gets through, at either end of any period around a boundary. Nor does one
// failure hide another case's.
pub spec fn unlisted_cases_tile<E>(
  report: Report,
  cases: [Case],
  period_of: fn(Moment) -> Period fails E,
) -> Bool {
  every case in cases {
    if report.passed() or not report.lists_case(case) {
      every at: Moment {
        if traps.is_probed(case.boundary, case.boundary.at, at) {
          periods.meets_neighbors(at, calendar, period_of)
        }
      }
    }
  }
}

// The same goes for an occurrence that fails to advance, around a boundary or at the one after.
pub spec fn unlisted_cases_advance<E>(
  report: Report,
  cases: [Case],
  schedule: Schedule,
  next_after: fn(Moment) -> Moment? fails E,
) -> Bool {
  every case in cases {
    if report.passed() or not report.lists_case(case) {
      every at: Moment {
        if traps.is_probed(case.boundary, case.boundary.at, at) {
          occurrences.advances_twice(at, calendar, schedule, next_after)
        }
      }
    }
  }
}

// Around each boundary, no start or end is missed or not due.
pub spec fn periods_are_due<E>(
  rules: Rules,
  cases: [Case],
  cadence: Cadence,
  period_of: fn(Moment) -> Period fails E,
) -> Bool {
  every case in cases {
    every at: Moment {
      if due.is_probed(rules, cadence, case.boundary, at) {
        periods.keeps_cadence(at, rules, cadence, period_of)
      }
    }
  }
}

// Around each boundary, no occurrence is missed or not due.
pub spec fn occurrences_are_due<E>(
  rules: Rules,
  cases: [Case],
  cadence: Cadence,
  next_after: fn(Moment) -> Moment? fails E,
) -> Bool {
  every case in cases {
    every at: Moment {
      if due.is_probed(rules, cadence, case.boundary, at) {
        occurrences.keeps_cadence(at, rules, cadence, next_after)
      }
    }
  }
}

// A relative schedule doesn't always fail on landing in a change's time, from up to 31 days away.
pub spec fn landings_are_survived<E>(
  rules: Rules,
  cases: [Case],
  schedule: Schedule,
  next_after: fn(Moment) -> Moment? fails E,
) -> Bool {
  if schedule.is_relative {
    every case in cases {
      every days in 1..32 {
        landings.survives_landing(rules, case.boundary, days, schedule, next_after)
      }
    }
  }
}

// A trap is blamed only when its own case failed, and the matching ordinary case passed.
pub spec fn blame_is_fair(report: Report) -> Bool {
  every group in report.groups {
    every incident in group.incidents { is_fair_blame(group.trap, incident) }
  }
}

// A trap is blamed only if the function really works on each of its case's ordinary days.
pub spec fn periods_hold_on_controls<E>(
  report: Report,
  period_of: fn(Moment) -> Period fails E,
) -> Bool {
  every failure: Failure {
    every at: Moment {
      if report.blames(failure) and failure.has_control_probe(at) {
        period_of(at) returns period and period.start <= at < period.end
      }
    }
  }
}

// The same goes for occurrences, except that a relative schedule's landing has a control that's
// asked from other days.
pub spec fn occurrences_advance_on_controls<E>(
  report: Report,
  schedule: Schedule,
  next_after: fn(Moment) -> Moment? fails E,
) -> Bool {
  every failure: Failure {
    every at: Moment {
      if report.blames(failure) and failure.has_control_probe(at) {
        (schedule.is_relative and failure.is_landing and failure.reach == :near)
          or (next_after(at) returns value and value is some(next) and next > at)
      }
    }
  }
}
