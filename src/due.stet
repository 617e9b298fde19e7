// Says, for the claims, which instants are due. src/timetables.stet finds them.

import time
import ./cadences { Cadence }
import ./faults { Fault }
import ./rules { Rules }
import ./timetables { horizon }
import ./traps { Boundary }

pub spec fn is_due(rules: Rules, cadence: Cadence, at: Moment) -> Bool {
  opaque
  horizon.start <= at < horizon.end and any day: Int {
    cadence.falls_on(day) and is_due_for(rules, cadence, wall_on(cadence, day), at)
  }
}

pub spec fn wall_on(cadence: Cadence, day: Int) -> Moment {
  Moment.epoch() + 24h * day + cadence.time_of_day
}

// Whether an instant is due for one date's local time.
pub spec fn is_due_for(rules: Rules, cadence: Cadence, wall: Moment, at: Moment) -> Bool {
  opaque

  claim if result { (at - wall).abs() <= 26h }

  prove every jump: Moment {
    if rules.is_first_reaching(wall, jump) and jump > wall {
      jump - 1us + rules.offset_at(jump - 1us) < wall
    }
  }

  if any shown: Moment { rules.shows(shown, wall) } {
    rules.shows(at, wall) and match cadence.repeated {
      :first => every other: Moment {
        if rules.shows(other, wall) { at <= other }
      }
      :last => every other: Moment {
        if rules.shows(other, wall) { at >= other }
      }
      :each => true
    }
  } else {
    any jump: Moment {
      rules.is_first_reaching(wall, jump) and match cadence.skipped {
        :shift => at == wall - rules.offset_at(jump - 1us)
        :jump => at == jump
        :omit => false
      }
    }
  }
}

// Whether `due` is the first due instant after `at`.
pub spec fn is_next(rules: Rules, cadence: Cadence, at: Moment, due: Moment) -> Bool {
  (due == horizon.end or (at < due and is_due(rules, cadence, due))) and every other: Moment {
    if at < other < due { not is_due(rules, cadence, other) }
  }
}

// Whether `due` is the last due instant at or before `at`.
pub spec fn is_latest(rules: Rules, cadence: Cadence, at: Moment, due: Moment) -> Bool {
  (due == horizon.start or (due <= at and is_due(rules, cadence, due))) and every other: Moment {
    if due < other <= at { not is_due(rules, cadence, other) }
  }
}

// With a cadence, a case asks about its usual probes, and each due instant in the days around it.
pub spec fn is_probed(rules: Rules, cadence: Cadence, boundary: Boundary, at: Moment) -> Bool {
  traps.is_probed(boundary, boundary.at, at)
    or (is_due(rules, cadence, at)
      and (at - boundary.at).abs() <= 25h + boundary.width
      and time.min_millis <= at.ms() <= time.max_millis)
}

pub spec fn is_in_local_years(rules: Rules, at: Moment) -> Bool {
  time.min_millis <= (at + rules.offset_at(at)).ms() <= time.max_millis
}

// An occurrence or an end is the due one, or else its fault lies outside the years 0 to 9999.
pub spec fn is_right_ahead(rules: Rules, cadence: Cadence, at: Moment, given: Moment) -> Bool {
  opaque
  any due: Moment {
    is_next(rules, cadence, at, due)
      and (given == due or not is_in_local_years(rules, min(given, due)))
  }
}

// The same, for a start.
pub spec fn is_right_behind(rules: Rules, cadence: Cadence, at: Moment, given: Moment) -> Bool {
  opaque
  any due: Moment {
    is_latest(rules, cadence, at, due)
      and (given == due or not is_in_local_years(rules, max(given, due)))
  }
}

// An occurrence or an end that was given for `at` is wrong in just the way that a fault says.
pub spec fn is_wrong_ahead(
  rules: Rules,
  cadence: Cadence,
  at: Moment,
  given: Moment,
  fault: Fault,
) -> Bool {
  opaque
  is_in_local_years(rules, fault.at) and match fault.problem {
    :missed(shown) => shown == given and fault.at < given and is_next(rules, cadence, at, fault.at)
    :not_due(due) => fault.at == given and given < due and is_next(rules, cadence, at, due)
    else => false
  }
}

// The same, for a start.
pub spec fn is_wrong_behind(
  rules: Rules,
  cadence: Cadence,
  at: Moment,
  given: Moment,
  fault: Fault,
) -> Bool {
  opaque
  is_in_local_years(rules, fault.at) and match fault.problem {
    :missed(shown) =>
      shown == given and given < fault.at and is_latest(rules, cadence, at, fault.at)
    :not_due(due) => fault.at == given and due < given and is_latest(rules, cadence, at, due)
    else => false
  }
}
