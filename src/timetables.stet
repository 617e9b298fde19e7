// Works out the instants at which a cadence is due in a zone.
//
// Where clocks jump far, a later date can be due before an earlier one. So every date that could be
// due in a stretch of time is looked at, and the results are sorted.

import ./cadences { Cadence }
import ./due { is_due, is_due_for, is_latest, is_next, wall_on }
import ./faults { Period }
import ./rules { Rules, is_mid_range, max_offset, tick }

// A search for a due instant stops here, some 1,000 years past the calendar's end. The edge stands
// in for one if the clocks skip the time on every date until then, and such times are omitted.
pub const horizon = Period {
  start: Moment.epoch() - 24h * 3_300_000,
  end: Moment.epoch() + 24h * 3_300_000,
}

// A search looks through this much time at once.
const search_step = 24h * 32

pub type Timetable {
  pub readonly rules: Rules,
  pub readonly cadence: Cadence,
  // The due instants in this stretch are worked out once, along with the nearest on each side.
  // Searching for each answer would take quadratic time where the clocks change often.
  stretch: Period,
  before: Moment,
  inside: List<Moment>,
  after: Moment,
}
  claim is_latest(@rules, @cadence, @stretch.start - 1us, @before)
  claim is_all_due(@rules, @cadence, @stretch, @inside)
  claim is_next(@rules, @cadence, @stretch.end - 1us, @after)

// It can be asked about any instant, but is quickest for those in the stretch.
pub fn Timetable.new(rules: Rules, cadence: Cadence, stretch: Period) -> Timetable {
  Timetable {
    rules,
    cadence,
    stretch,
    before: last_through(rules, cadence, stretch.start - tick),
    inside: due_in(rules, cadence, stretch),
    after: first_after(rules, cadence, stretch.end - tick),
  }
}

// Runs from the last due instant at or before `at` to the first one after it.
pub fn Timetable.period_at(self, at: Moment) -> Period {
  claim is_latest(@rules, @cadence, at, result.start)
  claim is_next(@rules, @cadence, at, result.end)

  if not @stretch.has(at) {
    return Period {
      start: last_through(@rules, @cadence, at),
      end: first_after(@rules, @cadence, at),
    }
  }

  next = @inside.partition_point(due => due <= at)
  Period {
    start: if next == 0 { @before } else { @inside[next - 1] },
    end: if next == @inside.size { @after } else { @inside[next] },
  }
}

// Lists the instants that are due in some days, in order of time.
pub fn Timetable.during(self, days: Period) -> List<Moment> {
  claim every at: Moment {
    if days.has(at) and is_due(@rules, @cadence, at) { result.has(at) }
  }

  var found = List<Moment>(), due = @period_at(days.start - tick).end
  while due < min(days.end, horizon.end) {
    found.push(due)
    due = @period_at(due).end
  }

  found
}

fn first_after(rules: Rules, cadence: Cadence, at: Moment) -> Moment {
  claim is_next(rules, cadence, at, result)

  var start = at + tick
  while start < horizon.end {
    invariant at < start or start > horizon.end
    invariant every other: Moment {
      if at < other < start { not is_due(rules, cadence, other) }
    }

    end = start + search_step
    if due_in(rules, cadence, Period { start, end }).first() is some(due) { return due }
    start = end
  }

  horizon.end
}

pub fn last_through(rules: Rules, cadence: Cadence, at: Moment) -> Moment {
  claim is_latest(rules, cadence, at, result)

  var end = at + tick
  while end > horizon.start {
    invariant every other: Moment {
      if end <= other <= at { not is_due(rules, cadence, other) }
    }

    start = end - search_step
    if due_in(rules, cadence, Period { start, end }).last() is some(due) { return due }
    end = start
  }

  horizon.start
}

// Lists a stretch's due instants in order of time, each once.
fn due_in(rules: Rules, cadence: Cadence, stretch: Period) -> List<Moment> {
  claim is_all_due(rules, cadence, stretch, result)

  (start, end) = (max(stretch.start, horizon.start), min(stretch.end, horizon.end))
  (first, last) = (day_number(start - max_offset), day_number(end + max_offset))
  var found = List<Moment>()
  for day in first..last + 1 {
    invariant every at in found {
      if horizon.has(at) { is_due(rules, cadence, at) }
    }

    invariant every done in first..day {
      every at: Moment {
        if cadence.falls_on(done) and is_due_for(rules, cadence, wall_on(cadence, done), at) {
          found.has(at)
        }
      }
    }

    if cadence.falls_on(day) {
      found.append(due_for(rules, cadence, Moment.epoch() + 24h * day + cadence.time_of_day))
    }
  }

  prove every at: Moment {
    if start <= at < end and is_due(rules, cadence, at) { found.has(at) }
  }

  found.retain(due => start <= due < end)
  found.sort()
  found.dedup()
  found
}

spec fn is_all_due(rules: Rules, cadence: Cadence, stretch: Period, listed: [Moment]) -> Bool {
  (every j in 0..listed.size {
    every i in 0..j { listed[i] <= listed[j] }
  })
    and every at: Moment {
      listed.has(at) == (stretch.has(at) and is_due(rules, cadence, at))
    }
}

fn day_number(wall: Moment) -> Int { wall.micros().floor_div(24h.micros()) }

// Lists the instants that are due for the cadence's time on one date.
fn due_for(rules: Rules, cadence: Cadence, wall: Moment) -> List<Moment> {
  proved require is_mid_range(wall)
  claim every at: Moment { result.has(at) == is_due_for(rules, cadence, wall, at) }

  shown = rules.showings(wall).sorted()
  if shown.is_empty() {
    jump = rules.first_reaching(wall)
    return match cadence.skipped {
      :shift => [wall - rules.offset_at(jump - tick)]
      :jump => [jump]
      :omit => []
    }
  }

  match cadence.repeated {
    :first => [shown[0]]
    :last => [shown[shown.size - 1]]
    :each => shown
  }
}
