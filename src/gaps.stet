// Holds each gap that a trial found against all the periods that its check was given.

import ./faults { Fault, Period }

// What one or more trials saw of a function's periods.
pub data Seen {
  // Each period that holds any time is within one of these.
  stretches: List<Period> = [],
  // For each gap, the fault that shows its first instant to be outside its period.
  strays: List<Fault> = [],
}

pub fn Seen.add(edit self, other: Seen) {
  @stretches.extend(other.stretches)
  @strays.extend(other.strays)
}

// The periods of a trial that passed are kept as one stretch, so that a long span takes little
// memory. That leaves any time between them in doubt.
pub fn stretches(periods: [Period], has_passed: Bool) -> List<Period> {
  var kept = periods.filter(period => period.start < period.end)
  if has_passed
      and kept.min_by(period => period.start) is some(first)
      and kept.max_by(period => period.end) is some(last) {
    return [Period { start: first.start, end: last.end }]
  }

  kept.dedup()
  kept
}

// All that a check saw, ready for looking things up.
pub type Coverage {
  // They're in order of their starts, and each ends no sooner than those before it.
  stretches: List<Period>,
  strays: Map<Moment, Fault>,
}

pub fn Coverage.new(take seen: Seen) -> Coverage {
  var ordered = take seen.stretches
  ordered.sort_by(stretch => stretch.start)
  for index in 1..ordered.size {
    ordered[index].end = max(ordered[index].end, ordered[index - 1].end)
  }

  Coverage { stretches: ordered, strays: Map.of(seen.strays, stray => (stray.at, stray)) }
}

// The fault to report for one that a trial found. It's the same, unless it's a gap in doubt.
pub fn Coverage.confirm(self, found: Fault) -> Fault {
  :gap(earlier, later) = found.problem else return found
  count = @stretches.partition_point(stretch => stretch.start < later.start)
  if count == 0 or @stretches[count - 1].end <= earlier.end { return found }
  @strays.get(found.at) else panic("a trial that finds a gap keeps its stray")
}
