// Holds each gap that a trial found against all the periods that its check was given.

import ./faults { Fault, Period }

// An instant at which a gap starts, and the period that it was given.
pub data Stray { at: Moment, given: Period }

pub fn Stray.fault(self) -> Fault { Fault { at: @at, problem: :outside(@given) } }

// What one or more trials saw of a function's periods. Each period is within one of the stretches.
pub data Seen { stretches: List<Period> = [], strays: List<Stray> = [] }

pub fn Seen.add(edit self, other: Seen) {
  @stretches.extend(other.stretches)
  @strays.extend(other.strays)
}

// The periods of a trial that passed are kept as one stretch, so that a long span takes little
// memory. That leaves any time between them in doubt.
pub fn stretches(periods: [Period], has_passed: Bool) -> List<Period> {
  claim every period in periods { is_within(period, result) }

  var kept = periods.filter(period => period.start < period.end)
  if has_passed
      and kept.min_by(period => period.start) is some(first)
      and kept.max_by(period => period.end) is some(last) {
    return [Period { start: first.start, end: last.end }]
  }

  kept.dedup()
  kept
}

// A period that holds no time needs no stretch.
pub spec fn is_within(period: Period, all: [Period]) -> Bool {
  period.end <= period.start
    or any stretch in all { stretch.start <= period.start and period.end <= stretch.end }
}

// If a fault is a gap, the period covers none of it.
pub spec fn is_clear_of(fault: Fault, period: Period) -> Bool {
  if fault.problem is :gap(earlier, later) {
    period.end <= period.start or period.end <= earlier.end or later.start <= period.start
  }
}

// A fault is reported as it was found, except that a gap's first instant may be reported as outside
// its period.
pub spec fn is_told_as(found: Fault?, told: Fault) -> Bool {
  found == told
    or (found is some(gap)
      and gap.problem is :gap(_, _)
      and gap.at == told.at
      and told.problem is :outside(_))
}

// All that a check saw, ready for looking things up.
pub type Coverage { stretches: List<Period>, strays: Map<Moment, Period> }
  claim every j in 0..@stretches.size {
    every i in 0..j {
      @stretches[i].start <= @stretches[j].start and @stretches[i].end <= @stretches[j].end
    }
  }

pub spec fn Coverage.is_of(self, seen: Seen) -> Bool {
  (every stretch in seen.stretches { is_within(stretch, @stretches) })
    and every at, given in @strays { seen.strays.has(Stray { at, given }) }
}

pub fn Coverage.new(take seen: Seen) -> Coverage {
  claim result.is_of(old seen)

  // It works in place, since a long span of short, broken periods leaves millions of stretches.
  var ordered = take seen.stretches
  ordered.sort_by(stretch => stretch.start)
  for index in 1..ordered.size {
    ordered[index].end = max(ordered[index].end, ordered[index - 1].end)
  }

  Coverage { stretches: ordered, strays: Map.of(seen.strays, stray => (stray.at, stray.given)) }
}

// The fault to report for one that a trial found. It's the same, unless it's a gap in doubt.
pub fn Coverage.confirm(self, found: Fault) -> Fault {
  claim every seen: Seen {
    if @is_of(seen) { is_confirmed(found, result, seen) }
  }

  :gap(earlier, later) = found.problem else return found
  count = @stretches.partition_point(stretch => stretch.start < later.start)
  if count == 0 or @stretches[count - 1].end <= earlier.end { return found }
  given = @strays.get(found.at) else panic("a trial that finds a gap keeps its stray")
  Stray { at: found.at, given }.fault()
}

// What's told is no gap that was seen covered, and isn't made up.
pub spec fn is_confirmed(found: Fault, told: Fault, seen: Seen) -> Bool {
  is_told_as(found, told)
    and (told == found or any stray in seen.strays { stray.fault() == told })
    and every stretch in seen.stretches { is_clear_of(told, stretch) }
}
