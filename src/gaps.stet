// Decides which faults are reported as gaps.
//
// A function has to give every instant some period, so it can't show a gap directly. It gives an
// instant in the gap a period that doesn't hold it. But it does the same if it merely picks the
// wrong one of periods that tile. So a gap is reported in three steps.
//
// 1. A trial of periods finds an instant that's outside its period, and passes that to `record`.
// 2. If the trial's own answers show a gap from there, `record` makes that the trial's fault, and
//    keeps the instant and its period as a Stray. For every trial, it keeps the time that was
//    covered.
// 3. Once all the trials have run, `confirm` holds each gap against all of that time. If any of it
//    is in the gap, the fault goes back to what it was in step 1, which the Stray remembers.
//
// A fault that's found after that, by comparing trials, is never called a gap.

import ./faults { Fault, Period }
import ./rules { tick }
import ./sampling
import ./trials { Failure, Findings, TrialRecord }

type Answer = sampling.Answer<Period>

// An instant at which a gap starts, and the period that it was given.
pub data Stray { at: Moment, given: Period }

pub fn Stray.fault(self) -> Fault { Fault { at: @at, problem: :outside(@given) } }

// What one or more trials saw of a function's periods. Each period is within one of the stretches.
pub data Seen { stretches: List<Period> = [], strays: List<Stray> = [] }

pub fn Seen.add(edit self, other: Seen) {
  @stretches.extend(other.stretches)
  @strays.extend(other.strays)
}

// Keeps what a trial saw, and makes its fault a gap if its answers show one.
pub fn record(answers: [Answer], fault: Fault?) -> TrialRecord {
  claim if fault is none { result.outcome is :passed } else { result.outcome is :failed(_) }
  claim if fault is some(found) { result.has_found(found) }
  claim every found: Fault {
    if result.has_found(found) {
      found == fault or (fault?.problem is some(:outside(_)) and shows_gap(answers, found))
    }
  }

  claim every answer in answers { is_within(answer.value, result.seen.stretches) }

  var seen = Seen {
    stretches: stretches(answers.map(answer => answer.value), has_passed: fault is none),
  }

  found = fault else return TrialRecord { outcome: :passed, seen }
  if found.problem is :outside(given) and first_gap(answers) is some(gap) {
    seen.strays.push(Stray { at: found.at, given })
    return TrialRecord { outcome: :failed(gap), seen }
  }

  TrialRecord { outcome: :failed(found), seen }
}

// The periods of a trial that passed are kept as one stretch, so that a long span takes little
// memory. That leaves any time between them in doubt.
fn stretches(periods: [Period], has_passed: Bool) -> List<Period> {
  claim every period in periods { is_within(period, result) }

  var kept = periods.filter(period => period.start < period.end)
  if has_passed
      and kept.min_by(period => period.start) is some(first)
      and kept.max_by(period => period.end) is some(last) {
    return [Period { start: first.start, end: last.end }]
  }

  kept.dedup()
  kept
}

// The first instant that isn't in its period starts a gap if one period ends right there, the
// function goes straight on to one that starts later, and no answer covers any time between them.
fn first_gap(answers: [Answer]) -> Fault? {
  claim if result is some(fault) { shows_gap(answers, fault) }

  index = try answers.find_where(answer => not answer.value.has(answer.at))
  at = answers[index].at
  if index > 0
      and answers[index - 1].value.end == at
      and successor(answers, index - 1) is some(later)
      and later.start > at
      and answers.all(answer => answer.value.end <= at or later.start <= answer.value.start) {
    return Fault { at, problem: :gap(answers[index - 1].value, later) }
  }

  none
}

// The period that the function gives next after an answer's. It's none if any instant between them
// wasn't asked about, since other periods may lie there.
fn successor(answers: [Answer], index: Int) -> Period? {
  proved require 0 <= index < answers.size
  claim if result is some(later) { shows_step(answers, answers[index].value, later) }

  for next in index + 1..answers.size {
    if answers[next].value == answers[index].value { continue }
    return if answers[next].at - tick == answers[next - 1].at { answers[next].value } else { none }
  }

  none
}

// Reports each gap that any trial's periods put in doubt as its stray.
pub fn confirm(take findings: Findings) -> Findings {
  spec found = old findings
  claim result.failures.size == found.failures.size
  claim every i, told in result.failures {
    is_failure_confirmed(found.failures[i], told, found.seen)
  }

  claim result.ordinary_faults.size == found.ordinary_faults.size
  claim every i, told in result.ordinary_faults {
    is_confirmed(found.ordinary_faults[i], told, found.seen)
  }

  coverage = Coverage.new(take findings.seen)
  Findings {
    failures: findings.failures.map(failure => Failure {
      ..failure,
      fault: coverage.confirm(failure.fault),
      control: if failure.control is :failed(fault) {
        :failed(coverage.confirm(fault))
      } else {
        failure.control
      },
    }),
    ordinary_faults: findings.ordinary_faults.map(fault => coverage.confirm(fault)),
  }
}

// All that a check saw, ready for looking things up.
type Coverage { stretches: List<Period>, strays: Map<Moment, Period> }
  claim every j in 0..@stretches.size {
    every i in 0..j {
      @stretches[i].start <= @stretches[j].start and @stretches[i].end <= @stretches[j].end
    }
  }

spec fn Coverage.is_of(self, seen: Seen) -> Bool {
  (every stretch in seen.stretches { is_within(stretch, @stretches) })
    and every at, given in @strays { seen.strays.has(Stray { at, given }) }
}

fn Coverage.new(take seen: Seen) -> Coverage {
  claim result.is_of(old seen)

  // It works in place, since a long span of short, broken periods leaves millions of stretches.
  var ordered = take seen.stretches
  ordered.sort_by(stretch => stretch.start)

  // A long stretch can outlast those that start after it. Giving each the latest end so far covers
  // no more time, and lets a lookup read just the last stretch that starts before a gap ends.
  for index in 1..ordered.size {
    ordered[index].end = max(ordered[index].end, ordered[index - 1].end)
  }

  Coverage { stretches: ordered, strays: Map.of(seen.strays, stray => (stray.at, stray.given)) }
}

// The fault to report for one that a trial found. It's the same, unless it's a gap in doubt.
fn Coverage.confirm(self, found: Fault) -> Fault {
  claim every seen: Seen {
    if @is_of(seen) { is_confirmed(found, result, seen) }
  }

  :gap(earlier, later) = found.problem else return found
  count = @stretches.partition_point(stretch => stretch.start < later.start)
  if count == 0 or @stretches[count - 1].end <= earlier.end { return found }
  given = @strays.get(found.at) else panic("a trial that finds a gap keeps its stray")
  Stray { at: found.at, given }.fault()
}

spec fn shows_gap(answers: [Answer], fault: Fault) -> Bool {
  fault.problem is :gap(a, b)
    and a.end == fault.at
    and fault.at < b.start
    and shows_step(answers, a, b)
    and any answer in answers { answer.at == fault.at and not answer.value.has(answer.at) }
}

spec fn shows_step(answers: [Answer], a: Period, b: Period) -> Bool {
  any i in 1..answers.size {
    answers[i - 1].value == a and answers[i].value == b and answers[i].at - 1us == answers[i - 1].at
  }
}

// A period that holds no time needs no stretch.
pub spec fn is_within(period: Period, all: [Period]) -> Bool {
  period.end <= period.start
    or any stretch in all { stretch.start <= period.start and period.end <= stretch.end }
}

// If a fault is a gap, the period covers none of it.
pub spec fn is_clear_of(fault: Fault, period: Period) -> Bool {
  if fault.problem is :gap(earlier, later) {
    period.end <= period.start or period.end <= earlier.end or later.start <= period.start
  }
}

// A fault is reported as it was found, except that a gap's first instant may be reported as outside
// its period.
pub spec fn is_told_as(found: Fault?, told: Fault) -> Bool {
  found == told
    or (found is some(gap)
      and gap.problem is :gap(_, _)
      and gap.at == told.at
      and told.problem is :outside(_))
}

// What's told is no gap that was seen covered, and isn't made up.
pub spec fn is_confirmed(found: Fault, told: Fault, seen: Seen) -> Bool {
  is_told_as(found, told)
    and (told == found or any stray in seen.strays { stray.fault() == told })
    and every stretch in seen.stretches { is_clear_of(told, stretch) }
}

pub spec fn is_failure_confirmed(found: Failure, told: Failure, seen: Seen) -> Bool {
  told == Failure { ..found, fault: told.fault, control: told.control }
    and is_confirmed(found.fault, told.fault, seen)
    and if found.control is :failed(fault) {
      told.control is :failed(shown) and is_confirmed(fault, shown, seen)
    } else {
      told.control == found.control
    }
}
