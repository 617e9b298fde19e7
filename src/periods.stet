// Checks that a function's periods tile time.

import ./faults { Fault, Period, Trial }
import ./rules { tick }

data Answer { at: Moment, period: Period }

// Returns the earliest fault that the trial finds.
pub fn find_fault<E: Shown>(trial: Trial, period_of: fn(Moment) -> Period fails E) -> Fault? {
  tiling_fault(gather(trial, period_of) catch fault { return fault })
}

// Asks about the probes, and about both sides of each end of their periods. The answers are in
// order of time.
fn gather<E: Shown>(trial: Trial, period_of: fn(Moment) -> Period fails E) -> List<Answer>
    fails Fault {
  var answers = trial.probes.map(at => ask(at, period_of))
  var periods = answers.map(answer => answer.period)
  periods.dedup()
  for period in periods {
    for at in [period.start - tick, period.start, period.end - tick, period.end] {
      if trial.window.has(at) { answers.push(ask(at, period_of)) }
    }
  }

  answers.sort_by(answer => answer.at)
  answers
}

fn ask<E: Shown>(at: Moment, period_of: fn(Moment) -> Period fails E) -> Answer fails Fault {
  period = period_of(at) catch e { fail Fault { at, problem: :failed("{e}") } }
  Answer { at, period }
}

fn tiling_fault(answers: [Answer]) -> Fault? {
  proved require every i in 1..answers.size { answers[i - 1].at <= answers[i].at }
  claim (result is none) == is_tiling(answers)

  // No gap gets through: the periods on the two sides of an end meet there exactly.
  claim if result is none {
    every a in answers {
      every b in answers {
        (if b.at == a.period.end { b.period.start == a.period.end })
          and (if b.at.micros() == a.period.start.micros() - 1 { b.period.end == a.period.start })
      }
    }
  }

  for index, answer in answers {
    invariant is_tiling(answers[..index])
    invariant every i in 0..index {
      answers[i].period == answers[index - 1].period
        or answers[i].period.end <= answers[index - 1].period.start
    }

    if index > 0 and overlap(answers[index - 1].period, answer.period) is some(fault) {
      return fault
    }

    if not answer.period.has(answer.at) { return stray_fault(answers, index) }
  }

  none
}

// Each instant is in its period, and any two periods are the same or share no time.
spec fn is_tiling(answers: [Answer]) -> Bool {
  every a in answers {
    a.period.start <= a.at < a.period.end and every b in answers {
      a.period == b.period or a.period.end <= b.period.start or b.period.end <= a.period.start
    }
  }
}

fn overlap(earlier: Period, later: Period) -> Fault? {
  start = max(earlier.start, later.start)
  if earlier == later or start >= min(earlier.end, later.end) { return none }
  Fault { at: start, problem: :overlap(earlier, later) }
}

// Describes an instant that isn't in its period. It's a gap if one period ends right there, and the
// next one that the function gives starts later.
fn stray_fault(answers: [Answer], index: Int) -> Fault {
  Answer { at, period } = answers[index]
  if index > 0 and answers[index - 1].period.end == at {
    earlier = answers[index - 1].period
    next = answers[index..].first_where(answer => answer.period != earlier)
    if next is some(later) and later.period.start > at {
      return Fault { at, problem: :gap(earlier, later.period) }
    }
  }

  Fault { at, problem: :outside(period) }
}
