// Checks that a function's periods tile time.

import ./faults { Fault, Period, Trial }
import ./sampling

type Answer = sampling.Answer<Period>

pub fn find_fault<E: Shown>(trial: Trial, period_of: fn(Moment) -> Period fails E) -> Fault? {
  answers = sampling.gather(trial, period_of, period => [period.start, period.end]) catch fault {
    return fault
  }

  tiling_fault(answers)
}

fn tiling_fault(answers: [Answer]) -> Fault? {
  proved require every i in 1..answers.size { answers[i - 1].at <= answers[i].at }
  claim (result is none) == is_tiling(answers)

  // No gap gets through: the periods on the two sides of an end meet there exactly.
  claim if result is none {
    every a in answers {
      every b in answers {
        (if b.at == a.value.end { b.value.start == a.value.end })
          and (if b.at.micros() == a.value.start.micros() - 1 { b.value.end == a.value.start })
      }
    }
  }

  for index, answer in answers {
    invariant is_tiling(answers[..index])

    if index > 0 and overlap(answers[index - 1].value, answer.value) is some(fault) { return fault }

    if not answer.value.has(answer.at) { return stray_fault(answers, index) }
  }

  none
}

// Each instant is in its period, and any two periods are the same or share no time.
spec fn is_tiling(answers: [Answer]) -> Bool {
  every a in answers {
    a.value.start <= a.at < a.value.end and every b in answers {
      a.value == b.value or a.value.end <= b.value.start or b.value.end <= a.value.start
    }
  }
}

fn overlap(earlier: Period, later: Period) -> Fault? {
  start = max(earlier.start, later.start)
  if earlier == later or start >= min(earlier.end, later.end) { return none }
  Fault { at: start, problem: :overlap(earlier, later) }
}

// Describes an instant that isn't in its period. It's a gap if one period ends right there, and the
// next one that the function gives starts later.
fn stray_fault(answers: [Answer], index: Int) -> Fault {
  (at, period) = (answers[index].at, answers[index].value)
  if index > 0 and answers[index - 1].value.end == at {
    earlier = answers[index - 1].value
    next = answers[index..].first_where(answer => answer.value != earlier)
    if next is some(later) and later.value.start > at {
      return Fault { at, problem: :gap(earlier, later.value) }
    }
  }

  Fault { at, problem: :outside(period) }
}
