// Checks that a function's occurrences advance.

import ./faults { Fault, Problem, Trial }
import ./sampling

// What a next-occurrence function is meant to do.
pub data Schedule {
  // A relative schedule, such as "a month from now", counts from the instant that it's given. Any
  // other, such as "daily at 9", has to give the same answer until that occurrence has come.
  is_relative: Bool = false,
  // From this instant on, the function may say that there are no more occurrences.
  ends: Moment? = none,
}

type Answer = sampling.Answer<Moment?>

pub fn find_fault<E: Shown>(
  trial: Trial,
  schedule: Schedule,
  next_after: fn(Moment) -> Moment? fails E,
) -> Fault? {
  answers = sampling.gather(trial, next_after, edges) catch fault { return fault }
  advance_fault(answers, schedule)
}

fn edges(next: Moment?) -> List<Moment> {
  if next is some(at) { [at] } else { [] }
}

fn advance_fault(answers: [Answer], schedule: Schedule) -> Fault? {
  claim (result is none)
    == ((every answer in answers { advances(answer, schedule) })
      and (schedule.is_relative
        or every i in 1..answers.size { keeps_promise(answers[i - 1], answers[i]) }))

  // A loop that waits for each of these occurrences never spins on the spot or goes back.
  claim if result is none {
    every answer in answers {
      if answer.value is some(next) { next > answer.at }
    }
  }

  for index, answer in answers {
    promised = if index > 0 and not schedule.is_relative { answers[index - 1].value } else { none }
    if problem_with(answer, promised, schedule) is some(problem) {
      return Fault { at: answer.at, problem }
    }
  }

  none
}

fn problem_with(answer: Answer, promised: Moment?, schedule: Schedule) -> Problem? {
  pending = if promised is some(due) and answer.at < due { promised } else { none }
  next = answer.value else {
    is_over = pending is none and schedule.ends is some(end) and answer.at >= end
    return if is_over { none } else { :no_occurrence }
  }

  if next <= answer.at { return :not_advancing(next) }
  if pending is some(due) and next != due { return :changed(due, next) }
  none
}

spec fn advances(answer: Answer, schedule: Schedule) -> Bool {
  match answer.value {
    some(next) => next > answer.at
    none => schedule.ends is some(end) and end <= answer.at
  }
}

spec fn keeps_promise(earlier: Answer, later: Answer) -> Bool {
  if earlier.value is some(due) and later.at < due { later.value == due } else { true }
}
