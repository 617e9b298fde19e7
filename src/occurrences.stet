// Checks that a function's occurrences advance.

import ./faults { Fault, Problem, Trial }
import ./rules { tick }

// What a next-occurrence function is meant to do.
pub data Schedule {
  // A relative schedule, such as "a month from now", counts from the instant that it's given. Any
  // other, such as "daily at 9", has to give the same answer until that occurrence has come.
  is_relative: Bool = false,
  // From this instant on, the function may say that there are no more occurrences.
  ends: Moment? = none,
}

data Answer { at: Moment, next: Moment? }

// Returns the earliest fault that the trial finds.
pub fn find_fault<E: Shown>(
  trial: Trial,
  schedule: Schedule,
  next_after: fn(Moment) -> Moment? fails E,
) -> Fault? {
  advance_fault(gather(trial, next_after) catch fault { return fault }, schedule)
}

// Asks about the probes, and just before and at the occurrences that follow them. The answers are
// in order of time.
fn gather<E: Shown>(trial: Trial, next_after: fn(Moment) -> Moment? fails E) -> List<Answer>
    fails Fault {
  var answers = trial.probes.map(at => ask(at, next_after))
  var occurrences = answers.filter_map(answer => answer.next)
  occurrences.dedup()
  for occurrence in occurrences {
    for at in [occurrence - tick, occurrence] {
      if trial.window.has(at) { answers.push(ask(at, next_after)) }
    }
  }

  answers.sort_by(answer => answer.at)
  answers
}

fn ask<E: Shown>(at: Moment, next_after: fn(Moment) -> Moment? fails E) -> Answer fails Fault {
  next = next_after(at) catch e { fail Fault { at, problem: :failed("{e}") } }
  Answer { at, next }
}

fn advance_fault(answers: [Answer], schedule: Schedule) -> Fault? {
  claim (result is none)
    == ((every answer in answers { advances(answer, schedule) })
      and (schedule.is_relative
        or every i in 1..answers.size { keeps_promise(answers[i - 1], answers[i]) }))

  // A loop that waits for each of these occurrences never spins on the spot or goes back.
  claim if result is none {
    every answer in answers {
      if answer.next is some(next) { next > answer.at }
    }
  }

  for index, answer in answers {
    promised = if index > 0 and not schedule.is_relative { answers[index - 1].next } else { none }
    if problem_with(answer, promised, schedule) is some(problem) {
      return Fault { at: answer.at, problem }
    }
  }

  none
}

fn problem_with(answer: Answer, promised: Moment?, schedule: Schedule) -> Problem? {
  pending = if promised is some(due) and answer.at < due { promised } else { none }
  next = answer.next else {
    is_over = pending is none and schedule.ends is some(end) and answer.at >= end
    return if is_over { none } else { :no_occurrence }
  }

  if next <= answer.at { return :not_advancing(next) }
  if pending is some(due) and next != due { return :changed(due, next) }
  none
}

spec fn advances(answer: Answer, schedule: Schedule) -> Bool {
  match answer.next {
    some(next) => next > answer.at
    none => schedule.ends is some(end) and end <= answer.at
  }
}

spec fn keeps_promise(earlier: Answer, later: Answer) -> Bool {
  if earlier.next is some(due) and later.at < due { later.next == due } else { true }
}
