// Compares the answers of trials that each passed, since they may still clash with one another.

import time
import ./cases { Case, max_look_back }
import ./faults { Fault, Trial }
import ./sampling { Answer }

// Asks the trials' questions again, but skips each probe that an answer already `covers`. The cases
// have to be in order of time. `fault_in` judges the answers so far, and `forget_before` drops
// those that no answer from some instant on could clash with, so that a long span takes little
// memory.
pub fn first_fault<T: Owned + Copy + Equal, E: Shown>(
  cases: [Case],
  ask: fn(Moment) -> T fails E,
  edges: fn(T) -> List<Moment>,
  covers: fn(Answer<T>, Moment) -> Bool,
  fault_in: fn([Answer<T>]) -> Fault?,
  forget_before: fn(edit List<Answer<T>>, Moment),
) -> Fault? {
  var answers = List<Answer<T>>()
  for batch in batches(cases) {
    invariant every answer in answers { ask(answer.at) returns value and value == answer.value }

    for trial in batch.flat_map(widest_trials) {
      given = sampling.gather_sparsely(trial, ask, edges, covers) catch cut { return cut.fault }
      answers.append(given)
    }

    answers.sort_by(answer => answer.at)
    if fault_in(answers) is some(fault) { return fault }
    forget_before(edit answers, batch[0].boundary.at - max_look_back)
  }

  none
}

// Trials are compared with one another a month's cases at a time. Doing it after each case would
// take quadratic time in a month that has many.
fn batches(cases: [Case]) -> List<[Case]> {
  cases.chunks_by(case => time.date(case.boundary.at).year_month())
}

// These ask all that was asked for a case that passed, since a far trial takes in the near one.
fn widest_trials(case: Case) -> List<Trial> {
  var found: List<Trial> = [case.trial(case.boundary.at, :far)]
  if case.near_control is some(center) { found.push(case.trial(center, :near)) }
  found
}
