// Puts a trial's questions to the user's function.

import ./faults { Fault, Period, Trial }
import ./rules { tick }

pub data Answer<T> { at: Moment, value: T }

// The function's first failure in a trial, and the answers that it did give.
pub data Interruption<T> { fault: Fault, answers: List<Answer<T>> }

// Asks about the probes, and then just before and at each instant that `edges` finds in their
// answers. Returns the answers in order of time, or fails with the function's first failure.
pub fn gather<T: Owned + Copy + Equal, E: Shown>(
  trial: Trial,
  ask: fn(Moment) -> T fails E,
  edges: fn(T) -> List<Moment>,
) -> List<Answer<T>> fails Interruption<T> {
  // Every probe is asked about, whatever the function does.
  claim every at in trial.probes { ask_once(at: at) called }

  // No answer is dropped.
  claim if succeeds {
    every ask_once<T>(at, _) returned value { result.has(Answer { at, value }) }
  }

  claim if fails cut {
    every ask_once<T>(at, _) returned value { cut.answers.has(Answer { at, value }) }
  }

  // No answer is made up, and nor is a failure.
  claim if succeeds {
    every answer in result { ask(answer.at) returns value and value == answer.value }
  }

  claim if fails cut { cut.fault.problem is :failed(_) and ask(cut.fault.at) fails }

  // There's an answer for each probe, and on both sides of each of its edges.
  claim if succeeds {
    every at in trial.probes { is_answered(result, at) }
  }

  claim if succeeds {
    every probe in trial.probes {
      every edge in edges(ask(probe)) {
        every at in sides(edge, trial.window) { is_answered(result, at) }
      }
    }
  }

  claim if succeeds {
    every i in 1..result.size { result[i - 1].at <= result[i].at }
  }

  var answers = ask_all(trial.probes, ask)
  spec first = answers
  instants = follow_ups(answers, trial.window, edges)
  prove every i, probe in trial.probes {
    first[i].value == ask(probe) and every edge in edges(first[i].value) {
      every at in sides(edge, trial.window) { instants.has(at) }
    }
  }

  more = ask_all(instants, ask) catch cut {
    fail Interruption { ..cut, answers: answers + cut.answers }
  }

  answers.append(more)
  prove every at in instants { is_answered(answers, at) }
  answers.sort_by(answer => answer.at)
  prove every at in instants { is_answered(answers, at) }
  answers
}

// Like `gather`, but skips each probe that the last answer `covers`. A failure keeps no earlier
// answers.
pub fn gather_sparsely<T: Owned + Copy + Equal, E: Shown>(
  trial: Trial,
  ask: fn(Moment) -> T fails E,
  edges: fn(T) -> List<Moment>,
  covers: fn(Answer<T>, Moment) -> Bool,
) -> List<Answer<T>> fails Interruption<T> {
  claim if succeeds {
    every answer in result { ask(answer.at) returns value and value == answer.value }
  }

  claim if fails cut { cut.fault.problem is :failed(_) and ask(cut.fault.at) fails }

  var answers = List<Answer<T>>()
  for at in trial.probes {
    if answers.last() is some(last) and covers(last, at) { continue }
    answers.append(ask_all([at], ask))
  }

  answers.append(ask_all(follow_ups(answers, trial.window, edges), ask))
  answers.sort_by(answer => answer.at)
  answers
}

pub spec fn is_answered<T>(answers: [Answer<T>], at: Moment) -> Bool {
  any answer in answers { answer.at == at }
}

fn follow_ups<T: Owned + Copy + Equal>(
  answers: [Answer<T>],
  window: Period,
  edges: fn(T) -> List<Moment>,
) -> List<Moment> {
  claim every answer in answers {
    every edge in edges(answer.value) {
      every at in sides(edge, window) { result.has(at) }
    }
  }

  var values = answers.map(answer => answer.value)
  values.dedup()

  all_edges = values.flat_map(edges)

  prove every answer in answers {
    every edge in edges(answer.value) { all_edges.has(edge) }
  }

  var instants = List<Moment>()
  for index, edge in all_edges {
    invariant every done in all_edges[..index] { instants.has(done - 1us) and instants.has(done) }

    instants.extend([edge - tick, edge])
  }

  instants.filter(at => window.has(at))
}

// The instants just before an edge and at it, as far as they're in the window.
pub spec fn sides(edge: Moment, window: Period) -> List<Moment> {
  claim result.has(edge - 1us) == window.has(edge - 1us), result.has(edge) == window.has(edge)

  [edge - 1us, edge].filter(at => window.start <= at < window.end)
}

// It goes on after a failure, or one early in the day would keep the boundary from being tried.
fn ask_all<T: Owned + Equal, E: Shown>(
  instants: [Moment],
  ask: fn(Moment) -> T fails E,
) -> List<Answer<T>> fails Interruption<T> {
  claim every at in instants { ask_once(at: at) called }
  claim if fails cut { cut.fault.problem is :failed(_) and ask(cut.fault.at) fails }
  claim if succeeds {
    every ask_once<T>(at, _) returned value { result.has(Answer { at, value }) }
  }

  claim if fails cut {
    every ask_once<T>(at, _) returned value { cut.answers.has(Answer { at, value }) }
  }

  claim if succeeds {
    result.size == instants.size and every i, answer in result {
      answer.at == instants[i] and ask(answer.at) returns value and value == answer.value
    }
  }

  var answers = List<Answer<T>>(), first_fault: Fault? = none
  for at in instants {
    value = ask_once(at, ask) catch e {
      if first_fault is none { first_fault = Fault { at, problem: :failed("{e}") } }
      continue
    }

    answers.push(Answer { at, value })
  }

  if first_fault is some(fault) { fail Interruption { fault, answers } }
  answers
}

// A claim can't name the calls of a closure, so they all go through here, and claims name these.
fn ask_once<T: Owned, E>(at: Moment, ask: fn(Moment) -> T fails E) -> T fails E {
  claim if succeeds { identical(result, ask(at)) } else { ask(at) fails }

  ask(at)
}

// The user's function has been asked just before an instant, at it and just after it.
pub spec fn was_tried(at: Moment) -> Bool {
  ask_once(at: at - 1us) called and ask_once(at: at) called and ask_once(at: at + 1us) called
}
