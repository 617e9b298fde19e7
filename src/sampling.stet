// Puts a trial's questions to the user's function.

import ./faults { Fault, Trial }
import ./rules { tick }

pub data Answer<T> { at: Moment, value: T }

// Asks about the probes, and then just before and at each instant that `edges` finds in their
// answers. Returns the answers in order of time, or fails with the function's first failure.
pub fn gather<T: Owned + Copy + Equal, E: Shown>(
  trial: Trial,
  ask: fn(Moment) -> T fails E,
  edges: fn(T) -> List<Moment>,
) -> List<Answer<T>> fails Fault {
  var answers = ask_all(trial.probes, ask)
  var values = answers.map(answer => answer.value)
  values.dedup()

  var follow_ups = List<Moment>()
  for edge in values.flat_map(edges) { follow_ups.extend([edge - tick, edge]) }
  answers.append(ask_all(follow_ups.filter(at => trial.window.has(at)), ask))
  answers.sort_by(answer => answer.at)
  answers
}

// It goes on after a failure, or one early in the day would keep the boundary from being tried.
fn ask_all<T: Owned, E: Shown>(instants: [Moment], ask: fn(Moment) -> T fails E) -> List<Answer<T>>
    fails Fault {
  var answers = List<Answer<T>>(), first_fault: Fault? = none
  for at in instants {
    value = ask(at) catch e {
      if first_fault is none { first_fault = Fault { at, problem: :failed("{e}") } }
      continue
    }

    answers.push(Answer { at, value })
  }

  if first_fault is some(fault) { fail fault }
  answers
}
