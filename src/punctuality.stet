// Compares the instants that a function gave with those that were due.

import ./faults { Fault, Trial }
import ./rules { Rules, tick }
import ./timetables { Timetable }
import ./trials { calendar }

// Adds what a trial has to ask for its answers to account for all of its days. Half hours aren't
// enough, since several instants can be due in one. And only an earlier instant can show that
// there's an occurrence at the very start of those days, which is left to a far trial.
pub fn with_due_probes(take trial: Trial, timetable: Timetable?) -> Trial {
  due = timetable else return trial
  added = due.during(trial.days) + [trial.days.start - tick]
  Trial { ..trial, probes: trial.probes + added.filter(at => trial.window.has(at)) }
}

// Judges an occurrence or a period's end, which lies after the instant that was asked about.
pub fn fault_ahead(given: Moment, due: Moment) -> Fault? {
  if given > due { return Fault { at: due, problem: :missed(given) } }
  if given < due { return Fault { at: given, problem: :not_due(due) } }
  none
}

// Judges a period's start, which lies at or before the instant that was asked about.
pub fn fault_behind(given: Moment, due: Moment) -> Fault? {
  if given < due { return Fault { at: due, problem: :missed(given) } }
  if given > due { return Fault { at: given, problem: :not_due(due) } }
  none
}

// Picks the one of these faults that a trial reports, if it counts any.
pub fn earliest(rules: Rules, trial: Trial, found: [Fault]) -> Fault? {
  found.filter(fault => is_counted(rules, trial, fault.at)).min_by(fault => fault.at)
}

// A far trial's window is the years 0 to 9999 in UTC, but these faults go by the local years.
fn is_counted(rules: Rules, trial: Trial, at: Moment) -> Bool {
  (trial.window == calendar or trial.window.has(at)) and calendar.has(at + rules.offset_at(at))
}
