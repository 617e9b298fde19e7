// Compares the instants that a function gave with those that were due.

import ./due { is_due, is_in_local_years }
import ./faults { Fault, Trial, calendar }
import ./rules { Rules, tick }
import ./timetables { Timetable }

// Adds what a trial has to ask for its answers to account for all of its days. Half hours aren't
// enough, since several instants can be due in one. And only an earlier instant can show that
// there's an occurrence at the very start of those days, which is left to a far trial.
pub fn with_due_probes(trial: Trial, timetable: Timetable?) -> Trial {
  claim result.window == trial.window
  claim every at in trial.probes { result.probes.has(at) }
  claim if timetable is none { result == trial }
  claim if timetable is some(given) {
    every at: Moment {
      if is_asked(trial, given, at) { result.probes.has(at) }
    }
  }

  known = timetable else return trial
  added = known.during(trial.days) + [trial.days.start - tick]
  Trial { ..trial, probes: trial.probes + added.filter(at => trial.window.has(at)) }
}

pub spec fn is_asked(trial: Trial, timetable: Timetable, at: Moment) -> Bool {
  trial.probes.has(at)
    or (trial.days.has(at)
      and trial.window.has(at)
      and is_due(timetable.rules, timetable.cadence, at))
}

// Judges an occurrence or a period's end, which lies after the instant that was asked about.
pub fn fault_ahead(given: Moment, due: Moment) -> Fault? {
  if given > due { return Fault { at: due, problem: :missed(given) } }
  if given < due { return Fault { at: given, problem: :not_due(due) } }
  none
}

// Judges a period's start, which lies at or before the instant that was asked about.
pub fn fault_behind(given: Moment, due: Moment) -> Fault? {
  if given < due { return Fault { at: due, problem: :missed(given) } }
  if given > due { return Fault { at: given, problem: :not_due(due) } }
  none
}

// Picks the one of these faults that a trial reports, if it counts any.
pub fn earliest(rules: Rules, trial: Trial, found: [Fault]) -> Fault? {
  claim if result is some(fault) { found.has(fault) and is_in_local_years(rules, fault.at) }
  claim if result is none and trial.window == calendar {
    every fault in found { not is_in_local_years(rules, fault.at) }
  }

  found.filter(fault => is_counted(rules, trial, fault.at)).min_by(fault => fault.at)
}

// A far trial's window is the years 0 to 9999 in UTC, but these faults go by the local years.
fn is_counted(rules: Rules, trial: Trial, at: Moment) -> Bool {
  (trial.window == calendar or trial.window.has(at)) and calendar.has(at + rules.offset_at(at))
}
