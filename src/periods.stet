// Checks that a function's periods tile time, and start and end when they're due.

import ./cadences { Cadence }
import ./cases { Case }
import ./comparison
import ./due { is_in_local_years, is_right_ahead, is_right_behind, is_wrong_ahead, is_wrong_behind }
import ./faults { Fault, Period, Trial, calendar }
import ./gaps
import ./punctuality
import ./rules { Rules, tick }
import ./sampling
import ./timetables { Timetable }
import ./trials { TrialRecord }

type Answer = sampling.Answer<Period>

pub fn judge<E: Shown>(
  trial: Trial,
  timetable: Timetable? = none,
  period_of: fn(Moment) -> Period fails E,
) -> TrialRecord {
  spec probes = punctuality.with_due_probes(trial, timetable).probes

  // No gap or overlap at either end of a probe's period gets through.
  claim if result.outcome is not :failed(_) {
    every at in probes { meets_neighbors(at, trial.window, period_of) }
  }

  // Every answer is judged: it holds its instant, and it overlaps no other.
  claim if result.outcome is not :failed(_) {
    every sampling.ask_once<Period>(at, _) returned a { a.start <= at < a.end }
  }

  claim if result.outcome is not :failed(_) {
    every sampling.ask_once<Period>(_, _) returned a {
      every sampling.ask_once<Period>(_, _) returned b {
        a == b or a.end <= b.start or b.end <= a.start
      }
    }
  }

  claim every at in probes { sampling.ask_once(at: at) called }

  // No start or end that's missed or not due gets through a far trial.
  claim if result.outcome is not :failed(_)
      and trial.window == calendar
      and timetable is some(given) {
    every at: Moment {
      if punctuality.is_asked(trial, given, at) {
        keeps_cadence(at, given.rules, given.cadence, period_of)
      }
    }
  }

  // There's no false alarm.
  claim every fault: Fault {
    if result.has_found(fault) {
      is_real(fault, period_of)
        or (timetable is some(given)
          and breaks_cadence(fault, given.rules, given.cadence, period_of))
    }
  }

  // Every period that the trial was given is kept, for its check to hold gaps against.
  claim every sampling.ask_once<Period>(_, _) returned given {
    gaps.is_within(given, result.seen.stretches)
  }

  full_trial = punctuality.with_due_probes(trial, timetable)
  answers = sampling.gather(full_trial, period_of, edges) catch cut {
    return gaps.record(cut.answers, cut.fault)
  }

  // Each probe's period has an answer just before its start, and one at its end.
  prove every at in full_trial.probes {
    period = period_of(at)
    if trial.window.start < period.start <= trial.window.end {
      sampling.sides(period.start, trial.window).has(period.start - 1us)
        and sampling.is_answered(answers, period.start - 1us)
    }
  }

  prove every at in full_trial.probes {
    period = period_of(at)
    if trial.window.start <= period.end < trial.window.end {
      sampling.sides(period.end, trial.window).has(period.end)
        and sampling.is_answered(answers, period.end)
    }
  }

  if tiling_fault(answers) is some(fault) { return gaps.record(answers, fault) }
  if timetable is some(due) and cadence_fault(answers, trial, due) is some(fault) {
    return gaps.record(answers, fault)
  }

  gaps.record(answers, none)
}

fn cadence_fault(answers: [Answer], trial: Trial, timetable: Timetable) -> Fault? {
  claim if result is some(fault) {
    any answer in answers { is_wrong(answer, timetable.rules, timetable.cadence, fault) }
  }

  claim if result is none and trial.window == calendar {
    every answer in answers { is_right(answer, timetable.rules, timetable.cadence) }
  }

  var found = List<Fault>()
  for answer in answers {
    invariant every fault in found {
      if is_in_local_years(timetable.rules, fault.at) {
        any other in answers { is_wrong(other, timetable.rules, timetable.cadence, fault) }
      }
    }

    (given, due) = (answer.value, timetable.period_at(answer.at))
    if punctuality.fault_behind(given.start, due.start) is some(fault) { found.push(fault) }
    if punctuality.fault_ahead(given.end, due.end) is some(fault) { found.push(fault) }
  }

  punctuality.earliest(timetable.rules, trial, found)
}

// Trials that each passed may still have been given periods that overlap one another's.
pub fn find_fault_between<E: Shown>(
  cases: [Case],
  period_of: fn(Moment) -> Period fails E,
) -> Fault? {
  claim if result is some(fault) {
    is_real(fault, period_of) and fault.problem is not :gap(_, _)
  }

  comparison.first_fault(cases, period_of, edges, covers, tiling_fault, forget_before)
}

// Three periods before the horizon are enough: for a later probe's period and its neighbor to reach
// past all three, they would have to overlap one.
fn forget_before(edit answers: List<Answer>, horizon: Moment) {
  claim every answer in answers { (old answers).has(answer) }

  answers.dedup_by(answer => answer.value)
  past = answers.partition_point(answer => answer.at < horizon)
  answers.remove_range(0, max(past - 3, 0))
}

fn edges(period: Period) -> List<Moment> { [period.start, period.end] }
fn covers(answer: Answer, at: Moment) -> Bool { answer.value.has(at) }

// The instant is in its period, and the periods before and after that meet it exactly, as far as
// the window shows them.
pub spec fn meets_neighbors<E>(
  at: Moment,
  window: Period,
  period_of: fn(Moment) -> Period fails E,
) -> Bool {
  period_of(at) returns period
    and period.start <= at < period.end
    and (if window.start < period.start <= window.end {
      period_of(period.start - 1us) returns previous and previous.end == period.start
    })
    and (if window.start <= period.end < window.end {
      period_of(period.end) returns next and next.start == period.end
    })
}

// The function really fails to tile as a fault says, or breaks the cadence if there is one.
pub spec fn is_true_alarm<E>(
  fault: Fault,
  rules: Rules,
  cadence: Cadence?,
  period_of: fn(Moment) -> Period fails E,
) -> Bool {
  is_real(fault, period_of)
    or (cadence is some(given) and breaks_cadence(fault, rules, given, period_of))
}

// The function really does what a fault says, which one that tiles time never would.
pub spec fn is_real<E>(fault: Fault, period_of: fn(Moment) -> Period fails E) -> Bool {
  opaque
  at = fault.at
  match fault.problem {
    :failed(_) => period_of(at) fails
    :outside(given) =>
      period_of(at) returns period and period == given and not (given.start <= at < given.end)
    :gap(a, b) => period_of(at) returns period
      and not (period.start <= at < period.end)
      and a.end == at
      and at < b.start
      and are_consecutive(a, b, period_of)
    :overlap(a, b) => a != b
      and a.start <= at < a.end
      and b.start <= at < b.end
      and is_given(a, period_of)
      and is_given(b, period_of)
    :no_occurrence | :not_advancing(_) | :changed(_, _) | :missed(_) | :not_due(_) => false
  }
}

// The instant's period runs from the last due instant to the next.
pub spec fn keeps_cadence<E>(
  at: Moment,
  rules: Rules,
  cadence: Cadence,
  period_of: fn(Moment) -> Period fails E,
) -> Bool {
  opaque
  period_of(at) returns value and is_right(Answer { at, value }, rules, cadence)
}

// The function really misses an instant, or gives one that isn't due, as a fault says.
spec fn breaks_cadence<E>(
  fault: Fault,
  rules: Rules,
  cadence: Cadence,
  period_of: fn(Moment) -> Period fails E,
) -> Bool {
  opaque
  any at: Moment {
    period_of(at) returns value and is_wrong(Answer { at, value }, rules, cadence, fault)
  }
}

spec fn is_right(answer: Answer, rules: Rules, cadence: Cadence) -> Bool {
  is_right_behind(rules, cadence, answer.at, answer.value.start)
    and is_right_ahead(rules, cadence, answer.at, answer.value.end)
}

spec fn is_wrong(answer: Answer, rules: Rules, cadence: Cadence, fault: Fault) -> Bool {
  is_wrong_behind(rules, cadence, answer.at, answer.value.start, fault)
    or is_wrong_ahead(rules, cadence, answer.at, answer.value.end, fault)
}

spec fn is_given<E>(period: Period, period_of: fn(Moment) -> Period fails E) -> Bool {
  any at: Moment { period_of(at) returns given and given == period }
}

// The function goes straight from one period to the other, with none between them.
spec fn are_consecutive<E>(a: Period, b: Period, period_of: fn(Moment) -> Period fails E) -> Bool {
  any at: Moment {
    period_of(at - 1us) returns previous
      and previous == a
      and period_of(at) returns next
      and next == b
  }
}

fn tiling_fault(answers: [Answer]) -> Fault? {
  proved require every i in 1..answers.size { answers[i - 1].at <= answers[i].at }
  claim (result is none) == is_tiling(answers)

  // No gap gets through: the periods on the two sides of an end meet there exactly.
  claim if result is none {
    every a in answers {
      every b in answers {
        (if b.at == a.value.end { b.value.start == a.value.end })
          and (if b.at.micros() == a.value.start.micros() - 1 { b.value.end == a.value.start })
      }
    }
  }

  for index, answer in answers {
    invariant is_tiling(answers[..index])

    if index > 0 and overlap(answers[index - 1].value, answer.value) is some(fault) { return fault }

    if not answer.value.has(answer.at) {
      return Fault { at: answer.at, problem: :outside(answer.value) }
    }
  }

  none
}

// Each instant is in its period, and any two periods are the same or share no time.
spec fn is_tiling(answers: [Answer]) -> Bool {
  every a in answers {
    a.value.start <= a.at < a.value.end and every b in answers {
      a.value == b.value or a.value.end <= b.value.start or b.value.end <= a.value.start
    }
  }
}

fn overlap(earlier: Period, later: Period) -> Fault? {
  start = max(earlier.start, later.start)
  if earlier == later or start >= min(earlier.end, later.end) { return none }
  Fault { at: start, problem: :overlap(earlier, later) }
}
