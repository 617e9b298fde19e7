// Checks that a function's occurrences advance, and come when they're due.

import ./cadences { Cadence }
import ./cases { Case }
import ./comparison
import ./due { is_due, is_right_ahead, is_wrong_ahead }
import ./faults { Fault, Outcome, Period, Problem, Trial, calendar }
import ./punctuality
import ./rules { Rules }
import ./sampling
import ./timetables { Timetable }

// What a next-occurrence function is meant to do.
pub data Schedule {
  // A relative schedule, such as "a month from now", counts from the instant that it's given. Any
  // other, such as "daily at 9", has to give the same answer until that occurrence has come.
  is_relative: Bool = false,
  // From this instant on, the function may say that there are no more occurrences.
  ends: Moment? = none,
}

type Answer = sampling.Answer<Moment?>

pub fn judge<E: Shown>(
  trial: Trial,
  schedule: Schedule,
  timetable: Timetable? = none,
  next_after: fn(Moment) -> Moment? fails E,
) -> Outcome {
  // No occurrence that fails to advance gets through, at a probe or at the occurrence after it.
  claim if result is not :failed(_) {
    every at in trial.probes { advances_twice(at, trial.window, schedule, next_after) }
  }

  claim if result is :passed {
    every at in trial.probes {
      next_after(at) returns value and value is some(next) and next > at
    }
  }

  // Every answer is judged.
  claim if result is not :failed(_) {
    every sampling.ask_once<Moment?>(at, _) returned value {
      if value is some(next) { next > at }
    }
  }

  claim every at in trial.probes { sampling.ask_once(at: at) called }

  // No occurrence that's missed or not due gets through a far trial.
  claim if result is not :failed(_) and trial.window == calendar and timetable is some(given) {
    every at: Moment {
      if punctuality.is_asked(trial, given, at) {
        keeps_cadence(at, given.rules, given.cadence, next_after)
      }
    }
  }

  // There's no false alarm.
  claim if result is :failed(fault) {
    is_real(fault, schedule, next_after)
      or (timetable is some(given)
        and breaks_cadence(fault, given.rules, given.cadence, next_after))
  }

  full_trial = punctuality.with_due_probes(trial, timetable)
  answers = sampling.gather(full_trial, next_after, edges) catch cut { return :failed(cut.fault) }

  // Each probe's occurrence has an answer of its own.
  prove every at in trial.probes {
    if next_after(at) is some(due) and trial.window.start <= due < trial.window.end {
      sampling.sides(due, trial.window).has(due) and sampling.is_answered(answers, due)
    }
  }

  if advance_fault(answers, schedule) is some(fault) { return :failed(fault) }
  if timetable is some(due) and cadence_fault(answers, trial, due) is some(fault) {
    return :failed(fault)
  }

  if answers.any(answer => answer.value is none) { :ran_out } else { :passed }
}

fn cadence_fault(answers: [Answer], trial: Trial, timetable: Timetable) -> Fault? {
  claim if result is some(fault) {
    any answer in answers {
      answer.value is some(next)
        and is_wrong_ahead(timetable.rules, timetable.cadence, answer.at, next, fault)
    }
  }

  claim if result is none and trial.window == calendar {
    every answer in answers {
      if answer.value is some(next) {
        is_right_ahead(timetable.rules, timetable.cadence, answer.at, next)
      }
    }
  }

  found = answers.filter_map(answer => {
    punctuality.fault_ahead(try answer.value, timetable.period_at(answer.at).end)
  })

  punctuality.earliest(timetable.rules, trial, found)
}

// Trials that each passed may still have been told of different occurrences for the same time.
pub fn find_fault_between<E: Shown>(
  cases: [Case],
  schedule: Schedule,
  next_after: fn(Moment) -> Moment? fails E,
) -> Fault? {
  claim if result is some(fault) { is_real(fault, schedule, next_after) }

  if schedule.is_relative { return none }

  comparison.first_fault(
    cases,
    next_after,
    edges,
    covers,
    answers => advance_fault(answers, schedule),
    forget_before,
  )
}

// The answers agree, so the last one before the horizon holds the only promise that can still be
// pending there.
fn forget_before(edit answers: List<Answer>, horizon: Moment) {
  claim every answer in answers { (old answers).has(answer) }

  answers.dedup()
  past = answers.partition_point(answer => answer.at < horizon)
  answers.remove_range(0, max(past - 1, 0))
}

// The next occurrence is later than the instant, and if it's in the window, the one after that is
// later still. There may be none only once the schedule has ended.
pub spec fn advances_twice<E>(
  at: Moment,
  window: Period,
  schedule: Schedule,
  next_after: fn(Moment) -> Moment? fails E,
) -> Bool {
  next_after(at) returns value
    and advances(Answer { at, value }, schedule)
    and (if value is some(due) and window.start <= due < window.end {
      next_after(due) returns following and advances(Answer { at: due, value: following }, schedule)
    })
}

// The function really breaks its schedule as a fault says, or the cadence if there is one.
pub spec fn is_true_alarm<E>(
  fault: Fault,
  rules: Rules,
  cadence: Cadence?,
  schedule: Schedule,
  next_after: fn(Moment) -> Moment? fails E,
) -> Bool {
  is_real(fault, schedule, next_after)
    or (cadence is some(given) and breaks_cadence(fault, rules, given, next_after))
}

// The function really does what a fault says, which one that keeps to its schedule never would.
pub spec fn is_real<E>(
  fault: Fault,
  schedule: Schedule,
  next_after: fn(Moment) -> Moment? fails E,
) -> Bool {
  at = fault.at
  match fault.problem {
    :failed(_) => next_after(at) fails
    :no_occurrence => next_after(at) returns none
      and (not advances(Answer { at, value: none }, schedule)
        or any due: Moment { is_pending(due, at, schedule, next_after) })
    :not_advancing(next) => next_after(at) returns value and value == next and next <= at
    :changed(due, next) => next_after(at) returns value
      and value == next
      and next != due
      and is_pending(due, at, schedule, next_after)
    :outside(_) | :gap(_, _) | :overlap(_, _) | :missed(_) | :not_due(_) => false
  }
}

// The next occurrence, if there is one, is the first due instant.
pub spec fn keeps_cadence<E>(
  at: Moment,
  rules: Rules,
  cadence: Cadence,
  next_after: fn(Moment) -> Moment? fails E,
) -> Bool {
  opaque
  next_after(at) returns value
    and (if value is some(next) { is_right_ahead(rules, cadence, at, next) })
}

// The function really misses an instant, or gives one that isn't due, as a fault says.
spec fn breaks_cadence<E>(
  fault: Fault,
  rules: Rules,
  cadence: Cadence,
  next_after: fn(Moment) -> Moment? fails E,
) -> Bool {
  opaque
  any at: Moment {
    next_after(at) returns value
      and value is some(next)
      and is_wrong_ahead(rules, cadence, at, next, fault)
  }
}

// After this instant, an occurrence is due by the end or has been promised. Nothing is said of the
// time before the search for due instants starts.
pub spec fn is_owed<E>(
  at: Moment,
  rules: Rules,
  cadence: Cadence,
  end: Moment,
  next_after: fn(Moment) -> Moment? fails E,
) -> Bool {
  at < timetables.horizon.start or any due: Moment {
    (at < due <= end and is_due(rules, cadence, due))
      or is_pending(due, at, Schedule {}, next_after)
  }
}

// An occurrence has been promised by now, and hasn't come yet.
spec fn is_pending<E>(
  due: Moment,
  now: Moment,
  schedule: Schedule,
  next_after: fn(Moment) -> Moment? fails E,
) -> Bool {
  not schedule.is_relative
    and now < due
    and any at: Moment { at <= now and next_after(at) returns value and value == due }
}

fn edges(next: Moment?) -> List<Moment> {
  if next is some(at) { [at] } else { [] }
}

fn covers(answer: Answer, at: Moment) -> Bool {
  answer.value is some(due) and answer.at <= at < due
}

pub fn advance_fault(answers: [Answer], schedule: Schedule) -> Fault? {
  claim (result is none)
    == ((every answer in answers { advances(answer, schedule) })
      and (schedule.is_relative
        or every i in 1..answers.size { keeps_promise(answers[i - 1], answers[i]) }))

  // A loop that waits for each of these occurrences never spins on the spot or goes back.
  claim if result is none {
    every answer in answers {
      if answer.value is some(next) { next > answer.at }
    }
  }

  // A fault is one answer's own.
  claim if result is some(fault) {
    any i, answer in answers {
      answer.at == fault.at
        and problem_with(
          answer,
          if i > 0 and not schedule.is_relative { answers[i - 1].value } else { none },
          schedule,
        ) == fault.problem
    }
  }

  for index, answer in answers {
    promised = if index > 0 and not schedule.is_relative { answers[index - 1].value } else { none }
    if problem_with(answer, promised, schedule) is some(problem) {
      return Fault { at: answer.at, problem }
    }
  }

  none
}

fn problem_with(answer: Answer, promised: Moment?, schedule: Schedule) -> Problem? {
  pending = if promised is some(due) and answer.at < due { promised } else { none }
  next = answer.value else {
    is_over = pending is none and schedule.ends is some(end) and answer.at >= end
    return if is_over { none } else { :no_occurrence }
  }

  if next <= answer.at { return :not_advancing(next) }
  if pending is some(due) and next != due { return :changed(due, next) }
  none
}

pub spec fn advances(answer: Answer, schedule: Schedule) -> Bool {
  match answer.value {
    some(next) => next > answer.at
    none => schedule.ends is some(end) and end <= answer.at
  }
}

spec fn keeps_promise(earlier: Answer, later: Answer) -> Bool {
  if earlier.value is some(due) and later.at < due { later.value == due } else { true }
}
