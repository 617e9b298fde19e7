// Aims a relative schedule at a clock change, from the instants whose answers would land on it.
//
// The user doesn't say how far ahead they land. So a survey first asks from every distance, and its
// answers give the Landing from which each change and its control are then tried.

import time
import ./cases { Case }
import ./faults { Fault, Period, Trial }
import ./occurrences { Schedule, advance_fault, advances, is_real }
import ./rules { Rules, tick }
import ./sampling { Answer }
import ./traps { Boundary, around, probe_spacing }

// How far ahead a relative schedule's answers land.
pub type Distance = days(Int) | month

// No month is longer, so a month from now is always some number of days up to this.
const max_days = 31

pub data Landing { rules: Rules, distance: Distance }

// What came of asking a relative schedule from each of the 31 days before each clock change. The
// landing is none unless its answers show how far ahead they land.
pub data Survey { landing: Landing? = none, first_fault: Fault? = none }

// Every distance is tried, so that a wrong guess at the schedule's own can't let it pass.
pub fn survey<E: Shown>(
  rules: Rules,
  cases: [Case],
  schedule: Schedule,
  next_after: fn(Moment) -> Moment? fails E,
) -> Survey {
  claim if result.landing is not none { schedule.is_relative }
  claim if result.first_fault is some(fault) { is_real(fault, schedule, next_after) }
  claim if result.first_fault is none and schedule.is_relative {
    every case in cases {
      every days in 1..32 {
        survives_landing(rules, case.boundary, days, schedule, next_after)
      }
    }
  }

  if not schedule.is_relative { return Survey {} }

  var poll = Poll {}, first_fault: Fault? = none
  for index, case in cases {
    invariant if first_fault is none {
      every done in cases[..index] {
        every days in 1..32 {
          survives_landing(rules, done.boundary, days, schedule, next_after)
        }
      }
    }

    if not case.boundary.trap.is_clock_change() { continue }
    for days in 1..max_days + 1 {
      invariant if first_fault is none {
        every done in 1..days {
          survives_landing(rules, case.boundary, done, schedule, next_after)
        }
      }

      trial = trial_from(rules, case.boundary, days)
      answers = sampling.gather(trial, next_after, _ => []) catch cut {
        if first_fault is none { first_fault = cut.fault }
        continue
      }

      if first_fault is none { first_fault = advance_fault(answers, schedule) }
      for answer in answers {
        if answer.value is some(next) { poll.add(rules, answer.at, next) }
      }
    }
  }

  Survey { landing: poll.distance().map(distance => Landing { rules, distance }), first_fault }
}

// Asks from the instants whose answers would land on a clock change, or on its control, whichever
// `center` is. It's none if there are no such instants, as for a month before 30 March.
pub fn Landing.trial(self, boundary: Boundary, center: Moment) -> Trial? {
  if not boundary.trap.is_clock_change() { return none }

  probes = match @distance {
    :days(days) => origins(@rules, boundary, center, days)

    // A day that the next month lacks is left to its month end, which is the likelier cause.
    :month => [28, 29, 30, 31].flat_map(days => {
      origins(@rules, boundary, center, days).filter(at => {
        wall = at + @rules.offset_at(at)
        time.date(wall).day == time.date(wall + 24h * days).day
      })
    })
  }

  if probes.is_empty() { none } else { asking_only(probes, center) }
}

// Asks from the instants that are some days before a clock change, whatever the distance is.
fn trial_from(rules: Rules, boundary: Boundary, days: Int) -> Trial {
  claim every at: Moment {
    if lands_in(rules, boundary.at, days, at) {
      any probe in result.probes { lands_in(rules, boundary.at, days, probe) }
    }
  }

  asking_only(origins(rules, boundary, boundary.at, days), boundary.at)
}

// The window is empty, since the days where the answers land have trials of their own.
fn asking_only(probes: [Moment], center: Moment) -> Trial {
  nowhere = Period { start: center, end: center }
  Trial { probes: probes.sorted(), days: nowhere, window: nowhere }
}

// Lists instants that are some days before the local times that a change skips or repeats, or the
// same times on its control's day. They take in both ends of those times, and each half hour.
fn origins(rules: Rules, boundary: Boundary, center: Moment, days: Int) -> List<Moment> {
  claim every at: Moment {
    if center == boundary.at and lands_in(rules, center, days, at) {
      any probe in result { lands_in(rules, center, days, probe) }
    }
  }

  jump = rules.offset_at(boundary.at) - rules.offset_at(boundary.at - tick)
  wall = center + rules.offset_at(center - tick) - 24h * days

  // A schedule may count days of 24 hours, and not go by the local clock.
  var found = around(center - 24h * days)
  runs = rules.runs_showing(min(wall, wall + jump), max(wall, wall + jump))
  for index, (first, last) in runs {
    invariant every done in runs[..index] { found.has(done.0) }

    found.append(around(first) + around(last))
    for step in 1..=(last - first) / probe_spacing { found.push(first + probe_spacing * step) }
  }

  found
}

// Tells a schedule's distance from its answers, since the user doesn't give it.
type Poll { answers: Int = 0, votes: Map<Distance, Int> = Map() }

// One answer can fit several distances: a month, some local dates, or some days of 24 hours.
fn Poll.add(edit self, rules: Rules, at: Moment, next: Moment) {
  (today, then) = (rules.date_at(at), rules.date_at(next))
  var fits: List<Int> = [time.days_between(today, then)]
  if (next - at) % 24h == 0s { fits.push_unique((next - at) / 24h) }

  @answers += 1
  for days in fits {
    if 1 <= days <= max_days { @votes.increment(:days(days)) }
  }

  if today.plus_months(1) == then { @votes.increment(:month) }
}

// The distance that the most answers fit, if that's over half of them.
fn Poll.distance(self) -> Distance? {
  best = try @votes.entry_list().max_by(entry => entry.value)
  if best.value > @answers / 2 { best.key } else { none }
}

// If any instants are this many days before the times that a clock change skips or repeats, the
// function has a sound answer for one of them.
pub spec fn survives_landing<E>(
  rules: Rules,
  boundary: Boundary,
  days: Int,
  schedule: Schedule,
  next_after: fn(Moment) -> Moment? fails E,
) -> Bool {
  opaque
  if boundary.trap.is_clock_change() and any at: Moment { lands_in(rules, boundary.at, days, at) } {
    any at: Moment {
      lands_in(rules, boundary.at, days, at)
        and next_after(at) returns value
        and advances(Answer { at, value }, schedule)
    }
  }
}

// Whether an instant's local time, some days on, is one that a change skips or repeats.
spec fn lands_in(rules: Rules, change: Moment, days: Int, at: Moment) -> Bool {
  (before, after) = (change + rules.offset_at(change - 1us), change + rules.offset_at(change))
  time.min_millis <= change.ms() <= time.max_millis
    and 1 <= days <= 31
    and min(before, after) <= at + rules.offset_at(at) + 24h * days < max(before, after)
}
