// Tries relative reminders on generated zones. The reminders read the changes as they were
// supplied, and share no code with the package.

import caltraps { Change, Plan, Rules, Schedule }
import sim
import time
import ../src/helpers { NoSuchDate }
import ./clocks { Clocks }
import ./samples { plus_months }

type Minutes = Int where -26 * 60 <= it <= 26 * 60
type Offsets = Map<Minutes, Minutes> where it.size <= 4
type DayOfYear = Int where 2 <= it <= 362
type Days = Int where 1 <= it <= 31

// The clocks change around a day of 1970, and around the day whose reminders land on it.
data Drawn {
  first: Minutes,
  day: DayOfYear,
  days: Days?,  // It's none for a month.
  at_landing: Offsets,
  at_origin: Offsets,
}

fn Drawn.landing(self) -> Moment { Moment.epoch() + 24h * @day }

fn Drawn.clocks(self) -> Clocks {
  var offsets = Map<Moment, Duration>()
  for at, offset in @at_origin {
    offsets[@landing() - 24h * (@days else 30) + 1m * at] = 1m * offset
  }

  for at, offset in @at_landing { offsets[@landing() + 1m * at] = 1m * offset }
  Clocks.new(1m * @first, offsets)
}

fn Clocks.showings(self, wall: Moment) -> List<Moment> {
  readings = @changes.map(change => wall - change.offset) + [wall - @first_offset]
  Set.of(readings.filter(at => @wall(at) == wall)).keys()
}

// Whether this change is one that skips or repeats a wall time.
fn Clocks.spoils(self, change: Change, wall: Moment) -> Bool {
  (before, after) = (@wall(change.at - 1us) + 1us, @wall(change.at))
  min(before, after) <= wall < max(before, after) and @showings(wall).size != 1
}

fn later(wall: Moment, days: Days?) -> Moment {
  if days is some(count) { return wall + 24h * count }
  today = time.date(wall)
  plus_months(today, 1).start_of_day() + (wall - today.start_of_day())
}

test "a reminder passes exactly when it never fails on landing in a change's time" (drawn: Drawn) {
  clocks = drawn.clocks()
  changes = clocks.changes.filter(change => change.at >= drawn.landing() - 26h)
  if changes.is_empty() { return }
  change = changes[Sim.below(changes.size)]

  report = clocks.plan(1970).check_occurrences(Schedule { is_relative: true }, at => {
    wall = later(clocks.wall(at), drawn.days)
    if clocks.spoils(change, wall) { fail NoSuchDate {} }
    clocks.showings(wall).first_where(next => next > at) else at + 24h
  })

  // All that's drawn is in whole minutes.
  origin = change.at - 24h * (drawn.days else 30)
  ever_fails = List
    .filled_by(10 * 24 * 60, n => origin - 24h * 5 + 1m * n)
    .any(at => clocks.spoils(change, later(clocks.wall(at), drawn.days)))
  expect report.passed() != ever_fails
}

type Width = Int where 1 <= it <= 3_600_000_000

test "a reminder of so many times 24 hours is tried where it lands, however narrow the change" (
  day: DayOfYear,
  days: Days,
  micros: Width,
) {
  change = Change { at: Moment.epoch() + 24h * day + 7m, offset: 0s }
  rules = Rules.new(-3h, [Change { at: change.at - 12h, offset: 1us * micros }, change])
  report = Plan.new(rules, 1970, 1970).check_occurrences(Schedule { is_relative: true }, at => {
    next = at + 24h * days
    if change.at - 1us * micros <= next < change.at + 1us * micros { none } else { next }
  })

  expect not report.passed()
}
