// Gives both checks so many cases that work which grew with their square would run out of time.

import caltraps { Cadence, Change, Plan, Rules, Schedule }
import ./samples { block, nth_day }

// 5,000 changes are crowded into a few days, or spread over a thousand years.
data Spread { spacing: Duration, last_year: Int, first_day: Int = 0 }

const crowded = Spread { spacing: 61s, last_year: 1970 }
const sparse = Spread { spacing: 24h * 70, last_year: 2970 }

// The clocks go forward and back by `jump`.
fn Spread.plan(self, jump: Duration) -> Plan {
  changes = List.filled_by(5_000, n => Change {
    at: nth_day(@first_day) + @spacing * n,
    offset: jump * (n % 2),
  })

  Plan.new(Rules.new(0s, changes), 1970, @last_year)
}

test "both checks cope with many cases, however they're spread and however long the answers are" {
  plan = each(crowded, sparse).plan(jump: 1h)
  length = each(1us, 24h * 1_000_000)
  expect plan.check_occurrences(at => block(at, length).end).passed()
  expect plan.check_periods(at => block(at, length)).passed()
}

test "both checks cope with a cadence among many changes" {
  plan = each(crowded, sparse).plan(jump: 0s).with_cadence(Cadence.daily(0s))
  expect plan.check_occurrences(at => block(at, 24h).end).passed()
  expect plan.check_periods(at => block(at, 24h)).passed()
}

test "a relative schedule copes with many changes" {
  plan = each(crowded, sparse).plan(jump: 1h)
  expect plan.check_occurrences(Schedule { is_relative: true }, at => at + 48h).passed()
}

// This runs out of time if each case is compared with all the others in its month, one by one.
test "a month with 5,000 changes is checked in good time" {
  in_april = Spread { ..crowded, first_day: 100 }.plan(jump: 1h)
  expect in_april.check_periods(at => block(at, 1us)).passed()
}
