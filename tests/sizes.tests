// Gives both checks so many cases that work which grew with their square would run out of time.

import caltraps { Cadence, Change, Period, Plan, Rules, Schedule }

test "both checks cope with many cases, however they're spread and however long the answers are" {
  (spacing, last_year) = each((61s, 1970), (24h * 70, 2970))
  changes =
    List.filled_by(5_000, n => Change { at: Moment.epoch() + spacing * n, offset: 1h * (n % 2) })
  plan = Plan.new(Rules.new(0s, changes), 1970, last_year)
  length = each(1us, 24h * 1_000_000)
  expect plan.check_occurrences(at => at.round_down(length) + length).passed()
  expect plan
    .check_periods(at => {
      start = at.round_down(length)
      Period { start, end: start + length }
    })
    .passed()
}

test "both checks cope with a cadence among many changes" {
  (spacing, last_year) = each((61s, 1970), (24h * 70, 2970))
  changes = List.filled_by(5_000, n => Change { at: Moment.epoch() + spacing * n, offset: 0s })
  (plan, cadence) = (Plan.new(Rules.new(0s, changes), 1970, last_year), Cadence.daily(0s))
  expect plan.with_cadence(cadence).check_occurrences(at => at.round_down(24h) + 24h).passed()
  expect plan.with_cadence(cadence)
    .check_periods(at => Period { start: at.round_down(24h), end: at.round_down(24h) + 24h })
    .passed()
}

test "a relative schedule copes with many changes" {
  (spacing, last_year) = each((61s, 1970), (24h * 70, 2970))
  changes =
    List.filled_by(5_000, n => Change { at: Moment.epoch() + spacing * n, offset: 1h * (n % 2) })
  plan = Plan.new(Rules.new(0s, changes), 1970, last_year)
  expect plan.check_occurrences(Schedule { is_relative: true }, at => at + 48h).passed()
}
