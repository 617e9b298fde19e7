test "a span that's backward or off the calendar is refused" {
  (first, last) = each((2025, 2024), (0, 2024), (2024, 9999))
  expect Plan.new(Rules.new(0s, []), first, last) fails InvalidSpan { .. }
}

test "the first and last years have all their cases and controls" {
  year = each(1, 9998)
  plan = Plan.new(Rules.new(each(-26h, 26h), []), year, year)
  expect plan.cases.size == 13
  expect plan.cases.all(case => case.near_control is not none and case.far_control is not none)
}
