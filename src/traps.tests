import ./helpers { berlin_2024, instant }

fn only(year: Year) -> Span { Span { first: year, last: year } }

test "a year in Berlin has two clock changes, and month ends at local midnight" {
  expect boundaries(berlin_2024(), only(2024)).map(each => (each.trap, each.at, each.width)) == [
    (Trap.skipped_time, instant("2024-03-31T02:00:00+01:00"), 1h),
    (Trap.repeated_time, instant("2024-10-27T03:00:00+02:00"), 1h),
    (Trap.year_end, instant("2024-01-01T00:00:00+01:00"), 0s),
    (Trap.month_end, instant("2024-02-01T00:00:00+01:00"), 0s),
    (Trap.leap_day, instant("2024-03-01T00:00:00+01:00"), 24h),
    (Trap.month_end, instant("2024-04-01T00:00:00+02:00"), 0s),
    (Trap.short_month, instant("2024-05-01T00:00:00+02:00"), 0s),
    (Trap.month_end, instant("2024-06-01T00:00:00+02:00"), 0s),
    (Trap.short_month, instant("2024-07-01T00:00:00+02:00"), 0s),
    (Trap.month_end, instant("2024-08-01T00:00:00+02:00"), 0s),
    (Trap.month_end, instant("2024-09-01T00:00:00+02:00"), 0s),
    (Trap.short_month, instant("2024-10-01T00:00:00+02:00"), 0s),
    (Trap.month_end, instant("2024-11-01T00:00:00+01:00"), 0s),
    (Trap.short_month, instant("2024-12-01T00:00:00+01:00"), 0s),
    (Trap.year_end, instant("2025-01-01T00:00:00+01:00"), 0s),
  ]
}

test "the widest span has each month end once, and leap days by the Gregorian rule" {
  found = boundaries(Rules.new(0s, []), Span { first: 1, last: 9998 })
  expect found.size == 1 + 9998 * 12
  var end = instant("0001-01-01T00:00:00Z")
  for index, boundary in found[1..] {
    year = index / 12 + 1
    is_leap = year % 4 == 0 and (year % 100 != 0 or year % 400 == 0)
    lengths = [31, if is_leap { 29 } else { 28 }, 31, 30, 31, 30, 31, 31, 30, 31, 30, 31]
    days = lengths[index % 12]
    end += 24h * days
    expect boundary.at == end
    expect (boundary.trap == :short_february) == (days == 28)
    expect (boundary.trap == :leap_day) == (days == 29)
    expect (boundary.trap == :short_month) == (days == 30)
    expect (boundary.trap == :year_end) == (index % 12 == 11)
  }
}

test "a change at New Year is in the span by the local clock or by UTC" {
  rules = Rules.new(10h, [Change { at: instant("2023-12-31T20:00:00Z"), offset: 11h }])
  expect clock_changes(rules, only(each(2023, 2024))).size == 1
  expect clock_changes(rules, only(each(2022, 2025))).is_empty()
}

test "a change that keeps the offset is still a boundary" {
  at = instant("2024-06-10T00:00:00Z")
  expect clock_changes(Rules.new(1h, [Change { at, offset: 1h }]), only(2024))
    == [Boundary { trap: :same_offset, at, width: 0s }]
}

test "a leap day is tried from the day before it to the day after it" {
  leap_day = month_ends(Rules.new(0s, []), only(2024))[2]
  expect leap_day.probes(leap_day.at).has(
    instant(
      each(
        "2024-02-28T00:00:00Z",
        "2024-02-28T23:59:59.999999Z",
        "2024-02-29T12:00:00Z",
        "2024-03-02T00:00:00Z",
      )
    )
  )
}

test "a repeated hour is tried on both sides of where it starts, starts again and ends" {
  autumn = clock_changes(berlin_2024(), only(2024))[1]
  expect autumn.probes(autumn.at).has(autumn.at + each(-1h, 0s, 1h) + each(-1us, 0s, 1us))
}
