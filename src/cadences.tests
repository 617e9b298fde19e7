import time { Date, YearMonth }

test "a time that's negative, or 24 hours or more, is refused" {
  given = each(-1us, 24h, 25h)
  expect Cadence.daily(given) fails error and error == :time_out_of_range(given)
  expect Cadence.weekly(:monday, given) fails :time_out_of_range(_)
  expect Cadence.monthly(1, given) fails :time_out_of_range(_)

  allowed = each(0s, 24h - 1us)
  expect Cadence.daily(allowed).time_of_day == allowed
}

test "a day or a month that's out of range is refused" {
  (day, month) = each((0, 0), (32, 13), (-1, -1))
  expect Cadence.monthly(day, 9h) fails bad_day and bad_day == :day_out_of_range(day)
  expect Cadence.monthly(1, 9h, [1, month]) fails bad_month
    and bad_month == :month_out_of_range(month)
}

test "a cadence with no dates is refused" {
  expect Cadence.monthly(1, 9h, [], each(MissingDay.all)) fails :no_dates
  expect Cadence.monthly(30, 9h, [2], :omit) fails :no_dates
  expect Cadence.monthly(31, 9h, [2, 4, 6, 9, 11], :omit) fails :no_dates
}

test "each refusal gives its reason" {
  errors: List<CadenceError> = [
    :time_out_of_range(24h),
    :day_out_of_range(32),
    :month_out_of_range(13),
    :no_dates,
  ]
  expect errors.map(error => "{error}") == [
    "a time of day of 86400s is negative, or 24 hours or more",
    "32 isn't a day of the month, from 1 to 31",
    "13 isn't a month, from 1 to 12",
    "the cadence has no dates, since no month with that day is chosen",
  ]
}

fn dates_in(cadence: Cadence, year: time.Year) -> List<Date> {
  Date { year, month: 1, day: 1 }.through(Date { year, month: 12, day: 31 })
    .filter(date => cadence.falls_on(date.day_number()))
}

test "a daily cadence has every date, and a weekly one has every seventh" {
  expect dates_in(Cadence.daily(0s), 2024).size == 366

  // That year began on a Monday.
  weekday = each(Weekday.all)
  expect dates_in(Cadence.weekly(weekday, 0s), 2024) == dates_in(Cadence.daily(0s), 2024)
    .filter(date => (date.day_of_year() - 1) % 7 == Int(weekday))
}

test "each chosen month gives its day, or what stands in for it" {
  months: List<Int> = each([1, 2, 3, 4, 5, 6, 7, 8, 9, 10, 11, 12], [12, 2, 2], [1, 4, 7, 10])
  (year, missing) = (each(0, 1900, 1969, 2000, 2024, 2025, 9999), each(MissingDay.all))
  for day in 1..=31 {
    var expected = List<Date>()
    for month in 1..=12 {
      if not months.has(month) { continue }
      last = YearMonth { year, month }.last_day()
      stand_in: Date? = match missing {
        :last_day => last
        :next_first => last.plus_days(1)
        :omit => none
      }

      if (Date.of(year, month, day) else stand_in) is some(date) { expected.push(date) }
    }

    expect dates_in(Cadence.monthly(day, 0s, months, missing), year) == expected
  }
}

test "a cadence may have dates only in leap years, or only stand-ins" {
  leap_days = Cadence.monthly(29, 0s, [2], :omit)
  expect [2000, 2023, 2024, 2100].map(year => dates_in(leap_days, year).size) == [1, 0, 1, 0]
  expect "{dates_in(Cadence.monthly(30, 0s, [2]), 2025)}" == "[2025-02-28]"
}

test "dates go on past both ends of the calendar" {
  expect Cadence.monthly(1, 0s, [1])
    .falls_on(Date { year: 9999, month: 12, day: 31 }.day_number() + 1)
  expect Cadence.monthly(31, 0s, [12]).falls_on(Date { year: 0, month: 1, day: 1 }.day_number() - 1)
}
