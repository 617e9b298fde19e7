// Says on which dates, and at what local time, something is meant to come.

import time

pub type Weekday = monday | tuesday | wednesday | thursday | friday | saturday | sunday

// What's due when a chosen month lacks the day.
pub type MissingDay = last_day | next_first | omit

// What's due when the clock never shows the time.
pub type SkippedTime =
  | shift  // The time is read with the offset from before the first jump past it.
  | jump   // The instant of that jump.
  | omit

// What's due when the clock shows the time more than once.
pub type RepeatedTime = first | last | each

type Dates = daily | weekly(Weekday) | monthly(DayOfMonth)

data DayOfMonth { day: Int, months: List<Int>, missing: MissingDay }

pub type Cadence {
  dates: Dates,
  pub readonly time_of_day: Duration,
  pub readonly skipped: SkippedTime,
  pub readonly repeated: RepeatedTime,
}
  claim 0s <= @time_of_day < 24h

pub type CadenceError =
  | time_out_of_range(Duration)
  | day_out_of_range(Int)
  | month_out_of_range(Int)
  | no_dates

pub CadenceError is Shown {
  fn text(self) -> Text {
    match self {
      :time_out_of_range(given) => "a time of day of {given} is negative, or 24 hours or more"
      :day_out_of_range(day) => "{day} isn't a day of the month, from 1 to 31"
      :month_out_of_range(month) => "{month} isn't a month, from 1 to 12"
      :no_dates => "the cadence has no dates, since no month with that day is chosen"
    }
  }
}

// `time_of_day` is what the local clock shows, counted from 00:00.
pub fn Cadence.daily(
  time_of_day: Duration,
  skipped: SkippedTime = :shift,
  repeated: RepeatedTime = :first,
) -> Cadence fails CadenceError {
  claim succeeds == (0s <= time_of_day < 24h)

  on_dates(:daily, time_of_day, skipped, repeated)
}

pub fn Cadence.weekly(
  weekday: Weekday,
  time_of_day: Duration,
  skipped: SkippedTime = :shift,
  repeated: RepeatedTime = :first,
) -> Cadence fails CadenceError {
  claim succeeds == (0s <= time_of_day < 24h)

  on_dates(:weekly(weekday), time_of_day, skipped, repeated)
}

// January is month 1.
pub fn Cadence.monthly(
  day: Int,
  time_of_day: Duration,
  months: [Int] = [1, 2, 3, 4, 5, 6, 7, 8, 9, 10, 11, 12],
  missing: MissingDay = :last_day,
  skipped: SkippedTime = :shift,
  repeated: RepeatedTime = :first,
) -> Cadence fails CadenceError {
  claim succeeds
    == (0s <= time_of_day < 24h
      and 1 <= day <= 31
      and (every month in months { 1 <= month <= 12 })
      and any month in months { missing != :omit or day <= time.month_length(2024, month) })

  if not (1 <= day <= 31) { fail :day_out_of_range(day) }
  if months.first_where(month => not (1 <= month <= 12)) is some(month) {
    fail :month_out_of_range(month)
  }

  if not months.any(month => missing != :omit or day <= time.days_in_month(leap_year, month)) {
    fail :no_dates
  }

  on_dates(:monthly(DayOfMonth { day, months, missing }), time_of_day, skipped, repeated)
}

// Each month is at its longest in such a year.
const leap_year = 2000

fn on_dates(
  take dates: Dates,
  time_of_day: Duration,
  skipped: SkippedTime,
  repeated: RepeatedTime,
) -> Cadence fails CadenceError {
  if not (0s <= time_of_day < 24h) { fail :time_out_of_range(time_of_day) }
  Cadence { dates, time_of_day, skipped, repeated }
}

// Whether a local date is one of the cadence's. Days are counted from 1 January 1970.
internal fn Cadence.falls_on(self, day_number: Int) -> Bool {
  match @dates {
    :daily => true
    :weekly(weekday) => like_date(day_number).weekday() == Int(weekday) + 1
    :monthly(chosen) => chosen.falls_on(like_date(day_number))
  }
}

fn DayOfMonth.falls_on(self, date: time.Date) -> Bool {
  if date.day == @day { return @months.has(date.month) }
  match @missing {
    :last_day =>
      date.day == time.days_in_month(date.year, date.month) and @is_lacking(date.year, date.month)
    // December lacks no day, so none moves into January.
    :next_first => date.day == 1 and date.month > 1 and @is_lacking(date.year, date.month - 1)
    :omit => false
  }
}

fn DayOfMonth.is_lacking(self, year: Int, month: time.Month) -> Bool {
  @months.has(month) and time.days_in_month(year, month) < @day
}

// Dates and weekdays come round again every 400 years.
const days_in_cycle = 146_097

// Returns a date that differs from a day's own only by whole cycles. A Date stops at the years 0
// and 9999, but what's due just before or after an instant in those years may lie beyond them.
fn like_date(day_number: Int) -> time.Date {
  time.Date.from_day_number(day_number.floor_mod(days_in_cycle))
}
