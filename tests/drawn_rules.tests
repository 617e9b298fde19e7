// Tries a plan's cases on generated zones. The judge reads the changes as they were supplied, and
// shares no code with the package.

import caltraps { Boundary, Change, Trap }
import time
import ./clocks { Clocks }

type Year = Int where 1 <= it <= 9998
type Month = Int where 0 <= it <= 24
type Minutes = Int where -26 * 60 <= it <= 26 * 60
type Days = Int where 1 <= it <= 20
type Repeats = Int where 1 <= it <= 100

// The clocks change near the start of a month, and then back and forth every few days.
data Burst { month: Month, shift: Minutes, offset: Minutes, spacing: Days, repeats: Repeats }

fn draw(year: Year, usual: Minutes, bursts: [Burst]) -> Clocks {
  var offsets = Map<Moment, Duration>()
  for burst in bursts {
    month = time.YearMonth { year: year - 1, month: 12 }.plus_months(burst.month)
      else panic("the calendar has a year on each side of a span")
    start = month.first_day().start_of_day() + 1m * burst.shift
    for turn in 0..burst.repeats {
      offsets[start + 24h * burst.spacing * turn] = 1m
        * if turn % 2 == 0 { burst.offset } else { usual }
    }
  }

  Clocks.new(1m * usual, offsets)
}

fn Clocks.date(self, at: Moment) -> time.Date { time.date(@wall(at)) }

fn Clocks.time_of_week(self, at: Moment) -> (Int, time.TimeOfDay) {
  (@date(at).weekday(), time.time_of_day(@wall(at)))
}

// Whether the days that would be tried around `center` are `margin` clear of every trap.
fn Clocks.is_ordinary(self, boundary: Boundary, center: Moment, margin: Duration) -> Bool {
  radius = 25h + boundary.width + margin
  @changes.all(change => (change.at - center).abs() > radius)
    and @date(center - radius).month == @date(center + radius).month
}

type Bursts = List<Burst> where it.size <= 4

test "a control is an ordinary day that matches its trap" (
  year: Year,
  usual: Minutes,
  bursts: Bursts,
) {
  clocks = draw(year, usual, bursts)
  for case in clocks.plan(year).cases {
    for control in [case.near_control, case.far_control] {
      center = control else continue
      expect clocks.is_ordinary(case.boundary, center, 24h)
      expect clocks.time_of_week(center - 1us) == clocks.time_of_week(case.boundary.at - 1us)
      expect center - 25h - case.boundary.width >= case.boundary.at - 24h * 31
      expect clocks.date(center).year <= year + 1
    }

    // Their months share neither end.
    if case.far_control is some(center) {
      expect clocks.date(case.boundary.at - 1us)
          .year_month()
          .months_until(clocks.date(center).year_month())
        >= 2
    }
  }
}

test "a control is missing only if the coming months have no calm day to match" (
  year: Year,
  usual: Minutes,
  bursts: Bursts,
) {
  clocks = draw(year, usual, bursts)
  for case in clocks.plan(year).cases {
    for (control, first_week) in [(case.near_control, 1), (case.far_control, 9)] {
      if control is not none { continue }
      wall = case.boundary.at + clocks.offset(case.boundary.at - 1us)
      for week in first_week..=50 {
        later = wall + 168h * week
        expect not clocks.is_ordinary(case.boundary, later - clocks.offset(later), 24h * 4)
      }
    }
  }
}

// The local dates that a change skips, repeats or falls on. Midnight counts for both of its dates.
fn Clocks.dates_of(self, change: Change) -> List<time.Date> {
  walls = [change.at + @offset(change.at - 1us), change.at + change.offset].sorted()
  time.date(walls[0] - 1us).through(time.date(walls[1]))
}

test "a control is at the chosen week if its days are ordinary, and otherwise is the usual one" (
  year: Year,
  usual: Minutes,
  bursts: Bursts,
) {
  clocks = draw(year, usual, bursts)
  changed = Set.of(clocks.changes.flat_map(change => clocks.dates_of(change)))
  plan = clocks.plan(year)
  for weeks in [1, 2, 3, -1, -2, -3] {
    for index, case in plan.with_control_weeks(weeks).cases {
      wall = case.boundary.at + clocks.offset(case.boundary.at - 1us) + 168h * weeks
      radius = 25h + case.boundary.width
      days = time.date(wall - radius).through(time.date(wall + radius))
      if days.any(day => changed.has(day) or day.day == 1 or day == day.year_month().last_day()) {
        expect case == plan.cases[index]
        continue
      }

      center = case.near_control else panic("an ordinary week has a control")
      expect center + clocks.offset(center) == wall
      expect clocks.is_ordinary(case.boundary, center, 0s)
      expect center - radius >= case.boundary.at - 24h * 31
    }
  }
}

fn is_clock_change(trap: Trap) -> Bool { trap is :skipped_time | :repeated_time | :same_offset }

test "each month end has one case, where the local clock leaves that month" (
  year: Year,
  usual: Minutes,
  bursts: Bursts,
) {
  clocks = draw(year, usual, bursts)
  ends = clocks.plan(year).cases.filter(case => not is_clock_change(case.boundary.trap))
  opening = time.YearMonth { year: year - 1, month: 12 }
  expect ends.size == 13
  for index, case in ends {
    expect opening.months_until(clocks.date(case.boundary.at - 1us).year_month()) == index
    expect opening.months_until(clocks.date(case.boundary.at).year_month()) == index + 1
  }
}

test "each change within three days of the span has one case, of its own kind and width" (
  year: Year,
  usual: Minutes,
  bursts: Bursts,
) {
  clocks = draw(year, usual, bursts)
  start = time.Date { year, month: 1, day: 1 }.start_of_day() - 72h
  end = time.Date { year: year + 1, month: 1, day: 1 }.start_of_day() + 72h
  expected = clocks.changes.filter(change => start <= change.at < end).map(change => {
    jump = change.offset - clocks.offset(change.at - 1us)
    trap = [Trap.repeated_time, :same_offset, :skipped_time][jump.micros().sign() + 1]
    Boundary { trap, at: change.at, width: jump.abs() }
  })

  found = clocks.plan(year).cases.map(case => case.boundary)
  expect found.filter(boundary => is_clock_change(boundary.trap))
    == expected.sorted_by(boundary => boundary.at)
}
