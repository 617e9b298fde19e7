import ./cadences { RepeatedTime, SkippedTime, Weekday }
import ./helpers { berlin_2024, instant }
import ./rules { Change }

fn due_on(date: Str, cadence: Cadence) -> List<Duration> {
  start = instant("{date}T00:00:00Z")
  due_in(berlin_2024(), cadence, Period { start, end: start + 24h }).map(due => due - start)
}

test "a skipped time is shifted, moved to the jump or omitted" {
  expect due_on("2024-03-31", Cadence.daily(2h + 30m)) == [1h + 30m]
  expect due_on("2024-03-31", Cadence.daily(2h + 30m, :jump)) == [1h]
  expect due_on("2024-03-31", Cadence.daily(2h + 30m, :omit)) == []
}

test "a repeated time is due at its first showing, its last or each" {
  expect due_on("2024-10-27", Cadence.daily(2h + 30m)) == [30m]
  expect due_on("2024-10-27", Cadence.daily(2h + 30m, repeated: :last)) == [1h + 30m]
  expect due_on("2024-10-27", Cadence.daily(2h + 30m, repeated: :each)) == [30m, 1h + 30m]
}

test "due instants may be eight years apart" {
  start = instant(each("2099-12-31T00:00:00Z", "2025-01-01T00:00:00Z"))
  stretch = Period { start, end: start + 48h }
  leap_days = Timetable.new(Rules.new(0s, []), Cadence.monthly(29, 9h, [2], :omit), stretch)
  expect leap_days.period_at(instant("2100-01-01T00:00:00Z"))
    == Period { start: instant("2096-02-29T09:00:00Z"), end: instant("2104-02-29T09:00:00Z") }
}

fn hour(number: Int) -> Moment { Moment.epoch() + 1h * number }

type Hour = Int where -48 <= it <= 48
type Offset = Int where -26 <= it <= 26
type HourOfDay = Int where 0 <= it < 24

// Reads the clock at every hour of the weeks around the changes, and lists the hours that are due.
fn watch_clock(first: Offset, offsets: Map<Hour, Offset>, cadence: Cadence) -> List<Int> {
  var readings = List<(Int, Int)>(), offset: Int = first
  for now in -480..480 {
    if Hour.of(now) is some(key) and offsets.get(key) is some(changed) { offset = changed }
    readings.push((now, now + offset))
  }

  var due = Set<Int>()
  for day in -18..18 {
    if not cadence.falls_on(day) { continue }
    wanted = day * 24 + cadence.time_of_day / 1h
    seen = readings.filter(reading => reading.1 == wanted)
    for index, (now, _) in seen {
      is_chosen = match cadence.repeated {
        :first => index == 0
        :last => index == seen.size - 1
        :each => true
      }

      if is_chosen { due.add(now) }
    }

    if not seen.is_empty() { continue }
    past = readings.find_where(reading => reading.1 > wanted) else panic("the clock gets there")
    (before, shown) = readings[past - 1]
    if cadence.skipped == :shift { due.add(before + (wanted - shown)) }
    if cadence.skipped == :jump { due.add(before + 1) }
  }

  due.keys().sorted()
}

test "the due instants are those that watching the clock gives, however it jumps" (
  first: Offset,
  offsets: Map<Hour, Offset>,
  weekday: Weekday?,
  hour_of_day: HourOfDay,
  known: (Hour, Hour),
) {
  (skipped, repeated) = (each(SkippedTime.all), each(RepeatedTime.all))
  cadence = match weekday {
    some(chosen) => Cadence.weekly(chosen, 1h * hour_of_day, skipped, repeated)
    none => Cadence.daily(1h * hour_of_day, skipped, repeated)
  }

  clocks =
    Rules.new(1h * first, offsets.map((at, offset) => Change { at: hour(at), offset: 1h * offset }))
  due = watch_clock(first, offsets, cadence).map(hour)
  week = Period { start: hour(-84), end: hour(84) }
  expect due_in(clocks, cadence, week) == due.filter(at => week.has(at))

  timetable = Timetable.new(clocks, cadence, Period { start: hour(known.0), end: hour(known.1) })
  for index in 1..due.size {
    expected = Period { start: due[index - 1], end: due[index] }
    expect timetable.period_at(expected.start) == expected
    expect timetable.period_at(expected.end - 1us) == expected
  }
}
