import tzdata
import ./helpers { berlin_2024, instant }

test "an offset applies from the very instant of its change" {
  at = instant("2024-03-31T01:00:00Z")
  expect berlin_2024().offset_at(at - tick) == 1h
  expect berlin_2024().offset_at(at) == 2h
}

test "the time of day goes by the local clock, even before 1970" {
  expect berlin_2024().time_of_day(instant("2024-03-30T23:00:00Z")) == 0s
  expect berlin_2024().time_of_day(instant("2024-03-31T23:00:00Z")) == 1h
  expect Rules.new(-5h, []).time_of_day(instant("1969-07-21T02:56:00Z")) == 21h + 56m
}

test "the clock doesn't run through a time that it skips, repeats or changes at" {
  start = instant(each("2024-03-31T02:00:00Z", "2024-10-27T02:00:00Z"))
  end = start + 1h
  expect berlin_2024().runs_through(start - 24h, start - tick)
  expect berlin_2024().runs_through(end + tick, end + 24h)
  for wall in [start, start + 30m, end] { expect not berlin_2024().runs_through(wall, wall) }
}

test "a change counts even at the furthest that a wall time can be from its instant" {
  offset = each(-26h, 26h)
  rules = Rules.new(offset, [Change { at: Moment.epoch(), offset }])
  expect not rules.runs_through(Moment.epoch() + offset, Moment.epoch() + offset)
}

test "changes are sorted, and one that's given twice counts once" {
  changes = berlin_2024().changes
  expect Rules.new(1h, [changes[1], changes[0], changes[1]]).changes == changes
}

test "contradictory or impossible offsets are refused" {
  at = Moment.epoch()
  expect Rules.new(0s, [
    Change { at, offset: 1h },
    Change { at, offset: 2h },
  ]) fails :conflicting_changes(_)
  expect Rules.new(26h + tick, []) fails :offset_too_large(_)
  expect Rules.new(0s, [Change { at, offset: -27h }]) fails :offset_too_large(_)
  expect Rules.new(26h, [Change { at, offset: -26h }]).changes.size == 1
}

test "a zone gives its changes" {
  rules = Rules.from_zone(tzdata.load("Europe/Berlin") else panic("tzdata has Berlin"))
  expect rules.first_offset == 53m + 28s
  expect rules.changes.filter(change => time.date(change.at).year == 2024) == berlin_2024().changes
}

test "the rules of every real zone give the offsets that the zone does" {
  for name in tzdata.names() {
    place = tzdata.load(name) else panic("tzdata has the zones that it lists")
    rules = Rules.from_zone(place)
    for year in [1, 1900, 1945, 1970, 2011, 2038, 2400, 9998] {
      for month in 1..=12 {
        start = time.Date { year, month, day: 1 }.start_of_day()
        change = place.next_change(start) else start
        for at in [start, change - tick, change] {
          expect rules.offset_at(at).seconds() == place.offset_at(at).seconds
        }
      }
    }
  }
}

type Hour = Int where -26 <= it <= 26

test "a wall time is first reached where a scan finds it" (
  first: Hour,
  offsets: Map<Hour, Hour>,
  wall: Hour,
) {
  epoch = Moment.epoch()
  rules = Rules.new(1h * first, offsets.map((hour, offset) => Change {
    at: epoch + 1h * hour,
    offset: 1h * offset,
  }))

  var hour = -60, offset: Int = first
  while hour + offset < wall {
    hour += 1
    if Hour.of(hour) is some(key) and offsets.get(key) is some(changed) { offset = changed }
  }

  expect rules.first_reaching(epoch + 1h * wall) == epoch + 1h * hour
}
