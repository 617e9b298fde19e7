import tzdata
import ./helpers { berlin_2024, instant }
import ./rules { Change }

const year_2024 = Span { first: 2024, last: 2024 }

test "a clock change has a control in its own month, and one well clear of it" {
  spring = build(berlin_2024(), year_2024)[3]
  expect spring.boundary.trap == :skipped_time
  expect spring.control(:near) == instant("2024-03-17T02:00:00+01:00")
  expect spring.control(:far) == instant("2024-06-09T02:00:00+02:00")
}

test "a control moves on a week to avoid a clock change" {
  rules = Rules.new(0s, [Change { at: instant("2024-02-15T12:00:00Z"), offset: 1h }])
  expect build(rules, year_2024)[1].near_control == instant("2024-02-22T00:00:00+01:00")
}

test "clocks that change every day leave no control" {
  start = instant("2023-12-01T12:00:00Z")
  rules = Rules.new(0s, List.filled_by(800, day => Change {
    at: start + 24h * day,
    offset: 1h * (day % 2),
  }))

  expect build(rules, year_2024).all(case => case.near_control is none and case.far_control is none)
}

// The zone library is the judge here, and shares no code with the search for controls.
test "in every real zone, a control is an ordinary day that matches its trap" {
  for name in tzdata.names() {
    place = tzdata.load(name) else panic("tzdata has the zones that it lists")
    for case in build(Rules.from_zone(place), Span { first: 2010, last: 2012 }) {
      trap_time = place.to_local(case.boundary.at - tick)
      for reach in Reach.all {
        control = case.control(reach) else panic("{name} has no control for {case.boundary}")
        shown = place.to_local(control - tick)
        expect shown.time == trap_time.time and shown.date.weekday() == trap_time.date.weekday()

        probes = case.boundary.probes(control).sorted()
        (start, end) = (probes[0], probes[probes.size - 1])
        if place.next_change(start - 24h) is some(change) { expect change > end + 24h }
        expect place.to_local(start - 24h).date.month == place.to_local(end + 24h).date.month
      }
    }
  }
}
