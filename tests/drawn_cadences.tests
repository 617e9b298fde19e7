// Tries both checks on generated zones, with functions that keep a cadence or stray from it once.

import caltraps { Cadence, Change, Period, Plan, RepeatedTime, Report, Rules, SkippedTime }
import sim
import ../src/timetables { Timetable }
import ./samples { failures }

type Minutes = Int where -26 * 60 <= it <= 26 * 60
type MinuteOfDay = Int where 0 <= it < 24 * 60

// The clocks change within 26 hours of the start of February 1970.
data Drawn {
  first: Minutes,
  offsets: Map<Minutes, Minutes>,
  minute: MinuteOfDay,
  skipped: SkippedTime,
  repeated: RepeatedTime,
}

const february = Moment.epoch() + 24h * 31

fn Drawn.rules(self) -> Rules {
  Rules.new(1m * @first, @offsets.map((at, offset) => Change {
    at: february + 1m * at,
    offset: 1m * offset,
  }))
}

fn Drawn.cadence(self) -> Cadence { Cadence.daily(1m * @minute, @skipped, @repeated) }
fn Drawn.plan(self) -> Plan { Plan.new(@rules(), 1970, 1970) }

// Lists all that a check can come across. src/timetables.tests shows that these are the right ones.
fn Drawn.due(self) -> List<Moment> {
  stretch = Period { start: february - 24h * 100, end: february + 24h * 700 }
  Timetable.new(@rules(), @cadence(), stretch).during(stretch)
}

// Checks a reminder that fires at these instants, and periods that are cut at them.
fn Drawn.check(self, instants: [Moment]) -> List<Report> {
  [
    @plan().with_cadence(@cadence()).check_occurrences(at => around(instants, at).end),
    @plan().with_cadence(@cadence()).check_periods(at => around(instants, at)),
  ]
}

fn around(instants: [Moment], at: Moment) -> Period {
  next = instants.partition_point(instant => instant <= at)
  Period { start: instants[next - 1], end: instants[next] }
}

// Drops an instant if it's due, and otherwise adds it. Both checks have to find just that.
fn Drawn.expect_found(self, stray: Moment) {
  due = @due()
  is_due = due.has(stray)
  instants = if is_due { due.filter(at => at != stray) } else { (due + [stray]).sorted() }
  for report in @check(instants) {
    expect not failures(report).is_empty()
    for failure in failures(report) {
      expect failure.fault.at == stray
      expect if is_due {
        failure.fault.problem is :missed(_)
      } else {
        failure.fault.problem is :not_due(_)
      }
    }
  }
}

test "a function that keeps its cadence passes, whatever the clocks do" (drawn: Drawn) {
  for report in drawn.check(drawn.due()) { report.ensure_passed() }
}

// Checks a reminder that fires at the due instants through `last`, and then stops.
fn Drawn.check_until(self, last: Moment, ends: Moment) -> Report {
  due = @due()
  @plan().with_cadence(@cadence()).check_occurrences(ends, at => {
    next = around(due, at).end
    if next <= last { next } else { none }
  })
}

test "a reminder may stop after the last instant that's due by its end, and no sooner" (
  drawn: Drawn,
  minutes: Minutes,
) {
  somewhen = february + 1m * minutes
  due = around(drawn.due(), somewhen)
  ends = [due.start, somewhen, due.end - 1us][Sim.below(3)]
  drawn.check_until(ends, ends).ensure_passed()

  // A last instant that's left out can only be seen in the days around a trap.
  if drawn.plan().cases.any(case => (due.start - case.boundary.at).abs() <= 25h) {
    expect not drawn.check_until(due.start - 1us, ends).passed()
  }
}

test "one instant that's missed or not due in the days around a trap is found" (drawn: Drawn) {
  cases = drawn.plan().cases
  boundary = cases[Sim.below(cases.size)].boundary
  radius = 25h + boundary.width
  strays = drawn.due().filter(at => (at - boundary.at).abs() <= radius)
    + [boundary.at - radius + 1m * Sim.below(radius * 2 / 1m + 1)]
  drawn.expect_found(strays[Sim.below(strays.size)])
}

test "a stray is found at the very first and last instants of a trap's days" {
  at_one_or_eleven = each(1, 23) * 60
  utc = Drawn {
    first: 0,
    offsets: Map(),
    minute: at_one_or_eleven,
    skipped: :shift,
    repeated: :first,
  }

  utc.expect_found(february + each(-25h, 25h))
}

test "a stray is found just after two due instants that are in the same half hour" {
  // The clocks jump by 23:55, so 09:05 is shifted to five minutes before the next day's.
  offsets = Map<Minutes, Minutes>.of_pairs([(0, 24 * 60 - 5)])
  drawn = Drawn { first: 0, offsets, minute: 9 * 60 + 5, skipped: :shift, repeated: :first }
  expect drawn.due().has(february + 9h + 5m) and drawn.due().has(february + 9h + 10m)
  drawn.expect_found(february + 9h + 15m)
}
