import ./cases { Reach }
import ./faults { Problem }
import ./traps { Boundary }
import ./trials { Control }

fn day(number: Int) -> Moment { Moment.epoch() + 24h * number }
fn fault_on(number: Int) -> Fault { Fault { at: day(number), problem: :no_occurrence } }

fn case_on(number: Int, trap: Trap) -> Case {
  boundary = Boundary { trap, at: day(number), width: 0s }
  Case { boundary, near_control: day(number + 14), far_control: day(number + 63) }
}

fn near(number: Int, trap: Trap, control: Control = :passed) -> Failure {
  Failure {
    case: case_on(number, trap),
    reach: :near,
    fault: fault_on(number),
    control,
    control_reach: :near,
  }
}

fn far(number: Int, trap: Trap, fault_day: Int, control: Control = :passed) -> Failure {
  Failure {
    case: case_on(number, trap),
    reach: :far,
    fault: fault_on(fault_day),
    control,
    control_reach: :far,
  }
}

fn utc() -> Rules { Rules.new(0s, []) }
fn in_order(cases: [Case]) -> List<Case> { cases.sorted_by(case => case.boundary.at) }

// Lists each incident's culprit.
fn verdicts(failures: [Failure], passing: [Case] = []) -> List<Trap?> {
  incidents(utc(), in_order(failures.map(failure => failure.case) + passing), failures)
    .map(incident => incident.cause?.trap())
}

test "failures on different days are judged separately" {
  found =
    verdicts([near(30, :month_end), near(10, :skipped_time), near(60, :short_month, :missing)])
  expect found == [:skipped_time, :month_end, none]
}

test "failures are one incident only if the days around them overlap" {
  expect verdicts([near(28, :skipped_time), near(30, :month_end)]).size == 1
  expect verdicts([near(27, :skipped_time), near(30, :month_end)]) == [:skipped_time, :month_end]
}

test "of two traps on one day, the one that passes elsewhere is cleared" {
  failures = [near(30, :skipped_time), near(31, :month_end)]
  expect verdicts(failures, [case_on(90, :month_end)]) == [:skipped_time]
  expect verdicts(failures, [case_on(390, :skipped_time)]) == [:month_end]
}

test "of two traps that always fail, the one that also fails alone is blamed" {
  found = verdicts([near(30, :skipped_time), near(31, :month_end), near(90, :month_end)])
  expect found == [:month_end, :month_end]
}

test "a trap that always fails is blamed before one that often does" {
  failures = [
    near(30, :skipped_time),
    near(31, :month_end),
    near(90, :month_end),
    near(150, :month_end),
  ]
  expect verdicts(failures, [case_on(210, :month_end)])[0] == :skipped_time
}

test "a case that runs into another's fault isn't blamed, and doesn't excuse it" {
  control = each(Control.passed, Control.failed(fault_on(100)))
  expect verdicts([near(60, :leap_day), far(70, :skipped_time, 60, control)]) == [:leap_day]
}

test "a bystander doesn't join two incidents" {
  bystander = far(92, :repeated_time, 60, :failed(fault_on(180)))
  failures = [
    near(60, :short_february),
    far(91, :month_end, 121),
    bystander,
    near(121, :short_month),
  ]
  expect verdicts(failures) == [:short_february, :short_month]
}

test "a far fault is blamed only if it's in the span" {
  expect verdicts([far(0, :year_end, 5)], [case_on(31, :month_end)]) == [:year_end]
  expect verdicts([far(0, :year_end, each(-31, 40))], [case_on(31, :month_end)]) == [none]
}

test "nothing is blamed where the ordinary days nearby fail too" {
  expect verdicts([near(30, :skipped_time), near(31, :month_end, :failed(fault_on(45)))]) == [none]
}

fn days(start: Int, end: Int) -> Period { Period { start: day(start), end: day(end) } }

// A clock change that would be blamed before a month end on day 59, as it's closer to their fault.
fn clocks_with(problem: Problem, trap: Trap = :skipped_time, width: Duration = 1h) -> Failure {
  case = Case { ..case_on(86, trap), boundary: Boundary { trap, at: day(86), width } }
  Failure {
    case,
    reach: :near,
    fault: Fault { at: day(86), problem },
    control: :passed,
    control_reach: :near,
  }
}

fn whole_days() -> Problem { :outside(days(58, 86)) }

test "any month end is blamed before any clock change, for any fault of whole days" {
  problem =
    each(whole_days(), :gap(days(58, 86), days(88, 119)), :overlap(days(58, 89), days(86, 119)))
  (clock_trap, width) =
    each((Trap.skipped_time, 1h), (Trap.repeated_time, 24h - 1us), (Trap.same_offset, 0s))
  month_trap = each(Trap.leap_day, :short_february, :short_month, :month_end, :year_end)
  expect verdicts([far(59, month_trap, 86), clocks_with(problem, clock_trap, width)])
    == [month_trap]
}

test "whole days may start at any time of day" {
  problem: Problem = :outside(Period { start: day(58) + 9h, end: day(86) + 9h })
  expect verdicts([far(59, :leap_day, 86), clocks_with(problem)]) == [:leap_day]
}

test "a clock change keeps the blame if any start or end is at another time of day" {
  late_start = Period { start: day(58) + 1us, end: day(86) }
  late_end = Period { start: day(58), end: day(86) + 1us }
  odd = each(late_start, late_end)
  problem = each(Problem.outside(odd), :gap(odd, days(88, 119)), :overlap(days(30, 60), odd))
  expect verdicts([far(59, :leap_day, 86), clocks_with(problem)]) == [:skipped_time]
}

test "an instant that's missed or not due is off by whole days if its local time is right" {
  for (other, culprit) in [
    (day(88), Trap.leap_day),
    (day(84), Trap.leap_day),
    (day(88) + 1us, Trap.skipped_time),
  ] {
    for problem in [Problem.missed(other), :not_due(other)] {
      expect verdicts([far(59, :leap_day, 86), clocks_with(problem)]) == [culprit]
    }
  }
}

test "a clock change keeps the blame for a fault that shows no period" {
  problem = each(
    Problem.failed("no such date"),
    :no_occurrence,
    :not_advancing(day(85)),
    :changed(day(87), day(88)),
  )
  expect verdicts([far(59, :leap_day, 86), clocks_with(problem)]) == [:skipped_time]
}

test "a clock change of a day or more keeps the blame for whole days" {
  clocks = clocks_with(whole_days(), width: each(24h, 25h))
  expect verdicts([far(59, :leap_day, 86), clocks]) == [:skipped_time]
}

test "a month end that fails less regularly doesn't take the blame for whole days" {
  failures = [far(59, :month_end, 86), clocks_with(whole_days())]
  expect verdicts(failures, [case_on(200, :month_end)]) == [:skipped_time]
  expect verdicts(failures, [case_on(200, :month_end), case_on(450, :skipped_time)]) == [:month_end]
}

test "a month end that can't be blamed doesn't take the blame for whole days" {
  // Each trap fails half of its cases with a passing control, but the leap day does so elsewhere.
  clocks = clocks_with(whole_days())
  bystander = far(59, :leap_day, 86, each(Control.missing, :failed(fault_on(122))))
  expect verdicts([bystander, clocks, near(300, :leap_day)], [case_on(450, :skipped_time)])
    == [:skipped_time, :leap_day]

  // This one's fault is outside the span.
  expect verdicts([far(59, :leap_day, 120), clocks]) == [:skipped_time]
}

test "of several month ends, the one with more cases takes the blame, or else the closer" {
  failures = [far(31, :month_end, 86), far(59, :leap_day, 86), clocks_with(whole_days())]
  expect verdicts(failures) == [:leap_day]
  expect verdicts(failures + [near(200, :month_end), near(450, :skipped_time)])
    == [:month_end, :month_end, :skipped_time]
}

fn lasting(length: Duration) -> Period { Period { start: day(0), end: day(0) + length } }

fn with_problem(trap: Trap, problem: Problem) -> Failure {
  Failure { ..near(59, trap), fault: Fault { at: day(59), problem } }
}

test "a month end is cleared only if each period that's shown is over 63 days" {
  (short, long, trap) = (lasting(24h * 63), lasting(24h * 63 + 1us), each(Trap.all))
  for problem in [Problem.outside(long), :gap(long, long), :overlap(long, long)] {
    expect verdicts([with_problem(trap, problem)])
      == [if trap.is_clock_change() { trap } else { none }]
  }

  for problem in [
    Problem.outside(short),
    :gap(long, short),
    :overlap(short, long),
    :missed(day(200)),
  ] {
    expect verdicts([with_problem(trap, problem)]) == [trap]
  }
}

test "a clock change doesn't get back the blame that it yielded to a month end" {
  problem: Problem = :outside(days(-4, 86))
  month_end = Failure { ..far(59, :leap_day, 86), fault: Fault { at: day(86), problem } }
  expect verdicts([month_end, clocks_with(problem)]) == [none]
}

test "each failure is in one incident, and an incident whose controls all passed has a cause" (
  drawn: List<(u8, Trap, Reach, u8, Control)>,
) {
  failures = drawn.map(((number, trap, reach, fault_day, control)) => Failure {
    ..far(number, trap, fault_day, control),
    reach,
  })

  span_ends: List<Case> = [case_on(0, :year_end), case_on(365, :year_end)]
  found = incidents(utc(), in_order(failures.map(failure => failure.case) + span_ends), failures)
  kept = found.flat_map(incident => incident.failures)
  expect kept.size == failures.size and failures.all(failure => kept.has(failure))
  for incident in found {
    expect not incident.failures.is_empty()
    if incident.failures.all(failure => failure.control is :passed) {
      expect incident.cause is not none
    }
  }
}
