import ./cases { Reach }
import ./faults { Fault }
import ./traps { Boundary }
import ./trials { Control }

fn day(number: Int) -> Moment { Moment.epoch() + 24h * number }
fn fault_on(number: Int) -> Fault { Fault { at: day(number), problem: :no_occurrence } }

fn case_on(number: Int, trap: Trap) -> Case {
  boundary = Boundary { trap, at: day(number), width: 0s }
  Case { boundary, near_control: day(number + 14), far_control: day(number + 63) }
}

fn near(number: Int, trap: Trap, control: Control = :passed) -> Failure {
  Failure { case: case_on(number, trap), reach: :near, fault: fault_on(number), control }
}

fn far(number: Int, trap: Trap, fault_day: Int, control: Control = :passed) -> Failure {
  Failure { case: case_on(number, trap), reach: :far, fault: fault_on(fault_day), control }
}

fn in_order(cases: [Case]) -> List<Case> { cases.sorted_by(case => case.boundary.at) }

// Lists each incident's culprit.
fn verdicts(failures: [Failure], passing: [Case] = []) -> List<Trap?> {
  incidents(in_order(failures.map(failure => failure.case) + passing), failures)
    .map(incident => incident.cause?.trap())
}

test "failures on different days are judged separately" {
  found =
    verdicts([near(30, :month_end), near(10, :skipped_time), near(60, :short_month, :missing)])
  expect found == [:skipped_time, :month_end, none]
}

test "of two traps on one day, the one that passes elsewhere is cleared" {
  failures = [near(30, :skipped_time), near(31, :month_end)]
  expect verdicts(failures, [case_on(90, :month_end)]) == [:skipped_time]
  expect verdicts(failures, [case_on(390, :skipped_time)]) == [:month_end]
}

test "of two traps that always fail, the one that also fails alone is blamed" {
  found = verdicts([near(30, :skipped_time), near(31, :month_end), near(90, :month_end)])
  expect found == [:month_end, :month_end]
}

test "a trap that always fails is blamed before one that often does" {
  failures = [
    near(30, :skipped_time),
    near(31, :month_end),
    near(90, :month_end),
    near(150, :month_end),
  ]
  expect verdicts(failures, [case_on(210, :month_end)])[0] == :skipped_time
}

test "a case that runs into another's fault isn't blamed, and doesn't excuse it" {
  control = each(Control.passed, Control.failed(fault_on(100)))
  expect verdicts([near(60, :leap_day), far(70, :skipped_time, 60, control)]) == [:leap_day]
}

test "a bystander doesn't join two incidents" {
  bystander = far(92, :repeated_time, 60, :failed(fault_on(180)))
  failures = [
    near(60, :short_february),
    far(91, :month_end, 121),
    bystander,
    near(121, :short_month),
  ]
  expect verdicts(failures) == [:short_february, :short_month]
}

test "a far fault is blamed only if it's in the span" {
  expect verdicts([far(0, :year_end, 5)], [case_on(31, :month_end)]) == [:year_end]
  expect verdicts([far(0, :year_end, each(-31, 40))], [case_on(31, :month_end)]) == [none]
}

test "nothing is blamed where the ordinary days nearby fail too" {
  expect verdicts([near(30, :skipped_time), near(31, :month_end, :failed(fault_on(45)))]) == [none]
}

test "each failure is in one incident, and an incident whose controls all passed has a cause" (
  drawn: List<(u8, Trap, Reach, u8, Control)>,
) {
  failures = drawn.map(((number, trap, reach, fault_day, control)) => Failure {
    ..far(number, trap, fault_day, control),
    reach,
  })

  span_ends: List<Case> = [case_on(0, :year_end), case_on(365, :year_end)]
  found = incidents(in_order(failures.map(failure => failure.case) + span_ends), failures)
  kept = found.flat_map(incident => incident.failures)
  expect kept.size == failures.size and failures.all(failure => kept.has(failure))
  for incident in found {
    expect not incident.failures.is_empty()
    if incident.failures.all(failure => failure.control is :passed) {
      expect incident.cause is not none
    }
  }
}
