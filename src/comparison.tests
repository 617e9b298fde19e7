import ./helpers { instant }
import ./rules { Change, Rules }
import ./traps { Span }

test "the horizon takes in a control that's three weeks before its trap" {
  clocks = Rules.new(0s, [
    Change { at: instant("2024-03-16T00:00:00Z"), offset: -26h },
    Change { at: instant("2024-03-30T00:00:00Z"), offset: 26h },
  ])

  case = cases.build(clocks, Span { first: 2024, last: 2024 })[4]
  expect case.near_control == instant("2024-03-07T22:00:00Z")
  for trial in widest_trials(case) {
    expect trial.probes.all(at => at >= case.boundary.at - max_look_back)
  }
}
