import ./helpers { instant }
import ./traps { Boundary }

fn spring() -> Case {
  Case {
    boundary: Boundary { trap: :skipped_time, at: instant("2024-03-31T01:00:00Z"), width: 1h },
    near_control: instant("2024-03-17T01:00:00Z"),
    far_control: instant("2024-06-09T00:00:00Z"),
  }
}

fn fault_at(text: Str) -> Fault { Fault { at: instant(text), problem: :no_occurrence } }

const passed = TrialRecord { outcome: :passed }

// Finds the first of these faults that's in the trial's window.
fn planted(trial: Trial, faults: [Fault]) -> TrialRecord {
  found = faults.first_where(fault => trial.window.has(fault.at)) else return passed
  TrialRecord { outcome: :failed(found) }
}

test "a sound function has no findings" { expect run([spring()], _ => passed) == Findings {} }

test "a failure says how its control did" {
  (fault, ordinary) = (fault_at("2024-03-31T12:00:00Z"), fault_at("2024-03-17T12:00:00Z"))
  expect run([spring()], trial => planted(trial, [fault])) == Findings {
    failures: [
      Failure { case: spring(), reach: :near, fault, control: :passed, control_reach: :near },
    ],
  }

  expect run([spring()], trial => planted(trial, [fault, ordinary])).failures[0].control
    == :failed(ordinary)

  lone = Case { ..spring(), near_control: none }
  expect run([lone], trial => planted(trial, [fault])).failures[0].control == :missing
}

test "a far failure is compared with the far control" {
  fault = fault_at("2024-04-20T00:00:00Z")
  in_spring = run([spring()], trial => if trial.probes[0] < fault.at {
    planted(trial, [fault])
  } else {
    passed
  })

  expect in_spring.failures
    == [Failure { case: spring(), reach: :far, fault, control: :passed, control_reach: :far }]
  expect run([spring()], trial => planted(trial, [fault])).failures[0].control == :failed(fault)
}

test "a fault on the control day alone is kept" {
  fault = fault_at("2024-03-17T01:00:00Z")
  expect run([spring()], trial => if trial.probes.has(fault.at) {
    TrialRecord { outcome: :failed(fault) }
  } else {
    passed
  }) == Findings { ordinary_faults: [fault] }
}
