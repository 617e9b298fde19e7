// Has a sound function slip on just one of its calls. Most of the proofs leave out a function like
// this, whose answer for an instant isn't always the same.

import caltraps { Change, Period, Plan, Report, Rules, Schedule }
import sim
import ../src/helpers { NoSuchDate }
import ./samples { failures }

fn plan() -> Plan {
  Plan.new(Rules.new(0s, [Change { at: Moment.epoch() + 24h * 100, offset: 1h }]), 1970, 1970)
}

type Slip = failure | stops_short | overshoots

// Returns the report, and the number of calls.
fn check_days(slip: Slip, bad_call: Int?) -> (Report, Int) {
  var calls = 0
  report = plan().check_periods(at => {
    (start, end) = (at.round_down(24h), at.round_down(24h) + 24h)
    is_bad = calls == bad_call
    calls += 1
    if not is_bad { return Period { start, end } }
    match slip {
      :failure => fail NoSuchDate {}
      :stops_short => Period { start, end: at }
      :overshoots => Period { start: start - 1us, end: end + 1us }
    }
  })

  (report, calls)
}

fn check_reminders(slip: Slip, bad_call: Int?, schedule: Schedule = Schedule {}) -> (Report, Int) {
  var calls = 0
  report = plan().check_occurrences(schedule, at => {
    is_bad = calls == bad_call
    calls += 1
    if not is_bad { return at.round_down(24h) + 24h }
    match slip {
      :failure => fail NoSuchDate {}
      :stops_short => at
      :overshoots => none
    }
  })

  (report, calls)
}

fn fault_count(report: Report) -> Int { failures(report).size + report.ordinary_faults.size }

test "one bad period is reported once, whichever call gives it" (slip: Slip) {
  (sound, calls) = check_days(slip, none)
  (report, _) = check_days(slip, Sim.below(calls))
  expect sound.passed() and not report.passed()
  expect fault_count(report) == 1
}

test "one bad occurrence is reported once, whichever call gives it" (slip: Slip) {
  (sound, calls) = check_reminders(slip, none)
  (report, _) = check_reminders(slip, Sim.below(calls))
  expect sound.passed() and not report.passed()
  expect fault_count(report) == 1
}

test "one bad answer of a relative schedule is reported once, whichever call gives it" (
  slip: Slip,
) {
  relative = Schedule { is_relative: true }
  (sound, calls) = check_reminders(slip, none, relative)
  (report, _) = check_reminders(slip, Sim.below(calls), relative)
  expect sound.passed() and not report.passed()
  expect fault_count(report) == 1
}
