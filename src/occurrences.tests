import ./helpers { NoSuchDate, trial_at, us }

fn next_ten(at: Moment) -> Moment? { at.round_down(10us) + 10us }

fn until_twenty(at: Moment) -> Moment? {
  if at < us(20) { next_ten(at) } else { none }
}

test "occurrences that advance have no fault" {
  expect judge(trial_at(each(-11..11)), Schedule {}, next_ten) is :passed
}

test "an occurrence that's its own successor is found, though no probe is on it" {
  schedule = Schedule { is_relative: each(false, true) }
  expect judge(trial_at(5), schedule, at => at.round_up(10us))
    == :failed(Fault { at: us(10), problem: :not_advancing(us(10)) })
}

test "an occurrence in the past is found" {
  expect judge(trial_at(5), Schedule {}, at => if at == us(5) { us(-200) } else { next_ten(at) })
    == :failed(Fault { at: us(5), problem: :not_advancing(us(-200)) })
}

test "only a relative schedule may move an occurrence before it has come" {
  expect judge(trial_at(5), Schedule { is_relative: true }, at => at + 10us) is :passed
  expect judge(trial_at(5), Schedule {}, at => at + 10us)
    == :failed(Fault { at: us(14), problem: :changed(us(15), us(24)) })
}

test "occurrences may run out only when the schedule has ended" {
  expect judge(trial_at(15), Schedule { ends: us(20) }, until_twenty) is :ran_out
  expect judge(trial_at(15), each(Schedule {}, Schedule { ends: us(21) }), until_twenty)
    == :failed(Fault { at: us(20), problem: :no_occurrence })
}

test "a schedule's end doesn't excuse dropping an occurrence that was promised" {
  found =
    judge(trial_at(5), Schedule { ends: us(0) }, at => if at < us(8) { next_ten(at) } else { none })

  expect found == :failed(Fault { at: us(9), problem: :no_occurrence })
}

test "a function's own failure is a fault" {
  found = judge(trial_at(5), Schedule {}, at => if at == us(10) {
    fail NoSuchDate {}
  } else {
    next_ten(at)
  })

  expect found == :failed(Fault { at: us(10), problem: :failed("no such date") })
}

test "the last answer from before the horizon is kept, and each later one once" {
  var answers =
    List.filled_by(12, n => Answer { at: us(n / 2 * 5), value: next_ten(us(n / 2 * 5)) })
  forget_before(edit answers, us(15))
  expect answers.map(answer => answer.at) == [us(10), us(15), us(20), us(25)]
}
