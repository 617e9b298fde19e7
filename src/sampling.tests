import ./helpers { NoSuchDate, period, us }

test "every probe is asked about, even after the function has failed" {
  trial = Trial { probes: [us(1), us(2), us(3)], days: period(0, 9), window: period(0, 9) }
  var asked = List<Moment>()
  expect gather(
    trial,
    at => {
      asked.push(at)
      if at < us(3) { fail NoSuchDate {} }
      at
    },
    _ => [],
  ) fails cut and cut.answers == [Answer { at: us(3), value: us(3) }]
  expect asked == trial.probes
}

test "of several failures, the first is reported" {
  trial = Trial { probes: [us(1), us(2), us(3)], days: period(0, 9), window: period(0, 9) }
  expect gather(trial, at => if at > us(1) { fail NoSuchDate {} } else { at }, _ => []) fails cut
    and cut.fault.at == us(2)
}

test "a sparse gathering skips the probes that an answer covers" {
  trial = Trial { probes: List.filled_by(7, us), days: period(0, 9), window: period(0, 9) }
  answers = gather_sparsely(trial, at => at + 3us, _ => [], (last, at) => at < last.value)
  expect answers.map(answer => answer.at) == [us(0), us(3), us(6)]
}
