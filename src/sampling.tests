import ./helpers { NoSuchDate, period, us }

test "every probe is asked about, even after the function has failed" {
  trial = Trial { probes: [us(1), us(2), us(3)], window: period(0, 9) }
  var asked = List<Moment>()
  expect gather(
    trial,
    at => {
      asked.push(at)
      if at < us(3) { fail NoSuchDate {} }
      at
    },
    _ => [],
  ) fails Fault { .. }
  expect asked == trial.probes
}
