import ./helpers { NoSuchDate, period, trial_at, us }

fn find_fault<E: Shown>(trial: Trial, period_of: fn(Moment) -> Period fails E) -> Fault? {
  judge(trial, period_of).outcome.fault()
}

fn tens(at: Moment) -> Period {
  start = at.round_down(10us)
  Period { start, end: start + 10us }
}

// Gives one period in place of that from 10 to 20.
fn tens_but(at: Moment, odd: Period) -> Period {
  if period(10, 20).has(at) { odd } else { tens(at) }
}

test "periods that meet have no fault" { expect find_fault(trial_at(each(-11..11)), tens) is none }

test "a gap of one tick is found from the period on either side" {
  expect find_fault(trial_at(each(15, 25)), at => tens_but(at, period(10, 19)))?.at == us(19)

  // It's only called a gap once the trial has seen the period that follows.
  both_sides = Trial { ..trial_at(15), probes: [us(15), us(25)] }
  expect find_fault(trial_at(15), at => tens_but(at, period(10, 19)))?.problem
    == :outside(period(10, 19))
  expect find_fault(both_sides, at => tens_but(at, period(10, 19)))?.problem
    == :gap(period(10, 19), period(20, 30))
  expect find_fault(trial_at(each(5, 15)), at => tens_but(at, period(11, 20)))?.at == us(10)
  expect find_fault(trial_at(5), at => tens_but(at, period(11, 20)))?.problem
    == :gap(period(0, 10), period(11, 20))
}

test "an overlap of one tick is found from the period on either side" {
  expect find_fault(trial_at(each(15, 25)), at => tens_but(at, period(10, 21)))
    == Fault { at: us(20), problem: :overlap(period(10, 21), period(20, 30)) }
}

test "an empty or backward period holds nothing" {
  odd = each(period(15, 15), period(20, 10))
  expect find_fault(trial_at(15), _ => odd)?.problem == :outside(odd)
}

test "an end that's outside the window isn't followed" {
  trial = Trial { probes: [us(15)], days: period(12, 18), window: period(12, 18) }
  expect find_fault(trial, at => tens_but(at, period(10, 21))) is none
}

test "a function's own failure is a fault" {
  found = find_fault(trial_at(15), at => if at == us(20) { fail NoSuchDate {} } else { tens(at) })
  expect found == Fault { at: us(20), problem: :failed("no such date") }
}

// Every way to give periods to the instants 0, 1 and 2, with sound periods on both sides.
test "in a small world, a fault is found exactly when the periods don't tile" {
  choices = List.filled_by(36, n => period(n / 6 - 1, n % 6 - 1))
  trial = Trial { probes: [us(0), us(1), us(2)], days: period(-5, 8), window: period(-5, 8) }
  var sound = 0
  for n in 0..36 * 36 * 36 {
    given = [period(-5, 0), choices[n % 36], choices[n / 36 % 36], choices[n / 1296], period(3, 8)]
    var tiles = true
    for i, holder in given {
      for j, other in given { tiles = tiles and holder.has(us(j - 1)) == (holder == other) }
    }

    expect (find_fault(trial, at => given[(at.micros() + 1).clamp(0, 4)]) is none) == tiles
    if tiles { sound += 1 }
  }

  expect sound == 4
}

test "three different periods are kept from before the horizon, and all from after it" {
  var answers = List.filled_by(16, n => Answer { at: us(n * 5), value: tens(us(n * 5)) })
  forget_before(edit answers, us(60))
  expect answers.map(answer => answer.value.start) == [us(30), us(40), us(50), us(60), us(70)]
}
