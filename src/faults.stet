// What a trial asks of a function, and what it can find wrong.

import time

// A period includes its start and leaves out its end.
pub data Period { start: Moment, end: Moment }

pub fn Period.has(self, at: Moment) -> Bool { @start <= at < @end }
internal fn Period.length(self) -> Duration { @end - @start }

// A period that runs off either end of the calendar has no neighbor there.
pub const calendar = Period {
  start: Moment.from_ms(time.min_millis),
  end: Moment.from_ms(time.max_millis + 1),
}

// A function is asked about every probe, and then about the instants that its answers point to, if
// those are in the window. The probes are spread over `days`, which a far trial's window goes
// beyond. A trial of where answers land has neither days nor a window.
pub data Trial { probes: List<Moment>, days: Period, window: Period }

pub type Outcome =
  | passed
  | failed(Fault)
  | ran_out  // Nothing was wrong, but the schedule had no more occurrences to get wrong.

pub fn Outcome.fault(self) -> Fault? {
  if self is :failed(fault) { fault } else { none }
}

// `at` is the instant that was asked about, where a gap or an overlap starts, or the instant that
// was missed or isn't due.
pub data Fault { at: Moment, problem: Problem }

pub type Problem =
  | failed(Text)     // The function failed, with this message.
  | outside(Period)  // The instant was assigned to a period that doesn't hold it.
  | gap(Period, Period)
  | overlap(Period, Period)
  | no_occurrence
  | not_advancing(Moment)  // This occurrence isn't later than the instant that was asked about.
  | changed(Moment, Moment)  // The first was promised and hasn't come yet, but now it's the second.
  | missed(Moment)  // The instant is due, but the function passed over it and gave this one.
  | not_due(Moment)  // The function gave the instant, though this one is due, which is further off.
