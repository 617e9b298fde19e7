import time
import ./faults { Period, Trial }
import ./rules { Change, Rules, tick }

pub fn instant(text: Str) -> Moment { time.parse(text) else panic("{text} isn't a timestamp") }

// In 2024, the spring change fell on the last day of March.
pub fn berlin_2024() -> Rules {
  Rules.new(1h, [
    Change { at: instant("2024-03-31T01:00:00Z"), offset: 2h },
    Change { at: instant("2024-10-27T01:00:00Z"), offset: 1h },
  ])
}

pub fn us(count: Int) -> Moment { Moment.epoch() + tick * count }
pub fn period(start: Int, end: Int) -> Period { Period { start: us(start), end: us(end) } }

pub fn trial_at(probe: Int) -> Trial {
  Trial { probes: [us(probe)], days: period(-100, 100), window: period(-100, 100) }
}

pub data NoSuchDate {}

pub NoSuchDate is Shown {
  fn text(self) -> Text { "no such date" }
}
