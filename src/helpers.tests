import time
import ./rules { Change, Rules }

pub fn instant(text: Str) -> Moment { time.parse(text) else panic("{text} isn't a timestamp") }

// In 2024, the spring change fell on the last day of March.
pub fn berlin_2024() -> Rules {
  Rules.new(1h, [
    Change { at: instant("2024-03-31T01:00:00Z"), offset: 2h },
    Change { at: instant("2024-10-27T01:00:00Z"), offset: 1h },
  ])
}
