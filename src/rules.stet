// A time zone's offsets from UTC, as the user supplied them.
//
// A reading of the local clock is held as the Moment at which UTC shows the same, and is called a
// wall time.

import time
import zone

// The smallest step between two Moments, which is what "just before" and "just after" mean.
pub const tick = 1us

// RFC 8536 keeps a zone's offsets within this. A larger one is most likely in the wrong unit.
const max_offset = 26h

// From the instant `at` on, local clocks are `offset` ahead of UTC.
pub data Change { at: Moment, offset: Duration }

pub type RulesError = offset_too_large(Duration) | conflicting_changes(Moment)

pub RulesError is Shown {
  fn text(self) -> Text {
    match self {
      :offset_too_large(offset) => "an offset of {offset} is more than 26 hours from UTC"
      :conflicting_changes(at) => "two changes at {at} give different offsets"
    }
  }
}

// The changes are in order of time.
pub type Rules { pub readonly first_offset: Duration, pub readonly changes: List<Change> }

// `first_offset` applies before the earliest change. The changes may come in any order.
pub fn Rules.new(first_offset: Duration, changes: [Change]) -> Rules fails RulesError {
  claim if succeeds {
    every change in changes { result.changes.has(change) }
  }

  if first_offset.abs() > max_offset { fail :offset_too_large(first_offset) }
  if changes.first_where(change => change.offset.abs() > max_offset) is some(change) {
    fail :offset_too_large(change.offset)
  }

  var ordered = List<Change>()
  for change in changes.sorted_by(change => change.at) {
    if ordered.last() is some(previous) and previous.at == change.at {
      if previous != change { fail :conflicting_changes(change.at) }
    } else {
      ordered.push(change)
    }
  }

  Rules { first_offset, changes: ordered }
}

// Takes all the changes of a zone, such as one from tzdata or a TZif file.
pub fn Rules.from_zone(source: zone.Zone) -> Rules fails RulesError {
  start = Moment.from_ms(time.min_millis)
  var changes = List<Change>(), latest = start
  while source.next_change(latest) is some(at) {
    changes.push(Change { at, offset: zone_offset(source, at) })
    latest = at
  }

  Rules.new(zone_offset(source, start), changes)
}

fn zone_offset(source: zone.Zone, at: Moment) -> Duration {
  Duration.from_seconds(source.offset_at(at).seconds)
}

pub fn Rules.offset_at(self, at: Moment) -> Duration {
  count = @count_through(at)
  if count == 0 { @first_offset } else { @changes[count - 1].offset }
}

// What the local clock shows at an instant, counted from 00:00.
internal fn Rules.time_of_day(self, at: Moment) -> Duration {
  1us * (at.micros() + @offset_at(at).micros()).floor_mod(24h.micros())
}

// Returns the first instant at which the local clock shows `wall` or later. For a skipped time,
// that's the instant of the jump.
internal fn Rules.first_reaching(self, wall: Moment) -> Moment {
  var start = wall - max_offset
  var offset = @offset_at(start)
  for change in @changes[@count_through(start)..] {
    if max(start, wall - offset) < change.at { break }
    start = change.at
    offset = change.offset
  }

  max(start, wall - offset)
}

// Whether no change is near enough to a stretch of time to share a day or a local time with it.
internal fn Rules.is_steady(self, start: Moment, end: Moment) -> Bool {
  max_jump = max_offset * 2
  @count_through(start - max_jump) == @count_through(end + max_jump)
}

// Counts the changes at or before an instant.
fn Rules.count_through(self, at: Moment) -> Int {
  @changes.partition_point(change => change.at <= at)
}
