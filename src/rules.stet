// A time zone's offsets from UTC, as the user supplied them.
//
// A reading of the local clock is held as the Moment at which UTC shows the same, and is called a
// wall time.

import time
import zone

// The smallest step between two Moments, which is what "just before" and "just after" mean.
pub const tick = 1us

// RFC 8536 keeps a zone's offsets within this. A larger one is most likely in the wrong unit.
pub const max_offset = 26h

// From the instant `at` on, local clocks are `offset` ahead of UTC.
pub data Change { at: Moment, offset: Duration }

pub type RulesError = offset_too_large(Duration) | conflicting_changes(Moment)

pub RulesError is Shown {
  fn text(self) -> Text {
    match self {
      :offset_too_large(offset) => "an offset of {offset} is more than 26 hours from UTC"
      :conflicting_changes(at) => "two changes at {at} give different offsets"
    }
  }
}

pub type Rules { pub readonly first_offset: Duration, pub readonly changes: List<Change> }
  claim every j in 0..@changes.size {
    every i in 0..j { @changes[i].at < @changes[j].at }
  }
  claim -26h <= @first_offset <= 26h
  claim every change in @changes { -26h <= change.offset <= 26h }

// `first_offset` applies before the earliest change. The changes may come in any order.
pub fn Rules.new(first_offset: Duration, changes: [Change]) -> Rules fails RulesError {
  claim if succeeds {
    every change in changes { result.changes.has(change) }
  }

  claim if succeeds {
    result.first_offset == first_offset and every change in result.changes { changes.has(change) }
  }

  // Sound rules are never refused.
  claim if fails {
    first_offset.abs() > 26h or any a in changes {
      a.offset.abs() > 26h or any b in changes { a.at == b.at and a.offset != b.offset }
    }
  }

  if first_offset.abs() > max_offset { fail :offset_too_large(first_offset) }
  if changes.first_where(change => change.offset.abs() > max_offset) is some(change) {
    fail :offset_too_large(change.offset)
  }

  by_time = changes.sorted_by(change => change.at)
  var ordered = List<Change>()
  for index, change in by_time {
    invariant every kept in ordered { index > 0 and kept.at <= by_time[index - 1].at }
    invariant every kept in ordered { changes.has(kept) }

    if ordered.last() is some(previous) and previous.at == change.at {
      if previous != change { fail :conflicting_changes(change.at) }
    } else {
      ordered.push(change)
    }
  }

  Rules { first_offset, changes: ordered }
}

// Takes all the changes of a zone, such as one from tzdata or a TZif file.
pub fn Rules.from_zone(source: zone.Zone) -> Rules fails RulesError {
  start = Moment.from_ms(time.min_millis)
  var changes = List<Change>(), latest = start
  while source.next_change(latest) is some(at) {
    changes.push(Change { at, offset: zone_offset(source, at) })
    latest = at
  }

  Rules.new(zone_offset(source, start), changes)
}

fn zone_offset(source: zone.Zone, at: Moment) -> Duration {
  Duration.from_seconds(source.offset_at(at).seconds)
}

pub fn Rules.offset_at(self, at: Moment) -> Duration {
  claim -26h <= result <= 26h

  // It's that of the latest change so far, if there has been one.
  claim if @changes.is_empty() or at < @changes[0].at { result == @first_offset }
  claim every i, change in @changes {
    if change.at <= at and (i + 1 == @changes.size or at < @changes[i + 1].at) {
      result == change.offset
    }
  }

  count = @count_through(at)
  if count == 0 { @first_offset } else { @changes[count - 1].offset }
}

internal fn Rules.date_at(self, at: Moment) -> time.Date { time.date(at + @offset_at(at)) }

// What the local clock shows at an instant, counted from 00:00.
internal fn Rules.time_of_day(self, at: Moment) -> Duration {
  1us * (at.micros() + @offset_at(at).micros()).floor_mod(24h.micros())
}

// Returns the first instant at which the local clock shows `wall` or later. For a skipped time,
// that's the instant of the jump.
internal fn Rules.first_reaching(self, wall: Moment) -> Moment {
  claim wall - 26h <= result <= wall + 26h
  claim if is_mid_range(wall) { @is_first_reaching(wall, result) }

  var start = wall - max_offset
  var offset = @offset_at(start)
  skipped = @count_through(start)
  for index, change in @changes[skipped..] {
    invariant @count_through(start) == skipped + index and offset == @offset_at(start)
    invariant if is_mid_range(wall) {
      every at: Moment {
        if at < start { at + @offset_at(at) < wall }
      }
    }

    if max(start, wall - offset) < change.at { break }
    start = change.at
    offset = change.offset
  }

  max(start, wall - offset)
}

pub spec fn Rules.is_first_reaching(self, wall: Moment, first: Moment) -> Bool {
  first + @offset_at(first) >= wall and every at: Moment {
    if at < first { at + @offset_at(at) < wall }
  }
}

// Lists the instants at which the local clock shows `wall`, in no order and perhaps with repeats.
internal fn Rules.showings(self, wall: Moment) -> List<Moment> {
  claim if is_mid_range(wall) {
    every at: Moment { result.has(at) == @shows(at, wall) }
  }

  start = wall - max_offset
  nearby = @changes[@count_through(start)..@count_through(wall + max_offset)]
  var readings = nearby.map(change => wall - change.offset)
  readings.push(wall - @offset_at(start))
  readings.filter(at => at + @offset_at(at) == wall)
}

// Lists the first and last instants of each run of time in which the clock keeps one offset, and
// shows the wall times from `low` through `high`.
internal fn Rules.runs_showing(self, low: Moment, high: Moment) -> List<(Moment, Moment)> {
  // Any instant that shows one of them is in a run, which starts at another that does.
  claim every at: Moment {
    if is_mid_range(low) and is_mid_range(high) and low <= at + @offset_at(at) <= high {
      any run in result {
        run.0 <= at <= run.1 and low <= run.0 + @offset_at(run.0) <= at + @offset_at(at)
      }
    }
  }

  var runs = List<(Moment, Moment)>()
  for count in @count_through(low - max_offset)..@count_through(high + max_offset) + 1 {
    invariant every at: Moment {
      if is_mid_range(low)
          and is_mid_range(high)
          and low <= at + @offset_at(at) <= high
          and @count_through(at) < count {
        any run in runs {
          run.0 <= at <= run.1 and low <= run.0 + @offset_at(run.0) <= at + @offset_at(at)
        }
      }
    }

    offset = if count == 0 { @first_offset } else { @changes[count - 1].offset }
    var first = low - offset, last = high - offset
    if count > 0 { first = max(first, @changes[count - 1].at) }
    if count < @changes.size { last = min(last, @changes[count].at - tick) }
    if first <= last { runs.push((first, last)) }
  }

  runs
}

pub spec fn Rules.shows(self, at: Moment, wall: Moment) -> Bool { at + @offset_at(at) == wall }

// Arithmetic on a Moment is clamped at the ends of its range. This takes in the years 0 to 9999.
pub spec fn is_mid_range(at: Moment) -> Bool { at.micros().abs() <= 1 << 58 }

// Whether no change is near enough to a stretch of time to share a day or a local time with it.
internal fn Rules.is_steady(self, start: Moment, end: Moment) -> Bool {
  claim if result {
    every change in @changes { change.at <= start - 52h or change.at > end + 52h }
  }

  max_jump = max_offset * 2
  @count_through(start - max_jump) == @count_through(end + max_jump)
}

// Whether the clock runs from one wall time through another with no change at those times, and none
// that skips or repeats any of them.
internal fn Rules.runs_through(self, first: Moment, last: Moment) -> Bool {
  claim if is_mid_range(first) and is_mid_range(last) {
    result == every change in @changes { @is_clear_of(change, first, last) }
  }

  nearby = @changes[@count_through(first - max_offset - tick)..@count_through(last + max_offset)]
  nearby.all(change => {
    (before, after) = (change.at + @offset_at(change.at - tick), change.at + change.offset)
    max(before, after) < first or min(before, after) > last
  })
}

// The clock's readings on both sides of a change come before these wall times, or both come after.
pub spec fn Rules.is_clear_of(self, change: Change, first: Moment, last: Moment) -> Bool {
  (before, after) = (change.at + @offset_at(change.at - 1us), change.at + @offset_at(change.at))
  (before < first and after < first) or (before > last and after > last)
}

// Between wall times that every change is clear of, the clock runs at one offset.
pub proof fn Rules.clear_times_are_steady(
  self,
  first: Moment,
  last: Moment,
  wall: Moment,
  center: Moment,
) {
  require is_mid_range(first), is_mid_range(last), first <= wall <= last
  require every change in @changes { @is_clear_of(change, first, last) }
  require @is_first_reaching(wall, center)
  claim @shows(center, wall)
  claim every change in @changes {
    change.at < center - (wall - first) or change.at > center + (last - wall)
  }

  claim every at: Moment {
    if center - (wall - first) <= at <= center + (last - wall) {
      @offset_at(at) == @offset_at(center)
    }
  }

  next = @count_through(center)
  if next > 0 { prove @is_clear_of(@changes[next - 1], first, last) }

  prove @offset_at(center - 1us) == @offset_at(center)
}

// Counts the changes at or before an instant.
fn Rules.count_through(self, at: Moment) -> Int {
  claim 0 <= result <= @changes.size
  claim every i, change in @changes { (i < result) == (change.at <= at) }

  @changes.partition_point(change => change.at <= at)
}
