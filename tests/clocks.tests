// Reads a zone's changes as they were supplied, and shares no code with the package that it judges.

import caltraps { Change, Plan, Rules }

// The changes may be in any order.
pub data Clocks { first_offset: Duration, changes: List<Change> }

pub fn Clocks.new(first_offset: Duration, offsets: Map<Moment, Duration>) -> Clocks {
  Clocks { first_offset, changes: offsets.map((at, offset) => Change { at, offset }) }
}

pub fn Clocks.plan(self, year: Int) -> Plan {
  Plan.new(Rules.new(@first_offset, @changes), year, year)
}

pub fn Clocks.offset(self, at: Moment) -> Duration {
  latest = @changes.max_by(change => (change.at <= at, change.at))
  if latest is some(change) and change.at <= at { change.offset } else { @first_offset }
}

pub fn Clocks.wall(self, at: Moment) -> Moment { at + @offset(at) }
