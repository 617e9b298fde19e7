// Decides which trap is responsible for each failure.
//
// One bug often fails several cases, as when the clocks change on the last day of March. So
// failures that touch the same days make one incident, and at most one trap is blamed for it.

import ./cases { Case }
import ./faults { Fault, Period }
import ./rules { Rules }
import ./traps { Trap }
import ./trials { Failure }

// The cause is the one of the failures whose trap is blamed, if any is.
pub data Incident {
  failures: List<Failure>,
  cause: Failure?,
  // The failure that would be the cause, if its periods weren't too long to tell the traps apart.
  too_long: Failure? = none,
}

// Lists the incidents in order of time, which is the order that the cases have to be in.
pub fn incidents(rules: Rules, cases: [Case], failures: [Failure]) -> List<Incident> {
  // A trap is blamed only when its matching ordinary case passed.
  claim every incident in result {
    if incident.cause is some(cause) { cause.control is :passed and incident.failures.has(cause) }
  }

  // Nor is one blamed where the ordinary days nearby aren't known to be sound.
  claim every incident in result {
    incident.cause is none
      or every failure in incident.failures { failure.reach == :far or failure.control is :passed }
  }

  // Nor is a month end blamed for periods that each hold several.
  claim every incident in result {
    if incident.cause is some(cause) { not is_too_long_spec(cause) }
  }

  // No failure is left out, and none is made up.
  claim every failure in failures { result.any(incident => incident.failures.has(failure)) }
  claim every incident in result {
    every failure in incident.failures { failures.has(failure) }
  }

  claim result.is_empty() == failures.is_empty()

  suspicions = Trap.all.map(trap => suspicion(trap, cases, failures))
  clusters(failures).map(cluster => {
    chosen = cause(rules, cluster, cases, suspicions)
    if chosen is some(failure) and is_too_long(failure) {
      Incident { failures: cluster, cause: none, too_long: chosen }
    } else {
      Incident { failures: cluster, cause: chosen }
    }
  })
}

// Gathers the failures whose stretches overlap, directly or through others.
fn clusters(failures: [Failure]) -> List<List<Failure>> {
  claim every failure in failures { result.any(cluster => cluster.has(failure)) }
  claim every cluster in result {
    every failure in cluster { failures.has(failure) }
  }

  claim result.size <= failures.size

  var found = List<List<Failure>>(), cluster = List<Failure>(), end = Moment.epoch()
  for failure in failures.sorted_by(failure => stretch(failure).start) {
    days = stretch(failure)
    if not cluster.is_empty() and days.start >= end { found.push(replace(edit cluster, [])) }
    end = if cluster.is_empty() { days.end } else { max(end, days.end) }
    cluster.push(failure)
  }

  if not cluster.is_empty() { found.push(cluster) }
  found
}

// The time that a failure involves, from the days around its boundary to those around its fault.
fn stretch(failure: Failure) -> Period {
  boundary = failure.case.boundary

  // A far failure says nothing about its boundary unless its control passed. Counting those days
  // would only join incidents that have different causes.
  is_bystander = failure.reach == :far and failure.control is not :passed
  origin = if is_bystander { failure.fault.at } else { boundary.at }
  Period {
    start: min(origin, failure.fault.at) - boundary.radius(),
    end: max(origin, failure.fault.at) + boundary.radius(),
  }
}

// The share of a trap's cases that failed while their controls passed, and then their number, so
// that six failures out of six weigh more than one out of one.
type Suspicion = (F64, Int)

fn suspicion(trap: Trap, cases: [Case], failures: [Failure]) -> Suspicion {
  tried = cases.count(case => case.boundary.trap == trap)
  failed = failures.count(failure => failure.trap() == trap and failure.control is :passed)
  (if tried == 0 { 0.0 } else { F64(failed) / F64(tried) }, failed)
}

// Picks the failure to blame for an incident, if there's one that can be.
fn cause(rules: Rules, cluster: [Failure], cases: [Case], suspicions: [Suspicion]) -> Failure? {
  claim if result is some(chosen) { chosen.control is :passed and cluster.has(chosen) }
  claim result is none
    or every failure in cluster { failure.reach == :far or failure.control is :passed }

  // The ordinary days right here aren't known to be sound, so the traps may all be bystanders.
  if cluster.any(failure => failure.reach == :near and failure.control is not :passed) {
    return none
  }

  suspects = cluster.filter(failure => failure.control is :passed and is_in_view(failure, cases))
  leader = try most_suspect(suspects, suspicions)
  if not yields_to_month_end(rules, leader) { return leader }

  month_ends = suspects.filter(failure => {
    not failure.trap().is_clock_change() and share(failure, suspicions) == share(leader, suspicions)
  })

  most_suspect(month_ends, suspicions) else leader
}

// Picks the failure whose trap is the most suspect, or among equals, the closest to its fault.
fn most_suspect(suspects: [Failure], suspicions: [Suspicion]) -> Failure? {
  suspects.max_by(failure => {
    distance = (failure.fault.at - failure.case.boundary.at).abs()
    (suspicions[Int(failure.trap())], failure.reach == :near, -distance)
  })
}

fn share(failure: Failure, suspicions: [Suspicion]) -> F64 { suspicions[Int(failure.trap())].0 }

// A clock change of under a day is a less likely cause of a fault of whole days than a month end
// that fails just as regularly.
fn yields_to_month_end(rules: Rules, failure: Failure) -> Bool {
  failure.trap().is_clock_change()
    and failure.case.boundary.width < 24h
    and is_off_by_whole_days(rules, failure.fault)
}

// Whether a fault shows periods that all start and end at the same local time of day, or a given
// and a due instant that share one.
fn is_off_by_whole_days(rules: Rules, fault: Fault) -> Bool {
  edges: List<Moment> = if fault.problem is :missed(other) | :not_due(other) {
    [fault.at, other]
  } else {
    shown_periods(fault).flat_map(period => [period.start, period.end])
  }

  not edges.is_empty() and edges.all(edge => rules.time_of_day(edge) == rules.time_of_day(edges[0]))
}

// Two months fit in this. A longer period holds several month ends, whatever its fault's cause.
const max_period = 24h * 63

fn is_too_long(failure: Failure) -> Bool {
  claim result == is_too_long_spec(failure)

  shown = shown_periods(failure.fault)
  not failure.trap().is_clock_change()
    and not shown.is_empty()
    and shown.all(period => period.length() > max_period)
}

// Whether a failure is a month end's, and its fault shows only periods of over 63 days.
pub spec fn is_too_long_spec(failure: Failure) -> Bool {
  opaque
  failure.case.boundary.trap is :leap_day | :short_february | :short_month | :month_end | :year_end
    and match failure.fault.problem {
      :outside(a) => a.end - a.start > 24h * 63
      :gap(a, b) | :overlap(a, b) => a.end - a.start > 24h * 63 and b.end - b.start > 24h * 63
      else => false
    }
}

fn shown_periods(fault: Fault) -> List<Period> {
  match fault.problem {
    :outside(given) => [given]
    :gap(earlier, later) | :overlap(earlier, later) => [earlier, later]
    :failed(_)
      | :no_occurrence
      | :not_advancing(_)
      | :changed(_, _)
      | :missed(_)
      | :not_due(_) => []
  }
}

// A far fault that's outside the span may belong to a trap there, which has no case to claim it.
fn is_in_view(failure: Failure, cases: [Case]) -> Bool {
  if failure.reach == :near { return true }
  cases.first() is some(first)
    and cases.last() is some(last)
    and first.boundary.at <= failure.fault.at <= last.boundary.at
}
