// Decides which trap is responsible for each failure.
//
// One bug often fails several cases, as when the clocks change on the last day of March. So
// failures that touch the same days make one incident, and at most one trap is blamed for it.

import ./cases { Case }
import ./faults { Period }
import ./traps { Trap }
import ./trials { Failure }

// The cause is the one of the failures whose trap is blamed, if any is.
pub data Incident { failures: List<Failure>, cause: Failure? }

// Lists the incidents in order of time.
pub fn incidents(cases: [Case], failures: [Failure]) -> List<Incident> {
  // A trap is blamed only when its matching ordinary case passed.
  claim every incident in result {
    if incident.cause is some(cause) { cause.control is :passed and incident.failures.has(cause) }
  }

  // No failure is left out.
  claim every failure in failures { result.any(incident => incident.failures.has(failure)) }

  suspicions = Trap.all.map(trap => suspicion(trap, cases, failures))
  clusters(failures)
    .map(cluster => Incident { failures: cluster, cause: cause(cluster, suspicions) })
}

// Gathers the failures whose stretches overlap, directly or through others.
fn clusters(failures: [Failure]) -> List<List<Failure>> {
  claim every failure in failures { result.any(cluster => cluster.has(failure)) }

  var found = List<List<Failure>>(), cluster = List<Failure>(), end = Moment.epoch()
  for failure in failures.sorted_by(failure => stretch(failure).start) {
    days = stretch(failure)
    if not cluster.is_empty() and days.start >= end { found.push(replace(edit cluster, [])) }
    end = if cluster.is_empty() { days.end } else { max(end, days.end) }
    cluster.push(failure)
  }

  if not cluster.is_empty() { found.push(cluster) }
  found
}

// The time that a failure involves, from the days around its boundary to those around its fault.
fn stretch(failure: Failure) -> Period {
  boundary = failure.case.boundary
  Period {
    start: min(boundary.at, failure.fault.at) - boundary.radius(),
    end: max(boundary.at, failure.fault.at) + boundary.radius(),
  }
}

// The share of a trap's cases that failed while their controls passed, and then their number, so
// that six failures out of six weigh more than one out of one.
type Suspicion = (F64, Int)

fn suspicion(trap: Trap, cases: [Case], failures: [Failure]) -> Suspicion {
  tried = cases.count(case => case.boundary.trap == trap)
  failed = failures.count(failure => failure.trap() == trap and failure.control is :passed)
  (if tried == 0 { 0.0 } else { F64(failed) / F64(tried) }, failed)
}

// Picks the failure whose trap is the most suspect, or among equals, the closest to its fault.
fn cause(cluster: [Failure], suspicions: [Suspicion]) -> Failure? {
  claim if result is some(chosen) { chosen.control is :passed and cluster.has(chosen) }

  // The ordinary days right here aren't known to be sound, so the traps may all be bystanders.
  if cluster.any(failure => failure.reach == :near and failure.control is not :passed) {
    return none
  }

  cluster.filter(failure => failure.control is :passed).max_by(failure => {
    distance = (failure.fault.at - failure.case.boundary.at).abs()
    (suspicions[Int(failure.trap())], failure.reach == :near, -distance)
  })
}
