// The result of a check, grouped by the trap responsible.

import ./blame { Incident }
import ./cases { Case }
import ./faults { Fault }
import ./rules { Rules }
import ./traps { Trap }
import ./trials { Failure, Findings }
import ./wording

// The incidents that one trap is blamed for, and how many of its cases were tried.
pub data Group { trap: Trap, tried: Int, incidents: List<Incident> }

pub type Report {
  rules: Rules,
  pub readonly tried: Int,
  pub readonly groups: List<Group>,
  // Incidents for which no trap can be blamed.
  pub readonly unexplained: List<Incident>,
  // Faults that a control found though its case didn't. If every trial passed, it may instead hold
  // one from the 31 days before a clock change, for a relative schedule, or a clash between trials.
  pub readonly ordinary_faults: List<Fault>,
}

pub fn build(rules: Rules, cases: [Case], findings: Findings) -> Report {
  claim result.passed() == (findings.failures.is_empty() and findings.ordinary_faults.is_empty())

  // A trap is blamed for an incident only when its own case there failed, and the matching ordinary
  // case passed. So did that of every case there that failed near its boundary.
  claim every group in result.groups {
    not group.incidents.is_empty()
      and every incident in group.incidents { is_fair_blame(group.trap, incident) }
  }

  // No failure is made up.
  claim every incident in result.unexplained {
    every failure in incident.failures { findings.failures.has(failure) }
  }

  claim every group in result.groups {
    every incident in group.incidents {
      every failure in incident.failures { findings.failures.has(failure) }
    }
  }

  // No failure is left out.
  claim every failure in findings.failures { result.lists(failure) }
  claim result.ordinary_faults == findings.ordinary_faults

  incidents = blame.incidents(rules, cases, findings.failures)
  Report {
    rules,
    tried: cases.size,
    groups: groups(cases, incidents),
    unexplained: incidents.filter(incident => incident.cause is none),
    ordinary_faults: findings.ordinary_faults,
  }
}

pub spec fn Report.lists(self, failure: Failure) -> Bool {
  @unexplained.any(incident => incident.failures.has(failure))
    or @groups.any(group => group.incidents.any(incident => incident.failures.has(failure)))
}

pub spec fn Report.lists_fault(self, fault: Fault) -> Bool {
  @ordinary_faults.has(fault) or any failure: Failure { failure.fault == fault and @lists(failure) }
}

pub spec fn Report.lists_control_fault(self, fault: Fault) -> Bool {
  any failure: Failure { failure.control == :failed(fault) and @lists(failure) }
}

pub spec fn Report.lists_case(self, case: Case) -> Bool {
  any failure: Failure { failure.case == case and @lists(failure) }
}

pub spec fn Report.blames(self, failure: Failure) -> Bool {
  @groups.any(group => group.incidents.any(incident => incident.cause == failure))
}

pub spec fn is_fair_blame(trap: Trap, incident: Incident) -> Bool {
  incident.cause is some(cause)
    and incident.failures.has(cause)
    and cause.case.boundary.trap == trap
    and cause.control is :passed
    and not blame.is_too_long_spec(cause)
    and every failure in incident.failures { failure.reach == :far or failure.control is :passed }
}

fn groups(cases: [Case], incidents: [Incident]) -> List<Group> {
  claim every group in result {
    not group.incidents.is_empty() and every incident in group.incidents {
      incidents.has(incident)
        and incident.cause is some(cause)
        and cause.case.boundary.trap == group.trap
    }
  }

  claim every incident in incidents {
    incident.cause is none or result.any(group => group.incidents.has(incident))
  }

  var found = List<Group>()
  for index, trap in Trap.all {
    invariant every incident in incidents {
      if incident.cause is some(cause) and Int(cause.trap()) < index {
        found.any(group => group.incidents.has(incident))
      }
    }

    blamed = incidents.filter(incident => incident.cause?.trap() == trap)
    if blamed.is_empty() { continue }
    tried = cases.count(case => case.boundary.trap == trap)
    found.push(Group { trap, tried, incidents: blamed })
  }

  found
}

// Whether no fault was found at all.
pub fn Report.passed(self) -> Bool {
  @groups.is_empty() and @unexplained.is_empty() and @ordinary_faults.is_empty()
}

// Lists the traps that are blamed. A function that fails every day has none, so ask `passed` to
// learn whether it's sound.
pub fn Report.blamed(self) -> List<Trap> {
  claim every trap: Trap {
    result.has(trap) == any group in @groups { group.trap == trap }
  }

  @groups.map(group => group.trap)
}

// It holds the report's text, since a test prints a failure's fields, and a report's would begin
// with all of the zone's changes.
pub data CheckFailed { report: Text }

pub CheckFailed is Shown {
  fn text(self) -> Text { @report }
}

pub fn Report.ensure_passed(self) fails CheckFailed {
  claim succeeds == @passed()

  if not @passed() { fail CheckFailed { report: "{self}" } }
}

// The text shows this many examples under each heading, and counts the rest.
const max_examples = 3

pub Report is Shown {
  fn text(self) -> Text {
    if @passed() { return "All {@tried} cases passed." }

    var parts: List<Text> = ["Faults were found among {@tried} cases."]
    for blamed in @groups {
      heading = "Blamed: {blamed.trap.title} ({blamed.incidents.size} of {blamed.tried})"
      parts.push(
        section(heading, blamed.incidents, incident => wording.incident_lines(@rules, incident))
      )
    }

    if not @unexplained.is_empty() {
      parts.push(
        section(
          "No trap is blamed",
          @unexplained,
          incident => wording.incident_lines(@rules, incident),
        )
      )
    }

    if not @ordinary_faults.is_empty() {
      // Controls that share a day can find the same fault.
      distinct = Set.of(@ordinary_faults.map(fault => wording.fault_line(@rules, fault))).keys()
      parts.push(section("On ordinary days", distinct, line => [line]))
    }

    parts.join("\n\n")
  }
}

fn section<T>(heading: Str, items: [T], describe: fn(T) -> List<Text>) -> Text {
  var lines = items.first_items(max_examples).flat_map(describe)
  if items.size > max_examples { lines.push("and {items.size - max_examples} more") }
  "{heading}\n  {lines.join("\n  ")}"
}
