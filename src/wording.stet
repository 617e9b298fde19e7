// Puts findings into words, with each instant in local time.

import time
import ./blame { Incident }
import ./faults { Fault, Period }
import ./rules { Rules }
import ./traps { Trap }
import ./trials { Failure }

pub fn incident_lines(rules: Rules, incident: Incident) -> List<Text> {
  lead = lead_failure(incident)
  var lines: List<Text> = [
    "{lead.trap().title} at {instant(rules, lead.case.boundary.at)}",
    "  {fault_line(rules, lead.fault)}",
    "  {control_line(rules, lead)}",
  ]

  if lead.is_landing {
    lines.push("  both were tried from the instants whose answers would land there")
  }

  if incident.too_long is not none {
    lines.push("  the periods are too long to tell the traps apart")
  } else if incident.cause is none and lead.control is :passed {
    lines.push("  the fault is outside the span")
  }

  others = Trap.all.filter(
    trap => incident.failures.any(failure => failure.trap() == trap and failure != lead)
  )
  if not others.is_empty() {
    lines.push("  also failing here: {others.map(trap => trap.title).join(", ")}")
  }

  lines
}

// The failure that's blamed, or else the one that best shows why none is.
fn lead_failure(incident: Incident) -> Failure {
  if (incident.cause else incident.too_long) is some(chosen) { return chosen }
  incident.failures.max_by(failure => (failure.control is not :passed, failure.reach == :near))
    else panic("an incident has a failure")
}

fn control_line(rules: Rules, failure: Failure) -> Text {
  center = failure.case.control(failure.control_reach)
    else return "there's no ordinary day to compare it with"
  verdict = match failure.control {
    :passed => "passed"
    :failed(_) => "failed too"
    :missing if failure.is_landing => "has no answer that lands on it"
    :missing => "runs past the schedule's end"
  }

  "the ordinary case at {instant(rules, center)} {verdict}"
}

pub fn fault_line(rules: Rules, fault: Fault) -> Text {
  at = instant(rules, fault.at)
  match fault.problem {
    :failed(message) => "the function failed at {at}: {message}"
    :outside(given) if given.end == fault.at =>
      "{at} was given {period(rules, given)}, which leaves out its end"
    :outside(given) => "{at} was given {period(rules, given)}, which doesn't hold it"
    :gap(earlier, later) =>
      "no period covers {period(rules, Period { start: earlier.end, end: later.start })}"
    :overlap(earlier, later) => "{period(rules, earlier)} overlaps {period(rules, later)}"
    :no_occurrence => "there's no occurrence after {at}"
    :not_advancing(next) => "the occurrence after {at} is {instant(rules, next)}, which isn't later"
    :changed(due, next) =>
      "the next occurrence was {instant(rules, due)}, but at {at} it's {instant(rules, next)}"
    :missed(given) => "the function missed {at}, and gave {instant(rules, given)}"
    :not_due(due) => "the function gave {at}, which isn't due, but {instant(rules, due)} is"
  }
}

fn period(rules: Rules, shown: Period) -> Text {
  "[{instant(rules, shown.start)}, {instant(rules, shown.end)})"
}

fn instant(rules: Rules, at: Moment) -> Text {
  offset = rules.offset_at(at)
  wall = at + offset

  // A broken function can give any instant, and formatting would clamp it to a plausible date.
  if not (time.min_millis <= wall.ms() <= time.max_millis) {
    return "{at.micros()} microseconds from 1970"
  }

  time.format(wall).trim_suffix("Z").trim_suffix(".000").trim_suffix(":00") + offset_text(offset)
}

fn offset_text(offset: Duration) -> Text {
  size = offset.abs()
  seconds = size.seconds() % 60
  text =
    "{if offset < 0s { "-" } else { "+" }}{(size / 1h).zero_pad(2)}:{(size / 1m % 60).zero_pad(2)}"
  micros = (size % 1s).micros()
  if micros != 0 { return "{text}:{seconds.zero_pad(2)}.{micros.zero_pad(6)}" }
  if seconds == 0 { text } else { "{text}:{seconds.zero_pad(2)}" }
}
