// Checks a daily report, its mended version and a yearly reminder against Berlin's clocks.

import caltraps { Period, Plan, Rules, Schedule }
import time
import tzdata
import zone { Zone }

// This takes every day to have 24 hours.
fn report_day(here: Zone, at: Moment) -> Period {
  start = here.start_of_day(here.to_local(at).date)
  Period { start, end: start + 24h }
}

fn mended_report_day(here: Zone, at: Moment) -> Period {
  today = here.to_local(at).date
  tomorrow = today.plus_days(1) else panic("reports end before the year 10000")
  Period { start: here.start_of_day(today), end: here.start_of_day(tomorrow) }
}

// This takes every date to come again next year.
fn renewal(here: Zone, at: Moment) -> Moment? {
  today = here.to_local(at).date
  here.start_of_day(try time.Date.of(today.year + 1, today.month, today.day))
}

fn main() {
  berlin = tzdata.load("Europe/Berlin") else panic("tzdata has Berlin")
  plan = Plan.new(Rules.from_zone(berlin), 2024, 2024)

  Console.print("# Daily report\n{plan.check_periods(at => report_day(berlin, at))}\n")
  Console.print("# Mended\n{plan.check_periods(at => mended_report_day(berlin, at))}\n")

  renewals = plan.check_occurrences(Schedule { is_relative: true }, at => renewal(berlin, at))
  Console.print("# Renewal\n{renewals}")
}
