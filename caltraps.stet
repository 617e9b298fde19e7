// Aims date-handling functions at month ends, leap days and clock changes, and says which kind of
// boundary breaks them.

pub module

import time
import ./src/cases
import ./src/rules
import ./src/traps { Span, Year }

pub type Change = rules.Change
pub type Rules = rules.Rules
pub type RulesError = rules.RulesError

pub type Trap = traps.Trap
pub type Boundary = traps.Boundary
pub type Case = cases.Case
pub type Reach = cases.Reach

// The cases for one zone and one span of years, in order of time. It can check many functions.
pub type Plan { rules: Rules, pub readonly cases: List<Case> }

pub data InvalidSpan { first_year: Int, last_year: Int }

pub InvalidSpan is Shown {
  fn text(self) -> Text {
    "{@first_year} to {@last_year} isn't a span within the years 1 to 9998"
  }
}

// Both years are included.
pub fn Plan.new(rules: Rules, first_year: Int, last_year: Int) -> Plan fails InvalidSpan {
  claim succeeds == (1 <= first_year <= last_year <= 9998)
  claim if succeeds {
    every change in rules.changes {
      if first_year <= time.date(change.at).year <= last_year {
        result.cases.any(case => case.boundary.at == change.at)
      }
    }
  }

  if Year.of(first_year) is some(first) and Year.of(last_year) is some(last) and first <= last {
    return Plan { rules, cases: cases.build(rules, Span { first, last }) }
  }

  fail InvalidSpan { first_year, last_year }
}
