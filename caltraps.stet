// Aims date-handling functions at month ends, leap days and clock changes, and says which kind of
// boundary breaks them.

pub module

import ./src/rules
import ./src/traps

pub type Change = rules.Change
pub type Rules = rules.Rules
pub type RulesError = rules.RulesError

pub type Trap = traps.Trap
pub type Boundary = traps.Boundary
