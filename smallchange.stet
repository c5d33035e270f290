// Searches for low-effort edits to a record that would turn a refusal into an acceptance.

pub module

import ./edits
import ./records
import ./rules

pub type Record = records.Record
pub type Value = records.Value
pub type FieldError = records.FieldError
pub type Change = edits.Change
pub type Effect = edits.Effect
pub type Effort = edits.Effort
pub type Edit = edits.Edit
pub type Direction = rules.Direction
pub type Rules = rules.Rules
