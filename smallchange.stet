// Searches for low-effort edits to a record that would turn a refusal into an acceptance.

pub module

import ./records

pub type Record = records.Record
pub type Value = records.Value
pub type FieldError = records.FieldError
