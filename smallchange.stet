// Searches for low-effort edits to a record that would turn a refusal into an acceptance.

pub module

import ./edits { edited_fields }
import ./queue { Queue }
import ./records
import ./rules
import ./suggestions
import ./trials { Budget, OutOfTests, passes, strip }

pub type Record = records.Record
pub type Value = records.Value
pub type FieldError = records.FieldError
pub type Change = edits.Change
pub type Effect = edits.Effect
pub type Effort = edits.Effort
pub type Edit = edits.Edit
pub type Direction = rules.Direction
pub type Rules = rules.Rules
pub type Suggestion = suggestions.Suggestion
pub type Variety = suggestions.Variety
pub type Outcome = suggestions.Outcome

pub type Count = Size where it >= 1

pub data Options {
  max_suggestions: Count = 3,
  variety: Variety = :separate,
  max_tests: Count = 100_000,  // How many times the test may be run.
}

// Looks for sets of edits that make `accepts` return true, and returns them cheapest first. If
// `accepts` fails, the search stops with that failure.
pub fn suggest<E>(
  record: Record,
  allowed: Rules,
  accepts: fn(Record) -> Bool fails E,
  options: Options = Options {},
) -> Outcome fails E | FieldError {
  open = allowed.open_edits(record)
  var budget = Budget { tests_left: options.max_tests }, found = List<Suggestion>()
  {
    if passes(record, [], edit budget, accepts) { return :already_accepted }

    var sets = Queue(open)
    while found.size < options.max_suggestions {
      chosen = sets.next(fields => options.variety.admits(found, fields)) else break
      if passes(record, chosen, edit budget, accepts) {
        found.push(Suggestion.of(record, strip(record, chosen, edit budget, accepts)))
      }
    }
  } catch OutOfTests(_) {
    return :cut_short(found)
  }

  if found.is_empty() { :impossible } else { :found(found) }
}
