// Floors and ceilings on numbers.

import ./records { FieldError, Record }

// A value equal to a limit keeps it. If the field starts outside one, its starting value takes that
// one's place.
pub data Limit { floor: Int? = none, ceiling: Int? = none }

pub type Limits = Map<Text, Limit>

internal fn Limit.check(self, field: Str, record: Record) fails FieldError {
  _ = record.number(field)
  if @floor is some(floor) and @ceiling is some(ceiling) and floor > ceiling {
    fail :floor_above_ceiling(field)
  }
}
