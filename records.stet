// A record of named values, such as a loan application or a design.

// A number is whole, so that sums are exact. For a fraction, count a smaller unit, such as cents.
pub type Value = number(Int) | word(Text) | flag(Bool)

Value is Shown {
  fn text(self) -> Text {
    match self {
      :number(number) => "{number}"
      :word(word) => word
      :flag(flag) => if flag { "yes" } else { "no" }
    }
  }
}

internal fn Value.is_same_kind(self, other: Value) -> Bool {
  match self {
    :number(_) => other is :number(_)
    :word(_) => other is :word(_)
    :flag(_) => other is :flag(_)
  }
}

// A mistake in how a field was described or used. Each case holds the field's name.
pub type FieldError =
  | missing(Text)
  | repeated(Text)
  | wrong_kind(Text)
  | no_direction(Text)
  | unlisted_word(Text)
  | repeated_word(Text)
  | floor_above_ceiling(Text)
  | overflow(Text)
  | too_much_effort(Text)

FieldError is Shown {
  fn text(self) -> Text {
    match self {
      :missing(field) => "the record has no field named {field}"
      :repeated(field) => "{field} is named twice"
      :wrong_kind(field) => "{field} holds another kind of value"
      :no_direction(field) => "an edit changes {field}, but the rules give it no direction"
      :unlisted_word(field) => "{field} has a word that its direction doesn't list"
      :repeated_word(field) => "{field} has a word that its direction lists twice"
      :floor_above_ceiling(field) => "{field} has a floor that's above its ceiling"
      :overflow(field) => "the edits make {field} too large for an Int"
      :too_much_effort(field) => "an edit of {field} makes the total effort too large for an Int"
    }
  }
}

pub data Record { values: Map<Text, Value> }

pub fn Record.of(fields: [(Text, Value)]) -> Record fails FieldError {
  var values = Map<Text, Value>()
  for (field, value) in fields {
    if values.has(field) { fail :repeated(field) }
    values[field] = value
  }

  Record { values }
}

pub fn Record.value(self, field: Str) -> read Value fails FieldError {
  @values.get(field) else fail :missing(field)
}

pub fn Record.number(self, field: Str) -> Int fails FieldError {
  :number(number) = @value(field) else fail :wrong_kind(field)
  number
}

pub fn Record.word(self, field: Str) -> Str fails FieldError {
  :word(word) = @value(field) else fail :wrong_kind(field)
  word
}

pub fn Record.flag(self, field: Str) -> Bool fails FieldError {
  :flag(flag) = @value(field) else fail :wrong_kind(field)
  flag
}
