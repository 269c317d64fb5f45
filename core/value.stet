// The values that a record holds, and which of them fit in a field.
import json { Json }

// A choice, or the name of a variant, is a text.
pub type Value = text(Text) | number(Int) | flag(Bool)

Value is Json

Value is Shown {
  fn text(self) -> Text {
    match self {
      :text(text) => text
      :number(number) => "{number}"
      :flag(flag) => "{flag}"
    }
  }
}

// Forms post an empty text for each box that's left blank, so that's no value.
internal fn Value.is_empty_text(self) -> Bool { self is :text(text) and text.is_empty() }

// The values that a field could ever hold, whatever else has been chosen.
pub type Domain = text(max_chars: Size?) | number(min: Int, max: Int) | flag | choice(Set<Text>)

// Why a field can't hold a value.
pub type Misfit =
  | wrong_type
  | too_long(max_chars: Size)
  | too_small(min: Int)
  | too_large(max: Int)
  | not_an_option
  | ruled_out(by: List<Text>)  // A table forbids it, given what's in these fields.

Misfit is Shown {
  fn text(self) -> Text {
    match self {
      :wrong_type => "is of the wrong type"
      :too_long(max_chars) => "is longer than {max_chars.with_noun("character", "characters")}"
      :too_small(min) => "is less than {min}"
      :too_large(max) => "is more than {max}"
      :not_an_option => "isn't one of the options"
      :ruled_out(by) if by.is_empty() => "isn't offered"
      :ruled_out(by) => "isn't offered for this {by.join(" and ")}"
    }
  }
}

// Returns why the value isn't in this domain, or none if it is.
pub fn Domain.misfit(self, value: Value) -> Misfit? {
  match self {
    :text(max_chars) => {
      :text(text) = value else return :wrong_type
      if max_chars is some(limit) and text.char_count() > limit { :too_long(limit) } else { none }
    }
    :number(min, max) => {
      :number(number) = value else return :wrong_type
      if number < min { :too_small(min) } else if number > max { :too_large(max) } else { none }
    }
    :flag => if value is :flag(_) { none } else { :wrong_type }
    :choice(options) => {
      :text(option) = value else return :wrong_type
      if options.has(option) { none } else { :not_an_option }
    }
  }
}

// Whether no value at all is in this domain.
pub fn Domain.is_empty(self) -> Bool {
  match self {
    :text(_) | :flag => false
    :number(min, max) => min > max
    :choice(options) => options.is_empty()
  }
}
