// What the laws about a series of changes are written in. Apart from `Change`, these are never
// compiled.
import ../cells { Entry, Filed }
import ../record { Record }
import ../schema { Schema }
import ../terms { Meaning }
import ../value { Value }
import ./definitions { is_renewed, unless_empty }

// Enters a value, as a switch does, or clears the field if it's none or an empty text.
pub data Change { field: Text, value: Value? }

pub spec fn Change.new_value(self) -> Value? { unless_empty(@value) }

pub spec fn Change.makes(self, entry: Entry) -> Bool {
  @field == entry.field and @value == entry.value
}

pub spec fn Change.meaning(self, schema: Schema) -> Meaning? {
  schema.meaning(@field, try @new_value())
}

// The change is a blank for an empty field, or repeats the one that made the record.
pub spec fn Change.is_idle(self, record: Record) -> Bool {
  value = @new_value() else return record.value_of(@field) is none
  record.has_just_entered(@field, value)
}

// One of the changes enters the value in this field or an equivalent one.
pub spec fn enters(record: Record, changes: [Change], field: Str, meaning: Meaning) -> Bool {
  any change in changes {
    change.meaning(record.schema) == meaning and record.schema.are_equivalent(field, change.field)
  }
}

// The record had the entry already, or one of the changes put just that value in just that field.
pub spec fn was_entered(record: Record, changes: [Change], filed: Filed) -> Bool {
  record.entries.has(filed) or any change in changes { change.makes(filed.entry) }
}

// The change enters this parked value again, or clears a field that could hold it.
pub spec fn takes_up(record: Record, change: Change, entry: Entry) -> Bool {
  record.schema.are_equivalent(change.field, entry.field)
    and if change.meaning(record.schema) is some(meaning) {
      record.meant(entry) == meaning
    } else {
      record.can_hold(change.field, record.meant(entry))
    }
}

// The value that a change entered, and the choices that it renewed.
pub spec fn renewed_by(record: Record, next: Record, change: Change) -> [Entry] {
  if change.is_idle(record) { return [] }
  group = record.schema.group_of(change.field) else return []
  next.entries
    .filter(filed => is_renewed(record.schema.slots, record.cells, next.cells, group, filed))
    .map(filed => filed.entry)
}

// The field and each of its equivalents shows this value, if it can hold it.
pub spec fn holds_wherever_it_fits(record: Record, field: Str, value: Value) -> Bool {
  meaning = record.schema.meaning(field, value)
  every other: Text {
    if record.schema.are_equivalent(field, other) and record.can_hold(other, meaning) {
      record.meaning_shown(other) == meaning
    }
  }
}
