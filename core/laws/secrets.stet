// What's promised about secret fields. These laws are read as those in changes.stet are.
import ../lemmas
import ../record { Record }
import ../spec/change { Change }
import ./helpers { apply, are_equivalent }

// A draft has no value of a secret field or its equivalents.
pub proof fn drafts_hold_no_secret(record: Record, field: Text) {
  claim if record.schema.is_secret(field) {
    every entry in record.draft() { not record.schema.are_equivalent(field, entry.field) }
  }
}

// After resuming, a secret field and its equivalents are all empty, with nothing parked, whatever
// the user goes on to do with other fields.
pub fn resume_secret_then_change(record: Record, field: Str, changes: [Change]) -> Record {
  spec is_secret = record.schema.is_secret(field)
  claim succeeds
  claim if succeeds and is_secret {
    result.parked_for(field).is_empty() and every other: Text {
      if record.schema.are_equivalent(field, other) { result.value_of(other) is none }
    }
  }

  draft = record.draft()
  var current = Record.from_draft(record.schema, draft)
  proof lemmas.resumes_whole_draft(record, draft)
  proof {
    if record.schema.positions.get(field) is some(at) {
      lemmas.drafts_whole_groups(record, record.schema.slots[at])
    }
  }

  for change in changes {
    invariant identical(current.schema, record.schema)
    invariant current.entries_for(field).is_empty() or not is_secret

    if are_equivalent(record, field, change.field) { continue }
    next = apply(current, change).record catch _ { continue }
    prove every filed in next.entries_for(field) { current.entries_for(field).has(filed) }
    prove if next.entries_for(field).first() is some(filed) {
      current.entries_for(field).has(filed)
    }

    current = next
  }

  current
}
