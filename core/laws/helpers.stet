// The calls that the laws share. This file promises nothing of its own.
import ../cells { Entry }
import ../grounds { grounds_of }
import ../lemmas
import ../record { Outcome, Record }
import ../spec/change { Change, holds_wherever_it_fits, takes_up }
import ../spec/groups { rests_on }
import ../terms { Meaning, meaning_of }
import ../value { Value }

// Makes a change by the call that a user would. Most of the laws go through this.
internal fn apply(record: Record, change: Change) -> Outcome {
  claim succeeds
    == if change.new_value() is some(value) {
      record.accepts(change.field, value)
    } else {
      record.has_field(change.field)
    }

  claim if succeeds {
    record.leads_to(result, change.field)
      and result.record.value_of(change.field) == change.new_value()
  }

  claim if succeeds {
    every entry: Entry {
      if record.schema.are_equivalent(change.field, entry.field) {
        result.record.is_parked(entry)
          == (record.is_parked(entry) and not takes_up(record, change, entry))
      }
    }
  }

  claim if succeeds {
    record.keeps_order(result.record, change.field, change.meaning(record.schema))
  }

  claim if succeeds { change.is_idle(result.record) }
  claim if succeeds {
    if change.is_idle(record) {
      record.stays_as_it_is(result)
    } else {
      record.renews(result.record, change.field)
    }
  }

  claim if succeeds {
    every filed in result.record.entries { record.entries.has(filed) or change.makes(filed.entry) }
  }

  outcome = if change.value is some(value) {
    record.enter(change.field, value)
  } else {
    record.clear(change.field)
  }

  proof lemmas.parks_all_but_those_taken_up(record, outcome.record, change)
  outcome
}

// Makes each change that's accepted, apart from those to this field or its equivalents, and those
// that build on another value of it.
internal fn change_others(record: Record, field: Str, value: Value, changes: [Change]) -> Record {
  spec meaning = record.schema.meaning(field, value)
  spec is_last_entry = record.newest_entry(field) == meaning
  claim identical(result.schema, record.schema)
  claim if is_last_entry { holds_wherever_it_fits(result, field, value) }

  var current = record
  for change in changes {
    invariant identical(current.schema, record.schema)
    invariant current.newest_entry(field) == meaning or not is_last_entry

    if are_equivalent(record, field, change.field) { continue }
    if builds_on(current, change, field) and shows_another(current, field, value) { continue }
    current = apply(current, change).record catch _ { continue }
  }

  current
}

internal fn are_equivalent(record: Record, a: Str, b: Str) -> Bool {
  schema = record.schema
  schema.positions.get(a) is some(i)
    and schema.positions.get(b) is some(j)
    and schema.slots[i].group == schema.slots[j].group
}

// The change is to some other field, which rests on this choice.
internal fn builds_on(record: Record, change: Change, choice: Str) -> Bool {
  claim result
    == (record.schema.group_of(change.field) is some(group)
      and record.schema.group_of(choice) is some(ground)
      and group != ground
      and rests_on(record.schema.slots, group, ground))

  schema = record.schema
  schema.positions.get(change.field) is some(i)
    and schema.positions.get(choice) is some(j)
    and schema.slots[i].group != schema.slots[j].group
    and grounds_of(schema, schema.slots[i].group).has(schema.slots[j].group)
}

// Some other value is active in this field or an equivalent one.
internal fn shows_another(record: Record, field: Str, value: Value) -> Bool {
  claim result == any other: Meaning {
    other != record.schema.meaning(field, value) and record.shows(field, other)
  }

  at = record.schema.positions.get(field) else return false
  for position, slot in record.schema.slots {
    if slot.group == record.schema.slots[at].group
        and record.cells[position] is :filled(other)
        and meaning_of(slot, other) != meaning_of(record.schema.slots[at], value) {
      return true
    }
  }

  false
}
