// Starts a record from stored values or from a draft, and saves one as a draft.
part of record

// A record that has exactly these values, such as one from a database. If the schema forbids any of
// them, this fails, since parking it would be a loss that nobody was shown. An empty text is no
// value, and is only refused if its field is unknown.
pub fn Record.load(schema: Schema, values: Map<Text, Value>) -> Record fails Refusal {
  claim if succeeds {
    result.is_stored_as(schema, values) and every entry: Entry { not result.is_parked(entry) }
  }

  claim if succeeds { result.just_filled is none }

  // It only refuses values that no record of this schema could have.
  claim if fails {
    every record: Record { not record.is_stored_as(schema, values) }
  }

  stored = values.map((field, value) => Entry { field, value })
  prove every entry: Entry {
    stored.has(entry) == (values.get(entry.field) == entry.value)
  }

  entries = file_all(schema, stored)
  filled = values.filter((_, value) => not value.is_empty_text())
  prove every field: Text { filled.get(field) == unless_empty(values.get(field)) }

  // In the record's own cells, a stray value may have been carried into an equivalent field, and
  // then a sound field that depends on that one would be blamed.
  cells = as_stored(schema, filled)
  prove every other: Record {
    if other.is_stored_as(schema, values) { all_fit(schema.slots, filled, cells) }
  } by {
    lemmas.own_values_fit(other, filled, cells)
  }

  // In this order, a bad variant is blamed, and not the fields in it.
  for at, slot in schema.slots {
    invariant all_fit(schema.slots[..at], filled, cells)

    value = filled.get(slot.path) else continue
    if cells[at] is :absent { fail :inactive_field(slot.path) }
    if misfit(slot, cells, value) is some(why) { fail :misfit(slot.path, why) }
  }

  record = record_of(schema, entries)
  proof lemmas.remembers_its_entries(record, stored.filter(entry => entry.value != :text("")))
  proof lemmas.fitting_values_are_active(record, filled, cells)
  record
}

// The active and parked values, for saving a record that isn't finished. Secret ones are left out.
// Keep the rest in this order, which is the order that they were entered in.
pub fn Record.draft(self) -> List<Entry> {
  claim result == @drafted().map(filed => filed.entry)
  claim every entry in result { not @schema.is_secret(entry.field) }

  @entries
    .filter(filed => not @schema.slots[@schema.positions[filed.entry.field]].is_secret)
    .map(filed => filed.entry)
}

// Takes up a record where `draft` left it. A value that the schema doesn't allow stays parked, and
// an empty text is left out. If a value is obsolete, so that neither its field nor any equivalent
// could take it, the older ones that could take its place are forgotten.
pub fn Record.from_draft(schema: Schema, draft: [Entry]) -> Record fails Refusal {
  claim succeeds == every entry in draft { schema.positions.has(entry.field) }
  claim if succeeds {
    identical(result.schema, schema)
      and result.entries == kept_from(schema.slots, entries_in(schema, draft), 0)
      and result.just_filled is none
  }

  var entries = file_all(schema, draft)
  proof lemmas.obsolete_come_first(schema.slots, entries, 0)
  forget_outdated(schema, edit entries)
  record_of(schema, entries)
}

fn file_all(schema: Schema, draft: [Entry]) -> Entries fails Refusal {
  claim succeeds == every entry in draft { schema.positions.has(entry.field) }
  claim if succeeds {
    result == entries_in(schema, draft)
      and is_filed_by_group(schema, result)
      and has_no_empty_text(result)
  }

  var entries: Entries = []
  for done, entry in draft {
    invariant entries == entries_in(schema, draft[..done])

    slot = schema.slots[position(schema, entry.field)]
    if not entry.value.is_empty_text() { entries.push(file(slot, entry.value)) }
  }

  entries
}
