// Why `load` accepts just the values that some record could have, and makes them all active.
part of lemmas

// A record's own values pass the checks that `load` makes.
internal proof fn own_values_fit(record: Record, values: Map<Text, Value>, stored: [Cell]) {
  require record.has_just(record.schema, values), is_as_stored(record.schema.slots, values, stored)
  claim all_fit(record.schema.slots, values, stored)

  own_values_agree(record, values, stored, stored.size)
  prove every at, slot in record.schema.slots {
    if values.get(slot.path) is some(value) {
      not is_absent(stored, at) and is_allowed(slot, stored, value)
    }
  } by {
    later_cells_are_ignored(slot, stored, record.cells, at)
  }
}

proof fn own_values_agree(record: Record, values: Map<Text, Value>, stored: [Cell], end: Size) {
  require record.has_just(record.schema, values),
    is_as_stored(record.schema.slots, values, stored),
    end <= stored.size
  claim agree_before(stored, record.cells, end)
  decreases end

  if end > 0 { own_values_agree(record, values, stored, end - 1) }
}

internal proof fn remembers_its_entries(record: Record, entries: [Entry]) {
  require record.has_entries(entries)
  claim every entry: Entry { record.remembers(entry) == entries.has(entry) }
}

// If stored values pass the checks that `load` makes, entering them all gives just those values.
internal proof fn fitting_values_are_active(
  record: Record,
  values: Map<Text, Value>,
  stored: [Cell],
) {
  require remembers_just(record, values), is_as_stored(record.schema.slots, values, stored)
  require all_fit(record.schema.slots, values, stored)
  claim record.has_just(record.schema, values)
  claim every entry: Entry { not record.is_parked(entry) }

  fitting_values_agree(record, values, stored, stored.size)
  prove every field: Text { record.value_of(field) == values.get(field) } by {
    if values.get(field) is some(value) { prove record.remembers(Entry { field, value }) }
  }

  prove every entry: Entry { not record.is_parked(entry) } by {
    prove record.value_of(entry.field) == values.get(entry.field)
  }
}

proof fn fitting_values_agree(record: Record, values: Map<Text, Value>, stored: [Cell], end: Size) {
  require remembers_just(record, values), is_as_stored(record.schema.slots, values, stored)
  require all_fit(record.schema.slots, values, stored),
    has_one_of_each_group(record.schema.slots, stored),
    end <= stored.size
  claim agree_before(stored, record.cells, end)
  decreases end

  if end > 0 {
    at = end - 1
    slot = record.schema.slots[at]
    fitting_values_agree(record, values, stored, at)
    later_cells_are_ignored(slot, stored, record.cells, at)
    one_spelling(slot)
    entered_has(record.entries, slot.group)
    if not is_absent(stored, at) {
      prove every filed in entered(record.entries, slot.group) {
        filed.entry.field == slot.path and values.get(slot.path) == filed.entry.value
      }

      if values.get(slot.path) is some(value) {
        prove record.remembers(Entry { field: slot.path, value })
      }
    }
  }
}

spec fn remembers_just(record: Record, values: Map<Text, Value>) -> Bool {
  every entry: Entry {
    record.remembers(entry) == (values.get(entry.field) == entry.value)
  }
}
