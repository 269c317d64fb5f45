// Why a record lists just what it has parked, and just what it needs.
part of lemmas

internal proof fn remembers_its_group(record: Record, group: Size) {
  claim every filed in entered(record.entries, group) {
    record.schema.group_of(filed.entry.field) == group
      and record.meant(filed.entry) == filed.meaning
      and record.remembers(filed.entry)
  }
}

proof fn parked_for_has(record: Record, field: Str) {
  claim every entry: Entry {
    if record.schema.are_equivalent(field, entry.field)
        and record.schema.group_of(field) is some(group) {
      record.is_parked(entry)
        == record.parked_for(field).has(Filed { group, meaning: record.meant(entry), entry })
    }
  }
}

proof fn parks_what_isnt_shown(record: Record, parked: [Entry], field: Str) {
  require every entry: Entry { parked.has(entry) == record.is_parked(entry) }
  claim every filed in record.entries_for(field) {
    record.shows(field, filed.meaning)
      or (parked.has(filed.entry)
        and record.meant(filed.entry) == filed.meaning
        and record.schema.are_equivalent(filed.entry.field, field))
  }
}

// A value that a change takes out of another field is parked.
internal proof fn parks_what_it_takes_out(
  record: Record,
  field: Str,
  outcome: Outcome,
  parked: [Entry],
) {
  spec slots = record.schema.slots
  spec changed = record.schema.positions[field]

  require record.leads_to(outcome, field), record.has_field(field)
  require every entry: Entry { parked.has(entry) == outcome.record.is_parked(entry) }

  claim every at, slot in slots {
    if at != changed
        and meaning_at(slots, record.cells, at) is some(meaning)
        and not group_shows(slots, outcome.record.cells, slot.group, meaning) {
      any entry in parked {
        record.meant(entry) == meaning and record.schema.are_equivalent(entry.field, slot.path)
      }
    }
  } by {
    parks_what_isnt_shown(outcome.record, parked, slot.path)
  }

  prove every at, slot in slots {
    if at != changed and meaning_at(slots, record.cells, at) is some(meaning) {
      slot.group != slots[changed].group
        and any filed in entered(outcome.record.entries, slot.group) { filed.meaning == meaning }
    }
  }
}

internal proof fn marked_fields_are_needed(record: Record, needs: [Bool], needed: [Text]) {
  require marks_needs(needs, record.schema.slots, record.cells, 0),
    record.schema.is_in_order(needed)
  require every field: Text {
    needed.has(field) == (record.schema.positions.get(field) is some(at) and needs[at])
  }

  claim record.lists_needs(needed)

  prove every field: Text {
    record.lacks(field)
      == (record.schema.positions.get(field) is some(at) and record.cells[at] is :empty)
  }

  prove every at, slot in record.schema.slots { needs[at] == needed.has(slot.path) }
}

internal proof fn parks_all_but_those_taken_up(record: Record, next: Record, change: Change) {
  spec parked = record.parked_for(change.field)

  require identical(next.schema, record.schema)
  require next.parked_for(change.field)
    == if change.meaning(record.schema) is some(meaning) {
      parked.filter(filed => filed.meaning != meaning)
    } else {
      parked.filter(filed => not record.can_hold(change.field, filed.meaning))
    }

  claim every entry: Entry {
    if record.schema.are_equivalent(change.field, entry.field) {
      next.is_parked(entry) == (record.is_parked(entry) and not takes_up(record, change, entry))
    }
  }

  parked_for_has(record, change.field)
  parked_for_has(next, change.field)
}
