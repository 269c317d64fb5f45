// Facts about a resumed record: why it has all its values but the secret ones, and why it shows
// none that's older than an obsolete one.
import ./cells { Entry }
import ./lemmas
import ./obsolete { keeps_all }
import ./record { Record }
import ./schema { Schema, Slot }
import ./spec/definitions {
  can_hold, entered, is_absent, is_allowed, is_in_chosen_variant, value_at,
}
import ./spec/drafts { as_filed, entries_in, has_obsolete_value, is_obsolete, kept_from }
import ./terms { Meaning }
import ./value { Value }

// A record's draft has no empty text to pass over.
internal proof fn reads_every_entry(record: Record, schema: Schema, draft: [Entry]) {
  require draft == record.drafted().map(filed => filed.entry)
  claim entries_in(schema, draft) == draft.map(entry => as_filed(schema, entry))

  prove every entry in draft { entry.value != :text("") }
}

// Under its own schema, nothing in a record's draft is forgotten.
internal proof fn resumes_whole_draft(record: Record, draft: [Entry]) {
  require draft == record.drafted().map(filed => filed.entry)
  claim kept_from(record.schema.slots, entries_in(record.schema, draft), 0) == record.drafted()

  reads_every_entry(record, record.schema, draft)
  prove entries_in(record.schema, draft) == record.drafted()
  lemmas.filter_keeps_later(record.entries, filed => not record.schema.is_secret(filed.entry.field))
  keeps_all(record.schema.slots, record.drafted(), 0)
}

// A field's equivalents are marked as it is, so a draft has all of their entries or none.
internal proof fn drafts_whole_groups(record: Record, slot: Slot) {
  require record.schema.slots.has(slot)
  claim entered(record.drafted(), slot.group)
    == if slot.is_secret { [] } else { entered(record.entries, slot.group) }

  lemmas.entered_filters(
    record.entries,
    filed => not record.schema.is_secret(filed.entry.field),
    slot.group,
    _ => not slot.is_secret,
  )
}

spec fn agree_but_for_secrets(record: Record, resumed: Record, end: Int) -> Bool {
  every at, slot in record.schema.slots {
    at >= end
      or (is_absent(resumed.cells, at) == is_absent(record.cells, at)
        and value_at(resumed.cells, at)
          == if slot.is_secret { none } else { value_at(record.cells, at) })
  }
}

proof fn only_secrets_go(record: Record, resumed: Record, end: Size) {
  require identical(resumed.schema, record.schema), resumed.entries == record.drafted()
  require end <= record.cells.size
  claim agree_but_for_secrets(record, resumed, end)
  decreases end

  if end > 0 {
    at = end - 1
    slot = record.schema.slots[at]
    only_secrets_go(record, resumed, at)
    allows_the_same(record, resumed, at)
    drafts_whole_groups(record, slot)
    lemmas.one_spelling(slot)
  }
}

proof fn allows_the_same(record: Record, resumed: Record, at: Size) {
  require at < record.cells.size, agree_but_for_secrets(record, resumed, at)

  spec slot = record.schema.slots[at]
  claim is_in_chosen_variant(slot, resumed.cells) == is_in_chosen_variant(slot, record.cells)
  claim every value: Value {
    is_allowed(slot, resumed.cells, value) == is_allowed(slot, record.cells, value)
  }

  claim every meaning: Meaning {
    can_hold(slot, resumed.cells, meaning) == can_hold(slot, record.cells, meaning)
  }
}

internal proof fn other_values_stay(record: Record, resumed: Record, field: Str) {
  require identical(resumed.schema, record.schema), resumed.entries == record.drafted()
  require not record.schema.is_secret(field)
  claim resumed.value_of(field) == record.value_of(field)
  claim resumed.parked_for(field) == record.parked_for(field)

  only_secrets_go(record, resumed, record.cells.size)
  if record.schema.positions.get(field) is some(at) {
    slot = record.schema.slots[at]
    drafts_whole_groups(record, slot)
    filter_same(
      entered(record.entries, slot.group),
      filed => not record.shows(field, filed.meaning),
      filed => not resumed.shows(field, filed.meaning),
    )
  }
}

internal proof fn shows_nothing_obsolete(record: Record, field: Str) {
  claim if record.meaning_shown(field) is some(shown) {
    any filed in record.entries {
      record.schema.group_of(field) == filed.group
        and filed.meaning == shown
        and not is_obsolete(record.schema.slots, filed)
    }
  }

  if record.schema.group_of(field) is some(group) { lemmas.entered_has(record.entries, group) }
}

internal proof fn keeps_only_newer(schema: Schema, older: [Entry], entry: Entry, newer: [Entry]) {
  require has_obsolete_value(schema, entry)

  spec entries = entries_in(schema, older + [entry] + newer)
  claim every filed in kept_from(schema.slots, entries, 0) {
    filed.group != as_filed(schema, entry).group
      or is_obsolete(schema.slots, filed)
      or newer.has(filed.entry)
  }

  index = entries_in(schema, older).size
  prove entries == entries_in(schema, older) + [as_filed(schema, entry)] + entries_in(schema, newer)
  prove every later in index + 1..entries.size { newer.has(entries[later].entry) }
}
