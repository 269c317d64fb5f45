// Why a resumed record has what it should.
part of lemmas

// Which entries resuming keeps.

internal proof fn obsolete_come_first(slots: [Slot], entries: [Filed], start: Size) {
  claim has_obsolete_first(slots, kept_from(slots, entries, start))
  decreases entries.size - start

  if start < entries.size { obsolete_come_first(slots, entries, start + 1) }
}

// Resuming only forgets something if an entry is outdated.
internal proof fn keeps_all(slots: [Slot], entries: [Filed], start: Size) {
  require has_obsolete_first(slots, entries), start <= entries.size
  claim kept_from(slots, entries, start) == entries[start..]
  decreases entries.size - start

  if start < entries.size { keeps_all(slots, entries, start + 1) }
}

internal proof fn keeps_the_rest(slots: [Slot], entries: [Filed], start: Size) {
  claim every index in start..entries.size {
    is_outdated(slots, entries, index) or kept_from(slots, entries, start).has(entries[index])
  }

  claim if start < entries.size { kept_from(slots, entries, start).last() == entries.last() }
  decreases entries.size - start

  if start < entries.size { keeps_the_rest(slots, entries, start + 1) }
}

internal proof fn keeps_only_newer(schema: Schema, older: [Entry], entry: Entry, newer: [Entry]) {
  require has_obsolete_value(schema, entry)

  spec entries = entries_in(schema, older + [entry] + newer)
  claim every filed in kept_from(schema.slots, entries, 0) {
    filed.group != as_filed(schema, entry).group
      or is_obsolete(schema.slots, filed)
      or newer.has(filed.entry)
  }

  index = entries_in(schema, older).size
  prove entries == entries_in(schema, older) + [as_filed(schema, entry)] + entries_in(schema, newer)
  prove every later in index + 1..entries.size { newer.has(entries[later].entry) }
}

internal proof fn shows_nothing_obsolete(record: Record, field: Str) {
  claim if record.meaning_shown(field) is some(shown) {
    any filed in record.entries {
      record.schema.group_of(field) == filed.group
        and filed.meaning == shown
        and not is_obsolete(record.schema.slots, filed)
    }
  }

  if record.schema.group_of(field) is some(group) { entered_has(record.entries, group) }
}

// Under its own schema, a draft gives back all the values but the secret ones.

// A record's draft has no empty text to pass over.
internal proof fn reads_every_entry(record: Record, schema: Schema, draft: [Entry]) {
  require draft == record.drafted().map(filed => filed.entry)
  claim entries_in(schema, draft) == draft.map(entry => as_filed(schema, entry))

  prove every entry in draft { entry.value != :text("") }
}

// Under its own schema, nothing in a record's draft is forgotten.
internal proof fn resumes_whole_draft(record: Record, draft: [Entry]) {
  require draft == record.drafted().map(filed => filed.entry)
  claim kept_from(record.schema.slots, entries_in(record.schema, draft), 0) == record.drafted()

  reads_every_entry(record, record.schema, draft)
  prove entries_in(record.schema, draft) == record.drafted()
  filter_keeps_later(record.entries, filed => not record.schema.is_secret(filed.entry.field))
  keeps_all(record.schema.slots, record.drafted(), 0)
}

// A field's equivalents are marked as it is, so a draft has all of their entries or none.
internal proof fn drafts_whole_groups(record: Record, slot: Slot) {
  require record.schema.slots.has(slot)
  claim entered(record.drafted(), slot.group)
    == if slot.is_secret { [] } else { entered(record.entries, slot.group) }

  entered_filters(
    record.entries,
    filed => not record.schema.is_secret(filed.entry.field),
    slot.group,
    _ => not slot.is_secret,
  )
}

internal proof fn other_values_stay(record: Record, resumed: Record, field: Str) {
  require identical(resumed.schema, record.schema), resumed.entries == record.drafted()
  require not record.schema.is_secret(field)
  claim resumed.value_of(field) == record.value_of(field)
  claim resumed.parked_for(field) == record.parked_for(field)

  only_secrets_go(record, resumed, record.cells.size)
  if record.schema.positions.get(field) is some(at) {
    slot = record.schema.slots[at]
    drafts_whole_groups(record, slot)
    filter_same(
      entered(record.entries, slot.group),
      filed => not record.shows(field, filed.meaning),
      filed => not resumed.shows(field, filed.meaning),
    )
  }
}

proof fn only_secrets_go(record: Record, resumed: Record, end: Size) {
  require identical(resumed.schema, record.schema), resumed.entries == record.drafted()
  require end <= record.cells.size
  claim agree_but_for_secrets(record, resumed, end)
  decreases end

  if end > 0 {
    at = end - 1
    slot = record.schema.slots[at]
    only_secrets_go(record, resumed, at)
    allows_the_same(record, resumed, at)
    drafts_whole_groups(record, slot)
    one_spelling(slot)
  }
}

proof fn allows_the_same(record: Record, resumed: Record, at: Size) {
  require at < record.cells.size, agree_but_for_secrets(record, resumed, at)

  spec slot = record.schema.slots[at]
  claim is_in_chosen_variant(slot, resumed.cells) == is_in_chosen_variant(slot, record.cells)
  claim every value: Value {
    is_allowed(slot, resumed.cells, value) == is_allowed(slot, record.cells, value)
  }

  claim every meaning: Meaning {
    can_hold(slot, resumed.cells, meaning) == can_hold(slot, record.cells, meaning)
  }
}

spec fn agree_but_for_secrets(record: Record, resumed: Record, end: Int) -> Bool {
  every at, slot in record.schema.slots {
    at >= end
      or (is_absent(resumed.cells, at) == is_absent(record.cells, at)
        and value_at(resumed.cells, at)
          == if slot.is_secret { none } else { value_at(record.cells, at) })
  }
}

// Under any schema, what was entered last wins.

internal proof fn last_entry_is_newest(record: Record, entry: Entry) {
  require record.entries.last()?.entry == entry
  claim record.newest_entry(entry.field) == record.meant(entry)
}

internal proof fn recent_stay_last(record: Record, next: Record, change: Change, recent: [Entry]) {
  require ends_with(record.entries, recent)
  require if change.is_idle(record) {
    next.entries == record.entries
  } else {
    record.renews(next, change.field)
  }

  claim ends_with(next.entries, recent + renewed_by(record, next, change))

  if not change.is_idle(record) and record.schema.group_of(change.field) is some(group) {
    prove every filed in next.entries {
      renewed_by(record, next, change).has(filed.entry)
        == is_renewed(record.schema.slots, record.cells, next.cells, group, filed)
    }

    prove every j in 0..next.entries.size {
      every i in 0..j { is_later(next.entries, next.entries[j], next.entries[i]) }
    }
  }
}

internal proof fn recent_outlast_resuming(
  record: Record,
  draft: [Entry],
  resumed: Record,
  recent: [Entry],
) {
  spec entries = entries_in(resumed.schema, draft)

  require ends_with(record.drafted(), recent), draft == record.drafted().map(filed => filed.entry)
  require resumed.entries == kept_from(resumed.schema.slots, entries, 0)

  claim every entry in draft {
    every field: Text { yields_only_to(recent, resumed, entry, field) }
  }

  reads_every_entry(record, resumed.schema, draft)
  prove ends_with(entries, recent)
  prove entries.map(filed => filed.entry) == draft
  prove every filed in entries { as_filed(resumed.schema, filed.entry) == filed }
  prove every index, filed in entries {
    every field: Text { yields_only_to(recent, resumed, filed.entry, field) }
  } by {
    outlasts_resuming(resumed, recent, entries, index, field)
  }
}

proof fn outlasts_resuming(
  resumed: Record,
  recent: [Entry],
  entries: [Filed],
  index: Int,
  field: Str,
) {
  spec slots = resumed.schema.slots

  require resumed.entries == kept_from(slots, entries, 0), ends_with(entries, recent)
  require 0 <= index < entries.size,
    as_filed(resumed.schema, entries[index].entry) == entries[index]

  claim yields_only_to(recent, resumed, entries[index].entry, field)

  filed = entries[index]
  if recent.has(filed.entry)
      and resumed.schema.are_equivalent(filed.entry.field, field)
      and resumed.can_hold(field, filed.meaning) {
    if resumed.remembers(filed.entry) {
      kept_end_with(slots, entries, recent, 0)
      recent_win(resumed, recent, filed.entry, field)
    } else {
      keeps_the_rest(slots, entries, 0)
      entered_has(resumed.entries, filed.group)
      prove every kept in resumed.entries {
        kept.group != filed.group or is_obsolete(slots, kept) or recent.has(kept.entry)
      }

      shows_nothing_obsolete(resumed, field)
    }
  }
}

proof fn kept_end_with(slots: [Slot], entries: [Filed], recent: [Entry], start: Int) {
  require ends_with(entries, recent), start >= 0
  claim ends_with(kept_from(slots, entries, start), recent)
  decreases entries.size - start

  if start < entries.size { kept_end_with(slots, entries, recent, start + 1) }
}

proof fn recent_win(record: Record, recent: [Entry], entry: Entry, field: Str) {
  require ends_with(record.entries, recent), record.remembers(entry), recent.has(entry)
  require record.schema.are_equivalent(entry.field, field),
    record.can_hold(field, record.meant(entry))
  claim has_one_of(record, field, recent)

  if record.schema.group_of(field) is some(group) {
    unfold entered(record.entries, group)
    own = entered(record.entries, group)
    prove ends_with(own, recent)
    prove any filed in own {
      recent.has(filed.entry) and record.meaning_shown(field) == filed.meaning
    }
  }
}
