// What's promised about stored values and drafts. These laws are read as those in changes.stet are.
import ../cells { Entry }
import ../lemmas
import ../record { Record }
import ../schema { Schema }
import ../spec/change { Change, enters, holds_wherever_it_fits, renewed_by }
import ../spec/drafts {
  as_filed, ends_with, entries_in, has_obsolete_first, has_obsolete_value, has_one_of,
  has_same_values, is_obsolete, yields_only_to,
}
import ../value { Value }
import ./changes { entries_stay_as_entered }
import ./helpers { apply }

// A record's values can always be loaded again, and all come back.
pub fn store_and_load(record: Record) -> Bool {
  claim succeeds and result

  proof lemmas.shows_no_empty_text(record)
  values = record.values()
  Record.load(record.schema, values).values() == values
}

// A record's draft can always be taken up. Each field that isn't secret then has the same values,
// both active and parked.
pub fn save_and_resume(record: Record) -> Record {
  claim succeeds
  claim if succeeds {
    every field: Text {
      record.schema.is_secret(field) or has_same_values(record, result, field)
    }
  }

  draft = record.draft()
  resumed = Record.from_draft(record.schema, draft)
  proof lemmas.resumes_whole_draft(record, draft)
  prove every field: Text {
    if not record.schema.is_secret(field) { has_same_values(record, resumed, field) }
  } by {
    lemmas.other_values_stay(record, resumed, field)
  }

  resumed
}

// A draft that's resumed under any schema and saved again is the same draft, unless that schema
// makes one of its fields secret, or one of its values is forgotten for an obsolete one.
pub fn resume_and_save(record: Record, schema: Schema) -> Bool {
  claim if succeeds
      and (every entry in record.draft() { not schema.is_secret(entry.field) })
      and has_obsolete_first(schema.slots, entries_in(schema, record.draft())) {
    result
  }

  draft = record.draft()
  resumed = Record.from_draft(schema, draft)
  prove if has_obsolete_first(schema.slots, entries_in(schema, draft)) {
    resumed.has_entries(draft)
  } by {
    lemmas.reads_every_entry(record, schema, draft)
    lemmas.keeps_all(schema.slots, entries_in(schema, draft), 0)
  }

  prove if resumed.has_entries(draft)
      and every entry in draft { not schema.is_secret(entry.field) } {
    resumed.drafted() == resumed.entries
  }

  resumed.draft() == draft
}

// Whatever schema a draft is resumed under, the value that was entered last is held wherever it
// fits, unless it's a secret.
pub fn enter_then_resume(record: Record, field: Str, value: Value, schema: Schema) -> Record {
  require value != :text("")
  spec is_secret = record.schema.is_secret(field)
  claim if succeeds and not is_secret { holds_wherever_it_fits(result, field, value) }

  entered_last = record.enter(field, value).record
  draft = entered_last.draft()
  resumed = Record.from_draft(schema, draft)
  prove if not is_secret {
    resumed.newest_entry(field) == resumed.meant(Entry { field, value })
  } by {
    lemmas.reads_every_entry(entered_last, schema, draft)
    prove draft.last() == Entry { field, value }
    lemmas.keeps_the_rest(schema.slots, entries_in(schema, draft), 0)
    lemmas.last_entry_is_newest(resumed, Entry { field, value })
  }

  resumed
}

// Nor does any older value overwrite one that these changes entered, or a choice that they
// renewed. While that's in the draft, a field that can hold it has a value from these changes. It
// may only be empty if the value was forgotten for a later one that's obsolete.
pub fn change_then_resume(record: Record, changes: [Change], schema: Schema) -> ProofOnly<Bool> {
  claim if succeeds { result }

  var current = record
  spec var recent: List<Entry> = []
  for change in changes {
    // What a change renews goes to the end, and all else keeps its order.
    invariant ends_with(current.entries, recent)

    next = apply(current, change).record catch _ { continue }
    proof lemmas.recent_stay_last(current, next, change, recent)
    spec recent = recent + renewed_by(current, next, change)
    current = next
  }

  draft = current.draft()
  resumed = Record.from_draft(schema, draft)
  spec drafted = draft.filter(entry => recent.has(entry))
  prove ends_with(current.drafted(), recent)
  prove every filed in current.drafted() { drafted.has(filed.entry) == recent.has(filed.entry) }
  proof lemmas.recent_outlast_resuming(current, draft, resumed, drafted)
  proof_only(
    every entry in draft {
      every field: Text { yields_only_to(drafted, resumed, entry, field) }
    }
  )
}

// Resuming keeps each obsolete value, parked.
pub fn resume_obsolete(schema: Schema, draft: [Entry]) -> Record {
  claim succeeds == every entry in draft { schema.positions.has(entry.field) }
  claim if succeeds {
    every entry in draft {
      result.is_parked(entry) or not has_obsolete_value(schema, entry)
    }
  }

  resumed = Record.from_draft(schema, draft)
  proof lemmas.keeps_the_rest(schema.slots, entries_in(schema, draft), 0)
  prove every entry in draft {
    if has_obsolete_value(schema, entry) { resumed.is_parked(entry) }
  } by {
    prove entries_in(schema, draft).has(as_filed(schema, entry))
    prove resumed.entries.has(as_filed(schema, entry))
    lemmas.entered_has(resumed.entries, as_filed(schema, entry).group)
  }

  resumed
}

// An older value never takes the place of an obsolete one, on resuming or after any changes. Its
// field and the equivalents only ever show what was drafted after it, or has been entered since.
pub fn resume_obsolete_then_change(
  schema: Schema,
  older: [Entry],
  entry: Entry,
  newer: [Entry],
  changes: [Change],
) -> Record {
  claim succeeds == every drafted in older + [entry] + newer { schema.positions.has(drafted.field) }
  claim if succeeds and has_obsolete_value(schema, entry) {
    every field: Text {
      if schema.are_equivalent(entry.field, field) and result.meaning_shown(field) is some(shown) {
        has_one_of(result, field, newer) or enters(result, changes, field, shown)
      }
    }
  }

  draft = (copy older) + [entry] + (copy newer)
  resumed = Record.from_draft(schema, draft)
  spec group = as_filed(schema, entry).group
  prove if has_obsolete_value(schema, entry) {
    every filed in resumed.entries {
      filed.group != group or is_obsolete(schema.slots, filed) or newer.has(filed.entry)
    }
  } by {
    lemmas.keeps_only_newer(schema, older, entry, newer)
  }

  last = entries_stay_as_entered(resumed, changes)
  prove every field: Text {
    if has_obsolete_value(schema, entry)
        and schema.are_equivalent(entry.field, field)
        and last.meaning_shown(field) is some(shown) {
      has_one_of(last, field, newer) or enters(last, changes, field, shown)
    }
  } by {
    lemmas.shows_nothing_obsolete(last, field)
  }

  last
}
