// Rules about several calls. Each is a function that makes those calls, and is only here to be
// proved. Where they speak of a value, any that means the same will do, unless they compare the
// `values()` of two records.
import ./cells { Entry }
import ./lemmas
import ./record { Outcome, Record }
import ./schema { Schema, rests_on }
import ./spec/changes { Change, enters, holds_wherever_it_fits, renewed_by, takes_up, was_entered }
import ./spec/definitions { comes_after, entered, group_shows, meaning_at }
import ./spec/drafts {
  as_filed, ends_with, entries_in, has_obsolete_first, has_obsolete_value, has_one_of,
  has_same_values, is_obsolete, yields_only_to,
}
import ./terms { Meaning, meaning_of }
import ./value { Value }

// After any change that's accepted, the field can be put back as it was, and then so is every
// value.
pub fn away_and_back(record: Record, change: Change) -> Bool {
  claim succeeds and result

  proof lemmas.shows_no_empty_text(record)
  away = apply(record, change) catch _ { return true }
  back = apply(away.record, Change { field: change.field, value: record.get(change.field) }).record
  proof lemmas.cells_agree(
    record.schema,
    record.entries,
    record.cells,
    back.entries,
    back.cells,
    away.record.entries,
    record.schema.positions[change.field],
    record.cells.size,
  )
  back.values() == record.values()
}

// Clearing an empty field, or giving it an empty text, gives back the very same record. So it makes
// no difference to any later answer or draft.
pub fn blank_for_empty_field(record: Record, change: Change) -> Outcome {
  spec is_idle = change.new_value() is none and record.value_of(change.field) is none
  claim if is_idle { succeeds == record.has_field(change.field) }
  claim if is_idle and succeeds { record.stays_as_it_is(result) }

  apply(record, change)
}

// Any change can be made again at once. That gives back the very same record too.
pub fn change_twice(record: Record, change: Change) -> ProofOnly<Bool> {
  claim succeeds
  claim if succeeds { result }

  once = apply(record, change).record catch _ { return proof_only(true) }
  twice = apply(once, change)
  proof_only(once.stays_as_it_is(twice))
}

// Once a value is entered, no changes to other fields can bring back a parked value in its place.
// Its field, or an equivalent one, holds it whenever that field can. That's so until the user
// builds on another value, which came back while this one didn't fit.
pub fn enter_then_change(record: Record, field: Str, value: Value, changes: [Change]) -> Record {
  require value != :text("")
  claim succeeds == record.accepts(field, value)
  claim if succeeds { holds_wherever_it_fits(result, field, value) }

  change_others(record.enter(field, value).record, field, value, changes)
}

// The same goes for each choice that a changed field rests on, unless the change is idle or itself
// altered that choice. So no value that was parked by then can push it out, and the user's entry
// with it.
pub fn build_then_change(
  record: Record,
  change: Change,
  choice: Str,
  changes: [Change],
) -> ProofOnly<Bool> {
  claim if succeeds { result }

  built = apply(record, change).record
  option = record.get(choice) else return proof_only(true)
  if not builds_on(record, change, choice) or built.get(choice) != option {
    return proof_only(true)
  }

  last = change_others(built, choice, option, changes)
  proof_only(change.is_idle(record) or holds_wherever_it_fits(last, choice, option))
}

fn change_others(record: Record, field: Str, value: Value, changes: [Change]) -> Record {
  spec meaning = record.schema.meaning(field, value)
  spec is_last_entry = record.newest_entry(field) == meaning
  claim identical(result.schema, record.schema)
  claim if is_last_entry { holds_wherever_it_fits(result, field, value) }

  var current = record
  for change in changes {
    invariant identical(current.schema, record.schema)
    invariant current.newest_entry(field) == meaning or not is_last_entry

    if are_equivalent(record, field, change.field) { continue }
    if builds_on(current, change, field) and shows_another(current, field, value) { continue }
    current = apply(current, change).record catch _ { continue }
  }

  current
}

// That also holds across changes to equivalent fields. Until the user replaces or clears a value, a
// field that can hold it has either that value or one that they've entered since. Here too, they
// mustn't build on another value in the meantime.
pub fn enter_then_change_any(
  record: Record,
  field: Str,
  value: Value,
  changes: [Change],
) -> Record {
  require value != :text("")
  spec meaning = record.schema.meaning(field, value)
  claim succeeds == record.accepts(field, value)
  claim if succeeds and any filed in result.entries_for(field) { filed.meaning == meaning } {
    every other: Text {
      if record.schema.are_equivalent(field, other) and result.can_hold(other, meaning) {
        result.meaning_shown(other) is some(shown)
          and (shown == meaning or enters(record, changes, field, shown))
      }
    }
  }

  var current = record.enter(field, value).record
  for change in changes {
    invariant identical(current.schema, record.schema)
    invariant every newer: Meaning {
      if comes_after(current.entries_for(field), newer, meaning) {
        newer == meaning or enters(record, changes, field, newer)
      }
    }

    if builds_on(current, change, field) and shows_another(current, field, value) { continue }
    current = apply(current, change).record catch _ { continue }
  }

  current
}

// However many variants a value has passed through, it means exactly what one of the record's
// entries does, in the field that it was entered in. That's its own field or an equivalent one.
pub proof fn carrying_keeps_meaning(record: Record, field: Text) {
  claim if record.value_of(field) is some(value) {
    any filed in record.entries {
      record.schema.are_equivalent(filed.entry.field, field)
        and record.meant(filed.entry) == record.schema.meaning(field, value)
    }
  }

  if record.schema.group_of(field) is some(group) and record.value_of(field) is some(value) {
    prove any filed in entered(record.entries, group) {
      filed.meaning == record.schema.meaning(field, value)
    }
  }
}

// No change rewrites one of a record's entries, or makes one up.
pub fn entries_stay_as_entered(record: Record, changes: [Change]) -> Record {
  claim identical(result.schema, record.schema)
  claim every filed in result.entries { was_entered(record, changes, filed) }

  var current = record
  for change in changes {
    current = apply(current, change).record catch _ { continue }
  }

  current
}

// A value that's listed as a loss is parked for its own field or an equivalent one.
pub fn losses_are_parked(record: Record, change: Change) -> ProofOnly<Bool> {
  claim if succeeds { result }

  outcome = apply(record, change)
  parked = outcome.record.parked()
  spec slots = record.schema.slots
  spec changed = record.schema.positions[change.field]
  prove every at, slot in slots {
    if at != changed and meaning_at(slots, record.cells, at) is some(meaning) {
      slot.group != slots[changed].group
        and any filed in entered(outcome.record.entries, slot.group) { filed.meaning == meaning }
    }
  }

  prove every at, slot in slots {
    if at != changed
        and meaning_at(slots, record.cells, at) is some(meaning)
        and not group_shows(slots, outcome.record.cells, slot.group, meaning) {
      any entry in parked {
        record.meant(entry) == meaning and record.schema.are_equivalent(entry.field, slot.path)
      }
    }
  } by {
    lemmas.parks_what_isnt_shown(outcome.record, parked, slot.path)
  }

  proof_only(
    every loss in outcome.losses {
      any entry in parked {
        record.meant(entry) == record.schema.meaning(loss.field, loss.value)
          and record.schema.are_equivalent(entry.field, loss.field)
      }
    }
  )
}

// A change throws no parked value away. Each is still parked or has become active, unless the user
// cleared a field that it would then have appeared in.
pub fn parked_values_outlast(record: Record, change: Change) -> Record {
  claim if succeeds {
    every entry: Entry {
      if record.is_parked(entry) {
        result.is_parked(entry)
          or result.shows(entry.field, record.meant(entry))
          or (change.new_value() is none and takes_up(record, change, entry))
      }
    }
  }

  apply(record, change).record
}

// Putting a field straight back also leaves the same values parked, apart from any that the first
// change took up.
pub fn parked_away_and_back(record: Record, change: Change) -> Record {
  claim if succeeds {
    every entry: Entry {
      result.is_parked(entry) == (record.is_parked(entry) and not takes_up(record, change, entry))
    }
  }

  proof lemmas.shows_no_empty_text(record)
  away = apply(record, change).record
  back = apply(away, Change { field: change.field, value: record.get(change.field) }).record
  proof lemmas.cells_agree(
    record.schema,
    record.entries,
    record.cells,
    back.entries,
    back.cells,
    away.entries,
    record.schema.positions[change.field],
    record.cells.size,
  )
  prove every entry: Entry {
    back.shows(entry.field, record.meant(entry)) == record.shows(entry.field, record.meant(entry))
  }

  back
}

// A record's draft can always be taken up. Each field that isn't secret then has the same values,
// both active and parked.
pub fn save_and_resume(record: Record) -> Record {
  claim succeeds
  claim if succeeds {
    every field: Text {
      record.schema.is_secret(field) or has_same_values(record, result, field)
    }
  }

  draft = record.draft()
  resumed = Record.from_draft(record.schema, draft)
  proof lemmas.resumes_whole_draft(record, draft)
  prove every field: Text {
    if not record.schema.is_secret(field) { has_same_values(record, resumed, field) }
  } by {
    lemmas.other_values_stay(record, resumed, field)
  }

  resumed
}

// Whatever schema a draft is resumed under, the value that was entered last is held wherever it
// fits, unless it's a secret.
pub fn enter_then_resume(record: Record, field: Str, value: Value, schema: Schema) -> Record {
  require value != :text("")
  spec is_secret = record.schema.is_secret(field)
  claim if succeeds and not is_secret { holds_wherever_it_fits(result, field, value) }

  entered_last = record.enter(field, value).record
  draft = entered_last.draft()
  resumed = Record.from_draft(schema, draft)
  prove if not is_secret {
    resumed.newest_entry(field) == resumed.meant(Entry { field, value })
  } by {
    lemmas.reads_every_entry(entered_last, schema, draft)
    prove draft.last() == Entry { field, value }
    lemmas.keeps_the_rest(schema.slots, entries_in(schema, draft), 0)
    lemmas.last_entry_is_newest(resumed, Entry { field, value })
  }

  resumed
}

// Nor does any older value overwrite one that these changes entered, or a choice that they
// renewed. While that's in the draft, a field that can hold it has a value from these changes. It
// may only be empty if the value was forgotten for a later one that's obsolete.
pub fn change_then_resume(record: Record, changes: [Change], schema: Schema) -> ProofOnly<Bool> {
  claim if succeeds { result }

  var current = record
  spec var recent: List<Entry> = []
  for change in changes {
    // What a change renews goes to the end, and all else keeps its order.
    invariant ends_with(current.entries, recent)

    next = apply(current, change).record catch _ { continue }
    proof lemmas.recent_stay_last(current, next, change, recent)
    spec recent = recent + renewed_by(current, next, change)
    current = next
  }

  draft = current.draft()
  resumed = Record.from_draft(schema, draft)
  spec drafted = draft.filter(entry => recent.has(entry))
  prove ends_with(current.drafted(), recent)
  prove every filed in current.drafted() { drafted.has(filed.entry) == recent.has(filed.entry) }
  proof lemmas.recent_outlast_resuming(current, draft, resumed, drafted)
  proof_only(
    every entry in draft {
      every field: Text { yields_only_to(drafted, resumed, entry, field) }
    }
  )
}

// An older value never takes the place of an obsolete one, on resuming or after any changes. Its
// field and the equivalents only ever show what was drafted after it, or has been entered since.
pub fn resume_obsolete_then_change(
  schema: Schema,
  older: [Entry],
  entry: Entry,
  newer: [Entry],
  changes: [Change],
) -> Record {
  claim succeeds == every drafted in older + [entry] + newer { schema.positions.has(drafted.field) }
  claim if succeeds and has_obsolete_value(schema, entry) {
    every field: Text {
      if schema.are_equivalent(entry.field, field) and result.meaning_shown(field) is some(shown) {
        has_one_of(result, field, newer) or enters(result, changes, field, shown)
      }
    }
  }

  draft = (copy older) + [entry] + (copy newer)
  resumed = Record.from_draft(schema, draft)
  spec group = as_filed(schema, entry).group
  prove if has_obsolete_value(schema, entry) {
    every filed in resumed.entries {
      filed.group != group or is_obsolete(schema.slots, filed) or newer.has(filed.entry)
    }
  } by {
    lemmas.keeps_only_newer(schema, older, entry, newer)
  }

  last = entries_stay_as_entered(resumed, changes)
  prove every field: Text {
    if has_obsolete_value(schema, entry)
        and schema.are_equivalent(entry.field, field)
        and last.meaning_shown(field) is some(shown) {
      has_one_of(last, field, newer) or enters(last, changes, field, shown)
    }
  } by {
    lemmas.shows_nothing_obsolete(last, field)
  }

  last
}

// Resuming keeps each obsolete value, parked.
pub fn resume_obsolete(schema: Schema, draft: [Entry]) -> Record {
  claim succeeds == every entry in draft { schema.positions.has(entry.field) }
  claim if succeeds {
    every entry in draft {
      result.is_parked(entry) or not has_obsolete_value(schema, entry)
    }
  }

  resumed = Record.from_draft(schema, draft)
  proof lemmas.keeps_the_rest(schema.slots, entries_in(schema, draft), 0)
  prove every entry in draft {
    if has_obsolete_value(schema, entry) { resumed.is_parked(entry) }
  } by {
    prove entries_in(schema, draft).has(as_filed(schema, entry))
    prove resumed.entries.has(as_filed(schema, entry))
    lemmas.entered_has(resumed.entries, as_filed(schema, entry).group)
  }

  resumed
}

// A draft that's resumed under any schema and saved again is the same draft, unless that schema
// makes one of its fields secret, or one of its values is forgotten for an obsolete one.
pub fn resume_and_save(record: Record, schema: Schema) -> Bool {
  claim if succeeds
      and (every entry in record.draft() { not schema.is_secret(entry.field) })
      and has_obsolete_first(schema.slots, entries_in(schema, record.draft())) {
    result
  }

  draft = record.draft()
  resumed = Record.from_draft(schema, draft)
  prove if has_obsolete_first(schema.slots, entries_in(schema, draft)) {
    resumed.has_entries(draft)
  } by {
    lemmas.reads_every_entry(record, schema, draft)
    lemmas.keeps_all(schema.slots, entries_in(schema, draft), 0)
  }

  prove if resumed.has_entries(draft)
      and every entry in draft { not schema.is_secret(entry.field) } {
    resumed.drafted() == resumed.entries
  }

  resumed.draft() == draft
}

// A draft has no value of a secret field or its equivalents.
pub proof fn drafts_hold_no_secret(record: Record, field: Text) {
  claim if record.schema.is_secret(field) {
    every entry in record.draft() { not record.schema.are_equivalent(field, entry.field) }
  }
}

// After resuming, a secret field and its equivalents are all empty, with nothing parked, whatever
// the user goes on to do with other fields.
pub fn resume_secret_then_change(record: Record, field: Str, changes: [Change]) -> Record {
  spec is_secret = record.schema.is_secret(field)
  claim succeeds
  claim if succeeds and is_secret {
    result.parked_for(field).is_empty() and every other: Text {
      if record.schema.are_equivalent(field, other) { result.value_of(other) is none }
    }
  }

  draft = record.draft()
  var current = Record.from_draft(record.schema, draft)
  proof lemmas.resumes_whole_draft(record, draft)
  proof {
    if record.schema.positions.get(field) is some(at) {
      lemmas.drafts_whole_groups(record, record.schema.slots[at])
    }
  }

  for change in changes {
    invariant identical(current.schema, record.schema)
    invariant current.entries_for(field).is_empty() or not is_secret

    if are_equivalent(record, field, change.field) { continue }
    next = apply(current, change).record catch _ { continue }
    prove every filed in next.entries_for(field) { current.entries_for(field).has(filed) }
    prove if next.entries_for(field).first() is some(filed) {
      current.entries_for(field).has(filed)
    }

    current = next
  }

  current
}

// A record's values can always be loaded again, and all come back.
pub fn store_and_load(record: Record) -> Bool {
  claim succeeds and result

  proof lemmas.shows_no_empty_text(record)
  values = record.values()
  Record.load(record.schema, values).values() == values
}

// An empty text is never active, parked or in a draft, and no change lists one as a loss.
pub fn empty_texts_are_nowhere(record: Record, change: Change) -> Bool {
  claim result

  proof lemmas.shows_no_empty_text(record)
  proof lemmas.parks_no_empty_text(record)
  empty = Value.text("")
  losses = apply(record, change).losses catch _ { [] }
  record.values().all((_, value) => value != empty)
    and record.parked().all(entry => entry.value != empty)
    and record.draft().all(entry => entry.value != empty)
    and losses.all(loss => loss.value != empty)
}

fn are_equivalent(record: Record, a: Str, b: Str) -> Bool {
  schema = record.schema
  schema.positions.get(a) is some(i)
    and schema.positions.get(b) is some(j)
    and schema.slots[i].group == schema.slots[j].group
}

// The change is to some other field, which rests on this choice.
fn builds_on(record: Record, change: Change, choice: Str) -> Bool {
  claim result
    == (record.schema.group_of(change.field) is some(group)
      and record.schema.group_of(choice) is some(ground)
      and group != ground
      and rests_on(record.schema.slots, group, ground))

  schema = record.schema
  schema.positions.get(change.field) is some(i)
    and schema.positions.get(choice) is some(j)
    and schema.slots[i].group != schema.slots[j].group
    and schema.grounds(schema.slots[i].group).has(schema.slots[j].group)
}

// Some other value is active in this field or an equivalent one.
fn shows_another(record: Record, field: Str, value: Value) -> Bool {
  claim result == any other: Meaning {
    other != record.schema.meaning(field, value) and record.shows(field, other)
  }

  at = record.schema.positions.get(field) else return false
  for position, slot in record.schema.slots {
    if slot.group == record.schema.slots[at].group
        and record.cells[position] is :filled(other)
        and meaning_of(slot, other) != meaning_of(record.schema.slots[at], value) {
      return true
    }
  }

  false
}

fn apply(record: Record, change: Change) -> Outcome {
  claim succeeds
    == if change.new_value() is some(value) {
      record.accepts(change.field, value)
    } else {
      record.has_field(change.field)
    }

  claim if succeeds {
    record.leads_to(result, change.field)
      and result.record.value_of(change.field) == change.new_value()
  }

  claim if succeeds {
    every entry: Entry {
      if record.schema.are_equivalent(change.field, entry.field) {
        result.record.is_parked(entry)
          == (record.is_parked(entry) and not takes_up(record, change, entry))
      }
    }
  }

  claim if succeeds {
    record.keeps_order(result.record, change.field, change.meaning(record.schema))
  }

  claim if succeeds { change.is_idle(result.record) }
  claim if succeeds {
    if change.is_idle(record) {
      record.stays_as_it_is(result)
    } else {
      record.renews(result.record, change.field)
    }
  }

  claim if succeeds {
    every filed in result.record.entries { record.entries.has(filed) or change.makes(filed.entry) }
  }

  outcome = if change.value is some(value) {
    record.enter(change.field, value)
  } else {
    record.clear(change.field)
  }

  proof lemmas.parks_all_but_those_taken_up(record, outcome.record, change)
  outcome
}
