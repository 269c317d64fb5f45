// What's promised about changes. Each law is a function that makes the calls that it's about, and
// is only here to be proved. Where a law speaks of a value, any that means the same will do, unless
// it compares the `values()` of two records.
import ../cells { Entry }
import ../lemmas
import ../record { Outcome, Record }
import ../spec/change { Change, enters, holds_wherever_it_fits, takes_up, was_entered }
import ../spec/definitions { comes_after, entered }
import ../terms { Meaning }
import ../value { Value }
import ./helpers { apply, builds_on, change_others, shows_another }

// After any change that's accepted, the field can be put back as it was, and then so is every
// value.
pub fn away_and_back(record: Record, change: Change) -> Bool {
  claim succeeds and result

  proof lemmas.shows_no_empty_text(record)
  away = apply(record, change) catch _ { return true }
  back = apply(away.record, Change { field: change.field, value: record.get(change.field) }).record
  proof lemmas.cells_agree(
    record.schema,
    record.entries,
    record.cells,
    back.entries,
    back.cells,
    away.record.entries,
    record.schema.positions[change.field],
    record.cells.size,
  )
  back.values() == record.values()
}

// Putting a field straight back also leaves the same values parked, apart from any that the first
// change took up.
pub fn parked_away_and_back(record: Record, change: Change) -> Record {
  claim if succeeds {
    every entry: Entry {
      result.is_parked(entry) == (record.is_parked(entry) and not takes_up(record, change, entry))
    }
  }

  proof lemmas.shows_no_empty_text(record)
  away = apply(record, change).record
  back = apply(away, Change { field: change.field, value: record.get(change.field) }).record
  proof lemmas.cells_agree(
    record.schema,
    record.entries,
    record.cells,
    back.entries,
    back.cells,
    away.entries,
    record.schema.positions[change.field],
    record.cells.size,
  )
  prove every entry: Entry {
    back.shows(entry.field, record.meant(entry)) == record.shows(entry.field, record.meant(entry))
  }

  back
}

// Once a value is entered, no changes to other fields can bring back a parked value in its place.
// Its field, or an equivalent one, holds it whenever that field can. That's so until the user
// builds on another value, which came back while this one didn't fit.
pub fn enter_then_change(record: Record, field: Str, value: Value, changes: [Change]) -> Record {
  require value != :text("")
  claim succeeds == record.accepts(field, value)
  claim if succeeds { holds_wherever_it_fits(result, field, value) }

  change_others(record.enter(field, value).record, field, value, changes)
}

// The same goes for each choice that a changed field rests on, unless the change is idle or itself
// altered that choice. So no value that was parked by then can push it out, and the user's entry
// with it.
pub fn build_then_change(
  record: Record,
  change: Change,
  choice: Str,
  changes: [Change],
) -> ProofOnly<Bool> {
  claim if succeeds { result }

  built = apply(record, change).record
  option = record.get(choice) else return proof_only(true)
  if not builds_on(record, change, choice) or built.get(choice) != option {
    return proof_only(true)
  }

  last = change_others(built, choice, option, changes)
  proof_only(change.is_idle(record) or holds_wherever_it_fits(last, choice, option))
}

// An entry is protected across changes to equivalent fields too. Until the user replaces or clears
// a value, a field that can hold it has either that value or one that they've entered since. Here
// too, they mustn't build on another value in the meantime.
pub fn enter_then_change_any(
  record: Record,
  field: Str,
  value: Value,
  changes: [Change],
) -> Record {
  require value != :text("")
  spec meaning = record.schema.meaning(field, value)
  claim succeeds == record.accepts(field, value)
  claim if succeeds and any filed in result.entries_for(field) { filed.meaning == meaning } {
    every other: Text {
      if record.schema.are_equivalent(field, other) and result.can_hold(other, meaning) {
        result.meaning_shown(other) is some(shown)
          and (shown == meaning or enters(record, changes, field, shown))
      }
    }
  }

  var current = record.enter(field, value).record
  for change in changes {
    invariant identical(current.schema, record.schema)
    invariant every newer: Meaning {
      if comes_after(current.entries_for(field), newer, meaning) {
        newer == meaning or enters(record, changes, field, newer)
      }
    }

    if builds_on(current, change, field) and shows_another(current, field, value) { continue }
    current = apply(current, change).record catch _ { continue }
  }

  current
}

// However many variants a value has passed through, it means exactly what one of the record's
// entries does, in the field that it was entered in. That's its own field or an equivalent one.
pub proof fn carrying_keeps_meaning(record: Record, field: Text) {
  claim if record.value_of(field) is some(value) {
    any filed in record.entries {
      record.schema.are_equivalent(filed.entry.field, field)
        and record.meant(filed.entry) == record.schema.meaning(field, value)
    }
  }

  if record.schema.group_of(field) is some(group) and record.value_of(field) is some(value) {
    prove any filed in entered(record.entries, group) {
      filed.meaning == record.schema.meaning(field, value)
    }
  }
}

// No change rewrites one of a record's entries, or makes one up.
pub fn entries_stay_as_entered(record: Record, changes: [Change]) -> Record {
  claim identical(result.schema, record.schema)
  claim every filed in result.entries { was_entered(record, changes, filed) }

  var current = record
  for change in changes {
    current = apply(current, change).record catch _ { continue }
  }

  current
}

// A value that's listed as a loss is parked for its own field or an equivalent one.
pub fn losses_are_parked(record: Record, change: Change) -> ProofOnly<Bool> {
  claim if succeeds { result }

  outcome = apply(record, change)
  parked = outcome.record.parked()
  proof lemmas.parks_what_it_takes_out(record, change.field, outcome, parked)
  proof_only(
    every loss in outcome.losses {
      any entry in parked {
        record.meant(entry) == record.schema.meaning(loss.field, loss.value)
          and record.schema.are_equivalent(entry.field, loss.field)
      }
    }
  )
}

// A change throws no parked value away. Each is still parked or has become active, unless the user
// cleared a field that it would then have appeared in.
pub fn parked_values_outlast(record: Record, change: Change) -> Record {
  claim if succeeds {
    every entry: Entry {
      if record.is_parked(entry) {
        result.is_parked(entry)
          or result.shows(entry.field, record.meant(entry))
          or (change.new_value() is none and takes_up(record, change, entry))
      }
    }
  }

  apply(record, change).record
}

// Clearing an empty field, or giving it an empty text, gives back the very same record. So it makes
// no difference to any later answer or draft.
pub fn blank_for_empty_field(record: Record, change: Change) -> Outcome {
  spec is_idle = change.new_value() is none and record.value_of(change.field) is none
  claim if is_idle { succeeds == record.has_field(change.field) }
  claim if is_idle and succeeds { record.stays_as_it_is(result) }

  apply(record, change)
}

// Any change can be made again at once. That gives back the very same record too.
pub fn change_twice(record: Record, change: Change) -> ProofOnly<Bool> {
  claim succeeds
  claim if succeeds { result }

  once = apply(record, change).record catch _ { return proof_only(true) }
  twice = apply(once, change)
  proof_only(once.stays_as_it_is(twice))
}

// An empty text is never active, parked or in a draft, and no change lists one as a loss.
pub fn empty_texts_are_nowhere(record: Record, change: Change) -> Bool {
  claim result

  proof lemmas.shows_no_empty_text(record)
  proof lemmas.parks_no_empty_text(record)
  empty = Value.text("")
  losses = apply(record, change).losses catch _ { [] }
  record.values().all((_, value) => value != empty)
    and record.parked().all(entry => entry.value != empty)
    and record.draft().all(entry => entry.value != empty)
    and losses.all(loss => loss.value != empty)
}
