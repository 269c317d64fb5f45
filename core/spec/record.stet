// What the claims about a record's calls are written in. These speak of fields by their paths, and
// are never compiled.
part of record

internal spec fn Record.value_of(self, field: Str) -> Value? {
  value_at(@cells, try @schema.positions.get(field))
}

internal spec fn Record.meaning_shown(self, field: Str) -> Meaning? {
  meaning_at(@schema.slots, @cells, try @schema.positions.get(field))
}

internal spec fn Record.slot_of(self, field: Str) -> Slot {
  require @schema.positions.has(field)

  @schema.slots[@schema.positions[field]]
}

internal spec fn Record.has_field(self, field: Str) -> Bool {
  @schema.positions.get(field) is some(at) and is_in_chosen_variant(@schema.slots[at], @cells)
}

internal spec fn Record.accepts(self, field: Str, value: Value) -> Bool {
  @has_field(field) and is_allowed(@slot_of(field), @cells, value)
}

// The field accepts a value that has this meaning.
internal spec fn Record.can_hold(self, field: Str, meaning: Meaning) -> Bool {
  @has_field(field) and can_hold(@slot_of(field), @cells, meaning)
}

// What an entry means in the field that it was entered in.
internal spec fn Record.meant(self, entry: Entry) -> Meaning {
  @schema.meaning(entry.field, entry.value)
}

// The entry was made, and hasn't been replaced or cleared since.
internal spec fn Record.remembers(self, entry: Entry) -> Bool {
  @schema.group_of(entry.field) is some(group)
    and entered(@entries, group).has(Filed { group, meaning: @meant(entry), entry })
}

// A value with this meaning is active in this field, or in an equivalent one.
internal spec fn Record.shows(self, field: Str, meaning: Meaning) -> Bool {
  @schema.group_of(field) is some(group) and group_shows(@schema.slots, @cells, group, meaning)
}

internal spec fn Record.is_parked(self, entry: Entry) -> Bool {
  @remembers(entry) and not @shows(entry.field, @meant(entry))
}

// What has been entered in this field and its equivalents, oldest first.
internal spec fn Record.entries_for(self, field: Str) -> [Filed] {
  group = @schema.group_of(field) else return []
  entered(@entries, group)
}

// Of this field's entries, only one that has just been made can overtake another.
internal spec fn Record.keeps_order(self, next: Record, field: Str, made: Meaning?) -> Bool {
  every newer: Meaning {
    every older: Meaning {
      if comes_after(next.entries_for(field), newer, older) {
        older != made and (newer == made or comes_after(@entries_for(field), newer, older))
      }
    }
  }
}

// The choices that the field rests on are renewed. Of all the record's entries, only those and what
// was entered move, to the end.
internal spec fn Record.renews(self, next: Record, field: Str) -> Bool {
  @schema.group_of(field) is some(group)
    and has_newest_grounds(group, @schema.slots, @cells, next.cells, next.entries)
    and puts_renewed_last(@schema.slots, @entries, next.entries, @cells, next.cells, group)
}

// What's parked for this field and its equivalents, oldest first.
internal spec fn Record.parked_for(self, field: Str) -> [Filed] {
  @entries_for(field).filter(filed => not @shows(field, filed.meaning))
}

// It's a record of this schema, whose active values are these and no others.
internal spec fn Record.has_just(self, schema: Schema, values: Map<Text, Value>) -> Bool {
  identical(@schema, schema) and every field: Text { @value_of(field) == values.get(field) }
}

// The same, for values that may also have an empty text for any of the schema's fields.
spec fn Record.is_stored_as(self, schema: Schema, values: Map<Text, Value>) -> Bool {
  identical(@schema, schema)
    and (every field, _ in values { schema.positions.has(field) })
    and every field: Text { @value_of(field) == unless_empty(values.get(field)) }
}

// These are the record's entries and no others, in the same order. Unlike a draft, they include any
// secret ones.
internal spec fn Record.has_entries(self, entries: [Entry]) -> Bool {
  entries == @entries.map(filed => filed.entry)
}

// The entries that belong in a draft.
internal spec fn Record.drafted(self) -> [Filed] {
  @entries.filter(filed => not @schema.is_secret(filed.entry.field))
}

// The meaning of the last value that was entered in this field or an equivalent one.
internal spec fn Record.newest_entry(self, field: Str) -> Meaning? {
  @entries_for(field).last()?.meaning
}

// What holds of any change to a field. It keeps all that was entered for other fields. The choices
// that it renews have no say in what it shows, or in what taking it back would show.
internal spec fn Record.leads_to(self, outcome: Outcome, field: Str) -> Bool {
  changed = @schema.positions.get(field) else return false
  group = @schema.slots[changed].group
  next = outcome.record
  identical(next.schema, @schema)
    and next.has_field(field)
    and (every value: Value { next.accepts(field, value) == @accepts(field, value) })
    and (every meaning: Meaning { next.can_hold(field, meaning) == @can_hold(field, meaning) })
    and keeps_other_groups(group, @schema.slots, @cells, @entries, next.entries)
    and is_resolved_outside(group, @schema.slots, @entries, next.cells)
    and is_resolved_outside(group, @schema.slots, next.entries, @cells)
    and lists_losses(outcome.losses, @schema.slots, @cells, next.cells, changed)
    and lists_translated(outcome.translated, @schema.slots, @cells, next.cells)
    and next.lists_needs(outcome.needed)
}

// What holds of the next record when a value is entered.
internal spec fn Record.fills(self, next: Record, field: Str, value: Value) -> Bool {
  entry = Entry { field, value }
  meaning = @meant(entry)
  next.value_of(field) == value
    and next.has_just_entered(field, value)
    and next.newest_entry(field) == meaning
    and next.entries.last()?.entry == entry
    and (every filed in next.entries { @entries.has(filed) or filed.entry == entry })
    and @keeps_order(next, field, meaning)
    // The field's other parked values stay, in their order, and the replaced one doesn't join them.
    and next.parked_for(field) == @parked_for(field).filter(filed => filed.meaning != meaning)
}

// What holds of the next record when a field is cleared.
internal spec fn Record.empties(self, next: Record, field: Str) -> Bool {
  next.value_of(field) is none
    and (@value_of(field) is none or next.just_filled is none)
    and (every filed in next.entries { @entries.has(filed) })
    and @keeps_order(next, field, none)
    // Its parked values that it couldn't hold stay, in their order, and no others do.
    and next.parked_for(field) == @unfit_for(field, @parked_for(field))
}

// The entries that the field can't hold.
internal spec fn Record.unfit_for(self, field: Str, list: [Filed]) -> [Filed] {
  list.filter(filed => not @can_hold(field, filed.meaning))
}

// An idle change leaves the record as it is. Any other renews the choices that its field rests on.
internal spec fn Record.renews_unless(self, is_idle: Bool, outcome: Outcome, field: Str) -> Bool {
  if is_idle { @stays_as_it_is(outcome) } else { @renews(outcome.record, field) }
}

// These would do as a record's entries, and only differ from this one's in the group of an active
// field. If they give that field a value, it's the last of them all.
internal spec fn Record.is_edit(self, changed: Size, entries: Entries) -> Bool {
  slot = @schema.slots.get(changed) else return false
  not is_absent(@cells, changed)
    and differ_only_in(slot.group, @entries, entries)
    and is_filed_by_group(@schema, entries)
    and has_no_empty_text(entries)
    and has_obsolete_first(@schema.slots, entries)
    and every value: Value {
      if should_show(slot, @cells, entered(entries, slot.group), value) {
        ends_with_value(entries, slot, value)
          and is_last_of_group(entries, slot.group, meaning_in(slot, value))
      }
    }
}

// The next record has no entries but these, and only those that the change renews have moved. It
// counts the field as just filled if it has a value.
internal spec fn Record.takes_edit(self, next: Record, changed: Size, entries: Entries) -> Bool {
  slot = @schema.slots.get(changed) else return false
  (every filed in next.entries { entries.has(filed) })
    and entered(next.entries, slot.group) == entered(entries, slot.group)
    and has_newest_grounds(slot.group, @schema.slots, @cells, next.cells, next.entries)
    and puts_renewed_last(@schema.slots, entries, next.entries, @cells, next.cells, slot.group)
    and if value_at(next.cells, changed) is none {
      next.just_filled is none
    } else {
      next.just_filled == changed and next.entries.last() == entries.last()
    }
}

// The change that made this record entered this value in this field.
internal spec fn Record.has_just_entered(self, field: Str, value: Value) -> Bool {
  @just_filled is some(at) and @schema.positions.get(field) == at and @value_of(field) == value
}

// The outcome has this very record, and lists nothing as lost or translated.
internal spec fn Record.stays_as_it_is(self, outcome: Outcome) -> Bool {
  identical(outcome.record, self) and outcome.losses.is_empty() and outcome.translated.is_empty()
}

// A field is listed just when it's required and the record lacks it, or a listed one is waiting for
// it. Each is listed once, in the schema's order.
internal spec fn Record.lists_needs(self, needed: [Text]) -> Bool {
  (every field: Text {
    needed.has(field)
      == ((@lacks(field) and @slot_of(field).is_required)
        or any other in needed { @waits_for(other, field) })
  }) and @schema.is_in_order(needed)
}

// The choice has no value, and the field depends on it through a table that applies.
internal spec fn Record.waits_for(self, field: Str, choice: Str) -> Bool {
  @schema.positions.has(field)
    and @schema.positions.get(choice) is some(at)
    and @value_of(choice) is none
    and any rule in @slot_of(field).rules { table_applies(rule, @cells) and rule.parents.has(at) }
}

// The field is in the record, has no value and isn't let off.
internal spec fn Record.lacks(self, field: Str) -> Bool {
  @has_field(field) and @value_of(field) is none and not tables_let_off(@slot_of(field), @cells)
}
