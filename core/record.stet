// A record that's being filled in, and the calls that read it. Its parts have the other calls.
part changes, saving, spec/record

import ./cells {
  Cell, Entries, Entry, Filed, applying_rules, as_stored, by_group, fits, forget_fitting, misfit,
  renew_grounds, replace_entry, resolve,
}
import ./lemmas
import ./obsolete { forget_outdated }
import ./report { Loss, Translated }
import ./schema { Schema, Slot }
import ./spec/definitions {
  all_fit, can_hold, comes_after, differ_only_in, ends_with_value, entered, group_shows,
  has_newest_grounds, has_no_empty_text, has_one_of_each_group, is_absent, is_allowed,
  is_filed_by_group, is_in_chosen_variant, is_last_of_group, is_resolved, is_resolved_outside,
  keeps_other_groups, lists_losses, lists_translated, meaning_at, meaning_in, puts_renewed_last,
  should_show, table_applies, tables_let_off, unless_empty, value_at, was_entered_last,
}
import ./spec/drafts { entries_in, has_obsolete_first, kept_from }
import ./terms { Meaning, meaning_of }
import ./value { Misfit, Value }

// The active values of a record, and its parked ones. No call edits a record: a change returns a
// new one, so to cancel a change, keep the old one.
pub type Record {
  internal readonly schema: Schema,
  internal readonly entries: Entries,
  internal readonly cells: List<Cell>,

  // The position of the field that the last change filled, so that a repeat of it can be told.
  internal readonly just_filled: Size? = none,
}
  claim is_resolved(@schema.slots, @entries, @cells)
  claim has_one_of_each_group(@schema.slots, @cells)
  claim is_filed_by_group(@schema, @entries)
  claim has_no_empty_text(@entries)
  claim has_obsolete_first(@schema.slots, @entries)
  claim if @just_filled is some(at) { was_entered_last(@schema.slots, @entries, @cells, at) }

  // It never holds a field or a choice that's forbidden.
  claim every at, slot in @schema.slots {
    if @cells.get(at) is some(:filled(value)) {
      is_in_chosen_variant(slot, @cells) and is_allowed(slot, @cells, value)
    }
  }

// Why a call was refused. A field is inactive if its variant isn't chosen.
pub type Refusal = unknown_field(Text) | inactive_field(Text) | misfit(field: Text, why: Misfit)

Refusal is Shown {
  fn text(self) -> Text {
    match self {
      :unknown_field(field) => "there's no field {field}"
      :inactive_field(field) => "{field} is in a variant that isn't chosen"
      :misfit(field, why) => "the value for {field} {why}"
    }
  }
}

// A record with nothing entered.
pub fn Record.new(schema: Schema) -> Record {
  claim identical(result.schema, schema) and result.has_entries([]) and result.just_filled is none

  record_of(schema, [])
}

fn file(slot: Slot, value: Value) -> Filed {
  Filed {
    group: slot.group,
    meaning: meaning_of(slot, value),
    entry: Entry { field: slot.path, value },
  }
}

fn record_of(schema: Schema, take entries: Entries) -> Record {
  proved require is_filed_by_group(schema, entries) and has_no_empty_text(entries)
  proved require has_obsolete_first(schema.slots, entries)

  cells = resolve(schema, entries)
  Record { schema, entries, cells }
}

// Returns a field's active value, or none if it's empty or its variant isn't chosen.
pub fn Record.get(self, field: Str) -> Value? fails Refusal {
  claim fails == not @schema.positions.has(field)
  claim if succeeds { result == @value_of(field) }

  if @cells[position(@schema, field)] is :filled(value) { value } else { none }
}

// The active values by their paths. This is what to store or submit.
pub fn Record.values(self) -> Map<Text, Value> {
  claim every field: Text { result.get(field) == @value_of(field) }

  var values = Map<Text, Value>()
  for at, cell in @cells {
    invariant every field: Text {
      values.get(field)
        == if @schema.positions.get(field) is some(i) and i < at {
          value_at(@cells, i)
        } else {
          none
        }
    }

    if cell is :filled(value) { values[@schema.slots[at].path] = value }
  }

  values
}

// The values that are set aside, each with the field that it was entered in.
pub fn Record.parked(self) -> List<Entry> {
  claim every entry: Entry { result.has(entry) == @is_parked(entry) }

  active = report.active_field_of_each_group(@schema.slots, @cells)
  groups = by_group(@entries)
  var parked = List<Entry>()
  for group, entries in groups {
    invariant every entry in parked { @is_parked(entry) }
    invariant every done, list in groups {
      _rest.has(done) or every filed in list {
        parked.has(filed.entry) or @shows(filed.entry.field, filed.meaning)
      }
    }

    shown = if active.get(group) is some(at) { @cells[at].meaning(@schema.slots[at]) } else { none }
    proof lemmas.remembers_its_group(self, group)
    prove every filed in entries { entered(@entries, group).has(filed) }
    prove every filed in entries { @is_parked(filed.entry) == (filed.meaning != shown) }

    spec earlier = parked
    for done, filed in entries {
      invariant every listed in parked { @is_parked(listed) }
      invariant every listed in earlier { parked.has(listed) }
      invariant every at in 0..done {
        parked.has(entries[at].entry) or entries[at].meaning == shown
      }

      if filed.meaning != shown { parked.push(filed.entry) }
    }
  }

  parked
}

// The paths of the fields that the chosen variants have, whether or not they're filled in.
pub fn Record.fields(self) -> List<Text> {
  claim every field: Text { result.has(field) == @has_field(field) }
  claim @schema.is_in_order(result)

  var fields = List<Text>()
  for at, cell in @cells {
    invariant every field: Text {
      fields.has(field) == (@has_field(field) and @schema.positions[field] < at)
    }

    if cell is not :absent { fields.push(@schema.slots[at].path) }
  }

  fields
}

// The options that a `choice` or a `one_of` offers now, in the order that they were described.
// Other kinds of field have none.
pub fn Record.options(self, field: Str) -> List<Text> fails Refusal {
  claim succeeds == @has_field(field)
  claim if succeeds {
    every option: Text {
      result.has(option)
        == (@slot_of(field).domain is :choice(_) and @accepts(field, :text(option)))
    }
  }

  slot = @schema.slots[@active_position(field)]
  :choice(options) = slot.domain else return []
  applying = applying_rules(slot, @cells)
  options.keys().filter(option => fits(slot, applying, @cells, :text(option)))
}

// The paths of the fields that still have to be filled in: the required ones that are empty and
// aren't let off, and the empty choices that those are waiting for, even if they're optional.
pub fn Record.needed(self) -> List<Text> {
  claim @lists_needs(result)

  var needed = List<Text>()
  needs = report.needs(@schema, @cells)
  for at, is_needed in needs {
    invariant every field: Text {
      needed.has(field) == (@schema.positions.get(field) is some(i) and i < at and needs[i])
    }

    if is_needed { needed.push(@schema.slots[at].path) }
  }

  proof lemmas.marked_fields_are_needed(self, needs, needed)
  needed
}

fn position(schema: Schema, field: Str) -> Size fails Refusal {
  schema.positions.get(field) else fail :unknown_field(field)
}

fn Record.active_position(self, field: Str) -> Size fails Refusal {
  at = position(@schema, field)
  if @cells[at] is :absent { fail :inactive_field(field) }
  at
}
