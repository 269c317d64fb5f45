// The steps of the proofs, kept out of the code's way. This file has the facts about cells and
// lists of entries that its parts share.
part lemmas/changes
part lemmas/conformance
part lemmas/loading
part lemmas/reading
part lemmas/resuming
part lemmas/schemas

import ./cells { Cell, Entries, Entry, Filed }
import ./description {
  Description, FlatField, Table, depends_only_on_choices, has_no_secret_choice, is_by_path,
}
import ./record { Outcome, Record }
import ./schema {
  Branch, Rule, Schema, Slot, depends_only_before, is_index_of, nothing_depends_on_secrets,
}
import ./spec/change { Change, renewed_by, takes_up }
import ./spec/definitions {
  all_fit, can_hold, comes_after, differ_only_in, ends_with_value, entered, group_shows,
  has_newest_grounds, has_one_of_each_group, is_absent, is_allowed, is_as_stored,
  is_in_chosen_variant, is_in_domain, is_last_of_group, is_later, is_renewal, is_renewed,
  is_replacement, is_resolved, is_resolved_outside, is_right, is_within_domains, keeps_other_groups,
  kept_ground, marks_needs, meaning_at, meaning_in, puts_renewed_last, renews_grounds, row_matches,
  table_allows, value_at, without_fitting,
}
import ./spec/descriptions { are_chosen, includes, permits, table_permits, tables_on }
import ./spec/drafts {
  as_filed, ends_with, entries_in, has_obsolete_first, has_obsolete_value, has_one_of, is_obsolete,
  is_outdated, kept_from, yields_only_to,
}
import ./spec/groups { is_parent_group, precedes, rests_on }
import ./spec/layout { are_rules_for, has_fields_of, has_tables_of, is_rule_for, is_slot_for }
import ./terms { Meaning }
import ./value { Value }

internal spec fn agree_before(a: [Cell], b: [Cell], end: Int) -> Bool {
  every at in 0..end {
    value_at(a, at) == value_at(b, at) and is_absent(a, at) == is_absent(b, at)
  }
}

// A field has only one way to say each meaning.
internal proof fn one_spelling(slot: Slot) {
  claim every a: Value {
    every b: Value {
      if is_in_domain(slot.domain, a)
          and is_in_domain(slot.domain, b)
          and meaning_in(slot, a) == meaning_in(slot, b) {
        a == b
      }
    }
  }
}

// No other value means the same as an empty text, in any field.
proof fn only_empty_means_empty(a: Slot, b: Slot, value: Value) {
  claim if meaning_in(a, :text("")) == meaning_in(b, value) { value == :text("") }
}

// The cells after a field make no difference to it.
internal proof fn later_cells_are_ignored(slot: Slot, a: [Cell], b: [Cell], end: Int) {
  require agree_before(a, b, end), depends_only_before(slot, end)
  claim is_in_chosen_variant(slot, a) == is_in_chosen_variant(slot, b)
  claim every value: Value { is_allowed(slot, a, value) == is_allowed(slot, b, value) }
  claim every meaning: Meaning { can_hold(slot, a, meaning) == can_hold(slot, b, meaning) }
}

internal proof fn stays_right(slot: Slot, cells: [Cell], entries: Entries, at: Size) {
  require at < cells.size,
    depends_only_before(slot, at),
    is_right(cells[at], slot, cells[..at], entries)
  claim is_right(cells[at], slot, cells, entries)

  later_cells_are_ignored(slot, cells[..at], cells, at)
}

// If the `shared` entries account for all but one field's group, nothing before that field can
// differ. If it then shows the same value, nothing after it can either.
internal proof fn cells_agree(
  schema: Schema,
  a_entries: Entries,
  a: [Cell],
  b_entries: Entries,
  b: [Cell],
  shared: Entries,
  changed: Size,
  end: Size,
) {
  require is_resolved(schema.slots, a_entries, a), is_resolved(schema.slots, b_entries, b)
  require changed < a.size, end <= a.size, a[changed] is not :absent
  require is_resolved_outside(schema.slots[changed].group, schema.slots, shared, a)
  require is_resolved_outside(schema.slots[changed].group, schema.slots, shared, b)
  require end <= changed or value_at(a, changed) == value_at(b, changed)
  claim agree_before(a, b, end)
  decreases end

  if end > 0 {
    at = end - 1
    slot = schema.slots[at]
    cells_agree(schema, a_entries, a, b_entries, b, shared, changed, at)
    later_cells_are_ignored(slot, a, b, at)
    one_spelling(slot)
  }
}

internal proof fn filter_keeps_order(list: [Filed], keep: fn(Filed) -> Bool) {
  claim every newer: Meaning {
    every older: Meaning {
      if comes_after(list.filter(keep), newer, older) { comes_after(list, newer, older) }
    }
  }
}

internal proof fn filter_keeps_later(entries: [Filed], keep: fn(Filed) -> Bool) {
  claim every newer: Filed {
    every older: Filed {
      if is_later(entries.filter(keep), newer, older) { is_later(entries, newer, older) }
    }
  }
}

internal proof fn entered_has(entries: [Filed], group: Size) {
  claim every filed: Filed {
    entered(entries, group).has(filed) == (filed.group == group and entries.has(filed))
  }
}

internal proof fn entered_joins(first: [Filed], second: [Filed], group: Size) {
  claim entered(first + second, group) == entered(first, group) + entered(second, group)
}

internal proof fn entered_grows(entries: [Filed], filed: Filed) {
  claim every group: Size {
    entered(entries + [filed], group)
      == if group == filed.group {
        entered(entries, group) + [filed]
      } else {
        entered(entries, group)
      }
  }
}

// Filtering all the entries filters each group's.
internal proof fn entered_filters(
  entries: [Filed],
  keep: fn(Filed) -> Bool,
  group: Size,
  keep_entry: fn(Filed) -> Bool,
) {
  require every filed in entries { filed.group != group or keep(filed) == keep_entry(filed) }

  claim entered(entries.filter(keep), group) == entered(entries, group).filter(keep_entry)
}

// Dropping some of one group's entries leaves the other groups alone.
internal proof fn dropping_from_one_group(
  entries: [Filed],
  keep: fn(Filed) -> Bool,
  group: Size,
  keep_entry: fn(Filed) -> Bool,
) {
  require every filed in entries { keep(filed) == (filed.group != group or keep_entry(filed)) }

  claim entered(entries.filter(keep), group) == entered(entries, group).filter(keep_entry)
  claim every other: Size {
    if other != group {
      entered(entries.filter(keep), other) == entered(entries, other)
    }
  } by {
    entered_filters(entries, keep, other, _ => true)
  }

  entered_filters(entries, keep, group, keep_entry)
}

internal proof fn shows_no_empty_text(record: Record) {
  claim every at, slot in record.schema.slots { value_at(record.cells, at) != :text("") } by {
    entered_has(record.entries, slot.group)
    prove every filed in record.entries { filed.meaning != meaning_in(slot, :text("")) } by {
      if record.schema.positions.get(filed.entry.field) is some(own) {
        only_empty_means_empty(slot, record.schema.slots[own], filed.entry.value)
      }
    }
  }
}

internal proof fn parks_no_empty_text(record: Record) {
  claim every entry: Entry {
    if record.is_parked(entry) { entry.value != :text("") }
  }
}
