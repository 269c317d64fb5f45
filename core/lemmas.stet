// Facts that the proofs about a record share.
import ./cells { Cell, Entries, Entry }
import ./definitions {
  differ_only_in, drafted, entered, is_filed_by_group, is_resolved, is_absent, is_allowed,
  is_in_chosen_variant, is_right, value_at,
}
import ./record { Record }
import ./schema { Schema, Slot, depends_only_before }
import ./value { Value }

internal spec fn agree_before(a: [Cell], b: [Cell], end: Int) -> Bool {
  every at in 0..end {
    value_at(a, at) == value_at(b, at) and is_absent(a, at) == is_absent(b, at)
  }
}

// The cells after a field make no difference to it.
internal proof fn later_cells_are_ignored(slot: Slot, a: [Cell], b: [Cell], end: Int) {
  require agree_before(a, b, end), depends_only_before(slot, end)
  claim is_in_chosen_variant(slot, a) == is_in_chosen_variant(slot, b)
  claim every value: Value { is_allowed(slot, a, value) == is_allowed(slot, b, value) }
}

internal proof fn stays_right(slot: Slot, cells: [Cell], entries: Entries, at: Size) {
  require at < cells.size,
    depends_only_before(slot, at),
    is_right(cells[at], slot, cells[..at], entries)
  claim is_right(cells[at], slot, cells, entries)
}

// If only one field's entries were changed, nothing before that field can differ. If it then shows
// the same value, nothing after it can either.
internal proof fn cells_agree(
  schema: Schema,
  a_entries: Entries,
  a: [Cell],
  b_entries: Entries,
  b: [Cell],
  changed: Size,
  end: Size,
) {
  require is_resolved(schema.slots, a_entries, a), is_resolved(schema.slots, b_entries, b)
  require changed < a.size, end <= a.size, a[changed] is not :absent
  require differ_only_in(schema.slots[changed].group, a_entries, b_entries)
  require end <= changed or value_at(a, changed) == value_at(b, changed)
  claim agree_before(a, b, end)
  decreases end

  if end > 0 {
    at = end - 1
    slot = schema.slots[at]
    cells_agree(schema, a_entries, a, b_entries, b, changed, at)
    later_cells_are_ignored(slot, a, b, at)
  }
}

// A field that's in the record is the only one of its equivalents that can show a value.
internal proof fn parks_all_but_its_value(record: Record, field: Str) {
  require record.has_field(field)
  claim every value: Value {
    record.shows(field, value) == (record.value_of(field) == value)
  }

  claim record.schema.group_of(field) is some(group)
    and record.parked_for(field) == without(entered(record.entries, group), record.value_of(field))

  prove every value: Value {
    record.shows(field, value) == (record.value_of(field) == value)
  }
}

internal spec fn without(list: [Entry], value: Value?) -> [Entry] {
  list.filter(entry => entry.value != value)
}

internal proof fn replacing_keeps_the_rest(list: [Entry], cell: Cell, shown: Value?, new: Entry) {
  require shown == value_at([cell], 0)
  claim without(
    list.filter(entry => entry.value != new.value and cell != :filled(entry.value)) + [new],
    new.value,
  ) == without(list, shown).filter(entry => entry.value != new.value)
}

internal proof fn clearing_keeps_the_rest(record: Record, field: Str, list: [Entry]) {
  require if record.value_of(field) is some(value) { record.accepts(field, value) }
  claim without(list, record.value_of(field))
      .filter(entry => not record.accepts(field, entry.value))
    == list.filter(entry => not record.accepts(field, entry.value))
}

internal proof fn parked_for_has(record: Record, field: Str) {
  claim every entry: Entry {
    if record.schema.are_equivalent(field, entry.field) {
      record.is_parked(entry) == record.parked_for(field).has(entry)
    }
  }
}

// The first `count` groups' entries, one group after another.
spec fn joined(entries: Entries, count: Size) -> [Entry] {
  require count <= entries.size

  entries.entry_list().map(pair => pair.value)[..count].flat_map(list => list)
}

internal proof fn joined_groups_part_again(schema: Schema, entries: Entries, count: Size) {
  require is_filed_by_group(schema, entries), count <= entries.size
  claim every entry in joined(entries, count) { schema.positions.has(entry.field) }
  claim every group: Size {
    drafted(schema, joined(entries, count), group)
      == if entries.position(group) is some(at) and at < count {
        entered(entries, group)
      } else {
        []
      }
  }

  decreases count

  if count > 0 {
    joined_groups_part_again(schema, entries, count - 1)
    last = entries.entry_list()[count - 1]
    prove joined(entries, count) == joined(entries, count - 1) + last.value
    prove every entry in last.value { schema.group_of(entry.field) == last.key }
    prove every group: Size {
      drafted(schema, last.value, group) == if group == last.key { last.value } else { [] }
    }
  }
}

// The entries settle every cell.
internal proof fn same_entries_same_cells(
  schema: Schema,
  a_entries: Entries,
  a: [Cell],
  b_entries: Entries,
  b: [Cell],
  end: Size,
) {
  require is_resolved(schema.slots, a_entries, a), is_resolved(schema.slots, b_entries, b)
  require end <= a.size,
    every group: Size { entered(a_entries, group) == entered(b_entries, group) }
  claim agree_before(a, b, end)
  decreases end

  if end > 0 {
    same_entries_same_cells(schema, a_entries, a, b_entries, b, end - 1)
    later_cells_are_ignored(schema.slots[end - 1], a, b, end - 1)
  }
}

internal proof fn same_entries_same_values(a: Record, b: Record, field: Str) {
  require identical(a.schema, b.schema)
  require every group: Size { entered(a.entries, group) == entered(b.entries, group) }
  claim a.value_of(field) == b.value_of(field) and a.parked_for(field) == b.parked_for(field)

  same_entries_same_cells(a.schema, a.entries, a.cells, b.entries, b.cells, a.cells.size)
  if a.schema.group_of(field) is some(group) {
    prove every value: Value { a.shows(field, value) == b.shows(field, value) }
    prove identical(entered(a.entries, group), entered(b.entries, group))
    filter_same(
      entered(a.entries, group),
      entry => not a.shows(field, entry.value),
      entry => not b.shows(field, entry.value),
    )
  }
}
