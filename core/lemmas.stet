// Facts that the proofs about a record share.
import ./cells { Cell, Entries }
import ./definitions {
  differ_only_in, is_resolved, is_absent, is_allowed, is_in_chosen_variant, is_right, value_at,
}
import ./schema { Schema, Slot, depends_only_before }
import ./value { Value }

internal spec fn agree_before(a: [Cell], b: [Cell], end: Int) -> Bool {
  every at in 0..end {
    value_at(a, at) == value_at(b, at) and is_absent(a, at) == is_absent(b, at)
  }
}

// The cells after a field make no difference to it.
internal proof fn later_cells_are_ignored(slot: Slot, a: [Cell], b: [Cell], end: Int) {
  require agree_before(a, b, end), depends_only_before(slot, end)
  claim is_in_chosen_variant(slot, a) == is_in_chosen_variant(slot, b)
  claim every value: Value { is_allowed(slot, a, value) == is_allowed(slot, b, value) }
}

internal proof fn stays_right(slot: Slot, cells: [Cell], entries: Entries, at: Size) {
  require at < cells.size,
    depends_only_before(slot, at),
    is_right(cells[at], slot, cells[..at], entries)
  claim is_right(cells[at], slot, cells, entries)
}

// If only one field's entries were changed, nothing before that field can differ. If it then shows
// the same value, nothing after it can either.
internal proof fn cells_agree(
  schema: Schema,
  a_entries: Entries,
  a: [Cell],
  b_entries: Entries,
  b: [Cell],
  changed: Size,
  end: Size,
) {
  require is_resolved(schema.slots, a_entries, a), is_resolved(schema.slots, b_entries, b)
  require changed < a.size, end <= a.size, a[changed] is not :absent
  require differ_only_in(schema.slots[changed].group, a_entries, b_entries)
  require end <= changed or value_at(a, changed) == value_at(b, changed)
  claim agree_before(a, b, end)
  decreases end

  if end > 0 {
    at = end - 1
    slot = schema.slots[at]
    cells_agree(schema, a_entries, a, b_entries, b, changed, at)
    later_cells_are_ignored(slot, a, b, at)
  }
}
