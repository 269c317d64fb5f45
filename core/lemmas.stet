// Facts that the proofs about a record share.
import ./cells { Cell, Entries }
import ./definitions {
  is_absent, is_allowed, is_in_chosen_variant, is_right, row_matches, table_allows, value_at,
}
import ./schema { Rule, Slot, depends_only_before }
import ./value { Value }

internal spec fn agree_before(a: [Cell], b: [Cell], end: Int) -> Bool {
  every at in 0..end {
    value_at(a, at) == value_at(b, at) and is_absent(a, at) == is_absent(b, at)
  }
}

proof fn same_table(rule: Rule, a: [Cell], b: [Cell], end: Int, option: Text) {
  require agree_before(a, b, end), every parent in rule.parents { parent < end }
  claim table_allows(rule, a, option) == table_allows(rule, b, option)
  prove every when, _ in rule.allowed {
    row_matches(when, rule.parents, a) == row_matches(when, rule.parents, b)
  }
}

proof fn same_verdict(slot: Slot, a: [Cell], b: [Cell], end: Int, value: Value) {
  require agree_before(a, b, end), depends_only_before(slot, end)
  claim is_allowed(slot, a, value) == is_allowed(slot, b, value)

  if value is :text(option) {
    prove every rule in slot.rules {
      table_allows(rule, a, option) == table_allows(rule, b, option)
    } by {
      same_table(rule, a, b, end, option)
    }
  }
}

// The cells after a field make no difference to it.
internal proof fn later_cells_are_ignored(slot: Slot, a: [Cell], b: [Cell], end: Int) {
  require agree_before(a, b, end), depends_only_before(slot, end)
  claim is_in_chosen_variant(slot, a) == is_in_chosen_variant(slot, b)
  claim every value: Value { is_allowed(slot, a, value) == is_allowed(slot, b, value) } by {
    same_verdict(slot, a, b, end, value)
  }
}

internal proof fn stays_right(slot: Slot, cells: [Cell], entries: Entries, at: Size) {
  require at < cells.size,
    depends_only_before(slot, at),
    is_right(cells[at], slot, cells[..at], entries)
  claim is_right(cells[at], slot, cells, entries)

  later_cells_are_ignored(slot, cells[..at], cells, at)
}
