// Why a schema is as it claims to be.
part of lemmas

internal proof fn precedes_is_transitive(a: [Branch], b: [Branch], c: [Branch]) {
  claim if precedes(a, b) and precedes(b, c) { precedes(a, c) }
}

internal proof fn search_finds_grounds(slots: [Slot], group: Size, found: [Size], end: Size) {
  require end <= found.size
  require every at, node in found {
    node == group or any earlier in 0..at { is_parent_group(slots, found[earlier], node) }
  }

  claim every at in 0..end { rests_on(slots, group, found[at]) }
  decreases end

  if end > 0 { search_finds_grounds(slots, group, found, end - 1) }
}

internal proof fn secrets_have_no_dependents(
  fields: Map<Text, FlatField>,
  order: [u32],
  slots: [Slot],
  positions: Map<Text, Size>,
) {
  require has_no_secret_choice(fields),
    depends_only_on_choices(fields),
    is_by_path(fields),
    is_index_of(positions, slots),
    slots.size == order.size
  require every at, slot in slots {
    order[at] < fields.size
      and is_slot_for(slot, fields.value_at(order[at]).outline(), positions)
      and are_rules_for(slot.rules, fields.value_at(order[at]).tables, positions)
  }

  claim nothing_depends_on_secrets(slots)
}
