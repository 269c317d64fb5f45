// Why a record that's resumed without its secrets has all of its other values.
import ./definitions { can_hold, entered, is_absent, is_allowed, is_in_chosen_variant, value_at }
import ./lemmas
import ./record { Record }
import ./schema { Slot }
import ./terms { Meaning }
import ./value { Value }

internal spec fn nothing_depends_on_secrets(slots: [Slot]) -> Bool {
  every slot in slots {
    (every branch in slot.within { slots.get(branch.selector)?.is_secret == false })
      and every rule in slot.rules {
        every parent in rule.parents { slots.get(parent)?.is_secret == false }
      }
  }
}

// A field's equivalents are marked as it is, so a draft has all of their entries or none.
internal proof fn drafts_whole_groups(record: Record, slot: Slot) {
  require record.schema.slots.has(slot)
  claim entered(record.drafted(), slot.group)
    == if slot.is_secret { [] } else { entered(record.entries, slot.group) }

  lemmas.entered_filters(
    record.entries,
    filed => not record.schema.is_secret(filed.entry.field),
    slot.group,
    _ => not slot.is_secret,
  )
}

spec fn agree_but_for_secrets(record: Record, resumed: Record, end: Int) -> Bool {
  every at, slot in record.schema.slots {
    at >= end
      or (is_absent(resumed.cells, at) == is_absent(record.cells, at)
        and value_at(resumed.cells, at)
          == if slot.is_secret { none } else { value_at(record.cells, at) })
  }
}

proof fn only_secrets_go(record: Record, resumed: Record, end: Size) {
  require identical(resumed.schema, record.schema), resumed.entries == record.drafted()
  require nothing_depends_on_secrets(record.schema.slots), end <= record.cells.size
  claim agree_but_for_secrets(record, resumed, end)
  decreases end

  if end > 0 {
    at = end - 1
    slot = record.schema.slots[at]
    only_secrets_go(record, resumed, at)
    allows_the_same(record, resumed, at)
    drafts_whole_groups(record, slot)
    lemmas.one_spelling(slot)
  }
}

proof fn allows_the_same(record: Record, resumed: Record, at: Size) {
  require at < record.cells.size,
    nothing_depends_on_secrets(record.schema.slots),
    agree_but_for_secrets(record, resumed, at)

  spec slot = record.schema.slots[at]
  claim is_in_chosen_variant(slot, resumed.cells) == is_in_chosen_variant(slot, record.cells)
  claim every value: Value {
    is_allowed(slot, resumed.cells, value) == is_allowed(slot, record.cells, value)
  }

  claim every meaning: Meaning {
    can_hold(slot, resumed.cells, meaning) == can_hold(slot, record.cells, meaning)
  }
}

internal proof fn other_values_stay(record: Record, resumed: Record, field: Str) {
  require identical(resumed.schema, record.schema), resumed.entries == record.drafted()
  require nothing_depends_on_secrets(record.schema.slots), not record.schema.is_secret(field)
  claim resumed.value_of(field) == record.value_of(field)
  claim resumed.parked_for(field) == record.parked_for(field)

  only_secrets_go(record, resumed, record.cells.size)
  if record.schema.positions.get(field) is some(at) {
    slot = record.schema.slots[at]
    drafts_whole_groups(record, slot)
    filter_same(
      entered(record.entries, slot.group),
      filed => not record.shows(field, filed.meaning),
      filed => not resumed.shows(field, filed.meaning),
    )
  }
}
