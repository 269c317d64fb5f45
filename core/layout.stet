// What it means for a schema to have all that a description says, and nothing more.
import ./description { Description }
import ./meaning { Described, all_fields }
import ./schema { Slot }

// The slot has the field's path and limits, and is in the same variants.
internal spec fn is_slot_for(slot: Slot, field: Described, positions: Map<Text, Size>) -> Bool {
  slot.path == field.path
    and identical(slot.domain, field.domain)
    and slot.is_required == field.is_required
    and slot.within.size == field.within.size
    and every depth, branch in slot.within {
      positions.get(field.within[depth].0) == branch.selector
        and field.within[depth].1 == branch.variant
    }
}

internal spec fn has_fields_of(
  description: Description,
  slots: [Slot],
  positions: Map<Text, Size>,
) -> Bool {
  (every field in all_fields(description) {
    any slot in slots { is_slot_for(slot, field, positions) }
  })
    and every slot in slots {
      any field in all_fields(description) { is_slot_for(slot, field, positions) }
    }
}
