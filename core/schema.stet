// A description that has been checked, with its fields laid out in one numbered list.
import ./description { Description, FlatField, Flaw }
import ./value { Domain }

// One variant of the `one_of` field at the position `selector`.
internal data Branch { selector: Size, variant: Text }

// A field is part of a record while every branch in `within` is chosen.
internal data Slot { path: Text, domain: Domain, is_required: Bool, within: List<Branch> }

// Copies of a schema share its memory, so every record can hold one.
pub type Schema {
  internal readonly slots: Frozen<List<Slot>>,
  internal readonly positions: Frozen<Map<Text, Size>>,
}

pub fn Schema.new(description: Description) -> Schema fails Flaw {
  var slots = List<Slot>(), positions = Map<Text, Size>()
  for path, field in description.flatten() {
    slots.push(slot_for(field, positions))
    positions[path] = slots.size - 1
  }

  Schema { slots: Frozen.of(slots), positions: Frozen.of(positions) }
}

// `positions` has the fields that have been laid out so far.
fn slot_for(field: FlatField, positions: Map<Text, Size>) -> Slot {
  within = field.within.map(((path, variant)) => Branch { selector: positions[path], variant })
  Slot { path: field.path, domain: field.domain, is_required: field.is_required, within }
}
