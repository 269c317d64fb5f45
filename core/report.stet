// What a user is told about a change: the values that it takes away, and the fields left to fill
// in.
import ./cells { Cell, applies, misfit }
import ./definitions { has_one_of_each_group, lists_losses, marks_needs, waits_for }
import ./schema { Schema, Slot }
import ./value { Misfit, Value }

// A value that was in the record, and that a change parks.
pub data Loss { field: Text, value: Value, reason: Reason }

// A `target` is the field that would have had the value: its own, or an equivalent one.
pub type Reason = no_field | misfit(target: Text, why: Misfit) | newer_entry(target: Text)

Loss is Shown {
  fn text(self) -> Text {
    subject = "{@field} ({@value})"
    match @reason {
      :no_field => "{subject} has no field to go in"
      :misfit(target, why) if target == @field => "{subject} {why}"
      :misfit(target, why) => "{subject} can't go in {target}, as it {why}"
      :newer_entry(target) => "{subject} gives way to a value that was entered later for {target}"
    }
  }
}

// The field at `changed` isn't listed, since the user replaced its value on purpose.
internal fn losses(slots: [Slot], before: [Cell], after: [Cell], changed: Size) -> List<Loss> {
  proved require before.size == slots.size and has_one_of_each_group(slots, after)
  claim lists_losses(result, slots, before, after, changed)

  targets = active_field_of_each_group(slots, after)
  var losses = List<Loss>()
  for at, cell in before {
    invariant lists_losses(losses, slots, before[..at], after, changed)

    if at != changed
        and cell is :filled(value)
        and reason_lost(slots, after, targets.get(slots[at].group), value) is some(reason) {
      losses.push(Loss { field: slots[at].path, value, reason })
    }
  }

  losses
}

internal fn active_field_of_each_group(slots: [Slot], cells: [Cell]) -> Map<Size, Size> {
  proved require has_one_of_each_group(slots, cells)
  claim every group, at in result { at < slots.size and slots[at].group == group }
  claim every at, slot in slots { cells[at] is :absent or result.get(slot.group) == at }

  var active = Map<Size, Size>()
  for at, cell in cells {
    if cell is not :absent { active[slots[at].group] = at }
  }

  active
}

// Returns none if the value is in the field at `target`, and so isn't lost.
fn reason_lost(slots: [Slot], cells: [Cell], target: Size?, value: Value) -> Reason? {
  at = target else return :no_field
  if cells[at] == :filled(value) { return none }
  slot = slots[at]
  if misfit(slot, cells, value) is some(why) {
    :misfit(slot.path, why)
  } else {
    :newer_entry(slot.path)
  }
}

// Returns whether each field is needed. A choice comes before the fields that depend on it, so one
// pass from the end follows each chain all the way up.
internal fn needs(schema: Schema, cells: [Cell]) -> List<Bool> {
  proved require cells.size == schema.slots.size
  claim marks_needs(result, schema.slots, cells, 0)

  var needs = List.filled_by(cells.size, at => cells[at] is :empty and schema.slots[at].is_required)
  for at, slot in reverse schema.slots {
    invariant marks_needs(needs, schema.slots, cells, at)

    if not needs[at] { continue }
    choices = awaited(slot, cells)
    spec marked = needs
    prove every choice in choices { choice < at }
    for done, choice in choices {
      invariant every other in 0..needs.size {
        needs[other] == (marked[other] or choices[..done].has(other))
      }

      needs[choice] = true
    }
  }

  needs
}

// Returns the positions of the empty choices that a field is waiting for.
fn awaited(slot: Slot, cells: [Cell]) -> List<Size> {
  claim every choice: Size { result.has(choice) == waits_for(slot, cells, choice) }

  var choices = List<Size>()
  for rule in slot.rules {
    if applies(rule, cells) { choices.extend(rule.parents) }
  }

  choices.retain(choice => cells[choice] is :empty)
  choices
}
