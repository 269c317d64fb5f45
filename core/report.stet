// What a user is told about a change: the values that it takes away or translates, and the fields
// left to fill in.
import ./cells { Cell, applies, misfit }
import ./schema { Schema, Slot }
import ./spec/definitions {
  has_active_fields, has_one_of_each_group, is_within_domains, lists_losses, lists_translated,
  marks_needs, waits_for,
}
import ./terms { meaning_of, say }
import ./value { Misfit, Value }

// A value that a change parks, as it was shown and with the field that showed it.
pub data Loss { field: Text, value: Value, reason: Reason }

// A `target` is the field that would have had the value: its own, or an equivalent one.
pub type Reason =
  | no_field
  | misfit(target: Text, why: Misfit)
  | newer_entry(target: Text)

  // The target has no way to say the value, and one of the two fields has a translation.
  | no_exact_translation(target: Text)

Loss is Shown {
  fn text(self) -> Text {
    subject = "{@field} ({@value})"
    match @reason {
      :no_field => "{subject} has no field to go in"
      :misfit(target, why) if target == @field => "{subject} {why}"
      :misfit(target, why) => "{subject} can't go in {target}, as it {why}"
      :newer_entry(target) => "{subject} gives way to a value that was entered later for {target}"
      :no_exact_translation(target) => "{subject} has no exact translation for {target}"
    }
  }
}

// A value that was in `field`, and that the equivalent field `target` now shows as `new_value`.
pub data Translated { field: Text, value: Value, target: Text, new_value: Value }

Translated is Shown {
  fn text(self) -> Text { "{@field} ({@value}) becomes {@target} ({@new_value})" }
}

// The field at `changed` isn't listed, since the user replaced its value on purpose.
internal fn losses(
  slots: [Slot],
  before: [Cell],
  after: [Cell],
  targets: Map<Size, Size>,
  changed: Size,
) -> List<Loss> {
  proved require before.size == slots.size and has_active_fields(targets, slots, after)
  proved require is_within_domains(slots, after)
  claim lists_losses(result, slots, before, after, changed)

  var losses = List<Loss>()
  for at, cell in before {
    invariant lists_losses(losses, slots, before[..at], after, changed)

    if at != changed
        and cell is :filled(value)
        and reason_lost(slots, after, slots[at], value, targets.get(slots[at].group))
          is some(reason) {
      losses.push(Loss { field: slots[at].path, value, reason })
    }
  }

  losses
}

internal fn translated(
  slots: [Slot],
  before: [Cell],
  after: [Cell],
  targets: Map<Size, Size>,
) -> List<Translated> {
  proved require before.size == slots.size and has_active_fields(targets, slots, after)
  claim lists_translated(result, slots, before, after)

  var translated = List<Translated>()
  for at, cell in before {
    invariant lists_translated(translated, slots, before[..at], after)

    :filled(value) = cell else continue
    if after[at] == cell { continue }
    target = targets.get(slots[at].group) else continue
    if after[target] is :filled(new_value)
        and new_value != value
        and meaning_of(slots[target], new_value) == meaning_of(slots[at], value) {
      translated.push(Translated {
        field: slots[at].path,
        value,
        target: slots[target].path,
        new_value,
      })
    }
  }

  translated
}

internal fn active_field_of_each_group(slots: [Slot], cells: [Cell]) -> Map<Size, Size> {
  proved require has_one_of_each_group(slots, cells)
  claim has_active_fields(result, slots, cells)

  var active = Map<Size, Size>()
  for at, cell in cells {
    if cell is not :absent { active[slots[at].group] = at }
  }

  active
}

// Returns none if the field at `target` has a value that means the same, so that it isn't lost.
fn reason_lost(slots: [Slot], cells: [Cell], source: Slot, value: Value, target: Size?) -> Reason? {
  at = target else return :no_field
  slot = slots[at]
  said = say(slot, meaning_of(source, value)) else return :no_exact_translation(slot.path)
  if cells[at] == :filled(said) { return none }
  why = misfit(slot, cells, said) else return :newer_entry(slot.path)
  has_translation = source.terms is not :plain or slot.terms is not :plain
  if has_translation and why is :wrong_type | :not_an_option {
    :no_exact_translation(slot.path)
  } else {
    :misfit(slot.path, why)
  }
}

// Returns whether each field is needed. A choice comes before the fields that depend on it, so one
// pass from the end follows each chain all the way up.
internal fn needs(schema: Schema, cells: [Cell]) -> List<Bool> {
  proved require cells.size == schema.slots.size
  claim marks_needs(result, schema.slots, cells, 0)

  var needs = List.filled_by(cells.size, at => cells[at] is :empty and schema.slots[at].is_required)
  for at, slot in reverse schema.slots {
    invariant marks_needs(needs, schema.slots, cells, at)

    if not needs[at] { continue }
    choices = awaited(slot, cells)
    spec marked = needs
    prove every choice in choices { choice < at }
    for done, choice in choices {
      invariant every other in 0..needs.size {
        needs[other] == (marked[other] or choices[..done].has(other))
      }

      needs[choice] = true
    }
  }

  needs
}

// Returns the positions of the empty choices that a field is waiting for.
fn awaited(slot: Slot, cells: [Cell]) -> List<Size> {
  claim every choice: Size { result.has(choice) == waits_for(slot, cells, choice) }

  var choices = List<Size>()
  for rule in slot.rules {
    if applies(rule, cells) { choices.extend(rule.parents) }
  }

  choices.retain(choice => cells[choice] is :empty)
  choices
}
