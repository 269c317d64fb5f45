// What a user is told about a change: the values that it takes away, and the fields left to fill
// in.
import ./cells { Cell }
import ./schema { Schema, Slot }
import ./value { Value }

// A value that was in the record, and that a change parks.
pub data Loss { field: Text, value: Value }

Loss is Shown {
  fn text(self) -> Text { "{@field} ({@value}) has no field to go in" }
}

// The field at `changed` isn't listed, since the user replaced its value on purpose.
internal fn losses(schema: Schema, before: [Cell], after: [Cell], changed: Size) -> List<Loss> {
  var losses = List<Loss>()
  for at, cell in before {
    if at != changed and cell is :filled(value) and after[at] is :absent {
      losses.push(Loss { field: schema.slots[at].path, value })
    }
  }

  losses
}

internal fn needed(slots: [Slot], cells: [Cell]) -> List<Text> {
  var needed = List<Text>()
  for at, slot in slots {
    if slot.is_required and is_blank(cells[at]) { needed.push(slot.path) }
  }

  needed
}

// A form sends an empty text when the user deletes what they typed, which isn't an answer.
fn is_blank(cell: Cell) -> Bool {
  match cell {
    :absent => false
    :empty => true
    :filled(value) => value is :text(text) and text.is_empty()
  }
}
