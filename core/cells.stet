// Works out the active record from all that the user has entered. A switch only changes which
// variant was entered, and moves no other value, which is why switching back restores them all.
import ./schema { Slot }
import ./value { Value }

// A value, and the field that it was entered in.
pub data Entry { field: Text, value: Value }

// What has been entered at each position. An entry that no cell shows is parked.
internal type Entries = Map<Size, Entry>

// The state of one field. It's absent if its variant isn't chosen.
internal type Cell = absent | empty | filled(Value)

// Returns a cell for each slot. A field only depends on earlier ones, so one pass follows a change
// all the way down.
internal fn resolve(slots: [Slot], entries: Entries) -> List<Cell> {
  var cells = List<Cell>()
  for at, slot in slots {
    cells.push(
      if not is_present(slot, cells) {
        :absent
      } else if entries.get(at) is some(entry) {
        :filled(entry.value)
      } else {
        :empty
      }
    )
  }

  cells
}

fn is_present(slot: Slot, cells: [Cell]) -> Bool {
  slot.within.all(
    branch => cells[branch.selector] is :filled(:text(name)) and name == branch.variant
  )
}
