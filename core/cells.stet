// Works out the active record from all that the user has entered. A switch only changes which
// variant was entered, and moves no other value, which is why switching back restores them all.
import ./schema { Slot }
import ./value { Misfit, Value }

// A value, and the field that it was entered in.
pub data Entry { field: Text, value: Value }

// What has been entered in each group of equivalent fields, oldest first. An entry that no cell
// shows is parked.
internal type Entries = Map<Size, List<Entry>>

// The state of one field. It's absent if its variant isn't chosen.
internal type Cell = absent | empty | filled(Value)

// Returns a cell for each slot. A field only depends on earlier ones, so one pass follows a change
// all the way down.
internal fn resolve(slots: [Slot], entries: Entries) -> List<Cell> {
  var cells = List<Cell>()
  for slot in slots { cells.push(cell_for(slot, cells, entries)) }
  cells
}

// A field shows the newest of its group's entries that fits in it.
fn cell_for(slot: Slot, cells: [Cell], entries: Entries) -> Cell {
  if not is_present(slot, cells) { return :absent }
  candidates = entries.get(slot.group) else return :empty
  newest = candidates.last_where(entry => misfit(slot, entry.value) is none) else return :empty
  :filled(newest.value)
}

fn is_present(slot: Slot, cells: [Cell]) -> Bool {
  slot.within.all(
    branch => cells[branch.selector] is :filled(:text(name)) and name == branch.variant
  )
}

// Returns why a field can't hold a value, or none if it can.
internal fn misfit(slot: Slot, value: Value) -> Misfit? { slot.domain.misfit(value) }
