// Finds the choices that a field rests on, which are its grounds.
import graph
import ./lemmas
import ./schema { Schema, Slot }
import ./spec/groups { depends_on, has_all_parents, lists_parent_groups, rests_on }

// Returns a group and all that it rests on: the groups of the choices that any of its fields
// depends on, the ones that those depend on, and so on.
internal fn grounds_of(schema: Schema, group: Size) -> Set<Size> {
  claim every other: Size { result.has(other) == rests_on(schema.slots, group, other) }

  grounds = graph.reachable([group], child => listed(schema.parent_groups, child))
  proof {
    unfold lists_parent_groups(schema.parent_groups, schema.slots)
    lemmas.search_finds_grounds(schema.slots, group, grounds.keys(), grounds.size)
  }

  prove has_all_parents(schema.slots, grounds)
  prove every other: Size {
    if rests_on(schema.slots, group, other) { grounds.has(other) }
  } by {
    unfold rests_on(schema.slots, group, other)
  }

  prove every other in grounds { rests_on(schema.slots, group, other) }

  grounds
}

fn listed(parent_groups: Map<Size, Set<Size>>, group: Size) -> List<Size> {
  if parent_groups.get(group) is some(parents) { parents.keys() } else { [] }
}

// For each group, returns those of the `one_of`s around its fields and the choices in their tables.
internal fn parent_groups_of(slots: [Slot]) -> Map<Size, Set<Size>> {
  claim lists_parent_groups(result, slots)

  var groups = Map<Size, Set<Size>>()
  for done, slot in slots {
    invariant every child: Size {
      every parent: Size {
        (groups.get(child) is some(parents) and parents.has(parent)) == any at in 0..done {
          slots[at].group == child and depends_on(slots, slots[at], parent)
        }
      }
    }

    groups.get_or_insert(slot.group, Set()).extend(parents_of(slots, slot))
  }

  groups
}

fn parents_of(slots: [Slot], slot: Slot) -> List<Size> {
  claim every group: Size { result.has(group) == depends_on(slots, slot, group) }

  slot.within.map(branch => slots[branch.selector].group)
    + slot.rules.flat_map(rule => rule.parents.map(parent => slots[parent].group))
}
