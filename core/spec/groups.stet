// What the claims about groups of equivalent fields are written in: which fields share a group,
// and which groups rest on others. These are never compiled.
import graph
import ../description { FlatField }
import ../schema { Branch, Slot }
import ./descriptions { is_closed }

// Any two equivalent fields need different variants of some `one_of`.
pub spec fn keeps_equivalents_apart(slots: [Slot]) -> Bool {
  every i, a in slots {
    every j, b in slots {
      if i != j and a.group == b.group {
        any x in a.within {
          any y in b.within { x.selector == y.selector and x.variant != y.variant }
        }
      }
    }
  }
}

// Equivalent fields are all secret, or none of them is.
pub spec fn marks_equivalents_alike(slots: [Slot]) -> Bool {
  opaque

  every a in slots {
    every b in slots { a.group != b.group or a.is_secret == b.is_secret }
  }
}

// The fields all have the same group.
pub spec fn are_joined(paths: [Text], fields: Map<Text, FlatField>, groups: [Size]) -> Bool {
  groups.size == fields.size and every a in paths {
    every b in paths {
      fields.position(a) is some(i) and fields.position(b) is some(j) and groups[i] == groups[j]
    }
  }
}

// Two fields only have the same group if a chain of lists joins them.
pub spec fn joins_only_chains(
  equivalences: [List<Text>],
  fields: Map<Text, FlatField>,
  groups: [Size],
) -> Bool {
  groups.size == fields.size and every paths: Set<Text> {
    if is_closed(paths, equivalences) {
      every i in 0..groups.size {
        every j in 0..groups.size {
          groups[i] != groups[j] or paths.has(fields.key_at(i)) == paths.has(fields.key_at(j))
        }
      }
    }
  }
}

pub spec fn roots(groups: graph.UnionFind, count: Size) -> [Size] {
  range_list(0, count).map(member => root(groups, member))
}

spec fn root(groups: graph.UnionFind, member: Size) -> Size {
  var searched = groups
  searched.find(member)
}

// Two fields part ways at a single `one_of`, with the first in the variant that sorts first.
pub spec fn precedes(first: [Branch], second: [Branch]) -> Bool {
  any depth in 0..min(first.size, second.size) {
    first[depth].selector == second[depth].selector
      and first[depth].variant < second[depth].variant
      and every above in 0..depth { first[above] == second[above] }
  }
}

// A field of the group is a `one_of` around this one, or a choice in one of its tables.
pub spec fn depends_on(slots: [Slot], slot: Slot, group: Size) -> Bool {
  (any branch in slot.within { slots.get(branch.selector)?.group == group })
    or any rule in slot.rules {
      any parent in rule.parents { slots.get(parent)?.group == group }
    }
}

pub spec fn is_parent_group(slots: [Slot], child: Size, parent: Size) -> Bool {
  any slot in slots { slot.group == child and depends_on(slots, slot, parent) }
}

pub spec fn lists_parent_groups(groups: Map<Size, Set<Size>>, slots: [Slot]) -> Bool {
  opaque

  every child: Size {
    every parent: Size {
      (groups.get(child) is some(parents) and parents.has(parent))
        == is_parent_group(slots, child, parent)
    }
  }
}

pub spec fn has_all_parents(slots: [Slot], groups: Set<Size>) -> Bool {
  every child in groups {
    every parent: Size {
      if is_parent_group(slots, child, parent) { groups.has(parent) }
    }
  }
}

// The groups are the same, or a chain of dependencies leads from the first to the second.
pub spec fn rests_on(slots: [Slot], group: Size, ground: Size) -> Bool {
  opaque

  every groups: Set<Size> {
    if groups.has(group) and has_all_parents(slots, groups) { groups.has(ground) }
  }
}
