// A description that has been checked, with its fields laid out in one numbered list.
import graph
import ./description { Description, FlatField, Flaw, Table, is_by_path, outline }
import ./layout {
  are_rules_for, has_equivalences_of, has_fields_of, has_rows, has_tables_of, is_rule_for,
  is_slot_for,
}
import ./meaning { is_closed }
import ./value { Domain }

// One variant of the `one_of` field at the position `selector`.
internal data Branch { selector: Size, variant: Text }

// A table, with the fields that it depends on as positions in `parents`.
internal data Rule {
  depends_on: List<Text>,
  parents: List<Size>,
  allowed: Map<List<Text>, Set<Text>>,
}

internal data Slot {
  path: Text,
  domain: Domain,
  is_required: Bool,
  within: List<Branch>,  // The field is part of a record while all of these are chosen.
  group: Size,           // Equivalent fields have the same number.
  rules: List<Rule>,
}

// Copies of a schema share its memory, so every record can hold one.
pub type Schema {
  internal readonly slots: Frozen<List<Slot>>,
  internal readonly positions: Frozen<Map<Text, Size>>,
}
  claim is_index_of(@positions, @slots)
  claim every at, slot in @slots { depends_only_before(slot, at) }
  claim keeps_equivalents_apart(@slots)

pub fn Schema.new(description: Description) -> Schema fails Flaw {
  claim if succeeds { has_fields_of(description, result.slots, result.positions) }
  claim if succeeds { has_tables_of(description, result.slots, result.positions) }
  claim if succeeds { has_equivalences_of(description, result) }

  fields = description.flatten()
  groups = number_groups(fields, description.equivalences)
  var slots = List<Slot>(), positions = Map<Text, Size>()
  order = dependency_order(fields)
  for done, index in order {
    invariant slots.size == done
    invariant every at, slot in slots {
      is_slot_for(slot, fields.value_at(order[at]).outline(), positions)
    }

    invariant every at, slot in slots {
      are_rules_for(slot.rules, fields.value_at(order[at]).tables, positions)
    }

    field = fields.value_at(index)
    if positions.has(field.path) { panic("a topological order has each field once") }
    slots.push(slot_for(field, groups[index], positions))
    positions[field.path] = slots.size - 1
  }

  prove every at, slot in slots { slot.path == fields.key_at(order[at]) }
  prove every index in 0..fields.size {
    positions.get(fields.key_at(index)) is some(at) and slots[at].group == groups[index]
  }

  check_equivalents(slots)
  Schema { slots: Frozen.of(slots), positions: Frozen.of(positions) }
}

// Returns the fields' indexes, with each after the variants and choices that it depends on.
fn dependency_order(fields: Map<Text, FlatField>) -> List<u32> fails Flaw {
  claim if succeeds {
    every index in result { index < fields.size }
  }

  claim if succeeds {
    every index in 0..fields.size { result.has(u32(index)) }
  }

  dependencies = graph.Graph.filled_by(fields.size, (edges, index) => {
    field = fields.value_at(index)
    for path in field.within.map(((selector, _)) => selector)
        + field.tables.flat_map(table => table.depends_on) {
      edges.add(fields.position(path) else panic("flatten checks every path"))
    }
  })

  dependencies.reverse_toposort() catch cycle {
    fail Flaw.cycle(cycle.nodes.map(index => fields.key_at(index)))
  }
}

// `positions` has the fields that have been laid out so far.
fn slot_for(field: FlatField, group: Size, positions: Map<Text, Size>) -> Slot {
  claim is_slot_for(result, field.outline(), positions) and result.group == group
  claim are_rules_for(result.rules, field.tables, positions)
  claim every end: Int {
    if every _, at in positions { at < end } { depends_only_before(result, end) }
  }

  within = field.within.map(((path, variant)) => Branch { selector: positions[path], variant })
  rules = field.tables.map(table => rule_for(table, positions))
  Slot {
    path: field.path,
    domain: field.domain,
    is_required: field.is_required,
    within,
    group,
    rules,
  }
}

fn rule_for(table: Table, positions: Map<Text, Size>) -> Rule {
  claim is_rule_for(result, table, positions)

  var allowed = Map<List<Text>, Set<Text>>()
  for done, row in table.rows {
    invariant has_rows(allowed, table.rows[..done])

    allowed.get_or_insert(row.when, Set()).extend(row.allow)
  }

  Rule {
    depends_on: table.depends_on,
    parents: table.depends_on.map(path => positions[path]),
    allowed,
  }
}

// Returns a number for each field, which it shares with its equivalents.
fn number_groups(fields: Map<Text, FlatField>, equivalences: [List<Text>]) -> List<Size>
    fails Flaw {
  claim if succeeds { result.size == fields.size }
  claim if succeeds {
    every paths in equivalences { are_joined(paths, fields, result) }
  }

  claim if succeeds { joins_only_chains(equivalences, fields, result) }

  var groups = graph.UnionFind()
  for done, paths in equivalences {
    invariant every list in equivalences[..done] {
      are_joined(list, fields, roots(groups, fields.size))
    }

    invariant joins_only_chains(equivalences, fields, roots(groups, fields.size))

    members = paths.map(path => fields.position(path) else fail Flaw.unknown_path(path))
    for count, member in members {
      invariant every list in equivalences[..done] {
        are_joined(list, fields, roots(groups, fields.size))
      }

      invariant joins_only_chains(equivalences, fields, roots(groups, fields.size))
      invariant every joined in members[..count] {
        roots(groups, fields.size)[joined] == roots(groups, fields.size)[members[0]]
      }

      _ = groups.union(members[0], member)
    }
  }

  groups.labels(fields.size)
}

// Fails if a record could have two equivalent fields at once. A group may have a field from each of
// thousands of variants, so it's sorted, and then only neighbors have to be compared.
fn check_equivalents(slots: [Slot]) fails Flaw {
  claim if succeeds { keeps_equivalents_apart(slots) }

  var order = List.filled_by(slots.size, at => at)
  order.sort_by(
    at => (slots[at].group, slots[at].within.map(branch => (branch.selector, branch.variant)))
  )
  prove every a in 0..order.size {
    every b in 0..a { slots[order[b]].group <= slots[order[a]].group }
  }

  for rank in 1..order.size {
    invariant every a in 0..min(rank, order.size) {
      every b in 0..a {
        if slots[order[b]].group == slots[order[a]].group {
          precedes(slots[order[b]].within, slots[order[a]].within)
        }
      }
    }

    first = slots[order[rank - 1]]
    second = slots[order[rank]]
    if first.group == second.group and not forks_before(first.within, second.within) {
      fail :active_together(first.path, second.path)
    }

    prove every b in 0..rank {
      if slots[order[b]].group == second.group { precedes(slots[order[b]].within, second.within) }
    } by {
      precedes_is_transitive(slots[order[b]].within, first.within, second.within)
    }
  }
}

// Whether two fields part ways at a single `one_of`, with the first in the variant that sorts
// first.
fn forks_before(first: [Branch], second: [Branch]) -> Bool {
  claim if result { precedes(first, second) }

  for depth in 0..min(first.size, second.size) {
    if first[depth].selector != second[depth].selector { return false }
    if first[depth].variant != second[depth].variant {
      return first[depth].variant < second[depth].variant
    }
  }

  false
}

// The claims above are written in terms of these definitions.

internal spec fn Schema.group_of(self, path: Str) -> Size? {
  @slots[try @positions.get(path)].group
}

// Every field is equivalent to itself.
internal spec fn Schema.are_equivalent(self, a: Str, b: Str) -> Bool {
  @positions.has(a) and @group_of(a) == @group_of(b)
}

internal spec fn is_index_of(positions: Map<Text, Size>, slots: [Slot]) -> Bool {
  (every path, at in positions { at < slots.size and slots[at].path == path })
    and every at, slot in slots { positions.get(slot.path) == at }
}

internal spec fn depends_only_before(slot: Slot, end: Int) -> Bool {
  (every branch in slot.within { branch.selector < end }) and every rule in slot.rules {
    every parent in rule.parents { parent < end }
  }
}

// Any two equivalent fields need different variants of some `one_of`.
internal spec fn keeps_equivalents_apart(slots: [Slot]) -> Bool {
  every i, a in slots {
    every j, b in slots {
      if i != j and a.group == b.group {
        any x in a.within {
          any y in b.within { x.selector == y.selector and x.variant != y.variant }
        }
      }
    }
  }
}

spec fn root(groups: graph.UnionFind, member: Size) -> Size {
  var searched = groups
  searched.find(member)
}

spec fn roots(groups: graph.UnionFind, count: Size) -> [Size] {
  range_list(0, count).map(member => root(groups, member))
}

spec fn are_joined(paths: [Text], fields: Map<Text, FlatField>, groups: [Size]) -> Bool {
  groups.size == fields.size and every a in paths {
    every b in paths {
      fields.position(a) is some(i) and fields.position(b) is some(j) and groups[i] == groups[j]
    }
  }
}

spec fn joins_only_chains(
  equivalences: [List<Text>],
  fields: Map<Text, FlatField>,
  groups: [Size],
) -> Bool {
  groups.size == fields.size and every paths: Set<Text> {
    if is_closed(paths, equivalences) {
      every i in 0..groups.size {
        every j in 0..groups.size {
          groups[i] != groups[j] or paths.has(fields.key_at(i)) == paths.has(fields.key_at(j))
        }
      }
    }
  }
}

spec fn precedes(first: [Branch], second: [Branch]) -> Bool {
  any depth in 0..min(first.size, second.size) {
    first[depth].selector == second[depth].selector
      and first[depth].variant < second[depth].variant
      and every above in 0..depth { first[above] == second[above] }
  }
}

proof fn precedes_is_transitive(a: [Branch], b: [Branch], c: [Branch]) {
  claim if precedes(a, b) and precedes(b, c) { precedes(a, c) }
}
