// A description that has been checked, with its fields laid out in one numbered list.
import graph
import ./description {
  Description, FlatField, Flaw, Table, depends_only_on_choices, has_no_secret_choice, is_by_path,
}
import ./equivalences { check_equivalents, check_marks, number_groups }
import ./spec/definitions { meaning_in }
import ./spec/groups { keeps_equivalents_apart, marks_equivalents_alike }
import ./spec/layout {
  are_rules_for, has_equivalences_of, has_fields_of, has_rows, has_tables_of, is_rule_for,
  is_slot_for, is_translated_by,
}
import ./terms { Meaning, Terms, terms_by_path }
import ./value { Domain, Value }

// One variant of the `one_of` field at the position `selector`.
internal data Branch { selector: Size, variant: Text }

// A table, with the fields that it depends on as positions in `parents`.
internal data Rule {
  depends_on: List<Text>,
  parents: List<Size>,
  allowed: Map<List<Text>, Set<Text>>,
}

internal data Slot {
  path: Text,
  domain: Domain,
  is_required: Bool,
  is_secret: Bool,
  within: List<Branch>,  // The field is part of a record while all of these are chosen.
  group: Size,           // Equivalent fields have the same number.
  rules: List<Rule>,
  terms: Terms,
}

// Copies of a schema share its memory, so every record can hold one.
pub type Schema {
  internal readonly slots: Frozen<List<Slot>>,
  internal readonly positions: Frozen<Map<Text, Size>>,
  parent_groups: Frozen<Map<Size, Set<Size>>>,
}
  claim is_index_of(@positions, @slots)
  claim every at, slot in @slots { depends_only_before(slot, at) }
  claim keeps_equivalents_apart(@slots)
  claim marks_equivalents_alike(@slots)
  claim nothing_depends_on_secrets(@slots)
  claim lists_parent_groups(@parent_groups, @slots)

pub fn Schema.new(description: Description) -> Schema fails Flaw {
  claim if succeeds { has_fields_of(description, result.slots, result.positions) }
  claim if succeeds { has_tables_of(description, result.slots, result.positions) }
  claim if succeeds { has_equivalences_of(description, result) }
  claim if succeeds {
    every slot in result.slots { is_translated_by(slot, description.translations) }
  }

  fields = description.flatten()
  groups = number_groups(fields, description.equivalences)
  terms = terms_by_path(fields, description.translations)
  var slots = List<Slot>(), positions = Map<Text, Size>()
  order = dependency_order(fields)
  for done, index in order {
    invariant slots.size == done
    invariant every at, slot in slots {
      is_slot_for(slot, fields.value_at(order[at]).outline(), positions)
    }

    invariant every at, slot in slots {
      are_rules_for(slot.rules, fields.value_at(order[at]).tables, positions)
    }

    field = fields.value_at(index)
    if positions.has(field.path) { panic("a topological order has each field once") }
    slots.push(slot_for(field, groups[index], terms.get(field.path) else :plain, positions))
    positions[field.path] = slots.size - 1
  }

  prove every at, slot in slots { slot.path == fields.key_at(order[at]) }
  prove every index in 0..fields.size {
    positions.get(fields.key_at(index)) is some(at) and slots[at].group == groups[index]
  }

  proof secrets_have_no_dependents(fields, order, slots, positions)
  check_equivalents(slots)
  check_marks(slots)
  Schema {
    parent_groups: Frozen.of(parent_groups_of(slots)),
    slots: Frozen.of(slots),
    positions: Frozen.of(positions),
  }
}

// Returns a group and all that it rests on: the groups of the choices that any of its fields
// depends on, the ones that those depend on, and so on.
internal fn Schema.grounds(self, group: Size) -> Set<Size> {
  claim every other: Size { result.has(other) == rests_on(@slots, group, other) }

  grounds = graph.reachable([group], child => listed(@parent_groups, child))
  proof {
    unfold lists_parent_groups(@parent_groups, @slots)
    search_finds_grounds(@slots, group, grounds.keys(), grounds.size)
  }

  prove has_all_parents(@slots, grounds)
  prove every other: Size {
    if rests_on(@slots, group, other) { grounds.has(other) }
  } by {
    unfold rests_on(@slots, group, other)
  }

  prove every other in grounds { rests_on(@slots, group, other) }

  grounds
}

fn listed(parent_groups: Map<Size, Set<Size>>, group: Size) -> List<Size> {
  if parent_groups.get(group) is some(parents) { parents.keys() } else { [] }
}

// For each group, returns those of the `one_of`s around its fields and the choices in their tables.
fn parent_groups_of(slots: [Slot]) -> Map<Size, Set<Size>> {
  claim lists_parent_groups(result, slots)

  var groups = Map<Size, Set<Size>>()
  for done, slot in slots {
    invariant every child: Size {
      every parent: Size {
        (groups.get(child) is some(parents) and parents.has(parent)) == any at in 0..done {
          slots[at].group == child and depends_on(slots, slots[at], parent)
        }
      }
    }

    groups.get_or_insert(slot.group, Set()).extend(parents_of(slots, slot))
  }

  groups
}

fn parents_of(slots: [Slot], slot: Slot) -> List<Size> {
  claim every group: Size { result.has(group) == depends_on(slots, slot, group) }

  slot.within.map(branch => slots[branch.selector].group)
    + slot.rules.flat_map(rule => rule.parents.map(parent => slots[parent].group))
}

// Returns the fields' indexes, with each after the variants and choices that it depends on.
fn dependency_order(fields: Map<Text, FlatField>) -> List<u32> fails Flaw {
  claim if succeeds {
    every index in result { index < fields.size }
  }

  claim if succeeds {
    every index in 0..fields.size { result.has(u32(index)) }
  }

  dependencies = graph.Graph.filled_by(fields.size, (edges, index) => {
    field = fields.value_at(index)
    for path in field.within.map(((selector, _)) => selector)
        + field.tables.flat_map(table => table.depends_on) {
      edges.add(fields.position(path) else panic("flatten checks every path"))
    }
  })

  dependencies.reverse_toposort() catch cycle {
    fail Flaw.cycle(cycle.nodes.map(index => fields.key_at(index)))
  }
}

// `positions` has the fields that have been laid out so far.
fn slot_for(field: FlatField, group: Size, terms: Terms, positions: Map<Text, Size>) -> Slot {
  claim is_slot_for(result, field.outline(), positions) and result.group == group
  claim identical(result.terms, terms)
  claim are_rules_for(result.rules, field.tables, positions)
  claim every end: Int {
    if every _, at in positions { at < end } { depends_only_before(result, end) }
  }

  within = field.within.map(((path, variant)) => Branch { selector: positions[path], variant })
  rules = field.tables.map(table => rule_for(table, positions))
  Slot {
    path: field.path,
    domain: field.domain,
    is_required: field.is_required,
    is_secret: field.is_secret,
    within,
    group,
    rules,
    terms,
  }
}

fn rule_for(table: Table, positions: Map<Text, Size>) -> Rule {
  claim is_rule_for(result, table, positions)

  var allowed = Map<List<Text>, Set<Text>>()
  for done, row in table.rows {
    invariant has_rows(allowed, table.rows[..done])

    allowed.get_or_insert(row.when, Set()).extend(row.allow)
  }

  Rule {
    depends_on: table.depends_on,
    parents: table.depends_on.map(path => positions[path]),
    allowed,
  }
}

// The claims above are written in terms of these definitions.

internal spec fn Schema.group_of(self, path: Str) -> Size? {
  @slots[try @positions.get(path)].group
}

internal spec fn Schema.meaning(self, path: Text, value: Value) -> Meaning {
  at = @positions.get(path) else return :uncovered(path, value)
  meaning_in(@slots[at], value)
}

internal spec fn Schema.is_secret(self, path: Str) -> Bool {
  @positions.get(path) is some(at) and @slots[at].is_secret
}

// Every field is equivalent to itself.
internal spec fn Schema.are_equivalent(self, a: Str, b: Str) -> Bool {
  @positions.has(a) and @group_of(a) == @group_of(b)
}

// The paths are in the order of their slots, and none is there twice.
internal spec fn Schema.is_in_order(self, paths: [Text]) -> Bool {
  every j in 0..paths.size {
    every i in 0..j {
      @positions.get(paths[i]) is some(a) and @positions.get(paths[j]) is some(b) and a < b
    }
  }
}

internal spec fn is_index_of(positions: Map<Text, Size>, slots: [Slot]) -> Bool {
  (every path, at in positions { at < slots.size and slots[at].path == path })
    and every at, slot in slots { positions.get(slot.path) == at }
}

internal spec fn depends_only_before(slot: Slot, end: Int) -> Bool {
  (every branch in slot.within { branch.selector < end }) and every rule in slot.rules {
    every parent in rule.parents { parent < end }
  }
}

spec fn nothing_depends_on_secrets(slots: [Slot]) -> Bool {
  opaque

  every slot in slots {
    (every branch in slot.within { slots.get(branch.selector)?.is_secret == false })
      and every rule in slot.rules {
        every parent in rule.parents { slots.get(parent)?.is_secret == false }
      }
  }
}

// A field of the group is a `one_of` around this one, or a choice in one of its tables.
spec fn depends_on(slots: [Slot], slot: Slot, group: Size) -> Bool {
  (any branch in slot.within { slots.get(branch.selector)?.group == group })
    or any rule in slot.rules {
      any parent in rule.parents { slots.get(parent)?.group == group }
    }
}

spec fn is_parent_group(slots: [Slot], child: Size, parent: Size) -> Bool {
  any slot in slots { slot.group == child and depends_on(slots, slot, parent) }
}

spec fn lists_parent_groups(groups: Map<Size, Set<Size>>, slots: [Slot]) -> Bool {
  opaque

  every child: Size {
    every parent: Size {
      (groups.get(child) is some(parents) and parents.has(parent))
        == is_parent_group(slots, child, parent)
    }
  }
}

spec fn has_all_parents(slots: [Slot], groups: Set<Size>) -> Bool {
  every child in groups {
    every parent: Size {
      if is_parent_group(slots, child, parent) { groups.has(parent) }
    }
  }
}

// The groups are the same, or a chain of dependencies leads from the first to the second.
internal spec fn rests_on(slots: [Slot], group: Size, ground: Size) -> Bool {
  opaque

  every groups: Set<Size> {
    if groups.has(group) and has_all_parents(slots, groups) { groups.has(ground) }
  }
}

proof fn secrets_have_no_dependents(
  fields: Map<Text, FlatField>,
  order: [u32],
  slots: [Slot],
  positions: Map<Text, Size>,
) {
  require has_no_secret_choice(fields),
    depends_only_on_choices(fields),
    is_by_path(fields),
    is_index_of(positions, slots),
    slots.size == order.size
  require every at, slot in slots {
    order[at] < fields.size
      and is_slot_for(slot, fields.value_at(order[at]).outline(), positions)
      and are_rules_for(slot.rules, fields.value_at(order[at]).tables, positions)
  }

  claim nothing_depends_on_secrets(slots)
}

proof fn search_finds_grounds(slots: [Slot], group: Size, found: [Size], end: Size) {
  require end <= found.size
  require every at, node in found {
    node == group or any earlier in 0..at { is_parent_group(slots, found[earlier], node) }
  }

  claim every at in 0..end { rests_on(slots, group, found[at]) }
  decreases end

  if end > 0 { search_finds_grounds(slots, group, found, end - 1) }
}
