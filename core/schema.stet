// A description that has been checked, with its fields laid out in one numbered list.
part spec/schema

import graph
import ./description { Description, FlatField, Flaw, Table }
import ./equivalences { check_equivalents, check_marks, number_groups }
import ./grounds { parent_groups_of }
import ./lemmas
import ./spec/definitions { meaning_in }
import ./spec/groups { keeps_equivalents_apart, lists_parent_groups, marks_equivalents_alike }
import ./spec/layout {
  are_rules_for, has_equivalences_of, has_fields_of, has_rows, has_tables_of, is_rule_for,
  is_slot_for, is_translated_by,
}
import ./terms { Meaning, Terms, terms_by_path }
import ./value { Domain, Value }

// One variant of the `one_of` field at the position `selector`.
internal data Branch { selector: Size, variant: Text }

// A table, with the fields that it depends on as positions in `parents`.
internal data Rule {
  depends_on: List<Text>,
  parents: List<Size>,
  allowed: Map<List<Text>, Set<Text>>,
}

internal data Slot {
  path: Text,
  domain: Domain,
  is_required: Bool,
  is_secret: Bool,
  within: List<Branch>,  // The field is part of a record while all of these are chosen.
  group: Size,           // Equivalent fields have the same number.
  rules: List<Rule>,
  terms: Terms,
}

// Copies of a schema share its memory, so every record can hold one.
pub type Schema {
  internal readonly slots: Frozen<List<Slot>>,
  internal readonly positions: Frozen<Map<Text, Size>>,
  internal readonly parent_groups: Frozen<Map<Size, Set<Size>>>,
}
  claim is_index_of(@positions, @slots)
  claim every at, slot in @slots { depends_only_before(slot, at) }
  claim keeps_equivalents_apart(@slots)
  claim marks_equivalents_alike(@slots)
  claim nothing_depends_on_secrets(@slots)
  claim lists_parent_groups(@parent_groups, @slots)

pub fn Schema.new(description: Description) -> Schema fails Flaw {
  claim if succeeds { has_fields_of(description, result.slots, result.positions) }
  claim if succeeds { has_tables_of(description, result.slots, result.positions) }
  claim if succeeds { has_equivalences_of(description, result) }
  claim if succeeds {
    every slot in result.slots { is_translated_by(slot, description.translations) }
  }

  fields = description.flatten()
  groups = number_groups(fields, description.equivalences)
  terms = terms_by_path(fields, description.translations)
  var slots = List<Slot>(), positions = Map<Text, Size>()
  order = dependency_order(fields)
  for done, index in order {
    invariant slots.size == done
    invariant every at, slot in slots {
      is_slot_for(slot, fields.value_at(order[at]).outline(), positions)
    }

    invariant every at, slot in slots {
      are_rules_for(slot.rules, fields.value_at(order[at]).tables, positions)
    }

    field = fields.value_at(index)
    if positions.has(field.path) { panic("a topological order has each field once") }
    slots.push(slot_for(field, groups[index], terms.get(field.path) else :plain, positions))
    positions[field.path] = slots.size - 1
  }

  prove every at, slot in slots { slot.path == fields.key_at(order[at]) }
  prove every index in 0..fields.size {
    positions.get(fields.key_at(index)) is some(at) and slots[at].group == groups[index]
  }

  proof lemmas.secrets_have_no_dependents(fields, order, slots, positions)
  check_equivalents(slots)
  check_marks(slots)
  Schema {
    parent_groups: Frozen.of(parent_groups_of(slots)),
    slots: Frozen.of(slots),
    positions: Frozen.of(positions),
  }
}

// Returns the fields' indexes, with each after the variants and choices that it depends on.
fn dependency_order(fields: Map<Text, FlatField>) -> List<u32> fails Flaw {
  claim if succeeds {
    every index in result { index < fields.size }
  }

  claim if succeeds {
    every index in 0..fields.size { result.has(u32(index)) }
  }

  dependencies = graph.Graph.filled_by(fields.size, (edges, index) => {
    field = fields.value_at(index)
    for path in field.within.map(((selector, _)) => selector)
        + field.tables.flat_map(table => table.depends_on) {
      edges.add(fields.position(path) else panic("flatten checks every path"))
    }
  })

  dependencies.reverse_toposort() catch cycle {
    fail Flaw.cycle(cycle.nodes.map(index => fields.key_at(index)))
  }
}

// `positions` has the fields that have been laid out so far.
fn slot_for(field: FlatField, group: Size, terms: Terms, positions: Map<Text, Size>) -> Slot {
  claim is_slot_for(result, field.outline(), positions) and result.group == group
  claim identical(result.terms, terms)
  claim are_rules_for(result.rules, field.tables, positions)
  claim every end: Int {
    if every _, at in positions { at < end } { depends_only_before(result, end) }
  }

  within = field.within.map(((path, variant)) => Branch { selector: positions[path], variant })
  rules = field.tables.map(table => rule_for(table, positions))
  Slot {
    path: field.path,
    domain: field.domain,
    is_required: field.is_required,
    is_secret: field.is_secret,
    within,
    group,
    rules,
    terms,
  }
}

fn rule_for(table: Table, positions: Map<Text, Size>) -> Rule {
  claim is_rule_for(result, table, positions)

  var allowed = Map<List<Text>, Set<Text>>()
  for done, row in table.rows {
    invariant has_rows(allowed, table.rows[..done])

    allowed.get_or_insert(row.when, Set()).extend(row.allow)
  }

  Rule {
    depends_on: table.depends_on,
    parents: table.depends_on.map(path => positions[path]),
    allowed,
  }
}
