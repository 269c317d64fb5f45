// What it means for a schema to have all that a description says, and nothing more.
import ../description { Description, Row, Table, Translation }
import ../schema { Rule, Schema, Slot }
import ../terms { Terms, Words }
import ../value { Domain, Value }
import ./descriptions { Described, all_fields, is_closed, rows_list, tables_on }

// The slot has the field's path, limits and marks, and is in the same variants.
pub spec fn is_slot_for(slot: Slot, field: Described, positions: Map<Text, Size>) -> Bool {
  slot.path == field.path
    and identical(slot.domain, field.domain)
    and slot.is_required == field.is_required
    and slot.is_secret == field.is_secret
    and slot.within.size == field.within.size
    and every depth, branch in slot.within {
      positions.get(field.within[depth].0) == branch.selector
        and field.within[depth].1 == branch.variant
    }
}

pub spec fn has_fields_of(
  description: Description,
  slots: [Slot],
  positions: Map<Text, Size>,
) -> Bool {
  (every field in all_fields(description) {
    any slot in slots { is_slot_for(slot, field, positions) }
  })
    and every slot in slots {
      any field in all_fields(description) { is_slot_for(slot, field, positions) }
    }
}

// The rule looks at the table's choices, and allows just what its rows list.
pub spec fn is_rule_for(rule: Rule, table: Table, positions: Map<Text, Size>) -> Bool {
  rule.depends_on == table.depends_on
    and rule.parents.size == table.depends_on.size
    and (every column, parent in rule.parents { positions.get(table.depends_on[column]) == parent })
    and has_rows(rule.allowed, table.rows)
}

pub spec fn has_rows(allowed: Map<List<Text>, Set<Text>>, rows: [Row]) -> Bool {
  opaque

  every when: List<Text> {
    every option: Text {
      (allowed.get(when) is some(options) and options.has(option)) == rows_list(rows, when, option)
    }
  }
}

pub spec fn are_rules_for(rules: [Rule], tables: [Table], positions: Map<Text, Size>) -> Bool {
  rules.size == tables.size and every at, rule in rules { is_rule_for(rule, tables[at], positions) }
}

// Every table is on a choice, and a slot has a rule for each of its tables.
pub spec fn has_tables_of(
  description: Description,
  slots: [Slot],
  positions: Map<Text, Size>,
) -> Bool {
  (every table in description.tables {
    any slot in slots { slot.path == table.field and slot.domain is :choice(_) }
  })
    and every slot in slots {
      are_rules_for(slot.rules, tables_on(description.tables, slot.path), positions)
    }
}

// Each option means what's listed for it, or else its own name. No other text has a meaning.
pub spec fn has_words(words: Words, options: Set<Text>, listed: Map<Text, Value>) -> Bool {
  every option: Text {
    if options.has(option) {
      words.meanings.get(option) == (listed.get(option) else Value.text(option))
    } else {
      not words.meanings.has(option)
    }
  }
}

pub spec fn are_terms_for(terms: Terms, domain: Domain, translation: Translation) -> Bool {
  opaque

  match translation {
    :words(_, listed) =>
      terms is :words(words) and domain is :choice(options) and has_words(words, options, listed)
    :unit(_, unit) => terms is :unit(own) and own == unit and domain is :text(_) | :number(_, _)
  }
}

// The slot has the terms of its field's translation, or is plain if there's none.
pub spec fn is_translated_by(slot: Slot, translations: [Translation]) -> Bool {
  (every translation in translations {
    translation.field() != slot.path or are_terms_for(slot.terms, slot.domain, translation)
  })
    and (slot.terms is :plain
      or any translation in translations { translation.field() == slot.path })
}

// Fields that are listed together are equivalent, and only a chain of lists makes any two so.
pub spec fn has_equivalences_of(description: Description, schema: Schema) -> Bool {
  (every list in description.equivalences {
    every a in list {
      every b in list { schema.are_equivalent(a, b) }
    }
  })
    and every paths: Set<Text> {
      if is_closed(paths, description.equivalences) {
        every a in schema.slots {
          every b in schema.slots { a.group != b.group or paths.has(a.path) == paths.has(b.path) }
        }
      }
    }
}
