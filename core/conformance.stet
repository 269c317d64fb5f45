// The rule that a record holds nothing forbidden, in terms of the description that a user wrote and
// the values that they get back. It's only here to be proved.
import ./description { Description, Table }
import ./record { Record }
import ./schema { Rule, Schema }
import ./spec/definitions { is_absent, row_matches, table_allows }
import ./spec/descriptions { are_chosen, includes, permits, table_permits, tables_on }
import ./spec/layout { are_rules_for, has_fields_of, has_tables_of, is_rule_for }
import ./value { Value }

// Any record of a description's schema has just the fields that the description includes, accepts
// just the values that it permits, and holds no others.
pub fn records_obey(description: Description, record: Record) -> ProofOnly<Bool> {
  claim if succeeds { result }

  schema = Schema(description)
  values = record.values()
  prove every field: Text {
    if identical(record.schema, schema) {
      record.has_field(field) == includes(description, values, field)
    }
  } by {
    same_fields(record, description, values, field)
  }

  prove every field: Text {
    every value: Value {
      if identical(record.schema, schema) {
        record.accepts(field, value) == permits(description, values, field, value)
      }
    }
  } by {
    same_values(record, description, values, field, value)
  }

  proof_only(
    not identical(record.schema, schema) or every field: Text {
      record.has_field(field) == includes(description, values, field)
        and (every value: Value {
          record.accepts(field, value) == permits(description, values, field, value)
        })
        and if values.get(field) is some(value) {
          permits(description, values, field, value)
        } else {
          true
        }
    }
  )
}

spec fn is_of(record: Record, description: Description, values: Map<Text, Value>) -> Bool {
  has_fields_of(description, record.schema.slots, record.schema.positions)
    and has_tables_of(description, record.schema.slots, record.schema.positions)
    and record.has_just(record.schema, values)
}

proof fn same_fields(
  record: Record,
  description: Description,
  values: Map<Text, Value>,
  path: Str,
) {
  require is_of(record, description, values)
  claim record.has_field(path) == includes(description, values, path)
}

proof fn same_rows(
  record: Record,
  values: Map<Text, Value>,
  rule: Rule,
  table: Table,
  option: Text,
) {
  require record.has_just(record.schema, values), is_rule_for(rule, table, record.schema.positions)
  claim (any when, options in rule.allowed {
    row_matches(when, rule.parents, record.cells) and options.has(option)
  })
    == any row in table.rows {
      are_chosen(table.depends_on, row.when, values) and row.allow.has(option)
    }

  prove every when: List<Text> {
    row_matches(when, rule.parents, record.cells) == are_chosen(table.depends_on, when, values)
  }
}

proof fn same_table(
  record: Record,
  description: Description,
  values: Map<Text, Value>,
  rule: Rule,
  table: Table,
  option: Text,
) {
  require is_of(record, description, values), is_rule_for(rule, table, record.schema.positions)
  claim table_allows(rule, record.cells, option)
    == table_permits(description, values, table, option)

  prove every column, parent in rule.parents {
    is_absent(record.cells, parent) == not includes(description, values, table.depends_on[column])
  } by {
    same_fields(record, description, values, table.depends_on[column])
  }

  same_rows(record, values, rule, table, option)
}

proof fn same_values(
  record: Record,
  description: Description,
  values: Map<Text, Value>,
  path: Str,
  value: Value,
) {
  require is_of(record, description, values)
  claim record.accepts(path, value) == permits(description, values, path, value)

  same_fields(record, description, values, path)
  if record.schema.positions.get(path) is some(at) {
    slot = record.schema.slots[at]
    tables = tables_on(description.tables, path)

    prove are_rules_for(slot.rules, tables, record.schema.positions)
    if value is :text(option) {
      prove every index, rule in slot.rules {
        table_allows(rule, record.cells, option)
          == table_permits(description, values, tables[index], option)
      } by {
        same_table(record, description, values, rule, tables[index], option)
      }
    }
  }
}
