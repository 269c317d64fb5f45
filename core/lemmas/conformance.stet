// Why a record's fields and values are those that its description permits.
part of lemmas

spec fn is_of(record: Record, description: Description, values: Map<Text, Value>) -> Bool {
  has_fields_of(description, record.schema.slots, record.schema.positions)
    and has_tables_of(description, record.schema.slots, record.schema.positions)
    and record.has_just(record.schema, values)
}

internal proof fn same_fields(
  record: Record,
  description: Description,
  values: Map<Text, Value>,
  path: Str,
) {
  require is_of(record, description, values)
  claim record.has_field(path) == includes(description, values, path)
}

internal proof fn same_values(
  record: Record,
  description: Description,
  values: Map<Text, Value>,
  path: Str,
  value: Value,
) {
  require is_of(record, description, values)
  claim record.accepts(path, value) == permits(description, values, path, value)

  same_fields(record, description, values, path)
  if record.schema.positions.get(path) is some(at) {
    slot = record.schema.slots[at]
    tables = tables_on(description.tables, path)

    prove are_rules_for(slot.rules, tables, record.schema.positions)
    if value is :text(option) {
      prove every index, rule in slot.rules {
        table_allows(rule, record.cells, option)
          == table_permits(description, values, tables[index], option)
      } by {
        same_table(record, description, values, rule, tables[index], option)
      }
    }
  }
}

proof fn same_table(
  record: Record,
  description: Description,
  values: Map<Text, Value>,
  rule: Rule,
  table: Table,
  option: Text,
) {
  require is_of(record, description, values), is_rule_for(rule, table, record.schema.positions)
  claim table_allows(rule, record.cells, option)
    == table_permits(description, values, table, option)

  prove every column, parent in rule.parents {
    is_absent(record.cells, parent) == not includes(description, values, table.depends_on[column])
  } by {
    same_fields(record, description, values, table.depends_on[column])
  }

  same_rows(record, values, rule, table, option)
}

proof fn same_rows(
  record: Record,
  values: Map<Text, Value>,
  rule: Rule,
  table: Table,
  option: Text,
) {
  require record.has_just(record.schema, values), is_rule_for(rule, table, record.schema.positions)
  claim (any when, options in rule.allowed {
    row_matches(when, rule.parents, record.cells) and options.has(option)
  })
    == any row in table.rows {
      are_chosen(table.depends_on, row.when, values) and row.allow.has(option)
    }

  prove every when: List<Text> {
    row_matches(when, rule.parents, record.cells) == are_chosen(table.depends_on, when, values)
  }
}
