// What a description says, in terms of its own paths. These are never compiled, and call none of
// the code that builds a schema.
import ../description { Description, Field, Row, Table }
import ../value { Domain, Value }
import ./definitions { is_in_domain }

// `within` has the path and the variant of each `one_of` around the field, outermost first.
pub spec data Described {
  path: Text,
  domain: Domain,
  is_required: Bool,
  is_secret: Bool,
  within: List<(Text, Text)>,
}

// Every field of every variant, however deep.
pub spec fn all_fields(description: Description) -> [Described] {
  described(description.fields, "", [])
}

pub spec fn described(fields: [Field], prefix: Str, within: [(Text, Text)]) -> [Described] {
  fields.flat_map(field => {
    path = prefix + field.name
    [
      Described {
        path,
        domain: field.domain,
        is_required: field.is_required,
        is_secret: field.is_secret,
        within,
      },
    ]
      + field.variants.flat_map(
        variant => described(
          variant.fields,
          path + "." + variant.name + ".",
          within + [(path, variant.name)],
        )
      )
  })
}

pub spec fn tables_on(tables: [Table], path: Str) -> [Table] {
  tables.filter(table => table.field == path)
}

// Some row lists the option for these choices.
pub spec fn rows_list(rows: [Row], when: [Text], option: Text) -> Bool {
  any row in rows { row.when == when and row.allow.has(option) }
}

// No list of equivalent fields has one path in this set and another outside it. So no chain of
// lists leads out of the set.
pub spec fn is_closed(paths: Set<Text>, equivalences: [List<Text>]) -> Bool {
  every list in equivalences {
    every a in list {
      every b in list { paths.has(a) == paths.has(b) }
    }
  }
}

// In the rest of these, `values` has a record's active values.

spec fn is_chosen(path: Text, option: Text, values: Map<Text, Value>) -> Bool {
  values.get(path) is some(:text(chosen)) and chosen == option
}

pub spec fn are_chosen(paths: [Text], options: [Text], values: Map<Text, Value>) -> Bool {
  paths.size == options.size
    and every at in 0..paths.size { is_chosen(paths[at], options[at], values) }
}

// Every variant around the field is chosen.
pub spec fn is_selected(field: Described, values: Map<Text, Value>) -> Bool {
  every home in field.within { is_chosen(home.0, home.1, values) }
}

// A field with this path is described, and is part of the record.
pub spec fn includes(description: Description, values: Map<Text, Value>, path: Str) -> Bool {
  any field in all_fields(description) { field.path == path and is_selected(field, values) }
}

// The table doesn't apply, or a row for what's chosen lists the option.
pub spec fn table_permits(
  description: Description,
  values: Map<Text, Value>,
  table: Table,
  option: Text,
) -> Bool {
  (any path in table.depends_on { not includes(description, values, path) })
    or any row in table.rows {
      are_chosen(table.depends_on, row.when, values) and row.allow.has(option)
    }
}

// The field is part of the record, and its limits and all of its tables allow the value.
pub spec fn permits(
  description: Description,
  values: Map<Text, Value>,
  path: Str,
  value: Value,
) -> Bool {
  includes(description, values, path)
    and (every field in all_fields(description) {
      field.path != path or is_in_domain(field.domain, value)
    })
    and every table in tables_on(description.tables, path) {
      value is :text(option) and table_permits(description, values, table, option)
    }
}
