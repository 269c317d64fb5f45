// What a description says, in terms of its own paths. These are never compiled, and call none of
// the code that builds a schema.
import ./description { Description, Field, Row, Table }
import ./value { Domain }

// `within` has the path and the variant of each `one_of` around the field, outermost first.
internal spec data Described {
  path: Text,
  domain: Domain,
  is_required: Bool,
  within: List<(Text, Text)>,
}

// Every field of every variant, however deep.
internal spec fn all_fields(description: Description) -> [Described] {
  described(description.fields, "", [])
}

internal spec fn described(fields: [Field], prefix: Str, within: [(Text, Text)]) -> [Described] {
  fields.flat_map(field => {
    path = prefix + field.name
    [Described { path, domain: field.domain, is_required: field.is_required, within }]
      + field.variants.flat_map(
        variant => described(
          variant.fields,
          path + "." + variant.name + ".",
          within + [(path, variant.name)],
        )
      )
  })
}

internal spec fn tables_on(tables: [Table], path: Str) -> [Table] {
  tables.filter(table => table.field == path)
}

// Some row lists the option for these choices.
internal spec fn rows_list(rows: [Row], when: [Text], option: Text) -> Bool {
  any row in rows { row.when == when and row.allow.has(option) }
}

// No list of equivalent fields has one path in this set and another outside it. So no chain of
// lists leads out of the set.
internal spec fn is_closed(paths: Set<Text>, equivalences: [List<Text>]) -> Bool {
  every list in equivalences {
    every a in list {
      every b in list { paths.has(a) == paths.has(b) }
    }
  }
}
