// How a caller describes a kind of record. A field is named by its path, which is its own name at
// the top of the record, and "method.card.holder" in the variant "card" of the field "method".
import ./spec/descriptions { Described, all_fields, described, tables_on }
import ./value { Domain, Value }

pub data Description {
  fields: List<Field>,

  // Each list has the paths of fields that mean the same thing in different variants. Lists that
  // share a path are merged.
  equivalences: List<List<Text>> = [],

  tables: List<Table> = [],

  // A field may have one. A value in a field without one means itself.
  translations: List<Translation> = [],
}

// A field is required, unless it's marked `optional()`. It isn't secret, unless it's marked so.
pub type Field {
  internal readonly name: Text,
  internal readonly domain: Domain,
  internal readonly is_required: Bool = true,
  internal readonly is_secret: Bool = false,
  internal readonly variants: List<Variant> = [],
}
  claim @variants.is_empty() or @domain is :choice(_)

pub data Variant { name: Text, fields: List<Field> = [] }

// Limits the options of a `choice` or a `one_of` by what's chosen in others. It applies while all
// of `depends_on` are part of the record, and then allows only what a matching row lists.
pub data Table { field: Text, depends_on: List<Text>, rows: List<Row> }

// `when` has an option for each path in `depends_on`. Rows with the same `when` add up.
pub data Row { when: List<Text>, allow: List<Text> }

// Says what a field's values mean, so that an equivalent field can show them in its own terms.
pub type Translation =
  // What some options of a `choice` or a `one_of` mean. Each of the others means its own name.
  | words(field: Text, meanings: Map<Text, Value>)

  // A `number`, or a `text` that's exactly a number, means itself times the unit.
  | unit(field: Text, unit: Int)

internal fn Translation.field(self) -> Str {
  claim self is :words(path, _) | :unit(path, _) and result == path

  match self {
    :words(field, _) | :unit(field, _) => field
  }
}

// A mistake in a description.
pub type Flaw =
  | duplicate_path(Text)
  | unknown_path(Text)
  | nothing_fits(field: Text)

  // An option or a variant is named "". Nobody could choose it, since an empty text is no value.
  | empty_option(field: Text)

  // A field is marked as secret, but isn't a text or a number.
  | unsuited_secret(field: Text)

  // A secret field is equivalent to one that isn't, directly or through a chain.
  | unmarked_equivalent(secret: Text, unmarked: Text)

  // Two equivalent fields could be in a record at once, so one would overwrite the other.
  | active_together(Text, Text)

  // A table or a translation names an option that the field doesn't have.
  | unknown_option(field: Text, option: Text)

  // These are about a table.
  | not_a_choice(field: Text)
  | wrong_width(field: Text, when: List<Text>)
  | never_applies(field: Text)
  | cycle(fields: List<Text>)

  // These are about a translation.
  | unsuited_translation(field: Text)
  | second_translation(field: Text)
  | unit_below_one(field: Text)
  | empty_meaning(field: Text, option: Text)
  | same_meaning(field: Text, first: Text, second: Text)

Flaw is Shown {
  fn text(self) -> Text {
    match self {
      :duplicate_path(path) => "{path} is described twice"
      :unknown_path(path) => "there's no field {path}"
      :nothing_fits(field) => "no value could ever fit in {field}"
      :empty_option(field) => "{field} has an option whose name is empty"
      :unsuited_secret(field) => "{field} is secret, but isn't a text or a number"
      :unmarked_equivalent(a, b) => "{a} is secret, but its equivalent {b} isn't"
      :active_together(a, b) => "{a} and {b} are equivalent, but a record could have both at once"
      :not_a_choice(field) => "{field} is in a table, but isn't a choice"
      :unknown_option(field, option) => "{field} has no option {option}"
      :wrong_width(field, when) => "the row {when} for {field} needs one option for each dependency"
      :never_applies(field) => "no record could have {field} and all that its table depends on"
      :cycle(fields) => "these fields depend on each other: {fields.join(", ")}"
      :unsuited_translation(field) => "the translation for {field} doesn't suit its kind"
      :second_translation(field) => "{field} has more than one translation"
      :unit_below_one(field) => "the unit of {field} is less than 1"
      :empty_meaning(field, option) => "the option {option} of {field} means an empty text"
      :same_meaning(field, a, b) => "the options {a} and {b} of {field} mean the same"
    }
  }
}

pub fn Field.text(take name: Text, max_chars: Size? = none) -> Field {
  claim result.is_plain(old name) and result.domain == :text(max_chars)

  Field { name, domain: :text(max_chars) }
}

// A whole number from min to max, including both.
pub fn Field.number(
  take name: Text,
  min: Int = Int.min_value(),
  max: Int = Int.max_value(),
) -> Field {
  claim result.is_plain(old name) and result.domain == :number(min, max)

  Field { name, domain: :number(min, max) }
}

pub fn Field.flag(take name: Text) -> Field {
  claim result.is_plain(old name) and result.domain is :flag

  Field { name, domain: :flag }
}

pub fn Field.choice(take name: Text, take options: List<Text>) -> Field {
  claim result.is_plain(old name) and result.offers_just(old options)

  Field { name, domain: :choice(Set.of(options)) }
}

// A choice whose options each bring fields of their own into the record.
pub fn Field.one_of(take name: Text, take variants: List<Variant>) -> Field {
  claim result.name == old name and identical(result.variants, old variants)
  claim result.is_required and not result.is_secret
  claim result.offers_just((old variants).map(variant => variant.name))

  Field { name, domain: :choice(Set.of(variants.map(variant => variant.name))), variants }
}

pub fn Field.optional(take self) -> Field {
  claim not result.is_required
    and identical(Field { ..result, is_required: (old self).is_required }, old self)

  Field { ..self, is_required: false }
}

// Keeps what's entered in a text or a number out of drafts. Its equivalents have to be marked too.
pub fn Field.secret(take self) -> Field {
  claim result.is_secret
    and identical(Field { ..result, is_secret: (old self).is_secret }, old self)

  Field { ..self, is_secret: true }
}

// `within` has the path and the variant of each `one_of` around the field, outermost first.
internal data FlatField {
  path: Text,
  domain: Domain,
  is_required: Bool,
  is_secret: Bool,
  within: List<(Text, Text)>,
  tables: List<Table> = [],
}

// Returns the fields of every variant by their paths, in the order that they were described.
internal fn Description.flatten(self) -> Map<Text, FlatField> fails Flaw {
  claim if succeeds {
    identical(outline(result), all_fields(self)) and is_by_path(result)
  }

  claim if succeeds { has_tables(result, @tables) }
  claim if succeeds { has_no_empty_option(result) and has_no_secret_choice(result) }
  claim if succeeds { depends_only_on_choices(result) }

  var flat = Map<Text, FlatField>()
  add_fields(edit flat, @fields, "", [])
  for done, table in @tables {
    invariant identical(outline(flat), all_fields(self)) and is_by_path(flat)
    invariant has_tables(flat, @tables[..done])
    invariant has_no_empty_option(flat) and has_no_secret_choice(flat)
    invariant depends_only_on_choices(flat)

    check_table(flat, table)
    flat[table.field].tables.push(table)
  }

  flat
}

fn add_fields(
  edit flat: Map<Text, FlatField>,
  fields: [Field],
  prefix: Str,
  within: List<(Text, Text)>,
) fails Flaw {
  claim if succeeds {
    identical(outline(flat), outline(old flat) + described(fields, prefix, within))
  }

  claim if succeeds and is_by_path(old flat) { is_by_path(flat) }
  claim if succeeds and has_tables(old flat, []) { has_tables(flat, []) }
  claim if succeeds and has_no_empty_option(old flat) { has_no_empty_option(flat) }
  claim if succeeds and has_no_secret_choice(old flat) { has_no_secret_choice(flat) }
  spec is_sound = depends_only_on_choices(old flat)
    and every home in within { is_choice(old flat, home.0) }
  claim if succeeds and is_sound { depends_only_on_choices(flat) }
  claim every path: Text { is_choice(flat, path) or not is_choice(old flat, path) }

  for done, field in fields {
    invariant identical(
      outline(flat),
      outline(old flat) + described(fields[..done], prefix, within),
    )
    invariant every known: Text { is_choice(flat, known) or not is_choice(old flat, known) }
    invariant depends_only_on_choices(flat) or not is_sound

    path = "{prefix}{field.name}"
    if flat.has(path) { fail :duplicate_path(path) }
    if field.domain.is_empty() { fail :nothing_fits(path) }
    if field.domain is :choice(options) and options.has("") { fail :empty_option(path) }
    if field.is_secret and field.domain is :choice(_) | :flag { fail :unsuited_secret(path) }
    flat[path] = FlatField {
      path,
      domain: field.domain,
      is_required: field.is_required,
      is_secret: field.is_secret,
      within: copy within,
    }

    var seen = Set<Text>()
    for variant in field.variants {
      invariant every known: Text { is_choice(flat, known) or not is_choice(old flat, known) }
      invariant depends_only_on_choices(flat) or not is_sound
      invariant field.variants.is_empty() or is_choice(flat, path)

      if not seen.add(variant.name) { fail :duplicate_path("{path}.{variant.name}") }
      add_fields(
        edit flat,
        variant.fields,
        "{path}.{variant.name}.",
        (copy within) + [(path, variant.name)],
      )
    }
  }
}

// A misspelled row would silently forbid a choice, and a table that never applies would allow them
// all.
fn check_table(fields: Map<Text, FlatField>, table: Table) fails Flaw {
  claim if succeeds {
    fields.get(table.field) is some(field) and field.domain is :choice(_)
  }

  claim if succeeds {
    every path in table.depends_on { is_choice(fields, path) }
  }

  var chosen = Map<Text, Text>()
  for path in [table.field] + table.depends_on {
    field = fields.get(path) else fail :unknown_path(path)
    if field.domain is not :choice(_) { fail :not_a_choice(path) }
    for (selector, variant) in field.within {
      if chosen.get_or_insert(selector, variant) != variant { fail :never_applies(table.field) }
    }
  }

  for row in table.rows {
    if row.when.size != table.depends_on.size { fail :wrong_width(table.field, row.when) }
    for column, option in row.when { check_option(fields[table.depends_on[column]], option) }
    for option in row.allow { check_option(fields[table.field], option) }
  }
}

fn check_option(field: FlatField, option: Str) fails Flaw {
  if field.domain.misfit(:text(option)) is not none { fail :unknown_option(field.path, option) }
}

// The claims above are written in terms of these definitions.

spec fn Field.is_plain(self, name: Str) -> Bool {
  @name == name and @is_required and not @is_secret and @variants.is_empty()
}

spec fn Field.offers_just(self, options: [Text]) -> Bool {
  @domain is :choice(offered) and every option: Text { offered.has(option) == options.has(option) }
}

internal spec fn FlatField.outline(self) -> Described {
  Described {
    path: @path,
    domain: @domain,
    is_required: @is_required,
    is_secret: @is_secret,
    within: @within,
  }
}

internal spec fn outline(flat: Map<Text, FlatField>) -> [Described] {
  flat.entry_list().map(entry => entry.value.outline())
}

internal spec fn is_by_path(flat: Map<Text, FlatField>) -> Bool {
  every path, field in flat { field.path == path }
}

internal spec fn has_no_empty_option(flat: Map<Text, FlatField>) -> Bool {
  every _, field in flat {
    if field.domain is :choice(options) { not options.has("") }
  }
}

internal spec fn is_choice(flat: Map<Text, FlatField>, path: Text) -> Bool {
  flat.get(path) is some(field) and field.domain is :choice(_)
}

internal spec fn has_no_secret_choice(flat: Map<Text, FlatField>) -> Bool {
  every _, field in flat { not field.is_secret or field.domain is not :choice(_) }
}

internal spec fn depends_only_on_choices(flat: Map<Text, FlatField>) -> Bool {
  every _, field in flat {
    (every home in field.within { is_choice(flat, home.0) }) and every table in field.tables {
      every path in table.depends_on { is_choice(flat, path) }
    }
  }
}

internal spec fn has_tables(flat: Map<Text, FlatField>, tables: [Table]) -> Bool {
  (every table in tables {
    flat.get(table.field) is some(field) and field.domain is :choice(_)
  }) and every path, field in flat { field.tables == tables_on(tables, path) }
}
