import ./description { Field, Row, Variant }

fn schema_of(take fields: List<Field>) -> Schema { Schema(Description { fields }) }

test "a nested field has a path, and knows every variant that it's in" {
  bank = Variant {
    name: "bank",
    fields: [Field.one_of("scheme", [Variant { name: "sepa", fields: [Field.text("iban")] }])],
  }

  schema = schema_of([Field.one_of("method", [Variant { name: "cash" }, bank]), Field.flag("paid")])
  expect schema.slots.map(slot => slot.path)
    == ["method", "method.bank.scheme", "method.bank.scheme.sepa.iban", "paid"]
  expect schema.slots[2].within
    == [Branch { selector: 0, variant: "bank" }, Branch { selector: 1, variant: "sepa" }]
}

test "two fields or variants can't share a path" {
  expect schema_of([Field.text("a"), Field.flag("a")]) fails :duplicate_path("a")

  card = Variant { name: "card", fields: [Field.text("holder")] }
  expect schema_of([
    Field.one_of("method", [card, Variant { name: "card" }]),
  ]) fails :duplicate_path("method.card")
  expect schema_of([
    Field.one_of("method", [card]),
    Field.text("method.card.holder"),
  ]) fails :duplicate_path("method.card.holder")
}

test "a field that could never be filled in is refused" {
  field = each(Field.number("a", min: 2, max: 1), Field.choice("a", []), Field.one_of("a", []))
  expect schema_of([field]) fails :nothing_fits("a")
}

test "an option or a variant has to have a name" {
  field = each(Field.choice("a", ["", "x"]), Field.one_of("a", [Variant { name: "" }]))
  expect schema_of([field]) fails :empty_option("a")

  nested = Field.one_of("kind", [Variant { name: "x", fields: [field.optional()] }])
  expect schema_of([nested]) fails :empty_option("kind.x.a")
  expect schema_of([Field.choice("a", [" "])]) succeeds
}

test "a text or a number can be secret, whether it's required or optional" {
  field = each(Field.text("a"), Field.number("a"))
  schema = schema_of([each(field.secret().optional(), field.optional().secret()), Field.text("b")])
  expect schema.slots.map(slot => (slot.is_secret, slot.is_required))
    == [(true, false), (false, true)]
  expect schema_of([field.secret()]).slots.all(slot => slot.is_secret and slot.is_required)
}

test "no other kind of field can be secret" {
  field = each(
    Field.one_of("method", [Variant { name: "card" }]),
    Field.choice("method", ["card"]),
    Field.flag("method"),
  ).secret()
  expect schema_of([field]) fails :unsuited_secret("method")

  nested = Field.one_of("kind", [Variant { name: "x", fields: [field.optional()] }])
  expect schema_of([nested]) fails :unsuited_secret("kind.x.method")
}

// Both `a` and `b` have the variants x and y, and each of those has the fields f and g.
fn with_equivalences(take equivalences: List<List<Text>>) -> Schema {
  variants = ["x", "y"].map(name => Variant { name, fields: [Field.text("f"), Field.text("g")] })
  fields: List<Field> = [Field.one_of("a", variants), Field.one_of("b", variants)]
  Schema(Description { fields, equivalences })
}

test "an equivalence has to name fields that exist" {
  expect with_equivalences([["a.x.f", "a.z.f"]]) fails :unknown_path("a.z.f")
}

test "equivalent fields have to be in different variants of one field" {
  _ = with_equivalences([["a.x.f", "a.y.g"], ["b.y.f", "b.x.f", "b.y.f"], ["a"], []])
  expect with_equivalences([["a.x.f", "a.x.g"]]) fails :active_together("a.x.f", "a.x.g")
  expect with_equivalences([["a.x.f", "b.y.f"]]) fails :active_together("a.x.f", "b.y.f")
  expect with_equivalences([["a.x.f", "a"]]) fails :active_together("a", "a.x.f")
}

test "lists that share a path are merged" {
  expect with_equivalences([["a.x.f", "a.y.f"], ["a.y.f", "a.x.g"]]) fails :active_together(
    "a.x.f",
    "a.x.g",
  )
}

fn with_table(field: Str, take depends_on: List<Text>, take rows: List<Row> = []) -> Schema {
  variants = ["x", "y"].map(name => Variant { name, fields: [Field.choice("c", ["1", "2"])] })
  fields: List<Field> = [
    Field.choice("first", ["p", "q"]),
    Field.one_of("kind", variants),
    Field.text("note"),
  ]
  Schema(Description { fields, tables: [Table { field, depends_on, rows }] })
}

test "a field is laid out after the choices that it depends on" {
  expect with_table("first", ["kind.y.c"]).slots.map(slot => slot.path)
    == ["kind", "kind.y.c", "first", "kind.x.c", "note"]
}

test "a table has to name choices, and options that they have" {
  expect with_table("nope", ["kind"]) fails :unknown_path("nope")
  expect with_table("first", ["nope"]) fails :unknown_path("nope")
  expect with_table("note", ["kind"]) fails :not_a_choice("note")
  expect with_table("first", ["note"]) fails :not_a_choice("note")
  expect with_table("first", ["kind"], [Row { when: ["z"], allow: [] }]) fails :unknown_option(
    "kind",
    "z",
  )
  expect with_table("first", ["kind"], [Row { when: ["x"], allow: ["z"] }]) fails :unknown_option(
    "first",
    "z",
  )
  expect with_table("first", ["kind"], [Row { when: ["x", "y"], allow: [] }]) fails :wrong_width(
    "first",
    _,
  )
}

test "a table can't join fields that are never in one record" {
  expect with_table("kind.x.c", ["kind.y.c"]) fails :never_applies("kind.x.c")
  expect with_table("first", ["kind.x.c", "kind.y.c"]) fails :never_applies("first")
}

test "a field can't depend on itself, or on a field inside it" {
  expect with_table("first", ["first"]) fails :cycle(["first"])
  expect with_table("kind", ["kind.x.c"]) fails :cycle(["kind", "kind.x.c"])
}
