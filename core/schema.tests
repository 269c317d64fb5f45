import ./description { Field, Variant }

fn schema_of(take fields: List<Field>) -> Schema { Schema(Description { fields }) }

test "a nested field has a path, and knows every variant that it's in" {
  bank = Variant {
    name: "bank",
    fields: [Field.one_of("scheme", [Variant { name: "sepa", fields: [Field.text("iban")] }])],
  }

  schema = schema_of([Field.one_of("method", [Variant { name: "cash" }, bank]), Field.flag("paid")])
  expect schema.slots.map(slot => slot.path)
    == ["method", "method.bank.scheme", "method.bank.scheme.sepa.iban", "paid"]
  expect schema.slots[2].within
    == [Branch { selector: 0, variant: "bank" }, Branch { selector: 1, variant: "sepa" }]
}

test "two fields or variants can't share a path" {
  expect schema_of([Field.text("a"), Field.flag("a")]) fails :duplicate_path("a")

  card = Variant { name: "card", fields: [Field.text("holder")] }
  expect schema_of([
    Field.one_of("method", [card, Variant { name: "card" }]),
  ]) fails :duplicate_path("method.card")
  expect schema_of([
    Field.one_of("method", [card]),
    Field.text("method.card.holder"),
  ]) fails :duplicate_path("method.card.holder")
}

test "a field that could never be filled in is refused" {
  field = each(Field.number("a", min: 2, max: 1), Field.choice("a", []), Field.one_of("a", []))
  expect schema_of([field]) fails :nothing_fits("a")
}

// Both `a` and `b` have the variants x and y, and each of those has the fields f and g.
fn with_equivalences(take equivalences: List<List<Text>>) -> Schema {
  variants = ["x", "y"].map(name => Variant { name, fields: [Field.text("f"), Field.text("g")] })
  fields: List<Field> = [Field.one_of("a", variants), Field.one_of("b", variants)]
  Schema(Description { fields, equivalences })
}

test "an equivalence has to name fields that exist" {
  expect with_equivalences([["a.x.f", "a.z.f"]]) fails :unknown_path("a.z.f")
}

test "equivalent fields have to be in different variants of one field" {
  _ = with_equivalences([["a.x.f", "a.y.g"], ["b.y.f", "b.x.f", "b.y.f"], ["a"], []])
  expect with_equivalences([["a.x.f", "a.x.g"]]) fails :active_together("a.x.f", "a.x.g")
  expect with_equivalences([["a.x.f", "b.y.f"]]) fails :active_together("a.x.f", "b.y.f")
  expect with_equivalences([["a.x.f", "a"]]) fails :active_together("a", "a.x.f")
}

test "lists that share a path are merged" {
  expect with_equivalences([["a.x.f", "a.y.f"], ["a.y.f", "a.x.g"]]) fails :active_together(
    "a.x.f",
    "a.x.g",
  )
}
