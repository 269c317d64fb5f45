// Carrying a value into other words or another unit.
import rekind { Description, Entry, Field, Loss, Record, Schema, Table, Translated, Value, Variant }
import ./helpers { active, after, filled, means, row, shown, words }
import ./samples {
  as_kind, coat, delivery, destinations, grams, kg, post_zip, posted_home, product, shirt,
}

test "a coat shows a shirt's values in its own terms" {
  outcome = shirt("M", 2000, "3", "Yes").switch("kind", "coat")
  expect active(outcome.record)[1..] == coat
  expect outcome.losses.is_empty() and outcome.needed.is_empty()
  expect outcome.record.parked().is_empty()
}

test "each value that's carried as a different one is listed, in the order of the fields" {
  expect shirt("M", 2000, "3", "Yes").switch("kind", "coat").translated.map(item => "{item}") == [
    "kind.shirt.size (M) becomes kind.coat.size (Medium)",
    "kind.shirt.grams (2000) becomes kind.coat.kg (2)",
    "kind.shirt.pack (3) becomes kind.coat.pack (3)",
    "kind.shirt.gift (Yes) becomes kind.coat.gift (true)",
  ]
}

test "a value that's lost, replaced, brought back or carried as it is isn't listed as translated" {
  record = as_kind(shirt("M", 0, "3", "Yes"), "coat")
  expect record.switch("kind", "shirt").translated.map(item => item.field)
    == ["kind.coat.size", "kind.coat.pack", "kind.coat.gift"]
  expect record.enter(kg, :number(3)).translated.is_empty()

  mug = as_kind(shirt("M", 2000, "3", "Yes"), "coat").switch("kind", "mug")
  expect mug.translated.is_empty() and mug.record.switch("kind", "shirt").translated.is_empty()
}

test "a loss is what was on screen, and what's parked is what was entered" {
  loaded = shirt("M", 2000, "3", "Yes")
  mug = as_kind(loaded, "coat").switch("kind", "mug")
  expect mug.losses
    == coat.map(entry => Loss { field: entry.field, value: entry.value, reason: :no_field })
  expect mug.record.parked() == active(loaded)[1..]
  expect as_kind(mug.record, "shirt").values() == loaded.values()
}

test "a value with no exact translation is lost, and comes back as it was spelled" {
  loaded = shirt("XL", 2500, "03", "No")
  outcome = loaded.switch("kind", "coat")
  expect active(outcome.record)[1..] == [Entry { field: "kind.coat.gift", value: :flag(false) }]
  expect outcome.losses == [
    Loss {
      field: "kind.shirt.size",
      value: :text("XL"),
      reason: :no_exact_translation("kind.coat.size"),
    },
    Loss { field: grams, value: :number(2500), reason: :no_exact_translation(kg) },
    Loss {
      field: "kind.shirt.pack",
      value: :text("03"),
      reason: :no_exact_translation("kind.coat.pack"),
    },
  ]

  expect outcome.needed == ["kind.coat.size", kg, "kind.coat.pack"]
  expect as_kind(outcome.record, "shirt").values() == loaded.values()
}

test "a translated value that breaks a limit is lost for that reason" {
  expect shirt("M", 60000, "3", "Yes").switch("kind", "coat").losses
    == [Loss { field: grams, value: :number(60000), reason: :misfit(kg, :too_large(50)) }]
}

fn coat_of_3_kg() -> Record {
  stored: Map<Text, Value> = Map.of_pairs([("kind", :text("shirt")), (grams, :number(2500))])
  as_kind(Record.load(Schema(product()), stored), "coat").enter(kg, :number(3)).record
}

test "a parked value doesn't overwrite one that was entered since in another unit" {
  outcome = coat_of_3_kg().switch("kind", "shirt")
  expect outcome.record.get(grams) == :number(3000) and outcome.losses.is_empty()
  expect outcome.record.parked() == [Entry { field: grams, value: :number(2500) }]
}

test "clearing a field forgets just the values that it could say" {
  cleared = as_kind(coat_of_3_kg(), "shirt").clear(grams).record
  expect cleared.parked().is_empty() and as_kind(cleared, "coat").get(kg) is none
  expect as_kind(coat_of_3_kg().clear(kg).record, "shirt").get(grams) == :number(2500)
}

test "replacing a carried value replaces it in every unit" {
  two_kg = filled(product(), [("kind", "coat")]).enter(kg, :number(2)).record
  record = as_kind(as_kind(two_kg, "shirt").enter(grams, :number(2500)).record, "coat")
  expect record.get(kg) is none
  expect record.parked() == [Entry { field: grams, value: :number(2500) }]
}

test "a caller uses a field's own terms" {
  record = shirt("M", 2000, "3", "Yes")
  expect record.options("kind.shirt.size") == ["S", "M", "L", "XL"]
  expect after(record, [("kind.shirt.size", "Small")]) fails :misfit(_, :not_an_option)
  expect record.enter("kind.shirt.pack", :number(3)) fails :misfit(_, :wrong_type)
  expect record.enter("kind.shirt.gift", :flag(true)) fails :misfit(_, :wrong_type)
}

test "entering a parked value again in another unit takes it up" {
  // The coat's 2 kg is parked behind a newer 3 kg, and then 2000 grams is entered.
  draft = [Entry { field: "kind", value: :text("shirt") }]
    + [2, 3].map(number => Entry { field: kg, value: :number(number) })
  again = Record.from_draft(Schema(product()), draft).enter(grams, :number(2000)).record
  expect again.draft().filter(entry => entry.field != "kind")
    == [Entry { field: grams, value: :number(2000) }]
}

const uk = "sizing.uk.size"
const us = "sizing.us.size"

fn shoe() -> Description {
  sizing = Field.one_of("sizing", [
    Variant { name: "uk", fields: [Field.choice("size", words("7 8"))] },
    Variant { name: "us", fields: [Field.choice("size", words("8 9"))] },
  ])

  Description {
    fields: [Field.choice("line", words("full slim")), sizing],
    equivalences: [[uk, us]],
    tables: [
      Table { field: us, depends_on: ["line"], rows: [row("full", "8 9"), row("slim", "8")] },
    ],
    translations: [
      means(uk, [("7", :number(41)), ("8", :number(42))]),
      means(us, [("8", :number(41)), ("9", :number(42))]),
    ],
  }
}

test "meaning decides and not spelling, and a table uses its field's own terms" {
  record = filled(shoe(), [("line", "full"), ("sizing", "uk"), (uk, "8"), ("sizing", "us")])
  expect record.get(us) == :text("9")

  slim = record.switch("line", "slim")
  expect slim.record.get(us) is none
  expect slim.losses
    == [Loss { field: us, value: :text("9"), reason: :misfit(us, :ruled_out(["line"])) }]
  expect slim.record.parked() == [Entry { field: uk, value: :text("8") }]
}

// A delivery whose van calls a home a door.
fn door_delivery(take equivalences: List<List<Text>>) -> Description {
  Description {
    ..delivery(equivalences, van_home: "door"),
    translations: [means("by.van.to", [("door", :text("home"))])],
  }
}

test "a variant is translated, and then the fields in it are carried" {
  van = posted_home(door_delivery([destinations, [post_zip, "by.van.to.door.zip"]]))
    .switch("by", "van")
  expect shown(van.record) == "by=van by.van.to=door by.van.to.door.zip=101"
  expect van.losses.is_empty()
  expect van.translated == [
    Translated {
      field: "by.post.to",
      value: :text("home"),
      target: "by.van.to",
      new_value: :text("door"),
    },
  ]

  post = after(van.record, [("by.van.to", "depot"), ("by", "post")])
  expect shown(post) == "by=post by.post.to=depot"
  expect post.parked() == [Entry { field: post_zip, value: :text("101") }]
}

test "the fields in a translated variant need their own equivalence" {
  description = door_delivery([destinations])
  expect posted_home(description).switch("by", "van").losses
    == [Loss { field: post_zip, value: :text("101"), reason: :no_field }]
}

test "a translated choice is renewed, and stays as it was entered" {
  // The post's zip is parked here, so the choice is seen to move past it.
  description = door_delivery([destinations])
  record = after(posted_home(description), [("by", "van"), ("by.van.to.door.zip", "202")])
  expect record.draft().map(entry => "{entry.field}={entry.value}")
    == ["{post_zip}=101", "by.post.to=home", "by=van", "by.van.to.door.zip=202"]
}

// A record in the first of three variants, whose `n` has this value.
fn counted(number: Int) -> Record {
  description = Description {
    fields: [
      Field.one_of("v", [
        Variant { name: "a", fields: [Field.number("n")] },
        Variant { name: "b", fields: [Field.number("n")] },
        Variant { name: "c", fields: [Field.text("n")] },
      ]),
    ],
    equivalences: [["v.a.n", "v.b.n", "v.c.n"]],
    translations: [:unit("v.a.n", 6), :unit("v.b.n", 4), :unit("v.c.n", 6)],
  }

  filled(description, [("v", "a")]).enter("v.a.n", :number(number)).record
}

test "a number passes exactly through units that don't divide each other" {
  b = after(counted(-2), [("v", "b")])
  expect b.get("v.b.n") == :number(-3)
  expect after(b, [("v", "c")]).get("v.c.n") == :text("-2")
}

test "a result that isn't whole, or is out of range, still reaches a field that can say it" {
  number = each(1, 9223372036854775806)
  b = counted(number).switch("v", "b")
  expect b.losses
    == [Loss { field: "v.a.n", value: :number(number), reason: :no_exact_translation("v.b.n") }]
  expect after(b.record, [("v", "c")]).get("v.c.n") == :text("{number}")
}

test "a text that a unit doesn't cover stays with its own field" {
  c = after(counted(2), [("v", "c"), ("v.c.n", "2.5")])
  variant = each("a", "b")
  away = after(c, [("v", variant)])
  expect shown(away) == "v={variant}"
  expect after(away, [("v", "c")]).get("v.c.n") == :text("2.5")
}
