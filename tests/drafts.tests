// Saving a draft and resuming it. secrets.tests covers what a draft leaves out.
import json
import rekind { Description, Entry, Field, Record, Schema, Table, Variant }
import ./helpers { active, after, filled, means, parked, resume, row, shown, words }
import ./samples {
  as_kind, card_country, card_currency, card_or_bank, card_payment, coat, coat_variant, currencies,
  delivery, destinations, holder, kg, linked, owner, payment, post_zip, product, shirt,
  shirt_variant, two_way_payment,
}

// Under the same description.

test "a draft's JSON has each field and value, in the order that they were entered" {
  schema =
    Schema(Description { fields: [Field.text("name"), Field.number("count"), Field.flag("gift")] })

  named = after(Record(schema), [("name", "Ann")])
  record = named.enter("count", :number(-3)).record.enter("gift", :flag(false)).record
  saved = json.encode(record.draft())
  expect saved
    == `[{"field":"name","value":{"text":"Ann"}},{"field":"count","value":{"number":-3}},`
      + `{"field":"gift","value":{"flag":false}}]`

  resumed = Record.from_draft(schema, json.decode<List<Entry>>(saved))
  expect shown(resumed) == "name=Ann count=-3 gift=false" and resumed.needed().is_empty()
}

test "a draft keeps its parked values, and their order, through JSON" {
  record = filled(linked(payment()), [
    ("method", "bank"),
    (owner, "Annabel Lee"),
    ("method.bank.scheme", "ach"),
    ("method", "card"),
    (holder, "Bo"),
  ])

  resumed = resume(record, linked(payment()))
  expect resumed.values() == record.values()

  bank = resumed.switch("method", "bank").record
  expect bank.get(owner) == :text("Bo")
  expect bank.get("method.bank.scheme") == :text("ach")
}

test "a draft that was tampered with can't make a forbidden value active" {
  draft = [
    Entry { field: "cents", value: :number(0) },
    Entry { field: holder, value: :text("Ann") },
  ]
  record = Record.from_draft(Schema(payment()), draft)
  expect record.values().is_empty() and record.parked() == draft
  expect Record.from_draft(Schema(payment()), [
    Entry { field: "tip", value: :number(5) },
  ]) fails :unknown_field("tip")
}

test "a draft doesn't say what the last change was, so it isn't a repeat after resuming" {
  record = card_payment()
  resumed = resume(record, two_way_payment())
  expect after(resumed, [(card_country, "DE"), (card_country, "CH")]).get(card_currency)
    == :text("EUR")
}

// After the description has changed.

test "when two fields are joined, the value that was entered last wins" {
  record = filled(card_or_bank(), [
    ("method", "card"),
    (holder, "Ann"),
    ("method", "bank"),
    (owner, "Bo"),
    ("method", "card"),
    (holder, "Cy"),
  ])

  resumed = resume(each(record, resume(record, card_or_bank())), linked(card_or_bank()))
  expect shown(resumed) == "method=card method.card.holder=Cy"
  expect resumed.parked() == [Entry { field: owner, value: :text("Bo") }]
}

test "a later value that doesn't fit is parked, and wins where it does" {
  record = filled(card_or_bank(), [
    ("method", "bank"),
    (owner, "Al"),
    ("method", "card"),
    (holder, "Cy"),
    ("method", "bank"),
    (owner, "Annabel Lee"),
    ("method", "card"),
  ])

  resumed = resume(record, linked(card_or_bank()))
  expect resumed.get(holder) == :text("Cy")
  expect after(resumed, [("method", "bank")]).get(owner) == :text("Annabel Lee")
}

test "a choice that was renewed counts from then" {
  record = filled(delivery([]), [
    ("by", "post"),
    ("by.post.to", "home"),
    ("by", "van"),
    ("by.van.to", "depot"),
    ("by", "post"),
  ])

  joined = delivery([destinations])
  expect shown(resume(record, joined)) == "by=post by.post.to=depot"
  expect shown(resume(after(record, [("by.post.to", "home")]), joined)) == "by=post by.post.to=home"
  expect shown(resume(after(record, [(post_zip, "101")]), joined))
    == "by=post by.post.to=home by.post.to.home.zip=101"
}

test "an entry is newer than the choices that it renewed" {
  record = filled(delivery([destinations]), [
    ("by", "van"),
    ("by.van.to", "home"),
    ("by", "post"),
    (post_zip, "101"),
  ])

  resumed = resume(record, delivery([[post_zip, "by.van.to"]]))
  expect after(resumed, [("by.post.to", "home")]).get(post_zip) == :text("101")
}

test "resuming parks what no longer fits, and refuses a removed field" {
  card = filled(payment(), [("method", "card"), (holder, "Ann B. Lee")])
  resumed = resume(card, card_or_bank())
  expect shown(resumed) == "method=card"
  expect resumed.parked() == [Entry { field: holder, value: :text("Ann B. Lee") }]
  expect resume(card.enter("cents", :number(5)).record, card_or_bank()) fails :unknown_field(
    "cents"
  )
}

// An earlier version wrote this, after Bo and then Cy were entered. It listed each field's entries
// together.
const unordered_draft = `[{"field":"method","value":{"text":"card"}},`
  + `{"field":"method.card.holder","value":{"text":"Cy"}},`
  + `{"field":"method.bank.owner","value":{"text":"Bo"}}]`

test "a draft that has no order across fields still opens, in the order that it's listed" {
  draft = json.decode<List<Entry>>(unordered_draft)
  record = Record.from_draft(Schema(card_or_bank()), draft)
  expect shown(record) == "method=card method.card.holder=Cy"
  expect record.parked() == [Entry { field: owner, value: :text("Bo") }]
  expect resume(record, linked(card_or_bank())).parked()
    == [Entry { field: holder, value: :text("Cy") }]
}

// With translations.

fn resume_coat(description: Description) -> Record {
  resume(as_kind(shirt("M", 2000, "3", "Yes"), "coat"), description)
}

test "a draft has each value as it was entered" {
  resumed = resume_coat(product())
  expect resumed.draft()
    == active(shirt("M", 2000, "3", "Yes"))[1..] + [Entry { field: "kind", value: :text("coat") }]
  expect active(resumed)[1..] == coat
}

test "a draft is read by the translations that resume it" {
  var description = product()
  description.translations[1] = :unit(kg, 500)
  expect resume_coat(description).get(kg) == :number(4)
}

// A product with only these fields in its shirt, and the coat as it was.
fn with_shirt(take fields: List<Field>) -> Description {
  var description = product()
  description.fields = [Field.one_of("kind", [Variant { name: "shirt", fields }, coat_variant()])]
  description
}

test "a drafted option that has been removed isn't carried" {
  var fields = shirt_variant().fields
  fields[0] = Field.choice("size", words("S L XL"))
  var description = with_shirt(fields)
  description.translations[0] =
    means("kind.shirt.size", [("S", :text("Small")), ("L", :text("Large"))])
  resumed = resume_coat(description)
  expect resumed.get("kind.coat.size") is none
  expect resumed.parked() == [Entry { field: "kind.shirt.size", value: :text("M") }]

  // Nor does it mean its own name, though the coat has such an option.
  draft = [
    Entry { field: "kind", value: :text("coat") },
    Entry { field: "kind.shirt.size", value: :text("Medium") },
  ]
  expect shown(Record.from_draft(Schema(description), draft)) == "kind=coat"
}

test "a unit still reads a drafted text after its field has become a number" {
  var fields = shirt_variant().fields
  fields[2] = Field.number("pack")
  expect as_kind(resume_coat(with_shirt(fields)), "shirt").get("kind.shirt.pack") == :number(3)
}

// With an obsolete value, which no field could take under the description that resumes it.

// JPY was chosen for the card, and then another currency for the bank.
fn fifty_by_card(later: Str) -> Record {
  record = filled(currencies("JPY USD", "USD EUR"), [
    ("method", "card"),
    ("currency", "JPY"),
    ("method", "bank"),
    ("currency", later),
    ("method", "card"),
  ])
  record.enter("amount", :number(50)).record
}

test "if the currency on screen is withdrawn, an older one doesn't take its place" {
  resumed = resume(fifty_by_card("USD"), currencies("JPY", "EUR"))
  expect shown(resumed) == "method=card amount=50"
  expect resumed.needed() == ["currency"] and parked(resumed) == "USD"

  again = resume(after(resumed, [("currency", "JPY")]), currencies("JPY", "EUR"))
  expect shown(again) == "method=card amount=50 currency=JPY" and parked(again) == "USD"
}

test "an obsolete value outlasts clearing its field, and returns when its option does" {
  resumed = resume(fifty_by_card("USD"), currencies("JPY", "EUR"))
  cleared = after(resumed, [("currency", "JPY")]).clear("currency").record
  expect cleared.needed() == ["currency"] and parked(cleared) == "USD"

  again = resume(cleared, currencies("JPY USD", "USD EUR"))
  expect again.get("currency") == :text("USD")
  expect again.parked().is_empty() and again.needed().is_empty()
}

test "a value that's newer than an obsolete one is untouched" {
  resumed = resume(fifty_by_card("USD"), currencies("USD", "USD EUR"))
  expect resumed.get("currency") == :text("USD") and parked(resumed) == "JPY"
}

test "a value that only a table rules out isn't obsolete, so an older one may show" {
  resumed = resume(fifty_by_card("USD"), currencies("JPY", "USD EUR"))
  expect resumed.get("currency") == :text("JPY") and parked(resumed) == "USD"
}

test "an older value is forgotten even if it was on screen" {
  record = fifty_by_card("EUR")
  expect record.get("currency") == :text("JPY")

  resumed = resume(record, currencies("JPY USD", "USD"))
  expect resumed.needed() == ["currency"] and parked(resumed) == "EUR"
}

test "an older value that's obsolete too stays parked" {
  expect parked(resume(fifty_by_card("USD"), currencies("EUR", "EUR"))) == "JPY USD"
}

const small = "order.small.count"
const bulk = "order.bulk.count"

fn order(small_max: Int, bulk_max: Int) -> Description {
  Description {
    fields: [
      Field.one_of("order", [
        Variant { name: "small", fields: [Field.number("count", 1, small_max)] },
        Variant { name: "bulk", fields: [Field.number("count", 10, bulk_max)] },
      ]),
    ],
    equivalences: [[small, bulk]],
  }
}

fn five_then_eighty() -> Record {
  five = filled(order(99, 99), [("order", "small")]).enter(small, :number(5)).record
  eighty = after(five, [("order", "bulk")]).enter(bulk, :number(80)).record
  after(eighty, [("order", "small")])
}

test "a value is obsolete once it's beyond the limits of all its equivalents" {
  expect five_then_eighty().get(small) == :number(80)

  resumed = resume(five_then_eighty(), order(50, 50))
  expect resumed.needed() == [small] and parked(resumed) == "80"
}

test "a value that an equivalent field could take isn't obsolete" {
  resumed = resume(five_then_eighty(), order(99, 50))
  expect resumed.get(small) == :number(80) and parked(resumed) == "5"
}

test "whether a field could take a value goes by its translation" {
  in_tens = Description { ..order(50, 50), translations: [:unit(small, 10)] }
  expect resume(five_then_eighty(), in_tens).get(small) == :number(8)
  expect parked(resume(five_then_eighty(), in_tens)) == "5"

  in_threes = Description { ..order(99, 50), translations: [:unit(small, 3)] }
  resumed = resume(five_then_eighty(), in_threes)
  expect resumed.needed() == [small] and parked(resumed) == "80"
}

test "an older value may show once an equivalence is removed" {
  apart = Description { ..order(99, 99), equivalences: [] }
  expect resume(five_then_eighty(), apart).get(small) == :number(5)
}

// Near is by road. Far is by the given variant, which is road again once sea has been removed.
fn freight(far_by: Str) -> Description {
  variants = [Variant { name: "road", fields: [Field.text("note")] }, Variant { name: "sea" }]
  Description {
    fields: [
      Field.choice("to", words("near far")),
      Field.one_of(
        "by",
        variants.filter(variant => variant.name == "road" or variant.name == far_by),
      ),
    ],
    tables: [
      Table { field: "by", depends_on: ["to"], rows: [row("near", "road"), row("far", far_by)] },
    ],
  }
}

test "the fields of a variant that's forgotten for an obsolete one stay parked" {
  record = filled(freight("sea"), [
    ("to", "near"),
    ("by", "road"),
    ("by.road.note", "gate 4"),
    ("to", "far"),
    ("by", "sea"),
  ])

  resumed = resume(record, freight("road"))
  expect shown(resumed) == "to=far" and resumed.needed() == ["by"]
  expect parked(resumed) == "gate 4 sea"

  by_road = after(resumed, [("by", "road")])
  expect by_road.get("by.road.note") == :text("gate 4") and parked(by_road) == "sea"
}
