// Drafts with a value that no field could take under the description that resumes them.
import rekind { Description, Field, Record, Table, Variant }
import ./helpers { after, filled, parked, resume, row, shown, words }
import ./samples { currencies }

// JPY was chosen for the card, and then another currency for the bank.
fn fifty_by_card(later: Str) -> Record {
  record = filled(currencies("JPY USD", "USD EUR"), [
    ("method", "card"),
    ("currency", "JPY"),
    ("method", "bank"),
    ("currency", later),
    ("method", "card"),
  ])
  record.enter("amount", :number(50)).record
}

test "if the currency on screen is withdrawn, an older one doesn't take its place" {
  resumed = resume(fifty_by_card("USD"), currencies("JPY", "EUR"))
  expect shown(resumed) == "method=card amount=50"
  expect resumed.needed() == ["currency"] and parked(resumed) == "USD"

  again = resume(after(resumed, [("currency", "JPY")]), currencies("JPY", "EUR"))
  expect shown(again) == "method=card amount=50 currency=JPY" and parked(again) == "USD"
}

test "an obsolete value outlasts clearing its field, and returns when its option does" {
  resumed = resume(fifty_by_card("USD"), currencies("JPY", "EUR"))
  cleared = after(resumed, [("currency", "JPY")]).clear("currency").record
  expect cleared.needed() == ["currency"] and parked(cleared) == "USD"

  again = resume(cleared, currencies("JPY USD", "USD EUR"))
  expect again.get("currency") == :text("USD")
  expect again.parked().is_empty() and again.needed().is_empty()
}

test "a value that's newer than an obsolete one is untouched" {
  resumed = resume(fifty_by_card("USD"), currencies("USD", "USD EUR"))
  expect resumed.get("currency") == :text("USD") and parked(resumed) == "JPY"
}

test "a value that only a table rules out isn't obsolete, so an older one may show" {
  resumed = resume(fifty_by_card("USD"), currencies("JPY", "USD EUR"))
  expect resumed.get("currency") == :text("JPY") and parked(resumed) == "USD"
}

test "an older value is forgotten even if it was on screen" {
  record = fifty_by_card("EUR")
  expect record.get("currency") == :text("JPY")

  resumed = resume(record, currencies("JPY USD", "USD"))
  expect resumed.needed() == ["currency"] and parked(resumed) == "EUR"
}

test "an older value that's obsolete too stays parked" {
  expect parked(resume(fifty_by_card("USD"), currencies("EUR", "EUR"))) == "JPY USD"
}

const small = "order.small.count"
const bulk = "order.bulk.count"

fn order(small_max: Int, bulk_max: Int) -> Description {
  Description {
    fields: [
      Field.one_of("order", [
        Variant { name: "small", fields: [Field.number("count", 1, small_max)] },
        Variant { name: "bulk", fields: [Field.number("count", 10, bulk_max)] },
      ]),
    ],
    equivalences: [[small, bulk]],
  }
}

fn five_then_eighty() -> Record {
  five = filled(order(99, 99), [("order", "small")]).enter(small, :number(5)).record
  eighty = after(five, [("order", "bulk")]).enter(bulk, :number(80)).record
  after(eighty, [("order", "small")])
}

test "a value is obsolete once it's beyond the limits of all its equivalents" {
  expect five_then_eighty().get(small) == :number(80)

  resumed = resume(five_then_eighty(), order(50, 50))
  expect resumed.needed() == [small] and parked(resumed) == "80"
}

test "a value that an equivalent field could take isn't obsolete" {
  resumed = resume(five_then_eighty(), order(99, 50))
  expect resumed.get(small) == :number(80) and parked(resumed) == "5"
}

test "whether a field could take a value goes by its translation" {
  in_tens = Description { ..order(50, 50), translations: [:unit(small, 10)] }
  expect resume(five_then_eighty(), in_tens).get(small) == :number(8)
  expect parked(resume(five_then_eighty(), in_tens)) == "5"

  in_threes = Description { ..order(99, 50), translations: [:unit(small, 3)] }
  resumed = resume(five_then_eighty(), in_threes)
  expect resumed.needed() == [small] and parked(resumed) == "80"
}

test "an older value may show once an equivalence is removed" {
  apart = Description { ..order(99, 99), equivalences: [] }
  expect resume(five_then_eighty(), apart).get(small) == :number(5)
}

// Near is by road. Far is by the given variant, which is road again once sea has been removed.
fn freight(far_by: Str) -> Description {
  variants = [Variant { name: "road", fields: [Field.text("note")] }, Variant { name: "sea" }]
  Description {
    fields: [
      Field.choice("to", words("near far")),
      Field.one_of(
        "by",
        variants.filter(variant => variant.name == "road" or variant.name == far_by),
      ),
    ],
    tables: [
      Table { field: "by", depends_on: ["to"], rows: [row("near", "road"), row("far", far_by)] },
    ],
  }
}

test "the fields of a variant that's forgotten for an obsolete one stay parked" {
  record = filled(freight("sea"), [
    ("to", "near"),
    ("by", "road"),
    ("by.road.note", "gate 4"),
    ("to", "far"),
    ("by", "sea"),
  ])

  resumed = resume(record, freight("road"))
  expect shown(resumed) == "to=far" and resumed.needed() == ["by"]
  expect parked(resumed) == "gate 4 sea"

  by_road = after(resumed, [("by", "road")])
  expect by_road.get("by.road.note") == :text("gate 4") and parked(by_road) == "sea"
}
