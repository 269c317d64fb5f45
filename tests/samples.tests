// Descriptions and records that the example tests share.
import rekind { Description, Entry, Field, Outcome, Record, Schema, Table, Variant }
import ./helpers { after, filled, means, row, words }

pub fn payment() -> Description {
  card = Variant {
    name: "card",
    fields: [
      Field.text("holder", max_chars: 10),
      Field.text("number"),
      Field.flag("remember").optional(),
    ],
  }

  sepa = Variant { name: "sepa", fields: [Field.text("iban")] }
  ach = Variant { name: "ach", fields: [Field.text("routing"), Field.text("number")] }
  bank = Variant {
    name: "bank",
    fields: [Field.text("owner"), Field.one_of("scheme", [sepa, ach])],
  }

  Description {
    fields: [
      Field.number("cents", min: 1),
      Field.one_of("method", [card, bank, Variant { name: "cash" }]),
    ],
  }
}

pub const holder = "method.card.holder"
pub const card_number = "method.card.number"
pub const owner = "method.bank.owner"

// A smaller payment, with nothing but two texts in each variant.
pub fn card_or_bank() -> Description {
  card = Variant {
    name: "card",
    fields: [Field.text("holder", max_chars: 8), Field.text("number")],
  }

  bank = Variant { name: "bank", fields: [Field.text("owner"), Field.text("iban")] }
  Description { fields: [Field.one_of("method", [card, bank])] }
}

// Makes a payment's holder and owner equivalent.
pub fn linked(description: Description) -> Description {
  Description { ..description, equivalences: [[holder, owner]] }
}

pub fn shirt_variant() -> Variant {
  Variant {
    name: "shirt",
    fields: [
      Field.choice("size", words("S M L XL")),
      Field.number("grams"),
      Field.text("pack"),
      Field.choice("gift", words("Yes No")),
    ],
  }
}

pub fn coat_variant() -> Variant {
  Variant {
    name: "coat",
    fields: [
      Field.choice("size", words("Small Medium Large")),
      Field.number("kg", min: 0, max: 50),
      Field.number("pack"),
      Field.flag("gift"),
    ],
  }
}

// A shirt and a coat have the same four fields, each in its own terms.
pub fn product() -> Description {
  Description {
    fields: [Field.one_of("kind", [shirt_variant(), coat_variant(), Variant { name: "mug" }])],
    equivalences: [
      ["kind.shirt.size", "kind.coat.size"],
      [grams, kg],
      ["kind.shirt.pack", "kind.coat.pack"],
      ["kind.shirt.gift", "kind.coat.gift"],
    ],
    translations: [
      means("kind.shirt.size", [
        ("S", :text("Small")),
        ("M", :text("Medium")),
        ("L", :text("Large")),
      ]),
      :unit(kg, 1000),
      :unit("kind.shirt.pack", 1),
      means("kind.shirt.gift", [("Yes", :flag(true)), ("No", :flag(false))]),
    ],
  }
}

pub const grams = "kind.shirt.grams"
pub const kg = "kind.coat.kg"

pub fn shirt(size: Str, weight: Int, pack: Str, gift: Str) -> Record {
  Record.load(
    Schema(product()),
    Map.of_pairs([
      ("kind", :text("shirt")),
      ("kind.shirt.size", :text(size)),
      (grams, :number(weight)),
      ("kind.shirt.pack", :text(pack)),
      ("kind.shirt.gift", :text(gift)),
    ]),
  )
}

pub fn as_kind(record: Record, kind: Str) -> Record { record.switch("kind", kind).record }

// What a coat shows for `shirt("M", 2000, "3", "Yes")`.
pub const coat: List<Entry> = [
  Entry { field: "kind.coat.size", value: :text("Medium") },
  Entry { field: kg, value: :number(2) },
  Entry { field: "kind.coat.pack", value: :number(3) },
  Entry { field: "kind.coat.gift", value: :flag(true) },
]

pub fn paid_by_card() -> Record {
  record = filled(payment(), [
    ("method", "card"),
    ("method.card.holder", "Ann"),
    ("method.card.number", "4242"),
  ])
  record.enter("cents", :number(500)).record
}

pub fn paid_by_sepa() -> Record {
  filled(payment(), [
    ("method", "bank"),
    ("method.bank.owner", "Ann"),
    ("method.bank.scheme", "sepa"),
    ("method.bank.scheme.sepa.iban", "DE89"),
  ])
}

// Both the post and a van go to a depot, or to a home that has a zip.
pub fn delivery(take equivalences: List<List<Text>>, van_home: Str = "home") -> Description {
  carriers = [("post", "home"), ("van", van_home)].map(((name, home)) => Variant {
    name,
    fields: [
      Field.one_of("to", [
        Variant { name: home, fields: [Field.text("zip")] },
        Variant { name: "depot" },
      ]),
    ],
  })

  Description { fields: [Field.one_of("by", carriers)], equivalences }
}

pub const destinations: List<Text> = ["by.post.to", "by.van.to"]
pub const post_zip = "by.post.to.home.zip"

pub fn posted_home(description: Description) -> Record {
  filled(description, [("by", "post"), ("by.post.to", "home"), (post_zip, "101")])
}

fn currency_table(country: Str, currency: Str) -> Table {
  Table {
    field: currency,
    depends_on: [country],
    rows: [row("DE", "EUR"), row("US", "USD"), row("CH", "EUR USD")],
  }
}

fn country_and_currency() -> List<Field> {
  [Field.choice("country", words("DE US CH")), Field.choice("currency", words("EUR USD"))]
}

// USD was entered last, and EUR has come back by itself.
fn back_in_germany(record: Record, country: Str, currency: Str) -> Record {
  after(record, [
    (country, "DE"),
    (currency, "EUR"),
    (country, "US"),
    (currency, "USD"),
    (country, "CH"),
    (country, "DE"),
  ])
}

// A record whose optional plan depends on the currency, and is empty.
pub fn subscription() -> Record {
  description = Description {
    fields: country_and_currency() + [Field.choice("plan", ["monthly"]).optional()],
    tables: [
      currency_table("country", "currency"),
      Table {
        field: "plan",
        depends_on: ["currency"],
        rows: [row("EUR", "monthly"), row("USD", "monthly")],
      },
    ],
  }

  back_in_germany(filled(description, []), "country", "currency")
}

pub const card_country = "method.card.country"
pub const card_currency = "method.card.currency"

// In a card the currency depends on the country, and in a bank it's the other way around. So each
// of the two rests on the other.
pub fn two_way_payment() -> Description {
  variants = ["card", "bank"].map(name => Variant { name, fields: country_and_currency() })
  Description {
    fields: [Field.one_of("method", variants), Field.text("note").optional()],
    equivalences: [[card_country, "method.bank.country"], [card_currency, "method.bank.currency"]],
    tables: [
      currency_table(card_country, card_currency),
      Table {
        field: "method.bank.country",
        depends_on: ["method.bank.currency"],
        rows: [row("EUR", "DE CH"), row("USD", "US CH")],
      },
    ],
  }
}

pub fn card_payment() -> Record {
  card = filled(two_way_payment(), [("note", "a gift"), ("method", "card")])
  back_in_germany(card, card_country, card_currency)
}

// An amount, in one of the currencies that its method allows.
pub fn currencies(by_card: Str, by_bank: Str) -> Description {
  Description {
    fields: [
      Field.one_of("method", [Variant { name: "card" }, Variant { name: "bank" }]),
      Field.number("amount"),
      Field.choice("currency", words("{by_card} {by_bank}")),
    ],
    tables: [
      Table {
        field: "currency",
        depends_on: ["method"],
        rows: [row("card", by_card), row("bank", by_bank)],
      },
    ],
  }
}

// Going on to Switzerland, which allows both currencies, gives USD, as EUR was never renewed.
pub fn expect_dollars(swiss: Outcome, currency: Str) {
  expect swiss.record.get(currency) == :text("USD")
  expect swiss.losses.map(loss => loss.value) == [:text("EUR")]
}

// Both countries have a WA. Singapore has no regions.
pub fn address(texts: [(Str, Str)]) -> Record {
  description = Description {
    fields: [
      Field.choice("city", words("Austin Perth Seattle Sydney")),
      Field.choice("region", words("NSW TX WA")),
      Field.choice("country", words("AU SG US")),
    ],
    tables: [
      Table {
        field: "region",
        depends_on: ["country"],
        rows: [row("AU", "WA NSW"), row("US", "TX"), row("US", "WA")],
      },
      Table {
        field: "city",
        depends_on: ["country", "region"],
        rows: [
          row("AU NSW", "Sydney"),
          row("AU WA", "Perth"),
          row("US TX", "Austin"),
          row("US WA", "Seattle"),
        ],
      },
    ],
  }

  filled(description, texts)
}

pub fn austin() -> Record {
  address([("country", "US"), ("region", "TX"), ("city", "Austin")])
}
