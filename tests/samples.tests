// Descriptions and helpers that the other tests share.
import rekind { Description, Field, Record, Row, Schema, Translation, Value, Variant }

pub fn payment() -> Description {
  card = Variant {
    name: "card",
    fields: [
      Field.text("holder", max_chars: 10),
      Field.text("number"),
      Field.flag("remember").optional(),
    ],
  }

  sepa = Variant { name: "sepa", fields: [Field.text("iban")] }
  ach = Variant { name: "ach", fields: [Field.text("routing"), Field.text("number")] }
  bank = Variant {
    name: "bank",
    fields: [Field.text("owner"), Field.one_of("scheme", [sepa, ach])],
  }

  Description {
    fields: [
      Field.number("cents", min: 1),
      Field.one_of("method", [card, bank, Variant { name: "cash" }]),
    ],
  }
}

pub const holder = "method.card.holder"
pub const owner = "method.bank.owner"

// A smaller payment, with nothing but two texts in each variant.
pub fn card_or_bank() -> Description {
  card = Variant {
    name: "card",
    fields: [Field.text("holder", max_chars: 8), Field.text("number")],
  }

  bank = Variant { name: "bank", fields: [Field.text("owner"), Field.text("iban")] }
  Description { fields: [Field.one_of("method", [card, bank])] }
}

// Makes a payment's holder and owner equivalent.
pub fn linked(description: Description) -> Description {
  Description { ..description, equivalences: [[holder, owner]] }
}

pub fn shirt_variant() -> Variant {
  Variant {
    name: "shirt",
    fields: [
      Field.choice("size", words("S M L XL")),
      Field.number("grams"),
      Field.text("pack"),
      Field.choice("gift", words("Yes No")),
    ],
  }
}

pub fn coat_variant() -> Variant {
  Variant {
    name: "coat",
    fields: [
      Field.choice("size", words("Small Medium Large")),
      Field.number("kg", min: 0, max: 50),
      Field.number("pack"),
      Field.flag("gift"),
    ],
  }
}

// A shirt and a coat have the same four fields, each in its own terms.
pub fn product() -> Description {
  Description {
    fields: [Field.one_of("kind", [shirt_variant(), coat_variant(), Variant { name: "mug" }])],
    equivalences: [
      ["kind.shirt.size", "kind.coat.size"],
      [grams, kg],
      ["kind.shirt.pack", "kind.coat.pack"],
      ["kind.shirt.gift", "kind.coat.gift"],
    ],
    translations: [
      means("kind.shirt.size", [
        ("S", :text("Small")),
        ("M", :text("Medium")),
        ("L", :text("Large")),
      ]),
      :unit(kg, 1000),
      :unit("kind.shirt.pack", 1),
      means("kind.shirt.gift", [("Yes", :flag(true)), ("No", :flag(false))]),
    ],
  }
}

pub const grams = "kind.shirt.grams"
pub const kg = "kind.coat.kg"

pub fn means(field: Str, meanings: [(Text, Value)]) -> Translation {
  :words(field, Map.of_pairs(copy meanings))
}

// Starts a record, and enters these texts in order.
pub fn filled(description: Description, texts: [(Str, Str)]) -> Record {
  after(Record(Schema(description)), texts)
}

pub fn after(record: Record, texts: [(Str, Str)]) -> Record {
  var changed = copy record
  for (field, text) in texts { changed = changed.enter(field, :text(text)).record }
  changed
}

pub fn paid_by_card() -> Record {
  record = filled(payment(), [
    ("method", "card"),
    ("method.card.holder", "Ann"),
    ("method.card.number", "4242"),
  ])
  record.enter("cents", :number(500)).record
}

pub fn paid_by_sepa() -> Record {
  filled(payment(), [
    ("method", "bank"),
    ("method.bank.owner", "Ann"),
    ("method.bank.scheme", "sepa"),
    ("method.bank.scheme.sepa.iban", "DE89"),
  ])
}

// The active values, on one line.
pub fn shown(record: Record) -> Text {
  record.values().map((field, value) => "{field}={value}").join(" ")
}

// A row of a table, with spaces between its options.
pub fn row(when: Str, allow: Str) -> Row { Row { when: words(when), allow: words(allow) } }

pub fn words(text: Str) -> List<Text> { text.words().map(word => copy word) }
