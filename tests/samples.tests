// Descriptions and records that the example tests share.
import rekind { Description, Field, Record, Variant }
import ./helpers { filled, means, words }

pub fn payment() -> Description {
  card = Variant {
    name: "card",
    fields: [
      Field.text("holder", max_chars: 10),
      Field.text("number"),
      Field.flag("remember").optional(),
    ],
  }

  sepa = Variant { name: "sepa", fields: [Field.text("iban")] }
  ach = Variant { name: "ach", fields: [Field.text("routing"), Field.text("number")] }
  bank = Variant {
    name: "bank",
    fields: [Field.text("owner"), Field.one_of("scheme", [sepa, ach])],
  }

  Description {
    fields: [
      Field.number("cents", min: 1),
      Field.one_of("method", [card, bank, Variant { name: "cash" }]),
    ],
  }
}

pub const holder = "method.card.holder"
pub const owner = "method.bank.owner"

// A smaller payment, with nothing but two texts in each variant.
pub fn card_or_bank() -> Description {
  card = Variant {
    name: "card",
    fields: [Field.text("holder", max_chars: 8), Field.text("number")],
  }

  bank = Variant { name: "bank", fields: [Field.text("owner"), Field.text("iban")] }
  Description { fields: [Field.one_of("method", [card, bank])] }
}

// Makes a payment's holder and owner equivalent.
pub fn linked(description: Description) -> Description {
  Description { ..description, equivalences: [[holder, owner]] }
}

pub fn shirt_variant() -> Variant {
  Variant {
    name: "shirt",
    fields: [
      Field.choice("size", words("S M L XL")),
      Field.number("grams"),
      Field.text("pack"),
      Field.choice("gift", words("Yes No")),
    ],
  }
}

pub fn coat_variant() -> Variant {
  Variant {
    name: "coat",
    fields: [
      Field.choice("size", words("Small Medium Large")),
      Field.number("kg", min: 0, max: 50),
      Field.number("pack"),
      Field.flag("gift"),
    ],
  }
}

// A shirt and a coat have the same four fields, each in its own terms.
pub fn product() -> Description {
  Description {
    fields: [Field.one_of("kind", [shirt_variant(), coat_variant(), Variant { name: "mug" }])],
    equivalences: [
      ["kind.shirt.size", "kind.coat.size"],
      [grams, kg],
      ["kind.shirt.pack", "kind.coat.pack"],
      ["kind.shirt.gift", "kind.coat.gift"],
    ],
    translations: [
      means("kind.shirt.size", [
        ("S", :text("Small")),
        ("M", :text("Medium")),
        ("L", :text("Large")),
      ]),
      :unit(kg, 1000),
      :unit("kind.shirt.pack", 1),
      means("kind.shirt.gift", [("Yes", :flag(true)), ("No", :flag(false))]),
    ],
  }
}

pub const grams = "kind.shirt.grams"
pub const kg = "kind.coat.kg"

pub fn paid_by_card() -> Record {
  record = filled(payment(), [
    ("method", "card"),
    ("method.card.holder", "Ann"),
    ("method.card.number", "4242"),
  ])
  record.enter("cents", :number(500)).record
}

pub fn paid_by_sepa() -> Record {
  filled(payment(), [
    ("method", "bank"),
    ("method.bank.owner", "Ann"),
    ("method.bank.scheme", "sepa"),
    ("method.bank.scheme.sepa.iban", "DE89"),
  ])
}

// Both the post and a van go to a depot, or to a home that has a zip.
pub fn delivery(take equivalences: List<List<Text>>, van_home: Str = "home") -> Description {
  carriers = [("post", "home"), ("van", van_home)].map(((name, home)) => Variant {
    name,
    fields: [
      Field.one_of("to", [
        Variant { name: home, fields: [Field.text("zip")] },
        Variant { name: "depot" },
      ]),
    ],
  })

  Description { fields: [Field.one_of("by", carriers)], equivalences }
}

pub const destinations: List<Text> = ["by.post.to", "by.van.to"]
pub const post_zip = "by.post.to.home.zip"

pub fn posted_home(description: Description) -> Record {
  filled(description, [("by", "post"), ("by.post.to", "home"), (post_zip, "101")])
}
