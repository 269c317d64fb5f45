// Secret fields, whose values stay out of drafts.
import rekind { Description, Entry, Field, Record, Schema, Variant }
import ./helpers { after, entry, filled, resume, shown, words }
import ./samples { card_number, holder, owner }

const code = "method.card.code"
const debit_number = "method.debit.number"

fn card_with(number_field: Field, code_field: Field, debit_field: Field) -> Description {
  card = Variant { name: "card", fields: [Field.text("holder"), number_field, code_field] }
  debit = Variant { name: "debit", fields: [debit_field] }
  bank = Variant { name: "bank", fields: [Field.text("owner"), Field.text("iban")] }
  Description {
    fields: [Field.one_of("method", [card, debit, bank])],
    equivalences: [[holder, owner], [card_number, debit_number]],
  }
}

// A card's number and code are secret, and so is a debit card's equivalent number.
fn secret_card() -> Description {
  secret_number = Field.text("number").secret()
  card_with(secret_number, Field.number("code").secret(), secret_number)
}

fn anns_card(description: Description) -> Record {
  record = filled(description, [("method", "card"), (holder, "Ann"), (card_number, "4242")])
  record.enter(code, :number(123)).record
}

const all_four = "method=card method.card.holder=Ann method.card.number=4242 method.card.code=123"

test "a draft leaves out the secret values, and the record keeps them" {
  card = anns_card(secret_card())
  expect shown(card) == all_four
  expect card.draft() == [entry(holder, "Ann"), entry("method", "card")]
  expect shown(card) == all_four

  resumed = resume(card, secret_card())
  expect shown(resumed) == "method=card method.card.holder=Ann"
  expect resumed.parked().is_empty() and resumed.needed() == [card_number, code]
}

test "a secret value is lost, parked and restored like any other" {
  bank = anns_card(secret_card()).switch("method", "bank")
  secrets = [entry(card_number, "4242"), Entry { field: code, value: :number(123) }]
  expect bank.record.get(owner) == :text("Ann")
  expect bank.losses.map(loss => Entry { field: loss.field, value: loss.value }) == secrets
  expect bank.record.parked() == secrets
  expect shown(after(bank.record, [("method", "card")])) == all_four
}

test "a draft leaves out a secret value that's parked" {
  bank = after(anns_card(secret_card()), [("method", "bank")])
  expect bank.draft() == [entry(holder, "Ann"), entry("method", "bank")]

  resumed = resume(bank, secret_card())
  expect shown(resumed) == "method=bank method.bank.owner=Ann"
  expect resumed.parked().is_empty() and resumed.needed() == ["method.bank.iban"]

  card = resumed.switch("method", "card")
  expect shown(card.record) == "method=card method.card.holder=Ann"
  expect card.needed == [card_number, code]
}

test "a draft leaves out a secret value that's carried" {
  debit = after(anns_card(secret_card()), [("method", "debit")])
  expect debit.get(debit_number) == :text("4242")

  resumed = resume(debit, secret_card())
  expect shown(resumed) == "method=debit" and resumed.needed() == [debit_number]
  expect resumed.parked() == [entry(holder, "Ann")]
}

test "a secret value is translated like any other, and stays out of the draft" {
  fields = [Field.number("limit").secret()]
  description = Description {
    fields: [Field.one_of("pay", ["euros", "cents"].map(name => Variant { name, fields }))],
    equivalences: [["pay.euros.limit", "pay.cents.limit"]],
    translations: [:unit("pay.euros.limit", 100)],
  }

  euros = filled(description, [("pay", "euros")]).enter("pay.euros.limit", :number(5)).record
  cents = euros.switch("pay", "cents")
  expect cents.record.get("pay.cents.limit") == :number(500) and cents.losses.is_empty()
  expect cents.translated.map(item => "{item}")
    == ["pay.euros.limit (5) becomes pay.cents.limit (500)"]
  expect cents.record.draft() == [entry("pay", "cents")]
  expect resume(cents.record, description).needed() == ["pay.cents.limit"]
}

test "a draft leaves out a secret value that was loaded" {
  loaded = Record.load(Schema(secret_card()), anns_card(secret_card()).values())
  expect shown(loaded) == all_four
  expect loaded.draft() == [entry("method", "card"), entry(holder, "Ann")]
}

test "a draft from before a field was secret opens with its value, and is saved without it" {
  unmarked = card_with(Field.text("number"), Field.number("code"), Field.text("number"))
  resumed = resume(anns_card(unmarked), secret_card())
  expect shown(resumed) == all_four
  expect resumed.draft() == [entry(holder, "Ann"), entry("method", "card")]
}

test "an optional secret is left out too, and isn't asked for again" {
  secret_number = Field.text("number").secret()
  description = card_with(secret_number, Field.number("code").secret().optional(), secret_number)
  card = anns_card(description)
  expect card.draft() == [entry(holder, "Ann"), entry("method", "card")]
  expect resume(card, description).needed() == [card_number]
}

test "a drafted value that its secret field can't hold isn't saved again" {
  draft = [entry("method", "card"), entry(code, "12x")]
  expect Record.from_draft(Schema(secret_card()), draft).draft() == [entry("method", "card")]
}

test "the same text in an unrelated field isn't secret" {
  card = filled(secret_card(), [("method", "card"), (card_number, "4242"), (holder, "4242")])
  expect card.draft() == [entry("method", "card"), entry(holder, "4242")]
}

test "a secret that's entered at each keystroke leaves just its last text" {
  var record = Record(Schema(Description { fields: [Field.text("pin").secret()] }))
  for count in 1..=4000 { record = after(record, [("pin", "x".repeat(count))]) }

  expect record.get("pin") == :text("x".repeat(4000))
  expect record.parked().is_empty() and record.draft().is_empty()
}

const gift_number = "method.gift.number"

// A gift card, a debit card and a card, whose numbers are equivalent through the debit's.
fn three_cards(marked: [Text]) -> Description {
  variants = ["gift", "debit", "card"].map(name => {
    field = if name == "debit" { Field.text("number", max_chars: 4) } else { Field.text("number") }
    Variant { name, fields: [if marked.has(name) { field.secret() } else { field }] }
  })

  Description {
    fields: [Field.one_of("method", variants)],
    equivalences: [[card_number, debit_number], [debit_number, gift_number]],
  }
}

test "a secret number is asked for again, however many equivalents it was entered in" {
  description = three_cards(["gift", "debit", "card"])
  debit = filled(description, [
    ("method", "gift"),
    (gift_number, "GIFT-777"),
    ("method", "debit"),
    (debit_number, "5555"),
    ("method", "card"),
    (card_number, "4242"),
    ("method", "debit"),
    (debit_number, "4242"),
  ])

  resumed = resume(debit, description)
  expect resumed.switch("method", "card").needed == [card_number]
  expect resumed.switch("method", "gift").needed == [gift_number]
  expect shown(resumed) == "method=debit" and resumed.needed() == [debit_number]
  expect resumed.parked().is_empty()
  expect debit.draft() == [entry("method", "debit")]
  expect Record.load(Schema(description), debit.values()).draft() == [entry("method", "debit")]
}

test "a secret field's equivalents have to be secret too, all along a chain" {
  marked = words(each("card", "card debit", "card gift"))
  marked_paths = marked.map(name => "method.{name}.number")
  expect Schema(three_cards(marked)) fails :unmarked_equivalent(secret, unmarked)
    and marked_paths.has(secret)
    and [gift_number, debit_number].has(unmarked)
    and not marked_paths.has(unmarked)
  expect Schema(three_cards(each([], ["gift", "debit", "card"]))) succeeds
}

test "a secret field can't be equivalent to a choice or a one_of" {
  other = each(Field.choice("number", ["a"]), Field.one_of("number", [Variant { name: "a" }]))
  description = card_with(Field.text("number").secret(), Field.number("code"), other)
  expect Schema(description) fails :unmarked_equivalent(secret, unmarked)
    and (secret, unmarked) == (card_number, debit_number)
}

test "a value that was drafted before its field was marked may be carried into a secret field" {
  draft = [entry(gift_number, "GIFT-777"), entry("method", "debit")]
  resumed = Record.from_draft(Schema(three_cards(["gift", "debit", "card"])), draft)
  expect resumed.parked() == [entry(gift_number, "GIFT-777")]
  expect resumed.draft() == [entry("method", "debit")]
  expect after(resumed, [("method", "card")]).get(card_number) == :text("GIFT-777")
}

test "a draft has no trace of a secret, so a field that's marked and joined later fills its place" {
  record = filled(three_cards([]), [("method", "gift"), (gift_number, "GIFT-777")])
  apart = Description { ..three_cards(["card"]), equivalences: [] }
  card = after(resume(record, apart), [("method", "card"), (card_number, "4242")])
  expect resume(card, three_cards(["gift", "debit", "card"])).get(card_number) == :text("GIFT-777")
}
