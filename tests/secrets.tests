// Secret fields, whose values stay out of drafts.
import json
import rekind { Description, Entry, Field, Record, Schema, Value, Variant }
import ./samples { after, filled, holder, owner, shown, words }

const number = "method.card.number"
const code = "method.card.code"
const debit_number = "method.debit.number"

fn payment_with(number_field: Field, code_field: Field, debit_field: Field) -> Description {
  card = Variant { name: "card", fields: [Field.text("holder"), number_field, code_field] }
  debit = Variant { name: "debit", fields: [debit_field] }
  bank = Variant { name: "bank", fields: [Field.text("owner"), Field.text("iban")] }
  Description {
    fields: [Field.one_of("method", [card, debit, bank])],
    equivalences: [[holder, owner], [number, debit_number]],
  }
}

fn payment() -> Description {
  secret_number = Field.text("number").secret()
  payment_with(secret_number, Field.number("code").secret(), secret_number)
}

fn anns_card(description: Description) -> Record {
  record = filled(description, [("method", "card"), (holder, "Ann"), (number, "4242")])
  record.enter(code, :number(123)).record
}

const all_four = "method=card method.card.holder=Ann method.card.number=4242 method.card.code=123"

fn entry(field: Str, text: Str) -> Entry { Entry { field, value: :text(text) } }

fn resume(record: Record, description: Description) -> Record {
  Record.from_draft(Schema(description), json.decode<List<Entry>>(json.encode(record.draft())))
}

test "a draft leaves out the secret values, and the record keeps them" {
  card = anns_card(payment())
  expect shown(card) == all_four
  expect card.draft() == [entry(holder, "Ann"), entry("method", "card")]
  expect shown(card) == all_four

  resumed = resume(card, payment())
  expect shown(resumed) == "method=card method.card.holder=Ann"
  expect resumed.parked().is_empty() and resumed.needed() == [number, code]
}

test "a secret value is lost, parked and restored like any other" {
  bank = anns_card(payment()).switch("method", "bank")
  secrets = [entry(number, "4242"), Entry { field: code, value: :number(123) }]
  expect bank.record.get(owner) == :text("Ann")
  expect bank.losses.map(loss => Entry { field: loss.field, value: loss.value }) == secrets
  expect bank.record.parked() == secrets
  expect shown(after(bank.record, [("method", "card")])) == all_four
}

test "a draft leaves out a secret value that's parked" {
  bank = after(anns_card(payment()), [("method", "bank")])
  expect bank.draft() == [entry(holder, "Ann"), entry("method", "bank")]

  resumed = resume(bank, payment())
  expect shown(resumed) == "method=bank method.bank.owner=Ann"
  expect resumed.parked().is_empty() and resumed.needed() == ["method.bank.iban"]

  card = resumed.switch("method", "card")
  expect shown(card.record) == "method=card method.card.holder=Ann"
  expect card.needed == [number, code]
}

test "a draft leaves out a secret value that's carried" {
  debit = after(anns_card(payment()), [("method", "debit")])
  expect debit.get(debit_number) == :text("4242")

  resumed = resume(debit, payment())
  expect shown(resumed) == "method=debit" and resumed.needed() == [debit_number]
  expect resumed.parked() == [entry(holder, "Ann")]
}

test "a draft leaves out a secret value that was loaded" {
  loaded = Record.load(Schema(payment()), anns_card(payment()).values())
  expect shown(loaded) == all_four
  expect loaded.draft() == [entry("method", "card"), entry(holder, "Ann")]
}

test "a draft from before a field was secret opens with its value, and is saved without it" {
  unmarked = payment_with(Field.text("number"), Field.number("code"), Field.text("number"))
  resumed = resume(anns_card(unmarked), payment())
  expect shown(resumed) == all_four
  expect resumed.draft() == [entry(holder, "Ann"), entry("method", "card")]
}

test "an optional secret is left out too, and isn't asked for again" {
  secret_number = Field.text("number").secret()
  description = payment_with(secret_number, Field.number("code").secret().optional(), secret_number)
  card = anns_card(description)
  expect card.draft() == [entry(holder, "Ann"), entry("method", "card")]
  expect resume(card, description).needed() == [number]
}

test "a drafted value that its secret field can't hold isn't saved again" {
  draft = [entry("method", "card"), entry(code, "12x")]
  expect Record.from_draft(Schema(payment()), draft).draft() == [entry("method", "card")]
}

// The card's number is secret and short, and the debit's is neither.
fn mixed() -> Description {
  payment_with(
    Field.text("number", max_chars: 4).secret(),
    Field.number("code").secret(),
    Field.text("number"),
  )
}

test "a value is secret by where it was entered, and not by where it's shown" {
  debit = filled(mixed(), [("method", "card"), (number, "4242"), ("method", "debit")])
  expect debit.get(debit_number) == :text("4242")
  expect debit.draft() == [entry("method", "debit")]

  card = filled(mixed(), [("method", "debit"), (debit_number, "5555"), ("method", "card")])
  expect card.draft() == [entry(debit_number, "5555"), entry("method", "card")]
  expect after(card, [(number, "5555")]).draft() == [entry("method", "card")]
}

test "a secret value stays secret when it's entered again in an equivalent field" {
  debit = filled(mixed(), [("method", "card"), (number, "4242"), ("method", "debit")])
  again = after(debit, [(debit_number, each("4242", "9", "")), (debit_number, "4242")])
  expect again.draft() == [entry("method", "debit")]
  expect after(again, [(debit_number, "9")]).draft()
    == [entry("method", "debit"), entry(debit_number, "9")]
}

test "a secret value stays secret in another unit" {
  description = Description { ..mixed(), translations: [:unit(number, 10), :unit(debit_number, 1)] }
  debit = filled(description, [("method", "card"), (number, "42"), ("method", "debit")])
  expect debit.get(debit_number) == :text("420")
  expect after(debit, [(debit_number, "420")]).draft() == [entry("method", "debit")]
  expect after(debit, [(debit_number, "42")]).draft().has(entry(debit_number, "42"))
}

test "the same text in an unrelated field isn't secret" {
  card = filled(payment(), [("method", "card"), (number, "4242"), (holder, "4242")])
  expect card.draft() == [entry("method", "card"), entry(holder, "4242")]
}

// The debit's "555555" is too long for the card, so it's parked when the secret is entered.
fn card_after_debit() -> Record {
  filled(mixed(), [
    ("method", "debit"),
    (debit_number, "555555"),
    ("method", "card"),
    (number, "4242"),
  ])
}

test "an older parked value doesn't take the place of a secret that's on screen" {
  debit = after(card_after_debit(), [("method", "debit")])
  expect debit.get(debit_number) == :text("4242")
  expect debit.parked() == [entry(debit_number, "555555")]

  resumed = resume(debit, mixed())
  expect shown(resumed) == "method=debit" and resumed.needed() == [debit_number]
}

test "an older parked value stays in the draft if it can't take the secret's place" {
  card = card_after_debit()
  expect card.draft() == [entry(debit_number, "555555"), entry("method", "card")]
  expect resume(card, mixed()).needed() == [holder, number, code]
}

fn numbered(take entries: List<Entry>, method: Str) -> Record {
  secret_number = Field.text("number").secret()
  description =
    payment_with(secret_number, Field.number("code"), Field.text("number", max_chars: 2))
  Record.from_draft(Schema(description), entries + [entry("method", method)])
}

test "an older parked value doesn't take the place of a secret that's parked" {
  method = each("card", "bank")
  record = numbered([entry(debit_number, "55"), entry(number, "4242")], method)
  expect record.draft() == [entry("method", method)]
}

test "a value that's active, or newer than the secret, stays in the draft" {
  plain = entry(debit_number, "55")
  secret = entry(number, "4242")
  expect numbered([plain, secret], "debit").draft() == [plain, entry("method", "debit")]
  expect numbered([secret, plain], "bank").draft() == [plain, entry("method", "bank")]
}

test "a draft has no trace of a secret, so a field that's joined to it later fills its place" {
  record = filled(payment(), [
    ("method", "bank"),
    ("method.bank.iban", "DE89"),
    ("method", "card"),
    (number, "4242"),
  ])
  joined = Description { ..payment(), equivalences: [[number, "method.bank.iban"]] }
  expect resume(record, joined).get(number) == :text("DE89")
}

const gift_number = "method.gift.number"

// A gift card, a debit card and a card, whose numbers are equivalent through the debit's.
fn three_cards(marked: [Text]) -> Description {
  variants = ["gift", "debit", "card"].map(name => {
    field = if name == "debit" { Field.text("number", max_chars: 4) } else { Field.text("number") }
    Variant { name, fields: [if marked.has(name) { field.secret() } else { field }] }
  })

  Description {
    fields: [Field.one_of("method", variants)],
    equivalences: [[number, debit_number], [debit_number, gift_number]],
  }
}

test "whichever of its equivalents are marked, a secret number is asked for again" {
  description = three_cards(words(each("card", "card debit", "card gift", "card debit gift")))
  schema = Schema(description) catch _ { return }
  debit = after(Record(schema), [
    ("method", "gift"),
    (gift_number, "GIFT-777"),
    ("method", "debit"),
    (debit_number, "5555"),
    ("method", "card"),
    (number, "4242"),
    ("method", "debit"),
    (debit_number, "4242"),
  ])

  resumed = resume(debit, description)
  expect resumed.switch("method", "card").needed == [number]
  expect resumed.switch("method", "gift").needed == [gift_number]
  expect shown(resumed) == "method=debit" and resumed.needed() == [debit_number]
  expect resumed.parked().is_empty()
  expect debit.draft() == [entry("method", "debit")]
  expect Record.load(schema, debit.values()).draft() == [entry("method", "debit")]
}
