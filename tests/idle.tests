// Changes that should make no difference: a blank for an empty field, and a change made twice.
import rekind { Description, Field, Outcome, Record, Table, Variant }
import ./helpers { after, filled, resume, row, words }

fn currency_table(country: Str, currency: Str) -> Table {
  Table {
    field: currency,
    depends_on: [country],
    rows: [row("DE", "EUR"), row("US", "USD"), row("CH", "EUR USD")],
  }
}

fn country_and_currency() -> List<Field> {
  [Field.choice("country", words("DE US CH")), Field.choice("currency", words("EUR USD"))]
}

// USD was entered last, and EUR has come back by itself.
fn back_in_germany(record: Record, country: Str, currency: Str) -> Record {
  after(record, [
    (country, "DE"),
    (currency, "EUR"),
    (country, "US"),
    (currency, "USD"),
    (country, "CH"),
    (country, "DE"),
  ])
}

fn subscription() -> Record {
  description = Description {
    fields: country_and_currency() + [Field.choice("plan", ["monthly"]).optional()],
    tables: [
      currency_table("country", "currency"),
      Table {
        field: "plan",
        depends_on: ["currency"],
        rows: [row("EUR", "monthly"), row("USD", "monthly")],
      },
    ],
  }

  back_in_germany(filled(description, []), "country", "currency")
}

fn expect_no_difference(outcome: Outcome, record: Record) {
  expect outcome.losses.is_empty() and outcome.translated.is_empty()
  expect outcome.needed == record.needed() and outcome.record.draft() == record.draft()
}

fn expect_dollars(swiss: Outcome, currency: Str) {
  expect swiss.record.get(currency) == :text("USD")
  expect swiss.losses.map(loss => loss.value) == [:text("EUR")]
}

test "a blank for an empty field renews no choice" {
  record = subscription()
  blank = each(record.enter("plan", :text("")), record.switch("plan", ""), record.clear("plan"))
  expect_dollars(blank.record.switch("country", "CH"), "currency")
  expect_no_difference(blank, record)
}

test "entering a value that came back by itself, or building on it, renews that choice" {
  record = after(subscription(), [each(("currency", "EUR"), ("plan", "monthly"))])
  expect after(record, [("country", "CH")]).get("currency") == :text("EUR")
}

test "clearing a field that has a value renews its choices" {
  record = after(subscription(), [("plan", "monthly"), ("country", "US"), ("currency", "USD")])
  cleared = after(record, [("country", "DE"), ("plan", "")])
  expect after(cleared, [("country", "CH")]).get("currency") == :text("EUR")
}

const card_country = "method.card.country"
const card_currency = "method.card.currency"

// In a card the currency depends on the country, and in a bank it's the other way around. So each
// of the two rests on the other.
fn two_way_payment() -> Description {
  variants = ["card", "bank"].map(name => Variant { name, fields: country_and_currency() })
  Description {
    fields: [Field.one_of("method", variants), Field.text("note").optional()],
    equivalences: [[card_country, "method.bank.country"], [card_currency, "method.bank.currency"]],
    tables: [
      currency_table(card_country, card_currency),
      Table {
        field: "method.bank.country",
        depends_on: ["method.bank.currency"],
        rows: [row("EUR", "DE CH"), row("USD", "US CH")],
      },
    ],
  }
}

fn card_payment() -> Record {
  card = filled(two_way_payment(), [("note", "a gift"), ("method", "card")])
  back_in_germany(card, card_country, card_currency)
}

test "a double click is the same as one" {
  record = card_payment()
  again = each(record.switch(card_country, "DE"), record.enter(card_country, :text("DE")))
  expect_dollars(again.record.switch(card_country, "CH"), card_currency)
  expect_no_difference(again, record)
}

test "a blank for an empty field doesn't part two clicks" {
  record = after(card_payment(), [
    ("note", ""),
    (card_country, "CH"),
    (card_country, "US"),
    (card_currency, "USD"),
  ])
  clicked = after(record, [(card_country, "DE"), ("note", ""), (card_country, "DE")])
  expect_dollars(clicked.switch(card_country, "CH"), card_currency)
}

test "a change that's made again after another one renews its choices" {
  record = after(card_payment(), [("note", each("", "urgent")), (card_country, "DE")])
  expect after(record, [(card_country, "CH")]).get(card_currency) == :text("EUR")
}

test "a draft doesn't say what the last change was, so it isn't a repeat after resuming" {
  record = card_payment()
  resumed = resume(record, two_way_payment())
  expect after(resumed, [(card_country, "DE"), (card_country, "CH")]).get(card_currency)
    == :text("EUR")
}
