// Which changes renew the choices that their field rests on. A repeated one doesn't.
import rekind { Description, Field, Record, Table }
import ./helpers { after, expect_no_difference, filled, row, shown, words }
import ./samples { card_country, card_currency, card_payment, expect_dollars, subscription }

test "entering a value that came back by itself, or building on it, renews that choice" {
  record = after(subscription(), [each(("currency", "EUR"), ("plan", "monthly"))])
  expect after(record, [("country", "CH")]).get("currency") == :text("EUR")
}

test "clearing a field that has a value renews its choices" {
  record = after(subscription(), [("plan", "monthly"), ("country", "US"), ("currency", "USD")])
  cleared = after(record, [("country", "DE"), ("plan", "")])
  expect after(cleared, [("country", "CH")]).get("currency") == :text("EUR")
}

test "a double click is the same as one" {
  record = card_payment()
  again = each(record.switch(card_country, "DE"), record.enter(card_country, :text("DE")))
  expect_dollars(again.record.switch(card_country, "CH"), card_currency)
  expect_no_difference(again, record)
}

test "a change that's made again after another one renews its choices" {
  record = after(card_payment(), [("note", each("", "urgent")), (card_country, "DE")])
  expect after(record, [(card_country, "CH")]).get(card_currency) == :text("EUR")
}

// A card takes either currency, and an account is in one of them.
fn payout(texts: [(Str, Str)]) -> Record {
  description = Description {
    fields: [
      Field.choice("method", words("sepa ach card")),
      Field.choice("currency", words("EUR USD")),
      Field.choice("account", words("Paris Boston")),
    ],
    tables: [
      Table {
        field: "currency",
        depends_on: ["method"],
        rows: [row("sepa", "EUR"), row("ach", "USD"), row("card", "EUR USD")],
      },
      Table {
        field: "account",
        depends_on: ["currency"],
        rows: [row("EUR", "Paris"), row("USD", "Boston")],
      },
    ],
  }

  filled(description, texts)
}

test "a parked choice doesn't push out the one that a later entry rests on" {
  record = payout([
    ("method", "sepa"),
    ("currency", "EUR"),
    ("method", "ach"),
    ("currency", "USD"),
    ("account", "Boston"),
    ("method", "sepa"),
    ("account", "Paris"),
  ])

  outcome = record.switch("method", "card")
  expect shown(outcome.record) == "method=card currency=EUR account=Paris"
  expect outcome.losses.is_empty()
  expect shown(record.switch("method", "ach").record) == "method=ach currency=USD account=Boston"
}
