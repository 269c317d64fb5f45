// Changes that should make no difference: a blank for an empty field, and a change made twice.
import rekind { Description, Field, Outcome, Record, Table }
import ./samples { after, filled, row, words }

fn currency_table(country: Str, currency: Str) -> Table {
  Table {
    field: currency,
    depends_on: [country],
    rows: [row("DE", "EUR"), row("US", "USD"), row("CH", "EUR USD")],
  }
}

fn country_and_currency() -> List<Field> {
  [Field.choice("country", words("DE US CH")), Field.choice("currency", words("EUR USD"))]
}

// USD was entered last, and EUR has come back by itself.
fn back_in_germany(record: Record, country: Str, currency: Str) -> Record {
  after(record, [
    (country, "DE"),
    (currency, "EUR"),
    (country, "US"),
    (currency, "USD"),
    (country, "CH"),
    (country, "DE"),
  ])
}

fn subscription() -> Record {
  description = Description {
    fields: country_and_currency() + [Field.choice("plan", ["monthly"]).optional()],
    tables: [
      currency_table("country", "currency"),
      Table {
        field: "plan",
        depends_on: ["currency"],
        rows: [row("EUR", "monthly"), row("USD", "monthly")],
      },
    ],
  }

  back_in_germany(filled(description, []), "country", "currency")
}

fn expect_no_difference(outcome: Outcome, record: Record) {
  expect outcome.losses.is_empty() and outcome.translated.is_empty()
  expect outcome.needed == record.needed() and outcome.record.draft() == record.draft()
}

fn expect_dollars(swiss: Outcome, currency: Str) {
  expect swiss.record.get(currency) == :text("USD")
  expect swiss.losses.map(loss => loss.value) == [:text("EUR")]
}

test "a blank for an empty field makes no choice again" {
  record = subscription()
  blank = each(record.enter("plan", :text("")), record.switch("plan", ""), record.clear("plan"))
  expect_dollars(blank.record.switch("country", "CH"), "currency")
  expect_no_difference(blank, record)
}

test "entering a value that came back by itself, or building on it, makes that choice again" {
  record = after(subscription(), [each(("currency", "EUR"), ("plan", "monthly"))])
  expect after(record, [("country", "CH")]).get("currency") == :text("EUR")
}

test "clearing a field that has a value makes its choices again" {
  record = after(subscription(), [("plan", "monthly"), ("country", "US"), ("currency", "USD")])
  cleared = after(record, [("country", "DE"), ("plan", "")])
  expect after(cleared, [("country", "CH")]).get("currency") == :text("EUR")
}
