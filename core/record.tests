import ./description { Description, Field, Variant }

// Both variants have a text and a number, which are equivalent to the other's.
fn card_record(is_secret: Bool) -> Record {
  fields = [Field.text("text"), Field.number("number")].map(field => if is_secret {
    field.secret()
  } else {
    field
  })

  schema = Schema(Description {
    fields: [Field.one_of("method", ["card", "debit"].map(name => Variant { name, fields }))],
    equivalences: ["text", "number"].map(name => ["method.card.{name}", "method.debit.{name}"]),
  })

  Record(schema).switch("method", "card").record
}

fn fill_in(record: Record, method: Str, text: Text, number: Int?) -> Record {
  path = "method.{method}.number"
  with_text = record.switch("method", method).record.switch("method.{method}.text", text).record
  if number is some(n) {
    with_text.enter(path, :number(n)).record
  } else {
    with_text.clear(path).record
  }
}

// This compares whole records, so it also sees what no call returns.
test "a record keeps nothing of the values that were replaced or cleared" (
  is_secret: Bool,
  earlier: List<(Bool, Text, Int?)>,
  text: Text,
  number: Int?,
) {
  var record = card_record(is_secret)
  for (is_card, old_text, old_number) in earlier {
    record = fill_in(record, if is_card { "card" } else { "debit" }, old_text, old_number)
  }

  record = fill_in(fill_in(record, "card", "", none), "card", text, number)
  expect record == fill_in(card_record(is_secret), "card", text, number)
}
