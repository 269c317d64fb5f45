// A checkout form. The customer fills in a card, looks at paying by bank, and changes their mind.
import rekind { Description, Field, Record, Row, Schema, Table, Variant }

fn payment() -> Description {
  card = Variant {
    name: "card",
    fields: [Field.text("holder", max_chars: 26), Field.text("number")],
  }

  sepa = Variant { name: "sepa", fields: [Field.text("iban")] }
  ach = Variant { name: "ach", fields: [Field.text("routing"), Field.text("account")] }
  bank = Variant {
    name: "bank",
    fields: [Field.text("owner"), Field.one_of("scheme", [sepa, ach])],
  }

  Description {
    fields: [Field.one_of("method", [card, bank]), Field.choice("currency", ["EUR", "JPY", "USD"])],
    equivalences: [["method.card.holder", "method.bank.owner"]],
    tables: [
      Table {
        field: "currency",
        depends_on: ["method"],
        rows: [
          Row { when: ["card"], allow: ["EUR", "JPY", "USD"] },
          Row { when: ["bank"], allow: ["EUR", "USD"] },
        ],
      },
    ],
  }
}

// A real form would ask the user before it kept a record that has losses.
fn switch(edit record: Record, field: Str, to: Str) {
  outcome = record.switch(field, to)
  Console.print("Switch {field} to {to}")
  for loss in outcome.losses { Console.print("  set aside: {loss}") }
  for path, value in outcome.record.values() { Console.print("  {path} = {value}") }
  for path in outcome.needed { Console.print("  still needed: {path}") }
  record = outcome.record
}

fn main() {
  var record = Record.load(
    Schema(payment()),
    Map.of_pairs([
      ("method", :text("card")),
      ("method.card.holder", :text("Ann Lee")),
      ("method.card.number", :text("4242")),
      ("currency", :text("JPY")),
    ]),
  )

  switch(edit record, "method", "bank")
  switch(edit record, "method.bank.scheme", "sepa")

  Console.print("Correct the name")
  record = record.enter("method.bank.owner", :text("Ann B. Lee")).record
  switch(edit record, "method", "card")
}
