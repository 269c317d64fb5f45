import json
import rekind { Description, Entry, Field, Record, Schema }
import ./helpers { after, filled, load, resume, shown }
import ./samples {
  delivery, destinations, holder, linked, owner, paid_by_card, paid_by_sepa, payment, post_zip,
}

test "stored values load in any order" {
  values = paid_by_sepa().values()
  backward = Map.of_pairs(values.into_list().reversed())
  expect Record.load(Schema(payment()), backward).values() == values
}

test "a stored value that's forbidden is refused" {
  expect load(payment(), [("tip", "5")]) fails :unknown_field("tip")
  expect load(payment(), [("cents", "5")]) fails :misfit("cents", :wrong_type)
  expect load(payment(), [("method", "cash"), (holder, "Ann")]) fails :inactive_field(holder)
  expect load(payment(), [(holder, "Ann"), ("method", "crad")]) fails :misfit(
    "method",
    :not_an_option,
  )
}

test "a stray value is blamed, and not a field that it would rule out if it were carried" {
  stored: List<(Str, Str)> = [
    ("by", "post"),
    ("by.post.to", "home"),
    (post_zip, "101"),
    ("by.van.to", "depot"),
  ]
  expect load(delivery([destinations]), stored) fails :inactive_field("by.van.to")
}

test "parked values are listed, and loading the active ones leaves them behind" {
  record = paid_by_card().switch("method", "cash").record
  expect paid_by_card().parked().is_empty()
  expect record.parked() == [
    Entry { field: holder, value: :text("Ann") },
    Entry { field: "method.card.number", value: :text("4242") },
  ]

  expect Record.load(Schema(payment()), record.values()).parked().is_empty()
}

test "a draft keeps its parked values, and their order, through JSON" {
  record = filled(linked(payment()), [
    ("method", "bank"),
    (owner, "Annabel Lee"),
    ("method.bank.scheme", "ach"),
    ("method", "card"),
    (holder, "Bo"),
  ])

  resumed = resume(record, linked(payment()))
  expect resumed.values() == record.values()

  bank = resumed.switch("method", "bank").record
  expect bank.get(owner) == :text("Bo")
  expect bank.get("method.bank.scheme") == :text("ach")
}

test "a draft that was tampered with can't make a forbidden value active" {
  draft = [
    Entry { field: "cents", value: :number(0) },
    Entry { field: holder, value: :text("Ann") },
  ]
  record = Record.from_draft(Schema(payment()), draft)
  expect record.values().is_empty() and record.parked() == draft
  expect Record.from_draft(Schema(payment()), [
    Entry { field: "tip", value: :number(5) },
  ]) fails :unknown_field("tip")
}

test "a draft's JSON has each field and value, in the order that they were entered" {
  schema =
    Schema(Description { fields: [Field.text("name"), Field.number("count"), Field.flag("gift")] })

  named = after(Record(schema), [("name", "Ann")])
  record = named.enter("count", :number(-3)).record.enter("gift", :flag(false)).record
  saved = json.encode(record.draft())
  expect saved
    == `[{"field":"name","value":{"text":"Ann"}},{"field":"count","value":{"number":-3}},`
      + `{"field":"gift","value":{"flag":false}}]`

  resumed = Record.from_draft(schema, json.decode<List<Entry>>(saved))
  expect shown(resumed) == "name=Ann count=-3 gift=false" and resumed.needed().is_empty()
}
