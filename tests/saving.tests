import json
import rekind { Description, Entry, Field, Record, Schema, Value, Variant }
import ./samples { after, paid_by_card, paid_by_sepa, payment, shown }

fn stored(texts: [(Str, Str)]) -> Map<Text, Value> {
  Map.of(texts, ((field, text)) => (copy field, Value.text(text)))
}

fn load(texts: [(Str, Str)]) -> Record { Record.load(Schema(payment()), stored(texts)) }

test "stored values load in any order" {
  values = paid_by_sepa().values()
  backward = Map.of_pairs(values.into_list().reversed())
  expect Record.load(Schema(payment()), backward).values() == values
}

test "a stored value that's forbidden is refused" {
  expect load([("tip", "5")]) fails :unknown_field("tip")
  expect load([("cents", "5")]) fails :misfit("cents", :wrong_type)
  expect load([("method", "cash"), ("method.card.holder", "Ann")]) fails :inactive_field(
    "method.card.holder"
  )
  expect load([("method.card.holder", "Ann"), ("method", "crad")]) fails :misfit(
    "method",
    :not_an_option,
  )
}

test "a stray value is blamed, and not a field that it would rule out if it were carried" {
  home = Variant { name: "home", fields: [Field.text("zip")] }
  to = Field.one_of("to", [home, Variant { name: "depot" }])
  schema = Schema(Description {
    fields: [Field.one_of("by", ["post", "van"].map(name => Variant { name, fields: [to] }))],
    equivalences: [["by.post.to", "by.van.to"]],
  })

  values = stored([
    ("by", "post"),
    ("by.post.to", "home"),
    ("by.post.to.home.zip", "101"),
    ("by.van.to", "depot"),
  ])
  expect Record.load(schema, values) fails :inactive_field("by.van.to")
}

test "parked values are listed, and loading the active ones leaves them behind" {
  record = paid_by_card().switch("method", "cash").record
  expect paid_by_card().parked().is_empty()
  expect record.parked() == [
    Entry { field: "method.card.holder", value: :text("Ann") },
    Entry { field: "method.card.number", value: :text("4242") },
  ]

  expect Record.load(Schema(payment()), record.values()).parked().is_empty()
}

test "a draft keeps its parked values, and their order, through JSON" {
  schema =
    Schema(Description { ..payment(), equivalences: [["method.card.holder", "method.bank.owner"]] })
  record = after(Record(schema), [
    ("method", "bank"),
    ("method.bank.owner", "Annabel Lee"),
    ("method.bank.scheme", "ach"),
    ("method", "card"),
    ("method.card.holder", "Bo"),
  ])

  resumed = Record.from_draft(schema, json.decode<List<Entry>>(json.encode(record.draft())))
  expect resumed.values() == record.values()

  bank = resumed.switch("method", "bank").record
  expect bank.get("method.bank.owner") == :text("Bo")
  expect bank.get("method.bank.scheme") == :text("ach")
}

test "a draft that was tampered with can't make a forbidden value active" {
  draft = [
    Entry { field: "cents", value: :number(0) },
    Entry { field: "method.card.holder", value: :text("Ann") },
  ]
  record = Record.from_draft(Schema(payment()), draft)
  expect record.values().is_empty() and record.parked() == draft
  expect Record.from_draft(Schema(payment()), [
    Entry { field: "tip", value: :number(5) },
  ]) fails :unknown_field("tip")
}

test "a draft's JSON has each field and value, in the order that they were entered" {
  schema =
    Schema(Description { fields: [Field.text("name"), Field.number("count"), Field.flag("gift")] })

  named = after(Record(schema), [("name", "Ann")])
  record = named.enter("count", :number(-3)).record.enter("gift", :flag(false)).record
  saved = json.encode(record.draft())
  expect saved
    == `[{"field":"name","value":{"text":"Ann"}},{"field":"count","value":{"number":-3}},`
      + `{"field":"gift","value":{"flag":false}}]`

  resumed = Record.from_draft(schema, json.decode<List<Entry>>(saved))
  expect shown(resumed) == "name=Ann count=-3 gift=false" and resumed.needed().is_empty()
}
