// Drafts that are resumed after their description has changed.
import json
import rekind { Entry, Record, Schema }
import ./helpers { after, filled, resume, shown }
import ./samples { card_or_bank, delivery, destinations, holder, linked, owner, payment, post_zip }

test "when two fields are joined, the value that was entered last wins" {
  record = filled(card_or_bank(), [
    ("method", "card"),
    (holder, "Ann"),
    ("method", "bank"),
    (owner, "Bo"),
    ("method", "card"),
    (holder, "Cy"),
  ])

  resumed = resume(each(record, resume(record, card_or_bank())), linked(card_or_bank()))
  expect shown(resumed) == "method=card method.card.holder=Cy"
  expect resumed.parked() == [Entry { field: owner, value: :text("Bo") }]
}

test "a later value that doesn't fit is parked, and wins where it does" {
  record = filled(card_or_bank(), [
    ("method", "bank"),
    (owner, "Al"),
    ("method", "card"),
    (holder, "Cy"),
    ("method", "bank"),
    (owner, "Annabel Lee"),
    ("method", "card"),
  ])

  resumed = resume(record, linked(card_or_bank()))
  expect resumed.get(holder) == :text("Cy")
  expect after(resumed, [("method", "bank")]).get(owner) == :text("Annabel Lee")
}

test "a choice that was renewed counts from then" {
  record = filled(delivery([]), [
    ("by", "post"),
    ("by.post.to", "home"),
    ("by", "van"),
    ("by.van.to", "depot"),
    ("by", "post"),
  ])

  joined = delivery([destinations])
  expect shown(resume(record, joined)) == "by=post by.post.to=depot"
  expect shown(resume(after(record, [("by.post.to", "home")]), joined)) == "by=post by.post.to=home"
  expect shown(resume(after(record, [(post_zip, "101")]), joined))
    == "by=post by.post.to=home by.post.to.home.zip=101"
}

test "an entry is newer than the choices that it renewed" {
  record = filled(delivery([destinations]), [
    ("by", "van"),
    ("by.van.to", "home"),
    ("by", "post"),
    (post_zip, "101"),
  ])

  resumed = resume(record, delivery([[post_zip, "by.van.to"]]))
  expect after(resumed, [("by.post.to", "home")]).get(post_zip) == :text("101")
}

test "resuming parks what no longer fits, and refuses a removed field" {
  card = filled(payment(), [("method", "card"), (holder, "Ann B. Lee")])
  resumed = resume(card, card_or_bank())
  expect shown(resumed) == "method=card"
  expect resumed.parked() == [Entry { field: holder, value: :text("Ann B. Lee") }]
  expect resume(card.enter("cents", :number(5)).record, card_or_bank()) fails :unknown_field(
    "cents"
  )
}

// An earlier version wrote this, after Bo and then Cy were entered. It listed each field's entries
// together.
const unordered_draft = `[{"field":"method","value":{"text":"card"}},`
  + `{"field":"method.card.holder","value":{"text":"Cy"}},`
  + `{"field":"method.bank.owner","value":{"text":"Bo"}}]`

test "a draft that has no order across fields still opens, in the order that it's listed" {
  draft = json.decode<List<Entry>>(unordered_draft)
  record = Record.from_draft(Schema(card_or_bank()), draft)
  expect shown(record) == "method=card method.card.holder=Cy"
  expect record.parked() == [Entry { field: owner, value: :text("Bo") }]
  expect resume(record, linked(card_or_bank())).parked()
    == [Entry { field: holder, value: :text("Cy") }]
}
