// Forms post an empty text for each box that's left blank.
import rekind { Description, Field, Loss, Record, Schema }
import ./helpers { after, draft_of, expect_no_difference, filled, load, parked, shown }
import ./samples {
  card_country, card_currency, card_number, card_or_bank, card_payment, currencies, expect_dollars,
  holder, linked, owner, paid_by_card, subscription,
}

const iban = "method.bank.iban"

fn form() -> Description { linked(card_or_bank()) }

const posted: List<(Str, Str)> = [("method", "card"), (holder, ""), (card_number, "42"), (iban, "")]

test "a blank box doesn't hide a parked value, and isn't a loss" {
  record = filled(form(), [
    ("method", "bank"),
    (owner, "Annabel Lee"),
    ("method", "card"),
    (holder, ""),
    (card_number, ""),
  ])

  outcome = record.switch("method", "bank")
  expect outcome.record.get(owner) == :text("Annabel Lee")
  expect outcome.losses.is_empty() and outcome.record.parked().is_empty()
  expect outcome.needed == [iban]
}

test "an empty text that was stored or drafted isn't there, even in a variant that isn't chosen" {
  record = each(load(form(), posted), Record.from_draft(Schema(form()), draft_of(posted)))
  expect shown(record) == "method=card method.card.number=42"
  expect record.parked().is_empty() and record.needed() == [holder]
  expect record.draft().map(entry => entry.field) == ["method", card_number]
}

test "an empty text in an old draft doesn't hide the value before it" {
  draft = draft_of([("method", "bank"), (owner, "Bo"), (holder, "")])
  expect Record.from_draft(Schema(form()), draft).get(owner) == :text("Bo")
}

test "an empty text in an old draft isn't an obsolete value" {
  draft = draft_of([("currency", "USD"), ("currency", "")])
  expect parked(Record.from_draft(Schema(currencies("JPY", "USD")), draft)) == "USD"
}

test "an empty text is refused for an unknown field, and can't be entered in an inactive one" {
  expect load(form(), posted).enter(iban, :text("")) fails :inactive_field("method.bank.iban")
  expect load(form(), posted).switch("nope", "") fails :unknown_field("nope")
  expect load(form(), [("nope", "")]) fails :unknown_field("nope")
  expect Record.from_draft(Schema(form()), draft_of([("nope", "")])) fails :unknown_field("nope")
}

test "switching to an empty text clears the variant" {
  outcome = load(form(), posted).switch("method", "")
  expect outcome.record.values().is_empty() and outcome.needed == ["method"]
  expect outcome.losses == [Loss { field: card_number, value: :text("42"), reason: :no_field }]
}

test "an empty text clears a field of any kind" {
  record = paid_by_card().enter("method.card.remember", :flag(true)).record
  field = each("cents", "method", holder, "method.card.remember")
  blanked = after(record, [(field, "")])
  expect blanked.get(field) is none and blanked.draft() == record.clear(field).record.draft()
}

test "a text of spaces is a value" {
  texts: List<(Str, Str)> = [("method", "card"), (holder, " ")]
  record = each(
    load(form(), texts),
    Record.from_draft(Schema(form()), draft_of(texts)),
    filled(card_or_bank(), texts),
  )
  expect record.get(holder) == :text(" ") and record.needed() == [card_number]
}

test "a required field that can only be an empty text is always needed" {
  description = Description { fields: [Field.text("a", max_chars: 0)] }
  expect filled(description, [("a", "")]).needed() == ["a"]
}

test "an empty text doesn't fill in a required field" {
  expect paid_by_card().enter("method.card.holder", :text("")).needed == ["method.card.holder"]
}

test "a blank for an empty field renews no choice" {
  record = subscription()
  blank = each(record.enter("plan", :text("")), record.switch("plan", ""), record.clear("plan"))
  expect_dollars(blank.record.switch("country", "CH"), "currency")
  expect_no_difference(blank, record)
}

test "a blank for an empty field doesn't part two clicks" {
  record = after(card_payment(), [
    ("note", ""),
    (card_country, "CH"),
    (card_country, "US"),
    (card_currency, "USD"),
  ])
  clicked = after(record, [(card_country, "DE"), ("note", ""), (card_country, "DE")])
  expect_dollars(clicked.switch(card_country, "CH"), card_currency)
}
