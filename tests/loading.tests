// Starting a record from stored values.
import rekind { Entry, Record, Schema }
import ./helpers { load }
import ./samples { delivery, destinations, holder, paid_by_card, paid_by_sepa, payment, post_zip }

test "stored values load in any order" {
  values = paid_by_sepa().values()
  backward = Map.of_pairs(values.into_list().reversed())
  expect Record.load(Schema(payment()), backward).values() == values
}

test "a stored value that's forbidden is refused" {
  expect load(payment(), [("tip", "5")]) fails :unknown_field("tip")
  expect load(payment(), [("cents", "5")]) fails :misfit("cents", :wrong_type)
  expect load(payment(), [("method", "cash"), (holder, "Ann")]) fails :inactive_field(holder)
  expect load(payment(), [(holder, "Ann"), ("method", "crad")]) fails :misfit(
    "method",
    :not_an_option,
  )
}

test "a stray value is blamed, and not a field that it would rule out if it were carried" {
  stored: List<(Str, Str)> = [
    ("by", "post"),
    ("by.post.to", "home"),
    (post_zip, "101"),
    ("by.van.to", "depot"),
  ]
  expect load(delivery([destinations]), stored) fails :inactive_field("by.van.to")
}

test "parked values are listed, and loading the active ones leaves them behind" {
  record = paid_by_card().switch("method", "cash").record
  expect paid_by_card().parked().is_empty()
  expect record.parked() == [
    Entry { field: holder, value: :text("Ann") },
    Entry { field: "method.card.number", value: :text("4242") },
  ]

  expect Record.load(Schema(payment()), record.values()).parked().is_empty()
}
