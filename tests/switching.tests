// Switching variants and entering values, with no equivalences or tables.
import rekind { Description, Field, Record, Schema }
import ./helpers { after, filled, shown }
import ./samples { paid_by_card, paid_by_sepa, payment }

test "a new record has only the fields that are outside every variant" {
  record = Record(Schema(payment()))
  expect record.fields() == ["cents", "method"]
  expect record.values().is_empty()
}

test "a switch swaps the variant's fields, and leaves the others" {
  record = paid_by_card().switch("method", "bank").record
  expect record.fields() == ["cents", "method", "method.bank.owner", "method.bank.scheme"]
  expect record.get("cents") == :number(500)
  expect record.get("method.card.number") is none
}

test "leaving a variant also leaves the ones nested in it" {
  expect shown(paid_by_sepa().switch("method", "cash").record) == "method=cash"
}

test "switching away and back restores every value" {
  record = each(paid_by_card(), paid_by_sepa())
  method = record.get("method") else panic("both samples have a method")
  away = record.switch("method", each("card", "bank", "cash")).record
  expect away.enter("method", method).record.values() == record.values()
}

test "parked values outlast any number of switches" {
  record = after(paid_by_sepa(), [
    ("method.bank.scheme", "ach"),
    ("method", "cash"),
    ("method", "card"),
    ("method", "bank"),
  ])

  expect record.get("method.bank.scheme") == :text("ach")
  expect record.switch("method.bank.scheme", "sepa").record.values() == paid_by_sepa().values()
}

test "clearing a variant parks its fields" {
  cleared = paid_by_card().clear("method").record
  expect shown(cleared) == "cents=500"
  expect cleared.switch("method", "card").record.values() == paid_by_card().values()
}

test "a value that the user cleared doesn't come back" {
  cleared = paid_by_card().clear("method.card.number").record
  expect after(cleared, [("method", "cash"), ("method", "card")]).get("method.card.number") is none
}

test "a forbidden field or value is refused" {
  record = paid_by_card()
  expect record.switch("method", "cheque") fails :misfit("method", :not_an_option)
  expect record.enter("cents", :number(0)) fails :misfit("cents", :too_small(1))
  expect record.enter("method.bank.owner", :text("Ann")) fails :inactive_field("method.bank.owner")
  expect record.clear("method.bank.owner") fails :inactive_field("method.bank.owner")
  expect record.enter("holder", :text("Ann")) fails :unknown_field("holder")
  expect record.get("holder") fails :unknown_field("holder")
}

test "a text's limit counts code points" {
  record = filled(Description { fields: [Field.text("name", max_chars: 4)] }, [])
  expect after(record, [("name", "Jos\u{e9}")]).get("name") == :text("Jos\u{e9}")
  expect after(record, [("name", "Jose\u{301}")]) fails :misfit("name", :too_long(4))
}
