// Which values a change lists as lost.
import rekind { Loss }
import ./samples { paid_by_card, paid_by_sepa }

test "a switch lists what it parks, and what the new variant needs" {
  outcome = paid_by_card().switch("method", "bank")
  expect outcome.needed == ["method.bank.owner", "method.bank.scheme"]
  expect outcome.losses == [
    Loss { field: "method.card.holder", value: :text("Ann"), reason: :no_field },
    Loss { field: "method.card.number", value: :text("4242"), reason: :no_field },
  ]
}

test "the losses reach down through nested variants" {
  expect paid_by_sepa().switch("method", "cash").losses.map(loss => loss.field)
    == ["method.bank.owner", "method.bank.scheme", "method.bank.scheme.sepa.iban"]
}

test "a value that's already parked isn't listed again" {
  expect paid_by_card().switch("method", "cash").record.switch("method", "bank").losses.is_empty()
}

test "choosing the same variant, or replacing a value, loses nothing" {
  expect paid_by_card().switch("method", "card").losses.is_empty()
  expect paid_by_card().enter("cents", :number(1)).losses.is_empty()
  expect paid_by_card().clear("cents").losses.is_empty()
}
