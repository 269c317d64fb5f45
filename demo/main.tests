import system { FakeLog, FakeStdout }

test "the customer gets their card back, with the corrected name" {
  var stdout = FakeStdout.new()
  code = with Console = edit stdout, Log = FakeLog.new() { main() }
  expect code == 0
  expect stdout.out.utf8_lossy().lines() == [
    "Switch method to bank",
    "  set aside: method.card.number (4242) has no field to go in",
    "  set aside: currency (JPY) isn't offered for this method",
    "  method = bank",
    "  method.bank.owner = Ann Lee",
    "  still needed: method.bank.scheme",
    "  still needed: currency",
    "Switch method.bank.scheme to sepa",
    "  method = bank",
    "  method.bank.owner = Ann Lee",
    "  method.bank.scheme = sepa",
    "  still needed: method.bank.scheme.sepa.iban",
    "  still needed: currency",
    "Correct the name",
    "Switch method to card",
    "  set aside: method.bank.scheme (sepa) has no field to go in",
    "  method = card",
    "  method.card.holder = Ann B. Lee",
    "  method.card.number = 4242",
    "  currency = JPY",
  ]
}
