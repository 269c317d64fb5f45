// Carrying a value to an equivalent field.
import rekind { Description, Field, Loss, Record, Table, Variant }
import ./helpers { after, filled, resume, row, shown, words }
import ./samples { delivery, destinations, holder, linked, owner, payment, post_zip, posted_home }

fn payment_with(texts: [(Str, Str)]) -> Record { filled(linked(payment()), texts) }

test "a value moves to its equivalent field, and not to one that only shares its name" {
  record = payment_with([
    ("method", "bank"),
    ("method.bank.scheme", "ach"),
    ("method", "card"),
    (holder, "Ann"),
    ("method.card.number", "4242"),
  ])

  outcome = record.switch("method", "bank")
  expect shown(outcome.record) == "method=bank method.bank.owner=Ann method.bank.scheme=ach"
  expect outcome.losses.map(loss => loss.field) == ["method.card.number"]
}

test "a value that doesn't fit is parked whole" {
  record = payment_with([("method", "bank"), (owner, "Annabel Lee")])
  outcome = record.switch("method", "card")
  expect outcome.needed.has(holder)
  expect outcome.losses
    == [Loss { field: owner, value: :text("Annabel Lee"), reason: :misfit(holder, :too_long(10)) }]
  expect outcome.record.switch("method", "bank").record.values() == record.values()
}

test "a parked value can return in an equivalent field" {
  record =
    payment_with([("method", "card"), (holder, "Ann"), ("method", "cash"), ("method", "bank")])
  expect record.get(owner) == :text("Ann")
}

test "a parked value doesn't overwrite one that was entered since" {
  record =
    payment_with([("method", "bank"), (owner, "Annabel Lee"), ("method", "card"), (holder, "Bo")])
  outcome = record.switch("method", "bank")
  expect outcome.record.get(owner) == :text("Bo")
  expect outcome.losses.is_empty()
}

test "a value that the user replaced doesn't return, even if the new one doesn't fit" {
  record =
    payment_with([("method", "card"), (holder, "Bo"), ("method", "bank"), (owner, "Annabel Lee")])
  expect record.switch("method", "card").record.get(holder) is none
}

test "a cleared field doesn't fall back on an older value" {
  record = payment_with([
    ("method", "bank"),
    (owner, "Annabel Lee"),
    ("method", "card"),
    (holder, "Bo"),
    ("method", "bank"),
  ])

  expect record.clear(owner).record.get(owner) is none
}

// A shirt is sized by letters, a shoe by numbers, and a hat by either.
fn clothing() -> Description {
  variants = [("shirt", "S M"), ("shoe", "7 8"), ("hat", "S M 7 8")].map(
    ((name, sizes)) => Variant { name, fields: [Field.choice("size", words(sizes))] }
  )
  Description {
    fields: [Field.one_of("kind", variants)],
    equivalences: [["kind.shirt.size", "kind.shoe.size", "kind.hat.size"]],
  }
}

fn shirt_then_shoe() -> Record {
  filled(clothing(), [
    ("kind", "shirt"),
    ("kind.shirt.size", "M"),
    ("kind", "shoe"),
    ("kind.shoe.size", "8"),
  ])
}

test "each variant gets its own value back if the other's doesn't fit" {
  shirt = shirt_then_shoe().switch("kind", "shirt").record
  expect shown(shirt) == "kind=shirt kind.shirt.size=M"
  expect shown(shirt.switch("kind", "shoe").record) == "kind=shoe kind.shoe.size=8"
}

test "if both values fit, the later one wins, and the other is a loss" {
  outcome = shirt_then_shoe().switch("kind", "shirt").record.switch("kind", "hat")
  expect outcome.record.get("kind.hat.size") == :text("8")
  expect outcome.losses
    == [Loss { field: "kind.shirt.size", value: :text("M"), reason: :newer_entry("kind.hat.size") }]
}

// Only a hat's color depends on its size. The user is back at the shirt, with the shoe's 8 parked.
fn colored_shirt() -> Record {
  variants = [("shirt", "S M"), ("shoe", "7 8"), ("hat", "S M 7 8")].map(
    ((name, sizes)) => Variant {
      name,
      fields: [
        Field.choice("size", words(sizes)),
        Field.choice("color", words("red")),
        Field.text("note"),
      ],
    }
  )

  description = Description {
    fields: [Field.one_of("kind", variants)],
    equivalences: clothing().equivalences + [["kind.shirt.color", "kind.hat.color"]],
    tables: [
      Table { field: "kind.hat.color", depends_on: ["kind.hat.size"], rows: [row("M", "red")] },
    ],
  }

  after(resume(shirt_then_shoe(), description), [("kind", "shirt")])
}

test "an entry keeps the choice that an equivalent field rests on" {
  hat = after(colored_shirt(), [("kind.shirt.color", "red"), ("kind", "hat")])
  expect shown(hat) == "kind=hat kind.hat.size=M kind.hat.color=red"
}

test "an entry that doesn't rest on a choice has no say in which value wins there" {
  hat = after(colored_shirt(), [("kind.shirt.note", "a gift"), ("kind", "hat")])
  expect shown(hat) == "kind=hat kind.hat.size=8"
}

test "replacing or clearing one value leaves the other parked" {
  replaced = after(shirt_then_shoe(), [("kind", "hat"), ("kind.hat.size", "7")])
  cleared = shirt_then_shoe().clear("kind.shoe.size").record
  expect each(replaced, cleared).switch("kind", "shirt").record.get("kind.shirt.size") == :text("M")
}

test "a parked value that's entered again or cleared isn't parked when the field is put back" {
  hat = shirt_then_shoe().switch("kind", "hat").record
  expect hat.parked().map(entry => entry.value) == [:text("M")]
  expect after(hat, [("kind.hat.size", "7"), ("kind.hat.size", "8")]).parked() == hat.parked()

  away = each(hat.switch("kind.hat.size", "M"), hat.clear("kind.hat.size")).record
  expect away.switch("kind.hat.size", "8").record.parked().is_empty()
}

test "a nested variant is carried too, and then the fields in it" {
  record = posted_home(delivery([destinations, [post_zip, "by.van.to.home.zip"]]))
  outcome = record.switch("by", "van")
  expect shown(outcome.record) == "by=van by.van.to=home by.van.to.home.zip=101"
  expect outcome.losses.is_empty()
}
