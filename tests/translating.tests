import rekind { Entry, Loss, Record, Schema, Value }
import ./samples { after, filled, grams, kg, product }

fn shirt(size: Str, weight: Int, pack: Str, gift: Str) -> Record {
  Record.load(
    Schema(product()),
    Map.of_pairs([
      ("kind", :text("shirt")),
      ("kind.shirt.size", :text(size)),
      (grams, :number(weight)),
      ("kind.shirt.pack", :text(pack)),
      ("kind.shirt.gift", :text(gift)),
    ]),
  )
}

fn as_kind(record: Record, kind: Str) -> Record { record.switch("kind", kind).record }

fn entries(record: Record) -> List<Entry> {
  record.values().map((field, value) => Entry { field, value })
}

const coat: List<Entry> = [
  Entry { field: "kind.coat.size", value: :text("Medium") },
  Entry { field: kg, value: :number(2) },
  Entry { field: "kind.coat.pack", value: :number(3) },
  Entry { field: "kind.coat.gift", value: :flag(true) },
]

test "a coat shows a shirt's values in its own terms" {
  outcome = shirt("M", 2000, "3", "Yes").switch("kind", "coat")
  expect entries(outcome.record)[1..] == coat
  expect outcome.losses.is_empty() and outcome.needed.is_empty()
  expect outcome.record.parked().is_empty()
}

test "a loss is what was on screen, and what's parked is what was entered" {
  loaded = shirt("M", 2000, "3", "Yes")
  mug = as_kind(loaded, "coat").switch("kind", "mug")
  expect mug.losses
    == coat.map(entry => Loss { field: entry.field, value: entry.value, reason: :no_field })
  expect mug.record.parked() == entries(loaded)[1..]
  expect as_kind(mug.record, "shirt").values() == loaded.values()
}

test "a value with no exact translation is lost, and comes back as it was spelled" {
  loaded = shirt("XL", 2500, "03", "No")
  outcome = loaded.switch("kind", "coat")
  expect entries(outcome.record)[1..] == [Entry { field: "kind.coat.gift", value: :flag(false) }]
  expect outcome.losses == [
    Loss {
      field: "kind.shirt.size",
      value: :text("XL"),
      reason: :no_exact_translation("kind.coat.size"),
    },
    Loss { field: grams, value: :number(2500), reason: :no_exact_translation(kg) },
    Loss {
      field: "kind.shirt.pack",
      value: :text("03"),
      reason: :no_exact_translation("kind.coat.pack"),
    },
  ]

  expect outcome.needed == ["kind.coat.size", kg, "kind.coat.pack"]
  expect as_kind(outcome.record, "shirt").values() == loaded.values()
}

test "a translated value that breaks a limit is lost for that reason" {
  expect shirt("M", 60000, "3", "Yes").switch("kind", "coat").losses
    == [Loss { field: grams, value: :number(60000), reason: :misfit(kg, :too_large(50)) }]
}

fn coat_of_3_kg() -> Record {
  stored: Map<Text, Value> = Map.of_pairs([("kind", :text("shirt")), (grams, :number(2500))])
  as_kind(Record.load(Schema(product()), stored), "coat").enter(kg, :number(3)).record
}

test "a parked value doesn't overwrite one that was entered since in another unit" {
  outcome = coat_of_3_kg().switch("kind", "shirt")
  expect outcome.record.get(grams) == :number(3000) and outcome.losses.is_empty()
  expect outcome.record.parked() == [Entry { field: grams, value: :number(2500) }]
}

test "clearing a field forgets just the values that it could say" {
  cleared = as_kind(coat_of_3_kg(), "shirt").clear(grams).record
  expect cleared.parked().is_empty() and as_kind(cleared, "coat").get(kg) is none
  expect as_kind(coat_of_3_kg().clear(kg).record, "shirt").get(grams) == :number(2500)
}

test "replacing a carried value replaces it in every unit" {
  two_kg = filled(product(), [("kind", "coat")]).enter(kg, :number(2)).record
  record = as_kind(as_kind(two_kg, "shirt").enter(grams, :number(2500)).record, "coat")
  expect record.get(kg) is none
  expect record.parked() == [Entry { field: grams, value: :number(2500) }]
}

test "a caller uses a field's own terms" {
  record = shirt("M", 2000, "3", "Yes")
  expect record.options("kind.shirt.size") == ["S", "M", "L", "XL"]
  expect after(record, [("kind.shirt.size", "Small")]) fails :misfit(_, :not_an_option)
  expect record.enter("kind.shirt.pack", :number(3)) fails :misfit(_, :wrong_type)
  expect record.enter("kind.shirt.gift", :flag(true)) fails :misfit(_, :wrong_type)
}
