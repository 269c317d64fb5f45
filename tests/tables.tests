// Choices that depend on other choices.
import rekind { Description, Field, Loss, Record, Table, Variant }
import ./helpers { after, filled, row, shown, words }
import ./samples { address, austin }

test "a change clears the whole chain of choices that depended on it" {
  outcome = austin().switch("country", "AU")
  expect shown(outcome.record) == "country=AU"
  expect outcome.needed == ["region", "city"]
  expect outcome.losses == [
    Loss {
      field: "region",
      value: :text("TX"),
      reason: :misfit("region", :ruled_out(["country"])),
    },
    Loss {
      field: "city",
      value: :text("Austin"),
      reason: :misfit("city", :ruled_out(["country", "region"])),
    },
  ]
}

test "a choice that still makes sense is kept" {
  seattle = address([("country", "US"), ("region", "WA"), ("city", "Seattle")])
  expect shown(seattle.switch("country", "AU").record) == "country=AU region=WA"
}

test "cleared choices return with the choice that allowed them" {
  away = each(
    austin().switch("country", "AU").record,
    austin().clear("country").record,
    after(austin(), [("country", "AU"), ("region", "NSW"), ("city", "Sydney")]),
  )

  expect away.switch("country", "US").record.values() == austin().values()
}

test "a cleared choice doesn't overwrite one that was made since" {
  record = after(austin(), [("country", "AU"), ("region", "WA"), ("country", "US")])
  expect shown(record) == "country=US region=WA"
}

test "only what the table allows is offered or accepted" {
  expect austin().options("region") == ["TX", "WA"]
  expect austin().switch("region", "NSW") fails :misfit("region", :ruled_out(["country"]))
}

test "choices that are moved ahead of a field come in the order that its table lists them" {
  description = Description {
    fields: words("depot country size").map(name => Field.choice(name, ["a"])),
    tables: [Table { field: "depot", depends_on: ["size", "country"], rows: [] }],
  }

  expect filled(description, []).fields() == ["size", "country", "depot"]
}

// Lithium cells can't go by air, and nor can anything that's going next door.
fn parcel(texts: [(Str, Str)]) -> Record {
  battery = Variant { name: "battery", fields: [Field.choice("cell", words("alkaline lithium"))] }
  air = Variant { name: "air", fields: [Field.text("flight")] }
  description = Description {
    fields: [
      Field.choice("to", words("near far")),
      Field.one_of("goods", [battery, Variant { name: "book" }]),
      Field.one_of("by", [air, Variant { name: "road" }]),
    ],
    tables: [
      Table {
        field: "by",
        depends_on: ["goods.battery.cell"],
        rows: [row("alkaline", "air road"), row("lithium", "road")],
      },
      Table {
        field: "by",
        depends_on: ["to"],
        rows: [row("near", "road"), row("far", "air road")],
      },
    ],
  }

  filled(description, texts)
}

test "a table applies only while the fields that it depends on are in the record" {
  expect parcel([("to", "far"), ("goods", "book")]).options("by") == ["air", "road"]
  expect parcel([("to", "far"), ("goods", "battery")]).options("by").is_empty()
}

test "every table on a field has to allow its choice" {
  record = parcel([("to", "near"), ("goods", "battery"), ("goods.battery.cell", "alkaline")])
  expect record.options("by") == ["road"]
}

test "a variant that's ruled out takes its fields with it" {
  record = parcel([
    ("to", "far"),
    ("goods", "battery"),
    ("goods.battery.cell", "alkaline"),
    ("by", "air"),
    ("by.air.flight", "QF1"),
  ])

  outcome = record.switch("goods.battery.cell", "lithium")
  expect outcome.losses.map(loss => loss.field) == ["by", "by.air.flight"]
  expect outcome.needed == ["by"]
  expect outcome.record.switch("goods.battery.cell", "alkaline").record.values() == record.values()
}

test "if a returning choice rules out a later one, that one is parked and listed" {
  record = parcel([
    ("to", "far"),
    ("goods", "battery"),
    ("goods.battery.cell", "lithium"),
    ("goods", "book"),
    ("by", "air"),
  ])

  outcome = record.switch("goods", "battery")
  expect outcome.losses.map(loss => (loss.field, loss.value)) == [("by", :text("air"))]
  expect outcome.record.switch("goods.battery.cell", "alkaline").record.get("by") == :text("air")
}

test "a variant that returns can bring a table that rules out a later entry" {
  cordless = Variant { name: "cordless", fields: [Field.choice("cell", ["lithium"])] }
  drill = Variant {
    name: "drill",
    fields: [Field.one_of("power", [cordless, Variant { name: "mains" }])],
  }

  cell = "goods.drill.power.cordless.cell"
  description = Description {
    fields: [
      Field.one_of("goods", [drill, Variant { name: "book" }]),
      Field.choice("by", words("air road")),
    ],
    tables: [Table { field: "by", depends_on: [cell], rows: [row("lithium", "road")] }],
  }

  fresh = filled(description, [("goods", "book"), ("by", "air")])
  expect fresh.switch("goods", "drill").losses.is_empty()

  record = filled(description, [
    ("goods", "drill"),
    ("goods.drill.power", "cordless"),
    (cell, "lithium"),
    ("goods", "book"),
    ("by", "air"),
  ])
  expect record.switch("goods", "drill").losses.map(loss => loss.field) == ["by"]
}
