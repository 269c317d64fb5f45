// What happens today in the cases that NOTES.md puts to the owner. An answer may change these.
import rekind { Description, Field, Record, Schema, Table, Variant }
import ./samples { after, filled, payment, row, shown, words }

test "a variant that returns can bring a table that rules out a later entry" {
  cordless = Variant { name: "cordless", fields: [Field.choice("cell", ["lithium"])] }
  drill = Variant {
    name: "drill",
    fields: [Field.one_of("power", [cordless, Variant { name: "mains" }])],
  }

  cell = "goods.drill.power.cordless.cell"
  description = Description {
    fields: [
      Field.one_of("goods", [drill, Variant { name: "book" }]),
      Field.choice("by", words("air road")),
    ],
    tables: [Table { field: "by", depends_on: [cell], rows: [row("lithium", "road")] }],
  }

  fresh = filled(description, [("goods", "book"), ("by", "air")])
  expect fresh.switch("goods", "drill").losses.is_empty()

  record = filled(description, [
    ("goods", "drill"),
    ("goods.drill.power", "cordless"),
    (cell, "lithium"),
    ("goods", "book"),
    ("by", "air"),
  ])
  expect record.switch("goods", "drill").losses.map(loss => loss.field) == ["by"]
}

test "a required choice is needed while it waits for an optional one, which isn't" {
  description = Description {
    fields: [Field.choice("country", ["US"]).optional(), Field.choice("region", ["TX"])],
    tables: [Table { field: "region", depends_on: ["country"], rows: [row("US", "TX")] }],
  }

  record = filled(description, [])
  expect record.needed() == ["region"] and record.options("region").is_empty()
}
