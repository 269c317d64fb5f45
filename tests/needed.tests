// Which fields the user still has to fill in.
import rekind { Description, Field, Table, Variant }
import ./helpers { filled, row, words }
import ./samples { address, austin, paid_by_card }

test "an optional field that nothing waits for isn't needed" {
  expect paid_by_card().get("method.card.remember") is none
  expect paid_by_card().needed().is_empty()
}

test "a choice that's waiting for another has no options, but is needed" {
  expect address([]).options("region").is_empty()
  expect address([]).switch("region", "TX") fails :misfit("region", :ruled_out(_))
  expect address([]).needed() == ["country", "region", "city"]
}

test "a choice that's left with no options isn't needed, and nor are those that depend on it" {
  expect austin().switch("country", "SG").needed.is_empty()
}

test "a choice isn't needed if one of its dependencies has no options, though another is waiting" {
  description = Description {
    fields: ["country", "region", "size", "depot"].map(name => Field.choice(name, ["a"])),
    tables: [
      Table { field: "region", depends_on: ["country"], rows: [] },
      Table { field: "depot", depends_on: ["region", "size"], rows: [row("a a", "a")] },
    ],
  }

  expect filled(description, []).needed() == ["country", "region", "size", "depot"]
  expect filled(description, [("country", "a")]).needed() == ["size"]
}

// Only a plane reaches the island, lithium can't fly, and a pickup has no carrier.
fn island_parcel() -> Description {
  Description {
    fields: [
      Field.choice("to", words("island mainland pickup")),
      Field.choice("cell", words("lithium none")),
      Field.choice("by", words("air road")),
    ],
    tables: [
      Table {
        field: "by",
        depends_on: ["to"],
        rows: [row("island", "air"), row("mainland", "air road")],
      },
      Table {
        field: "by",
        depends_on: ["cell"],
        rows: [row("lithium", "road"), row("none", "air road")],
      },
    ],
  }
}

test "a choice is needed when its tables each offer something, but agree on nothing" {
  record = filled(island_parcel(), [("to", "island"), ("cell", "lithium")])
  expect record.needed() == ["by"] and record.options("by").is_empty()
}

test "a choice is let off when one table leaves it nothing, even while another is waiting" {
  expect filled(island_parcel(), [("to", "pickup"), ("cell", "lithium")]).needed().is_empty()
  expect filled(island_parcel(), [("to", "pickup")]).needed() == ["cell"]
}

test "a row that allows nothing lets a choice off, as a missing row does" {
  var description = island_parcel()
  description.tables[0].rows.push(row("pickup", ""))
  expect filled(description, [("to", "pickup")]).needed() == ["cell"]
}

test "an optional choice whose tables disagree is needed if a required one waits for it" {
  var description = island_parcel()
  description.fields[2] = description.fields[2].optional()
  description.fields.push(Field.choice("service", words("express standard")))
  description.tables.push(Table {
    field: "service",
    depends_on: ["by"],
    rows: [row("air", "express"), row("road", "standard")],
  })

  expect filled(description, [("to", "island"), ("cell", "lithium")]).needed() == ["by", "service"]
  expect filled(description, [("to", "pickup"), ("cell", "lithium")]).needed().is_empty()
}

// Only the city is required.
fn city_form() -> Description {
  Description {
    fields: [
      Field.choice("country", words("US SG")).optional(),
      Field.choice("region", ["TX"]).optional(),
      Field.choice("city", ["Austin"]),
    ],
    tables: [
      Table { field: "region", depends_on: ["country"], rows: [row("US", "TX")] },
      Table { field: "city", depends_on: ["region"], rows: [row("TX", "Austin")] },
    ],
  }
}

test "the choices that a needed one waits for are needed, all the way up" {
  expect filled(city_form(), []).needed() == ["country", "region", "city"]
  expect filled(city_form(), [("country", "US")]).needed() == ["region", "city"]
  expect filled(city_form(), [("country", "SG")]).needed().is_empty()
}

test "a choice isn't needed if only optional ones wait for it" {
  var description = city_form()
  description.fields[2] = description.fields[2].optional()
  expect filled(description, []).needed().is_empty()
}

test "a choice that several wait for is listed once, in the order of the fields" {
  var description = city_form()
  description.fields.reverse()
  description.tables.push(Table {
    field: "city",
    depends_on: ["region", "country"],
    rows: [row("TX US", "Austin")],
  })

  expect filled(description, []).needed() == ["country", "region", "city"]
}

test "nothing waits for a choice through a table that doesn't apply" {
  battery = Variant { name: "battery", fields: [Field.choice("cell", ["lithium"]).optional()] }
  description = Description {
    fields: [
      Field.choice("to", ["island"]).optional(),
      Field.one_of("goods", [battery]).optional(),
      Field.choice("by", ["sea"]),
    ],
    tables: [
      Table {
        field: "by",
        depends_on: ["to", "goods.battery.cell"],
        rows: [row("island lithium", "sea")],
      },
    ],
  }

  expect filled(description, []).needed() == ["by"]
  expect filled(description, [("goods", "battery")]).needed() == ["to", "goods.battery.cell", "by"]
}
