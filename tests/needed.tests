import rekind { Description, Field, Table }
import ./samples { filled, row, words }

// Only a plane reaches the island, lithium can't fly, and a pickup has no carrier.
fn parcel() -> Description {
  Description {
    fields: [
      Field.choice("to", words("island mainland pickup")),
      Field.choice("cell", words("lithium none")),
      Field.choice("by", words("air road")),
    ],
    tables: [
      Table {
        field: "by",
        depends_on: ["to"],
        rows: [row("island", "air"), row("mainland", "air road")],
      },
      Table {
        field: "by",
        depends_on: ["cell"],
        rows: [row("lithium", "road"), row("none", "air road")],
      },
    ],
  }
}

test "a choice is needed when its tables each offer something, but agree on nothing" {
  record = filled(parcel(), [("to", "island"), ("cell", "lithium")])
  expect record.needed() == ["by"] and record.options("by").is_empty()
}

test "a choice is let off when one table leaves it nothing, even while another is waiting" {
  expect filled(parcel(), [("to", "pickup"), ("cell", "lithium")]).needed().is_empty()
  expect filled(parcel(), [("to", "pickup")]).needed() == ["cell"]
}

test "a row that allows nothing lets a choice off, as a missing row does" {
  var description = parcel()
  description.tables[0].rows.push(row("pickup", ""))
  expect filled(description, [("to", "pickup")]).needed() == ["cell"]
}
