// Runs a catalog with 5,000 categories of 20 fields, each equivalent to one in every other
// category, and a chain of 5,000 choices that each depend on the next.
import rekind { Description, Field, Record, Row, Schema, Table, Variant }

const size = 5000
const fields_per_category = 20

fn check(is_right: Bool, what: Str) {
  if not is_right { panic("wrong: {what}") }
}

fn catalog() {
  fields = List.filled_by(fields_per_category, n => Field.text("f{n}"))
  categories =
    List.filled_by(size, n => Variant { name: "c{n}", fields: fields + [Field.text("own")] })
  equivalences =
    List.filled_by(fields_per_category, f => List.filled_by(size, n => "category.c{n}.f{f}"))
  schema = Schema(Description { fields: [Field.one_of("category", categories)], equivalences })

  var record = Record(schema).switch("category", "c0").record
  for field in record.needed() { record = record.enter(field, :text("x")).record }
  first = record.values()

  for n in 1..size by 50 {
    outcome = record.switch("category", "c{n}")
    check(
      outcome.losses.size == 1 and outcome.needed == ["category.c{n}.own"],
      "the switch to c{n}",
    )
    record = outcome.record.enter("category.c{n}.own", :text("y")).record
  }

  check(record.switch("category", "c0").record.values() == first, "the switch back to c0")
}

fn chain() {
  rows: List<Row> = [Row { when: ["a"], allow: ["a"] }, Row { when: ["b"], allow: ["b"] }]
  schema = Schema(Description {
    fields: List.filled_by(size, n => Field.choice("f{n}", ["a", "b"])),
    tables: List.filled_by(size - 1, n => Table { field: "f{n}", depends_on: ["f{n + 1}"], rows }),
  })

  record =
    Record.load(schema, Map.of_pairs(List.filled_by(size, n => ("f{n}", rekind.Value.text("a")))))
  outcome = record.switch("f{size - 1}", "b")
  check(outcome.losses.size == size - 1, "the chain's losses")
  check(
    outcome.record.switch("f{size - 1}", "a").record.values() == record.values(),
    "the chain's return",
  )
}

fn main() {
  catalog()
  chain()
}
