// Checks that a call's time is in proportion to the size of the schema. Building the schema is the
// yardstick, so that the machine's speed doesn't matter.
import rekind { Description, Field, Record, Row, Schema, Table, Variant }

const size = 20_000

// A call usually takes a fraction of the time to build the schema. At this size, one that's
// quadratic takes 20 times as long or more.
const max_ratio = 4

fn names(prefix: Str) -> List<Text> { List.filled_by(size, n => "{prefix}{n}") }

// A choice of brands has a table for each category, of which only one applies at a time.
fn brands() -> Description {
  categories = names("c").map(name => Variant { name, fields: [Field.choice("line", ["a"])] })
  Description {
    fields: [Field.one_of("category", categories), Field.choice("brand", names("b"))],
    tables: List.filled_by(size, n => Table {
      field: "brand",
      depends_on: ["category.c{n}.line"],
      rows: [Row { when: ["a"], allow: ["b{n}"] }],
    }),
  }
}

// The best of three runs, since the machine may be busy.
fn time_of<E>(work: fn() fails E) -> Duration fails E {
  var best = 24h
  for _ in 0..3 {
    start = Clock.monotonic()
    work()
    best = min(best, Clock.monotonic() - start)
  }

  best
}

fn main() {
  description = brands()
  limit = time_of(() => { _ = Schema(description) }) * max_ratio
  record = Record(Schema(description)).switch("category", "c{size - 1}").record
  took = time_of(() => { _ = record.switch("category.c{size - 1}.line", "a") })
  if took > limit { panic("the switch took {took}, and the limit is {limit}") }
}
