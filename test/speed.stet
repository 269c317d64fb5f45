// Checks that each call's time is in proportion to the size of the schema, whatever its shape.
// Building the schema is the yardstick, so that the machine's speed doesn't matter.
import rekind { Description, Entry, Field, Record, Row, Schema, Table, Translation, Value, Variant }

const size = 20_000

// A call usually takes a fraction of the time to build the schema. At this size, one that's
// quadratic takes 20 times as long or more.
const max_ratio = 4

fn names(prefix: Str) -> List<Text> { List.filled_by(size, n => "{prefix}{n}") }

fn entry(field: Str, option: Str) -> Entry { Entry { field, value: :text(option) } }

// A description that's large in some way, and a draft of it. Each has a choice named `brand`.
data Shape { name: Text, description: Description, draft: List<Entry> }

// The brand has a table for each category, of which only one applies at a time.
fn table_for_each_category() -> Shape {
  categories = names("c").map(name => Variant { name, fields: [Field.choice("line", ["a"])] })
  description = Description {
    fields: [Field.one_of("category", categories), Field.choice("brand", names("b"))],
    tables: List.filled_by(size, n => Table {
      field: "brand",
      depends_on: ["category.c{n}.line"],
      rows: [Row { when: ["a"], allow: ["b{n}"] }],
    }),
  }

  Shape {
    name: "a table for each category",
    description,
    draft: [entry("category", "c{size - 1}"), entry("category.c{size - 1}.line", "a")],
  }
}

// The same, with every other category's brand parked.
fn many_parked_values() -> Shape {
  shape = table_for_each_category()
  parked = List.filled_by(size - 1, n => entry("brand", "b{n}"))
  Shape { ..shape, name: "many parked values", draft: shape.draft + parked }
}

// Every table but the last is waiting for a choice, and the last allows nothing.
fn many_waiting_tables() -> Shape {
  description = Description {
    fields: names("f").map(name => Field.choice(name, ["a"])) + [Field.choice("brand", names("b"))],
    tables: names("f").map(name => Table { field: "brand", depends_on: [name], rows: [] }),
  }

  Shape { name: "many waiting tables", description, draft: [entry("f{size - 1}", "a")] }
}

fn one_long_table() -> Shape {
  rows = List.filled_by(size, n => Row { when: ["c{n}"], allow: ["b{n}"] })
  description = Description {
    fields: [Field.choice("category", names("c")), Field.choice("brand", names("b"))],
    tables: [Table { field: "brand", depends_on: ["category"], rows }],
  }

  Shape { name: "one long table", description, draft: [entry("category", "c{size - 1}")] }
}

// The brand rests on a chain of choices, which are all made.
fn one_long_chain() -> Shape {
  paths = names("f") + ["brand"]
  rows: List<Row> = [Row { when: ["a"], allow: ["a"] }]
  description = Description {
    fields: paths.map(path => Field.choice(path, ["a"])),
    tables: List.filled_by(size, n => Table { field: paths[n + 1], depends_on: [paths[n]], rows }),
  }

  Shape { name: "one long chain", description, draft: paths.map(path => entry(path, "a")) }
}

// The brand waits for a chain of optional choices, which each wait for the two before them.
fn one_waiting_chain() -> Shape {
  paths = names("f") + ["brand"]
  description = Description {
    fields: names("f").map(name => Field.choice(name, ["a"]).optional())
      + [Field.choice("brand", ["a"])],
    tables: List.filled_by(size - 1, n => Table {
      field: paths[n + 2],
      depends_on: [paths[n], paths[n + 1]],
      rows: [Row { when: ["a", "a"], allow: ["a"] }],
    }),
  }

  Shape { name: "one waiting chain", description, draft: [entry("f0", "a")] }
}

// Two brands number their lines in opposite orders. Every line of the first has been entered, and
// the second allows none.
fn many_words() -> Shape {
  variants = ["a", "b"].map(name => Variant { name, fields: [Field.choice("line", names("l"))] })
  description = Description {
    fields: [Field.one_of("brand", variants)],
    equivalences: [["brand.a.line", "brand.b.line"]],
    tables: [Table { field: "brand.b.line", depends_on: [], rows: [] }],
    translations: [
      :words("brand.a.line", Map.of_pairs(List.filled_by(size, n => ("l{n}", Value.number(n))))),
      :words(
        "brand.b.line",
        Map.of_pairs(List.filled_by(size, n => ("l{n}", Value.number(size - n)))),
      ),
    ],
  }

  Shape {
    name: "many words",
    description,
    draft: [entry("brand", "b")] + names("l").map(line => entry("brand.a.line", line)),
  }
}

// Entering the draft's first value switches the brand, and translates every field.
fn many_units() -> Shape {
  description = Description {
    fields: [
      Field.one_of("brand", [
        Variant { name: "a", fields: names("f").map(name => Field.text(name)) },
        Variant { name: "b", fields: names("f").map(name => Field.number(name)) },
      ]),
    ],
    equivalences: List.filled_by(size, n => ["brand.a.f{n}", "brand.b.f{n}"]),
    translations: names("brand.a.f").map(path => Translation.unit(path, 1000)),
  }

  Shape {
    name: "many units",
    description,
    draft: [entry("brand", "b"), entry("brand", "a")]
      + names("brand.a.f").map(path => entry(path, "7")),
  }
}

// Every brand has the same two fields, and both were filled in under each. The pins are secret, and
// the codes aren't.
fn many_secrets() -> Shape {
  variants = List.filled_by(size, n => Variant {
    name: "c{n}",
    fields: [Field.number("pin").secret(), Field.text("code")],
  })

  description = Description {
    fields: [Field.one_of("brand", variants)],
    equivalences: ["pin", "code"].map(name => List.filled_by(size, n => "brand.c{n}.{name}")),
  }

  Shape {
    name: "many secrets",
    description,
    draft: [entry("brand", "c0")]
      + List.filled_by(size, n => Entry { field: "brand.c{n}.pin", value: :number(n) })
      + List.filled_by(size, n => entry("brand.c{n}.code", "{n}")),
  }
}

// Every brand has a number, a text and a choice, with a few different limits among them. Each was
// drafted with a value that no brand takes now.
fn many_obsolete_values() -> Shape {
  variants = List.filled_by(size, n => Variant {
    name: "c{n}",
    fields: [
      Field.number("count", max: n % 3),
      Field.text("code", n % 3),
      Field.choice("line", ["l{n}"]),
    ],
  })

  description = Description {
    fields: [Field.one_of("brand", variants)],
    equivalences: ["count", "code", "line"].map(
      name => List.filled_by(size, n => "brand.c{n}.{name}")
    ),
  }

  Shape {
    name: "many obsolete values",
    description,
    draft: [entry("brand", "c0")]
      + List.filled_by(size, n => Entry { field: "brand.c{n}.count", value: :number(n + 3) })
      + List.filled_by(size, n => entry("brand.c{n}.code", "old{n}"))
      + List.filled_by(size, n => entry("brand.c{n}.line", "old{n}")),
  }
}

// The best of three runs, since the machine may be busy.
fn time_of<E>(work: fn() fails E) -> Duration fails E {
  var best = 24h
  for _ in 0..3 {
    start = Clock.monotonic()
    work()
    best = min(best, Clock.monotonic() - start)
  }

  best
}

// Returns a line for each call that's too slow.
fn slow_calls(shape: Shape) -> List<Text> {
  limit = time_of(() => { _ = Schema(shape.description) }) * max_ratio
  schema = Schema(shape.description)
  record = Record.from_draft(schema, shape.draft)
  first = shape.draft[0]
  times = [
    ("from_draft", time_of(() => { _ = Record.from_draft(schema, record.draft()) })),
    ("load", time_of(() => { _ = Record.load(schema, record.values()) })),
    ("enter", time_of(() => { _ = record.enter(first.field, first.value) })),
    ("clear", time_of(() => { _ = record.clear("brand") })),
    ("options", time_of(() => { _ = record.options("brand") })),
    ("parked", time_of(() => { _ = record.parked() })),
  ]

  times
    .filter(((_, took)) => took > limit)
    .map(((call, took)) => "with {shape.name}, {call} took {took}, and the limit is {limit}")
}

// Enters a text as a form does, at each keystroke.
fn time_to_type(field: Field) -> Duration {
  schema = Schema(Description { fields: [field] })
  time_of(() => {
    var record = Record(schema)
    for count in 1..=4000 {
      record = record.enter("text", :text("x".repeat(count))).record
    }
  })
}

// Here the yardstick is the same field without the mark.
fn slow_typing() -> List<Text> {
  limit = time_to_type(Field.text("text")) * max_ratio
  took = time_to_type(Field.text("text").secret())
  if took > limit { ["typing a secret took {took}, and the limit is {limit}"] } else { [] }
}

fn main() -> u8 {
  shapes = [
    table_for_each_category(),
    many_parked_values(),
    many_waiting_tables(),
    one_long_table(),
    one_long_chain(),
    one_waiting_chain(),
    many_words(),
    many_units(),
    many_secrets(),
    many_obsolete_values(),
  ]
  slow = shapes.flat_map(shape => slow_calls(shape)) + slow_typing()
  for line in slow { Console.print(line) }
  if slow.is_empty() { 0 } else { 1 }
}
