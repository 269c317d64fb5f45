// The words of each loss, refusal and flaw.
import rekind { Description, Field, Flaw, Loss, Refusal, Schema, Table, Translated, Variant }
import ./helpers { row }

test "a loss names both fields when a value can't be carried" {
  misfit = Loss { field: "a", value: :number(12), reason: :misfit("b", :too_large(9)) }
  older = Loss { field: "a", value: :flag(true), reason: :newer_entry("b") }
  expect "{misfit}" == "a (12) can't go in b, as it is more than 9"
  expect "{older}" == "a (true) gives way to a value that was entered later for b"
}

test "a loss with no exact translation names the target" {
  loss = Loss { field: "grams", value: :number(2500), reason: :no_exact_translation("kg") }
  expect "{loss}" == "grams (2500) has no exact translation for kg"
}

test "a translated value is shown with both fields and both values" {
  item = Translated { field: "grams", value: :number(2000), target: "kg", new_value: :number(2) }
  expect "{item}" == "grams (2000) becomes kg (2)"
}

test "a refusal says what's wrong, without the value that was typed" {
  expect "{Refusal.misfit("a", :too_long(1))}" == "the value for a is longer than 1 character"
  expect "{Refusal.misfit("a", :ruled_out(["b", "c"]))}"
    == "the value for a isn't offered for this b and c"
  expect "{Refusal.inactive_field("a")}" == "a is in a variant that isn't chosen"
}

test "a flaw names the fields at fault" {
  expect "{Flaw.cycle(["a", "b"])}" == "these fields depend on each other: a, b"
  expect "{Flaw.unknown_option("a", "z")}" == "a has no option z"
  expect "{Flaw.empty_option("a")}" == "a has an option whose name is empty"
  expect "{Flaw.unsuited_secret("a")}" == "a is secret, but isn't a text or a number"
  expect "{Flaw.unmarked_equivalent("a", "b")}" == "a is secret, but its equivalent b isn't"
}

fn flaw_in(
  take fields: List<Field>,
  take equivalences: List<List<Text>> = [],
  take tables: List<Table> = [],
) -> Text {
  _ = Schema(Description { fields, equivalences, tables }) catch flaw { return "{flaw}" }
  "no flaw"
}

fn choice(name: Str) -> Field { Field.choice(name, ["x"]) }

test "a flaw in a field or an equivalence says what's wrong" {
  expect flaw_in([Field.text("a"), Field.flag("a")]) == "a is described twice"
  expect flaw_in([Field.number("a", min: 2, max: 1)]) == "no value could ever fit in a"
  expect flaw_in([Field.text("a")], [["a", "z"]]) == "there's no field z"
}

test "equivalents that a record could have at once are blamed before a missing mark" {
  expect flaw_in([Field.text("a").secret(), Field.text("b")], [["a", "b"]])
    == "a and b are equivalent, but a record could have both at once"
}

test "a flaw in a table says what's wrong" {
  b_on_a = Table { field: "b", depends_on: ["a"], rows: [] }
  expect flaw_in([Field.text("a"), choice("b")], tables: [b_on_a])
    == "a is in a table, but isn't a choice"
  expect flaw_in([choice("a"), choice("b")], tables: [Table { ..b_on_a, rows: [row("x x", "x")] }])
    == `the row ["x", "x"] for b needs one option for each dependency`

  k = Field.one_of("k", [
    Variant { name: "x", fields: [choice("a")] },
    Variant { name: "y", fields: [choice("b")] },
  ])
  expect flaw_in([k], tables: [Table { field: "k.x.a", depends_on: ["k.y.b"], rows: [] }])
    == "no record could have k.x.a and all that its table depends on"
}

test "a flaw in a translation names its field" {
  expect "{Flaw.unsuited_translation("a")}" == "the translation for a doesn't suit its kind"
  expect "{Flaw.second_translation("a")}" == "a has more than one translation"
  expect "{Flaw.unit_below_one("a")}" == "the unit of a is less than 1"
  expect "{Flaw.empty_meaning("a", "x")}" == "the option x of a means an empty text"
  expect "{Flaw.same_meaning("a", "x", "y")}" == "the options x and y of a mean the same"
}

test "a table that depends on nothing names no choice" {
  expect "{Refusal.misfit("a", :ruled_out([]))}" == "the value for a isn't offered"
}
