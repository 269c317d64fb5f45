// Makes up descriptions, drafts and changes, and keeps a model in step with them. On the way, it
// checks that `Schema` refuses just the descriptions that the model does.
import random { Rng }
import rekind { Description, Entry, Field, Record, Row, Schema, Table, Translation, Value, Variant }
import ./model { Kind, Model, Plan }

// With so few names, a value often fits in another field.
pub const names: List<Text> = ["a", "b", "cc"]

pub const values: List<Value> = [
  :text("a"),
  :text("b"),
  :text("cc"),
  :text(""),
  :text("é"),
  :text("longer than any limit"),
  :text("2"),
  :text("02"),
  :text("-1"),
  :number(Int.min_value()),
  :number(-2),
  :number(0),
  :number(1),
  :number(2),
  :number(Int.max_value()),
  :flag(false),
  :flag(true),
]

pub fn pick<T: Copy>(edit rng: Rng, items: [T]) -> T { items[rng.below(items.size)] }

fn some_names(edit rng: Rng, from: [Text]) -> List<Text> { from.filter(_ => rng.below(3) > 0) }

// Gives the model the fields of one variant, or those at the top of the record.
fn make_plans(edit rng: Rng, edit model: Model, home: (Text, Text)?, depth: Int) {
  for number in 0..(if depth == 0 { 3 } else { rng.below(3) }) {
    name = "f{number}"
    path = if home is some((selector, variant)) { "{selector}.{variant}.{name}" } else { name }
    options = names.filter(option => option == names[number] or rng.below(3) > 0)
    limit = 1 + rng.below(2)
    roll = rng.below(if depth < 2 { 16 } else { 9 })
    kind: Kind = match roll {
      0 => :text(limit)
      1 => :number(limit - 1, limit)
      2 => :text(none)
      3 => :number(Int.min_value(), Int.max_value())
      4 => :flag
      else => :choice(options)
    }

    is_one_of = roll >= 9
    if is_one_of {
      for option in options { make_plans(edit rng, edit model, (path, option), depth + 1) }
    }

    model.plans[path] = Plan { kind, is_required: rng.below(4) > 0, home, group: path, is_one_of }
  }
}

// Describes the model's fields in one variant, or at the top of the record, with their marks.
fn fields_of(model: Model, home: (Text, Text)? = none) -> List<Field> {
  var fields = List<Field>()
  for path, plan in model.plans {
    if plan.home != home { continue }
    name = path.cut_last('.').1 else path
    field = match plan.kind {
      // A field with no limits is described with none, so that the defaults are tested too.
      :text(none) => Field.text(name)
      :number(min, _) if min == Int.min_value() => Field.number(name)
      :text(max_chars) => Field.text(name, max_chars)
      :number(min, max) => Field.number(name, min, max)
      :flag => Field.flag(name)
      :choice(options) if plan.is_one_of => Field.one_of(name, options.map(option => Variant {
        name: option,
        fields: fields_of(model, (path, option)),
      }))
      :choice(options) => Field.choice(name, options)
    }

    marked = if model.secret_fields.has(path) { field.secret() } else { field }
    fields.push(if plan.is_required { marked } else { marked.optional() })
  }

  fields
}

// Tries to make two fields equivalent, which the schema has to refuse just when the model does.
pub fn try_equivalence(edit rng: Rng, edit model: Model, edit description: Description) {
  pair = List.filled_by(2, _ => pick(edit rng, model.plans.keys()))
  merged = model.plans.keys().filter(path => pair.any(end => model.are_equivalent(path, end)))
  tried = Description { ..description, equivalences: description.equivalences + [pair] }
  if merged.any(a => merged.any(b => a != b and model.can_have_both(a, b))) {
    expect Schema(tried) fails :active_together(_, _)
    return
  }

  description = tried
  for path in merged { model.plans[path].group = merged[0] }
}

// Tries to add a table, which the schema has to refuse just when the model does.
fn try_table(edit rng: Rng, edit model: Model, edit description: Description) {
  choices = model.plans.filter_map((path, plan) => if plan.kind is :choice(options) {
    (path, options)
  } else {
    none
  })

  if choices.is_empty() { return }
  (field, options) = pick(edit rng, choices)
  parents = List.filled_by(pick(edit rng, [0, 1, 1, 1, 2, 2, 2, 3]), _ => pick(edit rng, choices))
  rows = List.filled_by(max(1, 4 * parents.size), _ => Row {
    when: parents.map(parent => pick(edit rng, parent.1)),
    allow: some_names(edit rng, options),
  })

  tried = Description {
    ..description,
    tables: description.tables
      + [Table { field, depends_on: parents.map(parent => parent.0), rows }],
  }

  joined = parents.map(parent => parent.0) + [field]
  if joined.any(a => joined.any(b => not model.can_have_both(a, b))) {
    expect Schema(tried) fails :never_applies(blamed) and blamed == field
    return
  }

  if parents.any(parent => model.descends_from(parent.0, field)) {
    // Each field that's blamed is on a way from the new table back to its own field.
    expect Schema(tried) fails :cycle(blamed)
      and blamed.has(field)
      and blamed.all(
        path => model.descends_from(path, field)
          and parents.any(parent => model.descends_from(parent.0, path))
      )
    return
  }

  expect Schema(tried) succeeds
  description = tried
  model.tables = tried.tables
}

// What an option may be given as its meaning.
const meanings: List<Value> = [
  :text("a"),
  :text("b"),
  :text("2"),
  :number(1),
  :number(2),
  :flag(true),
]

// Gives most fields a new translation or none, unless the schema has to refuse it.
pub fn translate(edit rng: Rng, edit model: Model, edit description: Description) {
  for path in model.plans.keys() {
    if rng.below(4) == 0 { continue }
    model.plans[path].translation = match copy model.plans[path].kind {
      _ if rng.below(4) == 0 => none
      :text(_) | :number(_, _) => :unit(path, pick(edit rng, [1, 1, 2, 2, 3, Int.max_value()]))
      :choice(options) => try_words(edit rng, description, path, options)
      :flag => none
    }
  }

  description.translations = model.plans.filter_map((_, plan) => plan.translation)
}

fn try_words(edit rng: Rng, description: Description, path: Str, options: [Text]) -> Translation? {
  listed =
    Map.of_pairs(some_names(edit rng, options).map(option => (option, pick(edit rng, meanings))))
  translation = Translation.words(path, listed)
  if Set.of(options.map(option => listed.get(option) else Value.text(option))).size
      == options.size {
    return translation
  }

  expect Schema(Description { ..description, translations: [translation] }) fails :same_meaning(
    blamed, _, _,
  ) and blamed == path
  none
}

pub fn make_description(edit rng: Rng, edit model: Model, equivalence_tries: Int) -> Description {
  make_plans(edit rng, edit model, none, 0)
  var description = Description { fields: fields_of(model) }
  for _ in 0..equivalence_tries { try_equivalence(edit rng, edit model, edit description) }
  for _ in 0..6 { try_table(edit rng, edit model, edit description) }
  description
}

// Each test runs both with translations and without.
pub fn make_schema(edit rng: Rng, edit model: Model) -> Schema {
  var description = make_description(edit rng, edit model, 60)
  if each(false, true) { translate(edit rng, edit model, edit description) }
  Schema(description)
}

// Returns a schema with no secret field, and the same one with some of its texts and numbers
// marked. Each try marks one field alone, and then with the equivalents that can be marked. The
// schema has to refuse those just when they leave one out.
pub fn make_twins(edit rng: Rng, edit model: Model) -> (Schema, Schema) {
  equivalence_tries = pick(edit rng, [15, 60])
  var description = make_description(edit rng, edit model, equivalence_tries)
  if each(false, true) { translate(edit rng, edit model, edit description) }
  markable = model.plans.keys().filter(path => model.plans[path].kind is :text(_) | :number(_, _))
  for path in markable {
    if rng.below(3) == 0 { continue }
    for marked in [[path], markable.filter(other => model.are_equivalent(path, other))] {
      tried = Model { ..model, secret_fields: model.secret_fields.union(Set.of(marked)) }
      left_out =
        model.plans.keys().filter(other => tried.is_secret(other) != tried.secret_fields.has(other))
      if left_out.is_empty() {
        model = tried
      } else {
        mixed = Description { ..description, fields: fields_of(tried) }
        expect Schema(mixed) fails :unmarked_equivalent(secret, unmarked)
          and tried.secret_fields.has(secret)
          and left_out.has(unmarked)
          and model.are_equivalent(secret, unmarked)
      }
    }
  }

  (Schema(description), Schema(Description { ..description, fields: fields_of(model) }))
}

// Resumes a made-up draft, and gives the model the same entries. Many made-up values are obsolete,
// and would leave little else. So those that don't suit their own field are often put first.
pub fn make_record(
  edit rng: Rng,
  edit model: Model,
  schema: Schema,
  per_field: Int = 20,
) -> Record {
  paths = model.plans.keys()
  var draft = List.filled_by(rng.below(per_field * paths.size), _ => Entry {
    field: pick(edit rng, paths),
    value: pick(edit rng, values),
  })

  if rng.below(4) > 0 {
    draft.sort_by(entry => model.misfit_alone(entry.field, entry.value) is none)
  }

  model.log = draft.filter(entry => entry.value != :text(""))
  model.resume()
  Record.from_draft(schema, draft)
}

// Enters a value, or clears the field if there's none.
pub data Change { field: Text, value: Value? }

// Draws a change that the model accepts. About one in `blank_odds` is a clear or an empty text.
pub fn draw_change(edit rng: Rng, record: Record, model: Model, blank_odds: Int) -> Change {
  field = pick(edit rng, record.fields())
  accepted = values.filter(value => model.accepts(field, value))
  if accepted.is_empty() or rng.below(blank_odds) == 0 {
    Change { field, value: pick(edit rng, [none, some(Value.text(""))]) }
  } else {
    Change { field, value: pick(edit rng, accepted) }
  }
}
