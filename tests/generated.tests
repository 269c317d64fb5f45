// Makes up descriptions, changes their records at random, and checks every rule after each change.
import random { Rng }
import rekind {
  Description, Entry, Field, Outcome, Record, Row, Schema, Table, Translated, Translation, Value,
  Variant,
}
import ./helpers { active }
import ./model { Kind, Model, Plan }

// With so few names, a value often fits in another field.
const names: List<Text> = ["a", "b", "cc"]

const values: List<Value> = [
  :text("a"),
  :text("b"),
  :text("cc"),
  :text(""),
  :text("é"),
  :text("longer than any limit"),
  :text("2"),
  :text("02"),
  :text("-1"),
  :number(Int.min_value()),
  :number(-2),
  :number(0),
  :number(1),
  :number(2),
  :number(Int.max_value()),
  :flag(false),
  :flag(true),
]

fn pick<T: Copy>(edit rng: Rng, items: [T]) -> T { items[rng.below(items.size)] }

fn some_names(edit rng: Rng, from: [Text]) -> List<Text> { from.filter(_ => rng.below(3) > 0) }

// Gives the model the fields of one variant, or those at the top of the record.
fn make_plans(edit rng: Rng, edit model: Model, home: (Text, Text)?, depth: Int) {
  for number in 0..(if depth == 0 { 3 } else { rng.below(3) }) {
    name = "f{number}"
    path = if home is some((selector, variant)) { "{selector}.{variant}.{name}" } else { name }
    options = names.filter(option => option == names[number] or rng.below(3) > 0)
    limit = 1 + rng.below(2)
    roll = rng.below(if depth < 2 { 16 } else { 9 })
    kind: Kind = match roll {
      0 => :text(limit)
      1 => :number(limit - 1, limit)
      2 => :text(none)
      3 => :number(Int.min_value(), Int.max_value())
      4 => :flag
      else => :choice(options)
    }

    is_one_of = roll >= 9
    if is_one_of {
      for option in options { make_plans(edit rng, edit model, (path, option), depth + 1) }
    }

    model.plans[path] = Plan { kind, is_required: rng.below(4) > 0, home, group: path, is_one_of }
  }
}

// Describes the model's fields in one variant, or at the top of the record, with their marks.
fn fields_of(model: Model, home: (Text, Text)? = none) -> List<Field> {
  var fields = List<Field>()
  for path, plan in model.plans {
    if plan.home != home { continue }
    name = path.cut_last('.').1 else path
    field = match plan.kind {
      // A field with no limits is described with none, so that the defaults are tested too.
      :text(none) => Field.text(name)
      :number(min, _) if min == Int.min_value() => Field.number(name)
      :text(max_chars) => Field.text(name, max_chars)
      :number(min, max) => Field.number(name, min, max)
      :flag => Field.flag(name)
      :choice(options) if plan.is_one_of => Field.one_of(name, options.map(option => Variant {
        name: option,
        fields: fields_of(model, (path, option)),
      }))
      :choice(options) => Field.choice(name, options)
    }

    marked = if model.secret_fields.has(path) { field.secret() } else { field }
    fields.push(if plan.is_required { marked } else { marked.optional() })
  }

  fields
}

// Tries to make two fields equivalent, which the schema has to refuse just when the model does.
fn try_equivalence(edit rng: Rng, edit model: Model, edit description: Description) {
  pair = List.filled_by(2, _ => pick(edit rng, model.plans.keys()))
  merged = model.plans.keys().filter(path => pair.any(end => model.are_equivalent(path, end)))
  tried = Description { ..description, equivalences: description.equivalences + [pair] }
  if merged.any(a => merged.any(b => a != b and model.can_have_both(a, b))) {
    expect Schema(tried) fails :active_together(_, _)
    return
  }

  description = tried
  for path in merged { model.plans[path].group = merged[0] }
}

// Tries to add a table, which the schema has to refuse just when the model does.
fn try_table(edit rng: Rng, edit model: Model, edit description: Description) {
  choices = model.plans.filter_map((path, plan) => if plan.kind is :choice(options) {
    (path, options)
  } else {
    none
  })

  if choices.is_empty() { return }
  (field, options) = pick(edit rng, choices)
  parents = List.filled_by(pick(edit rng, [0, 1, 1, 1, 2, 2, 2, 3]), _ => pick(edit rng, choices))
  rows = List.filled_by(max(1, 4 * parents.size), _ => Row {
    when: parents.map(parent => pick(edit rng, parent.1)),
    allow: some_names(edit rng, options),
  })

  tried = Description {
    ..description,
    tables: description.tables
      + [Table { field, depends_on: parents.map(parent => parent.0), rows }],
  }

  joined = parents.map(parent => parent.0) + [field]
  if joined.any(a => joined.any(b => not model.can_have_both(a, b))) {
    expect Schema(tried) fails :never_applies(blamed) and blamed == field
    return
  }

  if parents.any(parent => model.descends_from(parent.0, field)) {
    // Each field that's blamed is on a way from the new table back to its own field.
    expect Schema(tried) fails :cycle(blamed)
      and blamed.has(field)
      and blamed.all(
        path => model.descends_from(path, field)
          and parents.any(parent => model.descends_from(parent.0, path))
      )
    return
  }

  expect Schema(tried) succeeds
  description = tried
  model.tables = tried.tables
}

// What an option may be given as its meaning.
const meanings: List<Value> = [
  :text("a"),
  :text("b"),
  :text("2"),
  :number(1),
  :number(2),
  :flag(true),
]

// Gives most fields a new translation or none, unless the schema has to refuse it.
fn translate(edit rng: Rng, edit model: Model, edit description: Description) {
  for path in model.plans.keys() {
    if rng.below(4) == 0 { continue }
    model.plans[path].translation = match copy model.plans[path].kind {
      _ if rng.below(4) == 0 => none
      :text(_) | :number(_, _) => :unit(path, pick(edit rng, [1, 1, 2, 2, 3, Int.max_value()]))
      :choice(options) => try_words(edit rng, description, path, options)
      :flag => none
    }
  }

  description.translations = model.plans.filter_map((_, plan) => plan.translation)
}

fn try_words(edit rng: Rng, description: Description, path: Str, options: [Text]) -> Translation? {
  listed =
    Map.of_pairs(some_names(edit rng, options).map(option => (option, pick(edit rng, meanings))))
  translation = Translation.words(path, listed)
  if Set.of(options.map(option => listed.get(option) else Value.text(option))).size
      == options.size {
    return translation
  }

  expect Schema(Description { ..description, translations: [translation] }) fails :same_meaning(
    blamed, _, _,
  ) and blamed == path
  none
}

fn make_description(edit rng: Rng, edit model: Model, equivalence_tries: Int) -> Description {
  make_plans(edit rng, edit model, none, 0)
  var description = Description { fields: fields_of(model) }
  for _ in 0..equivalence_tries { try_equivalence(edit rng, edit model, edit description) }
  for _ in 0..6 { try_table(edit rng, edit model, edit description) }
  description
}

// Each test runs both with translations and without.
fn make_schema(edit rng: Rng, edit model: Model) -> Schema {
  var description = make_description(edit rng, edit model, 60)
  if each(false, true) { translate(edit rng, edit model, edit description) }
  Schema(description)
}

// Enters a value, or clears the field if there's none.
data Change { field: Text, value: Value? }

// Draws a change that the model accepts. About one in `blank_odds` is a clear or an empty text.
fn draw_change(edit rng: Rng, record: Record, model: Model, blank_odds: Int) -> Change {
  field = pick(edit rng, record.fields())
  accepted = values.filter(value => model.accepts(field, value))
  if accepted.is_empty() or rng.below(blank_odds) == 0 {
    Change { field, value: pick(edit rng, [none, some(Value.text(""))]) }
  } else {
    Change { field, value: pick(edit rng, accepted) }
  }
}

fn put(record: Record, field: Str, value: Value?) -> Outcome {
  if value is some(entered) { record.enter(field, entered) } else { record.clear(field) }
}

// Makes the change in the model, and returns what it leads to in the record.
fn put_in_both(record: Record, edit model: Model, change: Change) -> Outcome {
  if change.value is some(value) {
    model.enter(change.field, value)
  } else {
    model.clear(change.field)
  }

  put(record, change.field, change.value)
}

// A part that came out empty would leave a space too many.
fn expect_whole(message: Str) {
  expect message == message.words().map(word => copy word).join(" ")
}

// The change has to be accepted if the model accepts it, and else refused for the model's reason.
fn expect_same_answer(record: Record, model: Model, field: Str, value: Value?) {
  _ = put(record, field, value) catch refusal {
    expect model.refusal(field, value) == refusal
    expect_whole("{refusal}")
    return
  }

  expect model.refusal(field, value) is none
}

fn expect_agreement(outcome: Outcome, model: Model) {
  paths = model.plans.keys()
  expect outcome.record.values() == model.values()
  expect outcome.record.fields().sorted() == paths.filter(path => model.has_field(path)).sorted()
  expect outcome.needed == outcome.record.fields().filter(path => model.is_needed(path))
  expect outcome.record.parked().sorted_by(entry => entry.field)
    == model.parked().sorted_by(entry => entry.field)
  fields = outcome.record.fields()
  for at, field in fields {
    expect model.parents(field).all(parent => not fields[at..].has(parent))

    is_choice = model.plans[field].kind is :choice(_)
    expect outcome.record.options(field)
      == names.filter(name => is_choice and model.accepts(field, :text(name)))
  }
}

fn expect_losses(before: Record, changed: Str, outcome: Outcome, model: Model) {
  after = active(outcome.record)
  gone = active(before)
    .filter(was => was.field != changed and not after.any(now => model.are_same(was, now)))
  expect outcome.losses.map(loss => Entry { field: loss.field, value: loss.value }) == gone
  for at, loss in outcome.losses {
    expect_whole("{loss}")
    expect outcome.record.parked().any(entry => model.are_same(entry, gone[at]))
    expect loss.reason == model.reason_lost(gone[at])
  }
}

fn expect_translated(before: Record, outcome: Outcome, model: Model) {
  after = active(outcome.record)
  expect outcome.translated
    == active(before)
      .flat_map(
        was => after
          .filter(now => now.value != was.value and model.are_same(was, now))
          .map(now => Translated {
            field: was.field,
            value: was.value,
            target: now.field,
            new_value: now.value,
          })
      )
}

test "a record agrees with the model, and each change can be repeated or taken back" (seed: u32) {
  var rng = random.new(seed), model = Model {}
  schema = make_schema(edit rng, edit model)
  var record = Record(schema)
  for _ in 0..100 {
    change = draw_change(edit rng, record, model, blank_odds: 8)
    field = change.field
    for value in values.filter(value => not model.accepts(field, value)) {
      expect_same_answer(record, model, field, value)
    }

    // This one is often in a variant that isn't chosen.
    other = pick(edit rng, model.plans.keys() + ["unknown"])
    expect_same_answer(record, model, other, pick(edit rng, values))
    expect_same_answer(record, model, other, none)

    outcome = put_in_both(record, edit model, change)
    expect_agreement(outcome, model)
    expect_losses(record, field, outcome, model)
    expect_translated(record, outcome, model)
    expect put(outcome.record, field, record.get(field)).record.values() == record.values()

    again = put(outcome.record, field, change.value)
    expect again.record.draft() == outcome.record.draft() and again.needed == outcome.needed
    expect again.losses.is_empty() and again.translated.is_empty()

    record = outcome.record
    expect Record.load(schema, record.values()).values() == record.values()
    if rng.below(8) == 0 {
      record = Record.from_draft(schema, record.draft())
      model.resume()
    }
  }
}

// The model never reads the record's draft. It resumes from its own log, so it knows what was
// entered last even if the draft has that wrong.
test "what was entered last wins, whatever is joined or translated while a draft is saved" (
  seed: u32,
) {
  is_translated = each(false, true)
  var rng = random.new(seed), model = Model {}
  var description = make_description(edit rng, edit model, 0)
  var record = Record(Schema(description))
  for _ in 0..4 {
    for _ in 0..40 {
      change = draw_change(edit rng, record, model, blank_odds: 3)
      record = put_in_both(record, edit model, change).record
      expect record.values() == model.values()
    }

    for _ in 0..2 {
      for _ in 0..rng.below(30) { try_equivalence(edit rng, edit model, edit description) }
      if is_translated { translate(edit rng, edit model, edit description) }
      record = Record.from_draft(Schema(description), record.draft())
      model.resume()
      expect record.values() == model.values()
    }
  }
}

fn expect_load(schema: Schema, model: Model, stored: Map<Text, Value>) {
  faults = model.faults_in(stored)
  record = Record.load(schema, stored) catch refusal {
    expect faults.has(refusal)
    return
  }

  expect faults.is_empty() and record.parked().is_empty()
  expect record.values() == stored.filter((_, value) => value != :text(""))
}

// Resumes a made-up draft, and gives the model the same entries. Many made-up values are obsolete,
// and would leave little else. So those that don't suit their own field are often put first.
fn make_record(edit rng: Rng, edit model: Model, schema: Schema, per_field: Int = 20) -> Record {
  paths = model.plans.keys()
  var draft = List.filled_by(rng.below(per_field * paths.size), _ => Entry {
    field: pick(edit rng, paths),
    value: pick(edit rng, values),
  })

  if rng.below(4) > 0 {
    draft.sort_by(entry => model.misfit_alone(entry.field, entry.value) is none)
  }

  model.log = draft.filter(entry => entry.value != :text(""))
  model.resume()
  Record.from_draft(schema, draft)
}

test "made-up drafts and damaged records are read as the model reads them" (seed: u32) {
  var rng = random.new(seed), model = Model {}
  schema = make_schema(edit rng, edit model)
  paths = model.plans.keys()
  for _ in 0..10 {
    record = make_record(edit rng, edit model, schema)
    expect record.values() == model.values()
    expect record.draft() == model.log

    expect_load(schema, model, record.values())
    for path in paths + ["unknown"] {
      var damaged = record.values()
      damaged[path] = :text(pick(edit rng, names))
      expect_load(schema, model, damaged)
      damaged[pick(edit rng, paths)] = pick(edit rng, values)
      expect_load(schema, model, damaged)
    }
  }
}

// Makes every switch that's on offer after an entry, and makes it again with nothing parked. If the
// entry outlasts that, then it has to outlast the real one.
fn expect_entry_to_last(schema: Schema, model: Model, before: Record, entry: Entry) {
  record = before.enter(entry.field, entry.value).record
  bare = Record.load(schema, record.values())
  brought_back =
    record.fields().filter(field => field != entry.field and record.get(field) != before.get(field))

  for choice in record.fields() {
    for option in record.options(choice) {
      real = record.switch(choice, option).record
      plain = bare.switch(choice, option).record
      for target, value in plain.values() {
        if not model.are_same(entry, Entry { field: target, value }) { continue }

        // A parked choice may still return where the user has settled on none. See NOTES.md.
        has_open_choice = plain.fields().any(
          field => model.descends_from(target, field)
            and real.get(field) != plain.get(field)
            and (plain.get(field) is none
              or brought_back.any(other => model.are_equivalent(field, other)))
        )
        expect real.get(target) == value or has_open_choice
      }
    }
  }
}

test "no switch loses the last entry to a value that was parked before it" (seed: u32) {
  var rng = random.new(seed), model = Model {}
  schema = make_schema(edit rng, edit model)
  for _ in 0..30 {
    record = make_record(edit rng, edit model, schema)
    for field in record.fields() {
      accepted = values.filter(value => model.accepts(field, value))
      if accepted.is_empty() { continue }
      expect_entry_to_last(schema, model, record, Entry { field, value: pick(edit rng, accepted) })
    }
  }
}

// Returns a schema with no secret field, and the same one with some of its texts and numbers
// marked. Each try marks one field alone, and then with the equivalents that can be marked. The
// schema has to refuse those just when they leave one out.
fn make_twins(edit rng: Rng, edit model: Model) -> (Schema, Schema) {
  equivalence_tries = pick(edit rng, [15, 60])
  var description = make_description(edit rng, edit model, equivalence_tries)
  if each(false, true) { translate(edit rng, edit model, edit description) }
  markable = model.plans.keys().filter(path => model.plans[path].kind is :text(_) | :number(_, _))
  for path in markable {
    if rng.below(3) == 0 { continue }
    for marked in [[path], markable.filter(other => model.are_equivalent(path, other))] {
      tried = Model { ..model, secret_fields: model.secret_fields.union(Set.of(marked)) }
      left_out =
        model.plans.keys().filter(other => tried.is_secret(other) != tried.secret_fields.has(other))
      if left_out.is_empty() {
        model = tried
      } else {
        mixed = Description { ..description, fields: fields_of(tried) }
        expect Schema(mixed) fails :unmarked_equivalent(secret, unmarked)
          and tried.secret_fields.has(secret)
          and left_out.has(unmarked)
          and model.are_equivalent(secret, unmarked)
      }
    }
  }

  (Schema(description), Schema(Description { ..description, fields: fields_of(model) }))
}

fn expect_same_outcome(marked: Outcome, plain: Outcome) {
  expect marked.losses == plain.losses and marked.translated == plain.translated
  expect marked.needed == plain.needed and marked.record.fields() == plain.record.fields()
  expect active(marked.record) == active(plain.record)
  expect marked.record.parked() == plain.record.parked()
  for field in plain.record.fields() {
    expect marked.record.options(field) == plain.record.options(field)
  }
}

// The secret values are gone, and nothing has taken their place or is parked to do so.
fn expect_resumed_without_secrets(schema: Schema, model: Model, record: Record) {
  resumed = Record.from_draft(schema, record.draft())
  expect active(resumed) == active(record).filter(entry => not model.is_secret(entry.field))
  expect resumed.parked().all(entry => not model.is_secret(entry.field))
}

test "marking fields as secret changes a record's draft, and nothing else" (seed: u32) {
  var rng = random.new(seed), model = Model {}
  (plain_schema, schema) = make_twins(edit rng, edit model)
  var plain = if each(false, true) {
    make_record(edit rng, edit model, plain_schema, 3)
  } else {
    Record(plain_schema)
  }

  var record = Record.from_draft(schema, plain.draft())
  for _ in 0..30 {
    change = draw_change(edit rng, record, model, blank_odds: 3)
    expect_same_answer(record, model, change.field, pick(edit rng, values))
    outcome = put_in_both(record, edit model, change)
    plain_outcome = put(plain, change.field, change.value)
    expect_same_outcome(outcome, plain_outcome)

    record = outcome.record
    plain = plain_outcome.record
    expect record.draft() == plain.draft().filter(entry => not model.is_secret(entry.field))
    expect_resumed_without_secrets(schema, model, record)
    expect Record.load(schema, record.values()).values() == plain.values()
  }
}
