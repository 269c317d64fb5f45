// Changes the records of made-up descriptions at random, and checks every rule after each change.
import random
import rekind { Entry, Outcome, Record, Schema, Translated, Value }
import ./generators {
  Change, draw_change, make_description, make_record, make_schema, make_twins, names, pick,
  translate, try_equivalence, values,
}
import ./helpers { active }
import ./model { Model }

fn put(record: Record, field: Str, value: Value?) -> Outcome {
  if value is some(entered) { record.enter(field, entered) } else { record.clear(field) }
}

// Makes the change in the model, and returns what it leads to in the record.
fn put_in_both(record: Record, edit model: Model, change: Change) -> Outcome {
  if change.value is some(value) {
    model.enter(change.field, value)
  } else {
    model.clear(change.field)
  }

  put(record, change.field, change.value)
}

// A part that came out empty would leave a space too many.
fn expect_whole(message: Str) {
  expect message == message.words().map(word => copy word).join(" ")
}

// The change has to be accepted if the model accepts it, and else refused for the model's reason.
fn expect_same_answer(record: Record, model: Model, field: Str, value: Value?) {
  _ = put(record, field, value) catch refusal {
    expect model.refusal(field, value) == refusal
    expect_whole("{refusal}")
    return
  }

  expect model.refusal(field, value) is none
}

fn expect_agreement(outcome: Outcome, model: Model) {
  paths = model.plans.keys()
  expect outcome.record.values() == model.values()
  expect outcome.record.fields().sorted() == paths.filter(path => model.has_field(path)).sorted()
  expect outcome.needed == outcome.record.fields().filter(path => model.is_needed(path))
  expect outcome.record.parked().sorted_by(entry => entry.field)
    == model.parked().sorted_by(entry => entry.field)
  fields = outcome.record.fields()
  for at, field in fields {
    expect model.parents(field).all(parent => not fields[at..].has(parent))

    is_choice = model.plans[field].kind is :choice(_)
    expect outcome.record.options(field)
      == names.filter(name => is_choice and model.accepts(field, :text(name)))
  }
}

fn expect_losses(before: Record, changed: Str, outcome: Outcome, model: Model) {
  after = active(outcome.record)
  gone = active(before)
    .filter(was => was.field != changed and not after.any(now => model.are_same(was, now)))
  expect outcome.losses.map(loss => Entry { field: loss.field, value: loss.value }) == gone
  for at, loss in outcome.losses {
    expect_whole("{loss}")
    expect outcome.record.parked().any(entry => model.are_same(entry, gone[at]))
    expect loss.reason == model.reason_lost(gone[at])
  }
}

fn expect_translated(before: Record, outcome: Outcome, model: Model) {
  after = active(outcome.record)
  expect outcome.translated
    == active(before)
      .flat_map(
        was => after
          .filter(now => now.value != was.value and model.are_same(was, now))
          .map(now => Translated {
            field: was.field,
            value: was.value,
            target: now.field,
            new_value: now.value,
          })
      )
}

test "a record agrees with the model, and each change can be repeated or taken back" (seed: u32) {
  var rng = random.new(seed), model = Model {}
  schema = make_schema(edit rng, edit model)
  var record = Record(schema)
  for _ in 0..100 {
    change = draw_change(edit rng, record, model, blank_odds: 8)
    field = change.field
    for value in values.filter(value => not model.accepts(field, value)) {
      expect_same_answer(record, model, field, value)
    }

    // This one is often in a variant that isn't chosen.
    other = pick(edit rng, model.plans.keys() + ["unknown"])
    expect_same_answer(record, model, other, pick(edit rng, values))
    expect_same_answer(record, model, other, none)

    outcome = put_in_both(record, edit model, change)
    expect_agreement(outcome, model)
    expect_losses(record, field, outcome, model)
    expect_translated(record, outcome, model)
    expect put(outcome.record, field, record.get(field)).record.values() == record.values()

    again = put(outcome.record, field, change.value)
    expect again.record.draft() == outcome.record.draft() and again.needed == outcome.needed
    expect again.losses.is_empty() and again.translated.is_empty()

    record = outcome.record
    expect Record.load(schema, record.values()).values() == record.values()
    if rng.below(8) == 0 {
      record = Record.from_draft(schema, record.draft())
      model.resume()
    }
  }
}

// The model never reads the record's draft. It resumes from its own log, so it knows what was
// entered last even if the draft has that wrong.
test "what was entered last wins, whatever is joined or translated while a draft is saved" (
  seed: u32,
) {
  is_translated = each(false, true)
  var rng = random.new(seed), model = Model {}
  var description = make_description(edit rng, edit model, 0)
  var record = Record(Schema(description))
  for _ in 0..4 {
    for _ in 0..40 {
      change = draw_change(edit rng, record, model, blank_odds: 3)
      record = put_in_both(record, edit model, change).record
      expect record.values() == model.values()
    }

    for _ in 0..2 {
      for _ in 0..rng.below(30) { try_equivalence(edit rng, edit model, edit description) }
      if is_translated { translate(edit rng, edit model, edit description) }
      record = Record.from_draft(Schema(description), record.draft())
      model.resume()
      expect record.values() == model.values()
    }
  }
}

fn expect_load(schema: Schema, model: Model, stored: Map<Text, Value>) {
  faults = model.faults_in(stored)
  record = Record.load(schema, stored) catch refusal {
    expect faults.has(refusal)
    return
  }

  expect faults.is_empty() and record.parked().is_empty()
  expect record.values() == stored.filter((_, value) => value != :text(""))
}

test "made-up drafts and damaged records are read as the model reads them" (seed: u32) {
  var rng = random.new(seed), model = Model {}
  schema = make_schema(edit rng, edit model)
  paths = model.plans.keys()
  for _ in 0..10 {
    record = make_record(edit rng, edit model, schema)
    expect record.values() == model.values()
    expect record.draft() == model.log

    expect_load(schema, model, record.values())
    for path in paths + ["unknown"] {
      var damaged = record.values()
      damaged[path] = :text(pick(edit rng, names))
      expect_load(schema, model, damaged)
      damaged[pick(edit rng, paths)] = pick(edit rng, values)
      expect_load(schema, model, damaged)
    }
  }
}

// Makes every switch that's on offer after an entry, and makes it again with nothing parked. If the
// entry outlasts that, then it has to outlast the real one.
fn expect_entry_to_last(schema: Schema, model: Model, before: Record, entry: Entry) {
  record = before.enter(entry.field, entry.value).record
  bare = Record.load(schema, record.values())
  brought_back =
    record.fields().filter(field => field != entry.field and record.get(field) != before.get(field))

  for choice in record.fields() {
    for option in record.options(choice) {
      real = record.switch(choice, option).record
      plain = bare.switch(choice, option).record
      for target, value in plain.values() {
        if not model.are_same(entry, Entry { field: target, value }) { continue }

        // A parked choice may still return where the user has settled on none. See NOTES.md.
        has_open_choice = plain.fields().any(
          field => model.descends_from(target, field)
            and real.get(field) != plain.get(field)
            and (plain.get(field) is none
              or brought_back.any(other => model.are_equivalent(field, other)))
        )
        expect real.get(target) == value or has_open_choice
      }
    }
  }
}

test "no switch loses the last entry to a value that was parked before it" (seed: u32) {
  var rng = random.new(seed), model = Model {}
  schema = make_schema(edit rng, edit model)
  for _ in 0..30 {
    record = make_record(edit rng, edit model, schema)
    for field in record.fields() {
      accepted = values.filter(value => model.accepts(field, value))
      if accepted.is_empty() { continue }
      expect_entry_to_last(schema, model, record, Entry { field, value: pick(edit rng, accepted) })
    }
  }
}

fn expect_same_outcome(marked: Outcome, plain: Outcome) {
  expect marked.losses == plain.losses and marked.translated == plain.translated
  expect marked.needed == plain.needed and marked.record.fields() == plain.record.fields()
  expect active(marked.record) == active(plain.record)
  expect marked.record.parked() == plain.record.parked()
  for field in plain.record.fields() {
    expect marked.record.options(field) == plain.record.options(field)
  }
}

// The secret values are gone, and nothing has taken their place or is parked to do so.
fn expect_resumed_without_secrets(schema: Schema, model: Model, record: Record) {
  resumed = Record.from_draft(schema, record.draft())
  expect active(resumed) == active(record).filter(entry => not model.is_secret(entry.field))
  expect resumed.parked().all(entry => not model.is_secret(entry.field))
}

test "marking fields as secret changes a record's draft, and nothing else" (seed: u32) {
  var rng = random.new(seed), model = Model {}
  (plain_schema, schema) = make_twins(edit rng, edit model)
  var plain = if each(false, true) {
    make_record(edit rng, edit model, plain_schema, 3)
  } else {
    Record(plain_schema)
  }

  var record = Record.from_draft(schema, plain.draft())
  for _ in 0..30 {
    change = draw_change(edit rng, record, model, blank_odds: 3)
    expect_same_answer(record, model, change.field, pick(edit rng, values))
    outcome = put_in_both(record, edit model, change)
    plain_outcome = put(plain, change.field, change.value)
    expect_same_outcome(outcome, plain_outcome)

    record = outcome.record
    plain = plain_outcome.record
    expect record.draft() == plain.draft().filter(entry => not model.is_secret(entry.field))
    expect_resumed_without_secrets(schema, model, record)
    expect Record.load(schema, record.values()).values() == plain.values()
  }
}
