// A record that's being filled in, and the changes that a user can make to it.
import ./cells {
  Cell, Entries, Entry, Filed, applying_rules, as_stored, by_group, confirm_grounds, fits, held,
  misfit, replace_entry, resolve,
}
import ./lemmas
import ./obsolete { forget_outdated, obsolete_come_first, renewing_keeps_obsolete_first }
import ./report { Loss, Translated }
import ./schema { Schema, Slot }
import ./spec/definitions {
  all_fit, can_hold, comes_after, differ_only_in, entered, group_shows, has_newest_grounds,
  has_no_empty_text, has_obsolete_first, has_one_of_each_group, is_allowed, is_filed_by_group,
  is_in_chosen_variant, is_newest, is_newest_allowed, is_renewed, is_resolved, is_resolved_outside,
  keeps_other_groups, kept_from, lists_losses, lists_translated, meaning_at, meaning_in,
  puts_renewed_last, table_applies, tables_let_off, unless_empty, value_at, waits_for,
  was_entered_last,
}
import ./terms { Meaning, meaning_of }
import ./value { Misfit, Value }

// The active values of a record, and its parked ones. No call edits a record: a change returns a
// new one, so to cancel a change, keep the old one.
pub type Record {
  internal readonly schema: Schema,
  internal readonly entries: Entries,
  internal readonly cells: List<Cell>,

  // The position of the field that the last change filled, so that a repeat of it can be told.
  internal readonly just_filled: Size? = none,
}
  claim is_resolved(@schema.slots, @entries, @cells)
  claim has_one_of_each_group(@schema.slots, @cells)
  claim is_filed_by_group(@schema, @entries)
  claim has_no_empty_text(@entries)
  claim has_obsolete_first(@schema.slots, @entries)
  claim if @just_filled is some(at) { was_entered_last(@schema.slots, @entries, @cells, at) }

  // It never holds a field or a choice that's forbidden.
  claim every at, slot in @schema.slots {
    if @cells.get(at) is some(:filled(value)) {
      is_in_chosen_variant(slot, @cells) and is_allowed(slot, @cells, value)
    }
  }

// What a change would lead to. Show what's lost and what's translated, and keep `record` if the
// user confirms.
pub data Outcome {
  record: Record,
  needed: List<Text>,
  losses: List<Loss>,
  translated: List<Translated>,
}

// Why a call was refused. A field is inactive if its variant isn't chosen.
pub type Refusal = unknown_field(Text) | inactive_field(Text) | misfit(field: Text, why: Misfit)

Refusal is Shown {
  fn text(self) -> Text {
    match self {
      :unknown_field(field) => "there's no field {field}"
      :inactive_field(field) => "{field} is in a variant that isn't chosen"
      :misfit(field, why) => "the value for {field} {why}"
    }
  }
}

// A record with nothing entered.
pub fn Record.new(schema: Schema) -> Record {
  claim identical(result.schema, schema) and result.has_entries([]) and result.just_filled is none

  record_of(schema, [])
}

// A record that has exactly these values, such as one from a database. If the schema forbids any of
// them, this fails, since parking it would be a loss that nobody was shown. An empty text is no
// value, and is only refused if its field is unknown.
pub fn Record.load(schema: Schema, values: Map<Text, Value>) -> Record fails Refusal {
  claim if succeeds {
    result.is_stored_as(schema, values) and every entry: Entry { not result.is_parked(entry) }
  }

  claim if succeeds { result.just_filled is none }

  // It only refuses values that no record of this schema could have.
  claim if fails {
    every record: Record { not record.is_stored_as(schema, values) }
  }

  draft = values.map((field, value) => Entry { field, value })
  prove every entry: Entry { draft.has(entry) == (values.get(entry.field) == entry.value) }
  entries = file_all(schema, draft)
  filled = values.filter((_, value) => not value.is_empty_text())
  prove every field: Text { filled.get(field) == unless_empty(values.get(field)) }

  // In the record's own cells, a stray value may have been carried into an equivalent field, and
  // then a sound field that depends on that one would be blamed.
  cells = as_stored(schema, filled)
  prove every other: Record {
    if other.is_stored_as(schema, values) { all_fit(schema.slots, filled, cells) }
  } by {
    lemmas.own_values_fit(other, filled, cells)
  }

  // In this order, a bad variant is blamed, and not the fields in it.
  for at, slot in schema.slots {
    invariant all_fit(schema.slots[..at], filled, cells)

    value = filled.get(slot.path) else continue
    if cells[at] is :absent { fail :inactive_field(slot.path) }
    if misfit(slot, cells, value) is some(why) { fail :misfit(slot.path, why) }
  }

  record = record_of(schema, entries)
  proof lemmas.remembers_its_draft(record, draft.filter(entry => entry.value != :text("")))
  proof lemmas.fitting_values_are_active(record, filled, cells)
  record
}

// Takes up a record where `draft` left it. A value that the schema doesn't allow stays parked, and
// an empty text is left out. If a value is obsolete, so that neither its field nor any equivalent
// could take it, the older ones that could take its place are forgotten.
pub fn Record.from_draft(schema: Schema, draft: [Entry]) -> Record fails Refusal {
  claim succeeds == every entry in draft { schema.positions.has(entry.field) }
  claim if succeeds {
    identical(result.schema, schema)
      and result.entries == kept_from(schema.slots, schema.entries_in(draft), 0)
      and result.just_filled is none
  }

  var entries = file_all(schema, draft)
  proof obsolete_come_first(schema.slots, entries, 0)
  forget_outdated(schema, edit entries)
  record_of(schema, entries)
}

fn file_all(schema: Schema, draft: [Entry]) -> Entries fails Refusal {
  claim succeeds == every entry in draft { schema.positions.has(entry.field) }
  claim if succeeds {
    result == schema.entries_in(draft)
      and is_filed_by_group(schema, result)
      and has_no_empty_text(result)
  }

  var entries: Entries = []
  for done, entry in draft {
    invariant entries == schema.entries_in(draft[..done])

    slot = schema.slots[position(schema, entry.field)]
    if not entry.value.is_empty_text() { entries.push(file(slot, entry.value)) }
  }

  entries
}

fn file(slot: Slot, value: Value) -> Filed {
  Filed {
    group: slot.group,
    meaning: meaning_of(slot, value),
    entry: Entry { field: slot.path, value },
  }
}

fn record_of(schema: Schema, take entries: Entries) -> Record {
  proved require is_filed_by_group(schema, entries) and has_no_empty_text(entries)
  proved require has_obsolete_first(schema.slots, entries)

  cells = resolve(schema, entries)
  Record { schema, entries, cells }
}

// Returns a field's active value, or none if it's empty or its variant isn't chosen.
pub fn Record.get(self, field: Str) -> Value? fails Refusal {
  claim fails == not @schema.positions.has(field)
  claim if succeeds { result == @value_of(field) }

  if @cells[position(@schema, field)] is :filled(value) { value } else { none }
}

// The active values by their paths. This is what to store or submit.
pub fn Record.values(self) -> Map<Text, Value> {
  claim every field: Text { result.get(field) == @value_of(field) }

  var values = Map<Text, Value>()
  for at, cell in @cells {
    invariant every field: Text {
      values.get(field)
        == if @schema.positions.get(field) is some(i) and i < at {
          value_at(@cells, i)
        } else {
          none
        }
    }

    if cell is :filled(value) { values[@schema.slots[at].path] = value }
  }

  values
}

// The values that are set aside, each with the field that it was entered in.
pub fn Record.parked(self) -> List<Entry> {
  claim every entry: Entry { result.has(entry) == @is_parked(entry) }

  active = report.active_field_of_each_group(@schema.slots, @cells)
  groups = by_group(@entries)
  var parked = List<Entry>()
  for group, entries in groups {
    invariant every entry in parked { @is_parked(entry) }
    invariant every done, list in groups {
      _rest.has(done) or every filed in list {
        parked.has(filed.entry) or @shows(filed.entry.field, filed.meaning)
      }
    }

    shown = if active.get(group) is some(at) { @cells[at].meaning(@schema.slots[at]) } else { none }
    proof lemmas.entered_has(@entries, group)
    prove every filed in entries { entered(@entries, group).has(filed) }
    prove every filed in entries { @schema.group_of(filed.entry.field) == group }
    prove every filed in entries { @remembers(filed.entry) }
    prove every filed in entries { @is_parked(filed.entry) == (filed.meaning != shown) }

    spec earlier = parked
    for done, filed in entries {
      invariant every listed in parked { @is_parked(listed) }
      invariant every listed in earlier { parked.has(listed) }
      invariant every at in 0..done {
        parked.has(entries[at].entry) or entries[at].meaning == shown
      }

      if filed.meaning != shown { parked.push(filed.entry) }
    }
  }

  parked
}

// The active and parked values, for saving a record that isn't finished. Secret ones are left out.
// Keep the rest in this order, which is the order that they were entered in.
pub fn Record.draft(self) -> List<Entry> {
  claim result == @drafted().map(filed => filed.entry)
  claim every entry in result { not @schema.is_secret(entry.field) }

  @entries
    .filter(filed => not @schema.slots[@schema.positions[filed.entry.field]].is_secret)
    .map(filed => filed.entry)
}

// The paths of the fields that the chosen variants have, whether or not they're filled in.
pub fn Record.fields(self) -> List<Text> {
  claim every field: Text { result.has(field) == @has_field(field) }
  claim @schema.is_in_order(result)

  var fields = List<Text>()
  for at, cell in @cells {
    invariant every field: Text {
      fields.has(field) == (@has_field(field) and @schema.positions[field] < at)
    }

    if cell is not :absent { fields.push(@schema.slots[at].path) }
  }

  fields
}

// The options that a `choice` or a `one_of` offers now, in the order that they were described.
// Other kinds of field have none.
pub fn Record.options(self, field: Str) -> List<Text> fails Refusal {
  claim succeeds == @has_field(field)
  claim if succeeds {
    every option: Text {
      result.has(option)
        == (@slot_of(field).domain is :choice(_) and @accepts(field, :text(option)))
    }
  }

  slot = @schema.slots[@active_position(field)]
  :choice(options) = slot.domain else return []
  applying = applying_rules(slot, @cells)
  options.keys().filter(option => fits(slot, applying, @cells, :text(option)))
}

// The paths of the fields that still have to be filled in: the required ones that are empty and
// aren't let off, and the empty choices that those are waiting for, even if they're optional.
pub fn Record.needed(self) -> List<Text> {
  claim @lists_needs(result)

  var needed = List<Text>()
  needs = report.needs(@schema, @cells)
  for at, is_needed in needs {
    invariant every field: Text {
      needed.has(field) == (@schema.positions.get(field) is some(i) and i < at and needs[i])
    }

    invariant @schema.is_in_order(needed)

    if is_needed { needed.push(@schema.slots[at].path) }
  }

  prove every field: Text {
    @lacks(field) == (@schema.positions.get(field) is some(at) and @cells[at] is :empty)
  }

  prove every at in 0..needs.size { not needs[at] or @cells[at] is :empty }
  prove every field in needed {
    every choice: Text {
      @waits_for(field, choice)
        == (@schema.positions.get(choice) is some(at) and waits_for(@slot_of(field), @cells, at))
    }
  }

  prove every at, slot in @schema.slots { needs[at] == needed.has(slot.path) }
  needed
}

// Chooses a variant of a `one_of` field, or an option of a `choice`. An empty text clears it.
pub fn Record.switch(self, field: Str, to: Str) -> Outcome fails Refusal {
  claim succeeds == if to == "" { @has_field(field) } else { @accepts(field, :text(to)) }
  claim if succeeds { identical(result, @enter(field, :text(to))) }

  @enter(field, :text(to))
}

// Puts a value in a field, in place of what it had. An empty text clears a field of any kind.
// Repeating the last change changes nothing.
pub fn Record.enter(self, field: Str, value: Value) -> Outcome fails Refusal {
  spec is_empty = value == :text("")
  claim succeeds == if is_empty { @has_field(field) } else { @accepts(field, value) }
  claim if succeeds {
    identical(result, if is_empty { @clear(field) } else { @fill(field, value) })
  }

  if value.is_empty_text() { @clear(field) } else { @fill(field, value) }
}

// Enters a value that isn't an empty text.
fn Record.fill(self, field: Str, value: Value) -> Outcome fails Refusal {
  proved require value != :text("")
  spec meaning = @schema.meaning(field, value)
  claim succeeds == @accepts(field, value)
  claim if succeeds {
    @leads_to(result, field) and result.record.value_of(field) == value
  }

  claim if succeeds { result.record.newest_entry(field) == meaning }
  claim if succeeds {
    result.record.entries.last()?.entry == Entry { field, value }
  }

  claim if succeeds {
    every filed in result.record.entries {
      @entries.has(filed) or filed.entry == Entry { field, value }
    }
  }

  claim if succeeds { @keeps_order(result.record, field, meaning) }
  claim if succeeds { result.record.has_just_entered(field, value) }
  claim if succeeds {
    if @has_just_entered(field, value) {
      @stays_as_it_is(result)
    } else {
      @renews(result.record, field)
    }
  }

  // The field's other parked values stay, in their order, and the replaced one doesn't join them.
  claim if succeeds {
    result.record.parked_for(field) == @parked_for(field).filter(filed => filed.meaning != meaning)
  }

  at = @position_for(field, value)

  // A repeat would count the choices that came back the first time as made again.
  if @just_filled == at and @cells[at] == :filled(value) { return @unchanged() }
  slot = @schema.slots[at]
  var entries = copy @entries
  replace_entry(edit entries, @cells[at].meaning(slot), file(slot, value))
  prove entered(entries, slot.group).last()?.meaning == meaning
  prove can_hold(slot, @cells, meaning)
  var outcome = @outcome(at, entries)
  prove outcome.record.meaning_shown(field) == meaning
  proof lemmas.one_spelling(slot)
  prove outcome.record.value_of(field) == value
  spec new = Filed { group: slot.group, meaning, entry: Entry { field, value } }
  prove is_renewed(@schema.slots, @cells, outcome.record.cells, slot.group, new)

  spec before = entered(@entries, slot.group)
  proof {
    lemmas.parks_all_but_its_value(self, field)
    lemmas.parks_all_but_its_value(outcome.record, field)
    lemmas.replacing_keeps_the_rest(before, @meaning_shown(field), new)
    lemmas.replacing_keeps_order(before, @meaning_shown(field), new)
  }

  outcome.record.just_filled = at
  outcome
}

// Empties a field. The value that it had is forgotten, and not parked. If it had none, nothing
// changes.
pub fn Record.clear(self, field: Str) -> Outcome fails Refusal {
  claim succeeds == @has_field(field)
  claim if succeeds {
    @leads_to(result, field) and result.record.value_of(field) is none
  }

  claim if succeeds {
    every filed in result.record.entries { @entries.has(filed) }
  }

  claim if succeeds { @keeps_order(result.record, field, none) }
  claim if succeeds {
    if @value_of(field) is none {
      @stays_as_it_is(result)
    } else {
      @renews(result.record, field) and result.record.just_filled is none
    }
  }

  // Its parked values that it couldn't hold stay, in their order, and no others do.
  claim if succeeds {
    result.record.parked_for(field)
      == @parked_for(field).filter(filed => not @can_hold(field, filed.meaning))
  }

  at = @active_position(field)
  if @cells[at] is not :filled(_) { return @unchanged() }
  slot = @schema.slots[at]

  // Every entry that fits has to go, or an older one would appear in the field.
  applying = applying_rules(slot, @cells)
  var entries = copy @entries
  entries.retain(
    filed => filed.group != slot.group or held(slot, applying, @cells, filed.meaning) is none
  )
  proof lemmas.dropping_from_one_group(
    @entries,
    filed => filed.group != slot.group or not @can_hold(field, filed.meaning),
    slot.group,
    filed => not @can_hold(field, filed.meaning),
  )
  prove entries
    == @entries.filter(filed => filed.group != slot.group or not @can_hold(field, filed.meaning))
  outcome = @outcome(at, entries)
  spec before = entered(@entries, slot.group)
  proof {
    lemmas.parks_all_but_its_value(self, field)
    lemmas.parks_all_but_its_value(outcome.record, field)
  }

  prove entered(outcome.record.entries, slot.group)
    == before.filter(filed => not @can_hold(field, filed.meaning))
  prove outcome.record.value_of(field) is none
  prove outcome.record.parked_for(field) == entered(outcome.record.entries, slot.group)
  proof lemmas.filter_keeps_later(
    @entries,
    filed => filed.group != slot.group or not @can_hold(field, filed.meaning),
  )
  proof lemmas.clearing_keeps_the_rest(self, field, before)
  proof lemmas.filter_keeps_order(before, filed => not @can_hold(field, filed.meaning))
  outcome
}

fn Record.unchanged(self) -> Outcome {
  claim @stays_as_it_is(result)
  claim every field: Text {
    if @has_field(field) { @leads_to(result, field) }
  }

  Outcome { record: copy self, needed: @needed(), losses: [], translated: [] }
}

fn Record.outcome(self, changed: Size, take entries: Entries) -> Outcome {
  proved require changed < @cells.size and @cells[changed] is not :absent
  proved require differ_only_in(@schema.slots[changed].group, @entries, entries)
  proved require is_filed_by_group(@schema, entries) and has_no_empty_text(entries)
  proved require has_obsolete_first(@schema.slots, entries)
  spec slot = @schema.slots[changed]
  proved require every value: Value {
    if is_newest_allowed(slot, @cells, entered(entries, slot.group), value) {
      is_newest(entries, slot.group, meaning_in(slot, value))
    }
  }

  claim if (old entries).last() is some(last)
      and last.group == slot.group
      and result.record.meaning_shown(slot.path) == last.meaning {
    result.record.entries.last() == last
  }

  claim every filed in result.record.entries { (old entries).has(filed) }
  claim @leads_to(result, @schema.slots[changed].path) and result.record.just_filled is none
  claim has_newest_grounds(
    slot.group, @schema.slots, @cells, result.record.cells, result.record.entries,
  )
  claim puts_renewed_last(
    @schema.slots,
    old entries,
    result.record.entries,
    @cells,
    result.record.cells,
    slot.group,
  )
  claim entered(result.record.entries, @schema.slots[changed].group)
    == entered(old entries, @schema.slots[changed].group)
  claim every value: Value {
    is_allowed(@schema.slots[changed], result.record.cells, value)
      == is_allowed(@schema.slots[changed], @cells, value)
  }

  group = @schema.slots[changed].group
  cells = resolve(@schema, entries)
  proof lemmas.cells_agree(@schema, @entries, @cells, entries, cells, @entries, changed, changed)
  proof lemmas.later_cells_are_ignored(@schema.slots[changed], @cells, cells, changed)
  targets = report.active_field_of_each_group(@schema.slots, cells)
  losses = report.losses(@schema.slots, @cells, cells, targets, changed)
  translated = report.translated(@schema.slots, @cells, cells, targets)

  confirm_grounds(@schema, edit entries, @cells, cells, group)
  proof lemmas.confirming_changes_no_cell(@schema.slots, old entries, entries, @cells, cells, group)
  proof renewing_keeps_obsolete_first(@schema.slots, old entries, entries, @cells, cells, group)
  record = Record { schema: @schema, entries, cells }
  Outcome { needed: record.needed(), losses, translated, record }
}

fn position(schema: Schema, field: Str) -> Size fails Refusal {
  schema.positions.get(field) else fail :unknown_field(field)
}

fn Record.active_position(self, field: Str) -> Size fails Refusal {
  at = position(@schema, field)
  if @cells[at] is :absent { fail :inactive_field(field) }
  at
}

// Returns the field's position, if it can hold this value now.
fn Record.position_for(self, field: Str, value: Value) -> Size fails Refusal {
  at = @active_position(field)
  if misfit(@schema.slots[at], @cells, value) is some(why) { fail :misfit(field, why) }
  at
}

// The claims above are written in terms of these definitions.

internal spec fn Record.value_of(self, field: Str) -> Value? {
  value_at(@cells, try @schema.positions.get(field))
}

internal spec fn Record.meaning_shown(self, field: Str) -> Meaning? {
  meaning_at(@schema.slots, @cells, try @schema.positions.get(field))
}

spec fn Record.slot_of(self, field: Str) -> Slot {
  require @schema.positions.has(field)

  @schema.slots[@schema.positions[field]]
}

internal spec fn Record.has_field(self, field: Str) -> Bool {
  @schema.positions.get(field) is some(at) and is_in_chosen_variant(@schema.slots[at], @cells)
}

internal spec fn Record.accepts(self, field: Str, value: Value) -> Bool {
  @has_field(field) and is_allowed(@slot_of(field), @cells, value)
}

// The field accepts a value that has this meaning.
internal spec fn Record.can_hold(self, field: Str, meaning: Meaning) -> Bool {
  @has_field(field) and can_hold(@slot_of(field), @cells, meaning)
}

// What an entry means in the field that it was entered in.
internal spec fn Record.meant(self, entry: Entry) -> Meaning {
  @schema.meaning(entry.field, entry.value)
}

// The entry was made, and hasn't been replaced or cleared since.
internal spec fn Record.remembers(self, entry: Entry) -> Bool {
  @schema.group_of(entry.field) is some(group)
    and entered(@entries, group).has(Filed { group, meaning: @meant(entry), entry })
}

// A value with this meaning is active in this field, or in an equivalent one.
internal spec fn Record.shows(self, field: Str, meaning: Meaning) -> Bool {
  @schema.group_of(field) is some(group) and group_shows(@schema.slots, @cells, group, meaning)
}

internal spec fn Record.is_parked(self, entry: Entry) -> Bool {
  @remembers(entry) and not @shows(entry.field, @meant(entry))
}

// What has been entered in this field and its equivalents, oldest first.
internal spec fn Record.entries_for(self, field: Str) -> [Filed] {
  group = @schema.group_of(field) else return []
  entered(@entries, group)
}

// Of this field's entries, only one that has just been made can overtake another.
internal spec fn Record.keeps_order(self, next: Record, field: Str, made: Meaning?) -> Bool {
  every newer: Meaning {
    every older: Meaning {
      if comes_after(next.entries_for(field), newer, older) {
        older != made and (newer == made or comes_after(@entries_for(field), newer, older))
      }
    }
  }
}

// The choices that the field rests on count as made again. In the whole draft, only those and what
// was entered move, to the end.
internal spec fn Record.renews(self, next: Record, field: Str) -> Bool {
  @schema.group_of(field) is some(group)
    and has_newest_grounds(group, @schema.slots, @cells, next.cells, next.entries)
    and puts_renewed_last(@schema.slots, @entries, next.entries, @cells, next.cells, group)
}

// What's parked for this field and its equivalents, oldest first.
internal spec fn Record.parked_for(self, field: Str) -> [Filed] {
  @entries_for(field).filter(filed => not @shows(field, filed.meaning))
}

// It's a record of this schema, whose active values are these and no others.
internal spec fn Record.has_just(self, schema: Schema, values: Map<Text, Value>) -> Bool {
  identical(@schema, schema) and every field: Text { @value_of(field) == values.get(field) }
}

// The same, for values that may also have an empty text for any of the schema's fields.
spec fn Record.is_stored_as(self, schema: Schema, values: Map<Text, Value>) -> Bool {
  identical(@schema, schema)
    and (every field, _ in values { schema.positions.has(field) })
    and every field: Text { @value_of(field) == unless_empty(values.get(field)) }
}

// These are the record's entries and no others, in the same order.
internal spec fn Record.has_entries(self, draft: [Entry]) -> Bool {
  draft == @entries.map(filed => filed.entry)
}

// The entries that belong in a draft.
internal spec fn Record.drafted(self) -> [Filed] {
  @entries.filter(filed => not @schema.is_secret(filed.entry.field))
}

// The meaning of the last value that was entered in this field or an equivalent one.
internal spec fn Record.newest_entry(self, field: Str) -> Meaning? {
  @entries_for(field).last()?.meaning
}

// What holds of any change to a field. It keeps all that was entered for other fields. The choices
// that it makes again have no say in what it shows, or in what taking it back would show.
internal spec fn Record.leads_to(self, outcome: Outcome, field: Str) -> Bool {
  changed = @schema.positions.get(field) else return false
  group = @schema.slots[changed].group
  next = outcome.record
  identical(next.schema, @schema)
    and next.has_field(field)
    and (every value: Value { next.accepts(field, value) == @accepts(field, value) })
    and (every meaning: Meaning { next.can_hold(field, meaning) == @can_hold(field, meaning) })
    and keeps_other_groups(group, @schema.slots, @cells, @entries, next.entries)
    and is_resolved_outside(group, @schema.slots, @entries, next.cells)
    and is_resolved_outside(group, @schema.slots, next.entries, @cells)
    and lists_losses(outcome.losses, @schema.slots, @cells, next.cells, changed)
    and lists_translated(outcome.translated, @schema.slots, @cells, next.cells)
    and next.lists_needs(outcome.needed)
}

// The change that made this record entered this value in this field.
internal spec fn Record.has_just_entered(self, field: Str, value: Value) -> Bool {
  @just_filled is some(at) and @schema.positions.get(field) == at and @value_of(field) == value
}

// The outcome has this very record, and lists nothing as lost or translated.
internal spec fn Record.stays_as_it_is(self, outcome: Outcome) -> Bool {
  identical(outcome.record, self) and outcome.losses.is_empty() and outcome.translated.is_empty()
}

// A field is listed just when it's required and the record lacks it, or a listed one is waiting for
// it. Each is listed once, in the schema's order.
spec fn Record.lists_needs(self, needed: [Text]) -> Bool {
  (every field: Text {
    needed.has(field)
      == ((@lacks(field) and @slot_of(field).is_required)
        or any other in needed { @waits_for(other, field) })
  }) and @schema.is_in_order(needed)
}

// The choice has no value, and the field depends on it through a table that applies.
spec fn Record.waits_for(self, field: Str, choice: Str) -> Bool {
  @schema.positions.has(field)
    and @schema.positions.get(choice) is some(at)
    and @value_of(choice) is none
    and any rule in @slot_of(field).rules { table_applies(rule, @cells) and rule.parents.has(at) }
}

// The field is in the record, has no value and isn't let off.
spec fn Record.lacks(self, field: Str) -> Bool {
  @has_field(field) and @value_of(field) is none and not tables_let_off(@slot_of(field), @cells)
}
