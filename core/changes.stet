// The changes that a user can make to a record, and what each one leads to.
part of record

// What a change would lead to. Show what's lost and what's translated, and keep `record` if the
// user confirms.
pub data Outcome {
  record: Record,
  needed: List<Text>,
  losses: List<Loss>,
  translated: List<Translated>,
}

// Chooses a variant of a `one_of` field, or an option of a `choice`. An empty text clears it.
pub fn Record.switch(self, field: Str, to: Str) -> Outcome fails Refusal {
  claim succeeds == if to == "" { @has_field(field) } else { @accepts(field, :text(to)) }
  claim if succeeds { identical(result, @enter(field, :text(to))) }

  @enter(field, :text(to))
}

// Puts a value in a field, in place of what it had. An empty text clears a field of any kind.
// Repeating the last change changes nothing.
pub fn Record.enter(self, field: Str, value: Value) -> Outcome fails Refusal {
  spec is_empty = value == :text("")
  claim succeeds == if is_empty { @has_field(field) } else { @accepts(field, value) }
  claim if succeeds {
    identical(result, if is_empty { @clear(field) } else { @fill(field, value) })
  }

  if value.is_empty_text() { @clear(field) } else { @fill(field, value) }
}

// Enters a value that isn't an empty text.
fn Record.fill(self, field: Str, value: Value) -> Outcome fails Refusal {
  proved require value != :text("")
  claim succeeds == @accepts(field, value)
  claim if succeeds {
    @leads_to(result, field) and @fills(result.record, field, value)
  }

  claim if succeeds {
    @renews_unless(@has_just_entered(field, value), result, field)
  }

  at = @position_for(field, value)

  // A repeat would renew the choices that came back the first time.
  if @just_filled == at and @cells[at] == :filled(value) {
    proof lemmas.repeating_fills(self, field, value)
    return @unchanged()
  }

  slot = @schema.slots[at]
  var entries = copy @entries
  replace_entry(edit entries, @cells[at].meaning(slot), file(slot, value))
  proof lemmas.replacing_fills(self, field, value, entries)
  @outcome(at, entries)
}

// Empties a field. The value that it had is forgotten, and not parked. If it had none, nothing
// changes.
pub fn Record.clear(self, field: Str) -> Outcome fails Refusal {
  claim succeeds == @has_field(field)
  claim if succeeds { @leads_to(result, field) and @empties(result.record, field) }
  claim if succeeds { @renews_unless(@value_of(field) is none, result, field) }

  at = @active_position(field)
  if @cells[at] is not :filled(_) { return @unchanged() }

  var entries = copy @entries
  forget_fitting(edit entries, @schema.slots[at], @cells)
  proof lemmas.forgetting_empties(self, field, entries)
  @outcome(at, entries)
}

fn Record.unchanged(self) -> Outcome {
  claim @stays_as_it_is(result)
  claim every field: Text {
    if @has_field(field) { @leads_to(result, field) }
  }

  Outcome { record: copy self, needed: @needed(), losses: [], translated: [] }
}

// Works out the next record, once the entries of the field at `changed` have been edited.
fn Record.outcome(self, changed: Size, take entries: Entries) -> Outcome {
  proved require @is_edit(changed, entries)
  claim @leads_to(result, @schema.slots[changed].path)
  claim @takes_edit(result.record, changed, old entries)

  cells = resolve(@schema, entries)
  targets = report.active_field_of_each_group(@schema.slots, cells)
  losses = report.losses(@schema.slots, @cells, cells, targets, changed)
  translated = report.translated(@schema.slots, @cells, cells, targets)

  group = @schema.slots[changed].group
  proof lemmas.edit_keeps_what_fits(self, changed, entries, cells)
  renew_grounds(@schema, edit entries, @cells, cells, group)
  proof lemmas.renewing_changes_no_cell(@schema.slots, old entries, entries, @cells, cells, group)
  proof lemmas.obsolete_stay_first(@schema.slots, old entries, entries, @cells, cells, group)

  just_filled: Size? = if cells[changed] is :filled(_) { changed } else { none }
  record = Record { schema: @schema, entries, cells, just_filled }
  Outcome { needed: record.needed(), losses, translated, record }
}

// Returns the field's position, if it can hold this value now.
fn Record.position_for(self, field: Str, value: Value) -> Size fails Refusal {
  at = @active_position(field)
  if misfit(@schema.slots[at], @cells, value) is some(why) { fail :misfit(field, why) }
  at
}
