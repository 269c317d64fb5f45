// The changes that a user can make to a record, and what each one leads to.
part of record

// What a change would lead to. Show what's lost and what's translated, and keep `record` if the
// user confirms.
pub data Outcome {
  record: Record,
  needed: List<Text>,
  losses: List<Loss>,
  translated: List<Translated>,
}

// Chooses a variant of a `one_of` field, or an option of a `choice`. An empty text clears it.
pub fn Record.switch(self, field: Str, to: Str) -> Outcome fails Refusal {
  claim succeeds == if to == "" { @has_field(field) } else { @accepts(field, :text(to)) }
  claim if succeeds { identical(result, @enter(field, :text(to))) }

  @enter(field, :text(to))
}

// Puts a value in a field, in place of what it had. An empty text clears a field of any kind.
// Repeating the last change changes nothing.
pub fn Record.enter(self, field: Str, value: Value) -> Outcome fails Refusal {
  spec is_empty = value == :text("")
  claim succeeds == if is_empty { @has_field(field) } else { @accepts(field, value) }
  claim if succeeds {
    identical(result, if is_empty { @clear(field) } else { @fill(field, value) })
  }

  if value.is_empty_text() { @clear(field) } else { @fill(field, value) }
}

// Enters a value that isn't an empty text.
fn Record.fill(self, field: Str, value: Value) -> Outcome fails Refusal {
  proved require value != :text("")
  spec meaning = @schema.meaning(field, value)
  claim succeeds == @accepts(field, value)
  claim if succeeds {
    @leads_to(result, field) and result.record.value_of(field) == value
  }

  claim if succeeds { result.record.newest_entry(field) == meaning }
  claim if succeeds {
    result.record.entries.last()?.entry == Entry { field, value }
  }

  claim if succeeds {
    every filed in result.record.entries {
      @entries.has(filed) or filed.entry == Entry { field, value }
    }
  }

  claim if succeeds { @keeps_order(result.record, field, meaning) }
  claim if succeeds { result.record.has_just_entered(field, value) }
  claim if succeeds {
    if @has_just_entered(field, value) {
      @stays_as_it_is(result)
    } else {
      @renews(result.record, field)
    }
  }

  // The field's other parked values stay, in their order, and the replaced one doesn't join them.
  claim if succeeds {
    result.record.parked_for(field) == @parked_for(field).filter(filed => filed.meaning != meaning)
  }

  at = @position_for(field, value)

  // A repeat would renew the choices that came back the first time.
  if @just_filled == at and @cells[at] == :filled(value) { return @unchanged() }
  slot = @schema.slots[at]
  var entries = copy @entries
  replace_entry(edit entries, @cells[at].meaning(slot), file(slot, value))
  prove entered(entries, slot.group).last()?.meaning == meaning
  prove can_hold(slot, @cells, meaning)
  var outcome = @outcome(at, entries)
  prove outcome.record.meaning_shown(field) == meaning
  proof lemmas.one_spelling(slot)
  prove outcome.record.value_of(field) == value
  spec new = Filed { group: slot.group, meaning, entry: Entry { field, value } }
  prove is_renewed(@schema.slots, @cells, outcome.record.cells, slot.group, new)

  spec before = entered(@entries, slot.group)
  proof {
    lemmas.parks_all_but_its_value(self, field)
    lemmas.parks_all_but_its_value(outcome.record, field)
    lemmas.replacing_keeps_the_rest(before, @meaning_shown(field), new)
    lemmas.replacing_keeps_order(before, @meaning_shown(field), new)
  }

  outcome.record.just_filled = at
  outcome
}

// Empties a field. The value that it had is forgotten, and not parked. If it had none, nothing
// changes.
pub fn Record.clear(self, field: Str) -> Outcome fails Refusal {
  claim succeeds == @has_field(field)
  claim if succeeds {
    @leads_to(result, field) and result.record.value_of(field) is none
  }

  claim if succeeds {
    every filed in result.record.entries { @entries.has(filed) }
  }

  claim if succeeds { @keeps_order(result.record, field, none) }
  claim if succeeds {
    if @value_of(field) is none {
      @stays_as_it_is(result)
    } else {
      @renews(result.record, field) and result.record.just_filled is none
    }
  }

  // Its parked values that it couldn't hold stay, in their order, and no others do.
  claim if succeeds {
    result.record.parked_for(field)
      == @parked_for(field).filter(filed => not @can_hold(field, filed.meaning))
  }

  at = @active_position(field)
  if @cells[at] is not :filled(_) { return @unchanged() }
  slot = @schema.slots[at]

  // Every entry that fits has to go, or an older one would appear in the field.
  applying = applying_rules(slot, @cells)
  var entries = copy @entries
  entries.retain(
    filed => filed.group != slot.group or held(slot, applying, @cells, filed.meaning) is none
  )
  proof lemmas.dropping_from_one_group(
    @entries,
    filed => filed.group != slot.group or not @can_hold(field, filed.meaning),
    slot.group,
    filed => not @can_hold(field, filed.meaning),
  )
  prove entries
    == @entries.filter(filed => filed.group != slot.group or not @can_hold(field, filed.meaning))
  outcome = @outcome(at, entries)
  spec before = entered(@entries, slot.group)
  proof {
    lemmas.parks_all_but_its_value(self, field)
    lemmas.parks_all_but_its_value(outcome.record, field)
  }

  prove entered(outcome.record.entries, slot.group)
    == before.filter(filed => not @can_hold(field, filed.meaning))
  prove outcome.record.value_of(field) is none
  prove outcome.record.parked_for(field) == entered(outcome.record.entries, slot.group)
  proof lemmas.filter_keeps_later(
    @entries,
    filed => filed.group != slot.group or not @can_hold(field, filed.meaning),
  )
  proof lemmas.clearing_keeps_the_rest(self, field, before)
  proof lemmas.filter_keeps_order(before, filed => not @can_hold(field, filed.meaning))
  outcome
}

fn Record.unchanged(self) -> Outcome {
  claim @stays_as_it_is(result)
  claim every field: Text {
    if @has_field(field) { @leads_to(result, field) }
  }

  Outcome { record: copy self, needed: @needed(), losses: [], translated: [] }
}

fn Record.outcome(self, changed: Size, take entries: Entries) -> Outcome {
  proved require changed < @cells.size and @cells[changed] is not :absent
  proved require differ_only_in(@schema.slots[changed].group, @entries, entries)
  proved require is_filed_by_group(@schema, entries) and has_no_empty_text(entries)
  proved require has_obsolete_first(@schema.slots, entries)
  spec slot = @schema.slots[changed]
  proved require every value: Value {
    if should_show(slot, @cells, entered(entries, slot.group), value) {
      is_last_of_group(entries, slot.group, meaning_in(slot, value))
    }
  }

  claim if (old entries).last() is some(last)
      and last.group == slot.group
      and result.record.meaning_shown(slot.path) == last.meaning {
    result.record.entries.last() == last
  }

  claim every filed in result.record.entries { (old entries).has(filed) }
  claim @leads_to(result, @schema.slots[changed].path) and result.record.just_filled is none
  claim has_newest_grounds(
    slot.group, @schema.slots, @cells, result.record.cells, result.record.entries,
  )
  claim puts_renewed_last(
    @schema.slots,
    old entries,
    result.record.entries,
    @cells,
    result.record.cells,
    slot.group,
  )
  claim entered(result.record.entries, @schema.slots[changed].group)
    == entered(old entries, @schema.slots[changed].group)
  claim every value: Value {
    is_allowed(@schema.slots[changed], result.record.cells, value)
      == is_allowed(@schema.slots[changed], @cells, value)
  }

  group = @schema.slots[changed].group
  cells = resolve(@schema, entries)
  proof lemmas.cells_agree(@schema, @entries, @cells, entries, cells, @entries, changed, changed)
  proof lemmas.later_cells_are_ignored(@schema.slots[changed], @cells, cells, changed)
  targets = report.active_field_of_each_group(@schema.slots, cells)
  losses = report.losses(@schema.slots, @cells, cells, targets, changed)
  translated = report.translated(@schema.slots, @cells, cells, targets)

  renew_grounds(@schema, edit entries, @cells, cells, group)
  proof lemmas.renewing_changes_no_cell(@schema.slots, old entries, entries, @cells, cells, group)
  proof renewing_keeps_obsolete_first(@schema.slots, old entries, entries, @cells, cells, group)
  record = Record { schema: @schema, entries, cells }
  Outcome { needed: record.needed(), losses, translated, record }
}

// Returns the field's position, if it can hold this value now.
fn Record.position_for(self, field: Str, value: Value) -> Size fails Refusal {
  at = @active_position(field)
  if misfit(@schema.slots[at], @cells, value) is some(why) { fail :misfit(field, why) }
  at
}
