// Why entering a value or clearing a field does what core/changes.stet claims.
part of lemmas

// The entries that `replace_entry` leaves lead to a record that has the value.
internal proof fn replacing_fills(record: Record, field: Str, value: Value, entries: Entries) {
  spec at = record.schema.positions[field]
  spec slot = record.schema.slots[at]
  spec new = as_filed(record.schema, Entry { field, value })

  require record.accepts(field, value), value != :text("")
  require is_replacement(record.entries, entries, record.meaning_shown(field), new)

  claim record.is_edit(at, entries)
  claim every outcome: Outcome {
    if record.leads_to(outcome, field) and record.takes_edit(outcome.record, at, entries) {
      record.fills(outcome.record, field, value) and record.renews(outcome.record, field)
    }
  } by {
    filled_record(record, field, value, entries, outcome)
  }

  prove entered(entries, slot.group).last()?.meaning == new.meaning
  prove can_hold(slot, record.cells, new.meaning)
  one_spelling(slot)
  replacing_keeps_order(record.entries_for(field), record.meaning_shown(field), new)
}

proof fn filled_record(
  record: Record,
  field: Str,
  value: Value,
  entries: Entries,
  outcome: Outcome,
) {
  spec at = record.schema.positions[field]
  spec slot = record.schema.slots[at]
  spec new = as_filed(record.schema, Entry { field, value })
  spec next = outcome.record

  require record.accepts(field, value)
  require is_replacement(record.entries, entries, record.meaning_shown(field), new)
  require record.leads_to(outcome, field), record.takes_edit(next, at, entries)

  claim record.fills(next, field, value)
  claim record.renews(next, field)

  prove entered(next.entries, slot.group).last()?.meaning == new.meaning
  prove next.accepts(field, value)
  prove can_hold(slot, next.cells, new.meaning)
  prove next.meaning_shown(field) == new.meaning
  one_spelling(slot)
  prove next.value_of(field) == value
  prove is_renewed(record.schema.slots, record.cells, next.cells, slot.group, new)
  parks_all_but_its_value(record, field)
  parks_all_but_its_value(next, field)
  replacing_keeps_the_rest(entered(record.entries, slot.group), record.meaning_shown(field), new)
  replacing_keeps_order(entered(record.entries, slot.group), record.meaning_shown(field), new)
}

// A record already is what repeating its last entry should give.
internal proof fn repeating_fills(record: Record, field: Str, value: Value) {
  require record.has_just_entered(field, value)
  claim record.fills(record, field, value)
}

// The entries that `forget_fitting` leaves lead to a record whose field is empty.
internal proof fn forgetting_empties(record: Record, field: Str, entries: Entries) {
  spec at = record.schema.positions[field]
  spec slot = record.schema.slots[at]

  require record.has_field(field), entries == without_fitting(record.entries, slot, record.cells)

  claim record.is_edit(at, entries)
  claim every outcome: Outcome {
    if record.leads_to(outcome, field) and record.takes_edit(outcome.record, at, entries) {
      record.empties(outcome.record, field) and record.renews(outcome.record, field)
    }
  } by {
    emptied_record(record, field, entries, outcome)
  }

  only_fitting_go(record, field, slot, entries)
}

proof fn only_fitting_go(record: Record, field: Str, slot: Slot, entries: Entries) {
  require record.has_field(field), identical(slot, record.slot_of(field))
  require entries == without_fitting(record.entries, slot, record.cells)
  claim entered(entries, slot.group) == record.unfit_for(field, entered(record.entries, slot.group))
  claim differ_only_in(slot.group, record.entries, entries)
  claim every newer: Filed {
    every older: Filed {
      if is_later(entries, newer, older) { is_later(record.entries, newer, older) }
    }
  }

  dropping_from_one_group(
    record.entries,
    filed => filed.group != slot.group or not can_hold(slot, record.cells, filed.meaning),
    slot.group,
    filed => not record.can_hold(field, filed.meaning),
  )
}

proof fn emptied_record(record: Record, field: Str, entries: Entries, outcome: Outcome) {
  spec at = record.schema.positions[field]
  spec slot = record.schema.slots[at]
  spec next = outcome.record

  require record.has_field(field), entries == without_fitting(record.entries, slot, record.cells)
  require record.leads_to(outcome, field), record.takes_edit(next, at, entries)

  claim record.empties(next, field)
  claim record.renews(next, field)

  before = entered(record.entries, slot.group)
  only_fitting_go(record, field, slot, entries)
  parks_all_but_its_value(record, field)
  parks_all_but_its_value(next, field)
  prove next.value_of(field) is none
  prove next.parked_for(field) == entered(next.entries, slot.group)
  clearing_keeps_the_rest(record, field, before)
  filter_keeps_order(before, filed => not record.can_hold(field, filed.meaning))
}

// An edit changes no earlier cell, so its own field allows what it did.
internal proof fn edit_keeps_what_fits(
  record: Record,
  changed: Size,
  entries: Entries,
  cells: [Cell],
) {
  spec slot = record.schema.slots[changed]

  require record.is_edit(changed, entries), is_resolved(record.schema.slots, entries, cells)

  claim is_in_chosen_variant(slot, cells)
  claim every value: Value {
    is_allowed(slot, cells, value) == is_allowed(slot, record.cells, value)
  }

  claim every meaning: Meaning {
    can_hold(slot, cells, meaning) == can_hold(slot, record.cells, meaning)
  }

  claim if value_at(cells, changed) is some(value) {
    ends_with_value(entries, slot, value)
      and is_last_of_group(entries, slot.group, meaning_in(slot, value))
  }

  cells_agree(
    record.schema, record.entries, record.cells, entries, cells, record.entries, changed, changed,
  )
  later_cells_are_ignored(slot, record.cells, cells, changed)
}

// Making an active value the newest changes no cell, from before the change or after it.
internal proof fn renewing_changes_no_cell(
  slots: [Slot],
  entries: Entries,
  next: Entries,
  before: [Cell],
  after: [Cell],
  changed: Size,
) {
  require renews_grounds(slots, entries, next, before, after, changed)
  require has_one_of_each_group(slots, before), has_one_of_each_group(slots, after)
  require is_resolved_outside(changed, slots, entries, before), is_resolved(slots, entries, after)
  claim entered(next, changed) == entered(entries, changed)
  claim is_resolved_outside(changed, slots, next, before) and is_resolved(slots, next, after)
  claim keeps_other_groups(changed, slots, before, entries, next)
  claim has_newest_grounds(changed, slots, before, after, next)

  prove every at, slot in slots {
    if kept_ground(slots, before, after, changed, at) is some(meaning) {
      entered(next, slot.group).last()?.meaning == meaning
        and (every filed: Filed {
          entered(next, slot.group).has(filed) == entered(entries, slot.group).has(filed)
        })
        and every newer: Meaning {
          every older: Meaning {
            if comes_after(entered(next, slot.group), newer, older) {
              newer == meaning or comes_after(entered(entries, slot.group), newer, older)
            }
          }
        }
    }
  } by {
    if kept_ground(slots, before, after, changed, at) is some(meaning) {
      renewal_keeps_the_rest(entered(entries, slot.group), entered(next, slot.group), meaning)
    }
  }
}

proof fn renewal_keeps_the_rest(list: [Filed], next: [Filed], meaning: Meaning) {
  require is_renewal(list, next, meaning), any filed in list { filed.meaning == meaning }
  claim next.last()?.meaning == meaning
  claim every filed: Filed { next.has(filed) == list.has(filed) }
  claim every newer: Meaning {
    every older: Meaning {
      if comes_after(next, newer, older) { newer == meaning or comes_after(list, newer, older) }
    }
  }

  filter_keeps_order(list, filed => filed.meaning != meaning)
}

internal proof fn last_needs_no_renewal(list: [Filed], last: Filed) {
  require every filed in list { filed.meaning != last.meaning }
  claim is_renewal(list + [last], list + [last], last.meaning)
}

// A field that's in the record is the only one of its equivalents that can show a value.
proof fn parks_all_but_its_value(record: Record, field: Str) {
  require record.has_field(field)
  claim every meaning: Meaning {
    record.shows(field, meaning) == (record.meaning_shown(field) == meaning)
  }

  claim record.schema.group_of(field) is some(group)
    and record.parked_for(field)
      == without(entered(record.entries, group), record.meaning_shown(field))
}

spec fn without(list: [Filed], meaning: Meaning?) -> [Filed] {
  list.filter(filed => filed.meaning != meaning)
}

proof fn replacing_keeps_the_rest(list: [Filed], shown: Meaning?, new: Filed) {
  claim without(
    list.filter(filed => filed.meaning != new.meaning and filed.meaning != shown) + [new],
    new.meaning,
  ) == without(list, shown).filter(filed => filed.meaning != new.meaning)
}

proof fn replacing_keeps_order(list: [Filed], shown: Meaning?, new: Filed) {
  spec kept = list.filter(filed => filed.meaning != new.meaning and filed.meaning != shown)
  claim every newer: Meaning {
    every older: Meaning {
      if comes_after(kept + [new], newer, older) {
        older != new.meaning and (newer == new.meaning or comes_after(list, newer, older))
      }
    }
  }
}

proof fn clearing_keeps_the_rest(record: Record, field: Str, list: [Filed]) {
  require if record.meaning_shown(field) is some(meaning) { record.can_hold(field, meaning) }
  claim record.unfit_for(field, without(list, record.meaning_shown(field)))
    == record.unfit_for(field, list)
}

// What a change renews is active, so it isn't obsolete.
internal proof fn obsolete_stay_first(
  slots: [Slot],
  entries: Entries,
  next: Entries,
  before: [Cell],
  after: [Cell],
  changed: Size,
) {
  require has_obsolete_first(slots, entries), is_within_domains(slots, after)
  require puts_renewed_last(slots, entries, next, before, after, changed)
  claim has_obsolete_first(slots, next)
}
