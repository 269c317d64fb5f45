// Works out the active record from all that the user has entered. A switch only changes which
// variant was entered, and moves no other value, which is why switching back restores them all.
import json { Json }
import ./grounds { grounds_of }
import ./lemmas
import ./schema { Rule, Schema, Slot }
import ./spec/definitions {
  can_hold, entered, group_shows, has_applying_rules, has_one_of_each_group, is_allowed,
  is_as_stored, is_by_group, is_in_chosen_variant, is_last_of_group, is_later, is_renewal,
  is_renewed, is_replacement, is_resolved, is_right, is_stored_cell, kept_ground, meaning_at,
  meaning_in, puts_renewed_last, renews_grounds, row_matches, table_allows, table_lets_off,
  without_fitting,
}
import ./terms { Meaning, meaning_of, say }
import ./value { Misfit, Value }

// A value, and the field that it was entered in.
pub data Entry is Json { field: Text, value: Value }

// An entry, the group of equivalent fields that its own is in, and what it means in its own.
internal data Filed { group: Size, meaning: Meaning, entry: Entry }

// All that has been entered, oldest first. An entry that no cell shows is parked. The order spans
// all groups, since a draft may be resumed under a schema that joins some of them.
internal type Entries = List<Filed>

// The state of one field. It's absent if its variant isn't chosen, and let off if one table leaves
// it nothing by itself, as with the regions of a country that has none.
internal type Cell = absent | let_off | empty | filled(Value)

// Returns a cell for each slot. A field only depends on earlier ones, so one pass follows a change
// all the way down.
internal fn resolve(schema: Schema, entries: Entries) -> List<Cell> {
  claim is_resolved(schema.slots, entries, result)

  groups = by_group(entries)
  var cells = List<Cell>()
  for done, slot in schema.slots {
    invariant cells.size == done
    invariant every at in 0..done { is_right(cells[at], schema.slots[at], cells[..at], entries) }

    cells.push(cell_for(slot, cells, groups))
  }

  prove every at in 0..cells.size { is_right(cells[at], schema.slots[at], cells, entries) } by {
    lemmas.stays_right(schema.slots[at], cells, entries, at)
  }

  cells
}

// Returns what has been entered in each group, oldest first.
internal fn by_group(entries: Entries) -> Map<Size, List<read Filed>> {
  claim is_by_group(result, entries)

  var groups = Map<Size, List<read Filed>>()
  for done, filed in entries {
    invariant is_by_group(groups, entries[..done])

    groups.get_or_insert(filed.group, []).push(filed)
    proof lemmas.entered_grows(entries[..done], filed)
  }

  groups
}

// Adds an entry in place of those in its group that mean the same as it, or as the replaced value.
internal fn replace_entry(edit entries: Entries, replaced: Meaning?, take new: Filed) {
  claim is_replacement(old entries, entries, replaced, old new)

  entries.retain(
    filed => filed.group != new.group
      or (filed.meaning != new.meaning and filed.meaning != replaced)
  )
  spec kept = entered(entries, new.group)
  proof {
    lemmas.dropping_from_one_group(
      old entries,
      filed => filed.group != new.group
        or (filed.meaning != new.meaning and filed.meaning != replaced),
      new.group,
      filed => filed.meaning != new.meaning and filed.meaning != replaced,
    )
    lemmas.entered_grows(entries, new)
    lemmas.last_needs_no_renewal(kept, new)
  }

  entries.push(new)
}

// Forgets every entry that the field could show. If one stayed, it would appear in the field.
internal fn forget_fitting(edit entries: Entries, slot: Slot, cells: [Cell]) {
  claim entries == without_fitting(old entries, slot, cells)

  applying = applying_rules(slot, cells)
  entries.retain(
    filed => filed.group != slot.group or held(slot, applying, cells, filed.meaning) is none
  )
}

// Renews the choices that a changed field rests on, so that they count as just entered. Otherwise a
// parked choice that's newer could push one out at the next switch, and the user's entry with it. A
// choice that the change itself brought back is left alone, so that the change can be taken back.
// The user's entry is renewed along with the choices, and so stays the newest of all.
internal fn renew_grounds(
  schema: Schema,
  edit entries: Entries,
  before: [Cell],
  after: [Cell],
  changed: Size,
) {
  spec slots = schema.slots
  proved require before.size == slots.size and has_one_of_each_group(slots, after)
  proved require every at, slot in slots {
    if slot.group == changed and meaning_at(slots, after, at) is some(meaning) {
      is_last_of_group(entries, changed, meaning)
    }
  }

  claim renews_grounds(slots, old entries, entries, before, after, changed)
  claim puts_renewed_last(slots, old entries, entries, before, after, changed)
  claim every filed in entries { (old entries).has(filed) }
  claim if (old entries).last() is some(last)
      and last.group == changed
      and group_shows(slots, after, changed, last.meaning) {
    entries.last() == last
  }

  grounds = grounds_of(schema, changed)
  var renewed = Map<Size, Meaning>()
  for at, cell in after {
    invariant every done in 0..at {
      if meaning_at(slots, after, done) is some(meaning)
          and (slots[done].group == changed
            or kept_ground(slots, before, after, changed, done) is not none) {
        renewed.get(slots[done].group) == meaning
      }
    }

    invariant every group, meaning in renewed {
      any done in 0..at {
        slots[done].group == group
          and meaning_at(slots, after, done) == meaning
          and (group == changed or kept_ground(slots, before, after, changed, done) is not none)
      }
    }

    group = schema.slots[at].group
    if cell is :filled(value) and grounds.has(group) and (group == changed or cell == before[at]) {
      renewed[group] = meaning_of(schema.slots[at], value)
    }
  }

  prove every filed: Filed {
    is_renewed(slots, before, after, changed, filed) == (renewed.get(filed.group) == filed.meaning)
  } by {
    unfold is_renewed(slots, before, after, changed, filed)
  }

  move_to_end(edit entries, renewed)
}

// Moves the entries that have their group's meaning in `renewed` after all the others.
fn move_to_end(edit entries: Entries, renewed: Map<Size, Meaning>) {
  claim every group: Size {
    if renewed.get(group) is some(meaning) {
      is_renewal(entered(old entries, group), entered(entries, group), meaning)
    } else {
      entered(entries, group) == entered(old entries, group)
    }
  }

  claim every filed in entries { (old entries).has(filed) }
  claim if (old entries).last() is some(last) and renewed.get(last.group) == last.meaning {
    entries.last() == last
  }

  claim every newer: Filed {
    every older: Filed {
      if is_later(entries, newer, older) and renewed.get(newer.group) != newer.meaning {
        is_later(old entries, newer, older) and renewed.get(older.group) != older.meaning
      }
    }
  }

  proof lemmas.filter_keeps_later(entries, filed => renewed.get(filed.group) != filed.meaning)
  newest = entries.filter(filed => renewed.get(filed.group) == filed.meaning)
  entries.retain(filed => renewed.get(filed.group) != filed.meaning)
  prove every group: Size {
    if renewed.get(group) is some(meaning) {
      is_renewal(entered(old entries, group), entered(entries + newest, group), meaning)
    } else {
      entered(entries + newest, group) == entered(old entries, group)
    }
  } by {
    lemmas.entered_joins(entries, newest, group)
    lemmas.entered_filters(
      old entries,
      filed => renewed.get(filed.group) == filed.meaning,
      group,
      filed => renewed.get(group) == filed.meaning,
    )
    lemmas.entered_filters(
      old entries,
      filed => renewed.get(filed.group) != filed.meaning,
      group,
      filed => renewed.get(group) != filed.meaning,
    )
  }

  entries.append(newest)
}

// Returns a cell for each slot, with each stored value in its own field, whether or not it fits.
internal fn as_stored(schema: Schema, values: Map<Text, Value>) -> List<Cell> {
  claim is_as_stored(schema.slots, values, result)

  var cells = List<Cell>()
  for done, slot in schema.slots {
    invariant cells.size == done
    invariant every at in 0..done {
      is_stored_cell(cells[at], schema.slots[at], cells[..at], values)
    }

    stored: Cell = if values.get(slot.path) is some(value) { :filled(value) } else { :empty }
    cells.push(if is_present(slot, cells) { stored } else { :absent })
  }

  cells
}

// A field shows the newest of its group's entries that it can hold, in its own terms.
fn cell_for(slot: Slot, cells: [Cell], groups: Map<Size, List<read Filed>>) -> Cell {
  claim every entries: Entries {
    if is_by_group(groups, entries) { is_right(result, slot, cells, entries) }
  }

  if not is_present(slot, cells) { return :absent }
  applying = applying_rules(slot, cells)
  if groups.get(slot.group) is some(group) {
    for filed in reverse group {
      if held(slot, applying, cells, filed.meaning) is some(value) { return :filled(value) }
    }
  }

  if slot.rules.any(rule => leaves_nothing(rule, cells)) { :let_off } else { :empty }
}

fn is_present(slot: Slot, cells: [Cell]) -> Bool {
  claim result == is_in_chosen_variant(slot, cells)

  slot.within.all(branch => cells[branch.selector].choice() == branch.variant)
}

// Returns why a field can't hold a value, or none if it can.
internal fn misfit(slot: Slot, cells: [Cell], value: Value) -> Misfit? {
  claim (result is none) == is_allowed(slot, cells, value)

  if slot.domain.misfit(value) is some(why) { return why }
  :text(option) = value else return none
  rule = try slot.rules.first_where(rule => not allows(rule, cells, option))
  :ruled_out(rule.depends_on)
}

// Returns the indexes of the field's tables that apply now. A choice may have one for each of
// thousands of variants, so they're found once, and not for each value that's tried.
internal fn applying_rules(slot: Slot, cells: [Cell]) -> List<Size> {
  claim has_applying_rules(result, slot, cells)

  var applying = List<Size>()
  for at, rule in slot.rules {
    if applies(rule, cells) { applying.push(at) }
  }

  applying
}

// Returns the value that the field would hold for this meaning, or none if it can't hold it.
internal fn held(slot: Slot, applying: [Size], cells: [Cell], meaning: Meaning) -> Value? {
  claim if has_applying_rules(applying, slot, cells) {
    if result is some(value) {
      is_allowed(slot, cells, value) and meaning_in(slot, value) == meaning
    } else {
      not can_hold(slot, cells, meaning)
    }
  }

  value = try say(slot, meaning)
  if fits(slot, applying, cells, value) { value } else { none }
}

internal fn fits(slot: Slot, applying: [Size], cells: [Cell], value: Value) -> Bool {
  claim if has_applying_rules(applying, slot, cells) { result == is_allowed(slot, cells, value) }

  if slot.domain.misfit(value) is not none { return false }
  :text(option) = value else return true
  applying.all(at => allows(slot.rules[at], cells, option))
}

internal fn applies(rule: Rule, cells: [Cell]) -> Bool {
  rule.parents.all(parent => cells[parent] is not :absent)
}

fn allows(rule: Rule, cells: [Cell], option: Str) -> Bool {
  claim result == table_allows(rule, cells, option)

  not applies(rule, cells) or (offered(rule, cells) is some(options) and options.has(option))
}

fn leaves_nothing(rule: Rule, cells: [Cell]) -> Bool {
  claim result == table_lets_off(rule, cells)

  if not applies(rule, cells) { return false }
  if rule.parents.any(parent => cells[parent] is :let_off) { return true }
  if rule.parents.any(parent => cells[parent] is :empty) { return false }
  options = offered(rule, cells) else return true
  options.is_empty()
}

// Returns the options in the table's row for what's chosen, or none if there's no such row.
fn offered(rule: Rule, cells: [Cell]) -> read Set<Text>? {
  claim every option: Text {
    (result is some(listed) and listed.has(option)) == any when, options in rule.allowed {
      row_matches(when, rule.parents, cells) and options.has(option)
    }
  }

  var chosen = List<Text>()
  for parent in rule.parents { chosen.push(try cells[parent].choice()) }

  prove every when, _ in rule.allowed { row_matches(when, rule.parents, cells) == (when == chosen) }
  rule.allowed.get(chosen)
}

internal fn Cell.meaning(self, slot: Slot) -> Meaning? {
  if self is :filled(value) { meaning_of(slot, value) } else { none }
}

fn Cell.choice(self) -> Text? {
  if self is :filled(:text(option)) { option } else { none }
}
