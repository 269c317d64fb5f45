// What the claims about a record mean by "allowed", "the same" and "newest". These are never
// compiled, and call none of the code that they judge.
import ../cells { Cell, Entries, Filed }
import ../report { Loss, Translated }
import ../schema { Rule, Schema, Slot }
import ../terms { Meaning }
import ../value { Domain, Value }
import ./groups { rests_on }

// An empty text is no value.
pub spec fn unless_empty(value: Value?) -> Value? {
  if value == :text("") { none } else { value }
}

pub spec fn value_at(cells: [Cell], at: Int) -> Value? {
  if 0 <= at < cells.size and cells[at] is :filled(value) { value } else { none }
}

// What a value means in a field.
pub spec fn meaning_in(slot: Slot, value: Value) -> Meaning {
  opaque

  match slot.terms {
    :plain => plain_meaning(value)
    :words(words) if value is :text(option) and words.meanings.get(option) is some(word) =>
      plain_meaning(word)
    :unit(unit) if counted(value) is some(number) => :number(number * unit)
    else => :uncovered(slot.path, value)
  }
}

pub spec fn plain_meaning(value: Value) -> Meaning {
  match value {
    :text(text) => :text(text)
    :number(number) => :number(number)
    :flag(flag) => :flag(flag)
  }
}

// The value is this number, or is just the text that shows it.
pub spec fn counted(value: Value) -> Int? {
  if value is :number(number) { return number }
  :text(text) = value else return none
  number = try parsed_int(text)
  if Int.min_value() <= number <= Int.max_value() and text == signed_decimal(number) {
    number
  } else {
    none
  }
}

pub spec fn meaning_at(slots: [Slot], cells: [Cell], at: Int) -> Meaning? {
  meaning_in(try slots.get(at), try value_at(cells, at))
}

pub spec fn is_absent(cells: [Cell], at: Int) -> Bool {
  0 <= at < cells.size and cells[at] is :absent
}

pub spec fn is_let_off(cells: [Cell], at: Int) -> Bool {
  0 <= at < cells.size and cells[at] is :let_off
}

spec fn is_chosen(cells: [Cell], at: Int, option: Text) -> Bool {
  value_at(cells, at) is some(:text(chosen)) and chosen == option
}

// Every variant that the field is in is chosen.
pub spec fn is_in_chosen_variant(slot: Slot, cells: [Cell]) -> Bool {
  every branch in slot.within { is_chosen(cells, branch.selector, branch.variant) }
}

pub spec fn is_in_domain(domain: Domain, value: Value) -> Bool {
  match value {
    :text(text) => (domain is :choice(options) and options.has(text))
      or (domain is :text(max_chars)
        and (if max_chars is some(limit) { text.char_count() <= limit } else { true }))
    :number(number) => domain is :number(min, max) and min <= number <= max
    :flag(_) => domain is :flag
  }
}

pub spec fn is_within_domains(slots: [Slot], cells: [Cell]) -> Bool {
  every at, slot in slots {
    if value_at(cells, at) is some(value) { is_in_domain(slot.domain, value) }
  }
}

pub spec fn row_matches(when: [Text], parents: [Size], cells: [Cell]) -> Bool {
  when.size == parents.size
    and every column in 0..when.size { is_chosen(cells, parents[column], when[column]) }
}

// All the choices that the table depends on are in the record.
pub spec fn table_applies(rule: Rule, cells: [Cell]) -> Bool {
  every parent in rule.parents { not is_absent(cells, parent) }
}

// The table doesn't apply, or the row for what's chosen lists the option.
pub spec fn table_allows(rule: Rule, cells: [Cell], option: Str) -> Bool {
  (any parent in rule.parents { is_absent(cells, parent) }) or any when, options in rule.allowed {
    row_matches(when, rule.parents, cells) and options.has(option)
  }
}

// The indexes leave out no table that applies.
pub spec fn has_applying_rules(indexes: [Size], slot: Slot, cells: [Cell]) -> Bool {
  (every at in indexes { at < slot.rules.size }) and every at, rule in slot.rules {
    indexes.has(at) or any parent in rule.parents { is_absent(cells, parent) }
  }
}

pub spec fn is_allowed(slot: Slot, cells: [Cell], value: Value) -> Bool {
  is_in_domain(slot.domain, value)
    and if value is :text(option) {
      every rule in slot.rules { table_allows(rule, cells, option) }
    } else {
      true
    }
}

// The field allows a value that has exactly this meaning.
pub spec fn can_hold(slot: Slot, cells: [Cell], meaning: Meaning) -> Bool {
  any value: Value {
    meaning_in(slot, value) == meaning and is_allowed(slot, cells, value)
  }
}

// The table applies, and leaves its field nothing by itself. Either its choices are all made and it
// allows nothing for them, or one of them is let off.
pub spec fn table_lets_off(rule: Rule, cells: [Cell]) -> Bool {
  are_made = every parent in rule.parents { value_at(cells, parent) is not none }
  allows_nothing = every option: Text { not table_allows(rule, cells, option) }
  table_applies(rule, cells)
    and ((are_made and allows_nothing) or any parent in rule.parents { is_let_off(cells, parent) })
}

// One of the field's tables lets it off. Tables that only disagree don't.
pub spec fn tables_let_off(slot: Slot, cells: [Cell]) -> Bool {
  any rule in slot.rules { table_lets_off(rule, cells) }
}

// What has been entered in a group of equivalent fields, oldest first.
pub spec fn entered(entries: [Filed], group: Size) -> [Filed] {
  opaque

  entries.filter(filed => filed.group == group)
}

pub spec fn is_by_group(groups: Map<Size, List<read Filed>>, entries: [Filed]) -> Bool {
  every group: Size {
    if groups.get(group) is some(list) {
      list.size == entered(entries, group).size
        and every at, filed in list { filed == entered(entries, group)[at] }
    } else {
      entered(entries, group).is_empty()
    }
  }
}

// The first value was entered later than the second.
pub spec fn comes_after(list: [Filed], newer: Meaning, older: Meaning) -> Bool {
  any j in 0..list.size {
    list[j].meaning == newer and any i in 0..j { list[i].meaning == older }
  }
}

// The last of all the entries put this value in this field, and no other of its group means the
// same.
pub spec fn ends_with_value(entries: Entries, slot: Slot, value: Value) -> Bool {
  entries.last() is some(last)
    and last.entry.field == slot.path
    and last.entry.value == value
    and entered(entries, slot.group).last()?.meaning == last.meaning
    and every newer: Meaning {
      not comes_after(entered(entries, slot.group), newer, last.meaning)
    }
}

// The field's value is the one that the entries end with.
pub spec fn was_entered_last(slots: [Slot], entries: Entries, cells: [Cell], at: Int) -> Bool {
  opaque

  slots.get(at) is some(slot)
    and value_at(cells, at) is some(value)
    and ends_with_value(entries, slot, value)
}

// Each entry is kept with the group of the field that it was entered in, and what it means there.
pub spec fn is_filed_by_group(schema: Schema, entries: Entries) -> Bool {
  every filed in entries {
    schema.group_of(filed.entry.field) == filed.group
      and schema.meaning(filed.entry.field, filed.entry.value) == filed.meaning
  }
}

pub spec fn has_no_empty_text(entries: Entries) -> Bool {
  every filed in entries { filed.entry.value != :text("") }
}

// `shown` means the same as the last of the entries that the field can hold, or is none if it can
// hold none of them.
pub spec fn should_show(slot: Slot, cells: [Cell], list: [Filed], shown: Value?) -> Bool {
  if shown is some(value) {
    is_allowed(slot, cells, value) and any at in 0..list.size {
      list[at].meaning == meaning_in(slot, value)
        and every later in at + 1..list.size { not can_hold(slot, cells, list[later].meaning) }
    }
  } else {
    every filed in list { not can_hold(slot, cells, filed.meaning) }
  }
}

// `cell` is the right one for this field, given the other cells.
pub spec fn is_right(cell: Cell, slot: Slot, cells: [Cell], entries: Entries) -> Bool {
  if cell is :absent { return not is_in_chosen_variant(slot, cells) }
  if cell is :let_off and not tables_let_off(slot, cells) { return false }
  if cell is :empty and tables_let_off(slot, cells) { return false }
  shown: Value? = if cell is :filled(value) { value } else { none }
  is_in_chosen_variant(slot, cells)
    and should_show(slot, cells, entered(entries, slot.group), shown)
}

pub spec fn is_resolved(slots: [Slot], entries: Entries, cells: [Cell]) -> Bool {
  cells.size == slots.size
    and every at in 0..slots.size { is_right(cells[at], slots[at], cells, entries) }
}

// `cell` has the field's stored value, unless the field's variant isn't chosen.
pub spec fn is_stored_cell(
  cell: Cell,
  slot: Slot,
  cells: [Cell],
  values: Map<Text, Value>,
) -> Bool {
  if cell is :absent { return not is_in_chosen_variant(slot, cells) }
  shown: Value? = if cell is :filled(value) { value } else { none }
  is_in_chosen_variant(slot, cells) and shown == values.get(slot.path)
}

pub spec fn is_as_stored(slots: [Slot], values: Map<Text, Value>, cells: [Cell]) -> Bool {
  cells.size == slots.size
    and every at in 0..slots.size { is_stored_cell(cells[at], slots[at], cells, values) }
}

// Every stored value is in a field that's in the record and allows it.
pub spec fn all_fit(slots: [Slot], values: Map<Text, Value>, cells: [Cell]) -> Bool {
  every at, slot in slots {
    if values.get(slot.path) is some(value) {
      not is_absent(cells, at) and is_allowed(slot, cells, value)
    }
  }
}

pub spec fn differ_only_in(group: Size, a: Entries, b: Entries) -> Bool {
  every other: Size { other == group or entered(a, other) == entered(b, other) }
}

// `next` ends with the new entry. It lacks those of its group that mean the same as it, or as the
// replaced value, and has the others in their order.
pub spec fn is_replacement(
  entries: Entries,
  next: Entries,
  replaced: Meaning?,
  new: Filed,
) -> Bool {
  entered(next, new.group)
      == entered(entries, new.group)
          .filter(filed => filed.meaning != new.meaning and filed.meaning != replaced)
        + [new]
    and differ_only_in(new.group, entries, next)
    and next.last() == new
    and is_last_of_group(next, new.group, new.meaning)
    and (every filed in next { filed == new or entries.has(filed) })
    and every newer: Filed {
      every older: Filed {
        if is_later(next, newer, older) { newer == new or is_later(entries, newer, older) }
      }
    }
}

// The entries, apart from those of the field's group that it can hold.
pub spec fn without_fitting(entries: Entries, slot: Slot, cells: [Cell]) -> [Filed] {
  entries.filter(filed => filed.group != slot.group or not can_hold(slot, cells, filed.meaning))
}

// Outside one group, these entries would give the same cells.
pub spec fn is_resolved_outside(
  group: Size,
  slots: [Slot],
  entries: Entries,
  cells: [Cell],
) -> Bool {
  cells.size == slots.size and every at in 0..slots.size {
    slots[at].group == group or is_right(cells[at], slots[at], cells, entries)
  }
}

// The meaning of a choice that the changed group rests on, if the change left it as it was.
pub spec fn kept_ground(
  slots: [Slot],
  before: [Cell],
  after: [Cell],
  changed: Size,
  at: Int,
) -> Meaning? {
  group = (try slots.get(at)).group
  if group != changed
      and rests_on(slots, changed, group)
      and value_at(before, at) == value_at(after, at) {
    meaning_at(slots, after, at)
  } else {
    none
  }
}

// `next` has the same entries in the same order, except that those with this meaning are now last.
pub spec fn is_renewal(list: [Filed], next: [Filed], meaning: Meaning) -> Bool {
  next
    == list.filter(filed => filed.meaning != meaning)
      + list.filter(filed => filed.meaning == meaning)
}

// No other value of the group was entered after this one.
pub spec fn is_last_of_group(entries: Entries, group: Size, meaning: Meaning) -> Bool {
  opaque

  is_renewal(entered(entries, group), entered(entries, group), meaning)
}

// Each such choice is now the newest of its group, and no other group has changed.
pub spec fn renews_grounds(
  slots: [Slot],
  entries: Entries,
  next: Entries,
  before: [Cell],
  after: [Cell],
  changed: Size,
) -> Bool {
  (every at, slot in slots {
    if kept_ground(slots, before, after, changed, at) is some(meaning) {
      is_renewal(entered(entries, slot.group), entered(next, slot.group), meaning)
    }
  })
    and every group: Size {
      entered(next, group) == entered(entries, group) or any at, slot in slots {
        slot.group == group and kept_ground(slots, before, after, changed, at) is not none
      }
    }
}

// A change entered this value, or renewed this choice.
pub spec fn is_renewed(
  slots: [Slot],
  before: [Cell],
  after: [Cell],
  changed: Size,
  filed: Filed,
) -> Bool {
  opaque

  any at, slot in slots {
    slot.group == filed.group
      and meaning_at(slots, after, at) == filed.meaning
      and (slot.group == changed or kept_ground(slots, before, after, changed, at) is not none)
  }
}

// The first entry is later than the second, whatever their groups.
pub spec fn is_later(entries: [Filed], newer: Filed, older: Filed) -> Bool {
  any j in 0..entries.size {
    entries[j] == newer and any i in 0..j { entries[i] == older }
  }
}

// What a change renews is later than all else, and the rest keep their order.
pub spec fn puts_renewed_last(
  slots: [Slot],
  entries: Entries,
  next: Entries,
  before: [Cell],
  after: [Cell],
  changed: Size,
) -> Bool {
  opaque

  every newer: Filed {
    every older: Filed {
      if is_later(next, newer, older) and not is_renewed(slots, before, after, changed, newer) {
        is_later(entries, newer, older) and not is_renewed(slots, before, after, changed, older)
      }
    }
  }
}

// The groups outside the changed one have the same entries. One only moves ahead of another if it
// was active, and the changed group rests on it.
pub spec fn keeps_other_groups(
  changed: Size,
  slots: [Slot],
  cells: [Cell],
  entries: Entries,
  next: Entries,
) -> Bool {
  every group: Size {
    group == changed
      or entered(next, group) == entered(entries, group)
      or (rests_on(slots, changed, group)
        and (every filed: Filed {
          entered(next, group).has(filed) == entered(entries, group).has(filed)
        })
        and entered(next, group).last()?.meaning is some(meaning)
        and group_shows(slots, cells, group, meaning)
        and every newer: Meaning {
          every older: Meaning {
            if comes_after(entered(next, group), newer, older) {
              newer == meaning or comes_after(entered(entries, group), newer, older)
            }
          }
        })
  }
}

// Each choice that the changed group rests on, and that's as it was, is the newest of its group.
pub spec fn has_newest_grounds(
  changed: Size,
  slots: [Slot],
  before: [Cell],
  after: [Cell],
  entries: Entries,
) -> Bool {
  every at, slot in slots {
    if kept_ground(slots, before, after, changed, at) is some(meaning) {
      entered(entries, slot.group).last()?.meaning == meaning
    }
  }
}

// No two equivalent fields are in the record together.
pub spec fn has_one_of_each_group(slots: [Slot], cells: [Cell]) -> Bool {
  cells.size == slots.size and every i, a in slots {
    every j, b in slots {
      i == j or a.group != b.group or cells[i] is :absent or cells[j] is :absent
    }
  }
}

// The map has the position of each group's field that's in the record.
pub spec fn has_active_fields(active: Map<Size, Size>, slots: [Slot], cells: [Cell]) -> Bool {
  cells.size == slots.size
    and (every group, at in active { at < slots.size and slots[at].group == group })
    and every at, slot in slots { cells[at] is :absent or active.get(slot.group) == at }
}

// A field of this group has a value with this meaning.
pub spec fn group_shows(slots: [Slot], cells: [Cell], group: Size, meaning: Meaning) -> Bool {
  any at, slot in slots {
    slot.group == group and meaning_at(slots, cells, at) == meaning
  }
}

// The losses are just the values that are no longer in their own field or an equivalent one, apart
// from the one that the user changed.
pub spec fn lists_losses(
  losses: [Loss],
  slots: [Slot],
  before: [Cell],
  after: [Cell],
  changed: Int,
) -> Bool {
  (every at, slot in slots {
    if at != changed
        and value_at(before, at) is some(value)
        and not group_shows(slots, after, slot.group, meaning_in(slot, value)) {
      any loss in losses { loss.field == slot.path and loss.value == value }
    }
  })
    and every loss in losses {
      any at, slot in slots {
        at != changed
          and loss.field == slot.path
          and value_at(before, at) == loss.value
          and not group_shows(slots, after, slot.group, meaning_in(slot, loss.value))
      }
    }
}

// The items are just the values that an equivalent field now has as a different value, which means
// the same.
pub spec fn lists_translated(
  items: [Translated],
  slots: [Slot],
  before: [Cell],
  after: [Cell],
) -> Bool {
  every item: Translated {
    items.has(item) == any at, source in slots {
      source.path == item.field and value_at(before, at) == item.value and any to, target in slots {
        target.path == item.target
          and value_at(after, to) == item.new_value
          and target.group == source.group
          and item.new_value != item.value
          and meaning_in(target, item.new_value) == meaning_in(source, item.value)
      }
    }
  }
}

// The choice is still to be made, and the field depends on it through a table that applies.
pub spec fn waits_for(slot: Slot, cells: [Cell], choice: Size) -> Bool {
  cells.get(choice) is some(:empty)
    and any rule in slot.rules { table_applies(rule, cells) and rule.parents.has(choice) }
}

// A field is marked just when it's empty and required, or a marked one from `start` on waits for
// it.
pub spec fn marks_needs(marks: [Bool], slots: [Slot], cells: [Cell], start: Size) -> Bool {
  marks.size == slots.size and cells.size == slots.size and every at, slot in slots {
    marks[at]
      == ((cells[at] is :empty and slot.is_required)
        or any other in start..slots.size { marks[other] and waits_for(slots[other], cells, at) })
  }
}
