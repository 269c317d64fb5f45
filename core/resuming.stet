// Why a record that's resumed without its secrets has all of its other active values.
import ./cells { Filed }
import ./definitions {
  can_hold, entered, is_absent, is_allowed, is_drafted, is_in_chosen_variant, is_place_of,
  is_secret, is_within_limits, meaning_at, value_at,
}
import ./lemmas
import ./record { Record }
import ./terms { Meaning }
import ./value { Value }

spec fn shows_secret(record: Record, at: Int) -> Bool {
  record.schema.slots.get(at) is some(slot)
    and meaning_at(record.schema.slots, record.cells, at) is some(meaning)
    and record.secrets.has((slot.group, meaning))
}

internal spec fn nothing_depends_on_secrets(record: Record) -> Bool {
  every slot in record.schema.slots {
    (every branch in slot.within { not shows_secret(record, branch.selector) })
      and every rule in slot.rules {
        every parent in rule.parents { not shows_secret(record, parent) }
      }
  }
}

internal spec fn agree_but_for_secrets(record: Record, resumed: Record, end: Int) -> Bool {
  every at in 0..end {
    is_absent(resumed.cells, at) == is_absent(record.cells, at)
      and value_at(resumed.cells, at)
        == if shows_secret(record, at) { none } else { value_at(record.cells, at) }
  }
}

internal proof fn only_secrets_go(record: Record, resumed: Record, end: Size) {
  require identical(resumed.schema, record.schema), resumed.entries == record.drafted_from(0)
  require nothing_depends_on_secrets(record), end <= record.cells.size
  claim agree_but_for_secrets(record, resumed, end)
  decreases end

  if end > 0 {
    at = end - 1
    slot = record.schema.slots[at]
    only_secrets_go(record, resumed, at)
    allows_the_same(record, resumed, at)
    lemmas.one_spelling(slot)
    if not is_absent(record.cells, at) {
      shows_newest(record, at)
      shows_newest(resumed, at)
      if shows_secret(record, at) {
        nothing_takes_its_place(record, at)
      } else if meaning_at(record.schema.slots, record.cells, at) is some(meaning) {
        stays_newest(record, at, meaning, 0)
        prove meaning_at(record.schema.slots, resumed.cells, at) == meaning
      } else {
        prove value_at(resumed.cells, at) is none
      }
    }
  }
}

proof fn allows_the_same(record: Record, resumed: Record, at: Size) {
  require at < record.cells.size,
    nothing_depends_on_secrets(record),
    agree_but_for_secrets(record, resumed, at)

  spec slot = record.schema.slots[at]
  claim is_in_chosen_variant(slot, resumed.cells) == is_in_chosen_variant(slot, record.cells)
  claim every value: Value {
    is_allowed(slot, resumed.cells, value) == is_allowed(slot, record.cells, value)
  }

  claim every meaning: Meaning {
    can_hold(slot, resumed.cells, meaning) == can_hold(slot, record.cells, meaning)
  }
}

// The entry is of this field's group, and the field can hold it.
spec fn suits(record: Record, at: Int, filed: Filed) -> Bool {
  record.schema.slots.get(at) is some(slot)
    and filed.group == slot.group
    and can_hold(slot, record.cells, filed.meaning)
}

// The last of the entries that suit the field has this meaning, or else none suits it.
spec fn is_last_to_suit(record: Record, at: Int, entries: [Filed], meaning: Meaning?) -> Bool {
  if meaning is none {
    return every filed in entries { not suits(record, at, filed) }
  }

  any index, filed in entries {
    filed.meaning == meaning
      and suits(record, at, filed)
      and every later in index + 1..entries.size { not suits(record, at, entries[later]) }
  }
}

proof fn shows_newest(record: Record, at: Size) {
  require at < record.cells.size, not is_absent(record.cells, at)
  claim is_last_to_suit(
    record,
    at,
    record.entries,
    meaning_at(record.schema.slots, record.cells, at),
  )

  unfold entered(record.entries, record.schema.slots[at].group)
}

proof fn nothing_takes_its_place(record: Record, at: Size) {
  require at < record.cells.size, shows_secret(record, at)
  claim is_last_to_suit(record, at, record.drafted_from(0), none)

  shows_newest(record, at)
  prove every index, filed in record.entries {
    if suits(record, at, filed) {
      not is_drafted(record.schema.slots, record.entries, record.cells, record.secrets, index)
    }
  }
}

proof fn stays_newest(record: Record, at: Size, meaning: Meaning, start: Size) {
  require start <= record.entries.size, not shows_secret(record, at)
  require meaning_at(record.schema.slots, record.cells, at) == meaning
  require is_last_to_suit(record, at, record.entries[start..], meaning)
  claim is_last_to_suit(record, at, record.drafted_from(start), meaning)
  decreases record.entries.size - start

  if is_last_to_suit(record, at, record.entries[start + 1..], meaning) {
    stays_newest(record, at, meaning, start + 1)
  } else {
    prove is_drafted(record.schema.slots, record.entries, record.cells, record.secrets, start)
  }
}
