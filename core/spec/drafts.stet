// What the claims about drafts are written in: how a schema reads one, which of its values are
// obsolete, and which are kept. These are never compiled.
import ../cells { Entry, Filed }
import ../record { Record }
import ../schema { Schema, Slot }
import ../terms { Meaning }
import ../value { Value }
import ./definitions { is_in_domain, is_later, meaning_in }

// An entry of an unknown field is refused, so its group doesn't matter.
pub spec fn as_filed(schema: Schema, entry: Entry) -> Filed {
  Filed {
    group: schema.group_of(entry.field) else 0,
    meaning: schema.meaning(entry.field, entry.value),
    entry,
  }
}

// The draft's entries, apart from empty texts.
pub spec fn entries_in(schema: Schema, draft: [Entry]) -> [Filed] {
  draft.filter(entry => entry.value != :text("")).map(entry => as_filed(schema, entry))
}

// The field's kind, options and limits allow a value that has this meaning, whatever its tables
// say.
pub spec fn is_within_limits(slot: Slot, meaning: Meaning) -> Bool {
  any value: Value {
    meaning_in(slot, value) == meaning and is_in_domain(slot.domain, value)
  }
}

// Neither the entry's field nor any equivalent could take it.
pub spec fn is_obsolete(slots: [Slot], filed: Filed) -> Bool {
  opaque

  every slot in slots {
    slot.group != filed.group or not is_within_limits(slot, filed.meaning)
  }
}

// An empty text is no value, so it isn't an obsolete one.
pub spec fn has_obsolete_value(schema: Schema, entry: Entry) -> Bool {
  entry.value != :text("") and is_obsolete(schema.slots, as_filed(schema, entry))
}

// Whatever is older than an obsolete entry of its group is obsolete too, and so can never be shown.
pub spec fn has_obsolete_first(slots: [Slot], entries: [Filed]) -> Bool {
  opaque

  every newer: Filed {
    every older: Filed {
      if is_later(entries, newer, older)
          and newer.group == older.group
          and is_obsolete(slots, newer) {
        is_obsolete(slots, older)
      }
    }
  }
}

// The entry at this index isn't obsolete, and a later one of its group is.
pub spec fn is_outdated(slots: [Slot], entries: [Filed], index: Int) -> Bool {
  entries.get(index) is some(filed)
    and not is_obsolete(slots, filed)
    and any later in index + 1..entries.size {
      entries[later].group == filed.group and is_obsolete(slots, entries[later])
    }
}

// The entries from `start` on that aren't outdated, in their order.
pub spec fn kept_from(slots: [Slot], entries: [Filed], start: Int) -> [Filed] {
  claim every filed in result {
    any index in start..entries.size {
      entries.get(index) == filed and not is_outdated(slots, entries, index)
    }
  }

  decreases entries.size - start

  filed = entries.get(start) else return []
  rest = kept_from(slots, entries, start + 1)
  if is_outdated(slots, entries, start) { rest } else { [filed] + rest }
}

// The field has the same active and parked values in both records.
pub spec fn has_same_values(a: Record, b: Record, field: Str) -> Bool {
  a.value_of(field) == b.value_of(field) and a.parked_for(field) == b.parked_for(field)
}

// The field's value means the same as one of these entries, which was made in it or an equivalent
// field.
pub spec fn has_one_of(record: Record, field: Str, entries: [Entry]) -> Bool {
  any entry in entries {
    record.schema.are_equivalent(entry.field, field)
      and record.meaning_shown(field) == record.meant(entry)
  }
}

// Whatever comes after a recent entry is recent too.
pub spec fn ends_with(entries: [Filed], recent: [Entry]) -> Bool {
  every j in 0..entries.size {
    every i in 0..j {
      recent.has(entries[j].entry) or not recent.has(entries[i].entry)
    }
  }
}

// If the entry is recent and the field could show it, the field has a recent value, or else it's
// empty and the entry has been forgotten.
pub spec fn yields_only_to(recent: [Entry], record: Record, entry: Entry, field: Str) -> Bool {
  could_show =
    record.schema.are_equivalent(entry.field, field) and record.can_hold(field, record.meant(entry))
  not (recent.has(entry) and could_show)
    or has_one_of(record, field, recent)
    or (record.meaning_shown(field) is none and not record.remembers(entry))
}
