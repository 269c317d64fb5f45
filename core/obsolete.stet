// A drafted value is obsolete if neither its field nor any equivalent could take it now. The user
// may have had it on screen, so they're asked again, and not given an older value in its place.
import ./cells { Entries, Filed }
import ./schema { Schema, Slot }
import ./spec/definitions { is_filed_by_group, meaning_in }
import ./spec/drafts { is_obsolete, is_within_limits, kept_from }
import ./terms { Meaning, Unit, meaning_of, say }

// All that decides which values a text or a number could take from an equivalent field.
type Limits = text(max_chars: Size?, unit: Unit?) | number(min: Int, max: Int, unit: Unit?)

// Forgets each entry that's older than an obsolete one of its group, unless it's obsolete too.
internal fn forget_outdated(schema: Schema, edit entries: Entries) {
  proved require is_filed_by_group(schema, entries)
  claim entries == kept_from(schema.slots, old entries, 0)

  obsolete = obsolete_meanings(schema, entries)
  var kept: Entries = [], outdated = Set<Size>()
  while entries.pop() is some(filed) {
    invariant entries.size <= (old entries).size and entries == (old entries)[..entries.size]
    invariant kept.reversed() == kept_from(schema.slots, old entries, entries.size)
    invariant every group: Size {
      outdated.has(group) == any later in entries.size..(old entries).size {
        (old entries)[later].group == group and is_obsolete(schema.slots, (old entries)[later])
      }
    }

    prove filed == (old entries)[entries.size]
    if lists(obsolete, filed.group, filed.meaning) {
      outdated.add(filed.group)
      kept.push(filed)
    } else if not outdated.has(filed.group) {
      kept.push(filed)
    }
  }

  kept.reverse()
  entries = kept
}

// Returns what each group's obsolete entries mean. A group may have a field from each of thousands
// of variants, so they're only tried for a value that its own field can't take, and one is skipped
// if another had the same limits.
fn obsolete_meanings(schema: Schema, entries: Entries) -> Map<Size, Set<Meaning>> {
  proved require is_filed_by_group(schema, entries)
  claim every filed in entries {
    lists(result, filed.group, filed.meaning) == is_obsolete(schema.slots, filed)
  }

  spec slots = schema.slots
  var untaken = Map<Size, Set<Meaning>>()
  for done, filed in entries {
    invariant every earlier in entries[..done] {
      lists(untaken, earlier.group, earlier.meaning) or not is_obsolete(slots, earlier)
    }

    invariant lists_only_shared(untaken, slots)

    own = schema.slots[schema.positions[filed.entry.field]]
    if not could_take(own, filed.meaning) {
      proof only_its_own_field_takes(schema, filed)
      untaken.get_or_insert(filed.group, Set()).add(filed.meaning)
    }
  }

  var tried = Set<(Size, Limits)>()
  for done, slot in schema.slots {
    invariant every filed in entries {
      lists(untaken, filed.group, filed.meaning) or not is_obsolete(slots, filed)
    }

    invariant lists_only_shared(untaken, slots)
    invariant every at in 0..done {
      every meaning: Meaning {
        not lists(untaken, slots[at].group, meaning) or not is_within_limits(slots[at], meaning)
      }
    }

    invariant every key in tried {
      any at in 0..done { slots[at].group == key.0 and limits_of(slots[at]) == key.1 }
    }

    edit meanings = untaken.get(slot.group) else continue
    if limits_of(slot) is some(limits) and not tried.add((slot.group, limits)) {
      prove every at in 0..done {
        if limits_of(slots[at]) == limits { takes_all_of(slots[at], slot) }
      } by {
        same_limits_take_the_same(slots[at], slot)
      }

      continue
    }

    remove_taken(edit meanings, slot)
  }

  untaken
}

fn lists(by_group: Map<Size, Set<Meaning>>, group: Size, meaning: Meaning) -> Bool {
  by_group.get(group) is some(meanings) and meanings.has(meaning)
}

fn limits_of(slot: Slot) -> Limits? {
  unit: Unit? = match slot.terms {
    :plain => none
    :unit(unit) => unit
    :words(_) => return none
  }

  match slot.domain {
    :text(max_chars) => :text(max_chars, unit)
    :number(min, max) => :number(min, max, unit)
    :flag | :choice(_) => none
  }
}

// Removes the meanings that the field could take.
fn remove_taken(edit meanings: Set<Meaning>, slot: Slot) {
  claim every meaning: Meaning {
    meanings.has(meaning) == ((old meanings).has(meaning) and not is_within_limits(slot, meaning))
  }

  if slot.domain is :choice(options) {
    for option in options {
      invariant every meaning: Meaning {
        meanings.has(meaning)
          == ((old meanings).has(meaning) and every done in options {
            _rest.has(done) or meaning_in(slot, :text(done)) != meaning
          })
      }

      meanings.swap_remove(meaning_of(slot, :text(option)))
    }
  } else if slot.domain is :flag {
    meanings.swap_remove(meaning_of(slot, :flag(false)))
    meanings.swap_remove(meaning_of(slot, :flag(true)))
  } else {
    meanings.retain(meaning => not could_take(slot, meaning))
  }
}

fn could_take(slot: Slot, meaning: Meaning) -> Bool {
  claim result == is_within_limits(slot, meaning)

  say(slot, meaning) is some(value) and slot.domain.misfit(value) is none
}

// The rest is only here for the proofs.

// No field could take a listed value that its own field's translation doesn't cover.
spec fn lists_only_shared(untaken: Map<Size, Set<Meaning>>, slots: [Slot]) -> Bool {
  every slot in slots {
    every meaning: Meaning {
      if lists(untaken, slot.group, meaning) and meaning is :uncovered(_, _) {
        not is_within_limits(slot, meaning)
      }
    }
  }
}

proof fn only_its_own_field_takes(schema: Schema, filed: Filed) {
  require schema.meaning(filed.entry.field, filed.entry.value) == filed.meaning
  claim every slot in schema.slots {
    if filed.meaning is :uncovered(_, _) and is_within_limits(slot, filed.meaning) {
      slot.path == filed.entry.field
    }
  }
}

// The first field could take whatever the second could take from an equivalent.
spec fn takes_all_of(first: Slot, second: Slot) -> Bool {
  every meaning: Meaning {
    if meaning is not :uncovered(_, _) and is_within_limits(second, meaning) {
      is_within_limits(first, meaning)
    }
  }
}

proof fn same_limits_take_the_same(first: Slot, second: Slot) {
  require limits_of(second) is some(limits) and limits_of(first) == limits
  claim takes_all_of(first, second)
}
