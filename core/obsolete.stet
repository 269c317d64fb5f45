// A drafted value is obsolete if neither its field nor any equivalent could take it now. The user
// may have had it on screen, so they're asked again, and not given an older value in its place.
import ./cells { Entries }
import ./definitions { is_filed_by_group, is_obsolete, is_within_limits, kept_from }
import ./schema { Schema, Slot }
import ./terms { Meaning, Unit, meaning_of, say }

// All that decides which values a text or a number could take from an equivalent field.
type Limits = text(max_chars: Size?, unit: Unit?) | number(min: Int, max: Int, unit: Unit?)

// Forgets each entry that's older than an obsolete one of its group, unless it's obsolete too.
internal fn forget_outdated(schema: Schema, edit entries: Entries) {
  proved require is_filed_by_group(schema, entries)
  claim entries == kept_from(schema.slots, old entries, 0)

  obsolete = obsolete_meanings(schema, entries)
  var kept: Entries = [], outdated = Set<Size>()
  while entries.pop() is some(filed) {
    if obsolete.get(filed.group) is some(meanings) and meanings.has(filed.meaning) {
      outdated.add(filed.group)
      kept.push(filed)
    } else if not outdated.has(filed.group) {
      kept.push(filed)
    }
  }

  kept.reverse()
  entries = kept
}

// Returns what each group's obsolete entries mean. A group may have a field from each of thousands
// of variants, so they're only tried for a value that its own field can't take, and then only one
// of those that have the same limits is.
fn obsolete_meanings(schema: Schema, entries: Entries) -> Map<Size, Set<Meaning>> {
  proved require is_filed_by_group(schema, entries)
  claim every filed in entries {
    (result.get(filed.group) is some(meanings) and meanings.has(filed.meaning))
      == is_obsolete(schema.slots, filed)
  }

  var untaken = Map<Size, Set<Meaning>>()
  for filed in entries {
    if not could_take(schema.slots[schema.positions[filed.entry.field]], filed.meaning) {
      untaken.get_or_insert(filed.group, Set()).add(filed.meaning)
    }
  }

  var tried = Set<(Size, Limits)>()
  for slot in schema.slots {
    edit meanings = untaken.get(slot.group) else continue
    if limits_of(slot) is some(limits) and not tried.add((slot.group, limits)) { continue }
    remove_taken(edit meanings, slot)
  }

  untaken
}

fn limits_of(slot: Slot) -> Limits? {
  unit: Unit? = match slot.terms {
    :plain => none
    :unit(unit) => unit
    :words(_) => return none
  }

  match slot.domain {
    :text(max_chars) => :text(max_chars, unit)
    :number(min, max) => :number(min, max, unit)
    :flag | :choice(_) => none
  }
}

// Removes the meanings that the field could take.
fn remove_taken(edit meanings: Set<Meaning>, slot: Slot) {
  claim every meaning: Meaning {
    meanings.has(meaning) == ((old meanings).has(meaning) and not is_within_limits(slot, meaning))
  }

  match slot.domain {
    :choice(options) => for option in options {
      meanings.swap_remove(meaning_of(slot, :text(option)))
    }
    :flag => for flag in [false, true] { meanings.swap_remove(meaning_of(slot, :flag(flag))) }
    :text(_) | :number(_, _) => meanings.retain(meaning => not could_take(slot, meaning))
  }
}

fn could_take(slot: Slot, meaning: Meaning) -> Bool {
  claim result == is_within_limits(slot, meaning)

  say(slot, meaning) is some(value) and slot.domain.misfit(value) is none
}
