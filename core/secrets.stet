// Which of a record's values are secret, and what a draft has once they're left out.
import ./cells { Cell, Entries, Entry }
import ./definitions {
  drafted_from, group_shows, has_one_of_each_group, is_drafted, is_filed_by_group, is_place_of,
  is_secret, is_within_limits,
}
import ./report { active_field_of_each_group }
import ./schema { Schema, Slot }
import ./terms { Meaning, say }

// The group and the meaning of each value that has been entered in a secret field. One that's
// replaced or cleared stays here, since it may be put back in an equivalent field that isn't
// secret.
internal type Secrets = Set<(Size, Meaning)>

// Returns the entries without the secret ones. An older parked value is left out too if it could
// take a secret's place, since the user would resume with it and not be asked again.
internal fn drafted(
  schema: Schema,
  entries: Entries,
  cells: [Cell],
  secrets: Secrets,
) -> List<Entry> {
  proved require has_one_of_each_group(schema.slots, cells) and is_filed_by_group(schema, entries)
  claim result == drafted_from(schema.slots, entries, cells, secrets, 0).map(filed => filed.entry)

  slots = schema.slots
  active = active_field_of_each_group(slots, cells)
  var draft = List<Entry>()

  // For each group, the fields that its later secrets were entered in or are shown in.
  var places = Map<Size, Set<Size>>()
  for index, filed in reverse entries {
    invariant draft.reversed()
      == drafted_from(slots, entries, cells, secrets, index).map(kept => kept.entry)
    invariant every group: Size {
      every at: Size {
        (places.get(group) is some(own) and own.has(at)) == any later in index..entries.size {
          entries[later].group == group
            and is_secret(secrets, entries[later])
            and is_place_of(slots, cells, at, entries[later])
        }
      }
    }

    proof { unfold is_drafted(slots, entries, cells, secrets, index) }
    shown_in = showing(slots, cells, active.get(filed.group), filed.meaning)
    if secrets.has((filed.group, filed.meaning)) {
      edit own = places.get_or_insert(filed.group, Set())
      own.add(schema.positions[filed.entry.field])
      if shown_in is some(at) { own.add(at) }
    } else if shown_in is not none
        or not could_take(slots, places.get(filed.group), filed.meaning) {
      draft.push(filed.entry)
    }
  }

  draft.reverse()
  draft
}

// Returns the position of a group's active field, if its value has this meaning.
fn showing(slots: [Slot], cells: [Cell], active: Size?, meaning: Meaning) -> Size? {
  at = try active
  if cells[at].meaning(slots[at]) == meaning { at } else { none }
}

// Tables are ignored, since what they allow may change after the draft is resumed.
fn could_take(slots: [Slot], places: read Set<Size>?, meaning: Meaning) -> Bool {
  claim result
    == (places is some(own)
      and any at in own { at < slots.size and is_within_limits(slots[at], meaning) })

  (places else return false).any(
    at => say(slots[at], meaning) is some(value) and slots[at].domain.misfit(value) is none
  )
}
