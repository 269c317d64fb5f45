// Puts equivalent fields in groups, and checks that each group is sound.
import graph
import ./description { FlatField, Flaw }
import ./lemmas
import ./schema { Branch, Slot }
import ./spec/groups {
  are_joined, joins_only_chains, keeps_equivalents_apart, marks_equivalents_alike, precedes, roots,
}

// Returns a number for each field, which it shares with its equivalents.
internal fn number_groups(fields: Map<Text, FlatField>, equivalences: [List<Text>]) -> List<Size>
    fails Flaw {
  claim if succeeds { result.size == fields.size }
  claim if succeeds {
    every paths in equivalences { are_joined(paths, fields, result) }
  }

  claim if succeeds { joins_only_chains(equivalences, fields, result) }

  var groups = graph.UnionFind()
  for done, paths in equivalences {
    invariant every list in equivalences[..done] {
      are_joined(list, fields, roots(groups, fields.size))
    }

    invariant joins_only_chains(equivalences, fields, roots(groups, fields.size))

    members = paths.map(path => fields.position(path) else fail Flaw.unknown_path(path))
    for count, member in members {
      invariant every list in equivalences[..done] {
        are_joined(list, fields, roots(groups, fields.size))
      }

      invariant joins_only_chains(equivalences, fields, roots(groups, fields.size))
      invariant every joined in members[..count] {
        roots(groups, fields.size)[joined] == roots(groups, fields.size)[members[0]]
      }

      _ = groups.union(members[0], member)
    }
  }

  groups.labels(fields.size)
}

// Fails if a record could have two equivalent fields at once. A group may have a field from each of
// thousands of variants, so it's sorted, and then only neighbors have to be compared.
internal fn check_equivalents(slots: [Slot]) fails Flaw {
  claim if succeeds { keeps_equivalents_apart(slots) }

  var order = List.filled_by(slots.size, at => at)
  order.sort_by(
    at => (slots[at].group, slots[at].within.map(branch => (branch.selector, branch.variant)))
  )
  prove every a in 0..order.size {
    every b in 0..a { slots[order[b]].group <= slots[order[a]].group }
  }

  for rank in 1..order.size {
    invariant every a in 0..min(rank, order.size) {
      every b in 0..a {
        if slots[order[b]].group == slots[order[a]].group {
          precedes(slots[order[b]].within, slots[order[a]].within)
        }
      }
    }

    first = slots[order[rank - 1]]
    second = slots[order[rank]]
    if first.group == second.group and not forks_before(first.within, second.within) {
      fail :active_together(first.path, second.path)
    }

    prove every b in 0..rank {
      if slots[order[b]].group == second.group { precedes(slots[order[b]].within, second.within) }
    } by {
      lemmas.precedes_is_transitive(slots[order[b]].within, first.within, second.within)
    }
  }
}

// Whether two fields part ways at a single `one_of`, with the first in the variant that sorts
// first.
fn forks_before(first: [Branch], second: [Branch]) -> Bool {
  claim if result { precedes(first, second) }

  for depth in 0..min(first.size, second.size) {
    if first[depth].selector != second[depth].selector { return false }
    if first[depth].variant != second[depth].variant {
      return first[depth].variant < second[depth].variant
    }
  }

  false
}

// Fails if a secret field is equivalent to one that isn't, whose values a draft would keep.
internal fn check_marks(slots: [Slot]) fails Flaw {
  claim succeeds == marks_equivalents_alike(slots)

  var secrets = Map<Size, Size>()
  for at, slot in slots {
    invariant every group, secret in secrets {
      secret < at and slots[secret].is_secret and slots[secret].group == group
    }

    invariant every done in slots[..at] { secrets.has(done.group) or not done.is_secret }

    if slot.is_secret { secrets[slot.group] = at }
  }

  for slot in slots {
    if not slot.is_secret and secrets.get(slot.group) is some(at) {
      fail :unmarked_equivalent(slots[at].path, slot.path)
    }
  }
}
