// What the claims about a schema are written in. These are never compiled.
part of schema

internal spec fn Schema.group_of(self, path: Str) -> Size? {
  @slots[try @positions.get(path)].group
}

internal spec fn Schema.meaning(self, path: Text, value: Value) -> Meaning {
  at = @positions.get(path) else return :uncovered(path, value)
  meaning_in(@slots[at], value)
}

internal spec fn Schema.is_secret(self, path: Str) -> Bool {
  @positions.get(path) is some(at) and @slots[at].is_secret
}

// Every field is equivalent to itself.
internal spec fn Schema.are_equivalent(self, a: Str, b: Str) -> Bool {
  @positions.has(a) and @group_of(a) == @group_of(b)
}

// The paths are in the order of their slots, and none is there twice.
internal spec fn Schema.is_in_order(self, paths: [Text]) -> Bool {
  every j in 0..paths.size {
    every i in 0..j {
      @positions.get(paths[i]) is some(a) and @positions.get(paths[j]) is some(b) and a < b
    }
  }
}

internal spec fn is_index_of(positions: Map<Text, Size>, slots: [Slot]) -> Bool {
  (every path, at in positions { at < slots.size and slots[at].path == path })
    and every at, slot in slots { positions.get(slot.path) == at }
}

internal spec fn depends_only_before(slot: Slot, end: Int) -> Bool {
  (every branch in slot.within { branch.selector < end }) and every rule in slot.rules {
    every parent in rule.parents { parent < end }
  }
}

internal spec fn nothing_depends_on_secrets(slots: [Slot]) -> Bool {
  opaque

  every slot in slots {
    (every branch in slot.within { slots.get(branch.selector)?.is_secret == false })
      and every rule in slot.rules {
        every parent in rule.parents { slots.get(parent)?.is_secret == false }
      }
  }
}
