// Why a schema is as it claims to be.
part of lemmas

internal proof fn precedes_is_transitive(a: [Branch], b: [Branch], c: [Branch]) {
  claim if precedes(a, b) and precedes(b, c) { precedes(a, c) }
}
