// Which of a record's values are secret, and so are kept out of its draft.
import ./cells { Filed }
import ./terms { Meaning }

// The group and the meaning of each value that has been entered in a secret field. One that's
// replaced or cleared stays here, since it may be put back in an equivalent field that isn't
// secret.
internal type Secrets = Set<(Size, Meaning)>

internal fn is_secret(secrets: Secrets, filed: Filed) -> Bool {
  secrets.has((filed.group, filed.meaning))
}
