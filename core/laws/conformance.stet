// The rule that a record holds nothing forbidden, in terms of the description that a user wrote and
// the values that they get back. It's only here to be proved.
import ../description { Description }
import ../lemmas
import ../record { Record }
import ../schema { Schema }
import ../spec/descriptions { includes, permits }
import ../value { Value }

// Any record of a description's schema has just the fields that the description includes, accepts
// just the values that it permits, and holds no others.
pub fn records_obey(description: Description, record: Record) -> ProofOnly<Bool> {
  claim if succeeds { result }

  schema = Schema(description)
  values = record.values()
  prove every field: Text {
    if identical(record.schema, schema) {
      record.has_field(field) == includes(description, values, field)
    }
  } by {
    lemmas.same_fields(record, description, values, field)
  }

  prove every field: Text {
    every value: Value {
      if identical(record.schema, schema) {
        record.accepts(field, value) == permits(description, values, field, value)
      }
    }
  } by {
    lemmas.same_values(record, description, values, field, value)
  }

  proof_only(
    not identical(record.schema, schema) or every field: Text {
      record.has_field(field) == includes(description, values, field)
        and (every value: Value {
          record.accepts(field, value) == permits(description, values, field, value)
        })
        and if values.get(field) is some(value) {
          permits(description, values, field, value)
        } else {
          true
        }
    }
  )
}
