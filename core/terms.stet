// What the values of one field mean.
import ./description { FlatField, Flaw, Translation }
import ./value { Value }

internal type Unit = Int where it >= 1

// A field's translation, once it has been checked. A plain field has none.
internal type Terms = plain | words(Frozen<Words>) | unit(Unit)

// What each option of a choice means, and the option for each of those meanings.
internal type Words {
  internal readonly meanings: Map<Text, Value>,
  internal readonly options: Map<Value, Text>,
}

// Returns the terms of each field that has a translation.
internal fn terms_by_path(
  fields: Map<Text, FlatField>,
  translations: [Translation],
) -> Map<Text, Terms> fails Flaw {
  var terms = Map<Text, Terms>()
  for translation in translations {
    path = translation.field()
    field = fields.get(path) else fail :unknown_path(path)
    if terms.has(path) { fail :second_translation(path) }
    terms[path] = terms_for(field, translation)
  }

  terms
}

fn terms_for(field: FlatField, translation: Translation) -> Terms fails Flaw {
  match translation {
    :words(_, listed) => {
      :choice(options) = field.domain else fail :unsuited_translation(field.path)
      :words(Frozen.of(words_for(field.path, options, listed)))
    }
    :unit(_, unit) => {
      if field.domain is :choice(_) | :flag { fail :unsuited_translation(field.path) }
      :unit(Unit.of(unit) else fail :unit_below_one(field.path))
    }
  }
}

// If two options meant the same, the one that the user chose could come back as the other.
fn words_for(path: Str, offered: Set<Text>, listed: Map<Text, Value>) -> Words fails Flaw {
  for option, _ in listed {
    if not offered.has(option) { fail :unknown_option(path, option) }
  }

  var meanings = Map<Text, Value>(), options = Map<Value, Text>()
  for option in offered {
    meaning = listed.get(option) else Value.text(option)
    if meaning.is_empty_text() { fail :empty_meaning(path, option) }
    if options.get(meaning) is some(other) { fail :same_meaning(path, other, option) }
    meanings[option] = meaning
    options[meaning] = option
  }

  Words { meanings, options }
}
