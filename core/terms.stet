// What the values of one field mean, and how that field says a meaning.
import ./description { FlatField, Flaw, Translation, has_no_empty_option }
import ./schema { Slot }
import ./spec/definitions { counted, is_in_domain, meaning_in }
import ./spec/layout { are_terms_for, has_words }
import ./value { Value }

// Two values of equivalent fields are the same if these are equal.
internal type Meaning =
  | text(Text)
  | flag(Bool)

  // A number times its unit may not fit in an Int, and still be said in another unit.
  | number(i128)

  // The field's translation doesn't cover the value, so no value of another field is the same.
  | uncovered(field: Text, value: Value)

internal type Unit = Int where it >= 1

// A field's translation, once it has been checked. A plain field has none.
internal type Terms = plain | words(Frozen<Words>) | unit(Unit)

// What each option of a choice means, and the option for each of those meanings.
internal type Words {
  internal readonly meanings: Map<Text, Value>,
  internal readonly options: Map<Value, Text>,
}
  claim every option, meaning in @meanings { @options.get(meaning) == option }
  claim every meaning, option in @options { @meanings.get(option) == meaning }
  claim every option, meaning in @meanings { option != "" and meaning != :text("") }

internal fn meaning_of(slot: Slot, value: Value) -> Meaning {
  claim result == meaning_in(slot, value)

  match slot.terms {
    :plain => itself(value)
    :words(words) if value is :text(option) and words.meanings.get(option) is some(meaning) =>
      itself(meaning)
    :unit(unit) if number_in(value) is some(number) => :number(i128(number) * unit)
    :words(_) | :unit(_) => :uncovered(slot.path, value)
  }
}

// Returns the value that has exactly this meaning in the field, or none if there's no such value.
// The field's limits and tables may still forbid it.
internal fn say(slot: Slot, meaning: Meaning) -> Value? {
  claim if result is some(value) { meaning_in(slot, value) == meaning }
  claim every value: Value {
    if is_in_domain(slot.domain, value) and meaning_in(slot, value) == meaning { result == value }
  }

  if meaning is :uncovered(_, value) {
    return if meaning_of(slot, value) == meaning { value } else { none }
  }

  match slot.terms {
    :plain => as_value(meaning)
    :words(words) => :text(try words.options.get(try as_value(meaning)))
    :unit(unit) => {
      :number(amount) = meaning else return none
      if amount % unit != 0 { return none }
      number = try Int.of(amount / unit)
      if slot.domain is :number(_, _) { :number(number) } else { :text("{number}") }
    }
  }
}

fn itself(value: Value) -> Meaning {
  match value {
    :text(text) => :text(text)
    :number(number) => :number(number)
    :flag(flag) => :flag(flag)
  }
}

fn as_value(meaning: Meaning) -> Value? {
  match meaning {
    :text(text) => :text(text)
    :number(number) => :number(try Int.of(number))
    :flag(flag) => :flag(flag)
    :uncovered(_, _) => none
  }
}

// A text such as "03" or "+3" doesn't count, since it would come back spelled another way.
fn number_in(value: Value) -> Int? {
  claim result == counted(value)

  match value {
    :number(number) => number
    :text(text) if text.to_int() is some(number) and text == "{number}" => number
    :text(_) | :flag(_) => none
  }
}

// Returns the terms of each field that has a translation.
internal fn terms_by_path(
  fields: Map<Text, FlatField>,
  translations: [Translation],
) -> Map<Text, Terms> fails Flaw {
  proved require has_no_empty_option(fields)
  claim if succeeds { has_terms(result, fields, translations) }

  var terms = Map<Text, Terms>()
  for translation in translations {
    path = translation.field()
    field = fields.get(path) else fail :unknown_path(path)
    if terms.has(path) { fail :second_translation(path) }
    terms[path] = terms_for(field, translation)
  }

  terms
}

fn terms_for(field: FlatField, translation: Translation) -> Terms fails Flaw {
  proved require if field.domain is :choice(options) { not options.has("") }
  claim if succeeds { are_terms_for(result, field.domain, translation) }

  match translation {
    :words(_, listed) => {
      :choice(options) = field.domain else fail :unsuited_translation(field.path)
      :words(Frozen.of(words_for(field.path, options, listed)))
    }
    :unit(_, unit) => {
      if field.domain is :choice(_) | :flag { fail :unsuited_translation(field.path) }
      :unit(Unit.of(unit) else fail :unit_below_one(field.path))
    }
  }
}

// If two options meant the same, the one that the user chose could come back as the other.
fn words_for(path: Str, offered: Set<Text>, listed: Map<Text, Value>) -> Words fails Flaw {
  proved require not offered.has("")
  claim if succeeds { has_words(result, offered, listed) }

  for option, _ in listed {
    if not offered.has(option) { fail :unknown_option(path, option) }
  }

  var meanings = Map<Text, Value>(), options = Map<Value, Text>()
  for option in offered {
    invariant every name, word in meanings { options.get(word) == name }
    invariant every word, name in options { meanings.get(name) == word }
    invariant every name, word in meanings {
      offered.has(name)
        and not _rest.has(name)
        and word != :text("")
        and word == (listed.get(name) else Value.text(name))
    }

    invariant every name in offered { _rest.has(name) or meanings.has(name) }

    meaning = listed.get(option) else Value.text(option)
    if meaning.is_empty_text() { fail :empty_meaning(path, option) }
    if options.get(meaning) is some(other) { fail :same_meaning(path, other, option) }
    meanings[option] = meaning
    options[meaning] = option
  }

  Words { meanings, options }
}

// Each field that has a translation has its terms, and no other field has any.
internal spec fn has_terms(
  terms: Map<Text, Terms>,
  fields: Map<Text, FlatField>,
  translations: [Translation],
) -> Bool {
  (every translation in translations {
    fields.get(translation.field()) is some(field)
      and terms.get(translation.field()) is some(own)
      and are_terms_for(own, field.domain, translation)
  })
    and every path, _ in terms {
      any translation in translations { translation.field() == path }
    }
}
