// Translations that `Schema` refuses.
import rekind { Description, Schema, Translation }
import ./helpers { means }
import ./samples { grams, kg, product }

const size = "kind.shirt.size"

// The product's schema, with this in place of the translations that it has.
fn with_only(translation: Translation) -> Schema {
  Schema(Description { ..product(), translations: [translation] })
}

test "words are for a choice or a one_of" {
  expect Schema(product()) succeeds
  expect with_only(means("kind", [("mug", :number(1))])) succeeds

  field = each(grams, "kind.shirt.pack", "kind.coat.gift")
  expect with_only(means(field, [])) fails :unsuited_translation(blamed) and blamed == field
}

test "a unit is for a number or a text" {
  field = each("kind.shirt.gift", "kind.coat.gift", "kind")
  expect with_only(:unit(field, 1)) fails :unsuited_translation(blamed) and blamed == field
}

test "a unit is 1 or more" {
  expect with_only(:unit(kg, each(0, -1, Int.min_value()))) fails :unit_below_one("kind.coat.kg")
  expect with_only(:unit(kg, each(1, Int.max_value()))) succeeds
}

test "a translation can't name an unknown field or option" {
  expect with_only(each(Translation.unit("nope", 1), means("nope", []))) fails :unknown_path("nope")
  expect with_only(means(size, [("XXL", :text("Huge"))])) fails :unknown_option(
    "kind.shirt.size",
    "XXL",
  )
}

test "an option can't mean an empty text" {
  expect with_only(means(size, [("XL", :text(""))])) fails :empty_meaning("kind.shirt.size", "XL")
  expect with_only(means(size, [("XL", :text(" "))])) succeeds
}

test "two options can't mean the same, even if one is just its own name" {
  twice =
    each(means(size, [("L", :text("XL"))]), means(size, [("XL", :number(1)), ("L", :number(1))]))
  expect with_only(twice) fails :same_meaning("kind.shirt.size", "L", "XL")
  expect with_only(means(size, [("L", :text("XL")), ("XL", :text("L"))])) succeeds
  expect with_only(means(size, [("L", :text("1")), ("XL", :number(1))])) succeeds
}

test "a field can't have a second translation, even the same one" {
  var description = product()
  description.translations.push(:unit(kg, each(500, 1000)))
  expect Schema(description) fails :second_translation("kind.coat.kg")
}
