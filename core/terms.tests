import ./description { Description, Field }
import ./schema { Schema }

fn slot_of(field: Field, take translations: List<Translation>) -> Slot {
  Schema(Description { fields: [field], translations }).slots[0]
}

fn number_with(unit: Int) -> Slot { slot_of(Field.number("n"), [:unit("n", unit)]) }
fn text_with(unit: Int) -> Slot { slot_of(Field.text("t"), [:unit("t", unit)]) }

fn size() -> Slot {
  slot_of(Field.choice("size", ["8", "XL"]), [:words("size", Map.of_pairs([("8", :number(42))]))])
}

test "an option means its word, or else its own name" {
  expect meaning_of(size(), :text("8")) == :number(42) and say(size(), :number(42)) == :text("8")
  expect meaning_of(size(), :text("XL")) == :text("XL") and say(size(), :text("XL")) == :text("XL")
  expect say(size(), each(Meaning.text("8"), Meaning.number(8), Meaning.text("42"))) is none
}

test "a number means itself times the unit, and nothing is rounded" {
  expect meaning_of(number_with(1000), :number(-2)) == :number(-2000)
  expect say(number_with(1000), :number(-2000)) == :number(-2)
  expect say(text_with(1000), :number(-2000)) == :text("-2")
  expect say(each(number_with(1000), text_with(1000)), :number(each(2500, -2500, 1))) is none
}

test "a field can't say a result that's beyond the range of numbers" {
  twice = meaning_of(number_with(2), :number(each(Int.min_value(), Int.max_value())))
  expect say(each(slot_of(Field.number("n"), []), number_with(1), text_with(1)), twice) is none
  expect say(number_with(2), twice) is not none
}

test "a unit only covers a text that's exactly a number" {
  expect meaning_of(text_with(6), :text("-12")) == :number(-72)

  odd = Value.text(each("03", "2.5", "+3", "-0", " 3", "1,000", "٣", "9223372036854775808"))
  meaning = meaning_of(text_with(1), odd)
  expect say(text_with(1), meaning) == odd
  expect say(each(slot_of(Field.text("u"), []), number_with(1), size()), meaning) is none
  expect say(text_with(1), itself(odd)) is none
}

test "any number comes back as it was, in any unit" (number: Int, unit: Unit) {
  meaning = meaning_of(number_with(unit), :number(number))
  expect say(number_with(unit), meaning) == :number(number)
  expect say(text_with(unit), meaning) == :text("{number}")
  expect meaning_of(text_with(unit), :text("{number}")) == meaning
}
