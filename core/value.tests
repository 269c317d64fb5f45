test "a text's limit counts characters, and not bytes" {
  expect Domain.text(3).misfit(:text("Zoë")) is none
  expect Domain.text(3).misfit(:text("Zoey")) == :too_long(3)
  expect Domain.text(none).misfit(:text("a".repeat(1000))) is none
}

test "a number's range includes both ends" {
  domain = Domain.number(1, 9)
  expect domain.misfit(:number(each(1, 9))) is none
  expect domain.misfit(:number(0)) == :too_small(1)
  expect domain.misfit(:number(10)) == :too_large(9)
}

test "a choice has to be spelled as one of the options" {
  domain = Domain.choice(Set.of(["S", "M"]))
  expect domain.misfit(:text("M")) is none
  expect domain.misfit(:text("m")) == :not_an_option
}

test "a value is never converted to another type" {
  expect Domain.text(none).misfit(:number(1)) == :wrong_type
  expect Domain.number(0, 1).misfit(each(Value.text("1"), Value.flag(true))) == :wrong_type
  expect Domain.flag.misfit(:number(1)) == :wrong_type
  expect Domain.flag.misfit(:flag(false)) is none
  expect Domain.choice(Set.of(["1"])).misfit(:number(1)) == :wrong_type
}

test "a domain is empty if nothing fits in it" {
  expect Domain.number(2, 1).is_empty() and Domain.choice(Set()).is_empty()
  expect not Domain.number(1, 1).is_empty() and not Domain.text(0).is_empty()
}
