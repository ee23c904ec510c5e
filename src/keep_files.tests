test "a keep's name says all of it, and fits in a folder" (keep: Keep) {
  expect parse(name_of(keep)) == keep and name_of(keep).size <= 255
}

test "no other name is a keep" {
  expect parse(".janitor-keep.1.2.3.4.5") is not none
  expect parse(each("1.2.3.4.5", ".janitor-keep", ".janitor-pin")) is none
  expect parse(
    ".janitor-keep.{each("1.0.3.4.5", "1.-2.3.4.5", "1.2.3", "1.2.3.4.5.6", "x.2.3.4.5")}"
  ) is none
}
