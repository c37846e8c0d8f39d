expect parse("  ") is none
expect parse("join ann") == :join("ann", "garage")
expect parse(" JOIN  Ann Shed2 ") == :join("ann", "shed2")
expect parse("dance") fails :unknown_command

test "a name can't be long, or hold anything but letters and digits" {
  name = each("abcdefghijklm", "ann:", "é", "a\u{1b}")
  expect parse("join {name}") fails :bad_name
  expect parse("join ann {name}") fails :bad_name
}
