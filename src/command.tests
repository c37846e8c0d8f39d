import ./helpers { at, high, low }

expect parse("  ") is none
expect parse("join ann") == :join("ann", "garage")
expect parse(" JOIN  Ann Shed2 ") == :join("ann", "shed2")
expect parse("dance") fails :unknown_command

test "a name can't be long, or hold anything but letters and digits" {
  name = each("abcdefghijklm", "ann:", "é", "a\u{1b}")
  expect parse("join {name}") fails :bad_name
  expect parse("join ann {name}") fails :bad_name
}

test "each move is read, and the level is low unless it's given" {
  expect parse("pick 24") == :in_room(:play(:draft(:gear(24))))
  expect parse("gear 8 C4") == :in_room(:play(:place_gear(8, low("c4"))))
  expect parse("pull g7 high") == :in_room(:play(:pull_gear(high("g7"))))
  expect parse("hang van a1") == :in_room(:play(:hang(:van, at("a1"))))
  expect parse("belt d4 b4 low")
    == :in_room(:play(:place_belt(Belt { from: at("d4"), to: at("b4"), level: :low })))
}

test "a command that's written wrongly is answered with its form" {
  line = each("gear", "gear 9 c4", "gear 8 h4", "gear 8 c4 up", "gear 8 c4 low low")
  expect parse(line) fails :usage("gear TEETH PEG [high]")
}

test "no line makes the parser panic" (line: List<u8>) {
  _ = parse(line) catch _ { none }
}

expect parse("try pass") == :in_room(:preview(:pass))
expect parse("try") fails :usage("try MOVE")
expect parse("try pull") fails :usage("pull PEG [high]")
