import ./helpers { at, high, low }

expect parse("  ") is none
expect parse("join ann") == :join("ann", "garage", none)
expect parse(" JOIN  Ann Shed2 ") == :join("ann", "shed2", none)
expect parse("join ann shed K3X9Q2MF") == :join("ann", "shed", "k3x9q2mf")
expect parse("join ann shed k3x9q2mf now") fails :usage("join NAME [ROOM [CODE]]")
expect parse("dance") fails :unknown_command

test "a name can't be long, or hold anything but letters and digits" {
  name = each("abcdefghijklm", "ann:", "é", "a\u{1b}")
  expect parse("join {name}") fails :bad_name
  expect parse("join ann {name}") fails :bad_name
}

test "each move is read, and the level is low unless it's given" {
  expect parse("pick 24") == :in_room(:play(:draft(:gear(24))))
  expect parse("gear 8 C4") == :in_room(:play(:place_gear(8, low("c4"))))
  expect parse("pull g7 high") == :in_room(:play(:pull_gear(high("g7"))))
  expect parse("hang van a1") == :in_room(:play(:hang(:van, at("a1"))))
  expect parse("belt d4 b4 low")
    == :in_room(:play(:place_belt(Belt { from: at("d4"), to: at("b4"), level: :low })))
}

test "a command that's written wrongly is answered with its form" {
  line = each("gear", "gear 9 c4", "gear 8 h4", "gear 8 c4 up", "gear 8 c4 low low")
  expect parse(line) fails :usage("gear TEETH PEG [high]")
}

test "no line makes the parser panic" (line: List<u8>) {
  _ = parse(line) catch _ { none }
}

expect parse("try pass") == :in_room(:preview(:pass))
expect parse("try") fails :usage("try MOVE")
expect parse("try pull") fails :usage("pull PEG [high]")

expect parse("belt a4 c4 high")
  == :in_room(:play(:place_belt(Belt { from: at("a4"), to: at("c4"), level: :high })))

// Each way to write a move, as `help` gives them.
fn spellings(move: Move) -> List<Text> {
  match move {
    :draft(:belt) => ["pick belt"]
    :draft(:gear(teeth)) => ["pick {teeth}"]
    :place_gear(teeth, spot) => at_level("gear {teeth} {spot.peg.name()}", spot.level)
    :place_belt(belt) => at_level("belt {belt.from.name()} {belt.to.name()}", belt.level)
    :pull_gear(spot) => at_level("pull {spot.peg.name()}", spot.level)
    :hang(model, axle) => ["hang {model.name} {axle.name()}"]
    :pass => ["pass"]
  }
}

fn at_level(line: Str, level: Level) -> List<Text> {
  match level {
    :low => [line, "{line} low"]
    :high => ["{line} high"]
  }
}

test "any move reads back, to play or to try" (teeth: Teeth, belt: Belt, model: Model) {
  spot = Spot { peg: belt.from, level: belt.level }
  moves: List<Move> = [
    :draft(:belt),
    :draft(:gear(teeth)),
    :place_gear(teeth, spot),
    :place_belt(belt),
    :pull_gear(spot),
    :hang(model, belt.to),
    :pass,
  ]
  for move in moves {
    expect line_for(move) == spellings(move)[0]
    for line in spellings(move) {
      expect parse(line) == :in_room(:play(move))
      expect parse("TRY {line.upper_ascii()}") == :in_room(:preview(move))
    }
  }
}

test "a move with a word too many, too few or wrong is refused, and not guessed at" {
  line = each(
    "belt a4",
    "belt a4 c4 up",
    "belt a4 high c4",
    "belt a4 c4 high low",
    "belt h4 c4",
    "pull",
    "pull c4 hi",
    "pull c4 high high",
    "hang van",
    "hang bus c4",
    "hang van c4 high",
    "pick",
    "pick 9",
    "pick 8 12",
    "pass now",
  )
  expect parse(line) fails :usage(_)
  expect parse("try {line}") fails :usage(_)
}

test "after `try`, a move is previewed or its form is given, and no other command is suggested" {
  moves = ["pick", "gear", "belt", "hang", "pull", "pass"]
  word = each(Verb.all.map(verb => copy verb.form.cut(' ').0) + ["xyzzy", "passes"])
  rest = each("", "24", "ann", "pass", "van c4", "24 c4 high now")
  parsed = parse("try {word} {rest}") catch refusal {
    if moves.has(word) {
      expect refusal.message().starts_with("write that as `{word}")
    } else {
      expect refusal.message() == "`try` takes a move: pick, gear, belt, hang, pull or pass."
    }

    return
  }

  expect moves.has(word) and parsed is some(:in_room(:preview(_)))
}

expect parse("bot Rex") == :in_room(:add_bot("rex", :easy))
expect parse("BOT rex HARD") == :in_room(:add_bot("rex", :hard))
expect parse("bot hard") == :in_room(:add_bot("hard", :easy))
expect parse(each("bot", "bot rex medium", "bot rex hard now")) fails :usage("bot NAME [easy|hard]")
expect parse(each("dismiss", "dismiss rex now")) fails :usage("dismiss NAME")
expect parse(each("bot z_d", "bot z_d hard", "dismiss z_d")) fails :bad_name

expect parse("standin HARD") == :in_room(:stand_in(Skill.hard))
expect parse("standin off") == :in_room(:stand_in(none))
expect parse(each("standin", "standin on", "standin off now")) fails :usage("standin easy|hard|off")

expect parse("say Good luck, Bob!") == :in_room(:say("Good luck, Bob!"))
expect parse(" \tSay\t say  SAY \t\r") == :in_room(:say("say  SAY"))
expect parse(each("say", "SAY   ", "say\t")) fails :usage("say TEXT")
expect parse(each("sayhi", "say:hi")) fails :unknown_command

test "a message can hold any printable ASCII, and no other byte" {
  byte = u8(each(0..256))
  text = concat(["a", [byte], "b"])
  if 32 <= byte <= 126 {
    expect parse(concat(["say ", text])) is some(:in_room(:say(message))) and message.bytes == text
  } else {
    expect parse(concat(["say ", text])) fails :not_plain_text
  }
}

test "at either end of a message, a blank is dropped and any other control byte is refused" {
  byte = u8(each(0..=32))
  line = each(concat(["say ", [byte], "hi"]), concat(["say hi", [byte]]))
  if " \t\n\r\u{c}".bytes.has(byte) {
    expect parse(line) == :in_room(:say("hi"))
  } else {
    expect parse(line) fails :not_plain_text
  }
}
