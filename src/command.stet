// Reads the lines that players type, and writes a move as one.
import ./board { Belt, Level, Spot }
import ./bot { Skill }
import ./car { Model }
import ./game { Move }
import ./peg
import ./refusal { Refusal }
import ./train { Teeth }

const default_room = "garage"

// Other players see a name, so it mustn't be able to hold a control character or pass for a notice.
pub type Name = Text
  where 1 <= it.size <= 12 and it.bytes.all(byte => byte is 'a'..='z' | '0'..='9')

// Other players see a message too, so it mustn't be able to start a line or move their cursor.
pub type Message = Text where it.size >= 1 and it.bytes.all(byte => byte is ' '..='~')

// A code can be any word, since a malformed one is just a wrong one.
pub type Command =
  | join(name: Name, room: Name, code: Text?)
  | in_room(Request)
  | help
  | rules
  | quit

// A command that needs a room.
pub type Request =
  | start
  | look
  | play(Move)
  | preview(Move)
  | hint
  | skip
  | add_bot(Name, Skill)
  | dismiss(Name)
  | stand_in(Skill?)
  | say(Message)

table Verb | form: Str                 | purpose: Str {
  join     | "join NAME [ROOM [CODE]]" | "sit down, or come back to your seat"
  bot      | "bot NAME [easy|hard]"    | "seat a computer player, between games"
  dismiss  | "dismiss NAME"            | "remove a computer player, between games"
  start    | "start"                   | "begin a game for the 1 to 4 players in the room"
  pick     | "pick TEETH|belt"         | "draft a part from the tray"
  gear     | "gear TEETH PEG [high]"   | "place a gear, as in `gear 24 c4`"
  belt     | "belt PEG PEG [high]"     | "join two gears, as in `belt d4 e5`"
  hang     | "hang kart|van|truck PEG" | "hang or move a car"
  pull     | "pull PEG [high]"         | "take back one of your gears"
  pass     | "pass"                    | "do nothing this turn"
  preview  | "try MOVE"                | "see what a move would do, without making it"
  hint     | "hint"                    | "see what a hard bot would play in your seat"
  look     | "look"                    | "show the board"
  skip     | "skip"                    | "pass for someone who is keeping you waiting"
  standin  | "standin easy|hard|off"   | "have a bot move when you're away or skipped"
  say      | "say TEXT"                | "talk to everyone in your room"
  rules    | "rules"                   | "explain the game"
  help     | "help"                    | "show this list"
  quit     | "quit"                    | "leave"
}

pub fn summary() -> Text {
  Verb.all.map(verb => "{verb.form.pad_end(25)}{verb.purpose}").join("\n")
}

// Returns none for a blank line. Upper and lower case mean the same, except in a message.
pub fn parse(line: [u8]) -> Command? {
  text = line.utf8_lossy().lower_ascii()
  words = text.words().list()
  match words {
    [] => none
    ["join", name] => :join(parse_name(name), default_room, none)
    ["join", name, room] => :join(parse_name(name), parse_name(room), none)
    ["join", name, room, code] => :join(parse_name(name), parse_name(room), code)
    ["help"] => :help
    ["rules"] => :rules
    ["quit"] => :quit
    ["start"] => :in_room(:start)
    ["bot", name] => :in_room(:add_bot(parse_name(name), :easy))
    ["bot", name, skill] =>
      :in_room(:add_bot(parse_name(name), Skill.from_name(skill) else fail misuse("bot")))
    ["dismiss", name] => :in_room(:dismiss(parse_name(name)))
    ["standin", "off"] => :in_room(:stand_in(none))
    ["standin", skill] => :in_room(:stand_in(Skill.from_name(skill) else fail misuse("standin")))
    ["say"] => fail misuse("say")
    ["say", ..] => :in_room(:say(parse_message(line.trim()["say".size..])))
    ["try"] => fail misuse("try")
    ["try", "pick" | "gear" | "belt" | "hang" | "pull" | "pass", ..] =>
      :in_room(:preview(parse_move(words[1..]) else fail misuse(words[1])))
    ["try", ..] => fail Refusal.not_a_move
    ["hint"] => :in_room(:hint)
    ["skip"] => :in_room(:skip)
    ["look"] => :in_room(:look)
    else => :in_room(:play(parse_move(words) else fail misuse(words[0])))
  }
}

fn parse_name(word: Str) -> Name { Name.of(word) else fail Refusal.bad_name }

fn parse_message(typed: [u8]) -> Message {
  Message.of(typed.trim().utf8_lossy()) else fail Refusal.not_plain_text
}

fn misuse(first_word: Str) -> Refusal {
  verb =
    Verb.all.first_where(each => each.form.cut(' ').0 == first_word) else return :unknown_command
  :usage(verb.form)
}

fn parse_move(words: [Str]) -> Move? {
  match words {
    ["pick", "belt"] => :draft(:belt)
    ["pick", teeth] => :draft(:gear(try parse_teeth(teeth)))
    ["gear", teeth, axle, ..] =>
      :place_gear(try parse_teeth(teeth), try parse_spot(axle, words[3..]))
    ["belt", from, to, ..] => {
      end = try parse_spot(to, words[3..])
      :place_belt(Belt { from: try peg.parse(from), to: end.peg, level: end.level })
    }
    ["hang", model, axle] => :hang(try Model.from_name(model), try peg.parse(axle))
    ["pull", axle, ..] => :pull_gear(try parse_spot(axle, words[2..]))
    ["pass"] => :pass
    else => none
  }
}

// The line that a player would type to make this move.
pub fn line_for(move: Move) -> Text {
  match move {
    :draft(part) => "pick {part.name()}"
    :place_gear(teeth, spot) => "gear {teeth} {spot.peg.name()}{level_suffix(spot.level)}"
    :place_belt(belt) => "belt {belt.from.name()} {belt.to.name()}{level_suffix(belt.level)}"
    :pull_gear(spot) => "pull {spot.peg.name()}{level_suffix(spot.level)}"
    :hang(model, axle) => "hang {model.name} {axle.name()}"
    :pass => "pass"
  }
}

fn level_suffix(level: Level) -> Str {
  if level is :high { " high" } else { "" }
}

fn parse_teeth(word: Str) -> Teeth? { Teeth.of(try word.to_int()) }

fn parse_spot(axle: Str, rest: [Str]) -> Spot? {
  level: Level = match rest {
    [] => :low
    [word] => try Level.from_name(word)
    else => return none
  }

  Spot { peg: try peg.parse(axle), level }
}
