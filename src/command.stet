// Reads the lines that players type.
import ./refusal { Refusal }

const default_room = "garage"

// Other players see a name, so it mustn't be able to hold a control character or pass for a notice.
pub type Name = Text
  where 1 <= it.size <= 12 and it.bytes.all(byte => byte is 'a'..='z' | '0'..='9')

pub type Command = join(name: Name, room: Name) | quit

// Returns none for a blank line. Upper and lower case mean the same.
pub fn parse(line: [u8]) -> Command? {
  text = line.utf8_lossy().lower_ascii()
  match text.words().list() {
    [] => none
    ["join", name] => :join(parse_name(name), default_room)
    ["join", name, room] => :join(parse_name(name), parse_name(room))
    ["quit"] => :quit
    else => fail Refusal.unknown_command
  }
}

fn parse_name(word: Str) -> Name { Name.of(word) else fail Refusal.bad_name }
